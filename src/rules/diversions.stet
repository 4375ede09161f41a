// Sending what one site didn't pour on to another order.
part of pour

// Concrete that's left in a truck, which can leave its site at `free_at`.
pub data Leftover { source: Source, load: Load, grade: Grade, volume: LoadSize, free_at: Moment }

// A ticket that a load had before it was diverted.
pub data EarlierTicket is Row { reason: Reason?, has_open_correction: Bool }

// What a ticket's own order doesn't know of its load.
pub data LoadHistory {
  grade: Grade,                  // of its own mix, which may not be the order's
  earlier: List<EarlierTicket>,  // back to the one that it was batched for
  is_reloaded: Bool,             // whether its truck has had a later ticket
}

// Whether the load is still in its truck, and no earlier ticket disputes or condemns it.
spec fn is_clean(history: LoadHistory) -> Bool {
  not history.is_reloaded and every ticket in history.earlier {
    not ticket.has_open_correction
      and ticket.reason is not some(:wrong_mix | :off_spec | :short_load | :breakdown)
  }
}

// Whether this ticket's truck holds sound concrete that nobody has taken or disputes, at a place
// that's known.
spec fn has_leftover(pour: Pour, number: Int) -> Bool {
  not pour.progress.is_invoiced
    and pour.tickets.get(number - 1) is some(ticket)
    and ticket.diverted == 0
    and ticket.proposal is none
    and ticket.outcome is some(outcome)
    and outcome.poured < ticket.load.volume
    and (outcome.reason is some(:not_needed | :site_not_ready)
      or (outcome.reason is some(:late) and outcome.visit is not none))
}

pub fn Pour.leftover(self, number: Int, history: LoadHistory, now: Moment) -> Leftover {
  claim if succeeds {
    @tickets.get(number - 1) is some(ticket)
      and ticket.outcome is some(outcome)
      and result.volume == ticket.load.volume - outcome.poured
      and result.load == ticket.load
      and result.grade == history.grade
      and result.source == Source { order_id: @order.id, number }
      // The truck leaves as soon as it can, but not before the site has finished with it.
      and result.free_at == max(
        now,
        if outcome.visit is some(visit) { visit.finished_at } else { ticket.load.expected_at },
      )
  }

  claim succeeds == (has_leftover(self, number) and is_clean(history))

  @check_not_invoiced()
  ticket = @tickets[@position_in_use(number)]
  if ticket.proposal is not none { fail Refusal.correction_open }
  if ticket.diverted > 0 { fail Refusal.already_diverted }
  outcome = ticket.outcome else fail Refusal.nothing_to_divert
  reason = outcome.reason else fail Refusal.nothing_to_divert
  volume = LoadSize.of(ticket.load.volume - outcome.poured) else fail Refusal.nothing_to_divert
  if not reason.is_sound { fail Refusal.unsound_load }

  // A truck that was called off on its way is taken to carry on to the site, and leave from there.
  // But nobody knows where a late one is.
  if outcome.visit is none and reason is :late { fail Refusal.truck_not_seen }
  at_site = outcome.visit?.finished_at else ticket.load.expected_at

  if history.is_reloaded { fail Refusal.truck_reloaded }
  if history.earlier.any(earlier => earlier.has_open_correction) { fail Refusal.correction_open }
  if history.earlier.any(earlier => earlier.reason?.is_sound == false) { fail Refusal.unsound_load }

  source = Source { order_id: @order.id, number }
  Leftover { source, load: ticket.load, grade: history.grade, volume, free_at: max(now, at_site) }
}

// As much of the leftover as this order needs and can pour in time, after a drive of `travel`.
pub fn Pour.could_take(self, leftover: Leftover, travel: Duration) -> Load {
  claim if succeeds {
    result.volume <= leftover.volume and result.volume <= @remaining()
  }

  claim if succeeds { leftover.grade.can_replace(@order.grade) }
  claim if succeeds {
    result.expires_at == leftover.load.expires_at
      and result.expected_at == leftover.free_at + travel
      and result.expected_at <= result.due_at
      and pouring_time(result.volume, @order.rate) <= result.expires_at - result.due_at
  }

  // It's the same concrete in the same truck, and it's poured as soon as the site is ready.
  claim if succeeds {
    result.truck_id == leftover.load.truck_id
      and result.mix_id == leftover.load.mix_id
      and result.batched_at == leftover.load.batched_at
      and result.due_at == max(result.expected_at, @ready_at())
      and not result.has_small_load_fee
  }

  // The order takes as much as it can.
  claim if succeeds {
    every more: LoadSize {
      if result.volume < more <= min(leftover.volume, @remaining()) {
        pouring_time(more, @order.rate) > result.expires_at - result.due_at
      }
    }
  }

  // No order is passed over if it could use any of the load.
  claim succeeds
    == (leftover.source.order_id != @order.id
      and leftover.grade.can_replace(@order.grade)
      and @status() is :open
      and not @is_held()
      and pouring_time(0.01, @order.rate)
        <= leftover.load.expires_at - max(leftover.free_at + travel, @ready_at()))

  @check_not_invoiced()
  if leftover.source.order_id == @order.id { fail Refusal.same_order }
  if not leftover.grade.can_replace(@order.grade) { fail Refusal.incompatible_mix }
  if @remaining() == 0 { fail Refusal.nothing_to_batch }
  if @is_held() { fail Refusal.correction_open }

  expected_at = leftover.free_at + travel
  due_at = max(expected_at, @ready_at())
  in_time = pourable(@order.rate, leftover.load.expires_at - due_at)
  if in_time == 0 { fail Refusal.too_old }

  volume = min(leftover.volume, min(@remaining(), in_time))
  Load { ..leftover.load, volume, expected_at, due_at, has_small_load_fee: false }
}

// What `to` is offered of a ticket's load, if anything.
spec fn offer(
  from: Pour,
  number: Int,
  to: Pour,
  history: LoadHistory,
  travel: Duration,
  now: Moment,
) -> Load? {
  to.could_take(from.leftover(number, history, now), travel) catch _ { return none }
}

// Moves the leftover of one order's ticket onto a new ticket of another's. A truck goes to one
// place, so whatever that order can't take is wasted.
pub fn divert(
  edit from: Pour,
  number: Int,
  edit to: Pour,
  history: LoadHistory,
  travel: Duration,
  now: Moment,
) {
  claim if old from.progress.is_invoiced or old to.progress.is_invoiced { fails }
  claim if fails { identical(from, old from) and identical(to, old to) }
  claim if succeeds {
    to.tickets.last() is some(new)
      and to.tickets == old to.tickets + [new]
      and from.tickets[number - 1].diverted == new.load.volume
      and new.load.expires_at == from.tickets[number - 1].load.expires_at
      and now + travel <= new.load.due_at
      and history.grade.can_replace(to.order.grade)
  }

  // None of the concrete's tickets disputes or condemns it.
  claim if succeeds { has_leftover(old from, number) and is_clean(history) }

  // It's refused only if there's no leftover, or the other order could take none of it. Otherwise
  // the new ticket is just what that order was offered.
  claim succeeds == (offer(old from, number, old to, history, travel, now) is not none)
  claim if succeeds and to.tickets.last() is some(new) {
    some(new.load) == offer(old from, number, old to, history, travel, now)
      and new.source == Source { order_id: from.order.id, number }
      and new.outcome is none
  }

  // Nothing else of either order changes, apart from the excuse for a small load.
  claim from.order == old from.order and from.progress == old from.progress
  claim to.order == old to.order
    and to.progress == Progress { ..old to.progress, is_excused: to.progress.is_excused }
  claim from.tickets.size == (old from.tickets).size and every at, was in old from.tickets {
    from.tickets[at] == was
      or (at == number - 1
        and from.tickets[at] == Ticket { ..was, diverted: from.tickets[at].diverted })
  }

  // It takes nothing from the first order, and brings neither of them a fee.
  claim from.remaining() == old from.remaining() and from.is_fee_due() == old from.is_fee_due()
  claim if succeeds {
    not to.is_fee_due() and to.progress.is_excused == (to.remaining() > 0)
  }

  leftover = from.leftover(number, history, now)
  load = to.could_take(leftover, travel)
  from.mark_diverted(number - 1, load.volume)
  to.add_ticket(Ticket { load, source: leftover.source }, :diverted)
}

// This is a method so that Pour's claims cover it.
fn Pour.mark_diverted(edit self, at: Int, volume: LoadSize) {
  proved require not @progress.is_invoiced
  proved require @tickets.get(at) is some(ticket)
    and ticket.diverted == 0
    and ticket.proposal is none
    and ticket.outcome is some(outcome)
    and outcome.poured + volume <= ticket.load.volume

  @tickets[at].diverted = volume
}
