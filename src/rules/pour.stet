// An order as it's being filled. Every change to one is a method here.
part cancellations, corrections, diversions, excuses

must only panic explicitly

import json { Json }
import sql { Row }
import ./grade { Grade }
import ./loads { next_size, pourable, pouring_time }
import ./order { Order }
import ./outcome { Outcome, Party, Reason, Visit }
import ./refusal { Refusal }
import ./ticket { Load, Proposal, Source, Ticket }
import ./units { CubicMetres, LoadSize, Rate, Volume }

// The part of an order that changes. The quantity is an estimate until it's final.
pub data Progress {
  quantity: Volume,
  is_final: Bool,
  starts_at: Moment,
  is_excused: Bool = false,  // from small-load fees (see excuses.stet)
  is_invoiced: Bool = false,
}

pub Progress is Row { is_excused as "is_making_up" }

// The tickets are in the order that they were issued.
pub type Pour {
  pub readonly order: Order,
  pub readonly progress: Progress,
  pub readonly tickets: List<Ticket>,
}
  claim every method { @order == old @order }
  claim every method {
    if fails or old @progress.is_invoiced { identical(self, old self) }
  }

  // A ticket is never removed or rewritten, though it may lose its fee. What's diverted is set
  // once, and a record is only ever replaced by what was proposed for it.
  claim every method {
    @tickets.size >= (old @tickets).size and every at, was in old @tickets {
      (@tickets[at].load == was.load or @tickets[at].load == without_fee(was.load))
        and @tickets[at].source == was.source
        and (was.outcome is none
          or @tickets[at].outcome == was.outcome
          or (was.proposal is some(proposal) and @tickets[at].outcome == proposal.outcome))
        and (was.diverted == 0 or @tickets[at].diverted == was.diverted)
    }
  }

  // Only a record, or the answer to a correction, sets an outcome or excuses a ticket.
  claim every method except [record, answer, apply_outcome] {
    every at, was in old @tickets {
      @tickets[at].load == was.load
        and @tickets[at].outcome == was.outcome
        and @tickets[at].keeps_excuse == was.keeps_excuse
    }
  }

  // A cancelled ticket never comes back into use, and a recorded load is never cancelled.
  claim every method {
    every at, was in old @tickets {
      (not was.is_cancelled or (@tickets[at].is_cancelled and @tickets[at].outcome is none))
        and (was.outcome is none or not @tickets[at].is_cancelled)
    }
  }

  // No other change cancels a ticket.
  claim every method except [cancel] {
    every at, ticket in @tickets {
      ticket.is_cancelled == ((old @tickets).get(at)?.is_cancelled else false)
    }
  }

  // Only a diversion takes concrete off a ticket.
  claim every method except [mark_diverted] {
    every at, ticket in @tickets { ticket.diverted == ((old @tickets).get(at)?.diverted else 0) }
  }

  // Between calls, the quantity is the one that was called, less what each load has taken off.
  claim every method except [call_quantity] { last_called(self) == last_called(old self) }

  // A new ticket is on the road, is due no sooner than its truck can arrive, and can be poured
  // before it expires.
  claim every method {
    every at in (old @tickets).size..@tickets.size {
      @tickets[at].is_on_the_road() and is_in_time(@tickets[at].load, @order)
    }
  }

  // The site's time is never promised twice: the next load is due once this one has been poured.
  claim every method {
    if @tickets.size > (old @tickets).size and @tickets.last() is some(new) {
      new.load.due_at >= old @ready_at()
        and @ready_at() == new.load.due_at + pouring_time(new.load.volume, @order.rate)
    }
  }

  // The remainder is never batched twice.
  claim every method {
    if @tickets.size > (old @tickets).size { supplied(@tickets) <= @progress.quantity }
  }

  // Nothing is sent while the builder disputes that it's needed.
  claim every method {
    if @tickets.size > (old @tickets).size { not old @is_held() }
  }

  // While the order is excused, no new ticket has a small-load fee. That only ends with the ticket
  // that leaves nothing to batch, or by cancelling the one that started it.
  claim every method except [cancel] {
    if old @progress.is_excused {
      (every at in (old @tickets).size..@tickets.size { not @tickets[at].load.has_small_load_fee })
        and (@progress.is_excused or (@tickets.size > (old @tickets).size and @remaining() == 0))
    }
  }

  // A new ticket keeps the order's excuse, in case it's cancelled.
  claim every method {
    every at in (old @tickets).size..@tickets.size {
      @tickets[at].keeps_excuse == old @progress.is_excused
    }
  }

  // However late a fault of the plant's is recorded, no ticket after that load is left with a fee.
  claim every method {
    every at, was in old @tickets {
      if @tickets[at].outcome is some(outcome) and is_worse(was.outcome, outcome) {
        every later in at + 1..@tickets.size { not @tickets[later].load.has_small_load_fee }
      }
    }
  }

// A load counts in full until it's recorded or cancelled, and from then on for what was poured.
spec fn supplied(tickets: [Ticket]) -> CubicMetres {
  tickets.sum(ticket => if ticket.outcome is some(outcome) {
    outcome.poured
  } else if ticket.is_cancelled {
    0
  } else {
    ticket.load.volume
  })
}

spec fn last_called(pour: Pour) -> CubicMetres {
  pour.progress.quantity + pour.tickets.sum(ticket => ticket.taken_off)
}

// Whether a load becomes the plant's fault, or stays so with less poured.
spec fn is_worse(was: Outcome?, outcome: Outcome) -> Bool {
  outcome.is_plants_fault()
    and not (was is some(known) and known.is_plants_fault() and known.poured <= outcome.poured)
}

spec fn without_fee(load: Load) -> Load { Load { ..load, has_small_load_fee: false } }

// What becomes of a ticket when the plant is blamed for an earlier load.
spec fn after_fault(ticket: Ticket) -> Ticket {
  Ticket {
    ..ticket,
    load: without_fee(ticket.load),
    keeps_excuse: ticket.keeps_excuse or ticket.is_on_the_road(),
  }
}

spec fn is_in_time(load: Load, order: Order) -> Bool {
  load.expected_at <= load.due_at
    and load.due_at + pouring_time(load.volume, order.rate) <= load.expires_at
}

pub fn Pour.new(take order: Order, progress: Progress, take tickets: List<Ticket>) -> Pour {
  Pour { order, progress, tickets }
}

pub fn Pour.poured(self) -> CubicMetres {
  claim result == @tickets.sum(ticket => ticket.outcome?.poured else 0)

  @tickets.sum(ticket => ticket.poured())
}

pub fn Pour.on_the_road(self) -> CubicMetres { @tickets.sum(ticket => ticket.on_the_road()) }

// What's still to be batched.
pub fn Pour.remaining(self) -> Volume {
  claim result == max(@progress.quantity - supplied(@tickets), 0)

  max(@unfilled(), 0)
}

// This is negative if more has been sent than the quantity.
fn Pour.unfilled(self) -> CubicMetres {
  claim result == @progress.quantity - supplied(@tickets)

  @progress.quantity - @tickets.sum(ticket => ticket.poured() + ticket.on_the_road())
}

// The load that the builder's own quantity and rate call for, however large the truck.
fn Pour.called_for(self) -> CubicMetres { min(@remaining(), @order.largest_load()) }

pub type Status = open | on_the_road | awaiting_final | complete | invoiced
pub Status is Json

pub fn Pour.status(self) -> Status {
  spec is_short = supplied(@tickets) < @progress.quantity
  spec is_recorded = every ticket in @tickets { ticket.outcome is not none or ticket.is_cancelled }
  claim (result is :invoiced) == @progress.is_invoiced
  claim match result {
    :open => is_short
    :on_the_road => not is_short and not is_recorded
    :awaiting_final => not is_short and is_recorded and not @progress.is_final
    :complete => not is_short and is_recorded and @progress.is_final
    :invoiced => true
  }

  if @progress.is_invoiced { return :invoiced }
  if @remaining() > 0 { return :open }
  if @tickets.any(ticket => ticket.is_on_the_road()) { return :on_the_road }
  if @progress.is_final { :complete } else { :awaiting_final }
}

fn Pour.check_not_invoiced(self) {
  if @progress.is_invoiced { fail Refusal.invoiced }
}

// A ticket's visit, unless none of the load was poured because of what the plant sent, or when.
spec fn site_time(ticket: Ticket) -> Visit? {
  outcome = try ticket.outcome
  if outcome.poured == 0 and outcome.reason is some(:late | :wrong_mix | :off_spec | :short_load) {
    return none
  }

  outcome.visit
}

// When the site should have poured all that's been sent to it.
pub fn Pour.ready_at(self) -> Moment {
  // It's never before the start, the finish of a truck that had the site's time, or the pouring of
  // a load that's on the road.
  claim result >= @progress.starts_at
  claim every ticket in @tickets {
    if site_time(ticket) is some(visit) { result >= visit.finished_at }
  }

  claim every ticket in @tickets {
    if ticket.is_on_the_road() {
      load = ticket.load
      result >= min(load.expected_at + pouring_time(load.volume, @order.rate), load.expires_at)
    }
  }

  // Nothing else holds the site up, and a load that was cancelled or refused at the gate never
  // does.
  claim result == @progress.starts_at or any ticket in @tickets {
    (site_time(ticket) is some(visit) and result == visit.finished_at)
      or (ticket.is_on_the_road() and result <= ticket.load.expires_at)
  }

  poured_by(@tickets, @order.rate, last_finish(@tickets, @progress.starts_at))
}

fn last_finish(tickets: [Ticket], starts_at: Moment) -> Moment {
  var finished_at = starts_at
  for ticket in tickets {
    outcome = ticket.outcome else continue
    if outcome.is_refused_at_gate() { continue }
    if outcome.visit is some(visit) { finished_at = max(finished_at, visit.finished_at) }
  }

  finished_at
}

// When a site that's free at `free_at` should have poured the loads that are on the road. Each was
// given its time after those before it, and keeps that place even if its truck gets there sooner.
fn poured_by(tickets: [Ticket], rate: Rate, free_at: Moment) -> Moment {
  var ready_at = free_at
  for ticket in tickets {
    if not ticket.is_on_the_road() { continue }
    load = ticket.load
    poured_at = max(ready_at, load.expected_at) + pouring_time(load.volume, rate)

    // A load can't hold the site up beyond its working life, as it would if the start was put back.
    ready_at = max(ready_at, min(poured_at, load.expires_at))
  }

  ready_at
}

pub data NextLoad is Json { volume: LoadSize, batch_at: Moment, due_at: Moment, is_last: Bool }

// The load to send next in a truck of this capacity, timed to arrive as the site is ready for it.
pub fn Pour.next_load(self, capacity: LoadSize, now: Moment) -> NextLoad {
  claim fails == (@remaining() == 0 or @is_held())
  claim if succeeds { result.volume <= @remaining() and result.volume <= capacity }
  claim if succeeds {
    result.due_at == max(@ready_at(), now + 1m * @order.travel_minutes)
      and result.batch_at == result.due_at - 1m * @order.travel_minutes
      and result.volume
        == next_size(@remaining(), min(capacity, @order.largest_load()), @order.tariff.minimum_load)
      and result.is_last == (result.volume == @remaining())
  }

  remaining = @remaining()
  if remaining == 0 { fail Refusal.nothing_to_batch }
  if @is_held() { fail Refusal.correction_open }
  volume = next_size(remaining, min(capacity, @order.largest_load()), @order.tariff.minimum_load)
  due_at = max(@ready_at(), now + @order.travel_time())
  NextLoad { volume, batch_at: due_at - @order.travel_time(), due_at, is_last: volume == remaining }
}

spec fn planned_load(pour: Pour, capacity: LoadSize, now: Moment) -> NextLoad? {
  pour.next_load(capacity, now) catch _ { return none }
}

pub data Truck is Row { id: Int, capacity: LoadSize }

// Issues a ticket for the next load. A plant that can't fill it may batch a smaller `volume`.
pub fn Pour.batch(edit self, truck: Truck, volume: LoadSize?, now: Moment) {
  claim if succeeds {
    @tickets.last() is some(ticket)
      and @tickets == old @tickets + [ticket]
      and ticket.load.volume <= truck.capacity
      and ticket.load.expires_at == now + 1m * @order.grade.life_minutes
  }

  // The ticket is for this truck and the order's own mix, and allows for the drive.
  claim if succeeds and @tickets.last() is some(ticket) {
    ticket.source is none
      and ticket.load.truck_id == truck.id
      and ticket.load.mix_id == @order.mix_id
      and ticket.load.batched_at == now
      and ticket.load.expected_at == now + 1m * @order.travel_minutes
      and ticket.load.due_at == max(ticket.load.expected_at, old @ready_at())
  }

  // It has the volume that was planned or asked for, and the order's quantity stays as it was.
  claim if succeeds and @tickets.last() is some(ticket) {
    planned_load(old self, truck.capacity, now) is some(planned)
      and ticket.load.volume == (volume else planned.volume)
  }

  claim @progress == Progress { ..old @progress, is_excused: @progress.is_excused }

  // It takes any part of the next load that could be poured in time.
  claim succeeds
    == (not old @progress.is_invoiced
      and planned_load(old self, truck.capacity, now) is some(planned)
      and (volume else planned.volume) <= planned.volume
      and planned.due_at + pouring_time(volume else planned.volume, @order.rate)
        <= now + 1m * @order.grade.life_minutes)

  // Only a correction holds back an open order's next load, once the site would be ready for it.
  claim if old @status() is :open
      and not old @is_held()
      and volume is none
      and old @ready_at() <= now + @order.travel_time() {
    succeeds
  }

  // The fee is for a small load that the builder called for, and batching never makes one due.
  claim if succeeds and @tickets.last() is some(ticket) {
    ticket.load.has_small_load_fee
      == (old @is_fee_due() and ticket.load.volume == old @called_for())
  }

  claim if succeeds and @tickets.last() is some(ticket) and ticket.load.has_small_load_fee {
    ticket.load.volume < @order.tariff.minimum_load
  }

  claim if @is_fee_due() { old @is_fee_due() }

  // No fee follows a truck that had room for more, which the site needed and could have poured.
  claim if succeeds
      and @tickets.last() is some(ticket)
      and ticket.load.volume < min(truck.capacity, @order.largest_load())
      and @remaining() > 0 {
    @progress.is_excused and not ticket.load.has_small_load_fee
  }

  // The order is left excused if the plant held some back, or left a small load to follow.
  claim if succeeds and @tickets.last() is some(ticket) {
    @progress.is_excused
      == (@remaining() > 0
        and (old @progress.is_excused
          or ticket.load.volume < min(truck.capacity, old @called_for())
          or (@remaining() < @order.tariff.minimum_load and not ticket.load.has_small_load_fee)))
  }

  // A mistake costs neither side: cancelling the ticket leaves what's to batch and its fee as
  // they were.
  claim if succeeds {
    after_cancelling(self, @tickets.size, now) is some(undone)
      and undone.progress == old @progress
      and undone.remaining() == old @remaining()
      and undone.is_fee_due() == old @is_fee_due()
  }

  @check_not_invoiced()
  planned = @next_load(truck.capacity, now)
  batched = volume else planned.volume
  if batched > planned.volume { fail Refusal.load_too_large }

  expires_at = now + @order.grade.working_life()
  if planned.due_at + pouring_time(batched, @order.rate) > expires_at { fail Refusal.too_early }

  load = Load {
    truck_id: truck.id,
    mix_id: @order.mix_id,
    volume: batched,
    batched_at: now,
    expires_at,
    expected_at: now + @order.travel_time(),
    due_at: planned.due_at,
    has_small_load_fee: @is_fee_due() and batched == @called_for(),
  }

  @add_ticket(Ticket { load }, :batched(truck))
}

fn Pour.add_ticket(edit self, ticket: Ticket, origin: Origin) {
  proved require not @progress.is_invoiced
  proved require ticket.is_on_the_road() and ticket.load.volume <= @remaining()
  proved require not @is_held()
  proved require is_in_time(ticket.load, @order)
  proved require ticket.load.due_at == max(ticket.load.expected_at, @ready_at())
  proved require not (ticket.load.has_small_load_fee and @progress.is_excused)

  is_excused = @is_excused_after(ticket.load, origin)
  @tickets.push(keeping_excuse(ticket, @progress))
  @progress.is_excused = is_excused
}

// Where the ticket with this number is in `tickets`.
pub fn Pour.position_of(self, number: Int) -> Int {
  if not (1 <= number <= @tickets.size) { fail Refusal.no_such_ticket }
  number - 1
}

// The same, for a ticket that mustn't have been cancelled.
fn Pour.position_in_use(self, number: Int) -> Int {
  at = @position_of(number)
  if @tickets[at].is_cancelled { fail Refusal.cancelled }
  at
}

// A foreman's phone may be up to 5 minutes ahead.
spec fn could_happen(outcome: Outcome, load: Load, now: Moment) -> Bool {
  is_explained = if outcome.reason is none {
    outcome.poured == load.volume
  } else {
    outcome.poured < load.volume
  }

  visit = outcome.visit else return is_explained and outcome.poured == 0
  is_explained and load.batched_at <= visit.arrived_at <= visit.finished_at <= now + 5m
}

// What's refused is left to be batched again. What's sent back comes off the quantity instead.
pub fn Pour.record(edit self, number: Int, outcome: Outcome, now: Moment) {
  claim if succeeds {
    (old @tickets)[number - 1].outcome is none and @tickets[number - 1].outcome == outcome
  }

  claim if succeeds and outcome.reason is some(:not_needed) { @remaining() == old @remaining() }
  claim if succeeds and outcome.reason is not some(:not_needed) {
    @progress.quantity == old @progress.quantity
      and supplied(@tickets)
        == supplied(old @tickets) - (@tickets[number - 1].load.volume - outcome.poured)
  }

  claim if succeeds and outcome.is_plants_fault() { @progress.is_excused and not @is_fee_due() }

  // Any outcome that could have happened is accepted, for a load that's on the road.
  claim succeeds
    == (not old @progress.is_invoiced
      and (old @tickets).get(number - 1) is some(ticket)
      and ticket.is_on_the_road()
      and could_happen(outcome, ticket.load, now))

  // A fault of the plant's takes the fee off each later ticket, and no other ticket changes.
  claim @tickets.size == (old @tickets).size
  claim if succeeds {
    every at, was in old @tickets {
      @tickets[at]
        == if at == number - 1 {
          Ticket { ..was, outcome, taken_off: @tickets[at].taken_off }
        } else if at >= number and outcome.is_plants_fault() {
          after_fault(was)
        } else {
          was
        }
    }
  }

  // It never raises the quantity, and excuses only the plant's faults.
  claim if succeeds {
    @progress.quantity <= old @progress.quantity
      and @progress == Progress {
        ..old @progress,
        quantity: @progress.quantity,
        is_excused: old @progress.is_excused or outcome.is_plants_fault(),
      }
  }

  // What's sent back takes no more off the quantity than is needed to keep it from being replaced.
  claim if succeeds and outcome.reason is some(:not_needed) {
    @progress.quantity == min(old @progress.quantity, supplied(@tickets) + old @remaining())
  }

  @check_not_invoiced()
  at = @position_in_use(number)
  if @tickets[at].outcome is not none { fail Refusal.already_recorded }
  @tickets[at].check_outcome(outcome, now)
  @apply_outcome(at, outcome)
}

// Gives a load its first record, or the one that was proposed for it, with all that follows. What's
// sent back moves the quantity, and a new fault of the plant's excuses the later loads their fees.
fn Pour.apply_outcome(edit self, at: Int, outcome: Outcome) {
  proved require not @progress.is_invoiced
  proved require @tickets.get(at) is some(ticket)
    and (ticket.is_on_the_road() or ticket.proposal?.outcome == outcome)
    and outcome.poured + ticket.diverted <= ticket.load.volume

  was = @tickets[at]
  comes_off = was.comes_off(outcome, @unfilled() + was.drop_in_supply(outcome))
  @tickets[at] = Ticket { ..was, outcome, proposal: none, taken_off: was.taken_off + comes_off }
  @progress.quantity = Volume.of(@progress.quantity - comes_off)
    else panic("only what came off a quantity goes back on")
  if was.is_new_fault(outcome) { excuse_fault(edit @progress, edit @tickets, at) }
}

// The builder may call a new quantity at any time, even after a final one. If it's less than what's
// been batched, the rest is theirs to send back.
pub fn Pour.call_quantity(edit self, quantity: Volume, is_final: Bool) {
  claim fails == (quantity < old @poured() or old @progress.is_invoiced)
  claim if succeeds { @remaining() == max(quantity - supplied(old @tickets), 0) }
  claim if succeeds {
    @progress == Progress { ..old @progress, quantity, is_final }
      and @tickets.size == (old @tickets).size
      and every at, was in old @tickets { @tickets[at] == Ticket { ..was, taken_off: 0 } }
  }

  @check_not_invoiced()
  if quantity < @poured() { fail Refusal.less_than_poured }
  @progress.quantity = quantity
  @progress.is_final = is_final
  for edit ticket in @tickets { ticket.taken_off = 0 }
}

// No later load is due before this, so it also pauses a pour that has begun.
pub fn Pour.reschedule(edit self, starts_at: Moment) {
  claim fails == old @progress.is_invoiced
  claim if succeeds {
    @tickets == old @tickets and @progress == Progress { ..old @progress, starts_at }
  }

  @check_not_invoiced()
  @progress.starts_at = starts_at
}

// Closes the order for good, so that its bill can't change.
pub fn Pour.invoice(edit self) {
  claim if succeeds {
    @progress.is_invoiced
      and @progress.is_final
      and supplied(@tickets) >= @progress.quantity
      and every ticket in @tickets { not ticket.is_on_the_road() and ticket.proposal is none }
  }

  // It's accepted for every complete order that's not disputed, and changes nothing that's billed.
  claim succeeds
    == (old @status() is :complete and every ticket in old @tickets { ticket.proposal is none })
  claim if succeeds {
    @tickets == old @tickets and @progress == Progress { ..old @progress, is_invoiced: true }
  }

  @check_not_invoiced()
  if @status() is not :complete { fail Refusal.not_complete }
  if @tickets.any(ticket => ticket.proposal is not none) { fail Refusal.correction_open }
  @progress.is_invoiced = true
}
