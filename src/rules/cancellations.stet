// Taking back a ticket that the plant issued by mistake.
part of pour

// How long after its batching a ticket may be cancelled.
const cancelling_time = 10m

// The ticket stays on its order, but no longer counts for anything.
pub fn Pour.cancel(edit self, number: Int, now: Moment) {
  claim succeeds
    == (not old @progress.is_invoiced
      and (old @tickets).get(number - 1) is some(ticket)
      and not ticket.is_cancelled
      and ticket.outcome is none
      and ticket.source is none
      and (every later in number..(old @tickets).size { (old @tickets)[later].is_cancelled })
      and now <= ticket.load.batched_at + 10m)

  // No other ticket changes, and nor does the quantity.
  claim @tickets.size == (old @tickets).size
  claim if succeeds {
    every at, was in old @tickets {
      @tickets[at] == if at == number - 1 { Ticket { ..was, is_cancelled: true } } else { was }
    }
  }

  // The order is excused a fee just if it would have been without this ticket.
  claim if succeeds {
    @progress == Progress { ..old @progress, is_excused: @tickets[number - 1].keeps_excuse }
  }

  // All of the load stops counting against the order, and nothing else does.
  claim if succeeds {
    supplied(@tickets) == supplied(old @tickets) - @tickets[number - 1].load.volume
  }

  @check_not_invoiced()
  at = @position_in_use(number)
  ticket = @tickets[at]
  if ticket.outcome is not none { fail Refusal.already_recorded }
  if ticket.source is not none { fail Refusal.diverted_load }
  if @tickets[at + 1..].any(later => not later.is_cancelled) { fail Refusal.not_latest }
  if now - ticket.load.batched_at > cancelling_time { fail Refusal.too_late }

  @tickets[at].is_cancelled = true
  restore_excuse(edit @progress, ticket)
}

spec fn after_cancelling(pour: Pour, number: Int, now: Moment) -> Pour? {
  var after = copy pour
  after.cancel(number, now) catch _ { return none }
  after
}

// The site is ready just when it would be if a cancelled ticket had never been issued.
pub proof fn cancelled_takes_no_time(before: Pour, after: Pour, ticket: Ticket) {
  require ticket.is_cancelled and after.tickets == before.tickets + [ticket]
  require after.order == before.order and after.progress == before.progress

  claim after.ready_at() == before.ready_at()
}
