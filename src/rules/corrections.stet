// Changing a load's record, once one side has proposed a new one and the other has accepted it.
part of pour

pub type Note = Text where 1 <= it.char_count() <= 500

// The account that proposes or answers a correction.
pub data Person { name: Text, side: Party }

pub type CorrectionStatus = open | accepted | rejected | withdrawn
pub CorrectionStatus is Json
pub CorrectionStatus is Row

// A ticket's corrections are numbered from 1. `was` is the record when this one was proposed.
// A Pour keeps only what the open ones propose, so that a long history doesn't slow its order.
pub data Correction {
  number: Int,
  side: Party,
  note: Note,
  outcome: Outcome,
  was: Outcome,
  status: CorrectionStatus = :open,
  proposed_by: Text,
  proposed_at: Moment,
  answered_by: Text? = none,
  answered_at: Moment? = none,
}

pub Correction is Json

// How many corrections one side may propose for a ticket.
const correction_quota = 10

// Opens a correction, which follows the `earlier` ones of that ticket.
pub fn Pour.propose(
  edit self,
  number: Int,
  earlier: [Correction],
  person: Person,
  outcome: Outcome,
  note: Note,
  now: Moment,
) -> Correction {
  // Any other outcome that could have happened may be proposed, unless it would pour what was sold.
  claim succeeds
    == (not old @progress.is_invoiced
      and (old @tickets).get(number - 1) is some(ticket)
      and ticket.outcome is some(was)
      and ticket.proposal is none
      and earlier.count(each => each.side == person.side) < 10
      and could_happen(outcome, ticket.load, now)
      and outcome != was
      and outcome.poured + ticket.diverted <= ticket.load.volume)

  // It changes no record, quantity or fee.
  claim @progress == old @progress and @tickets.size == (old @tickets).size
  claim if succeeds {
    every at, was in old @tickets {
      @tickets[at]
        == if at == number - 1 { Ticket { ..was, proposal: result.proposal() } } else { was }
    }
  }

  // The correction has what was asked for, beside the record that it would replace.
  claim if succeeds {
    result.number == earlier.size + 1
      and result.status is :open
      and result.side == person.side
      and result.outcome == outcome
      and @tickets[number - 1].outcome == result.was
  }

  @check_not_invoiced()
  at = @position_in_use(number)
  ticket = @tickets[at]
  was = ticket.outcome else fail Refusal.not_recorded
  if ticket.proposal is not none { fail Refusal.correction_open }
  if earlier.count(each => each.side == person.side) >= correction_quota {
    fail Refusal.too_many_corrections
  }

  ticket.check_outcome(outcome, now)
  if outcome == was { fail Refusal.no_change }
  if ticket.load.volume - outcome.poured < ticket.diverted { fail Refusal.already_diverted }

  correction = Correction {
    number: earlier.size + 1,
    side: person.side,
    note,
    outcome,
    was,
    proposed_by: person.name,
    proposed_at: now,
  }

  @tickets[at].proposal = correction.proposal()
  correction
}

fn Correction.proposal(self) -> Proposal { Proposal { side: @side, outcome: @outcome } }

pub table Answer | status: CorrectionStatus | is_proposers: Bool {
  accepted       | :accepted                | false
  rejected       | :rejected                | false
  withdrawn      | :withdrawn               | true
}

pub Answer is Json

// Closes one of a ticket's `corrections`, and returns it.
pub fn Pour.answer(
  edit self,
  number: Int,
  corrections: [Correction],
  correction_number: Int,
  person: Person,
  answer: Answer,
  now: Moment,
) -> Correction {
  require corrections.all(each => each.status is not :open or @is_waiting_on(number, each))

  // Only the proposing side may withdraw it, and only the other may accept or reject it.
  claim succeeds
    == (not old @progress.is_invoiced
      and corrections.get(correction_number - 1) is some(asked)
      and asked.status is :open
      and (person.side == asked.side) == (answer is :withdrawn))

  // The correction is only given its answer, so it still has the record that it may have replaced.
  claim if succeeds {
    (old @tickets)[number - 1].outcome == result.was
      and result == Correction {
        ..corrections[correction_number - 1],
        status: answer.status,
        answered_by: person.name,
        answered_at: now,
      }
  }

  // A record changes only to just what one side proposed and the other accepted.
  claim @tickets.size == (old @tickets).size and every at, was in old @tickets {
    if succeeds and at == number - 1 and result.status is :accepted {
      @tickets[at].outcome == result.outcome and answer is :accepted and person.side != result.side
    } else {
      @tickets[at].outcome == was.outcome
    }
  }

  // The quantity and the fees follow an accepted one.
  claim if succeeds and answer is :accepted {
    result.status is :accepted and is_accepted(old self, number - 1, self)
  }

  claim if succeeds and answer is :accepted and old @remaining() > 0 {
    @remaining() == remaining_if_accepted((old @tickets)[number - 1], old @remaining())
  }

  // It never orders more than the builder called for, and only what's refused is batched again.
  claim @progress.quantity <= last_called(old self)
  claim if succeeds and @tickets.get(number - 1) is some(ticket) {
    @remaining() - old @remaining() <= ticket.load.volume - ticket.poured() - not_needed(ticket)
  }

  // Any other answer changes no record, quantity or fee.
  claim if succeeds and answer is not :accepted {
    @progress == old @progress and every at, was in old @tickets {
      @tickets[at] == if at == number - 1 { Ticket { ..was, proposal: none } } else { was }
    }
  }

  at = @position_of(number)
  if not (1 <= correction_number <= corrections.size) { fail Refusal.no_such_correction }
  correction = corrections[correction_number - 1]
  if (person.side == correction.side) != answer.is_proposers { fail Refusal.wrong_side }
  if correction.status is not :open { fail Refusal.already_answered }
  @check_not_invoiced()

  if answer is :accepted {
    @apply_outcome(at, correction.outcome)
  } else {
    @tickets[at].proposal = none
  }

  Correction { ..correction, status: answer.status, answered_by: person.name, answered_at: now }
}

fn Pour.is_waiting_on(self, number: Int, correction: Correction) -> Bool {
  1 <= number <= @tickets.size
    and @tickets[number - 1].proposal == correction.proposal()
    and @tickets[number - 1].outcome == correction.was
}

spec fn not_needed(ticket: Ticket) -> CubicMetres {
  if ticket.outcome?.reason is some(:not_needed) { ticket.load.volume - ticket.poured() } else { 0 }
}

// All that changes when the open correction of the ticket at this position is accepted.
spec fn is_accepted(before: Pour, at: Int, after: Pour) -> Bool {
  was = before.tickets.get(at) else return false
  ticket = after.tickets.get(at) else return false
  proposal = was.proposal else return false
  more = not_needed(ticket) - not_needed(was)
  comes_off = before.progress.quantity - after.progress.quantity
  starts_excuse = is_worse(was.outcome, proposal.outcome)

  // What's now sent back comes off until nothing is left to batch, and what no longer is goes on.
  has_quantity = if more > 0 {
    comes_off == min(more, max(before.progress.quantity - supplied(after.tickets), 0))
  } else {
    -comes_off == min(-more, was.taken_off)
  }

  has_quantity
    and ticket.taken_off == was.taken_off + comes_off
    and ticket.outcome == proposal.outcome
    and ticket.proposal is none
    and ticket.load == was.load
    and after.progress == Progress {
      ..before.progress,
      quantity: after.progress.quantity,
      is_excused: before.progress.is_excused or starts_excuse,
    }
    and after.tickets.size == before.tickets.size
    and every place, other in before.tickets {
      place == at
        or after.tickets[place]
          == if place > at and starts_excuse { after_fault(other) } else { other }
    }
}

// Whether the builder has an open correction that would leave less to batch if it was accepted now.
fn Pour.is_held(self) -> Bool {
  claim result
    == (@remaining() > 0 and any ticket in @tickets {
      ticket.proposal is some(proposal)
        and proposal.side is :builder
        and remaining_if_accepted(ticket, @remaining()) < @remaining()
    })

  remaining = @remaining()
  remaining > 0 and @tickets.any(ticket => {
    ticket.proposal?.side is some(:builder) and remaining_if_accepted(ticket, remaining) < remaining
  })
}

// What accepting would leave of an open order. `answer` claims that it agrees, and this takes no
// pass over the other tickets.
fn remaining_if_accepted(ticket: Ticket, remaining: Volume) -> CubicMetres {
  outcome = ticket.proposal?.outcome else return remaining
  unfilled = remaining + ticket.drop_in_supply(outcome)
  max(unfilled - ticket.comes_off(outcome, unfilled), 0)
}

// The order as it would be with every open correction accepted. It's to be shown, and not saved.
pub fn Pour.if_corrected(self) -> Pour {
  claim result.order == @order and result.tickets.size == @tickets.size
  claim if not @progress.is_invoiced {
    every at, ticket in @tickets {
      result.tickets[at].outcome == (ticket.proposal?.outcome else ticket.outcome)
    }
  }

  if @progress.is_invoiced { return self }
  var corrected = copy self
  for at, ticket in @tickets {
    if ticket.proposal is some(proposal) { corrected.apply_outcome(at, proposal.outcome) }
  }

  corrected
}
