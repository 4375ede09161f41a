// Changing a load's record, once one side has proposed a new one and the other has accepted it.
part of pour

pub type Note = Text where 1 <= it.char_count() <= 500

// The account that proposes or answers a correction.
pub data Person { name: Text, side: Party }

pub type CorrectionStatus = open | accepted | rejected | withdrawn
pub CorrectionStatus is Json
pub CorrectionStatus is Row

// A ticket's corrections are numbered from 1. `was` is the record when this one was proposed.
// A Pour keeps only what the open ones propose, so that a long history doesn't slow its order.
pub data Correction {
  number: Int,
  side: Party,
  note: Note,
  outcome: Outcome,
  was: Outcome,
  status: CorrectionStatus = :open,
  proposed_by: Text,
  proposed_at: Moment,
  answered_by: Text? = none,
  answered_at: Moment? = none,
}

pub Correction is Json

// How many corrections one side may propose for a ticket.
const correction_quota = 10

// Opens a correction, which follows the `earlier` ones of that ticket.
pub fn Pour.propose(
  edit self,
  number: Int,
  earlier: [Correction],
  person: Person,
  outcome: Outcome,
  note: Note,
  now: Moment,
) -> Correction {
  // Any other outcome that could have happened may be proposed, unless it would pour what was sold.
  claim succeeds
    == (not old @progress.is_invoiced
      and (old @tickets).get(number - 1) is some(ticket)
      and ticket.outcome is some(was)
      and ticket.proposal is none
      and earlier.count(each => each.side == person.side) < 10
      and could_happen(outcome, ticket.load, now)
      and outcome != was
      and outcome.poured + ticket.diverted <= ticket.load.volume)

  // It changes no record, quantity or fee.
  claim @progress == old @progress and @tickets.size == (old @tickets).size
  claim if succeeds {
    every at, was in old @tickets {
      @tickets[at]
        == if at == number - 1 { Ticket { ..was, proposal: result.proposal() } } else { was }
    }
  }

  // The correction has what was asked for, beside the record that it would replace.
  claim if succeeds {
    result.number == earlier.size + 1
      and result.status is :open
      and result.side == person.side
      and result.outcome == outcome
      and @tickets[number - 1].outcome == result.was
  }

  @check_not_invoiced()
  at = @position_of(number)
  ticket = @tickets[at]
  was = ticket.outcome else fail Refusal.not_recorded
  if ticket.proposal is not none { fail Refusal.correction_open }
  if earlier.count(each => each.side == person.side) >= correction_quota {
    fail Refusal.too_many_corrections
  }

  ticket.check_outcome(outcome, now)
  if outcome == was { fail Refusal.no_change }
  if ticket.load.volume - outcome.poured < ticket.diverted { fail Refusal.already_diverted }

  correction = Correction {
    number: earlier.size + 1,
    side: person.side,
    note,
    outcome,
    was,
    proposed_by: person.name,
    proposed_at: now,
  }

  @tickets[at].proposal = correction.proposal()
  correction
}

fn Correction.proposal(self) -> Proposal { Proposal { side: @side, outcome: @outcome } }
