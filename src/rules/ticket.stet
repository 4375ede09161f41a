must only panic explicitly

import json { Json }
import sql { Row }
import ./outcome { Outcome, Party }
import ./refusal { Refusal }
import ./units { CubicMetres, LoadSize, Volume }

// What the plant prints on a ticket.
pub data Load is Json, Row {
  truck_id: Int,
  mix_id: Int,
  volume: LoadSize,
  batched_at: Moment,
  expires_at: Moment,   // the end of its working life
  expected_at: Moment,  // when the truck should reach the site
  due_at: Moment,       // when the site should be ready for it, which is no earlier
  has_small_load_fee: Bool,
}

// The ticket that a diverted load was left over from.
pub data Source is Row { order_id: Int, number: Int }

// What one side says that a record should be, while the other has yet to answer.
pub data Proposal { side: Party, outcome: Outcome }

// A load is on the road until its ticket has an outcome, or is cancelled. `diverted` went on to
// another order.
pub data Ticket {
  load: Load,
  source: Source? = none,
  outcome: Outcome? = none,
  diverted: Volume = 0,
  proposal: Proposal? = none,
  taken_off: Volume = 0,  // what sending it back has taken off the quantity that was last called
  is_cancelled: Bool = false,

  // Whether cancelling this would leave its order excused from small-load fees (see excuses.stet).
  keeps_excuse: Bool = false,
}
  where (outcome?.poured else 0) + diverted <= load.volume,
    (proposal?.outcome.poured else 0) + diverted <= load.volume,
    taken_off <= sent_back(load, outcome),
    outcome is not none or (diverted == 0 and proposal is none),
    not is_cancelled or (outcome is none and source is none)

fn sent_back(load: Load, outcome: Outcome?) -> CubicMetres {
  recorded = outcome else return 0
  if recorded.reason is some(reason) and not reason.is_replaced {
    load.volume - recorded.poured
  } else {
    0
  }
}

pub fn Ticket.poured(self) -> Volume { @outcome?.poured else 0 }

pub fn Ticket.is_on_the_road(self) -> Bool {
  claim result == (@outcome is none and not @is_cancelled)

  @outcome is none and not @is_cancelled
}

pub fn Ticket.on_the_road(self) -> Volume {
  if @is_on_the_road() { @load.volume } else { 0 }
}

// How much less the load counts against its order if this becomes its record.
pub fn Ticket.drop_in_supply(self, outcome: Outcome) -> CubicMetres {
  @poured() + @on_the_road() - outcome.poured
}

// What comes off the quantity if this becomes the load's record, and leaves the order short by
// `unfilled`. It's negative if some goes back on.
pub fn Ticket.comes_off(self, outcome: Outcome, unfilled: CubicMetres) -> CubicMetres {
  more = sent_back(@load, outcome) - sent_back(@load, @outcome)
  if more > 0 { min(more, max(unfilled, 0)) } else { max(more, -@taken_off) }
}

// Whether this outcome blames the plant for something that the load's record doesn't.
pub fn Ticket.is_new_fault(self, outcome: Outcome) -> Bool {
  if not outcome.is_plants_fault() { return false }
  was = @outcome else return true
  not was.is_plants_fault() or outcome.poured < was.poured
}

// A foreman's phone may be this far ahead of the server's clock.
const clock_allowance = 5m

// Fails unless this could have happened to the load by now.
pub fn Ticket.check_outcome(self, outcome: Outcome, now: Moment) {
  if outcome.poured > @load.volume { fail Refusal.more_than_carried }
  if (outcome.reason is none) != (outcome.poured == @load.volume) { fail Refusal.wrong_reason }

  is_possible = match outcome.visit {
    some(visit) =>
      @load.batched_at <= visit.arrived_at <= visit.finished_at <= now + clock_allowance
    none => outcome.poured == 0
  }

  if not is_possible { fail Refusal.impossible_visit }
}
