// A truck's time on site, as the site's queue sees it.
import ./loads { pouring_time }
import ./outcome { Outcome }
import ./ticket { Ticket }
import ./units { LoadSize, Rate }

// How long the site should take, at its ordered rate, over what it poured from a truck.
pub type Pouring = Duration where it >= 0s
pub type SomePouring = Pouring where it > 0s

pub type Fate =
  | accepted(SomePouring)      // The site poured from it, and found no fault with it.
  | sent_away                  // The site poured none of it, for reasons of its own.
  | part_refused(SomePouring)  // The site poured some, and refused the rest as late or wrong.
  | broken(Pouring)            // It broke down on site, whether or not it had poured any.

// A truck waits from when it's both there and due.
pub data Stay { arrived_at: Moment, waits_from: Moment, finished_at: Moment, fate: Fate }
  where arrived_at <= waits_from

// A load has no place in the queue unless it came, and wasn't refused at the gate.
pub spec fn is_in_queue(ticket: Ticket) -> Bool {
  ticket.outcome is some(outcome)
    and outcome.visit is not none
    and (outcome.poured > 0
      or outcome.reason is not some(:late | :wrong_mix | :off_spec | :short_load))
}

pub fn stay_of(ticket: Ticket, rate: Rate) -> Stay? {
  claim (result is not none) == is_in_queue(ticket)
  claim if result is some(stay)
      and ticket.outcome is some(outcome)
      and outcome.visit is some(visit) {
    stay.arrived_at == visit.arrived_at
      and stay.waits_from == max(visit.arrived_at, ticket.load.due_at)
      and stay.finished_at == visit.finished_at
      and stay.pouring()
        == if outcome.poured == 0 { 0s } else { pouring_time(outcome.poured, rate) }
      and stay.is_broken() == (outcome.reason is some(:breakdown))
      and stay.is_part_refused()
        == (outcome.reason is some(:late | :wrong_mix | :off_spec | :short_load))
  }

  outcome = try ticket.outcome
  visit = try outcome.visit
  if outcome.is_refused_at_gate() { return none }
  Stay {
    arrived_at: visit.arrived_at,
    waits_from: max(visit.arrived_at, ticket.load.due_at),
    finished_at: visit.finished_at,
    fate: fate_of(outcome, rate),
  }
}

fn fate_of(outcome: Outcome, rate: Rate) -> Fate {
  proved require not outcome.is_refused_at_gate()

  pouring = LoadSize.of(outcome.poured).map(poured => pouring_time(poured, rate)) else 0s
  if outcome.reason is some(:breakdown) { return :broken(pouring) }
  if pouring == 0s { return :sent_away }
  if outcome.is_plants_fault() { :part_refused(pouring) } else { :accepted(pouring) }
}

pub fn Stay.is_accepted(self) -> Bool { @fate is :accepted(_) }
pub fn Stay.is_part_refused(self) -> Bool { @fate is :part_refused(_) }
pub fn Stay.is_broken(self) -> Bool { @fate is :broken(_) }
pub fn Stay.is_plants_fault(self) -> Bool { @is_part_refused() or @is_broken() }

// Every other truck takes up the site's time. That goes for a broken one that poured nothing too,
// since the records can't tell whether it blocked the site.
pub fn Stay.is_sent_away(self) -> Bool {
  claim result == (@pouring() == 0s and not @is_broken())

  @fate is :sent_away
}

pub fn Stay.pouring(self) -> Pouring {
  match @fate {
    :accepted(time) | :part_refused(time) => time
    :broken(time) => time
    :sent_away => 0s
  }
}

pub fn Stay.is_there_at(self, moment: Moment) -> Bool { @arrived_at <= moment < @finished_at }

// A site that kept to its rate would have been pouring it by then. One that's the plant's fault may
// have been at the pump at any time, and then stood by.
pub fn Stay.begun_by(self) -> Moment {
  if @is_plants_fault() { @arrived_at } else { max(@arrived_at, @finished_at - @pouring()) }
}

pub fn Stay.turn_ends_at(self, turn: Moment) -> Moment {
  if @is_broken() { @finished_at } else { min(turn + @pouring(), @finished_at) }
}
