// The terms that the claims on `turns` are written in. The code uses none of them.
part of queue

// When a truck with this turn should have made way for the next. A broken one can't until it goes.
spec fn cleared_at(stay: Stay, turn: Moment) -> Moment {
  if stay.is_broken() { stay.finished_at } else { min(turn + stay.pouring(), stay.finished_at) }
}

// Whether a truck that poured nothing came after another's turn began, and left before it ended.
spec fn came_and_went(stay: Stay, other: Stay, turn: Moment) -> Bool {
  stay.pouring() == 0s
    and not other.is_sent_away()
    and turn < stay.arrived_at
    and stay.finished_at
      <= if other.is_part_refused() { other.finished_at } else { cleared_at(other, turn) }
}

spec fn comes_after(stays: [Stay], turns: [Moment], at: Int, other: Int) -> Bool {
  turns[at] >= cleared_at(stays[other], turns[other])
}

// A tie goes to the earlier ticket.
spec fn has_waited_longer(stays: [Stay], at: Int, other: Int) -> Bool {
  stays[at].waits_from < stays[other].waits_from
    or (stays[at].waits_from == stays[other].waits_from and at < other)
}

spec fn was_poured_before(stay: Stay, other: Stay) -> Bool {
  not stay.is_sent_away() and stay.finished_at < other.finished_at
}

spec fn may_go_first(stays: [Stay], at: Int, other: Int) -> Bool {
  has_waited_longer(stays, at, other)
    or stays[at].finished_at <= stays[other].finished_at
    or stays[other].pouring() == 0s
}

spec fn is_not_too_soon(stays: [Stay], at: Int, turn: Moment) -> Bool {
  stays[at].arrived_at <= turn and any other in stays {
    other.waits_from <= turn
      and (other.finished_at >= stays[at].finished_at or other.is_sent_away())
  }
}

spec fn is_not_hurried(stays: [Stay], at: Int, turn: Moment) -> Bool {
  not stays[at].is_accepted()
    or stays[at].finished_at - turn <= stays[at].pouring()
    or any other in stays {
      other.is_accepted()
        and other.waits_from <= turn
        and other.finished_at >= stays[at].finished_at
    }
}

spec fn is_behind(stays: [Stay], at: Int, other: Int) -> Bool {
  not stays[other].is_sent_away()
    and has_waited_longer(stays, other, at)
    and (stays[at].is_sent_away() or was_poured_before(stays[other], stays[at]))
}

// Whether one truck, and all that were poured before it, had come by the turn of one that was sent
// away.
spec fn was_next_for(stays: [Stay], at: Int, sent_away: Int, turn: Moment) -> Bool {
  stays[at].pouring() > 0s and stays[sent_away].is_sent_away() and every other in stays {
    if not other.is_sent_away() and other.finished_at <= stays[at].finished_at {
      other.arrived_at <= turn
    }
  }
}

// The only such truck that excuses an accepted one is one that was refused part way.
spec fn may_be_at_pump(stay: Stay, waiting: Stay, moment: Moment) -> Bool {
  not stay.is_sent_away()
    and stay.is_there_at(moment)
    and (stay.is_part_refused() or not waiting.is_accepted())
}

spec fn were_all_there(stays: [Stay], at: Int, turn: Moment) -> Bool {
  every other in stays {
    if was_poured_before(other, stays[at]) { other.arrived_at <= turn }
  }
}

// When a truck that was poured at the ordered rate, and then left, was begun.
spec fn real_start(stay: Stay) -> Moment { stay.finished_at - stay.pouring() }

// Whether the site poured its trucks one at a time, at its rate, and never stood idle with one due
// that wasn't the plant's fault. This leaves out a day on which a load was refused part way.
spec fn kept_up(stays: [Stay]) -> Bool {
  opaque

  (every stay in stays {
    not stay.is_part_refused() and stay.arrived_at <= stay.finished_at
  })
    and every stay in stays, moment: Moment {
      if not stay.is_plants_fault() and stay.waits_from <= moment < stay.finished_at {
        any other in stays { is_at_pump(stays, other, moment) }
      }
    }
}

// A truck that's at the pump isn't overtaken by one that comes later. A broken one blocks it only
// if no accepted one is poured until it has gone.
spec fn is_at_pump(stays: [Stay], stay: Stay, moment: Moment) -> Bool {
  stay.is_there_at(moment)
    and (stay.is_broken() or real_start(stay) <= moment)
    and every other in stays {
      if other.is_accepted() {
        other == stay or other.finished_at <= moment or real_start(other) >= stay.finished_at
      } else {
        other.pouring() == 0s or other.arrived_at <= moment or other.finished_at > stay.finished_at
      }
    }
}
