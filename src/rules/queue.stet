// The queue of trucks at a site. A builder pays for a truck's time only from its turn, which is
// when a site that kept to its rate would have got to it. So the queue that forms when the plant's
// trucks bunch up or break down is free, and the one behind a slow site isn't.
import ./stay { Stay }

// Each turn goes to the truck that has waited longest, unless the one that the site really poured
// next was there by then.
pub fn turns(stays: [Stay]) -> List<Moment> {
  claim result.size == stays.size

  // No turn comes until the truck is there, and it or one that it kept waiting is due.
  claim every at in 0..stays.size { is_not_too_soon(stays, at, result[at]) }

  // No truck that's broken, refused or sent away hurries a sound one that the site hadn't begun.
  claim every at in 0..stays.size { is_not_hurried(stays, at, result[at]) }

  // The site is never expected to pour two trucks at once.
  claim every at in 0..stays.size, other in 0..at {
    if not stays[at].is_sent_away() and not stays[other].is_sent_away() {
      comes_after(stays, result, at, other) or comes_after(stays, result, other, at)
    }
  }

  // A truck's turn comes after any poured one that has waited longer, unless it was poured before
  // that one, or that one came and went meanwhile.
  claim every at in 0..stays.size, other in 0..stays.size {
    if is_behind(stays, at, other) {
      comes_after(stays, result, at, other) or came_and_went(stays[other], stays[at], result[at])
    }
  }

  // It comes after all that were poured before it, if they were there in time.
  claim every at in 0..stays.size, other in 0..stays.size {
    if not stays[at].is_sent_away()
        and was_poured_before(stays[other], stays[at])
        and were_all_there(stays, at, result[at]) {
      comes_after(stays, result, at, other)
    }
  }

  // A truck that's sent away waits for those that were poured next, whichever leaves first.
  claim every at in 0..stays.size, other in 0..stays.size {
    if was_next_for(stays, other, at, result[at]) {
      result[at] >= min(stays[at].finished_at, cleared_at(stays[other], result[other]))
        or result[at]
          >= cleared_at(stays[other], max(stays[at].waits_from, stays[other].arrived_at))
    }
  }

  // A truck is only ever kept from its turn by another's, which had a reason to go first, or by one
  // on site that may have been at the pump.
  claim every at in 0..stays.size, moment: Moment {
    if stays[at].waits_from <= moment < result[at] {
      any other in 0..stays.size {
        (result[other] <= moment < cleared_at(stays[other], result[other])
            and may_go_first(stays, other, at))
          or may_be_at_pump(stays[other], stays[at], moment)
      }
    }
  }

  // At a site that kept up, a sound truck has no more than its own pouring left when its turn
  // comes.
  claim every at in 0..stays.size {
    if kept_up(stays) and not stays[at].is_plants_fault() { result[at] >= real_start(stays[at]) }
  }

  places = List.filled_by(stays.size, at => at)
  by_wait = places.sorted_by(at => stays[at].waits_from)
  by_finish =
    places.filter(at => not stays[at].is_sent_away()).sorted_by(at => stays[at].finished_at)

  var given = List.filled(stays.size, Moment.epoch()), has_turn = List.filled(stays.size, false)
  var free_at = stays.map(stay => stay.waits_from).min() else return given
  var waited = 0, finished = 0

  // How much of each refused load's pouring time hasn't yet been used to explain a delay.
  refused = by_finish.filter(at => stays[at].is_part_refused())
  var spare = stays.map(stay => stay.pouring())
  prove every at in 0..stays.size { by_wait.has(at) }
  prove every at in 0..stays.size {
    if not stays[at].is_sent_away() { by_finish.has(at) }
  }

  prove every at in by_finish { 0 <= at < stays.size and not stays[at].is_sent_away() }
  prove every j in 0..by_wait.size, i in 0..j { has_waited_longer(stays, by_wait[i], by_wait[j]) }
  prove every j in 0..by_finish.size, i in 0..j {
    stays[by_finish[i]].finished_at <= stays[by_finish[j]].finished_at
  }

  while by_wait.get(waited) is some(longest) {
    invariant 0 <= waited <= by_wait.size and 0 <= finished <= by_finish.size
    invariant every i in 0..waited { has_turn[by_wait[i]] }
    invariant every i in 0..finished { has_turn[by_finish[i]] }
    invariant every at in 0..stays.size {
      if has_turn[at] and not stays[at].is_sent_away() {
        cleared_at(stays[at], given[at]) <= free_at
      }
    }

    invariant every at in 0..stays.size {
      if has_turn[at] { is_not_too_soon(stays, at, given[at]) }
    }

    invariant every at in 0..stays.size {
      if has_turn[at] { is_not_hurried(stays, at, given[at]) }
    }

    invariant every at in 0..stays.size, other in 0..at {
      if has_turn[at]
          and has_turn[other]
          and not stays[at].is_sent_away()
          and not stays[other].is_sent_away() {
        comes_after(stays, given, at, other) or comes_after(stays, given, other, at)
      }
    }

    invariant every at in 0..stays.size, other in 0..stays.size {
      if has_turn[at] and is_behind(stays, at, other) {
        (has_turn[other] and comes_after(stays, given, at, other))
          or came_and_went(stays[other], stays[at], given[at])
      }
    }

    invariant every at in 0..stays.size, other in 0..stays.size {
      if has_turn[at]
          and not stays[at].is_sent_away()
          and was_poured_before(stays[other], stays[at])
          and were_all_there(stays, at, given[at]) {
        has_turn[other] and comes_after(stays, given, at, other)
      }
    }

    invariant every at in 0..stays.size, other in 0..stays.size {
      if has_turn[at] and was_next_for(stays, other, at, given[at]) {
        given[at] >= stays[at].finished_at
          or (has_turn[other] and comes_after(stays, given, at, other))
          or given[at]
            >= cleared_at(stays[other], max(stays[at].waits_from, stays[other].arrived_at))
      }
    }

    invariant every at in 0..stays.size, moment: Moment {
      if stays[at].waits_from <= moment < (if has_turn[at] { given[at] } else { free_at }) {
        any other in 0..stays.size {
          (has_turn[other]
              and given[other] <= moment < cleared_at(stays[other], given[other])
              and may_go_first(stays, other, at))
            or may_be_at_pump(stays[other], stays[at], moment)
        }
      }
    }

    invariant every at in 0..stays.size {
      if kept_up(stays) and has_turn[at] and not stays[at].is_plants_fault() {
        given[at] >= real_start(stays[at])
      }
    }

    if has_turn[longest] {
      waited += 1
      continue
    }

    if by_finish.get(finished) is some(first) and has_turn[first] {
      finished += 1
      continue
    }

    prove every at in 0..stays.size {
      if not has_turn[at] { at == longest or has_waited_longer(stays, longest, at) }
    }

    turn = max(free_at, stays[longest].waits_from)
    poured_next = next_poured(stays, by_finish[finished..], has_turn, turn) else longest
    goes_ahead = stays[poured_next].finished_at < stays[longest].finished_at
      or (stays[longest].is_sent_away() and turn < stays[longest].finished_at)
    at = if goes_ahead { poured_next } else { longest }

    // A broken or refused truck that stands by is no reason to start an early one.
    wanted_at = latest_start(stays, by_wait[waited..], has_turn, at)
    if stays[longest].is_plants_fault() and turn < wanted_at {
      free_at = wanted_at
      continue
    }

    // At a site that kept up, the truck that's at the pump goes first.
    prove if kept_up(stays) {
      every other in 0..stays.size {
        if is_at_pump(stays, stays[other], turn) { not has_turn[other] }
      }
    }

    prove if kept_up(stays) {
      every other in 0..stays.size {
        if is_at_pump(stays, stays[other], turn) {
          not stays[poured_next].is_sent_away()
            and stays[poured_next].finished_at <= stays[other].finished_at
        }
      }
    }

    prove if kept_up(stays)
        and not stays[longest].is_plants_fault()
        and turn < real_start(stays[longest]) {
      any other in 0..stays.size { is_at_pump(stays, stays[other], turn) }
    }

    prove if not stays[at].is_plants_fault() and wanted_at <= turn < real_start(stays[at]) {
      any other in stays {
        not other.is_plants_fault() and other.waits_from <= turn < other.finished_at
      }
    }

    prove if kept_up(stays)
        and not stays[at].is_plants_fault()
        and wanted_at <= turn < real_start(stays[at]) {
      any other in 0..stays.size { is_at_pump(stays, stays[other], turn) }
    }

    prove if kept_up(stays) and not stays[at].is_plants_fault() { turn >= real_start(stays[at]) }

    // A refused load that hasn't had its turn may have been poured now, if no sound one was.
    standing = refused.first_where(
      other => not has_turn[other] and spare[other] > 0s and stays[other].is_there_at(turn)
    )
    if not stays[at].is_plants_fault() and standing is some(other) {
      begun_by = next_begun_by(stays, by_finish[finished..], has_turn, at)
      if turn < begun_by {
        free_at = min(turn + spare[other], min(begun_by, stays[other].finished_at))
        spare[other] -= free_at - turn
        continue
      }
    }

    // A truck that's sent away from beside an early one is let off that one's time, but not the
    // time that the site stood idle.
    if stays[longest].is_sent_away() and turn < min(wanted_at, stays[at].begun_by()) {
      given[longest] = after_pouring(stays, by_finish[finished..], has_turn, turn, longest)
      has_turn[longest] = true
      continue
    }

    given[at] = turn
    has_turn[at] = true
    free_at = max(free_at, stays[at].turn_ends_at(turn))
  }

  given
}

// The truck that the site poured next, if it was there by `turn`. That's the first to finish, apart
// from any that came, broke down in the queue and left during its turn. A refused load may have
// been poured long before it left.
fn next_poured(stays: [Stay], by_finish: [Int], has_turn: [Bool], turn: Moment) -> Int? {
  place = try by_finish.find_where(
    at => not has_turn[at] and (stays[at].pouring() > 0s or stays[at].arrived_at <= turn)
  )
  next = by_finish[place]
  stay = stays[next]
  ends_at = if stay.is_part_refused() { stay.finished_at } else { stay.turn_ends_at(turn) }
  is_first = by_finish[..place].all(at => has_turn[at] or stays[at].finished_at <= ends_at)
  if is_first and stay.arrived_at <= turn { next } else { none }
}

// The site needn't start on a truck until it's due, or a sound one is waiting to be poured.
fn latest_start(stays: [Stay], by_wait: [Int], has_turn: [Bool], at: Int) -> Moment {
  own = min(stays[at].waits_from, stays[at].finished_at)
  other =
    by_wait.first_where(other => not has_turn[other] and stays[other].is_accepted()) else return own
  min(own, stays[other].waits_from)
}

// When the site began its next sound pour, or else finished with this truck.
fn next_begun_by(stays: [Stay], by_finish: [Int], has_turn: [Bool], at: Int) -> Moment {
  next = by_finish.first_where(other => not has_turn[other] and stays[other].is_accepted())
    else return stays[at].finished_at
  min(stays[next].begun_by(), stays[at].finished_at)
}

// When the site would get to a truck, if from `turn` it took the others in the order that it really
// did, for as long as the next was there.
fn after_pouring(
  stays: [Stay],
  by_finish: [Int],
  has_turn: [Bool],
  turn: Moment,
  at: Int,
) -> Moment {
  proved require has_turn.size == stays.size and 0 <= at < stays.size
  proved require every other in by_finish {
    0 <= other < stays.size and not stays[other].is_sent_away()
  }

  proved require every other in 0..stays.size {
    if not stays[other].is_sent_away() and not has_turn[other] { by_finish.has(other) }
  }

  proved require every j in 0..by_finish.size, i in 0..j {
    stays[by_finish[i]].finished_at <= stays[by_finish[j]].finished_at
  }

  claim result >= turn
  claim every other in 0..stays.size {
    if result < stays[at].finished_at
        and not has_turn[other]
        and was_next_for(stays, other, at, result) {
      result >= cleared_at(stays[other], max(turn, stays[other].arrived_at))
    }
  }

  claim every moment: Moment {
    if turn <= moment < result {
      any other in stays { not other.is_sent_away() and other.is_there_at(moment) }
    }
  }

  var free_at = turn
  for place, other in by_finish {
    invariant free_at >= turn and every done in by_finish[..place] {
      if not has_turn[done] and stays[done].pouring() > 0s {
        free_at >= cleared_at(stays[done], max(turn, stays[done].arrived_at))
      }
    }

    if free_at >= stays[at].finished_at { break }
    if has_turn[other] { continue }
    if stays[other].arrived_at <= free_at {
      free_at = max(free_at, stays[other].turn_ends_at(free_at))
    } else if stays[other].pouring() > 0s {
      break
    }
  }

  free_at
}

// When a truck with this turn should have made way for the next. A broken one can't until it goes.
spec fn cleared_at(stay: Stay, turn: Moment) -> Moment {
  if stay.is_broken() { stay.finished_at } else { min(turn + stay.pouring(), stay.finished_at) }
}

// Whether a truck that poured nothing came after another's turn began, and left before it ended.
spec fn came_and_went(stay: Stay, other: Stay, turn: Moment) -> Bool {
  stay.pouring() == 0s
    and not other.is_sent_away()
    and turn < stay.arrived_at
    and stay.finished_at
      <= if other.is_part_refused() { other.finished_at } else { cleared_at(other, turn) }
}

spec fn comes_after(stays: [Stay], turns: [Moment], at: Int, other: Int) -> Bool {
  turns[at] >= cleared_at(stays[other], turns[other])
}

// A tie goes to the earlier ticket.
spec fn has_waited_longer(stays: [Stay], at: Int, other: Int) -> Bool {
  stays[at].waits_from < stays[other].waits_from
    or (stays[at].waits_from == stays[other].waits_from and at < other)
}

spec fn was_poured_before(stay: Stay, other: Stay) -> Bool {
  not stay.is_sent_away() and stay.finished_at < other.finished_at
}

spec fn may_go_first(stays: [Stay], at: Int, other: Int) -> Bool {
  has_waited_longer(stays, at, other)
    or stays[at].finished_at <= stays[other].finished_at
    or stays[other].pouring() == 0s
}

spec fn is_not_too_soon(stays: [Stay], at: Int, turn: Moment) -> Bool {
  stays[at].arrived_at <= turn and any other in stays {
    other.waits_from <= turn
      and (other.finished_at >= stays[at].finished_at or other.is_sent_away())
  }
}

spec fn is_not_hurried(stays: [Stay], at: Int, turn: Moment) -> Bool {
  not stays[at].is_accepted()
    or stays[at].finished_at - turn <= stays[at].pouring()
    or any other in stays {
      other.is_accepted()
        and other.waits_from <= turn
        and other.finished_at >= stays[at].finished_at
    }
}

spec fn is_behind(stays: [Stay], at: Int, other: Int) -> Bool {
  not stays[other].is_sent_away()
    and has_waited_longer(stays, other, at)
    and (stays[at].is_sent_away() or was_poured_before(stays[other], stays[at]))
}

// Whether one truck, and all that were poured before it, had come by the turn of one that was sent
// away.
spec fn was_next_for(stays: [Stay], at: Int, sent_away: Int, turn: Moment) -> Bool {
  stays[at].pouring() > 0s and stays[sent_away].is_sent_away() and every other in stays {
    if not other.is_sent_away() and other.finished_at <= stays[at].finished_at {
      other.arrived_at <= turn
    }
  }
}

// The only such truck that excuses a sound pour is one that was refused part way.
spec fn may_be_at_pump(stay: Stay, waiting: Stay, moment: Moment) -> Bool {
  not stay.is_sent_away()
    and stay.is_there_at(moment)
    and (stay.is_part_refused() or not waiting.is_accepted())
}

spec fn were_all_there(stays: [Stay], at: Int, turn: Moment) -> Bool {
  every other in stays {
    if was_poured_before(other, stays[at]) { other.arrived_at <= turn }
  }
}

// When a truck that was poured at the ordered rate, and then left, was begun.
spec fn real_start(stay: Stay) -> Moment { stay.finished_at - stay.pouring() }

// Whether the site poured its trucks one at a time, at its rate, and never stood idle with a sound
// one due. This leaves out a day on which a load was refused part way.
spec fn kept_up(stays: [Stay]) -> Bool {
  opaque

  (every stay in stays {
    not stay.is_part_refused() and stay.arrived_at <= stay.finished_at
  })
    and every stay in stays, moment: Moment {
      if not stay.is_plants_fault() and stay.waits_from <= moment < stay.finished_at {
        any other in stays { is_at_pump(stays, other, moment) }
      }
    }
}

// A truck that's at the pump isn't overtaken by one that comes later. A broken one blocks it only
// if no sound one is poured until it has gone.
spec fn is_at_pump(stays: [Stay], stay: Stay, moment: Moment) -> Bool {
  stay.is_there_at(moment)
    and (stay.is_broken() or real_start(stay) <= moment)
    and every other in stays {
      if other.is_accepted() {
        other == stay or other.finished_at <= moment or real_start(other) >= stay.finished_at
      } else {
        other.pouring() == 0s or other.arrived_at <= moment or other.finished_at > stay.finished_at
      }
    }
}
