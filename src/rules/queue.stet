// The queue of trucks at a site. A builder pays for a truck's time only from its turn, which is
// when a site that kept to its rate would have got to it. So the queue that forms when the plant's
// trucks bunch up or break down is free, and the one behind a slow site isn't.
part queue_terms, queue_proof

import ./stay { Stay }

// When each truck's turn comes. This plays the day again at a site that keeps to its rate: whenever
// that's free, the next truck has its turn, apart from the three exceptions below.
pub fn turns(stays: [Stay]) -> List<Moment> {
  claim result.size == stays.size

  // No turn comes until the truck is there, and it or one that it kept waiting is due.
  claim every at in 0..stays.size { is_not_too_soon(stays, at, result[at]) }

  // No truck that's broken, refused or sent away hurries an accepted one that the site hadn't
  // begun.
  claim every at in 0..stays.size { is_not_hurried(stays, at, result[at]) }

  // The site is never expected to pour two trucks at once.
  claim every at in 0..stays.size, other in 0..at {
    if not stays[at].is_sent_away() and not stays[other].is_sent_away() {
      comes_after(stays, result, at, other) or comes_after(stays, result, other, at)
    }
  }

  // A truck's turn comes after any that has waited longer and wasn't sent away, unless it was
  // poured before that one, or that one came and went meanwhile.
  claim every at in 0..stays.size, other in 0..stays.size {
    if is_behind(stays, at, other) {
      comes_after(stays, result, at, other) or came_and_went(stays[other], stays[at], result[at])
    }
  }

  // It comes after all that were poured before it, if they were there in time.
  claim every at in 0..stays.size, other in 0..stays.size {
    if not stays[at].is_sent_away()
        and was_poured_before(stays[other], stays[at])
        and were_all_there(stays, at, result[at]) {
      comes_after(stays, result, at, other)
    }
  }

  // A truck that's sent away waits for those that were poured next, whichever leaves first.
  claim every at in 0..stays.size, other in 0..stays.size {
    if was_next_for(stays, other, at, result[at]) {
      result[at] >= min(stays[at].finished_at, cleared_at(stays[other], result[other]))
        or result[at]
          >= cleared_at(stays[other], max(stays[at].waits_from, stays[other].arrived_at))
    }
  }

  // A truck is only ever kept from its turn by another's, which had a reason to go first, or by one
  // on site that may have been at the pump.
  claim every at in 0..stays.size, moment: Moment {
    if stays[at].waits_from <= moment < result[at] {
      any other in 0..stays.size {
        (result[other] <= moment < cleared_at(stays[other], result[other])
            and may_go_first(stays, other, at))
          or may_be_at_pump(stays[other], stays[at], moment)
      }
    }
  }

  // At a site that kept up, a truck that isn't the plant's fault has no more than its own pouring
  // left when its turn comes.
  claim every at in 0..stays.size {
    if kept_up(stays) and not stays[at].is_plants_fault() { result[at] >= real_start(stays[at]) }
  }

  var queue = Queue.of(stays) else return []
  while queue.longest_waiting() is some(longest) {
    invariant queue.stays == stays and queue.is_in_order()
    invariant queue.is_clear_when_free()
    invariant queue.has_none_too_soon()
    invariant queue.has_none_hurried()
    invariant queue.has_one_at_a_time()
    invariant queue.follows_waiting()
    invariant queue.follows_pouring()
    invariant queue.puts_sent_away_behind()
    invariant queue.explains_every_wait()
    invariant queue.spares_site_that_kept_up()

    now = max(queue.free_at, stays[longest].waits_from)
    next = queue.next_up(longest, now)
    wanted_at = queue.latest_start(next)
    proof pump_goes_first(queue, longest, now, next, wanted_at)

    if stays[longest].is_plants_fault() and now < wanted_at {
      // A broken or part-refused truck that stands by is no reason to start an early one. This
      // comes first, so that the next exception isn't used up on time when the site could rest.
      queue.free_at = wanted_at
    } else if queue.part_refused_at_pump(next, now) is some((refused, until)) {
      // A part-refused load may have been poured now, and then stood by. This comes before any turn
      // is given, so that a truck that's sent away is let off that time too.
      queue.spare[refused] -= until - now
      queue.free_at = until
    } else if stays[longest].is_sent_away() and now < min(wanted_at, stays[next].begun_by()) {
      // A truck that's sent away from beside an early one is let off that one's time, but not the
      // time that the site stood idle. The early one keeps its turn for later.
      queue.give_turn(longest, queue.after_pouring(longest, now))
    } else {
      queue.give_turn(next, now)
      queue.free_at = max(queue.free_at, stays[next].turn_ends_at(now))
    }
  }

  queue.given
}

// The day so far. A truck is known by its position in `stays`.
type Queue {
  stays: [Stay],
  free_at: Moment,  // when the site can start on another truck

  // These have an item for each truck.
  has_turn: List<Bool>,
  given: List<Moment>,    // its turn, once it has one
  spare: List<Duration>,  // how much of its pouring time hasn't been used to explain a delay

  // All the trucks, by when they began to wait. The first `waited` have their turns.
  by_wait: List<Int>,
  waited: Int = 0,

  // Those that weren't sent away, by when they left. The first `finished` have their turns.
  by_finish: List<Int>,
  finished: Int = 0,
  part_refused: List<Int>,  // in that order too
}

// There's no queue unless a truck came.
fn Queue.of(stays: [Stay]) -> Queue? {
  places = List.filled_by(stays.size, at => at)
  by_finish =
    places.filter(at => not stays[at].is_sent_away()).sorted_by(at => stays[at].finished_at)
  Queue {
    stays,
    free_at: try stays.map(stay => stay.waits_from).min(),
    has_turn: List.filled(stays.size, false),
    given: List.filled(stays.size, Moment.epoch()),
    spare: stays.map(stay => stay.pouring()),
    by_wait: places.sorted_by(at => stays[at].waits_from),
    part_refused: by_finish.filter(at => stays[at].is_part_refused()),
    by_finish,
  }
}

fn Queue.give_turn(edit self, at: Int, turn: Moment) {
  proved require @is_in_order() and 0 <= at < @stays.size
  claim @is_in_order()

  @given[at] = turn
  @has_turn[at] = true
  @waited = first_without_turn(@by_wait, @waited, @has_turn)
  @finished = first_without_turn(@by_finish, @finished, @has_turn)
}

fn first_without_turn(trucks: [Int], from: Int, has_turn: [Bool]) -> Int {
  proved require 0 <= from <= trucks.size and every at in trucks { 0 <= at < has_turn.size }
  claim from <= result <= trucks.size and every i in from..result { has_turn[trucks[i]] }
  claim result == trucks.size or not has_turn[trucks[result]]

  for place in from..trucks.size {
    if not has_turn[trucks[place]] { return place }
  }

  trucks.size
}

// Of the trucks that have no turn yet, the one that has been there and due for longest.
fn Queue.longest_waiting(self) -> Int? {
  proved require @is_in_order()
  claim if result is some(longest) {
    @has_waited_longest(longest)
  } else {
    every at in 0..@stays.size { @has_turn[at] }
  }

  @by_wait.get(@waited)
}

// A turn goes to the truck that has waited longest, unless the one that the site really poured next
// was there by then. A truck that's sent away is behind that one for as long as it stays.
fn Queue.next_up(self, longest: Int, now: Moment) -> Int {
  proved require @is_in_order() and @has_waited_longest(longest)
  claim if kept_up(@stays) { @heeds_pump(result, longest, now) }
  claim result == longest or @goes_ahead(result, longest, now)

  poured = @next_poured(now) else return longest
  waiting = @stays[longest]
  goes_ahead = @stays[poured].finished_at < waiting.finished_at
    or (waiting.is_sent_away() and now < waiting.finished_at)
  if goes_ahead { poured } else { longest }
}

// The truck that the site poured next, if it's there by now. That's the first to finish, apart from
// any that came, broke down in the queue and left during its turn. A part-refused load may have
// been poured long before it left.
fn Queue.next_poured(self, now: Moment) -> Int? {
  left = @by_finish[@finished..]
  place = try left.find_where(
    at => not @has_turn[at] and (@stays[at].pouring() > 0s or @stays[at].arrived_at <= now)
  )
  next = left[place]
  stay = @stays[next]
  ends_at = if stay.is_part_refused() { stay.finished_at } else { stay.turn_ends_at(now) }
  is_first = left[..place].all(at => @has_turn[at] or @stays[at].finished_at <= ends_at)
  if is_first and stay.arrived_at <= now { next } else { none }
}

// The site needn't start on a truck until it's due, or an accepted one is waiting to be poured.
fn Queue.latest_start(self, at: Int) -> Moment {
  proved require @is_in_order() and 0 <= at < @stays.size
  claim @is_wanted_by(at, result)

  own = min(@stays[at].waits_from, @stays[at].finished_at)
  other = @first_accepted(@by_wait[@waited..]) else return own
  min(own, @stays[other].waits_from)
}

// The first of these trucks that was accepted, and has no turn yet.
fn Queue.first_accepted(self, trucks: [Int]) -> Int? {
  trucks.first_where(at => not @has_turn[at] and @stays[at].is_accepted())
}

// A part-refused load that the site may be pouring now, in place of `next`, and until when. That's
// for no more than its own pouring time in all, and only until an accepted load is begun.
fn Queue.part_refused_at_pump(self, next: Int, now: Moment) -> (Int, Moment)? {
  if @stays[next].is_plants_fault() { return none }
  refused = try @part_refused.first_where(
    at => not @has_turn[at] and @spare[at] > 0s and @stays[at].is_there_at(now)
  )
  begun_by = @next_begun_by(next)
  if now >= begun_by { return none }
  (refused, min(now + @spare[refused], min(begun_by, @stays[refused].finished_at)))
}

// When the site began its next accepted load, or else finished with this truck.
fn Queue.next_begun_by(self, at: Int) -> Moment {
  next = @first_accepted(@by_finish[@finished..]) else return @stays[at].finished_at
  min(@stays[next].begun_by(), @stays[at].finished_at)
}

// When the site would get to a truck, if from now it took the others in the order that it really
// did, for as long as the next was there.
fn Queue.after_pouring(self, at: Int, now: Moment) -> Moment {
  proved require @is_in_order() and 0 <= at < @stays.size
  claim result >= now
  claim every other in 0..@stays.size {
    if result < @stays[at].finished_at
        and not @has_turn[other]
        and was_next_for(@stays, other, at, result) {
      result >= cleared_at(@stays[other], max(now, @stays[other].arrived_at))
    }
  }

  claim every moment: Moment {
    if now <= moment < result {
      any other in @stays { not other.is_sent_away() and other.is_there_at(moment) }
    }
  }

  left = @by_finish[@finished..]
  var free_at = now
  for place, other in left {
    invariant free_at >= now and every done in left[..place] {
      if not @has_turn[done] and @stays[done].pouring() > 0s {
        free_at >= cleared_at(@stays[done], max(now, @stays[done].arrived_at))
      }
    }

    if free_at >= @stays[at].finished_at { break }
    if @has_turn[other] { continue }
    if @stays[other].arrived_at <= free_at {
      free_at = max(free_at, @stays[other].turn_ends_at(free_at))
    } else if @stays[other].pouring() > 0s {
      break
    }
  }

  free_at
}
