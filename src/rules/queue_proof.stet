// Why `turns` meets its claims. Most invariants say of the turns so far what a claim says of all.
part of queue

// The lists and positions are as the comments on `Queue` say.
spec fn Queue.is_in_order(self) -> Bool {
  @given.size == @stays.size
    and @has_turn.size == @stays.size
    and @spare.size == @stays.size
    and 0 <= @waited <= @by_wait.size
    and 0 <= @finished <= @by_finish.size
    and (every at in @by_wait { 0 <= at < @stays.size })
    and (every at in @by_finish { 0 <= at < @stays.size and not @stays[at].is_sent_away() })
    and (every at in @part_refused { 0 <= at < @stays.size and @stays[at].is_part_refused() })
    and (every at in 0..@stays.size { @by_wait.has(at) })
    and (every at in 0..@stays.size { @stays[at].is_sent_away() or @by_finish.has(at) })
    and (every j in 0..@by_wait.size, i in 0..j {
      has_waited_longer(@stays, @by_wait[i], @by_wait[j])
    })
    and (every j in 0..@by_finish.size, i in 0..j {
      @stays[@by_finish[i]].finished_at <= @stays[@by_finish[j]].finished_at
    })
    and (every i in 0..@waited { @has_turn[@by_wait[i]] })
    and (every i in 0..@finished { @has_turn[@by_finish[i]] })
    and (@waited == @by_wait.size or not @has_turn[@by_wait[@waited]])
}

spec fn Queue.is_clear_when_free(self) -> Bool {
  every at in 0..@stays.size {
    if @has_turn[at] and not @stays[at].is_sent_away() {
      cleared_at(@stays[at], @given[at]) <= @free_at
    }
  }
}

spec fn Queue.has_none_too_soon(self) -> Bool {
  every at in 0..@stays.size {
    if @has_turn[at] { is_not_too_soon(@stays, at, @given[at]) }
  }
}

spec fn Queue.has_none_hurried(self) -> Bool {
  every at in 0..@stays.size {
    if @has_turn[at] { is_not_hurried(@stays, at, @given[at]) }
  }
}

spec fn Queue.has_one_at_a_time(self) -> Bool {
  every at in 0..@stays.size, other in 0..at {
    if @has_turn[at]
        and @has_turn[other]
        and not @stays[at].is_sent_away()
        and not @stays[other].is_sent_away() {
      comes_after(@stays, @given, at, other) or comes_after(@stays, @given, other, at)
    }
  }
}

spec fn Queue.follows_waiting(self) -> Bool {
  every at in 0..@stays.size, other in 0..@stays.size {
    if @has_turn[at] and is_behind(@stays, at, other) {
      (@has_turn[other] and comes_after(@stays, @given, at, other))
        or came_and_went(@stays[other], @stays[at], @given[at])
    }
  }
}

spec fn Queue.follows_pouring(self) -> Bool {
  every at in 0..@stays.size, other in 0..@stays.size {
    if @has_turn[at]
        and not @stays[at].is_sent_away()
        and was_poured_before(@stays[other], @stays[at])
        and were_all_there(@stays, at, @given[at]) {
      @has_turn[other] and comes_after(@stays, @given, at, other)
    }
  }
}

spec fn Queue.puts_sent_away_behind(self) -> Bool {
  every at in 0..@stays.size, other in 0..@stays.size {
    if @has_turn[at] and was_next_for(@stays, other, at, @given[at]) {
      @given[at] >= @stays[at].finished_at
        or (@has_turn[other] and comes_after(@stays, @given, at, other))
        or @given[at]
          >= cleared_at(@stays[other], max(@stays[at].waits_from, @stays[other].arrived_at))
    }
  }
}

spec fn Queue.explains_every_wait(self) -> Bool {
  every at in 0..@stays.size, moment: Moment {
    if @stays[at].waits_from <= moment < (if @has_turn[at] { @given[at] } else { @free_at }) {
      any other in 0..@stays.size {
        (@has_turn[other]
            and @given[other] <= moment < cleared_at(@stays[other], @given[other])
            and may_go_first(@stays, other, at))
          or may_be_at_pump(@stays[other], @stays[at], moment)
      }
    }
  }
}

spec fn Queue.spares_site_that_kept_up(self) -> Bool {
  every at in 0..@stays.size {
    if kept_up(@stays) and @has_turn[at] and not @stays[at].is_plants_fault() {
      @given[at] >= real_start(@stays[at])
    }
  }
}

spec fn Queue.has_waited_longest(self, longest: Int) -> Bool {
  0 <= longest < @stays.size and not @has_turn[longest] and every at in 0..@stays.size {
    @has_turn[at] or at == longest or has_waited_longer(@stays, longest, at)
  }
}

spec fn gives_way(waiting: Stay, other: Stay, now: Moment) -> Bool {
  other.finished_at < waiting.finished_at or (waiting.is_sent_away() and now < waiting.finished_at)
}

// If the longest waiting truck gives way to one that's at the pump, `next` is done no later.
spec fn Queue.heeds_pump(self, next: Int, longest: Int, now: Moment) -> Bool {
  stay = @stays.get(next) else return false
  every at, other in @stays {
    if not @has_turn[at]
        and is_at_pump(@stays, other, now)
        and gives_way(@stays[longest], other, now) {
      not stay.is_sent_away() and stay.arrived_at <= now and stay.finished_at <= other.finished_at
    }
  }
}

// The longest waiting truck gives way to `next`, and no accepted one that's waiting left before it.
spec fn Queue.goes_ahead(self, next: Int, longest: Int, now: Moment) -> Bool {
  stay = @stays.get(next) else return false
  not @has_turn[next]
    and not stay.is_sent_away()
    and gives_way(@stays[longest], stay, now)
    and every at, other in @stays {
      if not @has_turn[at] and other.is_accepted() { stay.finished_at <= other.finished_at }
    }
}

// By then this truck is due or gone, or else an accepted one that has no turn is due.
spec fn Queue.is_wanted_by(self, at: Int, moment: Moment) -> Bool {
  stay = @stays.get(at) else return false
  min(stay.waits_from, stay.finished_at) <= moment or any other in 0..@stays.size {
    not @has_turn[other] and @stays[other].is_accepted() and @stays[other].waits_from <= moment
  }
}

// At a site that kept up, the truck that's at the pump goes first. So no turn comes too soon.
proof fn pump_goes_first(queue: Queue, longest: Int, now: Moment, next: Int, wanted_at: Moment) {
  spec stays = queue.stays

  require queue.is_in_order() and queue.is_clear_when_free() and queue.spares_site_that_kept_up()
  require queue.has_waited_longest(longest) and now == max(queue.free_at, stays[longest].waits_from)
  require if kept_up(stays) { queue.heeds_pump(next, longest, now) }
  require queue.is_wanted_by(next, wanted_at)
  require next == longest or queue.goes_ahead(next, longest, now)

  spec is_wanted = not stays[longest].is_plants_fault() or now >= wanted_at
  claim if kept_up(stays) and is_wanted and not stays[next].is_plants_fault() {
    now >= real_start(stays[next])
  }

  claim if kept_up(stays) and stays[longest].is_sent_away() and now < stays[longest].finished_at {
    now >= stays[next].begun_by()
  }

  // Every turn so far has ended, so a truck that's still at the pump has yet to have one.
  prove if kept_up(stays) {
    every other in 0..stays.size {
      if is_at_pump(stays, stays[other], now) { not queue.has_turn[other] }
    }
  }
}
