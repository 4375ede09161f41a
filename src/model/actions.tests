// What a generated day at the plant is made of. Volumes are in hundredths of a cubic metre.

// Orders 1 and 2 are for C30 and C20, at two builders' sites. Both mixes last for 90 minutes.
pub type Site = first | second

pub table Pace | rate: Int {
  steady       | 16
  brisk        | 45
  slow         | 3
}

pub table Distance | minutes: Int {
  middling         | 20
  near             | 5
  far              | 35
}

// With a shortcut, the sites are 10 minutes apart.
pub data Setting { paces: (Pace, Pace), distances: (Distance, Distance), has_shortcut: Bool }

pub table Truck | capacity: Int {
  large         | 800
  medium        | 600
  mini          | 300
}

pub type Sending = when_due | at_once | half_full
pub type Why = not_needed | site_not_ready | late | off_spec | breakdown
pub type Portion = nothing | half | most
pub type Result = poured | left(Why, Portion)

pub fn Result.poured_of(self, volume: Int) -> Int {
  match self {
    :poured => volume
    :left(_, :nothing) => 0
    :left(_, :half) => volume / 2
    :left(_, :most) => volume * 9 / 10
  }
}

// How late a truck comes, how long it stays, and how far the foreman's phone is ahead.
pub table Timing | late: Duration | length: Duration | ahead: Duration {
  brief          | 0m             | 5m               | 0m
  long           | 0m             | 47m + 30s        | 0m
  delayed        | 12m            | 31m              | 0m
  still_there    | 0m             | 14m              | 4m
}

pub type Extra = Int where -300 <= it <= 900

pub type Side = builder | plant
pub type Which = oldest | newest
pub type Verdict = accepted | rejected | withdrawn

pub type Action =
  | send(Site, Truck, Sending)
  | record(Site, Result, Timing)
  | deliver(Site, Result, Timing)
  | deliver_two(Site, Result, Timing, Timing)
  | top_up(Site, Extra, Result, Timing)
  | turn_away(Site, Why, Portion, Timing)
  | call_off(Site, Why)
  | call_off_oldest(Site, Why)
  | divert_last(Site)
  | call_quantity(Site, Extra)
  | propose(Site, Which, Side, Result, Timing)
  | answer(Site, Verdict)
  | correct(Site, Which, Side, Result, Timing)
  | cancel(Site, Which)
  | postpone(Site)
  | pass_time
  | crash

pub type Day = List<Action> where it.size <= 14
