// A plain ledger of an order, which is written from the spec and NOTES.md. It only calculates, and
// calls nothing in rules/. Volumes are in hundredths of a cubic metre, and money is in cents.
import ./actions { Side, Truck, Verdict, Which, Why }

const working_life = 90m

pub data Visit { arrived_at: Moment, finished_at: Moment }

// What became of a load. There's no visit if its truck never came.
pub data Record { poured: Int, why: Why?, visit: Visit? }

pub fn Record.is_refused_at_gate(self) -> Bool { @poured == 0 and @why is some(:late | :off_spec) }

pub fn Record.blames_plant(self) -> Bool { @why is some(:late | :off_spec | :breakdown) }

pub data Proposed { side: Side, record: Record }

pub data Trip {
  truck: Int,
  volume: Int,
  strength: Int,
  expires_at: Moment,
  expected_at: Moment,
  due_at: Moment,
  has_fee: Bool,
  record: Record? = none,
  diverted: Int = 0,
  taken_off: Int = 0,
  proposed: Proposed? = none,
  proposers: List<Side> = [],
  source: Int? = none,  // the other order's trip that this was diverted from
  is_cancelled: Bool = false,
}

pub fn Trip.is_on_the_road(self) -> Bool { @record is none and not @is_cancelled }

fn Trip.poured(self) -> Int { @record?.poured else 0 }

fn Trip.sent_back(self) -> Int {
  if @record?.why is some(:not_needed) { @volume - @poured() } else { 0 }
}

// Whether fees were excused once a trip had been sent. One with no trip is for a plant's fault.
pub data Excuse { trip: Int?, applies: Bool }

// What the plant was selling when an order was placed. `waiting` is the charge for a minute.
pub data Terms {
  mix_id: Int,
  strength: Int,
  price: Int,
  minimum: Int,
  fee: Int,
  free_minutes: Int,
  waiting: Int,
}

pub data Ledger {
  id: Int,
  terms: Terms,
  rate: Int,
  drive: Duration,
  starts_at: Moment,
  quantity: Int,
  trips: List<Trip> = [],
  excuses: List<Excuse> = [],
}

pub fn Ledger.find(self, which: Which, is_wanted: fn(Trip) -> Bool) -> Int? {
  match which {
    :oldest => @trips.find_where(is_wanted)
    :newest => @trips.find_last_where(is_wanted)
  }
}

// ## Quantities

pub fn Ledger.supplied(self) -> Int {
  @trips.filter(trip => not trip.is_cancelled).sum(trip => trip.record?.poured else trip.volume)
}

pub fn Ledger.remaining(self) -> Int { max(@quantity - @supplied(), 0) }

pub fn Ledger.quantity_refusal(self, quantity: Int) -> Text? {
  if quantity < @trips.sum(trip => trip.poured()) { "less_than_poured" } else { none }
}

pub fn Ledger.call_quantity(edit self, quantity: Int) {
  @quantity = quantity
  for edit trip in @trips { trip.taken_off = 0 }
}

// ## Loads

pub fn Ledger.pouring(self, volume: Int) -> Duration { 1s * (volume * 36).ceil_div(@rate) }

// The most that the site can pour in this time, up to a limit.
fn Ledger.pourable(self, limit: Int, time: Duration) -> Int {
  for volume in reverse 1..limit + 1 {
    if @pouring(volume) <= time { return volume }
  }

  0
}

// The site pours the loads that are on the road in ticket order, and gives up on one that expires.
fn Ledger.ready_at(self) -> Moment {
  took_time =
    @trips.filter_map(trip => trip.record).filter(record => not record.is_refused_at_gate())
  var ready_at = took_time.filter_map(record => record.visit?.finished_at).max() else @starts_at
  ready_at = max(ready_at, @starts_at)
  for trip in @trips {
    if not trip.is_on_the_road() or trip.expires_at <= ready_at { continue }
    ready_at = min(max(ready_at, trip.expected_at) + @pouring(trip.volume), trip.expires_at)
  }

  ready_at
}

// What the builder's quantity and rate call for in one load.
fn Ledger.called_for(self) -> Int { @pourable(@remaining(), working_life - @drive) }

// It uses the fewest trucks, and leaves the minimum for each later one if all can have that.
pub fn Ledger.next_volume(self, truck: Truck) -> Int {
  most = min(truck.capacity, @called_for())
  trucks = @remaining().ceil_div(most)
  if trucks * @terms.minimum > @remaining() { return most }
  min(most, @remaining() - (trucks - 1) * @terms.minimum)
}

pub fn Ledger.batching_refusal(self) -> Text? {
  if @remaining() == 0 { return "nothing_to_batch" }
  if @is_held() { return "correction_open" }
  none
}

pub fn Ledger.is_too_early(self, volume: Int, now: Moment) -> Bool {
  @ready_at() + @pouring(volume) > now + working_life
}

// The latest has the say, as if the cancelled trips had never been sent.
fn Ledger.is_excused(self) -> Bool {
  for excuse in reverse @excuses {
    if excuse.trip is some(index) and @trips[index].is_cancelled { continue }
    return excuse.applies
  }

  false
}

pub fn Ledger.batch(edit self, truck: Int, size: Truck, volume: Int, now: Moment) {
  has_fee = volume == @called_for() and volume < @terms.minimum and not @is_excused()
  left = @remaining() - volume
  holds_back = volume < size.capacity and volume < @called_for()
  starts_excuse = holds_back or (left < @terms.minimum and not has_fee)
  trip = Trip {
    truck,
    volume,
    strength: @terms.strength,
    expires_at: now + working_life,
    expected_at: now + @drive,
    due_at: max(now + @drive, @ready_at()),
    has_fee,
  }

  expect trip.due_at + @pouring(volume) <= trip.expires_at
  @add_trip(trip, is_excused: left > 0 and (@is_excused() or starts_excuse))
}

fn Ledger.add_trip(edit self, take trip: Trip, is_excused: Bool) {
  expect 0 < trip.volume <= @remaining()
  @excuses.push(Excuse { trip: @trips.size, applies: is_excused })
  @trips.push(trip)
}

// ## Records

pub fn Ledger.record(edit self, index: Int, record: Record) {
  was_remaining = @remaining()
  @trips[index].record = record
  if record.blames_plant() { @blame_plant(index) }
  if record.why is some(:not_needed) {
    lowered = min(@quantity, @supplied() + was_remaining)
    @trips[index].taken_off = @quantity - lowered
    @quantity = lowered
  }
}

fn Ledger.blame_plant(edit self, index: Int) {
  @excuses.push(Excuse { trip: none, applies: true })
  for later in index + 1..@trips.size { @trips[later].has_fee = false }
}

// ## Cancellations

// What stops this trip from being cancelled, apart from the time.
pub fn Ledger.cancelling_refusal(self, index: Int) -> Text? {
  if @trips[index].record is not none { return "already_recorded" }
  if @trips[index].source is not none { return "diverted_load" }
  if @trips[index..].count(trip => not trip.is_cancelled) > 1 { return "not_latest" }
  none
}

pub fn Trip.cancelling_ends_at(self) -> Moment { @expires_at - working_life + 10m }

// ## Corrections

pub fn Trip.proposal_refusal(self, new: Proposed) -> Text? {
  if @proposed is not none { return "correction_open" }
  if @proposers.count(side => side == new.side) == 10 { return "too_many_corrections" }
  if @record == new.record { return "no_change" }
  if @volume - new.record.poured < @diverted { return "already_diverted" }
  none
}

pub fn Ledger.propose(edit self, index: Int, new: Proposed) {
  @trips[index].proposed = new
  @trips[index].proposers.push(new.side)
}

pub fn Ledger.answer(edit self, index: Int, verdict: Verdict) {
  if verdict is :accepted { self = @accepting(index) } else { @trips[index].proposed = none }
}

// The ledger as it would be with this trip's open correction accepted, if it has one.
pub fn Ledger.accepting(self, index: Int) -> Ledger {
  before = @trips[index]
  new = before.proposed?.record else return self
  var order = copy self
  trip = Trip { ..before, record: new, proposed: none }
  order.trips[index] = trip
  for _ in before.sent_back()..trip.sent_back() {
    if order.remaining() == 0 { break }
    order.quantity -= 1
    order.trips[index].taken_off += 1
  }

  for _ in trip.sent_back()..before.sent_back() {
    if order.trips[index].taken_off == 0 { break }
    order.quantity += 1
    order.trips[index].taken_off -= 1
  }

  was_blamed = before.record is some(was) and was.blames_plant()
  if new.blames_plant() and (not was_blamed or new.poured < before.poured()) {
    order.blame_plant(index)
  }

  order
}

fn Ledger.is_held(self) -> Bool {
  for index, trip in @trips {
    if trip.proposed?.side is some(:builder) and @accepting(index).remaining() < @remaining() {
      return true
    }
  }

  false
}

// ## Diversions

// Whether no trip of this concrete, back to its batching, is disputed or recorded as unsound.
fn Ledger.is_trusted(self, index: Int, other: Ledger) -> Bool {
  trip = @trips[index]
  if trip.proposed is not none or trip.record?.why is some(:off_spec | :breakdown) { return false }
  other.is_trusted(trip.source else return true, self)
}

// Whether what's left of this trip may go there, if it's fresh enough and is still in its truck.
pub fn Ledger.may_divert(self, index: Int, to: Ledger) -> Bool {
  trip = @trips[index]
  @is_trusted(index, to)
    and (trip.record?.why is not some(:late) or trip.record?.visit is not none)
    and trip.strength >= to.terms.strength
    and to.remaining() > 0
    and not to.is_held()
}

// When the truck can leave its site, if it's diverted now.
pub fn Trip.leaves_at(self, now: Moment) -> Moment {
  max(now, @record?.visit?.finished_at else @expected_at)
}

// How much of another order's leftover the site needs, and could pour while it's fresh, if it came
// at this time.
pub fn Ledger.takes(self, trip: Trip, comes_at: Moment) -> Int {
  wanted = min(trip.volume - trip.poured(), @remaining())
  @pourable(wanted, trip.expires_at - max(comes_at, @ready_at()))
}

pub fn Ledger.divert(edit self, index: Int, edit to: Ledger, expected_at: Moment) {
  edit trip = @trips[index]
  trip.diverted = to.takes(trip, expected_at)
  sent_on = Trip {
    truck: trip.truck,
    volume: trip.diverted,
    strength: trip.strength,
    expires_at: trip.expires_at,
    expected_at,
    due_at: max(expected_at, to.ready_at()),
    has_fee: false,
    source: index,
  }

  to.add_trip(sent_on, is_excused: trip.diverted < to.remaining())
}
