// Days at the plant, generated and written out, on which the server has to agree with the ledger.
import keys
import server/scenarios
import /src/helpers
import ./actions {
  Action, Day, Extra, Result, Setting, Side, Site, Timing, Truck, Verdict, Which, Why,
}
import ./runner { run_day }

with scenarios
with keys.Keys, KeyChecks = helpers.server_keys()

test "the server agrees with a plain ledger" (setting: Setting, day: Day) {
  set_time_limit(5m)
  run_day(setting, day)
}

// A load is recorded and another record proposed, and the day goes on before any answer.
data Dispute {
  recorded: Result,
  which: Which,
  side: Side,
  proposed: Result,
  timing: Timing,
  meanwhile: Action,
  verdict: Verdict?,
}

type Disputes = List<Dispute> where it.size <= 4

test "the server agrees with the ledger on a day of disputes" (
  setting: Setting,
  disputes: Disputes,
) {
  set_time_limit(5m)
  var day = List<Action>()
  for dispute in disputes {
    day.push(:deliver(:first, dispute.recorded, :long))
    day.push(:propose(:first, dispute.which, dispute.side, dispute.proposed, dispute.timing))
    day.push(dispute.meanwhile)
    if dispute.verdict is some(verdict) { day.push(:answer(:first, verdict)) }
  }

  run_day(setting, day)
}

// A ticket is issued, and the day goes on a little before it's cancelled.
data Mistake { truck: Truck, is_half_full: Bool, called_off: Why?, extra: Extra? }

type Mistakes = List<Mistake> where it.size <= 3

test "the server agrees with the ledger on a day of mistakes" (
  setting: Setting,
  first: Result,
  mistakes: Mistakes,
) {
  set_time_limit(5m)
  var day: List<Action> = [:deliver(:first, first, :brief), :send(:first, :mini, :when_due)]
  for mistake in mistakes {
    day.push(:send(:first, mistake.truck, if mistake.is_half_full { :half_full } else { :at_once }))
    if mistake.called_off is some(why) { day.push(:call_off_oldest(:first, why)) }
    if mistake.extra is some(extra) { day.push(:call_quantity(:first, extra)) }
  }

  for _ in mistakes { day.push(:cancel(:first, :newest)) }

  // A small last load shows whether the order is excused.
  day.push(:call_quantity(:first, 100))
  day.push(:deliver(:first, :poured, :brief))
  run_day(setting, day)
}

test "a load that was recorded as poured is corrected, and then diverted" {
  setting = Setting { paces: (:steady, :steady), distances: (:near, :near), has_shortcut: true }
  run_day(setting, [
    :deliver(:first, :poured, :long),
    :correct(:first, :oldest, :plant, :left(each(Why.all), :half), :brief),
    :divert_last(:first),
    :deliver(:first, :poured, :brief),
  ])
}

test "a load goes there and back, and a shortfall is excused after a crash" {
  setting = Setting {
    paces: (:steady, :steady),
    distances: (:middling, :middling),
    has_shortcut: true,
  }

  run_day(setting, [
    :turn_away(:first, :site_not_ready, :nothing, :brief),
    :record(:second, :left(:not_needed, :half), :brief),
    :divert_last(:second),
    :record(:first, :left(:off_spec, :most), :brief),
    :call_quantity(:first, 150),
    :crash,
    :deliver(:first, :poured, :brief),
    :call_quantity(:first, 50),
    :deliver(:first, :poured, :brief),
  ])
}

test "a far site keeps a load waiting, and what's left of it is poured at a near one" {
  setting = Setting { paces: (:steady, :brisk), distances: (:far, :near), has_shortcut: false }
  run_day(setting, [
    :turn_away(:first, :site_not_ready, :half, each(:delayed, :still_there)),
    :record(:second, :poured, :long),
    :deliver_two(:first, :poured, :long, :long),
  ])
}

test "a truck that's sent early gets to the site before the one that's due" {
  setting = Setting { paces: (:steady, :steady), distances: (:near, :near), has_shortcut: false }
  run_day(setting, [:deliver_two(:second, :poured, :delayed, each(:brief, :long))])
}

test "a top-up is poured before the load ahead of it is recorded" {
  setting = Setting { paces: (:steady, :steady), distances: (:near, :near), has_shortcut: false }
  why: Why = each(:off_spec, :site_not_ready)
  run_day(setting, [:top_up(:first, 100, :left(why, :most), :brief), :crash])
}

test "the quantity comes down after a full truck, or one that held some back" {
  setting = Setting { paces: (:steady, :steady), distances: (:near, :near), has_shortcut: false }
  site: Site = each(:first, :second)
  run_day(setting, [
    :deliver(site, :poured, :brief),
    :call_quantity(site, 200),
    :crash,
    :deliver(site, :poured, :brief),
  ])
}

test "a truck waits behind one that has broken down" {
  setting = Setting { paces: (:steady, :brisk), distances: (:near, :near), has_shortcut: false }
  run_day(setting, [
    :pass_time,
    :deliver_two(:second, :left(:breakdown, each(:nothing, :half)), :long, :delayed),
  ])
}

test "a load is refused at the gate while the one before it is being poured" {
  setting = Setting { paces: (:steady, :steady), distances: (:near, :near), has_shortcut: true }
  run_day(setting, [
    :send(:first, :large, :when_due),
    :deliver(:first, :left(each(:late, :breakdown), each(:nothing, :half)), :brief),
    :send(:first, :large, :at_once),
  ])
}
