import json

import ./dates { date, march }

fn scale_due_on(due: Date) -> Watchlist {
  var watchlist = Watchlist.new()
  watchlist.watch("scale", due)
  watchlist
}

test "a calibration holds until the next due date is given" {
  var watchlist = scale_due_on(march(5))
  expect watchlist.get("scale")?.is_calibrated() == false
  watchlist.record_calibration("scale", march(9), due: march(5))
  expect watchlist.get("scale")?.is_calibrated() == true
  watchlist.watch("scale", date("2028-03-09"))
  expect watchlist.get("scale")?.is_calibrated() == false
}

test "a stale due date can't undo a calibration, whether that was early or late" {
  calibrated = march(each(2, 5, 9))
  var watchlist = scale_due_on(march(5))
  watchlist.record_calibration("scale", calibrated, due: march(5))
  stale = each(march(1), march(5), calibrated)
  expect watchlist.watch("scale", stale) fails :already_calibrated("scale", calibrated)
  watchlist.watch("scale", march(30))
  expect watchlist.watch("scale", stale) fails :already_calibrated("scale", calibrated)
}

test "a second calibration doesn't forget the due date that the first one settled" {
  var watchlist = scale_due_on(march(30))
  watchlist.record_calibration("scale", march(1), due: march(30))
  watchlist.watch("scale", date("2028-03-01"))
  watchlist.record_calibration("scale", march(10), due: date("2028-03-01"))
  expect watchlist.watch("scale", march(30)) fails :already_calibrated("scale", march(10))
  expect watchlist.get("scale")?.is_calibrated() == true
  expect watchlist.watch("scale", date("2028-03-10")) succeeds
}

test "an early calibration may bring the due date forward" {
  var watchlist = scale_due_on(march(30))
  watchlist.record_calibration("scale", march(1), due: march(30))
  watchlist.watch("scale", march(15))
  expect watchlist.get("scale")?.due == march(15)
}

test "a later due date that was withdrawn can be given again, until a calibration is for a later one" {
  var watchlist = scale_due_on(march(20))
  watchlist.watch("scale", march(10))
  watchlist.record_calibration("scale", march(1), due: march(10))
  expect not is_refused(watchlist, march(20))
  watchlist.watch("scale", march(30))
  watchlist.record_calibration("scale", march(2), due: march(30))
  expect is_refused(watchlist, march(20))
}

test "replaying an old calibration doesn't settle the next due date" {
  var watchlist = scale_due_on(march(5))
  watchlist.record_calibration("scale", march(9), due: march(5))
  watchlist.watch("scale", march(30))
  expect watchlist.record_calibration(
    "scale",
    march(each(8, 9)),
    due: march(each(5, 30)),
  ) fails :already_calibrated(..)
  expect watchlist.get("scale")?.is_calibrated() == false
}

// Tries a due date on a copy of the watchlist.
fn is_refused(take watchlist: Watchlist, due: Date) -> Bool {
  watchlist.watch("scale", due) catch :already_calibrated(..) { return true }
  false
}

type Day = Int where 1 <= it <= 8
type Change = watch(Day) | calibrate(Day) | calibrate_for(Day, due: Day) | restart

// A calibration, with every due date that the instrument had had by then.
type Recorded { on: Int, due: Int, had: List<Int> }

fn Recorded.settles(self, day: Int) -> Bool {
  day <= @on or day == @due or (day < @due and @had.has(day))
}

test "a due date is refused exactly when some calibration has dealt with it" (
  changes: List<Change>,
) {
  var watchlist = scale_due_on(march(8)), due = 8
  var had: List<Int> = [due], calibrations = List<Recorded>()
  for change in changes {
    match change {
      :watch(day) => if calibrations.any(it => it.settles(day)) {
        expect watchlist.watch("scale", march(day)) fails :already_calibrated(..)
      } else {
        watchlist.watch("scale", march(day))
        due = day
        had.push(day)
      }
      :calibrate(day) => if calibrations.all(it => it.on < day) {
        watchlist.record_calibration("scale", march(day), due: march(due))
        calibrations.push(Recorded { on: day, due, had })
      } else {
        expect watchlist.record_calibration(
          "scale",
          march(day),
          due: march(due),
        ) fails :already_calibrated(..)
      }
      :calibrate_for(day, named) => if named != due and calibrations.all(it => it.on < day) {
        saved = json.encode(watchlist)
        expect watchlist.record_calibration(
          "scale",
          march(day),
          due: march(named),
        ) fails :wrong_due_date("scale", march(due))
        expect json.encode(watchlist) == saved
      }
      :restart => watchlist = json.decode_saved<Watchlist>(json.encode(watchlist))
    }

    expect watchlist.get("scale")?.is_calibrated() == calibrations.any(it => it.due == due)
    for day in 1..=8 {
      expect is_refused(watchlist, march(day)) == calibrations.any(it => it.settles(day))
    }
  }
}

test "a mistyped id is refused" {
  var watchlist = scale_due_on(march(5))
  expect watchlist.record_calibration("Scale", march(9), due: march(5)) fails :unknown_instrument(
    "Scale"
  )
  expect watchlist.remove("Scale") fails :unknown_instrument("Scale")
}

test "removing an instrument keeps the others in order" {
  var watchlist = Watchlist.new()
  for id in ["scale", "oven", "gauge"] { watchlist.watch(id, march(5)) }
  watchlist.remove("scale")
  expect watchlist.ids() == ["oven", "gauge"]
}

type Name = scale | oven | gauge | probe
type Listing = watch(Name, Day) | remove(Name) | restart

test "instruments stay in the order that they were watched, through removals and restarts" (
  changes: List<Listing>,
) {
  var watchlist = Watchlist.new(), order = List<Text>()
  for change in changes {
    match change {
      :watch(name, day) => {
        watchlist.watch(name.name, march(day))
        order.push_unique(name.name)
      }
      :remove(name) => if order.find(name.name) is some(at) {
        watchlist.remove(name.name)
        _ = order.remove(at)
      }
      :restart => watchlist = json.decode_saved<Watchlist>(json.encode(watchlist))
    }

    expect watchlist.ids() == order
  }
}

test "many instruments can be removed from a long watchlist" {
  ids = List.filled_by(100_000, number => "gauge-{number}")
  var watchlist = Watchlist.new()
  for id in ids { watchlist.watch(id, march(5)) }
  for id in ids[..50_000] { watchlist.remove(id) }

  expect watchlist.ids() == ids[50_000..]
}

expect "{WatchError.unknown_instrument("oven")}" == "oven isn't on the watchlist"

expect "{WatchError.already_calibrated("oven", march(9))}"
  == "oven was already calibrated on 2027-03-09"

expect "{WatchError.wrong_due_date("oven", march(9))}"
  == "oven is due on 2027-03-09, but the calibration isn't for that date"

expect "{WatchError.not_in_quarantine("oven")}" == "oven isn't in quarantine"

expect "{WatchError.overdue("oven", march(9))}"
  == "oven can't be released, as it was due on 2027-03-09 and is overdue"

expect "{WatchError.before_quarantine("oven", march(9))}"
  == "oven can't be released before 2027-03-09, as it hadn't been quarantined for its due date"
