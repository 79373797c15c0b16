// What a save holds, and which saves are refused. older_saves.tests has those of earlier versions.

import json
import recall { Watchlist }
import runs

import ../dates { april, date, march }
import ./lab { Lab, WorkingLab, climb, restarted, run_usual, usual_ladder, watching }

with Lab = WorkingLab {}

// Runs the ladder as a daily job would, keeping nothing in memory from one day to the next.
fn run_from(saved: Str, day: Int) -> Text {
  var watchlist = json.decode_saved<Watchlist>(saved)
  runs.keeping(() => {
    _ = usual_ladder([0, 1, 1]).run_due(edit watchlist, march(day))
  })

  json.encode(watchlist)
}

test "a restart neither repeats a step, loses a retry nor forgets a calibration" {
  var watchlist = watching(["scale", "oven"], march(1))
  watchlist.record_calibration("oven", march(1), due: march(1))
  Lab.notify.answer_next(:down)
  var saved = json.encode(watchlist)
  for day in 1..=12 { saved = run_from(saved, day) }

  expect Lab.notify.calls.map(call => call.args.id) == ["scale", "scale"]
  expect Lab.copy_manager.calls.map(call => call.args.id) == ["scale"]
  expect Lab.quarantine.calls.map(call => call.args.id) == ["scale"]
  expect before Lab.quarantine(id) { Lab.notify(id) returned :ok }
}

test "the saved form has the progress, the failure and the calibration" {
  var watchlist = watching(["scale", "oven"], march(1))
  watchlist.record_calibration("oven", march(1), due: march(1))
  Lab.copy_manager.answer_next(:down)
  saved = run_from(run_from(json.encode(watchlist), 2), 3)
  expect saved
    == `{"instruments":{"scale":{"due":"2027-03-01",`
      + `"done":[{"action":"notify_owner","on":"2027-03-02"}],`
      + `"failure":{"action":"copy_manager","since":"2027-03-03","reason":"no manager"},`
      + `"replaced_dues":[],"ladder_number":0},`
      + `"oven":{"due":"2027-03-01","done":[],`
      + `"last_calibration":{"on":"2027-03-01","settled_due":"2027-03-01"},"replaced_dues":[],`
      + `"ladder_number":0}},"keeps_quarantines":true,"first_ladder_number":0}`

  expect json.encode(json.decode_saved<Watchlist>(saved)) == saved
}

const saved_in_quarantine = `{"instruments":{"a":{"due":"2027-04-30","done":[],`
  + `"last_calibration":{"on":"2027-03-29","settled_due":"2027-04-30"},"replaced_dues":[],`
  + `"quarantine":{"since":"2027-03-26","due":"2027-03-15","is_recalibrated":true,`
  + `"failure":{"since":"2027-03-29","reason":"offline"},`
  + `"ladder_number":1,"last_success":"2027-03-26"},"ladder_number":2}},`
  + `"keeps_quarantines":true,"first_ladder_number":1}`

test "the saved form has the quarantine, its failed release and the ladders' numbers" {
  var watchlist = watching(["b"], march(15))
  watchlist.remove("b")
  watchlist.watch("a", march(15))
  climb(edit watchlist)
  watchlist.watch("a", april(30))
  watchlist.record_calibration("a", march(29), due: april(30))
  Lab.release.answer_next(:refused("offline"))
  expect run_usual(edit watchlist, [march(29)]) == ["03-29 a due 03-15: release failed: offline"]
  expect json.encode(watchlist) == saved_in_quarantine
  expect json.encode(restarted(watchlist)) == saved_in_quarantine
}

test "a save's is_recalibrated is believed, even if the quarantine's due date is settled" {
  var watchlist = json.decode_saved<Watchlist>(saved_in_quarantine)
  expect watchlist.quarantined(march(30)).map(row => row.is_ready) == [true]
  expect run_usual(edit watchlist, [march(30)]) == ["03-30 a due 03-15: release succeeded"]

  edited = saved_in_quarantine.replace(`"is_recalibrated":true`, `"is_recalibrated":false`)
  watchlist = json.decode_saved<Watchlist>(edited)
  expect watchlist.quarantined(march(30)).map(row => row.is_ready) == [false]
  expect run_usual(edit watchlist, [march(30)]) == []
}

test "a restart keeps an earlier calibration's due date, until a calibration passes it" {
  var watchlist = watching(["scale"], march(20))
  watchlist.record_calibration("scale", march(1), due: march(20))
  watchlist.watch("scale", march(30))
  watchlist.record_calibration("scale", march(2), due: march(30))
  saved = json.encode(watchlist)
  expect saved.contains(`"settled_due":"2027-03-30","settled_earlier":["2027-03-20"]`)

  var loaded = json.decode_saved<Watchlist>(saved)
  expect loaded.watch("scale", march(20)) fails :already_calibrated(..)
  loaded.record_calibration("scale", march(20), due: march(30))
  expect not json.encode(loaded).contains("settled_earlier")
}

test "a replaced due date is settled, through restarts and a later calibration" {
  extended = date("2027-04-30")
  shortened = date("2027-04-12")
  var watchlist = watching(["pip"], march(15))
  watchlist.watch("pip", extended)
  watchlist = restarted(watchlist)
  watchlist.record_calibration("pip", march(10), due: extended)
  watchlist = restarted(watchlist)
  expect watchlist.watch("pip", march(15)) fails :already_calibrated(..)
  expect run_usual(edit watchlist, [march(16)]) == []
  expect Lab.notify never called

  watchlist.watch("pip", shortened)
  watchlist.record_calibration("pip", march(12), due: shortened)
  expect watchlist.watch("pip", each(march(15), shortened, extended)) fails :already_calibrated(..)
}

test "a save can't have a release as its failing step" {
  saved = `{"instruments":{"scale":{"due":"2027-03-01",`
    + `"failure":{"action":"notify_owner","since":"2027-03-03","reason":"no mail"}}}}`
  expect json.try_decode<Watchlist>(saved) is not none
  expect json.try_decode<Watchlist>(saved.replace("notify_owner", "release")) is none
}

// Each success is an action and its day of March, in the order that they were saved.
fn is_history_readable(done: [(Str, Int)]) -> Bool {
  successes = done.map(((action, day)) => "\{\"action\":\"{action}\",\"on\":\"{march(day)}\"}")
  saved = `{"instruments":{"scale":{"due":"2027-03-01","done":[` + successes.join(",") + `]}}}`
  json.try_decode<Watchlist>(saved) is not none
}

// A save is refused if no ladder could have run its steps in that order, on those days.
test is_history_readable {
  [("notify_owner", 2)]                      => true
  [("quarantine", 2)]                        => false
  [("notify_owner", 1)]                      => false
  [("release", 2)]                           => false
  [("notify_owner", 2), ("quarantine", 9)]   => true
  [("notify_owner", 2), ("quarantine", 2)]   => true
  [("copy_manager", 2), ("notify_owner", 3), ("quarantine", 4)] => true
  [("quarantine", 2), ("notify_owner", 9)]   => false
  [("notify_owner", 9), ("quarantine", 2)]   => false
  [("quarantine", 2), ("notify_owner", 2)]   => false
  [("notify_owner", 9), ("copy_manager", 8)] => false
  [("notify_owner", 2), ("notify_owner", 2)] => false
  [("notify_owner", 2), ("copy_manager", 3), ("notify_owner", 4)] => false
}
