import json
import recall { Watchlist }
import runs

import ../dates { march }
import ./lab { Lab, WorkingLab, usual_ladder, watching }

with Lab = WorkingLab {}

// Runs the ladder as a daily job would, keeping nothing in memory from one day to the next.
fn run_from(saved: Str, day: Int) -> Text {
  var watchlist = json.decode<Watchlist>(saved)
  runs.keeping(() => {
    _ = usual_ladder([0, 1, 1]).run_due(edit watchlist, march(day))
  })

  json.encode(watchlist)
}

test "a restart neither repeats a step, loses a retry nor forgets a calibration" {
  var watchlist = watching(["scale", "oven"], march(1))
  watchlist.record_calibration("oven", march(1))
  Lab.notify.answer_next(:down)
  var saved = json.encode(watchlist)
  for day in 1..=12 { saved = run_from(saved, day) }

  expect Lab.notify.calls.map(call => call.args.id) == ["scale", "scale"]
  expect Lab.copy_manager.calls.map(call => call.args.id) == ["scale"]
  expect Lab.quarantine.calls.map(call => call.args.id) == ["scale"]
  expect before Lab.quarantine(id) { Lab.notify(id) returned :ok }
}

test "the saved form has the progress, the failure and the calibration" {
  var watchlist = watching(["scale", "oven"], march(1))
  watchlist.record_calibration("oven", march(1))
  Lab.copy_manager.answer_next(:down)
  saved = run_from(run_from(json.encode(watchlist), 2), 3)
  expect saved
    == `{"instruments":{"scale":{"due":"2027-03-01",`
      + `"done":[{"action":"notify_owner","on":"2027-03-02"}],`
      + `"failure":{"action":"copy_manager","since":"2027-03-03","reason":"no manager"}},`
      + `"oven":{"due":"2027-03-01","done":[],`
      + `"last_calibration":{"on":"2027-03-01","settled_due":"2027-03-01"}}}}`

  expect json.encode(json.decode<Watchlist>(saved)) == saved
}

fn is_readable(action: Str, on: Str) -> Bool {
  success = "\{\"action\":\"{action}\",\"on\":\"{on}\"}"
  saved = `{"instruments":{"scale":{"due":"2027-03-01","done":[` + success + `]}}}`
  json.try_decode<Watchlist>(saved) is not none
}

// A saved watchlist is refused if it has a quarantine with no notice, or a step that ran too soon.
test is_readable {
  "notify_owner", "2027-03-02" => true
  "quarantine", "2027-03-02"   => false
  "notify_owner", "2027-03-01" => false
}
