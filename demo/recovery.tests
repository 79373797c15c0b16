import ../dates { april, date, march }
import ../tests/lab { Lab, WorkingLab, run_usual, watching, wrong_day }
import ../tests/older_saves { saved_with_wrong_first_day }

with Lab = WorkingLab {}

fn listed(watchlist: Watchlist) -> List<Text> {
  watchlist.quarantined(april(1)).map(row => "{row.id} {row.since}")
}

test "only a wrong run's quarantines leave the list, and only its ladders start again" {
  var watchlist = watching(["locked", "extended"], march(15))
  _ = run_usual(edit watchlist, [march(16), march(19), march(26)], deadline: 10)
  watchlist.watch("extended", april(30))
  for id in ["wrong", "calibrated"] { watchlist.watch(id, april(30)) }
  watchlist.watch("later", date("2080-01-01"))
  _ = run_usual(edit watchlist, [wrong_day], deadline: 10)
  watchlist.record_calibration("calibrated", april(2), due: april(30))
  watchlist.watch("new", march(15))
  before = copy watchlist
  calls = Lab.notify.calls.size + Lab.quarantine.calls.size

  expect recover(edit watchlist, april(1))
    == ["extended starts again", "wrong starts again: unlock it"]
  expect Lab.notify.calls.size + Lab.quarantine.calls.size == calls and Lab.release never called
  expect listed(watchlist) == ["locked 2027-03-26", "extended 2027-03-26", "calibrated 2072-03-16"]
  for id in ["locked", "calibrated", "later", "new"] { expect watchlist.get(id) == before.get(id) }
  expect watchlist.ids() == before.ids()
  expect recover(edit watchlist, april(1)) == []
  expect run_usual(edit watchlist, [april(1)], deadline: 10)
    == ["04-01 new due 03-15: notify_owner succeeded", "04-01 new due 03-15: quarantine succeeded"]
}

test "a step that succeeded today is left alone, and one from tomorrow isn't" {
  var watchlist = watching(["a"], march(15))
  _ = run_usual(edit watchlist, [march(17)], deadline: 10)
  expect recover(edit watchlist, march(17)) == []
  expect recover(edit watchlist, march(16)) == ["a starts again"]
}

test "calibrations and settled dates are kept, even if the last day of all is one of them" {
  settled = each(march(5), date("9999-12-31"))
  var watchlist = watching(["a"], settled)
  watchlist.record_calibration("a", march(1), due: settled)
  watchlist.watch("a", march(15))
  calibration = copy watchlist.get("a")?.last_calibration
  _ = run_usual(edit watchlist, [wrong_day], deadline: 10)

  expect recover(edit watchlist, march(10)) == ["a starts again: unlock it"]
  expect watchlist.get("a")?.last_calibration == calibration
  expect watchlist.watch("a", settled) fails :already_calibrated(..)
  expect run_usual(edit watchlist, [march(16)], deadline: 10)
    == ["03-16 a due 03-15: notify_owner succeeded"]
}

test "a ladder with no deadline starts again too, however far the wrong runs took it" {
  (run_count, line) = each((1, "a starts again"), (3, "a starts again: unlock it"))
  wrong_days = [wrong_day, date("2072-04-16"), date("2072-05-16")]
  var watchlist = watching(["a"], march(5))
  watchlist.record_calibration("a", march(1), due: march(5))
  watchlist.watch("a", march(15))
  _ = run_usual(edit watchlist, wrong_days[..run_count])

  expect recover(edit watchlist, march(17)) == [line]
  expect listed(watchlist) == []
  expect run_usual(edit watchlist, [march(17)]) == ["03-17 a due 03-15: notify_owner succeeded"]
  expect watchlist.watch("a", march(5)) fails :already_calibrated(..)
}

test "a quarantine is taken off the list even if a later wrong run had an earlier day" {
  var watchlist = watching(["a"], march(15))
  _ = run_usual(edit watchlist, [wrong_day], deadline: 10)
  watchlist.watch("a", date("2050-03-15"))
  expect run_usual(edit watchlist, [date("2050-03-16")], deadline: 10)
    == ["2050-03-16 a due 2050-03-15: notify_owner succeeded"]
  expect recover(edit watchlist, march(10)) == ["a starts again: unlock it"]
  expect listed(watchlist) == []
}

test "an older save's real quarantine stays, though it's listed since a wrong day" {
  var watchlist = json.decode_saved<Watchlist>(saved_with_wrong_first_day)
  expect run_usual(edit watchlist, [wrong_day], deadline: 10)
    == ["2072-03-16 a due 09-15: copy_manager succeeded"]
  expect recover(edit watchlist, date("2027-10-01")) == ["a starts again"]
  expect listed(watchlist) == ["a 2072-03-16"]
}
