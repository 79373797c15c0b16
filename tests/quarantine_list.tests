// Which instruments are listed as in quarantine, and when each is ready for release.

import runs

import ../dates { april, date, march, may }
import ./lab {
  Lab, WorkingLab, climb, held, in_quarantine, ready, restarted, run, run_usual, usual_ladder,
  watching,
}

with Lab = WorkingLab {}

test "the list has the instruments whose quarantine succeeded, in the watchlist's order" {
  Lab.quarantine.answer_next(:down)
  var watchlist = in_quarantine(["a", "b", "c", "d"])
  expect watchlist.quarantined(march(each(1, 29))) == [held("b"), held("c"), held("d")]

  watchlist.remove("b")
  watchlist.watch("b", march(15))
  expect watchlist.quarantined(march(29)) == [held("c"), held("d")]
}

test "an instrument is ready from the day of its calibration, until it's overdue again" {
  var watchlist = in_quarantine(["a"])
  watchlist.record_calibration("a", march(30), due: march(15))
  expect watchlist.quarantined(march(29)) == [held("a")]
  expect watchlist.quarantined(each(march(30), date("9999-12-31"))) == [ready("a")]

  watchlist.watch("a", april(30))
  watchlist = restarted(watchlist)
  expect watchlist.quarantined(each(march(30), april(30))) == [ready("a")]
  expect watchlist.quarantined(may(1)) == [held("a")]
}

test "a calibration that was recorded before the quarantine doesn't count, nor does a refused one" {
  var watchlist = watching(["a"], march(1))
  watchlist.record_calibration("a", march(1), due: march(1))
  watchlist.watch("a", march(15))
  climb(edit watchlist)
  watchlist.watch("a", april(30))
  expect watchlist.record_calibration("a", march(1), due: april(30)) fails :already_calibrated(..)
  expect watchlist.record_calibration("a", march(29), due: march(15)) fails :wrong_due_date(..)
  expect watchlist.quarantined(march(29)) == [held("a")]
}

test "last year's certificate doesn't make an instrument ready, even after an extension" {
  last_year = date("2026-03-15")
  var watchlist = in_quarantine(["a"])
  watchlist.watch("a", last_year)
  watchlist.record_calibration("a", date("2026-03-10"), due: last_year)
  for due in [march(15), april(30)] { watchlist.watch("a", due) }
  expect run_usual(edit watchlist, [march(30)]) == []
  expect watchlist.quarantined(march(30)) == [held("a")]

  watchlist.record_calibration("a", march(31), due: april(30))
  expect run_usual(edit watchlist, [march(31)]) == ["03-31 a due 03-15: release succeeded"]
}

test "any calibration that settles the quarantine's due date will do, however it settles it" {
  (on, due) = each((march(10), march(15)), (march(29), march(1)), (march(10), april(30)))
  var watchlist = in_quarantine(["a"])
  watchlist.watch("a", due)
  watchlist.record_calibration("a", on, due)
  expect run_usual(edit watchlist, [march(29)]) == ["03-29 a due 03-15: release succeeded"]
}

test "a second quarantine keeps the first day, and needs another calibration" {
  var watchlist = in_quarantine(["a"])
  watchlist.record_calibration("a", march(29), due: march(15))
  watchlist.watch("a", march(31))
  runs.keeping(() => {
    expect run(usual_ladder([0, 0, 0]), edit watchlist, [april(1)]).size == 3
  })

  watchlist.watch("a", april(30))
  expect watchlist.quarantined(april(2)) == [held("a")]
}
