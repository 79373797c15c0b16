// Releases that staff make, and record with `record_release`.

import recall { Quarantined, Watchlist }
import runs

import ../dates { april, date, march, may }
import ./lab { Lab, WorkingLab, held, in_quarantine, restarted, run, run_usual, usual_ladder }

with Lab = WorkingLab {}

test "a release by hand needs an instrument that's in quarantine and isn't overdue" {
  for answer in [Lab.quarantine.ok, :ok, :down] { Lab.quarantine.answer_next(answer) }
  var watchlist = in_quarantine(["a", "b", "c"])
  expect watchlist.record_release("c", march(29)) fails :not_in_quarantine("c")
  watchlist.record_calibration("c", march(29), due: march(15))
  expect watchlist.record_release("z", march(29)) fails :unknown_instrument("z")
  expect watchlist.record_release("c", march(29)) fails :not_in_quarantine("c")
  expect watchlist.record_release("a", march(29)) fails :overdue("a", march(15))

  watchlist.watch("a", april(30))
  watchlist.record_release("a", march(29))
  expect watchlist.record_release("a", march(29)) fails :not_in_quarantine("a")
  expect watchlist.quarantined(march(29)) == [held("b")]

  watchlist.record_calibration("a", march(30), due: april(30))
  watchlist.remove("b")
  watchlist.watch("b", date("2027-09-15"))
  expect run_usual(edit watchlist, [march(30)]) == []
  expect watchlist.quarantined(march(30)) == []
}

test "a release by hand leaves the ladder's progress, and a later quarantine has a new first day" {
  var watchlist = in_quarantine(["a"])
  watchlist.watch("a", march(31))
  runs.keeping(() => {
    ladder = usual_ladder([0, 1, 1])
    expect run(ladder, edit watchlist, [april(1)]) == ["04-01 a due 03-31: notify_owner succeeded"]
    expect watchlist.record_release("a", april(1)) fails :overdue("a", march(31))
    watchlist.record_release("a", march(31))
    expect run(ladder, edit watchlist, [april(2), april(5)])
      == ["04-02 a due 03-31: copy_manager succeeded", "04-05 a due 03-31: quarantine succeeded"]
  })

  expect watchlist.quarantined(april(5)) == [Quarantined { ..held("a"), since: april(5) }]
}

test "a release by hand can't be dated before the quarantine" {
  var watchlist = in_quarantine(["a"])
  expect watchlist.record_release("a", march(each(10, 15))) fails :before_quarantine("a", march(26))
  expect watchlist.record_release("a", march(20)) fails :overdue("a", march(15))
  expect watchlist.quarantined(march(29)) == [held("a")]

  watchlist.watch("a", april(30))
  watchlist.record_release("a", march(29))
  expect watchlist.quarantined(march(29)) == []
}

// The first quarantine is on the 26th of March, and the second is on the 13th of May.
fn quarantined_twice() -> Watchlist {
  var watchlist = in_quarantine(["a"])
  watchlist.watch("a", april(30))
  _ = run_usual(edit watchlist, [may(3), may(6), may(13)])
  watchlist
}

test "a release by hand is judged by the last quarantine, and not by the first" {
  var watchlist = restarted(quarantined_twice())
  expect watchlist.record_release("a", april(1)) fails :before_quarantine("a", may(13))

  watchlist.record_calibration("a", may(14), due: april(30))
  expect watchlist.record_release("a", may(12)) fails :before_quarantine("a", may(13))
  watchlist.record_release("a", may(13))
  expect watchlist.record_release("a", may(12)) fails :not_in_quarantine("a")
}

test "changing the due date and changing it back doesn't let a release be backdated" {
  var once = in_quarantine(["a"])
  for due in [may(31), march(15)] { once.watch("a", due) }
  expect once.record_release("a", march(10)) fails :before_quarantine("a", march(26))
  once.record_calibration("a", march(24), due: march(15))
  expect once.record_release("a", march(25)) fails :before_quarantine("a", march(26))
  once.record_release("a", march(26))

  var twice = quarantined_twice()
  for due in [may(31), april(30)] { twice.watch("a", due) }
  expect twice.record_release("a", april(each(1, 30))) fails :before_quarantine("a", may(13))
}

test "a release by hand can't predate the last quarantine, whatever the due date is now" {
  var watchlist = quarantined_twice()
  watchlist.watch("a", march(15))
  expect watchlist.record_release("a", march(10)) fails :before_quarantine("a", may(13))
  expect watchlist.quarantined(may(14)) == [held("a")]

  watchlist.watch("a", date("2027-06-30"))
  watchlist = restarted(watchlist)
  expect watchlist.record_release("a", may(12)) fails :before_quarantine("a", may(13))
  watchlist.record_release("a", may(13))
  expect watchlist.quarantined(may(14)) == []
}
