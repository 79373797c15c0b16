// Releases that staff make, and record with `record_release`.

import recall { Quarantined, Watchlist }
import runs
import time { Date }

import ../dates { april, date, march, may }
import ./lab { Lab, WorkingLab, held, in_quarantine, restarted, run, run_usual, usual_ladder }

with Lab = WorkingLab {}

test "a release by hand needs an instrument that's in quarantine and isn't overdue" {
  for answer in [Lab.quarantine.ok, :ok, :down] { Lab.quarantine.answer_next(answer) }
  var watchlist = in_quarantine(["a", "b", "c"])
  expect watchlist.record_release("c", march(29)) fails :not_in_quarantine("c")
  watchlist.record_calibration("c", march(29), due: march(15))
  expect watchlist.record_release("z", march(29)) fails :unknown_instrument("z")
  expect watchlist.record_release("c", march(29)) fails :not_in_quarantine("c")
  expect watchlist.record_release("a", march(29)) fails :overdue("a", march(15))

  watchlist.watch("a", april(30))
  watchlist.record_release("a", march(29))
  expect watchlist.record_release("a", march(29)) fails :not_in_quarantine("a")
  expect watchlist.quarantined(march(29)) == [held("b")]

  watchlist.record_calibration("a", march(30), due: april(30))
  watchlist.remove("b")
  watchlist.watch("b", date("2027-09-15"))
  expect run_usual(edit watchlist, [march(30)]) == []
  expect watchlist.quarantined(march(30)) == []
}

test "a release by hand leaves the ladder's progress, and a later quarantine has a new first day" {
  var watchlist = in_quarantine(["a"])
  watchlist.watch("a", march(31))
  runs.keeping(() => {
    ladder = usual_ladder([0, 1, 1])
    expect run(ladder, edit watchlist, [april(1)]) == ["04-01 a due 03-31: notify_owner succeeded"]
    expect watchlist.record_release("a", april(1)) fails :overdue("a", march(31))
    watchlist.record_release("a", march(31))
    expect run(ladder, edit watchlist, [april(2), april(5)])
      == ["04-02 a due 03-31: copy_manager succeeded", "04-05 a due 03-31: quarantine succeeded"]
  })

  expect watchlist.quarantined(april(5)) == [Quarantined { ..held("a"), since: april(5) }]
}

// The first quarantine is on the 26th of March, and the second is on the 13th of May.
fn quarantined_twice() -> Watchlist {
  var watchlist = in_quarantine(["a"])
  watchlist.watch("a", april(30))
  _ = run_usual(edit watchlist, [may(3), may(6), may(13)])
  watchlist
}

test "a release by hand can't predate the last quarantine, whatever due dates have followed it" {
  // Each case has the day of the last quarantine, and the due dates that are given after it.
  (locked_on, later_dues): (Date, List<Date>) = each(
    (march(26), []),
    (march(26), [may(31), march(15)]),
    (may(13), []),
    (may(13), [may(31), april(30)]),
    (may(13), [march(15)]),
  )

  has_restarts = each(false, true)
  var watchlist = if locked_on == may(13) { quarantined_twice() } else { in_quarantine(["a"]) }
  for next in later_dues { watchlist.watch("a", next) }
  if has_restarts { watchlist = restarted(watchlist) }

  due = watchlist.get("a")?.due else panic("a is watched")
  too_early = march(1).through(locked_on).filter(day => day < locked_on)
  for day in too_early {
    if day <= due {
      expect watchlist.record_release("a", day) fails :before_quarantine("a", locked_on)
    } else {
      expect watchlist.record_release("a", day) fails :overdue("a", due)
    }
  }

  expect watchlist.quarantined(may(14)) == [held("a")]

  // A calibration on any day, or an extension, leaves only the quarantine's day in the way.
  if each(march(24), may(14), none) is some(on) {
    watchlist.record_calibration("a", on, due)
  } else {
    watchlist.watch("a", date("2027-06-30"))
  }

  if has_restarts { watchlist = restarted(watchlist) }
  for day in too_early {
    expect watchlist.record_release("a", day) fails :before_quarantine("a", locked_on)
  }

  watchlist.record_release("a", locked_on)
  expect watchlist.quarantined(may(14)) == []
  for day in too_early {
    expect watchlist.record_release("a", day) fails :not_in_quarantine("a")
  }
}
