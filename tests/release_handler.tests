// How a run releases the instruments that are ready.

import recall {
  Attempt, Calendar, FutureSuccess, Job, Ladder, NextStep, Quarantined, ReleaseFailure, Watchlist,
}
import runs
import time { Date }

import ../dates { april, date, march, may }
import ./lab {
  Lab, WorkingLab, climb, held, in_quarantine, next_step, ready, release, releasing_ladder,
  restarted, run, run_usual, usual_ladder, watching,
}

with Lab = WorkingLab {}

fn run_alone(edit watchlist: Watchlist, id: Str, day: Date) -> Attempt? {
  runs.keeping(() => releasing_ladder().run_next(edit watchlist, id, day))
}

fn released(id: Str) -> Attempt {
  Attempt { job: Job { action: :release, id, due: march(15) }, outcome: :succeeded }
}

test "a late certificate releases an instrument on the next run, even on a Saturday, and only once" {
  var watchlist = in_quarantine(["a"])
  expect run_usual(edit watchlist, [march(29)]) == []
  expect watchlist.quarantined(march(29)) == [held("a")]

  watchlist.record_calibration("a", march(24), due: march(15))
  expect watchlist.quarantined(march(29)) == [ready("a")]
  expect runs.keeping(() => next_step(releasing_ladder(), watchlist)) is none
  expect Lab.release never called

  expect run_usual(edit watchlist, [april(3)]) == ["04-03 a due 03-15: release succeeded"]
  watchlist = restarted(watchlist)
  expect watchlist.quarantined(april(5)) == []
  expect run_usual(edit watchlist, [april(5)]) == []
  expect Lab.release.calls.size == 1
}

test "a failed release is retried with the same job, through a new due date and restarts" {
  var watchlist = in_quarantine(["a"])
  watchlist.record_calibration("a", march(30), due: march(15))
  watchlist.watch("a", date("2028-03-30"))
  watchlist = restarted(watchlist)
  for reason in ["offline", "locked"] { Lab.release.answer_next(:refused(reason)) }
  expect run_usual(edit watchlist, [march(30)]) == ["03-30 a due 03-15: release failed: offline"]
  expect run_usual(edit watchlist, [march(31)]) == ["03-31 a due 03-15: release failed: locked"]

  watchlist = restarted(watchlist)
  failure = ReleaseFailure { since: march(30), reason: "locked" }
  expect watchlist.quarantined(march(31)) == [Quarantined { ..ready("a"), failure }]
  expect run_alone(edit watchlist, "a", april(1)) == released("a")
  expect watchlist.quarantined(april(1)) == []
  expect runs.keeping(() => next_step(releasing_ladder(), watchlist))
    == NextStep { action: :notify_owner, on: date("2028-03-31") }
}

test "a release is for the due date of the latest quarantine, and waits for the calibration's day" {
  var watchlist = in_quarantine(["a"])
  watchlist.watch("a", april(30))
  expect run_usual(edit watchlist, [april(1)]) == []
  expect watchlist.quarantined(april(1)) == [held("a")]
  expect run_usual(edit watchlist, [may(3), may(6), may(13)]) == [
    "05-03 a due 04-30: notify_owner succeeded",
    "05-06 a due 04-30: copy_manager succeeded",
    "05-13 a due 04-30: quarantine succeeded",
  ]

  expect watchlist.quarantined(may(13)) == [held("a")]
  watchlist.record_calibration("a", may(18), due: april(30))
  expect run_usual(edit watchlist, [may(17)]) == []
  expect run_usual(edit watchlist, [may(18)]) == ["05-18 a due 04-30: release succeeded"]
}

test "a failed release isn't retried while overdue, and a new quarantine clears the failure" {
  var watchlist = in_quarantine(["a"])
  watchlist.record_calibration("a", march(29), due: march(15))
  watchlist.watch("a", march(31))
  Lab.release.answer_next(:refused("offline"))
  expect run_usual(edit watchlist, [march(31)]) == ["03-31 a due 03-15: release failed: offline"]
  expect run_usual(edit watchlist, [april(1)]) == ["04-01 a due 03-31: notify_owner succeeded"]
  failure = ReleaseFailure { since: march(31), reason: "offline" }
  expect watchlist.quarantined(april(1)) == [Quarantined { ..held("a"), failure }]

  expect run_usual(edit watchlist, [april(6), april(13)])
    == ["04-06 a due 03-31: copy_manager succeeded", "04-13 a due 03-31: quarantine succeeded"]
  watchlist.watch("a", date("2027-06-30"))
  expect run_usual(edit watchlist, [april(14)]) == []
  expect watchlist.quarantined(april(14)) == [held("a")]
}

test "a release is reported at its instrument's place, and a refused run releases nothing" {
  var watchlist = watching(["x"], march(26))
  watchlist.watch("a", march(15))
  watchlist.watch("y", march(26))
  climb(edit watchlist)
  watchlist.record_calibration("a", march(27), due: march(15))
  Lab.release.answer_next(:refused("offline"))
  expect run_usual(edit watchlist, [march(29)]) == [
    "03-29 x due 03-26: notify_owner succeeded",
    "03-29 a due 03-15: release failed: offline",
    "03-29 y due 03-26: notify_owner succeeded",
  ]

  expect run_usual(edit watchlist, [march(28)]) fails FutureSuccess { id: "x", on: march(29) }
  expect Lab.release.calls.size == 1 and Lab.notify.calls.size == 3
  expect run_alone(edit watchlist, "a", march(28)) == released("a")
}

test "a ready instrument waits for a release handler, and a second handler is refused" {
  var watchlist = in_quarantine(["a"])
  watchlist.record_calibration("a", march(29), due: march(15))
  runs.keeping(() => {
    var ladder = usual_ladder([0, 3, 5])
    expect run(ladder, edit watchlist, [march(29)]) == []
    expect watchlist.quarantined(march(29)) == [ready("a")]

    ladder.add_release_handler(release)
    expect ladder.add_release_handler(_ => panic("refused")) fails :repeated_release_handler
    expect ladder.run_due(edit watchlist, march(30)) == [released("a")]
  })

  expect Lab.release.calls.size == 1
}

test "a ladder with no steps still releases, on a day that the lab is closed" {
  var watchlist = in_quarantine(["a"])
  watchlist.record_calibration("a", march(29), due: march(15))
  runs.keeping(() => {
    var ladder = Ladder.new(Calendar.new([march(29)]))
    ladder.add_release_handler(release)
    expect ladder.run_due(edit watchlist, march(29)) == [released("a")]
  })
}

test "a release can't be added as a step, and a lab's own step of that name releases nothing" {
  var watchlist = in_quarantine(["a"])
  runs.keeping(() => {
    var ladder = releasing_ladder()
    expect ladder.add_step(:release, 0, _ => {}) fails :release_as_step
    ladder.add_step(:custom("release"), 0, _ => {})
    expect run(ladder, edit watchlist, [march(29)])
      == [`03-29 a due 03-15: custom("release") succeeded`]
    expect watchlist.quarantined(march(29)) == [held("a")]

    watchlist.record_calibration("a", march(29), due: march(15))
    expect ladder.run_due(edit watchlist, march(29)) == [released("a")]
  })
}
