// What runs do after one whose clock was ahead. demo/recovery.tests has the way to undo that run.

import json
import recall { Action, Failure, FutureSuccess, Quarantined, ReleaseFailure }
import runs

import ../dates { date, march }
import ./lab {
  Lab, WorkingLab, in_quarantine, ready, run, run_usual, usual_ladder, watching, with_deadline,
  wrong_day,
}

with Lab = WorkingLab {}

test "an owner keeps the whole delay, however overdue the instrument or wrong the clock" {
  runs.keeping(() => {
    ladder = usual_ladder([1, 2, 2])
    var watchlist = watching(["scale"], date("2020-01-01"))
    expect run(ladder, edit watchlist, [march(13)])
      == ["03-13 scale due 2020-01-01: notify_owner succeeded"]
    expect ladder.run_due(edit watchlist, march(each(1..=12))) fails FutureSuccess {
      id: "scale",
      on: march(13),
    }

    expect run(ladder, edit watchlist, march(13).through(march(17)))
      == ["03-17 scale due 2020-01-01: copy_manager succeeded"]
  })
}

test "runs are refused after one with a wrong clock, until its instruments are dealt with" {
  runs.keeping(() => {
    ladder = usual_ladder([0, 3, 5])
    september = date("2027-09-15")
    var watchlist = watching(["a"], march(15))
    watchlist.watch("b", september)
    expect ladder.run_due(edit watchlist, wrong_day).size == 2
    watchlist.watch("c", march(15))

    a_stalled = FutureSuccess { id: "a", on: wrong_day }
    b_stalled = FutureSuccess { id: "b", on: wrong_day }
    expect ladder.run_due(edit watchlist, march(17)) fails a_stalled
    expect ladder.run_next(edit watchlist, "b", march(17)) fails b_stalled
    expect Lab.notify.calls.map(call => call.args.id) == ["a", "b"]
    expect ladder.run_next(edit watchlist, "c", march(17))?.job.action == Action.notify_owner

    watchlist.record_calibration("a", march(17), due: march(15))
    expect ladder.run_due(edit watchlist, march(17)) fails b_stalled
    watchlist.remove("b")
    watchlist.watch("b", september)
    expect ladder.run_due(edit watchlist, march(17)).is_empty()
    expect ladder.run_due(edit watchlist, march(16)) fails FutureSuccess { id: "c", on: march(17) }
    expect run(ladder, edit watchlist, [march(22)]) == ["03-22 c due 03-15: copy_manager succeeded"]
  })
}

test "a refused run does nothing for an instrument that comes before the one that it names" {
  runs.keeping(() => {
    ladder = usual_ladder([0, 1, 1])
    var watchlist = watching(["scrapped", "scale", "oven", "gauge"], march(1))
    for id in ["gauge", "oven"] {
      for day in [10, 20, 30] { _ = ladder.run_next(edit watchlist, id, march(day)) }
    }

    // Its place in the map goes to the gauge, which is still last in the watchlist's order.
    watchlist.remove("scrapped")
    saved = json.encode(watchlist)
    expect ladder.run_due(edit watchlist, march(15)) fails FutureSuccess {
      id: "oven",
      on: march(30),
    }

    expect json.encode(watchlist) == saved
  })

  expect Lab.notify(id: "scale") never called
}

test "a run whose clock has gone back is refused, even if it's past the deadline" {
  runs.keeping(() => {
    ladder = with_deadline(0)
    var watchlist = watching(["a"], march(15))
    _ = ladder.run_next(edit watchlist, "a", march(22))
    stalled = FutureSuccess { id: "a", on: march(22) }
    expect ladder.run_due(edit watchlist, march(19)) fails stalled
    expect ladder.run_next(edit watchlist, "a", march(19)) fails stalled
  })

  expect Lab.quarantine never called
}

test "a step that fails again on an earlier day has been failing since that day" {
  for _ in 0..3 { Lab.notify.answer_next(:down) }
  runs.keeping(() => {
    var watchlist = watching(["b"], march(15))
    _ = run(usual_ladder([0, 3, 5]), edit watchlist, [wrong_day, march(16), march(17)])
    expect watchlist.get("b")?.failure
      == Failure { action: :notify_owner, since: march(16), reason: "no mail" }
  })
}

test "a release that fails again on an earlier day has been failing since that day" {
  var watchlist = in_quarantine(["a"])
  watchlist.record_calibration("a", march(29), due: march(15))
  for reason in ["offline", "busy", "locked"] { Lab.release.answer_next(:refused(reason)) }
  _ = run_usual(edit watchlist, [wrong_day, march(29), march(30)])
  failure = ReleaseFailure { since: march(29), reason: "locked" }
  expect watchlist.quarantined(march(30)) == [Quarantined { ..ready("a"), failure }]
}

test "a real quarantine replaces a wrong clock's as the first day on the list" {
  runs.keeping(() => {
    ladder = with_deadline(10)
    due = date("2027-09-15")
    real_day = date("2027-09-30")
    var watchlist = watching(["a"], due)
    expect run(ladder, edit watchlist, [wrong_day]) == [
      "2072-03-16 a due 09-15: notify_owner succeeded",
      "2072-03-16 a due 09-15: quarantine succeeded",
    ]

    // This starts the ladder again, and leaves the quarantine on the list.
    for next in [date("2027-12-15"), due] { watchlist.watch("a", next) }
    expect run(ladder, edit watchlist, [date("2027-09-16")])
      == ["09-16 a due 09-15: notify_owner succeeded"]
    expect run(ladder, edit watchlist, [real_day]) == ["09-30 a due 09-15: quarantine succeeded"]
    expect watchlist.quarantined(real_day).map(row => row.since) == [real_day]
  })
}

test "a wrong clock's quarantine can't be released by hand before the day that it gave" {
  locked_on = date("2072-05-16")
  var watchlist = watching(["a"], march(15))
  _ = run_usual(edit watchlist, [wrong_day, date("2072-04-16"), locked_on])
  expect watchlist.quarantined(march(17)).map(row => row.since) == [locked_on]

  watchlist.watch("a", date("2073-03-15"))
  expect watchlist.record_release("a", march(17)) fails :before_quarantine("a", locked_on)
  watchlist.record_release("a", locked_on)
  expect watchlist.quarantined(march(17)) == []
}
