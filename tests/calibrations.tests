// How calibrations and due dates stop a ladder and start it again.

import recall { NextStep }
import runs

import ../dates { date, march }
import ./lab { Lab, WorkingLab, next_step, run, usual_ladder, watching }

with Lab = WorkingLab {}

test "a calibration stops the ladder at any step, even one that's waiting for a retry" {
  steps_done = each(0..3)
  is_retrying = each(false, true)
  runs.keeping(() => {
    ladder = usual_ladder([0, 0, 0])
    var watchlist = watching(["scale"], march(1))
    for _ in 0..steps_done { _ = ladder.run_next(edit watchlist, "scale", march(2)) }
    if is_retrying {
      match steps_done {
        0 => Lab.notify.answer_next(:down)
        1 => Lab.copy_manager.answer_next(:down)
        else => Lab.quarantine.answer_next(:down)
      }

      expect ladder.run_next(edit watchlist, "scale", march(2))?.outcome is some(:failed(_))
    }

    watchlist.record_calibration("scale", march(2), due: march(1))
    expect run(ladder, edit watchlist, march(2).through(march(31))).is_empty()
    expect ladder.run_due(edit watchlist, date("9999-12-31")).is_empty()
    expect watchlist.get("scale")?.failure is none
  })

  expect Lab.quarantine never returned :ok
}

test "the same due date keeps its progress, and a new one needs a new notice" {
  runs.keeping(() => {
    ladder = usual_ladder([0, 1, 1])
    var watchlist = watching(["scale"], march(1))
    expect run(ladder, edit watchlist, [march(2)])
      == ["03-02 scale due 03-01: notify_owner succeeded"]
    watchlist.watch("scale", march(1))
    expect run(ladder, edit watchlist, [march(3)])
      == ["03-03 scale due 03-01: copy_manager succeeded"]
    if each(false, true) {
      watchlist.record_calibration("scale", march(3), due: march(1))
    }

    watchlist.watch("scale", march(15))
    expect run(ladder, edit watchlist, march(4).through(march(31))) == [
      "03-16 scale due 03-15: notify_owner succeeded",
      "03-17 scale due 03-15: copy_manager succeeded",
      "03-18 scale due 03-15: quarantine succeeded",
    ]
  })
}

test "a due date that's changed and changed back needs a new notice too" {
  runs.keeping(() => {
    ladder = usual_ladder([0, 1, 1])
    var watchlist = watching(["scale"], march(1))
    expect run(ladder, edit watchlist, march(2).through(march(3))) == [
      "03-02 scale due 03-01: notify_owner succeeded",
      "03-03 scale due 03-01: copy_manager succeeded",
    ]
    watchlist.watch("scale", march(30))
    watchlist.watch("scale", march(1))
    expect run(ladder, edit watchlist, [march(4)])
      == ["03-04 scale due 03-01: notify_owner succeeded"]
  })
}

// This is the order that README.md gives.
test "an instrument can be entered with a past calibration" {
  runs.keeping(() => {
    last_year = date("2026-03-01")
    var watchlist = watching(["oven"], last_year)
    watchlist.record_calibration("oven", last_year, due: last_year)
    watchlist.watch("oven", march(1))
    expect run(usual_ladder([0, 1, 1]), edit watchlist, [march(2)])
      == ["03-02 oven due 03-01: notify_owner succeeded"]
  })
}

test "last year's calibration doesn't stop this year's notice" {
  runs.keeping(() => {
    last_year = date("2026-03-15")
    var watchlist = watching(["bal"], march(15))
    expect watchlist.record_calibration("bal", last_year, due: last_year) fails :wrong_due_date(
      "bal",
      march(15),
    )
    expect watchlist.get("bal")?.last_calibration is none
    expect run(usual_ladder([0, 3, 5]), edit watchlist, [march(16)])
      == ["03-16 bal due 03-15: notify_owner succeeded"]
  })
}

test "giving the next due date before the calibration doesn't stop next year's notice" {
  runs.keeping(() => {
    ladder = usual_ladder([0, 3, 5])
    next_year = date("2028-03-10")
    notice = NextStep { action: :notify_owner, on: date("2028-03-13") }
    var watchlist = watching(["bal"], march(15))
    watchlist.watch("bal", next_year)
    expect watchlist.record_calibration("bal", march(10), due: march(15)) fails :wrong_due_date(
      "bal",
      next_year,
    )
    expect next_step(ladder, watchlist, "bal") == notice

    watchlist.watch("bal", march(15))
    watchlist.record_calibration("bal", march(10), due: march(15))
    watchlist.watch("bal", next_year)
    expect next_step(ladder, watchlist, "bal") == notice
    expect watchlist.record_calibration("bal", march(10), due: march(15)) fails :already_calibrated(
      "bal",
      march(10),
    )
    expect ladder.run_due(edit watchlist, notice.on).size == 1
  })
}

test "a stale row with a due date that was extended doesn't chase a calibrated instrument" {
  runs.keeping(() => {
    extended = date("2027-04-30")
    var watchlist = watching(["pip"], march(15))
    watchlist.watch("pip", extended)
    watchlist.record_calibration("pip", march(10), due: extended)
    expect watchlist.watch("pip", march(15)) fails :already_calibrated("pip", march(10))
    expect run(usual_ladder([0, 3, 5]), edit watchlist, march(11).through(march(31))) == []
  })
}
