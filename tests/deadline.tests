// How a deadline brings quarantine forward.

import recall { Action, Calendar, Failure, Ladder, NextStep, Quarantined, Watchlist }
import runs

import ../dates { april, date, march, may }
import ./lab {
  Lab, WorkingLab, copy_manager, next_step, notify, quarantine, restarted, run, watching,
  with_deadline,
}

with Lab = WorkingLab {}

// These instruments were due on the 15th of March, and got their notices on the 16th.
fn notified(ladder: Ladder, ids: [Str] = ["a"]) -> Watchlist {
  var watchlist = watching(ids, march(15))
  expect run(ladder, edit watchlist, [march(16)])
    == ids.map(id => "03-16 {id} due 03-15: notify_owner succeeded")
  watchlist
}

test "quarantine overtakes a failing step on the deadline's day, and that step isn't lost" {
  for _ in 0..2 { Lab.copy_manager.answer_next(:down) }
  runs.keeping(() => {
    ladder = with_deadline(10)
    var watchlist = notified(ladder)
    expect run(ladder, edit watchlist, [march(19), march(29)]) == [
      "03-19 a due 03-15: copy_manager failed: no manager",
      "03-29 a due 03-15: copy_manager failed: no manager",
    ]

    expect run(ladder, edit watchlist, [march(30)]) == ["03-30 a due 03-15: quarantine succeeded"]
    expect watchlist.quarantined(march(30))
      == [Quarantined { id: "a", since: march(30), is_ready: false }]

    watchlist = restarted(watchlist)
    expect watchlist.get("a")?.has_done(:copy_manager) == false
    expect watchlist.get("a")?.failure is none
    expect next_step(ladder, watchlist) == NextStep { action: :copy_manager, on: april(2) }
    expect run(ladder, edit watchlist, [april(1)]) == []
    expect run(ladder, edit watchlist, [april(2)]) == ["04-02 a due 03-15: copy_manager succeeded"]
    expect next_step(ladder, watchlist) is none
  })
}

test "a deadline that's set again is replaced, and a ladder that's on time doesn't notice it" {
  runs.keeping(() => {
    var ladder = with_deadline(2)
    ladder.set_deadline(10)
    var watchlist = notified(ladder)
    expect run(ladder, edit watchlist, [march(18)]) == []
    expect run(ladder, edit watchlist, [march(19)]) == ["03-19 a due 03-15: copy_manager succeeded"]
    expect next_step(ladder, watchlist) == NextStep { action: :quarantine, on: march(26) }
    expect run(ladder, edit watchlist, [march(26)]) == ["03-26 a due 03-15: quarantine succeeded"]
    expect run(ladder, edit watchlist, [march(30)]) == []
  })
}

test "a deadline cuts the quarantine's own delay short, and a closure moves it" {
  runs.keeping(() => {
    var ladder = with_deadline(6)
    var watchlist = notified(ladder)
    expect run(ladder, edit watchlist, [march(19)]) == ["03-19 a due 03-15: copy_manager succeeded"]
    expect next_step(ladder, watchlist) == NextStep { action: :quarantine, on: march(24) }
    ladder.calendar.declare_closure(march(22))
    expect next_step(ladder, watchlist) == NextStep { action: :quarantine, on: march(25) }
    expect run(ladder, edit watchlist, [march(24)]) == []
    expect run(ladder, edit watchlist, [march(25)]) == ["03-25 a due 03-15: quarantine succeeded"]
  })
}

test "quarantine wins a tie, holds up the other step while it fails, and is retried alone" {
  Lab.quarantine.answer_next(:down)
  runs.keeping(() => {
    ladder = with_deadline(3)
    var watchlist = notified(ladder)
    expect next_step(ladder, watchlist) == NextStep { action: :quarantine, on: march(19) }
    expect run(ladder, edit watchlist, [march(19)])
      == ["03-19 a due 03-15: quarantine failed: no register"]
    expect watchlist.get("a")?.failure
      == Failure { action: :quarantine, since: march(19), reason: "no register" }
    expect ladder.run_next(edit watchlist, "a", march(20))?.job.action == Action.quarantine
    expect watchlist.quarantined(march(20)).map(row => row.since) == [march(20)]
    expect next_step(ladder, watchlist) == NextStep { action: :copy_manager, on: march(25) }
  })

  expect Lab.copy_manager never called
}

test "a quarantine's failure replaces the overtaken step's, whose first day then starts again" {
  for _ in 0..2 { Lab.copy_manager.answer_next(:down) }
  Lab.quarantine.answer_next(:down)
  runs.keeping(() => {
    ladder = with_deadline(10)
    var watchlist = notified(ladder)
    _ = run(ladder, edit watchlist, [march(19), march(30)])
    expect watchlist.get("a")?.failure
      == Failure { action: :quarantine, since: march(30), reason: "no register" }

    expect run(ladder, edit watchlist, [march(31)]) == ["03-31 a due 03-15: quarantine succeeded"]
    expect watchlist.get("a")?.failure is none

    _ = run(ladder, edit watchlist, [april(5)])
    expect watchlist.get("a")?.failure
      == Failure { action: :copy_manager, since: april(5), reason: "no manager" }
  })
}

test "a calibration or a new due date escapes the deadline, and a calibration stops what it overtook" {
  runs.keeping(() => {
    ladder = with_deadline(10)
    var watchlist = notified(ladder, ["a", "b", "c"])
    watchlist.record_calibration("b", march(29), due: march(15))
    watchlist.watch("c", april(30))
    expect next_step(ladder, watchlist) == NextStep { action: :copy_manager, on: march(19) }
    expect run(ladder, edit watchlist, [march(30)]) == ["03-30 a due 03-15: quarantine succeeded"]

    watchlist.record_calibration("a", march(31), due: march(15))
    expect next_step(ladder, watchlist) is none
    expect run(ladder, edit watchlist, [march(31)]) == ["03-31 a due 03-15: release succeeded"]
    expect run(ladder, edit watchlist, [april(2)]) == []
  })
}

test "a deadline does nothing until the ladder has a quarantine step" {
  runs.keeping(() => {
    var ladder = Ladder.new(Calendar.new())
    ladder.set_deadline(1)
    ladder.add_step(:notify_owner, 0, notify)
    ladder.add_step(:copy_manager, 3, copy_manager)
    var watchlist = notified(ladder)
    expect run(ladder, edit watchlist, [march(17)]) == []
    expect next_step(ladder, watchlist) == NextStep { action: :copy_manager, on: march(19) }

    ladder.add_step(:quarantine, 5, quarantine)
    expect run(ladder, edit watchlist, [march(17)]) == ["03-17 a due 03-15: quarantine succeeded"]
  })
}

test "a lab's own step that's named quarantine isn't hurried, and puts nothing on the list" {
  runs.keeping(() => {
    var ladder = Ladder.new(Calendar.new())
    ladder.add_step(:notify_owner, 0, notify)
    ladder.add_step(:custom("quarantine"), 2, _ => {})
    ladder.set_deadline(0)
    var watchlist = notified(ladder)
    expect next_step(ladder, watchlist) == NextStep { action: :custom("quarantine"), on: march(18) }
    expect run(ladder, edit watchlist, [march(18)])
      == [`03-18 a due 03-15: custom("quarantine") succeeded`]
    expect watchlist.quarantined(march(18)) == []
    expect watchlist.record_release("a", march(18)) fails :not_in_quarantine("a")
  })
}

test "a deadline waits for a failing notice, and quarantines in the run where that succeeds" {
  for _ in 0..2 { Lab.notify.answer_next(:down) }
  runs.keeping(() => {
    ladder = with_deadline(10)
    var watchlist = watching(["a"], march(15))
    expect run(ladder, edit watchlist, [march(16), march(30)]) == [
      "03-16 a due 03-15: notify_owner failed: no mail",
      "03-30 a due 03-15: notify_owner failed: no mail",
    ]

    expect run(ladder, edit watchlist, [march(31)])
      == ["03-31 a due 03-15: notify_owner succeeded", "03-31 a due 03-15: quarantine succeeded"]
  })

  expect before Lab.quarantine(id) { Lab.notify(id) returned :ok }
}

test "a deadline doesn't hurry the notice, or a step before it" {
  runs.keeping(() => {
    var ladder = Ladder.new(Calendar.new())
    ladder.add_step(:copy_manager, 1, copy_manager)
    ladder.add_step(:notify_owner, 2, notify)
    ladder.add_step(:quarantine, 5, quarantine)
    ladder.set_deadline(0)
    var watchlist = watching(["a"], march(15))
    expect next_step(ladder, watchlist) == NextStep { action: :copy_manager, on: march(17) }
    expect run(ladder, edit watchlist, [march(16)]) == []
    expect run(ladder, edit watchlist, [march(17)]) == ["03-17 a due 03-15: copy_manager succeeded"]
    expect next_step(ladder, watchlist) == NextStep { action: :notify_owner, on: march(19) }
    expect run(ladder, edit watchlist, [march(18)]) == []
    expect run(ladder, edit watchlist, [march(19)])
      == ["03-19 a due 03-15: notify_owner succeeded", "03-19 a due 03-15: quarantine succeeded"]
  })
}

test "one run goes on to the overtaken steps that have no delay, and then to the later ones" {
  runs.keeping(() => {
    var ladder = with_deadline(0, [0, 0, 5])
    ladder.add_step(:custom("audit"), 0, _ => {})
    var watchlist = watching(["a"], march(15))
    expect run(ladder, edit watchlist, [march(15)]) == []
    expect ladder.run_due(edit watchlist, march(16)).map(it => it.job.action)
      == [:notify_owner, :quarantine, :copy_manager, :custom("audit")]
  })
}

test "each due date has its own deadline, even for an instrument that's still in quarantine" {
  runs.keeping(() => {
    ladder = with_deadline(2)
    var watchlist = notified(ladder)
    expect run(ladder, edit watchlist, [march(18)]) == ["03-18 a due 03-15: quarantine succeeded"]
    watchlist.watch("a", april(30))
    expect run(ladder, edit watchlist, [may(3)]) == ["05-03 a due 04-30: notify_owner succeeded"]
    expect run(ladder, edit watchlist, [may(4)]) == []
    expect run(ladder, edit watchlist, [may(5)]) == ["05-05 a due 04-30: quarantine succeeded"]
  })
}

test "a notice that succeeds late leaves quarantine as the next step, on the deadline's day" {
  runs.keeping(() => {
    ladder = with_deadline(0)
    var watchlist = watching(["a"], march(15))
    expect next_step(ladder, watchlist) == NextStep { action: :notify_owner, on: march(16) }
    expect ladder.run_next(edit watchlist, "a", march(22))?.job.action == Action.notify_owner
    expect next_step(ladder, watchlist) == NextStep { action: :quarantine, on: march(16) }
  })
}

test "of the deadline and a step's day, one that's after the year 9999 gives way to the other" {
  runs.keeping(() => {
    var ladder = with_deadline(10, [0, 100, 5])
    var watchlist = watching(["a"], date("9999-12-01"))
    expect run(ladder, edit watchlist, [date("9999-12-02")])
      == ["9999-12-02 a due 9999-12-01: notify_owner succeeded"]
    expect next_step(ladder, watchlist) == NextStep { action: :quarantine, on: date("9999-12-16") }

    ladder = with_deadline(100)
    expect next_step(ladder, watchlist)
      == NextStep { action: :copy_manager, on: date("9999-12-07") }
    expect run(ladder, edit watchlist, [date("9999-12-31")])
      == ["9999-12-31 a due 9999-12-01: copy_manager succeeded"]
  })
}
