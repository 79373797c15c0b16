// How a run takes an instrument's steps in order, and retries those that fail.

import recall { Action, Attempt, Calendar, Failure, Job, Ladder, NextStep, StepFailed }
import runs
import tasks

import ../dates { march }
import ./lab {
  Lab, WorkingLab, copy_manager, next_step, notify, quarantine, releasing_ladder, run, run_usual,
  usual_ladder, watching,
}

with Lab = WorkingLab {}

test "each step runs once, on its working day" {
  runs.keeping(() => {
    var watchlist = watching(["scale"], march(2))
    expect run(usual_ladder([0, 3, 2], [march(9)]), edit watchlist, march(1).through(march(31)))
      == [
        "03-03 scale due 03-02: notify_owner succeeded",
        "03-08 scale due 03-02: copy_manager succeeded",
        "03-11 scale due 03-02: quarantine succeeded",
      ]
  })

  expect before Lab.quarantine(id) { Lab.notify(id) returned :ok }
}

test "a failed notice is retried, and the later delays count from its success" {
  for _ in 0..2 { Lab.notify.answer_next(:down) }
  runs.keeping(() => {
    ladder = usual_ladder([0, 0, 2])
    var watchlist = watching(["scale"], march(1))
    expect run(ladder, edit watchlist, march(1).through(march(3))) == [
      "03-02 scale due 03-01: notify_owner failed: no mail",
      "03-03 scale due 03-01: notify_owner failed: no mail",
    ]

    expect watchlist.get("scale")?.done.size == 0
    expect watchlist.get("scale")?.failure
      == Failure { action: :notify_owner, since: march(2), reason: "no mail" }

    expect run(ladder, edit watchlist, march(4).through(march(31))) == [
      "03-04 scale due 03-01: notify_owner succeeded",
      "03-04 scale due 03-01: copy_manager succeeded",
      "03-08 scale due 03-01: quarantine succeeded",
    ]

    expect watchlist.get("scale")?.failure is none
  })

  expect before Lab.quarantine(id) { Lab.notify(id) returned :ok }
}

test "one instrument's failure holds up no other, and can be retried on the same day" {
  Lab.notify.answer_next(:down)
  runs.keeping(() => {
    ladder = usual_ladder([0, 0, 0])
    var watchlist = watching(["scale", "oven"], march(1))
    expect run(ladder, edit watchlist, [march(2)]) == [
      "03-02 scale due 03-01: notify_owner failed: no mail",
      "03-02 oven due 03-01: notify_owner succeeded",
      "03-02 oven due 03-01: copy_manager succeeded",
      "03-02 oven due 03-01: quarantine succeeded",
    ]

    expect run(ladder, edit watchlist, [march(2)]) == [
      "03-02 scale due 03-01: notify_owner succeeded",
      "03-02 scale due 03-01: copy_manager succeeded",
      "03-02 scale due 03-01: quarantine succeeded",
    ]
  })

  expect before Lab.quarantine(id) { Lab.notify(id) returned :ok }
}

test "a run reports each attempt with the job that its handler was given" {
  Lab.copy_manager.answer_next(:down)
  runs.keeping(() => {
    var watchlist = watching(["scale"], march(1))
    notice = Job { action: :notify_owner, id: "scale", due: march(1) }
    expect usual_ladder([0, 0, 0]).run_due(edit watchlist, march(4)) == [
      Attempt { job: notice, outcome: :succeeded },
      Attempt { job: Job { ..notice, action: :copy_manager }, outcome: :failed("no manager") },
    ]
  })
}

test "one run climbs a long ladder for every instrument, and the next retries every failure" {
  ids = List.filled_by(1500, number => "gauge-{number}")
  reminders = List.filled_by(12, number => Action.custom("reminder {number}"))
  runs.keeping(() => {
    var ladder = Ladder.new(Calendar.new())
    for action in reminders {
      ladder.add_step(action, 0, _ => {})
    }

    ladder.add_step(:notify_owner, 0, notify)
    ladder.add_step(:quarantine, 0, quarantine)

    var watchlist = watching(ids.map(id => id[..]), march(1))
    for _ in ids { Lab.notify.answer_next(:down) }
    first = ladder.run_due(edit watchlist, march(2))
    expect first.map(it => (it.job.id, it.job.action))
      == ids.flat_map(id => (reminders + [Action.notify_owner]).map(action => (id, action)))

    second = ladder.run_due(edit watchlist, march(3))
    expect second.map(it => (it.job.id, it.job.action))
      == ids.flat_map(id => [Action.notify_owner, :quarantine].map(action => (id, action)))

    expect ladder.run_due(edit watchlist, march(4)).is_empty()
  })
}

test "changing the ladder can't make another step count as the notice" {
  runs.keeping(() => {
    var first = Ladder.new(Calendar.new())
    first.add_step(:custom("reminder"), 0, _ => {})
    var second = Ladder.new(Calendar.new())
    second.add_step(:notify_owner, 0, notify)
    second.add_step(:quarantine, 0, quarantine)
    var watchlist = watching(["scale"], march(1))
    expect run(first, edit watchlist, [march(2)])
      == ["03-02 scale due 03-01: custom(\"reminder\") succeeded"]
    expect run(second, edit watchlist, [march(3)]) == [
      "03-03 scale due 03-01: notify_owner succeeded",
      "03-03 scale due 03-01: quarantine succeeded",
    ]
  })

  expect before Lab.quarantine(id) { Lab.notify(id) returned :ok }
}

test "a step that's added before one that's done is next, and counts from the latest success" {
  var watchlist = watching(["a"], march(15))
  expect run_usual(edit watchlist, [march(16), march(19)])
    == ["03-16 a due 03-15: notify_owner succeeded", "03-19 a due 03-15: copy_manager succeeded"]

  runs.keeping(() => {
    var ladder = Ladder.new(Calendar.new())
    ladder.add_step(:notify_owner, 0, notify)
    ladder.add_step(:custom("reminder"), 2, _ => {})
    ladder.add_step(:copy_manager, 3, copy_manager)
    ladder.add_step(:quarantine, 5, quarantine)
    expect next_step(ladder, watchlist) == NextStep { action: :custom("reminder"), on: march(23) }
    expect run(ladder, edit watchlist, [march(22), march(23)])
      == [`03-23 a due 03-15: custom("reminder") succeeded`]
    expect next_step(ladder, watchlist) == NextStep { action: :quarantine, on: march(30) }
  })
}

test "a failing step that's dropped from the ladder stays as the failure until the next attempt" {
  Lab.copy_manager.answer_next(:down)
  var watchlist = watching(["a"], march(15))
  _ = run_usual(edit watchlist, [march(16), march(19)])
  runs.keeping(() => {
    var ladder = Ladder.new(Calendar.new())
    ladder.add_step(:notify_owner, 0, notify)
    ladder.add_step(:quarantine, 5, quarantine)
    expect run(ladder, edit watchlist, [march(22)]) == []
    expect watchlist.get("a")?.failure
      == Failure { action: :copy_manager, since: march(19), reason: "no manager" }

    expect run(ladder, edit watchlist, [march(23)]) == ["03-23 a due 03-15: quarantine succeeded"]
    expect watchlist.get("a")?.failure is none
  })
}

test "an id that isn't watched has nothing to run, and that's no error" {
  var watchlist = watching(["a"], march(15))
  runs.keeping(() => {
    expect releasing_ladder().run_next(edit watchlist, "z", march(18)) is none
  })
}

test "a handler is given its job, and may wait" {
  runs.keeping(() => {
    var ladder = Ladder.new(Calendar.new())
    ladder.add_step(:notify_owner, 0, job => {
      _ = tasks.sleep(1m)
      fail StepFailed { reason: "{job.action} {job.id} {job.due}" }
    })

    var watchlist = watching(["scale"], march(1))
    expect ladder.run_next(edit watchlist, "scale", march(2)) == Attempt {
      job: Job { action: :notify_owner, id: "scale", due: march(1) },
      outcome: :failed("notify_owner scale 2027-03-01"),
    }
  })
}
