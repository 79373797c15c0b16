import runs

import ./dates { date, march }

fn due_on(due: Date) -> Instrument {
  var watchlist = Watchlist.new()
  watchlist.watch("scale", due)
  watchlist.get("scale") else panic("the scale was just added")
}

test "a ladder refuses quarantine without a notice before it, and a repeated step" {
  runs.keeping(() => {
    var ladder = Ladder.new(Calendar.new())
    ladder.add_step(:custom("notify_owner"), 0, _ => {})
    expect ladder.add_step(:quarantine, 0, _ => {}) fails :quarantine_before_notice
    ladder.add_step(:notify_owner, 0, _ => {})
    ladder.add_step(:quarantine, 0, _ => {})
    expect ladder.add_step(:notify_owner, 3, _ => {}) fails :repeated_step(:notify_owner)
    expect ladder.steps.size == 3
  })
}

fn day_of_notice(due: Int, delay: Size) -> Int? {
  runs.keeping(() => {
    var ladder = Ladder.new(Calendar.new([march(15)]))
    ladder.add_step(:notify_owner, delay, _ => {})
    ladder.next_step(due_on(march(due)))?.on.day
  })
}

// An instrument isn't overdue on its due date.
test day_of_notice {
  1, 0  => 2
  1, 3  => 5
  5, 0  => 8
  6, 0  => 8
  5, 1  => 9
  12, 0 => 16
}

test "a closure that's declared later moves a step that's waiting" {
  runs.keeping(() => {
    var ladder = Ladder.new(Calendar.new())
    ladder.add_step(:notify_owner, 2, _ => {})
    expect ladder.next_step(due_on(march(1))) == NextStep { action: :notify_owner, on: march(4) }
    ladder.calendar.declare_closure(march(3))
    expect ladder.next_step(due_on(march(1))) == NextStep { action: :notify_owner, on: march(5) }
  })
}

test "an empty ladder has no next step, and nor has an instrument that's never overdue" {
  runs.keeping(() => {
    var ladder = Ladder.new(Calendar.new())
    expect ladder.next_step(due_on(march(1))) is none
    ladder.add_step(:notify_owner, 0, _ => {})
    expect ladder.next_step(due_on(date("9999-12-31"))) is none
  })
}

expect "{LadderError.repeated_step(:quarantine)}" == "the ladder already has the step quarantine"

expect "{LadderError.quarantine_before_notice}"
  == "the owner's notice has to come before quarantine"

expect "{LadderError.release_as_step}"
  == "a release isn't a step, so add its handler with add_release_handler"

expect "{LadderError.repeated_release_handler}" == "the ladder already has a release handler"

expect "{FutureSuccess { id: "oven", on: march(9) }}"
  == "oven has a step that succeeded on 2027-03-09, after the day of this run"
