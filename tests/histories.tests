// Makes calls in any order and with any dates, as stale rows and wrong clocks would, and judges the
// package by a plain list of what has happened. The few dates make them return and tie often.

import recall {
  Action, Attempt, Calendar, FutureSuccess, Ladder, StepFailed, WatchError, Watchlist,
}
import runs
import time { Date }

import ../dates { march }
import ./lab { restarted }

type Name = scale | oven
type Due = Int where 1 <= it <= 4
type Day = Int where 1 <= it <= 10

table Stage  | action: Action {
  notice     | :notify_owner
  quarantine | :quarantine
  release    | :release
}

type Call =
  | watch(Name, Due)
  | calibrate(Name, on: Due)
  | release_by_hand(Name, Day)
  | remove(Name)
  | restart

// Each turn is a call and then a run, in which the handlers of the `failing` stage are down.
type Turn { call: Call, today: Day, failing: Stage? }
type Turns = [Turn; 40]

type Event { id: Text, what: Happening }
type Happening = ladder_began | released_by_hand | removed | tried(Attempt, on: Date)

// A call that's refused isn't part of the history.
fn make(call: Call, edit watchlist: Watchlist, edit history: List<Event>) {
  match call {
    :watch(name, due) => {
      is_new = watchlist.get(name.name)?.due != march(due)
      watchlist.watch(name.name, march(due)) catch :already_calibrated(..) { return }
      if is_new { history.push(Event { id: name.name, what: :ladder_began }) }
    }
    :calibrate(name, on) => {
      due = watchlist.get(name.name)?.due else return
      watchlist.record_calibration(name.name, march(on), due) catch :already_calibrated(..) {}
    }
    :release_by_hand(name, on) => {
      watchlist.record_release(name.name, march(on)) catch _ { return }
      history.push(Event { id: name.name, what: :released_by_hand })
    }
    :remove(name) => {
      watchlist.remove(name.name) catch :unknown_instrument(_) { return }
      history.push(Event { id: name.name, what: :removed })
    }
    :restart => watchlist = restarted(watchlist)
  }
}

fn run(turn: Turn, edit watchlist: Watchlist) -> List<Attempt> {
  failing = turn.failing.map(stage => stage.action)
  runs.keeping(() => {
    var ladder = Ladder.new(Calendar.new())
    for action in [Action.notify_owner, :quarantine] {
      ladder.add_step(action, 0, job => if job.action == failing { fail StepFailed { reason: "" } })
    }

    ladder.add_release_handler(job => if job.action == failing { fail StepFailed { reason: "" } })
    ladder.run_due(edit watchlist, march(turn.today)) catch FutureSuccess(_) { [] }
  })
}

// Takes each turn, and then calls `check` with all that has happened so far.
fn play<E>(turns: [Turn], check: fn(Watchlist, [Event]) fails E) {
  var watchlist = Watchlist.new(), history = List<Event>()
  for turn in turns {
    make(turn.call, edit watchlist, edit history)
    for attempt in run(turn, edit watchlist) {
      history.push(Event { id: attempt.job.id, what: :tried(attempt, march(turn.today)) })
    }

    check(watchlist, history)
  }
}

fn Event.is_success_of(self, action: Action) -> Bool {
  @what is :tried(attempt, _) and attempt.job.action == action and attempt.outcome is :succeeded
}

// The position of the event that led to the attempt at `at`. For a release that's its quarantine,
// and for a step it's the beginning of its ladder.
fn cause(history: [Event], at: Int, attempt: Attempt) -> Int? {
  history[..at].find_last_where(event => {
    event.id == attempt.job.id
      and if attempt.job.action == :release {
        event.is_success_of(:quarantine)
      } else {
        event.what is :ladder_began
      }
  })
}

test "two jobs are equal exactly when they have the same action and the same cause" (turns: Turns) {
  play(
    turns,
    (_, history) => for at, event in history {
      :tried(attempt, _) = event.what else continue
      for earlier_at, earlier_event in history[..at] {
        :tried(earlier, _) = earlier_event.what else continue
        is_retry = attempt.job.action == earlier.job.action
          and cause(history, at, attempt) == cause(history, earlier_at, earlier)
        expect (attempt.job == earlier.job) == is_retry
      }
    },
  )
}

// The days on which the quarantine step has succeeded since the instrument was last set free.
fn quarantine_days(history: [Event], id: Str) -> List<Date> {
  var days = List<Date>()
  for event in history.filter(event => event.id == id) {
    if event.what is :released_by_hand | :removed or event.is_success_of(:release) { days.clear() }
    if event.what is :tried(_, on) and event.is_success_of(:quarantine) { days.push(on) }
  }

  days
}

// Tries a release on a copy of the watchlist.
fn refusal(take watchlist: Watchlist, id: Str, on: Date) -> WatchError? {
  watchlist.record_release(id, on) catch problem { return problem }
  none
}

test "a release by hand is too early exactly when it's before the last quarantine" (turns: Turns) {
  play(
    turns,
    (watchlist, history) => for id in watchlist.ids() {
      last = quarantine_days(history, id).last() else continue
      instrument = watchlist.get(id) else panic("it's one of the ids")
      for on in march(1).through(march(10)) {
        expect refusal(watchlist, id, on)
          == if instrument.due < on and not instrument.is_calibrated() {
            WatchError.overdue(id, instrument.due)
          } else if on < last {
            WatchError.before_quarantine(id, last)
          } else {
            none
          }
      }
    },
  )
}

// The days of the attempts at this action that have failed since `has_ended` last held of an event.
fn failure_days(
  history: [Event],
  id: Str,
  action: Action,
  has_ended: fn(Event) -> Bool,
) -> List<Date> {
  var days = List<Date>()
  for event in history.filter(event => event.id == id) {
    if event.what is :tried(attempt, on)
        and attempt.job.action == action
        and attempt.outcome is :failed(_) {
      days.push(on)
    } else if has_ended(event) {
      days.clear()
    }
  }

  days
}

test "a quarantine or a failure is dated from the earliest day that it has had" (turns: Turns) {
  play(
    turns,
    (watchlist, history) => for id in watchlist.ids() {
      instrument = watchlist.get(id) else panic("it's one of the ids")
      expect instrument.quarantine?.since == quarantine_days(history, id).min()
      if instrument.quarantine is some(quarantine) {
        expect quarantine.failure?.since
          == failure_days(history, id, :release, event => event.is_success_of(:quarantine)).min()
      }

      if instrument.failure is some(failure) {
        expect failure.since
          == failure_days(history, id, failure.action, event => event.what is :ladder_began).min()
      }
    },
  )
}
