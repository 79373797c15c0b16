// Compares the package with a model that counts days down one at a time, and has no date
// arithmetic.

import recall { Action, Quarantined, ReleaseFailure, Watchlist }
import runs
import time { Date }

import ../dates { march }
import ./lab { Lab, releasing_ladder, restarted, watching }

type Name = scale | oven
type Delay = Int where 0 <= it <= 3
type Deadline = Int where 0 <= it <= 10
type Lead = Int where 1 <= it <= 4
type Shift = Int where -3 <= it <= 3

// The three steps are in the order of their delays.
table Stage    | action: Action {
  notice       | :notify_owner
  manager_copy | :copy_manager
  quarantine   | :quarantine
  release      | :release
}

// What happens on a day, before the ladder is run. `failing` has the stages whose handlers are
// down.
type Day { is_closed: Bool, failing: List<Stage>, event: Event? }

type Event =
  | calibrate(Name, Shift)
  | reschedule(Name, Lead)
  | release_by_hand(Name, Shift)
  | skip_run

type Days = List<Day> where it.size <= 30

// Days are numbered from the 1st of March. `waited` counts the working days since the delay began,
// and `overdue_for` counts those since the due date.
type Modeled {
  due: Int,
  replaced: List<Int> = [],
  settled: List<Int> = [],
  done: List<Stage> = [],
  waited: Int = 0,
  overdue_for: Int = 0,
  calibrated_on: Int? = none,
  history: List<Happening> = [],
}

// The model keeps no quarantine, but works one out from all that has happened since the last
// release.
type Happening = quarantined(day: Int, due: Int) | calibrated | release_failed(day: Int)

fn Modeled.is_settled(self, due: Int) -> Bool {
  @settled.has(due) or (@calibrated_on is some(on) and due <= on)
}

fn Modeled.is_overdue(self, day: Int) -> Bool { day > @due and not @is_settled(@due) }

// Each day that the quarantine step succeeded, with its due date.
fn Modeled.quarantines(self) -> List<(Int, Int)> {
  @history.filter_map(it => if it is :quarantined(day, due) { (day, due) } else { none })
}

fn Modeled.since_last_quarantine(self) -> [Happening] {
  @history[(@history.find_last_where(it => it is :quarantined(..)) else @history.size)..]
}

fn Modeled.is_ready(self, day: Int) -> Bool {
  @since_last_quarantine().has(:calibrated)
    and @quarantines().last() is some((_, due))
    and @is_settled(due)
    and @calibrated_on is some(on)
    and on <= day
    and not @is_overdue(day)
}

fn Modeled.row(self, name: Name, day: Int) -> Quarantined? {
  since = try @quarantines().map(it => it.0).min()
  failed_on =
    @since_last_quarantine().filter_map(it => if it is :release_failed(on) { on } else { none })
  failure = failed_on.min().map(first => ReleaseFailure {
    since: date_of(first),
    reason: "offline on {failed_on[failed_on.size - 1]}",
  })

  Quarantined { id: name.name, since: date_of(since), is_ready: @is_ready(day), failure }
}

shared type FlakyLab { today: Int = 0, failing: List<Stage> = [] }

fn FlakyLab.set_failing(edit self, today: Int, take stages: List<Stage>) {
  @today = today
  @failing = stages
}

FlakyLab is Lab {
  fn notify(self, _id: Str) -> Lab.notify {
    if @failing.has(:notice) { :down } else { :ok }
  }

  fn copy_manager(self, _id: Str) -> Lab.copy_manager {
    if @failing.has(:manager_copy) { :down } else { :ok }
  }

  fn quarantine(self, _id: Str) -> Lab.quarantine {
    if @failing.has(:quarantine) { :down } else { :ok }
  }

  fn release(self, _id: Str) -> Lab.release {
    if @failing.has(:release) { :refused("offline on {@today}") } else { :ok }
  }
}

// Returns the steps that should be tried today, with each one's due date and whether it succeeds.
fn Modeled.run(
  edit self,
  today: Int,
  delays: [Size; 3],
  deadline: Size?,
  is_working: Bool,
  failing: [Stage],
) -> List<(Action, Int, Bool)> {
  var tried = List<(Action, Int, Bool)>()

  // Today counts as a working day that has been reached, though it hasn't passed yet.
  reached = if is_working { 1 } else { 0 }
  is_past_deadline = deadline is some(allowed) and @overdue_for + reached > allowed
  while @is_overdue(today) and @done.size < 3 {
    is_forced = is_past_deadline and @done.has(:notice) and not @done.has(:quarantine)
    stage: Stage = if is_forced or @done.has(:manager_copy) {
      :quarantine
    } else if @done.has(:notice) {
      :manager_copy
    } else {
      :notice
    }

    if not is_forced and @waited + reached <= delays[Int(stage)] { break }
    has_failed = failing.has(stage)
    tried.push((stage.action, @due, not has_failed))
    if has_failed { break }
    if stage == :quarantine { @history.push(:quarantined(today, @due)) }
    @done.push(stage)
    @waited = 0
  }

  if @is_ready(today) and @quarantines().last() is some((_, due)) {
    tried.push((:release, due, not failing.has(:release)))
    if failing.has(:release) { @history.push(:release_failed(today)) } else { @history.clear() }
  }

  tried
}

fn date_of(day: Int) -> Date { march(1).plus_days(day - 1) else panic("it's in 2027") }

fn apply(event: Event, today: Int, edit watchlist: Watchlist, edit model: List<Modeled>) {
  match event {
    :calibrate(name, shift) => {
      edit modeled = model[Int(name)]
      due = modeled.due
      on = today + shift
      if modeled.calibrated_on is some(last) and on <= last {
        expect watchlist.record_calibration(
          name.name,
          date_of(on),
          date_of(due),
        ) fails :already_calibrated(..)
        return
      }

      watchlist.record_calibration(name.name, date_of(on), due: date_of(due))
      modeled.settled += modeled.replaced.filter(earlier => earlier < due) + [due]
      modeled.calibrated_on = on
      modeled.history.push(:calibrated)
    }
    :reschedule(name, lead) => {
      due = today + lead
      date = date_of(due)
      edit modeled = model[Int(name)]
      if modeled.is_settled(due) {
        expect watchlist.watch(name.name, date) fails :already_calibrated(..)
        return
      }

      watchlist.watch(name.name, date)
      if due != modeled.due {
        replaced = modeled.replaced + [modeled.due]
        modeled = Modeled { ..modeled, due, replaced, done: [], waited: 0, overdue_for: 0 }
      }
    }
    :release_by_hand(name, shift) => {
      edit modeled = model[Int(name)]
      on = date_of(today + shift)
      if modeled.quarantines().is_empty() {
        expect watchlist.record_release(name.name, on) fails :not_in_quarantine(..)
      } else if modeled.is_overdue(today + shift) {
        expect watchlist.record_release(name.name, on) fails :overdue(..)
      } else if modeled.quarantines().last() is some((day, _)) and today + shift < day {
        expect watchlist.record_release(name.name, on) fails :before_quarantine(
          name.name,
          date_of(day),
        )
      } else {
        watchlist.record_release(name.name, on)
        modeled.history.clear()
      }
    }
    :skip_run => {}
  }
}

fn compare_with_model(delays: [Size; 3], deadline: Size?, days: [Day]) {
  closures = march(1).through(march(31)).filter(date => days[date.day - 1].is_closed)
  var ladder = releasing_ladder(delays, closures)
  if deadline is some(allowed) { ladder.set_deadline(allowed) }
  var watchlist = watching(["scale", "oven"], march(1))
  var model: List<Modeled> = [Modeled { due: 1 }, Modeled { due: 1 }]
  for at, day in days {
    today = at + 1
    is_working = at % 7 < 5 and not day.is_closed
    is_run = day.event != :skip_run
    if day.event is some(event) { apply(event, today, edit watchlist, edit model) }

    var expected = List<(Text, Action, Date, Bool)>()
    for name in Name.all {
      edit modeled = model[Int(name)]
      if is_run {
        for (action, due, is_ok) in modeled.run(today, delays, deadline, is_working, day.failing) {
          expected.push((name.name, action, date_of(due), is_ok))
        }
      }

      if is_working and today > modeled.due {
        modeled.waited += 1
        modeled.overdue_for += 1
      }
    }

    if not is_run { continue }
    Lab.set_failing(today, day.failing)
    attempts = ladder.run_due(edit watchlist, march(today))
    expect attempts.map(it => (it.job.id, it.job.action, it.job.due, it.outcome == :succeeded))
      == expected
    expect watchlist.quarantined(march(today))
      == Name.all.filter_map(name => model[Int(name)].row(name, today))

    // Whatever state a run leaves can be saved, and reads back the same.
    expect restarted(watchlist).get("scale") == watchlist.get("scale")
  }
}

with Lab = FlakyLab {}

test "the ladder agrees with a model that counts down" (delays: [Delay; 3], days: Days) {
  // Quiet days follow, so that every ladder that isn't stopped has time to climb.
  quiet = List.filled(31 - days.size, Day { is_closed: false, failing: [], event: none })
  runs.keeping(() => compare_with_model([delays[0], delays[1], delays[2]], none, days + quiet))
  expect before Lab.quarantine(id) { Lab.notify(id) returned :ok }
}

type Month = [Day; 30]

// A month that's full of events, and no delays, take instruments in and out of quarantine often.
test "releases agree with a model that reads each instrument's history" (days: Month) {
  quiet = Day { is_closed: false, failing: [], event: none }
  runs.keeping(() => compare_with_model([0, 0, 0], none, [quiet] + days))
  expect before Lab.release(id) { Lab.quarantine(id) returned :ok }
}

test "a ladder with a deadline agrees with the model" (
  delays: [Delay; 3],
  deadline: Deadline,
  days: Days,
) {
  quiet = List.filled(31 - days.size, Day { is_closed: false, failing: [], event: none })
  runs.keeping(() => compare_with_model([delays[0], delays[1], delays[2]], deadline, days + quiet))
  expect before Lab.quarantine(id) { Lab.notify(id) returned :ok }
}
