// Compares the package with a model that counts days down one at a time, and has no date
// arithmetic.

import json
import recall { Action, Watchlist }
import runs
import time { Date }

import ../dates { march }
import ./lab { Lab, usual_ladder, watching }

type Name = scale | oven
type Stage = Int where 0 <= it <= 2
type Delay = Int where 0 <= it <= 3
type Lead = Int where 1 <= it <= 4

// What happens on a day, before the ladder is run. `failing` has the stages whose handlers are
// down.
type Day { is_closed: Bool, failing: List<Stage>, event: Event? }
type Event = calibrate(Name) | reschedule(Name, Lead) | skip_run
type Days = List<Day> where it.size <= 30

const actions: List<Action> = [:notify_owner, :copy_manager, :quarantine]

// Days are numbered from the 1st of March. `waited` counts the working days since the delay began.
type Modeled {
  due: Int,
  replaced: List<Int> = [],
  settled: List<Int> = [],
  stage: Int = 0,
  waited: Int = 0,
}

shared type FlakyLab { failing: List<Stage> = [] }

fn FlakyLab.set_failing(edit self, take stages: List<Stage>) { @failing = stages }

FlakyLab is Lab {
  fn notify(self, _id: Str) -> Lab.notify {
    if @failing.has(0) { :down } else { :ok }
  }

  fn copy_manager(self, _id: Str) -> Lab.copy_manager {
    if @failing.has(1) { :down } else { :ok }
  }

  fn quarantine(self, _id: Str) -> Lab.quarantine {
    if @failing.has(2) { :down } else { :ok }
  }

  fn release(self, _id: Str) -> Lab.release { :ok }
}

// Returns the steps that should be tried today, and whether each succeeds.
fn Modeled.run(
  edit self,
  delays: [Size; 3],
  is_working: Bool,
  failing: [Stage],
) -> List<(Action, Bool)> {
  var tried = List<(Action, Bool)>()
  while not @settled.has(@due) and @stage < 3 {
    // Today counts as a working day that has been reached, though it hasn't passed yet.
    if @waited + (if is_working { 1 } else { 0 }) <= delays[@stage] { break }
    has_failed = failing.has(@stage)
    tried.push((actions[@stage], not has_failed))
    if has_failed { break }
    @stage += 1
    @waited = 0
  }

  tried
}

fn date_of(day: Int) -> Date { march(1).plus_days(day - 1) else panic("it's in 2027") }

fn apply(event: Event, today: Int, edit watchlist: Watchlist, edit model: List<Modeled>) {
  match event {
    :calibrate(name) => {
      edit modeled = model[Int(name)]
      due = modeled.due
      watchlist.record_calibration(name.name, march(today), due: date_of(due))
      modeled.settled += modeled.replaced.filter(earlier => earlier < due) + [due]
    }
    :reschedule(name, lead) => {
      due = today + lead
      date = date_of(due)
      edit modeled = model[Int(name)]
      if modeled.settled.has(due) {
        expect watchlist.watch(name.name, date) fails :already_calibrated(..)
        return
      }

      watchlist.watch(name.name, date)
      if due != modeled.due {
        modeled = Modeled {
          due,
          replaced: modeled.replaced + [modeled.due],
          settled: modeled.settled,
        }
      }
    }
    :skip_run => {}
  }
}

fn compare_with_model(delays: [Size; 3], days: [Day]) {
  closures = march(1).through(march(31)).filter(date => days[date.day - 1].is_closed)
  ladder = usual_ladder(delays, closures)
  var watchlist = watching(["scale", "oven"], march(1))
  var model: List<Modeled> = [Modeled { due: 1 }, Modeled { due: 1 }]
  for at, day in days {
    today = at + 1
    is_working = at % 7 < 5 and not day.is_closed
    is_run = day.event != :skip_run
    if day.event is some(event) { apply(event, today, edit watchlist, edit model) }

    var expected = List<(Text, Action, Bool)>()
    for name in Name.all {
      edit modeled = model[Int(name)]
      if today <= modeled.due { continue }
      if is_run {
        for (action, is_ok) in modeled.run(delays, is_working, day.failing) {
          expected.push((name.name, action, is_ok))
        }
      }

      if is_working { modeled.waited += 1 }
    }

    if not is_run { continue }
    Lab.set_failing(day.failing)
    attempts = ladder.run_due(edit watchlist, march(today))
    expect attempts.map(it => (it.job.id, it.job.action, it.outcome == :succeeded)) == expected

    // Whatever state a run leaves can be saved, and reads back the same.
    expect json.decode_saved<Watchlist>(json.encode(watchlist)).get("scale")
      == watchlist.get("scale")
  }
}

with Lab = FlakyLab {}

test "the ladder agrees with a model that counts down" (delays: [Delay; 3], days: Days) {
  // Quiet days follow, so that every ladder that isn't stopped has time to climb.
  quiet = List.filled(31 - days.size, Day { is_closed: false, failing: [], event: none })
  runs.keeping(() => compare_with_model([delays[0], delays[1], delays[2]], days + quiet))
  expect before Lab.quarantine(id) { Lab.notify(id) returned :ok }
}
