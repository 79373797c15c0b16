# recall

This Stet package helps a testing lab chase instruments that are past their calibration due date. You list the steps of a *ladder*, such as notifying the owner, copying the manager and quarantining the instrument, and give each a handler and a delay in lab working days. You keep your instruments on a *watchlist*. Each day the package runs the steps that are due and retries those that failed. It stops when a calibration is recorded, and then releases the instrument from quarantine.

## Running the daily job

Make a project, and add the package to it. Put this folder's full path in place of `PATH/TO/recall`.

<!-- example: setup -->
```sh
stet new lab tool empty
cd lab
stet add PATH/TO/recall lab/recall
```

The job writes letters and saves its watchlist, so it needs permission to edit those files. In package.stet, add this line just below `may run nothing`, with the same indentation:

<!-- example: job-limits -->
```text
  may edit letters, letters/*.txt, watchlist.json
```

Then replace src/main.stet with this:

<!-- example: job -->
```stet
import io
import json
import lab/recall { Calendar, Job, Ladder, StepFailed, Watchlist }
import runs
import time { Date }

// A handler fails with StepFailed to have its step retried. This one stands in for sending mail.
fn write_letter(job: Job) {
  name = "{job.id}-{job.action}".percent_encode()  // An id may have a slash, as in BAL/007.
  io.save("letters/{name}.txt", "{job.id} was due on {job.due}.\n") catch e {
    fail StepFailed { reason: "{e}" }
  }
}

fn main() -> u8 {
  io.make_folders("letters")
  saved = io.read_text("watchlist.json") catch io.Error { reason: :missing, .. } {
    var first = Watchlist.new()
    first.watch("scale-7", due: Date { year: 2026, month: 12, day: 1 })
    json.encode(first)
  }

  // Unlike `json.decode`, this refuses a name that it doesn't know, such as a misspelled one.
  var watchlist = json.decode_saved<Watchlist>(saved) catch e {
    Log.line("can't read watchlist.json: {e.path} {e.reason}")
    return 1
  }

  today = time.date(Clock.now())  // This is the date in UTC. Use your lab's.

  // A ladder keeps its handlers, so it's made and used inside `runs.keeping`.
  attempts = runs.keeping(() => {
    var ladder = Ladder.new(Calendar.new(closures: [Date { year: 2027, month: 3, day: 26 }]))
    ladder.add_step(:notify_owner, delay: 0, write_letter)
    ladder.add_step(:copy_manager, delay: 3, write_letter)
    ladder.add_step(:quarantine, delay: 5, job => Console.print("Quarantining {job.id}"))
    ladder.set_deadline(10)
    ladder.add_release_handler(job => Console.print("Releasing {job.id}"))
    ladder.run_due(edit watchlist, today)
  })

  io.save("watchlist.json", json.encode(watchlist))
  for attempt in attempts { Console.print("{attempt.job.id} {attempt.job.action} {attempt.outcome}") }
  for row in watchlist.quarantined(today) {
    readiness = if row.is_ready { "ready" } else { "not ready" }
    Console.print("{row.id} has been in quarantine since {row.since}, and is {readiness} for release")
    if row.failure is some(failure) {
      Console.print("  Its release has failed since {failure.since}: {failure.reason}")
    }
  }

  0
}
```

Run it once a day with `stet run`, always from the project's folder. With no save, it watches one sample instrument, which is long past its deadline. So the first run writes the owner's notice in letters/, saves watchlist.json and prints this, with the date of your run:

<!-- example: job-output -->
```text
Quarantining scale-7
scale-7 notify_owner succeeded
scale-7 quarantine succeeded
scale-7 has been in quarantine since 2027-01-07, and is not ready for release
```

To watch two weeks play out, with a closure, a retry and a calibration, run `stet run demo/main.stet` in this package's folder.

## How it works

**Steps run in order.** The first step's delay counts from the day after the due date, and each later one's counts from the latest success. A step that fails holds up that instrument's later steps, and is retried on the next run.

**A deadline brings quarantine forward.** Once an instrument has been overdue for that many working days, and its owner's notice has succeeded, quarantine goes ahead of any step that's waiting or failing.

**A calibration settles a due date,** which stops the ladder until you give the next one. Record the calibration first, since it has to name the current due date. If you've given the next one already, watch the old one again. To enter a past calibration, watch the date that was due then, record the calibration, and then watch the real due date.

**A quarantine lasts until it's released.** An instrument is *ready* once a calibration has settled the due date that it was quarantined for, unless its latest calibration is dated in the future or it's overdue again. Every run calls the release handler for each one that's ready. Staff can also release one by hand if it isn't overdue, so to grant an extension, `watch` the new due date first.

**Saving is your job.** Save the watchlist after every change, and read it with `json.decode_saved`. The ladder and its deadline aren't saved. Whatever ran since the last save runs again after a crash, so make handlers safe to repeat. A `Job` only equals its own retries, so its `id`, `action`, `due` and `ladder_number` together make an idempotency key.

| Call | What it does |
|-|-|
| `Calendar.new(closures)`, `declare_closure(day)` | Makes Monday to Friday the working days, apart from these dates. A ladder's is `ladder.calendar`. |
| `calendar.add_working_days(start, n)` | Counts the start and not the result, so Friday + 1 and Saturday + 0 are both Monday. |
| `ladder.add_step(action, delay, handler)` | Adds `:notify_owner`, `:copy_manager`, `:quarantine` or your own `:custom("name")`. |
| `ladder.set_deadline(working_days)` | Sets the deadline, or replaces it. |
| `ladder.add_release_handler(handler)` | Adds the one handler that unlocks an instrument, whose jobs have the action `:release`. Without it, those that are ready wait. |
| `ladder.run_due(edit watchlist, today)` | Runs every step that's due and every release that's ready, and returns the attempts. |
| `ladder.run_next(edit watchlist, id, today)` | Runs at most one step or release, so that you can save between them. |
| `ladder.next_step(instrument)` | Says which step is next and on what day, without running it. |
| `watchlist.watch(id, due)` | Adds an instrument, or gives it another due date, which starts its ladder again. |
| `watchlist.record_calibration(id, on, due)` | Settles that due date. |
| `watchlist.record_release(id, on)` | Records a release by hand. |
| `watchlist.quarantined(day)` | Lists the instruments in quarantine, each with its `id`, its first day as `since`, whether it `is_ready` on that day, and any `failure` of its release. |
| `watchlist.get(id)`, `ids()`, `remove(id)` | Reads, lists and forgets instruments. Each has its `due` date, its `done` steps and any step's `failure`, among other fields. |

NOTES.md has the exact rules.

## What's proved

- **Working days.** Adding n working days gives a working day, with exactly n working days from the start up to it, unless that would be after the year 9999.
- **The notice.** The quarantine handler is never called until the owner's notice has succeeded, for that instrument and that due date.
- **Steps.** A step runs only when it's due, and never once it's done. It becomes done when its handler succeeds, and in no other way. If the handler fails, the same step is still due.
- **Runs.** `run_next` runs the step that's due. `run_due` leaves no step due but those that it tried and that failed, and tries none twice. Both return one attempt for each call of a handler, with its job and outcome.
- **The deadline.** From its day on, a run takes the quarantine step first, if the notice has succeeded, that step hasn't and the instrument isn't calibrated. At any other time, a run takes just the step that it would take with no deadline. `next_step` reports whichever of the two has the earlier day.
- **Calibrations.** Once a calibration is recorded, no step runs for that instrument until `watch` gives it another due date. `watch` refuses exactly the due dates that are settled, and they stay settled until the instrument is removed. A calibration never settles a date that's after both its own day and the due date that it's for.
- **Quarantine.** It begins only when the quarantine step succeeds, and ends only by a successful release, a release by hand or removal. The list has just the instruments that are in quarantine.
- **Releases.** A run calls the release handler exactly once for each of its instruments that's ready, and for no other. A release by hand is refused exactly if the instrument isn't in quarantine, it's overdue on that day, or the day is known to be before its quarantine step last succeeded.
- **Jobs.** A step's job has its instrument's id, due date and ladder number, and a release's has those of the ladder that last quarantined it. A new ladder has a higher number than any that its id has had.
- **A clock that has gone back.** A run fails with `FutureSuccess` exactly when one of its instruments isn't calibrated and has a step that succeeded after `today`.
- **Refusals.** A refused run calls no handler. It leaves the watchlist as it was, and so does a refused `watch`, `record_calibration`, `record_release` or `remove`.

The proofs are about the watchlist and the dates that you pass in, and what they say a run does is for one that isn't refused. They follow a step or a release as far as the line that calls its handler, and assume that the handler returns or fails, and doesn't run a ladder itself.

It's also proved that the package never makes an impossible history of steps, such as a quarantine with no notice before it. A save is checked for those as it's read.

## What's only tested

- Each step and release calls the handler that was added for it, and that handler's failure is passed on.
- The ids, the quarantine list and a run's attempts are in the order that the instruments were watched, and the list has none twice.
- A watchlist reads back as it was saved, and an older save still opens.
- The two programs on this page build and run as described, and the job refuses a save with a misspelled name.
- Each call, and the recovery below, stays quick with 300,000 instruments.

The tests also compare the package with simple models, over generated histories of closures, deadlines, failures, calibrations, stale due dates, removals, restarts and wrong clocks.

## Limits

**Handlers and runs**

- A notice that keeps failing keeps the instrument in use, even past the deadline, and so does a failing step before the notice. Watch for that in its `failure`.
- If a handler locks an instrument but its reply is lost, or the job crashes before it saves, the package doesn't know of the lock. A calibration before the retry then leaves the instrument locked, and on no list.
- A handler that panics ends the run before it's saved. If it does so every time, earlier instruments' steps are repeated, and later instruments are never reached.
- A loop over `run_next` has to stop at a failure, or it retries forever.
- A huge deadline is slow, since days are counted one by one. With 999,999 days and 1,000 overdue instruments, a run takes about half a minute. For "never", set no deadline.

**Dates are believed**

- A clock that's ahead chases instruments early, and with a deadline, one such run can quarantine every one that isn't calibrated. Later runs only notice if a step succeeded.
- A calibration settles the due date that you name, however old it is, and can release the instrument. So take that date from the calibration's own record.
- A calibration that's mistyped as far in the future blocks its correction and the next due date. Only removing the instrument undoes a calibration.
- A settled due date can't be used again, even after a repair and a new calibration. `watch` refuses it as it would a stale row, and the instrument isn't chased until it has another.
- A stale row in your register starts a ladder if its date isn't settled. With a deadline, one run can then send the notice and lock a good instrument.
- Two rows with different due dates for one instrument restart its ladder every day, so its owner is notified on every run.
- Removing an instrument forgets its quarantine without releasing it, so it stays locked in your register.

**Saves**

- Only one process at a time may work on a save. A forged save is believed if its history is possible.
- Going back to an earlier copy of a save repeats steps and releases, and reuses ladder numbers. A new watchlist reuses them too.
- The job above starts afresh with its sample, and gives no warning, if its save is missing. It also can't write a letter for a very long id, such as 27 Chinese characters, so that notice always fails.

**Saves from earlier versions**

These still open, and saves.stet lists what each kind lacks.

- One from before replaced due dates were kept doesn't know them, so a calibration may leave them unsettled.
- One from before quarantines were kept has forgotten any whose instrument had been given another due date, and doesn't know what staff have unlocked. Check the list once against your register.
- In one from before ladders had numbers, every ladder is number 0, so read your stored keys that way. If such a ladder repeats an earlier one's due date, clear the earlier keys, or `watch` another date and then that one again.
- One may have forgotten the day that the quarantine step last succeeded. A release by hand can then be dated as early as that could have been.
- An older save's first day in quarantine is read as it was written, even if a wrong clock gave it.

## Recovering from a wrong clock

If a run fails with `FutureSuccess` and its own date is wrong, mend the clock and run again. If an earlier run's date was wrong, run this program once. It restarts each ladder that would have a run refused, calls no handler, and keeps calibrations and settled dates.

In the daily job's project, add these lines to the end of package.stet:

<!-- example: recovery-limits -->
```text
limits src/recovery/main.stet
  may edit watchlist.json
```

Save this as src/recovery/main.stet:

<!-- example: recovery -->
```stet
import io
import json
import lab/recall { Instrument, Watchlist }
import time { Date }

// Restarts each ladder that would have today's run refused, and returns a line for each.
pub fn recover(edit watchlist: Watchlist, today: Date) -> List<Text> {
  var report = List<Text>()
  for id in watchlist.ids() {
    instrument = watchlist.get(id) else panic("it's one of the ids")
    if instrument.is_calibrated() or instrument.done.all(step => step.on <= today) { continue }

    due = instrument.due
    is_wrongly_locked = has_wrong_quarantine(instrument, today)

    // Only another due date restarts a ladder, so this gives one and then puts the real one back.
    far_off = postpone(edit watchlist, id)
    if is_wrongly_locked { watchlist.record_release(id, on: far_off) }
    watchlist.watch(id, due)
    report.push(
      if is_wrongly_locked { "{id} starts again: unlock it" } else { "{id} starts again" }
    )
  }

  report
}

// A quarantine whose step has also succeeded on a real day has to stay.
fn has_wrong_quarantine(instrument: Instrument, today: Date) -> Bool {
  instrument.quarantine is some(quarantine)
    and today < quarantine.since
    and today < (quarantine.last_success else quarantine.since)
}

// Gives an instrument the latest due date that `watch` accepts, and returns that. A release can't
// be dated before the wrong run, or on a day when the instrument is overdue, so this goes as far as
// it can, to the year 9999. It only steps back from a date that a calibration has settled.
fn postpone(edit watchlist: Watchlist, id: Str) -> Date {
  var due = Date { year: 9999, month: 12, day: 31 }
  loop {
    watchlist.watch(id, due) catch :already_calibrated(..) {
      due = due.plus_days(-1) else panic("its own due date isn't settled")
      continue
    }

    return due
  }
}

fn main() -> u8 {
  // A clock has been wrong, so this is told the date.
  today = Date.parse(if Env.args() is [date] { date } else { "" }) else {
    Log.line("give today's date, as in 2027-03-10")
    return 2
  }

  var watchlist = json.decode_saved<Watchlist>(io.read_text("watchlist.json"))
  for line in recover(edit watchlist, today) { Console.print(line) }
  io.save("watchlist.json", json.encode(watchlist))
  0
}
```

Run it from the project's folder, with today's date in place of this one:

<!-- example: recovery-command -->
```sh
stet run src/recovery/main.stet -- 2027-03-10
```

Check that date, since the program takes any later day for a wrong run's. The wrong run's handlers did run, so withdraw any notice that shouldn't have been sent, and unlock the instruments that the program tells you to. It has taken those off the quarantine list.

Two kinds of instrument stay on the list until they're released. One was calibrated or given another due date after the wrong run. The other was really in quarantine before it. If the wrong run quarantined that one again, it isn't ready until that due date is settled, and can't be released by hand on an earlier day.
