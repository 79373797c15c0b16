# recall

A Stet package that chases instruments which are past their calibration due date. You list the steps of a recall ladder, such as notifying the owner, copying the manager and quarantining the instrument, each with a handler and a delay in lab working days. The package runs the steps that are due, retries those that fail, and stops when a calibration is recorded. It lists the instruments that are in quarantine, and releases each once it's calibrated.

## Using it

Make a project, and add the package to it. Put this folder's full path in place of `PATH/TO/recall`.

<!-- example: setup -->
```sh
stet new lab tool empty
cd lab
stet add PATH/TO/recall lab/recall
```

The job writes letters and saves its watchlist, so it needs permission to edit those files. In package.stet, add this line just below `may run nothing`, with the same indentation:

<!-- example: job-limits -->
```text
  may edit letters, letters/*.txt, watchlist.json
```

Then replace src/main.stet with this:

<!-- example: job -->
```stet
import io
import json
import lab/recall { Calendar, Job, Ladder, StepFailed, Watchlist }
import runs
import time { Date }

// A handler fails with StepFailed to have its step retried. This one stands in for sending mail.
fn write_letter(job: Job) {
  name = "{job.id}-{job.action}".percent_encode()  // An id may have a slash, as in BAL/007.
  io.save("letters/{name}.txt", "{job.id} was due on {job.due}.\n") catch e {
    fail StepFailed { reason: "{e}" }
  }
}

fn main() -> u8 {
  io.make_folders("letters")
  saved = io.read_text("watchlist.json") catch io.Error { reason: :missing, .. } {
    var first = Watchlist.new()
    first.watch("scale-7", due: Date { year: 2026, month: 12, day: 1 })
    json.encode(first)
  }

  // Unlike `json.decode`, this refuses a name that it doesn't know, such as a misspelled one.
  var watchlist = json.decode_saved<Watchlist>(saved) catch e {
    Log.line("can't read watchlist.json: {e.path} {e.reason}")
    return 1
  }

  today = time.date(Clock.now())  // This is the date in UTC. Use your lab's.

  // A ladder keeps its handlers, so it's made and used inside `runs.keeping`.
  attempts = runs.keeping(() => {
    var ladder = Ladder.new(Calendar.new(closures: [Date { year: 2027, month: 3, day: 26 }]))
    ladder.add_step(:notify_owner, delay: 0, write_letter)
    ladder.add_step(:copy_manager, delay: 3, write_letter)
    ladder.add_step(:quarantine, delay: 5, job => Console.print("Quarantining {job.id}"))
    ladder.set_deadline(10)
    ladder.add_release_handler(job => Console.print("Releasing {job.id}"))
    ladder.run_due(edit watchlist, today)
  })

  io.save("watchlist.json", json.encode(watchlist))
  for attempt in attempts { Console.print("{attempt.job.id} {attempt.job.action} {attempt.outcome}") }
  for row in watchlist.quarantined(today) {
    readiness = if row.is_ready { "ready" } else { "not ready" }
    Console.print("{row.id} has been in quarantine since {row.since}, and is {readiness} for release")
    if row.failure is some(failure) {
      Console.print("  Its release has failed since {failure.since}: {failure.reason}")
    }
  }

  0
}
```

Run it once a day with `stet run`, always from the project's folder. With no save, it watches one sample instrument, which is long past its deadline. So the first run writes the owner's notice in letters/, saves watchlist.json and prints this, with the date of your run:

<!-- example: job-output -->
```text
Quarantining scale-7
scale-7 notify_owner succeeded
scale-7 quarantine succeeded
scale-7 has been in quarantine since 2027-01-07, and is not ready for release
```

demo/main.stet plays out two weeks, with a closure, a retry and a calibration. To see it, run `stet run demo/main.stet`.

| Call | What it does |
|-|-|
| `Calendar.new(closures)`, `declare_closure(day)` | Makes Monday to Friday the working days, apart from these dates. A ladder's is `ladder.calendar`. |
| `calendar.add_working_days(start, n)` | Counts the start and not the result, so Friday + 1 and Saturday + 0 are both Monday. |
| `ladder.add_step(action, delay, handler)` | Adds `:notify_owner`, `:copy_manager`, `:quarantine` or your own `:custom("name")`. |
| `ladder.set_deadline(working_days)` | Has quarantine go first once an instrument has been overdue for that long. Setting it again replaces it. |
| `ladder.add_release_handler(handler)` | Adds the handler that unlocks an instrument. A second is refused. |
| `ladder.run_due(edit watchlist, today)` | Runs every step that's due and every release that's ready, and returns each attempt with its outcome. |
| `ladder.run_next(edit watchlist, id, today)` | Runs at most one step or release, for one instrument. |
| `ladder.next_step(instrument)` | Says which step is next and on what day, without running it. |
| `watchlist.watch(id, due)` | Adds an instrument, or gives it its next due date. |
| `watchlist.record_calibration(id, on, due)` | Settles that due date, which stops the instrument's ladder until it's given its next one. |
| `watchlist.record_release(id, on)` | Records that staff released an instrument by hand. |
| `watchlist.quarantined(day)` | Lists the instruments now in quarantine, in the order of `ids`. Each row has its `id`, its first day as `since`, whether it `is_ready` on that day, and any `failure` of its release. |
| `watchlist.get(id)`, `ids()`, `remove(id)` | Reads, lists and forgets instruments. Each has its `due`, `done`, `failure`, `last_calibration`, `quarantine`, `ladder_number` and the `replaced_dues` that aren't settled yet. |

Steps run in order. A delay counts from the day that the step before succeeded, and the first counts from the day after the due date. A step that fails holds up that instrument's later steps, and is retried on the next run.

**A deadline brings quarantine forward.** It's counted like the first step's delay, from the day after the due date. On and after its day, a run takes the quarantine step first, if that hasn't succeeded for this due date, even if its own delay hasn't passed or an earlier step is waiting or failing. If it fails, it's retried, and holds up the other steps. Once it succeeds, the ladder goes on from the first step that it hasn't done, whose delay counts from the latest success. A deadline does nothing on a ladder with no quarantine step, and isn't saved.

- **It never overtakes the owner's notice.** Until that has succeeded, the ladder runs and reports as if it had no deadline, so a notice that keeps failing keeps the instrument in use. Watch for that in its `failure`. If the notice succeeds on or after the deadline's day, `run_due` quarantines the instrument in the same run.
- After the notice, `next_step` reports a quarantine that's still to come, on the deadline's day, unless the step whose turn it is has an earlier day. Then it reports that step, though a run from the deadline on still takes the quarantine first.

**A calibration names the due date that it's for.** If that isn't the instrument's current due date, it fails with `:wrong_due_date`, which has the current one, and nothing changes. So record a calibration before you give the next due date. If you've given it already, watch the old date again first. To enter an instrument with a past calibration, watch it with the date that was due then, record the calibration, and then watch it with its real due date.

The due date that you name is believed, however long before it the calibration was, and a settled date is never chased. So take it from the calibration's own record, and don't just pass the instrument's `due` back.

**A calibration also settles earlier due dates:** each one that the instrument has had since it was watched, if it's before the one that the calibration is for. `watch` refuses a settled date, and any on or before a calibration, so a stale register row can't bring one back. Nothing else is settled, since a lab may shorten an interval or return to a later date that it withdrew. So a stale row with such a later date, or with a date that the package was never given, does start a ladder. A save that has no `replaced_dues` opens with no replaced dates known.

**An instrument is in quarantine** from the day that its quarantine step succeeds, until it's released or removed. A new due date, a calibration, a changed ladder or a restart doesn't end that, and if the step succeeds again, the earlier of the two days is its first. It's *ready* for release on a day when all of these hold:

- A calibration has been recorded since its quarantine step last succeeded. It may be dated before that, as certificates arrive late.
- A calibration has settled the due date for which that step last succeeded. So last year's certificate isn't enough.
- Its latest calibration is dated that day or earlier.
- It isn't overdue. It's overdue when the day is after its due date, and no calibration has settled that date.

**Every run releases the instruments that are ready,** with no delay, even on a closed day. With no release handler, they wait. The `Job` has the action `:release`, which `add_step` refuses, and the due date and ladder number for which the quarantine step last succeeded, so it's the same on every retry. If the handler fails, the instrument stays in quarantine, and each later run tries again while it's ready. The list has the earliest day of failure and the latest reason, until it's released or its quarantine step succeeds again.

**A release by hand** needs no calibration, calls no handler and leaves the ladder's progress alone. It fails with `:unknown_instrument`, then `:not_in_quarantine`, then `:overdue` if the instrument is overdue on the day that you give, and then `:before_quarantine` if that's before the day that the quarantine step last succeeded, whatever the due date was then or is now. That error gives the day. To grant an extension, `watch` the new due date first. An older save has forgotten that day if the instrument had been given another due date. Then the later of its first day in quarantine and the day after the due date for which the step last succeeded is used instead.

**The list can't have a quarantine that's been forgotten:**

- Removing an instrument forgets its quarantine without releasing it, so it stays locked in your register.
- In a save from before quarantines were kept, an instrument with a quarantine among its done steps is in quarantine from that step's day. It counts as calibrated since then only if its current due date is settled. If it had already been given another due date, the save has forgotten the quarantine, which stays unknown. Nor does such a save know what staff have unlocked, so check the list once against your register.

**A run is refused if the clock has gone back.** If any instrument that isn't calibrated has a step that succeeded after `today`, `run_due` fails with `FutureSuccess`, calls no handler and changes nothing. The error has the first such instrument, and the day of its latest success. `run_next` does the same, but looks only at its own instrument. If this run's date is wrong, mend the clock and run again. If an earlier run's was, see "Recovering from a wrong clock".

**Saving is your job.** Read a save with `json.decode_saved`, since `json.decode` skips a misspelled name, and so can lose a calibration. If the program crashes or a handler panics before you've saved the watchlist, the steps and releases since the last save run again. So make handlers safe to repeat, with the `Job` as an idempotency key. In a long run, call `run_next` in a loop to save and to record calibrations between steps. Let only one process at a time work on a saved watchlist.

**A `Job` only equals its own retries.** It has the instrument's `id`, the `action`, the `due` date and a `ladder_number`, and a key needs all four. The number goes up whenever a ladder begins, even if the due date is one that the instrument had before, or it was removed and watched again.

- The numbers are saved with the watchlist, so save it after a `watch` or a `remove`, before you run. A new watchlist starts them again, and an older copy goes back to the numbers that it had.
- In a save from before ladders had numbers, every ladder is number 0, and those that begin later are higher. So if you've stored keys with three fields, read them as number 0. If such a ladder has a due date that an earlier one had, clear the earlier one's keys, or `watch` another date and then that one again.

## Recovering from a wrong clock

Run this once on the save, with the real date. It starts each ladder again that would have a run refused, in one pass, and takes seconds for 300,000 instruments. It calls no handler, leaves the other instruments alone, and keeps calibrations and settled dates. Check the date, since it takes any later day for a wrong run's.

In the daily job's project, add these lines to the end of package.stet:

<!-- example: recovery-limits -->
```text
limits src/recovery/main.stet
  may edit watchlist.json
```

Save this as src/recovery/main.stet:

<!-- example: recovery -->
```stet
import io
import json
import lab/recall { Instrument, Watchlist }
import time { Date }

// Restarts each ladder that would have today's run refused, and returns a line for each.
pub fn recover(edit watchlist: Watchlist, today: Date) -> List<Text> {
  var report = List<Text>()
  for id in watchlist.ids() {
    instrument = watchlist.get(id) else panic("it's one of the ids")
    if instrument.is_calibrated() or instrument.done.all(step => step.on <= today) { continue }

    due = instrument.due
    is_wrongly_locked = has_wrong_quarantine(instrument, today)

    // Only another due date restarts a ladder, so this gives one and then puts the real one back.
    far_off = postpone(edit watchlist, id)
    if is_wrongly_locked { watchlist.record_release(id, on: far_off) }
    watchlist.watch(id, due)
    report.push(
      if is_wrongly_locked { "{id} starts again: unlock it" } else { "{id} starts again" }
    )
  }

  report
}

// A quarantine whose step has also succeeded on a real day has to stay.
fn has_wrong_quarantine(instrument: Instrument, today: Date) -> Bool {
  instrument.quarantine is some(quarantine)
    and today < quarantine.since
    and today < (quarantine.last_success else quarantine.since)
}

// Gives an instrument the latest due date that `watch` accepts, and returns that. A release can't
// be dated before the wrong run, or on a day when the instrument is overdue, so this goes as far as
// it can, to the year 9999. It only steps back from a date that a calibration has settled.
fn postpone(edit watchlist: Watchlist, id: Str) -> Date {
  var due = Date { year: 9999, month: 12, day: 31 }
  loop {
    watchlist.watch(id, due) catch :already_calibrated(..) {
      due = due.plus_days(-1) else panic("its own due date isn't settled")
      continue
    }

    return due
  }
}

fn main() -> u8 {
  // A clock has been wrong, so this is told the date.
  today = Date.parse(if Env.args() is [date] { date } else { "" }) else {
    Log.line("give today's date, as in 2027-03-10")
    return 2
  }

  var watchlist = json.decode_saved<Watchlist>(io.read_text("watchlist.json"))
  for line in recover(edit watchlist, today) { Console.print(line) }
  io.save("watchlist.json", json.encode(watchlist))
  0
}
```

Run it from the project's folder, with today's date in place of this one:

<!-- example: recovery-command -->
```sh
stet run src/recovery/main.stet -- 2027-03-10
```

- The wrong run's handlers did run, so withdraw any notice that shouldn't have been sent, and unlock the instruments that this tells you to. It has taken those off the quarantine list.
- An instrument that was in quarantine before the wrong run stays there. If that run quarantined it again, that's still its last quarantine, so it isn't ready until that due date is settled, and can't be released by hand on an earlier day.
- An older save's first day in quarantine is read as it was written, even if a wrong clock gave it.
- An instrument that has been calibrated or given another due date since the wrong run doesn't have a run refused, so it stays on the list until it's released.

## What's proved

**Working days**

- Adding n working days gives a working day, with exactly n working days from the start up to it. It gives none only if that would be after the year 9999.

**Steps**

- The quarantine handler is never called until the owner's notice has succeeded, for that instrument and that due date.
- A step runs only when it's due, and never once it's done. It's due when the instrument is overdue, the steps before it are done and its delay has passed, unless a deadline puts quarantine first.
- A step becomes done when its handler succeeds, and in no other way. The next step's delay counts from that day. If the handler fails, the same step is still due.
- `run_next` runs the step that's due, if there is one. The attempt that it returns, and the instrument's `failure`, say how that ended. A step that keeps failing is dated from the earliest day that it failed.
- `run_due` leaves no step due but those that it tried and that failed, so every run retries a failed step that's due. It tries none twice. It returns one attempt for each call of a handler, with that call's job and outcome.

**Jobs**

- A step's job has its instrument's id, due date and ladder number. A release's has those of the ladder that last quarantined it.
- A ladder keeps its number, and one that begins has a higher number than any that its id has had, even before a removal.

**Calibrations**

- Once a calibration is recorded, no step runs for that instrument until `watch` gives it another due date.
- A calibration is refused exactly if the id is unknown, it's no newer than the last or it isn't for the current due date. The error is the first of those that fits.
- `watch` keeps the last calibration, and refuses exactly the due dates that are settled. A calibration settles the date that it's for, the earlier ones that the instrument has had, and any on or before its own day. They stay settled until the instrument is removed.
- A calibration never stops the ladder of a later due date than the one that it's for, unless that date is on or before the day of the calibration.

**The deadline**

- The deadline's day is the first overdue day plus the deadline's working days.
- From that day on, a run takes the ladder's quarantine step first, and `run_due` always tries it. That's provided that the notice has succeeded, the quarantine step hasn't and the instrument isn't calibrated.
- At any other time, a run takes just the step that it would take with no deadline. So a step that's overtaken still has its turn.
- `next_step` reports the step whose turn it is, or such a quarantine if the deadline's day is no later. It never reports a release.

**Quarantine and release**

- A quarantine begins only when the quarantine step succeeds. Its first day changes only if that step succeeds on an earlier one. It ends only by a successful release, a release by hand or removal. So once released, an instrument isn't released again until that step succeeds again.
- The release handler is never called until the due date for which the instrument was last quarantined is settled.
- A run calls the release handler exactly once for each of its instruments that's ready, and for no other. A success ends the quarantine, and a failure is kept with its earliest day and latest reason.
- A release by hand is refused exactly if the id is unknown, the instrument isn't in quarantine, it's overdue on that day or the day is too early, with the first of those errors that fits. Otherwise it ends the quarantine, and changes nothing else.
- A day is too early if it's before the quarantine step last succeeded, and the error gives that day. If an older save had forgotten it, a day is too early if it's before the first day in quarantine, or on or before the due date for which the step last succeeded.
- The quarantine list has just the instruments that are in quarantine, each with its first day, whether it's ready and its failure.

**Refusals**

- A run is refused exactly when one of its instruments isn't calibrated and has a step that succeeded after `today`. The error has the first of them in the order of `ids`, and the day of its latest success.
- A refused run calls no handler, so the rules above on what a run does are for one that isn't refused. It leaves the watchlist as it was, and so does a refused `watch`, `record_calibration`, `record_release` or `remove`.

The proofs stop here:

- They follow a step or a release as far as the one line that calls its handler. They assume that a handler returns or fails, and doesn't run a ladder itself.
- They're about the watchlist that you pass in. A step can run again if you load an older save, change the due date and change it back, or remove the instrument and watch it again. A release can run again if you load an older save.
- They trust the dates that you give, including `today`, the day of a release by hand and the due date that a calibration names. A clock that's ahead is only noticed by a later run, and only if a step succeeded while it was wrong. By then, a deadline may have quarantined every instrument that isn't calibrated.

## What's checked at run time

A saved watchlist is refused as it's read if it has a quarantine step with no notice before it, the same step done twice, steps whose days go backward, a step that succeeded on or before the due date, or a release as a step. It's proved that the package never makes such a history. A forged one that keeps these rules is believed.

## What's only tested

- That each step calls the handler that it was added with, that a release calls the first release handler, and that the handler's failure is passed on.
- The order of `ids`, of the quarantine list, and of the attempts that `run_due` returns, and that the list has no instrument twice.
- That a watchlist reads back as it was saved, and that an older save still opens, with its quarantines.
- That the job above refuses a save with a name that it doesn't know, runs no step and leaves the file as it is.
- All that's said of the recovery from a wrong clock.
- That each call, and that recovery, stays quick with 300,000 instruments.

The tests also compare the ladder with a simple model, over generated months of closures, deadlines, failures, calibrations and releases, and compare the refused due dates with a plain list of calibrations and due dates. Over generated histories with stale rows, removals, restarts and wrong clocks, they compare every pair of jobs, try a release by hand on every day, and check the first day of each quarantine and failure.
