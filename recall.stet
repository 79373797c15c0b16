// Chases instruments that are past their calibration due date. A Ladder has the lab's steps
// and their handlers, and a Watchlist has the instruments and how far each has climbed.

pub module

must only panic explicitly

import time { Date }

import ./steps { Releaser, Step, call_handler, call_releaser }
import ./watched { fresh_quarantine, is_settled, may_release, with_failure }
import ./workdays

pub type Calendar = workdays.Calendar

pub type Action = steps.Action
pub type Attempt = steps.Attempt
pub type Handler = steps.Handler
pub type Job = steps.Job
pub type Outcome = steps.Outcome
pub type StepFailed = steps.StepFailed

pub type Calibration = watched.Calibration
pub type Failure = watched.Failure
pub type Instrument = watched.Instrument
pub type Quarantine = watched.Quarantine
pub type Quarantined = watched.Quarantined
pub type ReleaseFailure = watched.ReleaseFailure
pub type Success = watched.Success
pub type WatchError = watched.WatchError
pub type Watchlist = watched.Watchlist

// A step's day is worked out each time that it's needed, so a closure that's declared on `calendar`
// also moves the steps that are already waiting.
pub type Ladder { pub calendar: Calendar, steps: List<Step>, releaser: Releaser?, deadline: Size? }
  claim every step in @steps { step.action != :release }
  claim every at, step in @steps {
    if step.action == :quarantine { @steps[..at].any(earlier => earlier.action == :notify_owner) }
  }

  // Progress is kept by action, so the second of two steps with the same one would never run.
  claim every at, step in @steps { @steps[..at].all(earlier => earlier.action != step.action) }

pub type LadderError =
  | repeated_step(Action)
  | quarantine_before_notice
  | release_as_step
  | repeated_release_handler

LadderError is Shown {
  fn text(self) -> Text {
    match self {
      :repeated_step(action) => "the ladder already has the step {action}"
      :quarantine_before_notice => "the owner's notice has to come before quarantine"
      :release_as_step => "a release isn't a step, so add its handler with add_release_handler"
      :repeated_release_handler => "the ladder already has a release handler"
    }
  }
}

// A ladder keeps its handlers, so it has to be made and used inside `runs.keeping`.
pub fn Ladder.new(take calendar: Calendar) -> Ladder {
  claim identical(result.calendar, old calendar) and result.steps.is_empty()
  claim result.releaser is none and result.deadline is none

  Ladder { calendar, steps: [], releaser: none, deadline: none }
}

// Adds a step after the others. Its delay is in working days, and counts from the day that the step
// before it succeeded. The first step's counts from the first day that the instrument is overdue.
pub fn Ladder.add_step(edit self, take action: Action, delay: Size, take handler: Handler)
    fails LadderError {
  spec before = (old @steps).map(step => (step.action, step.delay))

  claim fails
    == ((old @steps).any(step => step.action == action)
      or action == :release
      or (action == :quarantine and (old @steps).all(step => step.action != :notify_owner)))
  claim @steps.map(step => (step.action, step.delay))
    == if succeeds { before + [(action, delay)] } else { before }
  claim identical(@calendar, old @calendar)
  claim (@releaser is none) == (old @releaser is none)
  claim @deadline == old @deadline

  if action == :release { fail :release_as_step }
  if @has_step(action) { fail :repeated_step(action) }
  if action == :quarantine and not @has_step(:notify_owner) { fail :quarantine_before_notice }
  @steps.push(Step.new(action, delay, handler))
}

fn Ladder.has_step(self, action: Action) -> Bool { @steps.any(step => step.action == action) }

// Gives the ladder the handler that unlocks an instrument, once that's ready to leave quarantine.
pub fn Ladder.add_release_handler(edit self, take handler: Handler) fails LadderError {
  claim fails == (old @releaser is not none)
  claim @releaser is not none
  claim @steps.map(step => (step.action, step.delay))
    == (old @steps).map(step => (step.action, step.delay))
  claim identical(@calendar, old @calendar)
  claim @deadline == old @deadline

  if @releaser is not none { fail :repeated_release_handler }
  @releaser = Releaser.new(handler)
}

// Sets the number of working days after which quarantine overtakes any step but the owner's notice.
// Like the first step's delay, it counts from the first day that the instrument is overdue.
pub fn Ladder.set_deadline(edit self, working_days: Size) {
  claim @deadline == working_days
  claim @steps.map(step => (step.action, step.delay))
    == (old @steps).map(step => (step.action, step.delay))
  claim identical(@calendar, old @calendar)
  claim (@releaser is none) == (old @releaser is none)

  @deadline = working_days
}

// A step, and the first day on which it may run.
pub data NextStep { action: Action, on: Date }

// Returns the first step that hasn't succeeded, or quarantine on the deadline's day if that's no
// later. It's none if the instrument is calibrated, if every step is done, or if the day would be
// after the year 9999. A run from the deadline on takes quarantine first, whichever this returns.
pub fn Ladder.next_step(self, instrument: Instrument) -> NextStep? {
  claim if @deadline_day(instrument) is some(day)
      and not (@next_in_turn(instrument) is some(next)
        and next.on.day_number() < day.day_number()) {
    result == NextStep { action: :quarantine, on: day }
  } else {
    result == @next_in_turn(instrument)
  }

  claim if instrument.is_calibrated() { result is none }
  claim result?.action != Action.release

  // It never names a quarantine that has happened, or one that has to wait for the notice.
  claim if result?.action == Action.quarantine {
    instrument.has_done(:notify_owner) and not instrument.has_done(:quarantine)
  }

  in_turn = @next_in_turn(instrument)
  day = @deadline_day(instrument) else return in_turn
  if in_turn is some(next) and next.on.is_before(day) { return next }
  NextStep { action: :quarantine, on: day }
}

// The step that would be next if the ladder had no deadline.
fn Ladder.next_in_turn(self, instrument: Instrument) -> NextStep? {
  // No step is skipped, and each waits for exactly its own delay.
  claim if result is some(next) {
    @calendar.is_working_day(next.on) and any at, step in @steps {
      step.action == next.action
        and @is_first_undone(at, instrument)
        and delay_start(instrument) <= next.on.day_number()
        and @calendar.working_days_in(delay_start(instrument), next.on.day_number()) == step.delay
    }
  }

  claim if instrument.is_calibrated() { result is none }
  claim result?.action != Action.release

  // The ladder doesn't give up on an instrument while there's time left for its next step.
  claim if result is none and not instrument.is_calibrated() {
    @steps.all(step => instrument.has_done(step.action)) or any at, step in @steps {
      @is_first_undone(at, instrument)
        and @calendar.working_days_in(delay_start(instrument), workdays.last_day + 1) <= step.delay
    }
  }

  step = try @first_undone(instrument)
  NextStep { action: step.action, on: try @day_of(step, instrument) }
}

fn Ladder.first_undone(self, instrument: Instrument) -> read Step? {
  if instrument.is_calibrated() { return none }
  @steps.first_where(step => not instrument.has_done(step.action))
}

fn Ladder.day_of(self, step: Step, instrument: Instrument) -> Date? {
  start = instrument.done.last()?.on else try instrument.due.plus_days(1)
  @calendar.add_working_days(start, step.delay)
}

// The day from which an instrument's quarantine step goes first. It's none if that step isn't still
// to come. It's also none until the owner's notice has succeeded, since no deadline overtakes that.
fn Ladder.deadline_day(self, instrument: Instrument) -> Date? {
  spec first_overdue = instrument.due.day_number() + 1

  claim if result is some(day) {
    @awaits_deadline(instrument)
      and @calendar.is_working_day(day)
      and first_overdue <= day.day_number()
      and @deadline is some(allowed)
      and @calendar.working_days_in(first_overdue, day.day_number()) == allowed
  }

  claim if result is none and @awaits_deadline(instrument) and @deadline is some(allowed) {
    @calendar.working_days_in(first_overdue, workdays.last_day + 1) <= allowed
  }

  deadline = try @deadline
  if not @has_step(:quarantine) or instrument.has_done(:quarantine) { return none }
  if instrument.is_calibrated() or not instrument.has_done(:notify_owner) { return none }
  @calendar.add_working_days(try instrument.due.plus_days(1), deadline)
}

// The step that a run takes today, if any.
fn Ladder.due_step(self, instrument: Instrument, today: Date) -> read Step? {
  if @deadline_day(instrument) is some(day) and not today.is_before(day) {
    return @steps.first_where(step => step.action == :quarantine)
  }

  step = try @first_undone(instrument)
  if today.is_before(try @day_of(step, instrument)) { return none }
  step
}

// A run is refused with this if an instrument that isn't calibrated has a step that succeeded after
// `today`, since either this run's clock is wrong or that one's was. `on` is its latest success.
pub data FutureSuccess { id: Text, on: Date }

FutureSuccess is Shown {
  fn text(self) -> Text {
    "{@id} has a step that succeeded on {@on}, after the day of this run"
  }
}

fn check_clock(watchlist: Watchlist, id: Str, today: Date) fails FutureSuccess {
  if watchlist.get(id) is some(instrument)
      and instrument.done.last() is some(latest)
      and today.is_before(latest.on)
      and not instrument.is_calibrated() {
    fail FutureSuccess { id, on: latest.on }
  }
}

// Runs every step that's due by `today` and every release that's ready, and returns the attempts in
// order. An instrument climbs until it reaches a step that isn't due or that fails, and the next
// call retries that one.
pub fn Ladder.run_due(self, edit watchlist: Watchlist, today: Date) -> List<Attempt>
    fails FutureSuccess uses tasks {
  claim before call_handler(job, _) {
    (old watchlist).get(job.id) is some(instrument)
      and not instrument.is_calibrated()
      and instrument.due.is_before(today)
      and (job.action != :quarantine
        or instrument.has_done(:notify_owner)
        or has_succeeded(job.id, :notify_owner))
  }

  // No step is tried twice, whether it succeeded in an earlier run or has been tried in this one.
  claim before call_handler(job, _) {
    not has_done(old watchlist, job.id, job.action)
      and not has_succeeded(job.id, job.action)
      and not has_failed(job.id, job.action)
  }

  // Only an instrument that's ready is released, and none is tried twice.
  claim before call_releaser(job, _) {
    is_ready_job(job, old watchlist, today) and not has_tried_release(job.id)
  }

  claim before call_releaser(job, _) { has_settled_quarantine(old watchlist, job.id) }

  // Every step is judged by the day that was given, so none runs before its delay has passed.
  claim before Ladder.run_next(_, _, _, day) { day == today }

  claim has_same_dates(old watchlist, watchlist)
  claim counts_only_successes(old watchlist, watchlist)
  claim adds_only_today(old watchlist, watchlist, today)
  claim if succeeds { tracks_quarantines(old watchlist, watchlist, today) }

  // The run finishes its work, however many instruments and steps there are.
  claim if succeeds {
    every id: Text { @is_caught_up(watchlist, id, today) }
  }

  // Nothing but its own failure keeps an instrument out of quarantine once the deadline has come.
  claim if succeeds {
    every id: Text {
      if watchlist.get(id) is some(instrument) and @is_past_deadline(instrument, today) {
        has_failed(id, :quarantine)
      }
    }
  }

  claim if succeeds {
    every id: Text {
      if @owes_release(old watchlist, id, today) { has_tried_release(id) }
    }
  }

  // It doesn't pass in silence over an instrument whose delay counts from a day that hasn't come.
  claim if succeeds {
    every id: Text { not is_stalled(watchlist, id, today) }
  }

  // It's refused only for such an instrument, names the first, and then does nothing at all.
  claim if fails problem {
    spec order = (old watchlist).ids()
    explains_stall(problem, old watchlist, today) and any at, id in order {
      id == problem.id and order[..at].all(earlier => not is_stalled(old watchlist, earlier, today))
    }
  }

  claim if fails {
    call_handler never called and call_releaser never called and identical(watchlist, old watchlist)
  }

  claim if succeeds { reports_calls(result) }
  claim if succeeds { has_every_call(result) }

  ids = watchlist.ids()
  for at, id in ids {
    invariant ids[..at].all(earlier => not is_stalled(watchlist, earlier, today))

    check_clock(watchlist, id, today)
  }

  var attempts = List<Attempt>()
  for at, id in ids {
    invariant reports_calls(attempts) and has_every_call(attempts)
    invariant every call_handler(job, _) failed _ { ids[..at].has(job.id) }
    invariant every other in ids[..at] { @is_caught_up(watchlist, other, today) }
    invariant has_same_dates(old watchlist, watchlist)
    invariant counts_only_successes(old watchlist, watchlist)
    invariant adds_only_today(old watchlist, watchlist, today)
    invariant tracks_quarantines(old watchlist, watchlist, today)
    invariant every other: Text {
      ids[..at].has(other) or watchlist.get(other) == (old watchlist).get(other)
    }

    invariant every call_handler(job, _) returned _ { ids[..at].has(job.id) }
    invariant only_tried_releases_of(ids[..at])
    invariant every other in ids[..at] {
      if @owes_release(old watchlist, other, today) { has_tried_release(other) }
    }

    if @run_release(edit watchlist, id, today) is some(attempt) {
      attempts.push(attempt)
      prove @is_caught_up(watchlist, id, today)
      continue
    }

    // Each success uses up a step, so this is enough to climb the whole ladder.
    for climbed in 0..@steps.size {
      invariant reports_calls(attempts) and has_every_call(attempts)
      invariant every call_handler(job, _) failed _ { ids[..at].has(job.id) }
      invariant every other in ids[..at] { other == id or @is_caught_up(watchlist, other, today) }
      invariant @has_climbed(watchlist, id, climbed)
      invariant has_same_dates(old watchlist, watchlist)
      invariant counts_only_successes(old watchlist, watchlist)
      invariant adds_only_today(old watchlist, watchlist, today)
      invariant tracks_quarantines(old watchlist, watchlist, today)
      invariant every other: Text {
        other == id or ids[..at].has(other) or watchlist.get(other) == (old watchlist).get(other)
      }

      invariant every call_handler(job, _) returned _ { job.id == id or ids[..at].has(job.id) }
      invariant only_tried_releases_of(ids[..at]) and not @owes_release(watchlist, id, today)
      invariant every other in ids[..at] {
        if @owes_release(old watchlist, other, today) { has_tried_release(other) }
      }

      attempt = @run_next(edit watchlist, id, today) else break
      attempts.push(attempt)
      if attempt.outcome is :failed(_) { break }
    }

    prove @is_caught_up(watchlist, id, today)
  }

  attempts
}

// Runs one instrument's release if it's ready, or its next step if that's due by `today`, and
// otherwise returns none. Use this in place of `run_due` to save the watchlist, or to record
// calibrations, between one step and the next.
pub fn Ladder.run_next(self, edit watchlist: Watchlist, id: Str, today: Date) -> Attempt?
    fails FutureSuccess uses tasks {
  spec was = (old watchlist).get(id)

  claim call_handler.calls.size + call_releaser.calls.size <= 1

  // Unless the run is refused, a step's handler is called exactly when a step is due, and it's
  // called for that step.
  claim call_handler called == (succeeds and was is some(instrument) and @is_due(instrument, today))
  claim before call_handler(job, _) {
    job.id == id
      and was is some(instrument)
      and job.due == instrument.due
      and job.ladder_number == instrument.ladder_number
      and @due_action(instrument, today) == job.action
  }

  // Before the deadline's day, a run takes just the step that it would take with no deadline.
  claim if was is some(instrument) and not @is_past_deadline(instrument, today) {
    call_handler called == (@due_in_turn(instrument, today) is not none)
  }

  // However that day is found, no step goes early or out of turn but a quarantine, and only once
  // the instrument has had all the working days that the deadline allows.
  claim before call_handler(job, _) {
    was is some(instrument)
      and (@due_in_turn(instrument, today) == job.action
        or (job.action == :quarantine
          and @deadline is some(allowed)
          and @calendar.working_days_in(instrument.due.day_number() + 1, today.day_number())
            >= allowed))
  }

  // Whatever `next_step` says, no handler is called when that would do harm.
  claim before call_handler(job, _) {
    was is some(instrument) and is_harmless(job, instrument, today)
  }

  // Unless the run is refused, the release handler is called exactly when the instrument is ready.
  claim call_releaser called == (succeeds and @owes_release(old watchlist, id, today))
  claim before call_releaser(job, _) { job.id == id and is_ready_job(job, old watchlist, today) }

  // Whatever "ready" means, nothing is unlocked that this package would be chasing today.
  claim before call_releaser(_, _) {
    was is some(instrument) and instrument.quarantine is not none and not @is_due(instrument, today)
  }

  // Nor is anything unlocked until a calibration has dealt with what it was locked for.
  claim before call_releaser(job, _) { has_settled_quarantine(old watchlist, job.id) }

  claim counts_only_successes(old watchlist, watchlist)
  claim adds_only_today(old watchlist, watchlist, today)
  claim tracks_quarantines(old watchlist, watchlist, today)

  // A success goes last in `done`, with today's date, so the next step's delay counts from today.
  claim every call_handler(job, _) returned _ {
    job.id == id
      and watchlist.get(id) is some(now)
      and now.done.last() == Success { action: job.action, on: today }
  }

  // A step that fails is still the next one, and is still due, so the next call retries it.
  claim if call_handler failed _ {
    was is some(earlier)
      and watchlist.get(id) is some(later)
      and @next_step(later) == @next_step(earlier)
      and @due_action(later, today) == @due_action(earlier, today)
  }

  // The attempt that's returned, and the instrument's `failure`, say what really happened.
  claim if call_handler never called and call_releaser never called {
    (fails or result is none) and identical(watchlist, old watchlist)
  }

  claim every call_handler(job, _) returned _ {
    succeeds
      and result == Attempt { job, outcome: :succeeded }
      and watchlist.get(id)?.failure is none
  }

  claim every call_handler(job, _) failed problem {
    succeeds
      and result == Attempt { job, outcome: :failed(problem.reason) }
      and watchlist.get(id)?.failure is some(failure)
      and failure.action == job.action
      and failure.reason == problem.reason
      and failure.since
        == if was?.failure is some(earlier) and earlier.action == job.action {
          min(earlier.since, today)
        } else {
          today
        }
  }

  claim every call_releaser(job, _) returned _ {
    succeeds and result == Attempt { job, outcome: :succeeded }
  }

  claim every call_releaser(job, _) failed problem {
    succeeds and result == Attempt { job, outcome: :failed(problem.reason) }
  }

  // A step never makes an instrument ready.
  claim if @owes_release(watchlist, id, today) { @owes_release(old watchlist, id, today) }

  claim if call_handler never called { watchlist.get(id)?.failure == was?.failure }

  // Unless a step succeeded, there's no more to do for this instrument in this run.
  claim if succeeds
      and result is some(attempt)
      and attempt.outcome is :succeeded
      and attempt.job.action != :release {
    was is some(instrument)
      and @due_action(instrument, today) == attempt.job.action
      and has_done(watchlist, id, attempt.job.action)
  } else {
    fails or @is_caught_up(watchlist, id, today)
  }

  // It's refused exactly if its own instrument is stalled, and it never leaves one that wasn't so.
  claim fails == is_stalled(old watchlist, id, today)
  claim if fails problem {
    problem.id == id and explains_stall(problem, old watchlist, today) and call_handler never called
  }

  claim if succeeds { not is_stalled(watchlist, id, today) }

  claim watched.is_same_apart_from(id, old watchlist, watchlist)
  claim has_same_dates(old watchlist, watchlist)

  check_clock(watchlist, id, today)
  if @run_release(edit watchlist, id, today) is some(attempt) { return attempt }

  instrument = try watchlist.get(id)
  step = try @due_step(instrument, today)
  job = Job {
    action: step.action,
    id,
    due: instrument.due,
    ladder_number: instrument.ladder_number,
  }

  var outcome = Outcome.succeeded
  call_handler(job, step) catch e { outcome = :failed(e.reason) }
  watchlist.record_outcome(id, step.action, today, outcome)

  // This step shortens the proofs of the claims on `done`.
  prove every action: Action {
    has_done(watchlist, id, action)
      == (has_done(old watchlist, id, action) or (action == job.action and outcome is :succeeded))
  }

  Attempt { job, outcome }
}

// Releases an instrument if it's ready and the ladder has a release handler. Only an overdue
// instrument has a step that's due, so one that's ready has nothing else to run.
fn Ladder.run_release(self, edit watchlist: Watchlist, id: Str, today: Date) -> Attempt?
    uses tasks {
  claim call_releaser.calls.size == if @owes_release(old watchlist, id, today) { 1 } else { 0 }
  claim before call_releaser(job, _) { job.id == id and is_ready_job(job, old watchlist, today) }
  claim (result is not none) == @owes_release(old watchlist, id, today)
  claim if result is none { identical(watchlist, old watchlist) }
  claim if result is some(attempt) {
    attempt.job.id == id
      and is_ready_job(attempt.job, old watchlist, today)
      and match attempt.outcome {
        :succeeded => has_released(id)
        :failed(_) => has_failed_release(id)
      }
  }

  claim every call_releaser(job, _) returned _ { result == Attempt { job, outcome: :succeeded } }
  claim every call_releaser(job, _) failed problem {
    result == Attempt { job, outcome: :failed(problem.reason) }
  }

  // Nothing changes but this instrument's quarantine.
  claim tracks_quarantines(old watchlist, watchlist, today)
  claim watched.is_same_apart_from(id, old watchlist, watchlist)
  claim has_same_dates(old watchlist, watchlist)
  claim watchlist.get(id)?.done == (old watchlist).get(id)?.done
  claim watchlist.get(id)?.failure == (old watchlist).get(id)?.failure

  releaser = try @releaser
  instrument = try watchlist.get(id)
  quarantine = try instrument.quarantine
  if not instrument.is_ready(today) { return none }

  job = Job { action: :release, id, due: quarantine.due, ladder_number: quarantine.ladder_number }
  var outcome = Outcome.succeeded
  call_releaser(job, releaser) catch e { outcome = :failed(e.reason) }
  watchlist.record_release_outcome(id, today, outcome)
  Attempt { job, outcome }
}

claim never uses call_handler except [Ladder.run_next]
claim never uses call_releaser except [Ladder.run_due, Ladder.run_next]

spec fn Ladder.is_first_undone(self, at: Int, instrument: Instrument) -> Bool {
  0 <= at < @steps.size
    and not instrument.has_done(@steps[at].action)
    and @steps[..at].all(earlier => instrument.has_done(earlier.action))
}

spec fn Ladder.is_due(self, instrument: Instrument, today: Date) -> Bool {
  @next_step(instrument) is some(next) and not today.is_before(next.on)
}

// The instrument's quarantine step is still to come, and a deadline may bring it forward.
spec fn Ladder.awaits_deadline(self, instrument: Instrument) -> Bool {
  (any step in @steps { step.action == :quarantine })
    and not instrument.is_calibrated()
    and instrument.has_done(:notify_owner)
    and not instrument.has_done(:quarantine)
}

spec fn Ladder.is_past_deadline(self, instrument: Instrument, today: Date) -> Bool {
  @deadline_day(instrument) is some(day) and day.day_number() <= today.day_number()
}

// The step that would be due if the ladder had no deadline.
spec fn Ladder.due_in_turn(self, instrument: Instrument, today: Date) -> Action? {
  if @next_in_turn(instrument) is some(next) and not today.is_before(next.on) {
    next.action
  } else {
    none
  }
}

spec fn Ladder.due_action(self, instrument: Instrument, today: Date) -> Action? {
  if @is_past_deadline(instrument, today) { :quarantine } else { @due_in_turn(instrument, today) }
}

// At least this many steps are done. They're the first ones, unless a quarantine has overtaken one.
spec fn Ladder.has_climbed(self, watchlist: Watchlist, id: Str, count: Int) -> Bool {
  every at, step in @steps {
    if at < count {
      has_done(watchlist, id, step.action)
        or (at == count - 1 and any later, other in @steps {
          count <= later and other.action == :quarantine and has_done(watchlist, id, :quarantine)
        })
    }
  }
}

// Either no step is due for this instrument, or the one that's due has just been tried and failed.
spec fn Ladder.is_caught_up(self, watchlist: Watchlist, id: Str, today: Date) -> Bool {
  if watchlist.get(id) is some(instrument) and @due_action(instrument, today) is some(action) {
    has_failed(id, action)
  }
}

// The number of the first day that counts toward the next step's delay.
spec fn delay_start(instrument: Instrument) -> Int {
  if instrument.done.last() is some(latest) {
    latest.on.day_number()
  } else {
    instrument.due.day_number() + 1
  }
}

// The instrument isn't calibrated, and has a step that succeeded after today.
spec fn is_stalled(watchlist: Watchlist, id: Str, today: Date) -> Bool {
  watchlist.get(id) is some(instrument)
    and not instrument.is_calibrated()
    and any success in instrument.done { today.day_number() < success.on.day_number() }
}

// The error names a stalled instrument, and the day of its latest success.
spec fn explains_stall(problem: FutureSuccess, watchlist: Watchlist, today: Date) -> Bool {
  is_stalled(watchlist, problem.id, today)
    and watchlist.get(problem.id) is some(instrument)
    and instrument.done.any(success => success.on == problem.on)
    and instrument.done.all(success => success.on <= problem.on)
}

spec fn is_harmless(job: Job, instrument: Instrument, today: Date) -> Bool {
  not instrument.is_calibrated()
    and instrument.due.is_before(today)
    and not instrument.has_done(job.action)
    and (job.action != :quarantine or instrument.has_done(:notify_owner))
}

// A run changes no due date, no ladder's number and no calibration.
spec fn has_same_dates(earlier: Watchlist, later: Watchlist) -> Bool {
  every id: Text {
    later.get(id)?.due == earlier.get(id)?.due
      and later.get(id)?.ladder_number == earlier.get(id)?.ladder_number
      and later.get(id)?.last_calibration == earlier.get(id)?.last_calibration
      and later.get(id)?.replaced_dues == earlier.get(id)?.replaced_dues
  }
}

// A step becomes done if its handler succeeds, and in no other way.
spec fn counts_only_successes(earlier: Watchlist, later: Watchlist) -> Bool {
  every id: Text {
    every action: Action {
      has_done(later, id, action) == (has_done(earlier, id, action) or has_succeeded(id, action))
    }
  }
}

// A run leaves the earlier successes as they were, and any that it adds are dated today.
spec fn adds_only_today(earlier: Watchlist, later: Watchlist, today: Date) -> Bool {
  every id: Text {
    if earlier.get(id) is some(was) and later.get(id) is some(now) {
      was.done.size <= now.done.size and every at, success in now.done {
        if at < was.done.size { success == was.done[at] } else { success.on == today }
      }
    }
  }
}

spec fn has_done(watchlist: Watchlist, id: Str, action: Action) -> Bool {
  watchlist.get(id) is some(instrument) and instrument.has_done(action)
}

spec fn has_succeeded(id: Str, action: Action) -> Bool {
  any call_handler(job, _) returned _ { job.id == id and job.action == action }
}

spec fn has_failed(id: Str, action: Action) -> Bool {
  any call_handler(job, _) failed _ { job.id == id and job.action == action }
}

spec fn Ladder.owes_release(self, watchlist: Watchlist, id: Str, today: Date) -> Bool {
  @releaser is not none and watchlist.get(id) is some(instrument) and may_release(instrument, today)
}

// The job is the release of an instrument that's ready, for the ladder of its latest quarantine.
spec fn is_ready_job(job: Job, watchlist: Watchlist, today: Date) -> Bool {
  job.action == :release
    and watchlist.get(job.id) is some(instrument)
    and may_release(instrument, today)
    and instrument.quarantine?.due == job.due
    and instrument.quarantine?.ladder_number == job.ladder_number
}

// The due date for which the instrument was last quarantined is settled.
spec fn has_settled_quarantine(watchlist: Watchlist, id: Str) -> Bool {
  watchlist.get(id) is some(instrument)
    and instrument.quarantine is some(quarantine)
    and is_settled(instrument.last_calibration, quarantine.due)
}

// A quarantine changes if its step succeeds or its release is tried, and in no other way.
spec fn tracks_quarantines(earlier: Watchlist, later: Watchlist, today: Date) -> Bool {
  (every id: Text {
    later.get(id)?.quarantine == earlier.get(id)?.quarantine
      or has_succeeded(id, :quarantine)
      or has_tried_release(id)
  })
    and (every call_handler(job, _) returned _ {
      if job.action == :quarantine {
        earlier.get(job.id) is some(was)
          and later.get(job.id)?.quarantine == fresh_quarantine(was, today)
      }
    })
    and (every call_releaser(job, _) returned _ { later.get(job.id)?.quarantine is none })
    and every call_releaser(job, _) failed problem {
      earlier.get(job.id)?.quarantine is some(was)
        and later.get(job.id)?.quarantine == with_failure(was, today, problem.reason)
    }
}

spec fn only_tried_releases_of(ids: [Text]) -> Bool {
  (every call_releaser(job, _) returned _ { ids.has(job.id) })
    and every call_releaser(job, _) failed _ { ids.has(job.id) }
}

spec fn has_released(id: Str) -> Bool {
  any call_releaser(job, _) returned _ { job.id == id }
}

spec fn has_failed_release(id: Str) -> Bool {
  any call_releaser(job, _) failed _ { job.id == id }
}

spec fn has_tried_release(id: Str) -> Bool { has_released(id) or has_failed_release(id) }

// There are as many attempts as calls of handlers, and each says how such a call ended.
spec fn reports_calls(attempts: [Attempt]) -> Bool {
  attempts.size == call_handler.calls.size + call_releaser.calls.size
    and every attempt in attempts {
      match attempt.outcome {
        :succeeded if attempt.job.action == :release => has_released(attempt.job.id)
        :failed(_) if attempt.job.action == :release => has_failed_release(attempt.job.id)
        :succeeded => has_succeeded(attempt.job.id, attempt.job.action)
        :failed(_) => has_failed(attempt.job.id, attempt.job.action)
      }
    }
}

// No call of a handler is left out of the attempts, and each is there with its own job and reason.
spec fn has_every_call(attempts: [Attempt]) -> Bool {
  (every call_handler(job, _) returned _ { attempts.has(Attempt { job, outcome: :succeeded }) })
    and (every call_releaser(job, _) returned _ {
      attempts.has(Attempt { job, outcome: :succeeded })
    })
    and (every call_handler(job, _) failed problem {
      attempts.has(Attempt { job, outcome: :failed(problem.reason) })
    })
    and every call_releaser(job, _) failed problem {
      attempts.has(Attempt { job, outcome: :failed(problem.reason) })
    }
}
