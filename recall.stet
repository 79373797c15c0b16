// Chases instruments that are past their calibration due date. A Ladder has the lab's steps
// and their handlers, and a Watchlist has the instruments and how far each has climbed.

pub module

must only panic explicitly

import time { Date }

import ./steps
import ./watched
import ./workdays

pub type Calendar = workdays.Calendar

pub type Action = steps.Action
pub type Attempt = steps.Attempt
pub type Handler = steps.Handler
pub type Job = steps.Job
pub type Outcome = steps.Outcome
pub type StepFailed = steps.StepFailed

pub type Calibration = watched.Calibration
pub type Failure = watched.Failure
pub type Instrument = watched.Instrument
pub type Success = watched.Success
pub type WatchError = watched.WatchError
pub type Watchlist = watched.Watchlist

type Step { action: Action, delay: Size, handler: Handler }

// A step's day is worked out each time that it's needed, so a closure that's declared on `calendar`
// also moves the steps that are already waiting.
pub type Ladder { pub calendar: Calendar, steps: List<Step> }
  claim every at, step in @steps {
    if step.action == :quarantine { @steps[..at].any(earlier => earlier.action == :notify_owner) }
  }

pub type LadderError = repeated_step(Action) | quarantine_before_notice

LadderError is Shown {
  fn text(self) -> Text {
    match self {
      :repeated_step(action) => "the ladder already has the step {action}"
      :quarantine_before_notice => "the owner's notice has to come before quarantine"
    }
  }
}

// A ladder keeps its handlers, so it has to be made and used inside `runs.keeping`.
pub fn Ladder.new(take calendar: Calendar) -> Ladder { Ladder { calendar, steps: [] } }

// Adds a step after the others. Its delay is in working days, and counts from the day that the step
// before it succeeded. The first step's counts from the first day that the instrument is overdue.
pub fn Ladder.add_step(edit self, take action: Action, delay: Size, take handler: Handler)
    fails LadderError {
  if @has_step(action) { fail :repeated_step(action) }
  if action == :quarantine and not @has_step(:notify_owner) { fail :quarantine_before_notice }
  @steps.push(Step { action, delay, handler })
}

fn Ladder.has_step(self, action: Action) -> Bool { @steps.any(step => step.action == action) }

// A step, and the first day on which it may run.
pub data NextStep { action: Action, on: Date }

// Returns the first step that hasn't succeeded. It's none if the instrument is calibrated, if every
// step is done, or if the step's day would be after the year 9999.
pub fn Ladder.next_step(self, instrument: Instrument) -> NextStep? {
  step = try @first_undone(instrument)
  NextStep { action: step.action, on: try @day_of(step, instrument) }
}

fn Ladder.first_undone(self, instrument: Instrument) -> read Step? {
  if instrument.is_calibrated() { return none }
  @steps.first_where(step => not instrument.has_done(step.action))
}

fn Ladder.day_of(self, step: Step, instrument: Instrument) -> Date? {
  start = instrument.done.last()?.on else try instrument.due.plus_days(1)
  @calendar.add_working_days(start, step.delay)
}

// Runs every step that's due by `today`, and returns the attempts in order. An instrument climbs
// until it reaches a step that isn't due or that fails, and the next call retries that one.
pub fn Ladder.run_due(self, edit watchlist: Watchlist, today: Date) -> List<Attempt> uses tasks {
  var attempts = List<Attempt>()
  for id in watchlist.ids() {
    // Each success uses up a step, so this is enough to climb the whole ladder.
    for _ in 0..@steps.size {
      attempt = @run_next(edit watchlist, id, today) else break
      attempts.push(attempt)
      if attempt.outcome is :failed(_) { break }
    }
  }

  attempts
}

// Runs one instrument's next step, or returns none if it has none that's due by `today`. Use this
// in place of `run_due` to save the watchlist, or to record calibrations, between one step and the
// next.
pub fn Ladder.run_next(self, edit watchlist: Watchlist, id: Str, today: Date) -> Attempt?
    uses tasks {
  instrument = try watchlist.get(id)
  step = try @first_undone(instrument)
  if today.is_before(try @day_of(step, instrument)) { return none }

  job = Job { action: step.action, id, due: instrument.due }
  var outcome = Outcome.succeeded
  call_handler(job, step) catch e { outcome = :failed(e.reason) }
  watchlist.record_outcome(id, step.action, today, outcome)
  Attempt { job, outcome }
}

// A claim can't name a stored handler, so this gives its calls a name.
fn call_handler(job: Job, step: Step) fails StepFailed { step.handler(job) }
