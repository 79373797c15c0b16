// The recall ladder: its steps, and when each is due for an instrument.

must only panic explicitly

import time { Date }

import ./steps { Action, Handler }
import ./watched { Instrument }
import ./workdays { Calendar }

type Step { action: Action, delay: Size, handler: Handler }

// A step's day is worked out each time that it's needed, so a closure that's declared on `calendar`
// also moves the steps that are already waiting.
pub type Ladder { pub calendar: Calendar, steps: List<Step> }
  claim every at, step in @steps {
    if step.action == :quarantine { @steps[..at].any(earlier => earlier.action == :notify_owner) }
  }

pub type LadderError = repeated_step(Action) | quarantine_before_notice

LadderError is Shown {
  fn text(self) -> Text {
    match self {
      :repeated_step(action) => "the ladder already has the step {action}"
      :quarantine_before_notice => "the owner's notice has to come before quarantine"
    }
  }
}

// A ladder keeps its handlers, so it has to be made and used inside `runs.keeping`.
pub fn Ladder.new(take calendar: Calendar) -> Ladder { Ladder { calendar, steps: [] } }

// Adds a step after the others. Its delay is in working days, and counts from the day that the step
// before it succeeded. The first step's counts from the first day that the instrument is overdue.
pub fn Ladder.add_step(edit self, take action: Action, delay: Size, take handler: Handler)
    fails LadderError {
  if @has_step(action) { fail :repeated_step(action) }
  if action == :quarantine and not @has_step(:notify_owner) { fail :quarantine_before_notice }
  @steps.push(Step { action, delay, handler })
}

fn Ladder.has_step(self, action: Action) -> Bool { @steps.any(step => step.action == action) }

// A step, and the first day on which it may run.
pub data NextStep { action: Action, on: Date }

// Returns the first step that hasn't succeeded. It's none if the instrument is calibrated, if every
// step is done, or if the step's day would be after the year 9999.
pub fn Ladder.next_step(self, instrument: Instrument) -> NextStep? {
  step = try @first_undone(instrument)
  NextStep { action: step.action, on: try @day_of(step, instrument) }
}

fn Ladder.first_undone(self, instrument: Instrument) -> read Step? {
  if instrument.is_calibrated() { return none }
  @steps.first_where(step => not instrument.has_done(step.action))
}

fn Ladder.day_of(self, step: Step, instrument: Instrument) -> Date? {
  start = instrument.done.last()?.on else try instrument.due.plus_days(1)
  @calendar.add_working_days(start, step.delay)
}
