// Builds a ladder from its steps, its deadline and its release handler.

part of recall

// A step's day is worked out each time that it's needed, so a closure that's declared on `calendar`
// also moves the steps that are already waiting.
pub type Ladder { pub calendar: Calendar, steps: List<Step>, releaser: Releaser?, deadline: Size? }
  claim every step in @steps { step.action != :release }
  claim every at, step in @steps {
    if step.action == :quarantine { @steps[..at].any(earlier => earlier.action == :notify_owner) }
  }

  // Progress is kept by action, so the second of two steps with the same one would never run.
  claim every at, step in @steps { @steps[..at].all(earlier => earlier.action != step.action) }

pub type LadderError =
  | repeated_step(Action)
  | quarantine_before_notice
  | release_as_step
  | repeated_release_handler

LadderError is Shown {
  fn text(self) -> Text {
    match self {
      :repeated_step(action) => "the ladder already has the step {action}"
      :quarantine_before_notice => "the owner's notice has to come before quarantine"
      :release_as_step => "a release isn't a step, so add its handler with add_release_handler"
      :repeated_release_handler => "the ladder already has a release handler"
    }
  }
}

// A ladder keeps its handlers, so it has to be made and used inside `runs.keeping`.
pub fn Ladder.new(take calendar: Calendar) -> Ladder {
  claim identical(result.calendar, old calendar) and result.steps.is_empty()
  claim result.releaser is none and result.deadline is none

  Ladder { calendar, steps: [], releaser: none, deadline: none }
}

// Adds a step after the others. Its delay is in working days, and counts from the day that the step
// before it succeeded. The first step's counts from the first day that the instrument is overdue.
pub fn Ladder.add_step(edit self, take action: Action, delay: Size, take handler: Handler)
    fails LadderError {
  spec before = (old @steps).map(step => (step.action, step.delay))

  claim fails
    == ((old @steps).any(step => step.action == action)
      or action == :release
      or (action == :quarantine and (old @steps).all(step => step.action != :notify_owner)))
  claim @steps.map(step => (step.action, step.delay))
    == if succeeds { before + [(action, delay)] } else { before }
  claim identical(@calendar, old @calendar)
  claim (@releaser is none) == (old @releaser is none)
  claim @deadline == old @deadline

  if action == :release { fail :release_as_step }
  if @has_step(action) { fail :repeated_step(action) }
  if action == :quarantine and not @has_step(:notify_owner) { fail :quarantine_before_notice }
  @steps.push(Step.new(action, delay, handler))
}

fn Ladder.has_step(self, action: Action) -> Bool { @steps.any(step => step.action == action) }

// Gives the ladder the handler that unlocks an instrument, once that's ready to leave quarantine.
pub fn Ladder.add_release_handler(edit self, take handler: Handler) fails LadderError {
  claim fails == (old @releaser is not none)
  claim @releaser is not none
  claim @steps.map(step => (step.action, step.delay))
    == (old @steps).map(step => (step.action, step.delay))
  claim identical(@calendar, old @calendar)
  claim @deadline == old @deadline

  if @releaser is not none { fail :repeated_release_handler }
  @releaser = Releaser.new(handler)
}

// Sets the number of working days after which quarantine overtakes any step but the owner's notice.
// Like the first step's delay, it counts from the first day that the instrument is overdue.
pub fn Ladder.set_deadline(edit self, working_days: Size) {
  claim @deadline == working_days
  claim @steps.map(step => (step.action, step.delay))
    == (old @steps).map(step => (step.action, step.delay))
  claim identical(@calendar, old @calendar)
  claim (@releaser is none) == (old @releaser is none)

  @deadline = working_days
}
