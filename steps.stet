// What a step of the ladder is called, and what passes between the ladder and a handler.

import json { Json }
import time { Date }

// Names a step. The ladder only enforces that `notify_owner` comes before `quarantine`, so use
// those two for what they say, and `custom` for any other step, such as a second reminder.
// `release` isn't a step, and only names the job of a release handler.
pub type Action = notify_owner | copy_manager | quarantine | custom(Text) | release

pub Action is Json

Action is Shown {
  fn text(self) -> Text {
    match self {
      :notify_owner => "notify_owner"
      :copy_manager => "copy_manager"
      :quarantine => "quarantine"
      :custom(name) => "custom(\"{name}\")"
      :release => "release"
    }
  }
}

// What a handler is asked to do. A job only equals its own retries, so all four fields together can
// be an idempotency key. `ladder_number` tells an instrument's ladders apart, since a due date can
// return. A release has the due date and the number of the ladder that last quarantined it.
pub data Job { action: Action, id: Text, due: Date, ladder_number: Int = 0 }

// A handler fails with this to have its step or its release retried.
pub data StepFailed { reason: Text }

pub type Handler = later fn(Job) fails StepFailed

// The handler is private to this module, so the ladder can't call it without its claims seeing.
pub type Step { pub readonly action: Action, pub readonly delay: Size, handler: Handler }

pub fn Step.new(take action: Action, delay: Size, take handler: Handler) -> Step {
  Step { action, delay, handler }
}

// A claim can't name a stored handler, so this gives its calls a name.
pub fn call_handler(job: Job, step: Step) fails StepFailed {
  proved require job.action == step.action

  step.handler(job)
}

// A release handler, which is private for the same reason as a step's.
pub type Releaser { handler: Handler }

pub fn Releaser.new(take handler: Handler) -> Releaser { Releaser { handler } }

pub fn call_releaser(job: Job, releaser: Releaser) fails StepFailed {
  proved require job.action == :release

  releaser.handler(job)
}

pub type Outcome = succeeded | failed(reason: Text)

pub Outcome is Json

Outcome is Shown {
  fn text(self) -> Text {
    match self {
      :succeeded => "succeeded"
      :failed(reason) => "failed: {reason}"
    }
  }
}

// One call of a handler, and how it ended.
pub data Attempt { job: Job, outcome: Outcome }

expect "{Outcome.succeeded}, {Outcome.failed("no mail")}" == "succeeded, failed: no mail"
