// What a step of the ladder is called, and what passes between the ladder and a handler.

import json { Json }
import time { Date }

// Names a step. The ladder only enforces that `notify_owner` comes before `quarantine`, so use
// those two for what they say, and `custom` for any other step, such as a second reminder.
pub type Action = notify_owner | copy_manager | quarantine | custom(Text)

pub Action is Json

Action is Shown {
  fn text(self) -> Text {
    match self {
      :notify_owner => "notify_owner"
      :copy_manager => "copy_manager"
      :quarantine => "quarantine"
      :custom(name) => "custom(\"{name}\")"
    }
  }
}

// What a handler is asked to do. The three fields stay the same on a retry, so together they can be
// an idempotency key.
pub data Job { action: Action, id: Text, due: Date }

// A handler fails with this to have its step retried.
pub data StepFailed { reason: Text }

pub type Handler = later fn(Job) fails StepFailed

pub type Outcome = succeeded | failed(reason: Text)

pub Outcome is Json

Outcome is Shown {
  fn text(self) -> Text {
    match self {
      :succeeded => "succeeded"
      :failed(reason) => "failed: {reason}"
    }
  }
}

// One call of a handler, and how it ended.
pub data Attempt { job: Job, outcome: Outcome }

expect "{Outcome.succeeded}, {Outcome.failed("no mail")}" == "succeeded, failed: no mail"
