// Chases instruments that are past their calibration due date. A Ladder has the lab's steps
// and their handlers, and a Watchlist has the instruments and how far each has climbed.
//
// This file has the public names. Its parts build a ladder, work out its days and run it. The
// watchlist is in watched.stet, the calendar in workdays.stet and the handlers in steps.stet.

pub module

part ladder, schedule, wrong_clock, run_due, run_next, releasing, run_terms, proofs/run_due

must only panic explicitly

import time { Date }

import ./steps { Releaser, Step, call_handler, call_releaser }
import ./watched { after_failed_release, fresh_quarantine, is_settled, may_release }
import ./workdays

pub type Calendar = workdays.Calendar

pub type Action = steps.Action
pub type Attempt = steps.Attempt
pub type Handler = steps.Handler
pub type Job = steps.Job
pub type Outcome = steps.Outcome
pub type StepFailed = steps.StepFailed

pub type Calibration = watched.Calibration
pub type Failure = watched.Failure
pub type Instrument = watched.Instrument
pub type Quarantine = watched.Quarantine
pub type Quarantined = watched.Quarantined
pub type ReleaseFailure = watched.ReleaseFailure
pub type Success = watched.Success
pub type WatchError = watched.WatchError
pub type Watchlist = watched.Watchlist

// No other code calls a handler, so the claims of these two cover every call.
claim never uses call_handler except [Ladder.run_next]
claim never uses call_releaser except [Ladder.run_due, Ladder.run_next]
