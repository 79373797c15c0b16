// Chases instruments that are past their calibration due date.

pub module

import ./ladder
import ./steps
import ./watched
import ./workdays

pub type Calendar = workdays.Calendar

pub type Action = steps.Action
pub type Handler = steps.Handler
pub type Job = steps.Job
pub type StepFailed = steps.StepFailed

pub type Ladder = ladder.Ladder
pub type LadderError = ladder.LadderError
pub type NextStep = ladder.NextStep

pub type Calibration = watched.Calibration
pub type Instrument = watched.Instrument
pub type Success = watched.Success
pub type WatchError = watched.WatchError
pub type Watchlist = watched.Watchlist
