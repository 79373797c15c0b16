// Chases instruments that are past their calibration due date.

pub module

import ./watched
import ./workdays

pub type Calendar = workdays.Calendar
pub type Calibration = watched.Calibration
pub type Instrument = watched.Instrument
pub type WatchError = watched.WatchError
pub type Watchlist = watched.Watchlist
