// Chases instruments that are past their calibration due date.

pub module

import ./workdays

pub type Calendar = workdays.Calendar
