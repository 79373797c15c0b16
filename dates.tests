import time { Date }

pub fn date(text: Str) -> Date { Date.parse(text) else panic("not a date: {text}") }

// March 2027 begins on a Monday, so its weekends are the 6th and 7th, the 13th and 14th, and so on.
pub fn march(day: Int) -> Date {
  Date.of(2027, 3, day) else panic("not a day of March: {day}")
}

pub fn april(day: Int) -> Date {
  Date.of(2027, 4, day) else panic("not a day of April: {day}")
}

pub fn may(day: Int) -> Date { Date.of(2027, 5, day) else panic("not a day of May: {day}") }
