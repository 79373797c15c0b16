// The lab's calendar. A working day is a Monday to Friday on which the lab isn't closed.

must only panic explicitly

import time { Date }

// 9999-12-31, which is the last day that a Date can hold.
pub const last_day = 2_932_896

// The claims that a day can't be found count up to `last_day`, so it mustn't be too early.
pub proof fn no_date_is_after_last_day(day: Date) { claim day.day_number() <= last_day }

pub type Calendar { closures: Set<Int> }

// The closures may be in any order, and may repeat or fall on a weekend.
pub fn Calendar.new(closures: [Date] = []) -> Calendar {
  claim every day: Date { result.is_closed(day) == closures.has(day) }

  var calendar = Calendar { closures: Set() }
  for day in closures { calendar.declare_closure(day) }

  calendar
}

pub fn Calendar.declare_closure(edit self, day: Date) {
  claim every other: Date {
    @is_closed(other) == (other == day or (old self).is_closed(other))
  }

  _ = @closures.add(day.day_number())
}

// Whether the lab has declared a closure on this day.
pub fn Calendar.is_closed(self, day: Date) -> Bool { @closures.has(day.day_number()) }

pub fn Calendar.is_working_day(self, day: Date) -> Bool {
  claim result == @works_on(day.day_number())

  day.weekday() <= 5 and not @is_closed(day)
}

// Returns the working day that comes once `count` working days have passed, of which `start` may be
// the first. So Friday + 1 and Saturday + 0 are both Monday. It's none only if that day would be
// after the year 9999.
pub fn Calendar.add_working_days(self, start: Date, count: Size) -> Date? {
  claim terminates
  claim if result is some(day) {
    @is_working_day(day)
      and start.day_number() <= day.day_number()
      and @working_days_in(start.day_number(), day.day_number()) == count
  }

  claim if result is none { @working_days_in(start.day_number(), last_day + 1) <= count }

  first = start.day_number()
  var passed = 0
  for number in first..last_day + 1 {
    // The day that's being looked at hasn't been counted yet.
    invariant passed == @working_days_in(first, number) and passed <= count

    day = Date.from_day_number(number)
    if @is_working_day(day) {
      if passed == count { return day }
      passed += 1
    }
  }

  none
}

// The claims count days by their numbers. Day 0 was a Thursday, so days 2 and 3 were a weekend.
pub spec fn Calendar.works_on(self, number: Int) -> Bool {
  number.floor_mod(7) != 2 and number.floor_mod(7) != 3 and not @closures.has(number)
}

// Counts the working days from day `first` up to, but not including, day `end`.
pub spec fn Calendar.working_days_in(self, first: Int, end: Int) -> Int {
  range_list(first, end).count(number => @works_on(number))
}
