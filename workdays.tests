import ./dates { date, march }

// The lab is closed from Good Friday to Easter Monday.
fn in_march(start: Int, count: Size) -> Int? {
  Calendar.new([march(29), march(26)]).add_working_days(march(start), count)?.day
}

test in_march {
  1, 0  => 1
  1, 4  => 5
  5, 1  => 8
  1, 10 => 15
  6, 0  => 8
  7, 0  => 8
  6, 1  => 9
  25, 1 => 30
  26, 0 => 30
  24, 3 => 31
}

test "a closure that repeats or falls on a weekend takes no extra day" {
  calendar = Calendar.new([march(8), march(6), march(8)])
  expect calendar.add_working_days(march(5), 1) == march(9)
}

test "counting crosses a year's end, a leap day and 1970" {
  calendar = Calendar.new(date("2027-12-24").through(date("2028-01-03")))
  expect calendar.add_working_days(date("2027-12-23"), 1) == date("2028-01-04")
  expect calendar.add_working_days(date("2028-02-28"), 2) == date("2028-03-01")
  expect calendar.add_working_days(date("1969-12-26"), 5) == date("1970-01-02")
}

test "there is no day after the year 9999" {
  calendar = Calendar.new()
  expect calendar.add_working_days(date("9999-12-30"), 1) == date("9999-12-31")
  expect calendar.add_working_days(date("9999-12-30"), each(2, 1 << 56)) is none
}

type Offset = Int where 0 <= it <= 40

test "the result is a working day, with exactly n before it" (
  start_offset: Offset,
  count: Offset,
  closed_offsets: List<Offset>,
) {
  days = march(1).through(date("2027-08-31"))
  closures = closed_offsets.map(offset => days[offset])
  working = days[start_offset..].filter(day => day.weekday() < 6 and not closures.has(day))
  expect Calendar.new(closures).add_working_days(days[start_offset], count) == working[count]
}
