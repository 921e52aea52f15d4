fn at(text: Str) -> Moment { time.parse(text) else panic("that's a time") }

const autumn = Quarter { year: 2026, number: 4 }

test "a quarter reads back as it's written" (quarter: Quarter) {
  expect Quarter.read("{quarter}") == quarter
}

test "other text isn't a quarter" {
  expect Quarter.read(each("", "2026", "2026-Q0", "2026-Q5", "26-Q1", "2026-Q01", "+026-Q1"))
    is none
}

test "a quarter has its first and last moments, and nothing around them" {
  expect not autumn.has(at("2026-09-30T23:59:59.999Z"))
  expect autumn.has(at("2026-10-01T00:00:00Z"))
  expect autumn.has(at("2026-12-31T23:59:59.999Z"))
  expect not autumn.has(at("2027-01-01T00:00:00Z"))
}

test "every day is in exactly one of its year's quarters" (day: time.Date) {
  numbers: [QuarterNumber] = [1, 2, 3, 4]
  expect numbers.count(number => Quarter { year: day.year, number }.has(day.start_of_day())) == 1
}

test "all of a day is in the quarter of its month" (day: time.Date) {
  quarter = Quarter { year: day.year, number: (day.month + 2) / 3 }
  expect quarter.has(day.start_of_day()) and quarter.has(day.start_of_day() + 24h - 1us)
}

test "the cutoff can't come before the quarter is over" {
  expect Period.of(autumn, at("2026-12-31T23:59:59Z")) is none
  expect Period.of(autumn, at("2027-01-01T00:00:00Z")) is not none
}
