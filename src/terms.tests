import ./support/dates { day, ended, moment }

test "a past tie blocks through its second anniversary" {
  expect ended("2025-03-01").blocks_on(day("2027-03-01"))
  expect not ended("2025-03-01").blocks_on(day("2027-03-02"))
  expect ended("2025-12-31").blocks_on(day("2027-01-01"))
  expect not ended("2024-12-31").blocks_on(day("2027-01-01"))
}

test "leap days" {
  expect ended("2024-02-29").last_day() == day("2026-02-28")
  expect not ended("2024-02-29").blocks_on(day("2026-03-01"))
  expect ended("2026-03-01").blocks_on(day("2028-03-01"))
}

test "an end date at either end of the calendar" {
  expect ended("9999-12-31").blocks_on(day(each("2027-03-01", "9999-12-31")))
  expect not ended("0000-01-01").blocks_on(day("2027-03-01"))
}

test "the two years are never less than 730 days, or more than 731" {
  for end in day("2023-01-01").through(day("2028-12-31")) {
    expect Term.ended(end).blocks_on(end.plus_days(730) else never)
    expect not Term.ended(end).blocks_on(end.plus_days(732) else never)
  }
}

test "a day is only over once it's over everywhere" {
  expect day_at(moment("2027-03-02T11:59:59Z")) == day("2027-03-01")
  expect day_at(moment("2027-03-02T12:00:00Z")) == day("2027-03-02")
}

test "a day has come once it has come anywhere" {
  expect is_in_future(day("2027-03-02"), moment("2027-03-01T09:59:59Z"))
  expect not is_in_future(day("2027-03-02"), moment("2027-03-01T10:00:00Z"))
}
