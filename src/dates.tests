expect parse_day("1970-01-01") == 0
expect parse_day("9998-12-31") == last_day
expect parse_day(each("1969-12-31", "9999-01-01", "2027-02-29", "2027-1-1", "")) is none

expect parse_time("23:59") == 1_439
expect parse_time(each("24:00", "2:30", "02:60", "02:30:00", "")) is none

expect parse_offset("-03:30") == -210
expect parse_offset(each("01:00", "+18:01", "-18:01", "+-1:00", "")) is none

expect parse_instant("1970-01-02t00:01z") == 1_441
expect parse_instant(each("2027-03-28T01:00", "2027-03-28Z", "2027-03-28T01:00+01:00")) is none

expect format_instant(-1) == "1969-12-31T23:59Z"

test "what's written reads back the same" (day: Day, minutes: TimeOfDay, offset: Offset) {
  instant = day * minutes_per_day + minutes
  expect parse_instant(format_instant(instant)) == instant
  expect parse_offset(format_offset(offset)) == offset
}

expect weekday_of(0) == :thu and month_of(0) == :jan and month_of(last_day) == :dec

// The calendar repeats every 400 years, so this tries every kind of month.
test "the month around a day runs from one first of the month to just before the next" {
  for day in 0..146_097 {
    month = month_around(day)
    expect date_of(month.first) == date_of(day).with_day(1)
    expect date_of(month.last + 1) == date_of(month.first).plus_months(1)
  }

  expect month_around(last_day).last == last_day
}
