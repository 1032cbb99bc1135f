import ./helpers { day, days_where, office, span }

fn due_days(pattern: Pattern, first: Str, last: Str, excluded: [Str] = []) -> Text {
  days_where(span(first, last), each_day => pattern.is_due(each_day, office(excluded)))
}

test "the last working day of the month steps back over weekends and holidays" {
  expect due_days(:monthly(-1, :workday), "2027-01-01", "2027-05-31", ["2027-05-31"])
    == "01-29 02-26 03-31 04-30 05-28"
}

test "working days are counted from the start of the month, even if the span begins later" {
  expect due_days(:monthly(3, :workday), "2027-01-05", "2027-02-28", ["2027-01-01"])
    == "01-06 02-03"
}

test "a month that has no such day has no run" {
  expect due_days(:monthly(31, :day), "2028-01-01", "2028-04-30") == "01-31 03-31"
  expect due_days(:monthly(-1, :day), "2028-01-01", "2028-04-30") == "01-31 02-29 03-31 04-30"
  expect due_days(:monthly(5, :weekday(:fri)), "2027-01-01", "2027-04-30") == "01-29 04-30"
}

test "a holiday doesn't change which Tuesday is the second" {
  expect due_days(:monthly(2, :weekday(:tue)), "2027-01-01", "2027-01-31", ["2027-01-05"])
    == "01-12"
}

test "the other patterns" {
  expect due_days(:daily, "2027-01-01", "2027-01-03") == "01-01 01-02 01-03"
  expect due_days(:workdays, "2027-01-01", "2027-01-05", ["2027-01-04"]) == "01-01 01-05"
  expect due_days(:weekly([:mon, :sun]), "2027-01-01", "2027-01-10") == "01-03 01-04 01-10"
  expect due_days(:spaced(14, day("2027-01-20")), "2027-01-01", "2027-02-16") == "01-20 02-03"
  expect due_days(:once(day("2027-01-20")), "2027-01-01", "2027-02-16") == "01-20"
}
