import ./helpers { day, days_where, office, span }

const christmas: List<Str> = ["2027-12-24", "2027-12-27", "2027-12-28"]

fn firing_days(rule: Rule, first: Str, last: Str, excluded: [Str]) -> Text {
  days_where(span(first, last), each_day => rule.fires_on(each_day, office(excluded)))
}

fn rule_of(pattern: Pattern, move: Move) -> Rule { Rule { pattern, times: [0], move } }

test "a run moves past a weekend and further holidays, in either direction" {
  forward = rule_of(:monthly(24, :day), :next)
  expect firing_days(forward, "2027-12-01", "2027-12-31", christmas) == "12-29"
  expect forward.moved_from(day("2027-12-29"), office(christmas)) == day("2027-12-24")

  back = rule_of(:monthly(28, :day), :previous)
  expect firing_days(back, "2027-12-01", "2027-12-31", christmas) == "12-23"
}

test "a run that stays is kept at the weekend and dropped on a holiday" {
  expect firing_days(rule_of(:daily, :stay), "2027-12-23", "2027-12-29", christmas)
    == "12-23 12-25 12-26 12-29"
}

test "a run can be moved into a month that its rule doesn't list" {
  new_year = Rule { ..rule_of(:monthly(1, :day), :previous), months: [:jan] }
  expect firing_days(new_year, "2027-01-01", "2027-12-31", ["2027-01-01"]) == "12-31"
}

test "the search stops at the ends of the calendar" {
  expect not rule_of(:once(100), :next).fires_on(0, office([]))
  expect not rule_of(:once(100), :previous).fires_on(dates.last_day, office([]))
}

// Wednesday 12 May is excluded, and so is Saturday the 15th.
fn overnight_days(pattern: Pattern, move: Move) -> Text {
  workdays = office(["2027-05-12", "2027-05-15"])
  days_where(span("2027-05-10", "2027-05-17"), each_day => {
    rule_of(pattern, move).fires_on(each_day, workdays, is_overnight: true)
  })
}

test "an overnight run that stays is dropped on a holiday, and on the night before one" {
  expect overnight_days(:daily, :stay) == "05-10 05-13 05-16 05-17"
}

test "an overnight run moves until neither of its days is excluded" {
  due = each(11, 12)
  expect overnight_days(:monthly(due, :day), :previous) == "05-10"
  expect overnight_days(:monthly(due, :day), :next) == "05-13"
  expect overnight_days(:monthly(14, :day), :next) == "05-17"
}

test "an overnight run that's counted in working days moves that way, unless it has an OR" {
  // Both positions are Tuesday the 11th.
  expect overnight_days(:monthly(7, :workday), :stay) == "05-13"
  expect overnight_days(:monthly(-14, :workday), :stay) == "05-10"
  expect overnight_days(:monthly(-14, :workday), :next) == "05-13"
}
