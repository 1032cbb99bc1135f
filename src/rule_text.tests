fn parse_line(line: Str) -> Rule {
  lower = line.lower_ascii()
  parse(lower.words().list())
}

expect format(parse_line("monthly -1 workday in dec,mar at 18:00,06:00,18:00 or previous"))
  == "monthly last workday IN mar,dec AT 06:00,18:00 OR previous"

expect parse_line("monthly 2 tue at 00:01")
  == Rule { pattern: :monthly(2, :weekday(:tue)), times: [1] }

test "a malformed rule is refused" {
  line = each(
    "",
    "daily",
    "daily at",
    "at 09:00",
    "in jan at 09:00",
    "daily at 9",
    "daily at 09:00 or",
    "daily at 09:00 or stay",
    "daily in smarch at 09:00",
    "monthly 0 day at 09:00",
    "monthly 32 day at 09:00",
    "monthly 1 week at 09:00",
    "every 0 days from 2027-01-01 at 09:00",
  )
  expect parse_line(line) fails Refusal { code: :bad, .. }
}

test "a rule reads back as it was written" (
  pattern: Pattern,
  weekday: Weekday,
  month: Month?,
  time: TimeOfDay,
  move: Move,
) {
  rule = Rule {
    pattern: if pattern is :weekly(_) { :weekly([weekday]) } else { pattern },
    months: if month is some(only) { [only] } else { none },
    times: [time],
    move,
  }

  expect parse_line(format(rule)) == rule
}
