// Shorthand that several modules' tests share.
import ./dates { Day, Span }
import ./workdays { Workdays }

pub fn day(text: Str) -> Day { dates.parse_day(text) else panic("bad day") }

pub fn span(first: Str, last: Str) -> Span { Span { first: day(first), last: day(last) } }

// A week of Monday to Friday, less these days.
pub fn office(excluded: [Str]) -> Workdays {
  Workdays { weekend: [:sat, :sun], excluded: Set.of(excluded.map(text => day(text))) }
}

// Lists the days of a span that pass a test, as in "01-29 02-26".
pub fn days_where(days: Span, test: fn(Day) -> Bool) -> Text {
  var found = List<Text>()
  for each_day in days.first..=days.last {
    if test(each_day) { found.push("{dates.date_of(each_day)}"[5..]) }
  }

  found.join(" ")
}
