// The days on which a repeat rule is due, before any run is moved or dropped.
import ./dates { Day, Span, Weekday }
import ./workdays { Workdays }

// 1 is the first in the month, and -1 is the last.
pub type Position = Int where -31 <= it <= 31 and it != 0

// Which of a month's days a position counts.
pub type Kind = day | workday | weekday(Weekday)

pub type Interval = Int where it >= 1

pub type Pattern =
  | daily
  | workdays
  | weekly(List<Weekday>)
  | monthly(Position, Kind)
  | spaced(days: Interval, start: Day)
  | once(Day)

pub fn Pattern.is_due(self, day: Day, workdays: Workdays) -> Bool {
  // The last working day of a month is the one that no other working day of that month follows.
  claim if self is :monthly(-1, :workday) {
    result
      == (workdays.is_working(day) and every later in day + 1..=dates.month_around(day).last {
        not workdays.is_working(later)
      })
  }

  match self {
    :daily => true
    :workdays => workdays.is_working(day)
    :weekly(weekdays) => weekdays.has(dates.weekday_of(day))
    :monthly(position, kind) => {
      if not kind.includes(day, workdays) { return false }
      month = dates.month_around(day)
      counted = if position > 0 {
        Span { ..month, last: day }
      } else {
        Span { ..month, first: day }
      }

      kind.count_in(counted, workdays) == position.abs()
    }
    :spaced(days, start) => day >= start and (day - start) % days == 0
    :once(only) => day == only
  }
}

fn Kind.includes(self, day: Day, workdays: Workdays) -> Bool {
  match self {
    :day => true
    :workday => workdays.is_working(day)
    :weekday(weekday) => dates.weekday_of(day) == weekday
  }
}

fn Kind.count_in(self, span: Span, workdays: Workdays) -> Size {
  claim if @includes(span.first, workdays) {
    (result == 1) == every later in span.first + 1..=span.last { not @includes(later, workdays) }
  }

  var count = 0
  for day in span.first..span.last + 1 {
    invariant if day > span.first and @includes(span.first, workdays) {
      count >= 1
        and (count == 1) == every later in span.first + 1..day { not @includes(later, workdays) }
    }

    if @includes(day, workdays) { count += 1 }
  }

  count
}
