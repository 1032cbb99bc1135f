// The days on which a rule is due, before any run is moved or dropped.
import ./dates { Day, Span, Weekday }
import ./workdays { Workdays }

// 1 is the first in the month, and -1 is the last.
pub type Position = Int where -31 <= it <= 31 and it != 0

// Which of a month's days a position counts.
pub type Kind = day | workday | weekday(Weekday)

pub type Interval = Int where it >= 1

pub type Pattern =
  | daily
  | workdays
  | weekly(List<Weekday>)
  | monthly(Position, Kind)
  | spaced(days: Interval, start: Day)
  | once(Day)

// The last working day of a month is the one that no other working day of that month follows.
pub spec fn is_last_workday(day: Day, workdays: Workdays) -> Bool {
  workdays.is_working(day) and every later: Day {
    if later > day and dates.in_same_month(day, later) { not workdays.is_working(later) }
  }
}

// Whether a position counts this day.
spec fn is_of_kind(kind: Kind, day: Int, workdays: Workdays) -> Bool {
  0 <= day <= dates.last_day and match kind {
    :day => true
    :workday => workdays.is_working(day)
    :weekday(weekday) => dates.weekday_of(day) == weekday
  }
}

spec fn number_of_kind(kind: Kind, from: Int, until: Int, workdays: Workdays) -> Int {
  range_list(from, until).count(day => is_of_kind(kind, day, workdays))
}

pub fn Pattern.is_due(self, day: Day, workdays: Workdays) -> Bool {
  claim if self is :monthly(-1, :workday) { result == is_last_workday(day, workdays) }

  // The third of a kind has two before it in its month, and the third from the end has two after.
  claim if self is :monthly(position, kind) {
    result
      == (is_of_kind(kind, day, workdays)
        and if position > 0 {
          number_of_kind(kind, dates.month_around(day).first, day, workdays) == position - 1
        } else {
          number_of_kind(kind, day + 1, dates.month_around(day).last + 1, workdays) == -position - 1
        })
  }

  claim if self is :daily { result }
  claim if self is :workdays { result == workdays.is_working(day) }
  claim if self is :weekly(weekdays) {
    result == any each in weekdays { Int(each) == (day + 3) % 7 }
  }

  claim if self is :spaced(days, start) {
    result == any gaps: Day { day == start + gaps * days }
  }

  claim if self is :once(only) { result == (day == only) }

  match self {
    :daily => true
    :workdays => workdays.is_working(day)
    :weekly(weekdays) => weekdays.has(dates.weekday_of(day))
    :monthly(position, kind) => {
      if not kind.includes(day, workdays) { return false }
      month = dates.month_around(day)
      counted = if position > 0 {
        Span { ..month, last: day }
      } else {
        Span { ..month, first: day }
      }

      kind.count_in(counted, workdays) == position.abs()
    }
    :spaced(days, start) => day >= start and (day - start) % days == 0
    :once(only) => day == only
  }
}

fn Kind.includes(self, day: Day, workdays: Workdays) -> Bool {
  match self {
    :day => true
    :workday => workdays.is_working(day)
    :weekday(weekday) => dates.weekday_of(day) == weekday
  }
}

fn Kind.count_in(self, span: Span, workdays: Workdays) -> Size {
  claim result == number_of_kind(self, span.first, span.last + 1, workdays)
  claim if @includes(span.first, workdays) {
    (result == 1) == every later in span.first + 1..=span.last { not @includes(later, workdays) }
  }

  var count = 0
  for day in span.first..span.last + 1 {
    invariant if day > span.first and @includes(span.first, workdays) {
      count >= 1
        and (count == 1) == every later in span.first + 1..day { not @includes(later, workdays) }
    }

    if @includes(day, workdays) { count += 1 }
  }

  count
}
