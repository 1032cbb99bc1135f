// Which days a job may run on. It never runs on an excluded day. It may run at the weekend, but a
// run is only ever moved to a working day, which is neither.
import ./dates { Day, Weekday }

pub data Workdays { weekend: List<Weekday>, excluded: Set<Day> }

pub fn Workdays.is_working(self, day: Day) -> Bool {
  // Day 0 was a Thursday.
  claim result == not (@excluded.has(day) or @weekend.has(Weekday.all[(day + 3) % 7]))

  not @excluded.has(day) and not @weekend.has(dates.weekday_of(day))
}

// Whether a day may have a run. An overnight one is delayed past midnight, so it starts on the next
// day, and that mustn't be excluded either.
pub fn Workdays.allows(self, day: Day, is_overnight: Bool) -> Bool {
  claim result == not any off in @excluded { off == day or (is_overnight and off == day + 1) }

  starts_on_excluded = is_overnight and Day.of(day + 1) is some(next) and @excluded.has(next)
  not @excluded.has(day) and not starts_on_excluded
}

// Whether a run that can move may stop on a day.
pub fn Workdays.suits(self, day: Day, is_overnight: Bool) -> Bool {
  claim result == (@is_working(day) and @allows(day, is_overnight))

  @is_working(day) and (not is_overnight or @allows(day, is_overnight))
}
