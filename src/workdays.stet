// Which days a job may run on. It never runs on an excluded day. It may run at the weekend, but a
// run is only ever moved to a working day, which is neither.
import ./dates { Day, Weekday }

pub data Workdays { weekend: List<Weekday>, excluded: Set<Day> }

pub fn Workdays.is_working(self, day: Day) -> Bool {
  // Day 0 was a Thursday.
  claim result == not (@excluded.has(day) or @weekend.has(Weekday.all[(day + 3) % 7]))

  not @excluded.has(day) and not @weekend.has(dates.weekday_of(day))
}
