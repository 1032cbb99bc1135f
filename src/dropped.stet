// Finds the runs that an operator might expect and won't get, so that a preview can list them.
import ./dates { Day, Instant }
import ./planner { Job }
import ./repeats { Rule }

pub table Reason | word: Str {
  excluded       | "excluded-day"
  canceled       | "canceled"
  moved_out      | "moved-out-of-span"
  no_such_day    | "no-such-day-this-month"  // This is listed on the month's last day.
  time_passed    | "time-passed"
}

pub data Dropped { day: Day, reason: Reason }

// Lists them in order, from `today` to the end of the span. A run that was missed is listed
// whatever its day.
pub fn find(job: Job, today: Int, missed: Instant?) -> List<Dropped> {
  missed_day = missed.map(start => job.zone.day_at(start))
  days = List.filled_by(job.span.size(), i => Day(job.span.first + i))
  first_working = days.first_where(day => job.workdays.is_working(day))
  last_working = days.last_where(day => job.workdays.is_working(day))

  var found = List<Dropped>()
  for day in days {
    if missed_day == day { found.push(Dropped { day, reason: :time_passed }) }
    if day < today { continue }
    var reasons = List<Reason>()
    for rule in job.rules {
      if job.canceled.has(day) and rule.fires_on(day, job.workdays) {
        reasons.push_unique(:canceled)
      }

      if ends_month_with_no_run(job, rule, day) { reasons.push_unique(:no_such_day) }
      if not rule.is_due(day, job.workdays) { continue }
      match rule.move {
        :stay => if job.workdays.excluded.has(day) { reasons.push_unique(:excluded) }
        :previous => if first_working is not some(first) or day < first {
          reasons.push_unique(:moved_out)
        }
        :next => if last_working is not some(last) or day > last { reasons.push_unique(:moved_out) }
      }
    }

    for reason in reasons { found.push(Dropped { day, reason }) }
  }

  found
}

fn ends_month_with_no_run(job: Job, rule: Rule, day: Day) -> Bool {
  month = dates.month_around(day)
  if rule.pattern is not :monthly(_, _) or day != month.last or not rule.applies_in(day) {
    return false
  }

  for each in month.first..=month.last {
    if rule.is_due(each, job.workdays) { return false }
  }

  true
}
