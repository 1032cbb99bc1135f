// Finds the runs that an operator might expect and won't get, so that a preview can list them.
import ./dates { Day, Instant }
import ./delays
import ./planner { Job }
import ./rules { Rule }

pub table Reason | word: Str {
  excluded       | "excluded-day"
  next_excluded  | "delayed-onto-excluded-day"
  canceled       | "canceled"
  moved_out      | "moved-out-of-span"
  no_such_day    | "no-such-day-this-month"  // This is listed on the month's last day.
  time_passed    | "time-passed"
}

// The day is the run's own, before any delay.
pub data Dropped { day: Day, reason: Reason }

// Lists them in order, from those that would start `today` to the end of the span. A run that was
// missed is listed whatever its day.
pub fn find(job: Job, today: Int, missed: Instant?) -> List<Dropped> {
  missed_day = missed.map(start => own_day(job, start))
  days = List.filled_by(job.span.size(), i => Day(job.span.first + i))
  same_day = Group(job, days, is_overnight: false)
  overnight = Group(job, days, is_overnight: true)

  var found = List<Dropped>()
  for day in days {
    if missed_day == day { found.push(Dropped { day, reason: :time_passed }) }
    var reasons = List<Reason>()
    if day >= today { same_day.add_reasons(job, day, edit reasons) }
    if day + 1 >= today { overnight.add_reasons(job, day, edit reasons) }
    for reason in reasons { found.push(Dropped { day, reason }) }
  }

  found
}

fn own_day(job: Job, start: Instant) -> Int {
  time = job.times_at(start).last() else panic("a missed run is one that the rules call for")
  delays.slot_for(job.zone.day_at(start), time, job.delay).day
}

// A job's overnight runs, or its others, and the first and last days that they can be moved to.
data Group { is_overnight: Bool, rules: List<Rule>, first: Day?, last: Day? }

fn Group.new(job: Job, days: [Day], is_overnight: Bool) -> Group {
  Group {
    is_overnight,
    rules: job.rules.filter(rule => rule.has_times(job.delay, is_overnight)),
    first: days.first_where(day => job.workdays.suits(day, is_overnight)),
    last: days.last_where(day => job.workdays.suits(day, is_overnight)),
  }
}

fn Group.add_reasons(self, job: Job, day: Day, edit reasons: List<Reason>) {
  for rule in @rules {
    if job.canceled.has(day) and rule.fires_on(day, job.workdays, @is_overnight) {
      reasons.push_unique(:canceled)
    }

    if ends_month_with_no_run(job, rule, day) { reasons.push_unique(:no_such_day) }
    if not rule.is_due(day, job.workdays) { continue }
    match rule.move_for(@is_overnight) {
      :stay => if not job.workdays.allows(day, @is_overnight) {
        reasons.push_unique(if job.workdays.excluded.has(day) { :excluded } else { :next_excluded })
      }
      :previous => if @first is not some(first) or day < first { reasons.push_unique(:moved_out) }
      :next => if @last is not some(last) or day > last { reasons.push_unique(:moved_out) }
    }
  }
}

fn ends_month_with_no_run(job: Job, rule: Rule, day: Day) -> Bool {
  month = dates.month_around(day)
  if rule.pattern is not :monthly(_, _) or day != month.last or not rule.applies_in(day) {
    return false
  }

  for each in month.first..=month.last {
    if rule.is_due(each, job.workdays) { return false }
  }

  true
}
