// What can go wrong where a draft takes over from the runs that its job has already had. Days are
// those of the draft's zone.
import ./dates { Day, Instant, StartDay, TimeOfDay }
import ./delays
import ./patterns { is_last_workday }
import ./planner { Job }
import ./shorter_delay
import ./timetables { Replaced, Timetable }

// A new run that may do the work of an earlier one again.
pub data Repeat { start: Instant, earlier: Instant, is_today: Bool }

// The draft's latest run whose time has passed, which the job didn't have. It's always noted, but
// only needs ANYWAY if a published run is lost with it.
pub data Miss { start: Instant, is_lost: Bool }

// ## Repeats

pub fn find_repeat(job: Job, draft: Timetable, published: Timetable, now: Instant) -> Repeat? {
  second_run_today(job, draft, published, now) else moved_after_running(job, draft, published)
}

// Moving a job to later in the day, after it has run, would run it again.
fn second_run_today(job: Job, draft: Timetable, published: Timetable, now: Instant) -> Repeat? {
  zone = job.zone
  today = zone.day_at(now)
  earlier = try draft.earlier_runs.last_where(run => zone.day_at(run.start) == today)
  added = try draft.starts.first_where(
    start => zone.day_at(start) == today and not published.has_start(start)
  )
  Repeat { start: added, earlier: earlier.start, is_today: true }
}

// If the rules no longer put a run on the day of the last one, it may have moved to a later day. A
// span or a canceled day only drops runs, so neither is asked.
fn moved_after_running(job: Job, draft: Timetable, published: Timetable) -> Repeat? {
  first = try draft.starts.first()
  last = try draft.earlier_runs.last()
  if published.has_start(first) { return none }
  day = job.zone.day_at(last.start)
  keeps_day =
    has_rule_for(job, day, is_overnight: false) or has_rule_for(job, day - 1, is_overnight: true)
  if keeps_day and not was_due_by(job, first, last.start) { return none }
  Repeat { start: first, earlier: last.start, is_today: false }
}

fn has_rule_for(job: Job, day: Int, is_overnight: Bool) -> Bool {
  Day.of(day) is some(own) and job.rules.any(rule => {
    rule.has_times(job.delay, is_overnight) and rule.fires_on(own, job.workdays, is_overnight)
  })
}

// Whether a run is delayed past midnight, and with no delay would have started by the job's last
// run. That repeats it even if its day still has a run, from the night before.
fn was_due_by(job: Job, start: Instant, last_run: Instant) -> Bool {
  day: StartDay = job.zone.day_at(start)
  slots = job.times_at(start).map(time => delays.slot_for(day, time, job.delay))
  job.rules.any(rule => {
    slots.first_where(each => each.is_overnight and rule.times.has(each.time)) is some(slot)
      and rule.first_undelayed_day(slot.day, job.workdays) is some(undelayed)
      and job.zone.resolve(undelayed, slot.time) <= last_run
  })
}

// ## Misses

pub fn find_miss(job: Job, draft: Timetable, replaced: Replaced?, now: Instant) -> Miss? {
  start = try latest_start_by(job, now)
  miss_by_delay(job, draft, replaced, start, now)
    else miss_by_days(job, draft, replaced, start, now)
}

// Returns the start of the latest run whose time has passed.
fn latest_start_by(job: Job, now: Instant) -> Instant? {
  claim if result is some(start) { start <= now and job.is_start(start) }
  claim every day: StartDay, time: TimeOfDay {
    if job.calls_for(day, time) and job.zone.resolve(day, time) <= now {
      result is some(start) and job.zone.resolve(day, time) <= start
    }
  }

  for day in reverse job.span.first..job.span.last + 2 {
    invariant every done: StartDay, time: TimeOfDay {
      if done >= day and job.calls_for(done, time) { job.zone.resolve(done, time) > now }
    }

    if dates.is_to_come_everywhere(day, now) { continue }  // This only saves work.
    passed =
      job.times_on(day).map(time => job.zone.resolve(day, time)).filter(start => start <= now)
    if passed.max() is some(start) { return start }
  }

  none
}

// A run that a shorter delay brings into the past is lost, whatever other runs the job has.
fn miss_by_delay(
  job: Job,
  draft: Timetable,
  replaced: Replaced?,
  start: Instant,
  now: Instant,
) -> Miss? {
  if not shorter_delay.loses_run(job, draft, try replaced, now) { return none }
  Miss { start, is_lost: true }
}

// A run is missed if the job hasn't run on its day or since. It's lost if the draft also has
// nothing on the day of the next published run, which it may have come from.
fn miss_by_days(
  job: Job,
  draft: Timetable,
  replaced: Replaced?,
  start: Instant,
  now: Instant,
) -> Miss? {
  zone = job.zone
  if draft.earlier_runs.last() is some(last) and zone.day_at(start) <= zone.day_at(last.start) {
    return none
  }

  is_lost = replaced?.timetable.starts_after(now).first() is some(next)
    and not draft.starts.any(upcoming => zone.day_at(upcoming) == zone.day_at(next))
  Miss { start, is_lost }
}

// ## What an operator can count on

// Whether a job's only run is at this time, with its delay, on the last working day of the month.
spec fn is_month_end(job: Job, time: TimeOfDay) -> Bool {
  job.rules.size == 1
    and job.rules[0].times is [typed]
    and typed + job.delay == time
    and job.rules[0].pattern is :monthly(-1, :workday)
}

// Whatever its holidays are now, a month-end job gets no new run in the month of its last one
// without that being found as a repeat.
pub proof fn second_run_in_month_is_found(
  job: Job,
  draft: Timetable,
  published: Timetable,
  now: Instant,
  time: TimeOfDay,
  ran_on: Day,
  day: Day,
) {
  spec start = job.zone.resolve(day, time)

  require is_month_end(job, time), job.are_upcoming(draft.starts, now)
  require draft.earlier_runs.last() is some(last)
    and last.start == job.zone.resolve(ran_on, time)
    and last.start <= now
  require dates.in_same_month(ran_on, day), draft.starts.has(start), not published.starts.has(start)

  claim find_repeat(job, draft, published, now) is not none

  // The month has one last working day.
  spec rule = job.rules[0]
  prove every other: Day {
    if rule.fires_on(other, job.workdays) { is_last_workday(other, job.workdays) }
  }

  // So the rules no longer give the last run, and the new one is the draft's first.
  prove not rule.fires_on(ran_on, job.workdays)
  spec first = draft.starts[0]
  prove job.is_start(first)
  prove ran_on <= job.zone.day_at(first) <= day
  spec first_day = Day(job.zone.day_at(first))
  prove is_last_workday(first_day, job.workdays)
  prove first == start
}

// If a run is moved from a day that's now a holiday to a time that has passed, on a later day than
// the last run, it's found to be lost. That holds for any rules.
pub proof fn run_moved_into_past_is_found(
  job: Job,
  draft: Timetable,
  replaced: Replaced,
  now: Instant,
  day: StartDay,
  time: TimeOfDay,
) {
  require job.starts_after(now) returns starts and draft.starts == starts
  require replaced.timetable.starts_after(now).first() is some(next)
    and any holiday in job.workdays.excluded { job.zone.day_at(next) == holiday }
  require job.calls_for(day, time), job.zone.resolve(day, time) <= now
  require draft.earlier_runs.last() is not some(last) or job.zone.day_at(last.start) < day

  claim find_miss(job, draft, replaced, now) is some(miss)
    and miss.is_lost
    and job.zone.resolve(day, time) <= miss.start <= now
}

// If a shorter delay brings a run to a time that has passed, and so takes away its published start,
// it's found to be lost. That holds whatever other runs the job has.
pub proof fn run_lost_to_shorter_delay_is_found(
  job: Job,
  draft: Timetable,
  replaced: Replaced,
  now: Instant,
  day: StartDay,
  time: TimeOfDay,
  was_day: StartDay,
  was_time: TimeOfDay,
) {
  spec was = job.zone.resolve(was_day, was_time)

  require job.delay < replaced.delay
  require was_day * 1_440 + was_time - replaced.delay == day * 1_440 + time - job.delay
  require job.calls_for(day, time), job.zone.resolve(day, time) <= now
  require was > now, replaced.timetable.starts.has(was), not draft.starts.has(was)

  claim find_miss(job, draft, replaced, now) is some(miss) and miss.is_lost
}
