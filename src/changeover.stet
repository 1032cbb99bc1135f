// What can go wrong where a draft takes over from the runs that its job has already had. Days are
// those of the draft's zone.
import ./dates { Day, Instant }
import ./planner { Job }
import ./timetables { Timetable }

// A new run that may do the work of an earlier one again.
pub data Repeat { start: Instant, earlier: Instant, is_today: Bool }

// A run of the draft whose time has passed, with no run of the job on that day or since. It's lost
// if the draft also has nothing on the day of the next published run, which it may have come from.
pub data Miss { start: Instant, is_lost: Bool }

pub fn find_repeat(job: Job, draft: Timetable, published: Timetable, now: Instant) -> Repeat? {
  second_run_today(job, draft, published, now) else moved_after_running(job, draft, published)
}

// Moving a job to later in the day, after it has run, would run it again.
fn second_run_today(job: Job, draft: Timetable, published: Timetable, now: Instant) -> Repeat? {
  zone = job.zone
  today = zone.day_at(now)
  earlier = try draft.earlier_runs.last_where(run => zone.day_at(run.start) == today)
  added = try draft.starts.first_where(
    start => zone.day_at(start) == today and not published.has_start(start)
  )
  Repeat { start: added, earlier: earlier.start, is_today: true }
}

// If the rules no longer put a run on the day of the last one, it may have moved to a later day. A
// span or a canceled day only drops runs, so neither is asked.
fn moved_after_running(job: Job, draft: Timetable, published: Timetable) -> Repeat? {
  first = try draft.starts.first()
  last = try draft.earlier_runs.last()
  if published.has_start(first) { return none }
  if Day.of(job.zone.day_at(last.start)) is some(day)
      and job.rules.any(rule => rule.fires_on(day, job.workdays)) {
    return none
  }

  Repeat { start: first, earlier: last.start, is_today: false }
}

pub fn find_miss(job: Job, draft: Timetable, next_published: Instant?, now: Instant) -> Miss? {
  zone = job.zone
  start = try job.latest_start_by(now)
  if draft.earlier_runs.last() is some(last) and zone.day_at(start) <= zone.day_at(last.start) {
    return none
  }

  is_lost = next_published is some(next)
    and not draft.starts.any(upcoming => zone.day_at(upcoming) == zone.day_at(next))
  Miss { start, is_lost }
}
