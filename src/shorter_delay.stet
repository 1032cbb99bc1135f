// Finds whether a draft's shorter delay loses a run, by bringing it to a time that has passed.
//
// A timetable doesn't say which rule gave a run. So this takes each of the draft's runs that has
// passed, and works out where the published delay would have put it. If that's a published start
// that's still to come, the run is lost. If the draft has other changes too, that match can fail,
// and there's a guess to fall back on.
import ./dates { Day, Instant, TimeOfDay, minutes_per_day }
import ./delays { Delay }
import ./planner { Job }
import ./rules { Rule }
import ./timetables { Replaced, Timetable }

// What each passed run is judged by. `next` is the first published run that's still to come.
data Search { job: read Job, replaced: read Replaced, next: Instant, now: Instant }

pub fn loses_run(job: Job, draft: Timetable, replaced: Replaced, now: Instant) -> Bool {
  claim if job.delay < replaced.delay
      and any start in replaced.timetable.starts { start > now and not draft.starts.has(start) } {
    result
      or every rule in job.rules, day: Day { not is_brought_past(job, rule, day, replaced, now) }
  }

  upcoming = replaced.timetable.starts_after(now)
  if job.delay >= replaced.delay or upcoming.all(start => draft.has_start(start)) { return false }
  search = Search { job, replaced, next: upcoming[0], now }

  // A holiday may have moved a published run on, to the next day that suits an overnight run. Going
  // backward keeps that day at hand. The draft has no runs after its span, but the day may be there
  // if the published span is longer, so this starts at whichever ends later.
  last_day = max(job.span.last, replaced.timetable.span.last)
  var suited: Day? = none
  for day in reverse job.span.first..last_day + 1 {
    invariant if suited is some(later) { later >= day }
    invariant every rule in job.rules, done: Day {
      if done >= day { not is_brought_past(job, rule, done, replaced, now) }
    }

    if job.workdays.suits(day, is_overnight: true) { suited = day }
    moved_to = suited else day

    // These two only save work. None of this day's runs has passed if it's still to come. And none
    // of them, or of any earlier day's, was published for later than the day after `moved_to`.
    if dates.is_to_come_everywhere(day, now) { continue }
    if dates.is_over_everywhere(moved_to + 1, now) { break }
    if job.rules.any(rule => search.loses_run_of(rule, day, moved_to)) { return true }
  }

  false
}

// Looks at one rule's runs with this own day. An overnight one that moves on goes to `moved_to`.
fn Search.loses_run_of(self, rule: Rule, day: Day, moved_to: Day) -> Bool {
  claim result or not is_brought_past(@job, rule, day, @replaced, @now)

  passed_times(@job, rule, day, @now).any(typed => {
    // Its own day is tried too, since the holiday that would move it may be new.
    landed = if rule.moves_on(typed, @replaced.delay) { moved_to } else { day }
    starts = [@published_start(day, typed), @published_start(landed, typed)]
    @has_exact_match(starts) or @is_guessed_lost(starts, rule, typed)
  })
}

// Returns when a run with this own day and typed time would start, with the published delay.
fn Search.published_start(self, day: Day, typed: TimeOfDay) -> Instant {
  start_with(@job, @replaced.delay, day, typed)
}

// ## The exact match

// Whether one of a passed run's possible starts is published, and still to come.
fn Search.has_exact_match(self, starts: [Instant]) -> Bool {
  starts.any(start => start > @now and @replaced.timetable.has_start(start))
}

// Whether a rule's run with this own day has passed, and is published for a time that's to come.
spec fn is_brought_past(job: Job, rule: Rule, day: Day, replaced: Replaced, now: Instant) -> Bool {
  any typed: TimeOfDay {
    was = start_with(job, replaced.delay, day, typed)
    has_passed(job, rule, day, typed, now) and was > now and replaced.timetable.starts.has(was)
  }
}

// ## The guess
// Retyping a rule, changing the zone or deleting a holiday gives a run another start. If the
// published delay would leave such a run still to come, it may be the next published one.

fn Search.is_guessed_lost(self, starts: [Instant], rule: Rule, typed: TimeOfDay) -> Bool {
  starts.any(start => start > @now) and (@brings_next_past() or @next_looks_moved_on(rule, typed))
}

// Whether the shorter delay would lose the next published run anyway.
fn Search.brings_next_past(self) -> Bool { @next - @replaced.delay + @job.delay <= @now }

// Whether the next published run looks to be one of this rule and typed time, which was moved on by
// a holiday that's now deleted.
fn Search.next_looks_moved_on(self, rule: Rule, typed: TimeOfDay) -> Bool {
  rule.moves_on(typed, @replaced.delay)
    and Day.of(@job.zone.day_at(@next) - 1) is some(own)
    and @published_start(own, typed) == @next
    and not rule.fires_on(own, @job.workdays)
}

// ## The draft's runs that have passed

// Returns when a run with this own day and typed time would start, given a delay.
fn start_with(job: Job, delay: Delay, day: Day, typed: TimeOfDay) -> Instant {
  job.zone.resolve(delays.start_day(day, typed, delay), delays.start_time(typed, delay))
}

// Whether a rule gives the job a run with this own day and typed time, whose start has passed.
spec fn has_passed(job: Job, rule: Rule, day: Day, typed: TimeOfDay, now: Instant) -> Bool {
  job.span.has(day)
    and not job.canceled.has(day)
    and rule.times.has(typed)
    and rule.fires_on(day, job.workdays, is_overnight: typed + job.delay >= minutes_per_day)
    and start_with(job, job.delay, day, typed) <= now
}

// Returns the typed times of a rule's runs with this own day whose starts have passed.
fn passed_times(job: Job, rule: Rule, day: Day, now: Instant) -> List<TimeOfDay> {
  claim every typed: TimeOfDay { result.has(typed) == has_passed(job, rule, day, typed, now) }

  if not job.span.has(day) or job.canceled.has(day) { return [] }

  // Each of these can mean searching a long stretch of holidays, so they're only asked once.
  fires = rule.fires_on(day, job.workdays)
  fires_overnight = rule.fires_on(day, job.workdays, is_overnight: true)
  rule.times
    .filter(typed => if delays.is_overnight(typed, job.delay) { fires_overnight } else { fires })
    .filter(typed => start_with(job, job.delay, day, typed) <= now)
}
