// Works out when a job's runs start.
import ./dates { Day, Instant, Span, StartDay, TimeOfDay }
import ./delays { Delay }
import ./patterns { is_last_workday }
import ./refusal { Refusal }
import ./rules { Rule }
import ./workdays { Workdays }
import ./zones { Zone }

pub const max_runs_per_job = 50_000

// A schedule with its zone and its calendars looked up.
pub data Job {
  rules: List<Rule>,
  delay: Delay,
  span: Span,
  canceled: Set<Day>,
  workdays: Workdays,
  zone: Zone,
} where rules.all(rule => rule.allows_delay(delay))

// Whether a rule calls for a run that the delay takes to this day and time.
pub spec fn Job.calls_for(self, day: StartDay, time: TimeOfDay) -> Bool {
  slot = delays.slot_for(day, time, @delay)
  @has_slot(slot.day, slot.time, slot.is_overnight)
}

spec fn Job.has_slot(self, day: Int, time: TimeOfDay, is_overnight: Bool) -> Bool {
  @span.first <= day <= @span.last and not @canceled.has(day) and any rule in @rules {
    rule.times.has(time) and rule.fires_on(day, @workdays, is_overnight)
  }
}

// Whether this is the start of a run that a rule calls for.
pub spec fn Job.is_start(self, start: Instant) -> Bool {
  any day: StartDay, time: TimeOfDay { @calls_for(day, time) and start == @zone.resolve(day, time) }
}

// Whether these are upcoming runs, in order and each once.
pub spec fn Job.are_upcoming(self, starts: [Instant], now: Instant) -> Bool {
  (every i in 1..starts.size { starts[i - 1] < starts[i] })
    and every start in starts { start > now and @is_start(start) }
}

// Whether more runs are to come than a timetable has room for.
pub spec fn Job.is_too_large(self, now: Instant) -> Bool {
  any starts: List<Instant> { starts.size > 50_000 and @are_upcoming(starts, now) }
}

// Returns the starts of the runs after `now`. Runs that fall on the same instant become one.
pub fn Job.starts_after(self, now: Instant) -> List<Instant> {
  claim if succeeds {
    every i in 1..result.size { result[i - 1] < result[i] }
  }

  claim if fails { @is_too_large(now) } else { result.size <= 50_000 }

  // No run is made up, and none is lost.
  claim if succeeds {
    every start in result { start > now and @is_start(start) }
  }

  claim if succeeds {
    every day: StartDay, time: TimeOfDay {
      if @calls_for(day, time) and @zone.resolve(day, time) > now {
        result.has(@zone.resolve(day, time))
      }
    }
  }

  // By the zone's own clocks, no run starts on an excluded day.
  claim if succeeds {
    every start in result, day in @workdays.excluded { @zone.day_at(start) != day }
  }

  // The last day's overnight runs start on the day after the span.
  var starts = List<Instant>()
  for day in @span.first..@span.last + 2 {
    // So far, it has just the upcoming runs that start on earlier days.
    invariant starts.size <= max_runs_per_job and @are_upcoming(starts, now)
    invariant every start in starts { @zone.day_at(start) < day }

    // None of those is left out.
    invariant every done: StartDay, time: TimeOfDay {
      if done < day and @calls_for(done, time) and @zone.resolve(done, time) > now {
        starts.has(@zone.resolve(done, time))
      }
    }

    starts.append(@starts_on(day, now))
    prove @are_upcoming(starts, now)
    if starts.size > max_runs_per_job {
      fail Refusal(
        :full,
        "a timetable can have at most {max_runs_per_job} runs, so shorten the span",
      )
    }
  }

  starts
}

fn Job.starts_on(self, day: StartDay, now: Instant) -> List<Instant> {
  claim @are_upcoming(result, now)
  claim every start in result { @zone.day_at(start) == day }
  claim every time: TimeOfDay {
    if @calls_for(day, time) and @zone.resolve(day, time) > now {
      result.has(@zone.resolve(day, time))
    }
  }

  // This saves work on a span that began long ago.
  if dates.is_over_everywhere(day, now) { return [] }
  var starts = @times_on(day).map(time => @zone.resolve(day, time)).filter(start => start > now)
  prove every start in starts { @is_start(start) }  // Sorting makes up no run.
  starts.sort()
  starts.dedup()  // The times that a clock change skips all run at once.
  starts
}

// Returns the delayed times that the rules call for on a day, before the clocks have had their say.
pub fn Job.times_on(self, day: StartDay) -> List<TimeOfDay> {
  claim every time: TimeOfDay { result.has(time) == @calls_for(day, time) }

  times = delays.start_times(@typed_times(day, is_overnight: false), @delay, is_overnight: false)
  if @delay == 0 { return times }
  night_before = @typed_times(day - 1, is_overnight: true)
  delays.start_times(night_before, @delay, is_overnight: true) + times
}

// Returns all the times of the rules that fire on a day.
fn Job.typed_times(self, day: Int, is_overnight: Bool) -> List<TimeOfDay> {
  claim every time: TimeOfDay { result.has(time) == @has_slot(day, time, is_overnight) }

  if not @span.has(day) or @canceled.has(day) { return [] }
  var times = List<TimeOfDay>()
  for rule in @rules {
    if rule.fires_on(day, @workdays, is_overnight) { times.extend(rule.times) }
  }

  times.sort()
  times.dedup()
  times
}

// Returns the delayed times that a run stands for. It has several if the clocks skip them.
pub fn Job.times_at(self, start: Instant) -> List<TimeOfDay> {
  day: StartDay = @zone.day_at(start)
  @times_on(day).filter(time => @zone.resolve(day, time) == start)
}

// ## What an operator can count on

// Whether the rules give a run on this day at this time, as they're typed.
spec fn Job.has_typed_run(self, day: StartDay, time: TimeOfDay) -> Bool {
  @span.first <= day <= @span.last
    and not @canceled.has(day)
    and any rule in @rules { rule.times.has(time) and rule.fires_on(day, @workdays) }
}

pub proof fn no_delay_changes_nothing(job: Job, day: StartDay, time: TimeOfDay) {
  require job.delay == 0

  claim job.calls_for(day, time) == job.has_typed_run(day, time)
}

// A delay makes a run just that much later by the clock, and neither adds one nor takes one away.
// Past midnight, that holds for a job with no excluded days.
pub proof fn delay_only_shifts_runs(
  job: Job,
  day: Day,
  typed: TimeOfDay,
  start_day: StartDay,
  time: TimeOfDay,
) {
  require start_day * 1_440 + time == day * 1_440 + typed + job.delay
  require start_day == day or job.workdays.excluded.is_empty()

  claim job.calls_for(start_day, time) == job.has_typed_run(day, typed)

  if start_day != day {
    prove every rule in job.rules {
      rule.fires_on(day, job.workdays, is_overnight: true) == rule.fires_on(day, job.workdays)
    } by {
      rules.only_holidays_move_overnight_runs(rule, day, job.workdays)
    }
  }
}

// A job with one rule and one time runs exactly once for each upcoming day that the rule fires on,
// and for no other, whatever the clocks do that day.
pub proof fn job_runs_once(job: Job, now: Instant, day: Day, time: TimeOfDay) {
  require job.has_one_time(time), job.is_open(day, time, now), job.starts_after(now) succeeds

  spec starts = job.starts_after(now)
  spec start_day = job.start_day(day, time)
  spec fires = job.rules[0].fires_on(day, job.workdays, is_overnight: start_day != day)
  claim job.runs_on(starts, start_day) == fires
  claim job.runs_at_most_once_on(starts, start_day)

  if fires {
    prove job.calls_for(start_day, job.start_time(time))
    prove starts.has(job.zone.resolve(start_day, job.start_time(time)))
  }
}

// A `daily` or `workdays` job runs once for each working day of its months, even if runs from the
// days off around it are moved there too. A daily one that stays put runs at the weekend as well.
pub proof fn daily_job_runs_once(job: Job, now: Instant, day: Day, time: TimeOfDay) {
  require job.has_one_time(time), job.is_open(day, time, now), job.starts_after(now) succeeds

  spec rule = job.rules[0]
  spec start_day = job.start_day(day, time)

  require rule.pattern is :daily | :workdays, rule.applies_in(day)
  require job.workdays.is_working(day)
    or (rule.pattern is :daily and rule.move is :stay and not job.workdays.excluded.has(day))
  require every off in job.workdays.excluded { off != start_day }

  spec starts = job.starts_after(now)
  claim job.runs_on(starts, start_day) and job.runs_at_most_once_on(starts, start_day)

  job_runs_once(job, now, day, time)
}

// A job for the last working day of the month runs once on that day, and on no other, whatever its
// delay and whichever way it would be moved.
pub proof fn month_end_job_runs_once(job: Job, now: Instant, day: Day, time: TimeOfDay) {
  require job.has_one_time(time), job.is_open(day, time, now), job.starts_after(now) succeeds

  spec rule = job.rules[0]

  require rule.pattern is :monthly(-1, :workday)

  spec starts = job.starts_after(now)
  claim job.runs_on(starts, day) == (rule.applies_in(day) and is_last_workday(day, job.workdays))
  claim job.runs_at_most_once_on(starts, day)
  claim every start in starts { job.span.has(job.zone.day_at(start)) }

  job_runs_once(job, now, day, time)

  // It's only ever due on a working day, so nothing is moved.
  prove rule.moved_from(day, job.workdays) is none
}

spec fn Job.has_one_time(self, time: TimeOfDay) -> Bool {
  @rules.size == 1 and @rules[0].times == [time]
}

// These two say where the delay takes a run with this typed time. They don't call delays.stet, so
// that a slip there breaks the proofs.
spec fn Job.start_day(self, day: Day, time: TimeOfDay) -> StartDay { day + (time + @delay) / 1_440 }

spec fn Job.start_time(self, time: TimeOfDay) -> TimeOfDay { (time + @delay) % 1_440 }

// Whether a run for this day and typed time would be upcoming, in the span and not canceled.
spec fn Job.is_open(self, day: Day, time: TimeOfDay, now: Instant) -> Bool {
  @span.has(day)
    and not @canceled.has(day)
    and @zone.resolve(@start_day(day, time), @start_time(time)) > now
}

spec fn Job.runs_on(self, starts: [Instant], day: StartDay) -> Bool {
  any start in starts { @zone.day_at(start) == day }
}

spec fn Job.runs_at_most_once_on(self, starts: [Instant], day: StartDay) -> Bool {
  every i, a in starts, j, b in starts {
    if @zone.day_at(a) == day and @zone.day_at(b) == day { i == j }
  }
}
