// A draft's runs, worked out once and then fixed. Its pages are all read from this one value,
// and accepting it publishes the same timetable, without working anything out again.
import ./calendars { Calendar }
import ./changeover { Miss, Repeat }
import ./dates { Day, Instant, Span }
import ./dropped { Dropped }
import ./names { Name }
import ./planner { Job }
import ./refusal { Refusal }
import ./schedules { Schedule }
import ./timetables { Replaced, Run, Timetable }
import ./workdays { Workdays }
import ./zones { Zone }

// A published job that shouldn't run at the same time as the draft.
pub data Rival { name: Name, timetable: Frozen<Timetable> }

// The job's run that has been in progress `since` some time, and a rival's that it shares time
// with.
pub data RunningOverlap { since: Instant, rival: Name, start: Instant }

// The revision of each saved row that a preview depends on.
pub data Revisions { zone: Int, calendars: List<Int>, rivals: List<(Name, Int)> }

// What a preview reads from the store, all at one moment.
pub data Sources {
  zone: Zone,
  calendars: List<Frozen<Calendar>>,
  rivals: List<Rival>,
  replaced: Replaced?,  // This is none if the job isn't published.
  revisions: Revisions,
}

pub type Preview {
  pub readonly name: Name,
  pub readonly schedule: Schedule,
  pub readonly job: Job,
  pub readonly timetable: Frozen<Timetable>,
  pub readonly rivals: List<Rival>,
  pub readonly overlapping: List<Instant>,  // The starts of the runs that overlap a rival's.
  pub readonly running_overlaps: List<RunningOverlap>,  // At most one for each rival.
  pub readonly dropped: List<Dropped>,
  pub readonly removed: List<Instant>,  // The published runs that accepting would take away.
  pub readonly repeat: Repeat?,
  pub readonly miss: Miss?,
  pub readonly revisions: Revisions,
}
  claim @timetable.duration == @schedule.duration

pub fn Preview.new(name: Name, schedule: Schedule, sources: Sources, now: Instant) -> Preview {
  claim if succeeds {
    result.name == name
      and identical(result.schedule, schedule)
      and identical(result.rivals, sources.rivals)
      and result.revisions == sources.revisions
  }

  // A draft is only refused if it lacks a setting or has too many runs.
  claim if fails and schedule.span is some(span) and schedule.duration is not none {
    job_for(schedule, span, sources).is_too_large(now)
  }

  // The timetable is the plan for this draft's own rules, delay, span, zone and days off.
  claim if succeeds {
    result.timetable.starts == result.job.starts_after(now)
      and result.timetable.duration == schedule.duration
      and result.timetable.span == schedule.span
  }

  claim if succeeds {
    result.job.rules == schedule.rules
      and result.job.delay == schedule.delay
      and result.job.span == schedule.span
      and result.job.zone == sources.zone
      and identical(result.job.canceled, schedule.canceled)
      and result.job.workdays.weekend == schedule.weekend
  }

  claim if succeeds {
    every day: Day {
      result.job.workdays.excluded.has(day) == is_excluded(day, schedule, sources.calendars)
    }
  }

  // It remembers the job's runs that have begun.
  claim if succeeds {
    result.timetable.earlier_runs == (sources.replaced?.timetable.next_earlier_runs(now) else [])
  }

  // It's checked against those runs and the published ones.
  claim if succeeds {
    result.repeat == match sources.replaced {
      some(replaced) =>
        changeover.find_repeat(result.job, result.timetable.value, replaced.timetable.value, now)
      none => none
    }
  }

  claim if succeeds {
    result.miss == changeover.find_miss(result.job, result.timetable.value, sources.replaced, now)
  }

  // No run starts on a holiday in any of the calendars, or on a day that the draft excludes.
  claim if succeeds {
    every start in result.timetable.starts, day: Day {
      if sources.zone.day_at(start) == day { not is_excluded(day, schedule, sources.calendars) }
    }
  }

  // A run counts as an overlap exactly when it shares some time with a rival's run.
  claim if succeeds {
    every start: Instant {
      result.overlapping.has(start)
        == (result.timetable.starts.has(start)
          and meets_any(start, result.timetable.duration, sources.rivals))
    }
  }

  claim if succeeds {
    every i in 1..result.overlapping.size { result.overlapping[i - 1] < result.overlapping[i] }
  }

  // It finds an overlap exactly when a run in progress shares time with a rival's that isn't over.
  claim if succeeds {
    result.running_overlaps.is_empty() == not any rival in sources.rivals {
      sources.replaced is some(replaced)
        and meets_while_running(replaced.timetable.value, rival, now)
    }
  }

  // It lists just the upcoming published runs that it doesn't have.
  claim if succeeds {
    every start: Instant {
      result.removed.has(start)
        == (start > now
          and sources.replaced is some(replaced)
          and replaced.timetable.starts.has(start)
          and not result.timetable.starts.has(start))
    }
  }

  (job, timetable) = plan(schedule, sources, now)
  overlapping = overlapping_starts(timetable, sources.rivals)
  running_overlaps: List<RunningOverlap> = match sources.replaced {
    some(replaced) =>
      sources.rivals.filter_map(rival => running_overlap(replaced.timetable.value, rival, now))
    none => []
  }

  removed: List<Instant> = match sources.replaced {
    some(replaced) =>
      replaced.timetable.starts_after(now).filter(start => not timetable.has_start(start))
    none => []
  }

  repeat: Repeat? = match sources.replaced {
    some(replaced) => changeover.find_repeat(job, timetable, replaced.timetable.value, now)
    none => none
  }

  miss = changeover.find_miss(job, timetable, sources.replaced, now)
  Preview {
    name,
    schedule,
    dropped: dropped.find(job, sources.zone.day_at(now), miss?.start),
    removed,
    repeat,
    miss,
    job,
    timetable: Frozen.of(timetable),
    rivals: sources.rivals,
    overlapping,
    running_overlaps,
    revisions: sources.revisions,
  }
}

pub fn Preview.may_repeat_run(self) -> Bool { @repeat is not none }

pub fn Preview.may_lose_run(self) -> Bool { @miss is some(miss) and miss.is_lost }

// Whether it can be accepted without ANYWAY.
pub spec fn Preview.is_harmless(self) -> Bool {
  @overlapping.is_empty()
    and @running_overlaps.is_empty()
    and @repeat is none
    and @miss?.is_lost != true
}

// Works out the runs that a preview would have, which don't depend on its rivals.
pub fn plan(schedule: Schedule, sources: Sources, now: Instant) -> (Job, Timetable) {
  span = schedule.span else fail Refusal(:incomplete, "SET SPAN first")
  duration = schedule.duration else fail Refusal(:incomplete, "SET DURATION first")
  job = job_for(schedule, span, sources)
  timetable = Timetable {
    span,
    duration,
    starts: job.starts_after(now),
    earlier_runs: sources.replaced?.timetable.next_earlier_runs(now) else [],
    outlasted_runs: sources.replaced?.timetable.next_outlasted_runs(now) else [],
  }

  (job, timetable)
}

fn job_for(schedule: Schedule, span: Span, sources: Sources) -> Job {
  Job {
    rules: schedule.rules,
    delay: schedule.delay,
    span,
    canceled: schedule.canceled,
    workdays: Workdays {
      weekend: schedule.weekend,
      excluded: excluded_days(schedule, sources.calendars),
    },
    zone: sources.zone,
  }
}

spec fn meets_any(start: Int, duration: Int, rivals: [Rival]) -> Bool {
  any rival in rivals { rival.timetable.is_busy(start, start + duration) }
}

// Taking one rival at a time keeps its timetable in the processor's cache.
pub fn overlapping_starts(timetable: Timetable, rivals: [Rival]) -> List<Instant> {
  claim every start: Instant {
    result.has(start)
      == (timetable.starts.has(start) and meets_any(start, timetable.duration, rivals))
  }

  claim every i in 1..result.size { result[i - 1] < result[i] }

  var clear = copy timetable.starts
  for done, rival in rivals {
    invariant every start: Instant {
      clear.has(start)
        == (timetable.starts.has(start)
          and not meets_any(start, timetable.duration, rivals[..done]))
    }

    clear.retain(
      start => rival.timetable.busy_run_during(start, start + timetable.duration) is none
    )
  }

  clear_set = Set.of(clear)
  timetable.starts.filter(start => not clear_set.has(start))
}

spec fn meets_while_running(published: Timetable, rival: Rival, now: Instant) -> Bool {
  any own: Run, theirs: Run {
    published.has_run(own)
      and rival.timetable.has_run(theirs)
      and own.start <= now
      and max(now, theirs.start) < min(own.end(), theirs.end())
  }
}

// A run in progress that meets any of a rival's runs that aren't over meets the earliest of them.
fn running_overlap(published: Timetable, rival: Rival, now: Instant) -> RunningOverlap? {
  claim (result is not none) == meets_while_running(published, rival, now)

  theirs = try rival.timetable.first_run_ending_after(now)
  own = try published.first_run_ending_after(max(now, theirs.start))
  if own.start > now { return none }
  RunningOverlap { since: own.start, rival: rival.name, start: theirs.start }
}

spec fn is_excluded(day: Day, schedule: Schedule, calendars: [Frozen<Calendar>]) -> Bool {
  schedule.excluded.has(day) or any calendar in calendars { calendar.holidays.has(day) }
}

fn excluded_days(schedule: Schedule, calendars: [Frozen<Calendar>]) -> Set<Day> {
  claim every day: Day { result.has(day) == is_excluded(day, schedule, calendars) }

  var days = copy schedule.excluded
  for calendar in calendars { days.extend(calendar.holidays.keys()) }
  days
}
