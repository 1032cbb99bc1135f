// What a refresh reads from the store, and what it saves.
part of state

spec fn State.supplies_job(self, name: Name, saved: SavedJob) -> Bool {
  @schedules.row(name) is some(row)
    and saved.version == row.version
    and identical(saved.schedule, row.schedule)
    and identical(saved.sources.replaced?.timetable, some(row.timetable))
    and @supplies_zone(row.schedule.value, saved.sources)
    and @supplies_calendars(row.schedule.value, saved.sources)
    and @supplies_rivals(name, row.schedule.value, saved.sources)
}

// Reads the named schedules, or else all that are outdated, in order of name.
pub fn State.saved_jobs(self, names: [Name]) -> Map<Name, SavedJob> {
  claim if succeeds {
    every name, saved in result { @supplies_job(name, saved) }
  }

  chosen = if names.is_empty() {
    @schedules.all().keys().filter(name => @is_outdated(name))
  } else {
    Set.of(names).keys()
  }

  var saved_jobs = Map<Name, SavedJob>()
  for name in chosen.sorted() {
    Published { version, schedule, .. } = @published(name)
    saved_jobs[name] = SavedJob { version, schedule, sources: @sources_for(name, schedule.value) }
  }

  saved_jobs
}

// Whether a job's preview still holds. It's only a changed job whose runs have to be still to come.
spec fn State.is_up_to_date(self, job: PreviewedJob, now: Instant) -> Bool {
  @schedules.row(job.preview.name)?.version == job.base
    and @is_current(job.preview.value)
    and if job.is_changed() {
      (every start in job.preview.timetable.starts { start > now })
        and every start in job.preview.removed { start > now }
    }
}

// Whether a job has a new version that's just what it previewed, or is unchanged and as it was.
spec fn State.has_refreshed(self, before: State, job: PreviewedJob) -> Bool {
  name = job.preview.name
  if job.is_changed() {
    @schedules.row(name) is some(row)
      and identical(row.timetable, job.preview.timetable)
      and identical(row.schedule.value, job.preview.schedule)
      and before.revision < row.version <= @revision
  } else {
    identical(@schedules.row(name), before.schedules.row(name))
  }
}

pub fn State.publish_refresh(
  edit self,
  refresh: Refresh,
  operator: Str,
  said_anyway: Bool,
  now: Instant,
) {
  // It's published whole or not at all, and no other schedule is touched.
  claim if succeeds {
    every _, job in refresh.jobs { @has_refreshed(old self, job) }
  } else {
    identical(self, old self)
  }

  claim every name: Name {
    refresh.jobs.has(name) or identical(@schedules.row(name), (old @schedules).row(name))
  }

  // It's refused just when a job is out of date, or needs an ANYWAY that wasn't said.
  claim succeeds == every _, job in refresh.jobs {
    (old self).is_up_to_date(job, now) and (job.is_harmless() or said_anyway)
  }

  // Every job is checked before any is saved, or one's new version would make its rivals stale.
  @check_refresh_current(refresh, now)
  if not said_anyway { check_refresh_harmless(refresh) }
  for name, job in refresh.jobs {
    // The jobs that are done are refreshed, and every other schedule is as it was.
    invariant every done, refreshed in refresh.jobs {
      _rest.has(done) or @has_refreshed(old self, refreshed)
    }

    invariant every other: Name {
      (refresh.jobs.has(other) and not _rest.has(other))
        or identical(@schedules.row(other), (old @schedules).row(other))
    }

    if job.is_changed() {
      _ = @put_version(job.preview.value, operator, now)
    } else {
      @confirmed.put(name, @revision)
    }
  }
}

fn State.check_refresh_current(self, refresh: Refresh, now: Instant) {
  claim succeeds == every _, job in refresh.jobs { @is_up_to_date(job, now) }

  for name, job in refresh.jobs {
    if @schedules.get(name)?.version != job.base {
      fail Refusal(:conflict, "{name} has been accepted or deleted since, so REFRESH again")
    }
  }

  for name, job in refresh.jobs {
    // An unchanged job keeps its timetable, so it doesn't matter which of its runs have begun.
    begun = if job.is_changed() { begun_run(job.preview.value, now) } else { none }
    if (@changed_source(job.preview.value) else begun) is some(reason) {
      fail Refusal(:stale, "{name} is out of date, since {reason}, so REFRESH again")
    }
  }
}

// Refuses what an operator has to say ANYWAY to.
fn check_refresh_harmless(refresh: Refresh) {
  claim succeeds == every _, job in refresh.jobs { job.is_harmless() }

  refuse_any(refresh, :overlaps, "has a new overlap", job => not job.new_overlaps.is_empty())
  refuse_any(refresh, :repeats, "may repeat a run", job => job.preview.may_repeat_run())
  refuse_any(refresh, :misses, "may lose a run", job => job.preview.may_lose_run())
}

fn refuse_any(refresh: Refresh, code: Code, problem: Str, has_problem: fn(PreviewedJob) -> Bool) {
  for name, job in refresh.jobs {
    if has_problem(job) {
      fail Refusal(code, "{name} {problem}, so VIEW it, and then CLOSE or ACCEPT ANYWAY")
    }
  }
}
