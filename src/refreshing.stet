// What a refresh reads from the store, and what it saves.
part of state

// Reads the named schedules, or else all that are outdated, in order of name.
pub fn State.subjects(self, names: [Name]) -> Map<Name, Subject> {
  chosen = if names.is_empty() {
    @schedules.all().keys().filter(name => @is_outdated(name))
  } else {
    Set.of(names).keys()
  }

  var subjects = Map<Name, Subject>()
  for name in chosen.sorted() {
    Published { version, schedule, .. } = @published(name)
    subjects[name] = Subject { version, schedule, sources: @sources_for(name, schedule.value) }
  }

  subjects
}

pub fn State.publish_refresh(
  edit self,
  refresh: Refresh,
  operator: Str,
  said_anyway: Bool,
  now: Instant,
) {
  // Every job is checked before any is saved, or one's new version would make its rivals stale.
  @check_refresh_current(refresh, now)
  if not said_anyway { check_refresh_harmless(refresh) }
  for name, job in refresh.jobs {
    if job.is_changed() {
      _ = @put_version(job.preview.value, operator, now)
    } else {
      @confirmed.put(name, @revision)
    }
  }
}

fn State.check_refresh_current(self, refresh: Refresh, now: Instant) {
  for name, job in refresh.jobs {
    if @schedules.get(name)?.version != job.base {
      fail Refusal(:conflict, "{name} has been accepted or deleted since, so REFRESH again")
    }
  }

  for name, job in refresh.jobs {
    // An unchanged job keeps its timetable, so it doesn't matter which of its runs have begun.
    begun = if job.is_changed() { begun_run(job.preview.value, now) } else { none }
    if (@changed_source(job.preview.value) else begun) is some(reason) {
      fail Refusal(:stale, "{name} is out of date, since {reason}, so REFRESH again")
    }
  }
}

// Refuses what an operator has to say ANYWAY to.
fn check_refresh_harmless(refresh: Refresh) {
  refuse_any(refresh, :overlaps, "has a new overlap", job => job.new_overlaps > 0)
  refuse_any(refresh, :repeats, "may repeat a run", job => job.preview.repeat is not none)
  refuse_any(refresh, :misses, "may lose a run", job => job.preview.miss?.is_lost == true)
}

fn refuse_any(refresh: Refresh, code: Code, problem: Str, has_problem: fn(Renewal) -> Bool) {
  for name, job in refresh.jobs {
    if has_problem(job) {
      fail Refusal(code, "{name} {problem}, so VIEW it, and then CLOSE or ACCEPT ANYWAY")
    }
  }
}
