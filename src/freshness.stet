// Why comparing revisions is enough. A preview is made from one state and accepted in a later one,
// and these proofs carry what it promised across to the later one. None of this runs.
part of state

// No row has a revision that's still to be given out, and runs take as long as their schedule says.
spec fn State.is_valid(self) -> Bool {
  every name: Name {
    (@zones.row(name) is not some(zone) or zone.revision <= @revision)
      and (@calendars.row(name) is not some(calendar) or calendar.revision <= @revision)
      and (@schedules.row(name) is not some(published)
        or (published.version <= @revision
          and published.timetable.duration == published.schedule.duration))
  }
}

// Each row is either as it was in the earlier state, or has a revision that was given out since.
spec fn State.follows(self, earlier: State) -> Bool {
  @revision >= earlier.revision
    and (every name: Name {
      if @zones.row(name) is some(row) and row.revision <= earlier.revision {
        identical(earlier.zones.row(name), some(row))
      }
    })
    and (every name: Name {
      if @calendars.row(name) is some(row) and row.revision <= earlier.revision {
        identical(earlier.calendars.row(name), some(row))
      }
    })
    and every name: Name {
      if @schedules.row(name) is some(row) and row.version <= earlier.revision {
        identical(earlier.schedules.row(name), some(row))
      }
    }
}

// `State.rules` proves that each change keeps the state valid, and follows the state before it. So
// by these two, every state of a server is valid, and follows itself and all the earlier ones.
pub proof fn new_state_is_valid() { claim State {}.is_valid() }

pub proof fn changes_add_up(first: State, second: State, third: State) {
  claim first.follows(first)
  claim if second.follows(first) and third.follows(second) { third.follows(first) }
}

// Whether a run of a preview starts on a saved holiday of its draft, by its saved zone's clocks.
spec fn State.has_run_on_holiday(self, preview: Preview) -> Bool {
  any start in preview.timetable.starts, name in preview.schedule.calendars, day: Day {
    preview.schedule.zone is some(zone)
      and @zones.row(zone)?.zone.day_at(start) == day
      and @is_holiday(name, day)
  }
}

// Whether a run of a preview shares some time with a published run of a rival.
spec fn State.has_overlap(self, preview: Preview) -> Bool {
  any start in preview.timetable.starts, other: Name {
    @is_rival(other, preview.name, preview.schedule)
      and @schedules.row(other) is some(rival)
      and rival.timetable.is_busy(start, start + preview.timetable.duration)
  }
}

// Whether a published run of a job begins after one instant, and by another.
spec fn State.has_run_between(self, name: Name, after: Instant, until: Instant) -> Bool {
  @schedules.row(name) is some(row) and any start in row.timetable.starts { after < start <= until }
}

// If a preview's revisions are still current, so is everything that it was given.
proof fn same_revisions_same_sources(
  earlier: State,
  later: State,
  name: Name,
  schedule: Schedule,
  given: Sources,
  current: Sources,
) {
  require earlier.is_valid(), later.follows(earlier), given.revisions == current.revisions
  require earlier.supplies_zone(schedule, given), later.supplies_zone(schedule, current)
  require earlier.supplies_calendars(schedule, given), later.supplies_calendars(schedule, current)
  require earlier.supplies_rivals(name, schedule, given)
  require later.supplies_rivals(name, schedule, current)

  claim later.supplies_zone(schedule, given)
  claim later.supplies_calendars(schedule, given)
  claim later.supplies_rivals(name, schedule, given)
}

// Previews a draft in one state and accepts it in a later one, whatever has been saved in between.
pub fn accepted_preview_is_current(
  earlier: State,
  edit later: State,
  name: Name,
  schedule: Schedule,
  previewed_at: Instant,
  accepted_at: Instant,
  base: Revision?,
  said_anyway: Bool,
) -> ProofOnly<Bool> fails nothing {
  proved require earlier.is_valid() and later.follows(earlier)
  claim result

  given = earlier.sources_for(name, schedule) catch _ { return proof_only(true) }
  preview = Preview(name, schedule, given, previewed_at) catch _ { return proof_only(true) }
  spec shown = preview
  acceptance = Acceptance { preview: Frozen.of(preview), base, operator: "", said_anyway }
  found = copy later
  _ = later.publish(acceptance, accepted_at) catch _ { return proof_only(true) }
  current = found.sources_for(name, schedule) catch _ { return proof_only(false) }
  proof same_revisions_same_sources(earlier, found, name, schedule, given, current)

  // A draft is opened before it's previewed, so a base that's still current was current then too.
  spec was_current = earlier.schedules.row(name)?.version == base
  prove said_anyway or not found.has_overlap(shown)
  proof_only(
    found.supplies_zone(schedule, given)
      and found.supplies_calendars(schedule, given)
      and found.supplies_rivals(name, schedule, given)
      and not found.has_run_on_holiday(shown)
      and (said_anyway or not found.has_overlap(shown))
      and not (was_current and found.has_run_between(name, previewed_at, accepted_at))
  )
}

// A draft only replaces the very row that it was opened from.
pub proof fn same_version_same_schedule(opened: State, later: State, name: Name) {
  require opened.is_valid(), later.follows(opened)
  require later.schedules.row(name)?.version == opened.schedules.row(name)?.version

  claim identical(later.schedules.row(name), opened.schedules.row(name))
}

// A new preview is accepted, unless it needs an ANYWAY that wasn't said or the store is full.
pub fn new_preview_is_accepted(
  edit state: State,
  name: Name,
  schedule: Schedule,
  now: Instant,
  said_anyway: Bool,
) -> ProofOnly<Bool> fails nothing {
  claim result

  sources = state.sources_for(name, schedule) catch _ { return proof_only(true) }
  preview = Preview(name, schedule, sources, now) catch _ { return proof_only(true) }
  base = state.schedules.get(name)?.version
  spec needs_anyway = state.has_overlap(preview)
    or not preview.running_overlaps.is_empty()
    or preview.repeat is not none
    or preview.miss?.is_lost == true
  spec has_excuse =
    (needs_anyway and not said_anyway) or (base is none and state.schedules.size() >= 1_000)
  prove every start in preview.timetable.starts { start > now }
  if preview.overlapping.first() is some(start) {
    prove preview.overlapping.has(start)

    // What the preview counts as an overlap is one with a saved rival.
    prove state.has_overlap(preview)
  }

  acceptance = Acceptance { preview: Frozen.of(preview), base, operator: "", said_anyway }
  _ = state.publish(acceptance, now) catch _ { return proof_only(has_excuse) }
  proof_only(true)
}

// ## Refreshes

// Whether a job has a run that it didn't have before, which shares some time with a rival's run.
spec fn State.has_new_overlap(self, before: State, name: Name, other: Name) -> Bool {
  @schedules.row(name) is some(row)
    and @schedules.row(other) is some(rival)
    and @is_rival(other, name, row.schedule.value)
    and any start in row.timetable.starts {
      before.schedules.row(name)?.timetable.starts.has(start) != true
        and rival.timetable.is_busy(start, start + row.timetable.duration)
    }
}

// Whether a job's published runs after an instant are just those of a preview.
spec fn State.publishes(self, preview: Preview, after: Instant) -> Bool {
  @schedules.row(preview.name) is some(row)
    and row.timetable.duration == preview.timetable.duration
    and every start: Instant {
      preview.timetable.starts.has(start) == (start > after and row.timetable.starts.has(start))
    }
}

// What holds of one job once its refresh has been accepted.
fn refreshed_job_follows_preview(
  earlier: State,
  found: State,
  after: State,
  saved: SavedJob,
  job: PreviewedJob,
  previewed_at: Instant,
  accepted_at: Instant,
) fails nothing {
  spec name = job.preview.name
  spec shown = job.preview.timetable

  proved require earlier.is_valid() and found.follows(earlier)
  proved require earlier.supplies_job(name, saved) and job.is_made_from(saved, previewed_at)
  proved require found.is_up_to_date(job, accepted_at) and after.has_refreshed(found, job)

  claim found.supplies_job(name, saved)
  claim after.publishes(job.preview.value, previewed_at)
  claim not found.has_run_on_holiday(job.preview.value)
  claim after.schedules.row(name) is some(row)
    and identical(row.schedule, saved.schedule)
    and identical(job.preview.schedule, saved.schedule.value)
    and shown.duration == saved.sources.replaced?.timetable.duration

  // An unchanged job keeps its old timetable, which is no busier than the one that was previewed.
  claim after.schedules.row(name) is some(row) and every from: Int, until: Int {
    if previewed_at < from < until and row.timetable.is_busy(from, until) {
      shown.is_busy(from, until)
    }
  }

  claim every start in shown.starts, rival in job.preview.rivals {
    if rival.timetable.is_busy(start, start + shown.duration) { job.preview.overlapping.has(start) }
  }

  // A proof only knows what a function promises if that's called here.
  (schedule, given) = (saved.schedule.value, saved.sources)
  judged = Sources { ..given, rivals: job.preview.rivals }
  _ = Preview(job.preview.name, schedule, judged, previewed_at) catch _ { return }
  current = found.sources_for(job.preview.name, schedule) catch _ { return }
  proof same_revisions_same_sources(earlier, found, name, schedule, given, current)
  if not job.is_changed() and given.replaced?.timetable is some(kept) {
    prove every start in kept.starts { start <= previewed_at or shown.starts.has(start) }
    prove every from: Int, until: Int {
      if previewed_at < from < until and kept.is_busy(from, until) { shown.is_busy(from, until) }
    } by {
      timetables.successor_is_as_busy(kept.value, shown.value, previewed_at, from, until)
    }
  }
}

// Previews a refresh in one state and accepts it in a later one, whatever has been saved in
// between. `name` and `other` stand for any two jobs.
pub fn accepted_refresh_is_current(
  earlier: State,
  edit later: State,
  names: [Name],
  previewed_at: Instant,
  accepted_at: Instant,
  said_anyway: Bool,
  name: Name,
  other: Name,
) -> ProofOnly<Bool> fails nothing {
  proved require earlier.is_valid() and later.follows(earlier)
  claim result

  saved_jobs = earlier.saved_jobs(names) catch _ { return proof_only(true) }
  refresh = Refresh(saved_jobs, previewed_at) catch _ { return proof_only(true) }
  found = copy later
  later.publish_refresh(refresh, "", said_anyway, accepted_at) catch _ { return proof_only(true) }
  job = refresh.jobs.get(name) else return proof_only(not later.has_new_overlap(found, name, other))
  refreshed_job_follows_preview(
    earlier,
    found,
    later,
    saved_jobs[name],
    job,
    previewed_at,
    accepted_at,
  )
  if refresh.jobs.get(other) is some(rival) {
    saved = saved_jobs[other]
    refreshed_job_follows_preview(earlier, found, later, saved, rival, previewed_at, accepted_at)
  }

  spec duration = job.preview.timetable.duration

  // The preview had this rival, and found that none of the added runs overlap it.
  if not said_anyway and later.schedules.get(other) is some(row) {
    spec is_rival = later.is_rival(other, name, job.preview.schedule)
    spec judged = refresh.jobs.get(other)?.preview.timetable else row.timetable
    prove if is_rival { found.is_rival(other, name, saved_jobs[name].schedule.value) }
    prove if is_rival {
      any rival in job.preview.rivals { identical(rival.timetable, judged) }
    }

    prove every start in job.added { not job.preview.overlapping.has(start) }
  }

  proof_only(
    later.publishes(job.preview.value, previewed_at)
      and found.schedules.row(name)?.timetable.duration == duration
      and not found.has_run_on_holiday(job.preview.value)
      and (said_anyway or not later.has_new_overlap(found, name, other))
  )
}
