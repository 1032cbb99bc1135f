// Previews several published jobs together, so that each is judged by the runs that the others are
// about to have. Like a draft's preview, it's worked out once and then fixed.
//
// Each job goes through three stages. A SavedJob is read from the store, a PlannedJob has its new
// timetable, and once all are planned, a PreviewedJob has been judged against the others.
import ./dates { Instant }
import ./names { Name }
import ./notes
import ./preview { Preview, Rival, Sources }
import ./refusal { Refusal }
import ./schedules { Schedule }
import ./timetables { Timetable }

const max_runs_per_refresh = 1_000_000

// What a refresh reads from the store for one job.
pub data SavedJob { version: Int, schedule: Frozen<Schedule>, sources: Sources }

// The timetable that a job is about to have, and another with just the runs that are added.
data PlannedJob { timetable: Frozen<Timetable>, added: Frozen<Timetable> }

// One job's part of a refresh, which is what's shown and then published.
pub type PreviewedJob {
  pub readonly base: Int,  // The version that was published at the time.
  pub readonly preview: Frozen<Preview>,
  pub readonly added: List<Instant>,  // The upcoming runs that the published timetable lacks.
  pub readonly new_overlaps: List<Instant>,  // The starts of the runs that have one.
  pub readonly notes: List<Text>,
}

pub type Refresh { pub readonly jobs: Map<Name, PreviewedJob> }
  claim every name, job in @jobs { job.preview.name == name }

// The jobs keep their order.
pub fn Refresh.new(saved_jobs: Map<Name, SavedJob>, now: Instant) -> Refresh {
  claim if succeeds {
    every name: Name { result.jobs.has(name) == saved_jobs.has(name) }
  }

  claim if succeeds {
    every name, job in result.jobs { job.is_made_from(saved_jobs[name], now) }
  }

  // A rival in the refresh is judged by its previewed runs, and any other by its published ones.
  claim if succeeds {
    every name, job in result.jobs, i, rival in job.preview.rivals {
      identical(
        rival.timetable,
        result.jobs.get(rival.name)?.preview.timetable
          else saved_jobs[name].sources.rivals[i].timetable,
      )
    }
  }

  // An overlap is new just when the job's run is added, or meets a run that's added to a rival.
  claim if succeeds {
    every _, job in result.jobs, start: Instant {
      job.new_overlaps.has(start)
        == (job.preview.overlapping.has(start)
          and (job.added.has(start) or any rival in job.preview.rivals {
            result.jobs.get(rival.name) is some(other)
              and other.adds_run_during(start, start + job.preview.timetable.duration)
          }))
    }
  }

  plans = plan_jobs(saved_jobs, now)
  var jobs = Map<Name, PreviewedJob>()
  for name, saved in saved_jobs {
    invariant every done, job in jobs {
      job.preview.name == done
        and saved_jobs.has(done)
        and job.is_made_from(saved_jobs[done], now)
        and job.agrees_with(saved_jobs[done], plans)
    }

    jobs[name] = preview_job(name, saved, plans, now)
  }

  prove every name: Name { jobs.has(name) == plans.has(name) }
  prove every name, job in jobs { identical(job.preview.timetable, plans[name].timetable) }
  prove every name, job in jobs, from: Int, until: Int {
    job.adds_run_during(from, until) == plans[name].added.is_busy(from, until)
  }

  Refresh { jobs }
}

pub fn Refresh.changed_count(self) -> Size { @jobs.count((_, job) => job.is_changed()) }

pub fn PreviewedJob.is_changed(self) -> Bool {
  not @added.is_empty() or not @preview.removed.is_empty()
}

// Whether this is an ordinary preview of a saved job, apart from its rivals' timetables.
pub spec fn PreviewedJob.is_made_from(self, saved: SavedJob, now: Instant) -> Bool {
  given = saved.sources
  @base == saved.version
    and @preview.rivals.size == given.rivals.size
    and (every i, rival in @preview.rivals { rival.name == given.rivals[i].name })
    and Preview(
      @preview.name,
      saved.schedule.value,
      Sources { ..given, rivals: @preview.rivals },
      now,
    ) returns previewed
    and identical(@preview.value, previewed)
    and every start: Instant {
      @added.has(start)
        == (@preview.timetable.starts.has(start)
          and given.replaced?.timetable.starts.has(start) != true)
    }
}

spec fn PreviewedJob.adds_run_during(self, from: Int, until: Int) -> Bool {
  any start in @added { start < until and from < start + @preview.timetable.duration }
}

// Whether it can be accepted without ANYWAY.
pub spec fn PreviewedJob.is_harmless(self) -> Bool {
  @new_overlaps.is_empty() and @preview.repeat is none and @preview.miss?.is_lost != true
}

spec fn PlannedJob.is_for(self, saved: SavedJob, now: Instant) -> Bool {
  preview.plan(saved.schedule.value, saved.sources, now) returns planned
    and identical(@timetable.value, planned.1)
    and @added.duration == @timetable.duration
    and @added.earlier_runs.is_empty()
    and every start: Instant {
      @added.starts.has(start)
        == (@timetable.starts.has(start)
          and saved.sources.replaced?.timetable.starts.has(start) != true)
    }
}

fn plan_jobs(saved_jobs: Map<Name, SavedJob>, now: Instant) -> Map<Name, PlannedJob> {
  claim if succeeds {
    every name: Name { result.has(name) == saved_jobs.has(name) }
  }

  claim if succeeds {
    every name, plan in result { plan.is_for(saved_jobs[name], now) }
  }

  var plans = Map<Name, PlannedJob>(), runs = 0
  for name, saved in saved_jobs {
    plan = plan_job(saved, now) catch refusal {
      fail Refusal(refusal.code, "{name} can't be previewed, since {refusal.message}")
    }

    runs += plan.timetable.starts.size
    if runs > max_runs_per_refresh {
      fail Refusal(
        :full,
        "a refresh can have at most {max_runs_per_refresh} runs, so name fewer schedules",
      )
    }

    plans[name] = plan
  }

  plans
}

fn plan_job(saved: SavedJob, now: Instant) -> PlannedJob {
  claim if succeeds { result.is_for(saved, now) }

  (_, timetable) = preview.plan(saved.schedule.value, saved.sources, now)
  added = Timetable {
    span: timetable.span,
    duration: timetable.duration,
    starts: timetable.starts.filter(
      start => saved.sources.replaced?.timetable.has_start(start) != true
    ),
    earlier_runs: [],
    outlasted_runs: [],
  }

  PlannedJob { timetable: Frozen.of(timetable), added: Frozen.of(added) }
}

spec fn meets_added(previewed: Preview, start: Instant, plans: Map<Name, PlannedJob>) -> Bool {
  any rival in previewed.rivals {
    plans.get(rival.name) is some(other)
      and other.added.is_busy(start, start + previewed.timetable.duration)
  }
}

// Whether a job has the runs that were planned for it, and is judged by those of the others.
spec fn PreviewedJob.agrees_with(self, saved: SavedJob, plans: Map<Name, PlannedJob>) -> Bool {
  plans.get(@preview.name) is some(own)
    and identical(@preview.timetable, own.timetable)
    and @added == own.added.starts
    and @preview.rivals.size == saved.sources.rivals.size
    and (every i, rival in @preview.rivals {
      identical(
        rival.timetable,
        plans.get(rival.name)?.timetable else saved.sources.rivals[i].timetable,
      )
    })
    and every start: Instant {
      @new_overlaps.has(start)
        == (@preview.overlapping.has(start)
          and (@added.has(start) or meets_added(@preview.value, start, plans)))
    }
}

fn preview_job(
  name: Name,
  saved: SavedJob,
  plans: Map<Name, PlannedJob>,
  now: Instant,
) -> PreviewedJob {
  proved require plans.get(name) is some(plan) and plan.is_for(saved, now)
  claim if succeeds {
    result.preview.name == name and result.is_made_from(saved, now)
  }

  claim if succeeds { result.agrees_with(saved, plans) }

  rivals = saved.sources.rivals.map(rival => Rival {
    name: rival.name,
    timetable: plans.get(rival.name)?.timetable else rival.timetable,
  })

  sources = Sources { ..saved.sources, rivals }
  previewed = Preview(name, saved.schedule.value, sources, now)
  added = plans[name].added
  PreviewedJob {
    base: saved.version,
    added: added.starts,
    new_overlaps: newly_overlapping(previewed, added.value, plans),
    notes: notes.for_preview(previewed, sources, now),
    preview: Frozen.of(previewed),
  }
}

// An overlap is new if either of its two runs is added.
fn newly_overlapping(
  previewed: Preview,
  added: Timetable,
  plans: Map<Name, PlannedJob>,
) -> List<Instant> {
  proved require every start in previewed.overlapping { previewed.timetable.starts.has(start) }
  claim every start: Instant {
    result.has(start)
      == (previewed.overlapping.has(start)
        and (added.starts.has(start) or meets_added(previewed, start, plans)))
  }

  if previewed.overlapping.is_empty() { return [] }
  additions = previewed.rivals.filter_map(rival => {
    Rival { name: rival.name, timetable: (try plans.get(rival.name)).added }
  })

  met = Set.of(preview.overlapping_starts(previewed.timetable.value, additions))
  previewed.overlapping.filter(start => added.has_start(start) or met.has(start))
}
