// Previews several published jobs together, so that each is judged by the runs that the others are
// about to have. Like a draft's preview, it's worked out once and then fixed.
import ./dates { Instant }
import ./names { Name }
import ./notes
import ./preview { Preview, Rival, Sources }
import ./refusal { Refusal }
import ./schedules { Schedule }
import ./timetables { Timetable }

const max_runs_per_refresh = 1_000_000

// What a refresh reads from the store for one job.
pub data Subject { version: Int, schedule: Frozen<Schedule>, sources: Sources }

// The timetable that a job is about to have, and another with just the runs that are added.
data Proposal { timetable: Frozen<Timetable>, added: Frozen<Timetable> }

// One job's part of a refresh.
pub type Renewal {
  pub readonly base: Int,  // The version that was published at the time.
  pub readonly preview: Frozen<Preview>,
  pub readonly added: List<Instant>,  // The upcoming runs that the published timetable lacks.
  pub readonly new_overlaps: List<Instant>,  // The starts of the runs that have one.
  pub readonly notes: List<Text>,
}

pub type Refresh { pub readonly jobs: Map<Name, Renewal> }
  claim every name, job in @jobs { job.preview.name == name }

// The jobs keep the order of their subjects.
pub fn Refresh.new(subjects: Map<Name, Subject>, now: Instant) -> Refresh {
  claim if succeeds {
    every name: Name { result.jobs.has(name) == subjects.has(name) }
  }

  claim if succeeds {
    every name, job in result.jobs { job.is_made_from(subjects[name], now) }
  }

  // A rival in the refresh is judged by its previewed runs, and any other by its published ones.
  claim if succeeds {
    every name, job in result.jobs, i, rival in job.preview.rivals {
      identical(
        rival.timetable,
        result.jobs.get(rival.name)?.preview.timetable
          else subjects[name].sources.rivals[i].timetable,
      )
    }
  }

  // An overlap is new just when the job's run is added, or meets a run that's added to a rival.
  claim if succeeds {
    every _, job in result.jobs, start: Instant {
      job.new_overlaps.has(start)
        == (job.preview.overlapping.has(start)
          and (job.added.has(start) or any rival in job.preview.rivals {
            result.jobs.get(rival.name) is some(other)
              and other.adds_run_during(start, start + job.preview.timetable.duration)
          }))
    }
  }

  proposals = propose_all(subjects, now)
  var jobs = Map<Name, Renewal>()
  for name, subject in subjects {
    invariant every done, job in jobs {
      job.preview.name == done
        and subjects.has(done)
        and job.is_made_from(subjects[done], now)
        and job.agrees_with(subjects[done], proposals)
    }

    jobs[name] = renew(name, subject, proposals, now)
  }

  prove every name: Name { jobs.has(name) == proposals.has(name) }
  prove every name, job in jobs { identical(job.preview.timetable, proposals[name].timetable) }
  prove every name, job in jobs, from: Int, until: Int {
    job.adds_run_during(from, until) == proposals[name].added.is_busy(from, until)
  }

  Refresh { jobs }
}

pub fn Refresh.changed_count(self) -> Size { @jobs.count((_, job) => job.is_changed()) }

pub fn Renewal.is_changed(self) -> Bool { not @added.is_empty() or not @preview.removed.is_empty() }

// Whether this is an ordinary preview of a subject, apart from its rivals' timetables.
pub spec fn Renewal.is_made_from(self, subject: Subject, now: Instant) -> Bool {
  given = subject.sources
  @base == subject.version
    and @preview.rivals.size == given.rivals.size
    and (every i, rival in @preview.rivals { rival.name == given.rivals[i].name })
    and Preview(
      @preview.name,
      subject.schedule.value,
      Sources { ..given, rivals: @preview.rivals },
      now,
    ) returns previewed
    and identical(@preview.value, previewed)
    and every start: Instant {
      @added.has(start)
        == (@preview.timetable.starts.has(start)
          and given.replaced?.timetable.starts.has(start) != true)
    }
}

spec fn Renewal.adds_run_during(self, from: Int, until: Int) -> Bool {
  any start in @added { start < until and from < start + @preview.timetable.duration }
}

// Whether it can be accepted without ANYWAY.
pub spec fn Renewal.is_harmless(self) -> Bool {
  @new_overlaps.is_empty() and @preview.repeat is none and @preview.miss?.is_lost != true
}

spec fn Proposal.is_for(self, subject: Subject, now: Instant) -> Bool {
  preview.plan(subject.schedule.value, subject.sources, now) returns planned
    and identical(@timetable.value, planned.1)
    and @added.duration == @timetable.duration
    and @added.earlier_runs.is_empty()
    and every start: Instant {
      @added.starts.has(start)
        == (@timetable.starts.has(start)
          and subject.sources.replaced?.timetable.starts.has(start) != true)
    }
}

fn propose_all(subjects: Map<Name, Subject>, now: Instant) -> Map<Name, Proposal> {
  claim if succeeds {
    every name: Name { result.has(name) == subjects.has(name) }
  }

  claim if succeeds {
    every name, proposal in result { proposal.is_for(subjects[name], now) }
  }

  var proposals = Map<Name, Proposal>(), runs = 0
  for name, subject in subjects {
    proposal = propose(subject, now) catch refusal {
      fail Refusal(refusal.code, "{name} can't be previewed, since {refusal.message}")
    }

    runs += proposal.timetable.starts.size
    if runs > max_runs_per_refresh {
      fail Refusal(
        :full,
        "a refresh can have at most {max_runs_per_refresh} runs, so name fewer schedules",
      )
    }

    proposals[name] = proposal
  }

  proposals
}

fn propose(subject: Subject, now: Instant) -> Proposal {
  claim if succeeds { result.is_for(subject, now) }

  (_, timetable) = preview.plan(subject.schedule.value, subject.sources, now)
  added = Timetable {
    span: timetable.span,
    duration: timetable.duration,
    starts: timetable.starts.filter(
      start => subject.sources.replaced?.timetable.has_start(start) != true
    ),
    earlier_runs: [],
    outlasted_runs: [],
  }

  Proposal { timetable: Frozen.of(timetable), added: Frozen.of(added) }
}

spec fn meets_added(previewed: Preview, start: Instant, proposals: Map<Name, Proposal>) -> Bool {
  any rival in previewed.rivals {
    proposals.get(rival.name) is some(other)
      and other.added.is_busy(start, start + previewed.timetable.duration)
  }
}

// Whether a job has the runs that were proposed for it, and is judged by those of the others.
spec fn Renewal.agrees_with(self, subject: Subject, proposals: Map<Name, Proposal>) -> Bool {
  proposals.get(@preview.name) is some(own)
    and identical(@preview.timetable, own.timetable)
    and @added == own.added.starts
    and @preview.rivals.size == subject.sources.rivals.size
    and (every i, rival in @preview.rivals {
      identical(
        rival.timetable,
        proposals.get(rival.name)?.timetable else subject.sources.rivals[i].timetable,
      )
    })
    and every start: Instant {
      @new_overlaps.has(start)
        == (@preview.overlapping.has(start)
          and (@added.has(start) or meets_added(@preview.value, start, proposals)))
    }
}

fn renew(name: Name, subject: Subject, proposals: Map<Name, Proposal>, now: Instant) -> Renewal {
  proved require proposals.get(name) is some(proposal) and proposal.is_for(subject, now)
  claim if succeeds {
    result.preview.name == name and result.is_made_from(subject, now)
  }

  claim if succeeds { result.agrees_with(subject, proposals) }

  rivals = subject.sources.rivals.map(rival => Rival {
    name: rival.name,
    timetable: proposals.get(rival.name)?.timetable else rival.timetable,
  })

  sources = Sources { ..subject.sources, rivals }
  previewed = Preview(name, subject.schedule.value, sources, now)
  added = proposals[name].added
  Renewal {
    base: subject.version,
    added: added.starts,
    new_overlaps: newly_overlapping(previewed, added.value, proposals),
    notes: notes.for_preview(previewed, sources, now),
    preview: Frozen.of(previewed),
  }
}

// An overlap is new if either of its two runs is added.
fn newly_overlapping(
  previewed: Preview,
  added: Timetable,
  proposals: Map<Name, Proposal>,
) -> List<Instant> {
  proved require every start in previewed.overlapping { previewed.timetable.starts.has(start) }
  claim every start: Instant {
    result.has(start)
      == (previewed.overlapping.has(start)
        and (added.starts.has(start) or meets_added(previewed, start, proposals)))
  }

  if previewed.overlapping.is_empty() { return [] }
  additions = previewed.rivals.filter_map(rival => {
    Rival { name: rival.name, timetable: (try proposals.get(rival.name)).added }
  })

  met = Set.of(preview.overlapping_starts(previewed.timetable.value, additions))
  previewed.overlapping.filter(start => added.has_start(start) or met.has(start))
}
