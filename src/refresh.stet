// Previews several published jobs together, so that each is judged by the runs that the others are
// about to have. Like a draft's preview, it's worked out once and then fixed.
import ./dates { Instant }
import ./names { Name }
import ./preview { Preview, Rival, Sources }
import ./refusal { Refusal }
import ./schedules { Schedule }
import ./timetables { Timetable }
import ./warnings

const max_runs = 1_000_000

// What a refresh reads from the store for one job.
pub data Subject { version: Int, schedule: Frozen<Schedule>, sources: Sources }

// The timetable that a job is about to have, and another with just the runs that are added.
data Proposal { timetable: Frozen<Timetable>, added: Frozen<Timetable> }

// One job's part of a refresh.
pub type Renewal {
  pub readonly base: Int,  // The version that was published at the time.
  pub readonly preview: Frozen<Preview>,
  pub readonly added: List<Instant>,  // The upcoming runs that the published timetable lacks.
  pub readonly new_overlaps: Size,
  pub readonly notes: List<Text>,
}

pub type Refresh { pub readonly jobs: Map<Name, Renewal> }
  claim every name, job in @jobs { job.preview.name == name }

// The jobs keep the order of their subjects.
pub fn Refresh.new(subjects: Map<Name, Subject>, now: Instant) -> Refresh {
  proposals = propose_all(subjects, now)
  var jobs = Map<Name, Renewal>()
  for name, subject in subjects { jobs[name] = renew(name, subject, proposals, now) }
  Refresh { jobs }
}

pub fn Refresh.changed_count(self) -> Size { @jobs.count((_, job) => job.is_changed()) }

pub fn Renewal.is_changed(self) -> Bool { not @added.is_empty() or not @preview.removed.is_empty() }

// Whether it can be accepted without ANYWAY.
pub spec fn Renewal.is_harmless(self) -> Bool {
  @new_overlaps == 0 and @preview.repeat is none and @preview.miss?.is_lost != true
}

fn propose_all(subjects: Map<Name, Subject>, now: Instant) -> Map<Name, Proposal> {
  var proposals = Map<Name, Proposal>(), runs = 0
  for name, subject in subjects {
    proposal = propose(subject, now) catch refusal {
      fail Refusal(refusal.code, "{name} can't be previewed, since {refusal.message}")
    }

    runs += proposal.timetable.starts.size
    if runs > max_runs {
      fail Refusal(:full, "a refresh can have at most {max_runs} runs, so name fewer schedules")
    }

    proposals[name] = proposal
  }

  proposals
}

fn propose(subject: Subject, now: Instant) -> Proposal {
  (_, timetable) = preview.plan(subject.schedule.value, subject.sources, now)
  added = Timetable {
    span: timetable.span,
    duration: timetable.duration,
    starts: timetable.starts.filter(start => subject.sources.replaced?.has_start(start) != true),
  }

  Proposal { timetable: Frozen.of(timetable), added: Frozen.of(added) }
}

fn renew(name: Name, subject: Subject, proposals: Map<Name, Proposal>, now: Instant) -> Renewal {
  rivals = subject.sources.rivals.map(rival => Rival {
    name: rival.name,
    timetable: proposals.get(rival.name)?.timetable else rival.timetable,
  })

  sources = Sources { ..subject.sources, rivals }
  previewed = Preview(name, subject.schedule.value, sources, now)
  added = proposals[name].added
  Renewal {
    base: subject.version,
    added: added.starts,
    new_overlaps: newly_overlapping(previewed, added.value, proposals).size,
    notes: warnings.find(previewed, sources, now),
    preview: Frozen.of(previewed),
  }
}

// An overlap is new if either of its two runs is added.
fn newly_overlapping(
  previewed: Preview,
  added: Timetable,
  proposals: Map<Name, Proposal>,
) -> List<Instant> {
  if previewed.overlapping.is_empty() { return [] }
  additions = previewed.rivals.filter_map(rival => {
    Rival { name: rival.name, timetable: (try proposals.get(rival.name)).added }
  })

  met = Set.of(preview.overlapping_starts(previewed.timetable.value, additions))
  previewed.overlapping.filter(start => added.has_start(start) or met.has(start))
}
