// The times that a preview shows and that other software follows.
import ./dates { Instant, Span, format_instant }
import ./delays { Delay }
import ./schedules { RunTime }

pub data Run { start: Instant, duration: RunTime }

// Followers are only given `starts`. But previews have to allow for the runs that began under
// earlier versions, so the job's last run and any in progress are remembered too, in two lists.
pub data Timetable {
  span: Span,
  duration: RunTime,
  starts: List<Instant>,

  // The last run, and any before it that end later. These few keep the job busy for as long as all
  // the remembered runs do.
  earlier_runs: List<Run> = [],

  // The other runs in progress, each of which ends no later than one of those. There can be tens of
  // thousands, so they're kept out of the search that's made for each run of a preview.
  outlasted_runs: List<Run> = [],
} where every i in 1..starts.size { starts[i - 1] < starts[i] }

// The published timetable that a draft would replace, and the delay that it was made with.
pub data Replaced { timetable: Frozen<Timetable>, delay: Delay }

pub fn Run.end(self) -> Int { @start + @duration }

// ## This version's runs

pub fn Timetable.starts_after(self, instant: Instant) -> [Instant] {
  claim result == @starts.filter(start => start > instant)

  @starts[@starts.partition_point(start => start <= instant)..]
}

pub fn Timetable.has_start(self, instant: Instant) -> Bool {
  claim result == @starts.has(instant)

  @starts.get(@starts.partition_point(start => start < instant)) == instant
}

// Whether a line is RUN, this run's start and its end, with any other words after those.
pub spec fn Timetable.is_line_for(self, line: [u8], start: Int) -> Bool {
  line.size >= 39
    and line[..4] == "RUN "
    and dates.reads_as(line[4..21], start)
    and line[21] == ' '
    and dates.reads_as(line[22..39], start + @duration)
    and (line.size == 39 or line[39] == ' ')
}

// Whether these lines give these runs, one each and in order.
pub spec fn Timetable.are_lines_for(self, lines: [[u8]], starts: [Instant]) -> Bool {
  lines.size == starts.size and every i, start in starts { @is_line_for(lines[i], start) }
}

// Both the preview and the published timetable write a run this way.
pub fn Timetable.format_run(self, start: Instant) -> Text {
  claim @is_line_for(result, start) and result.size == 39 and not result.has('\n')

  "RUN {format_instant(start)} {format_instant(start + @duration)}"
}

// ## When the job is busy
// Ask these whether a time is taken. They skip the outlasted runs, which is enough for any time
// since this version was previewed. By then, each of those and an earlier run that ends no sooner
// had both begun.

// Whether the job is running at some time from `from` until `until`.
pub spec fn Timetable.is_busy(self, from: Int, until: Int) -> Bool {
  (any start in @starts { start < until and from < start + @duration })
    or any run in @earlier_runs { run.start < until and from < run.start + run.duration }
}

// Returns the start of a run that keeps the job busy at some time from `from` until `until`. A run
// is over at its end, so one can start as another ends.
pub fn Timetable.busy_run_during(self, from: Instant, until: Instant) -> Instant? {
  claim (result is not none) == @is_busy(from, until)
  claim if result is some(start) {
    start < until
      and ((@starts.has(start) and from < start + @duration)
        or any run in @earlier_runs { run.start == start and from < start + run.duration })
  }

  if @earlier_runs.first_where(run => run.start < until and from < run.end()) is some(run) {
    return run.start
  }

  start = try @starts.get(@starts.partition_point(each => each + @duration <= from))
  if start < until { start } else { none }
}

// Whether the job is never busy again.
pub fn Timetable.is_over(self, now: Instant) -> Bool {
  // Nothing that starts from now on could overlap it.
  claim result == every until: Int { not @is_busy(now, until) }

  prove every start in @starts { start + @duration <= now or @is_busy(now, start + 1) }
  prove every run in @earlier_runs { run.end() <= now or @is_busy(now, run.start + 1) }
  @starts.all(start => start + @duration <= now) and @earlier_runs.all(run => run.end() <= now)
}

// ## Which runs the job has
// Ask these to name the earliest run in progress. That may be an outlasted one, so they read both
// lists.

// Whether this is a run of this version, or of either list that it remembers.
pub spec fn Timetable.has_run(self, run: Run) -> Bool {
  (@starts.has(run.start) and run.duration == @duration)
    or @earlier_runs.has(run)
    or @outlasted_runs.has(run)
}

// Returns the earliest such run that isn't over at an instant.
pub fn Timetable.first_run_ending_after(self, instant: Instant) -> Run? {
  claim if result is some(first) { @has_run(first) and first.end() > instant }
  claim every run: Run {
    if @has_run(run) and run.end() > instant { result is some(first) and first.start <= run.start }
  }

  own = @starts.get(@starts.partition_point(start => start + @duration <= instant))
    .map(start => Run { start, duration: @duration })
  earliest_of(earliest_of(own, @earlier_runs, instant), @outlasted_runs, instant)
}

// Returns the earliest of a run and those others that end after an instant.
fn earliest_of(run: Run?, others: [Run], instant: Instant) -> Run? {
  var first = run
  for done, other in others {
    invariant if run is some(given) { first is some(found) and found.start <= given.start }
    invariant every seen in others[..done] {
      if seen.end() > instant { first is some(found) and found.start <= seen.start }
    }

    if other.end() > instant and (first is not some(found) or other.start < found.start) {
      first = other
    }
  }

  first
}

// ## What the next version remembers

// Returns the earlier runs of a version that's previewed `now`. Of all the runs that have begun by
// then, they're just the last, and any that end later.
pub fn Timetable.next_earlier_runs(self, now: Instant) -> List<Run> {
  // From now on, they take up just the time that all the runs that have begun do.
  claim every minute: Instant {
    if minute >= now {
      (any run in result { run.start <= minute < run.start + run.duration })
        == ((any start in @starts { start <= now and minute < start + @duration })
          or any run in @earlier_runs { run.start <= minute < run.start + run.duration })
    }
  }

  // The last of them is the job's last run.
  claim every start in @starts {
    if start <= now {
      result.last() is some(last) and @starts.has(last.start) and start <= last.start <= now
    }
  }

  claim if @starts.all(start => start > now) { result == @earlier_runs }

  begun = @starts[..@starts.partition_point(start => start <= now)]
  latest = Run { start: begun.last() else return @earlier_runs, duration: @duration }
  @earlier_runs.filter(run => run.end() > latest.end()) + [latest]
}

// Returns that version's outlasted runs, which are the rest of those in progress.
pub fn Timetable.next_outlasted_runs(self, now: Instant) -> List<Run> {
  // No run in progress is forgotten.
  claim every run: Run {
    if @has_run(run) and run.start <= now < run.end() {
      @next_earlier_runs(now).has(run) or result.has(run)
    }
  }

  kept = @next_earlier_runs(now)
  going = @starts
    .filter(start => start <= now < start + @duration)
    .map(start => Run { start, duration: @duration })
  (@outlasted_runs + @earlier_runs + going).filter(run => run.end() > now and not kept.has(run))
}

// Whether each run ends no later than one of the others.
spec fn all_end_by(runs: [Run], others: [Run]) -> Bool {
  every run in runs {
    any other in others { run.end() <= other.end() }
  }
}

// A first version has no outlasted runs. So by this, no version has one that ends after all of its
// earlier runs.
pub proof fn earlier_runs_end_last(was: Timetable, now: Instant) {
  require all_end_by(was.outlasted_runs, was.earlier_runs)

  spec kept = was.next_earlier_runs(now)
  claim all_end_by(was.next_outlasted_runs(now), kept)

  prove all_end_by(was.earlier_runs, kept)
  prove all_end_by(was.outlasted_runs, kept)
  prove every start in was.starts {
    if start <= now {
      kept.last() is some(last) and start + was.duration <= last.end()
    }
  }
}

// A new version that keeps the upcoming runs is busy whenever the old one is, from now on.
pub proof fn successor_is_as_busy(
  was: Timetable,
  next: Timetable,
  now: Instant,
  from: Int,
  until: Int,
) {
  require next.earlier_runs == was.next_earlier_runs(now), next.duration == was.duration
  require every start in was.starts { start <= now or next.starts.has(start) }

  claim if now < from < until and was.is_busy(from, until) { next.is_busy(from, until) }

  // A run that has begun is remembered for as long as it's going at `from`.
  if now < from < until
      and was.starts.first_where(start => start <= now and from < start + was.duration)
        is some(start) {
    prove any run in next.earlier_runs { run.start <= from < run.end() }
  }
}
