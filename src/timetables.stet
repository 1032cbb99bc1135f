// The times that a preview shows and that other software follows.
import ./dates { Instant, Span, format_instant }
import ./schedules { RunTime }

pub data Timetable { span: Span, duration: RunTime, starts: List<Instant> }
  where every i in 1..starts.size { starts[i - 1] < starts[i] }

// Whether a line is RUN, this run's start and its end, with any other words after those.
pub spec fn Timetable.is_line_for(self, line: [u8], start: Int) -> Bool {
  line.size >= 39
    and line[..4] == "RUN "
    and dates.reads_as(line[4..21], start)
    and line[21] == ' '
    and dates.reads_as(line[22..39], start + @duration)
    and (line.size == 39 or line[39] == ' ')
}

// Whether these lines give these runs, one each and in order.
pub spec fn Timetable.are_lines_for(self, lines: [[u8]], starts: [Instant]) -> Bool {
  lines.size == starts.size and every i, start in starts { @is_line_for(lines[i], start) }
}

// Both the preview and the published timetable write a run this way.
pub fn Timetable.format_run(self, start: Instant) -> Text {
  claim @is_line_for(result, start) and result.size == 39 and not result.has('\n')

  "RUN {format_instant(start)} {format_instant(start + @duration)}"
}

pub fn Timetable.starts_after(self, instant: Instant) -> [Instant] {
  claim result == @starts.filter(start => start > instant)

  @starts[@starts.partition_point(start => start <= instant)..]
}

// Returns the start of the first run that's in progress at any time from `from` until `until`. A
// run is over at its end, so one can start as another ends.
pub fn Timetable.first_run_during(self, from: Instant, until: Instant) -> Instant? {
  claim (result is not none) == any start in @starts { start < until and from < start + @duration }
  claim if result is some(start) {
    @starts.has(start) and start < until and from < start + @duration
  }

  start = try @starts.get(@starts.partition_point(each => each + @duration <= from))
  if start < until { start } else { none }
}

pub fn Timetable.has_start(self, instant: Instant) -> Bool {
  claim result == @starts.has(instant)

  @starts.get(@starts.partition_point(start => start < instant)) == instant
}
