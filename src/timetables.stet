// The times that a preview shows and that other software follows.
import ./dates { Instant, Span, format_instant }
import ./schedules { RunTime }

pub data Timetable { span: Span, duration: RunTime, starts: List<Instant> }
  where every i in 1..starts.size { starts[i - 1] < starts[i] }

// Both the preview and the published timetable write a run this way.
pub fn Timetable.format_run(self, start: Instant) -> Text {
  "{format_instant(start)} {format_instant(start + @duration)}"
}

pub fn Timetable.starts_after(self, instant: Instant) -> [Instant] {
  claim result == @starts.filter(start => start > instant)

  @starts[@starts.partition_point(start => start <= instant)..]
}

// Returns the start of the first run that's in progress at any time from `from` until `until`. A
// run is over at its end, so one can start as another ends.
pub fn Timetable.first_run_during(self, from: Instant, until: Instant) -> Instant? {
  claim (result is not none) == any start in @starts { start < until and from < start + @duration }
  claim if result is some(start) {
    @starts.has(start) and start < until and from < start + @duration
  }

  start = try @starts.get(@starts.partition_point(each => each + @duration <= from))
  if start < until { start } else { none }
}

pub fn Timetable.has_start(self, instant: Instant) -> Bool {
  claim result == @starts.has(instant)

  @starts.get(@starts.partition_point(start => start < instant)) == instant
}
