// The times that a preview shows and that other software follows.
import ./dates { Instant, Span, format_instant }
import ./schedules { RunTime }

pub data Timetable { span: Span, duration: RunTime, starts: List<Instant> }
  where every i in 1..starts.size { starts[i - 1] < starts[i] }

// Both the preview and the published timetable write a run this way.
pub fn Timetable.format_run(self, start: Instant) -> Text {
  "{format_instant(start)} {format_instant(start + @duration)}"
}

pub fn Timetable.starts_after(self, instant: Instant) -> [Instant] {
  @starts[@starts.partition_point(start => start <= instant)..]
}
