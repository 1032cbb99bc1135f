// Writes a preview a page at a time.
import ./dates { Day, Instant, date_of, minutes_per_day }
import ./dropped { Dropped }
import ./planner { Job }
import ./preview { Preview }
import ./refusal { Refusal }
import ./reply

const page_size = 20

// The lists that a preview has.
pub type Listing = runs | overlaps | dropped | removed

// Pages count from 1. An empty list has one page.
pub fn render(preview: Preview, listing: Listing, page: Int) -> Text {
  page_count = max(size_of(preview, listing).ceil_div(page_size), 1)
  if page < 1 or page > page_count { fail Refusal(:missing, "the pages are 1 to {page_count}") }
  lines = match listing {
    :runs => on_page(preview.timetable.starts, page).map(start => run_line(preview, start))
    :overlaps => on_page(preview.overlapping, page).map(start => run_line(preview, start))
    :dropped => on_page(preview.dropped, page).map(run => dropped_line(run))
    :removed => on_page(preview.removed, page).map(start => "REMOVED {dates.format_instant(start)}")
  }

  sizes = Listing.all.map(each => "{each.name}={size_of(preview, each)}").join(" ")
  reply.listing(lines, "list={listing.name} page={page}/{page_count} {sizes}")
}

fn size_of(preview: Preview, listing: Listing) -> Size {
  match listing {
    :runs => preview.timetable.starts.size
    :overlaps => preview.overlapping.size
    :dropped => preview.dropped.size
    :removed => preview.removed.size
  }
}

fn on_page<T>(items: [T], page: Int) -> [T] {
  items[(page - 1) * page_size..].first_items(page_size)
}

fn dropped_line(run: Dropped) -> Text {
  "DROPPED {date_of(run.day)} {dates.weekday_of(run.day).name} {run.reason.word}"
}

fn run_line(preview: Preview, start: Instant) -> Text {
  zone = preview.job.zone
  day: Day = zone.day_at(start)
  local =
    "{dates.format_reading(zone.reading_at(start))}{dates.format_offset(zone.offset_at(start))}"
  var line = "{preview.timetable.format_run(start)} {dates.weekday_of(day).name} {local}"
  for flag in timing_flags(preview.job, day, start) { line.add(" {flag}") }
  for flag in overlap_flags(preview, start) { line.add(" {flag}") }
  line
}

fn overlap_flags(preview: Preview, start: Instant) -> List<Text> {
  var flags = List<Text>()
  end: Instant = start + preview.timetable.duration
  for rival in preview.rivals {
    other = rival.timetable.first_run_during(start, end) else continue
    flags.push("overlaps={rival.name}@{dates.format_instant(other)}")
  }

  if preview.timetable.first_run_during(start, end) != start {
    flags.push("previous-still-running")
  }

  flags
}

// Says why a run isn't simply where its rule puts it.
fn timing_flags(job: Job, day: Day, start: Instant) -> List<Text> {
  var flags = List<Text>()
  times = job.times_on(day).filter(time => job.zone.resolve(day, time) == start)
  for rule in job.rules {
    if not rule.times.any(time => times.has(time)) { continue }
    if rule.moved_from(day, job.workdays) is some(due) {
      flags.push_unique("moved-from={date_of(due)}")
    }
  }

  for time in times {
    is_skipped = job.zone.reading_at(start) != day * minutes_per_day + time
    if is_skipped { flags.push("skipped-time={dates.format_time(time)}") }
  }

  if job.zone.is_shown_again(start) { flags.push("repeated-time") }
  flags
}
