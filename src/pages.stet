// Writes a preview a page at a time.
import ./dates { Instant, StartDay, date_of, minutes_per_day }
import ./delays
import ./dropped { Dropped }
import ./planner { Job }
import ./preview { Preview }
import ./refusal { Refusal }
import ./reply

pub const page_size = 20

// The lists that a preview has.
pub type Listing = runs | overlaps | dropped | removed

// The items on a page, counting from 1.
spec fn page_of(starts: [Instant], page: Int) -> [Instant] {
  from = min(max(page - 1, 0) * page_size, starts.size)
  starts[from..min(from + page_size, starts.size)]
}

// The pages up to this one, one after another.
spec fn pages_through(starts: [Instant], page: Int) -> [Instant] {
  if page < 1 { [] } else { pages_through(starts, page - 1) + page_of(starts, page) }
}

spec fn has_page(size: Int, page: Int) -> Bool { page == 1 or 0 < (page - 1) * page_size < size }

// Someone who turns the pages until there's no next one has seen each item once, in order.
pub proof fn pages_give_every_run_once(starts: [Instant], last: Int) {
  require has_page(starts.size, last), not has_page(starts.size, last + 1)

  claim pages_through(starts, last) == starts

  pages_are_a_prefix(starts, last)
}

proof fn pages_are_a_prefix(starts: [Instant], page: Int) {
  require page >= 0

  claim pages_through(starts, page) == starts[..min(page * page_size, starts.size)]
}

// Pages count from 1. An empty list has one page.
pub fn render(preview: Preview, listing: Listing, page: Int) -> Text {
  spec timetable = preview.timetable
  claim if listing is :runs { succeeds == has_page(timetable.starts.size, page) }
  claim if listing is :overlaps { succeeds == has_page(preview.overlapping.size, page) }

  // A page has one line for each of its runs, and no other line of data.
  claim if succeeds and listing is :runs {
    timetable.are_lines_for(reply.data_lines(result), page_of(timetable.starts, page))
  }

  claim if succeeds and listing is :overlaps {
    timetable.are_lines_for(reply.data_lines(result), page_of(preview.overlapping, page))
  }

  page_count = count_pages(size_of(preview, listing), page)
  lines = match listing {
    :runs => run_lines(preview, on_page(preview.timetable.starts, page))
    :overlaps => run_lines(preview, on_page(preview.overlapping, page))
    :dropped => on_page(preview.dropped, page).map(run => dropped_line(run))
    :removed => on_page(preview.removed, page).map(start => "REMOVED {dates.format_instant(start)}")
  }

  reply.listing(lines, summary(preview, listing, page, page_count))
}

// Returns how many pages a list has, unless the one that's wanted isn't among them.
pub fn count_pages(size: Size, wanted: Int) -> Int {
  count = max(size.ceil_div(page_size), 1)
  if wanted < 1 or wanted > count { fail Refusal(:missing, "the pages are 1 to {count}") }
  count
}

fn summary(preview: Preview, listing: Listing, page: Int, page_count: Int) -> Text {
  claim not result.has('\n')

  var text = "list={listing.name} page={page}/{page_count}"
  for each in Listing.all { text.add(" {each.name}={size_of(preview, each)}") }
  text
}

fn size_of(preview: Preview, listing: Listing) -> Size {
  match listing {
    :runs => preview.timetable.starts.size
    :overlaps => preview.overlapping.size
    :dropped => preview.dropped.size
    :removed => preview.removed.size
  }
}

fn on_page<T>(items: [T], page: Int) -> [T] {
  items[(page - 1) * page_size..].first_items(page_size)
}

fn dropped_line(run: Dropped) -> Text {
  "DROPPED {date_of(run.day)} {dates.weekday_of(run.day).name} {run.reason.word}"
}

fn run_lines(preview: Preview, starts: [Instant]) -> List<Text> {
  claim result.size == starts.size
  claim every i, line in result {
    preview.timetable.is_line_for(line, starts[i]) and not line.has('\n')
  }

  starts.map(start => run_line(preview, start))
}

fn run_line(preview: Preview, start: Instant) -> Text {
  claim preview.timetable.is_line_for(result, start) and not result.has('\n')

  zone = preview.job.zone
  day: StartDay = zone.day_at(start)
  local =
    "{dates.format_reading(zone.reading_at(start))}{dates.format_offset(zone.offset_at(start))}"
  var line = "{preview.timetable.format_run(start)} {dates.weekday_of(day).name} {local}"
  for flag in timing_flags(preview.job, day, start) { line.add(" {flag}") }
  for flag in overlap_flags(preview, start) { line.add(" {flag}") }
  line
}

fn overlap_flags(preview: Preview, start: Instant) -> List<Text> {
  claim every flag in result { not flag.has('\n') }

  var flags = List<Text>()
  end: Instant = start + preview.timetable.duration
  for rival in preview.rivals {
    other = rival.timetable.busy_run_during(start, end) else continue
    flags.push("overlaps={rival.name}@{dates.format_instant(other)}")
  }

  if preview.timetable.busy_run_during(start, end) != start { flags.push("previous-still-running") }

  flags
}

// Says why a run isn't simply where its rule puts it.
fn timing_flags(job: Job, day: StartDay, start: Instant) -> List<Text> {
  claim every flag in result { not flag.has('\n') }

  var flags = List<Text>()
  times = job.times_at(start)
  slots = times.map(time => delays.slot_for(day, time, job.delay))
  for rule in job.rules {
    var its_slots = slots.filter(slot => rule.times.has(slot.time))
    its_slots.dedup_by(slot => slot.day)
    for slot in its_slots {
      due = rule.moved_from(slot.day, job.workdays, slot.is_overnight) else continue
      flags.push_unique("moved-from={date_of(due)}")
    }
  }

  if job.delay > 0 { flags.push("delayed={job.delay}m") }
  for time in times {
    is_skipped = job.zone.reading_at(start) != day * minutes_per_day + time
    if is_skipped { flags.push("skipped-time={dates.format_time(time)}") }
  }

  if job.zone.is_shown_again(start) { flags.push("repeated-time") }
  flags
}
