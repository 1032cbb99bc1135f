// Writes a preview's notes, which point out what its runs alone don't show.
import ./dates { Day, Instant, date_of, format_instant, minutes_per_day }
import ./planner { Job }
import ./preview { Preview, Sources }

pub fn for_preview(preview: Preview, sources: Sources, now: Instant) -> List<Text> {
  missing_years(preview, sources, now)
    + unchecked_rivals(preview)
    + repeated_run(preview)
    + missed_run(preview)
    + running_overlaps(preview)
    + displaced_runs(preview, now)
}

// A calendar or a table of clock changes that has run out looks just like a year with none.
fn missing_years(preview: Preview, sources: Sources, now: Instant) -> List<Text> {
  var notes = List<Text>()
  span = preview.timetable.span
  for year in year_of(max(span.first, sources.zone.day_at(now)))..=year_of(span.last) {
    changes = sources.zone.changes
    match changes.count(change => year_of(change.at.floor_div(minutes_per_day)) == year) {
      0 if not changes.is_empty() => notes.push("the zone has no clock changes in {year}")
      1 => notes.push("the zone has only one clock change in {year}")
      else => {}
    }

    for i, calendar in sources.calendars {
      if not calendar.holidays.any((day, _) => year_of(day) == year) {
        notes.push("calendar {preview.schedule.calendars[i]} has no holidays in {year}")
      }
    }
  }

  notes
}

fn year_of(day: Int) -> Int { date_of(day).year }

fn unchecked_rivals(preview: Preview) -> List<Text> {
  var notes = List<Text>()
  for name in preview.schedule.avoided {
    if not preview.rivals.any(rival => rival.name == name) {
      notes.push("{name} isn't published, so overlaps with it aren't checked")
    }
  }

  for rival in preview.rivals {
    last = rival.timetable.span.last
    if last < preview.timetable.span.last {
      notes.push("{rival.name} ends on {date_of(last)}, so later overlaps with it aren't checked")
    }
  }

  notes
}

fn repeated_run(preview: Preview) -> List<Text> {
  repeat = preview.repeat else return []
  (start, earlier) = (format_instant(repeat.start), format_instant(repeat.earlier))
  if repeat.is_today {
    ["today's run at {start} is new, and the job already had one at {earlier}"]
  } else {
    ["the run at {start} may repeat the one at {earlier}"]
  }
}

fn missed_run(preview: Preview) -> List<Text> {
  miss = preview.miss else return []
  ["the run at {format_instant(miss.start)} has passed, and the job didn't run then"]
}

fn running_overlaps(preview: Preview) -> List<Text> {
  preview.running_overlaps.map(overlap => {
    (since, start) = (format_instant(overlap.since), format_instant(overlap.start))
    "the run in progress since {since} overlaps {overlap.rival}@{start}"
  })
}

fn displaced_runs(preview: Preview, now: Instant) -> List<Text> {
  days = days_displaced(preview.job, preview.job.zone.day_at(now))
  first = date_of(days.first() else return [])
  ["the delay drops or moves runs before excluded days: days={days.size} first={first}"]
}

// Returns the days, from `today` on, that would have a run with no delay which the delay takes onto
// an excluded day.
fn days_displaced(job: Job, today: Int) -> List<Day> {
  overnight_rules = job.rules.filter(rule => rule.has_times(job.delay, is_overnight: true))
  if overnight_rules.is_empty() { return [] }
  List.filled_by(job.span.size(), i => Day(job.span.first + i)).filter(day => {
    day >= today
      and not job.workdays.allows(day, is_overnight: true)
      and not job.canceled.has(day)
      and overnight_rules.any(rule => rule.fires_on(day, job.workdays))
  })
}
