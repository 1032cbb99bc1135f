// Points out what could make a preview misleading. None of these stops a draft from being accepted.
import ./dates { Instant, date_of, format_instant, minutes_per_day }
import ./preview { Preview, Sources }

pub fn find(preview: Preview, sources: Sources, now: Instant) -> List<Text> {
  missing_years(preview, sources, now)
    + unchecked_rivals(preview)
    + second_run_today(preview, sources, now)
}

// A calendar or a table of clock changes that has run out looks just like a year with none.
fn missing_years(preview: Preview, sources: Sources, now: Instant) -> List<Text> {
  var warnings = List<Text>()
  span = preview.timetable.span
  for year in year_of(max(span.first, sources.zone.day_at(now)))..=year_of(span.last) {
    changes = sources.zone.changes
    has_change = changes.any(change => year_of(change.at.floor_div(minutes_per_day)) == year)
    if not changes.is_empty() and not has_change {
      warnings.push("the zone has no clock changes in {year}")
    }

    for i, calendar in sources.calendars {
      if not calendar.holidays.any((day, _) => year_of(day) == year) {
        warnings.push("calendar {preview.schedule.calendars[i]} has no holidays in {year}")
      }
    }
  }

  warnings
}

fn year_of(day: Int) -> Int { date_of(day).year }

fn unchecked_rivals(preview: Preview) -> List<Text> {
  var warnings = List<Text>()
  for name in preview.schedule.avoided {
    if not preview.rivals.any(rival => rival.name == name) {
      warnings.push("{name} isn't published, so overlaps with it aren't checked")
    }
  }

  for rival in preview.rivals {
    last = rival.timetable.span.last
    if last < preview.timetable.span.last {
      warnings.push(
        "{rival.name} ends on {date_of(last)}, so later overlaps with it aren't checked"
      )
    }
  }

  warnings
}

// Moving a job to later in the day, after it has run, would run it again.
fn second_run_today(preview: Preview, sources: Sources, now: Instant) -> List<Text> {
  replaced = sources.replaced else return []
  zone = sources.zone
  today = zone.day_at(now)
  earlier =
    preview.timetable.earlier_runs.last_where(run => zone.day_at(run.start) == today) else return []
  added = preview.timetable.starts.first_where(
    start => zone.day_at(start) == today and not replaced.has_start(start)
  ) else return []
  [
    "today's run at {format_instant(added)} is new, and the job already had one at {format_instant(earlier.start)}",
  ]
}
