// The commands that read what's saved. Each reply comes from one snapshot.
import ./calendars { Calendar }
import ./dates { Instant, date_of, format_instant, format_offset }
import ./names { Name }
import ./protocol { Query, Window }
import ./reply
import ./state { Published, State }
import ./zones { Zone }

const help: Str = embed "help.txt"
const bytes_per_run = 200

pub fn answer(state: State, query: Query) -> Text {
  // TIMETABLE gives each published run in its window once, in order, and no other line of data.
  claim if query is :timetable(name, window) {
    if state.schedules.row(name) is some(row) {
      succeeds and row.timetable.are_lines_for(reply.data_lines(result), wanted(row, window))
    } else {
      fails
    }
  }

  match query {
    :help => reply.listing(help.lines().map(line => "# {line}"))
    :zones => reply.listing(state.zones.all().keys().map(name => "ZONE {name}"))
    :zone(name) => reply.listing(zone_lines(state.zone(name).zone))
    :calendars => reply.listing(state.calendars.all().keys().map(name => "CALENDAR {name}"))
    :calendar(name) => reply.listing(calendar_lines(state.calendar(name).calendar.value))
    :schedules =>
      reply.listing(state.schedules.all().keys().map(name => schedule_line(state, name)))
    :timetable(name, window) => timetable_reply(state.published(name), window)
  }
}

// Returns about how much memory it takes to answer, if that's more than a little.
pub fn memory_for(state: State, query: Query) -> Size {
  :timetable(name, window) = query else return 0
  starts_in(state.published(name), window).size * bytes_per_run
}

fn schedule_line(state: State, name: Name) -> Text {
  published = state.published(name)
  accepted = "accepted={format_instant(published.accepted_at)} by={published.accepted_by}"
  flag = if state.is_outdated(name) { " outdated" } else { "" }
  "SCHEDULE {name} {describe(published)} {accepted}{flag}"
}

// The runs that a client asks for.
spec fn wanted(published: Published, window: Window) -> [Instant] {
  all = published.timetable.starts
  later = if window.after is some(after) { all.filter(start => start > after) } else { all }
  if window.limit is some(limit) and limit < later.size { later[..limit] } else { later }
}

fn timetable_reply(published: Published, window: Window) -> Text {
  claim published.timetable.are_lines_for(reply.data_lines(result), wanted(published, window))

  lines = starts_in(published, window).map(start => published.timetable.format_run(start))
  reply.listing(lines, describe(published))
}

fn starts_in(published: Published, window: Window) -> [Instant] {
  claim result == wanted(published, window)

  timetable = published.timetable
  starts = if window.after is some(after) {
    timetable.starts_after(after)
  } else {
    timetable.starts[..]
  }

  starts.first_items(window.limit else starts.size)
}

fn describe(published: Published) -> Text {
  claim not result.has('\n')

  timetable = published.timetable
  "version={published.version} runs={timetable.starts.size} through={date_of(timetable.span.last)}"
}

fn zone_lines(zone: Zone) -> List<Text> {
  var lines: List<Text> = ["OFFSET {format_offset(zone.first_offset)}"]
  for change in zone.changes {
    lines.push("CHANGE {format_instant(change.at)} {format_offset(change.offset)}")
  }

  lines
}

fn calendar_lines(calendar: Calendar) -> List<Text> {
  calendar.holidays.map((day, label) => Text("HOLIDAY {date_of(day)} {label}".trim_end())).sorted()
}
