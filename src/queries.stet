// The commands that read what's saved. Each reply comes from one snapshot.
import ./calendars { Calendar }
import ./dates { date_of, format_instant, format_offset }
import ./protocol { Query }
import ./reply
import ./state { State }
import ./zones { Zone }

const help: Str = embed "help.txt"

pub fn answer(state: State, query: Query) -> Text {
  match query {
    :help => reply.listing(help.lines().map(line => "# {line}"))
    :zones => reply.listing(state.zones.all().keys().map(name => "ZONE {name}"))
    :zone(name) => reply.listing(zone_lines(state.zone(name).zone))
    :calendars => reply.listing(state.calendars.all().keys().map(name => "CALENDAR {name}"))
    :calendar(name) => reply.listing(calendar_lines(state.calendar(name).calendar))
  }
}

fn zone_lines(zone: Zone) -> List<Text> {
  var lines: List<Text> = ["OFFSET {format_offset(zone.first_offset)}"]
  for change in zone.changes {
    lines.push("CHANGE {format_instant(change.at)} {format_offset(change.offset)}")
  }

  lines
}

fn calendar_lines(calendar: Calendar) -> List<Text> {
  calendar.holidays.map((day, label) => Text("HOLIDAY {date_of(day)} {label}".trim_end())).sorted()
}
