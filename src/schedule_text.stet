// Reads the commands that edit a draft, and writes a schedule as the commands that would rebuild
// it.
import ./arguments { expected }
import ./dates { Day, Span, date_of }
import ./rule_text
import ./schedules { Edit, Part, Schedule }

// ## Reading

// Reads the words after SET.
pub fn parse_setting(words: [Str]) -> Edit {
  match words {
    ["zone", name] => :set_zone(arguments.name(name))
    ["span", first, last] => :set_span(arguments.span(first, last))
    ["duration", length] => :set_duration(arguments.run_time(length))
    ["weekend", "none"] => :set_weekend([])
    ["weekend", list] => :set_weekend(arguments.weekdays(list))
    ["delay", length] => :set_delay(arguments.delay(length))
    else =>
      fail expected("ZONE name, SPAN first last, DURATION length, WEEKEND days or DELAY length")
  }
}

// Reads the words after ADD or DROP.
pub fn parse_part(words: [Str]) -> Part {
  match words {
    ["rule", ..] => :rule(rule_text.parse(words[1..]))
    ["calendar", name] => :calendar(arguments.name(name))
    ["avoid", name] => :avoid(arguments.name(name))
    ["excluded", day] => :excluded(arguments.span(day, day))
    ["excluded", first, last] => :excluded(arguments.span(first, last))
    ["canceled", day] => :canceled(arguments.span(day, day))
    ["canceled", first, last] => :canceled(arguments.span(first, last))
    else => fail expected("RULE, CALENDAR, AVOID, EXCLUDED or CANCELED, as HELP shows them")
  }
}

// ## Writing

pub fn commands_for(schedule: Schedule) -> List<Text> {
  var lines = List<Text>()
  if schedule.zone is some(name) { lines.push("SET ZONE {name}") }
  if schedule.span is some(span) { lines.push("SET SPAN {dates.format_span(span)}") }
  if schedule.duration is some(minutes) { lines.push("SET DURATION {minutes}m") }
  weekend = schedule.weekend.map(weekday => weekday.name).join(",")
  lines.push("SET WEEKEND {if weekend.is_empty() { "none" } else { weekend }}")
  if schedule.delay > 0 { lines.push("SET DELAY {schedule.delay}m") }
  for rule in schedule.rules { lines.push("ADD RULE {rule_text.format(rule)}") }
  for name in schedule.calendars { lines.push("ADD CALENDAR {name}") }
  for name in schedule.avoided { lines.push("ADD AVOID {name}") }
  for span in stretches(schedule.excluded) { lines.push("ADD EXCLUDED {format_days(span)}") }
  for span in stretches(schedule.canceled) { lines.push("ADD CANCELED {format_days(span)}") }

  lines
}

fn format_days(span: Span) -> Text {
  if span.first == span.last { "{date_of(span.first)}" } else { dates.format_span(span) }
}

// Groups days that follow one another.
fn stretches(days: Set<Day>) -> List<Span> {
  var spans = List<Span>()
  for day in days.keys().sorted() {
    if edit spans.last() is some(latest) and latest.last + 1 == day {
      latest.last = day
    } else {
      spans.push(Span { first: day, last: day })
    }
  }

  spans
}
