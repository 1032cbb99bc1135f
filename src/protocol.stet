// Turns a line into a request.
import ./arguments
import ./calendars { Label }
import ./dates { Day, Instant }
import ./names { Name }
import ./pages { Listing }
import ./refusal { Refusal }
import ./schedule_text
import ./schedules { Edit }
import ./zones { Zone }

pub type Request =
  | quit
  | login(token: Text)
  | watch(Name, known_version: Size)
  | query(Query)
  | update(Update)
  | editor(EditorCommand)
  | accept(said_anyway: Bool)

// Reads what's saved.
pub type Query =
  | help
  | zones
  | zone(Name)
  | calendars
  | calendar(Name)
  | schedules
  | timetable(Name, Window)

// The part of a timetable that a client wants.
pub data Window { after: Instant? = none, limit: Size? = none }

// Changes what's saved at once, with no draft.
pub type Update =
  | put_zone(Name, Zone)
  | add_holiday(Name, Day, Label)
  | delete_holiday(Name, Day)
  | delete_zone(Name)
  | delete_calendar(Name)
  | delete_schedule(Name)

// Works on this connection's draft, or its refresh.
pub type EditorCommand =
  | open(Name)
  | close
  | show
  | change(Edit)
  | preview
  | turn(Turn)
  | refresh(List<Name>)
  | view(Name)
  | list_changes

pub type Turn = next | back | to_page(Int) | to_listing(Listing)

// The commands that ask for a draft or a refresh.
pub type Opening = open | refresh

// This goes by a line's first word alone, so it works on one that `parse` refuses.
pub fn opening_of(line: [u8]) -> Opening? {
  first = try line.words().first()
  Opening.all.first_where(opening => first.equals_no_case_ascii(opening.name))
}

pub fn parse(line: [u8]) -> Request {
  text = line.utf8() else fail Refusal(:unknown, "that isn't UTF-8")
  lower = text.lower_ascii()
  words = lower.words().list()
  as_typed = text.words().list()
  match words {
    ["quit"] => :quit
    ["login", _] => :login(as_typed[1])
    ["help"] => :query(:help)
    ["zones"] => :query(:zones)
    ["zone", name] => :query(:zone(arguments.name(name)))
    ["zone", name, offset, ..] =>
      :update(:put_zone(arguments.name(name), arguments.zone(offset, words[3..])))
    ["calendars"] => :query(:calendars)
    ["calendar", name] => :query(:calendar(arguments.name(name)))
    ["schedules"] => :query(:schedules)
    ["timetable", name, ..] => :query(:timetable(arguments.name(name), parse_window(words[2..])))
    ["watch", name, version] => :watch(arguments.name(name), arguments.number(version))
    ["holiday", name, day, ..] => :update(
      :add_holiday(arguments.name(name), arguments.day(day), arguments.label(as_typed[3..]))
    )
    ["delete", "holiday", name, day] =>
      :update(:delete_holiday(arguments.name(name), arguments.day(day)))
    ["delete", "zone", name] => :update(:delete_zone(arguments.name(name)))
    ["delete", "calendar", name] => :update(:delete_calendar(arguments.name(name)))
    ["delete", "schedule", name] => :update(:delete_schedule(arguments.name(name)))
    ["open", name] => :editor(:open(arguments.name(name)))
    ["close"] => :editor(:close)
    ["show"] => :editor(:show)
    ["set", ..] => :editor(:change(schedule_text.parse_setting(words[1..])))
    ["add", ..] => :editor(:change(:add(schedule_text.parse_part(words[1..]))))
    ["drop", ..] => :editor(:change(:drop(schedule_text.parse_part(words[1..]))))
    ["preview"] => :editor(:preview)
    ["refresh", ..] => :editor(:refresh(words[1..].map(name => arguments.name(name))))
    ["view", name] => :editor(:view(arguments.name(name)))
    ["next"] => :editor(:turn(:next))
    ["back"] => :editor(:turn(:back))
    ["page", number] => :editor(:turn(:to_page(arguments.number(number))))
    ["list", "changes"] => :editor(:list_changes)
    ["list", which] => :editor(:turn(:to_listing(parse_listing(which))))
    ["accept"] => :accept(false)
    ["accept", "anyway"] => :accept(true)
    else => fail Refusal(:unknown, "that isn't a command")
  }
}

fn parse_window(words: [Str]) -> Window {
  match words {
    [] => Window {}
    [after] => Window { after: arguments.instant(after) }
    [after, limit] => Window { after: arguments.instant(after), limit: arguments.number(limit) }
    else => fail arguments.expected("at most a time and a number of runs")
  }
}

fn parse_listing(word: Str) -> Listing {
  Listing.from_name(word)
    else fail arguments.expected("one of {Listing.all.map(each => each.name).join(", ")}, changes")
}
