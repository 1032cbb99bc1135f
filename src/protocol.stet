// Turns a line into a request.
import ./arguments
import ./calendars { Label }
import ./dates { Day }
import ./names { Name }
import ./refusal { Refusal }
import ./schedule_text
import ./schedules { Edit }
import ./zones { Zone }

pub type Request = quit | login(token: Text) | query(Query) | update(Update) | draft(DraftCommand)

// Reads what's saved.
pub type Query = help | zones | zone(Name) | calendars | calendar(Name)

// Changes what's saved at once, with no draft.
pub type Update = put_zone(Name, Zone) | add_holiday(Name, Day, Label) | delete_holiday(Name, Day)

// Works on this connection's draft.
pub type DraftCommand = open(Name) | close | show | change(Edit) | preview | turn(Turn)

pub type Turn = next | back | to_page(Int)

pub fn parse(line: [u8]) -> Request {
  text = line.utf8() else fail Refusal(:unknown, "that isn't UTF-8")
  lower = text.lower_ascii()
  words = lower.words().list()
  as_typed = text.words().list()
  match words {
    ["quit"] => :quit
    ["login", _] => :login(as_typed[1])
    ["help"] => :query(:help)
    ["zones"] => :query(:zones)
    ["zone", name] => :query(:zone(arguments.name(name)))
    ["zone", name, offset, ..] =>
      :update(:put_zone(arguments.name(name), arguments.zone(offset, words[3..])))
    ["calendars"] => :query(:calendars)
    ["calendar", name] => :query(:calendar(arguments.name(name)))
    ["holiday", name, day, ..] => :update(
      :add_holiday(arguments.name(name), arguments.day(day), arguments.label(as_typed[3..]))
    )
    ["delete", "holiday", name, day] =>
      :update(:delete_holiday(arguments.name(name), arguments.day(day)))
    ["open", name] => :draft(:open(arguments.name(name)))
    ["close"] => :draft(:close)
    ["show"] => :draft(:show)
    ["set", ..] => :draft(:change(schedule_text.parse_setting(words[1..])))
    ["add", ..] => :draft(:change(:add(schedule_text.parse_part(words[1..]))))
    ["drop", ..] => :draft(:change(:drop(schedule_text.parse_part(words[1..]))))
    ["preview"] => :draft(:preview)
    ["next"] => :draft(:turn(:next))
    ["back"] => :draft(:turn(:back))
    ["page", number] => :draft(:turn(:to_page(arguments.number(number))))
    else => fail Refusal(:unknown, "that isn't a command")
  }
}
