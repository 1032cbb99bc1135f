// Turns a line into a request.
import ./arguments
import ./names { Name }
import ./refusal { Refusal }
import ./zones { Zone }

pub type Request = quit | login(token: Text) | query(Query) | update(Update)

// Reads what's saved.
pub type Query = zones | zone(Name)

// Changes what's saved at once, with no draft.
pub type Update = | put_zone(Name, Zone)

pub fn parse(line: [u8]) -> Request {
  text = line.utf8() else fail Refusal(:unknown, "that isn't UTF-8")
  lower = text.lower_ascii()
  words = lower.words().list()
  match words {
    ["quit"] => :quit
    ["login", _] => :login(text.words().list()[1])  // A token keeps its case.
    ["zones"] => :query(:zones)
    ["zone", name] => :query(:zone(arguments.name(name)))
    ["zone", name, offset, ..] =>
      :update(:put_zone(arguments.name(name), arguments.zone(offset, words[3..])))
    else => fail Refusal(:unknown, "that isn't a command")
  }
}
