// A reply is any number of lines of data, and then one line that begins with OK or ERR. Each line
// of data begins with some other word, so a client can always tell where a reply ends.
import ./refusal { Refusal }

pub fn ok(summary: Str = "") -> Text {
  if summary.is_empty() { "OK\n" } else { "OK {summary}\n" }
}

pub fn listing(lines: [Text], summary: Str = "") -> Text {
  var text = ""
  for line in lines { text.add("{line}\n") }
  text + ok(summary)
}

pub fn refused(refusal: Refusal) -> Text { "ERR {refusal.code.name} {refusal.message}\n" }
