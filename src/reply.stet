// A reply is any number of lines of data, and then one line that begins with OK or ERR. Each line
// of data begins with some other word, so a client can always tell where a reply ends.
import ./refusal { Refusal }

pub fn ok(summary: Str = "") -> Text {
  if summary.is_empty() { "OK\n" } else { "OK {summary}\n" }
}

// The lines that a client reads before a reply's last one.
pub spec fn data_lines(text: [u8]) -> [[u8]] {
  parts = text.parts('\n')
  parts[..max(parts.size - 2, 0)]
}

pub fn listing(lines: [Text], summary: Str = "") -> Text {
  claim if not summary.has('\n') and every line in lines { not line.has('\n') } {
    data_lines(result).size == lines.size
      and every i, line in lines { data_lines(result)[i] == line }
  }

  spec are_single = every line in lines { not line.has('\n') }
  var text = ""
  for done, line in lines {
    invariant if are_single {
      text.parts('\n').size == done + 1
        and text.parts('\n')[done] == ""
        and every i in 0..done { text.parts('\n')[i] == lines[i] }
    }

    text.add("{line}\n")
  }

  last = ok(summary)
  proof add_line(text, last[..last.size - 1])
  text + last
}

proof fn add_line(text: [u8], line: [u8]) {
  spec before = text.parts('\n')
  claim if (text.size == 0 or text.last() == '\n') and not line.has('\n') {
    (text + line + "\n").parts('\n') == before[..before.size - 1] + [line, ""]
  }
}

pub fn refused(refusal: Refusal) -> Text { "ERR {refusal.code.name} {refusal.message}\n" }
