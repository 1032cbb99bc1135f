// The name of a schedule, a calendar or a zone. Names are in lower case, so each has one spelling.

pub type Name = Text where is_name(it)

fn is_name(text: Str) -> Bool {
  1 <= text.size <= 64 and text.bytes.all(c => c is 'a'..='z' | '0'..='9' | '-' | '_' | '.' | '/')
}
