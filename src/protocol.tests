const commands: List<Str> = [
  "ZONE a +00:00 2027-03-28T01:00Z +01:00",
  "HOLIDAY a 2027-12-25 Christmas Day",
  "TIMETABLE a 2027-03-28T01:00Z 5",
  "WATCH a 1",
  "SET DURATION 1h",
  "SET DELAY 30m",
  "SET SPAN 2027-01-01 2027-12-31",
  "ADD RULE monthly -2 workday IN jan AT 09:00 OR next",
  "ADD RULE every 14 days from 2027-01-04 AT 09:00",
  "PAGE 2",
  "REFRESH a b",
  "VIEW a",
]

test "a damaged command is read or refused, and never panics" (
  position: u8,
  junk: Text,
  number: Int,
) {
  for command in commands {
    _ = parse(command)
    words = command.words().list()
    at = position % words.size
    for replacement in [junk, "{number}", "{number}h", ""] {
      line = "{words[..at].join(" ")} {replacement} {words[at + 1..].join(" ")}"
      _ = parse(line) catch refusal { expect refusal.code is :bad | :unknown }
    }
  }
}

expect parse([0xff]) fails Refusal { code: :unknown, .. }
