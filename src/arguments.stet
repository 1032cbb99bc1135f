// Reads the arguments of commands. Each function takes words in lower case, and refuses anything
// else with a message that says what it expected.
import time
import ./calendars { Label }
import ./dates { Day, Instant, Offset, Span, Weekday }
import ./delays { Delay }
import ./names { Name }
import ./refusal { Refusal }
import ./schedules { RunTime }
import ./zones { Change, Zone }

pub fn expected(what: Str) -> Refusal { Refusal(:bad, "expected {what}") }

pub fn name(word: Str) -> Name {
  Name.of(word) else fail expected("a name of up to 64 letters, digits and - _ . /")
}

// A label is the one argument that's read in its original case.
pub fn label(words: [Str]) -> Label {
  Label.of(words.join(" ")) else fail expected("a label of up to 100 bytes, with no control codes")
}

pub fn number(word: Str) -> Size {
  Size.of(word.to_int() else fail expected("a number")) else fail expected("a number, from 0 up")
}

pub fn day(word: Str) -> Day {
  dates.parse_day(word) else fail expected("a date such as 2027-12-25, from 1970 to 9998")
}

pub fn span(first_word: Str, last_word: Str) -> Span {
  first = day(first_word)
  last = day(last_word)
  if last < first { fail expected("the earlier date first") }
  Span { first, last }
}

pub fn weekdays(list: Str) -> List<Weekday> {
  var named = List<Weekday>()
  for word in list.split(',') {
    named.push(Weekday.from_name(word) else fail expected("days of the week such as sat,sun"))
  }

  Weekday.all.filter(weekday => named.has(weekday))
}

pub fn run_time(word: Str) -> RunTime {
  problem = expected("whole minutes, such as 45m or 1h30m, from 1m to 744h")
  RunTime.of(whole_minutes(word) else fail problem) else fail problem
}

pub fn delay(word: Str) -> Delay {
  problem = expected("whole minutes, such as 30m or 1h30m, from 0m to 6h")
  Delay.of(whole_minutes(word) else fail problem) else fail problem
}

fn whole_minutes(word: Str) -> Int? {
  if word.to_int() is not none { return none }  // Even 0 needs its unit.
  length = try time.parse_duration(word)
  minutes = length.seconds() / 60
  if length == 1m * minutes { minutes } else { none }
}

pub fn instant(word: Str) -> Instant {
  dates.parse_instant(word) else fail expected("a time in UTC such as 2027-03-28T01:00Z")
}

fn offset(word: Str) -> Offset {
  dates.parse_offset(word) else fail expected("an offset from -18:00 to +18:00")
}

// Reads OFFSET [INSTANT OFFSET]...
pub fn zone(first: Str, rest: [Str]) -> Zone {
  first_offset = offset(first)
  var changes = List<Change>()
  for pair in rest.chunks(2) {
    [at, to] = pair else fail expected("an offset after each time")
    changes.push(Change { at: instant(at), offset: offset(to) })
  }

  if changes.size > zones.max_changes {
    fail Refusal(:full, "a zone can have at most {zones.max_changes} changes")
  }

  if not zones.is_table(first_offset, changes) {
    fail expected("changes in order of time, each moving the clocks by less than 24 hours")
  }

  Zone { first_offset, changes }
}
