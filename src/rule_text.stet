// Reads and writes a rule: PATTERN [IN months] AT times [OR previous|next]
import ./arguments { expected }
import ./dates { Month, TimeOfDay, Weekday, date_of }
import ./patterns { Interval, Kind, Pattern, Position }
import ./refusal { Refusal }
import ./rules { Move, Rule }

const max_times = 288  // That's every five minutes.

// ## Reading

// Lists are sorted and lose their duplicates, so that DROP RULE finds a rule however it's written.
pub fn parse(words: [Str]) -> Rule {
  at = words.find_where(word => word == "at") else fail expected("AT and a time after the pattern")
  (times, move) = match words[at + 1..] {
    [list] => (parse_times(list), Move.stay)
    [list, "or", "previous"] => (parse_times(list), Move.previous)
    [list, "or", "next"] => (parse_times(list), Move.next)
    else => fail expected("times after AT, and then OR previous, OR next or nothing")
  }

  if at >= 2 and words[at - 2] == "in" {
    Rule {
      pattern: parse_pattern(words[..at - 2]),
      months: parse_months(words[at - 1]),
      times,
      move,
    }
  } else {
    Rule { pattern: parse_pattern(words[..at]), times, move }
  }
}

fn parse_pattern(words: [Str]) -> Pattern {
  match words {
    ["daily"] => :daily
    ["workdays"] => :workdays
    ["weekly", list] => :weekly(arguments.weekdays(list))
    ["monthly", position, kind] => :monthly(parse_position(position), parse_kind(kind))
    ["every", count, "days", "from", start] => :spaced(parse_interval(count), arguments.day(start))
    ["once", day] => :once(arguments.day(day))
    else => fail expected("daily, workdays, weekly, monthly, every or once, as HELP shows them")
  }
}

fn parse_position(word: Str) -> Position {
  if word == "last" { return -1 }
  problem = expected("1 to 31, last, or -1 to -31 to count from the end of the month")
  Position.of(word.to_int() else fail problem) else fail problem
}

fn parse_kind(word: Str) -> Kind {
  match word {
    "day" => :day
    "workday" => :workday
    else => :weekday(Weekday.from_name(word) else fail expected("day, workday, or mon to sun"))
  }
}

fn parse_interval(word: Str) -> Interval {
  problem = expected("a number of days, from 1 up")
  Interval.of(word.to_int() else fail problem) else fail problem
}

fn parse_months(list: Str) -> List<Month> {
  var named = List<Month>()
  for word in list.split(',') {
    named.push(Month.from_name(word) else fail expected("months such as mar,jun,sep,dec"))
  }

  Month.all.filter(month => named.has(month))
}

fn parse_times(list: Str) -> List<TimeOfDay> {
  var times = List<TimeOfDay>()
  for word in list.split(',') {
    times.push(dates.parse_time(word) else fail expected("times such as 09:00,17:30"))
  }

  times.sort()
  times.dedup()
  if times.size > max_times {
    fail Refusal(:full, "a rule can have at most {max_times} times")
  }

  times
}

// ## Writing

pub fn format(rule: Rule) -> Text {
  var text = format_pattern(rule.pattern)
  if rule.months is some(months) { text.add(" IN {months.map(month => month.name).join(",")}") }
  text.add(" AT {rule.times.map(time => dates.format_time(time)).join(",")}")
  if rule.move is not :stay { text.add(" OR {rule.move.name}") }
  text
}

fn format_pattern(pattern: Pattern) -> Text {
  match pattern {
    :daily => "daily"
    :workdays => "workdays"
    :weekly(weekdays) => "weekly {weekdays.map(weekday => weekday.name).join(",")}"
    :monthly(-1, kind) => "monthly last {kind_name(kind)}"
    :monthly(position, kind) => "monthly {position} {kind_name(kind)}"
    :spaced(days, start) => "every {days} days from {date_of(start)}"
    :once(day) => "once {date_of(day)}"
  }
}

fn kind_name(kind: Kind) -> Text {
  match kind {
    :day => "day"
    :workday => "workday"
    :weekday(weekday) => weekday.name
  }
}
