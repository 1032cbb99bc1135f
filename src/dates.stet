// Days and times as plain numbers, and how they're written. Nothing is finer than a minute.
import time

pub const minutes_per_day = 1_440

// 9998-12-31. Stopping a year short of what time.Date holds leaves room for a run to end.
pub const last_day = 2_932_531

pub type Day = Int where 0 <= it <= last_day                    // Days since 1970-01-01.
pub type TimeOfDay = Int where 0 <= it < minutes_per_day        // Minutes since midnight.
pub type Offset = Int where -18 * 60 <= it <= 18 * 60           // Minutes ahead of UTC.
pub type Instant = Int where -1_000_000 <= it <= 4_223_000_000  // Minutes since 1970, in UTC.

// A run that's delayed past midnight can start on the day after the last.
pub type StartDay = Int where 0 <= it <= last_day + 1

pub type Weekday = mon | tue | wed | thu | fri | sat | sun
pub type Month = jan | feb | mar | apr | may | jun | jul | aug | sep | oct | nov | dec

// Both ends are included.
pub data Span { first: Day, last: Day } where first <= last

pub fn Span.size(self) -> Size { @last - @first + 1 }

pub fn Span.has(self, day: Int) -> Bool { @first <= day <= @last }

pub fn date_of(day: time.DayNumber) -> time.Date { time.Date.from_day_number(day) }

// The minute that a moment is in.
pub fn instant_of(moment: Moment) -> Instant { moment.seconds().floor_div(60) }

// These two judge a local day with no zone, since no zone is as much as a day from UTC. Near `now`,
// neither holds.
pub fn is_over_everywhere(day: StartDay, now: Instant) -> Bool {
  (day + 2) * minutes_per_day <= now
}

pub fn is_to_come_everywhere(day: StartDay, now: Instant) -> Bool {
  (day - 1) * minutes_per_day > now
}

pub fn weekday_of(day: StartDay) -> Weekday {
  // Day 0 was a Thursday.
  claim Int(result) == (Int(Weekday.thu) + day) % 7

  Weekday.all[date_of(day).weekday() - 1]
}

pub fn month_of(day: Day) -> Month {
  claim Int(result) - Int(Month.jan) == time.date_of_epoch_day(day).month - 1

  Month.all[date_of(day).month - 1]
}

pub spec fn in_same_month(a: Day, b: Day) -> Bool {
  time.date_of_epoch_day(a).year == time.date_of_epoch_day(b).year
    and time.date_of_epoch_day(a).month == time.date_of_epoch_day(b).month
}

// The whole month that a day is in.
pub fn month_around(day: Day) -> Span {
  claim result.has(day)
  claim every other: Day { result.has(other) == in_same_month(day, other) }

  date = date_of(day)
  first = day - (date.day - 1)
  Span { first, last: first + time.days_in_month(date.year, date.month) - 1 }
}

// ## Reading

// Reads 2027-03-28.
pub fn parse_day(text: Str) -> Day? { Day.of((try time.Date.parse(text)).day_number()) }

// Reads 02:30.
pub fn parse_time(text: Str) -> TimeOfDay? {
  if text.size != "HH:MM".size { return none }
  clock = try time.TimeOfDay.parse(text)
  Int(clock.hour) * 60 + clock.minute
}

// Reads +01:00 or -03:30.
pub fn parse_offset(text: Str) -> Offset? {
  if text.strip_prefix("+") is some(ahead) { return Offset.of(try parse_time(ahead)) }
  behind = try parse_time(try text.strip_prefix("-"))
  Offset.of(-behind)
}

// Reads 2027-03-28T01:00Z, in either case.
pub fn parse_instant(text: Str) -> Instant? {
  upper = text.upper_ascii()
  (day, clock) = (try upper.strip_suffix("Z")).cut('T')
  (try parse_day(day)) * minutes_per_day + (try parse_time(try clock))
}

// ## Writing

pub fn format_span(span: Span) -> Text { "{date_of(span.first)} {date_of(span.last)}" }

// Whether a reader would take this text for this time of day, as in 02:30.
spec fn reads_as_time(text: [u8], minutes: Int) -> Bool {
  text.size == 5
    and text[2] == ':'
    and text[0].is_digit()
    and text[1].is_digit()
    and text[3] is '0'..='5'
    and text[4].is_digit()
    and minutes < minutes_per_day
    and minutes
      == (text[0] - '0') * 600 + (text[1] - '0') * 60 + (text[3] - '0') * 10 + (text[4] - '0')
}

// Whether a reader would take this text for this instant, as in 2027-03-28T01:00Z.
pub spec fn reads_as(text: [u8], instant: Int) -> Bool {
  text.size == 17
    and text[10] == 'T'
    and text[16] == 'Z'
    and time.parsed_date(text[..10]) is some(date)
    and reads_as_time(text[11..16], instant - time.epoch_day(date) * minutes_per_day)
}

pub fn format_time(minutes: TimeOfDay) -> Text {
  claim reads_as_time(result, minutes)

  "{(minutes / 60).zero_pad(2)}:{(minutes % 60).zero_pad(2)}"
}

pub fn format_offset(offset: Offset) -> Text {
  sign = if offset < 0 { "-" } else { "+" }
  "{sign}{format_time(offset.abs())}"
}

pub fn format_instant(instant: Instant) -> Text {
  claim reads_as(result, instant)
  claim not result.has('\n')

  "{format_reading(instant)}Z"
}

// Writes what a clock shows, which is given in minutes since it showed 1970-01-01T00:00.
pub fn format_reading(reading: Int) -> Text {
  claim result.size == 16 and result[10] == 'T' and not result.has('\n')
  claim time.parsed_date(result[..10]) is some(date)
    and reads_as_time(result[11..], reading - time.epoch_day(date) * minutes_per_day)

  day = reading.floor_div(minutes_per_day)
  "{date_of(day)}T{format_time(reading.floor_mod(minutes_per_day))}"
}
