// Compares every page of a preview with a slow model, which shares no code with the program. It
// pushes each run from its due day a day at a time, and then watches a clock until the run is due.
import time
import ./calendars { Calendar }
import ./dates { Day, Month, Span, Weekday }
import ./helpers { day }
import ./notes
import ./patterns { Kind, Pattern, Position }
import ./preview { Revisions, Rival, Sources }
import ./rules { Move, Rule }
import ./schedules { Schedule }
import ./timetables { Replaced, Timetable }
import ./zones { Change, Zone }

// ## What's drawn

// Between them, the spans take in the end of a year and months of each length.
table Season | first: Str {
  winter     | "2027-01-22"
  spring     | "2027-04-23"
  new_year   | "2027-11-27"
  leap_year  | "2028-01-28"
}

const span_days = 40

type Nearby = Int where -6 <= it < span_days + 6  // A day, counting from the span's first.
type HalfHour = Int where 0 <= it < 48
type HalfHours = Int where -23 <= it <= 23
type DrawnDelay = Int where 0 <= it <= 12  // In half hours.
type Length = Int where 1 <= it <= 60
type Nth = Int where -5 <= it <= 5 and it != 0
type Times = List<HalfHour> where 1 <= it.size <= 3

type DrawnPattern =
  | daily
  | workdays
  | weekly(List<Weekday>)
  | monthly(Position, Kind)
  | nth_weekday(Nth, Weekday)
  | spaced(Length, Nearby)
  | once(Nearby)

data DrawnRule { pattern: DrawnPattern, move: Move, times: Times, months_off: List<Month>? }
type DrawnRules = List<DrawnRule> where 1 <= it.size <= 3

// A published job that starts at even intervals. It's in half hours, apart from `extra_minute`.
data Neighbor { first: HalfHour, gap: Length, duration: Length, extra_minute: Bool }

data Sample {
  season: Season,
  rules: DrawnRules,
  delay: DrawnDelay?,
  weekend: List<Weekday>,
  excluded: List<Nearby>,
  holidays: [List<Nearby>; 2],
  canceled: List<Nearby>,
  duration: Length,
  offsets: [HalfHours; 3],
  change: (Nearby, HalfHour),
  hours_between_changes: u8,
  now: (Nearby, HalfHour)?,
  rivals: [Neighbor; 2],
  replaced: Neighbor,
  replaced_delay: DrawnDelay,
}

fn Sample.first(self) -> Int { day(@season.first) }

fn Sample.delay_minutes(self) -> Int { (@delay else 0) * 30 }

fn Sample.instant(self, at: (Nearby, HalfHour)) -> Int { (@first() + at.0) * 1_440 + at.1 * 30 }

fn Sample.now_instant(self) -> Int { @now.map(at => @instant(at)) else 0 }

fn Sample.change_at(self, index: Size) -> Int {
  @instant(@change) + index * (Int(@hours_between_changes) + 1) * 60
}

fn Sample.starts_of(self, neighbor: Neighbor) -> List<Int> {
  List.filled_by(40, i => @instant((0, neighbor.first)) + i * neighbor.gap * 30)
}

fn Neighbor.minutes(self) -> Int {
  @duration * 30 + if @extra_minute { 1 } else { 0 }
}

// ## The model

// Its days count from the first of the span, and `days` has those from `-margin` on.
data Model { sample: Sample, first: Int, days: List<ModelDay> }
data ModelDay { date: time.Date, is_excluded: Bool, is_working: Bool }

// One run that a rule calls for. Its minutes include the delay, so they can run into the next day.
data Call { rule: Int, due: Int, landed: Int, minutes: Int, start: Int }

const margin = 60

fn Model.new(sample: Sample) -> Model {
  first = sample.first()
  days = List.filled_by(span_days + 2 * margin, i => {
    date = time.Date.from_day_number(first + i - margin)
    is_excluded =
      (sample.excluded + sample.holidays[0] + sample.holidays[1]).any(n => n == i - margin)
    is_weekend = sample.weekend.any(weekday => Int(weekday) + 1 == date.weekday())
    ModelDay { date, is_excluded, is_working: not is_excluded and not is_weekend }
  })

  Model { sample, first, days }
}

fn Model.on(self, n: Int) -> ModelDay { @days[n + margin] }

fn Model.clock(self, instant: Int) -> Int {
  passed = [0, 1].count(i => @sample.change_at(i) <= instant)
  instant + @sample.offsets[passed] * 30
}

fn Model.applies(self, rule: DrawnRule, n: Int) -> Bool {
  rule.months_off is not some(off) or not off.any(month => Int(month) + 1 == @on(n).date.month)
}

// Returns the day that a monthly rule picks in the month of day `n`.
fn Model.pick(self, position: Int, kind: Kind, n: Int) -> Int? {
  days = List.filled_by(61, i => n + i - 30).filter(each => {
    @on(each).date.month == @on(n).date.month and match kind {
      :day => true
      :workday => @on(each).is_working
      :weekday(weekday) => @on(each).date.weekday() == Int(weekday) + 1
    }
  })

  days.get(if position > 0 { position - 1 } else { days.size + position })
}

fn Model.is_due(self, rule: DrawnRule, n: Int) -> Bool {
  @applies(rule, n) and match rule.pattern {
    :daily => true
    :workdays => @on(n).is_working
    :weekly(weekdays) => weekdays.any(weekday => Int(weekday) + 1 == @on(n).date.weekday())
    :monthly(position, kind) => @pick(position, kind, n) == n
    :nth_weekday(position, weekday) => @pick(position, :weekday(weekday), n) == n
    :spaced(gap, from) => List.filled_by(70, i => from + i * gap).has(n)
    :once(only) => n == only
  }
}

// A rule's delayed times, in minutes since the start of the day that it lands on.
fn Model.times(self, rule: DrawnRule) -> List<Int> {
  rule.times.map(half_hour => half_hour * 30 + @sample.delay_minutes())
}

// Whether a run's own day is excluded, or the one that it would start on.
fn Model.is_barred(self, n: Int, minutes: Int) -> Bool {
  @on(n).is_excluded or @on(n + minutes / 1_440).is_excluded
}

// Which way a run is pushed, if it is.
fn DrawnRule.step(self) -> Int? {
  match (@move, @pattern) {
    (:next, _) => 1
    (:previous, _) => -1
    (:stay, :monthly(position, :workday)) => position.sign()
    else => none
  }
}

// Returns none if the run is pushed far outside the span.
fn Model.push(self, rule: DrawnRule, due: Int, minutes: Int) -> Int? {
  step = rule.step() else return due
  var landed = due
  while not @on(landed).is_working or @is_barred(landed, minutes) {
    landed += step
    if landed.abs() >= margin - 1 { return none }
  }

  landed
}

// Clocks only change on the half hour, so it's enough to look then.
fn Model.watch_clock(self, n: Int, minutes: Int) -> Int {
  midnight = (@first + n) * 1_440
  var instant = midnight - 1_440
  while @clock(instant) < midnight + minutes { instant += 30 }
  if @clock(instant) >= midnight + 1_440 { instant - 1 } else { instant }
}

// Returns the runs that the rules call for, past or to come, and the lines for the runs that are
// dropped.
fn Model.plan(self) -> (List<Call>, List<Text>) {
  today = @day_at(@sample.now_instant())
  var calls = List<Call>(), lines = Set<Text>()
  for index, rule in @sample.rules {
    for minutes in @times(rule) {
      var dropped = List<(Int, Text)>()
      for due in -14..span_days + 14 {
        if @ends_month_with_no_run(rule, due) { dropped.push((due, "no-such-day-this-month")) }
        if not @is_due(rule, due) { continue }
        landed = @push(rule, due, minutes) else -margin
        if landed < 0 or landed >= span_days {
          dropped.push((due, "moved-out-of-span"))
        } else if @on(landed).is_excluded {
          dropped.push((due, "excluded-day"))
        } else if @is_barred(landed, minutes) {
          dropped.push((due, "delayed-onto-excluded-day"))
        } else if @sample.canceled.any(n => n == landed) {
          dropped.push((landed, "canceled"))
        } else {
          start = @watch_clock(landed + minutes / 1_440, minutes % 1_440)
          calls.push(Call { rule: index, due, landed, minutes, start })
        }
      }

      for (n, why) in dropped {
        if 0 <= n < span_days and n + minutes / 1_440 >= today {
          lines.add("DROPPED {@on(n).date} {@weekday(n)} {why}")
        }
      }
    }
  }

  (calls, lines.keys())
}

fn Model.day_at(self, instant: Int) -> Int { @clock(instant).floor_div(1_440) - @first }

fn Model.last_run(self) -> Int? {
  @sample.starts_of(@sample.replaced).filter(start => start <= @sample.now_instant()).max()
}

// Whether a run has passed that the published timetable, with its longer delay, has still to come.
fn Model.loses_to_delay(self, calls: [Call]) -> Bool {
  now = @sample.now_instant()
  shortened_by = @sample.replaced_delay * 30 - @sample.delay_minutes()
  upcoming = @sample.starts_of(@sample.replaced).filter(start => start > now)
  if shortened_by <= 0 or upcoming.all(start => calls.any(call => call.start == start)) {
    return false
  }

  next = upcoming[0]
  calls.filter(call => call.start <= now).any(call => {
    rule = @sample.rules[call.rule]
    minutes = call.minutes + shortened_by
    pushed = @push(rule, call.due, minutes) else call.landed
    may_be_next = next - shortened_by <= now or @looks_moved_on(rule, minutes, next)
    [call.landed, if call.landed < pushed < span_days { pushed } else { call.landed }].any(n => {
      was = @watch_clock(n + minutes / 1_440, minutes % 1_440)
      was > now and (upcoming.has(was) or may_be_next)
    })
  })
}

// Whether a start is at a rule's overnight time, after a day on which the rule now gives no run.
fn Model.looks_moved_on(self, rule: DrawnRule, minutes: Int, start: Int) -> Bool {
  n = @day_at(start)
  rule.step() == 1
    and minutes >= 1_440
    and @watch_clock(n, minutes - 1_440) == start
    and not List.filled_by(40, i => n - 1 - i).any(due => {
      due >= -30 and @is_due(rule, due) and @push(rule, due, 0) == n - 1
    })
}

// Returns the latest run whose time has passed, if the job hasn't run on its day or since, or if a
// shorter delay loses a run.
fn Model.missed(self, calls: [Call]) -> Call? {
  passed = calls.filter(call => call.start <= @sample.now_instant())
  latest = try passed.max_by(call => (call.start, call.landed))
  if @loses_to_delay(calls) { return latest }
  if @last_run() is some(last) and @day_at(latest.start) <= @day_at(last) { none } else { latest }
}

// Whether the rules start a run on a day, which may be canceled or outside the span.
fn Model.has_rule_for(self, n: Int) -> Bool {
  for rule in @sample.rules {
    for due in -14..span_days + 14 {
      if not @is_due(rule, due) { continue }
      for minutes in @times(rule) {
        landed = @push(rule, due, minutes) else continue
        if landed + minutes / 1_440 == n and not @is_barred(landed, minutes) { return true }
      }
    }
  }

  false
}

// Returns the note of a run that may be a repeat. `starts` are the draft's upcoming runs.
fn Model.repeat_note(self, calls: [Call], starts: [Int]) -> Text? {
  today = @day_at(@sample.now_instant())
  published = @sample.starts_of(@sample.replaced)
  added = starts.filter(start => not published.has(start))
  last = try @last_run()
  if @day_at(last) == today and added.first_where(start => @day_at(start) == today) is some(start) {
    return "today's run at {reading(start)}Z is new, and the job already had one at {reading(last)}Z"
  }

  first = try starts.first()
  was_due = calls.any(call => {
    typed = call.minutes - @sample.delay_minutes()
    call.start == first
      and call.minutes >= 1_440
      and @push(@sample.rules[call.rule], call.due, typed) is some(undelayed)
      and @watch_clock(undelayed, typed) <= last
  })

  if not added.has(first) or (@has_rule_for(@day_at(last)) and not was_due) { return none }
  "the run at {reading(first)}Z may repeat the one at {reading(last)}Z"
}

fn Model.empties_next_day(self, starts: [Int]) -> Bool {
  @sample.starts_of(@sample.replaced).first_where(start => start > @sample.now_instant())
      is some(next)
    and starts.all(start => @day_at(start) != @day_at(next))
}

fn Model.ends_month_with_no_run(self, rule: DrawnRule, n: Int) -> Bool {
  @on(n + 1).date.day == 1 and @applies(rule, n) and match rule.pattern {
    :monthly(position, kind) => @pick(position, kind, n) is none
    :nth_weekday(position, weekday) => @pick(position, :weekday(weekday), n) is none
    else => false
  }
}

fn Model.weekday(self, n: Int) -> Text {
  "montuewedthufrisatsun"[(@on(n).date.weekday() - 1) * 3..][..3]
}

// `calls` are all those that start at this instant.
fn Model.flags(self, start: Int, calls: [Call], starts: [Int]) -> List<Text> {
  var flags = Set<Text>()
  for call in calls {
    moved = calls.filter(
      other => other.rule == call.rule and other.landed == call.landed and other.due != other.landed
    )
    if moved.min_by(other => (other.due - other.landed).abs()) is some(nearest) {
      flags.add("moved-from={@on(nearest.due).date}")
    }

    if @clock(start).floor_mod(1_440) != call.minutes % 1_440 {
      flags.add("skipped-time={hours_and_minutes(call.minutes % 1_440)}")
    }
  }

  if @sample.delay_minutes() > 0 { flags.add("delayed={@sample.delay_minutes()}m") }
  for i in 1..=48 {
    if @clock(start + i * 30) == @clock(start) { flags.add("repeated-time") }
  }

  length = @sample.duration * 30
  if starts.any(other => other < start < other + length) { flags.add("previous-still-running") }
  for other in @sample.starts_of(@sample.replaced) {
    if other <= @sample.now_instant() and start < other + @sample.replaced.minutes() {
      flags.add("previous-still-running")
    }
  }

  for i, rival in @sample.rivals {
    theirs = @sample.starts_of(rival)
    if theirs.first_where(at => max(at, start) < min(at + rival.minutes(), start + length))
        is some(at) {
      flags.add("overlaps=rival{i}@{reading(at)}Z")
    }
  }

  flags.keys().sorted()
}

fn Model.run_line(self, start: Int, calls: [Call], starts: [Int]) -> Text {
  offset = @clock(start) - start
  local =
    "{reading(@clock(start))}{if offset < 0 { "-" } else { "+" }}{hours_and_minutes(offset.abs())}"
  end = start + @sample.duration * 30
  line = "RUN {reading(start)}Z {reading(end)}Z {@weekday(@day_at(start))} {local}"
  line + @flags(start, calls, starts).map(flag => " {flag}").join("")
}

fn reading(minutes: Int) -> Text { time.format(Moment.from_seconds(minutes * 60))[..16] }

fn hours_and_minutes(minutes: Int) -> Text { reading(minutes)[11..] }

// ## The real thing

fn Sample.days(self, nearby: [Nearby]) -> List<Day> { nearby.map(n => Day(@first() + n)) }

fn Sample.span(self) -> Span { Span { first: @first(), last: @first() + span_days - 1 } }

fn Sample.rule(self, drawn: DrawnRule) -> Rule {
  pattern: Pattern = match drawn.pattern {
    :daily => :daily
    :workdays => :workdays
    :weekly(weekdays) => :weekly(weekdays)
    :monthly(position, kind) => :monthly(position, kind)
    :nth_weekday(position, weekday) => :monthly(position, :weekday(weekday))
    :spaced(gap, from) => :spaced(gap, @first() + from)
    :once(only) => :once(@first() + only)
  }

  Rule {
    pattern,
    times: drawn.times.map(half_hour => dates.TimeOfDay(half_hour * 30)),
    months: drawn.months_off.map(off => Month.all.filter(month => not off.has(month))),
    move: drawn.move,
  }
}

fn Sample.timetable(self, neighbor: Neighbor) -> Frozen<Timetable> {
  starts = @starts_of(neighbor).map(start => Instant(start))
  Frozen.of(Timetable { span: @span(), duration: neighbor.minutes(), starts })
}

fn Sample.sources(self) -> Sources {
  Sources {
    zone: Zone {
      first_offset: @offsets[0] * 30,
      changes: List.filled_by(2, i => Change { at: @change_at(i), offset: @offsets[i + 1] * 30 }),
    },
    calendars: @holidays.map(nearby => {
      var calendar = Calendar {}
      for holiday in @days(nearby) { calendar.holidays[holiday] = "" }
      Frozen.of(calendar)
    }),
    rivals: List.filled_by(2, i => Rival { name: "rival{i}", timetable: @timetable(@rivals[i]) }),
    replaced: Replaced { timetable: @timetable(@replaced), delay: @replaced_delay * 30 },
    revisions: Revisions { zone: 0, calendars: [], rivals: [] },
  }
}

// No edit can delay a run for the month's last working day past midnight.
fn Sample.can_be_drafted(self) -> Bool {
  @rules.all(drawn => @rule(drawn).allows_delay(@delay_minutes()))
}

fn Sample.preview(self) -> Preview {
  schedule = Schedule {
    span: @span(),
    duration: @duration * 30,
    weekend: @weekend,
    delay: @delay_minutes(),
    rules: @rules.map(drawn => @rule(drawn)),
    calendars: ["uk", "us"],
    excluded: Set.of(@days(@excluded)),
    canceled: Set.of(@days(@canceled)),
  }

  Preview("job", schedule, @sources(), @now_instant())
}

// Turns pages until there are no more. A line's flags are sorted, since their order isn't fixed.
fn all_lines(preview: Preview, listing: Listing) -> List<Text> {
  var found = List<Text>(), page = 1
  loop {
    text = render(preview, listing, page) catch _ { return found }
    for line in text.lines().filter(each => not each.starts_with("OK ")) {
      var words = line.words().list()
      if words.size > 5 { words[5..].sort() }
      found.push(words.join(" "))
    }

    page += 1
  }
}

test "a preview's runs, flags and lists agree with a slow model" (sample: Sample) {
  if not sample.can_be_drafted() { return }
  model = Model(sample)
  (all_calls, never_run) = model.plan()
  calls = all_calls.filter(call => call.start > sample.now_instant())
  var dropped = never_run
  if model.missed(all_calls) is some(call) {
    dropped.push("DROPPED {model.on(call.landed).date} {model.weekday(call.landed)} time-passed")
  }

  starts = Set.of(calls.map(call => call.start)).keys().sorted()
  runs =
    starts.map(start => model.run_line(start, calls.filter(call => call.start == start), starts))
  removed = sample.starts_of(sample.replaced)
    .filter(start => start > sample.now_instant() and not starts.has(start))
    .map(start => "REMOVED {reading(start)}Z")
  overlaps = runs.filter(line => line.contains(" overlaps="))

  preview = sample.preview()
  expect all_lines(preview, :runs) == runs
  expect all_lines(preview, :overlaps) == overlaps
  expect all_lines(preview, :dropped).sorted() == dropped.sorted()
  expect all_lines(preview, :removed) == removed
  expect render(preview, :runs, 1).ends_with(
    " runs={runs.size} overlaps={overlaps.size} dropped={dropped.size} removed={removed.size}\n"
  )
}

test "the notes of a repeated or a missed run agree with the slow model" (
  drawn: Sample,
  now: (Nearby, HalfHour),
) {
  sample = Sample { ..drawn, now }
  if not sample.can_be_drafted() { return }
  model = Model(sample)
  (calls, _) = model.plan()
  starts = calls.map(call => call.start).filter(start => start > sample.now_instant()).sorted()
  repeat = model.repeat_note(calls, starts)
  missed = model.missed(calls)
    .map(call => "the run at {reading(call.start)}Z has passed, and the job didn't run then")

  preview = sample.preview()
  noted = notes.for_preview(preview, sample.sources(), sample.now_instant())
  expect noted.filter(note => note.contains("run at ")) == [repeat, missed].filter_map(note => note)
  expect (preview.repeat is none) == (repeat is none)
  expect preview.miss?.is_lost
    == missed.map(_ => model.empties_next_day(starts) or model.loses_to_delay(calls))
}

// It compares the draft with the same one with no delay. Few samples have a run that's delayed past
// midnight, so each is given one.
test "the note of runs that a delay drops or moves agrees with the slow model" (
  drawn: Sample,
  delay: DrawnDelay,
  move: Move,
) {
  overnight = DrawnRule { pattern: :weekly([:mon, :fri]), move, times: [47], months_off: none }
  sample = Sample { ..drawn, delay, rules: drawn.rules.first_items(2) + [overnight] }
  if not sample.can_be_drafted() { return }
  model = Model(sample)
  (undelayed, _) = Model(Sample { ..sample, delay: none }).plan()
  days = undelayed
    .filter(call => call.landed >= model.day_at(sample.now_instant()))
    .filter(call => model.is_barred(call.landed, call.minutes + sample.delay_minutes()))
    .map(call => call.landed)

  var expected = List<Text>()
  if days.min() is some(first) {
    counts = "days={Set.of(days).size} first={model.on(first).date}"
    expected.push("the delay drops or moves runs before excluded days: {counts}")
  }

  noted = notes.for_preview(sample.preview(), sample.sources(), sample.now_instant())
  expect noted.filter(note => note.starts_with("the delay ")) == expected
  expect noted.last_items(expected.size) == expected
}
