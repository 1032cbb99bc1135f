import time
import ./helpers { day, office, span }
import ./patterns { Pattern, Position }
import ./repeats { Move }
import ./zones { Change }

const utc = Zone { first_offset: 0, changes: [] }

fn job_of(rules: List<Rule>, days: Span) -> Job {
  Job { rules, span: days, canceled: Set(), workdays: office([]), zone: utc }
}

fn printed(starts: [Instant]) -> Text { starts.map(start => dates.format_instant(start)).join(" ") }

test "runs that fall on the same instant become one" {
  rules: List<Rule> = [
    Rule { pattern: :daily, times: [540], move: :next },
    Rule { pattern: :weekly([:mon]), times: [540, 600] },
  ]
  expect printed(job_of(rules, span("2027-01-08", "2027-01-11")).starts_after(0))
    == "2027-01-08T09:00Z 2027-01-11T09:00Z 2027-01-11T10:00Z"
}

test "a run that starts in the current minute isn't upcoming" {
  job = job_of([Rule { pattern: :daily, times: [540, 541] }], span("2027-01-01", "2027-01-08"))
  expect printed(job.starts_after(day("2027-01-08") * 1_440 + 540)) == "2027-01-08T09:01Z"
}

test "a job can have as many runs as the limit, and no more" {
  rule = Rule { pattern: :daily, times: List.filled_by(250, i => i) }
  expect job_of([rule], Span { first: 1, last: 200 }).starts_after(0).size == max_runs
  expect job_of([rule], Span { first: 1, last: 201 }).starts_after(0) fails Refusal {
    code: :full,
    ..,
  }
}

test "runs that the clocks merge count once toward the limit" {
  // On day 201 the clocks skip all 250 times, so they give one run.
  rule = Rule { pattern: :daily, times: List.filled_by(250, i => i) }
  zone = Zone { first_offset: 0, changes: [Change { at: 201 * 1_440, offset: 300 }] }
  job = Job { ..job_of([rule], Span { first: 1, last: 201 }), zone }
  expect job.starts_after(1_440).size == max_runs
}

// ## A slow model
// It pushes each run from its due day a day at a time, and then watches a clock a minute at a time.

const first = 20_840  // 2027-01-22, so that the span takes in the end of a month.
const last = first + 15

type Nearby = Int where first - 6 <= it <= last + 6
type HalfHour = Int where 0 <= it < 48
type HalfHours = Int where -23 <= it <= 23

type Repeat = daily | workdays | weekly(dates.Weekday) | nth_day(Position) | nth_workday(Position)

data Sample {
  rules: [(Repeat, Move, HalfHour); 2],
  excluded: List<Nearby>,
  canceled: Nearby,
  offsets: [HalfHours; 3],
  change_day: Nearby,
  change_time: HalfHour,
  hours_between_changes: u8,
}

fn Sample.change_at(self, index: Size) -> Instant {
  @change_day * 1_440 + @change_time * 30 + index * (Int(@hours_between_changes) + 1) * 60
}

fn Sample.clock(self, instant: Int) -> Int {
  passed = if instant < @change_at(0) { 0 } else if instant < @change_at(1) { 1 } else { 2 }
  instant + @offsets[passed] * 30
}

fn Sample.is_working(self, number: Int) -> Bool {
  time.Date.from_day_number(number).weekday() <= 5
    and not @excluded.any(each_day => each_day == number)
}

fn Sample.is_due(self, repeat: Repeat, number: Int) -> Bool {
  date = time.Date.from_day_number(number)
  month = date.with_day(1).through(date.with_day(31)).map(each_date => Int(each_date.day_number()))
  match repeat {
    :daily => true
    :workdays => @is_working(number)
    :weekly(weekday) => date.weekday() == Int(weekday) + 1
    :nth_day(n) => nth(month, n) == number
    :nth_workday(n) => nth(month.filter(each_day => @is_working(each_day)), n) == number
  }
}

fn nth(days: [Int], n: Int) -> Int? {
  if n > 0 { days.get(n - 1) } else { days.get(days.size + n) }
}

fn Sample.watch_clock(self, number: Int, minutes: Int) -> Int {
  var instant = (number - 1) * 1_440
  while @clock(instant) < number * 1_440 + minutes { instant += 1 }
  if @clock(instant) >= (number + 1) * 1_440 { instant - 1 } else { instant }
}

fn Sample.expected(self) -> List<Int> {
  var starts = Set<Int>()
  for (repeat, move, half_hour) in @rules {
    for due in first - 12..=last + 12 {
      if not @is_due(repeat, due) { continue }
      var landed = due
      while move is not :stay and not @is_working(landed) {
        landed += if move is :next { 1 } else { -1 }
      }

      if @excluded.any(each_day => each_day == landed) or landed == @canceled { continue }
      if first <= landed <= last { starts.add(@watch_clock(landed, half_hour * 30)) }
    }
  }

  starts.keys().sorted()
}

fn Sample.job(self) -> Job {
  Job {
    rules: @rules.map(((repeat, move, half_hour)) => {
      Rule { pattern: pattern_of(repeat), times: [half_hour * 30], move }
    }),
    span: Span { first, last },
    canceled: Set.of([Day(@canceled)]),
    workdays: Workdays { weekend: [:sat, :sun], excluded: Set.of(@excluded.map(it => Day(it))) },
    zone: Zone {
      first_offset: @offsets[0] * 30,
      changes: List.filled_by(2, i => Change { at: @change_at(i), offset: @offsets[i + 1] * 30 }),
    },
  }
}

fn pattern_of(repeat: Repeat) -> Pattern {
  match repeat {
    :daily => :daily
    :workdays => :workdays
    :weekly(weekday) => :weekly([weekday])
    :nth_day(n) => :monthly(n, :day)
    :nth_workday(n) => :monthly(n, :workday)
  }
}

test "the planner agrees with a slow model" (sample: Sample) {
  expect sample.job().starts_after(0).map(start => Int(start)) == sample.expected()
}
