// Changes a published job's delay at each half hour of a fortnight, and follows each of its runs
// from the old delay to the new. This knows nothing of how a repeat or a lost run is found.
import ./dates { Span, Weekday }
import ./helpers
import ./preview { Preview, Revisions, Sources }
import ./rules { Move, Rule }
import ./schedules { Schedule }
import ./zones { Zone }

type Nearby = Int where 0 <= it < 14  // A day, counting from Monday 16 December 2030.
type HalfHour = Int where 0 <= it < 48
type Evening = HalfHour where it >= 36
type HalfHours = Int where 0 <= it <= 12
type HoursAhead = Int where -11 <= it <= 13

data Fortnight { days_off: List<Weekday>, holidays: List<Nearby>, move: Move, ahead: HoursAhead }

// When one run starts with the published delay, and with the draft's.
data Shift { was: Int, becomes: Int }

fn date(n: Int) -> Day { helpers.day("2030-12-16") + n }

fn Fortnight.instant(self, n: Int, half_hours: Int) -> Instant {
  date(n) * 1_440 + half_hours * 30 - @ahead * 60
}

// Returns none if the run is dropped, or is moved out of the fortnight.
fn Fortnight.start(self, due: Int, half_hours: Int) -> Int? {
  var n = due
  while 0 <= n < 14 {
    is_barred = @holidays.any(off => off == n or off == n + half_hours / 48)
    if not is_barred and (@move is :stay or n % 7 < 5) { return @instant(n, half_hours) }
    if @move is :stay { break }
    n += if @move is :next { 1 } else { -1 }
  }

  none
}

fn Fortnight.shifts(self, times: [Int], from: Int, to: Int) -> List<Shift> {
  var shifts = List<Shift>()
  for due in 0..14 {
    if @days_off.has(Weekday.all[due % 7]) { continue }
    for time in times {
      if @start(due, time + from) is some(was) and @start(due, time + to) is some(becomes) {
        shifts.push(Shift { was, becomes })
      }
    }
  }

  shifts
}

fn Fortnight.preview(self, times: [Int], delay: Int, published: Preview?, now: Instant) -> Preview {
  rule = Rule {
    pattern: :weekly(Weekday.all.filter(weekday => not @days_off.has(weekday))),
    times: times.sorted().map(time => TimeOfDay(time * 30)),
    move: @move,
  }

  schedule = Schedule {
    span: Span { first: date(0), last: date(13) },
    duration: 30,
    rules: [rule],
    excluded: Set.of(@holidays.map(n => date(n))),
    delay: delay * 30,
  }

  sources = Sources {
    zone: Zone { first_offset: @ahead * 60, changes: [] },
    calendars: [],
    rivals: [],
    replaced: published.map(was => Replaced {
      timetable: was.timetable,
      delay: was.schedule.delay,
    }),
    revisions: Revisions { zone: 0, calendars: [], rivals: [] },
  }

  Preview("job", schedule, sources, now)
}

test "however long a delay becomes, a run that has begun is only new again as a repeat" (
  fortnight: Fortnight,
  time: Evening,
  delays: [HalfHours; 2],
) {
  (from, to) = (min(delays[0], delays[1]), max(delays[0], delays[1]))
  published = fortnight.preview([time], from, none, 0)
  shifts = fortnight.shifts([time], from, to)
  for half_hours in 0..15 * 48 {
    now = fortnight.instant(0, half_hours)
    if shifts.any(run => {
      run.was <= now < run.becomes and not published.timetable.has_start(run.becomes)
    }) {
      expect fortnight.preview([time], to, published, now).repeat is not none
    }
  }
}

test "a shorter delay that brings a run to a time that has passed is found to lose it" (
  fortnight: Fortnight,
  time: Evening,
  other: HalfHour?,
  delays: [HalfHours; 2],
) {
  (from, to) = (max(delays[0], delays[1]), min(delays[0], delays[1]))
  times = Set.of([Int(time), other else time]).keys()
  published = fortnight.preview(times, from, none, 0)
  shifts = fortnight.shifts(times, from, to)
  for half_hours in 0..15 * 48 {
    now = fortnight.instant(0, half_hours)
    if shifts.any(run => run.becomes <= now < run.was) {
      // Nothing is taken away if another run fills each published time.
      draft = fortnight.preview(times, to, published, now)
      expect draft.miss?.is_lost == true or draft.removed.is_empty()
    }
  }
}
