// Where a delay takes a typed time. A run's own day and typed time are the ones before the delay,
// and it's overnight if the delay takes it past midnight, so that it starts on the next day.
import ./dates { Day, StartDay, TimeOfDay, minutes_per_day }

// How much later than its rules' times a job starts, in minutes by the local clock.
pub type Delay = Int where 0 <= it <= 6 * 60

// Where a rule puts a run, before the delay.
pub data Slot { day: Int, time: TimeOfDay, is_overnight: Bool }

pub fn is_overnight(typed: TimeOfDay, delay: Delay) -> Bool { typed + delay >= minutes_per_day }

pub fn start_day(day: Day, typed: TimeOfDay, delay: Delay) -> StartDay {
  if is_overnight(typed, delay) { day + 1 } else { day }
}

pub fn start_time(typed: TimeOfDay, delay: Delay) -> TimeOfDay {
  typed + shift(delay, is_overnight(typed, delay))
}

// Returns the start times of the typed times that are overnight, or else of the others.
pub fn start_times(typed: [TimeOfDay], delay: Delay, is_overnight: Bool) -> List<TimeOfDay> {
  spec added = if is_overnight { delay - 1_440 } else { delay }
  claim every time: TimeOfDay {
    result.has(time) == (0 <= time - added < 1_440 and typed.has(time - added))
  }

  minutes = shift(delay, is_overnight)
  typed.filter_map(time => TimeOfDay.of(time + minutes))
}

// What a delay adds to a time of day, which starts again at midnight.
fn shift(delay: Delay, is_overnight: Bool) -> Int {
  if is_overnight { delay - minutes_per_day } else { delay }
}

// Goes the other way, and returns the slot that the delay takes to this day and time.
pub fn slot_for(day: StartDay, time: TimeOfDay, delay: Delay) -> Slot {
  claim result.day * 1_440 + result.time + delay == day * 1_440 + time
  claim result.is_overnight == (result.day != day)

  if time < delay {
    Slot { day: day - 1, time: time - shift(delay, is_overnight: true), is_overnight: true }
  } else {
    Slot { day, time: time - shift(delay, is_overnight: false), is_overnight: false }
  }
}
