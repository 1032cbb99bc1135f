// A rule, and the days on which it fires once its runs have been moved.
import ./dates { Day, Month, TimeOfDay }
import ./delays { Delay }
import ./patterns { Pattern }
import ./workdays { Workdays }

// Where a run goes if it's due on a day that isn't a working day. One that stays runs at the
// weekend, and is dropped on an excluded day.
pub type Move = stay | previous | next

pub data Rule {
  pattern: Pattern,
  times: List<TimeOfDay>,
  months: List<Month>? = none,  // With none, it's every month.
  move: Move = :stay,
}

// The months are those in which a run is due, and not those that it's moved into.
pub fn Rule.is_due(self, day: Day, workdays: Workdays) -> Bool {
  claim result
    == (@pattern.is_due(day, workdays) and match @months {
      some(months) => any month in months { Int(month) + 1 == dates.date_of(day).month }
      none => true
    })

  @applies_in(day) and @pattern.is_due(day, workdays)
}

pub fn Rule.applies_in(self, day: Day) -> Bool {
  @months is not some(months) or months.has(dates.month_of(day))
}

// Whether a delay makes any of its times overnight, or else leaves any on their own day.
pub fn Rule.has_times(self, delay: Delay, is_overnight: Bool) -> Bool {
  @times.any(typed => delays.is_overnight(typed, delay) == is_overnight)
}

// A run for the last working day of the month has to start on that day, so before midnight.
pub fn Rule.allows_delay(self, delay: Delay) -> Bool {
  is_month_end =
    @pattern is :monthly(-1, :workday) or (@pattern is :monthly(-1, :day) and @move is :previous)
  not is_month_end or not @has_times(delay, is_overnight: true)
}

// No holiday takes away a run that's counted in working days of the month. So if it would start on
// one overnight, it moves the way that it's counted, even with no OR.
pub fn Rule.move_for(self, is_overnight: Bool) -> Move {
  claim if not is_overnight or @move is not :stay { result == @move }

  if is_overnight and @move is :stay and @pattern is :monthly(position, :workday) {
    return if position > 0 { :next } else { :previous }
  }

  @move
}

// Whether a delay takes a typed time past midnight, where a holiday would move it to a later day.
pub fn Rule.moves_on(self, typed: TimeOfDay, delay: Delay) -> Bool {
  delays.is_overnight(typed, delay) and @move_for(is_overnight: true) is :next
}

// Whether a run that's due on one day belongs on another.
pub spec fn Rule.lands_on(
  self,
  due: Day,
  day: Day,
  workdays: Workdays,
  is_overnight: Bool,
) -> Bool {
  is_suited = workdays.suits(day, is_overnight)
  match @move_for(is_overnight) {
    :stay => due == day and workdays.allows(day, is_overnight)
    :previous => day <= due and is_suited and are_off(day + 1, due + 1, workdays, is_overnight)
    :next => due <= day and is_suited and are_off(due, day, workdays, is_overnight)
  }
}

spec fn are_off(from: Int, until: Int, workdays: Workdays, is_overnight: Bool) -> Bool {
  every day: Day {
    if from <= day < until { not workdays.suits(day, is_overnight) }
  }
}

// An overnight run fires on the day before it starts.
pub fn Rule.fires_on(self, day: Day, workdays: Workdays, is_overnight: Bool = false) -> Bool {
  claim never panics
  claim terminates

  // Each run lands where its rule says, and nothing else does.
  claim result == any due: Day {
    @is_due(due, workdays) and @lands_on(due, day, workdays, is_overnight)
  }

  // No run is on an excluded day, however it got there.
  claim if result { not workdays.excluded.has(day) }
  claim if result and is_overnight {
    every off in workdays.excluded { off != day + 1 }
  }

  @fires_unmoved(day, workdays, is_overnight)
    or @moved_from(day, workdays, is_overnight) is not none
}

// Whether a run is due on this day and stays there.
pub fn Rule.fires_unmoved(self, day: Day, workdays: Workdays, is_overnight: Bool) -> Bool {
  is_allowed = if @move_for(is_overnight) is :stay {
    workdays.allows(day, is_overnight)
  } else {
    workdays.suits(day, is_overnight)
  }

  is_allowed and @is_due(day, workdays)
}

// Returns the nearest other day whose run is moved to this one. Working from the day that it lands
// on means that a run can come from outside a schedule's span, however far that is.
pub fn Rule.moved_from(self, day: Day, workdays: Workdays, is_overnight: Bool = false) -> Day? {
  claim if result is some(due) {
    due != day and @is_due(due, workdays) and @lands_on(due, day, workdays, is_overnight)
  }

  claim if result is none {
    every due: Day {
      if due != day and @is_due(due, workdays) { not @lands_on(due, day, workdays, is_overnight) }
    }
  }

  step = match @move_for(is_overnight) {
    :stay => return none
    :previous => 1
    :next => -1
  }

  if not workdays.suits(day, is_overnight) { return none }
  var reached = day
  loop {
    decreases if step > 0 { dates.last_day - reached } else { reached }
    invariant (reached - day) * step >= 0
    invariant every passed: Day {
      if day < passed <= reached or reached <= passed < day {
        not workdays.suits(passed, is_overnight) and not @is_due(passed, workdays)
      }
    }

    reached = try Day.of(reached + step)
    if workdays.suits(reached, is_overnight) { return none }
    if @is_due(reached, workdays) { return reached }
  }
}

// Returns the earliest day, up to this one, that has a run with no delay which fires on this day
// once it's overnight.
pub fn Rule.first_undelayed_day(self, day: Day, workdays: Workdays) -> Day? {
  if not @fires_on(day, workdays, is_overnight: true) { return none }
  var from = day
  if @move_for(is_overnight: true) is :next {
    while from > 0 and not workdays.suits(from - 1, is_overnight: true) { from -= 1 }
  }

  for undelayed in from..=day {
    if @fires_on(undelayed, workdays) { return undelayed }
  }

  none
}

pub proof fn only_holidays_move_overnight_runs(rule: Rule, day: Day, workdays: Workdays) {
  require workdays.excluded.is_empty()

  claim rule.fires_on(day, workdays, is_overnight: true) == rule.fires_on(day, workdays)

  prove every due: Day {
    if rule.is_due(due, workdays) {
      rule.lands_on(due, day, workdays, true) == rule.lands_on(due, day, workdays, false)
    }
  }
}
