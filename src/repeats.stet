// A repeat rule, and the days on which it fires once its runs have been moved.
import ./dates { Day, Month, TimeOfDay }
import ./patterns { Pattern }
import ./workdays { Workdays }

// Where a run goes if it's due on a day that isn't a working day. One that stays runs at the
// weekend, and is dropped on an excluded day.
pub type Move = stay | previous | next

pub data Rule {
  pattern: Pattern,
  times: List<TimeOfDay>,
  months: List<Month>? = none,  // With none, it's every month.
  move: Move = :stay,
}

// The months are those in which a run is due, and not those that it's moved into.
pub fn Rule.is_due(self, day: Day, workdays: Workdays) -> Bool {
  claim result
    == (@pattern.is_due(day, workdays) and match @months {
      some(months) => any month in months { Int(month) + 1 == dates.date_of(day).month }
      none => true
    })

  @applies_in(day) and @pattern.is_due(day, workdays)
}

pub fn Rule.applies_in(self, day: Day) -> Bool {
  @months is not some(months) or months.has(dates.month_of(day))
}

// Whether a run that's due on one day belongs on another.
pub spec fn lands_on(move: Move, due: Day, day: Day, workdays: Workdays) -> Bool {
  match move {
    :stay => due == day and not workdays.excluded.has(day)
    :previous => day <= due and workdays.is_working(day) and are_off(day + 1, due + 1, workdays)
    :next => due <= day and workdays.is_working(day) and are_off(due, day, workdays)
  }
}

spec fn are_off(from: Int, until: Int, workdays: Workdays) -> Bool {
  every day: Day {
    if from <= day < until { not workdays.is_working(day) }
  }
}

pub fn Rule.fires_on(self, day: Day, workdays: Workdays) -> Bool {
  // Each run lands where its rule says, and nothing else does.
  claim result == any due: Day {
    @is_due(due, workdays) and lands_on(@move, due, day, workdays)
  }

  // No run is on an excluded day, however it got there.
  claim if result { not workdays.excluded.has(day) }

  @fires_unmoved(day, workdays) or @moved_from(day, workdays) is not none
}

// Whether a run is due on this day and stays there.
pub fn Rule.fires_unmoved(self, day: Day, workdays: Workdays) -> Bool {
  is_allowed = if @move is :stay {
    not workdays.excluded.has(day)
  } else {
    workdays.is_working(day)
  }

  is_allowed and @is_due(day, workdays)
}

// Returns the nearest other day whose run is moved to this one. Working from the day that it lands
// on means that a run can come from outside a schedule's span, however far that is.
pub fn Rule.moved_from(self, day: Day, workdays: Workdays) -> Day? {
  claim if result is some(due) {
    due != day and @is_due(due, workdays) and lands_on(@move, due, day, workdays)
  }

  claim if result is none {
    every due: Day {
      if due != day and @is_due(due, workdays) { not lands_on(@move, due, day, workdays) }
    }
  }

  step = match @move {
    :stay => return none
    :previous => 1
    :next => -1
  }

  if not workdays.is_working(day) { return none }
  var reached = day
  loop {
    invariant (reached - day) * step >= 0
    invariant every passed: Day {
      if day < passed <= reached or reached <= passed < day {
        not workdays.is_working(passed) and not @is_due(passed, workdays)
      }
    }

    reached = try Day.of(reached + step)
    if workdays.is_working(reached) { return none }
    if @is_due(reached, workdays) { return reached }
  }
}
