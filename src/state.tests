// Most of these tests break a rule in `State.rules` on purpose, which the commands never do.
import ./helpers { day, span }
import ./rules { Rule }

const utc = Zone { first_offset: 0, changes: [] }

fn State.accept(edit self, name: Name, schedule: Schedule) {
  preview = Frozen.of(Preview(name, schedule, @sources_for(name, schedule), 0))
  base = @schedules.get(name)?.version
  _ = @publish(Acceptance { preview, base, operator: "ann", said_anyway: false }, 0)
}

// Returns whether the rules allow this edit, starting from a job that uses a zone and a calendar.
// Its last run is at 00:00 on 31 January 2027.
fn is_allowed(make_edit: fn(edit State) fails Refusal, now: Moment = Moment.epoch()) -> Bool {
  var before = State {}
  before.put_zone("utc", utc)
  before.add_holiday("uk", 1, "")
  before.accept("job", Schedule {
    zone: "utc",
    span: span("2027-01-01", "2027-01-31"),
    duration: 1,
    rules: [Rule { pattern: :daily, times: [0] }],
    calendars: ["uk"],
  })

  var after = copy before, tx = saved_state.fake_tx("", now)
  make_edit(edit after)
  saved_state.run_rules(before, after, edit tx)
  tx.broken_rule is none
}

test "a row can't change without a new revision" {
  expect is_allowed(state => state.put_zone("utc", Zone { ..utc, first_offset: 60 }))
  expect not is_allowed(state => {
    _ = state.zones.update("utc", row => { row.zone.first_offset = 60 })
  })

  expect not is_allowed(state => {
    _ = state.calendars.update("uk", row => { row.calendar = Frozen.of(Calendar {}) })
  })

  expect not is_allowed(state => {
    _ = state.schedules.update("job", row => { row.accepted_at = 1 })
  })

  expect not is_allowed(state => { state.revision -= 1 })
}

test "a zone or a calendar that's in use can't be deleted" {
  expect not is_allowed(state => state.zones.remove("utc"))
  expect not is_allowed(state => state.calendars.remove("uk"))
}

test "a schedule can't be saved with a zone or a calendar that doesn't exist" {
  for (zone, calendar, allowed) in [
    ("utc", "uk", true),
    ("mars", "uk", false),
    ("utc", "us", false),
  ] {
    expect allowed == is_allowed(state => {
      var row = state.published("job")
      row.version = state.next_revision()
      row.schedule = Frozen.of(Schedule { ..row.schedule.value, zone, calendars: [calendar] })
      state.schedules.put("job", row)
    })
  }
}

test "a change that saves a zone or a holiday can't also replace a timetable" {
  expect is_allowed(state => state.accept("job", state.published("job").schedule.value))
  is_zone = each(true, false)
  expect not is_allowed(state => {
    if is_zone {
      state.put_zone("utc", Zone { ..utc, first_offset: 60 })
    } else {
      state.add_holiday("uk", day("2027-01-05"), "")
    }

    state.accept("job", state.published("job").schedule.value)
  })
}

test "a schedule can't be deleted until its last run is over" {
  end = dates.date_of(day("2027-01-31")).start_of_day() + 1m
  expect not is_allowed(state => state.schedules.remove("job"), end - 1s)
  expect is_allowed(state => state.schedules.remove("job"), end)
}

test "a full store refuses a new name, and still takes changes to what it has" {
  var state = State {}
  schedule = Schedule { zone: "0", span: span("2027-01-01", "2027-01-01"), duration: 1 }
  for i in 0..1_000 {
    state.put_zone("{i}", utc)
    state.add_holiday("{i}", 1, "")
    state.accept("{i}", schedule)
  }

  expect state.put_zone("new", utc) fails Refusal { code: :full, .. }
  expect state.add_holiday("new", 1, "") fails Refusal { code: :full, .. }
  expect state.accept("new", schedule) fails Refusal { code: :full, .. }

  state.put_zone("0", Zone { ..utc, first_offset: 60 })
  state.add_holiday("0", 2, "")
  state.accept("0", schedule)
  expect state.revision == 3_003
}
