// These tests break each rule in `State.rules` on purpose, which the commands never do.
import ./helpers { span }

const utc = Zone { first_offset: 0, changes: [] }

// Returns whether the rules allow this edit, starting from a job that uses a zone and a calendar.
fn is_allowed(make_edit: fn(edit State) fails Refusal) -> Bool {
  var before = State {}
  before.put_zone("utc", utc)
  before.add_holiday("uk", 1, "")
  schedule = Schedule {
    zone: "utc",
    span: span("2027-01-01", "2027-01-31"),
    duration: 1,
    calendars: ["uk"],
  }

  preview = Frozen.of(Preview("job", schedule, before.sources_for("job", schedule), 0))
  _ = before.publish(Acceptance { preview, base: none, operator: "ann", allows_overlaps: false }, 0)

  var after = copy before, tx = saved_state.fake_tx("", Moment.epoch())
  make_edit(edit after)
  saved_state.run_rules(before, after, edit tx)
  tx.broken_rule is none
}

test "a row can't change without a new revision" {
  expect is_allowed(state => state.put_zone("utc", Zone { ..utc, first_offset: 60 }))
  expect not is_allowed(state => {
    _ = state.zones.update("utc", row => { row.zone.first_offset = 60 })
  })

  expect not is_allowed(state => {
    _ = state.calendars.update("uk", row => { row.calendar = Frozen.of(Calendar {}) })
  })

  expect not is_allowed(state => {
    _ = state.schedules.update("job", row => { row.accepted_at = 1 })
  })

  expect not is_allowed(state => { state.revision -= 1 })
}

test "a zone or a calendar that's in use can't be deleted" {
  expect not is_allowed(state => state.zones.remove("utc"))
  expect not is_allowed(state => state.calendars.remove("uk"))
}
