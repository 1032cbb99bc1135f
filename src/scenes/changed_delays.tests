// Runs that a draft would repeat or miss, after a change of delay.
import server/scenarios
import ./console {
  all_of_may, christmas_weeks, delay_note, draft, dropped_lines, london_2030, may_and_june,
  notes_and_counts, passed_note, previewed, previewed_times, publish, published_starts, repeat_note,
  send_all, set_clock, status, utc, with_winter_holidays,
}

with scenarios

// ## A longer delay

test "delaying a run past midnight needs ANYWAY once it has begun" {
  with_winter_holidays(() => {
    publish("ann", "job", utc, may_and_june, ["ADD RULE {each("daily", "weekly wed")} AT 23:30"])
    set_clock(each("2030-05-15T23:40:00Z", "2030-05-16T00:10:00Z"))
    send_all("ann", ["OPEN job", "SET DELAY 1h"])
    expect previewed("ann", "NOTE") == [repeat_note("2030-05-16T00:30Z", "2030-05-15T23:30Z")]
    expect status("ann", "ACCEPT") == "ERR repeats"
  })
}

test "a run that's still to come can be delayed further past midnight" {
  with_winter_holidays(() => {
    publish("ann", "job", utc, may_and_june, [
      "ADD RULE {each("daily", "weekly tue")} AT 23:30",
      "SET DELAY 1h",
    ])
    set_clock("2030-05-15T23:29:00Z")
    send_all("ann", ["OPEN job", "SET DELAY 2h"])
    expect previewed("ann", "NOTE") == [] and status("ann", "ACCEPT") == "OK"
  })
}

test "a miss goes by the delayed starts, so leaving today with no run needs ANYWAY" {
  with_winter_holidays(() => {
    publish("ann", "job", utc, may_and_june, ["ADD RULE daily AT 23:30"])
    set_clock("2030-05-15T23:29:00Z")
    send_all("ann", ["OPEN job", "SET DELAY 2h"])
    expect previewed("ann", "NOTE") == [passed_note("2030-05-15T01:30Z")]
    expect status("ann", "ACCEPT") == "ERR misses"

    send_all("ann", ["ADD CANCELED 2030-05-14", "PREVIEW", "ACCEPT"])
    expect published_starts("job")[0] == "2030-05-16T01:30Z"
  })
}

const tuesday_repeated = repeat_note("2030-12-27T01:00Z", "2030-12-24T23:00Z")

test "a run that has begun needs ANYWAY to be delayed onto a holiday and moved past it" {
  with_winter_holidays(() => {
    days = each("mon,tue", "mon,tue,wed")
    publish("ann", "job", utc, christmas_weeks, [
      "ADD RULE weekly {days} AT 23:00 OR next",
      "ADD CALENDAR uk",
    ])
    set_clock("2030-12-24T23:10:00Z")
    send_all("ann", ["OPEN job", "SET DELAY 2h"])
    expect previewed_times("ann")
      == ["RUN 2030-12-27T01:00Z 2030-12-27T01:30Z", "RUN 2030-12-31T01:00Z 2030-12-31T01:30Z"]
    expect previewed("ann", "NOTE") == [tuesday_repeated, delay_note(1, "2030-12-24")]
    expect status("ann", "ACCEPT") == "ERR repeats"

    set_clock("2030-12-26T09:00:00Z")
    expect previewed("ann", "NOTE") == [tuesday_repeated]
    expect status("ann", "ACCEPT") == "ERR repeats"

    send_all("ann", ["ADD CANCELED 2030-12-26"])
    expect previewed("ann", "NOTE") == [] and status("ann", "ACCEPT") == "OK"
    expect published_starts("job") == ["2030-12-31T01:00Z"]
  })
}

test "a delayed run that a holiday merges with another day's can still be a repeat" {
  with_winter_holidays(() => {
    publish("ann", "job", utc, christmas_weeks, [
      "ADD RULE daily AT 23:00 OR next",
      "ADD CALENDAR uk",
    ])
    set_clock("2030-12-24T23:10:00Z")
    send_all("ann", ["OPEN job", "SET DELAY 2h"])
    expect previewed("ann", "RUN").map(line => Text(line[4..21]))
      == ["2030-12-27T01:00Z", "2030-12-28T01:00Z", "2030-12-31T01:00Z"]
    expect previewed("ann", "NOTE") == [tuesday_repeated, delay_note(1, "2030-12-24")]
    expect status("ann", "ACCEPT") == "ERR repeats"
  })
}

// ## A shorter delay

// Publishes a job for May with a delay of an hour. At a later time, opens it and takes that off.
fn take_delay_off(rule: Str, at: Str) {
  publish("ann", "job", utc, all_of_may, ["ADD RULE {rule}", "SET DELAY 1h"])
  set_clock("2030-{at}:00Z")
  send_all("ann", ["OPEN job", "SET DELAY 0m"])
}

test "a shorter delay needs ANYWAY to lose tonight's run, unless that's canceled" {
  with_winter_holidays(() => {
    take_delay_off("daily AT 23:30", at: each("05-15T23:45", "05-16T00:10"))
    expect notes_and_counts()
      == [passed_note("2030-05-15T23:30Z"), "runs=16 overlaps=0 dropped=1 removed=17"]
    expect dropped_lines() == ["DROPPED 2030-05-15 wed time-passed"]
    expect status("ann", "ACCEPT") == "ERR misses"

    if each(true, false) {
      send_all("ann", ["ACCEPT ANYWAY"])
    } else {
      send_all("ann", ["ADD CANCELED 2030-05-15"])
      expect previewed("ann", "NOTE") == [] and status("ann", "ACCEPT") == "OK"
    }

    expect published_starts("job").size == 16
  })
}

test "a shorter delay needs ANYWAY to lose a run, whatever other runs its day has" {
  with_winter_holidays(() => {
    (times, now, named) = each(
      ("09:00,18:00", "18:30", "18:00"),
      ("09:00,18:00", "09:00", "09:00"),
      ("09:00,09:15", "09:30", "09:15"),
      ("09:00,10:00", "09:30", "09:00"),  // The second run takes the first one's place.
    )
    take_delay_off("daily AT {times}", at: "05-15T{now}")
    expect previewed("ann", "NOTE") == [passed_note("2030-05-15T{named}Z")]
    expect status("ann", "ACCEPT") == "ERR misses"
  })
}

test "a shorter delay that loses runs of two days needs both days to be canceled" {
  with_winter_holidays(() => {
    take_delay_off("daily AT 00:10,23:50", at: "05-16T00:20")
    send_all("ann", ["ADD CANCELED 2030-05-15"])
    expect notes_and_counts()
      == [passed_note("2030-05-16T00:10Z"), "runs=31 overlaps=0 dropped=1 removed=33"]
    expect dropped_lines() == ["DROPPED 2030-05-16 thu time-passed"]
    expect status("ann", "ACCEPT") == "ERR misses"

    send_all("ann", ["ADD CANCELED 2030-05-16"])
    expect previewed("ann", "NOTE") == [] and status("ann", "ACCEPT") == "OK"
    expect published_starts("job").size == 30
  })
}

test "a shorter delay loses a run even if a holiday has moved it, or is about to" {
  with_winter_holidays(() => {
    (rule, is_known) = each(("OR next", true), ("OR next", false), ("", false))
    draft("ann", "job", utc, christmas_weeks, ["ADD RULE weekly mon,tue AT 23:00 {rule}"])
    if is_known { send_all("ann", ["ADD CALENDAR uk"]) }
    send_all("ann", ["SET DELAY 2h", "PREVIEW", "ACCEPT"])
    set_clock(if is_known { "2030-12-26T09:00:00Z" } else { "2030-12-24T23:10:00Z" })
    send_all("ann", ["OPEN job", "ADD CALENDAR uk", "SET DELAY 0m"])
    expect previewed("ann", "NOTE") == [passed_note("2030-12-24T23:00Z")]
    expect status("ann", "ACCEPT") == "ERR misses"
  })
}

test "a shorter delay loses a run even if the holiday that moved it is deleted" {
  with_winter_holidays(() => {
    publish("ann", "job", utc, christmas_weeks, [
      "ADD RULE weekly mon,tue AT 23:00 OR next",
      "ADD CALENDAR uk",
      "SET DELAY 2h",
    ])
    set_clock("2030-12-24T23:10:00Z")
    send_all("ann", ["OPEN job", "DROP CALENDAR uk", "SET DELAY 0m"])
    expect previewed("ann", "NOTE") == [passed_note("2030-12-24T23:00Z")]
    expect status("ann", "ACCEPT") == "ERR misses"
  })
}

test "a shorter delay doesn't lose a run that the longer one had dropped" {
  with_winter_holidays(() => {
    publish("ann", "job", utc, christmas_weeks, [
      "ADD RULE daily AT 23:00",
      "ADD CALENDAR uk",
      "SET DELAY 2h",
    ])
    set_clock("2030-12-24T23:10:00Z")
    send_all("ann", ["OPEN job", "SET DELAY 0m"])
    expect previewed("ann", "NOTE") == [] and status("ann", "ACCEPT") == "OK"
  })
}

test "a shorter delay goes by the local clock on the night that it's put back" {
  with_winter_holidays(() => {
    publish("ann", "job", london_2030, "2030-10-01 2030-10-31", [
      "ADD RULE daily AT 23:30",
      "SET DELAY 3h",
    ])
    set_clock("2030-10-26T22:30:00Z")
    send_all("ann", ["OPEN job", "SET DELAY 0m"])
    expect previewed("ann", "NOTE") == [passed_note("2030-10-26T22:30Z")]
    expect status("ann", "ACCEPT") == "ERR misses"
  })
}

test "a shorter delay that keeps every published time is just published" {
  with_winter_holidays(() => {
    // The longer delay had dropped the later run, which now takes the earlier one's place.
    publish("ann", "job", utc, "2030-12-23 2030-12-24", [
      "ADD RULE daily AT 18:00,20:00",
      "ADD CALENDAR uk",
      "SET DELAY 4h",
    ])
    set_clock("2030-12-24T20:30:00Z")
    send_all("ann", ["OPEN job", "SET DELAY 2h"])
    expect notes_and_counts() == ["runs=1 overlaps=0 dropped=0 removed=0"]
    expect status("ann", "ACCEPT") == "OK"
  })
}

test "retyping a rule along with a shorter delay only needs ANYWAY if the next run is lost" {
  with_winter_holidays(() => {
    (typed, retyped, now, expected) = each(
      ("23:30", "23:15", "23:45", "ERR misses"),
      ("09:00", "09:45", "10:30", "OK"),
      ("09:00,10:00", "10:00,11:00", "10:30", "OK"),
    )
    take_delay_off("daily AT {typed}", at: "05-15T{now}")
    send_all("ann", ["DROP RULE daily AT {typed}", "ADD RULE daily AT {retyped}", "PREVIEW"])
    expect status("ann", "ACCEPT") == expected
  })
}

test "a shorter delay that leaves the next run still to come is just published" {
  with_winter_holidays(() => {
    (now, runs) = each(("08:00", 34), ("08:59", 34), ("19:00", 32))
    take_delay_off("daily AT 09:00,18:00", at: "05-15T{now}")
    expect previewed("ann", "NOTE") == [] and status("ann", "ACCEPT") == "OK"
    expect published_starts("job").size == runs
  })
}
