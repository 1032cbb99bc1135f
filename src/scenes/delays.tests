// Starting a job later than its rules say.
import server/scenarios
import ./console {
  all_of_december, all_of_may, delay_note, draft, dropped_lines, friday_off, lines_of, london_2030,
  may_and_june, notes_and_counts, previewed, previewed_times, publish, published_starts,
  published_times, restart, second_run_note, send, send_all, set_clock, status, utc,
  with_winter_holidays,
}

with scenarios

// Starts the server on 1 March 2030, and publishes backup, and pay, which overlaps it.
fn with_pay_and_backup(scenario: fn()) {
  with_winter_holidays(() => {
    publish("ann", "backup", utc, may_and_june, [
      "ADD RULE weekly fri AT 17:45",
      "SET DURATION 45m",
    ])
    draft("ann", "pay", utc, may_and_june, [
      "ADD RULE monthly last workday AT 18:00",
      "SET DURATION 45m",
    ])
    send_all("ann", ["ADD CALENDAR uk", "ADD AVOID backup", "PREVIEW", "ACCEPT ANYWAY"])
    scenario()
  })
}

fn shown_delay() -> List<Text> { lines_of(send("ann", "SHOW"), "SET DELAY") }

// ## Setting a delay

test "a delay takes a job clear of its rival, and one that's a minute shorter doesn't" {
  with_pay_and_backup(() => {
    send_all("ann", ["OPEN pay", "SET DELAY 29m"])
    expect previewed("ann", "RUN")[0].ends_with(" delayed=29m overlaps=backup@2030-05-31T17:45Z")
    expect status("ann", "ACCEPT") == "ERR overlaps"

    send_all("ann", ["SET DELAY 30m"])
    expect send("ann", "PREVIEW") == """
      RUN 2030-05-31T18:30Z 2030-05-31T19:15Z fri 2030-05-31T18:30+00:00 delayed=30m
      RUN 2030-06-28T18:30Z 2030-06-28T19:15Z fri 2030-06-28T18:30+00:00 delayed=30m
      OK list=runs page=1/1 runs=2 overlaps=0 dropped=0 removed=2
      """

    send_all("ann", ["ACCEPT"])
    expect published_times("pay")[0] == "RUN 2030-05-31T18:30Z 2030-05-31T19:15Z"
  })
}

test "a job keeps its delay through a restart and a refresh" {
  with_pay_and_backup(() => {
    send_all("ann", ["OPEN pay", "SET DELAY 30m", "PREVIEW", "ACCEPT"])
    accepted = published_times("pay")
    restart()
    expect published_times("pay") == accepted

    send_all("bob", [friday_off])
    expect lines_of(send("ann", "REFRESH"), "JOB")
      == ["JOB pay added=1 removed=1 new-overlaps=0 notes=0"]
    expect send("ann", "LIST changes")
      .starts_with("ADDED pay 2030-05-30T18:30Z\nREMOVED pay 2030-05-31T18:30Z\nOK ")

    send_all("ann", ["ACCEPT"])
    if each(true, false) { restart() }
    send_all("ann", ["OPEN pay"])
    expect send("ann", "SHOW").contains("\nSET DELAY 30m\nADD RULE monthly last workday AT 18:00\n")
  })
}

test "a delay replaces the one before it and ends the preview, and 0m is none" {
  with_pay_and_backup(() => {
    send_all("ann", ["OPEN pay", "SET DELAY 30m", "SET DELAY 1h30m"])
    expect shown_delay() == ["SET DELAY 90m"]
    expect previewed_times("ann")
      == ["RUN 2030-05-31T19:30Z 2030-05-31T20:15Z", "RUN 2030-06-28T19:30Z 2030-06-28T20:15Z"]

    send_all("ann", ["SET DELAY 0m"])
    expect status("ann", "ACCEPT") == "ERR mode" and shown_delay() == []
    expect send("ann", "PREVIEW") == """
      RUN 2030-05-31T18:00Z 2030-05-31T18:45Z fri 2030-05-31T18:00+00:00 overlaps=backup@2030-05-31T17:45Z
      RUN 2030-06-28T18:00Z 2030-06-28T18:45Z fri 2030-06-28T18:00+00:00 overlaps=backup@2030-06-28T17:45Z
      OK list=runs page=1/1 runs=2 overlaps=2 dropped=0 removed=0
      """
  })
}

test "a delay applies to rules that are added after it, and to runs that are moved" {
  with_pay_and_backup(() => {
    draft("ann", "job", utc, all_of_may, [
      "SET DURATION 45m",
      "SET DELAY 6h",
      "ADD EXCLUDED 2030-05-27",
      "ADD RULE monthly 27 day AT 09:00 OR next",
      "ADD RULE once 2030-05-04 AT 07:15",
    ])
    expect previewed("ann", "RUN") == [
      "RUN 2030-05-04T13:15Z 2030-05-04T14:00Z sat 2030-05-04T13:15+00:00 delayed=360m",
      "RUN 2030-05-28T15:00Z 2030-05-28T15:45Z tue 2030-05-28T15:00+00:00 moved-from=2030-05-27 delayed=360m",
    ]
  })
}

test "it's the delayed time that the clocks skip or repeat" {
  with_pay_and_backup(() => {
    draft("ann", "job", london_2030, "2030-03-02 2030-10-31", ["SET DURATION 45m"])
    send_all("ann", ["ADD RULE monthly last sun IN mar,oct AT 00:30,01:30", "SET DELAY 1h"])
    expect previewed("ann", "RUN") == [
      "RUN 2030-03-31T01:00Z 2030-03-31T01:45Z sun 2030-03-31T02:00+01:00 delayed=60m skipped-time=01:30",
      "RUN 2030-03-31T01:30Z 2030-03-31T02:15Z sun 2030-03-31T02:30+01:00 delayed=60m previous-still-running",
      "RUN 2030-10-27T00:30Z 2030-10-27T01:15Z sun 2030-10-27T01:30+01:00 delayed=60m repeated-time",
      "RUN 2030-10-27T02:30Z 2030-10-27T03:15Z sun 2030-10-27T02:30+00:00 delayed=60m",
    ]
  })
}

test "delaying a run that has begun needs ANYWAY" {
  with_pay_and_backup(() => {
    set_clock("2030-05-31T18:10:00Z")
    send_all("ann", ["OPEN pay", "SET DELAY 1h", "PREVIEW"])
    expect status("ann", "ACCEPT") == "ERR overlaps"  // It's still running, and so is backup.
    send_all("ann", ["DROP AVOID backup"])
    expect previewed("ann", "NOTE") == [second_run_note("2030-05-31T19:00Z", "2030-05-31T18:00Z")]

    expect status("ann", "ACCEPT") == "ERR repeats"
  })
}

test "a delay that's refused changes nothing, and leaves the preview open" {
  with_pay_and_backup(() => {
    send_all("ann", ["OPEN pay", "SET DELAY 30m", "PREVIEW"])
    for length in ["361m", "-5m", "30", "", "0", "90s", "1ms", "1h 30m"] {
      expect (length, status("ann", "SET DELAY {length}")) == (length, "ERR bad")
    }

    send_all("ann", ["ACCEPT"])
    expect published_starts("pay") == ["2030-05-31T18:30Z", "2030-06-28T18:30Z"]
  })
}

test "a delay needs an operator and a draft" {
  with_pay_and_backup(() => {
    expect status("stranger", "SET DELAY 30m") == "ERR denied"
    expect status("ann", "SET DELAY 30m") == "ERR mode"
    send_all("ann", ["REFRESH pay"])
    expect status("ann", "SET DELAY 30m") == "ERR mode"
  })
}

test "no edit delays a run for the last working day of the month past midnight" {
  with_pay_and_backup(() => {
    send_all("ann", ["OPEN pay", "SET DELAY 359m", "ADD RULE once 2030-05-31 AT 20:01", "PREVIEW"])
    for request in [
      "SET DELAY 6h",
      "ADD RULE monthly last workday AT 09:00,18:01 OR next",
      "ADD RULE monthly last day AT 18:01 OR previous",
    ] {
      expect (request, status("ann", request)) == (request, "ERR bad")
    }

    send_all("ann", ["ACCEPT"])
    expect published_starts("pay")
      == ["2030-05-31T23:59Z", "2030-06-01T02:00Z", "2030-06-28T23:59Z"]
  })
}

// ## Past midnight

test "a daily job that's delayed past midnight runs once when its hour is skipped or repeated" {
  with_pay_and_backup(() => {
    draft("ann", "job", london_2030, "2030-03-30 2030-03-31", ["SET DURATION 45m"])
    send_all("ann", ["ADD RULE daily AT 23:30", "SET DELAY 2h"])
    expect previewed("ann", "RUN") == [
      "RUN 2030-03-31T01:00Z 2030-03-31T01:45Z sun 2030-03-31T02:00+01:00 delayed=120m skipped-time=01:30",
      "RUN 2030-04-01T00:30Z 2030-04-01T01:15Z mon 2030-04-01T01:30+01:00 delayed=120m",
    ]

    send_all("ann", ["SET SPAN 2030-10-26 2030-10-27"])
    expect previewed("ann", "RUN") == [
      "RUN 2030-10-27T00:30Z 2030-10-27T01:15Z sun 2030-10-27T01:30+01:00 delayed=120m repeated-time",
      "RUN 2030-10-28T01:30Z 2030-10-28T02:15Z mon 2030-10-28T01:30+00:00 delayed=120m",
    ]
  })
}

test "a refresh moves or drops a run that's delayed onto a new holiday" {
  with_pay_and_backup(() => {
    for (name, rule) in [
      ("back", "monthly 15 day AT 23:00 OR previous"),
      ("counted", "monthly 11 workday AT 23:00"),
      ("on", "monthly 15 day AT 23:00 OR next"),
      ("stays", "monthly 15 day AT 09:00,23:00"),
    ] {
      publish("ann", name, utc, may_and_june, [
        "ADD CALENDAR uk",
        "ADD RULE {rule}",
        "SET DELAY 2h",
      ])
    }

    send_all("ann", ["HOLIDAY uk 2030-05-16", "REFRESH"])
    expect lines_of(send("ann", "VIEW back"), "RUN")[0]
      .ends_with(" moved-from=2030-05-15 delayed=120m")
    send_all("ann", ["VIEW stays"])
    expect dropped_lines() == ["DROPPED 2030-05-15 wed delayed-onto-excluded-day"]

    send_all("ann", ["ACCEPT"])
    expect published_starts("back")[0] == "2030-05-15T01:00Z"
    expect published_starts("counted")[0] == "2030-05-18T01:00Z"
    expect published_starts("on")[0] == "2030-05-18T01:00Z"
    expect published_starts("stays")
      == ["2030-05-15T11:00Z", "2030-06-15T11:00Z", "2030-06-16T01:00Z"]
  })
}

test "the preview counts the days whose runs a delay takes onto an excluded day" {
  with_winter_holidays(() => {
    draft("ann", "job", utc, all_of_december, [
      "ADD RULE workdays AT 23:30",
      "ADD CALENDAR uk",
      "SET DELAY 29m",
    ])
    expect notes_and_counts() == ["runs=21 overlaps=0 dropped=0 removed=0"]
    send_all("ann", ["SET DELAY 1h"])
    expect notes_and_counts()
      == [delay_note(2, "2030-12-24"), "runs=19 overlaps=0 dropped=2 removed=0"]

    send_all("ann", ["ACCEPT", "REFRESH job"])
    expect lines_of(send("ann", "VIEW job"), "NOTE") == [delay_note(2, "2030-12-24")]
    send_all("ann", ["ACCEPT", "OPEN job", "ADD CANCELED 2030-12-24"])
    expect previewed("ann", "NOTE") == [delay_note(1, "2030-12-31")]
  })
}

test "the preview says when a delay moves a run to an earlier time" {
  with_winter_holidays(() => {
    draft("ann", "job", utc, all_of_december, [
      "ADD RULE monthly 25 day AT 18:00 OR previous",
      "ADD CALENDAR uk",
      "SET DELAY 6h",
    ])
    expect previewed_times("ann") == ["RUN 2030-12-24T00:00Z 2030-12-24T00:30Z"]
    expect previewed("ann", "NOTE") == [delay_note(1, "2030-12-24")]
    expect status("ann", "ACCEPT") == "OK"
  })
}

test "a run for 31 December can be delayed into January, until New Year's Day is excluded" {
  with_winter_holidays(() => {
    draft("ann", "job", utc, all_of_december, [
      "ADD RULE monthly 31 day IN dec AT 18:00 OR previous",
      "SET DELAY 6h",
    ])
    expect previewed_times("ann") == ["RUN 2031-01-01T00:00Z 2031-01-01T00:30Z"]
    expect previewed("ann", "NOTE") == []

    send_all("ann", ["ADD CALENDAR uk"])
    expect previewed("ann", "NOTE") == [delay_note(1, "2030-12-31")]
    expect previewed("ann", "RUN") == [
      "RUN 2030-12-31T00:00Z 2030-12-31T00:30Z tue 2030-12-31T00:00+00:00 moved-from=2030-12-31 delayed=360m",
    ]
  })
}
