// These tests run the real main on a simulated network, disk and clock.
import server/scenarios { checkpoint, close, send_sigterm, wait, write_bytes }
import ./scenes/console {
  all_of_2027, all_of_december, all_of_may, christmas_weeks, delay_note, draft, dropped_lines,
  friday_off, lines_of, log_in, london, london_2030, may_and_june, notes_and_counts, passed_note,
  previewed, previewed_times, publish, published_starts, published_times, receive, repeat_note,
  restart, second_run_note, send, send_all, set_clock, status, token_of, utc, with_server,
  with_winter_holidays,
}

with scenarios

// ## Connections

test "a stranger's line that isn't a command closes the connection, and later lines aren't run" {
  with_server(() => {
    reply = write_bytes("stranger", "HELLO\nZONES\n", 1s)
    expect reply.bytes() == "ERR unknown that isn't a command\n"
    expect reply.is_closed()
  })
}

test "an operator's typing mistake doesn't close the connection" {
  with_server(() => {
    expect status("ann", "ZOENS") == "ERR unknown"
    expect status("ann", "\r\nZONES\r") == "OK"
    expect write_bytes("ann", "QUIT\n", 1s).is_closed()
  })
}

test "a wrong token closes the connection" {
  with_server(() => {
    reply = write_bytes("stranger", "LOGIN {token_of("ann").lower_ascii()}\n{london}\n", 1s)
    expect reply.bytes() == "ERR denied that isn't an operator's token\n"
    expect reply.is_closed()
  })
}

test "only an operator can change anything" {
  with_server(() => {
    for request in [
      london,
      "HOLIDAY uk 2027-12-25",
      "DELETE HOLIDAY uk 2027-12-25",
      "DELETE ZONE london",
      "DELETE CALENDAR uk",
      "DELETE SCHEDULE job",
      "OPEN job",
      "REFRESH",
      "VIEW job",
      "LIST changes",
      "ACCEPT",
    ] {
      expect status("stranger", request) == "ERR denied"
    }

    expect send("stranger", "ZONES") == "OK"
  })
}

// Returns all that a stranger is told while Ann has this token, and these edits in her draft.
fn seen_by_stranger(token: Str, edits: [Str]) -> List<Text> {
  var replies = List<Text>()
  scenarios.run(main, settings: ["--listen", "127.0.0.1:8090", "OPERATORS=ann:{token}"], () => {
    set_clock("2027-01-01T00:00:00Z")
    send_all("ann", ["LOGIN {token}"])
    publish("ann", "job", london, all_of_2027, ["ADD RULE once 2027-03-01 AT 09:00"])
    send_all("ann", edits)
    for i, request in [
      "HELP",
      "ZONES",
      "CALENDARS",
      "SCHEDULES",
      "TIMETABLE job",
      "TIMETABLE plan",
      "WATCH plan 1",
      "OPEN job",
      "SHOW",
      "PREVIEW",
      "NEXT",
      "ACCEPT",
      "LOGIN",
      "LOGIN {token_of("an")}",
    ] {
      replies.push(send("stranger{i}", request))
    }
  })

  replies
}

test "a stranger learns nothing of a token or a draft" {
  name = each("job", "plan")
  edits: List<Text> = ["OPEN {name}", "ADD RULE daily AT 10:00", "SET DURATION 5m"]
  expect seen_by_stranger(token_of("ann"), edits.map(line => line[..]))
    == seen_by_stranger("Quite-Another-Token-Altogether", [])
}

test "an hour of silence closes a connection, even a watcher's, and its draft is lost" {
  with_winter_holidays(() => {
    send_all("ann", ["OPEN job", "SET DURATION 5m"])
    expect send("follower", "WATCH job 0") == ""
    wait(58m)
    expect receive("ann") == "" and receive("follower") == ""
    wait(2m + 50s)  // With the seconds spent listening, that's just under 61 minutes.
    for connection in ["ann", "follower"] {
      expect receive(connection) == "BYE idle for too long\n"
    }

    close("ann")
    log_in("ann")
    expect status("ann", "SHOW") == "ERR mode"
    expect send("ann", "OPEN job") == "OK new"
  })
}

test "a shutdown doesn't wait for a watcher or an open draft" {
  with_server(() => {
    send_all("ann", ["OPEN job"])
    expect send("follower", "WATCH job 0") == ""
    since = checkpoint()
    send_sigterm()
    expect since.exit_codes() == [0]
    expect checkpoint().at - since.at < 3_000
    expect receive("follower") == "BYE the server is stopping\n"
  })
}

test "HELP lists the commands" {
  with_server(() => {
    expect send("stranger", "HELP").contains("\n# ADD|DROP RULE")
    expect send("stranger", "HELP").contains("\n# REFRESH [name]")
    expect send("stranger", "HELP").contains("\n# SET DELAY 30m")
  })
}

// ## Runs that a draft would repeat or miss
// 31 May 2030 is a Friday.

const april_to_june = "2030-04-01 2030-06-30"
const month_end_in_uk: List<Str> = ["ADD CALENDAR uk", "ADD RULE monthly last workday AT 18:00"]

// Publishes a job for 09:00 each day in May. At a time on the 15th, opens it and changes its hour.
fn move_daily_job(at: Str, to: Str) {
  publish("ann", "job", utc, all_of_may, ["ADD RULE daily AT 09:00"])
  set_clock("2030-05-15T{at}:00Z")
  send_all("ann", ["OPEN job", "DROP RULE daily AT 09:00", "ADD RULE daily AT {to}"])
}

test "a month-end job that has run needs ANYWAY to run again when its holiday is deleted" {
  with_winter_holidays(() => {
    send_all("ann", [friday_off])
    publish("ann", "pay", utc, april_to_june, month_end_in_uk)
    if each(false, true) {
      set_clock("2030-05-30T19:00:00Z")
      send_all("ann", ["OPEN pay", "PREVIEW", "ACCEPT"])
      restart()
    }

    set_clock("2030-05-30T20:00:00Z")
    send_all("ann", ["DELETE {friday_off}", "OPEN pay"])
    expect notes_and_counts() == [
      repeat_note("2030-05-31T18:00Z", "2030-05-30T18:00Z"),
      "runs=2 overlaps=0 dropped=0 removed=0",
    ]

    before = send("reader", "TIMETABLE pay")
    expect status("ann", "ACCEPT") == "ERR repeats"
    expect send("reader", "TIMETABLE pay") == before

    send_all("ann", ["ACCEPT ANYWAY", "OPEN pay"])
    expect published_starts("pay") == ["2030-05-31T18:00Z", "2030-06-28T18:00Z"]
    expect previewed("ann", "NOTE") == []
  })
}

test "canceling the day of a repeated run cures it" {
  with_winter_holidays(() => {
    send_all("ann", [friday_off])
    publish("ann", "pay", utc, april_to_june, month_end_in_uk)
    set_clock("2030-05-30T20:00:00Z")
    send_all("ann", ["DELETE {friday_off}", "OPEN pay", "ADD CANCELED 2030-05-31"])
    expect notes_and_counts() == ["runs=1 overlaps=0 dropped=1 removed=0"]
    expect status("ann", "ACCEPT") == "OK"
    expect published_starts("pay") == ["2030-06-28T18:00Z"]
  })
}

test "the preview says when a job that has run today would run again" {
  with_server(() => {
    publish("ann", "job", london, all_of_2027, ["ADD RULE daily AT 09:00,21:00"])
    set_clock("2027-01-05T09:30:00Z")
    send_all("ann", ["OPEN job"])
    expect previewed("ann", "NOTE") == []

    send_all("ann", ["DROP RULE daily AT 09:00,21:00", "ADD RULE daily AT 10:00,21:00"])
    expect previewed("ann", "NOTE") == [second_run_note("2027-01-05T10:00Z", "2027-01-05T09:00Z")]
  })
}

test "the preview still says so if the job has been accepted again since it ran" {
  with_server(() => {
    publish("ann", "job", london, all_of_2027, ["ADD RULE daily AT 09:00"])
    set_clock("2027-01-05T09:45:00Z")
    send_all("ann", ["OPEN job", "ADD EXCLUDED 2027-05-03", "PREVIEW", "ACCEPT"])
    send_all("bob", ["OPEN job", "DROP RULE daily AT 09:00", "ADD RULE daily AT 10:00"])
    expect previewed("bob", "NOTE") == [second_run_note("2027-01-05T10:00Z", "2027-01-05T09:00Z")]
  })
}

test "a second run today needs ANYWAY, and has just its own note" {
  with_winter_holidays(() => {
    move_daily_job("10:00", "15:00")
    expect previewed("ann", "NOTE") == [second_run_note("2030-05-15T15:00Z", "2030-05-15T09:00Z")]

    expect status("ann", "ACCEPT") == "ERR repeats"
    expect status("ann", "ACCEPT ANYWAY") == "OK"
  })
}

test "a run that's still to come can be moved to later in its day" {
  with_winter_holidays(() => {
    move_daily_job("08:00", "15:00")
    expect notes_and_counts() == ["runs=17 overlaps=0 dropped=0 removed=17"]
    expect status("ann", "ACCEPT") == "OK"
  })
}

test "a new span, or canceling the day of the last run, repeats nothing" {
  with_winter_holidays(() => {
    publish("ann", "pay", utc, april_to_june, month_end_in_uk)
    set_clock("2030-07-01T09:00:00Z")
    send_all("ann", ["OPEN pay", "SET SPAN 2030-07-01 2030-07-31"])
    if each(false, true) { send_all("ann", ["ADD CANCELED 2030-06-28"]) }
    expect notes_and_counts() == ["runs=1 overlaps=0 dropped=0 removed=0"]
    expect status("ann", "ACCEPT") == "OK"
    expect published_starts("pay") == ["2030-07-31T18:00Z"]
  })
}

test "a month-end run that a new holiday moves to a time that has passed needs ANYWAY to be lost" {
  with_winter_holidays(() => {
    publish("ann", "pay", utc, april_to_june, month_end_in_uk)
    set_clock("2030-05-30T20:00:00Z")
    send_all("ann", [friday_off, "OPEN pay"])
    before = send("reader", "TIMETABLE pay")
    for now in ["2030-05-30T20:00:00Z", "2030-05-31T09:00:00Z"] {
      set_clock(now)
      expect notes_and_counts()
        == [passed_note("2030-05-30T18:00Z"), "runs=1 overlaps=0 dropped=1 removed=1"]
      expect status("ann", "ACCEPT") == "ERR misses"
      expect dropped_lines() == ["DROPPED 2030-05-30 thu time-passed"]
      expect send("reader", "TIMETABLE pay") == before
    }

    expect status("ann", "ACCEPT ANYWAY") == "OK"
    expect published_starts("pay") == ["2030-06-28T18:00Z"]
  })
}

test "a month-end run that's moved to a time that's still to come is just published" {
  with_winter_holidays(() => {
    publish("ann", "pay", utc, april_to_june, month_end_in_uk)
    set_clock("2030-05-30T17:00:00Z")
    send_all("ann", [friday_off, "OPEN pay"])
    expect notes_and_counts() == ["runs=2 overlaps=0 dropped=0 removed=1"]
    expect status("ann", "ACCEPT") == "OK"
    expect published_starts("pay") == ["2030-05-30T18:00Z", "2030-06-28T18:00Z"]
  })
}

test "a new job's run that's moved to a time that has passed is listed, and needs no ANYWAY" {
  with_winter_holidays(() => {
    set_clock("2030-05-30T20:00:00Z")
    draft("ann", "job", utc, all_of_may, [friday_off, "ADD CALENDAR uk"])
    send_all("ann", ["ADD RULE monthly 31 day AT 18:00 OR previous"])
    expect notes_and_counts()
      == [passed_note("2030-05-30T18:00Z"), "runs=0 overlaps=0 dropped=1 removed=0"]
    expect dropped_lines() == ["DROPPED 2030-05-30 thu time-passed"]
    expect status("ann", "ACCEPT") == "OK"
  })
}

test "moving today's run to an hour that has passed needs ANYWAY" {
  with_winter_holidays(() => {
    move_daily_job("08:00", "07:00")
    expect previewed("ann", "NOTE") == [passed_note("2030-05-15T07:00Z")]
    expect dropped_lines() == ["DROPPED 2030-05-15 wed time-passed"]
    expect status("ann", "ACCEPT") == "ERR misses"
  })
}

test "the refusals come in order: stale, overlaps, repeats and then misses" {
  with_winter_holidays(() => {
    publish("ann", "pay", utc, april_to_june, month_end_in_uk)
    publish("ann", "backup", utc, april_to_june, ["ADD RULE once 2030-06-28 AT 18:00"])

    // April's run was on what's now a holiday, May's is moved into the past, and one is added.
    set_clock("2030-05-30T20:00:00Z")
    send_all("ann", ["OPEN pay", "ADD EXCLUDED 2030-04-30", "ADD AVOID backup"])
    send_all("ann", ["ADD RULE once 2030-06-03 AT 09:00", "PREVIEW", friday_off])
    expect status("ann", "ACCEPT") == "ERR stale"
    expect previewed("ann", "NOTE")
      == [repeat_note("2030-06-03T09:00Z", "2030-04-30T18:00Z"), passed_note("2030-05-30T18:00Z")]

    for (code, cure) in [
      ("overlaps", "DROP AVOID backup"),
      ("repeats", "DROP EXCLUDED 2030-04-30"),
      ("misses", "ADD CANCELED 2030-05-30"),
    ] {
      expect status("ann", "ACCEPT") == "ERR {code}"
      send_all("ann", [cure, "PREVIEW"])
    }

    expect status("ann", "ACCEPT") == "OK"
  })
}

// ## Delays

// Starts the server on 1 March 2030, and publishes backup, and pay, which overlaps it.
fn with_pay_and_backup(scenario: fn()) {
  with_winter_holidays(() => {
    publish("ann", "backup", utc, may_and_june, [
      "ADD RULE weekly fri AT 17:45",
      "SET DURATION 45m",
    ])
    draft("ann", "pay", utc, may_and_june, [
      "ADD RULE monthly last workday AT 18:00",
      "SET DURATION 45m",
    ])
    send_all("ann", ["ADD CALENDAR uk", "ADD AVOID backup", "PREVIEW", "ACCEPT ANYWAY"])
    scenario()
  })
}

fn shown_delay() -> List<Text> { lines_of(send("ann", "SHOW"), "SET DELAY") }

test "a delay takes a job clear of its rival, and one that's a minute shorter doesn't" {
  with_pay_and_backup(() => {
    send_all("ann", ["OPEN pay", "SET DELAY 29m"])
    expect previewed("ann", "RUN")[0].ends_with(" delayed=29m overlaps=backup@2030-05-31T17:45Z")
    expect status("ann", "ACCEPT") == "ERR overlaps"

    send_all("ann", ["SET DELAY 30m"])
    expect send("ann", "PREVIEW") == """
      RUN 2030-05-31T18:30Z 2030-05-31T19:15Z fri 2030-05-31T18:30+00:00 delayed=30m
      RUN 2030-06-28T18:30Z 2030-06-28T19:15Z fri 2030-06-28T18:30+00:00 delayed=30m
      OK list=runs page=1/1 runs=2 overlaps=0 dropped=0 removed=2
      """

    send_all("ann", ["ACCEPT"])
    expect published_times("pay")[0] == "RUN 2030-05-31T18:30Z 2030-05-31T19:15Z"
  })
}

test "a job keeps its delay through a restart and a refresh" {
  with_pay_and_backup(() => {
    send_all("ann", ["OPEN pay", "SET DELAY 30m", "PREVIEW", "ACCEPT"])
    accepted = published_times("pay")
    restart()
    expect published_times("pay") == accepted

    send_all("bob", [friday_off])
    expect lines_of(send("ann", "REFRESH"), "JOB")
      == ["JOB pay added=1 removed=1 new-overlaps=0 notes=0"]
    expect send("ann", "LIST changes")
      .starts_with("ADDED pay 2030-05-30T18:30Z\nREMOVED pay 2030-05-31T18:30Z\nOK ")

    send_all("ann", ["ACCEPT"])
    if each(true, false) { restart() }
    send_all("ann", ["OPEN pay"])
    expect send("ann", "SHOW").contains("\nSET DELAY 30m\nADD RULE monthly last workday AT 18:00\n")
  })
}

test "a delay replaces the one before it and ends the preview, and 0m is none" {
  with_pay_and_backup(() => {
    send_all("ann", ["OPEN pay", "SET DELAY 30m", "SET DELAY 1h30m"])
    expect shown_delay() == ["SET DELAY 90m"]
    expect previewed_times("ann")
      == ["RUN 2030-05-31T19:30Z 2030-05-31T20:15Z", "RUN 2030-06-28T19:30Z 2030-06-28T20:15Z"]

    send_all("ann", ["SET DELAY 0m"])
    expect status("ann", "ACCEPT") == "ERR mode" and shown_delay() == []
    expect send("ann", "PREVIEW") == """
      RUN 2030-05-31T18:00Z 2030-05-31T18:45Z fri 2030-05-31T18:00+00:00 overlaps=backup@2030-05-31T17:45Z
      RUN 2030-06-28T18:00Z 2030-06-28T18:45Z fri 2030-06-28T18:00+00:00 overlaps=backup@2030-06-28T17:45Z
      OK list=runs page=1/1 runs=2 overlaps=2 dropped=0 removed=0
      """
  })
}

test "a delay applies to rules that are added after it, and to runs that are moved" {
  with_pay_and_backup(() => {
    draft("ann", "job", utc, all_of_may, [
      "SET DURATION 45m",
      "SET DELAY 6h",
      "ADD EXCLUDED 2030-05-27",
      "ADD RULE monthly 27 day AT 09:00 OR next",
      "ADD RULE once 2030-05-04 AT 07:15",
    ])
    expect previewed("ann", "RUN") == [
      "RUN 2030-05-04T13:15Z 2030-05-04T14:00Z sat 2030-05-04T13:15+00:00 delayed=360m",
      "RUN 2030-05-28T15:00Z 2030-05-28T15:45Z tue 2030-05-28T15:00+00:00 moved-from=2030-05-27 delayed=360m",
    ]
  })
}

test "it's the delayed time that the clocks skip or repeat" {
  with_pay_and_backup(() => {
    draft("ann", "job", london_2030, "2030-03-02 2030-10-31", ["SET DURATION 45m"])
    send_all("ann", ["ADD RULE monthly last sun IN mar,oct AT 00:30,01:30", "SET DELAY 1h"])
    expect previewed("ann", "RUN") == [
      "RUN 2030-03-31T01:00Z 2030-03-31T01:45Z sun 2030-03-31T02:00+01:00 delayed=60m skipped-time=01:30",
      "RUN 2030-03-31T01:30Z 2030-03-31T02:15Z sun 2030-03-31T02:30+01:00 delayed=60m previous-still-running",
      "RUN 2030-10-27T00:30Z 2030-10-27T01:15Z sun 2030-10-27T01:30+01:00 delayed=60m repeated-time",
      "RUN 2030-10-27T02:30Z 2030-10-27T03:15Z sun 2030-10-27T02:30+00:00 delayed=60m",
    ]
  })
}

test "delaying a run that has begun needs ANYWAY" {
  with_pay_and_backup(() => {
    set_clock("2030-05-31T18:10:00Z")
    send_all("ann", ["OPEN pay", "SET DELAY 1h", "PREVIEW"])
    expect status("ann", "ACCEPT") == "ERR overlaps"  // It's still running, and so is backup.
    send_all("ann", ["DROP AVOID backup"])
    expect previewed("ann", "NOTE") == [second_run_note("2030-05-31T19:00Z", "2030-05-31T18:00Z")]

    expect status("ann", "ACCEPT") == "ERR repeats"
  })
}

test "a delay that's refused changes nothing, and leaves the preview open" {
  with_pay_and_backup(() => {
    send_all("ann", ["OPEN pay", "SET DELAY 30m", "PREVIEW"])
    for length in ["361m", "-5m", "30", "", "0", "90s", "1ms", "1h 30m"] {
      expect (length, status("ann", "SET DELAY {length}")) == (length, "ERR bad")
    }

    send_all("ann", ["ACCEPT"])
    expect published_starts("pay") == ["2030-05-31T18:30Z", "2030-06-28T18:30Z"]
  })
}

test "a delay needs an operator and a draft" {
  with_pay_and_backup(() => {
    expect status("stranger", "SET DELAY 30m") == "ERR denied"
    expect status("ann", "SET DELAY 30m") == "ERR mode"
    send_all("ann", ["REFRESH pay"])
    expect status("ann", "SET DELAY 30m") == "ERR mode"
  })
}

test "no edit delays a run for the last working day of the month past midnight" {
  with_pay_and_backup(() => {
    send_all("ann", ["OPEN pay", "SET DELAY 359m", "ADD RULE once 2030-05-31 AT 20:01", "PREVIEW"])
    for request in [
      "SET DELAY 6h",
      "ADD RULE monthly last workday AT 09:00,18:01 OR next",
      "ADD RULE monthly last day AT 18:01 OR previous",
    ] {
      expect (request, status("ann", request)) == (request, "ERR bad")
    }

    send_all("ann", ["ACCEPT"])
    expect published_starts("pay")
      == ["2030-05-31T23:59Z", "2030-06-01T02:00Z", "2030-06-28T23:59Z"]
  })
}

// ## Delays past midnight

test "a daily job that's delayed past midnight runs once when its hour is skipped or repeated" {
  with_pay_and_backup(() => {
    draft("ann", "job", london_2030, "2030-03-30 2030-03-31", ["SET DURATION 45m"])
    send_all("ann", ["ADD RULE daily AT 23:30", "SET DELAY 2h"])
    expect previewed("ann", "RUN") == [
      "RUN 2030-03-31T01:00Z 2030-03-31T01:45Z sun 2030-03-31T02:00+01:00 delayed=120m skipped-time=01:30",
      "RUN 2030-04-01T00:30Z 2030-04-01T01:15Z mon 2030-04-01T01:30+01:00 delayed=120m",
    ]

    send_all("ann", ["SET SPAN 2030-10-26 2030-10-27"])
    expect previewed("ann", "RUN") == [
      "RUN 2030-10-27T00:30Z 2030-10-27T01:15Z sun 2030-10-27T01:30+01:00 delayed=120m repeated-time",
      "RUN 2030-10-28T01:30Z 2030-10-28T02:15Z mon 2030-10-28T01:30+00:00 delayed=120m",
    ]
  })
}

test "a refresh moves or drops a run that's delayed onto a new holiday" {
  with_pay_and_backup(() => {
    for (name, rule) in [
      ("back", "monthly 15 day AT 23:00 OR previous"),
      ("counted", "monthly 11 workday AT 23:00"),
      ("on", "monthly 15 day AT 23:00 OR next"),
      ("stays", "monthly 15 day AT 09:00,23:00"),
    ] {
      publish("ann", name, utc, may_and_june, [
        "ADD CALENDAR uk",
        "ADD RULE {rule}",
        "SET DELAY 2h",
      ])
    }

    send_all("ann", ["HOLIDAY uk 2030-05-16", "REFRESH"])
    expect lines_of(send("ann", "VIEW back"), "RUN")[0]
      .ends_with(" moved-from=2030-05-15 delayed=120m")
    send_all("ann", ["VIEW stays"])
    expect dropped_lines() == ["DROPPED 2030-05-15 wed delayed-onto-excluded-day"]

    send_all("ann", ["ACCEPT"])
    expect published_starts("back")[0] == "2030-05-15T01:00Z"
    expect published_starts("counted")[0] == "2030-05-18T01:00Z"
    expect published_starts("on")[0] == "2030-05-18T01:00Z"
    expect published_starts("stays")
      == ["2030-05-15T11:00Z", "2030-06-15T11:00Z", "2030-06-16T01:00Z"]
  })
}

test "delaying a run past midnight needs ANYWAY once it has begun" {
  with_pay_and_backup(() => {
    publish("ann", "job", utc, may_and_june, ["ADD RULE {each("daily", "weekly wed")} AT 23:30"])
    set_clock(each("2030-05-15T23:40:00Z", "2030-05-16T00:10:00Z"))
    send_all("ann", ["OPEN job", "SET DELAY 1h"])
    expect previewed("ann", "NOTE") == [repeat_note("2030-05-16T00:30Z", "2030-05-15T23:30Z")]
    expect status("ann", "ACCEPT") == "ERR repeats"
  })
}

test "a run that's still to come can be delayed further past midnight" {
  with_pay_and_backup(() => {
    publish("ann", "job", utc, may_and_june, [
      "ADD RULE {each("daily", "weekly tue")} AT 23:30",
      "SET DELAY 1h",
    ])
    set_clock("2030-05-15T23:29:00Z")
    send_all("ann", ["OPEN job", "SET DELAY 2h"])
    expect previewed("ann", "NOTE") == [] and status("ann", "ACCEPT") == "OK"
  })
}

test "a miss goes by the delayed starts, so leaving today with no run needs ANYWAY" {
  with_pay_and_backup(() => {
    publish("ann", "job", utc, may_and_june, ["ADD RULE daily AT 23:30"])
    set_clock("2030-05-15T23:29:00Z")
    send_all("ann", ["OPEN job", "SET DELAY 2h"])
    expect previewed("ann", "NOTE") == [passed_note("2030-05-15T01:30Z")]
    expect status("ann", "ACCEPT") == "ERR misses"

    send_all("ann", ["ADD CANCELED 2030-05-14", "PREVIEW", "ACCEPT"])
    expect published_starts("job")[0] == "2030-05-16T01:30Z"
  })
}

// ## Changing a delay
// 25 December 2030 is a Wednesday.

const tuesday_repeated = repeat_note("2030-12-27T01:00Z", "2030-12-24T23:00Z")

test "a run that has begun needs ANYWAY to be delayed onto a holiday and moved past it" {
  with_winter_holidays(() => {
    days = each("mon,tue", "mon,tue,wed")
    publish("ann", "job", utc, christmas_weeks, [
      "ADD RULE weekly {days} AT 23:00 OR next",
      "ADD CALENDAR uk",
    ])
    set_clock("2030-12-24T23:10:00Z")
    send_all("ann", ["OPEN job", "SET DELAY 2h"])
    expect previewed_times("ann")
      == ["RUN 2030-12-27T01:00Z 2030-12-27T01:30Z", "RUN 2030-12-31T01:00Z 2030-12-31T01:30Z"]
    expect previewed("ann", "NOTE") == [tuesday_repeated, delay_note(1, "2030-12-24")]
    expect status("ann", "ACCEPT") == "ERR repeats"

    set_clock("2030-12-26T09:00:00Z")
    expect previewed("ann", "NOTE") == [tuesday_repeated]
    expect status("ann", "ACCEPT") == "ERR repeats"

    send_all("ann", ["ADD CANCELED 2030-12-26"])
    expect previewed("ann", "NOTE") == [] and status("ann", "ACCEPT") == "OK"
    expect published_starts("job") == ["2030-12-31T01:00Z"]
  })
}

test "a delayed run that a holiday merges with another day's can still be a repeat" {
  with_winter_holidays(() => {
    publish("ann", "job", utc, christmas_weeks, [
      "ADD RULE daily AT 23:00 OR next",
      "ADD CALENDAR uk",
    ])
    set_clock("2030-12-24T23:10:00Z")
    send_all("ann", ["OPEN job", "SET DELAY 2h"])
    expect previewed("ann", "RUN").map(line => Text(line[4..21]))
      == ["2030-12-27T01:00Z", "2030-12-28T01:00Z", "2030-12-31T01:00Z"]
    expect previewed("ann", "NOTE") == [tuesday_repeated, delay_note(1, "2030-12-24")]
    expect status("ann", "ACCEPT") == "ERR repeats"
  })
}

// Publishes a job for May with a delay of an hour. At a later time, opens it and takes that off.
fn take_delay_off(rule: Str, at: Str) {
  publish("ann", "job", utc, all_of_may, ["ADD RULE {rule}", "SET DELAY 1h"])
  set_clock("2030-{at}:00Z")
  send_all("ann", ["OPEN job", "SET DELAY 0m"])
}

test "a shorter delay needs ANYWAY to lose tonight's run, unless that's canceled" {
  with_winter_holidays(() => {
    take_delay_off("daily AT 23:30", at: each("05-15T23:45", "05-16T00:10"))
    expect notes_and_counts()
      == [passed_note("2030-05-15T23:30Z"), "runs=16 overlaps=0 dropped=1 removed=17"]
    expect dropped_lines() == ["DROPPED 2030-05-15 wed time-passed"]
    expect status("ann", "ACCEPT") == "ERR misses"

    if each(true, false) {
      send_all("ann", ["ACCEPT ANYWAY"])
    } else {
      send_all("ann", ["ADD CANCELED 2030-05-15"])
      expect previewed("ann", "NOTE") == [] and status("ann", "ACCEPT") == "OK"
    }

    expect published_starts("job").size == 16
  })
}

test "a shorter delay needs ANYWAY to lose a run, whatever other runs its day has" {
  with_winter_holidays(() => {
    (times, now, named) = each(
      ("09:00,18:00", "18:30", "18:00"),
      ("09:00,18:00", "09:00", "09:00"),
      ("09:00,09:15", "09:30", "09:15"),
      ("09:00,10:00", "09:30", "09:00"),  // The second run takes the first one's place.
    )
    take_delay_off("daily AT {times}", at: "05-15T{now}")
    expect previewed("ann", "NOTE") == [passed_note("2030-05-15T{named}Z")]
    expect status("ann", "ACCEPT") == "ERR misses"
  })
}

test "a shorter delay that loses runs of two days needs both days to be canceled" {
  with_winter_holidays(() => {
    take_delay_off("daily AT 00:10,23:50", at: "05-16T00:20")
    send_all("ann", ["ADD CANCELED 2030-05-15"])
    expect notes_and_counts()
      == [passed_note("2030-05-16T00:10Z"), "runs=31 overlaps=0 dropped=1 removed=33"]
    expect dropped_lines() == ["DROPPED 2030-05-16 thu time-passed"]
    expect status("ann", "ACCEPT") == "ERR misses"

    send_all("ann", ["ADD CANCELED 2030-05-16"])
    expect previewed("ann", "NOTE") == [] and status("ann", "ACCEPT") == "OK"
    expect published_starts("job").size == 30
  })
}

test "a shorter delay loses a run even if a holiday has moved it, or is about to" {
  with_winter_holidays(() => {
    (rule, is_known) = each(("OR next", true), ("OR next", false), ("", false))
    draft("ann", "job", utc, christmas_weeks, ["ADD RULE weekly mon,tue AT 23:00 {rule}"])
    if is_known { send_all("ann", ["ADD CALENDAR uk"]) }
    send_all("ann", ["SET DELAY 2h", "PREVIEW", "ACCEPT"])
    set_clock(if is_known { "2030-12-26T09:00:00Z" } else { "2030-12-24T23:10:00Z" })
    send_all("ann", ["OPEN job", "ADD CALENDAR uk", "SET DELAY 0m"])
    expect previewed("ann", "NOTE") == [passed_note("2030-12-24T23:00Z")]
    expect status("ann", "ACCEPT") == "ERR misses"
  })
}

test "a shorter delay loses a run even if the holiday that moved it is deleted" {
  with_winter_holidays(() => {
    publish("ann", "job", utc, christmas_weeks, [
      "ADD RULE weekly mon,tue AT 23:00 OR next",
      "ADD CALENDAR uk",
      "SET DELAY 2h",
    ])
    set_clock("2030-12-24T23:10:00Z")
    send_all("ann", ["OPEN job", "DROP CALENDAR uk", "SET DELAY 0m"])
    expect previewed("ann", "NOTE") == [passed_note("2030-12-24T23:00Z")]
    expect status("ann", "ACCEPT") == "ERR misses"
  })
}

test "a shorter delay doesn't lose a run that the longer one had dropped" {
  with_winter_holidays(() => {
    publish("ann", "job", utc, christmas_weeks, [
      "ADD RULE daily AT 23:00",
      "ADD CALENDAR uk",
      "SET DELAY 2h",
    ])
    set_clock("2030-12-24T23:10:00Z")
    send_all("ann", ["OPEN job", "SET DELAY 0m"])
    expect previewed("ann", "NOTE") == [] and status("ann", "ACCEPT") == "OK"
  })
}

test "a shorter delay goes by the local clock on the night that it's put back" {
  with_winter_holidays(() => {
    publish("ann", "job", london_2030, "2030-10-01 2030-10-31", [
      "ADD RULE daily AT 23:30",
      "SET DELAY 3h",
    ])
    set_clock("2030-10-26T22:30:00Z")
    send_all("ann", ["OPEN job", "SET DELAY 0m"])
    expect previewed("ann", "NOTE") == [passed_note("2030-10-26T22:30Z")]
    expect status("ann", "ACCEPT") == "ERR misses"
  })
}

test "a shorter delay that keeps every published time is just published" {
  with_winter_holidays(() => {
    // The longer delay had dropped the later run, which now takes the earlier one's place.
    publish("ann", "job", utc, "2030-12-23 2030-12-24", [
      "ADD RULE daily AT 18:00,20:00",
      "ADD CALENDAR uk",
      "SET DELAY 4h",
    ])
    set_clock("2030-12-24T20:30:00Z")
    send_all("ann", ["OPEN job", "SET DELAY 2h"])
    expect notes_and_counts() == ["runs=1 overlaps=0 dropped=0 removed=0"]
    expect status("ann", "ACCEPT") == "OK"
  })
}

test "retyping a rule along with a shorter delay only needs ANYWAY if the next run is lost" {
  with_winter_holidays(() => {
    (typed, retyped, now, expected) = each(
      ("23:30", "23:15", "23:45", "ERR misses"),
      ("09:00", "09:45", "10:30", "OK"),
      ("09:00,10:00", "10:00,11:00", "10:30", "OK"),
    )
    take_delay_off("daily AT {typed}", at: "05-15T{now}")
    send_all("ann", ["DROP RULE daily AT {typed}", "ADD RULE daily AT {retyped}", "PREVIEW"])
    expect status("ann", "ACCEPT") == expected
  })
}

test "a shorter delay that leaves the next run still to come is just published" {
  with_winter_holidays(() => {
    (now, runs) = each(("08:00", 34), ("08:59", 34), ("19:00", 32))
    take_delay_off("daily AT 09:00,18:00", at: "05-15T{now}")
    expect previewed("ann", "NOTE") == [] and status("ann", "ACCEPT") == "OK"
    expect published_starts("job").size == runs
  })
}

test "the preview counts the days whose runs a delay takes onto an excluded day" {
  with_winter_holidays(() => {
    draft("ann", "job", utc, all_of_december, [
      "ADD RULE workdays AT 23:30",
      "ADD CALENDAR uk",
      "SET DELAY 29m",
    ])
    expect notes_and_counts() == ["runs=21 overlaps=0 dropped=0 removed=0"]
    send_all("ann", ["SET DELAY 1h"])
    expect notes_and_counts()
      == [delay_note(2, "2030-12-24"), "runs=19 overlaps=0 dropped=2 removed=0"]

    send_all("ann", ["ACCEPT", "REFRESH job"])
    expect lines_of(send("ann", "VIEW job"), "NOTE") == [delay_note(2, "2030-12-24")]
    send_all("ann", ["ACCEPT", "OPEN job", "ADD CANCELED 2030-12-24"])
    expect previewed("ann", "NOTE") == [delay_note(1, "2030-12-31")]
  })
}

test "the preview says when a delay moves a run to an earlier time" {
  with_winter_holidays(() => {
    draft("ann", "job", utc, all_of_december, [
      "ADD RULE monthly 25 day AT 18:00 OR previous",
      "ADD CALENDAR uk",
      "SET DELAY 6h",
    ])
    expect previewed_times("ann") == ["RUN 2030-12-24T00:00Z 2030-12-24T00:30Z"]
    expect previewed("ann", "NOTE") == [delay_note(1, "2030-12-24")]
    expect status("ann", "ACCEPT") == "OK"
  })
}

test "a run for 31 December can be delayed into January, until New Year's Day is excluded" {
  with_winter_holidays(() => {
    draft("ann", "job", utc, all_of_december, [
      "ADD RULE monthly 31 day IN dec AT 18:00 OR previous",
      "SET DELAY 6h",
    ])
    expect previewed_times("ann") == ["RUN 2031-01-01T00:00Z 2031-01-01T00:30Z"]
    expect previewed("ann", "NOTE") == []

    send_all("ann", ["ADD CALENDAR uk"])
    expect previewed("ann", "NOTE") == [delay_note(1, "2030-12-31")]
    expect previewed("ann", "RUN") == [
      "RUN 2030-12-31T00:00Z 2030-12-31T00:30Z tue 2030-12-31T00:00+00:00 moved-from=2030-12-31 delayed=360m",
    ]
  })
}
