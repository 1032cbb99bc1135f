// These tests run the real main on a simulated network, disk and clock.
import tasks
import server/scenarios { checkpoint, close, send_sigterm, set_disk_fault, wait, write_bytes }
import ./scenes/console {
  all_of_2027, all_of_december, all_of_may, christmas_weeks, delay_note, draft, dropped_lines,
  friday_off, lines_of, log_in, london, london_2030, may_and_june, notes_and_counts, outdated_jobs,
  passed_note, previewed, previewed_times, publish, published_starts, published_times, receive,
  repeat_note, restart, second_run_note, send, send_all, set_clock, status, token_of, utc,
  with_server, with_winter_holidays,
}

with scenarios

// ## Connections

test "a stranger's line that isn't a command closes the connection, and later lines aren't run" {
  with_server(() => {
    reply = write_bytes("stranger", "HELLO\nZONES\n", 1s)
    expect reply.bytes() == "ERR unknown that isn't a command\n"
    expect reply.is_closed()
  })
}

test "an operator's typing mistake doesn't close the connection" {
  with_server(() => {
    expect status("ann", "ZOENS") == "ERR unknown"
    expect status("ann", "\r\nZONES\r") == "OK"
    expect write_bytes("ann", "QUIT\n", 1s).is_closed()
  })
}

test "a wrong token closes the connection" {
  with_server(() => {
    reply = write_bytes("stranger", "LOGIN {token_of("ann").lower_ascii()}\n{london}\n", 1s)
    expect reply.bytes() == "ERR denied that isn't an operator's token\n"
    expect reply.is_closed()
  })
}

test "only an operator can change anything" {
  with_server(() => {
    for request in [
      london,
      "HOLIDAY uk 2027-12-25",
      "DELETE HOLIDAY uk 2027-12-25",
      "DELETE ZONE london",
      "DELETE CALENDAR uk",
      "DELETE SCHEDULE job",
      "OPEN job",
      "REFRESH",
      "VIEW job",
      "LIST changes",
      "ACCEPT",
    ] {
      expect status("stranger", request) == "ERR denied"
    }

    expect send("stranger", "ZONES") == "OK"
  })
}

// Returns all that a stranger is told while Ann has this token, and these edits in her draft.
fn seen_by_stranger(token: Str, edits: [Str]) -> List<Text> {
  var replies = List<Text>()
  scenarios.run(main, settings: ["--listen", "127.0.0.1:8090", "OPERATORS=ann:{token}"], () => {
    set_clock("2027-01-01T00:00:00Z")
    send_all("ann", ["LOGIN {token}"])
    publish("ann", "job", london, all_of_2027, ["ADD RULE once 2027-03-01 AT 09:00"])
    send_all("ann", edits)
    for i, request in [
      "HELP",
      "ZONES",
      "CALENDARS",
      "SCHEDULES",
      "TIMETABLE job",
      "TIMETABLE plan",
      "WATCH plan 1",
      "OPEN job",
      "SHOW",
      "PREVIEW",
      "NEXT",
      "ACCEPT",
      "LOGIN",
      "LOGIN {token_of("an")}",
    ] {
      replies.push(send("stranger{i}", request))
    }
  })

  replies
}

test "a stranger learns nothing of a token or a draft" {
  name = each("job", "plan")
  edits: List<Text> = ["OPEN {name}", "ADD RULE daily AT 10:00", "SET DURATION 5m"]
  expect seen_by_stranger(token_of("ann"), edits.map(line => line[..]))
    == seen_by_stranger("Quite-Another-Token-Altogether", [])
}

test "an hour of silence closes a connection, even a watcher's, and its draft is lost" {
  with_winter_holidays(() => {
    send_all("ann", ["OPEN job", "SET DURATION 5m"])
    expect send("follower", "WATCH job 0") == ""
    wait(58m)
    expect receive("ann") == "" and receive("follower") == ""
    wait(2m + 50s)  // With the seconds spent listening, that's just under 61 minutes.
    for connection in ["ann", "follower"] {
      expect receive(connection) == "BYE idle for too long\n"
    }

    close("ann")
    log_in("ann")
    expect status("ann", "SHOW") == "ERR mode"
    expect send("ann", "OPEN job") == "OK new"
  })
}

test "a shutdown doesn't wait for a watcher or an open draft" {
  with_server(() => {
    send_all("ann", ["OPEN job"])
    expect send("follower", "WATCH job 0") == ""
    since = checkpoint()
    send_sigterm()
    expect since.exit_codes() == [0]
    expect checkpoint().at - since.at < 3_000
    expect receive("follower") == "BYE the server is stopping\n"
  })
}

test "HELP lists the commands" {
  with_server(() => {
    expect send("stranger", "HELP").contains("\n# ADD|DROP RULE")
    expect send("stranger", "HELP").contains("\n# REFRESH [name]")
    expect send("stranger", "HELP").contains("\n# SET DELAY 30m")
  })
}

// ## Runs that a draft would repeat or miss
// 31 May 2030 is a Friday.

const april_to_june = "2030-04-01 2030-06-30"
const month_end_in_uk: List<Str> = ["ADD CALENDAR uk", "ADD RULE monthly last workday AT 18:00"]

// Publishes a job for 09:00 each day in May. At a time on the 15th, opens it and changes its hour.
fn move_daily_job(at: Str, to: Str) {
  publish("ann", "job", utc, all_of_may, ["ADD RULE daily AT 09:00"])
  set_clock("2030-05-15T{at}:00Z")
  send_all("ann", ["OPEN job", "DROP RULE daily AT 09:00", "ADD RULE daily AT {to}"])
}

test "a month-end job that has run needs ANYWAY to run again when its holiday is deleted" {
  with_winter_holidays(() => {
    send_all("ann", [friday_off])
    publish("ann", "pay", utc, april_to_june, month_end_in_uk)
    if each(false, true) {
      set_clock("2030-05-30T19:00:00Z")
      send_all("ann", ["OPEN pay", "PREVIEW", "ACCEPT"])
      restart()
    }

    set_clock("2030-05-30T20:00:00Z")
    send_all("ann", ["DELETE {friday_off}", "OPEN pay"])
    expect notes_and_counts() == [
      repeat_note("2030-05-31T18:00Z", "2030-05-30T18:00Z"),
      "runs=2 overlaps=0 dropped=0 removed=0",
    ]

    before = send("reader", "TIMETABLE pay")
    expect status("ann", "ACCEPT") == "ERR repeats"
    expect send("reader", "TIMETABLE pay") == before

    send_all("ann", ["ACCEPT ANYWAY", "OPEN pay"])
    expect published_starts("pay") == ["2030-05-31T18:00Z", "2030-06-28T18:00Z"]
    expect previewed("ann", "NOTE") == []
  })
}

test "canceling the day of a repeated run cures it" {
  with_winter_holidays(() => {
    send_all("ann", [friday_off])
    publish("ann", "pay", utc, april_to_june, month_end_in_uk)
    set_clock("2030-05-30T20:00:00Z")
    send_all("ann", ["DELETE {friday_off}", "OPEN pay", "ADD CANCELED 2030-05-31"])
    expect notes_and_counts() == ["runs=1 overlaps=0 dropped=1 removed=0"]
    expect status("ann", "ACCEPT") == "OK"
    expect published_starts("pay") == ["2030-06-28T18:00Z"]
  })
}

test "the preview says when a job that has run today would run again" {
  with_server(() => {
    publish("ann", "job", london, all_of_2027, ["ADD RULE daily AT 09:00,21:00"])
    set_clock("2027-01-05T09:30:00Z")
    send_all("ann", ["OPEN job"])
    expect previewed("ann", "NOTE") == []

    send_all("ann", ["DROP RULE daily AT 09:00,21:00", "ADD RULE daily AT 10:00,21:00"])
    expect previewed("ann", "NOTE") == [second_run_note("2027-01-05T10:00Z", "2027-01-05T09:00Z")]
  })
}

test "the preview still says so if the job has been accepted again since it ran" {
  with_server(() => {
    publish("ann", "job", london, all_of_2027, ["ADD RULE daily AT 09:00"])
    set_clock("2027-01-05T09:45:00Z")
    send_all("ann", ["OPEN job", "ADD EXCLUDED 2027-05-03", "PREVIEW", "ACCEPT"])
    send_all("bob", ["OPEN job", "DROP RULE daily AT 09:00", "ADD RULE daily AT 10:00"])
    expect previewed("bob", "NOTE") == [second_run_note("2027-01-05T10:00Z", "2027-01-05T09:00Z")]
  })
}

test "a second run today needs ANYWAY, and has just its own note" {
  with_winter_holidays(() => {
    move_daily_job("10:00", "15:00")
    expect previewed("ann", "NOTE") == [second_run_note("2030-05-15T15:00Z", "2030-05-15T09:00Z")]

    expect status("ann", "ACCEPT") == "ERR repeats"
    expect status("ann", "ACCEPT ANYWAY") == "OK"
  })
}

test "a run that's still to come can be moved to later in its day" {
  with_winter_holidays(() => {
    move_daily_job("08:00", "15:00")
    expect notes_and_counts() == ["runs=17 overlaps=0 dropped=0 removed=17"]
    expect status("ann", "ACCEPT") == "OK"
  })
}

test "a new span, or canceling the day of the last run, repeats nothing" {
  with_winter_holidays(() => {
    publish("ann", "pay", utc, april_to_june, month_end_in_uk)
    set_clock("2030-07-01T09:00:00Z")
    send_all("ann", ["OPEN pay", "SET SPAN 2030-07-01 2030-07-31"])
    if each(false, true) { send_all("ann", ["ADD CANCELED 2030-06-28"]) }
    expect notes_and_counts() == ["runs=1 overlaps=0 dropped=0 removed=0"]
    expect status("ann", "ACCEPT") == "OK"
    expect published_starts("pay") == ["2030-07-31T18:00Z"]
  })
}

test "a month-end run that a new holiday moves to a time that has passed needs ANYWAY to be lost" {
  with_winter_holidays(() => {
    publish("ann", "pay", utc, april_to_june, month_end_in_uk)
    set_clock("2030-05-30T20:00:00Z")
    send_all("ann", [friday_off, "OPEN pay"])
    before = send("reader", "TIMETABLE pay")
    for now in ["2030-05-30T20:00:00Z", "2030-05-31T09:00:00Z"] {
      set_clock(now)
      expect notes_and_counts()
        == [passed_note("2030-05-30T18:00Z"), "runs=1 overlaps=0 dropped=1 removed=1"]
      expect status("ann", "ACCEPT") == "ERR misses"
      expect dropped_lines() == ["DROPPED 2030-05-30 thu time-passed"]
      expect send("reader", "TIMETABLE pay") == before
    }

    expect status("ann", "ACCEPT ANYWAY") == "OK"
    expect published_starts("pay") == ["2030-06-28T18:00Z"]
  })
}

test "a month-end run that's moved to a time that's still to come is just published" {
  with_winter_holidays(() => {
    publish("ann", "pay", utc, april_to_june, month_end_in_uk)
    set_clock("2030-05-30T17:00:00Z")
    send_all("ann", [friday_off, "OPEN pay"])
    expect notes_and_counts() == ["runs=2 overlaps=0 dropped=0 removed=1"]
    expect status("ann", "ACCEPT") == "OK"
    expect published_starts("pay") == ["2030-05-30T18:00Z", "2030-06-28T18:00Z"]
  })
}

test "a new job's run that's moved to a time that has passed is listed, and needs no ANYWAY" {
  with_winter_holidays(() => {
    set_clock("2030-05-30T20:00:00Z")
    draft("ann", "job", utc, all_of_may, [friday_off, "ADD CALENDAR uk"])
    send_all("ann", ["ADD RULE monthly 31 day AT 18:00 OR previous"])
    expect notes_and_counts()
      == [passed_note("2030-05-30T18:00Z"), "runs=0 overlaps=0 dropped=1 removed=0"]
    expect dropped_lines() == ["DROPPED 2030-05-30 thu time-passed"]
    expect status("ann", "ACCEPT") == "OK"
  })
}

test "moving today's run to an hour that has passed needs ANYWAY" {
  with_winter_holidays(() => {
    move_daily_job("08:00", "07:00")
    expect previewed("ann", "NOTE") == [passed_note("2030-05-15T07:00Z")]
    expect dropped_lines() == ["DROPPED 2030-05-15 wed time-passed"]
    expect status("ann", "ACCEPT") == "ERR misses"
  })
}

test "the refusals come in order: stale, overlaps, repeats and then misses" {
  with_winter_holidays(() => {
    publish("ann", "pay", utc, april_to_june, month_end_in_uk)
    publish("ann", "backup", utc, april_to_june, ["ADD RULE once 2030-06-28 AT 18:00"])

    // April's run was on what's now a holiday, May's is moved into the past, and one is added.
    set_clock("2030-05-30T20:00:00Z")
    send_all("ann", ["OPEN pay", "ADD EXCLUDED 2030-04-30", "ADD AVOID backup"])
    send_all("ann", ["ADD RULE once 2030-06-03 AT 09:00", "PREVIEW", friday_off])
    expect status("ann", "ACCEPT") == "ERR stale"
    expect previewed("ann", "NOTE")
      == [repeat_note("2030-06-03T09:00Z", "2030-04-30T18:00Z"), passed_note("2030-05-30T18:00Z")]

    for (code, cure) in [
      ("overlaps", "DROP AVOID backup"),
      ("repeats", "DROP EXCLUDED 2030-04-30"),
      ("misses", "ADD CANCELED 2030-05-30"),
    ] {
      expect status("ann", "ACCEPT") == "ERR {code}"
      send_all("ann", [cure, "PREVIEW"])
    }

    expect status("ann", "ACCEPT") == "OK"
  })
}

// ## Refreshing

// Starts the server on 30 April 2030, and publishes pay, ledger and report. Each uses uk and takes
// 45 minutes, and ledger avoids pay.
fn with_three_jobs(scenario: fn()) {
  with_winter_holidays(() => {
    set_clock("2030-04-30T12:00:00Z")
    for (name, rule) in [
      ("pay", "monthly last workday AT 18:00"),
      ("ledger", "monthly -2 workday AT 18:00"),
      ("report", "weekly mon AT 09:00"),
    ] {
      draft("ann", name, utc, may_and_june, ["ADD RULE {rule}", "ADD CALENDAR uk"])
      if name == "ledger" { send_all("ann", ["ADD AVOID pay"]) }
      send_all("ann", ["SET DURATION 45m", "PREVIEW", "ACCEPT"])
    }

    scenario()
  })
}

fn take_friday_off(at: Str = "2030-05-15T12:00") {
  set_clock("{at}:00Z")
  send_all("bob", [friday_off])
}

const three_jobs_refreshed = """
  JOB ledger added=1 removed=1 new-overlaps=0 notes=0
  JOB pay added=1 removed=1 new-overlaps=0 notes=0
  JOB report added=0 removed=0 new-overlaps=0 notes=0
  OK jobs=3 changed=2
  """

const friday_changes = """
  ADDED ledger 2030-05-29T18:00Z
  REMOVED ledger 2030-05-30T18:00Z
  ADDED pay 2030-05-30T18:00Z
  REMOVED pay 2030-05-31T18:00Z
  OK list=changes page=1/1 added=2 removed=2
  """

test "REFRESH previews the outdated jobs together, and saves nothing" {
  with_three_jobs(() => {
    expect send("ann", "REFRESH") == "OK jobs=0 changed=0"
    expect status("ann", "CLOSE") == "ERR mode"

    take_friday_off()
    before = send("reader", "SCHEDULES")
    expect send("ann", "REFRESH") == three_jobs_refreshed
    expect send("ann", "LIST changes") == friday_changes
    expect send("reader", "SCHEDULES") == before
  })
}

test "REFRESH takes each named job once, and judges any other by its published runs" {
  with_three_jobs(() => {
    expect send("ann", "REFRESH report")
      == "JOB report added=0 removed=0 new-overlaps=0 notes=0\nOK jobs=1 changed=0"
    expect send("ann", "LIST changes") == "OK list=changes page=1/1 added=0 removed=0"

    take_friday_off()
    expect send("ann", "REFRESH pay pay")
      == "JOB pay added=1 removed=1 new-overlaps=1 notes=0\nOK jobs=1 changed=1"
    expect lines_of(send("ann", "VIEW pay"), "RUN")[0]
      .ends_with(" overlaps=ledger@2030-05-30T18:00Z")
    expect status("ann", "VIEW ledger") == "ERR missing"
    expect send("ann", "refresh report PAY ledger") == three_jobs_refreshed
  })
}

test "an overlap is new for both jobs if either of its runs is added" {
  with_three_jobs(() => {
    publish("ann", "audit", utc, may_and_june, [
      "ADD CALENDAR uk",
      "ADD RULE weekly thu AT 18:30 OR previous",
      "ADD AVOID pay",
    ])
    take_friday_off()
    moved = each(0, 1)
    if moved == 1 { send_all("bob", ["HOLIDAY uk 2030-05-30"]) }
    expect send("ann", "REFRESH") == """
      JOB audit added={moved} removed={moved} new-overlaps=1 notes=0
      JOB ledger added=1 removed=1 new-overlaps=0 notes=0
      JOB pay added=1 removed=1 new-overlaps=1 notes=0
      JOB report added=0 removed=0 new-overlaps=0 notes=0
      OK jobs=4 changed={2 + moved}
      """
    expect refusal_of("ACCEPT") == "ERR overlaps audit"
    expect outdated_jobs() == ["audit", "ledger", "pay", "report"]
  })
}

test "an overlap that's already published isn't new" {
  with_three_jobs(() => {
    draft("ann", "sweep", utc, may_and_june, ["ADD RULE weekly mon AT 09:30", "ADD AVOID report"])
    send_all("ann", ["PREVIEW", "ACCEPT ANYWAY"])
    take_friday_off()
    expect send("ann", "REFRESH") == three_jobs_refreshed
    expect send("ann", "VIEW report")
      .ends_with("\nOK list=runs page=1/1 runs=6 overlaps=6 dropped=0 removed=0")
    expect send("ann", "ACCEPT") == "OK jobs=3 changed=2"
  })
}

test "a rival's run that has begun counts in a refresh, even one of an earlier version" {
  with_three_jobs(() => {
    publish("ann", "backup", utc, may_and_june, [
      "ADD CALENDAR uk",
      "ADD RULE once 2030-05-29 AT 20:00",
      "SET DURATION 24h",
      "ADD AVOID pay",
    ])
    take_friday_off(at: "2030-05-29T21:00")
    if each(true, false) { send_all("ann", ["OPEN backup", "PREVIEW", "ACCEPT"]) }
    expect send("ann", "REFRESH backup ledger pay").lines()[2]
      == "JOB pay added=1 removed=1 new-overlaps=1 notes=0"
  })
}

test "a refresh brings back a canceled month-end run if its day becomes a holiday" {
  with_winter_holidays(() => {
    publish("ann", "pay", utc, may_and_june, [
      "ADD RULE monthly last workday AT 18:00",
      "ADD CALENDAR uk",
      "ADD CANCELED 2030-05-31",
    ])
    expect published_starts("pay") == ["2030-06-28T18:00Z"]

    send_all("ann", [friday_off])
    expect send("ann", "REFRESH")
      == "JOB pay added=1 removed=0 new-overlaps=0 notes=0\nOK jobs=1 changed=1"
    expect send("ann", "LIST changes").starts_with("ADDED pay 2030-05-30T18:00Z\nOK ")
    expect status("ann", "ACCEPT") == "OK"
  })
}

test "a refresh says which jobs would lose a run" {
  with_three_jobs(() => {
    take_friday_off(at: "2030-05-30T20:00")
    expect send("ann", "REFRESH") == """
      JOB ledger added=0 removed=0 new-overlaps=0 notes=0
      JOB pay added=0 removed=1 new-overlaps=0 notes=1 misses
      JOB report added=0 removed=0 new-overlaps=0 notes=0
      OK jobs=3 changed=1
      """
    expect send("ann", "VIEW pay").starts_with("{passed_note("2030-05-30T18:00Z")}\n")
    expect refusal_of("ACCEPT") == "ERR misses pay"
    expect send("ann", "ACCEPT ANYWAY") == "OK jobs=3 changed=1"
  })
}

test "VIEW shows a job as the REFRESH worked it out, whatever has happened since" {
  with_three_jobs(() => {
    take_friday_off()
    expect status("ann", "VIEW pay") == "ERR mode"
    send_all("ann", ["REFRESH"])
    for request in ["NEXT", "BACK", "PAGE 1", "LIST runs"] {
      expect status("ann", request) == "ERR mode"
    }

    set_clock("2030-06-01T00:00:00Z")
    send_all("bob", ["HOLIDAY uk 2030-06-28"])
    expect send("ann", "VIEW pay") == """
      RUN 2030-05-30T18:00Z 2030-05-30T18:45Z thu 2030-05-30T18:00+00:00
      RUN 2030-06-28T18:00Z 2030-06-28T18:45Z fri 2030-06-28T18:00+00:00
      OK list=runs page=1/1 runs=2 overlaps=0 dropped=0 removed=1
      """
    expect lines_of(send("ann", "LIST removed"), "REMOVED") == ["REMOVED 2030-05-31T18:00Z"]
  })
}

test "a viewed job keeps its page through a refusal, until another REFRESH replaces it" {
  with_three_jobs(() => {
    publish("ann", "daily", utc, may_and_june, ["ADD CALENDAR uk", "ADD RULE daily AT 06:00"])
    take_friday_off()
    send_all("ann", ["REFRESH"])
    first = send("ann", "VIEW daily")
    expect send("ann", "NEXT").contains("list=runs page=2/3 runs=45 ")
    for request in ["VIEW nosuch", "REFRESH pay nosuch", "PAGE 4"] {
      expect status("ann", request) == "ERR missing"
    }

    expect send("ann", "BACK") == first
    send_all("ann", ["REFRESH"])
    expect status("ann", "NEXT") == "ERR mode"
  })
}

test "pages turn in the list that was shown last, and other lists are of the job viewed last" {
  with_three_jobs(() => {
    publish("ann", "daily", utc, may_and_june, ["ADD CALENDAR uk", "ADD RULE daily AT 06:00"])
    set_clock("2030-05-15T12:00:00Z")
    send_all("bob", ["ZONE utc +01:00"])
    expect status("ann", "LIST changes") == "ERR mode"
    send_all("ann", ["REFRESH"])
    first = send("ann", "LIST changes")
    expect first.ends_with("\nOK list=changes page=1/6 added=56 removed=56")
    expect status("ann", "LIST runs") == "ERR mode"
    for request in ["BACK", "PAGE 0", "PAGE 7", "VIEW nosuch"] {
      expect status("ann", request) == "ERR missing"
    }

    for (request, shown) in [
      ("NEXT", "changes page=2/6"),
      ("PAGE 6", "changes page=6/6"),
      ("BACK", "changes page=5/6"),
      ("VIEW daily", "runs page=1/3"),
      ("NEXT", "runs page=2/3"),
      ("LIST changes", "changes page=1/6"),
      ("NEXT", "changes page=2/6"),
      ("LIST removed", "removed page=1/3"),
      ("NEXT", "removed page=2/3"),
    ] {
      expect send("ann", request).contains("\nOK list={shown} ")
    }
  })
}

test "a connection has a draft or a refresh, and never both" {
  with_three_jobs(() => {
    take_friday_off()
    send_all("ann", ["OPEN pay"])
    for request in ["REFRESH", "VIEW pay", "LIST changes"] {
      expect status("ann", request) == "ERR mode"
    }

    send_all("ann", ["CLOSE", "REFRESH"])
    expect status("ann", "REFRESH pay nosuch") == "ERR missing"
    for request in ["OPEN pay", "SHOW", "SET DURATION 1h", "ADD AVOID pay", "PREVIEW", "NEXT"] {
      expect (request, status("ann", request)) == (request, "ERR mode")
    }

    expect send("ann", "LIST changes") == friday_changes
    if each(true, false) {
      send_all("ann", ["CLOSE"])
    } else {
      close("ann")
      log_in("ann")
    }

    expect status("ann", "ACCEPT") == "ERR mode"
    expect outdated_jobs() == ["ledger", "pay", "report"]
    send_all("ann", ["OPEN pay"])
  })
}

test "a REFRESH that finds nothing outdated discards the one that was open" {
  with_three_jobs(() => {
    send_all("ann", ["REFRESH pay"])
    expect send("ann", "REFRESH") == "OK jobs=0 changed=0"
    expect status("ann", "CLOSE") == "ERR mode"
  })
}

// ## Accepting a refresh

// Returns the start of a refusal, as in "ERR stale pay", and checks that it changed nothing.
fn refusal_of(request: Str) -> Text {
  before = [send("reader", "SCHEDULES"), send("ann", "LIST changes")]
  reply = send("ann", request)
  expect [send("reader", "SCHEDULES"), send("ann", "LIST changes")] == before
  reply.words().list()[..3].join(" ")
}

fn schedule_line(name: Str) -> Text { lines_of(send("reader", "SCHEDULES"), "SCHEDULE {name}")[0] }

test "a refresh gives changed jobs new versions, and the others just stop being outdated" {
  with_three_jobs(() => {
    report = [schedule_line("report"), send("reader", "TIMETABLE report")]
    expect send("pay-follower", "WATCH pay 4") == ""
    expect send("report-follower", "WATCH report 6") == ""
    take_friday_off()
    expect send("bob", "REFRESH") == three_jobs_refreshed
    expect send("bob", "ACCEPT") == "OK jobs=3 changed=2"
    expect status("bob", "LIST changes") == "ERR mode"
    expect receive("pay-follower") == "OK version=9\n" and receive("report-follower") == ""

    if each(true, false) { restart() }
    expect schedule_line("pay")
      == "SCHEDULE pay version=9 runs=2 through=2030-06-30 accepted=2030-05-15T12:00Z by=bob"
    expect published_starts("pay") == ["2030-05-30T18:00Z", "2030-06-28T18:00Z"]
    expect published_starts("ledger") == ["2030-05-29T18:00Z", "2030-06-27T18:00Z"]
    expect [schedule_line("report"), send("reader", "TIMETABLE report")] == report
    expect published_starts("report")[0] == "2030-05-06T09:00Z"
    expect outdated_jobs() == [] and send("ann", "REFRESH") == "OK jobs=0 changed=0"

    send_all("bob", [each("HOLIDAY uk 2030-06-03", "ZONE utc +01:00")])
    expect outdated_jobs() == ["ledger", "pay", "report"]
  })
}

test "a refresh of one job needs ANYWAY to overlap another, and leaves the others outdated" {
  with_three_jobs(() => {
    take_friday_off()
    send_all("ann", ["REFRESH pay pay"])
    expect refusal_of("ACCEPT") == "ERR overlaps pay"
    expect send("ann", "ACCEPT ANYWAY") == "OK jobs=1 changed=1"
    expect outdated_jobs() == ["ledger", "report"]
    expect published_starts("pay")[0] == published_starts("ledger")[0]
  })
}

test "a refresh is refused once a colleague has changed what it used, or one of its jobs" {
  with_three_jobs(() => {
    take_friday_off()
    send_all("ann", ["REFRESH"])
    send_all("bob", ["HOLIDAY uk 2030-06-03"])
    expect refusal_of("ACCEPT ANYWAY") == "ERR stale ledger"
    send_all("bob", ["OPEN report", "PREVIEW", "ACCEPT"])
    expect refusal_of("ACCEPT ANYWAY") == "ERR conflict report"
    expect published_starts("pay")[0] == "2030-05-31T18:00Z"
  })
}

test "a refresh is refused once even an unchanged job has a new rival, or is deleted" {
  with_three_jobs(() => {
    publish("ann", "spare", utc, may_and_june, [
      "ADD CALENDAR uk",
      "ADD RULE once 2030-01-01 AT 09:00",
    ])
    take_friday_off()
    send_all("bob", ["REFRESH", "ACCEPT"])
    send_all("ann", ["REFRESH report spare"])
    publish("bob", "backup", london, all_of_2027, ["ADD AVOID report"])
    expect refusal_of("ACCEPT ANYWAY") == "ERR stale report"
    send_all("bob", ["DELETE SCHEDULE spare"])
    expect refusal_of("ACCEPT ANYWAY") == "ERR conflict spare"
  })
}

test "a colleague's draft only conflicts with a refresh that changed its job" {
  with_three_jobs(() => {
    take_friday_off()
    (name, expected) = each(("report", "OK"), ("pay", "ERR conflict"))
    send_all("ann", ["REFRESH"])
    send_all("bob", ["OPEN {name}", "PREVIEW"])
    expect send("ann", "ACCEPT") == "OK jobs=3 changed=2"
    expect status("bob", "ACCEPT") == expected
  })
}

test "an unchanged job's run may begin before a refresh is accepted" {
  with_three_jobs(() => {
    take_friday_off(at: "2030-05-20T08:59")
    send_all("ann", ["REFRESH"])
    set_clock("2030-05-20T09:01:00Z")
    expect send("ann", "ACCEPT") == "OK jobs=3 changed=2"
  })
}

test "a refresh is stale once a changed job's run has begun, whether it's added, kept or removed" {
  with_three_jobs(() => {
    (holiday, day, hour, job) = each(
      ("05-31", "05-29", 18, "ledger"),
      ("06-03", "05-20", 9, "report"),
      ("05-20", "05-20", 9, "report"),
    )
    set_clock("2030-{day}T{(hour - 1).zero_pad(2)}:59:00Z")
    send_all("ann", ["HOLIDAY uk 2030-{holiday}", "REFRESH"])
    set_clock("2030-{day}T{hour.zero_pad(2)}:00:00Z")
    expect refusal_of("ACCEPT") == "ERR stale {job}"
  })
}

test "a refresh's refusals come in order of kind, and only then of name" {
  with_three_jobs(() => {
    publish("ann", "rent", utc, may_and_june, [
      "ADD RULE monthly last workday AT 12:00",
      "HOLIDAY bank 2030-05-31",
      "ADD CALENDAR bank",
    ])
    publish("ann", "scan", utc, may_and_june, [
      "ADD CALENDAR uk",
      "ADD RULE once 2030-05-31 AT 09:00 OR next",
      "ADD AVOID report",
    ])
    take_friday_off(at: "2030-05-30T20:00")
    send_all("bob", ["DELETE HOLIDAY bank 2030-05-31"])
    expect send("ann", "REFRESH rent")
      .starts_with("JOB rent added=1 removed=0 new-overlaps=0 notes=2 repeats\n")

    for (names, expected) in [
      ("pay rent scan", "ERR overlaps scan"),
      ("pay rent", "ERR repeats rent"),
      ("pay", "ERR misses pay"),
    ] {
      send_all("ann", ["REFRESH {names}"])
      expect refusal_of("ACCEPT") == expected
    }

    send_all("ann", ["REFRESH"])
    send_all("bob", ["HOLIDAY bank 2030-12-25"])
    expect refusal_of("ACCEPT") == "ERR stale rent"
  })
}

fn three_timetables(reader: Str) -> List<Text> {
  ["ledger", "pay", "report"].map(name => send(reader, "TIMETABLE {name}"))
}

fn check_refresh_is_whole(accept: fn() -> Text) {
  with_three_jobs(() => {
    take_friday_off()
    before = three_timetables("reader")
    send_all("ann", ["REFRESH"])
    after = ["ledger", "pay"].map(name => {
      lines_of(send("ann", "VIEW {name}"), "RUN").map(line => Text(line[..39]))
    })

    reply = accept()
    wait(10s)  // A save can outlast its connection, and mustn't end between the three reads.
    close("reader")
    found = three_timetables("reader")
    is_published = found != before
    if reply == "OK" { expect is_published }
    if reply == "ERR down" { expect not is_published }
    if is_published {
      expect found[..2].map(text => lines_of(text, "RUN")) == after and found[2] == before[2]
    }

    expect outdated_jobs().size == if is_published { 0 } else { 3 }
  })
}

test "whatever fails, a refresh is published whole or not at all, and a confirmed one is kept" {
  check_refresh_is_whole(() => simulate(() => status("ann", "ACCEPT")))
}

test "a refresh is published whole if its connection is reset during a slow save" {
  check_refresh_is_whole(
    () => simulate(
      replay: "random_fault(step, 1), random_fault(step, 2), random_fault(step, 9), order(3586053824), dice(628078)",
      () => status("ann", "ACCEPT"),
    )
  )
}

test "a refresh that can't be saved changes nothing, and stays open" {
  with_three_jobs(() => {
    take_friday_off()
    send_all("ann", ["REFRESH"])
    set_disk_fault(:full)
    expect refusal_of("ACCEPT") == "ERR down nothing"
  })
}

test "when two operators accept a refresh at once, one wins, and a reader sees all of it or none" {
  with_three_jobs(() => {
    take_friday_off()
    for operator in ["ann", "bob"] { send_all(operator, ["REFRESH"]) }
    before = send("reader", "SCHEDULES")
    (ann, bob, seen) = simulate(
      only: [],
      () => tasks.all(
        () => status("ann", "ACCEPT"),
        () => status("bob", "ACCEPT"),
        () => send("reader", "SCHEDULES"),
      ),
    )

    expect [ann, bob].sorted() == ["ERR conflict", "OK"] and outdated_jobs() == []
    expect seen == before or seen == send("reader", "SCHEDULES")
  })
}

test "a holiday that's saved during a REFRESH is in every job's preview, or in none" {
  with_three_jobs(() => {
    take_friday_off()
    delay = each(0ms, 1ms, 50ms)  // Saving takes a while, so the holiday needs a start to be first.
    (reply, saved) = simulate(
      only: [],
      () => tasks.all(
        () => {
          _ = tasks.sleep(delay)
          send("ann", "REFRESH")
        },
        () => status("bob", "HOLIDAY uk 2030-06-28"),
      ),
    )

    expect saved == "OK"
    if reply == three_jobs_refreshed {
      expect refusal_of("ACCEPT") == "ERR stale ledger"
    } else {
      expect reply == three_jobs_refreshed.replace("added=1 removed=1", "added=2 removed=2")
      expect status("ann", "ACCEPT") == "OK"
    }
  })
}

test "when a refresh and a rival's draft take the same time at once, only one is accepted" {
  with_three_jobs(() => {
    take_friday_off()
    draft("ann", "backup", utc, may_and_june, ["ADD CALENDAR uk", "ADD AVOID ledger"])
    send_all("ann", ["ADD RULE once 2030-05-29 AT 18:00", "PREVIEW"])
    send_all("bob", ["REFRESH"])
    operators: List<Text> = ["ann", "bob"]
    replies = simulate(only: [], () => tasks.map(operators, operator => status(operator, "ACCEPT")))
    expect replies.sorted() == ["ERR stale", "OK"]
  })
}

// ## Delays

// Starts the server on 1 March 2030, and publishes backup, and pay, which overlaps it.
fn with_pay_and_backup(scenario: fn()) {
  with_winter_holidays(() => {
    publish("ann", "backup", utc, may_and_june, [
      "ADD RULE weekly fri AT 17:45",
      "SET DURATION 45m",
    ])
    draft("ann", "pay", utc, may_and_june, [
      "ADD RULE monthly last workday AT 18:00",
      "SET DURATION 45m",
    ])
    send_all("ann", ["ADD CALENDAR uk", "ADD AVOID backup", "PREVIEW", "ACCEPT ANYWAY"])
    scenario()
  })
}

fn shown_delay() -> List<Text> { lines_of(send("ann", "SHOW"), "SET DELAY") }

test "a delay takes a job clear of its rival, and one that's a minute shorter doesn't" {
  with_pay_and_backup(() => {
    send_all("ann", ["OPEN pay", "SET DELAY 29m"])
    expect previewed("ann", "RUN")[0].ends_with(" delayed=29m overlaps=backup@2030-05-31T17:45Z")
    expect status("ann", "ACCEPT") == "ERR overlaps"

    send_all("ann", ["SET DELAY 30m"])
    expect send("ann", "PREVIEW") == """
      RUN 2030-05-31T18:30Z 2030-05-31T19:15Z fri 2030-05-31T18:30+00:00 delayed=30m
      RUN 2030-06-28T18:30Z 2030-06-28T19:15Z fri 2030-06-28T18:30+00:00 delayed=30m
      OK list=runs page=1/1 runs=2 overlaps=0 dropped=0 removed=2
      """

    send_all("ann", ["ACCEPT"])
    expect published_times("pay")[0] == "RUN 2030-05-31T18:30Z 2030-05-31T19:15Z"
  })
}

test "a job keeps its delay through a restart and a refresh" {
  with_pay_and_backup(() => {
    send_all("ann", ["OPEN pay", "SET DELAY 30m", "PREVIEW", "ACCEPT"])
    accepted = published_times("pay")
    restart()
    expect published_times("pay") == accepted

    send_all("bob", [friday_off])
    expect lines_of(send("ann", "REFRESH"), "JOB")
      == ["JOB pay added=1 removed=1 new-overlaps=0 notes=0"]
    expect send("ann", "LIST changes")
      .starts_with("ADDED pay 2030-05-30T18:30Z\nREMOVED pay 2030-05-31T18:30Z\nOK ")

    send_all("ann", ["ACCEPT"])
    if each(true, false) { restart() }
    send_all("ann", ["OPEN pay"])
    expect send("ann", "SHOW").contains("\nSET DELAY 30m\nADD RULE monthly last workday AT 18:00\n")
  })
}

test "a delay replaces the one before it and ends the preview, and 0m is none" {
  with_pay_and_backup(() => {
    send_all("ann", ["OPEN pay", "SET DELAY 30m", "SET DELAY 1h30m"])
    expect shown_delay() == ["SET DELAY 90m"]
    expect previewed_times("ann")
      == ["RUN 2030-05-31T19:30Z 2030-05-31T20:15Z", "RUN 2030-06-28T19:30Z 2030-06-28T20:15Z"]

    send_all("ann", ["SET DELAY 0m"])
    expect status("ann", "ACCEPT") == "ERR mode" and shown_delay() == []
    expect send("ann", "PREVIEW") == """
      RUN 2030-05-31T18:00Z 2030-05-31T18:45Z fri 2030-05-31T18:00+00:00 overlaps=backup@2030-05-31T17:45Z
      RUN 2030-06-28T18:00Z 2030-06-28T18:45Z fri 2030-06-28T18:00+00:00 overlaps=backup@2030-06-28T17:45Z
      OK list=runs page=1/1 runs=2 overlaps=2 dropped=0 removed=0
      """
  })
}

test "a delay applies to rules that are added after it, and to runs that are moved" {
  with_pay_and_backup(() => {
    draft("ann", "job", utc, all_of_may, [
      "SET DURATION 45m",
      "SET DELAY 6h",
      "ADD EXCLUDED 2030-05-27",
      "ADD RULE monthly 27 day AT 09:00 OR next",
      "ADD RULE once 2030-05-04 AT 07:15",
    ])
    expect previewed("ann", "RUN") == [
      "RUN 2030-05-04T13:15Z 2030-05-04T14:00Z sat 2030-05-04T13:15+00:00 delayed=360m",
      "RUN 2030-05-28T15:00Z 2030-05-28T15:45Z tue 2030-05-28T15:00+00:00 moved-from=2030-05-27 delayed=360m",
    ]
  })
}

test "it's the delayed time that the clocks skip or repeat" {
  with_pay_and_backup(() => {
    draft("ann", "job", london_2030, "2030-03-02 2030-10-31", ["SET DURATION 45m"])
    send_all("ann", ["ADD RULE monthly last sun IN mar,oct AT 00:30,01:30", "SET DELAY 1h"])
    expect previewed("ann", "RUN") == [
      "RUN 2030-03-31T01:00Z 2030-03-31T01:45Z sun 2030-03-31T02:00+01:00 delayed=60m skipped-time=01:30",
      "RUN 2030-03-31T01:30Z 2030-03-31T02:15Z sun 2030-03-31T02:30+01:00 delayed=60m previous-still-running",
      "RUN 2030-10-27T00:30Z 2030-10-27T01:15Z sun 2030-10-27T01:30+01:00 delayed=60m repeated-time",
      "RUN 2030-10-27T02:30Z 2030-10-27T03:15Z sun 2030-10-27T02:30+00:00 delayed=60m",
    ]
  })
}

test "delaying a run that has begun needs ANYWAY" {
  with_pay_and_backup(() => {
    set_clock("2030-05-31T18:10:00Z")
    send_all("ann", ["OPEN pay", "SET DELAY 1h", "PREVIEW"])
    expect status("ann", "ACCEPT") == "ERR overlaps"  // It's still running, and so is backup.
    send_all("ann", ["DROP AVOID backup"])
    expect previewed("ann", "NOTE") == [second_run_note("2030-05-31T19:00Z", "2030-05-31T18:00Z")]

    expect status("ann", "ACCEPT") == "ERR repeats"
  })
}

test "a delay that's refused changes nothing, and leaves the preview open" {
  with_pay_and_backup(() => {
    send_all("ann", ["OPEN pay", "SET DELAY 30m", "PREVIEW"])
    for length in ["361m", "-5m", "30", "", "0", "90s", "1ms", "1h 30m"] {
      expect (length, status("ann", "SET DELAY {length}")) == (length, "ERR bad")
    }

    send_all("ann", ["ACCEPT"])
    expect published_starts("pay") == ["2030-05-31T18:30Z", "2030-06-28T18:30Z"]
  })
}

test "a delay needs an operator and a draft" {
  with_pay_and_backup(() => {
    expect status("stranger", "SET DELAY 30m") == "ERR denied"
    expect status("ann", "SET DELAY 30m") == "ERR mode"
    send_all("ann", ["REFRESH pay"])
    expect status("ann", "SET DELAY 30m") == "ERR mode"
  })
}

test "no edit delays a run for the last working day of the month past midnight" {
  with_pay_and_backup(() => {
    send_all("ann", ["OPEN pay", "SET DELAY 359m", "ADD RULE once 2030-05-31 AT 20:01", "PREVIEW"])
    for request in [
      "SET DELAY 6h",
      "ADD RULE monthly last workday AT 09:00,18:01 OR next",
      "ADD RULE monthly last day AT 18:01 OR previous",
    ] {
      expect (request, status("ann", request)) == (request, "ERR bad")
    }

    send_all("ann", ["ACCEPT"])
    expect published_starts("pay")
      == ["2030-05-31T23:59Z", "2030-06-01T02:00Z", "2030-06-28T23:59Z"]
  })
}

// ## Delays past midnight

test "a daily job that's delayed past midnight runs once when its hour is skipped or repeated" {
  with_pay_and_backup(() => {
    draft("ann", "job", london_2030, "2030-03-30 2030-03-31", ["SET DURATION 45m"])
    send_all("ann", ["ADD RULE daily AT 23:30", "SET DELAY 2h"])
    expect previewed("ann", "RUN") == [
      "RUN 2030-03-31T01:00Z 2030-03-31T01:45Z sun 2030-03-31T02:00+01:00 delayed=120m skipped-time=01:30",
      "RUN 2030-04-01T00:30Z 2030-04-01T01:15Z mon 2030-04-01T01:30+01:00 delayed=120m",
    ]

    send_all("ann", ["SET SPAN 2030-10-26 2030-10-27"])
    expect previewed("ann", "RUN") == [
      "RUN 2030-10-27T00:30Z 2030-10-27T01:15Z sun 2030-10-27T01:30+01:00 delayed=120m repeated-time",
      "RUN 2030-10-28T01:30Z 2030-10-28T02:15Z mon 2030-10-28T01:30+00:00 delayed=120m",
    ]
  })
}

test "a refresh moves or drops a run that's delayed onto a new holiday" {
  with_pay_and_backup(() => {
    for (name, rule) in [
      ("back", "monthly 15 day AT 23:00 OR previous"),
      ("counted", "monthly 11 workday AT 23:00"),
      ("on", "monthly 15 day AT 23:00 OR next"),
      ("stays", "monthly 15 day AT 09:00,23:00"),
    ] {
      publish("ann", name, utc, may_and_june, [
        "ADD CALENDAR uk",
        "ADD RULE {rule}",
        "SET DELAY 2h",
      ])
    }

    send_all("ann", ["HOLIDAY uk 2030-05-16", "REFRESH"])
    expect lines_of(send("ann", "VIEW back"), "RUN")[0]
      .ends_with(" moved-from=2030-05-15 delayed=120m")
    send_all("ann", ["VIEW stays"])
    expect dropped_lines() == ["DROPPED 2030-05-15 wed delayed-onto-excluded-day"]

    send_all("ann", ["ACCEPT"])
    expect published_starts("back")[0] == "2030-05-15T01:00Z"
    expect published_starts("counted")[0] == "2030-05-18T01:00Z"
    expect published_starts("on")[0] == "2030-05-18T01:00Z"
    expect published_starts("stays")
      == ["2030-05-15T11:00Z", "2030-06-15T11:00Z", "2030-06-16T01:00Z"]
  })
}

test "delaying a run past midnight needs ANYWAY once it has begun" {
  with_pay_and_backup(() => {
    publish("ann", "job", utc, may_and_june, ["ADD RULE {each("daily", "weekly wed")} AT 23:30"])
    set_clock(each("2030-05-15T23:40:00Z", "2030-05-16T00:10:00Z"))
    send_all("ann", ["OPEN job", "SET DELAY 1h"])
    expect previewed("ann", "NOTE") == [repeat_note("2030-05-16T00:30Z", "2030-05-15T23:30Z")]
    expect status("ann", "ACCEPT") == "ERR repeats"
  })
}

test "a run that's still to come can be delayed further past midnight" {
  with_pay_and_backup(() => {
    publish("ann", "job", utc, may_and_june, [
      "ADD RULE {each("daily", "weekly tue")} AT 23:30",
      "SET DELAY 1h",
    ])
    set_clock("2030-05-15T23:29:00Z")
    send_all("ann", ["OPEN job", "SET DELAY 2h"])
    expect previewed("ann", "NOTE") == [] and status("ann", "ACCEPT") == "OK"
  })
}

test "a miss goes by the delayed starts, so leaving today with no run needs ANYWAY" {
  with_pay_and_backup(() => {
    publish("ann", "job", utc, may_and_june, ["ADD RULE daily AT 23:30"])
    set_clock("2030-05-15T23:29:00Z")
    send_all("ann", ["OPEN job", "SET DELAY 2h"])
    expect previewed("ann", "NOTE") == [passed_note("2030-05-15T01:30Z")]
    expect status("ann", "ACCEPT") == "ERR misses"

    send_all("ann", ["ADD CANCELED 2030-05-14", "PREVIEW", "ACCEPT"])
    expect published_starts("job")[0] == "2030-05-16T01:30Z"
  })
}

// ## Changing a delay
// 25 December 2030 is a Wednesday.

const tuesday_repeated = repeat_note("2030-12-27T01:00Z", "2030-12-24T23:00Z")

test "a run that has begun needs ANYWAY to be delayed onto a holiday and moved past it" {
  with_winter_holidays(() => {
    days = each("mon,tue", "mon,tue,wed")
    publish("ann", "job", utc, christmas_weeks, [
      "ADD RULE weekly {days} AT 23:00 OR next",
      "ADD CALENDAR uk",
    ])
    set_clock("2030-12-24T23:10:00Z")
    send_all("ann", ["OPEN job", "SET DELAY 2h"])
    expect previewed_times("ann")
      == ["RUN 2030-12-27T01:00Z 2030-12-27T01:30Z", "RUN 2030-12-31T01:00Z 2030-12-31T01:30Z"]
    expect previewed("ann", "NOTE") == [tuesday_repeated, delay_note(1, "2030-12-24")]
    expect status("ann", "ACCEPT") == "ERR repeats"

    set_clock("2030-12-26T09:00:00Z")
    expect previewed("ann", "NOTE") == [tuesday_repeated]
    expect status("ann", "ACCEPT") == "ERR repeats"

    send_all("ann", ["ADD CANCELED 2030-12-26"])
    expect previewed("ann", "NOTE") == [] and status("ann", "ACCEPT") == "OK"
    expect published_starts("job") == ["2030-12-31T01:00Z"]
  })
}

test "a delayed run that a holiday merges with another day's can still be a repeat" {
  with_winter_holidays(() => {
    publish("ann", "job", utc, christmas_weeks, [
      "ADD RULE daily AT 23:00 OR next",
      "ADD CALENDAR uk",
    ])
    set_clock("2030-12-24T23:10:00Z")
    send_all("ann", ["OPEN job", "SET DELAY 2h"])
    expect previewed("ann", "RUN").map(line => Text(line[4..21]))
      == ["2030-12-27T01:00Z", "2030-12-28T01:00Z", "2030-12-31T01:00Z"]
    expect previewed("ann", "NOTE") == [tuesday_repeated, delay_note(1, "2030-12-24")]
    expect status("ann", "ACCEPT") == "ERR repeats"
  })
}

// Publishes a job for May with a delay of an hour. At a later time, opens it and takes that off.
fn take_delay_off(rule: Str, at: Str) {
  publish("ann", "job", utc, all_of_may, ["ADD RULE {rule}", "SET DELAY 1h"])
  set_clock("2030-{at}:00Z")
  send_all("ann", ["OPEN job", "SET DELAY 0m"])
}

test "a shorter delay needs ANYWAY to lose tonight's run, unless that's canceled" {
  with_winter_holidays(() => {
    take_delay_off("daily AT 23:30", at: each("05-15T23:45", "05-16T00:10"))
    expect notes_and_counts()
      == [passed_note("2030-05-15T23:30Z"), "runs=16 overlaps=0 dropped=1 removed=17"]
    expect dropped_lines() == ["DROPPED 2030-05-15 wed time-passed"]
    expect status("ann", "ACCEPT") == "ERR misses"

    if each(true, false) {
      send_all("ann", ["ACCEPT ANYWAY"])
    } else {
      send_all("ann", ["ADD CANCELED 2030-05-15"])
      expect previewed("ann", "NOTE") == [] and status("ann", "ACCEPT") == "OK"
    }

    expect published_starts("job").size == 16
  })
}

test "a shorter delay needs ANYWAY to lose a run, whatever other runs its day has" {
  with_winter_holidays(() => {
    (times, now, named) = each(
      ("09:00,18:00", "18:30", "18:00"),
      ("09:00,18:00", "09:00", "09:00"),
      ("09:00,09:15", "09:30", "09:15"),
      ("09:00,10:00", "09:30", "09:00"),  // The second run takes the first one's place.
    )
    take_delay_off("daily AT {times}", at: "05-15T{now}")
    expect previewed("ann", "NOTE") == [passed_note("2030-05-15T{named}Z")]
    expect status("ann", "ACCEPT") == "ERR misses"
  })
}

test "a shorter delay that loses runs of two days needs both days to be canceled" {
  with_winter_holidays(() => {
    take_delay_off("daily AT 00:10,23:50", at: "05-16T00:20")
    send_all("ann", ["ADD CANCELED 2030-05-15"])
    expect notes_and_counts()
      == [passed_note("2030-05-16T00:10Z"), "runs=31 overlaps=0 dropped=1 removed=33"]
    expect dropped_lines() == ["DROPPED 2030-05-16 thu time-passed"]
    expect status("ann", "ACCEPT") == "ERR misses"

    send_all("ann", ["ADD CANCELED 2030-05-16"])
    expect previewed("ann", "NOTE") == [] and status("ann", "ACCEPT") == "OK"
    expect published_starts("job").size == 30
  })
}

test "a shorter delay loses a run even if a holiday has moved it, or is about to" {
  with_winter_holidays(() => {
    (rule, is_known) = each(("OR next", true), ("OR next", false), ("", false))
    draft("ann", "job", utc, christmas_weeks, ["ADD RULE weekly mon,tue AT 23:00 {rule}"])
    if is_known { send_all("ann", ["ADD CALENDAR uk"]) }
    send_all("ann", ["SET DELAY 2h", "PREVIEW", "ACCEPT"])
    set_clock(if is_known { "2030-12-26T09:00:00Z" } else { "2030-12-24T23:10:00Z" })
    send_all("ann", ["OPEN job", "ADD CALENDAR uk", "SET DELAY 0m"])
    expect previewed("ann", "NOTE") == [passed_note("2030-12-24T23:00Z")]
    expect status("ann", "ACCEPT") == "ERR misses"
  })
}

test "a shorter delay loses a run even if the holiday that moved it is deleted" {
  with_winter_holidays(() => {
    publish("ann", "job", utc, christmas_weeks, [
      "ADD RULE weekly mon,tue AT 23:00 OR next",
      "ADD CALENDAR uk",
      "SET DELAY 2h",
    ])
    set_clock("2030-12-24T23:10:00Z")
    send_all("ann", ["OPEN job", "DROP CALENDAR uk", "SET DELAY 0m"])
    expect previewed("ann", "NOTE") == [passed_note("2030-12-24T23:00Z")]
    expect status("ann", "ACCEPT") == "ERR misses"
  })
}

test "a shorter delay doesn't lose a run that the longer one had dropped" {
  with_winter_holidays(() => {
    publish("ann", "job", utc, christmas_weeks, [
      "ADD RULE daily AT 23:00",
      "ADD CALENDAR uk",
      "SET DELAY 2h",
    ])
    set_clock("2030-12-24T23:10:00Z")
    send_all("ann", ["OPEN job", "SET DELAY 0m"])
    expect previewed("ann", "NOTE") == [] and status("ann", "ACCEPT") == "OK"
  })
}

test "a shorter delay goes by the local clock on the night that it's put back" {
  with_winter_holidays(() => {
    publish("ann", "job", london_2030, "2030-10-01 2030-10-31", [
      "ADD RULE daily AT 23:30",
      "SET DELAY 3h",
    ])
    set_clock("2030-10-26T22:30:00Z")
    send_all("ann", ["OPEN job", "SET DELAY 0m"])
    expect previewed("ann", "NOTE") == [passed_note("2030-10-26T22:30Z")]
    expect status("ann", "ACCEPT") == "ERR misses"
  })
}

test "a shorter delay that keeps every published time is just published" {
  with_winter_holidays(() => {
    // The longer delay had dropped the later run, which now takes the earlier one's place.
    publish("ann", "job", utc, "2030-12-23 2030-12-24", [
      "ADD RULE daily AT 18:00,20:00",
      "ADD CALENDAR uk",
      "SET DELAY 4h",
    ])
    set_clock("2030-12-24T20:30:00Z")
    send_all("ann", ["OPEN job", "SET DELAY 2h"])
    expect notes_and_counts() == ["runs=1 overlaps=0 dropped=0 removed=0"]
    expect status("ann", "ACCEPT") == "OK"
  })
}

test "retyping a rule along with a shorter delay only needs ANYWAY if the next run is lost" {
  with_winter_holidays(() => {
    (typed, retyped, now, expected) = each(
      ("23:30", "23:15", "23:45", "ERR misses"),
      ("09:00", "09:45", "10:30", "OK"),
      ("09:00,10:00", "10:00,11:00", "10:30", "OK"),
    )
    take_delay_off("daily AT {typed}", at: "05-15T{now}")
    send_all("ann", ["DROP RULE daily AT {typed}", "ADD RULE daily AT {retyped}", "PREVIEW"])
    expect status("ann", "ACCEPT") == expected
  })
}

test "a shorter delay that leaves the next run still to come is just published" {
  with_winter_holidays(() => {
    (now, runs) = each(("08:00", 34), ("08:59", 34), ("19:00", 32))
    take_delay_off("daily AT 09:00,18:00", at: "05-15T{now}")
    expect previewed("ann", "NOTE") == [] and status("ann", "ACCEPT") == "OK"
    expect published_starts("job").size == runs
  })
}

test "the preview counts the days whose runs a delay takes onto an excluded day" {
  with_winter_holidays(() => {
    draft("ann", "job", utc, all_of_december, [
      "ADD RULE workdays AT 23:30",
      "ADD CALENDAR uk",
      "SET DELAY 29m",
    ])
    expect notes_and_counts() == ["runs=21 overlaps=0 dropped=0 removed=0"]
    send_all("ann", ["SET DELAY 1h"])
    expect notes_and_counts()
      == [delay_note(2, "2030-12-24"), "runs=19 overlaps=0 dropped=2 removed=0"]

    send_all("ann", ["ACCEPT", "REFRESH job"])
    expect lines_of(send("ann", "VIEW job"), "NOTE") == [delay_note(2, "2030-12-24")]
    send_all("ann", ["ACCEPT", "OPEN job", "ADD CANCELED 2030-12-24"])
    expect previewed("ann", "NOTE") == [delay_note(1, "2030-12-31")]
  })
}

test "the preview says when a delay moves a run to an earlier time" {
  with_winter_holidays(() => {
    draft("ann", "job", utc, all_of_december, [
      "ADD RULE monthly 25 day AT 18:00 OR previous",
      "ADD CALENDAR uk",
      "SET DELAY 6h",
    ])
    expect previewed_times("ann") == ["RUN 2030-12-24T00:00Z 2030-12-24T00:30Z"]
    expect previewed("ann", "NOTE") == [delay_note(1, "2030-12-24")]
    expect status("ann", "ACCEPT") == "OK"
  })
}

test "a run for 31 December can be delayed into January, until New Year's Day is excluded" {
  with_winter_holidays(() => {
    draft("ann", "job", utc, all_of_december, [
      "ADD RULE monthly 31 day IN dec AT 18:00 OR previous",
      "SET DELAY 6h",
    ])
    expect previewed_times("ann") == ["RUN 2031-01-01T00:00Z 2031-01-01T00:30Z"]
    expect previewed("ann", "NOTE") == []

    send_all("ann", ["ADD CALENDAR uk"])
    expect previewed("ann", "NOTE") == [delay_note(1, "2030-12-31")]
    expect previewed("ann", "RUN") == [
      "RUN 2030-12-31T00:00Z 2030-12-31T00:30Z tue 2030-12-31T00:00+00:00 moved-from=2030-12-31 delayed=360m",
    ]
  })
}
