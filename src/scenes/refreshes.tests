// Previewing several published jobs together, and accepting them. 31 May 2030 is a Friday.
import tasks
import server/scenarios { close, set_disk_fault, wait }
import ./console {
  all_of_2027, draft, friday_off, lines_of, log_in, london, may_and_june, outdated_jobs,
  passed_note, publish, published_starts, receive, restart, send, send_all, set_clock, status, utc,
  with_winter_holidays,
}

with scenarios

// Starts the server on 30 April 2030, and publishes pay, ledger and report. Each uses uk and takes
// 45 minutes, and ledger avoids pay.
fn with_three_jobs(scenario: fn()) {
  with_winter_holidays(() => {
    set_clock("2030-04-30T12:00:00Z")
    for (name, rule) in [
      ("pay", "monthly last workday AT 18:00"),
      ("ledger", "monthly -2 workday AT 18:00"),
      ("report", "weekly mon AT 09:00"),
    ] {
      draft("ann", name, utc, may_and_june, ["ADD RULE {rule}", "ADD CALENDAR uk"])
      if name == "ledger" { send_all("ann", ["ADD AVOID pay"]) }
      send_all("ann", ["SET DURATION 45m", "PREVIEW", "ACCEPT"])
    }

    scenario()
  })
}

fn take_friday_off(at: Str = "2030-05-15T12:00") {
  set_clock("{at}:00Z")
  send_all("bob", [friday_off])
}

// Returns the start of a refusal, as in "ERR stale pay", and checks that it changed nothing.
fn refusal_of(request: Str) -> Text {
  before = [send("reader", "SCHEDULES"), send("ann", "LIST changes")]
  reply = send("ann", request)
  expect [send("reader", "SCHEDULES"), send("ann", "LIST changes")] == before
  reply.words().list()[..3].join(" ")
}

const three_jobs_refreshed = """
  JOB ledger added=1 removed=1 new-overlaps=0 notes=0
  JOB pay added=1 removed=1 new-overlaps=0 notes=0
  JOB report added=0 removed=0 new-overlaps=0 notes=0
  OK jobs=3 changed=2
  """

const friday_changes = """
  ADDED ledger 2030-05-29T18:00Z
  REMOVED ledger 2030-05-30T18:00Z
  ADDED pay 2030-05-30T18:00Z
  REMOVED pay 2030-05-31T18:00Z
  OK list=changes page=1/1 added=2 removed=2
  """

// ## Previewing

test "REFRESH previews the outdated jobs together, and saves nothing" {
  with_three_jobs(() => {
    expect send("ann", "REFRESH") == "OK jobs=0 changed=0"
    expect status("ann", "CLOSE") == "ERR mode"

    take_friday_off()
    before = send("reader", "SCHEDULES")
    expect send("ann", "REFRESH") == three_jobs_refreshed
    expect send("ann", "LIST changes") == friday_changes
    expect send("reader", "SCHEDULES") == before
  })
}

test "REFRESH takes each named job once, and judges any other by its published runs" {
  with_three_jobs(() => {
    expect send("ann", "REFRESH report")
      == "JOB report added=0 removed=0 new-overlaps=0 notes=0\nOK jobs=1 changed=0"
    expect send("ann", "LIST changes") == "OK list=changes page=1/1 added=0 removed=0"

    take_friday_off()
    expect send("ann", "REFRESH pay pay")
      == "JOB pay added=1 removed=1 new-overlaps=1 notes=0\nOK jobs=1 changed=1"
    expect lines_of(send("ann", "VIEW pay"), "RUN")[0]
      .ends_with(" overlaps=ledger@2030-05-30T18:00Z")
    expect status("ann", "VIEW ledger") == "ERR missing"
    expect send("ann", "refresh report PAY ledger") == three_jobs_refreshed
  })
}

test "an overlap is new for both jobs if either of its runs is added" {
  with_three_jobs(() => {
    publish("ann", "audit", utc, may_and_june, [
      "ADD CALENDAR uk",
      "ADD RULE weekly thu AT 18:30 OR previous",
      "ADD AVOID pay",
    ])
    take_friday_off()
    moved = each(0, 1)
    if moved == 1 { send_all("bob", ["HOLIDAY uk 2030-05-30"]) }
    expect send("ann", "REFRESH") == """
      JOB audit added={moved} removed={moved} new-overlaps=1 notes=0
      JOB ledger added=1 removed=1 new-overlaps=0 notes=0
      JOB pay added=1 removed=1 new-overlaps=1 notes=0
      JOB report added=0 removed=0 new-overlaps=0 notes=0
      OK jobs=4 changed={2 + moved}
      """
    expect refusal_of("ACCEPT") == "ERR overlaps audit"
    expect outdated_jobs() == ["audit", "ledger", "pay", "report"]
  })
}

test "an overlap that's already published isn't new" {
  with_three_jobs(() => {
    draft("ann", "sweep", utc, may_and_june, ["ADD RULE weekly mon AT 09:30", "ADD AVOID report"])
    send_all("ann", ["PREVIEW", "ACCEPT ANYWAY"])
    take_friday_off()
    expect send("ann", "REFRESH") == three_jobs_refreshed
    expect send("ann", "VIEW report")
      .ends_with("\nOK list=runs page=1/1 runs=6 overlaps=6 dropped=0 removed=0")
    expect send("ann", "ACCEPT") == "OK jobs=3 changed=2"
  })
}

test "a rival's run that has begun counts in a refresh, even one of an earlier version" {
  with_three_jobs(() => {
    publish("ann", "backup", utc, may_and_june, [
      "ADD CALENDAR uk",
      "ADD RULE once 2030-05-29 AT 20:00",
      "SET DURATION 24h",
      "ADD AVOID pay",
    ])
    take_friday_off(at: "2030-05-29T21:00")
    if each(true, false) { send_all("ann", ["OPEN backup", "PREVIEW", "ACCEPT"]) }
    expect send("ann", "REFRESH backup ledger pay").lines()[2]
      == "JOB pay added=1 removed=1 new-overlaps=1 notes=0"
  })
}

test "a refresh brings back a canceled month-end run if its day becomes a holiday" {
  with_winter_holidays(() => {
    publish("ann", "pay", utc, may_and_june, [
      "ADD RULE monthly last workday AT 18:00",
      "ADD CALENDAR uk",
      "ADD CANCELED 2030-05-31",
    ])
    expect published_starts("pay") == ["2030-06-28T18:00Z"]

    send_all("ann", [friday_off])
    expect send("ann", "REFRESH")
      == "JOB pay added=1 removed=0 new-overlaps=0 notes=0\nOK jobs=1 changed=1"
    expect send("ann", "LIST changes").starts_with("ADDED pay 2030-05-30T18:00Z\nOK ")
    expect status("ann", "ACCEPT") == "OK"
  })
}

test "a refresh says which jobs would lose a run" {
  with_three_jobs(() => {
    take_friday_off(at: "2030-05-30T20:00")
    expect send("ann", "REFRESH") == """
      JOB ledger added=0 removed=0 new-overlaps=0 notes=0
      JOB pay added=0 removed=1 new-overlaps=0 notes=1 misses
      JOB report added=0 removed=0 new-overlaps=0 notes=0
      OK jobs=3 changed=1
      """
    expect send("ann", "VIEW pay").starts_with("{passed_note("2030-05-30T18:00Z")}\n")
    expect refusal_of("ACCEPT") == "ERR misses pay"
    expect send("ann", "ACCEPT ANYWAY") == "OK jobs=3 changed=1"
  })
}

test "VIEW shows a job as the REFRESH worked it out, whatever has happened since" {
  with_three_jobs(() => {
    take_friday_off()
    expect status("ann", "VIEW pay") == "ERR mode"
    send_all("ann", ["REFRESH"])
    for request in ["NEXT", "BACK", "PAGE 1", "LIST runs"] {
      expect status("ann", request) == "ERR mode"
    }

    set_clock("2030-06-01T00:00:00Z")
    send_all("bob", ["HOLIDAY uk 2030-06-28"])
    expect send("ann", "VIEW pay") == """
      RUN 2030-05-30T18:00Z 2030-05-30T18:45Z thu 2030-05-30T18:00+00:00
      RUN 2030-06-28T18:00Z 2030-06-28T18:45Z fri 2030-06-28T18:00+00:00
      OK list=runs page=1/1 runs=2 overlaps=0 dropped=0 removed=1
      """
    expect lines_of(send("ann", "LIST removed"), "REMOVED") == ["REMOVED 2030-05-31T18:00Z"]
  })
}

test "a viewed job keeps its page through a refusal, until another REFRESH replaces it" {
  with_three_jobs(() => {
    publish("ann", "daily", utc, may_and_june, ["ADD CALENDAR uk", "ADD RULE daily AT 06:00"])
    take_friday_off()
    send_all("ann", ["REFRESH"])
    first = send("ann", "VIEW daily")
    expect send("ann", "NEXT").contains("list=runs page=2/3 runs=45 ")
    for request in ["VIEW nosuch", "REFRESH pay nosuch", "PAGE 4"] {
      expect status("ann", request) == "ERR missing"
    }

    expect send("ann", "BACK") == first
    send_all("ann", ["REFRESH"])
    expect status("ann", "NEXT") == "ERR mode"
  })
}

test "pages turn in the list that was shown last, and other lists are of the job viewed last" {
  with_three_jobs(() => {
    publish("ann", "daily", utc, may_and_june, ["ADD CALENDAR uk", "ADD RULE daily AT 06:00"])
    set_clock("2030-05-15T12:00:00Z")
    send_all("bob", ["ZONE utc +01:00"])
    expect status("ann", "LIST changes") == "ERR mode"
    send_all("ann", ["REFRESH"])
    first = send("ann", "LIST changes")
    expect first.ends_with("\nOK list=changes page=1/6 added=56 removed=56")
    expect status("ann", "LIST runs") == "ERR mode"
    for request in ["BACK", "PAGE 0", "PAGE 7", "VIEW nosuch"] {
      expect status("ann", request) == "ERR missing"
    }

    for (request, shown) in [
      ("NEXT", "changes page=2/6"),
      ("PAGE 6", "changes page=6/6"),
      ("BACK", "changes page=5/6"),
      ("VIEW daily", "runs page=1/3"),
      ("NEXT", "runs page=2/3"),
      ("LIST changes", "changes page=1/6"),
      ("NEXT", "changes page=2/6"),
      ("LIST removed", "removed page=1/3"),
      ("NEXT", "removed page=2/3"),
    ] {
      expect send("ann", request).contains("\nOK list={shown} ")
    }
  })
}

test "a connection has a draft or a refresh, and never both" {
  with_three_jobs(() => {
    take_friday_off()
    send_all("ann", ["OPEN pay"])
    for request in ["REFRESH", "VIEW pay", "LIST changes"] {
      expect status("ann", request) == "ERR mode"
    }

    send_all("ann", ["CLOSE", "REFRESH"])
    expect status("ann", "REFRESH pay nosuch") == "ERR missing"
    for request in ["OPEN pay", "SHOW", "SET DURATION 1h", "ADD AVOID pay", "PREVIEW", "NEXT"] {
      expect (request, status("ann", request)) == (request, "ERR mode")
    }

    expect send("ann", "LIST changes") == friday_changes
    if each(true, false) {
      send_all("ann", ["CLOSE"])
    } else {
      close("ann")
      log_in("ann")
    }

    expect status("ann", "ACCEPT") == "ERR mode"
    expect outdated_jobs() == ["ledger", "pay", "report"]
    send_all("ann", ["OPEN pay"])
  })
}

test "a REFRESH that finds nothing outdated discards the one that was open" {
  with_three_jobs(() => {
    send_all("ann", ["REFRESH pay"])
    expect send("ann", "REFRESH") == "OK jobs=0 changed=0"
    expect status("ann", "CLOSE") == "ERR mode"
  })
}

// ## Accepting

fn schedule_line(name: Str) -> Text { lines_of(send("reader", "SCHEDULES"), "SCHEDULE {name}")[0] }

test "a refresh gives changed jobs new versions, and the others just stop being outdated" {
  with_three_jobs(() => {
    report = [schedule_line("report"), send("reader", "TIMETABLE report")]
    expect send("pay-follower", "WATCH pay 4") == ""
    expect send("report-follower", "WATCH report 6") == ""
    take_friday_off()
    expect send("bob", "REFRESH") == three_jobs_refreshed
    expect send("bob", "ACCEPT") == "OK jobs=3 changed=2"
    expect status("bob", "LIST changes") == "ERR mode"
    expect receive("pay-follower") == "OK version=9\n" and receive("report-follower") == ""

    if each(true, false) { restart() }
    expect schedule_line("pay")
      == "SCHEDULE pay version=9 runs=2 through=2030-06-30 accepted=2030-05-15T12:00Z by=bob"
    expect published_starts("pay") == ["2030-05-30T18:00Z", "2030-06-28T18:00Z"]
    expect published_starts("ledger") == ["2030-05-29T18:00Z", "2030-06-27T18:00Z"]
    expect [schedule_line("report"), send("reader", "TIMETABLE report")] == report
    expect published_starts("report")[0] == "2030-05-06T09:00Z"
    expect outdated_jobs() == [] and send("ann", "REFRESH") == "OK jobs=0 changed=0"

    send_all("bob", [each("HOLIDAY uk 2030-06-03", "ZONE utc +01:00")])
    expect outdated_jobs() == ["ledger", "pay", "report"]
  })
}

test "a refresh of one job needs ANYWAY to overlap another, and leaves the others outdated" {
  with_three_jobs(() => {
    take_friday_off()
    send_all("ann", ["REFRESH pay pay"])
    expect refusal_of("ACCEPT") == "ERR overlaps pay"
    expect send("ann", "ACCEPT ANYWAY") == "OK jobs=1 changed=1"
    expect outdated_jobs() == ["ledger", "report"]
    expect published_starts("pay")[0] == published_starts("ledger")[0]
  })
}

test "a refresh is refused once a colleague has changed what it used, or one of its jobs" {
  with_three_jobs(() => {
    take_friday_off()
    send_all("ann", ["REFRESH"])
    send_all("bob", ["HOLIDAY uk 2030-06-03"])
    expect refusal_of("ACCEPT ANYWAY") == "ERR stale ledger"
    send_all("bob", ["OPEN report", "PREVIEW", "ACCEPT"])
    expect refusal_of("ACCEPT ANYWAY") == "ERR conflict report"
    expect published_starts("pay")[0] == "2030-05-31T18:00Z"
  })
}

test "a refresh is refused once even an unchanged job has a new rival, or is deleted" {
  with_three_jobs(() => {
    publish("ann", "spare", utc, may_and_june, [
      "ADD CALENDAR uk",
      "ADD RULE once 2030-01-01 AT 09:00",
    ])
    take_friday_off()
    send_all("bob", ["REFRESH", "ACCEPT"])
    send_all("ann", ["REFRESH report spare"])
    publish("bob", "backup", london, all_of_2027, ["ADD AVOID report"])
    expect refusal_of("ACCEPT ANYWAY") == "ERR stale report"
    send_all("bob", ["DELETE SCHEDULE spare"])
    expect refusal_of("ACCEPT ANYWAY") == "ERR conflict spare"
  })
}

test "a colleague's draft only conflicts with a refresh that changed its job" {
  with_three_jobs(() => {
    take_friday_off()
    (name, expected) = each(("report", "OK"), ("pay", "ERR conflict"))
    send_all("ann", ["REFRESH"])
    send_all("bob", ["OPEN {name}", "PREVIEW"])
    expect send("ann", "ACCEPT") == "OK jobs=3 changed=2"
    expect status("bob", "ACCEPT") == expected
  })
}

test "an unchanged job's run may begin before a refresh is accepted" {
  with_three_jobs(() => {
    take_friday_off(at: "2030-05-20T08:59")
    send_all("ann", ["REFRESH"])
    set_clock("2030-05-20T09:01:00Z")
    expect send("ann", "ACCEPT") == "OK jobs=3 changed=2"
  })
}

test "a refresh is stale once a changed job's run has begun, whether it's added, kept or removed" {
  with_three_jobs(() => {
    (holiday, day, hour, job) = each(
      ("05-31", "05-29", 18, "ledger"),
      ("06-03", "05-20", 9, "report"),
      ("05-20", "05-20", 9, "report"),
    )
    set_clock("2030-{day}T{(hour - 1).zero_pad(2)}:59:00Z")
    send_all("ann", ["HOLIDAY uk 2030-{holiday}", "REFRESH"])
    set_clock("2030-{day}T{hour.zero_pad(2)}:00:00Z")
    expect refusal_of("ACCEPT") == "ERR stale {job}"
  })
}

test "a refresh's refusals come in order of kind, and only then of name" {
  with_three_jobs(() => {
    publish("ann", "rent", utc, may_and_june, [
      "ADD RULE monthly last workday AT 12:00",
      "HOLIDAY bank 2030-05-31",
      "ADD CALENDAR bank",
    ])
    publish("ann", "scan", utc, may_and_june, [
      "ADD CALENDAR uk",
      "ADD RULE once 2030-05-31 AT 09:00 OR next",
      "ADD AVOID report",
    ])
    take_friday_off(at: "2030-05-30T20:00")
    send_all("bob", ["DELETE HOLIDAY bank 2030-05-31"])
    expect send("ann", "REFRESH rent")
      .starts_with("JOB rent added=1 removed=0 new-overlaps=0 notes=2 repeats\n")

    for (names, expected) in [
      ("pay rent scan", "ERR overlaps scan"),
      ("pay rent", "ERR repeats rent"),
      ("pay", "ERR misses pay"),
    ] {
      send_all("ann", ["REFRESH {names}"])
      expect refusal_of("ACCEPT") == expected
    }

    send_all("ann", ["REFRESH"])
    send_all("bob", ["HOLIDAY bank 2030-12-25"])
    expect refusal_of("ACCEPT") == "ERR stale rent"
  })
}

fn three_timetables(reader: Str) -> List<Text> {
  ["ledger", "pay", "report"].map(name => send(reader, "TIMETABLE {name}"))
}

fn check_refresh_is_whole(accept: fn() -> Text) {
  with_three_jobs(() => {
    take_friday_off()
    before = three_timetables("reader")
    send_all("ann", ["REFRESH"])
    after = ["ledger", "pay"].map(name => {
      lines_of(send("ann", "VIEW {name}"), "RUN").map(line => Text(line[..39]))
    })

    reply = accept()
    wait(10s)  // A save can outlast its connection, and mustn't end between the three reads.
    close("reader")
    found = three_timetables("reader")
    is_published = found != before
    if reply == "OK" { expect is_published }
    if reply == "ERR down" { expect not is_published }
    if is_published {
      expect found[..2].map(text => lines_of(text, "RUN")) == after and found[2] == before[2]
    }

    expect outdated_jobs().size == if is_published { 0 } else { 3 }
  })
}

test "whatever fails, a refresh is published whole or not at all, and a confirmed one is kept" {
  check_refresh_is_whole(() => simulate(() => status("ann", "ACCEPT")))
}

test "a refresh is published whole if its connection is reset during a slow save" {
  check_refresh_is_whole(
    () => simulate(
      replay: "random_fault(step, 1), random_fault(step, 2), random_fault(step, 9), order(3586053824), dice(628078)",
      () => status("ann", "ACCEPT"),
    )
  )
}

test "a refresh that can't be saved changes nothing, and stays open" {
  with_three_jobs(() => {
    take_friday_off()
    send_all("ann", ["REFRESH"])
    set_disk_fault(:full)
    expect refusal_of("ACCEPT") == "ERR down nothing"
  })
}

test "when two operators accept a refresh at once, one wins, and a reader sees all of it or none" {
  with_three_jobs(() => {
    take_friday_off()
    for operator in ["ann", "bob"] { send_all(operator, ["REFRESH"]) }
    before = send("reader", "SCHEDULES")
    (ann, bob, seen) = simulate(
      only: [],
      () => tasks.all(
        () => status("ann", "ACCEPT"),
        () => status("bob", "ACCEPT"),
        () => send("reader", "SCHEDULES"),
      ),
    )

    expect [ann, bob].sorted() == ["ERR conflict", "OK"] and outdated_jobs() == []
    expect seen == before or seen == send("reader", "SCHEDULES")
  })
}

test "a holiday that's saved during a REFRESH is in every job's preview, or in none" {
  with_three_jobs(() => {
    take_friday_off()
    delay = each(0ms, 1ms, 50ms)  // Saving takes a while, so the holiday needs a start to be first.
    (reply, saved) = simulate(
      only: [],
      () => tasks.all(
        () => {
          _ = tasks.sleep(delay)
          send("ann", "REFRESH")
        },
        () => status("bob", "HOLIDAY uk 2030-06-28"),
      ),
    )

    expect saved == "OK"
    if reply == three_jobs_refreshed {
      expect refusal_of("ACCEPT") == "ERR stale ledger"
    } else {
      expect reply == three_jobs_refreshed.replace("added=1 removed=1", "added=2 removed=2")
      expect status("ann", "ACCEPT") == "OK"
    }
  })
}

test "when a refresh and a rival's draft take the same time at once, only one is accepted" {
  with_three_jobs(() => {
    take_friday_off()
    draft("ann", "backup", utc, may_and_june, ["ADD CALENDAR uk", "ADD AVOID ledger"])
    send_all("ann", ["ADD RULE once 2030-05-29 AT 18:00", "PREVIEW"])
    send_all("bob", ["REFRESH"])
    operators: List<Text> = ["ann", "bob"]
    replies = simulate(only: [], () => tasks.map(operators, operator => status(operator, "ACCEPT")))
    expect replies.sorted() == ["ERR stale", "OK"]
  })
}
