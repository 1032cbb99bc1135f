// Jobs that shouldn't run together.
import tasks
import server/scenarios
import ./console {
  all_of_2027, draft, lines_of, london, may_and_june, notes_and_counts, overlap_note, previewed,
  publish, published_starts, restart, second_run_note, send, send_all, set_clock, status, utc,
  with_long_pay, with_server,
}

with scenarios

// ## Upcoming runs

test "runs that share any time are flagged, and runs that only touch aren't" {
  with_server(() => {
    publish("bob", "backup", london, all_of_2027, ["ADD RULE once 2027-01-05 AT 00:00"])
    publish("bob", "unrelated", london, all_of_2027, ["ADD RULE daily AT 00:00"])
    draft("ann", "job", london, all_of_2027, [
      "ADD AVOID backup",
      "ADD RULE once 2027-01-04 AT 23:30,23:31",
      "ADD RULE once 2027-01-05 AT 00:29,00:30",
      "PREVIEW",
    ])
    expect lines_of(send("ann", "LIST overlaps"), "RUN") == [
      "RUN 2027-01-04T23:31Z 2027-01-05T00:01Z mon 2027-01-04T23:31+00:00"
        + " overlaps=backup@2027-01-05T00:00Z previous-still-running",
      "RUN 2027-01-05T00:29Z 2027-01-05T00:59Z tue 2027-01-05T00:29+00:00"
        + " overlaps=backup@2027-01-05T00:00Z",
    ]

    expect status("ann", "ACCEPT") == "ERR overlaps"
    expect status("reader", "TIMETABLE job") == "ERR missing"
    expect status("ann", "ACCEPT ANYWAY") == "OK"
  })
}

test "an overlap is found in the weeks when only one zone has changed its clocks" {
  with_server(() => {
    new_york = "ZONE new-york -05:00 2027-03-14T07:00Z -04:00 2027-11-07T06:00Z -05:00"
    publish("bob", "backup", new_york, all_of_2027, ["ADD RULE daily AT 09:00"])
    draft("ann", "job", london, all_of_2027, [
      "ADD AVOID backup",
      "ADD RULE weekly mon AT 13:00",
      "PREVIEW",
    ])
    expect lines_of(send("ann", "LIST overlaps"), "RUN").map(line => Text(line[4..14]))
      == ["2027-03-15", "2027-03-22", "2027-11-01"]
  })
}

test "a job is checked against those that avoid it, too" {
  with_server(() => {
    publish("bob", "backup", london, all_of_2027, ["ADD RULE daily AT 01:00"])
    publish("ann", "job", london, all_of_2027, [
      "ADD AVOID backup",
      "ADD RULE once 2027-02-01 AT 09:00",
    ])
    send_all("bob", ["OPEN backup", "ADD RULE daily AT 09:15", "PREVIEW"])
    expect send("bob", "LIST overlaps").contains(" overlaps=job@2027-02-01T09:00Z\nOK")
  })
}

test "a run that's in progress still counts once its schedule is accepted again" {
  with_server(() => {
    publish("bob", "backup", london, all_of_2027, ["ADD RULE daily AT 01:00", "SET DURATION 8h"])
    set_clock("2027-01-01T02:00:00Z")
    send_all("bob", ["OPEN backup", "SET DURATION 1h", "PREVIEW", "ACCEPT"])
    restart()

    draft("ann", "job", london, all_of_2027, [
      "ADD AVOID backup",
      "ADD RULE once 2027-01-01 AT 08:30,09:00",
    ])
    expect previewed("ann", "RUN") == [
      "RUN 2027-01-01T08:30Z 2027-01-01T09:00Z fri 2027-01-01T08:30+00:00"
        + " overlaps=backup@2027-01-01T01:00Z",
      "RUN 2027-01-01T09:00Z 2027-01-01T09:30Z fri 2027-01-01T09:00+00:00",
    ]

    expect status("ann", "ACCEPT") == "ERR overlaps"
  })
}

test "a run is flagged if one of the published version is still going" {
  with_server(() => {
    publish("ann", "job", london, all_of_2027, [
      "ADD RULE once 2027-01-01 AT 23:00",
      "SET DURATION 8h",
    ])
    set_clock("2027-01-02T01:00:00Z")
    send_all("ann", ["OPEN job", "ADD RULE once 2027-01-02 AT 03:00"])
    expect previewed("ann", "RUN") == [
      "RUN 2027-01-02T03:00Z 2027-01-02T11:00Z sat 2027-01-02T03:00+00:00 previous-still-running",
    ]
  })
}

test "when two rivals are moved to the same time at once, only one is accepted" {
  with_server(() => {
    publish("bob", "backup", london, all_of_2027)
    send_all("bob", ["OPEN backup"])
    if each(true, false) {
      publish("ann", "job", london, all_of_2027, ["ADD AVOID backup"])
    }

    draft("ann", "job", london, all_of_2027, ["ADD AVOID backup"])
    operators: List<Text> = ["ann", "bob"]
    for operator in operators {
      send_all(operator, ["ADD RULE once 2027-02-01 AT 09:00", "PREVIEW"])
    }

    replies = simulate(only: [], () => {
      tasks.map(operators, operator => status(operator, "ACCEPT ANYWAY"))
    })

    expect replies.sorted() == ["ERR stale", "OK"]
    expect send(operators[if replies[0] == "OK" { 1 } else { 0 }], "PREVIEW").contains("overlaps=1")
  })
}

// ## Runs in progress

const pay_meets_backup = overlap_note("2030-05-31T18:00Z", "backup", "2030-05-31T23:00Z")

test "a job's run in progress needs ANYWAY to overlap a rival's, until that's over" {
  with_long_pay(() => {
    (now, is_over) = each(("18:05", false), ("23:29", false), ("23:30", true))
    set_clock("2030-05-31T{now}:00Z")
    send_all("ann", ["OPEN pay", "ADD AVOID backup"])
    page = """
      RUN 2030-06-28T18:00Z 2030-06-29T02:00Z fri 2030-06-28T18:00+00:00
      OK list=runs page=1/1 runs=1 overlaps=0 dropped=0 removed=0
      """
    expect send("ann", "PREVIEW") == if is_over { page } else { "{pay_meets_backup}\n{page}" }
    expect lines_of(send("ann", "LIST overlaps"), "RUN") == []
    if not is_over {
      expect send("ann", "ACCEPT")
        == "ERR overlaps see the preview's NOTE, and then edit the draft or ACCEPT ANYWAY"
    }

    send_all("ann", [if is_over { "ACCEPT" } else { "ACCEPT ANYWAY" }])
    expect published_starts("pay") == ["2030-06-28T18:00Z"]
  })
}

test "an overlap that ends after the preview needs ANYWAY until there's a new preview" {
  with_long_pay(() => {
    set_clock("2030-05-31T23:29:00Z")
    send_all("ann", ["OPEN pay", "ADD AVOID backup"])
    expect previewed("ann", "NOTE") == [pay_meets_backup]
    set_clock("2030-05-31T23:31:00Z")
    expect status("ann", "ACCEPT") == "ERR overlaps"
    expect previewed("ann", "NOTE") == [] and status("ann", "ACCEPT") == "OK"
  })
}

test "the overlap outlasts an ACCEPT, and a refresh only notes it" {
  with_long_pay(() => {
    set_clock("2030-05-31T18:05:00Z")
    send_all("ann", ["OPEN pay", "ADD AVOID backup", "PREVIEW", "ACCEPT ANYWAY"])
    expect send("ann", "REFRESH pay")
      == "JOB pay added=0 removed=0 new-overlaps=0 notes=1\nOK jobs=1 changed=0"
    expect lines_of(send("ann", "VIEW pay"), "NOTE") == [pay_meets_backup]
    send_all("ann", ["ACCEPT", "OPEN pay", "SET DURATION 1m"])
    expect previewed("ann", "NOTE") == [pay_meets_backup]
    expect status("ann", "ACCEPT") == "ERR overlaps"
  })
}

test "the refusal points to the list too if an upcoming run also overlaps" {
  with_long_pay(() => {
    set_clock("2030-05-31T18:05:00Z")
    send_all("ann", ["OPEN pay", "ADD AVOID backup", "ADD RULE once 2030-05-31 AT 22:00"])
    expect notes_and_counts() == [
      second_run_note("2030-05-31T22:00Z", "2030-05-31T18:00Z"),
      pay_meets_backup,
      "runs=2 overlaps=1 dropped=0 removed=0",
    ]

    expect send("ann", "ACCEPT")
      .starts_with("ERR overlaps see the preview's NOTE and LIST OVERLAPS,")
  })
}

test "each rival has a note, by name, with the earliest runs even after both are accepted again" {
  with_long_pay(() => {
    publish("ann", "job", utc, may_and_june, [
      "ADD RULE once 2030-05-31 AT 17:00,17:30,18:30",
      "SET DURATION 6h",
    ])
    publish("ann", "audit", utc, may_and_june, [
      "ADD RULE once 2030-05-31 AT 18:10,18:40,18:50,19:30",
    ])
    set_clock("2030-05-31T19:00:00Z")
    send_all("ann", ["OPEN job", "ADD AVOID pay", "ADD AVOID backup", "ADD AVOID audit"])
    notes = [
      overlap_note("2030-05-31T17:00Z", "audit", "2030-05-31T18:40Z"),
      overlap_note("2030-05-31T17:30Z", "backup", "2030-05-31T23:00Z"),
      overlap_note("2030-05-31T17:00Z", "pay", "2030-05-31T18:00Z"),
    ]
    expect previewed("ann", "NOTE") == notes

    send_all("ann", ["ACCEPT ANYWAY", "REFRESH audit job"])
    expect lines_of(send("ann", "VIEW job"), "NOTE") == notes
    send_all("ann", ["CLOSE", "OPEN audit", "PREVIEW", "ACCEPT ANYWAY"])
    expect published_starts("audit") == ["2030-05-31T19:30Z"]
    restart()
    send_all("ann", ["OPEN job"])
    expect previewed("ann", "NOTE") == notes
  })
}
