// Editing a draft, and holding what's open after a refused OPEN.
import server/scenarios { write_bytes }
import ./console {
  all_of_2027, all_of_may, draft, london, publish, published_starts, send, send_all, status, utc,
  with_long_pay, with_server, with_winter_holidays,
}

with scenarios

// ## Editing

test "SHOW lists the commands that rebuild a draft" {
  with_server(() => {
    send_all("ann", [
      london,
      "HOLIDAY uk 2027-12-27",
      "OPEN payroll",
      "set zone London",
      "SET SPAN 2027-01-01 2027-12-31",
      "SET DURATION 1h30m",
      "SET WEEKEND sat,fri,sat",
      "ADD RULE weekly thu,mon AT 09:00",
      "ADD RULE monthly last workday AT 18:00",
      "DROP RULE weekly mon,thu AT 09:00",
      "ADD CALENDAR uk",
      "ADD CALENDAR uk",
      "ADD EXCLUDED 2027-08-01 2027-08-09",
      "DROP EXCLUDED 2027-08-08",
      "ADD CANCELED 2027-06-30",
      "SET DELAY 2h",
    ])

    shown = send("ann", "SHOW")
    expect shown == """
      SET ZONE london
      SET SPAN 2027-01-01 2027-12-31
      SET DURATION 90m
      SET WEEKEND fri,sat
      SET DELAY 120m
      ADD RULE monthly last workday AT 18:00
      ADD CALENDAR uk
      ADD EXCLUDED 2027-08-01 2027-08-07
      ADD EXCLUDED 2027-08-09
      ADD CANCELED 2027-06-30
      OK payroll
      """

    expect send("bob", "OPEN payroll") == "OK new"
    send_all("bob", shown.lines().filter(line => not line.starts_with("OK")))
    expect send("bob", "SHOW") == shown
  })
}

test "SHOW lists the jobs to avoid, and a week with no weekend" {
  with_server(() => {
    publish("bob", "backup", london, all_of_2027)
    send_all("ann", ["OPEN job", "SET WEEKEND none", "ADD AVOID backup"])
    expect send("ann", "SHOW") == "SET WEEKEND none\nADD AVOID backup\nOK job"
  })
}

test "an edit that's refused leaves the draft as it was" {
  with_server(() => {
    expect status("ann", "SET DURATION 5m") == "ERR mode"
    expect send("ann", "OPEN job") == "OK new"
    for (request, code) in [
      ("SET ZONE nowhere", "missing"),
      ("ADD CALENDAR nowhere", "missing"),
      ("ADD AVOID nothing", "missing"),
      ("ADD AVOID job", "bad"),
      ("DROP CANCELED 2027-01-01", "missing"),
      ("SET SPAN 2027-01-02 2027-01-01", "bad"),
      ("SET SPAN 2027-01-01 2037-12-31", "full"),
      ("SET DURATION 90s", "bad"),
      ("SET DURATION 0m", "bad"),
      ("SET DURATION 745h", "bad"),
      ("SET WEEKEND sat,", "bad"),
      ("ADD EXCLUDED 1970-01-01 9998-12-31", "full"),
      ("OPEN other", "mode"),
    ] {
      expect (request, status("ann", request)) == (request, "ERR {code}")
    }

    expect send("ann", "SHOW") == "SET WEEKEND sat,sun\nOK job"
    send_all("ann", ["CLOSE", "OPEN other"])
  })
}

// ## Holding what's open

test "after a refused OPEN or REFRESH, pasted lines don't edit or publish the open draft" {
  with_long_pay(() => {
    send_all("ann", ["OPEN pay", "ADD AVOID backup", "PREVIEW"])
    expect status("ann", "ACCEPT") == "ERR overlaps"
    before = [send("ann", "SHOW"), send("reader", "TIMETABLE pay")]
    (request, refusal) = each(
      ("OPEN report", "ERR mode CLOSE the draft of pay first"),
      ("REFRESH", "ERR mode CLOSE the draft of pay first"),
      ("OPEN b!d", "ERR bad expected a name of up to 64 letters, digits and - _ . /"),
      ("REFRESH b!d", "ERR bad expected a name of up to 64 letters, digits and - _ . /"),
      (" open my report", "ERR unknown that isn't a command"),
    )
    expect send("ann", request) == refusal
    for pasted in [
      "SET SPAN 2030-05-01 2030-05-15",
      "ADD RULE weekly mon AT 07:00",
      "DROP AVOID backup",
      "ACCEPT ANYWAY",
    ] {
      expect send("ann", pasted)
        == "ERR mode the draft of pay is held, so OPEN pay to go back to it, or CLOSE it"
    }

    expect [send("ann", "SHOW"), send("reader", "TIMETABLE pay")] == before
    expect send("ann", "OPEN pay") == "OK resumed"
    expect send("ann", "ACCEPT ANYWAY") == "OK version=6 runs=2"
    expect published_starts("pay") == ["2030-05-31T18:00Z", "2030-06-28T18:00Z"]
  })
}

test "a held draft's pages still turn, and its preview can go out of date" {
  with_winter_holidays(() => {
    draft("ann", "job", utc, all_of_may, ["ADD RULE daily AT 09:00", "ADD CALENDAR uk", "PREVIEW"])
    expect status("ann", "OPEN other") == "ERR mode"
    expect status("ann", "SET DURATION soon") == "ERR bad"
    expect send("ann", "NEXT").contains("\nOK list=runs page=2/2 ")
    expect send("ann", "HOLIDAY uk 2030-05-06") == "OK"
    expect status("ann", "ACCEPT") == "ERR mode"

    expect send("ann", "OPEN JOB") == "OK resumed"
    expect send("ann", "BACK").contains("\nOK list=runs page=1/2 runs=31 ")
    expect status("ann", "ACCEPT") == "ERR stale"
    send_all("ann", ["PREVIEW", "ACCEPT"])
    expect published_starts("job").size == 30
  })
}

test "an OPEN whose name isn't UTF-8 holds the draft too" {
  with_long_pay(() => {
    send_all("ann", ["OPEN pay"])
    reply = write_bytes("ann", concat(["OPEN caf", [0xe9], "\n"]), 1s)
    expect reply.bytes() == "ERR unknown that isn't UTF-8\n"
    expect status("ann", "SET DURATION 1m") == "ERR mode"
  })
}

test "after a refused OPEN, the open refresh can't be accepted until it's replaced" {
  with_long_pay(() => {
    send_all("ann", ["REFRESH pay"])
    expect status("ann", "OPEN report") == "ERR mode"
    for request in ["ACCEPT ANYWAY", "SET DURATION 1m"] {
      expect send("ann", request) == "ERR mode the refresh is held, so REFRESH again, or CLOSE it"
    }

    send_all("ann", ["VIEW pay"])
    if each(true, false) {
      send_all("ann", ["REFRESH pay"])
      expect send("ann", "ACCEPT") == "OK jobs=1 changed=0"
    } else {
      send_all("ann", ["CLOSE"])
      expect send("ann", "OPEN report") == "OK new"
      send_all("ann", ["SET DURATION 1m"])
    }
  })
}
