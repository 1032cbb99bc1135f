// Runs that a draft would repeat or miss, after a change of rules or holidays. 31 May 2030 is a
// Friday.
import server/scenarios
import ./console {
  all_of_2027, all_of_may, draft, dropped_lines, friday_off, london, notes_and_counts, passed_note,
  previewed, publish, published_starts, repeat_note, restart, second_run_note, send, send_all,
  set_clock, status, utc, with_server, with_winter_holidays,
}

with scenarios

const april_to_june = "2030-04-01 2030-06-30"
const month_end_in_uk: List<Str> = ["ADD CALENDAR uk", "ADD RULE monthly last workday AT 18:00"]

// Publishes a job for 09:00 each day in May. At a time on the 15th, opens it and changes its hour.
fn move_daily_job(at: Str, to: Str) {
  publish("ann", "job", utc, all_of_may, ["ADD RULE daily AT 09:00"])
  set_clock("2030-05-15T{at}:00Z")
  send_all("ann", ["OPEN job", "DROP RULE daily AT 09:00", "ADD RULE daily AT {to}"])
}

// ## Repeats

test "a month-end job that has run needs ANYWAY to run again when its holiday is deleted" {
  with_winter_holidays(() => {
    send_all("ann", [friday_off])
    publish("ann", "pay", utc, april_to_june, month_end_in_uk)
    if each(false, true) {
      set_clock("2030-05-30T19:00:00Z")
      send_all("ann", ["OPEN pay", "PREVIEW", "ACCEPT"])
      restart()
    }

    set_clock("2030-05-30T20:00:00Z")
    send_all("ann", ["DELETE {friday_off}", "OPEN pay"])
    expect notes_and_counts() == [
      repeat_note("2030-05-31T18:00Z", "2030-05-30T18:00Z"),
      "runs=2 overlaps=0 dropped=0 removed=0",
    ]

    before = send("reader", "TIMETABLE pay")
    expect status("ann", "ACCEPT") == "ERR repeats"
    expect send("reader", "TIMETABLE pay") == before

    send_all("ann", ["ACCEPT ANYWAY", "OPEN pay"])
    expect published_starts("pay") == ["2030-05-31T18:00Z", "2030-06-28T18:00Z"]
    expect previewed("ann", "NOTE") == []
  })
}

test "canceling the day of a repeated run cures it" {
  with_winter_holidays(() => {
    send_all("ann", [friday_off])
    publish("ann", "pay", utc, april_to_june, month_end_in_uk)
    set_clock("2030-05-30T20:00:00Z")
    send_all("ann", ["DELETE {friday_off}", "OPEN pay", "ADD CANCELED 2030-05-31"])
    expect notes_and_counts() == ["runs=1 overlaps=0 dropped=1 removed=0"]
    expect status("ann", "ACCEPT") == "OK"
    expect published_starts("pay") == ["2030-06-28T18:00Z"]
  })
}

test "the preview says when a job that has run today would run again" {
  with_server(() => {
    publish("ann", "job", london, all_of_2027, ["ADD RULE daily AT 09:00,21:00"])
    set_clock("2027-01-05T09:30:00Z")
    send_all("ann", ["OPEN job"])
    expect previewed("ann", "NOTE") == []

    send_all("ann", ["DROP RULE daily AT 09:00,21:00", "ADD RULE daily AT 10:00,21:00"])
    expect previewed("ann", "NOTE") == [second_run_note("2027-01-05T10:00Z", "2027-01-05T09:00Z")]
  })
}

test "the preview still says so if the job has been accepted again since it ran" {
  with_server(() => {
    publish("ann", "job", london, all_of_2027, ["ADD RULE daily AT 09:00"])
    set_clock("2027-01-05T09:45:00Z")
    send_all("ann", ["OPEN job", "ADD EXCLUDED 2027-05-03", "PREVIEW", "ACCEPT"])
    send_all("bob", ["OPEN job", "DROP RULE daily AT 09:00", "ADD RULE daily AT 10:00"])
    expect previewed("bob", "NOTE") == [second_run_note("2027-01-05T10:00Z", "2027-01-05T09:00Z")]
  })
}

test "a second run today needs ANYWAY, and has just its own note" {
  with_winter_holidays(() => {
    move_daily_job("10:00", "15:00")
    expect previewed("ann", "NOTE") == [second_run_note("2030-05-15T15:00Z", "2030-05-15T09:00Z")]

    expect status("ann", "ACCEPT") == "ERR repeats"
    expect status("ann", "ACCEPT ANYWAY") == "OK"
  })
}

test "a run that's still to come can be moved to later in its day" {
  with_winter_holidays(() => {
    move_daily_job("08:00", "15:00")
    expect notes_and_counts() == ["runs=17 overlaps=0 dropped=0 removed=17"]
    expect status("ann", "ACCEPT") == "OK"
  })
}

test "a new span, or canceling the day of the last run, repeats nothing" {
  with_winter_holidays(() => {
    publish("ann", "pay", utc, april_to_june, month_end_in_uk)
    set_clock("2030-07-01T09:00:00Z")
    send_all("ann", ["OPEN pay", "SET SPAN 2030-07-01 2030-07-31"])
    if each(false, true) { send_all("ann", ["ADD CANCELED 2030-06-28"]) }
    expect notes_and_counts() == ["runs=1 overlaps=0 dropped=0 removed=0"]
    expect status("ann", "ACCEPT") == "OK"
    expect published_starts("pay") == ["2030-07-31T18:00Z"]
  })
}

// ## Misses

test "a month-end run that a new holiday moves to a time that has passed needs ANYWAY to be lost" {
  with_winter_holidays(() => {
    publish("ann", "pay", utc, april_to_june, month_end_in_uk)
    set_clock("2030-05-30T20:00:00Z")
    send_all("ann", [friday_off, "OPEN pay"])
    before = send("reader", "TIMETABLE pay")
    for now in ["2030-05-30T20:00:00Z", "2030-05-31T09:00:00Z"] {
      set_clock(now)
      expect notes_and_counts()
        == [passed_note("2030-05-30T18:00Z"), "runs=1 overlaps=0 dropped=1 removed=1"]
      expect status("ann", "ACCEPT") == "ERR misses"
      expect dropped_lines() == ["DROPPED 2030-05-30 thu time-passed"]
      expect send("reader", "TIMETABLE pay") == before
    }

    expect status("ann", "ACCEPT ANYWAY") == "OK"
    expect published_starts("pay") == ["2030-06-28T18:00Z"]
  })
}

test "a month-end run that's moved to a time that's still to come is just published" {
  with_winter_holidays(() => {
    publish("ann", "pay", utc, april_to_june, month_end_in_uk)
    set_clock("2030-05-30T17:00:00Z")
    send_all("ann", [friday_off, "OPEN pay"])
    expect notes_and_counts() == ["runs=2 overlaps=0 dropped=0 removed=1"]
    expect status("ann", "ACCEPT") == "OK"
    expect published_starts("pay") == ["2030-05-30T18:00Z", "2030-06-28T18:00Z"]
  })
}

test "a new job's run that's moved to a time that has passed is listed, and needs no ANYWAY" {
  with_winter_holidays(() => {
    set_clock("2030-05-30T20:00:00Z")
    draft("ann", "job", utc, all_of_may, [friday_off, "ADD CALENDAR uk"])
    send_all("ann", ["ADD RULE monthly 31 day AT 18:00 OR previous"])
    expect notes_and_counts()
      == [passed_note("2030-05-30T18:00Z"), "runs=0 overlaps=0 dropped=1 removed=0"]
    expect dropped_lines() == ["DROPPED 2030-05-30 thu time-passed"]
    expect status("ann", "ACCEPT") == "OK"
  })
}

test "moving today's run to an hour that has passed needs ANYWAY" {
  with_winter_holidays(() => {
    move_daily_job("08:00", "07:00")
    expect previewed("ann", "NOTE") == [passed_note("2030-05-15T07:00Z")]
    expect dropped_lines() == ["DROPPED 2030-05-15 wed time-passed"]
    expect status("ann", "ACCEPT") == "ERR misses"
  })
}

test "the refusals come in order: stale, overlaps, repeats and then misses" {
  with_winter_holidays(() => {
    publish("ann", "pay", utc, april_to_june, month_end_in_uk)
    publish("ann", "backup", utc, april_to_june, ["ADD RULE once 2030-06-28 AT 18:00"])

    // April's run was on what's now a holiday, May's is moved into the past, and one is added.
    set_clock("2030-05-30T20:00:00Z")
    send_all("ann", ["OPEN pay", "ADD EXCLUDED 2030-04-30", "ADD AVOID backup"])
    send_all("ann", ["ADD RULE once 2030-06-03 AT 09:00", "PREVIEW", friday_off])
    expect status("ann", "ACCEPT") == "ERR stale"
    expect previewed("ann", "NOTE")
      == [repeat_note("2030-06-03T09:00Z", "2030-04-30T18:00Z"), passed_note("2030-05-30T18:00Z")]

    for (refusal, cure) in [
      ("overlaps see LIST OVERLAPS", "DROP AVOID backup"),
      ("repeats see the preview's NOTE", "DROP EXCLUDED 2030-04-30"),
      ("misses see LIST DROPPED", "ADD CANCELED 2030-05-30"),
    ] {
      expect send("ann", "ACCEPT") == "ERR {refusal}, and then edit the draft or ACCEPT ANYWAY"
      send_all("ann", [cure, "PREVIEW"])
    }

    expect status("ann", "ACCEPT") == "OK"
  })
}
