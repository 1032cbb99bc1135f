// What a preview shows: its runs and pages, the runs that it leaves out, and its notes of gaps.
import server/scenarios
import ./console {
  all_of_2027, draft, lines_of, london, previewed, publish, send, send_all, set_clock, status,
  with_server,
}

with scenarios

// ## Runs and pages

test "a daily job runs once on the days when its hour is skipped and repeated" {
  with_server(() => {
    draft("ann", "job", london, "2027-03-27 2027-03-29", ["ADD RULE daily AT 01:30"])
    expect previewed("ann", "RUN") == [
      "RUN 2027-03-27T01:30Z 2027-03-27T02:00Z sat 2027-03-27T01:30+00:00",
      "RUN 2027-03-28T01:00Z 2027-03-28T01:30Z sun 2027-03-28T02:00+01:00 skipped-time=01:30",
      "RUN 2027-03-29T00:30Z 2027-03-29T01:00Z mon 2027-03-29T01:30+01:00",
    ]

    send_all("ann", ["SET SPAN 2027-10-30 2027-11-01"])
    expect previewed("ann", "RUN") == [
      "RUN 2027-10-30T00:30Z 2027-10-30T01:00Z sat 2027-10-30T01:30+01:00",
      "RUN 2027-10-31T00:30Z 2027-10-31T01:00Z sun 2027-10-31T01:30+01:00 repeated-time",
      "RUN 2027-11-01T01:30Z 2027-11-01T02:00Z mon 2027-11-01T01:30+00:00",
    ]
  })
}

test "a moved run passes the weekend, both calendars' holidays and the draft's own exceptions" {
  with_server(() => {
    draft("ann", "job", london, all_of_2027, [
      "HOLIDAY uk 2027-12-24",
      "HOLIDAY bank 2027-12-27",
      "ADD CALENDAR uk",
      "ADD CALENDAR bank",
      "ADD EXCLUDED 2027-12-28",
      "ADD RULE monthly 24 day IN dec AT 09:00 OR next",
    ])
    expect previewed("ann", "RUN") == [
      "RUN 2027-12-29T09:00Z 2027-12-29T09:30Z wed 2027-12-29T09:00+00:00 moved-from=2027-12-24",
    ]

    send_all("ann", ["ADD CANCELED 2027-12-29"])
    expect previewed("ann", "RUN") == []
  })
}

test "the pages go forward and back, and stop at each end" {
  with_server(() => {
    draft("ann", "job", london, all_of_2027, ["ADD RULE weekly mon AT 09:00"])
    first = send("ann", "PREVIEW")
    expect lines_of(first, "RUN").size == 20 and first.contains("page=1/3 runs=52")
    expect status("ann", "BACK") == "ERR missing"
    second = send("ann", "NEXT")
    expect second.starts_with("RUN 2027-05-24T08:00Z")
    expect lines_of(send("ann", "PAGE 3"), "RUN").size == 12
    for request in ["NEXT", "PAGE 0", "PAGE 4"] { expect status("ann", request) == "ERR missing" }
    expect send("ann", "BACK") == second

    // An edit ends the preview.
    send_all("ann", ["SET DURATION 1h"])
    expect status("ann", "NEXT") == "ERR mode"
  })
}

test "a preview needs a zone, a span and a duration" {
  with_server(() => {
    send_all("ann", [london, "OPEN job"])
    for request in ["SET ZONE london", "SET SPAN 2027-01-01 2027-12-31", "SET DURATION 1h"] {
      expect send("ann", "PREVIEW") == "ERR incomplete SET {request.words().list()[1]} first"
      send_all("ann", [request])
    }

    expect status("ann", "PREVIEW") == "OK"
  })
}

// ## Runs that won't happen

test "the preview lists each run that's dropped, and why" {
  with_server(() => {
    draft("ann", "job", london, "2027-01-02 2027-07-31", [
      "ADD RULE monthly 31 day IN feb,mar,may,jul AT 09:00 OR next",
      "ADD RULE once 2027-01-03 AT 09:00 OR previous",
      "ADD RULE weekly tue AT 12:00",
      "ADD EXCLUDED 2027-01-05",
      "ADD EXCLUDED 2027-05-31",
      "ADD CANCELED 2027-03-31 2027-04-01",
      "PREVIEW",
    ])
    expect send("ann", "LIST dropped") == """
      DROPPED 2027-01-03 sun moved-out-of-span
      DROPPED 2027-01-05 tue excluded-day
      DROPPED 2027-02-28 sun no-such-day-this-month
      DROPPED 2027-03-31 wed canceled
      DROPPED 2027-07-31 sat moved-out-of-span
      OK list=dropped page=1/1 runs=30 overlaps=0 dropped=5 removed=0
      """
  })
}

test "the preview lists the upcoming published runs that a draft would take away" {
  with_server(() => {
    publish("ann", "job", london, all_of_2027, ["ADD RULE monthly last workday AT 18:00"])
    set_clock("2027-10-30T00:00:00Z")
    send_all("ann", ["OPEN job", "SET SPAN 2027-12-01 2028-01-31", "PREVIEW"])
    expect send("ann", "LIST removed") == """
      REMOVED 2027-11-30T18:00Z
      OK list=removed page=1/1 runs=2 overlaps=0 dropped=0 removed=1
      """
  })
}

// ## Notes

test "the preview says when a zone, a calendar or a rival runs out before the span does" {
  with_server(() => {
    publish("bob", "backup", london, all_of_2027)
    draft("ann", "job", london, all_of_2027, [
      "HOLIDAY uk 2027-12-27",
      "ADD CALENDAR uk",
      "ADD AVOID backup",
    ])
    expect previewed("ann", "NOTE") == []

    send_all("ann", ["SET SPAN 2026-01-01 2028-01-01"])
    expect previewed("ann", "NOTE") == [
      "NOTE the zone has no clock changes in 2028",
      "NOTE calendar uk has no holidays in 2028",
      "NOTE backup ends on 2027-12-31, so later overlaps with it aren't checked",
    ]
  })
}

test "the preview says when a zone has only one of a year's clock changes" {
  with_server(() => {
    half = "ZONE half +00:00 2030-03-31T01:00Z +01:00"
    draft("ann", "job", half, "2030-04-01 2030-06-30")
    expect previewed("ann", "NOTE") == ["NOTE the zone has only one clock change in 2030"]
    expect status("ann", "ACCEPT") == "OK"

    send_all("ann", ["{half} 2030-10-27T01:00Z +00:00", "OPEN job"])
    expect previewed("ann", "NOTE") == []
  })
}

type ChangeCount = Int where 0 <= it <= 3

// The counts are for 2026 to 2029. The span began last year, and ends next year.
test "each year that's left of the span gets a note unless it has two or more clock changes" (
  counts: [ChangeCount; 4],
) {
  with_server(() => {
    var table = "ZONE drawn +00:00", ahead = 0, notes = List<Text>()
    for i, count in counts {
      year = 2026 + i
      for at in ["01-01T00:00Z", "12-31T23:58Z", "12-31T23:59Z"][..count] {
        ahead = 1 - ahead
        table.add(" {year}-{at} +0{ahead}:00")
      }

      if year < 2027 or year > 2028 or counts.all(each_count => each_count == 0) { continue }
      if count == 0 { notes.push("NOTE the zone has no clock changes in {year}") }
      if count == 1 {
        notes.push("NOTE the zone has only one clock change in {year}")
      }
    }

    draft("ann", "job", table, "2026-06-01 2028-06-01")
    expect previewed("ann", "NOTE") == notes
    expect status("ann", "ACCEPT") == "OK"
  })
}

test "the preview says when a job to avoid has been deleted" {
  with_server(() => {
    publish("bob", "backup", london, all_of_2027)
    draft("ann", "job", london, all_of_2027, ["ADD AVOID backup", "DELETE SCHEDULE backup"])
    expect previewed("ann", "NOTE")
      == ["NOTE backup isn't published, so overlaps with it aren't checked"]
  })
}
