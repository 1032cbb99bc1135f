// The largest sizes, and the first and last dates.
import server/scenarios
import ./console {
  all_of_2027, draft, dropped_lines, london, overlap_note, passed_note, previewed, published_starts,
  published_times, restart, send, send_all, set_clock, status, utc, with_long_pay, with_server,
}

with scenarios

test "the longest run can start in the last minute of the last day, in the furthest zone" {
  with_server(() => {
    draft("ann", "job", "ZONE far +05:00 9998-12-31T23:59Z -18:00", "9998-12-31 9998-12-31", [
      "SET DURATION 744h",
      "ADD RULE daily AT 23:59 OR previous",
    ])
    expect previewed("ann", "RUN")
      == ["RUN 9998-12-31T18:59Z 9999-01-31T18:59Z thu 9998-12-31T23:59+05:00 repeated-time"]

    send_all("ann", ["ZONE far -18:00", "PREVIEW", "ACCEPT"])
    expect published_times("job") == ["RUN 9999-01-01T17:59Z 9999-02-01T17:59Z"]
  })
}

test "a job can have a run in progress from each minute of 31 days, and remembers them all" {
  set_time_limit(120s)
  with_long_pay(() => {
    draft("ann", "job", utc, "2030-04-30 2030-06-02", [
      "ADD RULE once 2030-05-01 AT 00:00",
      "SET DURATION 744h",
    ])
    for rule in 0..5 {
      times = List
        .filled_by(288, i => rule * 288 + i)
        .map(minute => "{(minute / 60).zero_pad(2)}:{(minute % 60).zero_pad(2)}")
      send_all("ann", ["ADD RULE daily AT {times.join(",")}"])
    }

    send_all("ann", ["PREVIEW", "ACCEPT"])
    set_clock("2030-05-31T12:00:00Z")
    send_all("ann", ["OPEN job", "PREVIEW"])
    expect send("ann", "ACCEPT").ends_with(" runs=3599") and published_starts("backup").size == 1
    restart()
    send_all("ann", ["OPEN job", "ADD AVOID backup"])
    expect previewed("ann", "NOTE")
      == [overlap_note("2030-04-30T23:01Z", "backup", "2030-05-31T23:00Z")]
  })
}

test "a rule can have 288 times, and a line 8,192 bytes" {
  with_server(() => {
    times = List.filled_by(289, i => "0{i / 60}:{(i % 60).zero_pad(2)}")
    send_all("ann", ["OPEN job", "ADD RULE daily AT {times[..288].join(",")}"])
    expect status("ann", "ADD RULE daily AT {times.join(",")}") == "ERR full"
    expect send("ann", "ZONES".pad_end(8_192)) == "OK"
    expect send("ann", "ZONES".pad_end(8_193)) == "BYE a line can have at most 8192 bytes"
  })
}

test "a span that's over, or has no working day, has no runs" {
  with_server(() => {
    (edit_to_try, note) = each(
      ("SET SPAN 1970-01-01 1970-01-31", passed_note("1970-01-30T00:00Z") + "\n"),
      ("SET WEEKEND mon,tue,wed,thu,fri,sat,sun", ""),
    )
    draft("ann", "job", london, all_of_2027, ["ADD RULE daily AT 00:00 OR next", edit_to_try])
    expect send("ann", "PREVIEW").starts_with("{note}OK list=runs page=1/1 runs=0 ")
  })
}

test "a run can be delayed past the last day, and none comes from before the first" {
  with_server(() => {
    draft("ann", "job", "ZONE far -18:00", "9998-12-31 9998-12-31")
    send_all("ann", ["SET DURATION 744h", "ADD RULE daily AT 23:59 OR previous", "SET DELAY 6h"])
    expect previewed("ann", "RUN")
      == ["RUN 9999-01-01T23:59Z 9999-02-01T23:59Z fri 9999-01-01T05:59-18:00 delayed=360m"]

    send_all("ann", ["SET SPAN 1970-01-01 1970-01-01"])
    expect previewed("ann", "NOTE") == [passed_note("1970-01-02T23:59Z")]
    expect dropped_lines() == ["DROPPED 1970-01-01 thu time-passed"]
  })
}
