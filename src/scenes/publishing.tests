// Accepting a draft, following its timetable, and deleting what's saved.
import tasks
import server/scenarios
import ./console {
  all_of_2027, all_of_may, draft, lines_of, london, previewed, previewed_times, publish,
  published_times, receive, restart, second_run_note, send, send_all, set_clock, status, utc,
  with_server, with_winter_holidays,
}

with scenarios

// ## Accepting

test "the published times are exactly those previewed, even after a power failure" {
  with_server(() => {
    draft("ann", "job", london, all_of_2027, [
      "ADD RULE daily AT 01:30",
      "ADD RULE monthly last workday AT 18:00",
    ])
    expect status("ann", "ACCEPT") == "ERR mode"
    times = previewed_times("ann")
    expect status("reader", "TIMETABLE job") == "ERR missing"
    expect send("ann", "ACCEPT") == "OK version=2 runs=377"
    expect status("ann", "SHOW") == "ERR mode"

    restart()
    expect times.size == 377 and published_times("job") == times
    expect send("reader", "TIMETABLE job 2027-01-29T01:30Z 2") == """
      RUN 2027-01-29T18:00Z 2027-01-29T18:30Z
      RUN 2027-01-30T01:30Z 2027-01-30T02:00Z
      OK version=2 runs=377 through=2027-12-31
      """
  })
}

test "a follower that asks for a few runs at a time gets each run once" {
  with_server(() => {
    publish("ann", "job", london, all_of_2027, ["ADD RULE monthly last sun AT 01:30,01:31"])
    count = each(1, 5, 23, 24)
    var found = List<Text>(), after = "1970-01-01T00:00Z"
    loop {
      lines = lines_of(send("reader", "TIMETABLE job {after} {count}"), "RUN")
      expect lines.size == min(count, 23 - found.size)
      after = (lines.last() else break).words().list()[1]
      found.extend(lines)
    }

    expect found == published_times("job")
    expect lines_of(send("reader", "TIMETABLE job 2027-01-31T01:30Z"), "RUN") == found[1..]
    expect lines_of(send("reader", "TIMETABLE job 2027-01-31T01:29Z 0"), "RUN") == []
  })
}

test "a preview can't be accepted once its zone or its calendar has changed" {
  with_server(() => {
    draft("ann", "job", london, all_of_2027, [
      "HOLIDAY uk 2027-12-27",
      "ADD CALENDAR uk",
      "ADD RULE daily AT 09:00",
    ])
    send_all("ann", ["PREVIEW"])
    send_all("bob", [
      each("HOLIDAY uk 2027-05-03", "DELETE HOLIDAY uk 2027-12-27", "ZONE london +01:00"),
    ])
    expect status("ann", "ACCEPT") == "ERR stale"

    // What the preview didn't use doesn't matter, and nor does loading the same data again.
    send_all("bob", [london, "HOLIDAY uk 2027-12-27"])
    send_all("ann", ["PREVIEW"])
    send_all("bob", [london, "HOLIDAY uk 2027-12-27", "HOLIDAY us 2027-07-05"])
    expect status("ann", "ACCEPT") == "OK"
  })
}

test "a preview can't be accepted once its first run has passed, or after an edit" {
  with_server(() => {
    draft("ann", "job", london, all_of_2027, [
      "ADD RULE daily AT 00:30",
      "PREVIEW",
      "ADD CANCELED 2027-06-01",
    ])
    expect status("ann", "ACCEPT") == "ERR mode"
    send_all("ann", ["PREVIEW"])
    set_clock("2027-01-01T00:30:00Z")
    expect status("ann", "ACCEPT") == "ERR stale"
    send_all("ann", ["PREVIEW", "ACCEPT"])
    expect published_times("job")[0] == "RUN 2027-01-02T00:30Z 2027-01-02T01:00Z"
  })
}

test "a preview can't be accepted once a run that it would take away has begun" {
  with_server(() => {
    publish("ann", "job", london, all_of_2027, ["ADD RULE daily AT 01:30"])
    set_clock("2027-01-01T00:55:00Z")
    send_all("ann", ["OPEN job", "DROP RULE daily AT 01:30", "ADD RULE daily AT 03:00"])
    expect previewed("ann", "NOTE") == []

    set_clock("2027-01-01T01:30:00Z")
    expect status("ann", "ACCEPT") == "ERR stale"
    expect previewed("ann", "NOTE") == [second_run_note("2027-01-01T03:00Z", "2027-01-01T01:30Z")]

    expect status("ann", "ACCEPT") == "ERR repeats"
    expect status("ann", "ACCEPT ANYWAY") == "OK"
  })
}

test "a new holiday leaves a timetable as it was published, and marks it outdated" {
  with_server(() => {
    publish("ann", "job", london, all_of_2027, [
      "HOLIDAY uk 2027-12-27",
      "ADD CALENDAR uk",
      "ADD RULE daily AT 09:00",
    ])
    line = "SCHEDULE job version=3 runs=364 through=2027-12-31 accepted=2027-01-01T00:00Z by=ann"
    expect send("reader", "SCHEDULES") == "{line}\nOK"
    times = published_times("job")

    send_all("bob", ["HOLIDAY uk 2027-05-03"])
    expect send("reader", "SCHEDULES") == "{line} outdated\nOK"
    expect published_times("job") == times

    expect send("bob", "OPEN job") == "OK version=3"
    send_all("bob", ["PREVIEW"])
    expect send("bob", "ACCEPT") == "OK version=5 runs=363"
    expect send("reader", "SCHEDULES").ends_with("by=bob\nOK")
  })
}

test "when two operators accept the same schedule at once, one wins and the other is told" {
  with_server(() => {
    if each(true, false) { publish("ann", "job", london, all_of_2027) }
    operators: List<Text> = ["ann", "bob"]
    var previews = List<List<Text>>()
    for i, operator in operators {
      draft(operator, "job", london, all_of_2027, ["ADD RULE once 2027-03-0{i + 1} AT 09:00"])
      previews.push(previewed_times(operator))
    }

    replies = simulate(only: [], () => tasks.map(operators, operator => status(operator, "ACCEPT")))
    expect replies.sorted() == ["ERR conflict", "OK"]
    expect published_times("job") == previews[if replies[0] == "OK" { 0 } else { 1 }]
  })
}

test "when a holiday is saved during an ACCEPT, the timetable is refused or marked outdated" {
  with_server(() => {
    draft("ann", "job", london, all_of_2027, [
      "HOLIDAY uk 2027-12-27",
      "ADD CALENDAR uk",
      "ADD RULE daily AT 09:00",
    ])
    times = previewed_times("ann")
    (accepted, saved) = simulate(
      only: [],
      () => tasks.all(() => status("ann", "ACCEPT"), () => status("bob", "HOLIDAY uk 2027-05-03")),
    )

    expect saved == "OK"
    if accepted == "OK" {
      expect published_times("job") == times
      expect send("reader", "SCHEDULES").ends_with(" outdated\nOK")
    } else {
      expect accepted == "ERR stale" and send("reader", "SCHEDULES") == "OK"
    }
  })
}

test "whatever fails, a timetable is replaced whole or not at all, and a confirmed one is kept" {
  with_server(() => {
    publish("ann", "job", london, all_of_2027, ["ADD RULE monthly 1 day AT 09:00"])
    before = published_times("job")
    send_all("ann", ["OPEN job", "ADD RULE once 2027-03-05 AT 09:00"])
    after = previewed_times("ann")
    reply = simulate(() => status("ann", "ACCEPT"))

    found = lines_of(send("later", "TIMETABLE job"), "RUN")
    match reply {
      "OK" => expect found == after
      "ERR down" => expect found == before
      else => expect found == before or found == after
    }
  })
}

// ## Following a timetable

test "a watcher is told when its schedule is published, and not about other changes" {
  with_server(() => {
    expect send("follower", "WATCH job 0") == ""
    publish("bob", "other", london, all_of_2027)
    expect receive("follower") == ""
    publish("ann", "job", london, all_of_2027)
    expect receive("follower") == "OK version=3\n"

    // One that has fallen behind is told at once.
    expect send("follower", "WATCH job 0") == "OK version=3"
  })
}

test "a watcher's next line ends the wait, and is then answered" {
  with_server(() => {
    expect send("follower", "WATCH job 0") == ""
    expect send("follower", "ZONES") == "OK version=0\nOK"
  })
}

// ## Deleting

test "nothing can be deleted while it's in use" {
  with_server(() => {
    publish("ann", "job", london, all_of_2027, [
      "HOLIDAY uk 2027-12-27",
      "ADD CALENDAR uk",
      "ADD RULE daily AT 09:00",
    ])
    deletions: List<Str> = ["DELETE SCHEDULE job", "DELETE CALENDAR uk", "DELETE ZONE london"]
    for request in deletions { expect status("bob", request) == "ERR busy" }

    send_all("ann", ["OPEN job", "DROP RULE daily AT 09:00", "PREVIEW", "ACCEPT"])
    expect send("follower", "WATCH job 4") == ""
    send_all("bob", deletions)
    for request in deletions { expect status("bob", request) == "ERR missing" }
    expect receive("follower") == "OK version=0\n"
  })
}

test "a schedule can't be deleted while a run is going, even one of an earlier version" {
  with_server(() => {
    publish("ann", "backup", utc, "2030-05-15 2030-05-15", [
      "ADD RULE once 2030-05-15 AT 01:00",
      "SET DURATION 8h",
    ])
    set_clock("2030-05-15T02:00:00Z")
    expect status("bob", "DELETE SCHEDULE backup") == "ERR busy"

    if each(true, false) {
      set_clock("2030-05-15T03:00:00Z")
      send_all("ann", ["OPEN backup", "DROP RULE once 2030-05-15 AT 01:00", "SET DURATION 1m"])
      send_all("ann", ["PREVIEW", "ACCEPT"])
    }

    set_clock("2030-05-15T08:59:00Z")
    expect status("bob", "DELETE SCHEDULE backup") == "ERR busy"
    set_clock("2030-05-15T09:00:00Z")
    expect status("bob", "DELETE SCHEDULE backup") == "OK"
  })
}

test "a deleted schedule conflicts with its draft, and its last run is forgotten" {
  with_winter_holidays(() => {
    publish("ann", "job", utc, all_of_may, ["ADD RULE once 2030-05-15 AT 09:00"])
    set_clock("2030-05-15T12:00:00Z")
    send_all("ann", ["OPEN job", "ADD RULE once 2030-05-15 AT 18:00", "PREVIEW"])
    expect status("ann", "ACCEPT") == "ERR repeats"
    expect send("bob", "DELETE SCHEDULE job") == "OK"
    expect status("ann", "ACCEPT ANYWAY") == "ERR conflict"

    send_all("ann", ["CLOSE"])
    draft("ann", "job", utc, all_of_may, ["ADD RULE once 2030-05-15 AT 18:00"])
    expect previewed("ann", "NOTE") == [] and status("ann", "ACCEPT") == "OK"
  })
}

test "a preview can't be accepted once its calendar is deleted, even if the name is used again" {
  with_server(() => {
    draft("ann", "job", london, all_of_2027, [
      "HOLIDAY uk 2027-12-27",
      "ADD CALENDAR uk",
      "PREVIEW",
    ])
    send_all("bob", ["DELETE CALENDAR uk"])
    expect status("ann", "ACCEPT") == "ERR stale"
    send_all("bob", ["HOLIDAY uk 2027-12-28"])
    expect status("ann", "ACCEPT") == "ERR stale"
  })
}
