// Saving zones and holidays, and reading them back.
import server/scenarios { set_disk_fault }
import ./console { london, restart, send, status, with_server }

with scenarios

// ## Zones

test "a zone survives a power failure" {
  with_server(() => {
    expect send("ann", london) == "OK"
    restart()
    expect send("reader", "zones") == "ZONE london\nOK"
    expect send("reader", "zone London") == """
      OFFSET +00:00
      CHANGE 2027-03-28T01:00Z +01:00
      CHANGE 2027-10-31T01:00Z +00:00
      OK
      """
  })
}

test "a table is refused if it's out of order, cut short or skips a whole day" {
  with_server(() => {
    for table in [
      "+00:00 2027-10-31T01:00Z +00:00 2027-03-28T01:00Z +01:00",
      "+00:00 2027-03-28T01:00Z +01:00 2027-03-28T01:00Z +02:00",
      "+00:00 2027-03-28T01:00Z",
      "-10:00 2027-12-30T10:00Z +14:00",
    ] {
      expect status("ann", "ZONE odd {table}") == "ERR bad"
    }

    expect status("ann", "ZONE odd") == "ERR missing"
  })
}

test "a change that can't be saved isn't visible" {
  with_server(() => {
    set_disk_fault(:full)
    expect status("ann", london) == "ERR down"
    expect send("reader", "ZONES") == "OK"
  })
}

// ## Calendars

test "holidays are added, renamed and deleted, and are listed in order" {
  with_server(() => {
    for request in [
      "HOLIDAY uk 2027-12-28",
      "HOLIDAY uk 2027-12-27 Xmas",
      "HOLIDAY uk 2027-12-27 Christmas Day",
      "HOLIDAY uk 2027-01-01 New Year",
      "DELETE HOLIDAY uk 2027-01-01",
    ] {
      expect send("ann", request) == "OK"
    }

    expect send("reader", "CALENDARS") == "CALENDAR uk\nOK"
    expect send("reader", "CALENDAR uk")
      == "HOLIDAY 2027-12-27 Christmas Day\nHOLIDAY 2027-12-28\nOK"
    expect status("ann", "DELETE HOLIDAY uk 2027-01-01") == "ERR missing"
    expect status("ann", "HOLIDAY uk 2027-02-29") == "ERR bad"
    expect status("ann", "HOLIDAY uk 2027-02-28 \u{1b}[2J") == "ERR bad"
  })
}
