// These tests run the real main on a simulated network, disk and clock.
import server/scenarios { power_loss, set_disk_fault, start, write_bytes }

with scenarios

const london = "ZONE london +00:00 2027-03-28T01:00Z +01:00 2027-10-31T01:00Z +00:00"

// Starts the server, and logs in on the connections "ann" and "bob".
fn with_server(scenario: fn()) {
  operators = "OPERATORS=ann:{token_of("ann")},bob:{token_of("bob")}"
  scenarios.run(main, settings: ["--listen", "127.0.0.1:8090", operators], () => {
    for operator in ["ann", "bob"] { log_in(operator) }
    scenario()
  })
}

fn token_of(operator: Str) -> Text { "Token-For-Tests-{operator}" }

fn log_in(operator: Str) {
  expect send(operator, "LOGIN {token_of(operator)}") == "OK {operator}"
}

// Sends a request on the named connection, which stays open. Returns the reply, which is empty if
// there wasn't one.
fn send(connection: Str, request: Str) -> Text {
  write_bytes(connection, "{request}\n", 10s).bytes().utf8_lossy().trim_end()
}

// Returns the start of the reply's last line, such as "OK" or "ERR bad".
fn status(connection: Str, request: Str) -> Text {
  reply = send(connection, request)
  match (reply.lines().last() else "").words().list() {
    ["OK", ..] => "OK"
    ["ERR", code, ..] => "ERR {code}"
    else => reply
  }
}

// Sends requests that must all succeed.
fn send_all(connection: Str, requests: [Str]) {
  for request in requests {
    expect (request, status(connection, request)) == (request, "OK")
  }
}

// ## Connections

test "a stranger's line that isn't a command closes the connection, and later lines aren't run" {
  with_server(() => {
    reply = write_bytes("stranger", "HELLO\nZONES\n", 1s)
    expect reply.bytes() == "ERR unknown that isn't a command\n"
    expect reply.is_closed()
  })
}

test "an operator's typing mistake doesn't close the connection" {
  with_server(() => {
    expect status("ann", "ZOENS") == "ERR unknown"
    expect status("ann", "\r\nZONES\r") == "OK"
    expect write_bytes("ann", "QUIT\n", 1s).is_closed()
  })
}

test "a wrong token closes the connection" {
  with_server(() => {
    reply = write_bytes("stranger", "LOGIN {token_of("ann").lower_ascii()}\n{london}\n", 1s)
    expect reply.bytes() == "ERR denied that isn't an operator's token\n"
    expect reply.is_closed()
  })
}

test "only an operator can change anything" {
  with_server(() => {
    for request in [london, "HOLIDAY uk 2027-12-25", "DELETE HOLIDAY uk 2027-12-25", "OPEN job"] {
      expect status("stranger", request) == "ERR denied"
    }

    expect send("stranger", "ZONES") == "OK"
  })
}

test "HELP lists the commands" {
  with_server(() => {
    expect send("stranger", "HELP").contains("\n# ADD|DROP RULE")
  })
}

// ## Zones

test "a zone survives a power failure" {
  with_server(() => {
    expect send("ann", london) == "OK"
    power_loss()
    start([])
    expect send("reader", "zones") == "ZONE london\nOK"
    expect send("reader", "zone London") == """
      OFFSET +00:00
      CHANGE 2027-03-28T01:00Z +01:00
      CHANGE 2027-10-31T01:00Z +00:00
      OK
      """
  })
}

test "a table is refused if it's out of order, cut short or skips a whole day" {
  with_server(() => {
    for table in [
      "+00:00 2027-10-31T01:00Z +00:00 2027-03-28T01:00Z +01:00",
      "+00:00 2027-03-28T01:00Z +01:00 2027-03-28T01:00Z +02:00",
      "+00:00 2027-03-28T01:00Z",
      "-10:00 2027-12-30T10:00Z +14:00",
    ] {
      expect status("ann", "ZONE odd {table}") == "ERR bad"
    }

    expect status("ann", "ZONE odd") == "ERR missing"
  })
}

test "a change that can't be saved isn't visible" {
  with_server(() => {
    set_disk_fault(:full)
    expect status("ann", london) == "ERR down"
    expect send("reader", "ZONES") == "OK"
  })
}

// ## Calendars

test "holidays are added, renamed and deleted, and are listed in order" {
  with_server(() => {
    for request in [
      "HOLIDAY uk 2027-12-28",
      "HOLIDAY uk 2027-12-27 Xmas",
      "HOLIDAY uk 2027-12-27 Christmas Day",
      "HOLIDAY uk 2027-01-01 New Year",
      "DELETE HOLIDAY uk 2027-01-01",
    ] {
      expect send("ann", request) == "OK"
    }

    expect send("reader", "CALENDARS") == "CALENDAR uk\nOK"
    expect send("reader", "CALENDAR uk")
      == "HOLIDAY 2027-12-27 Christmas Day\nHOLIDAY 2027-12-28\nOK"
    expect status("ann", "DELETE HOLIDAY uk 2027-01-01") == "ERR missing"
    expect status("ann", "HOLIDAY uk 2027-02-29") == "ERR bad"
    expect status("ann", "HOLIDAY uk 2027-02-28 \u{1b}[2J") == "ERR bad"
  })
}

// ## Drafts

test "SHOW lists the commands that rebuild a draft" {
  with_server(() => {
    send_all("ann", [
      london,
      "HOLIDAY uk 2027-12-27",
      "OPEN payroll",
      "set zone London",
      "SET SPAN 2027-01-01 2027-12-31",
      "SET DURATION 1h30m",
      "SET WEEKEND sat,fri,sat",
      "ADD RULE weekly thu,mon AT 09:00",
      "ADD RULE monthly last workday AT 18:00",
      "DROP RULE weekly mon,thu AT 09:00",
      "ADD CALENDAR uk",
      "ADD CALENDAR uk",
      "ADD EXCLUDED 2027-08-01 2027-08-09",
      "DROP EXCLUDED 2027-08-08",
      "ADD CANCELED 2027-06-30",
    ])

    shown = send("ann", "SHOW")
    expect shown == """
      SET ZONE london
      SET SPAN 2027-01-01 2027-12-31
      SET DURATION 90m
      SET WEEKEND fri,sat
      ADD RULE monthly last workday AT 18:00
      ADD CALENDAR uk
      ADD EXCLUDED 2027-08-01 2027-08-07
      ADD EXCLUDED 2027-08-09
      ADD CANCELED 2027-06-30
      OK payroll
      """

    expect send("bob", "OPEN payroll") == "OK new"
    send_all("bob", shown.lines().filter(line => not line.starts_with("OK")))
    expect send("bob", "SHOW") == shown
  })
}

test "an edit that's refused leaves the draft as it was" {
  with_server(() => {
    expect status("ann", "SET DURATION 5m") == "ERR mode"
    expect send("ann", "OPEN job") == "OK new"
    for (request, code) in [
      ("OPEN other", "mode"),
      ("SET ZONE nowhere", "missing"),
      ("ADD CALENDAR nowhere", "missing"),
      ("DROP CANCELED 2027-01-01", "missing"),
      ("SET SPAN 2027-01-02 2027-01-01", "bad"),
      ("SET SPAN 2027-01-01 2037-12-31", "full"),
      ("SET DURATION 90s", "bad"),
      ("SET DURATION 0m", "bad"),
      ("SET DURATION 745h", "bad"),
      ("SET WEEKEND sat,", "bad"),
      ("ADD EXCLUDED 1970-01-01 9998-12-31", "full"),
    ] {
      expect (request, status("ann", request)) == (request, "ERR {code}")
    }

    expect send("ann", "SHOW") == "SET WEEKEND sat,sun\nOK job"
    send_all("ann", ["CLOSE", "OPEN other"])
  })
}
