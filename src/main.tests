// These tests run the real main on a simulated network, disk and clock.
import server/scenarios { power_loss, set_disk_fault, start, write_bytes }

with scenarios

const london = "ZONE london +00:00 2027-03-28T01:00Z +01:00 2027-10-31T01:00Z +00:00"

// Starts the server, and logs in on the connections "ann" and "bob".
fn with_server(scenario: fn()) {
  operators = "OPERATORS=ann:{token_of("ann")},bob:{token_of("bob")}"
  scenarios.run(main, settings: ["--listen", "127.0.0.1:8090", operators], () => {
    for operator in ["ann", "bob"] { log_in(operator) }
    scenario()
  })
}

fn token_of(operator: Str) -> Text { "Token-For-Tests-{operator}" }

fn log_in(operator: Str) {
  expect send(operator, "LOGIN {token_of(operator)}") == "OK {operator}"
}

// Sends a request on the named connection, which stays open. Returns the reply, which is empty if
// there wasn't one.
fn send(connection: Str, request: Str) -> Text {
  write_bytes(connection, "{request}\n", 10s).bytes().utf8_lossy().trim_end()
}

// Returns the start of the reply's last line, such as "OK" or "ERR bad".
fn status(connection: Str, request: Str) -> Text {
  reply = send(connection, request)
  match (reply.lines().last() else "").words().list() {
    ["OK", ..] => "OK"
    ["ERR", code, ..] => "ERR {code}"
    else => reply
  }
}

// ## Connections

test "a stranger's line that isn't a command closes the connection, and later lines aren't run" {
  with_server(() => {
    reply = write_bytes("stranger", "HELLO\nZONES\n", 1s)
    expect reply.bytes() == "ERR unknown that isn't a command\n"
    expect reply.is_closed()
  })
}

test "an operator's typing mistake doesn't close the connection" {
  with_server(() => {
    expect status("ann", "ZOENS") == "ERR unknown"
    expect status("ann", "\r\nZONES\r") == "OK"
    expect write_bytes("ann", "QUIT\n", 1s).is_closed()
  })
}

test "a wrong token closes the connection" {
  with_server(() => {
    reply = write_bytes("stranger", "LOGIN {token_of("ann").lower_ascii()}\n{london}\n", 1s)
    expect reply.bytes() == "ERR denied that isn't an operator's token\n"
    expect reply.is_closed()
  })
}

test "only an operator can change anything" {
  with_server(() => {
    for request in [london, "HOLIDAY uk 2027-12-25", "DELETE HOLIDAY uk 2027-12-25"] {
      expect status("stranger", request) == "ERR denied"
    }

    expect send("stranger", "ZONES") == "OK"
  })
}

// ## Zones

test "a zone survives a power failure" {
  with_server(() => {
    expect send("ann", london) == "OK"
    power_loss()
    start([])
    expect send("reader", "zones") == "ZONE london\nOK"
    expect send("reader", "zone London") == """
      OFFSET +00:00
      CHANGE 2027-03-28T01:00Z +01:00
      CHANGE 2027-10-31T01:00Z +00:00
      OK
      """
  })
}

test "a table is refused if it's out of order, cut short or skips a whole day" {
  with_server(() => {
    for table in [
      "+00:00 2027-10-31T01:00Z +00:00 2027-03-28T01:00Z +01:00",
      "+00:00 2027-03-28T01:00Z +01:00 2027-03-28T01:00Z +02:00",
      "+00:00 2027-03-28T01:00Z",
      "-10:00 2027-12-30T10:00Z +14:00",
    ] {
      expect status("ann", "ZONE odd {table}") == "ERR bad"
    }

    expect status("ann", "ZONE odd") == "ERR missing"
  })
}

test "a change that can't be saved isn't visible" {
  with_server(() => {
    set_disk_fault(:full)
    expect status("ann", london) == "ERR down"
    expect send("reader", "ZONES") == "OK"
  })
}

// ## Calendars

test "holidays are added, renamed and deleted, and are listed in order" {
  with_server(() => {
    for request in [
      "HOLIDAY uk 2027-12-28",
      "HOLIDAY uk 2027-12-27 Xmas",
      "HOLIDAY uk 2027-12-27 Christmas Day",
      "HOLIDAY uk 2027-01-01 New Year",
      "DELETE HOLIDAY uk 2027-01-01",
    ] {
      expect send("ann", request) == "OK"
    }

    expect send("reader", "CALENDARS") == "CALENDAR uk\nOK"
    expect send("reader", "CALENDAR uk")
      == "HOLIDAY 2027-12-27 Christmas Day\nHOLIDAY 2027-12-28\nOK"
    expect status("ann", "DELETE HOLIDAY uk 2027-01-01") == "ERR missing"
    expect status("ann", "HOLIDAY uk 2027-02-29") == "ERR bad"
    expect status("ann", "HOLIDAY uk 2027-02-28 \u{1b}[2J") == "ERR bad"
  })
}
