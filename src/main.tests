// These tests run the real main on a simulated network, disk and clock.
import server/scenarios { power_loss, set_disk_fault, start, write_bytes }

with scenarios

const london = "ZONE london +00:00 2027-03-28T01:00Z +01:00 2027-10-31T01:00Z +00:00"

fn with_server(scenario: fn()) {
  scenarios.run(main, settings: ["--listen", "127.0.0.1:8090"], scenario)
}

// Sends a request on the named connection, which stays open. Returns the reply, which is empty if
// there wasn't one.
fn send(connection: Str, request: Str) -> Text {
  write_bytes(connection, "{request}\n", 10s).bytes().utf8_lossy().trim_end()
}

// Returns the start of the reply's last line, such as "OK" or "ERR bad".
fn status(connection: Str, request: Str) -> Text {
  reply = send(connection, request)
  match (reply.lines().last() else "").words().list() {
    ["OK", ..] => "OK"
    ["ERR", code, ..] => "ERR {code}"
    else => reply
  }
}

// ## Connections

test "a line that isn't a command closes the connection, and the lines after it aren't run" {
  with_server(() => {
    reply = write_bytes("stranger", "HELLO\nZONES\n", 1s)
    expect reply.bytes() == "ERR unknown that isn't a command\n"
    expect reply.is_closed()
  })
}

// ## Zones

test "a zone survives a power failure" {
  with_server(() => {
    expect send("ann", london) == "OK"
    power_loss()
    start([])
    expect send("reader", "zones") == "ZONE london\nOK"
    expect send("reader", "zone London") == """
      OFFSET +00:00
      CHANGE 2027-03-28T01:00Z +01:00
      CHANGE 2027-10-31T01:00Z +00:00
      OK
      """
  })
}

test "a table is refused if it's out of order, cut short or skips a whole day" {
  with_server(() => {
    for table in [
      "+00:00 2027-10-31T01:00Z +00:00 2027-03-28T01:00Z +01:00",
      "+00:00 2027-03-28T01:00Z +01:00 2027-03-28T01:00Z +02:00",
      "+00:00 2027-03-28T01:00Z",
      "-10:00 2027-12-30T10:00Z +14:00",
    ] {
      expect status("ann", "ZONE odd {table}") == "ERR bad"
    }

    expect status("ann", "ZONE odd") == "ERR missing"
  })
}

test "a change that can't be saved isn't visible" {
  with_server(() => {
    set_disk_fault(:full)
    expect status("ann", london) == "ERR down"
    expect send("reader", "ZONES") == "OK"
  })
}
