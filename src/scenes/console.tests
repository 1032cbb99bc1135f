// What every scene uses. A scene runs the real main on a simulated network, disk and clock, and
// talks to it as a client would.
import time
import server/scenarios { checkpoint, close, move_clock, power_loss, start, write_bytes }
import ../main

// ## The server

// Starts the server at the beginning of 2027, and logs in on the connections "ann" and "bob".
pub fn with_server(scenario: fn()) {
  operators = "OPERATORS=ann:{token_of("ann")},bob:{token_of("bob")}"
  scenarios.run(main.main, settings: ["--listen", "127.0.0.1:8090", operators], () => {
    set_clock("2027-01-01T00:00:00Z")
    for operator in ["ann", "bob"] { log_in(operator) }
    scenario()
  })
}

// Starts the server on 1 March 2030, with Christmas Day and the next New Year's Day in uk.
pub fn with_winter_holidays(scenario: fn()) {
  with_server(() => {
    set_clock("2030-03-01T12:00:00Z")
    send_all("ann", [utc, "HOLIDAY uk 2030-12-25", "HOLIDAY uk 2031-01-01"])
    scenario()
  })
}

pub fn set_clock(text: Str) {
  wanted = time.parse(text) else panic("bad time")
  move_clock(wanted - Moment.from_ms(checkpoint().at))
}

// Cuts the power, starts the server again, and replaces the connections that died with it.
pub fn restart() {
  power_loss()
  start([])
  _ = receive("reader")  // A scene can only close a connection that it has used.
  for connection in ["ann", "bob", "reader"] { close(connection) }
  for operator in ["ann", "bob"] { log_in(operator) }
}

pub fn token_of(operator: Str) -> Text { "Token-For-Tests-{operator}" }

pub fn log_in(operator: Str) {
  expect send(operator, "LOGIN {token_of(operator)}") == "OK {operator}"
}

// ## Sending requests

// Sends a request on the named connection, which stays open. Returns the reply, which is empty if
// there wasn't one.
pub fn send(connection: Str, request: Str) -> Text {
  write_bytes(connection, "{request}\n", 10s).bytes().utf8_lossy().trim_end()
}

// Returns the start of the reply's last line, such as "OK" or "ERR bad".
pub fn status(connection: Str, request: Str) -> Text {
  reply = send(connection, request)
  match (reply.lines().last() else "").words().list() {
    ["OK", ..] => "OK"
    ["ERR", code, ..] => "ERR {code}"
    else => reply
  }
}

// Sends requests that must all succeed.
pub fn send_all(connection: Str, requests: [Str]) {
  for request in requests {
    expect (request, status(connection, request)) == (request, "OK")
  }
}

// Returns what has arrived on a connection, without sending anything.
pub fn receive(connection: Str) -> Text { write_bytes(connection, "", 1s).bytes().utf8_lossy() }

// ## Setting up a job

pub const utc = "ZONE utc +00:00"
pub const london = "ZONE london +00:00 2027-03-28T01:00Z +01:00 2027-10-31T01:00Z +00:00"
pub const london_2030 = "ZONE london +00:00 2030-03-31T01:00Z +01:00 2030-10-27T01:00Z +00:00"

pub const all_of_2027 = "2027-01-01 2027-12-31"
pub const all_of_may = "2030-05-01 2030-05-31"
pub const may_and_june = "2030-05-01 2030-06-30"
pub const all_of_december = "2030-12-01 2030-12-31"
pub const christmas_weeks = "2030-12-16 2030-12-30"  // The 25th is a Wednesday.

pub const friday_off = "HOLIDAY uk 2030-05-31"

// Saves a zone, which is given as its ZONE command, and opens a job in it. Its runs take half an
// hour. Anything else that it has, such as a rule or a calendar, is in the edits.
pub fn draft(operator: Str, name: Str, zone: Str, span: Str, edits: [Str] = []) {
  send_all(operator, [zone, "OPEN {name}", "SET ZONE {zone.words().list()[1]}"])
  send_all(operator, ["SET SPAN {span}", "SET DURATION 30m"])
  send_all(operator, edits)
}

// Makes that draft, and publishes it with a plain ACCEPT.
pub fn publish(operator: Str, name: Str, zone: Str, span: Str, edits: [Str] = []) {
  draft(operator, name, zone, span, edits + ["PREVIEW", "ACCEPT"])
}

// Starts as with_winter_holidays does, and publishes pay, which runs from 18:00 to 02:00 on
// 31 May, and backup, which is due at 23:00 then. Neither avoids the other.
pub fn with_long_pay(scenario: fn()) {
  with_winter_holidays(() => {
    publish("ann", "pay", utc, may_and_june, [
      "ADD RULE monthly last workday AT 18:00",
      "SET DURATION 8h",
    ])
    publish("ann", "backup", utc, may_and_june, ["ADD RULE once 2030-05-31 AT 23:00"])
    scenario()
  })
}

// ## Reading replies

// Returns the lines of a reply that begin with a word.
pub fn lines_of(reply: Str, word: Str) -> List<Text> {
  reply.lines().filter(line => line.starts_with("{word} ")).map(line => Text(line))
}

// Returns the lines that begin with a word, from the first page of a new preview.
pub fn previewed(operator: Str, word: Str) -> List<Text> {
  lines_of(send(operator, "PREVIEW"), word)
}

// Pages through a new preview, and returns each run's line as far as its start and its end.
pub fn previewed_times(operator: Str) -> List<Text> {
  var lines = List<Text>(), page = send(operator, "PREVIEW")
  while not page.starts_with("ERR") {
    for line in lines_of(page, "RUN") { lines.push(line.words().list()[..3].join(" ")) }
    page = send(operator, "NEXT")
  }

  lines
}

// Returns a new preview's notes, and then its counts.
pub fn notes_and_counts() -> List<Text> {
  page = send("ann", "PREVIEW")
  lines_of(page, "NOTE") + lines_of(page, "OK").map(line => line.words().list()[3..].join(" "))
}

pub fn dropped_lines() -> List<Text> { lines_of(send("ann", "LIST dropped"), "DROPPED") }

pub fn published_times(name: Str) -> List<Text> {
  lines_of(send("reader", "TIMETABLE {name}"), "RUN")
}

pub fn published_starts(name: Str) -> List<Text> {
  published_times(name).map(line => Text(line[4..21]))
}

pub fn outdated_jobs() -> List<Text> {
  lines_of(send("reader", "SCHEDULES"), "SCHEDULE")
    .filter(line => line.ends_with(" outdated"))
    .map(line => Text(line.words().list()[1]))
}

// ## A preview's notes

pub fn second_run_note(start: Str, last: Str) -> Text {
  "NOTE today's run at {start} is new, and the job already had one at {last}"
}

pub fn repeat_note(start: Str, last: Str) -> Text {
  "NOTE the run at {start} may repeat the one at {last}"
}

pub fn passed_note(start: Str) -> Text {
  "NOTE the run at {start} has passed, and the job didn't run then"
}

pub fn overlap_note(since: Str, rival: Str, start: Str) -> Text {
  "NOTE the run in progress since {since} overlaps {rival}@{start}"
}

pub fn delay_note(days: Int, first: Str) -> Text {
  "NOTE the delay drops or moves runs before excluded days: days={days} first={first}"
}
