// Connecting, logging in and stopping. The scenes of every other topic are in scenes/.
import server/scenarios { checkpoint, close, send_sigterm, wait, write_bytes }
import ./scenes/console {
  all_of_2027, log_in, london, publish, receive, send, send_all, set_clock, status, token_of,
  with_server, with_winter_holidays,
}

with scenarios

test "a stranger's line that isn't a command closes the connection, and later lines aren't run" {
  with_server(() => {
    reply = write_bytes("stranger", "HELLO\nZONES\n", 1s)
    expect reply.bytes() == "ERR unknown that isn't a command\n"
    expect reply.is_closed()
  })
}

test "an operator's typing mistake doesn't close the connection" {
  with_server(() => {
    expect status("ann", "ZOENS") == "ERR unknown"
    expect status("ann", "\r\nZONES\r") == "OK"
    expect write_bytes("ann", "QUIT\n", 1s).is_closed()
  })
}

test "a wrong token closes the connection" {
  with_server(() => {
    reply = write_bytes("stranger", "LOGIN {token_of("ann").lower_ascii()}\n{london}\n", 1s)
    expect reply.bytes() == "ERR denied that isn't an operator's token\n"
    expect reply.is_closed()
  })
}

test "only an operator can change anything" {
  with_server(() => {
    for request in [
      london,
      "HOLIDAY uk 2027-12-25",
      "DELETE HOLIDAY uk 2027-12-25",
      "DELETE ZONE london",
      "DELETE CALENDAR uk",
      "DELETE SCHEDULE job",
      "OPEN job",
      "REFRESH",
      "VIEW job",
      "LIST changes",
      "ACCEPT",
    ] {
      expect status("stranger", request) == "ERR denied"
    }

    expect send("stranger", "ZONES") == "OK"
  })
}

// Returns all that a stranger is told while Ann has this token, and these edits in her draft.
fn seen_by_stranger(token: Str, edits: [Str]) -> List<Text> {
  var replies = List<Text>()
  scenarios.run(main, settings: ["--listen", "127.0.0.1:8090", "OPERATORS=ann:{token}"], () => {
    set_clock("2027-01-01T00:00:00Z")
    send_all("ann", ["LOGIN {token}"])
    publish("ann", "job", london, all_of_2027, ["ADD RULE once 2027-03-01 AT 09:00"])
    send_all("ann", edits)
    for i, request in [
      "HELP",
      "ZONES",
      "CALENDARS",
      "SCHEDULES",
      "TIMETABLE job",
      "TIMETABLE plan",
      "WATCH plan 1",
      "OPEN job",
      "SHOW",
      "PREVIEW",
      "NEXT",
      "ACCEPT",
      "LOGIN",
      "LOGIN {token_of("an")}",
    ] {
      replies.push(send("stranger{i}", request))
    }
  })

  replies
}

test "a stranger learns nothing of a token or a draft" {
  name = each("job", "plan")
  edits: List<Text> = ["OPEN {name}", "ADD RULE daily AT 10:00", "SET DURATION 5m"]
  expect seen_by_stranger(token_of("ann"), edits.map(line => line[..]))
    == seen_by_stranger("Quite-Another-Token-Altogether", [])
}

test "an hour of silence closes a connection, even a watcher's, and its draft is lost" {
  with_winter_holidays(() => {
    send_all("ann", ["OPEN job", "SET DURATION 5m"])
    expect send("follower", "WATCH job 0") == ""
    wait(58m)
    expect receive("ann") == "" and receive("follower") == ""
    wait(2m + 50s)  // With the seconds spent listening, that's just under 61 minutes.
    for connection in ["ann", "follower"] {
      expect receive(connection) == "BYE idle for too long\n"
    }

    close("ann")
    log_in("ann")
    expect status("ann", "SHOW") == "ERR mode"
    expect send("ann", "OPEN job") == "OK new"
  })
}

test "a shutdown doesn't wait for a watcher or an open draft" {
  with_server(() => {
    send_all("ann", ["OPEN job"])
    expect send("follower", "WATCH job 0") == ""
    since = checkpoint()
    send_sigterm()
    expect since.exit_codes() == [0]
    expect checkpoint().at - since.at < 3_000
    expect receive("follower") == "BYE the server is stopping\n"
  })
}

test "HELP lists the commands" {
  with_server(() => {
    expect send("stranger", "HELP").contains("\n# ADD|DROP RULE")
    expect send("stranger", "HELP").contains("\n# REFRESH [name]")
    expect send("stranger", "HELP").contains("\n# SET DELAY 30m")
  })
}
