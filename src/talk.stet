// Handles one connection. A change gets its reply only once it's safely on disk.
import error
import net
import server/listener
import server/rules
import ./protocol { Update }
import ./queries
import ./refusal { Refusal }
import ./reply
import ./state { State, database }

const max_line_size = 8_192  // This fits a zone's longest table.

pub const options: listener.Options = listener.Options {
  idle_timeout: 1h,
  request_read_timeout: 5m,
  shutdown_timeout: 4s,
}

pub fn handle_connection(edit connection: listener.Connection) {
  loop {
    connection.mark_idle()  // A shutdown doesn't wait for a connection that is between requests.
    line = connection.read_line(max_line_size)
    if line.trim().is_empty() { continue }
    text = respond(line) catch e {
      match e {
        Refusal(refusal) => {
          // The client may be speaking another protocol, so its later lines mustn't run.
          if refusal.code is :unknown { return connection.send(reply.refused(refusal)) }
          reply.refused(refusal)
        }
        error.Error(failure) => unsaved(failure)
      }
    }

    connection.send(text)
  }
}

fn respond(line: [u8]) -> Text {
  match protocol.parse(line) {
    :query(query) => queries.answer(database.state(), query)
    :update(update) => {
      database.change(rules.no_caller(), (state, _) => apply(edit state, update))
      reply.ok()
    }
  }
}

fn apply(edit state: State, update: Update) {
  match update {
    :put_zone(name, zone) => state.put_zone(name, zone)
  }
}

fn unsaved(failure: error.Error) -> Text {
  Log.line("can't save a change: {failure}")
  if failure.had_no_effect() { return reply.refused(Refusal(:down, "nothing was saved")) }
  reply.refused(Refusal(:unsure, "that may or may not have been saved"))
}

pub fn send_goodbye(socket: net.Conn, reason: listener.EndReason) {
  match reason {
    :full => _ = Net.write(socket, "BYE the server is full\n")
    :idle => _ = Net.write(socket, "BYE idle for too long\n")
    :draining => _ = Net.write(socket, "BYE the server is stopping\n")
    :too_long => _ = Net.write(socket, "BYE a line can have at most {max_line_size} bytes\n")
    :stopped(_) | :closed | :aborted => {}
  }
}
