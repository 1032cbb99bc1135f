// Handles one connection. A change gets its reply only once it's safely on disk.
import error
import net
import server/auth_throttle
import server/config
import server/listener
import server/rules
import server/saved_state
import ./dates
import ./editor { Editor }
import ./names { Name }
import ./protocol { Request, Update }
import ./queries
import ./refresh_pages
import ./refusal { Refusal }
import ./reply
import ./state { State, database }

const max_line_size = 8_192  // This fits a zone's longest table.

pub const options: listener.Options = listener.Options {
  idle_timeout: 1h,
  request_read_timeout: 5m,
  shutdown_timeout: 4s,
}

// What a connection remembers between requests.
type Session {
  operator: Text? = none,
  editor: Editor = Editor(),
  next_line: List<u8>? = none,
  is_over: Bool = false,
}

pub fn handle_connection(edit connection: listener.Connection, tokens: config.Tokens) {
  var session = Session {}
  while not session.is_over {
    connection.mark_idle()  // A shutdown doesn't wait for a connection that is between requests.
    line = session.next_line.take() else connection.read_line(max_line_size)
    if line.trim().is_empty() { continue }
    text = session.respond(edit connection, tokens, protocol.parse(line)) catch e {
      match e {
        Refusal(refusal) => session.refuse(line, refusal)
        error.Error(failure) => unsaved(failure)
        listener.EndReason(reason) => fail reason
      }
    }

    connection.send(text)
  }
}

fn Session.respond(
  edit self,
  edit connection: listener.Connection,
  tokens: config.Tokens,
  request: Request,
) -> Text {
  // Only an operator saves anything, and is only told that it's done once it's on disk.
  claim before saved_state.Database.change(_, _, _) { old @operator is not none }
  claim if succeeds and request is :update(_) | :accept(_) {
    saved_state.Database.change returned _
  }

  // Only a valid token makes an operator.
  claim if @operator != old @operator {
    any auth_throttle.verify_token_text(_, _, _) returned :valid(name) { @operator == name }
  }

  match request {
    :quit => {
      @is_over = true
      reply.ok()
    }
    :login(token) => @log_in(connection.socket, token, tokens)
    :watch(name, known_version) => @watch(edit connection, name, known_version)
    :query(query) => {
      connection.reserve_memory(queries.memory_for(database.state(), query))
      queries.answer(database.state(), query)
    }
    :update(update) => {
      _ = @require_operator()
      connection.flush()
      database.change(rules.no_caller(), (state, tx) => apply(edit state, update, tx.now))
      reply.ok()
    }
    :editor(command) => {
      _ = @require_operator()
      connection.flush()
      @editor.run(database.state(), command)
    }
    :accept(said_anyway) if @editor.refresh_to_accept() is some(refresh) => {
      operator = @require_operator()
      connection.flush()
      database.change(rules.no_caller(), (state, tx) => {
        state.publish_refresh(refresh.value, operator, said_anyway, dates.instant_of(tx.now))
      })

      @editor = Editor()
      reply.ok(refresh_pages.totals(refresh.value))
    }
    :accept(said_anyway) => {
      acceptance = @editor.acceptance(@require_operator(), said_anyway)
      connection.flush()
      version = database.change(rules.no_caller(), (state, tx) => {
        state.publish(acceptance, dates.instant_of(tx.now))
      })

      @editor = Editor()
      reply.ok("version={version} runs={acceptance.preview.timetable.starts.size}")
    }
  }
}

// Replies with the schedule's version once that's not the one that the client knows, or as soon as
// the client sends another line, which is kept as its next request.
fn Session.watch(edit self, edit connection: listener.Connection, name: Name, known: Size) -> Text {
  loop {
    version = database.state().version_of(name)
    if version != known or @next_line is not none { return reply.ok("version={version}") }
    news = database.watch(state => state.version_of(name) != known) catch _ {
      fail listener.EndReason.aborted
    }

    connection.mark_idle()
    @next_line = connection.read_line_or(max_line_size, news.key, () => news.is_due())
  }
}

fn Session.log_in(edit self, socket: net.Conn, token: Str, tokens: config.Tokens) -> Text {
  problem = match auth_throttle.verify_token_text(socket, token, tokens) {
    :valid(name) => {
      @operator = name
      return reply.ok(name)
    }
    :invalid => "that isn't an operator's token"
    :try_later => "too many wrong tokens, so try later"
  }

  @is_over = true
  fail Refusal(:denied, problem)
}

fn Session.require_operator(self) -> Text { @operator else fail Refusal(:denied, "LOGIN first") }

fn Session.refuse(edit self, line: [u8], refusal: Refusal) -> Text {
  if protocol.opening_of(line) is some(refused) { @editor.hold(refused) }

  // A stranger may be speaking another protocol, so its later lines mustn't run. An operator has
  // only made a typing mistake.
  if refusal.code is :unknown and @operator is none { @is_over = true }
  reply.refused(refusal)
}

fn apply(edit state: State, update: Update, now: Moment) {
  // Only deleting a schedule touches what's published, and then only that one.
  claim match update {
    :delete_schedule(name) => state.schedules.differs_only_at(old state.schedules, name)
    else => identical(state.schedules, old state.schedules)
  }

  match update {
    :put_zone(name, zone) => state.put_zone(name, zone)
    :add_holiday(name, day, label) => state.add_holiday(name, day, label)
    :delete_holiday(name, day) => state.delete_holiday(name, day)
    :delete_zone(name) => state.delete_zone(name)
    :delete_calendar(name) => state.delete_calendar(name)
    :delete_schedule(name) => state.delete_schedule(name, dates.instant_of(now))
  }
}

fn unsaved(failure: error.Error) -> Text {
  Log.line("can't save a change: {failure}")
  if failure.had_no_effect() { return reply.refused(Refusal(:down, "nothing was saved")) }
  reply.refused(Refusal(:unsure, "that may or may not have been saved"))
}

pub fn send_goodbye(socket: net.Conn, reason: listener.EndReason) {
  match reason {
    :full => _ = Net.write(socket, "BYE the server is full\n")
    :idle => _ = Net.write(socket, "BYE idle for too long\n")
    :draining => _ = Net.write(socket, "BYE the server is stopping\n")
    :too_long => _ = Net.write(socket, "BYE a line can have at most {max_line_size} bytes\n")
    :stopped(_) | :closed | :aborted => {}
  }
}
