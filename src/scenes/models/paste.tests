// An operator sends lines without reading the replies. The model only knows what's open, and
// whether the operator has asked for something else since, and been refused.
import server/scenarios
import ../console { draft, send, status, with_long_pay }

with scenarios

table Line        | text: Str {
  open_pay        | "OPEN pay"
  open_backup     | "OPEN backup"
  open_badly      | "OPEN b!d"
  open_nothing    | "OPEN"
  refresh_pay     | "REFRESH pay"
  refresh_nothing | "REFRESH"
  refresh_missing | "REFRESH nosuch"
  refresh_badly   | "REFRESH b!d"
  set             | "SET DURATION 1m"
  add             | "ADD CANCELED 2030-05-31"
  drop            | "DROP CALENDAR uk"
  preview         | "PREVIEW"
  view            | "VIEW pay"
  accept          | "ACCEPT ANYWAY"
  close           | "CLOSE"
  mistype         | "ZOENS"
}

type Opened = nothing | draft(by: Line) | refresh

data Desk { opened: Opened = :nothing, is_previewed: Bool = false, is_held: Bool = false }

// Returns the status that a line should get.
fn Desk.answer(edit self, line: Line) -> Text {
  has_draft = @opened is :draft(_)
  match line {
    :open_pay | :open_backup if @opened is :nothing => self = Desk { opened: :draft(line) }
    :open_pay | :open_backup if @opened == :draft(line) => @is_held = false
    :open_pay | :open_backup => return @hold("ERR mode")
    :open_badly => return @hold("ERR bad")
    :open_nothing => return @hold("ERR unknown")
    :refresh_badly => return if has_draft { @hold("ERR bad") } else { "ERR bad" }
    :refresh_pay | :refresh_nothing | :refresh_missing if has_draft => return @hold("ERR mode")
    :refresh_pay => self = Desk { opened: :refresh }
    :refresh_nothing => self = Desk {}
    :refresh_missing => return "ERR missing"
    :set | :add | :drop if @is_held or not has_draft => return "ERR mode"
    :set | :add => @is_previewed = false
    :drop => return "ERR missing"
    :preview if has_draft => @is_previewed = true
    :view if @opened is :refresh => {}
    :accept if not @is_held and (@is_previewed or @opened is :refresh) => self = Desk {}
    :close if @opened is not :nothing => self = Desk {}
    :preview | :view | :accept | :close => return "ERR mode"
    :mistype => return "ERR unknown"
  }

  "OK"
}

fn Desk.hold(edit self, refusal: Str) -> Text {
  @is_held = @opened is not :nothing
  refusal
}

test "whatever is pasted, what's held stays as it is until the operator goes back to it" (
  lines: [Line; 40],
) {
  with_long_pay(() => {
    var desk = Desk {}
    for line in lines {
      before = [send("ann", "SHOW"), send("reader", "SCHEDULES")]
      expect (line, status("ann", line.text)) == (line, desk.answer(line))
      if desk.is_held {
        expect [send("ann", "SHOW"), send("reader", "SCHEDULES")] == before
      }
    }
  })
}
