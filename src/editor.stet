// One operator's draft. It belongs to their connection, and nobody else sees it.
import ./names { Name }
import ./protocol { DraftCommand }
import ./refusal { Refusal }
import ./reply
import ./schedule_text
import ./schedules { Edit, Schedule }
import ./state { State }

type Draft { name: Name, schedule: Schedule }

pub type Editor { draft: Draft? = none }

pub fn Editor.new() -> Editor { Editor {} }

pub fn Editor.run(edit self, state: State, command: DraftCommand) -> Text {
  match command {
    :open(name) => @open(name)
    :close => {
      _ = @draft.take() else fail no_draft()
      reply.ok()
    }
    :show => {
      draft = @draft else fail no_draft()
      reply.listing(schedule_text.commands_for(draft.schedule), draft.name)
    }
    :change(change) => {
      edit draft = @draft else fail no_draft()
      check_names(state, change)
      draft.schedule.apply(change)
      reply.ok()
    }
  }
}

fn Editor.open(edit self, name: Name) -> Text {
  if @draft is some(draft) { fail Refusal(:mode, "CLOSE the draft of {draft.name} first") }
  @draft = Draft { name, schedule: Schedule {} }
  reply.ok("new")
}

// Catches a misspelled name as soon as it's typed.
fn check_names(state: State, change: Edit) {
  match change {
    :set_zone(name) => _ = state.zone(name)
    :add(:calendar(name)) => _ = state.calendar(name)
    else => {}
  }
}

fn no_draft() -> Refusal { Refusal(:mode, "OPEN a schedule first") }
