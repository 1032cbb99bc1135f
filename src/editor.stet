// One operator's draft or refresh. It belongs to their connection, and nobody else sees it.
part refresh_editor

import cores
import server/listener
import ./dates { Instant }
import ./names { Name }
import ./notes
import ./pages { Listing }
import ./preview { Preview, Sources }
import ./protocol { EditorCommand, Opening, Turn }
import ./refresh { Refresh }
import ./refresh_pages
import ./refusal { Refusal }
import ./reply
import ./schedule_text
import ./schedules { Edit, Schedule }
import ./state { Acceptance, Revision, State }

type Draft {
  name: Name,
  base: Revision?,
  schedule: Schedule,
  viewer: Viewer? = none,
  is_held: Bool = false,
}
  // The preview that's shown, and so the one that's accepted, is of the draft as it is now.
  claim if @viewer is some(viewer) {
    viewer.preview.name == @name and identical(viewer.preview.schedule, @schedule)
  }

// A draft is in preview mode while it has one of these.
type Viewer { preview: Frozen<Preview>, listing: Listing = :runs, page: Int = 1 }

pub type Editor { draft: Draft? = none, open_refresh: OpenRefresh? = none }
  claim @draft is none or @open_refresh is none

pub fn Editor.new() -> Editor { Editor {} }

pub fn Editor.run(edit self, state: State, command: EditorCommand) -> Text {
  // A held draft keeps its schedule, and stays held until it's closed or opened by its own name.
  claim if old @draft is some(was) and was.is_held and command is not :close {
    @draft is some(draft)
      and draft.name == was.name
      and identical(draft.schedule, was.schedule)
      and (draft.is_held or command == :open(was.name))
  }

  // A held refresh stays held until it's closed or replaced.
  claim if (old @open_refresh)?.is_held == true and @open_refresh?.is_held != true {
    succeeds and command is :close | :refresh(_)
  }

  if command is :change(_) { @check_not_held() }
  if @open_refresh is not none and command is :open(_) | :show | :change(_) | :preview {
    fail Refusal(:mode, "ACCEPT or CLOSE the refresh first")
  }

  match command {
    :open(name) => @open(state, name)
    :close => {
      if @draft.take() is none and @open_refresh.take() is none { fail no_draft() }
      reply.ok()
    }
    :show => {
      draft = @draft else fail no_draft()
      reply.listing(schedule_text.commands_for(draft.schedule), draft.name)
    }
    :change(change) => {
      edit draft = @draft else fail no_draft()
      draft.change(state, change)
      reply.ok()
    }
    :preview => {
      edit draft = @draft else fail no_draft()
      draft.start_preview(state)
    }
    :turn(turn) => {
      if edit @open_refresh is some(open) { return open.turn(turn) }
      edit draft = @draft else fail no_draft()
      edit viewer = draft.viewer else fail no_preview()
      viewer.turn(turn)
    }
    :refresh(names) => @start_refresh(state, names)
    :view(name) => {
      edit open = @open_refresh else fail no_refresh()
      open.view(name)
    }
    :list_changes => {
      edit open = @open_refresh else fail no_refresh()
      open.show_changes(1)
    }
  }
}

// The lines after a refused OPEN or REFRESH were meant for something else, so what's open is held
// until the operator goes back to it. A refused REFRESH leaves an open refresh free.
pub fn Editor.hold(edit self, refused: Opening) {
  if edit @draft is some(draft) { draft.is_held = true }
  if refused is :open and edit @open_refresh is some(open) { open.is_held = true }
}

fn Editor.check_not_held(self) {
  if @draft is some(draft) and draft.is_held {
    name = draft.name
    fail Refusal(:mode, "the draft of {name} is held, so OPEN {name} to go back to it, or CLOSE it")
  }

  if @open_refresh?.is_held == true {
    fail Refusal(:mode, "the refresh is held, so REFRESH again, or CLOSE it")
  }
}

fn Editor.check_no_draft(self) {
  if @draft is some(draft) { fail Refusal(:mode, "CLOSE the draft of {draft.name} first") }
}

fn Editor.open(edit self, state: State, name: Name) -> Text {
  proved require @open_refresh is none

  if edit @draft is some(draft) and draft.name == name {
    draft.is_held = false
    return reply.ok("resumed")
  }

  @check_no_draft()
  published = state.schedules.get(name) else {
    @draft = Draft { name, base: none, schedule: Schedule {} }
    return reply.ok("new")
  }

  @draft = Draft { name, base: published.version, schedule: published.schedule.value }
  reply.ok("version={published.version}")
}

pub fn Editor.acceptance(self, operator: Str, said_anyway: Bool) -> Acceptance {
  claim succeeds == (@draft?.viewer is not none and @draft?.is_held == false)
  claim if succeeds and @draft is some(draft) and draft.viewer is some(viewer) {
    identical(result.preview, viewer.preview)
      and result.base == draft.base
      and result.said_anyway == said_anyway
  }

  @check_not_held()
  draft = @draft else fail no_draft()
  viewer = draft.viewer else fail no_preview()
  Acceptance { preview: viewer.preview, base: draft.base, operator, said_anyway }
}

fn Draft.change(edit self, state: State, change: Edit) {
  @check_names(state, change)
  @schedule.apply(change)
  @viewer = none  // The preview was of the draft as it used to be.
}

fn Draft.start_preview(edit self, state: State) -> Text {
  // It's made from what's saved, and the reply ends with its first page.
  claim before first_page(_, _, given, _) {
    state.sources_for(old @name, old @schedule) returns saved and identical(given, saved)
  }

  claim if succeeds {
    @viewer is some(viewer)
      and viewer.listing is :runs
      and viewer.page == 1
      and pages.render(viewer.preview.value, :runs, 1) returns page
      and result.ends_with(page)
  }

  @viewer = none
  sources = state.sources_for(@name, @schedule)
  now = dates.instant_of(Clock.now())

  // A large preview takes a while, and other connections mustn't wait for it.
  (preview, text) = cores.compute(() => first_page(@name, @schedule, sources, now))
    else fail listener.EndReason.aborted
  @viewer = Viewer { preview }
  text
}

fn first_page(
  name: Name,
  schedule: Schedule,
  sources: Sources,
  now: Instant,
) -> (Frozen<Preview>, Text) {
  claim if succeeds {
    identical(result.0.value, Preview(name, schedule, sources, now))
      and result.1.ends_with(pages.render(result.0.value, :runs, 1))
  }

  preview = Preview(name, schedule, sources, now)
  text = note_lines(notes.for_preview(preview, sources, now)) + pages.render(preview, :runs, 1)
  (Frozen.of(preview), text)
}

fn note_lines(texts: [Text]) -> Text { texts.map(note => "NOTE {note}\n").join("") }

fn Viewer.turn(edit self, turn: Turn) -> Text {
  // Turning a page shows that page of the same preview, and a turn that's refused stays put.
  claim identical(@preview, old @preview)
  claim if succeeds {
    result == pages.render(@preview.value, @listing, @page)
  } else {
    @listing == old @listing and @page == old @page
  }

  claim if succeeds and turn is :next { @listing == old @listing and @page == old @page + 1 }

  (listing, page) = match turn {
    :next => (@listing, @page + 1)
    :back => (@listing, @page - 1)
    :to_page(number) => (@listing, number)
    :to_listing(other) => (other, 1)
  }

  // Finding where a run was moved from can mean searching a long stretch of holidays.
  text = cores.compute(() => pages.render(@preview.value, listing, page))
    else fail listener.EndReason.aborted
  @listing = listing
  @page = page
  text
}

// Catches a misspelled name as soon as it's typed.
fn Draft.check_names(self, state: State, change: Edit) {
  match change {
    :set_zone(name) => _ = state.zone(name)
    :add(:calendar(name)) => _ = state.calendar(name)
    :add(:avoid(name)) if name == @name => fail Refusal(:bad, "a job can't avoid itself")
    :add(:avoid(name)) => _ = state.published(name)
    else => {}
  }
}

fn no_draft() -> Refusal { Refusal(:mode, "OPEN a schedule first") }

fn no_preview() -> Refusal { Refusal(:mode, "PREVIEW the draft first") }
