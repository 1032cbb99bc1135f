// The refresh that an operator has open, in place of a draft.
part of editor

type OpenRefresh {
  refresh: Frozen<Refresh>,
  viewer: Viewer? = none,     // For the job that was viewed last.
  changes_page: Int? = none,  // Set while the changes are shown in place of that job.
  is_held: Bool = false,
}

// Replaces the open refresh, unless this one is refused.
fn Editor.start_refresh(edit self, state: State, names: [Name]) -> Text {
  @check_no_draft()
  now = dates.instant_of(Clock.now())

  // Other connections mustn't wait for either step. Only the second can leave this core.
  saved_jobs = cores.compute(() => state.saved_jobs(names)) else fail listener.EndReason.aborted
  refresh =
    cores.compute(() => Frozen.of(Refresh(saved_jobs, now))) else fail listener.EndReason.aborted
  @open_refresh = if refresh.jobs.is_empty() { none } else { OpenRefresh { refresh } }
  refresh_pages.overview(refresh.value)
}

pub fn Editor.refresh_to_accept(self) -> Frozen<Refresh>? {
  claim if @open_refresh is some(open) { fails == open.is_held }

  @check_not_held()
  @open_refresh?.refresh
}

fn OpenRefresh.view(edit self, name: Name) -> Text {
  job = @refresh.jobs.get(name) else fail Refusal(:missing, "{name} isn't in the refresh")
  var viewer = Viewer { preview: job.preview }
  text = note_lines(job.notes) + viewer.turn(:to_listing(:runs))
  @viewer = viewer
  @changes_page = none
  text
}

fn OpenRefresh.turn(edit self, turn: Turn) -> Text {
  if @changes_page is some(page) {
    match turn {
      :next => return @show_changes(page + 1)
      :back => return @show_changes(page - 1)
      :to_page(number) => return @show_changes(number)
      :to_listing(_) => {}
    }
  }

  edit viewer = @viewer else fail Refusal(:mode, "VIEW a job first")
  text = viewer.turn(turn)
  @changes_page = none
  text
}

fn OpenRefresh.show_changes(edit self, page: Int) -> Text {
  text = refresh_pages.changes(@refresh.value, page)
  @changes_page = page
  text
}

fn no_refresh() -> Refusal { Refusal(:mode, "REFRESH first") }
