// The refresh that an operator has open, in place of a draft.
part of editor

type Review { refresh: Frozen<Refresh> }

// Replaces the open refresh, unless this one is refused.
fn Editor.start_refresh(edit self, state: State, names: [Name]) -> Text {
  @check_no_draft()
  now = dates.instant_of(Clock.now())

  // Other connections mustn't wait for either step. Only the second can leave this core.
  subjects = cores.compute(() => state.subjects(names)) else fail listener.EndReason.aborted
  refresh =
    cores.compute(() => Frozen.of(Refresh(subjects, now))) else fail listener.EndReason.aborted
  @review = if refresh.jobs.is_empty() { none } else { Review { refresh } }
  refresh_pages.overview(refresh.value)
}
