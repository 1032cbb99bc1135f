// What a refresh reads from the store, and what it saves.
part of state

// Reads the named schedules, or else all that are outdated, in order of name.
pub fn State.subjects(self, names: [Name]) -> Map<Name, Subject> {
  chosen = if names.is_empty() {
    @schedules.all().keys().filter(name => @is_outdated(@published(name)))
  } else {
    Set.of(names).keys()
  }

  var subjects = Map<Name, Subject>()
  for name in chosen.sorted() {
    Published { version, schedule, .. } = @published(name)
    subjects[name] = Subject { version, schedule, sources: @sources_for(name, schedule.value) }
  }

  subjects
}
