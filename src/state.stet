// What's saved, and the changes that can be made to it.
import server/saved_state
import server/store
import ./calendars { Calendar, Label }
import ./dates { Day }
import ./names { Name }
import ./preview { Sources }
import ./refusal { Refusal }
import ./schedules { Schedule }
import ./zones { Zone }

const max_zones = 1_000
const max_calendars = 1_000

// Each change takes the next revision, so a higher one is always later, even across tables.
pub type Revision = Int

pub data SavedZone { revision: Revision, zone: Zone }
pub data SavedCalendar { revision: Revision, calendar: Calendar }

pub type State {
  pub readonly revision: Revision = 0,
  pub readonly zones: store.Table<Name, SavedZone> = store.Table(max_rows: max_zones),
  pub readonly calendars: store.Table<Name, SavedCalendar> = store.Table(max_rows: max_calendars),
}

pub State is store.Tables

pub State is saved_state.Stored {
  // This runs after every change, and nothing is saved if a rule is broken.
  fn rules(before: State, after: State, edit tx: saved_state.Tx) {
    tx.guard_rule("the revision never goes back", after.revision >= before.revision)
  }
}

pub const database = saved_state.Database<State>.new()

fn State.next_revision(edit self) -> Revision {
  @revision += 1
  @revision
}

// ## Zones

pub fn State.zone(self, name: Name) -> SavedZone {
  @zones.get(name) else fail Refusal(:missing, "there's no zone {name}")
}

pub fn State.put_zone(edit self, name: Name, zone: Zone) {
  if @zones.get(name) is some(saved) {
    // Loading the same table again mustn't make anything look out of date.
    if saved.zone == zone { return }
  } else if @zones.size() >= max_zones {
    fail Refusal(:full, "there can be at most {max_zones} zones")
  }

  revision = @next_revision()
  @zones.put(name, SavedZone { revision, zone })
}

// ## Calendars

pub fn State.calendar(self, name: Name) -> SavedCalendar {
  @calendars.get(name) else fail Refusal(:missing, "there's no calendar {name}")
}

// The first holiday creates the calendar.
pub fn State.add_holiday(edit self, name: Name, day: Day, label: Label) {
  if @calendars.size() >= max_calendars and not @calendars.has(name) {
    fail Refusal(:full, "there can be at most {max_calendars} calendars")
  }

  var calendar = @calendars.get(name)?.calendar else Calendar {}
  if calendar.holidays.get(day) == label { return }
  calendar.add(day, label)
  @put_calendar(name, calendar)
}

pub fn State.delete_holiday(edit self, name: Name, day: Day) {
  var calendar = @calendar(name).calendar
  calendar.remove(day)
  @put_calendar(name, calendar)
}

fn State.put_calendar(edit self, name: Name, take calendar: Calendar) {
  revision = @next_revision()
  @calendars.put(name, SavedCalendar { revision, calendar })
}

// ## Schedules

pub fn State.sources_for(self, schedule: Schedule) -> Sources {
  zone = @zone(schedule.zone else fail Refusal(:incomplete, "SET ZONE first"))
  calendars = schedule.calendars.map(name => @calendar(name))
  Sources { zone: zone.zone, calendars: calendars.map(saved => saved.calendar) }
}
