// What's saved, and the changes that can be made to it.
part freshness, refresh_state

import server/saved_state
import server/store
import ./calendars { Calendar, Label }
import ./dates { Day, Instant }
import ./names { Name }
import ./preview { Preview, Revisions, Rival, Sources }
import ./refresh { PreviewedJob, Refresh, SavedJob }
import ./refusal { Code, Refusal }
import ./schedules { Schedule }
import ./timetables { Replaced, Timetable }
import ./zones { Zone }

const max_zones = 1_000
const max_calendars = 1_000
const max_schedules = 1_000

// Each change takes the next revision, so a higher one is always later, even across tables.
pub type Revision = Int

pub data SavedZone { revision: Revision, zone: Zone }
pub data SavedCalendar { revision: Revision, calendar: Frozen<Calendar> }

// A schedule and its timetable are one row, so they're only ever saved together.
pub data Published {
  version: Revision,
  accepted_by: Text,
  accepted_at: Instant,
  schedule: Frozen<Schedule>,
  timetable: Frozen<Timetable>,
}

pub type State {
  pub readonly revision: Revision = 0,
  pub readonly zones: store.Table<Name, SavedZone> = store.Table(max_rows: max_zones),
  pub readonly calendars: store.Table<Name, SavedCalendar> = store.Table(max_rows: max_calendars),
  pub readonly schedules: store.Table<Name, Published> = store.Table(max_rows: max_schedules),

  // The revision at which a refresh last found a schedule's timetable to need no change. It's kept
  // apart from the schedule's row, which only ever changes along with its version.
  pub readonly confirmed: store.Table<Name, Revision> = store.Table(max_rows: max_schedules),
}

pub State is store.Tables

pub State is saved_state.Stored {
  // This runs after every change, and nothing is saved if a rule is broken.
  fn rules(before: State, after: State, edit tx: saved_state.Tx) {
    kept_order = tx.keeps_rule("the revision never goes back", after.revision >= before.revision)
    proved require kept_order

    // This is how an out-of-date preview is noticed.
    is_new = after.zones.all_changes(before.zones, (_, _, row) => is_after(row?.revision, before))
      and after.calendars.all_changes(
        before.calendars,
        (_, _, row) => is_after(row?.revision, before),
      )
      and after.schedules.all_changes(
        before.schedules,
        (_, _, row) => is_after(row?.version, before),
      )
    kept_revisions = tx.keeps_rule("a row that changes gets a new revision", is_new)
    proved require kept_revisions

    is_kept = after.zones.all_changes(
      before.zones,
      (name, _, row) => row is not none or after.user_of_zone(name) is none,
    )
      and after.calendars.all_changes(
        before.calendars,
        (name, _, row) => row is not none or after.user_of_calendar(name) is none,
      )
    kept_in_use = tx.keeps_rule("a zone or a calendar that's in use isn't deleted", is_kept)
    proved require kept_in_use

    has_sources = after.schedules.all_changes(
      before.schedules,
      (_, _, row) => row is not some(published) or after.has_sources(published.schedule.value),
    )
    kept_sources = tx.keeps_rule("a published schedule's zone and calendars exist", has_sources)
    proved require kept_sources

    // Nobody has previewed what a new zone or a new holiday would do to a timetable.
    is_separate = after.schedules.all_changes(before.schedules, (_, _, _) => false)
      or (after.zones.all_changes(before.zones, (_, _, _) => false)
        and after.calendars.all_changes(before.calendars, (_, _, _) => false))
    kept_timetables = tx.keeps_rule("saving a zone or a calendar changes no timetable", is_separate)
    proved require kept_timetables

    now = dates.instant_of(tx.now)
    is_over = after.schedules.all_changes(before.schedules, (_, was, row) => {
      row is not none or was is not some(gone) or gone.timetable.is_over(now)
    })

    kept_runs = tx.keeps_rule("a schedule isn't deleted until its runs are over", is_over)
    proved require kept_runs

    // The proofs in freshness.stet start from these.
    if not tx.skips_proof {
      proved require after.follows(before)
      proved require if before.is_valid() { after.is_valid() }
    }
  }
}

// A row that has been removed has no revision.
fn is_after(revision: Revision?, before: State) -> Bool {
  revision is not some(number) or number > before.revision
}

pub const database = saved_state.Database<State>.new()

fn State.next_revision(edit self) -> Revision {
  @revision += 1
  @revision
}

// ## Zones

pub fn State.zone(self, name: Name) -> SavedZone {
  @zones.get(name) else fail Refusal(:missing, "there's no zone {name}")
}

pub fn State.put_zone(edit self, name: Name, zone: Zone) {
  claim if succeeds { @zones.row(name)?.zone == zone }
  claim @zones.differs_only_at(old @zones, name)

  if @zones.get(name) is some(saved) {
    // Loading the same table again mustn't make anything look out of date.
    if saved.zone == zone { return }
  } else if @zones.size() >= max_zones {
    fail Refusal(:full, "there can be at most {max_zones} zones")
  }

  revision = @next_revision()
  @zones.put(name, SavedZone { revision, zone })
}

pub fn State.delete_zone(edit self, name: Name) {
  _ = @zone(name)
  if @user_of_zone(name) is some(user) { fail Refusal(:busy, "{user} uses that zone") }
  @zones.remove(name)
}

fn State.user_of_zone(self, name: Name) -> Name? {
  @first_schedule_where(schedule => schedule.zone == name)
}

// ## Calendars

pub fn State.calendar(self, name: Name) -> SavedCalendar {
  @calendars.get(name) else fail Refusal(:missing, "there's no calendar {name}")
}

spec fn State.is_holiday(self, name: Name, day: Day) -> Bool {
  @calendars.row(name) is some(saved) and saved.calendar.holidays.has(day)
}

// The first holiday creates the calendar.
pub fn State.add_holiday(edit self, name: Name, day: Day, label: Label) {
  claim if succeeds {
    every each: Day {
      @is_holiday(name, each) == (each == day or (old self).is_holiday(name, each))
    }
  }

  claim @calendars.differs_only_at(old @calendars, name)

  if @calendars.size() >= max_calendars and not @calendars.has(name) {
    fail Refusal(:full, "there can be at most {max_calendars} calendars")
  }

  var calendar = @calendars.get(name)?.calendar.value else Calendar {}
  if calendar.holidays.get(day) == label { return }
  calendar.add(day, label)
  @put_calendar(name, calendar)
}

pub fn State.delete_holiday(edit self, name: Name, day: Day) {
  claim if succeeds {
    every each: Day {
      @is_holiday(name, each) == (each != day and (old self).is_holiday(name, each))
    }
  }

  claim @calendars.differs_only_at(old @calendars, name)

  var calendar = @calendar(name).calendar.value
  calendar.remove(day)
  @put_calendar(name, calendar)
}

fn State.put_calendar(edit self, name: Name, take calendar: Calendar) {
  revision = @next_revision()
  @calendars.put(name, SavedCalendar { revision, calendar: Frozen.of(calendar) })
}

pub fn State.delete_calendar(edit self, name: Name) {
  _ = @calendar(name)
  if @user_of_calendar(name) is some(user) { fail Refusal(:busy, "{user} uses that calendar") }
  @calendars.remove(name)
}

fn State.user_of_calendar(self, name: Name) -> Name? {
  @first_schedule_where(schedule => schedule.calendars.has(name))
}

// ## Schedules

fn State.first_schedule_where(self, test: fn(Schedule) -> Bool) -> Name? {
  for row in @schedules.all() {
    if test(row.value().schedule.value) { return row.key() }
  }

  none
}

// Upcoming runs can only be taken away by a draft, whose preview lists them. One that has begun has
// to be kept until it ends, since other jobs' previews allow for it.
pub fn State.delete_schedule(edit self, name: Name, now: Instant) {
  timetable = @published(name).timetable
  if not timetable.starts_after(now).is_empty() {
    fail Refusal(:busy, "{name} has upcoming runs, so accept a draft with no rules first")
  }

  if not timetable.is_over(now) { fail Refusal(:busy, "{name} has a run that's still going") }
  @schedules.remove(name)
  @confirmed.remove(name)
}

// Whether a published job mustn't run with this draft, because either of them says so.
spec fn State.is_rival(self, other: Name, name: Name, schedule: Schedule) -> Bool {
  other != name
    and @schedules.row(other) is some(published)
    and (schedule.avoided.has(other) or published.schedule.avoided.has(name))
}

// Whether the draft's zone and all of its calendars are saved.
fn State.has_sources(self, schedule: Schedule) -> Bool {
  schedule.zone is some(zone)
    and @zones.has(zone)
    and schedule.calendars.all(calendar => @calendars.has(calendar))
}

spec fn State.supplies_zone(self, schedule: Schedule, sources: Sources) -> Bool {
  schedule.zone is some(name)
    and @zones.row(name) is some(saved)
    and saved.zone == sources.zone
    and saved.revision == sources.revisions.zone
}

spec fn State.supplies_calendars(self, schedule: Schedule, sources: Sources) -> Bool {
  sources.calendars.size == schedule.calendars.size
    and sources.revisions.calendars.size == schedule.calendars.size
    and every i, name in schedule.calendars {
      @calendars.row(name) is some(saved)
        and identical(saved.calendar, sources.calendars[i])
        and saved.revision == sources.revisions.calendars[i]
    }
}

spec fn State.supplies_rivals(self, name: Name, schedule: Schedule, sources: Sources) -> Bool {
  sources.revisions.rivals.size == sources.rivals.size
    and (every i, rival in sources.rivals {
      @is_rival(rival.name, name, schedule)
        and @schedules.row(rival.name) is some(published)
        and identical(published.timetable, rival.timetable)
        and sources.revisions.rivals[i] == (rival.name, published.version)
    })
    and every other: Name {
      if @is_rival(other, name, schedule) {
        any rival in sources.rivals { rival.name == other }
      }
    }
}

pub fn State.sources_for(self, name: Name, schedule: Schedule) -> Sources {
  claim succeeds == @has_sources(schedule)

  // It hands over the draft's zone, each of its calendars and each of its rivals, as they're saved,
  // and nothing else.
  claim if succeeds { @supplies_zone(schedule, result) }
  claim if succeeds { @supplies_calendars(schedule, result) }
  claim if succeeds { @supplies_rivals(name, schedule, result) }
  claim if succeeds {
    identical(result.replaced?.timetable, @schedules.row(name)?.timetable)
  }

  claim if succeeds {
    result.replaced?.delay == @schedules.row(name)?.schedule.delay
  }

  zone = @zone(schedule.zone else fail Refusal(:incomplete, "SET ZONE first"))
  calendars = schedule.calendars.map(calendar => @calendar(calendar))
  rivals = @rivals_of(name, schedule)
  Sources {
    zone: zone.zone,
    calendars: calendars.map(saved => saved.calendar),
    rivals: rivals.map(((other, published)) => Rival {
      name: other,
      timetable: published.timetable,
    }),
    replaced: @schedules.get(name).map(published => Replaced {
      timetable: published.timetable,
      delay: published.schedule.delay,
    }),
    revisions: Revisions {
      zone: zone.revision,
      calendars: calendars.map(saved => saved.revision),
      rivals: rivals.map(((other, published)) => (other, published.version)),
    },
  }
}

fn State.rivals_of(self, name: Name, schedule: Schedule) -> List<(Name, Published)> {
  claim every (other, published) in result {
    @is_rival(other, name, schedule) and identical(@schedules.row(other), some(published))
  }

  claim every other: Name {
    if @is_rival(other, name, schedule) {
      any rival in result { rival.0 == other }
    }
  }

  @schedules.all().to_list().filter(((other, published)) => {
    other != name and (schedule.avoided.has(other) or published.schedule.avoided.has(name))
  })
}

pub fn State.published(self, name: Name) -> Published {
  @schedules.get(name) else fail Refusal(:missing, "there's no schedule {name}")
}

// Returns 0 for a schedule that isn't published.
pub fn State.version_of(self, name: Name) -> Revision { @schedules.get(name)?.version else 0 }

// Whether a schedule's zone or one of its calendars has changed since it was last accepted, whether
// or not that gave it a new version.
pub fn State.is_outdated(self, name: Name) -> Bool {
  Published { version, schedule, .. } = @published(name)
  checked = max(version, @confirmed.get(name) else version)
  schedule.calendars.any(calendar => @calendar(calendar).revision > checked)
    or (schedule.zone is some(zone) and @zone(zone).revision > checked)
}

// An operator's request to publish a preview. `base` is the version that the draft was opened from.
pub data Acceptance { preview: Frozen<Preview>, base: Revision?, operator: Text, said_anyway: Bool }

spec fn State.is_current(self, preview: Preview) -> Bool {
  @sources_for(preview.name, preview.schedule) returns sources
    and sources.revisions == preview.revisions
}

spec fn State.is_ready_for(self, acceptance: Acceptance, now: Instant) -> Bool {
  preview = acceptance.preview
  @is_current(preview.value)
    and @schedules.row(preview.name)?.version == acceptance.base
    and (every start in preview.timetable.starts { start > now })
    and (every start in preview.removed { start > now })
    and (preview.is_harmless() or acceptance.said_anyway)
    and (acceptance.base is not none or @schedules.size() < 1_000)
}

// Returns the new version.
pub fn State.publish(edit self, acceptance: Acceptance, now: Instant) -> Revision {
  spec previewed = acceptance.preview

  // What's published is exactly what was previewed, and no other schedule is touched.
  claim if succeeds {
    @schedules.row(previewed.name) is some(row)
      and identical(row.timetable, previewed.timetable)
      and identical(row.schedule.value, previewed.schedule)
      and row.version == result
  }

  claim @schedules.differs_only_at(old @schedules, previewed.name)

  // It replaces only the version that the operator began from, and has no run that's already past.
  claim if succeeds {
    (old @schedules).row(previewed.name)?.version == acceptance.base
  }

  claim if succeeds {
    every start in previewed.timetable.starts { start > now }
  }

  // The runs that the preview said it would take away haven't begun.
  claim if succeeds {
    every start in previewed.removed { start > now }
  }

  // An overlap, a repeat or a lost run is only published if the operator said so.
  claim if succeeds { previewed.is_harmless() or acceptance.said_anyway }

  // It's refused if a row that the preview used has another revision, or if its rivals differ.
  claim if succeeds { (old self).is_current(previewed.value) }

  // It's refused for no other reason, unless the store is full, and a refusal changes nothing.
  claim if (old self).is_ready_for(acceptance, now) { succeeds }
  claim if fails { identical(self, old self) }

  Acceptance { preview, base, operator, said_anyway } = acceptance
  if @schedules.get(preview.name)?.version != base {
    fail Refusal(:conflict, "{preview.name} has changed since you opened it, so CLOSE and OPEN it")
  }

  @check_current(preview.value, now)
  if not said_anyway { check_harmless(preview.value) }
  if base is none and @schedules.size() >= max_schedules {
    fail Refusal(:full, "there can be at most {max_schedules} schedules")
  }

  @put_version(preview.value, operator, now)
}

fn State.put_version(edit self, preview: Preview, operator: Str, now: Instant) -> Revision {
  version = @next_revision()
  @schedules.put(preview.name, Published {
    version,
    accepted_by: operator,
    accepted_at: now,
    schedule: Frozen.of(preview.schedule),
    timetable: preview.timetable,
  })

  version
}

fn State.check_current(self, preview: Preview, now: Instant) {
  if (@changed_source(preview) else begun_run(preview, now)) is some(reason) {
    fail Refusal(:stale, "{reason}, so PREVIEW again")
  }
}

// These two each return a reason why a preview is out of date, if it is.
fn State.changed_source(self, preview: Preview) -> Text? {
  changed = "something that the preview used has changed"
  sources = @sources_for(preview.name, preview.schedule) catch Refusal { code: :missing, .. } {
    return changed
  }

  if sources.revisions != preview.revisions { changed } else { none }
}

fn begun_run(preview: Preview, now: Instant) -> Text? {
  if preview.timetable.starts.first() is some(start) and start <= now {
    return "the first run's time has passed"
  }

  if preview.removed.any(start => start <= now) {
    return "a run that this would take away has begun"
  }

  none
}

// Refuses what an operator has to say ANYWAY to.
fn check_harmless(preview: Preview) {
  is_running = not preview.running_overlaps.is_empty()
  is_upcoming = not preview.overlapping.is_empty()
  if overlaps_shown_in(is_running, is_upcoming) is some(place) {
    fail needs_anyway(:overlaps, place)
  }

  if preview.may_repeat_run() { fail needs_anyway(:repeats, "the preview's NOTE") }
  if preview.may_lose_run() { fail needs_anyway(:misses, "LIST DROPPED") }
}

// An overlap of a run in progress has a note, and one of an upcoming run is listed.
table overlaps_shown_in(is_running: Bool, is_upcoming: Bool) -> Str? {
  true  | true  => "the preview's NOTE and LIST OVERLAPS"
  true  | false => "the preview's NOTE"
  false | true  => "LIST OVERLAPS"
  false | false => none
}

fn needs_anyway(code: Code, place: Str) -> Refusal {
  Refusal(code, "see {place}, and then edit the draft or ACCEPT ANYWAY")
}
