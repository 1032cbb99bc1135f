// What an operator builds, and the edits that build it.
import ./dates { Day, Span, Weekday }
import ./delays { Delay }
import ./names { Name }
import ./refusal { Refusal }
import ./rules { Rule }

pub const max_span_days = 3_660
const max_rules = 32
const max_calendars = 16
const max_avoided = 64
const max_exception_days = 4_000

// How long a run takes, in minutes, up to 31 days.
pub type RunTime = Int where 1 <= it <= 31 * dates.minutes_per_day

// The first three have no default, since a wrong guess would give a preview that looks right.
pub data Schedule {
  zone: Name? = none,
  span: Span? = none,
  duration: RunTime? = none,
  weekend: List<Weekday> = [:sat, :sun],
  rules: List<Rule> = [],
  calendars: List<Name> = [],
  avoided: List<Name> = [],    // The jobs that shouldn't run at the same time as this one.
  excluded: Set<Day> = Set(),  // These count as holidays, so runs move off them.
  canceled: Set<Day> = Set(),  // Runs that land on these are dropped, and nothing moves.
  delay: Delay = 0,
} where rules.all(rule => rule.allows_delay(delay))

// Something that a schedule can have several of.
pub type Part = rule(Rule) | calendar(Name) | avoid(Name) | excluded(Span) | canceled(Span)

pub type Edit =
  | set_zone(Name)
  | set_span(Span)
  | set_duration(RunTime)
  | set_weekend(List<Weekday>)
  | set_delay(Delay)
  | add(Part)
  | drop(Part)

pub fn Schedule.apply(edit self, change: Edit) {
  claim if fails { identical(self, old self) }

  // A delay replaces the one before it, leaves the rules as typed, and outlasts any other edit.
  claim if succeeds {
    match change {
      :set_delay(minutes) => identical(self, Schedule { ..old self, delay: minutes })
      else => @delay == old @delay
    }
  }

  // An excluded day, a calendar or a job to avoid stays in the draft until it's dropped.
  claim if succeeds {
    every day: Day {
      @excluded.has(day) == match change {
        :add(:excluded(span)) if span.has(day) => true
        :drop(:excluded(span)) if span.has(day) => false
        else => (old @excluded).has(day)
      }
    }
  }

  claim if succeeds {
    every name: Name {
      if change == :add(:calendar(name)) or (old @calendars).has(name) {
        @calendars.has(name) or change == :drop(:calendar(name))
      }
    }
  }

  claim if succeeds {
    every name: Name {
      if change == :add(:avoid(name)) or (old @avoided).has(name) {
        @avoided.has(name) or change == :drop(:avoid(name))
      }
    }
  }

  match change {
    :set_zone(name) => @zone = name
    :set_span(span) => {
      if span.size() > max_span_days { fail too_many(max_span_days, "days in its span") }
      @span = span
    }
    :set_duration(minutes) => @duration = minutes
    :set_weekend(weekdays) => @weekend = weekdays
    :set_delay(minutes) => {
      if not @rules.all(rule => rule.allows_delay(minutes)) { fail past_month_end() }
      @delay = minutes
    }
    :add(part) => @add(part)
    :drop(part) => @drop(part)
  }
}

// Adding what's already there does nothing.
fn Schedule.add(edit self, part: Part) {
  match part {
    :rule(rule) => {
      if not rule.allows_delay(@delay) { fail past_month_end() }
      add_item(edit @rules, rule, max_rules, "rules")
    }
    :calendar(name) => add_item(edit @calendars, name, max_calendars, "calendars")
    :avoid(name) => add_item(edit @avoided, name, max_avoided, "jobs to avoid")
    :excluded(span) => add_days(edit @excluded, span, "excluded days")
    :canceled(span) => add_days(edit @canceled, span, "canceled days")
  }
}

fn Schedule.drop(edit self, part: Part) {
  match part {
    :rule(rule) => drop_item(edit @rules, rule)
    :calendar(name) => drop_item(edit @calendars, name)
    :avoid(name) => drop_item(edit @avoided, name)
    :excluded(span) => drop_days(edit @excluded, span)
    :canceled(span) => drop_days(edit @canceled, span)
  }
}

fn add_item<T: Equal + Copy>(edit items: List<T>, take item: T, limit: Size, what: Str) {
  if items.has(item) { return }
  if items.size >= limit { fail too_many(limit, what) }
  items.push(item)
}

fn drop_item<T: Equal>(edit items: List<T>, item: T) {
  _ = items.remove(items.find(item) else fail not_in_draft())
}

fn add_days(edit days: Set<Day>, span: Span, what: Str) {
  if days.count(day => not span.has(day)) + span.size() > max_exception_days {
    fail too_many(max_exception_days, what)
  }

  for day in span.first..=span.last { days.add(day) }
}

fn drop_days(edit days: Set<Day>, span: Span) {
  if not days.any(day => span.has(day)) { fail not_in_draft() }
  days.retain(day => not span.has(day))
}

fn too_many(limit: Size, what: Str) -> Refusal {
  Refusal(:full, "a schedule can have at most {limit} {what}")
}

fn past_month_end() -> Refusal {
  Refusal(:bad, "the delay would take a run for the month's last working day past midnight")
}

fn not_in_draft() -> Refusal { Refusal(:missing, "the draft doesn't have that") }
