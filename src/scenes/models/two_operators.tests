// Two operators edit two jobs, which run at 09:00 on the first three days of March. The model has
// no revisions. It marks a preview as stale when something that it used changes.
import server/scenarios
import ../console {
  draft, lines_of, previewed_times, published_times, restart, send, send_all, status, with_server,
}

with scenarios

type Operator = ann | bob
type JobName = payroll | backup
type CalendarName = uk | us
type MarchDay = Int where 1 <= it <= 3
data Choices { job: JobName, uses_uk: Bool, uses_us: Bool, avoids_other: Bool }

type Action =
  | add_holiday(CalendarName, MarchDay)
  | delete_holiday(CalendarName, MarchDay)
  | save_zone(is_ahead: Bool)
  | preview(Operator, Choices)
  | accept(Operator, anyway: Bool)
  | lose_power

type Actions = List<Action> where it.size <= 4

data Plan { choices: Choices, times: List<Text>, is_stale: Bool = false, is_beaten: Bool = false }

data Office {
  holidays: Set<(CalendarName, MarchDay)> = Set(),
  is_ahead: Bool = false,
  previews: Map<Operator, Plan> = Map(),
  published: Map<JobName, Plan> = Map(),
}

fn zone_here(is_ahead: Bool) -> Text {
  if is_ahead { "ZONE here +01:00" } else { "ZONE here +00:00" }
}

fn Choices.has(self, calendar: CalendarName) -> Bool {
  if calendar is :uk { @uses_uk } else { @uses_us }
}

fn Choices.other(self) -> JobName {
  if @job is :payroll { :backup } else { :payroll }
}

fn Office.mark_stale(edit self, is_affected: fn(Choices) -> Bool) {
  for _, edit plan in @previews { plan.is_stale = plan.is_stale or is_affected(plan.choices) }
  for _, edit plan in @published { plan.is_stale = plan.is_stale or is_affected(plan.choices) }
}

fn Office.preview(edit self, operator: Operator, wanted: Choices) {
  choices = Choices {
    ..wanted,
    avoids_other: wanted.avoids_other and @published.has(wanted.other()),
  }

  who = operator.name
  _ = send(who, "CLOSE")
  draft(who, choices.job.name, zone_here(@is_ahead), "2027-03-01 2027-03-03")
  send_all(who, ["ADD RULE daily AT 09:00"])
  for (is_wanted, part) in [
    (choices.uses_uk, "CALENDAR uk"),
    (choices.uses_us, "CALENDAR us"),
    (choices.avoids_other, if choices.job is :payroll { "AVOID backup" } else { "AVOID payroll" }),
  ] {
    if is_wanted { send_all(who, ["ADD {part}"]) } else { _ = send(who, "DROP {part}") }
  }

  hour = if @is_ahead { "08" } else { "09" }
  times = [1, 2, 3]
    .filter(day => not @holidays.any(((calendar, off)) => off == day and choices.has(calendar)))
    .map(day => "RUN 2027-03-0{day}T{hour}:00Z 2027-03-0{day}T{hour}:30Z")
  expect previewed_times(who) == times
  @previews[operator] = Plan { choices, times }
}

// Returns the status that an ACCEPT should get.
fn Office.accept(edit self, operator: Operator, anyway: Bool) -> Text {
  plan = @previews.get(operator) else return "ERR mode"
  if plan.is_beaten { return "ERR conflict" }
  if plan.is_stale { return "ERR stale" }
  overlaps = @published.get(plan.choices.other()) is some(other)
    and (plan.choices.avoids_other or other.choices.avoids_other)
    and plan.times.any(line => other.times.has(line))
  if overlaps and not anyway { return "ERR overlaps" }

  job = plan.choices.job
  is_avoiding = plan.choices.avoids_other or @published.get(job)?.choices.avoids_other == true
  @published[job] = plan
  _ = @previews.swap_remove(operator)
  for _, edit open in @previews {
    if open.choices.job == job {
      open.is_beaten = true
    } else if is_avoiding or open.choices.avoids_other {
      open.is_stale = true
    }
  }

  "OK"
}

fn Office.act(edit self, action: Action) {
  match action {
    :add_holiday(calendar, day) => {
      send_all("ann", ["HOLIDAY {calendar.name} 2027-03-0{day}"])
      if @holidays.add((calendar, day)) { @mark_stale(choices => choices.has(calendar)) }
    }
    :delete_holiday(calendar, day) => {
      reply = status("bob", "DELETE HOLIDAY {calendar.name} 2027-03-0{day}")
      expect reply == if @holidays.has((calendar, day)) { "OK" } else { "ERR missing" }
      if reply == "OK" { @mark_stale(choices => choices.has(calendar)) }
      @holidays.swap_remove((calendar, day))
    }
    :save_zone(is_ahead) => {
      send_all("bob", [zone_here(is_ahead)])
      if is_ahead != @is_ahead { @mark_stale(_ => true) }
      @is_ahead = is_ahead
    }
    :preview(operator, choices) => @preview(operator, choices)
    :accept(operator, anyway) => {
      expected = @accept(operator, anyway)
      expect status(operator.name, if anyway { "ACCEPT ANYWAY" } else { "ACCEPT" }) == expected
    }
    :lose_power => {
      restart()
      @previews.clear()
    }
  }
}

// Each round previews both drafts, acts, and then tries both, or an ACCEPT would seldom be reached.
data Round { drafts: [Choices; 2], between: Actions, anyway: [Bool; 2] }

test "the server agrees with a plain model" (rounds: [Round; 3]) {
  with_server(() => {
    send_all("ann", [zone_here(false), "HOLIDAY uk 2027-12-27", "HOLIDAY us 2027-07-05"])
    var office = Office {}
    for round in rounds {
      previews = Operator.all.map(who => Action.preview(who, round.drafts[Int(who)]))
      accepts = Operator.all.map(who => Action.accept(who, round.anyway[Int(who)]))
      for action in previews + round.between + accepts {
        office.act(action)
        listed = send("reader", "SCHEDULES")
        for job in JobName.all {
          plan = office.published.get(job)
          expect published_times(job.name) == (plan?.times else [])
          expect lines_of(listed, "SCHEDULE {job.name}").map(line => line.ends_with(" outdated"))
            == if plan is some(found) { [found.is_stale] } else { List<Bool>() }
        }
      }
    }
  })
}
