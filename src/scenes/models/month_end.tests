// Holidays come and go in the last days of May 2030, and after each change an operator previews a
// month-end job and tries a plain ACCEPT. The model knows nothing of how the server decides. It
// only asks whether May's run has happened, and whether the draft's is still to come. Its times are
// in hours since Monday the 27th began, by the job's clocks.
import time
import server/scenarios
import ../console {
  delay_note, passed_note, previewed, publish, published_starts, repeat_note, send, send_all,
  set_clock, status, with_winter_holidays,
}

with scenarios

table MonthEnd | pattern: Str           | move: Str {
  last_workday | "monthly last workday" | ""
  day_before   | "monthly -2 workday"   | ""
  moved_back   | "monthly last day"     | " OR previous"
  moved_on     | "monthly 31 day"       | " OR next"
}

type LateMayDay = Int where 29 <= it <= 31
type HourOfDay = Int where 0 <= it < 24
type HoursAhead = Int where -11 <= it <= 13
type HoursLate = Int where 0 <= it <= 6
type Wait = Int where 0 <= it <= 40

// After a wait, a day is made a holiday, or stops being one.
data Toggle { wait: Wait, day: LateMayDay }

data Payroll { rule: MonthEnd, at: HourOfDay, ahead: HoursAhead, wanted_delay: HoursLate }

// A run for the last working day can't be delayed past midnight.
fn Payroll.delay(self) -> Int {
  if @rule is :last_workday | :moved_back { min(@wanted_delay, 23 - @at) } else { @wanted_delay }
}

fn Payroll.in_utc(self, hour: Int) -> Text {
  monday = time.parse("2030-05-27T00:00:00Z") else panic("bad time")
  time.format(monday + 1h * (hour - @ahead))[..16]
}

fn Payroll.may_run(self, holidays: Set<Int>) -> Int {
  working = [27, 28, 29, 30, 31].filter(day => not holidays.has(day))
  nights = (@at + @delay()) / 24
  day = match @rule {
    :last_workday | :moved_back => working[working.size - 1]
    :day_before => working[..working.size - 1].last_where(own => not holidays.has(own + nights))
      else panic("the 28th is never a holiday")
    :moved_on => if holidays.has(31) { 34 } else { 31 }  // That's Monday 3 June.
  }

  (day - 27) * 24 + @at + @delay()
}

// Returns the note, if the delay takes May's run onto a holiday and its day isn't over.
fn Payroll.delay_notes(self, holidays: Set<Int>, now: Int) -> List<Text> {
  day = 27 + Payroll { ..self, wanted_delay: 0 }.may_run(holidays) / 24
  is_noted = @at + @delay() >= 24 and holidays.has(day + 1) and day >= 27 + now / 24
  if is_noted { [delay_note(1, "2030-05-{day}")] } else { [] }
}

test "however its holidays change, a plain ACCEPT never repeats or loses a month-end run" (
  payroll: Payroll,
  first_holidays: List<LateMayDay>,
  toggles: [Toggle; 8],
) {
  with_winter_holidays(() => {
    var holidays = Set.of(first_holidays.map(day => Int(day)))
    for day in holidays { send_all("ann", ["HOLIDAY uk 2030-05-{day}"]) }
    sign = if payroll.ahead < 0 { "-" } else { "+" }
    zone = "ZONE here {sign}{payroll.ahead.abs().zero_pad(2)}:00"
    span = "2030-04-02 2030-07-31"  // March's run can move to 1 April.
    publish("ann", "pay", zone, span, [
      "ADD CALENDAR uk",
      "ADD RULE {payroll.rule.pattern} AT {payroll.at.zero_pad(2)}:00{payroll.rule.move}",
      "SET DELAY {payroll.delay()}h",
    ])

    var now = 24, published = payroll.may_run(holidays)
    for toggle in toggles {
      now += toggle.wait
      set_clock("{payroll.in_utc(now)}:30Z")
      holiday = "HOLIDAY uk 2030-05-{toggle.day}"
      if holidays.add(toggle.day) {
        send_all("bob", [holiday])
      } else {
        holidays.swap_remove(toggle.day)
        send_all("bob", ["DELETE {holiday}"])
      }

      _ = send("ann", "CLOSE")
      send_all("ann", ["OPEN pay"])
      notes = previewed("ann", "NOTE")
      drafted = payroll.may_run(holidays)
      last_notes = payroll.delay_notes(holidays, now)
      if published <= now < drafted {
        expect notes
          == [repeat_note("{payroll.in_utc(drafted)}Z", "{payroll.in_utc(published)}Z")]
            + last_notes

        expect status("ann", "ACCEPT") == "ERR repeats"
      } else if published <= now {
        expect status("ann", "ACCEPT") == "OK"
      } else if now < drafted {
        expect notes == last_notes and status("ann", "ACCEPT") == "OK"
        expect published_starts("pay")[0] == "{payroll.in_utc(drafted)}Z"
        published = drafted
      } else {
        expect notes == [passed_note("{payroll.in_utc(drafted)}Z")] + last_notes
        expect status("ann", "ACCEPT") == "ERR misses"
      }
    }
  })
}
