// A calendar is a list of holidays that any number of schedules can use.
import ./dates { Day }
import ./refusal { Refusal }

const max_holidays = 1_000

// What a holiday is called. It's shown on other people's terminals, so it has no control codes.
pub type Label = Text where it.size <= 100 and not it.chars.any(c => c.is_unsafe_to_print())

pub data Calendar { holidays: Map<Day, Label> = Map() }

pub fn Calendar.add(edit self, day: Day, label: Label) {
  if @holidays.size >= max_holidays and not @holidays.has(day) {
    fail Refusal(:full, "a calendar can have at most {max_holidays} holidays")
  }

  @holidays[day] = label
}

pub fn Calendar.remove(edit self, day: Day) {
  _ = @holidays.swap_remove(day)
    else fail Refusal(:missing, "{dates.date_of(day)} isn't in that calendar")
}
