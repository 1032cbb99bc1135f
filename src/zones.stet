// A zone is a table of clock changes that an operator supplied.
import ./dates { Instant, Offset, minutes_per_day }

pub const max_changes = 200

// From `at` on, clocks are `offset` ahead of UTC.
pub data Change { at: Instant, offset: Offset }

pub data Zone { first_offset: Offset, changes: List<Change> } where is_table(first_offset, changes)

// Changes are in order, and each moves the clocks by less than a day, so no date is skipped.
pub fn is_table(first_offset: Offset, changes: [Change]) -> Bool {
  every i in 0..changes.size {
    (i == 0 or changes[i - 1].at < changes[i].at)
      and (changes[i].offset - offset_before(first_offset, changes, i)).abs() < minutes_per_day
  }
}

fn offset_before(first_offset: Offset, changes: [Change], index: Size) -> Offset {
  if index == 0 { first_offset } else { changes[index - 1].offset }
}
