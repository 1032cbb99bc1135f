// A zone is a table of clock changes that an operator supplied.
import ./dates { Instant, Offset, StartDay, TimeOfDay, minutes_per_day }

pub const max_changes = 200

// From `at` on, clocks are `offset` ahead of UTC.
pub data Change { at: Instant, offset: Offset }

pub data Zone { first_offset: Offset, changes: List<Change> } where is_table(first_offset, changes)

// Changes are in order, and each moves the clocks by less than a day, so no date is skipped.
pub fn is_table(first_offset: Offset, changes: [Change]) -> Bool {
  every i in 0..changes.size {
    (i == 0 or changes[i - 1].at < changes[i].at)
      and (changes[i].offset - offset_before(first_offset, changes, i)).abs() < minutes_per_day
  }
}

fn offset_before(first_offset: Offset, changes: [Change], index: Size) -> Offset {
  if index == 0 { first_offset } else { changes[index - 1].offset }
}

pub fn Zone.offset_at(self, instant: Instant) -> Offset {
  // The offset is that of the latest change that has happened.
  claim if @changes.all(change => instant < change.at) { result == @first_offset }
  claim every i, change in @changes {
    if change.at <= instant and (i + 1 == @changes.size or instant < @changes[i + 1].at) {
      result == change.offset
    }
  }

  offset_before(@first_offset, @changes, @changes.partition_point(change => change.at <= instant))
}

// What the zone's clocks show at an instant, in minutes since they showed 1970-01-01T00:00.
pub fn Zone.reading_at(self, instant: Instant) -> Int { instant + @offset_at(instant) }

// The date that the zone's clocks show at an instant.
pub fn Zone.day_at(self, instant: Instant) -> Int {
  @reading_at(instant).floor_div(minutes_per_day)
}

// Whether the clocks go back and show this instant's time again later.
pub fn Zone.is_shown_again(self, instant: Instant) -> Bool {
  @changes.any(change => {
    again = @reading_at(instant) - change.offset
    again > instant and @offset_at(again) == change.offset
  })
}

// Returns the one instant at which a job that's set for this day and time runs. That's the first
// time that the clocks reach it, even if they do so by jumping past it. But if they jump into the
// next day, it's the minute before the jump.
pub fn Zone.resolve(self, day: StartDay, time: TimeOfDay) -> Instant {
  // Whatever the clocks do, the job runs on its own day.
  claim @day_at(result) == day

  // It runs at its own time if the clocks reach that without skipping it, and the first time round.
  spec wanted = day * minutes_per_day + time
  claim every earlier: Instant {
    if earlier < result { @reading_at(earlier) < wanted }
  }

  claim @reading_at(result) >= wanted or @day_at(result + 1) > day

  reached = @first_to_reach(day, time)
  if @day_at(reached) > day { reached - 1 } else { reached }
}

// Returns the first instant at which the clocks show this day and time, or any later one.
fn Zone.first_to_reach(self, day: StartDay, time: TimeOfDay) -> Instant {
  spec target = day * minutes_per_day + time
  claim @reading_at(result) >= target
  claim every earlier: Instant {
    if earlier < result { @reading_at(earlier) < target }
  }

  wanted = day * minutes_per_day + time
  var candidate: Instant = wanted - @first_offset
  for i, change in @changes {
    // The candidate is the answer if the clocks make none of the remaining changes.
    invariant candidate + offset_before(@first_offset, @changes, i) >= wanted
    invariant if i > 0 { candidate >= @changes[i - 1].at }
    invariant every earlier: Instant {
      if earlier < candidate and (i == @changes.size or earlier < @changes[i].at) {
        @reading_at(earlier) < wanted
      }
    }

    if candidate < change.at { break }
    candidate = max(change.at, wanted - change.offset)
  }

  candidate
}
