// A diary is what a follower would have kept: each run that has begun, under whatever version, and
// each that's to come. Its times are in hours since 2027 began in UTC, which was on a Friday.
import ../console { overlap_note, set_clock }

pub type Hour = Int where 0 <= it < 24
pub type RunHours = Int where 1 <= it <= 60

// The server knows job 0 as job0, and so on.
pub data Entry { job: Int, start: Int, end: Int }
pub data Diary { now: Int = 0, entries: List<Entry> = [] }

pub fn timestamp(hour: Int) -> Text {
  "2027-01-{(hour / 24 + 1).zero_pad(2)}T{(hour % 24).zero_pad(2)}:00"
}

pub fn Entry.meets(self, other: Entry) -> Bool { @start < other.end and other.start < @end }

// Moves the server's clock too.
pub fn Diary.wait(edit self, hours: Int) {
  @now += hours
  set_clock("{timestamp(@now)}:30Z")
}

pub fn Diary.runs_of(self, job: Int) -> List<Entry> { @entries.filter(entry => entry.job == job) }

// Returns the note of the earliest runs of a job and a rival that meet, if the job's has begun and
// neither is over.
pub fn Diary.overlap_notes(self, job: Int, rival: Int) -> List<Text> {
  var met = List<(Int, Int)>()
  for own in @runs_of(job) {
    for theirs in @runs_of(rival) {
      if own.start <= @now and max(@now, theirs.start) < min(own.end, theirs.end) {
        met.push((own.start, theirs.start))
      }
    }
  }

  (since, first) = met.min() else return []
  [overlap_note("{timestamp(since)}Z", "job{rival}", "{timestamp(first)}Z")]
}
