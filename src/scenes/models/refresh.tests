// Four weekly jobs are refreshed as holidays come and go, and the days pass. The model keeps a
// diary of their runs, and compares each with every other.
import server/scenarios
import ../console {
  draft, lines_of, outdated_jobs, published_starts, send, send_all, utc, with_server,
}
import ./diary { Diary, Entry, Hour, RunHours, timestamp }

with scenarios

type JanuaryDay = Int where 3 <= it < 17
type WeekdayNumber = Int where 0 <= it < 7
type ShortWait = Int where 0 <= it <= 20

data Weekly { weekday: WeekdayNumber, at: Hour, hours: RunHours, moves: Bool, avoids: [Bool; 3] }

// A day is made a holiday or stops being one, and then the named jobs are refreshed.
data Pass { day: JanuaryDay, named: [Bool; 4]?, waits: [ShortWait; 2], anyway: Bool }

data Rota {
  jobs: [Weekly; 4],
  diary: Diary = Diary {},
  holidays: Set<Int> = Set(),
  outdated: Set<Int> = Set(),
}

fn Rota.planned(self, job: Int) -> List<Entry> {
  Weekly { weekday, at, hours, moves, .. } = @jobs[job]
  var found = List<Entry>()
  for due in weekday..21 by 7 {
    var day = due
    while moves and (@holidays.has(day) or day % 7 is 1 | 2) { day += 1 }
    first = day * 24 + at
    if first > @diary.now and day < 21 and not @holidays.has(day) {
      found.push_unique(Entry { job, start: first, end: first + hours })
    }
  }

  found
}

fn Rota.are_rivals(self, a: Int, b: Int) -> Bool { a != b and @jobs[max(a, b)].avoids[min(a, b)] }

fn Rota.clashes(self, a: Entry, b: Entry) -> Bool { @are_rivals(a.job, b.job) and a.meets(b) }

fn Rota.publish_jobs(edit self) {
  send_all("ann", ["HOLIDAY uk 2027-12-27"])
  for job, weekly in @jobs {
    weekday = "frisatsunmontuewedthu"[weekly.weekday * 3..][..3]
    move = if weekly.moves { " OR next" } else { "" }
    avoided = [0, 1, 2].filter(other => other < job and weekly.avoids[other])
    draft("ann", "job{job}", utc, "2027-01-01 2027-01-21", ["ADD CALENDAR uk"])
    send_all("ann", avoided.map(other => "ADD AVOID job{other}").map(line => line[..]))
    send_all("ann", [
      "SET DURATION {weekly.hours}h",
      "ADD RULE weekly {weekday} AT {weekly.at.zero_pad(2)}:00{move}",
      "PREVIEW",
      "ACCEPT ANYWAY",
    ])
    @diary.entries.append(@planned(job))
  }
}

// Checks a refresh's reply and its list of changes, tries to accept it, and returns which jobs that
// gave a new version.
fn Rota.refresh(edit self, pass: Pass) -> List<Int> {
  named = [0, 1, 2, 3].filter(job => pass.named is some(is_named) and is_named[job])
  chosen = if named.is_empty() { @outdated.keys().sorted() } else { named }
  before = copy @diary.entries
  after = before.filter(run => run.start <= @diary.now or not chosen.has(run.job))
    + chosen.flat_map(job => @planned(job))
  added = after.filter(run => not before.has(run))
  removed = before.filter(run => not after.has(run))
  changed = chosen.filter(job => (added + removed).any(run => run.job == job))
  clashing = after.filter(run => {
    run.start > @diary.now
      and chosen.has(run.job)
      and after.any(other => @clashes(run, other) and (added.has(run) or added.has(other)))
  })

  reply = send("ann", "REFRESH{named.map(job => " job{job}").join("")}")
  lines = lines_of(reply, "JOB")
  expect reply.ends_with("OK jobs={chosen.size} changed={changed.size}")
  expect lines.map(line => Text(line.cut_text(" notes=").0)) == chosen.map(job => {
    counts = [added, removed, clashing].map(runs => runs.count(run => run.job == job))
    "JOB job{job} added={counts[0]} removed={counts[1]} new-overlaps={counts[2]}"
  })

  listed = (added + removed).sorted_by(run => (run.start, run.job)).map(run => {
    "{if added.has(run) { "ADDED" } else { "REMOVED" }} job{run.job} {timestamp(run.start)}Z"
  })

  expect send("ann", "LIST changes")
    .starts_with("{listed.first_items(20).map(line => "{line}\n").join("")}OK ")

  refreshed = Diary { ..@diary, entries: after }
  for job in chosen {
    expect lines_of(send("ann", "VIEW job{job}"), "NOTE the run in progress")
      == [0, 1, 2, 3]
        .filter(other => @are_rivals(job, other))
        .flat_map(other => refreshed.overlap_notes(job, other))
  }

  previewed_at = @diary.now
  @diary.wait(pass.waits[1])
  begun =
    (before + after).filter(run => changed.has(run.job) and previewed_at < run.start <= @diary.now)
  var refusals = begun.map(run => "stale job{run.job}").sorted()
  if not pass.anyway {
    refusals.append(clashing.map(run => "overlaps job{run.job}").sorted())
    for flag in ["repeats", "misses"] {
      refusals.append(lines.filter(line => line.contains(flag)).map(line => "{flag} {line[4..8]}"))
    }
  }

  answer = send("ann", if pass.anyway { "ACCEPT ANYWAY" } else { "ACCEPT" })
  if refusals.first() is some(refusal) {
    expect answer.starts_with("ERR {refusal} ")
    return []
  }

  expect answer == "OK jobs={chosen.size} changed={changed.size}"
  @diary.entries = after
  @outdated.retain(job => not chosen.has(job))
  changed
}

test "a refresh agrees with a plain model" (jobs: [Weekly; 4], passes: [Pass; 6]) {
  with_server(() => {
    var rota = Rota { jobs }
    rota.publish_jobs()
    for pass in passes {
      rota.diary.wait(pass.waits[0])
      holiday = "HOLIDAY uk {timestamp(pass.day * 24)[..10]}"
      is_new = rota.holidays.add(pass.day)
      if not is_new { rota.holidays.swap_remove(pass.day) }
      send_all("bob", [if is_new { holiday } else { "DELETE {holiday}" }])
      rota.outdated = Set.of([0, 1, 2, 3])

      before = [0, 1, 2, 3].map(job => send("reader", "TIMETABLE job{job}"))
      changed = rota.refresh(pass)
      expect outdated_jobs() == rota.outdated.keys().sorted().map(job => "job{job}")
      for job, was in before {
        expect (send("reader", "TIMETABLE job{job}") != was) == changed.has(job)
        if changed.has(job) {
          expect published_starts("job{job}")
            == rota.planned(job).map(run => "{timestamp(run.start)}Z")
        }
      }
    }
  })
}
