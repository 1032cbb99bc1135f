// Two rivals are accepted again and again as the days pass, and each preview is checked against a
// diary of their runs. The jobs' clocks are five hours behind the diary's.
import server/scenarios
import ../console { lines_of, publish, send, send_all, status, with_server }
import ./diary { Diary, Entry, Hour, RunHours, timestamp }

with scenarios

type JobNumber = Int where 0 <= it <= 1
type Pause = Int where 0 <= it <= 12

// A job is given one daily run, or none. The pauses come before the preview and before the ACCEPT.
data Rewrite { job: JobNumber, at: Hour?, hours: RunHours, pauses: [Pause; 2] }

fn local_day(hour: Int) -> Int { (hour - 5).floor_div(24) }

// Previews the new draft, checks what it says, and returns its runs.
fn check_preview(diary: Diary, rewrite: Rewrite) -> List<Entry> {
  job = rewrite.job
  _ = send("ann", "CLOSE")
  send_all("ann", ["OPEN job{job}", "SET DURATION {rewrite.hours}h"])
  for line in lines_of(send("ann", "SHOW"), "ADD RULE") { send_all("ann", ["DROP{line[3..]}"]) }
  var runs = List<Entry>()
  if rewrite.at is some(hour) {
    send_all("ann", ["ADD RULE daily AT {hour.zero_pad(2)}:00"])
    for day in 0..10 {
      first = day * 24 + hour + 5
      if first > diary.now {
        runs.push(Entry { job, start: first, end: first + rewrite.hours })
      }
    }
  }

  page = send("ann", "PREVIEW")
  lines = lines_of(page, "RUN")
  begun = diary.runs_of(job).filter(entry => entry.start <= diary.now)
  expect lines.map(line => Text(line[4..20])) == runs.map(run => timestamp(run.start))
  for i, run in runs {
    met = diary.entries.filter(entry => entry.job != job and entry.meets(run))
    expect lines[i].contains(" overlaps=") == not met.is_empty()
    expect met.is_empty() or met.any(entry => lines[i].contains("@{timestamp(entry.start)}Z"))
    expect lines[i].contains(" previous-still-running")
      == (begun + runs[..i]).any(entry => entry.meets(run))
  }

  expect page.contains(" overlaps={lines.count(line => line.contains(" overlaps="))} ")
  is_second_today = runs.any(run => {
    begun.any(entry => local_day(entry.start) == local_day(run.start))
      and not diary.runs_of(job).any(entry => entry.start == run.start)
  })

  expect page.contains("NOTE today's run") == is_second_today

  notes = diary.overlap_notes(job, rival: 1 - job)
  expect lines_of(page, "NOTE the run in progress") == notes
  if not notes.is_empty() { expect status("ann", "ACCEPT") == "ERR overlaps" }
  runs
}

test "however often jobs are accepted, a preview allows for every run that has begun" (
  rewrites: [Rewrite; 8],
) {
  with_server(() => {
    (west, ten_days) = ("ZONE west -05:00", "2027-01-01 2027-01-10")
    publish("ann", "job0", west, ten_days)
    publish("ann", "job1", west, ten_days, ["ADD AVOID job0"])
    var diary = Diary {}
    for rewrite in rewrites {
      diary.wait(rewrite.pauses[0])
      runs = check_preview(diary, rewrite)
      replaced = diary.runs_of(rewrite.job).filter(entry => entry.start > diary.now)
      diary.wait(rewrite.pauses[1])
      is_stale = (runs + replaced).any(entry => entry.start <= diary.now)
      expect status("ann", "ACCEPT ANYWAY") == if is_stale { "ERR stale" } else { "OK" }
      if is_stale { continue }
      diary.entries = diary.entries.filter(entry => not replaced.has(entry)) + runs
    }
  })
}
