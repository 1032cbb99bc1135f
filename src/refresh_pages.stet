// Writes what an operator sees of a whole refresh. One job's pages are those of its preview.
import ./names { Name }
import ./refresh { Refresh, Renewal }
import ./reply

pub fn overview(refresh: Refresh) -> Text {
  reply.listing(refresh.jobs.map((name, job) => job_line(name, job)), totals(refresh))
}

pub fn totals(refresh: Refresh) -> Text {
  "jobs={refresh.jobs.size} changed={refresh.changed_count()}"
}

fn job_line(name: Name, job: Renewal) -> Text {
  var line = "JOB {name} added={job.added.size} removed={job.preview.removed.size}"
  line.add(" new-overlaps={job.new_overlaps} notes={job.notes.size}")
  if job.preview.repeat is not none { line.add(" repeats") }
  if job.preview.miss?.is_lost == true { line.add(" misses") }
  line
}
