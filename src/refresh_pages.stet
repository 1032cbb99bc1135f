// Writes what an operator sees of a whole refresh. One job's pages are those of its preview.
import ./dates { Instant, format_instant }
import ./names { Name }
import ./pages { page_size }
import ./refresh { PreviewedJob, Refresh }
import ./reply

// One job's added runs, or its removed ones, in order.
data Changes { word: Str, name: Str, starts: [Instant] }

pub fn overview(refresh: Refresh) -> Text {
  reply.listing(refresh.jobs.map((name, job) => job_line(name, job)), totals(refresh))
}

pub fn totals(refresh: Refresh) -> Text {
  "jobs={refresh.jobs.size} changed={refresh.changed_count()}"
}

fn job_line(name: Name, job: PreviewedJob) -> Text {
  var line = "JOB {name} added={job.added.size} removed={job.preview.removed.size}"
  line.add(" new-overlaps={job.new_overlaps.size} notes={job.notes.size}")
  if job.preview.may_repeat_run() { line.add(" repeats") }
  if job.preview.may_lose_run() { line.add(" misses") }
  line
}

// Pages count from 1.
pub fn changes(refresh: Refresh, page: Int) -> Text {
  var lists = List<Changes>(), added = 0, removed = 0
  for name, job in refresh.jobs {
    lists.push(Changes { word: "ADDED", name, starts: job.added })
    lists.push(Changes { word: "REMOVED", name, starts: job.preview.removed })
    added += job.added.size
    removed += job.preview.removed.size
  }

  page_count = pages.count_pages(added + removed, page)
  reply.listing(
    change_lines(lists, (page - 1) * page_size),
    "list=changes page={page}/{page_count} added={added} removed={removed}",
  )
}

// Returns a page of changes, by start and then name. A refresh can remove 50 million runs, so this
// finds the page's first start, and only merges what the lists have just after it.
fn change_lines(lists: [Changes], skipped: Size) -> List<Text> {
  from = start_of_change(lists, skipped)
  var near = List<(Instant, Str, Str)>()
  for list in lists {
    // A list's first run here may be on an earlier page, so it needs one more than a page's worth.
    for start in list.starts[list.count_before(from)..].first_items(page_size + 1) {
      near.push((start, list.name, list.word))
    }
  }

  near.sort()
  near[skipped - lists.sum(list => list.count_before(from))..].first_items(page_size)
    .map(((start, name, word)) => "{word} {name} {format_instant(start)}")
}

// Returns the start of the change that has this many others before it.
fn start_of_change(lists: [Changes], index: Size) -> Int {
  var low: Int = lists.filter_map(list => list.starts.first()).min() else 0
  var high: Int = lists.filter_map(list => list.starts.last()).max() else 0
  while low < high {
    middle = high - (high - low) / 2
    if lists.sum(list => list.count_before(middle)) <= index {
      low = middle
    } else {
      high = middle - 1
    }
  }

  low
}

fn Changes.count_before(self, instant: Int) -> Size {
  @starts.partition_point(start => start < instant)
}
