// A stretch of runs at even intervals. They're close together, so that jobs often share a start.
data Stretch { first: Minute, gap: Gap, count: Count }
type Minute = Int where 0 <= it <= 60
type Gap = Int where 1 <= it <= 3
type Count = Int where 0 <= it <= 50
type Stretches = List<Stretch> where it.size <= 30

test "a page of changes is what sorting them all would give" (stretches: Stretches) {
  jobs = List.filled_by(stretches.size, i => {
    Stretch { first, gap, count } = stretches[i]
    ("job{i}", List.filled_by(count, n => Instant(first + n * gap)))
  })

  var lists = List<Changes>(), all = List<(Text, Text)>()
  for (name, starts) in jobs {
    lists.push(Changes { word: "ADDED", name, starts })
    for start in starts { all.push((format_instant(start), name)) }
  }

  lines = all.sorted().map(((start, name)) => "ADDED {name} {start}")
  for skipped in 0..max(lines.size, 1) {
    expect change_lines(lists, skipped) == lines[skipped..].first_items(20)
  }
}
