import ./helpers { day, office, span }
import ./zones { Change }

const utc = Zone { first_offset: 0, changes: [] }

fn job_of(rules: List<Rule>, days: Span) -> Job {
  Job { rules, delay: 0, span: days, canceled: Set(), workdays: office([]), zone: utc }
}

fn printed(starts: [Instant]) -> Text { starts.map(start => dates.format_instant(start)).join(" ") }

test "runs that fall on the same instant become one" {
  rules: List<Rule> = [
    Rule { pattern: :daily, times: [540], move: :next },
    Rule { pattern: :weekly([:mon]), times: [540, 600] },
  ]
  expect printed(job_of(rules, span("2027-01-08", "2027-01-11")).starts_after(0))
    == "2027-01-08T09:00Z 2027-01-11T09:00Z 2027-01-11T10:00Z"
}

test "a run that starts in the current minute isn't upcoming" {
  job = job_of([Rule { pattern: :daily, times: [540, 541] }], span("2027-01-01", "2027-01-08"))
  expect printed(job.starts_after(day("2027-01-08") * 1_440 + 540)) == "2027-01-08T09:01Z"
}

test "a job can have as many runs as the limit, and no more" {
  rule = Rule { pattern: :daily, times: List.filled_by(250, i => i) }
  expect job_of([rule], Span { first: 1, last: 200 }).starts_after(0).size == max_runs_per_job
  expect job_of([rule], Span { first: 1, last: 201 }).starts_after(0) fails Refusal {
    code: :full,
    ..,
  }
}

test "runs that the clocks merge count once toward the limit" {
  // On day 201 the clocks skip all 250 times, so they give one run.
  rule = Rule { pattern: :daily, times: List.filled_by(250, i => i) }
  zone = Zone { first_offset: 0, changes: [Change { at: 201 * 1_440, offset: 300 }] }
  job = Job { ..job_of([rule], Span { first: 1, last: 201 }), zone }
  expect job.starts_after(1_440).size == max_runs_per_job
}

test "a delay takes a run past midnight, and the span and canceled days go by its own day" {
  job = Job {
    ..job_of([Rule { pattern: :daily, times: [1_379, 1_380] }], span("2027-01-08", "2027-01-10")),
    delay: 60,
    canceled: Set.of([day("2027-01-09")]),
  }

  expect printed(job.starts_after(0))
    == "2027-01-08T23:59Z 2027-01-09T00:00Z 2027-01-10T23:59Z 2027-01-11T00:00Z"
}
