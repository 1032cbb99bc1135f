fn zone_of(first: Str, changes: [(Str, Str)]) -> Zone {
  Zone {
    first_offset: offset_of(first),
    changes: changes.map(((at, offset)) => Change {
      at: dates.parse_instant(at) else panic("bad instant"),
      offset: offset_of(offset),
    }),
  }
}

fn offset_of(text: Str) -> Offset { dates.parse_offset(text) else panic("bad offset") }

// Returns when a job runs, as the zone's clocks show it.
fn Zone.runs_at(self, day: Str, time: Str) -> Text {
  instant = @resolve(
    dates.parse_day(day) else panic("bad day"),
    dates.parse_time(time) else panic("bad time"),
  )
  "{dates.format_reading(@reading_at(instant))}{dates.format_offset(@offset_at(instant))}"
}

test "a skipped time runs when the clocks change, and a repeated one the first time round" {
  london = zone_of("+00:00", [("2027-03-28T01:00Z", "+01:00"), ("2027-10-31T01:00Z", "+00:00")])
  expect london.runs_at("2027-03-28", "00:59") == "2027-03-28T00:59+00:00"
  expect london.runs_at("2027-03-28", each("01:00", "01:59", "02:00")) == "2027-03-28T02:00+01:00"
  expect london.runs_at("2027-10-31", "01:00") == "2027-10-31T01:00+01:00"
  expect london.runs_at("2027-10-31", "01:59") == "2027-10-31T01:59+01:00"
  expect london.runs_at("2027-10-31", "02:00") == "2027-10-31T02:00+00:00"
}

test "a job stays on its day when the last hour of the day is skipped" {
  nuuk = zone_of("-02:00", [("2027-03-28T01:00Z", "-01:00")])
  expect nuuk.runs_at("2027-03-27", "23:30") == "2027-03-27T22:59-02:00"
  expect nuuk.runs_at("2027-03-28", "00:00") == "2027-03-28T00:00-01:00"
}

test "a job stays on its day when midnight is skipped or repeated" {
  havana = zone_of("-05:00", [("2027-03-14T05:00Z", "-04:00"), ("2027-11-07T05:00Z", "-05:00")])
  expect havana.runs_at("2027-03-14", "00:00") == "2027-03-14T01:00-04:00"
  expect havana.runs_at("2027-11-07", "00:00") == "2027-11-07T00:00-04:00"
}

test "the first and last days can be resolved in any offset" {
  zone = zone_of(each("-18:00", "+18:00"), [])
  expect zone.runs_at("1970-01-01", "00:00").starts_with("1970-01-01T00:00")
  expect zone.runs_at("9998-12-31", "23:59").starts_with("9998-12-31T23:59")
}
