test "a delay makes a run just that much later, and slot_for undoes it" (
  day: Day,
  typed: TimeOfDay,
  delay: Delay,
) {
  (started_on, started_at) = (start_day(day, typed, delay), start_time(typed, delay))
  expect started_on * 1_440 + started_at == day * 1_440 + typed + delay
  expect slot_for(started_on, started_at, delay)
    == Slot { day, time: typed, is_overnight: is_overnight(typed, delay) }
}

test is_overnight {
  1_379, 60 => false
  1_380, 60 => true
  1_439, 0  => false
}
