import ./tests/helpers { add_each, add_range, at, minute_at, settings, waiting }

fn starts_and_good_minutes<capacity>(averager: Averager<3, capacity>) -> List<(Moment, Int)> {
  waiting(averager).map(finished => (finished.start(), finished.good_minutes))
}

test "an hour is finished by the first minute of a later one, even a bad one" {
  var averager = Averager<3, 4>.new(settings)
  add_range(edit averager, at(6, 0), at(6, 59))
  expect averager.next_upload() is none and averager.current?.good_minutes == 60

  expect averager.add(minute_at(at(7, 0), laser_fault)) is :dropped
  expect starts_and_good_minutes(averager) == [(at(6, 0), 60)]
}

test "an hour of only bad minutes is uploaded as invalid, and one of no minutes isn't uploaded" {
  var averager = Averager<3, 4>.new(settings)
  add_range(edit averager, at(6, 0), at(6, 59), flags: flow_fault)
  add_each(edit averager, [at(9, 0)])
  expect averager.next_upload()?.is_valid() == false
  expect starts_and_good_minutes(averager) == [(at(6, 0), 0)]
}

test "a minute with no flow, no counts and no flag is good, since only flags drop one" {
  var averager = Averager<3, 4>.new(settings)
  stopped = Minute<3> { start: at(6, 0), counts: [0, 0, 0], flow_ml_per_minute: 0 }
  expect averager.add(stopped) is :good(_)
}

test "a repeated or earlier minute is refused, and changes nothing" {
  var averager = Averager<3, 4>.new(settings)
  add_each(edit averager, [at(6, 58), at(7, 1)])
  totals = averager.current?.totals
  expect averager.add(minute_at(at(7, 1) + 29s)) fails OutOfOrder { behind: 1m }
  expect averager.add(minute_at(at(6, 59))) fails OutOfOrder { behind: 3m }
  expect averager.current?.totals == totals and averager.current?.reported_minutes == 1
  expect starts_and_good_minutes(averager) == [(at(6, 0), 1)]
}

test "a counter that starts a little before or after each minute loses none" {
  var averager = Averager<3, 4>.new(settings)
  for number in 0..=60 {
    start = Moment.epoch() + 1m * number + if number % 2 == 0 { -20ms } else { 20ms }
    _ = averager.add(minute_at(start))
  }

  expect starts_and_good_minutes(averager) == [(Moment.epoch(), 60)]
}

test "a counter that starts a little before or after each half minute loses none" {
  var averager = Averager<3, 4>.new(settings)
  for number in 0..=60 {
    start = Moment.epoch() + 1m * number - 30s + if number % 2 == 0 { 20ms } else { -20ms }
    _ = averager.add(minute_at(start))
  }

  expect starts_and_good_minutes(averager) == [(Moment.epoch(), 60)]
}

test "a repeat is refused even if it's stamped just the other side of the half minute" {
  var averager = Averager<3, 4>.new(settings)
  _ = averager.add(minute_at(at(6, 0) + 30s - 20ms))
  expect averager.add(minute_at(at(6, 0) + 30s + 20ms)) fails OutOfOrder { behind: 1m }
}

test "a counter whose clock is fast or slow loses none, as it drifts through every second" {
  period = each(59s, 59.99s, 60.01s, 61s)
  var averager = Averager<3, 128>.new(settings)
  for number in 0..7000 {
    _ = averager.add(minute_at(Moment.epoch() + period * number + 1s * (number * 7 % 30)))
  }

  averager.restart()
  expect starts_and_good_minutes(averager).sum(hour => hour.1) == 7000
}

test "minutes that keep overlapping can't fill an hour much sooner than whole ones" {
  var averager = Averager<3, 4>.new(settings)
  for seconds in -30..3570 {
    _ = averager.add(minute_at(Moment.epoch() + 1s * seconds)) catch _ {}
  }

  expect averager.current?.good_minutes == 62
}

test "a counter that reports its last minute twice a minute has about half of them refused" {
  var averager = Averager<3, 4>.new(settings)
  for number in 0..119 {
    _ = averager.add(minute_at(at(6, 0) + 30s * number)) catch _ {}
  }

  expect averager.current?.good_minutes == 61
}

test "hours before 1970 are split like any others" {
  var averager = Averager<3, 4>.new(settings)
  midnight = Moment.epoch()
  add_each(edit averager, [midnight - 61m, midnight - 1h, midnight - 1m, midnight])
  expect starts_and_good_minutes(averager) == [(midnight - 2h, 1), (midnight - 1h, 2)]
}

test "the clock can leap from the first time that there is to the last" {
  var averager = Averager<3, 4>.new(settings)
  (first, last) = (Moment.epoch() + 1m * Int.min_value(), Moment.epoch() + 1m * Int.max_value())
  add_each(edit averager, [first, last])
  expect waiting(averager).size == 1
  averager.confirm_upload(waiting(averager)[0])
  expect averager.add(minute_at(first)) fails OutOfOrder { .. }
}

test "an hour stays until its upload is confirmed" {
  var averager = Averager<3, 4>.new(settings)
  add_each(edit averager, [at(6, 0), at(7, 0), at(8, 0)])
  first = averager.next_upload() else panic("two hours are finished")
  expect averager.next_upload()?.start() == at(6, 0)

  averager.confirm_upload(first)
  averager.confirm_upload(first)
  expect starts_and_good_minutes(averager) == [(at(7, 0), 1)]
}

test "confirming an hour that was pushed out during its upload loses no other" {
  var averager = Averager<3, 2>.new(settings)
  add_each(edit averager, [at(6, 0), at(7, 0), at(8, 0)])
  slow = averager.next_upload() else panic("two hours are finished")
  add_each(edit averager, [at(9, 0)])
  averager.confirm_upload(slow)
  expect starts_and_good_minutes(averager) == [(at(7, 0), 1), (at(8, 0), 1)]
    and averager.lost_hours() == 1
}

test "a silent counter's hour is finished a minute after it ends, and can't be reopened" {
  var averager = Averager<3, 4>.new(settings)
  add_each(edit averager, [at(6, 10), at(6, 11)])
  averager.finish_if_over(at(7, 1) - 1us)
  expect averager.next_upload() is none

  averager.finish_if_over(at(7, 1))
  expect starts_and_good_minutes(averager) == [(at(6, 0), 2)]
  averager.confirm_upload(waiting(averager)[0])
  expect averager.add(minute_at(at(6, 59))) fails OutOfOrder { behind: 1m }
  expect averager.add(minute_at(at(7, 0))) is :good(_)
}

test "a restart recovers from one time that was far in the future" {
  var averager = Averager<3, 4>.new(settings)
  add_each(edit averager, [at(6, 0), at(6, 1), at(6, 0) + 100_000h])
  expect averager.add(minute_at(at(6, 3))) fails OutOfOrder { .. }

  averager.restart()
  add_each(edit averager, [at(6, 3), at(6, 4), at(6, 5), at(7, 0)])
  expect starts_and_good_minutes(averager)
    == [(at(6, 0), 2), (at(6, 0) + 100_000h, 1), (at(6, 0), 3)]
}

test "confirming one report of a clock hour leaves another report of it" {
  var averager = Averager<3, 1>.new(settings)
  add_each(edit averager, [at(6, 30)])
  averager.restart()
  slow = averager.next_upload() else panic("the restart finished an hour")
  add_each(edit averager, [at(6, 20), at(6, 21), at(7, 0)])
  averager.confirm_upload(slow)
  expect starts_and_good_minutes(averager) == [(at(6, 0), 2)]
}

test "confirming an early look at the current hour leaves the finished hour" {
  var averager = Averager<3, 4>.new(settings)
  add_each(edit averager, [at(6, 57), at(6, 58)])
  so_far = averager.current else panic("an hour has begun")
  add_each(edit averager, [at(6, 59), at(7, 0)])
  averager.confirm_upload(so_far)
  expect starts_and_good_minutes(averager) == [(at(6, 0), 3)]
}

test "confirming another averager's hour leaves this one's" {
  var averager = Averager<3, 4>.new(settings), other = Averager<3, 4>.new(settings)
  add_each(edit averager, [at(6, 0), at(7, 0)])
  _ = other.add(Minute { ..minute_at<3>(at(6, 0)), counts: [24_000, 900, 4] })
  other.restart()
  averager.confirm_upload(other.next_upload() else panic("the restart finished an hour"))
  expect starts_and_good_minutes(averager) == [(at(6, 0), 1)]
}

test "confirming a report twice leaves another that differs only in its serial number" {
  var averager = Averager<3, 4>.new(settings)
  for _ in 0..2 {
    add_each(edit averager, [at(6, 30)])
    averager.restart()
  }

  first = averager.next_upload() else panic("each restart finished an hour")
  for _ in 0..2 { averager.confirm_upload(first) }
  expect averager.next_upload()?.serial == 1
}

expect "{OutOfOrder { behind: 3m }}"
  == "the minute is out of order, and is 180s behind the next one due"
