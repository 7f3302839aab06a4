const settings = Settings {
  beam: Beam { transit_ns: 6000, at_flow_ml_per_minute: 1000 },
  disqualifying_flags: laser_fault | flow_fault,
  min_good_minutes: 2,
}

fn time_at(minutes: Int) -> Moment { Moment.epoch() + 1m * minutes }

fn minute_at(start: Moment, flags: u32 = 0) -> Minute<2> {
  Minute { start, counts: [1000, 10], flow_ml_per_minute: 1000, flags }
}

fn add_at<capacity>(edit averager: Averager<2, capacity>, minutes: [Int]) {
  for number in minutes { _ = averager.add(minute_at(time_at(number))) }
}

// Uploads every finished hour, and returns each one's number and its good minutes.
fn Averager.upload_all<n, capacity>(edit self) -> List<(Int, Int)> {
  var uploaded = List<(Int, Int)>()
  while @next_upload() is some(finished) {
    uploaded.push((finished.number, finished.good_minutes))
    @confirm_upload(finished)
  }

  uploaded
}

test "an hour is finished by the first minute of a later one, even a bad one" {
  var averager = Averager<2, 4>.new(settings)
  add_at(edit averager, List.filled_by(60, number => number))
  expect averager.next_upload() is none and averager.current?.good_minutes == 60

  expect averager.add(minute_at(time_at(60), laser_fault)) is :dropped
  expect averager.upload_all() == [(0, 60)]
}

test "an hour of only bad minutes is uploaded as invalid, and one of no minutes isn't uploaded" {
  var averager = Averager<2, 4>.new(settings)
  for number in 0..60 { _ = averager.add(minute_at(time_at(number), flow_fault)) }
  add_at(edit averager, [180])
  expect averager.next_upload()?.is_valid() == false
  expect averager.upload_all() == [(0, 0)]
}

test "a repeated or earlier minute is refused, and changes nothing" {
  var averager = Averager<2, 4>.new(settings)
  add_at(edit averager, [58, 61])
  totals = averager.current?.totals
  expect averager.add(minute_at(time_at(61) + 29s)) fails OutOfOrder { behind: 1m }
  expect averager.add(minute_at(time_at(59))) fails OutOfOrder { behind: 3m }
  expect averager.current?.totals == totals and averager.current?.reported_minutes == 1
  expect averager.upload_all() == [(0, 1)]
}

test "a counter that starts a little before or after each minute loses none" {
  var averager = Averager<2, 4>.new(settings)
  for number in 0..=60 {
    _ = averager.add(minute_at(time_at(number) + if number % 2 == 0 { -20ms } else { 20ms }))
  }

  expect averager.upload_all() == [(0, 60)]
}

test "a counter that starts a little before or after each half minute loses none" {
  var averager = Averager<2, 4>.new(settings)
  for number in 0..=60 {
    start = time_at(number) - 30s + if number % 2 == 0 { 20ms } else { -20ms }
    _ = averager.add(minute_at(start))
  }

  expect averager.upload_all() == [(0, 60)]
}

test "a repeat is refused even if it's stamped just the other side of the half minute" {
  var averager = Averager<2, 4>.new(settings)
  _ = averager.add(minute_at(time_at(0) + 30s - 20ms))
  expect averager.add(minute_at(time_at(0) + 30s + 20ms)) fails OutOfOrder { behind: 1m }
}

test "a counter whose clock is fast or slow loses none, as it drifts through every second" {
  period = each(59s, 59.99s, 60.01s, 61s)
  var averager = Averager<2, 128>.new(settings)
  for number in 0..7000 {
    _ = averager.add(minute_at(time_at(0) + period * number + 1s * (number * 7 % 30)))
  }

  averager.restart()
  expect averager.upload_all().sum(hour => hour.1) == 7000
}

test "minutes that keep overlapping can't fill an hour much sooner than whole ones" {
  var averager = Averager<2, 4>.new(settings)
  for seconds in -30..3570 {
    _ = averager.add(minute_at(time_at(0) + 1s * seconds)) catch _ {}
  }

  expect averager.current?.good_minutes == 62
}

test "a counter that reports its last minute twice a minute has about half of them refused" {
  var averager = Averager<2, 4>.new(settings)
  for number in 0..119 {
    _ = averager.add(minute_at(time_at(0) + 30s * number)) catch _ {}
  }

  expect averager.current?.good_minutes == 61
}

test "hours before 1970 are split like any others" {
  var averager = Averager<2, 4>.new(settings)
  add_at(edit averager, [-61, -60, -1, 0])
  expect averager.upload_all() == [(-2, 1), (-1, 2)]
}

test "the clock can leap from the first time that there is to the last" {
  var averager = Averager<2, 4>.new(settings)
  add_at(edit averager, [Int.min_value(), Int.max_value()])
  expect averager.upload_all().size == 1
  expect averager.add(minute_at(time_at(Int.min_value()))) fails OutOfOrder { .. }
}

test "an hour stays until its upload is confirmed" {
  var averager = Averager<2, 4>.new(settings)
  add_at(edit averager, [0, 60, 120])
  first = averager.next_upload() else panic("two hours are finished")
  expect averager.next_upload()?.number == 0

  averager.confirm_upload(first)
  averager.confirm_upload(first)
  expect averager.upload_all() == [(1, 1)]
}

test "confirming an hour that was pushed out during its upload loses no other" {
  var averager = Averager<2, 2>.new(settings)
  add_at(edit averager, [0, 60, 120])
  slow = averager.next_upload() else panic("two hours are finished")
  add_at(edit averager, [180])
  averager.confirm_upload(slow)
  expect averager.upload_all() == [(1, 1), (2, 1)] and averager.lost_hours() == 1
}

test "a silent counter's hour is finished a minute after it ends, and can't be reopened" {
  var averager = Averager<2, 4>.new(settings)
  add_at(edit averager, [10, 11])
  averager.finish_if_over(time_at(61) - 1us)
  expect averager.next_upload() is none

  averager.finish_if_over(time_at(61))
  expect averager.upload_all() == [(0, 2)]
  expect averager.add(minute_at(time_at(59))) fails OutOfOrder { behind: 1m }
  expect averager.add(minute_at(time_at(60))) is :good(_)
}

test "a restart recovers from one time that was far in the future" {
  var averager = Averager<2, 4>.new(settings)
  add_at(edit averager, [0, 1, 6_000_000])
  expect averager.add(minute_at(time_at(3))) fails OutOfOrder { .. }

  averager.restart()
  add_at(edit averager, [3, 4, 5, 60])
  expect averager.upload_all() == [(0, 2), (100_000, 1), (0, 3)]
}

test "confirming one report of a clock hour leaves another report of it" {
  var averager = Averager<2, 1>.new(settings)
  add_at(edit averager, [30])
  averager.restart()
  slow = averager.next_upload() else panic("the restart finished an hour")
  add_at(edit averager, [20, 21, 60])
  averager.confirm_upload(slow)
  expect averager.upload_all() == [(0, 2)]
}

test "confirming an early look at the current hour leaves the finished hour" {
  var averager = Averager<2, 4>.new(settings)
  add_at(edit averager, [57, 58])
  so_far = averager.current else panic("an hour has begun")
  add_at(edit averager, [59, 60])
  averager.confirm_upload(so_far)
  expect averager.upload_all() == [(0, 3)]
}

test "confirming another averager's hour leaves this one's" {
  var averager = Averager<2, 4>.new(settings), other = Averager<2, 4>.new(settings)
  add_at(edit averager, [0, 60])
  _ = other.add(Minute { ..minute_at(time_at(0)), counts: [1000, 11] })
  other.restart()
  averager.confirm_upload(other.next_upload() else panic("the restart finished an hour"))
  expect averager.upload_all() == [(0, 1)]
}

test "confirming a report twice leaves another that differs only in its serial number" {
  var averager = Averager<2, 4>.new(settings)
  for _ in 0..2 {
    add_at(edit averager, [30])
    averager.restart()
  }

  first = averager.next_upload() else panic("each restart finished an hour")
  for _ in 0..2 { averager.confirm_upload(first) }
  expect averager.next_upload()?.serial == 1
}

expect "{OutOfOrder { behind: 3m }}"
  == "the minute is out of order, and is 180s behind the next one due"
