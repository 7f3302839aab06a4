const settings = Settings {
  beam: Beam { transit_ns: 6000, at_flow_ml_per_minute: 1000 },
  disqualifying_flags: 0b0101,
  min_good_minutes: 45,
}

// An hour takes no notice of a minute's time. The averager sees to that.
fn minute_with(counts: [u32; 2], flags: u32 = 0) -> Minute<2> {
  Minute { start: Moment.epoch(), counts, flow_ml_per_minute: 1000, flags }
}

test "an hour is valid from the minute that it reaches the minimum" {
  minimum = each(1, 45, 60)
  var hour = Hour<2>.new(0, Settings { ..settings, min_good_minutes: minimum })
  expect not hour.is_valid() and hour.averages() is none
  for added in 1..=60 {
    _ = hour.add(minute_with([10, 1]))
    expect hour.is_valid() == (added >= minimum)
    expect (hour.averages() is not none) == (added >= minimum)
  }
}

test "only the disqualifying bits drop a minute" {
  bit = each(0..32)
  var hour = Hour<2>.new(0, settings)
  outcome = hour.add(minute_with([10, 1], u32(1 << bit)))
  expect (outcome is :dropped) == (bit == 0 or bit == 2)
}

test "dropped minutes count toward neither the totals nor the average" {
  var hour = Hour<2>.new(0, Settings { ..settings, min_good_minutes: 2 })
  :good(first) = hour.add(minute_with([1000, 10])) else panic("it has no flags")
  expect hour.add(minute_with([9999, 9999], 0b0110)) is :dropped
  expect not hour.is_valid()
  :good(second) = hour.add(minute_with([3000, 0], 0b0010)) else panic("its flag is harmless")

  expect hour.reported_minutes == 3 and hour.good_minutes == 2 and hour.capped_minutes == 0
  expect hour.totals == first + second
  expect hour.averages() == (first + second) / 2
}

test "a capped minute is good, and the hour says that it has one" {
  var hour = Hour<2>.new(0, settings)
  :capped(counts) = hour.add(minute_with([4_000_000, 0])) else panic("it's beyond the peak")
  expect hour.good_minutes == 1 and hour.capped_minutes == 1 and hour.totals == counts
}

test "a full hour of the largest counts adds up" {
  var hour = Hour<2>.new(0, settings)
  for _ in 0..60 { _ = hour.add(minute_with([0xffff_ffff, 1])) }
  averages = hour.averages() else panic("every minute was good")
  expect averages.channels[0].is_near(4_294_967_295.0 * 1.0.exp(), 0.001)
  expect averages.channels[1].is_near(1.0.exp(), 1e-12)
}

expect Hour<2>.new(-1, settings).start() == Moment.from_seconds(-3600)
expect Hour<2>.new(500_000, settings).start() == Moment.from_seconds(1_800_000_000)
