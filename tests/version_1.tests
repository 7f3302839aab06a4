// Saves that the package wrote in version 1 of the format. Stations still have such saves in their
// flash, so these bytes must never be brought up to date.
import particles { Averager }
import ./helpers {
  add_range, at, erased, from_hex, in_full, saved, settings, settings_at, uploads, waiting,
}

// After 06:00 to 06:29.
fn half_hour() -> List<u8> {
  from_hex([
    "01000000 7800000000000000 03000000 0100000000000000 000a00f874640600 00000000000000f0",
    "0000000000000000 0000000000000000 0000000000000000 01000000",
    "5ea0070000000000 70170000 b0040000 07000000 2d 1e 1e 00",
    "1c7dae7c0f072641 84fc6a62df6eda40 8611eedf658e5640",
    "496e32f4",
  ])
}

// After the last two hours of 1969, and the first half hour of 1970.
fn into_1970() -> List<u8> {
  from_hex([
    "01000000 d800000000000000 03000000 0100000000000000 00d2496b00000000 00000000000000f0",
    "0200000000000000 0000000000000000 0200000000000000 01000000",
    "feffffffffffffff 70170000 b0040000 07000000 2d 3c 3c 00",
    "1c7dae7c0f073641 8ffc6a62df6eea40 8111eedf658e6640",
    "ffffffffffffffff 70170000 b0040000 07000000 2d 3c 3c 00",
    "1c7dae7c0f073641 8ffc6a62df6eea40 8111eedf658e6640",
    "0000000000000000 70170000 b0040000 07000000 2d 1e 1e 00",
    "1c7dae7c0f072641 84fc6a62df6eda40 8611eedf658e5640",
    "bd90bc6a",
  ])
}

fn expect_same_hours(save: [u8], from: Moment, to: Moment) {
  var averager = Averager<3, 24>.new(settings)
  add_range(edit averager, from, to)
  restored = Averager<3, 24>.restore(save, erased(), settings_at(80)).averager
  expect waiting(restored).map(in_full) == waiting(averager).map(in_full)
  expect restored.current.map(in_full) == averager.current.map(in_full)
}

test "an old save has the hours that the same minutes make now, to the last bit" {
  expect_same_hours(half_hour(), at(6, 0), at(6, 29))
  expect_same_hours(into_1970(), Moment.epoch() - 2h, Moment.epoch() + 29m)
}

test "an old save's hour carries on at 100%, and the next save follows that one" {
  var averager = Averager<3, 24>.restore(half_hour(), erased(), settings_at(80)).averager
  add_range(edit averager, at(6, 30), at(8, 0))
  restored = Averager<3, 24>.restore(half_hour(), saved(edit averager), settings_at(80))
  expect restored.area is :second
  expect uploads(restored.averager)
    == [(at(6, 0), 100, "24060.0 902.2 3.0"), (at(7, 0), 80, "30075.0 1127.8 3.8")]
}

test "a write over an old save that stops at any byte leaves the new save or the other old one" {
  var averager = Averager<3, 24>.restore(half_hour(), [], settings_at(80)).averager
  add_range(edit averager, at(6, 30), at(7, 0))
  newest = saved(edit averager)
  before = half_hour() + erased()
  for written in 0..=newest.size {
    second = concat([newest[..written], before[written..]])
    restored = Averager<3, 24>.restore(half_hour(), second, settings).averager
    expect restored.current?.settings.efficiency_percent
      == if second.starts_with(newest) { 80 } else { 100 }
  }
}
