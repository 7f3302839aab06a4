// Saves that have a right checksum, but that no averager wrote. The offsets are README.md's.
import crc
import particles { Averager, NoUsableSave, Unusable }
import ./helpers { add_range, at, minute_at, saved, settings, settings_at }

const waiting_at = 68
const filling_at = 68 + 2 * 48

// One hour is lost, 07:00 and 08:00 wait with a minute each, and 09:00 has 30 so far.
fn real_save() -> List<u8> {
  var averager = Averager<3, 2>.new(settings)
  add_range(edit averager, at(6, 0), at(8, 0), 1h)
  averager.finish_if_over(at(9, 1))
  add_range(edit averager, at(9, 0), at(9, 29))
  saved(edit averager)
}

// Overwrites one field, and mends the checksum.
fn forged(take save: List<u8>, offset: Int, size: Int, value: u64) -> List<u8> {
  save[offset..offset + size].copy_from(value.le_bytes()[..size])
  checksum = crc.crc32(0, save[..save.size - 4])
  save.store_le32(save.size - 4, checksum)
  save
}

fn micros(time: Moment) -> u64 { u64(time.micros()) }

// With a capacity of 1, the first hour is pushed out, and is still checked.
fn refusal(save: [u8]) -> Unusable? {
  _ = Averager<3, 1>.restore(save, [], settings) catch why { return why.first }
  none
}

test "a field can be forged" {
  save = forged(real_save(), filling_at + 22, 1, 29)
  expect Averager<3, 1>.restore(save, [], settings).averager.current?.good_minutes == 29
}

test "a whole save of another version is unknown, whatever its size" {
  expect refusal(forged(real_save(), 0, 4, each(0, 3))) == Unusable.unknown_version
  size = each(16, 4000)
  expect refusal(forged(forged(List.filled(size, u8(7)), 0, 4, 3), 4, 8, u64(size)))
    == Unusable.unknown_version
}

test "a save that's too short for its header is damaged" {
  size = each(12..72)
  expect refusal(forged(copy real_save()[..size], 4, 8, u64(size))) == Unusable.damaged
}

test "an hour with impossible figures is damaged, wherever it is" {
  hour_at = each(waiting_at, waiting_at + 48, filling_at)
  impossible: List<(Int, Int, u64)> = [
    (0, 4, 1 << 30),  // It's after the last Moment,
    (0, 4, 1 << 31),  // or before the first.
    (4, 4, 49),       // An efficiency that's too low,
    (4, 4, 121),      // or too high,
    (4, 4, 356),      // even if its first byte is 100
    (4, 4, 0),        // No efficiency
    (8, 4, 0),        // No transit time
    (12, 4, 0),       // No flow
    (20, 1, 0),       // A minimum that's too low,
    (20, 1, 61),      // or too high
    (21, 1, 63),      // Too many minutes
    (22, 1, 31),      // More good minutes than reported ones
    (23, 1, 31),      // More capped minutes than good ones
    (22, 1, 0),       // Totals without good minutes
  ]

  for (offset, size, value) in impossible {
    expect refusal(forged(real_save(), hour_at + offset, size, value)) == Unusable.damaged
  }

  channel = each(0..3)
  for total in [-1.0, -0.0, 0.5, 1e12, F64.infinity(), 0.0 / 0.0] {
    expect refusal(forged(real_save(), hour_at + 24 + 8 * channel, 8, total.bits()))
      == Unusable.damaged
  }
}

test "a total is only as possible as its hour's efficiency makes it" {
  (percent, most) = each((50, 2.4e10), (100, 1.2e10), (120, 1e10))
  var averager = Averager<3, 2>.new(settings_at(percent))
  _ = averager.add(minute_at(at(6, 0)))
  save = saved(edit averager)
  expect refusal(forged(save, 68 + 24, 8, most.bits())) is none
  expect refusal(forged(save, 68 + 24, 8, (most + 1.0).bits())) == Unusable.damaged
}

test "in version 1, all eight bytes of an hour's number count" {
  var save = forged(real_save(), 0, 4, 1)
  hours_at = [waiting_at, waiting_at + 48, filling_at]
  for hour_at in hours_at { save = forged(save, hour_at + 4, 4, 0) }
  expect refusal(save) is none
  expect refusal(forged(save, each(hours_at) + 4, 4, each(100, 1 << 8, 1 << 31)))
    == Unusable.damaged
}

test "an hour of no minutes is damaged" {
  var averager = Averager<3, 2>.new(settings)
  add_range(edit averager, at(6, 0), at(7, 0), 1h, particles.laser_fault)
  expect refusal(forged(saved(edit averager), each(68, 68 + 48) + 21, 1, 0)) == Unusable.damaged
}

test "a header with impossible figures is damaged" {
  impossible: List<(Int, Int, u64)> = [
    (24, 8, micros(at(9, 28))),  // The next minute is due too soon for the 30 so far,
    (24, 8, micros(at(10, 1))),  // or later than any minute of the hour could make it.
    (24, 8, 1 << 63),
    (32, 8, micros(at(10, 0))),  // The timer finished the hour that's being filled,
    (32, 8, micros(at(8, 30))),  // or one that didn't end on the hour.
    (32, 8, 1 << 63),
    (40, 8, 2),  // More hours are lost or waiting than were ever finished.
    (48, 8, 2),
    (48, 8, u64.max_value()),
    (40, 8, 1 << 63),  // More were finished than ever could be.
    (56, 8, 1),        // The hours don't fill the save,
    (56, 8, 3),        // or don't fit in it.
    (56, 8, u64.max_value()),
    (64, 4, 0),
    (64, 4, 2),
  ]

  for (offset, size, value) in impossible {
    expect refusal(forged(real_save(), offset, size, value)) == Unusable.damaged
  }
}

test "with no hour being filled, the next minute can't be due at just any time" {
  var averager = Averager<3, 2>.new(settings)
  _ = averager.add(minute_at(at(6, 0)))
  if each(true, false) { averager.restart() } else { averager.finish_if_over(at(7, 1)) }
  save = saved(edit averager)
  expect refusal(save) is none
  expect refusal(forged(save, 24, 8, micros(each(at(6, 0), at(7, 1))))) == Unusable.damaged
}

test "an impossible save gives way to the one before it" {
  later = forged(forged(real_save(), 16, 8, 2), filling_at + 22, 1, 31)
  expect Averager<3, 2>.restore(later, real_save(), settings).area is :second
}

test "the save after the last number that there is counts as later" {
  last = forged(real_save(), 16, 8, u64.max_value())
  var averager = Averager<3, 2>.restore(last, [], settings).averager
  expect Averager<3, 2>.restore(last, saved(edit averager), settings).area is :second
}

test "the first and the last times that there are aren't taken for impossible ones" {
  var averager = Averager<3, 2>.new(settings)
  for hours in [Int.min_value(), Int.max_value()] {
    start = Moment.epoch() + 1h * hours
    _ = averager.add(minute_at(start))
    expect refusal(saved(edit averager)) is none
    averager.finish_if_over(start + 2h)
    expect refusal(saved(edit averager)) is none
  }
}

test "whatever is forged, an averager that's restored goes on working" (changes: List<(u8, u8)>) {
  var save = real_save()
  for (offset, value) in changes { save = forged(save, Int(offset) % (save.size - 4), 1, value) }
  var averager = (Averager<3, 1>.restore(save, [], settings) catch _ { return }).averager
  for number in 0..200 {
    _ = averager.add(minute_at(at(9, number))) catch _ {}
  }

  expect refusal(saved(edit averager)) is none
}
