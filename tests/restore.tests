import particles {
  Area, Averager, Beam, Counts, EfficiencyPercent, Minute, NoUsableSave, OutOfOrder, Settings,
}
import ./helpers {
  add_range, at, bits_of, erased, in_full, in_words, minute_at, saved, settings, settings_at,
  waiting,
}

fn half_hour_saved() -> List<u8> {
  var averager = Averager<3, 24>.new(settings)
  add_range(edit averager, at(6, 0), at(6, 29))
  saved(edit averager)
}

fn starts_and_serials<capacity>(averager: Averager<3, capacity>) -> List<(Moment, u64)> {
  waiting(averager).map(hour => (hour.start(), hour.serial))
}

// Returns the area that's used, and the minutes of the hour that's being filled.
fn minutes_restored(first: [u8], second: [u8]) -> (Area, Int) {
  restored = Averager<3, 24>.restore(first, second, settings)
  (restored.area, restored.averager.current?.reported_minutes else 0)
}

test "an hour that's carried across a power cut is judged whole" {
  var averager = Averager<3, 24>.restore(half_hour_saved(), erased(), settings).averager
  expect averager.add(minute_at(at(6, 29))) fails OutOfOrder { behind: 1m }
  add_range(edit averager, at(6, 31), at(7, 0))
  [hour] = waiting(averager) else panic("just one hour waits")
  expect hour.start() == at(6, 0) and hour.serial == 0 and hour.is_valid()
  expect hour.good_minutes == 59
  expect hour.averages().map(averages => averages.channels[0].to_fixed(1)) == "24060.0"
}

fn expect_kept<capacity>(save: [u8], hours: [(Moment, u64)], lost: u64) {
  averager = Averager<3, capacity>.restore(save, erased(), settings).averager
  expect starts_and_serials(averager) == hours and averager.lost_hours() == lost
  expect averager.current?.start() == at(11, 0) and averager.current?.serial == 5
}

test "with a smaller capacity, the oldest hours are pushed out and counted as lost" {
  var averager = Averager<3, 3>.new(settings)
  add_range(edit averager, at(6, 0), at(11, 0), 1h)
  save = saved(edit averager)
  expect_kept<3>(save, [(at(8, 0), 2), (at(9, 0), 3), (at(10, 0), 4)], 2)
  expect_kept<24>(save, [(at(8, 0), 2), (at(9, 0), 3), (at(10, 0), 4)], 2)
  expect_kept<1>(save, [(at(10, 0), 4)], 4)
}

test "areas that shrink with the capacity cut off a save that needs more room" {
  var averager = Averager<3, 24>.new(settings_at(92))
  add_range(edit averager, at(0, 0), at(20, 0), 1h)
  save = saved(edit averager)
  expect save.size == 1080

  smaller = Averager<3, 12>.restore(save, save, settings_at(92)).averager
  expect smaller.lost_hours() == 8 and starts_and_serials(smaller)[0] == (at(8, 0), 8)
  expect Averager<3, 12>.max_save_size() == 696
  expect Averager<3, 12>.restore(save[..696], save[..696], settings_at(92)) fails NoUsableSave {
    first: :damaged,
    second: :damaged,
  }
}

// Returns saves of 10, 20 and 30 minutes. The last is by an averager that was restored.
fn three_saves() -> (List<u8>, List<u8>, List<u8>) {
  var averager = Averager<3, 24>.new(settings)
  add_range(edit averager, at(6, 0), at(6, 9))
  first = saved(edit averager) + erased()
  add_range(edit averager, at(6, 10), at(6, 19))
  second = saved(edit averager) + erased()
  averager = Averager<3, 24>.restore(first, second, settings).averager
  add_range(edit averager, at(6, 20), at(6, 29))
  (first, second, saved(edit averager))
}

test "a write that stops at any byte leaves the new save or the one before it" {
  (oldest, second, newest) = three_saves()
  for before in [oldest, erased(), List.filled(2048, u8(0))] {
    for written in 0..=newest.size {
      first = concat([newest[..written], before[written..]])
      expect minutes_restored(first, second)
        == if first.starts_with(newest) { (Area.first, 30) } else { (Area.second, 20) }
    }
  }
}

test "a save with any one bit flipped is damaged, and the one before it is used" {
  (_, second, newest) = three_saves()
  for bit in 0..8 * newest.size {
    var first = newest + erased()
    first[bit / 8] ^= u8(1 << (bit % 8))
    expect minutes_restored(first, second) == (Area.second, 20)
    expect minutes_restored(first, []) fails NoUsableSave { first: :damaged, second: :blank }
  }
}

test "a save that's cut short anywhere is damaged" {
  save = half_hour_saved()
  for size in 1..save.size {
    expect minutes_restored([], save[..size]) fails NoUsableSave { first: :blank, second: :damaged }
  }
}

test "today's settings apply from the next hour that begins" {
  today = Settings { ..settings, min_good_minutes: 20, disqualifying_flags: 0 }
  var averager = Averager<3, 24>.restore(half_hour_saved(), erased(), today).averager
  add_range(edit averager, at(6, 30), at(7, 19), flags: particles.laser_fault)
  _ = averager.add(minute_at(at(8, 0)))
  [six, seven] = waiting(averager) else panic("two hours wait")
  expect six.reported_minutes == 60 and six.good_minutes == 30 and not six.is_valid()
  expect seven.good_minutes == 20 and seven.is_valid()
}

test "an hour keeps its beam and its minimum through several restores" {
  today = Settings {
    ..settings,
    beam: Beam { ..settings.beam, transit_ns: 9 },
    min_good_minutes: 1,
  }

  var averager = Averager<3, 24>.restore(half_hour_saved(), [], today).averager
  add_range(edit averager, at(6, 30), at(7, 0))
  averager = Averager<3, 24>.restore(saved(edit averager), [], settings).averager
  hour = averager.next_upload() else panic("07:00 finished an hour")
  expect hour.settings == settings and averager.current?.settings == today
  expect hour.averages().map(averages => averages.channels[0].to_fixed(1)) == "24060.0"
}

test "an hour that was confirmed since the save is offered again" {
  var averager = Averager<3, 24>.new(settings)
  add_range(edit averager, at(6, 0), at(6, 49))
  averager.finish_if_over(at(7, 1))
  save = saved(edit averager)
  taken = averager.next_upload() else panic("the timer finished the hour")
  averager.confirm_upload(taken)

  averager = Averager<3, 24>.restore(save, erased(), settings).averager
  expect starts_and_serials(averager) == [(at(6, 0), 0)]
  expect averager.next_upload()?.good_minutes == 50
  averager.confirm_upload(taken)
  expect averager.next_upload() is none
  expect averager.add(minute_at(at(6, 55))) fails OutOfOrder { behind: 5m }
}

test "the later save is used, whatever the clock did" {
  var averager = Averager<3, 24>.new(settings)
  _ = averager.add(minute_at(at(10, 0)))
  second = saved(edit averager)
  averager.restart()
  _ = averager.add(minute_at(at(6, 0)))
  restored = Averager<3, 24>.restore(saved(edit averager), second, settings)
  expect restored.area is :first and starts_and_serials(restored.averager) == [(at(10, 0), 0)]
  expect restored.averager.current?.start() == at(6, 0) and restored.averager.current?.serial == 1
}

test "of two saves with only a confirmation between them, the later is used" {
  var averager = Averager<3, 24>.new(settings)
  add_range(edit averager, at(6, 0), at(7, 0), 1h)
  earlier = saved(edit averager)
  averager.confirm_upload(averager.next_upload() else panic("07:00 finished an hour"))
  later = saved(edit averager)
  expect Averager<3, 24>.restore(earlier, later, settings).area is :second
  expect Averager<3, 24>.restore(later, earlier, settings).area is :first
  expect Averager<3, 24>.restore(later, later, settings).area is :first
}

test "a refusal has a reason for each area" {
  save = half_hour_saved()
  expect minutes_restored(erased(), List.filled(2048, u8(0))) fails NoUsableSave {
    first: :blank,
    second: :blank,
  }

  expect minutes_restored(save, save[..save.size - 1]) == (Area.first, 30)
  expect Averager<4, 24>.restore(save, erased(), settings) fails NoUsableSave {
    first: :other_channels,
    second: :blank,
  }

  expect minutes_restored(erased() + [0], [0, 0xff]) fails NoUsableSave {
    first: :damaged,
    second: :damaged,
  }
}

expect "{NoUsableSave { first: :blank, second: :damaged }}"
  == "the first area is blank, and the second is damaged"

expect "{NoUsableSave { first: :unknown_version, second: :other_channels }}"
  == "the first area has an unknown version, and the second has another number of channels"

type Pause = Int where -2 <= it <= 70

type Call = add(Pause, [u32; 3], u32, Bool) | wait(Pause) | upload | restart

fn in_bits(counts: Counts<3>) -> Text { "{bits_of(counts)}" }

// Returns every answer that the calls get, and all that can be seen after each.
fn answers(calls: [Call], percent: EfficiencyPercent, has_power_cuts: Bool) -> List<Text> {
  var averager = Averager<3, 2>.new(settings_at(percent)), now = at(6, 0), seen = List<Text>()
  for call in calls {
    if has_power_cuts {
      averager = Averager<3, 2>.restore(saved(edit averager), [], settings_at(percent)).averager
    }

    match call {
      :add(pause, counts, flow_ml_per_minute, is_bad) => {
        now += 29s * pause
        minute = Minute {
          start: now,
          counts,
          flow_ml_per_minute,
          flags: if is_bad { 1 } else { 0 },
        }

        seen.push(in_words(averager.add(minute), in_bits) catch refusal { "{refusal}" })
      }
      :wait(pause) => averager.finish_if_over(now + 1m * pause)
      :upload => if averager.next_upload() is some(hour) { averager.confirm_upload(hour) }
      :restart => averager.restart()
    }

    seen.push("{averager.lost_hours()} lost, and {waiting(averager).map(in_full)} wait")
    if averager.current is some(hour) { seen.push(in_full(hour)) }
  }

  seen
}

test "a save and a restore before every call change no bit of any answer" (
  calls: List<Call>,
  efficiency: EfficiencyPercent,
) {
  for percent in [100, efficiency] {
    expect answers(calls, percent, true) == answers(calls, percent, false)
  }
}
