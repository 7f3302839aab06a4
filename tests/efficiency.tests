import particles { Averager, EfficiencyPercent, Minute, Outcome }
import ./helpers {
  add_range, at, bits_of, erased, in_full, in_words, minute_at, saved, settings, settings_at,
  uploads, waiting,
}

fn outcome_at(percent: EfficiencyPercent, counts: [u32; 3], flow: u32 = 1200) -> Outcome<3> {
  var averager = Averager<3, 24>.new(settings_at(percent))
  averager.add(Minute { start: at(6, 0), counts, flow_ml_per_minute: flow })
}

test "each minute is scaled by the efficiency, and its hour shows that" {
  var averager = Averager<3, 24>.new(settings_at(80))
  for number in 0..=60 {
    expect in_words(averager.add(minute_at(at(6, number)))) == "good 30075.0 1127.8 3.8"
  }

  expect uploads(averager) == [(at(6, 0), 80, "30075.0 1127.8 3.8")]
  expect averager.next_upload() is some(hour) and hour.is_valid() and hour.good_minutes == 60
}

test "the efficiency is 100% unless it's given" {
  var averager = Averager<3, 24>.new(settings)
  expect in_words(averager.add(minute_at(at(6, 0)))) == "good 24060.0 902.2 3.0"
  expect averager.current?.settings.efficiency_percent == 100
}

test "an efficiency is from 50% to 120%" {
  expect EfficiencyPercent.of(each(50, 120)) is not none
  expect EfficiencyPercent.of(each(49, 121)) is none
}

test "an efficiency above 100% takes back some of the correction for smoke" {
  expect in_words(outcome_at(110, [1_500_000, 60_000, 40])) == "good 1646231.3 65849.3 43.9"
}

test "an efficiency above 100% takes no count below its raw count" {
  expect in_words(outcome_at(each(101, 110, 120), [24_000, 900, 3])) == "good 24000.0 900.0 3.0"
  :good(counts) = outcome_at(120, [1, 0, 0]) else panic("it has no flags")
  expect bits_of(counts) == [1.0.bits(), 0, 0]
}

test "whether a minute is capped goes by its raw counts" {
  expect in_words(outcome_at(50, [3_000_000, 0, 0])) == "good 9788044.5 0.0 0.0"
  expect in_words(outcome_at(120, [4_000_000, 0, 0])) == "capped 9060939.4 0.0 0.0"

  percent = each(50..=120)
  expect outcome_at(percent, [3_678_794, 0, 0]) is :good(_)
  expect outcome_at(percent, [3_678_795, 0, 0]) is :capped(_)
}

test "at 100%, no bit of the coincidence correction changes" (raw: [u32; 3], flow: u32) {
  :good(counts) | :capped(counts) = outcome_at(100, raw, flow) else panic("it has no flags")
  expect bits_of(counts) == bits_of(settings.beam.correct(raw, flow).counts)
}

test "an hour keeps the efficiency that it began with" {
  var averager = Averager<3, 24>.new(settings_at(80))
  add_range(edit averager, at(6, 0), at(6, 29))
  averager = Averager<3, 24>.restore(saved(edit averager), erased(), settings_at(50)).averager
  add_range(edit averager, at(6, 30), at(8, 0))
  expect uploads(averager)
    == [(at(6, 0), 80, "30075.0 1127.8 3.8"), (at(7, 0), 50, "48120.0 1804.5 6.0")]
}

test "an hour of the largest counts at the lowest efficiency is restored" {
  var averager = Averager<3, 24>.new(settings_at(50))
  for number in 0..=60 {
    _ = averager.add(Minute { ..minute_at<3>(at(6, number)), counts: [0xffff_ffff; 3] })
  }

  averager = Averager<3, 24>.restore(saved(edit averager), erased(), settings).averager
  expect uploads(averager) == [(at(6, 0), 50, "23349863103.6 23349863103.6 23349863103.6")]
  expect averager.next_upload() is some(hour)
    and hour.good_minutes == 60
    and hour.capped_minutes == 60
}

test "at any efficiency, the smallest totals and the largest are restored to the last bit" {
  var averager = Averager<3, 24>.new(settings_at(each(50..=120)))
  _ = averager.add(Minute { ..minute_at<3>(at(5, 0)), counts: [1, 0, 0] })
  for number in 0..62 {
    _ = averager.add(Minute {
      ..minute_at<3>(at(6, 0) - 30s + 59s * number),
      counts: [0xffff_ffff, 1, 0],
    })
  }

  expect averager.current?.good_minutes == 62
  restored = Averager<3, 24>.restore(saved(edit averager), erased(), settings).averager
  expect waiting(restored).map(in_full) == waiting(averager).map(in_full)
  expect restored.current.map(in_full) == averager.current.map(in_full)
}

test "a confirmation of a report with another efficiency does nothing" {
  var averager = Averager<3, 24>.new(settings_at(110))
  var other = Averager<3, 24>.new(settings_at(120))
  add_range(edit averager, at(6, 0), at(7, 0))
  add_range(edit other, at(6, 0), at(7, 0))
  expect averager.next_upload()?.totals == other.next_upload()?.totals
  averager.confirm_upload(other.next_upload() else panic("07:00 finished an hour"))
  expect averager.next_upload() is not none
}
