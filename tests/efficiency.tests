import particles { Averager, EfficiencyPercent, Minute, Outcome }
import ./station { at, bits_of, figures, minute_at, settings, settings_at, uploads, waiting }

fn in_words(outcome: Outcome<3>) -> Text {
  match outcome {
    :good(counts) => "good {figures(counts)}"
    :capped(counts) => "capped {figures(counts)}"
    :dropped => "dropped"
  }
}

fn outcome_at(percent: EfficiencyPercent, counts: [u32; 3], flow: u32 = 1200) -> Outcome<3> {
  var averager = Averager<3, 24>.new(settings_at(percent))
  averager.add(Minute { start: at(6, 0), counts, flow_ml_per_minute: flow })
}

test "each minute is scaled by the efficiency, and its hour shows that" {
  var averager = Averager<3, 24>.new(settings_at(80))
  for number in 0..=60 {
    expect in_words(averager.add(minute_at(at(6, number)))) == "good 30075.0 1127.8 3.8"
  }

  expect uploads(averager) == [(at(6, 0), 80, "30075.0 1127.8 3.8")]
  expect averager.next_upload() is some(hour) and hour.is_valid() and hour.good_minutes == 60
}

test "the efficiency is 100% unless it's given" {
  var averager = Averager<3, 24>.new(settings)
  expect in_words(averager.add(minute_at(at(6, 0)))) == "good 24060.0 902.2 3.0"
  expect averager.current?.settings.efficiency_percent == 100
}

test "an efficiency is from 50% to 120%" {
  expect EfficiencyPercent.of(each(50, 120)) is not none
  expect EfficiencyPercent.of(each(49, 121)) is none
}

test "an efficiency above 100% takes back some of the correction for smoke" {
  expect in_words(outcome_at(110, [1_500_000, 60_000, 40])) == "good 1646231.3 65849.3 43.9"
}

test "an efficiency above 100% takes no count below its raw count" {
  expect in_words(outcome_at(each(101, 110, 120), [24_000, 900, 3])) == "good 24000.0 900.0 3.0"
  :good(counts) = outcome_at(120, [1, 0, 0]) else panic("it has no flags")
  expect bits_of(counts) == [1.0.bits(), 0, 0]
}

test "whether a minute is capped goes by its raw counts" {
  expect in_words(outcome_at(50, [3_000_000, 0, 0])) == "good 9788044.5 0.0 0.0"
  expect in_words(outcome_at(120, [4_000_000, 0, 0])) == "capped 9060939.4 0.0 0.0"

  percent = each(50..=120)
  expect outcome_at(percent, [3_678_794, 0, 0]) is :good(_)
  expect outcome_at(percent, [3_678_795, 0, 0]) is :capped(_)
}

test "at 100%, no bit of the coincidence correction changes" (raw: [u32; 3], flow: u32) {
  :good(counts) | :capped(counts) = outcome_at(100, raw, flow) else panic("it has no flags")
  expect bits_of(counts) == bits_of(settings.beam.correct(raw, flow).counts)
}
