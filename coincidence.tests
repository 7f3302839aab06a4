import random
import ./particles { Averager, Minute }
import ./tests/helpers { at, in_words, settings_at }

// At this flow, a million counts a minute are a load of 0.1.
const beam = Beam { transit_ns: 6000, at_flow_ml_per_minute: 1000 }

// Solves the same equation as factor_for, by bisection.
fn plain_factor(load: F64) -> F64 {
  var low = 1.0, high = 1.0.exp()
  for _ in 0..60 {
    middle = (low + high) / 2.0
    if middle * (-load * middle).exp() < 1.0 { low = middle } else { high = middle }
  }

  low
}

test "every channel gets the factor for the counts of all the channels" {
  // The factor is -W(-0.1) / 0.1, where W is Lambert's function.
  correction = beam.correct([900_000, 99_997, 3, 0], 1000)
  expect not correction.is_capped
  for channel, raw in [900_000.0, 99_997.0, 3.0, 0.0] {
    expect (correction.counts.channels[channel] - raw * 1.118325591589630).abs() <= raw * 1e-14
  }
}

test "at half the flow, particles take twice as long to cross the beam" {
  slow_beam = Beam { transit_ns: 12_000, at_flow_ml_per_minute: 500 }
  expect beam.correct([1_000_000], 500) == slow_beam.correct([1_000_000], 500)

  // The factor is -W(-0.2) / 0.2.
  expect (beam.correct([1_000_000], 500).counts.channels[0] - 1_295_855.509).abs() < 0.001
}

test "clean air needs no correction, whatever the flow" {
  expect beam.correct([0, 0], each(0, 1000))
    == Correction { counts: Counts.zero(), is_capped: false }
}

test "counts beyond the peak are capped" {
  expect not beam.correct([3_678_794], 1000).is_capped
  expect beam.correct([3_678_795], 1000).is_capped
  expect beam.correct([0xffff_ffff, 0xffff_ffff], 1000).is_capped
}

test "smoke far denser than the peak reads as clean air, unless the counter flags it" {
  // These are the raw counts for a true 100,000,000.
  smoke = Minute { start: at(6, 0), counts: [4539, 0, 0], flow_ml_per_minute: 1200 }
  var averager = Averager<3, 24>.new(settings_at(92))
  expect in_words(averager.add(smoke)) == "good 4935.9 0.0 0.0"
  expect averager.add(Minute { ..smoke, start: at(6, 1), flags: particles.saturation }) is :dropped
}

test "counts with no flow are capped" {
  expect beam.correct([1, 0], 0)
    == Correction { counts: Counts { channels: [1.0.exp(), 0.0] }, is_capped: true }
}

test "the factor agrees with bisection, and rises with the load" {
  var previous = 0.0
  for step in 0..5000 {
    load = max_load * F64(step) / 5000.0
    factor = factor_for(load)
    expect (factor - plain_factor(load)).abs() < 1e-12
    expect factor > previous
    previous = factor
  }
}

// The curve is flat at its peak, so a float's rounding leaves only half the digits there.
test "the factor is accurate right up to the peak" {
  for halvings in 1..60 {
    load = max_load * (1.0 - 0.5.powi(halvings))
    expect (factor_for(load) - plain_factor(load)).abs() < 1e-6
  }
}

test "no reading is corrected downward" (any_beam: Beam, raw: [u32; 3], flow: u32) {
  corrected = any_beam.correct(raw, flow).counts.channels
  for channel in 0..3 {
    expect F64(raw[channel]) <= corrected[channel] < F64.infinity()
  }
}

// This shares no formula with the code. It sends particles through the beam one at a time. Chance
// alone moves one minute's result by up to 1%, so it adds up 40 of them.
test "the correction recovers the particles that a simulated counter missed" {
  slow_beam = Beam { transit_ns: 300_000, at_flow_ml_per_minute: 1000 }
  per_second = each(100.0, 500.0, 1500.0)
  var rng = random.new(7), arrived = 0, corrected = 0.0
  for _ in 0..40 {
    var seconds = 0.0, counted: u32 = 0
    while seconds < 60.0 {
      gap = -(1.0 - rng.float()).ln() / per_second
      seconds += gap
      arrived += 1
      if gap > 300e-6 { counted += 1 }
    }

    corrected += slow_beam.correct([counted], 1000).counts.channels[0]
  }

  expect (corrected / F64(arrived) - 1.0).abs() < 0.002
}

test "each of 32 channels adds to the load, and gets the same factor" {
  busy = each(0..32)
  var raw: [u32; 32] = [1; 32]
  raw[busy] = 1_000_000 - 31
  corrected = beam.correct(raw, 1000).counts.channels
  for channel in 0..32 {
    expect (corrected[channel] / F64(raw[channel])).is_near(1.118325591589630, 1e-14)
  }
}
