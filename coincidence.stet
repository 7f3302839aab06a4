// Corrects a minute's counts for the particles that crossed the beam together with another.
//
// Particles arrive at random, and one is counted only if the beam is empty when it arrives. So
//
//     raw = true * exp(-true * transit time / one minute)
//
// where `raw` and `true` are summed over all the channels, since a particle of any size can hide
// another. With `factor` for true / raw, and `load` for raw * transit time / one minute, that is
//
//     factor = exp(load * factor)

import ./counts { Counts }

pub type Positive = u32 where it > 0

// The time that a particle takes to cross the beam, and the sample flow at which that holds.
pub data Beam { transit_ns: Positive, at_flow_ml_per_minute: Positive }

// A minute is capped if it has more counts than any concentration would give. It then gets the
// largest factor, and its true counts may be higher still.
pub data Correction<n> { counts: Counts<n>, is_capped: Bool }

const minute_ns = 60e9

// Raw counts peak at a load of 1 / e, where the factor is e. There's no solution beyond that.
const max_factor = 2.718281828459045
const max_load = 1.0 / max_factor

// Newton's method is slowest at the peak, where each step halves the error.
const max_steps = 32

pub fn Beam.correct<n>(self, raw: [u32; n], flow_ml_per_minute: u32) -> Correction<n> {
  claim never allocates
  claim never frees
  claim terminates
  claim never panics

  claim every channel in 0..n { result.counts.channels[channel] >= F64(raw[channel]) }
  claim every channel in 0..n { result.counts.channels[channel] <= 2.72 * F64(raw[channel]) }

  counts = Counts.from_raw(raw)
  load = @load(counts.channels.sum(), flow_ml_per_minute)
  is_capped = load > max_load
  factor = if is_capped { max_factor } else { factor_for(load) }
  Correction { counts: counts * factor, is_capped }
}

// The share of the minute that the counted particles spent in the beam. They cross it more slowly
// at a lower flow, so with counts and no flow at all, the load is infinite.
fn Beam.load(self, total: F64, flow_ml_per_minute: u32) -> F64 {
  if total == 0.0 { return 0.0 }
  transit_ns = F64(@transit_ns) * F64(@at_flow_ml_per_minute) / F64(flow_ml_per_minute)
  total * transit_ns / minute_ns
}

// Finds the smaller solution of factor = exp(load * factor), by Newton's method. The curve is
// convex, so the steps climb toward it from below. One that doesn't is only rounding error.
fn factor_for(load: F64) -> F64 {
  claim 1.0 <= result <= max_factor

  var factor = 1.0
  for _ in 0..max_steps {
    growth = (load * factor).exp()
    next = factor + (growth - factor) / (1.0 - load * growth)
    if not (factor < next <= max_factor) { break }
    factor = next
  }

  factor
}
