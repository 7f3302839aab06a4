// Allows for a counter that sees fewer particles than the network's reference counter, or more.

import ./counts { Counts }

// How many particles the counter sees for the reference's 100, as its certificate says.
pub type EfficiencyPercent = Int where 50 <= it <= 120

// No corrected count is above this. It's 1.2e10 at 100%, a little over e times the largest raw one.
pub fn max_count(percent: EfficiencyPercent) -> Int { 1_200_000_000_000 / percent }

// Scales counts that have been corrected for coincidence.
pub fn allow_for<n>(percent: EfficiencyPercent, seen: Counts<n>, raw: [u32; n]) -> Counts<n> {
  proved require every channel in 0..n {
    F64(raw[channel]) <= seen.channels[channel] <= 2.72 * F64(raw[channel])
  }

  claim every channel in 0..n {
    is_plausible(result.channels[channel], raw[channel], percent)
  }

  // Multiplying by 100 and dividing again could change the last bit.
  if percent == 100 { return seen }

  var channels = [0.0; n]
  for channel in 0..n {
    channels[channel] = scale(percent, seen.channels[channel], raw[channel])
  }

  Counts { channels }
}

// Above 100%, scaling could take a count below its raw count, which a corrected count never is. So
// it stops there.
fn scale(percent: EfficiencyPercent, seen: F64, raw: u32) -> F64 {
  claim if F64(raw) <= seen <= 2.72 * F64(raw) { is_plausible(result, raw, percent) }

  max(seen * 100.0 / F64(percent), F64(raw))
}

// Whether a corrected count has lost no particle that was counted, and made up no more than
// coincidence and the efficiency could have hidden.
pub spec fn is_plausible(corrected: F64, raw: u32, percent: EfficiencyPercent) -> Bool {
  if raw == 0 { return corrected == 0.0 }
  F64(raw) <= corrected and corrected * F64(percent) <= 273.0 * F64(raw)
}
