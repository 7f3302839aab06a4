// Allows for a counter that sees fewer particles than the network's reference counter, or more.

import ./counts { Counts }

// How many particles the counter sees for the reference's 100, as its certificate says.
pub type EfficiencyPercent = Int where 50 <= it <= 120

// No corrected count is above this. It's 1.2e10 at 100%, a little over e times the largest raw one.
pub fn max_count(percent: EfficiencyPercent) -> Int { 1_200_000_000_000 / percent }

// Scales counts that have been corrected for coincidence. Above 100%, that could take one below its
// raw count, which a corrected count never is. So it stops there.
pub fn allow_for<n>(percent: EfficiencyPercent, seen: Counts<n>, raw: [u32; n]) -> Counts<n> {
  // Multiplying by 100 and dividing again could change the last bit.
  if percent == 100 { return seen }

  var counts = seen * 100.0 / F64(percent)
  for channel in 0..n {
    counts.channels[channel] = max(counts.channels[channel], F64(raw[channel]))
  }

  counts
}
