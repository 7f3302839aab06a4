// A number of particles for each of a counter's n size channels.

import arrays

// Corrected counts keep their fractions. Rounding them would undo the correction in the coarse
// channels, which may see only a few particles a minute.
pub data Counts<n> { channels: [F64; n] }

pub Counts is vector

pub fn Counts.zero<n>() -> Counts<n> { Counts { channels: [0.0; n] } }

pub fn Counts.from_raw<n>(raw: [u32; n]) -> Counts<n> {
  Counts { channels: arrays.map(raw, count => F64(count)) }
}
