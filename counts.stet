// A number of particles for each of a counter's n size channels.

// Corrected counts keep their fractions. Rounding them would undo the correction in the coarse
// channels, which may see only a few particles a minute.
pub data Counts<n> { channels: [F64; n] }

pub Counts is vector

pub fn Counts.zero<n>() -> Counts<n> {
  claim never allocates
  claim never frees
  claim terminates
  claim never panics

  Counts { channels: [0.0; n] }
}

pub fn Counts.from_raw<n>(raw: [u32; n]) -> Counts<n> {
  claim never allocates
  claim never frees
  claim terminates
  claim never panics

  claim every channel in 0..n { identical(result.channels[channel], F64(raw[channel])) }

  var channels = [0.0; n]
  for channel in 0..n { channels[channel] = F64(raw[channel]) }
  Counts { channels }
}
