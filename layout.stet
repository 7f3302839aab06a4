// The bytes of a save, as README.md lays them out: a header, the hours, and a checksum.

import crc
import ./hour { Hour }

const version: u32 = 1

const header_size = 68
const checksum_size = 4

// What a save says apart from its hours.
pub data Header {
  // Counts an averager's saves, so that the later of two is known without a clock.
  save_number: u64,
  next_start: Int,
  closed_until: Int,
  next_serial: u64,
  lost: u64,
  waiting: Size,
  // Whether the hour that's being filled follows the waiting ones.
  is_filling: Bool,
}

pub fn Header.hours(self) -> Int {
  @waiting + if @is_filling { 1 } else { 0 }
}

fn hour_size<n>() -> Int { 24 + 8 * n }

// Where an hour's bytes begin. The oldest has index 0.
fn hour_offset<n>(index: Int) -> Int { header_size + index * hour_size<n>() }

pub fn save_size<n>(hours: Int) -> Int { hour_offset<n>(hours) + checksum_size }

pub fn write_header<n>(edit save: [u8], header: Header) {
  proved require save.size == save_size<n>(header.hours())

  save.store_le32(0, version)
  save.store_le64(4, u64(save.size))
  save.store_le32(12, u32(n))
  save.store_le64(16, header.save_number)
  save.store_le64(24, u64.wrap(header.next_start))
  save.store_le64(32, u64.wrap(header.closed_until))
  save.store_le64(40, header.next_serial)
  save.store_le64(48, header.lost)
  save.store_le64(56, u64(header.waiting))
  save.store_le32(64, if header.is_filling { 1 } else { 0 })
}

// An hour's serial number isn't written, since it follows from its place.
pub fn write_hour<n>(edit save: [u8], index: Size, held: Hour<n>) {
  proved require save_size<n>(index + 1) <= save.size

  at = hour_offset<n>(index)
  save.store_le64(at, u64.wrap(held.number))
  save.store_le32(at + 8, held.settings.beam.transit_ns)
  save.store_le32(at + 12, held.settings.beam.at_flow_ml_per_minute)
  save.store_le32(at + 16, held.settings.disqualifying_flags)
  save[at + 20] = u8(held.settings.min_good_minutes)
  save[at + 21] = u8(held.reported_minutes)
  save[at + 22] = u8(held.good_minutes)
  save[at + 23] = u8(held.capped_minutes)
  for channel in 0..n {
    save.store_le64(at + 24 + 8 * channel, held.totals.channels[channel].bits())
  }
}

pub fn write_checksum(edit save: [u8]) {
  proved require save.size >= checksum_size

  end = save.size - checksum_size
  checksum = crc.crc32(0, save[..end])
  save.store_le32(end, checksum)
}
