// The bytes of a save, as README.md lays them out: a header, the hours, and a checksum.

import crc
import ./coincidence { Beam, Positive }
import ./counts { Counts }
import ./hour { Hour, MinGoodMinutes, Settings, Tally }

const version: u32 = 1

const header_size = 68
const checksum_size = 4

// Why an area of flash has no save that can be restored.
pub type Unusable = blank | damaged | unknown_version | other_channels

Unusable is Shown {
  fn text(self) -> Text {
    match self {
      :blank => "is blank"
      :damaged => "is damaged"
      :unknown_version => "has an unknown version"
      :other_channels => "has another number of channels"
    }
  }
}

// What a save says apart from its hours.
pub data Header {
  // Counts an averager's saves, so that the later of two is known without a clock.
  save_number: u64,
  next_start: Int,
  closed_until: Int,
  next_serial: u64,
  lost: u64,
  waiting: Size,
  // Whether the hour that's being filled follows the waiting ones.
  is_filling: Bool,
}

pub fn Header.hours(self) -> Int {
  @waiting + if @is_filling { 1 } else { 0 }
}

fn hour_size<n>() -> Int { 24 + 8 * n }

// Where an hour's bytes begin. The oldest has index 0.
fn hour_offset<n>(index: Int) -> Int {
  proved require 0 <= index * hour_size<n>() <= 1 << 60

  header_size + index * hour_size<n>()
}

pub fn save_size<n>(hours: Int) -> Int {
  proved require 0 <= hours * hour_size<n>() <= 1 << 60

  hour_offset<n>(hours) + checksum_size
}

pub spec fn has_room<n>(save: [u8], hours: Int) -> Bool {
  header_size + hours * hour_size<n>() + checksum_size <= save.size
}

pub fn write_header<n>(edit save: [u8], header: Header) {
  proved require save.size >= header_size

  save.store_le32(0, version)
  save.store_le64(4, u64(save.size))
  save.store_le32(12, u32(n))
  save.store_le64(16, header.save_number)
  save.store_le64(24, u64.wrap(header.next_start))
  save.store_le64(32, u64.wrap(header.closed_until))
  save.store_le64(40, header.next_serial)
  save.store_le64(48, header.lost)
  save.store_le64(56, u64(header.waiting))
  save.store_le32(64, if header.is_filling { 1 } else { 0 })
}

// An hour's serial number isn't written, since it follows from its place.
pub fn write_hour<n>(edit save: [u8], index: Size, held: Hour<n>) {
  proved require has_room<n>(save, index + 1)

  at = hour_offset<n>(index)
  save.store_le64(at, u64.wrap(held.number))
  save.store_le32(at + 8, held.settings.beam.transit_ns)
  save.store_le32(at + 12, held.settings.beam.at_flow_ml_per_minute)
  save.store_le32(at + 16, held.settings.disqualifying_flags)
  save[at + 20] = u8(held.settings.min_good_minutes)
  save[at + 21] = u8(held.reported_minutes)
  save[at + 22] = u8(held.good_minutes)
  save[at + 23] = u8(held.capped_minutes)
  for channel in 0..n {
    save.store_le64(at + 24 + 8 * channel, held.totals.channels[channel].bits())
  }
}

pub fn write_checksum(edit save: [u8]) {
  proved require save.size >= checksum_size

  end = save.size - checksum_size
  checksum = crc.crc32(0, save[..end])
  save.store_le32(end, checksum)
}

// What the area gives as its save's number, which means nothing unless the save is usable.
pub fn save_number(area: [u8]) -> u64 { area.le64(16) else 0 }

// Returns the save at the start of the area, if it's whole and has this version and n channels.
pub fn find_save<n>(area: [u8]) -> [u8] fails Unusable {
  if area.all(byte => byte == 0x00) or area.all(byte => byte == 0xff) { fail :blank }

  // Every version has its size and its checksum in the same places. They're tested first, so that
  // damage to the next two fields isn't taken for another kind of save.
  size = area.le64(4) else fail :damaged
  if not (12 + checksum_size <= size <= u64(area.size)) { fail :damaged }
  end = Int(size) - checksum_size
  if crc.crc32(0, area[..end]) != area.load_le32(end) { fail :damaged }
  if area.load_le32(0) != version { fail :unknown_version }
  if end < header_size { fail :damaged }
  if area.load_le32(12) != n { fail :other_channels }
  area[..Int(size)]
}

// Returns none unless the save has room for just the hours that its header gives.
pub fn read_header<n>(save: [u8]) -> Header? {
  proved require save.size >= header_size

  waiting = save.load_le64(56)
  filling = save.load_le32(64)
  if waiting > u64(save.size / hour_size<n>()) or filling > 1 { return none }
  header = Header {
    save_number: save.load_le64(16),
    next_start: Int.wrap(save.load_le64(24)),
    closed_until: Int.wrap(save.load_le64(32)),
    next_serial: save.load_le64(40),
    lost: save.load_le64(48),
    waiting: Int(waiting),
    is_filling: filling == 1,
  }

  if save.size == save_size<n>(header.hours()) { header } else { none }
}

// Returns none if the hour's figures are impossible.
pub fn read_hour<n>(save: [u8], index: Size, serial: u64) -> Hour<n>? {
  proved require has_room<n>(save, index + 1)

  at = hour_offset<n>(index)
  settings = Settings {
    beam: Beam {
      transit_ns: try Positive.of(save.load_le32(at + 8)),
      at_flow_ml_per_minute: try Positive.of(save.load_le32(at + 12)),
    },
    disqualifying_flags: save.load_le32(at + 16),
    min_good_minutes: try MinGoodMinutes.of(Int(save[at + 20])),
  }

  var channels = [0.0; n]
  for channel in 0..n {
    channels[channel] = F64.from_bits(save.load_le64(at + 24 + 8 * channel))
  }

  Hour.restored(Int.wrap(save.load_le64(at)), settings, serial, Tally {
    reported_minutes: Int(save[at + 21]),
    good_minutes: Int(save[at + 22]),
    capped_minutes: Int(save[at + 23]),
    totals: Counts { channels },
  })
}
