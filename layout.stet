// The bytes of a save, as README.md lays them out: a header, the hours, and a checksum.
//
// A `proved require` here mustn't call a function of ours that isn't a `spec fn`. A caller's
// release would only suppose that the call returns, and then accept no guard's proof that uses a
// claim.

import crc
import ./coincidence { Beam, Positive }
import ./counts { Counts }
import ./efficiency { EfficiencyPercent }
import ./hour { Hour, MinGoodMinutes, Settings, Tally }

// Saves of version 1 are still read. Their hours have no efficiency, and their numbers take eight
// bytes. Version 2 gives four of those to the efficiency, so that a save needs no more flash than
// it did.
pub type Version = u32 where 1 <= it <= 2

pub const current_version: Version = 2

// Where each field of the header is.
const version_at = 0
const size_at = 4
const channels_at = 12
const save_number_at = 16
const next_start_at = 24
const closed_until_at = 32
const next_serial_at = 40
const lost_at = 48
const waiting_at = 56
const is_filling_at = 64
const header_size = 68

// Every version's header begins with this many bytes, which are the version and the size.
const common_header_size = 12

// Where each field of an hour is, from the start of that hour. There's a total for each channel.
const number_at = 0
const efficiency_at = 4
const transit_at = 8
const flow_at = 12
const flags_at = 16
const minimum_at = 20
const reported_at = 21
const good_at = 22
const capped_at = 23
const totals_at = 24
const total_size = 8

const checksum_size = 4

// Why an area of flash has no save that can be restored.
pub type Unusable = blank | damaged | unknown_version | other_channels

Unusable is Shown {
  fn text(self) -> Text {
    match self {
      :blank => "is blank"
      :damaged => "is damaged"
      :unknown_version => "has an unknown version"
      :other_channels => "has another number of channels"
    }
  }
}

// What a save says apart from its hours.
pub data Header {
  version: Version,
  // Counts an averager's saves, so that the later of two is known without a clock.
  save_number: u64,
  next_start: Int,
  closed_until: Int,
  next_serial: u64,
  lost: u64,
  waiting: Size,
  // Whether the hour that's being filled follows the waiting ones.
  is_filling: Bool,
}

pub fn Header.hours(self) -> Int {
  @waiting + if @is_filling { 1 } else { 0 }
}

fn hour_size<n>() -> Int { totals_at + total_size * n }

// Where an hour's bytes begin. The oldest has index 0.
fn hour_offset<n>(index: Int) -> Int {
  proved require 0 <= index * (totals_at + total_size * n) <= 1 << 60

  header_size + index * hour_size<n>()
}

pub fn save_size<n>(hours: Int) -> Int {
  proved require 0 <= hours * (totals_at + total_size * n) <= 1 << 60

  hour_offset<n>(hours) + checksum_size
}

// An array of `save_size(hours)` bytes, spelled out since a call can't give an array's size.
pub type Buffer<n, hours> = [u8; header_size + hours * (totals_at + total_size * n) + checksum_size]

pub fn write_header<n>(edit area: [u8], header: Header) {
  proved require has_room<n>(area, header.waiting + if header.is_filling { 1 } else { 0 })

  claim holds_header<n>(area, header) and has_version(area, header.version)
  claim every at in header_size..area.size { area[at] == (old area)[at] }

  area.store_le32(version_at, header.version)
  area.store_le64(size_at, u64(save_size<n>(header.hours())))
  area.store_le32(channels_at, u32(n))
  area.store_le64(save_number_at, header.save_number)
  area.store_le64(next_start_at, u64.wrap(header.next_start))
  area.store_le64(closed_until_at, u64.wrap(header.closed_until))
  area.store_le64(next_serial_at, header.next_serial)
  area.store_le64(lost_at, header.lost)
  area.store_le64(waiting_at, u64(header.waiting))
  area.store_le32(is_filling_at, if header.is_filling { 1 } else { 0 })
}

// An hour's serial number isn't written, since it follows from its place.
pub fn write_hour<n>(edit area: [u8], index: Size, held: Hour<n>) {
  proved require has_room<n>(area, index + 1) and has_version(area, 2)
  proved require i32.of(held.number) is not none

  claim holds_hour(area, index, held)
  claim area[..hour_offset<n>(index)] == (old area)[..hour_offset<n>(index)]
  claim every at in hour_offset<n>(index + 1)..area.size { area[at] == (old area)[at] }

  at = hour_offset<n>(index)
  for channel in 0..n {
    invariant every done in 0..channel {
      area.load_le64(at + totals_at + total_size * done) == held.totals.channels[done].bits()
    }

    invariant every other in 0..area.size {
      if other < at or other >= at + hour_size<n>() { area[other] == (old area)[other] }
    }

    area.store_le64(at + totals_at + total_size * channel, held.totals.channels[channel].bits())
  }

  area.store_le32(at + number_at, u32.wrap(held.number))
  area.store_le32(at + efficiency_at, u32(held.settings.efficiency_percent))
  area.store_le32(at + transit_at, held.settings.beam.transit_ns)
  area.store_le32(at + flow_at, held.settings.beam.at_flow_ml_per_minute)
  area.store_le32(at + flags_at, held.settings.disqualifying_flags)
  area[at + minimum_at] = u8(held.settings.min_good_minutes)
  area[at + reported_at] = u8(held.reported_minutes)
  area[at + good_at] = u8(held.good_minutes)
  area[at + capped_at] = u8(held.capped_minutes)
}

pub fn write_checksum<n>(edit area: [u8], hours: Size) {
  proved require has_room<n>(area, hours)

  claim holds_checksum<n>(area, hours)
  claim area[..hour_offset<n>(hours)] == (old area)[..hour_offset<n>(hours)]
  claim every at in save_size<n>(hours)..area.size { area[at] == (old area)[at] }

  end = hour_offset<n>(hours)
  checksum = crc.crc32(0, area[..end])
  area.store_le32(end, checksum)
}

// What the area gives as its save's number, which means nothing unless the save is usable.
pub fn save_number(area: [u8]) -> u64 { area.le64(save_number_at) else 0 }

// Reads the header of the save at the start of the area, if that's whole, and has a known version
// and n channels.
pub fn read_header<n>(area: [u8]) -> Header fails Unusable {
  claim if succeeds {
    holds_header<n>(area, result)
      and holds_checksum<n>(area, result.hours())
      and has_version(area, result.version)
  }

  claim every header: Header {
    if holds_header<n>(area, header) and holds_checksum<n>(area, header.hours()) {
      succeeds and result == Header { ..header, version: result.version }
    }
  }

  if area.all(byte => byte == 0x00) or area.all(byte => byte == 0xff) { fail :blank }

  // Every version has its size and its checksum in the same places. They're tested first, so that
  // damage to the version or the channels isn't taken for another kind of save.
  size = area.le64(size_at) else fail :damaged
  if not (common_header_size + checksum_size <= size <= u64(area.size)) { fail :damaged }
  end = Int(size) - checksum_size
  if crc.crc32(0, area[..end]) != area.load_le32(end) { fail :damaged }
  version = Version.of(area.load_le32(version_at)) else fail :unknown_version
  if end < header_size { fail :damaged }
  if area.load_le32(channels_at) != n { fail :other_channels }

  waiting = area.load_le64(waiting_at)
  filling = area.load_le32(is_filling_at)
  if waiting > u64(end / hour_size<n>()) or filling > 1 { fail :damaged }
  header = Header {
    version,
    save_number: area.load_le64(save_number_at),
    next_start: Int.wrap(area.load_le64(next_start_at)),
    closed_until: Int.wrap(area.load_le64(closed_until_at)),
    next_serial: area.load_le64(next_serial_at),
    lost: area.load_le64(lost_at),
    waiting: Int(waiting),
    is_filling: filling == 1,
  }

  if size != save_size<n>(header.hours()) { fail :damaged }
  header
}

// Returns none if the hour's figures are impossible.
pub fn read_hour<n>(area: [u8], version: Version, index: Size, serial: u64) -> Hour<n>? {
  proved require has_room<n>(area, index + 1) and has_version(area, version)

  claim terminates
  claim never panics

  claim if result is some(restored) {
    restored.serial == serial and restored.history.size == 0 and holds_hour(area, index, restored)
  }

  claim every held: Hour<n> {
    if holds_hour(area, index, held) and held.serial == serial {
      result is some(restored) and restored.is_twin_of(held)
    }
  }

  at = hour_offset<n>(index)
  (number, percent) = if version == 1 {
    (Int.wrap(area.load_le64(at + number_at)), 100)
  } else {
    (Int(i32.wrap(area.load_le32(at + number_at))), Int(area.load_le32(at + efficiency_at)))
  }

  settings = Settings {
    beam: Beam {
      transit_ns: try Positive.of(area.load_le32(at + transit_at)),
      at_flow_ml_per_minute: try Positive.of(area.load_le32(at + flow_at)),
    },
    disqualifying_flags: area.load_le32(at + flags_at),
    min_good_minutes: try MinGoodMinutes.of(Int(area[at + minimum_at])),
    efficiency_percent: try EfficiencyPercent.of(percent),
  }

  var channels = [0.0; n]
  for channel in 0..n {
    channels[channel] = F64.from_bits(area.load_le64(at + totals_at + total_size * channel))
  }

  Hour.restored(number, settings, serial, Tally {
    reported_minutes: Int(area[at + reported_at]),
    good_minutes: Int(area[at + good_at]),
    capped_minutes: Int(area[at + capped_at]),
    totals: Counts { channels },
  })
}

// ## The layout, for claims
//
// These spell out README.md's figures on purpose, so that a slip in a constant above fails a proof.

pub spec fn end_of_hours<n>(hours: Int) -> Int { 68 + hours * (24 + 8 * n) }

pub spec fn has_room<n>(area: [u8], hours: Int) -> Bool {
  0 <= hours and end_of_hours<n>(hours) + 4 <= area.size
}

pub spec fn has_version(area: [u8], version: u32) -> Bool { area.le32(0) == version }

// It allows either version, whichever the header names, since their headers are laid out alike.
pub spec fn holds_header<n>(area: [u8], header: Header) -> Bool {
  has_room<n>(area, header.hours())
    and (area.load_le32(0) == 2 or area.load_le32(0) == 1)
    and area.load_le64(4) == end_of_hours<n>(header.hours()) + 4
    and area.load_le32(12) == n
    and area.load_le64(16) == header.save_number
    and Int.wrap(area.load_le64(24)) == header.next_start
    and Int.wrap(area.load_le64(32)) == header.closed_until
    and area.load_le64(40) == header.next_serial
    and area.load_le64(48) == header.lost
    and area.load_le64(56) == header.waiting
    and area.load_le32(64) == if header.is_filling { 1 } else { 0 }
}

pub spec fn holds_hour<n>(area: [u8], index: Int, held: Hour<n>) -> Bool {
  at = end_of_hours<n>(index)
  0 <= index
    and has_room<n>(area, index + 1)
    and (if area.load_le32(0) == 1 {
      Int.wrap(area.load_le64(at)) == held.number and held.settings.efficiency_percent == 100
    } else {
      i32.wrap(area.load_le32(at)) == held.number
        and area.load_le32(at + 4) == held.settings.efficiency_percent
    })
    and area.load_le32(at + 8) == held.settings.beam.transit_ns
    and area.load_le32(at + 12) == held.settings.beam.at_flow_ml_per_minute
    and area.load_le32(at + 16) == held.settings.disqualifying_flags
    and area[at + 20] == held.settings.min_good_minutes
    and area[at + 21] == held.reported_minutes
    and area[at + 22] == held.good_minutes
    and area[at + 23] == held.capped_minutes
    and every channel in 0..n {
      identical(F64.from_bits(area.load_le64(at + 24 + 8 * channel)), held.totals.channels[channel])
    }
}

pub spec fn holds_checksum<n>(area: [u8], hours: Int) -> Bool {
  end = end_of_hours<n>(hours)
  has_room<n>(area, hours) and area.load_le32(end) == crc.crc32_of(0, area[..end])
}

// The header and each hour depend on no byte that comes after them.
pub proof fn later_bytes_are_ignored<n>(a: [u8], b: [u8], hours: Int) {
  require has_room<n>(a, hours), has_room<n>(b, hours)
  require a[..end_of_hours<n>(hours)] == b[..end_of_hours<n>(hours)]

  claim every header: Header {
    if holds_header<n>(a, header) and has_room<n>(b, header.hours()) { holds_header<n>(b, header) }
  }

  claim every index: Int, held: Hour<n> {
    if index < hours and holds_hour(a, index, held) { holds_hour(b, index, held) }
  }
}
