// Saving an averager and restoring it. layout.stet has the bytes.

part of particles

// It has room for a full backlog, and the hour that's being filled.
pub type SaveBuffer<n, capacity> = layout.Buffer<n, capacity + 1>

// A save was refused, since it needs more bytes than the buffer has.
pub data BufferTooSmall { needed: Int }

BufferTooSmall is Shown {
  fn text(self) -> Text { "the buffer is too small for a save of {@needed} bytes" }
}

// One of the two areas of flash that a station writes its saves to, in turn.
pub type Area = first | second

pub fn Area.other(self) -> Area {
  if self is :first { :second } else { :first }
}

// `area` held the save, so the next one goes in the other.
pub data Restored<n, capacity> { averager: Averager<n, capacity>, area: Area }

// Restoring was refused, with a reason for each area.
pub data NoUsableSave { first: Unusable, second: Unusable }

NoUsableSave is Shown {
  fn text(self) -> Text { "the first area {@first}, and the second {@second}" }
}

// The most bytes that a save can need, which is with the backlog full and an hour being filled.
pub fn Averager.max_save_size<n, capacity>() -> Int {
  claim never allocates
  claim never frees
  claim terminates
  claim never panics

  layout.save_size<n>(capacity + 1)
}

// Returns an array of that many bytes.
pub fn Averager.save_buffer<n, capacity>() -> SaveBuffer<n, capacity> {
  claim never allocates
  claim never frees
  claim terminates
  claim never panics

  zeros()
}

fn zeros<size>() -> [u8; size] { [0; size] }

// Writes a save at the start of the buffer, and returns its size. It changes the averager only to
// number the save, so call it on the averager itself, and not on a copy.
pub fn Averager.save<n, capacity>(edit self, edit buffer: [u8]) -> Size fails BufferTooSmall {
  claim never allocates
  claim never frees
  claim terminates
  claim never panics

  claim fails == (buffer.size < layout.save_size<n>((old self).header().hours()))
  claim if buffer.size >= Averager<n, capacity>.max_save_size() { succeeds }
  claim if fails { identical(self, old self) and buffer == old buffer }

  // The size is README.md's formula, with its own figures on purpose.
  claim if succeeds {
    result == 72 + (24 + 8 * n) * (@finished.size + if @current is none { 0 } else { 1 })
      and buffer[result..] == (old buffer)[result..]
      and identical(self, Averager { ..old self, save_number: old @save_number +% 1 })
  }

  claim if succeeds { @is_saved_in(buffer) and layout.has_version(buffer, 2) }

  header = Header { ..@header(), save_number: @save_number +% 1 }
  size = layout.save_size<n>(header.hours())
  if size > buffer.size { fail BufferTooSmall { needed: size } }

  layout.write_header<n>(edit buffer, header)
  for index in 0..header.hours() {
    invariant layout.holds_header<n>(buffer, header) and @has_hours_in(buffer, index)
    invariant layout.has_version(buffer, 2)
    invariant every at in size..buffer.size { buffer[at] == (old buffer)[at] }

    spec before = buffer
    if @held_hour(index) is some(held) { layout.write_hour(edit buffer, index, held) }
    proof layout.later_bytes_are_ignored<n>(before, buffer, index)
  }

  spec unsealed = buffer
  layout.write_checksum<n>(edit buffer, header.hours())
  proof layout.later_bytes_are_ignored<n>(unsealed, buffer, header.hours())
  @save_number = header.save_number
  size
}

// Carries on from the later of the usable saves in two areas of flash. The settings apply from the
// next hour that begins.
pub fn Averager.restore<n, capacity>(
  first: [u8],
  second: [u8],
  settings: Settings,
) -> Restored<n, capacity> fails NoUsableSave {
  require capacity > 0

  claim never allocates
  claim never frees
  claim terminates
  claim never panics

  claim succeeds == (is_usable<n>(first) or is_usable<n>(second))
  claim if succeeds {
    (result.area is :second)
      == (is_usable<n>(second) and (not is_usable<n>(first) or is_later(second, first)))
  }

  claim if succeeds {
    result.averager.settings == settings
      and result.averager.is_restored_from(if result.area is :first { first } else { second })
  }

  // The later save is tried first, and then the other, so that only one averager is ever built.
  areas = later_first(first, second)
  var refusal = NoUsableSave { first: :blank, second: :blank }
  for tried, area in areas {
    invariant every at in 0..tried { not is_usable<n>(areas[at].bytes(first, second)) }

    averager = Averager<n, capacity>.read(area.bytes(first, second), settings) catch reason {
      if area is :first { refusal.first = reason } else { refusal.second = reason }
      continue
    }

    return Restored { averager, area }
  }

  fail refusal
}

// Orders the areas by their saves' numbers, counting around. If either number is garbage, then that
// save is unusable, and the order doesn't matter.
fn later_first(first: [u8], second: [u8]) -> [Area; 2] {
  lead = Int.wrap(layout.save_number(second) -% layout.save_number(first))
  if lead > 0 { [:second, :first] } else { [:first, :second] }
}

fn Area.bytes(self, first: [u8], second: [u8]) -> [u8] {
  if self is :first { first } else { second }
}

fn Averager.read<n, capacity>(area: [u8], settings: Settings) -> Averager<n, capacity>
    fails Unusable {
  require capacity > 0

  claim succeeds == is_usable<n>(area)
  claim if succeeds {
    result.settings == settings and result.is_restored_from(area)
  }

  header = layout.read_header<n>(area)
  if not has_possible_counts(header) { fail :damaged }

  var finished = Backlog<Hour<n>, capacity>.new(header.lost)
  for index in 0..header.waiting {
    invariant finished.lost + finished.size == header.lost + index
      and finished.size == min(index, capacity)
    invariant every at in 0..index { read_held_hour<n>(area, header, at) is not none }
    invariant every at in 0..finished.size {
      finished.get(at) is some(held)
        and could_be_held(held)
        and layout.holds_hour(area, index - finished.size + at, held)
        and held.serial == header.next_serial - (header.waiting - index) - (finished.size - at)
    }

    finished.push(read_held_hour<n>(area, header, index) else fail :damaged)
  }

  var current: Hour<n>? = none
  if header.is_filling {
    current = read_held_hour<n>(area, header, header.waiting) else fail :damaged
  }

  if not are_possible_times(header.next_start, header.closed_until, current) { fail :damaged }
  Averager {
    settings,
    current,
    finished,
    next_start: header.next_start,
    closed_until: header.closed_until,
    next_serial: header.next_serial,
    save_number: header.save_number,
  }
}

fn read_held_hour<n>(area: [u8], header: Header, index: Size) -> Hour<n>? {
  proved require layout.has_room<n>(area, index + 1) and index <= header.waiting
  proved require layout.has_version(area, header.version)

  claim terminates
  claim never panics

  serial = header.next_serial -% u64(header.waiting - index)
  held = try layout.read_hour<n>(area, header.version, index, serial)
  if could_be_held(held) { held } else { none }
}

// Each lost or waiting hour has used up a serial number. No station lives to use 2^63 of those, and
// a save that said so could have `add` panic on the count of lost hours.
fn has_possible_counts(header: Header) -> Bool {
  i128(header.lost) + header.waiting <= header.next_serial < 1 << 63
}

fn could_be_held<n>(held: Hour<n>) -> Bool {
  held.reported_minutes >= 1 and timing.HourNumber.of(held.number) is not none
}

// Whether any calls could leave an averager with these times, while it's filling that hour.
fn are_possible_times<n>(next_start: Int, closed_until: Int, current: Hour<n>?) -> Bool {
  closed_hour = timing.hour_ending_at(closed_until)
  if closed_hour is none and closed_until != long_ago { return false }
  if current is some(open) {
    could_be_held(open)
      and closed_until <= timing.start_of_hour(open.number)
      and timing.could_be_due(next_start, open.number, open.reported_minutes)
  } else if closed_hour is some(number) {
    timing.could_be_due(next_start, number, 1)
  } else {
    next_start == long_ago
  }
}

fn Averager.header<n, capacity>(self) -> Header {
  Header {
    version: layout.current_version,
    save_number: @save_number,
    next_start: @next_start,
    closed_until: @closed_until,
    next_serial: @next_serial,
    lost: @finished.lost,
    waiting: @finished.size,
    is_filling: @current is not none,
  }
}

// The waiting hours from the oldest on, and then the one that's being filled.
fn Averager.held_hour<n, capacity>(self, index: Int) -> Hour<n>? {
  if index == @finished.size { @current } else { @finished.get(index) }
}

// Whether the averager has finished at most this many hours, and no more are lost or waiting.
pub spec fn Averager.has_finished_at_most<n, capacity>(self, hours: Int) -> Bool {
  @finished.lost + @finished.size <= @next_serial <= hours
}

// Whether the area begins with a whole save of the averager as it is now.
pub spec fn Averager.is_saved_in<n, capacity>(self, area: [u8]) -> Bool {
  layout.holds_header<n>(area, @header())
    and @has_hours_in(area, @header().hours())
    and layout.holds_checksum<n>(area, @header().hours())
}

spec fn Averager.has_hours_in<n, capacity>(self, area: [u8], hours: Int) -> Bool {
  every index in 0..hours {
    @held_hour(index) is some(held) and layout.holds_hour(area, index, held)
  }
}

// Whether the area begins with a whole save of n channels, whose figures are possible.
pub spec fn is_usable<n>(area: [u8]) -> Bool {
  layout.read_header<n>(area) returns header
    and has_possible_counts(header)
    and every index in 0..header.hours() { read_held_hour<n>(area, header, index) is not none }
    and are_possible_times(
      header.next_start,
      header.closed_until,
      if header.is_filling { read_held_hour<n>(area, header, header.waiting) } else { none },
    )
}

// Whether the first of these saves is ahead of the other, counting around.
pub spec fn is_later(area: [u8], other: [u8]) -> Bool {
  0 < layout.save_number(area) -% layout.save_number(other) < 1 << 63
}

// Whether the area's save is the averager's last, or one that came before it.
pub spec fn Averager.has_saved_since<n, capacity>(self, area: [u8]) -> Bool {
  @save_number -% layout.save_number(area) < (1 << 63) - 1
}

// Whether the averager has all that the area's save does, but for the oldest hours if they don't
// fit.
pub spec fn Averager.is_restored_from<n, capacity>(self, area: [u8]) -> Bool {
  layout.read_header<n>(area) returns header
    and @has_taken_over(header)
    and every index in 0..@header().hours() {
      @held_hour(index) is some(held)
        and layout.holds_hour(area, header.waiting - @finished.size + index, held)
    }
}

spec fn Averager.has_taken_over<n, capacity>(self, header: Header) -> Bool {
  @save_number == header.save_number
    and @next_start == header.next_start
    and @closed_until == header.closed_until
    and @next_serial == header.next_serial
    and (@current is not none) == header.is_filling
    and @finished.size == min(header.waiting, capacity)
    and @lost_hours() == header.lost + header.waiting - @finished.size
}

// Whether the averager has the other's times, numbers and hours, to the last bit. Only the oldest
// hours that don't fit are gone, and those are counted as lost.
pub spec fn Averager.carries_on_from<n, capacity, room>(self, saved: Averager<n, room>) -> Bool {
  @has_taken_over(saved.header()) and every index in 0..@header().hours() {
    @held_hour(index) is some(held)
      and saved.held_hour(saved.finished.size - @finished.size + index) is some(original)
      and held.is_twin_of(original)
  }
}

pub proof fn save_is_usable<n, capacity>(saved: Averager<n, capacity>, area: [u8]) {
  require saved.is_saved_in(area), saved.has_finished_at_most((1 << 63) - 1)

  claim is_usable<n>(area) and layout.save_number(area) == saved.save_number
}

pub proof fn save_reads_back<n, capacity, room>(
  saved: Averager<n, room>,
  area: [u8],
  restored: Averager<n, capacity>,
) {
  require saved.is_saved_in(area), restored.is_restored_from(area)

  claim restored.carries_on_from(saved)
}

// Whatever follows a save in its area doesn't matter.
pub proof fn save_can_be_copied<n, capacity>(
  saved: Averager<n, capacity>,
  buffer: [u8],
  size: Int,
  area: [u8],
) {
  require saved.is_saved_in(buffer), size == layout.end_of_hours<n>(saved.header().hours()) + 4
  require size <= area.size, area[..size] == buffer[..size]

  claim saved.is_saved_in(area)

  layout.later_bytes_are_ignored<n>(buffer, area, saved.header().hours())
}
