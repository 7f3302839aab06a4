// Corrects an optical particle counter's counts for coincidence loss, and rolls them into hourly
// averages for a station to upload. It reads no clock, does no I/O and uses no heap.

pub module

must only panic explicitly

import ./backlog { Backlog }
import ./coincidence
import ./counts
import ./hour
import ./layout { Header }

pub type Positive = coincidence.Positive

pub type Beam = coincidence.Beam
pub type Correction<n> = coincidence.Correction<n>
pub type Counts<n> = counts.Counts<n>
pub type Hour<n> = hour.Hour<n>
pub type MinGoodMinutes = hour.MinGoodMinutes
pub type Minute<n> = hour.Minute<n>
pub type Outcome<n> = hour.Outcome<n>
pub type Settings = hour.Settings
pub type Tally<n> = hour.Tally<n>
pub type Unusable = layout.Unusable

// Flags for a counter that has no layout of its own. Any other bits work as well.
pub const laser_fault: u32 = 1
pub const flow_fault: u32 = 2
pub const saturation: u32 = 4

// A minute was refused, since it started over half a minute before the next one was due. `behind`
// says how long before, to the nearest minute, so for a repeat it's one minute.
pub data OutOfOrder { behind: Duration }

OutOfOrder is Shown {
  fn text(self) -> Text {
    "the minute is out of order, and is {@behind} behind the next one due"
  }
}

pub type SaveBuffer<n, capacity> = [u8; 72 + (capacity + 1) * (24 + 8 * n)]

// A save was refused, since it needs more bytes than the buffer has.
pub data BufferTooSmall { needed: Int }

BufferTooSmall is Shown {
  fn text(self) -> Text { "the buffer is too small for a save of {@needed} bytes" }
}

// One of the two areas of flash that a station writes its saves to, in turn.
pub type Area = first | second

pub fn Area.other(self) -> Area {
  if self is :first { :second } else { :first }
}

// `area` held the save, so the next one goes in the other.
pub data Restored<n, capacity> { averager: Averager<n, capacity>, area: Area }

// Restoring was refused, with a reason for each area.
pub data NoUsableSave { first: Unusable, second: Unusable }

NoUsableSave is Shown {
  fn text(self) -> Text { "the first area {@first}, and the second {@second}" }
}

// Averages a counter's n channels, and keeps up to `capacity` finished hours until they're
// uploaded.
pub type Averager<n, capacity> {
  // These are for each hour that begins. A restored hour keeps its own.
  pub readonly settings: Settings,
  // The hour that's being filled.
  pub readonly current: Hour<n>?,
  finished: Backlog<Hour<n>, capacity>,
  // When the next minute should start, going by those so far. It's in microseconds from 1970, since
  // it can be beyond the last Moment.
  next_start: Int,
  // The end of the last hour that `finish_if_over` finished, in the same units.
  closed_until: Int,
  next_serial: u64 = 0,
  // The number of the last save, whether this averager made it or was restored from it.
  save_number: u64 = 0,
}
  claim long_ago <= @next_start <= -long_ago and long_ago <= @closed_until <= -long_ago
  claim if @current is some(open) {
    open.reported_minutes >= 1 and @closed_until < 60 * (open.number + 1) * minute_micros
  }

  // The hour's minutes have used up this much of it, which limits how many it can have.
  claim if @current is some(open) {
    @next_start - 60 * open.number * minute_micros
      >= 59_000_000 * open.reported_minutes - 29_000_000
  }

  // The hour has only its own minutes, and it's too late to add any of them again.
  claim if @current is some(open) {
    every at, minute in open.history {
      minute_number(minute.start).floor_div(60) == open.number
        and minute.start.micros() + 60_000_000 + 59_000_000 * (open.history.size - 1 - at)
          <= @next_start
    }
  }

  // An hour can't reach its minimum on minutes that overlap, since any run of them takes nearly as
  // long as that many minutes should.
  claim if @current is some(open) {
    every at, minute in open.history {
      every earlier in 0..at {
        minute.start - open.history[earlier].start >= 59s * (at - earlier) - 29s
      }
    }
  }

  // The serial numbers run on from the oldest waiting hour to the current one, so no two of those
  // hours have the same one.
  claim if @current is some(open) { open.serial == @next_serial }
  claim every at in 0..@finished.size {
    @finished.get(at) is some(waiting) and @age_of(waiting) == @finished.size - at
  }

  // Restoring never takes a real averager's times or hours for impossible ones.
  claim are_possible_times(@next_start, @closed_until, @current)
  claim every at in 0..@finished.size {
    @finished.get(at) is some(waiting) and could_be_held(waiting)
  }

// In microseconds from 1970, this is far earlier than any Moment.
const long_ago = -(1 << 60)

const minute_micros = 60_000_000
const hour_micros = 60 * minute_micros

// The number of the hour that has the last Moment.
const last_hour = (1 << 59) / hour_micros

// A counter's clock may run fast, but its minutes can't keep coming any sooner than this.
const shortest_minute_micros = 59_000_000

pub fn Averager.new<n, capacity>(settings: Settings) -> Averager<n, capacity> {
  require capacity > 0

  claim never allocates
  claim never frees
  claim terminates
  claim never panics

  claim result.settings == settings and result.current is none and result.finished.size == 0
  claim result.next_serial == 0 and result.lost_hours() == 0
  claim every start: Moment { not result.is_past(start) }

  Averager {
    settings,
    current: none,
    finished: Backlog.new(),
    next_start: long_ago,
    closed_until: long_ago,
  }
}

// Adds a minute to the hour that has its middle. If that's a new hour, the one before it is
// finished first. A repeat is told by its distance from the minutes so far, and not by the clock,
// since a counter's minutes may start on any second.
pub fn Averager.add<n, capacity>(edit self, minute: Minute<n>) -> Outcome<n> fails OutOfOrder {
  spec hour_number = minute_number(minute.start).floor_div(60)
  spec applied = (old self).settings_for(hour_number)

  claim never allocates
  claim never frees
  claim terminates
  claim never panics except [backlog.too_many_lost]

  claim fails == (old self).is_past(minute.start)
  claim if fails { identical(self, old self) }
  claim if fails refusal {
    refusal.behind == 1m * (@due() - minute.start.micros() - 30_000_000).ceil_div(60_000_000)
  }

  claim @settings == old @settings
  claim @closed_until == old @closed_until
  claim if succeeds {
    @next_start == max(minute.start.micros() + 60_000_000, old @next_start + 59_000_000)
  }

  claim if succeeds { (result is :dropped) == not hour.is_good(minute, applied) }
  claim if succeeds { (result is :capped(_)) == hour.is_capped(minute, applied) }
  claim if succeeds and result is :good(corrected) | :capped(corrected) {
    identical(corrected, applied.beam.correct(minute.counts, minute.flow_ml_per_minute).counts)
  }

  claim if succeeds and result is :good(corrected) | :capped(corrected) {
    every channel in 0..n { corrected.channels[channel] >= F64(minute.counts[channel]) }
  }

  claim if succeeds {
    @current is some(open)
      and open.number == hour_number
      and open.settings == applied
      and if old @current is some(before) and before.number == hour_number {
        open.history == before.history + [minute]
          and identical(open.carried, before.carried)
          and open.has_tallied(result, before)
          and identical(@finished, old @finished)
          and @next_serial == old @next_serial
      } else {
        open.history == [minute]
          and open.carries_nothing()
          and open.has_tallied(result, none)
          and @has_kept_hour_of(old self)
      }
  }

  start = minute.start.micros()
  minutes_late = nearest_minutes(start - max(@next_start, @closed_until))
  if minutes_late < 0 { fail OutOfOrder { behind: 1m * -minutes_late } }

  this_hour = minute_number(minute.start).floor_div(60)
  if @current?.number != this_hour {
    finish_hour(edit @current, edit @finished, edit @next_serial)
  }

  var open = @current else Hour<n>.new(this_hour, @settings, @next_serial)
  outcome = open.add(minute)
  @current = open
  @next_start = max(start + minute_micros, @next_start + shortest_minute_micros)
  outcome
}

// Finishes the current hour if it ended at least a minute ago, which leaves time for its last
// minute to arrive. Call it now and then, so that the hour is uploaded even if the counter is
// silent.
pub fn Averager.finish_if_over<n, capacity>(edit self, now: Moment) {
  claim never allocates
  claim never frees
  claim terminates
  claim never panics except [backlog.too_many_lost]

  claim @settings == old @settings and @next_start == old @next_start
  claim if old @current is some(open) and now.micros() >= (60 * open.number + 61) * minute_micros {
    @current is none
      and @has_kept_hour_of(old self)
      and @closed_until == 60 * (open.number + 1) * minute_micros
  } else {
    identical(self, old self)
  }

  end = 60 * ((@current?.number else return) + 1) * minute_micros
  if now.micros() < end + minute_micros { return }
  finish_hour(edit @current, edit @finished, edit @next_serial)
  @closed_until = end
}

// Finishes the current hour as it stands, and accepts a minute of any time next. It's for a
// shutdown, or a clock that was set back. A clock hour may then be reported a second time.
pub fn Averager.restart<n, capacity>(edit self) {
  claim never allocates
  claim never frees
  claim terminates
  claim never panics except [backlog.too_many_lost]

  claim @settings == old @settings and @current is none and @has_kept_hour_of(old self)
  claim every start: Moment { not @is_past(start) }

  finish_hour(edit @current, edit @finished, edit @next_serial)
  @next_start = long_ago
  @closed_until = long_ago
}

// It takes the fields, since an averager's times only make sense again once its caller is done.
fn finish_hour<n, capacity>(
  edit current: Hour<n>?,
  edit finished: Backlog<Hour<n>, capacity>,
  edit next_serial: u64,
) {
  claim current is none
  claim if old current is some(open) {
    finished.is_after_push(old finished, open) and next_serial == old next_serial +% 1
  } else {
    identical(finished, old finished) and next_serial == old next_serial
  }

  open = current.take() else return
  finished.push(open)
  next_serial = next_serial +% 1
}

// Returns the oldest finished hour whose upload hasn't been confirmed, whether it's valid or not.
pub fn Averager.next_upload<n, capacity>(self) -> Hour<n>? {
  claim never allocates
  claim never frees
  claim terminates
  claim never panics

  claim identical(result, @finished.get(0))

  @finished.get(0)
}

// Forgets an hour that `next_upload` returned. It does nothing if that hour has been pushed out in
// the meantime, so a slow upload can't take a later hour with it. Nor does an early copy of the
// current hour, or another averager's hour, stand for the one that has its serial number.
pub fn Averager.confirm_upload<n, capacity>(edit self, uploaded: Hour<n>) {
  claim never allocates
  claim never frees
  claim terminates
  claim never panics

  claim identical(self, Averager { ..old self, finished: @finished })
  claim if (old self).next_upload() is some(oldest) and oldest.is_same_report(uploaded) {
    @finished.is_after_removal(old @finished)
  } else {
    identical(@finished, old @finished)
  }

  if @next_upload() is some(oldest) and oldest.is_same_report(uploaded) {
    @finished.remove_oldest()
  }
}

// How many finished hours were pushed out by newer ones before their upload was confirmed.
pub fn Averager.lost_hours<n, capacity>(self) -> u64 {
  claim never allocates
  claim never frees
  claim terminates
  claim never panics

  @finished.lost
}

// The most bytes that a save can need, which is with the backlog full and an hour being filled.
pub fn Averager.max_save_size<n, capacity>() -> Int {
  claim never allocates
  claim never frees
  claim terminates
  claim never panics

  layout.save_size<n>(capacity + 1)
}

// An array of that many bytes, since a call can't give the size of one.
pub fn Averager.save_buffer<n, capacity>() -> SaveBuffer<n, capacity> {
  claim never allocates
  claim never frees
  claim terminates
  claim never panics

  [0; 72 + (capacity + 1) * (24 + 8 * n)]
}

// Writes a save at the start of the buffer, and returns its size. It changes the averager only to
// number the save, so call it on the averager itself, and not on a copy.
pub fn Averager.save<n, capacity>(edit self, edit buffer: [u8]) -> Size fails BufferTooSmall {
  claim never allocates
  claim never frees
  claim terminates
  claim never panics

  claim fails == (buffer.size < layout.save_size<n>((old self).header().hours()))
  claim if buffer.size >= Averager<n, capacity>.max_save_size() { succeeds }
  claim if fails { identical(self, old self) and buffer == old buffer }
  claim if succeeds {
    result == 72 + (24 + 8 * n) * (@finished.size + if @current is none { 0 } else { 1 })
      and buffer[result..] == (old buffer)[result..]
      and identical(self, Averager { ..old self, save_number: old @save_number +% 1 })
  }

  claim if succeeds { @is_saved_in(buffer) }

  header = Header { ..@header(), save_number: @save_number +% 1 }
  size = layout.save_size<n>(header.hours())
  if size > buffer.size { fail BufferTooSmall { needed: size } }

  layout.write_header<n>(edit buffer, header)
  for index in 0..header.hours() {
    invariant layout.holds_header<n>(buffer, header) and @has_hours_in(buffer, index)
    invariant every at in size..buffer.size { buffer[at] == (old buffer)[at] }

    spec before = buffer
    if @held_hour(index) is some(held) { layout.write_hour(edit buffer, index, held) }
    proof layout.later_bytes_are_ignored<n>(before, buffer, index)
  }

  spec unsealed = buffer
  layout.write_checksum<n>(edit buffer, header.hours())
  proof layout.later_bytes_are_ignored<n>(unsealed, buffer, header.hours())
  @save_number = header.save_number
  size
}

// Carries on from the later of the usable saves in two areas of flash. The settings apply from the
// next hour that begins.
pub fn Averager.restore<n, capacity>(
  first: [u8],
  second: [u8],
  settings: Settings,
) -> Restored<n, capacity> fails NoUsableSave {
  require capacity > 0

  claim never allocates
  claim never frees
  claim terminates
  claim never panics

  // The later save is tried first, so that only one averager is ever built. If either number is
  // garbage, then that save is unusable, and the order doesn't matter.
  is_second_later = Int.wrap(layout.save_number(second) -% layout.save_number(first)) > 0
  later: Area = if is_second_later { :second } else { :first }
  var refusal = NoUsableSave { first: :blank, second: :blank }
  for area in [later, later.other()] {
    averager = Averager<n, capacity>.read(
      if area is :first { first } else { second },
      settings,
    ) catch reason {
      if area is :first { refusal.first = reason } else { refusal.second = reason }
      continue
    }

    return Restored { averager, area }
  }

  fail refusal
}

fn Averager.read<n, capacity>(area: [u8], settings: Settings) -> Averager<n, capacity>
    fails Unusable {
  require capacity > 0

  header = layout.read_header<n>(area)
  if not has_possible_counts(header) { fail :damaged }

  var finished = Backlog<Hour<n>, capacity>.new(header.lost)
  for index in 0..header.waiting {
    invariant finished.lost + finished.size == header.lost + index
    invariant every at in 0..finished.size {
      finished.get(at) is some(held)
        and could_be_held(held)
        and held.serial == header.next_serial - (header.waiting - index) - (finished.size - at)
    }

    serial = header.next_serial - u64(header.waiting - index)
    finished.push(read_held_hour<n>(area, index, serial))
  }

  var current: Hour<n>? = none
  if header.is_filling {
    current = read_held_hour<n>(area, header.waiting, header.next_serial)
  }

  if not are_possible_times(header.next_start, header.closed_until, current) { fail :damaged }
  Averager {
    settings,
    current,
    finished,
    next_start: header.next_start,
    closed_until: header.closed_until,
    next_serial: header.next_serial,
    save_number: header.save_number,
  }
}

fn read_held_hour<n>(area: [u8], index: Size, serial: u64) -> Hour<n> fails Unusable {
  proved require layout.has_room<n>(area, index + 1)

  claim if succeeds {
    could_be_held(result) and result.serial == serial and result.history.size == 0
  }

  held = layout.read_hour<n>(area, index, serial) else fail :damaged
  if not could_be_held(held) { fail :damaged }
  held
}

// Each lost or waiting hour has used up a serial number. No station lives to use 2^63 of those, and
// a save that said so could have `add` panic on the count of lost hours.
fn has_possible_counts(header: Header) -> Bool {
  i128(header.lost) + header.waiting <= header.next_serial < 1 << 63
}

// An hour is begun by a minute, which has to start at some Moment.
fn could_be_held<n>(held: Hour<n>) -> Bool {
  held.reported_minutes >= 1 and -last_hour - 1 <= held.number <= last_hour
}

// Whether any calls could leave an averager with these times, while it's filling that hour.
fn are_possible_times<n>(next_start: Int, closed_until: Int, current: Hour<n>?) -> Bool {
  is_closed = closed_until != long_ago
  if is_closed and not is_end_of_hour(closed_until) { return false }
  if current is some(open) {
    if not could_be_held(open) { return false }
    start = open.number * hour_micros
    closed_until <= start and could_be_due(next_start, start, open.reported_minutes)
  } else if is_closed {
    could_be_due(next_start, closed_until - hour_micros, 1)
  } else {
    next_start == long_ago
  }
}

fn is_end_of_hour(micros: Int) -> Bool {
  micros % hour_micros == 0 and -last_hour <= micros / hour_micros <= last_hour + 1
}

// Whether the next minute could be due then, after at least this many in the hour from `start`.
fn could_be_due(next_start: Int, start: Int, minutes: Int) -> Bool {
  proved require long_ago <= start <= -long_ago and 0 <= minutes <= 62

  start + shortest_minute_micros * minutes - 29_000_000 <= next_start
    and next_start < start + hour_micros + shortest_minute_micros
}

fn Averager.header<n, capacity>(self) -> Header {
  Header {
    save_number: @save_number,
    next_start: @next_start,
    closed_until: @closed_until,
    next_serial: @next_serial,
    lost: @finished.lost,
    waiting: @finished.size,
    is_filling: @current is not none,
  }
}

// The waiting hours from the oldest on, and then the one that's being filled.
fn Averager.held_hour<n, capacity>(self, index: Int) -> Hour<n>? {
  if index == @finished.size { @current } else { @finished.get(index) }
}

// Counts clock minutes from the start of 1970, to the one that has the middle of this minute.
fn minute_number(start: Moment) -> Int { nearest_minutes(start.micros()) }

fn nearest_minutes(micros: Int) -> Int {
  require micros < 1 << 62

  claim -30_000_000 <= micros - result * 60_000_000 < 30_000_000

  (micros + minute_micros / 2).floor_div(minute_micros)
}

// When the next minute is due, in microseconds from 1970.
spec fn Averager.due<n, capacity>(self) -> Int { max(@next_start, @closed_until) }

// The settings that a minute of this clock hour is judged by.
pub spec fn Averager.settings_for<n, capacity>(self, hour_number: Int) -> Settings {
  if @current is some(open) and open.number == hour_number { open.settings } else { @settings }
}

// Whether it's too late to add a minute that starts at this time.
pub spec fn Averager.is_past<n, capacity>(self, start: Moment) -> Bool {
  start.micros() + 30_000_000 < @due()
}

// Whether `finish_if_over` has finished this clock hour, or a later one, since the last restart.
pub spec fn Averager.has_closed<n, capacity>(self, hour: Hour<n>) -> Bool {
  @closed_until >= 60 * (hour.number + 1) * minute_micros
}

// Whether the hour that `before` was filling, if any, is now the newest of the finished ones, and
// has used up its serial number.
pub spec fn Averager.has_kept_hour_of<n, capacity>(self, before: Averager<n, capacity>) -> Bool {
  if before.current is some(open) {
    @finished.is_after_push(before.finished, open)
      and @lost_hours()
        == before.lost_hours() + if before.finished.size == capacity { 1 } else { 0 }
      and @next_serial == before.next_serial +% 1
  } else {
    identical(@finished, before.finished) and @next_serial == before.next_serial
  }
}

// How many hours have been finished since this one began, going by its serial number. That's 0 for
// the current hour, and 1 for the newest finished one.
pub spec fn Averager.age_of<n, capacity>(self, hour: Hour<n>) -> Int {
  Int(@next_serial -% hour.serial)
}

// The hour of that age, if the averager still has it.
pub spec fn Averager.hour_aged<n, capacity>(self, age: Int) -> Hour<n>? {
  if age == 0 {
    @current
  } else if 0 < age <= @finished.size {
    @finished.get(@finished.size - age)
  } else {
    none
  }
}

// Whether the averager has finished at most this many hours, and no more are lost or waiting.
pub spec fn Averager.has_finished_at_most<n, capacity>(self, hours: Int) -> Bool {
  @finished.lost + @finished.size <= @next_serial <= hours
}

// Whether the area begins with a whole save of the averager as it is now.
pub spec fn Averager.is_saved_in<n, capacity>(self, area: [u8]) -> Bool {
  layout.holds_header<n>(area, @header())
    and @has_hours_in(area, @header().hours())
    and layout.holds_checksum<n>(area, @header().hours())
}

spec fn Averager.has_hours_in<n, capacity>(self, area: [u8], hours: Int) -> Bool {
  every index in 0..hours {
    @held_hour(index) is some(held) and layout.holds_hour(area, index, held)
  }
}
