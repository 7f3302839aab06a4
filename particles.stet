// Corrects an optical particle counter's counts for coincidence loss, and rolls them into hourly
// averages for a station to upload. It reads no clock, does no I/O and uses no heap.
//
// The code gets its rules of time from timing.stet. The claims and spec functions spell out their
// own figures on purpose, in microseconds, so that a slip there can't change both. Only the claims
// that say so use the code's checks.

pub module

must only panic explicitly

part saving

import ./backlog { Backlog }
import ./coincidence
import ./counts
import ./efficiency
import ./hour
import ./layout { Header }
import ./timing { long_ago, minute_micros }

pub type Positive = coincidence.Positive

pub type Beam = coincidence.Beam
pub type Correction<n> = coincidence.Correction<n>
pub type Counts<n> = counts.Counts<n>
pub type EfficiencyPercent = efficiency.EfficiencyPercent
pub type Hour<n> = hour.Hour<n>
pub type MinGoodMinutes = hour.MinGoodMinutes
pub type Minute<n> = hour.Minute<n>
pub type Outcome<n> = hour.Outcome<n>
pub type Settings = hour.Settings
pub type Tally<n> = hour.Tally<n>
pub type Unusable = layout.Unusable

// Flags for a counter that has no layout of its own. Any other bits work as well.
pub const laser_fault: u32 = 1
pub const flow_fault: u32 = 2
pub const saturation: u32 = 4

// A minute was refused, since it started over half a minute before the next one was due. `behind`
// says how long before, to the nearest minute, so for a repeat it's one minute.
pub data OutOfOrder { behind: Duration }

OutOfOrder is Shown {
  fn text(self) -> Text {
    "the minute is out of order, and is {@behind} behind the next one due"
  }
}

// Averages a counter's n channels, and keeps up to `capacity` finished hours until they're
// uploaded.
pub type Averager<n, capacity> {
  // These are for each hour that begins. A restored hour keeps its own.
  pub readonly settings: Settings,
  // The hour that's being filled.
  pub readonly current: Hour<n>?,
  finished: Backlog<Hour<n>, capacity>,
  // When the next minute should start, going by those so far. It's in microseconds from 1970, and
  // is `long_ago` if there have been none since the last restart.
  next_start: Int,
  // The end of the last hour that `finish_if_over` finished, in the same units.
  closed_until: Int,
  next_serial: u64 = 0,
  // The number of the last save, whether this averager made it or was restored from it.
  save_number: u64 = 0,
}
  claim -(1 << 60) <= @next_start <= 1 << 60 and -(1 << 60) <= @closed_until <= 1 << 60
  claim if @current is some(open) {
    open.reported_minutes >= 1 and @closed_until < hour_begins(open.number + 1)
  }

  // The hour's minutes have used up this much of it, which limits how many it can have. Each takes
  // at least 59 seconds. The 29 is the 30 by which the first may start before the hour, less the
  // second by which that one is longer.
  claim if @current is some(open) {
    @next_start - hour_begins(open.number) >= 59_000_000 * open.reported_minutes - 29_000_000
  }

  // The hour has only its own minutes, and it's too late to add any of them again.
  claim if @current is some(open) {
    every at, minute in open.history {
      hour_with_middle_of(minute) == open.number
        and minute.start.micros() + 60_000_000 + 59_000_000 * (open.history.size - 1 - at)
          <= @next_start
    }
  }

  // An hour can't reach its minimum on minutes that overlap, since any run of them takes nearly as
  // long as that many minutes should. Here the 29 is the 30 by which the last may be early, less
  // the second by which the first is longer.
  claim if @current is some(open) {
    every at, minute in open.history {
      every earlier in 0..at {
        minute.start - open.history[earlier].start >= 59s * (at - earlier) - 29s
      }
    }
  }

  // The serial numbers run on from the oldest waiting hour to the current one, so no two of those
  // hours have the same one.
  claim if @current is some(open) { open.serial == @next_serial }
  claim every at in 0..@finished.size {
    @finished.get(at) is some(waiting) and @age_of(waiting) == @finished.size - at
  }

  // Restoring never takes a real averager's times or hours for impossible ones. So these two use
  // the very checks that it makes.
  claim are_possible_times(@next_start, @closed_until, @current)
  claim every at in 0..@finished.size {
    @finished.get(at) is some(waiting) and could_be_held(waiting)
  }

pub fn Averager.new<n, capacity>(settings: Settings) -> Averager<n, capacity> {
  require capacity > 0

  claim never allocates
  claim never frees
  claim terminates
  claim never panics

  claim result.settings == settings and result.current is none and result.finished.size == 0
  claim result.next_serial == 0 and result.lost_hours() == 0
  claim every start: Moment { not result.is_past(start) }

  Averager {
    settings,
    current: none,
    finished: Backlog.new(),
    next_start: long_ago,
    closed_until: long_ago,
  }
}

// Adds a minute to the hour that has its middle. If that's a new hour, the one before it is
// finished first. A repeat is told by its distance from the minutes so far, and not by the clock,
// since a counter's minutes may start on any second.
pub fn Averager.add<n, capacity>(edit self, minute: Minute<n>) -> Outcome<n> fails OutOfOrder {
  spec hour_number = hour_with_middle_of(minute)
  spec applied = (old self).settings_for(hour_number)

  claim never allocates
  claim never frees
  claim terminates
  claim never panics except [backlog.too_many_lost]

  claim fails == (old self).is_past(minute.start)
  claim if fails { identical(self, old self) }
  claim if fails refusal {
    refusal.behind == 1m * (@due() - minute.start.micros() - 30_000_000).ceil_div(60_000_000)
  }

  claim @settings == old @settings
  claim @save_number == old @save_number
  claim @closed_until == old @closed_until
  claim if succeeds {
    @next_start == max(minute.start.micros() + 60_000_000, old @next_start + 59_000_000)
  }

  claim if succeeds { (result is :dropped) == not hour.is_good(minute, applied) }
  claim if succeeds { (result is :capped(_)) == hour.is_capped(minute, applied) }
  claim if succeeds and result is :good(corrected) | :capped(corrected) {
    every channel in 0..n {
      identical(corrected.channels[channel], hour.corrected_count(minute, applied, channel))
    }
  }

  claim if succeeds and result is :good(corrected) | :capped(corrected) {
    every channel in 0..n { corrected.channels[channel] >= F64(minute.counts[channel]) }
  }

  claim if succeeds and result is :good(corrected) | :capped(corrected) {
    every channel in 0..n {
      efficiency.is_plausible(
        corrected.channels[channel],
        minute.counts[channel],
        applied.efficiency_percent,
      )
    }
  }

  claim if succeeds {
    @current is some(open)
      and open.number == hour_number
      and open.settings == applied
      and if old @current is some(before) and before.number == hour_number {
        open.history == before.history + [minute]
          and identical(open.carried, before.carried)
          and open.has_tallied(result, before)
          and identical(@finished, old @finished)
          and @next_serial == old @next_serial
      } else {
        open.history == [minute]
          and open.carries_nothing()
          and open.has_tallied(result, none)
          and @has_kept_hour_of(old self)
      }
  }

  minutes_late = timing.nearest_minutes(minute.start.micros() - max(@next_start, @closed_until))
  if minutes_late < 0 { fail OutOfOrder { behind: 1m * -minutes_late } }

  this_hour = timing.hour_of(minute.start)
  if @current?.number != this_hour {
    finish_hour(edit @current, edit @finished, edit @next_serial)
  }

  var open = @current else Hour<n>.new(this_hour, @settings, @next_serial)
  outcome = open.add(minute)
  @current = open
  @next_start = timing.next_start_after(minute.start, @next_start)
  outcome
}

// Finishes the current hour if it ended at least a minute ago, which leaves time for its last
// minute to arrive. Call it while the counter is silent, so that the hour is still uploaded, but
// not while minutes that were held up are arriving, since the rest of that hour's would be refused.
pub fn Averager.finish_if_over<n, capacity>(edit self, now: Moment) {
  claim never allocates
  claim never frees
  claim terminates
  claim never panics except [backlog.too_many_lost]

  claim @settings == old @settings and @next_start == old @next_start
  claim @save_number == old @save_number
  claim if old @current is some(open)
      and now.micros() >= hour_begins(open.number + 1) + 60_000_000 {
    @current is none
      and @has_kept_hour_of(old self)
      and @closed_until == hour_begins(open.number + 1)
  } else {
    identical(self, old self)
  }

  end = timing.end_of_hour(@current?.number else return)
  if now.micros() < end + minute_micros { return }
  finish_hour(edit @current, edit @finished, edit @next_serial)
  @closed_until = end
}

// Finishes the current hour as it stands, and accepts a minute of any time next. It's for a clock
// that was set back. Don't call it before a shutdown, since that splits the hour into two reports,
// and lets repeats in. Save instead.
pub fn Averager.restart<n, capacity>(edit self) {
  claim never allocates
  claim never frees
  claim terminates
  claim never panics except [backlog.too_many_lost]

  claim @settings == old @settings and @current is none and @has_kept_hour_of(old self)
  claim @save_number == old @save_number
  claim every start: Moment { not @is_past(start) }

  finish_hour(edit @current, edit @finished, edit @next_serial)
  @next_start = long_ago
  @closed_until = long_ago
}

// It takes the fields, since an averager's times only make sense again once its caller is done.
fn finish_hour<n, capacity>(
  edit current: Hour<n>?,
  edit finished: Backlog<Hour<n>, capacity>,
  edit next_serial: u64,
) {
  claim current is none
  claim if old current is some(open) {
    finished.is_after_push(old finished, open) and next_serial == old next_serial +% 1
  } else {
    identical(finished, old finished) and next_serial == old next_serial
  }

  open = current.take() else return
  finished.push(open)
  next_serial = next_serial +% 1
}

// Returns the oldest finished hour whose upload hasn't been confirmed, whether it's valid or not.
pub fn Averager.next_upload<n, capacity>(self) -> Hour<n>? {
  claim never allocates
  claim never frees
  claim terminates
  claim never panics

  claim identical(result, @finished.get(0))

  @finished.get(0)
}

// Forgets an hour that `next_upload` returned. It does nothing if that hour has been pushed out in
// the meantime, so a slow upload can't take a later hour with it. Nor does an early copy of the
// current hour, or another averager's hour, stand for the one that has its serial number.
pub fn Averager.confirm_upload<n, capacity>(edit self, uploaded: Hour<n>) {
  claim never allocates
  claim never frees
  claim terminates
  claim never panics

  claim identical(self, Averager { ..old self, finished: @finished })
  claim if (old self).next_upload() is some(oldest) and oldest.is_same_report(uploaded) {
    @finished.is_after_removal(old @finished)
  } else {
    identical(@finished, old @finished)
  }

  if @next_upload() is some(oldest) and oldest.is_same_report(uploaded) {
    @finished.remove_oldest()
  }
}

// How many finished hours were pushed out by newer ones before their upload was confirmed.
pub fn Averager.lost_hours<n, capacity>(self) -> u64 {
  claim never allocates
  claim never frees
  claim terminates
  claim never panics

  @finished.lost
}

// ## Terms for the claims

// When the hour of this number begins, in microseconds from 1970.
spec fn hour_begins(number: Int) -> Int { number * 3_600_000_000 }

spec fn hour_with_middle_of<n>(minute: Minute<n>) -> Int {
  (minute.start.micros() + 30_000_000).floor_div(3_600_000_000)
}

// When the next minute is due, in microseconds from 1970.
spec fn Averager.due<n, capacity>(self) -> Int { max(@next_start, @closed_until) }

// The settings that a minute of this clock hour is judged by.
pub spec fn Averager.settings_for<n, capacity>(self, hour_number: Int) -> Settings {
  if @current is some(open) and open.number == hour_number { open.settings } else { @settings }
}

// Whether it's too late to add a minute that starts at this time.
pub spec fn Averager.is_past<n, capacity>(self, start: Moment) -> Bool {
  start.micros() + 30_000_000 < @due()
}

// Whether `finish_if_over` has finished this clock hour, or a later one, since the last restart.
pub spec fn Averager.has_closed<n, capacity>(self, hour: Hour<n>) -> Bool {
  @closed_until >= hour_begins(hour.number + 1)
}

// Whether the hour that `before` was filling, if any, is now the newest of the finished ones, and
// has used up its serial number.
pub spec fn Averager.has_kept_hour_of<n, capacity>(self, before: Averager<n, capacity>) -> Bool {
  if before.current is some(open) {
    @finished.is_after_push(before.finished, open)
      and @lost_hours()
        == before.lost_hours() + if before.finished.size == capacity { 1 } else { 0 }
      and @next_serial == before.next_serial +% 1
  } else {
    identical(@finished, before.finished) and @next_serial == before.next_serial
  }
}

// How many hours have been finished since this one began, going by its serial number. That's 0 for
// the current hour, and 1 for the newest finished one.
pub spec fn Averager.age_of<n, capacity>(self, hour: Hour<n>) -> Int {
  Int(@next_serial -% hour.serial)
}

// The hour of that age, if the averager still has it.
pub spec fn Averager.hour_aged<n, capacity>(self, age: Int) -> Hour<n>? {
  if age == 0 {
    @current
  } else if 0 < age <= @finished.size {
    @finished.get(@finished.size - age)
  } else {
    none
  }
}
