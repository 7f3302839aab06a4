// One clock hour's totals, and the rules for which minutes go into them.

import ./coincidence { Beam, Correction }
import ./counts { Counts }
import ./efficiency { EfficiencyPercent }
import ./timing { max_minutes }

pub type MinGoodMinutes = Int where 1 <= it <= 60

pub data Settings {
  beam: Beam,
  // A minute that has any of these bits in its flags is dropped.
  disqualifying_flags: u32,
  min_good_minutes: MinGoodMinutes,
  efficiency_percent: EfficiencyPercent = 100,
}

// What the counter reported for one minute.
pub data Minute<n> { start: Moment, counts: [u32; n], flow_ml_per_minute: u32, flags: u32 = 0 }

// What became of a minute. A capped one is good too, but its counts were too high to correct fully.
pub type Outcome<n> = good(Counts<n>) | capped(Counts<n>) | dropped

// What some minutes have added up to.
pub data Tally<n> {
  reported_minutes: Int,
  good_minutes: Int,
  capped_minutes: Int,
  totals: Counts<n>,
}

pub type Hour<n> {
  // The number of whole hours from the start of 1970 to this one.
  pub readonly number: Int,
  pub readonly settings: Settings,
  // Counts an averager's hours from 0. It tells two reports of one clock hour apart.
  pub readonly serial: u64,
  // The minutes that were added, whether good or not.
  pub readonly reported_minutes: Int,
  pub readonly good_minutes: Int,
  // How many of the good minutes were capped. If any were, the totals may be too low.
  pub readonly capped_minutes: Int,
  // The sum of the good minutes' corrected counts.
  pub readonly totals: Counts<n>,
  // A save doesn't list an hour's minutes. So a restored hour begins with their tally, and its
  // history has those that came later. Any other hour begins with nothing.
  pub readonly carried: ProofOnly<Tally<n>>,
  pub readonly history: ProofOnly<List<Minute<n>>>,
} where 0 <= capped_minutes <= good_minutes <= reported_minutes <= max_minutes
  claim @reported_minutes == @carried.reported_minutes + @history.size
  claim @good_minutes
    == @carried.good_minutes + @history.count(minute => is_good(minute, @settings))
  claim @capped_minutes
    == @carried.capped_minutes + @history.count(minute => is_capped(minute, @settings))
  claim every channel in 0..n {
    identical(@totals.channels[channel], good_total(@carried.totals, @history, @settings, channel))
  }

  // No reading, however odd, makes a total negative, infinite or NaN. The next claim implies this
  // one today, but only by the code's own limits.
  claim every channel in 0..n {
    is_bounded(@totals.channels[channel], @good_minutes, @settings.efficiency_percent)
  }

  // Restoring never takes a real total for an impossible one.
  claim every channel in 0..n {
    is_possible_total(@totals.channels[channel], @good_minutes, @settings.efficiency_percent)
  }

internal fn Hour.new<n>(number: Int, settings: Settings, serial: u64 = 0) -> Hour<n> {
  claim result.number == number and result.settings == settings and result.serial == serial
  claim result.history.size == 0 and result.carries_nothing()

  totals = Counts<n>.zero()
  Hour {
    number,
    settings,
    serial,
    reported_minutes: 0,
    good_minutes: 0,
    capped_minutes: 0,
    totals,
    carried: proof_only(Tally { reported_minutes: 0, good_minutes: 0, capped_minutes: 0, totals }),
    history: proof_only([]),
  }
}

// Returns none if no minutes could have added up to that tally, with those settings.
internal fn Hour.restored<n>(
  number: Int,
  settings: Settings,
  serial: u64,
  tally: Tally<n>,
) -> Hour<n>? {
  claim if result is some(restored) {
    restored.number == number
      and restored.settings == settings
      and restored.serial == serial
      and identical(restored.tally(), tally)
      and restored.history.size == 0
  }

  claim every real: Hour<n> {
    if real.settings == settings and identical(real.tally(), tally) { result is not none }
  }

  Tally { reported_minutes, good_minutes, capped_minutes, totals } = tally
  if not (0 <= capped_minutes <= good_minutes <= reported_minutes <= max_minutes) { return none }
  percent = settings.efficiency_percent
  if not totals.channels.all(total => is_possible_total(total, good_minutes, percent)) {
    return none
  }

  Hour {
    number,
    settings,
    serial,
    reported_minutes,
    good_minutes,
    capped_minutes,
    totals,
    carried: proof_only(tally),
    history: proof_only([]),
  }
}

// This is the check that restoring makes. A corrected count is 0 or at least 1, as its raw count
// is. Not even a 0 is ever negative.
fn is_possible_total(total: F64, good_minutes: Int, percent: EfficiencyPercent) -> Bool {
  total.bits() == 0 or 1.0 <= total <= F64(efficiency.max_count(percent)) * F64(good_minutes)
}

internal fn Hour.add<n>(edit self, minute: Minute<n>) -> Outcome<n> {
  require @reported_minutes < max_minutes
  proved require @reported_minutes < max_minutes

  claim @history == old @history + [minute] and identical(@carried, old @carried)
  claim @number == old @number and @settings == old @settings and @serial == old @serial
  claim (result is :dropped) == not is_good(minute, @settings)
  claim (result is :capped(_)) == is_capped(minute, @settings)
  claim if result is :good(counts) | :capped(counts) {
    every channel in 0..n {
      identical(counts.channels[channel], corrected_count(minute, @settings, channel))
    }
  }

  claim if result is :good(counts) | :capped(counts) {
    every channel in 0..n {
      efficiency.is_plausible(
        counts.channels[channel],
        minute.counts[channel],
        @settings.efficiency_percent,
      )
    }
  }

  claim @has_tallied(result, old self)

  proof totals_stay_possible(self, minute.counts)

  @reported_minutes += 1
  @history = proof_only(@history + [minute])
  if (minute.flags & @settings.disqualifying_flags) != 0 { return :dropped }

  corrected = correct(minute, @settings)
  @good_minutes += 1
  @totals += corrected.counts
  if not corrected.is_capped { return :good(corrected.counts) }
  @capped_minutes += 1
  :capped(corrected.counts)
}

// Corrects a minute's counts for coincidence, and then for the counter's efficiency.
fn correct<n>(minute: Minute<n>, settings: Settings) -> Correction<n> {
  claim every channel in 0..n {
    identical(result.counts.channels[channel], corrected_count(minute, settings, channel))
  }

  claim every channel in 0..n {
    efficiency.is_plausible(
      result.counts.channels[channel],
      minute.counts[channel],
      settings.efficiency_percent,
    )
  }

  seen = settings.beam.correct(minute.counts, minute.flow_ml_per_minute)
  counts = efficiency.allow_for(settings.efficiency_percent, seen.counts, minute.counts)
  Correction { counts, is_capped: seen.is_capped }
}

pub fn Hour.start<n>(self) -> Moment {
  claim never allocates
  claim never frees
  claim terminates
  claim never panics

  // An hour that begins before the earliest Moment, some 18,000 years ago, is given that one.
  claim result.micros() == (@number * 3_600_000_000).clamp(-(1 << 59), 1 << 59)

  Moment.epoch() + 1h * @number
}

pub fn Hour.is_valid<n>(self) -> Bool {
  claim never allocates
  claim never frees
  claim terminates
  claim never panics

  claim result
    == (@carried.good_minutes + @history.count(minute => is_good(minute, @settings))
      >= @settings.min_good_minutes)

  @good_minutes >= @settings.min_good_minutes
}

// Returns each channel's mean corrected count per good minute, or none if the hour is invalid.
pub fn Hour.averages<n>(self) -> Counts<n>? {
  claim never allocates
  claim never frees
  claim terminates
  claim never panics

  claim (result is not none) == @is_valid()
  claim if result is some(averages) {
    every channel in 0..n {
      identical(averages.channels[channel], @totals.channels[channel] / F64(@good_minutes))
    }
  }

  if @is_valid() { @totals / F64(@good_minutes) } else { none }
}

// Whether an upload of one hour says all that an upload of the other would.
internal fn Hour.is_same_report<n>(self, other: Hour<n>) -> Bool {
  claim if identical(self, other) { result }
  claim if result {
    @serial == other.serial
      and @start() == other.start()
      and @is_valid() == other.is_valid()
      and @settings.efficiency_percent == other.settings.efficiency_percent
      and (@reported_minutes, @good_minutes, @capped_minutes)
        == (other.reported_minutes, other.good_minutes, other.capped_minutes)
      and every channel in 0..n { @totals.channels[channel] == other.totals.channels[channel] }
  }

  @serial == other.serial
    and @number == other.number
    and @settings == other.settings
    and @reported_minutes == other.reported_minutes
    and @good_minutes == other.good_minutes
    and @capped_minutes == other.capped_minutes
    and @totals == other.totals
}

// ## Terms for the claims

// This has its own figures on purpose. `is_possible_total` is code, and takes its limit from
// `efficiency.max_count`, so a slip in either could loosen the claim that uses it, but not this.
spec fn is_bounded(total: F64, good_minutes: Int, percent: EfficiencyPercent) -> Bool {
  0.0 <= total <= (if percent >= 100 { 1.2e10 } else { 2.4e10 }) * F64(good_minutes)
}

pub spec fn is_good<n>(minute: Minute<n>, settings: Settings) -> Bool {
  (minute.flags & settings.disqualifying_flags) == 0
}

// A dropped minute is never corrected, so it's never capped either.
pub spec fn is_capped<n>(minute: Minute<n>, settings: Settings) -> Bool {
  is_good(minute, settings)
    and settings.beam.correct(minute.counts, minute.flow_ml_per_minute).is_capped
}

// A good minute's count, corrected first for coincidence and then for the counter's efficiency.
pub spec fn corrected_count<n>(minute: Minute<n>, settings: Settings, channel: Int) -> F64 {
  require 0 <= channel < n

  seen = settings.beam.correct(minute.counts, minute.flow_ml_per_minute).counts.channels[channel]
  if settings.efficiency_percent == 100 { return seen }
  max(seen * 100.0 / F64(settings.efficiency_percent), F64(minute.counts[channel]))
}

// One channel's corrected counts, added up over the good minutes in the order that they came.
pub spec fn good_total<n>(
  from: Counts<n>,
  minutes: [Minute<n>],
  settings: Settings,
  channel: Int,
) -> F64 {
  require 0 <= channel < n

  last = minutes.last() else return from.channels[channel]
  earlier = good_total(from, minutes[..minutes.size - 1], settings, channel)
  if not is_good(last, settings) { return earlier }
  earlier + corrected_count(last, settings, channel)
}

pub spec fn Hour.tally<n>(self) -> Tally<n> {
  Tally {
    reported_minutes: @reported_minutes,
    good_minutes: @good_minutes,
    capped_minutes: @capped_minutes,
    totals: @totals,
  }
}

// Whether the two are the same to the last bit, in all that a program can see.
pub spec fn Hour.is_twin_of<n>(self, other: Hour<n>) -> Bool {
  @number == other.number
    and @settings == other.settings
    and @serial == other.serial
    and identical(@tally(), other.tally())
}

// Whether all of the hour's minutes are in its history.
pub spec fn Hour.carries_nothing<n>(self) -> Bool {
  @carried.reported_minutes == 0
    and @carried.good_minutes == 0
    and @carried.capped_minutes == 0
    and every channel in 0..n { identical(@carried.totals.channels[channel], 0.0) }
}

// Whether the hour has changed by just what the outcome says. With no `before`, it started empty.
pub spec fn Hour.has_tallied<n>(self, outcome: Outcome<n>, before: Hour<n>?) -> Bool {
  @reported_minutes == (before?.reported_minutes else 0) + 1
    and @good_minutes == (before?.good_minutes else 0) + if outcome is :dropped { 0 } else { 1 }
    and @capped_minutes
      == (before?.capped_minutes else 0) + if outcome is :capped(_) { 1 } else { 0 }
    and every channel in 0..n {
      earlier = if before is some(hour) { hour.totals.channels[channel] } else { 0.0 }
      identical(@totals.channels[channel], match outcome {
        :good(counts) | :capped(counts) => earlier + counts.channels[channel]
        :dropped => earlier
      })
    }
}

// ## Why a total keeps within both bounds

proof fn totals_stay_possible<n>(hour: Hour<n>, raw: [u32; n]) {
  require hour.good_minutes < max_minutes

  spec percent = hour.settings.efficiency_percent

  claim every channel in 0..n, corrected: F64 {
    if efficiency.is_plausible(corrected, raw[channel], percent) {
      total = hour.totals.channels[channel] + corrected
      is_possible_total(total, hour.good_minutes + 1, percent)
        and is_bounded(total, hour.good_minutes + 1, percent)
    }
  } by {
    total_stays_possible(
      hour.totals.channels[channel],
      hour.good_minutes,
      percent,
      raw[channel],
      corrected,
    )
  }
}

proof fn possible_totals_are_bounded(total: F64, good_minutes: Int, percent: EfficiencyPercent) {
  require 0 <= good_minutes <= max_minutes, is_possible_total(total, good_minutes, percent)

  claim is_bounded(total, good_minutes, percent)
}

proof fn total_stays_possible(
  total: F64,
  good_minutes: Int,
  percent: EfficiencyPercent,
  raw: u32,
  corrected: F64,
) {
  require 0 <= good_minutes < max_minutes, is_possible_total(total, good_minutes, percent)
  require efficiency.is_plausible(corrected, raw, percent)

  claim is_possible_total(total + corrected, good_minutes + 1, percent)
  claim is_bounded(total + corrected, good_minutes + 1, percent)

  // The largest count is far enough under the limit to leave room for rounding the sum.
  most = efficiency.max_count(percent)
  prove 10_000_000_000 <= most <= 24_000_000_000 and most * percent >= 1_199_999_999_000
  prove corrected <= F64(most) - 1.0

  if raw == 0 {
    prove if total.bits() == 0 { (total + corrected).bits() == 0 }
  } else {
    prove total + corrected >= 1.0
  }

  possible_totals_are_bounded(total + corrected, good_minutes + 1, percent)
}
