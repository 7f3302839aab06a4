// The rules of time: which hour a minute belongs to, and when the next minute is due. A time here
// is in microseconds from the start of 1970, since it can be beyond the last Moment.

pub const minute_micros = 60_000_000
const half_minute_micros = minute_micros / 2
const hour_micros = 60 * minute_micros

// A counter's clock may run fast, but its minutes can't keep coming any sooner than this.
const shortest_minute_micros = 59_000_000

// A counter's minutes needn't line up with the clock's, so an hour can have the middles of a few
// more than 60. With 63, the earliest time in `could_be_due` would be after the latest.
pub const max_minutes = 62

// This is far earlier than any Moment, and stands for no time at all.
pub const long_ago = -(1 << 60)

// The number of the hour that has the last Moment.
const last_hour = (1 << 59) / hour_micros

// Counts whole hours from the start of 1970. An hour is begun by a minute, which has to start at
// some Moment.
pub type HourNumber = Int where -last_hour - 1 <= it <= last_hour

pub fn start_of_hour(number: HourNumber) -> Int { number * hour_micros }

pub fn end_of_hour(number: HourNumber) -> Int { start_of_hour(number) + hour_micros }

// Returns none if no hour ends then.
pub fn hour_ending_at(end: Int) -> HourNumber? {
  if end % hour_micros == 0 { HourNumber.of(end / hour_micros - 1) } else { none }
}

// The hour that has the middle of the minute from `start`.
pub fn hour_of(start: Moment) -> HourNumber { nearest_minutes(start.micros()).floor_div(60) }

pub fn nearest_minutes(micros: Int) -> Int {
  require micros < 1 << 62

  claim -30_000_000 <= micros - result * 60_000_000 < 30_000_000

  (micros + half_minute_micros).floor_div(minute_micros)
}

// When the next minute should start, after one that started at `start` and should have at
// `expected`. The second limit keeps overlaps from adding up.
pub fn next_start_after(start: Moment, expected: Int) -> Int {
  require expected <= -long_ago

  max(start.micros() + minute_micros, expected + shortest_minute_micros)
}

// Whether `next_start_after` could give this time, after at least that many minutes in that hour.
pub fn could_be_due(next_start: Int, hour_number: HourNumber, minutes: Int) -> Bool {
  require 1 <= minutes <= max_minutes
  proved require 1 <= minutes <= max_minutes

  // The first minute may start half a minute before its hour, and takes a whole minute. Each later
  // one takes at least 59 seconds. That comes to 59 seconds a minute less 29, as the claims put it.
  earliest =
    start_of_hour(hour_number) + half_minute_micros + shortest_minute_micros * (minutes - 1)

  // The last minute's middle is in the hour, so it was accepted only if it was due before the end.
  too_late = end_of_hour(hour_number) + shortest_minute_micros
  earliest <= next_start < too_late
}
