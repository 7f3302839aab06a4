// The settings, times and helpers that the tests share.
import codec
import particles { Averager, Beam, Counts, EfficiencyPercent, Hour, Minute, Outcome, Settings }

pub const settings = Settings {
  beam: Beam { transit_ns: 6000, at_flow_ml_per_minute: 1200 },
  disqualifying_flags: particles.laser_fault | particles.flow_fault | particles.saturation,
  min_good_minutes: 45,
}

pub fn settings_at(efficiency_percent: EfficiencyPercent) -> Settings {
  Settings { ..settings, efficiency_percent }
}

// A time on 7 January 2027. Hours from 24 on are in the days after it.
pub fn at(hour: Int, minute: Int) -> Moment {
  Moment.from_seconds(1_799_280_000) + 1h * hour + 1m * minute
}

// The time at each step from `from` to `to`, including both.
pub fn times(from: Moment, to: Moment, step: Duration = 1m) -> List<Moment> {
  List.filled_by((to - from).micros() / step.micros() + 1, number => from + step * number)
}

// A minute of clean air.
pub fn minute_at<n>(start: Moment, flags: u32 = 0) -> Minute<n> {
  var counts = [u32(0); n]
  for channel in 0..n { counts[channel] = [u32(24_000), 900, 3][channel % 3] }
  Minute { start, counts, flow_ml_per_minute: 1200, flags }
}

pub fn add_each<n, capacity>(
  edit averager: Averager<n, capacity>,
  starts: [Moment],
  flags: u32 = 0,
) {
  for start in starts { _ = averager.add(minute_at<n>(start, flags)) }
}

// Adds a minute at each step from `from` to `to`, including both.
pub fn add_range<n, capacity>(
  edit averager: Averager<n, capacity>,
  from: Moment,
  to: Moment,
  step: Duration = 1m,
  flags: u32 = 0,
) {
  add_each(edit averager, times(from, to, step), flags)
}

pub fn saved<n, capacity>(edit averager: Averager<n, capacity>) -> List<u8> {
  var buffer = erased(Averager<n, capacity>.max_save_size())
  size = averager.save(edit buffer)
  copy buffer[..size]
}

pub fn erased(size: Int = 2048) -> List<u8> { List.filled(size, u8(0xff)) }

// It's given a copy of the averager, and empties that.
pub fn waiting<n, capacity>(take averager: Averager<n, capacity>) -> List<Hour<n>> {
  var hours = List<Hour<n>>()
  while averager.next_upload() is some(hour) {
    hours.push(hour)
    averager.confirm_upload(hour)
  }

  hours
}

pub fn figures(counts: Counts<3>) -> Text {
  counts.channels.map(count => count.to_fixed(1)).join(" ")
}

// Each waiting hour's start, efficiency and averages.
pub fn uploads(averager: Averager<3, 24>) -> List<(Moment, Int, Text)> {
  waiting(averager).map(
    hour => (
      hour.start(),
      hour.settings.efficiency_percent,
      hour.averages().map(figures) else "none",
    )
  )
}

pub fn bits_of(counts: Counts<3>) -> List<u64> { counts.channels.map(count => count.bits()) }

// Shows the counts to one decimal place, unless it's given another way to show them.
pub fn in_words(outcome: Outcome<3>, show: fn(Counts<3>) -> Text = figures) -> Text {
  match outcome {
    :good(counts) => "good {show(counts)}"
    :capped(counts) => "capped {show(counts)}"
    :dropped => "dropped"
  }
}

pub fn in_full(hour: Hour<3>) -> Text {
  minutes = (hour.reported_minutes, hour.good_minutes, hour.capped_minutes)
  "{hour.serial} {hour.start()} {hour.settings} {minutes} {bits_of(hour.totals)}"
}

pub fn from_hex(lines: [Str]) -> List<u8> {
  codec.from_hex(lines.join("").replace(" ", "")) else panic("a test's bytes are in hex")
}
