// Compares the package with a plain model, which stores every minute and works each hour out anew.
import particles {
  Averager, Beam, EfficiencyPercent, Hour, Minute, NoUsableSave, OutOfOrder, Outcome, Settings,
}
import random
import ./helpers { erased, saved }

const capacity = 2
const usual_beam = Beam { transit_ns: 6000, at_flow_ml_per_minute: 1000 }

// These are small, so that minutes often share an hour, and are often good.
type Minutes = Int where -2 <= it <= 40
type Flags = u32 where it < 8
type Minimum = Int where 1 <= it <= 3

// How far a time is from the clock's whole minute. At 30s, the nearest minute changes, and so does
// whether a minute overlaps the one before it by more than half.
table Offset  | by: Duration {
  exact       | 0s
  just_before | -1us
  early       | -30s
  too_early   | -30s - 1us
  late        | 30s - 1us
  too_late    | 30s
}

// With no flow given, it's the beam's own.
data Reading { counts: [u32; 2], flow: u32?, flags: Flags }

// `send` begins an upload, and `confirm` ends any that was ever begun, perhaps not for the first
// time. `upload` does both at once. `tear` loses power after that many bytes of a save, and
// `reboot` loses it between saves, and may bring new settings.
type Step =
  | add(Minutes, Offset, Reading)
  | wait(Minutes, Offset)
  | upload
  | send
  | send_current
  | confirm(u8)
  | restart
  | save
  | tear(u8)
  | reboot(Changes?)

data Changes {
  beam: Beam?,
  disqualifying_flags: Flags,
  minimum: Minimum,
  efficiency: EfficiencyPercent?,
}

fn Changes.settings(self) -> Settings {
  Settings {
    beam: @beam else usual_beam,
    disqualifying_flags: @disqualifying_flags,
    min_good_minutes: @minimum,
    efficiency_percent: @efficiency else 100,
  }
}

// A minute that was accepted. It has no `corrected` counts if it was dropped.
data Entry { clock_minute: Moment, corrected: [F64; 2]?, is_capped: Bool, is_near_peak: Bool }

// It has no settings until its first minute.
data ModelHour { serial: u64, entries: List<Entry>, settings: Settings? = none }

// All that an upload says. After a power cut, other minutes can make the very same report.
data Report {
  serial: u64,
  start: Moment,
  settings: Settings?,
  minutes: (Int, Int, Int),
  totals: (F64, F64),
}

fn ModelHour.report(self) -> Report {
  good = @entries.filter_map(entry => entry.corrected)
  Report {
    serial: @serial,
    start: @entries[0].clock_minute.round_down(1h),
    settings: @settings,
    minutes: (@entries.size, good.size, @entries.count(entry => entry.is_capped)),
    totals: (good.sum(counts => counts[0]), good.sum(counts => counts[1])),
  }
}

type Model {
  settings: Settings,
  current: ModelHour = ModelHour { serial: 0, entries: [] },
  finished: List<ModelHour> = [],
  // The starts of the minutes that were accepted since the last restart.
  starts: List<Moment> = [],
  closed_until: Moment? = none,
  lost: u64 = 0,
}

fn Model.finish(edit self) {
  if @current.entries.is_empty() { return }
  @finished.push(@current)
  @current = ModelHour { serial: @current.serial + 1, entries: [] }
  if @finished.size > capacity {
    _ = @finished.remove(0)
    @lost += 1
  }
}

fn Model.end_of_hour(self) -> Moment? {
  (try @current.entries.first()).clock_minute.round_down(1h) + 1h
}

// Each minute so far takes a minute, and each that came after it takes at least 59 seconds more.
fn Model.due(self) -> Moment? {
  var due = @closed_until
  for at, start in @starts {
    end = start + 1m + 59s * (@starts.size - 1 - at)
    due = max(due else end, end)
  }

  due
}

fn Model.add(edit self, start: Moment, entry: Entry) {
  if @end_of_hour() is some(end) and entry.clock_minute >= end { @finish() }
  @current.settings = @current.settings else @settings
  @current.entries.push(entry)
  @starts.push(start)
}

// An hour keeps the settings that it began with.
fn Model.settings_at(self, start: Moment) -> Settings {
  if @end_of_hour() is some(end) and start + 30s < end {
    @current.settings else @settings
  } else {
    @settings
  }
}

// Two areas of flash, and the model as it was at the last save that was written whole.
type Flash { areas: List<List<u8>> = [erased(), erased()], next: Int = 0, kept: Model? = none }

fn Flash.write(edit self, save: [u8], bytes: Int, model: Model) {
  @areas[@next][..bytes].copy_from(save[..bytes])
  if @areas[@next].starts_with(save) {
    @kept = model
    @next = 1 - @next
  }
}

fn Flash.reboot(self, settings: Settings) -> (Averager<2, capacity>, Model) {
  kept = @kept else {
    expect Averager<2, capacity>.restore(@areas[0], @areas[1], settings) fails NoUsableSave { .. }
    return (Averager<2, capacity>.new(settings), Model { settings })
  }

  restored = Averager<2, capacity>.restore(@areas[0], @areas[1], settings)
  expect Int(restored.area.other()) == @next
  (restored.averager, Model { ..kept, settings })
}

fn entry_for(minute: Minute<2>, settings: Settings) -> Entry {
  before = minute.start.round_down(1m)
  clock_minute = if minute.start - before < 30s { before } else { before + 1m }
  if (minute.flags & settings.disqualifying_flags) != 0 {
    return Entry { clock_minute, corrected: none, is_capped: false, is_near_peak: false }
  }

  // The time that the counted particles spent in the beam, in nanoseconds, is `busy / flow`.
  raw = i128(minute.counts[0]) + minute.counts[1]
  flow = i128(minute.flow_ml_per_minute)
  busy = raw * settings.beam.transit_ns * settings.beam.at_flow_ml_per_minute
  load = if busy == 0 { 0.0 } else { F64(busy) / F64(flow) / 60e9 }

  // No count is corrected to below its raw count, whatever the efficiency.
  factor = max(plain_factor(load) * 100.0 / F64(settings.efficiency_percent), 1.0)
  Entry {
    clock_minute,
    corrected: [F64(minute.counts[0]) * factor, F64(minute.counts[1]) * factor],
    // A minute divided by e is 22,072,766,470.28654 ns.
    is_capped: busy * 100_000 > flow * 2_207_276_647_028_654,
    is_near_peak: 0.367 < load < 0.369,
  }
}

// Repeats the coincidence formula until it settles, or passes its largest solution.
fn plain_factor(load: F64) -> F64 {
  var factor = 1.0
  for _ in 0..2000 {
    next = min((load * factor).exp(), 1.0.exp())
    if next == factor { break }
    factor = next
  }

  factor
}

// At the very peak, the plain factor settles only to a thousandth.
fn is_close(actual: F64, expected: F64, is_near_peak: Bool) -> Bool {
  actual.is_near(expected, expected * if is_near_peak { 2e-3 } else { 1e-12 })
}

fn expect_outcome(outcome: Outcome<2>, entry: Entry) {
  expect (outcome is :dropped) == (entry.corrected is none)
  expect (outcome is :capped(_)) == entry.is_capped
  if outcome is :good(counts) | :capped(counts) and entry.corrected is some(expected) {
    for channel in 0..2 {
      expect is_close(counts.channels[channel], expected[channel], entry.is_near_peak)
    }
  }
}

fn expect_hour(hour: Hour<2>, expected: ModelHour) {
  settings = expected.settings else panic("an hour has a minute")
  good = expected.entries.filter_map(entry => entry.corrected)
  is_valid = good.size >= settings.min_good_minutes
  expect hour.serial == expected.serial and hour.settings == settings
  expect hour.start() == expected.entries[0].clock_minute.round_down(1h)
  expect hour.reported_minutes == expected.entries.size and hour.good_minutes == good.size
  expect hour.capped_minutes == expected.entries.count(entry => entry.is_capped)
  expect hour.is_valid() == is_valid and (hour.averages() is not none) == is_valid

  is_near_peak = expected.entries.any(entry => entry.is_near_peak)
  for channel in 0..2 {
    total = good.sum(counts => counts[channel])
    expect is_close(hour.totals.channels[channel], total, is_near_peak)
    if hour.averages() is some(averages) {
      expect is_close(averages.channels[channel], total / F64(good.size), is_near_peak)
    }
  }
}

// It's given a copy of the averager, and empties that to see every waiting hour.
fn expect_state(take averager: Averager<2, capacity>, model: Model) {
  expect averager.lost_hours() == model.lost and averager.settings == model.settings
  expect (averager.current is none) == model.current.entries.is_empty()
  if averager.current is some(hour) { expect_hour(hour, model.current) }
  for expected in model.finished {
    hour = averager.next_upload() else panic("hour {expected.serial} is missing")
    expect_hour(hour, expected)
    averager.confirm_upload(hour)
  }

  expect averager.next_upload() is none
}

fn compare_with_model(settings: Settings, start: Moment, steps: [Step]) {
  var averager = Averager<2, capacity>.new(settings), model = Model { settings }
  var now = start, sent = List<(Hour<2>, ModelHour)>(), flash = Flash {}
  for step in steps {
    match step {
      :add(minutes, offset, reading) => {
        now += 1m * minutes
        minute = Minute {
          start: now + offset.by,
          counts: reading.counts,
          flow_ml_per_minute: reading.flow else settings.beam.at_flow_ml_per_minute,
          flags: reading.flags,
        }

        entry = entry_for(minute, model.settings_at(minute.start))
        if model.due() is some(due) and minute.start < due - 30s {
          var expected = 1m
          while minute.start + expected < due - 30s { expected += 1m }
          expect averager.add(minute) fails OutOfOrder { behind } and behind == expected
        } else {
          expect_outcome(averager.add(minute), entry)
          model.add(minute.start, entry)
        }
      }
      :wait(minutes, offset) => {
        now += 1m * minutes
        averager.finish_if_over(now + offset.by)
        if model.end_of_hour() is some(end) and now + offset.by >= end + 1m {
          model.finish()
          model.closed_until = end
        }
      }
      :upload => if averager.next_upload() is some(hour) {
        averager.confirm_upload(hour)
        sent.push((hour, model.finished.remove(0)))
      }
      :send => if averager.next_upload() is some(hour) { sent.push((hour, model.finished[0])) }
      :send_current => if averager.current is some(hour) { sent.push((hour, model.current)) }
      :confirm(choice) => if not sent.is_empty() {
        (hour, expected) = sent[sent.size - 1 - Int(choice) % sent.size]
        averager.confirm_upload(hour)
        if model.finished.first()?.report() == expected.report() { _ = model.finished.remove(0) }
      }
      :restart => {
        averager.restart()
        model.finish()
        model.starts.clear()
        model.closed_until = none
      }
      :save => {
        save = saved(edit averager)
        flash.write(save, save.size, model)
      }
      :tear(bytes) => {
        save = saved(edit averager)
        flash.write(save, min(Int(bytes), save.size), model)
        (averager, model) = flash.reboot(model.settings)
      }
      :reboot(changes) => (averager, model) = flash.reboot(changes?.settings() else model.settings)
    }

    expect_state(averager, model)
  }
}

test "a copy from before a power cut confirms a later hour that makes the same report" {
  reading = Reading { counts: [0, 0], flow: none, flags: 0 }
  settings = Settings { beam: usual_beam, disqualifying_flags: 0, min_good_minutes: 1 }
  compare_with_model(settings, Moment.epoch(), [
    :add(0, :early, reading),
    :send_current,
    :reboot(none),
    :add(0, :too_late, reading),
    :restart,
    :confirm(0),
  ])
}

// Each is a whole minute. A run from `into_1970` soon crosses the start of that year.
table Era   | seconds: Int {
  today     | 1_800_000_000
  into_1970 | -1800
  long_ago  | -500_000_000_040
  far_off   | 500_000_000_040
}

test "it behaves like the model" (
  steps: List<Step>,
  era: Era,
  beam: Beam?,
  disqualifying_flags: Flags,
  minimum: Minimum,
  efficiency: EfficiencyPercent?,
) {
  settings = Changes { beam, disqualifying_flags, minimum, efficiency }.settings()
  compare_with_model(settings, Moment.from_seconds(era.seconds), steps)
}

// Generated steps seldom fill an hour, or have counts that need a middling correction.
test "a day at a station is like the model's" {
  era = each(Era.all)
  minimum = each(45, 60)
  (has_power_cuts, efficiency_percent) = each((false, 100), (true, 100), (true, 115))
  var rng = random.new(u64(10 * minimum + Int(era))), steps = List<Step>()
  for number in 0..24 * 60 {
    // One hour in three has no faults, and the uplink is down for a third of the day.
    is_rough = number / 60 % 3 != 0
    is_uplink_up = number < 16 * 60
    steps.push(:add(1, Offset.all[rng.below(if is_rough { 6 } else { 3 })], Reading {
      counts: [u32(rng.below(4_000_000)), u32(rng.below(100))],
      flow: u32(rng.between(700, 1300)),
      flags: if is_rough and rng.chance(0.1) { u32(rng.below(8)) } else { 0 },
    }))

    if rng.chance(0.1) { steps.push(:wait(0, :exact)) }
    if has_power_cuts and rng.chance(0.5) { steps.push(:save) }
    if has_power_cuts and rng.chance(0.02) { steps.push(:tear(u8(rng.below(200)))) }
    if is_uplink_up and rng.chance(0.03) {
      steps.push(if rng.chance(0.9) { :send } else { :send_current })
    }

    if is_uplink_up and rng.chance(0.03) { steps.push(:confirm(u8(rng.below(2)))) }
  }

  settings = Settings {
    beam: usual_beam,
    disqualifying_flags: 0b011,
    min_good_minutes: minimum,
    efficiency_percent,
  }

  compare_with_model(settings, Moment.from_seconds(era.seconds).round_down(1h) - 1m, steps)
}
