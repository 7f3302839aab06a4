import system { FakeLog }
import ./stand_ins { FakeFlash, FakeUplink }

with Log = FakeLog.new()

const six_oclock = Moment.from_seconds(1_799_301_600)

// A clean minute that started at `start`, and arrived at `now`.
data Arrival { start: Moment, now: Moment }

fn on_time(minutes_since_six: Int) -> Arrival {
  start = six_oclock + 1m * minutes_since_six
  Arrival { start, now: start + 1m }
}

fn on_time_between(from: Int, to: Int) -> List<Arrival> {
  List.filled_by(to - from, at => on_time(from + at))
}

// The loop and what it's connected to, with the uplink up.
type Site { station: Station, flash: FakeFlash, uplink: FakeUplink }

fn Site.new() -> Site {
  flash = FakeFlash.erased()
  Site {
    station: Station.boot(flash.first, flash.second, example_settings),
    flash,
    uplink: FakeUplink {},
  }
}

fn Site.pass(edit self, minute: Minute<3>?, now: Moment) {
  @station.step(minute, now, edit @flash, edit @uplink)
}

fn clean_minute(start: Moment) -> Minute<3> {
  Minute { start, counts: [24_000, 900, 3], flow_ml_per_minute: 1200 }
}

// Returns the start and the good minutes of each hour that the station would upload.
fn hours_from(arrivals: [Arrival]) -> List<(Moment, Int)> {
  var site = Site.new()
  for arrival in arrivals { site.pass(clean_minute(arrival.start), arrival.now) }
  site.station.averager.restart()
  site.pass(none, six_oclock)
  site.uplink.received.map(hour => (hour.start(), hour.good_minutes))
}

test "one minute with a wrong date doesn't split an hour" {
  stray = Arrival { ..on_time(29), start: each(Moment.epoch(), six_oclock + 24h) }
  expect hours_from(on_time_between(0, 30) + [stray] + on_time_between(30, 60))
    == [(six_oclock, 60)]
}

test "a counter that sends its last two hours again has none of them counted twice" {
  sent = on_time_between(0, 120)
  again = sent.map(arrival => Arrival { ..arrival, now: six_oclock + 2h })
  expect hours_from(sent + again) == [(six_oclock, 60), (six_oclock + 1h, 60)]
}

test "the first minute after the clock is set back is counted" {
  expect hours_from(on_time_between(180, 240) + on_time_between(0, 60))
    == [(six_oclock + 3h, 60), (six_oclock, 60)]
}

type MinuteOfMorning = Int where 0 <= it < 180

// An extra minute that comes just after a real one. It's dated before that one, or in the future.
data Stray { after: MinuteOfMorning, by: Duration, is_ahead: Bool }

test "while the clock is right, no stray minutes change what's uploaded" (strays: List<Stray>) {
  var arrivals = List<Arrival>()
  for number in 0..180 {
    real = on_time(number)
    arrivals.push(real)
    for stray in strays.filter(each_stray => each_stray.after == number) {
      start = if stray.is_ahead {
        real.now + 1us + stray.by.abs()
      } else {
        real.start - stray.by.abs()
      }

      arrivals.push(Arrival { start, now: real.now })
    }
  }

  expect hours_from(arrivals) == [(six_oclock, 60), (six_oclock + 1h, 60), (six_oclock + 2h, 60)]
}

test "a clock that's set back costs the minutes that it repeats, or none if that's over an hour" {
  back = each(1..=180)
  hours = hours_from(on_time_between(0, 90) + on_time_between(90 - back, 180 - back))
  expect hours.sum(hour => hour.1) == if back <= 60 { 180 - back } else { 180 }
}

// The clock may be set back, by enough to restart the averager.
type Pause = Int where -70 <= it <= 70

// One pass of the loop. A write may fail with the power on, and the power may fail after a write.
data Pass {
  pause: Pause,
  count: u32?,
  is_uplink_up: Bool,
  write_fails_after: u8?,
  is_power_cut: Bool,
}

// Returns what the server got, up to an hour after the last pass.
fn received_after(passes: [Pass]) -> List<Hour<3>> {
  var flash = FakeFlash.erased(), uplink = FakeUplink {}, now = six_oclock
  var station = Station.boot(flash.first, flash.second, example_settings)
  for pass in passes {
    now += 1m * pass.pause
    minute = pass.count.map(count => Minute { ..clean_minute(now - 1m), counts: [count, 0, 0] })

    uplink.is_up = pass.is_uplink_up
    flash.fails_after = pass.write_fails_after.map(bytes => Size(bytes))
    station.step(minute, now, edit flash, edit uplink)
    if pass.is_power_cut {
      station = Station.boot(flash.first, flash.second, example_settings)
    }
  }

  uplink.is_up = true
  station.step(none, now, edit flash, edit uplink)
  station.step(none, now + 1h, edit flash, edit uplink)
  uplink.received
}

fn expect_one_report_per_serial(received: [Hour<3>]) {
  for a in received {
    for b in received.filter(hour => hour.serial == a.serial) {
      expect a.start() == b.start() and a.totals == b.totals
      expect a.reported_minutes == b.reported_minutes and a.good_minutes == b.good_minutes
    }
  }
}

test "no power cut gives the server two reports under one serial number" (passes: List<Pass>) {
  expect_one_report_per_serial(received_after(passes))
}

test "a power cut at any byte of the save that finishes an hour leaves one report of it" {
  plain = Pass {
    pause: 1,
    count: 5,
    is_uplink_up: true,
    write_fails_after: none,
    is_power_cut: false,
  }

  for bytes in 0..=168 {
    // The minute of 7:00 finishes the hour. If that's undone, a late minute gets into it.
    cut = Pass { ..plain, pause: 60, write_fails_after: u8(bytes), is_power_cut: true }
    received = received_after([plain, cut, Pass { ..plain, pause: -1 }, Pass { ..plain, pause: 2 }])
    expect received.filter(hour => hour.serial == 0).map(hour => hour.good_minutes)
      == [if bytes < 168 { 2 } else { 1 }]
  }
}

test "a write that fails, and then a power cut in the next, leave the last whole save" {
  plain = Pass {
    pause: 1,
    count: 5,
    is_uplink_up: true,
    write_fails_after: none,
    is_power_cut: false,
  }

  failed = Pass { ..plain, write_fails_after: 40 }
  received = received_after([
    plain,
    plain,
    Pass { ..plain, is_power_cut: each(true, false) },
    failed,
    Pass { ..failed, is_power_cut: true },
  ])
  expect received.map(hour => hour.good_minutes) == [3]
}

fn at(hour: Int, minute: Int) -> Moment { six_oclock + 1h * (hour - 6) + 1m * minute }

// The start of each minute from one time to another, including both.
fn minutes(from: Moment, to: Moment) -> List<Moment> {
  List.filled_by((to - from).seconds() / 60 + 1, number => from + 1m * number)
}

// Each of these clean minutes arrives as it ends.
fn Site.add(edit self, from: Moment, to: Moment) {
  for start in minutes(from, to) { @pass(clean_minute(start), start + 1m) }
}

// There's a pass at each of these minutes, and the counter is silent.
fn Site.idle(edit self, from: Moment, to: Moment) {
  for now in minutes(from, to) { @pass(none, now) }
}

// These minutes arrive one a second from `now` on, with an empty pass after each.
fn Site.catch_up(edit self, from: Moment, to: Moment, now: Moment) {
  for number, start in minutes(from, to) {
    @pass(clean_minute(start), now + 1s * number)
    @pass(none, now + 1s * number + 500ms)
  }
}

// The power is cut, and comes back. The log starts afresh.
fn Site.reboot(edit self) {
  @station = Station.boot(@flash.first, @flash.second, example_settings)
  Log.lines.clear()
}

data Upload { start: Moment, good_minutes: Int, first_average: Text? }

fn Site.uploads(self) -> List<Upload> {
  @uplink.received.map(hour => Upload {
    start: hour.start(),
    good_minutes: hour.good_minutes,
    first_average: hour.averages().map(averages => averages.channels[0].to_fixed(1)),
  })
}

// An hour of clean air.
fn valid(start: Moment, good_minutes: Int) -> Upload {
  Upload { start, good_minutes, first_average: "26152.2" }
}

fn invalid(start: Moment, good_minutes: Int) -> Upload {
  Upload { start, good_minutes, first_average: none }
}

test "minutes that come after a power cut are accepted, though their hour is over" {
  var site = Site.new()
  site.add(at(6, 0), at(6, 29))
  site.reboot()
  for start in minutes(at(6, 30), at(6, 58)) { site.pass(clean_minute(start), at(7, 2)) }
  site.idle(at(7, 3), at(7, 6))
  expect Log.lines == [] and site.uploads() == []
  site.pass(none, at(7, 7))
  expect site.uploads() == [valid(at(6, 0), 59)]
}

test "the minutes that a counter kept while the logger was off fill their hours" {
  var site = Site.new()
  site.add(at(6, 0), at(6, 29))
  site.reboot()
  site.pass(none, at(8, 5))
  site.catch_up(at(6, 30), at(8, 4), now: at(8, 5) + 1s)
  expect Log.lines == []
  expect site.uploads() == [valid(at(6, 0), 60), valid(at(7, 0), 60)]
}

test "a silent counter's hour is uploaded once it's over, and five minutes have been quiet" {
  (last, due, good_minutes) = each((at(6, 49), at(7, 1), 50), (at(6, 59), at(7, 5), 60))
  var site = Site.new()
  site.add(at(6, 0), last)
  site.idle(last + 2m, due - 1m)
  site.pass(none, due - 1us)
  expect site.uploads() == []
  site.pass(none, due)
  expect site.uploads() == [valid(at(6, 0), good_minutes)]
}

test "minutes that come after their hour was finished are refused and logged" {
  var site = Site.new()
  site.add(at(6, 0), at(6, 29))
  site.idle(at(6, 31), at(7, 0))
  expect site.uploads() == []
  site.pass(none, at(7, 1))
  expect site.uploads() == [invalid(at(6, 0), 30)]

  site.idle(at(7, 2), at(8, 4))
  Log.lines.clear()
  for start in minutes(at(6, 30), at(8, 4)) { site.pass(clean_minute(start), at(8, 5)) }
  expect Log.lines.size == 30 and Log.lines.all(line => line.contains("out of order"))
  expect site.uploads() == [invalid(at(6, 0), 30), valid(at(7, 0), 60)]
}

type UnderFiveMinutes = Int where 0 <= it < 300
type OutageMinutes = Int where 0 <= it <= 2000

// What comes before a minute's arrival: perhaps a power cut, and then some seconds of waiting.
data Holdup { outage: OutageMinutes?, seconds: UnderFiveMinutes }

test "a counter that keeps sending loses no minute, however late they are" (holdups: List<Holdup>) {
  var site = Site.new(), now = six_oclock
  for number, start in minutes(at(6, 0), at(9, 0)) {
    if not holdups.is_empty() {
      holdup = holdups[number % holdups.size]
      if holdup.outage is some(length) {
        site.reboot()
        now += 1m * length
        site.pass(none, now)
      }

      now += 1s * holdup.seconds
      site.pass(none, now)
    }

    now = max(now, start + 1m)
    site.pass(clean_minute(start), now)
  }

  // An hour may be sent again after a power cut.
  var uploads = site.uploads()
  uploads.dedup()
  expect uploads == [valid(at(6, 0), 60), valid(at(7, 0), 60), valid(at(8, 0), 60)]
}

type HalfMinutes = Int where 0 <= it <= 11
type Event = silence | good | dropped | repeat | future | power_cut
data Turn { wait: HalfMinutes, event: Event }

test "the clock finishes an hour exactly when five minutes have been quiet" (turns: List<Turn>) {
  // The counter is behind, so all of these are the minutes of 06:00.
  var site = Site.new(), now = at(6, 58), latest = at(6, 0), quiet_since = now
  site.pass(clean_minute(latest), now)
  for turn in turns.first_items(59) {
    now += 30s * turn.wait
    if turn.event is :good | :dropped { latest += 1m }
    if turn.event is :good | :dropped | :power_cut { quiet_since = now }
    if turn.event is :power_cut { site.reboot() }
    minute: Minute<3>? = match turn.event {
      :good | :repeat => clean_minute(latest)
      :dropped => Minute { ..clean_minute(latest), flags: particles.laser_fault }
      :future => clean_minute(now + 1s)
      :silence | :power_cut => none
    }

    site.pass(minute, now)
    is_due = now >= at(7, 1) and now - quiet_since >= 5m
    expect site.uploads().size == if is_due { 1 } else { 0 }
    if is_due { return }
  }
}

test "the minute that shows that the clock was set back begins the five quiet minutes" {
  var site = Site.new()
  site.add(at(9, 0), at(9, 0))
  site.add(at(6, 59), at(6, 59))
  site.idle(at(7, 1), at(7, 4))
  expect site.uploads() == [invalid(at(9, 0), 1)]
  site.pass(none, at(7, 5))
  expect site.uploads() == [invalid(at(9, 0), 1), invalid(at(6, 0), 1)]
}

fn stopped_minute(start: Moment) -> Minute<3> {
  Minute { start, counts: [0, 0, 0], flow_ml_per_minute: 0 }
}

test "a pump that stops and raises no flag isn't uploaded as clean air" {
  (stop, expected) = each((at(6, 30), invalid(at(6, 0), 30)), (at(6, 50), valid(at(6, 0), 50)))
  var site = Site.new()
  site.add(at(6, 0), stop - 1m)
  for start in minutes(stop, at(6, 59)) { site.pass(stopped_minute(start), start + 1m) }
  site.add(at(7, 0), at(7, 0))
  expect site.uploads() == [expected]
  expect site.uplink.received[0].reported_minutes == 60
}

// What the counter says of one minute. A flow of none stands for 0, so that it's drawn often.
data Reading { counts: [u32; 3], flow: particles.Positive?, flags: u32? }

test "only minutes with flow and no fault count, whatever else they say" (readings: List<Reading>) {
  var site = Site.new(), expected = Averager<3, 24>.new(example_settings)

  // The first reading may be the one that shows that the clock was set back.
  if each(false, true) { site.add(at(9, 0), at(9, 0)) }
  for number, reading in readings.first_items(60) {
    minute = Minute {
      start: at(6, number),
      counts: reading.counts,
      flow_ml_per_minute: reading.flow else 0,
      flags: reading.flags else 0,
    }

    site.pass(minute, minute.start + 1m)
    if reading.flow is not none { _ = expected.add(minute) }
    hour = site.station.averager.current else panic("a minute was just added")
    expect hour.reported_minutes == number + 1
    expect hour.good_minutes == (expected.current?.good_minutes else 0)
    expect hour.totals.channels == (expected.current?.totals.channels else [0.0; 3])
  }
}

// A pass on which any write to that area fails. Returns true if there was one.
fn Site.pass_with_worn(edit self, area: Area?, minute: Minute<3>?, now: Moment) -> Bool {
  is_failing = area == @station.next_area
  if is_failing { @flash.fails_after = 40 }
  @pass(minute, now)
  is_failing
}

test "each write to a worn-out area is logged, and uploads wait until one succeeds" {
  var site = Site.new()
  site.add(at(6, 0), at(7, 28))
  Log.lines.clear()
  for now in minutes(at(7, 30), at(9, 29)) {
    _ = site.pass_with_worn(:second, clean_minute(now - 1m), now)
  }

  expect Log.lines.size == 120 and Log.lines.all(line => line.contains("second"))
  expect site.uploads() == [valid(at(6, 0), 60)]
  site.add(at(9, 29), at(9, 29))
  expect site.uploads() == [valid(at(6, 0), 60), valid(at(7, 0), 60), valid(at(8, 0), 60)]
}

data Wear { area: Area?, has_minute: Bool, is_rebooted: Bool }

test "no hour waits for the flash without a line in the log that says why" (passes: List<Wear>) {
  var site = Site.new()
  for number, wear in passes {
    if wear.is_rebooted { site.reboot() }
    Log.lines.clear()
    start = six_oclock + 20m * number
    minute: Minute<3>? = if wear.has_minute { clean_minute(start) } else { none }
    uploaded = site.uplink.received.size
    if site.pass_with_worn(wear.area, minute, start + 1m) and wear.area is some(area) {
      expect Log.lines is [line]
        and line.contains(area.name)
        and not line.contains(area.other().name)
      expect site.uplink.received.size == uploaded
    } else {
      expect Log.lines == [] and site.station.averager.next_upload() is none
    }
  }
}

test "a minute is accepted from the moment that it starts, and no sooner" {
  var site = Site.new()
  Log.lines.clear()
  site.pass(clean_minute(at(6, 0)), at(6, 0))
  site.pass(clean_minute(at(6, 1)), at(6, 1) - 1us)
  expect Log.lines is [line] and line.contains("in the future")
  expect site.station.averager.current?.reported_minutes == 1
  site.pass(clean_minute(at(6, 1)), at(6, 2))
  expect site.station.averager.current?.good_minutes == 2
}

test "a stopped pump's minute keeps its own flags, and is judged by its hour's settings" {
  var site = Site.new()
  site.station.averager =
    Averager<3, 24>.new(Settings { ..example_settings, disqualifying_flags: particles.laser_fault })
  site.add(at(6, 0), at(6, 49))
  site.reboot()
  site.pass(Minute { ..stopped_minute(at(6, 50)), flags: particles.laser_fault }, at(6, 51))
  expect site.station.averager.current?.good_minutes == 50
  site.pass(stopped_minute(at(6, 51)), at(6, 52))
  site.pass(stopped_minute(at(7, 0)), at(7, 1))
  expect site.uploads() == [Upload { ..valid(at(6, 0), 51), first_average: "25639.4" }]
  expect site.uplink.received[0].reported_minutes == 52
  expect site.station.averager.current is some(hour)
    and (hour.reported_minutes, hour.good_minutes) == (1, 0)
}

test "with both areas damaged, the station says so, and starts again from serial number 0" {
  var site = Site.new()
  site.add(at(6, 0), at(7, 29))
  site.flash.first[100] ^= 1
  site.flash.second[100] ^= 1
  Log.lines.clear()
  site.station = Station.boot(site.flash.first, site.flash.second, example_settings)
  expect Log.lines is [line]
    and line.contains("the first area is damaged, and the second is damaged")

  site.add(at(7, 30), at(8, 0))
  expect site.uploads() == [valid(at(6, 0), 60), invalid(at(7, 0), 30)]
  expect site.uplink.received.map(hour => hour.serial) == [0, 0]
  expect site.station.averager.lost_hours() == 0
}

test "a reboot with a worn-out area loses all since the last good save, and doesn't count it" {
  var site = Site.new()
  site.add(at(6, 0), at(7, 28))
  for now in minutes(at(7, 30), at(9, 29)) {
    _ = site.pass_with_worn(:second, clean_minute(now - 1m), now)
  }

  site.reboot()
  site.add(at(9, 29), at(10, 0))
  expect site.uploads() == [valid(at(6, 0), 60), invalid(at(7, 0), 29), invalid(at(9, 0), 31)]
  expect site.uplink.received.map(hour => hour.serial) == [0, 1, 2]
  expect site.station.averager.lost_hours() == 0
}

test "when the uplink is back, one pass uploads the newest 24 hours, even after a reboot" {
  var site = Site.new()
  site.uplink.is_up = false
  site.add(at(6, 0), at(24 + 12, 0))
  site.reboot()
  site.uplink.is_up = true
  site.add(at(24 + 12, 1), at(24 + 12, 1))
  expect site.uploads() == List.filled_by(24, number => valid(at(12 + number, 0), 60))
  expect site.uplink.received.map(hour => hour.serial)
    == List.filled_by(24, number => u64(6 + number))
  expect site.station.averager.lost_hours() == 6
}

test "a clock that's set back makes the five quiet minutes that much longer" {
  var site = Site.new()
  site.add(at(6, 0), at(6, 59))
  site.idle(at(6, 51), at(7, 4))
  expect site.uploads() == []
  site.pass(none, at(7, 5))
  expect site.uploads() == [valid(at(6, 0), 60)]
}
