// Every test here drives the loop through a Site. The helpers come first, and then the tests by
// topic.
import system { FakeLog }
import /tests/helpers { at, minute_at, times }
import ./stand_ins { FakeFlash, FakeUplink }

with Log = FakeLog.new()

// A write that stops after this many bytes has written only part of the header.
const torn_size = 40

// The loop and what it's connected to. Each write to the `worn` area fails.
type Site { station: Station, flash: FakeFlash, uplink: FakeUplink, worn: Area? = none }

// A station that has just booted, with erased flash, the uplink up and an empty log.
fn Site.new(settings: Settings = example_settings) -> Site {
  flash = FakeFlash.erased()
  booted = Station.boot(flash.first, flash.second, settings)
  Log.lines.clear()
  Site { station: booted, flash, uplink: FakeUplink {} }
}

// The power is cut, and comes back. The log starts afresh.
fn Site.reboot(edit self) {
  Log.lines.clear()
  @station = Station.boot(@flash.first, @flash.second, example_settings)
}

fn Site.pass(edit self, minute: Minute<3>?, now: Moment) {
  if @worn == @station.next_area { @flash.fails_after = torn_size }
  @station.step(minute, now, edit @flash, edit @uplink)
}

// Each of these minutes of clean air arrives as it ends. Ranges include both ends.
fn Site.add(edit self, from: Moment, to: Moment) {
  for start in times(from, to) { @pass(minute_at(start), start + 1m) }
}

// These minutes of clean air were held up, and all arrive at `now`.
fn Site.add_late(edit self, from: Moment, to: Moment, now: Moment) {
  for start in times(from, to) { @pass(minute_at(start), now) }
}

// There's a pass at each of these minutes, and the counter is silent.
fn Site.idle(edit self, from: Moment, to: Moment) {
  for now in times(from, to) { @pass(none, now) }
}

// The counter goes silent at `now`, for long enough that its last hour is finished.
fn Site.fall_silent(edit self, now: Moment) {
  @pass(none, now)
  @pass(none, now + 2h)
}

data Upload { start: Moment, good_minutes: Int, first_average: Text? }

fn Site.uploads(self) -> List<Upload> {
  @uplink.received.map(hour => Upload {
    start: hour.start(),
    good_minutes: hour.good_minutes,
    first_average: hour.averages().map(averages => averages.channels[0].to_fixed(1)),
  })
}

fn Site.serials(self) -> List<u64> { @uplink.received.map(hour => hour.serial) }

// An hour of clean air.
fn valid(start: Moment, good_minutes: Int) -> Upload {
  Upload { start, good_minutes, first_average: "26152.2" }
}

fn invalid(start: Moment, good_minutes: Int) -> Upload {
  Upload { start, good_minutes, first_average: none }
}

fn stopped_minute(start: Moment) -> Minute<3> {
  Minute { start, counts: [0, 0, 0], flow_ml_per_minute: 0 }
}

// ## Stray and repeated minutes

test "a minute is accepted from the moment that it starts, and no sooner" {
  var site = Site.new()
  site.pass(minute_at(at(6, 0)), at(6, 0))
  site.pass(minute_at(at(6, 1)), at(6, 1) - 1us)
  expect Log.lines is [line] and line.contains("in the future")
  expect site.station.averager.current?.reported_minutes == 1
  site.pass(minute_at(at(6, 1)), at(6, 2))
  expect site.station.averager.current?.good_minutes == 2
}

test "a counter whose own clock is over a minute ahead has every minute refused" {
  var site = Site.new()
  for start in times(at(6, 0), at(7, 0)) { site.pass(minute_at(start + 61s), start + 1m) }
  expect Log.lines.size == 61 and Log.lines.all(line => line.contains("in the future"))
  expect site.station.averager.current is none and site.uploads() == []
}

test "one minute with a wrong date doesn't split an hour" {
  var site = Site.new()
  site.add(at(6, 0), at(6, 29))
  site.pass(minute_at(each(Moment.epoch(), at(24 + 6, 0))), at(6, 30))
  site.add(at(6, 30), at(6, 59))
  site.fall_silent(at(7, 0))
  expect site.uploads() == [valid(at(6, 0), 60)]
}

test "a counter that sends its last two hours again has none of them counted twice" {
  var site = Site.new()
  site.add(at(6, 0), at(7, 59))
  site.add_late(at(6, 0), at(7, 59), now: at(8, 0))
  site.fall_silent(at(8, 0))
  expect site.uploads() == [valid(at(6, 0), 60), valid(at(7, 0), 60)]
}

type IndexOfMinute = Int where 0 <= it < 180

// An extra minute that comes just after a real one. It's dated before that one, or in the future.
data Stray { after: IndexOfMinute, by: Duration, is_ahead: Bool }

test "while the clock is right, no stray minutes change what's uploaded" (strays: List<Stray>) {
  var site = Site.new()
  for index, start in times(at(6, 0), at(8, 59)) {
    now = start + 1m
    site.pass(minute_at(start), now)
    for stray in strays.filter(each_stray => each_stray.after == index) {
      date = if stray.is_ahead { now + 1us + stray.by.abs() } else { start - stray.by.abs() }
      site.pass(minute_at(date), now)
    }
  }

  site.fall_silent(at(9, 0))
  expect site.uploads() == [valid(at(6, 0), 60), valid(at(7, 0), 60), valid(at(8, 0), 60)]
}

// ## A clock that's set back

test "the first minute after the clock is set back is counted" {
  var site = Site.new()
  site.add(at(9, 0), at(9, 59))
  site.add(at(6, 0), at(6, 59))
  site.fall_silent(at(7, 0))
  expect site.uploads() == [valid(at(9, 0), 60), valid(at(6, 0), 60)]
}

test "a clock that's set back costs the minutes that it repeats, or none if that's over an hour" {
  back = each(1..=180)
  var site = Site.new()
  site.add(at(6, 0), at(7, 29))
  site.add(at(7, 30) - 1m * back, at(8, 59) - 1m * back)
  site.fall_silent(at(9, 0) - 1m * back)
  expect site.uploads().sum(upload => upload.good_minutes)
    == if back <= 60 { 180 - back } else { 180 }
}

test "the minute that shows that the clock was set back begins the five quiet minutes" {
  var site = Site.new()
  site.add(at(9, 0), at(9, 0))
  site.add(at(6, 59), at(6, 59))
  site.idle(at(7, 1), at(7, 4))
  expect site.uploads() == [invalid(at(9, 0), 1)]
  site.pass(none, at(7, 5))
  expect site.uploads() == [invalid(at(9, 0), 1), invalid(at(6, 0), 1)]
}

test "a clock that's set back makes the five quiet minutes that much longer" {
  var site = Site.new()
  site.add(at(6, 0), at(6, 59))
  site.idle(at(6, 51), at(7, 4))
  expect site.uploads() == []
  site.pass(none, at(7, 5))
  expect site.uploads() == [valid(at(6, 0), 60)]
}

// ## A silent counter, and minutes that are held up

test "a silent counter's hour is uploaded once it's over, and five minutes have been quiet" {
  (last, due, good_minutes) = each((at(6, 49), at(7, 1), 50), (at(6, 59), at(7, 5), 60))
  var site = Site.new()
  site.add(at(6, 0), last)
  site.idle(last + 2m, due - 1m)
  site.pass(none, due - 1us)
  expect site.uploads() == []
  site.pass(none, due)
  expect site.uploads() == [valid(at(6, 0), good_minutes)]
}

type HalfMinutes = Int where 0 <= it <= 11
type Event = silence | good | dropped | repeat | future | power_cut
data Turn { wait: HalfMinutes, event: Event }

test "the clock finishes an hour exactly when five minutes have been quiet" (turns: List<Turn>) {
  // The counter is behind, so all of these are the minutes of 06:00.
  var site = Site.new(), now = at(6, 58), latest = at(6, 0), quiet_since = now
  site.pass(minute_at(latest), now)
  for turn in turns.first_items(59) {
    now += 30s * turn.wait
    if turn.event is :good | :dropped { latest += 1m }
    if turn.event is :good | :dropped | :power_cut { quiet_since = now }
    if turn.event is :power_cut { site.reboot() }
    minute: Minute<3>? = match turn.event {
      :good | :repeat => minute_at(latest)
      :dropped => minute_at(latest, particles.laser_fault)
      :future => minute_at(now + 1s)
      :silence | :power_cut => none
    }

    site.pass(minute, now)
    is_due = now >= at(7, 1) and now - quiet_since >= 5m
    expect site.uploads().size == if is_due { 1 } else { 0 }
    if is_due { return }
  }
}

test "minutes that come after their hour was finished are refused and logged" {
  var site = Site.new()
  site.add(at(6, 0), at(6, 29))
  site.idle(at(6, 31), at(7, 0))
  expect site.uploads() == []
  site.pass(none, at(7, 1))
  expect site.uploads() == [invalid(at(6, 0), 30)]

  site.idle(at(7, 2), at(8, 4))
  Log.lines.clear()
  site.add_late(at(6, 30), at(8, 4), now: at(8, 5))
  expect Log.lines.size == 30 and Log.lines.all(line => line.contains("out of order"))
  expect site.uploads() == [invalid(at(6, 0), 30), valid(at(7, 0), 60)]
}

test "minutes that come after a power cut are accepted, though their hour is over" {
  var site = Site.new()
  site.add(at(6, 0), at(6, 29))
  site.reboot()
  site.add_late(at(6, 30), at(6, 58), now: at(7, 2))
  site.idle(at(7, 3), at(7, 6))
  expect Log.lines == [] and site.uploads() == []
  site.pass(none, at(7, 7))
  expect site.uploads() == [valid(at(6, 0), 59)]
}

test "the minutes that a counter kept while the logger was off fill their hours" {
  var site = Site.new()
  site.add(at(6, 0), at(6, 29))
  site.reboot()
  site.pass(none, at(8, 5))

  // They arrive one a second, with an empty pass after each.
  for index, start in times(at(6, 30), at(8, 4)) {
    now = at(8, 5) + 1s * (index + 1)
    site.pass(minute_at(start), now)
    site.pass(none, now + 500ms)
  }

  expect Log.lines == []
  expect site.uploads() == [valid(at(6, 0), 60), valid(at(7, 0), 60)]
}

type UnderFiveMinutes = Int where 0 <= it < 300
type OutageMinutes = Int where 0 <= it <= 2000

// What comes before a minute's arrival: perhaps a power cut, and then some seconds of waiting.
data Holdup { outage: OutageMinutes?, seconds: UnderFiveMinutes }

test "a counter that keeps sending loses no minute, however late they are" (holdups: List<Holdup>) {
  var site = Site.new(), now = at(6, 0)
  for number, start in times(at(6, 0), at(9, 0)) {
    if not holdups.is_empty() {
      holdup = holdups[number % holdups.size]
      if holdup.outage is some(length) {
        site.reboot()
        now += 1m * length
        site.pass(none, now)
      }

      now += 1s * holdup.seconds
      site.pass(none, now)
    }

    now = max(now, start + 1m)
    site.pass(minute_at(start), now)
  }

  // An hour may be sent again after a power cut.
  var uploads = site.uploads()
  uploads.dedup()
  expect uploads == [valid(at(6, 0), 60), valid(at(7, 0), 60), valid(at(8, 0), 60)]
}

// ## A stopped pump

test "a pump that stops and raises no flag isn't uploaded as clean air" {
  (stop, expected) = each((at(6, 30), invalid(at(6, 0), 30)), (at(6, 50), valid(at(6, 0), 50)))
  var site = Site.new()
  site.add(at(6, 0), stop - 1m)
  for start in times(stop, at(6, 59)) { site.pass(stopped_minute(start), start + 1m) }
  site.add(at(7, 0), at(7, 0))
  expect site.uploads() == [expected]
  expect site.uplink.received[0].reported_minutes == 60
}

test "a stopped pump's minute keeps its own flags, and is judged by its hour's settings" {
  var site = Site.new(Settings { ..example_settings, disqualifying_flags: particles.laser_fault })
  site.add(at(6, 0), at(6, 49))
  site.reboot()
  site.pass(Minute { ..stopped_minute(at(6, 50)), flags: particles.laser_fault }, at(6, 51))
  expect site.station.averager.current?.good_minutes == 50
  site.pass(stopped_minute(at(6, 51)), at(6, 52))
  site.pass(stopped_minute(at(7, 0)), at(7, 1))
  expect site.uploads() == [Upload { ..valid(at(6, 0), 51), first_average: "25639.4" }]
  expect site.uplink.received[0].reported_minutes == 52
  expect site.station.averager.current is some(hour)
    and (hour.reported_minutes, hour.good_minutes) == (1, 0)
}

// What the counter says of one minute. A flow of none stands for 0, so that it's drawn often.
data Reading { counts: [u32; 3], flow: particles.Positive?, flags: u32? }

test "only minutes with flow and no fault count, whatever else they say" (readings: List<Reading>) {
  var site = Site.new(), expected = Averager<3, 24>.new(example_settings)

  // The first reading may be the one that shows that the clock was set back.
  if each(false, true) { site.add(at(9, 0), at(9, 0)) }
  for number, reading in readings.first_items(60) {
    minute = Minute {
      start: at(6, number),
      counts: reading.counts,
      flow_ml_per_minute: reading.flow else 0,
      flags: reading.flags else 0,
    }

    site.pass(minute, minute.start + 1m)
    if reading.flow is not none { _ = expected.add(minute) }
    hour = site.station.averager.current else panic("a minute was just added")
    expect hour.reported_minutes == number + 1
    expect hour.good_minutes == (expected.current?.good_minutes else 0)
    expect hour.totals.channels == (expected.current?.totals.channels else [0.0; 3])
  }
}

// ## Power cuts

test "a power cut at any byte of the save that finishes an hour leaves one report of it" {
  // That save has a header and a checksum, the finished hour, and the one that has begun.
  whole_size = 72 + 2 * 48
  for written in 0..=whole_size {
    var site = Site.new()
    site.add(at(6, 0), at(6, 0))

    // The minute of 07:00 finishes the hour. If that's undone, a late minute gets into it.
    site.flash.fails_after = Size(written)
    site.add(at(7, 0), at(7, 0))
    site.reboot()
    site.add(at(6, 59), at(6, 59))
    site.add(at(7, 1), at(7, 1))
    site.fall_silent(at(7, 2))
    expect site.uplink.received.filter(hour => hour.serial == 0).map(hour => hour.good_minutes)
      == [if written < whole_size { 2 } else { 1 }]
  }
}

test "a write that fails, and then a power cut in the next, leave the last whole save" {
  var site = Site.new()
  site.add(at(6, 0), at(6, 2))
  if each(true, false) { site.reboot() }
  for start in [at(6, 3), at(6, 4)] {
    site.flash.fails_after = torn_size
    site.add(start, start)
  }

  site.reboot()
  site.fall_silent(at(6, 5))
  expect site.uploads() == [invalid(at(6, 0), 3)]
}

// The clock may be set back, by enough to restart the averager.
type Pause = Int where -70 <= it <= 70

// What befalls one pass. A write may fail with the power on, and the power may fail after a write.
data Luck {
  pause: Pause,
  count: u32?,
  is_uplink_up: Bool,
  write_fails_after: u8?,
  is_power_cut: Bool,
}

test "no power cut gives the server two reports under one serial number" (passes: List<Luck>) {
  var site = Site.new(), now = at(6, 0)
  for luck in passes {
    now += 1m * luck.pause
    site.uplink.is_up = luck.is_uplink_up
    site.flash.fails_after = luck.write_fails_after.map(bytes => Size(bytes))
    site.pass(
      luck.count.map(count => Minute { ..minute_at<3>(now - 1m), counts: [count, 0, 0] }),
      now,
    )
    if luck.is_power_cut { site.reboot() }
  }

  site.uplink.is_up = true
  site.fall_silent(now)
  for a in site.uplink.received {
    for b in site.uplink.received.filter(hour => hour.serial == a.serial) {
      expect a.start() == b.start() and a.totals == b.totals
      expect a.reported_minutes == b.reported_minutes and a.good_minutes == b.good_minutes
    }
  }
}

// ## Worn or damaged flash

test "each write to a worn-out area is logged, and uploads wait until one succeeds" {
  var site = Site.new()
  site.add(at(6, 0), at(7, 28))
  site.worn = :second
  site.add(at(7, 29), at(9, 28))
  expect Log.lines.size == 120 and Log.lines.all(line => line.contains("second"))
  expect site.uploads() == [valid(at(6, 0), 60)]

  site.worn = none
  site.add(at(9, 29), at(9, 29))
  expect site.uploads() == [valid(at(6, 0), 60), valid(at(7, 0), 60), valid(at(8, 0), 60)]
}

test "a reboot with a worn-out area loses all since the last good save, and doesn't count it" {
  var site = Site.new()
  site.add(at(6, 0), at(7, 28))
  site.worn = :second
  site.add(at(7, 29), at(9, 28))
  site.worn = none
  site.reboot()
  site.add(at(9, 29), at(10, 0))
  expect site.uploads() == [valid(at(6, 0), 60), invalid(at(7, 0), 29), invalid(at(9, 0), 31)]
  expect site.serials() == [0, 1, 2] and site.station.averager.lost_hours() == 0
}

data Wear { area: Area?, has_minute: Bool, is_rebooted: Bool }

test "no hour waits for the flash without a line in the log that says why" (passes: List<Wear>) {
  var site = Site.new()
  for number, wear in passes {
    if wear.is_rebooted { site.reboot() }
    Log.lines.clear()
    start = at(6, 0) + 20m * number
    minute: Minute<3>? = if wear.has_minute { minute_at(start) } else { none }
    uploaded = site.uplink.received.size
    area = site.station.next_area
    site.worn = wear.area
    site.pass(minute, start + 1m)
    if wear.area == area {
      expect Log.lines is [line]
        and line.contains(area.name)
        and not line.contains(area.other().name)
      expect site.uplink.received.size == uploaded
    } else {
      expect Log.lines == [] and site.station.averager.next_upload() is none
    }
  }
}

test "with both areas damaged, the station says so, and starts again from serial number 0" {
  var site = Site.new()
  site.add(at(6, 0), at(7, 29))

  // Each flips a bit in the first hour's totals.
  site.flash.first[100] ^= 1
  site.flash.second[100] ^= 1
  site.reboot()
  expect Log.lines is [line]
    and line.contains("the first area is damaged, and the second is damaged")

  site.add(at(7, 30), at(8, 0))
  expect site.uploads() == [valid(at(6, 0), 60), invalid(at(7, 0), 30)]
  expect site.serials() == [0, 0]
  expect site.station.averager.lost_hours() == 0
}

// ## An uplink that's down

test "when the uplink is back, one pass uploads the newest 24 hours, even after a reboot" {
  var site = Site.new()
  site.uplink.is_up = false
  site.add(at(6, 0), at(24 + 12, 0))
  site.reboot()
  site.uplink.is_up = true
  site.add(at(24 + 12, 1), at(24 + 12, 1))
  expect site.uploads() == List.filled_by(24, number => valid(at(12 + number, 0), 60))
  expect site.serials() == List.filled_by(24, number => u64(6 + number))
  expect site.station.averager.lost_hours() == 6
}
