import system { FakeLog, FakeStdout }

// test/example_loop.sh runs these tests on README.md's loop too.

with Log = FakeLog.new()

test "every hour is uploaded in order, and the one with the pump failure is invalid" {
  var stdout = FakeStdout.new()
  with Console = edit stdout { main() }
  expect stdout.out.utf8_lossy().lines() == [
    "2027-01-07T06:00:00.000Z 60 good, 0 capped: 24060.0 902.2 3.0",
    "2027-01-07T07:00:00.000Z 60 good, 0 capped: 1810854.4 72434.2 48.3",
    "2027-01-07T08:00:00.000Z 40 good, 0 capped: invalid",
    "2027-01-07T09:00:00.000Z 60 good, 0 capped: 1810854.4 72434.2 48.3",
  ]
}

// A clean minute that started at `start`, and arrived at `now`.
data Arrival { start: Moment, now: Moment }

fn on_time(minutes_since_six: Int) -> Arrival {
  start = six_oclock + 1m * minutes_since_six
  Arrival { start, now: start + 1m }
}

fn on_time_between(from: Int, to: Int) -> List<Arrival> {
  List.filled_by(to - from, at => on_time(from + at))
}

// The loop and what it's connected to, with the uplink up.
type Site { station: Station, flash: Flash, uplink: Uplink }

fn Site.new() -> Site {
  flash = Flash.erased()
  Site { station: Station.boot(flash), flash, uplink: Uplink { is_up: true } }
}

fn Site.pass(edit self, minute: Minute<3>?, now: Moment) {
  @station.step(minute, now, edit @flash, edit @uplink)
}

fn clean_minute(start: Moment) -> Minute<3> { Minute { ..read_counter(0), start } }

// Returns the start and the good minutes of each hour that the station would upload.
fn hours_from(arrivals: [Arrival]) -> List<(Moment, Int)> {
  var site = Site.new()
  for arrival in arrivals { site.pass(clean_minute(arrival.start), arrival.now) }
  site.station.averager.restart()
  site.pass(none, six_oclock)
  site.uplink.received.map(hour => (hour.start(), hour.good_minutes))
}

test "one minute with a wrong date doesn't split an hour" {
  stray = Arrival { ..on_time(29), start: each(Moment.epoch(), six_oclock + 24h) }
  expect hours_from(on_time_between(0, 30) + [stray] + on_time_between(30, 60))
    == [(six_oclock, 60)]
}

test "a counter that sends its last two hours again has none of them counted twice" {
  sent = on_time_between(0, 120)
  again = sent.map(arrival => Arrival { ..arrival, now: six_oclock + 2h })
  expect hours_from(sent + again) == [(six_oclock, 60), (six_oclock + 1h, 60)]
}

test "the first minute after the clock is set back is counted" {
  expect hours_from(on_time_between(180, 240) + on_time_between(0, 60))
    == [(six_oclock + 3h, 60), (six_oclock, 60)]
}

type MinuteOfMorning = Int where 0 <= it < 180

// An extra minute that comes just after a real one. It's dated before that one, or in the future.
data Stray { after: MinuteOfMorning, by: Duration, is_ahead: Bool }

test "while the clock is right, no stray minutes change what's uploaded" (strays: List<Stray>) {
  var arrivals = List<Arrival>()
  for number in 0..180 {
    real = on_time(number)
    arrivals.push(real)
    for stray in strays.filter(each_stray => each_stray.after == number) {
      start = if stray.is_ahead {
        real.now + 1us + stray.by.abs()
      } else {
        real.start - stray.by.abs()
      }

      arrivals.push(Arrival { start, now: real.now })
    }
  }

  expect hours_from(arrivals) == [(six_oclock, 60), (six_oclock + 1h, 60), (six_oclock + 2h, 60)]
}

test "a clock that's set back costs the minutes that it repeats, or none if that's over an hour" {
  back = each(1..=180)
  hours = hours_from(on_time_between(0, 90) + on_time_between(90 - back, 180 - back))
  expect hours.sum(hour => hour.1) == if back <= 60 { 180 - back } else { 180 }
}

// The clock may be set back, by enough to restart the averager.
type Pause = Int where -70 <= it <= 70

// One pass of the loop. A write may fail with the power on, and the power may fail after a write.
data Pass {
  pause: Pause,
  count: u32?,
  is_uplink_up: Bool,
  write_fails_after: u8?,
  is_power_cut: Bool,
}

// Returns what the server got, up to an hour after the last pass.
fn received_after(passes: [Pass]) -> List<Hour<3>> {
  var flash = Flash.erased(), uplink = Uplink {}, now = six_oclock
  var station = Station.boot(flash)
  for pass in passes {
    now += 1m * pass.pause
    minute =
      pass.count.map(count => Minute { ..read_counter(0), start: now - 1m, counts: [count, 0, 0] })

    uplink.is_up = pass.is_uplink_up
    flash.fails_after = pass.write_fails_after.map(bytes => Size(bytes))
    station.step(minute, now, edit flash, edit uplink)
    if pass.is_power_cut { station = Station.boot(flash) }
  }

  uplink.is_up = true
  station.step(none, now + 1h, edit flash, edit uplink)
  uplink.received
}

fn expect_one_report_per_serial(received: [Hour<3>]) {
  for a in received {
    for b in received.filter(hour => hour.serial == a.serial) {
      expect a.start() == b.start() and a.totals == b.totals
      expect a.reported_minutes == b.reported_minutes and a.good_minutes == b.good_minutes
    }
  }
}

test "no power cut gives the server two reports under one serial number" (passes: List<Pass>) {
  expect_one_report_per_serial(received_after(passes))
}

test "a power cut at any byte of the save that finishes an hour leaves one report of it" {
  plain = Pass {
    pause: 1,
    count: 5,
    is_uplink_up: true,
    write_fails_after: none,
    is_power_cut: false,
  }

  for bytes in 0..=168 {
    // The minute of 7:00 finishes the hour. If that's undone, a late minute gets into it.
    cut = Pass { ..plain, pause: 60, write_fails_after: u8(bytes), is_power_cut: true }
    received = received_after([plain, cut, Pass { ..plain, pause: -1 }, Pass { ..plain, pause: 2 }])
    expect received.filter(hour => hour.serial == 0).map(hour => hour.good_minutes)
      == [if bytes < 168 { 2 } else { 1 }]
  }
}

test "a write that fails, and then a power cut in the next, leave the last whole save" {
  plain = Pass {
    pause: 1,
    count: 5,
    is_uplink_up: true,
    write_fails_after: none,
    is_power_cut: false,
  }

  failed = Pass { ..plain, write_fails_after: 40 }
  received = received_after([
    plain,
    plain,
    Pass { ..plain, is_power_cut: each(true, false) },
    failed,
    Pass { ..failed, is_power_cut: true },
  ])
  expect received.map(hour => hour.good_minutes) == [3]
}
