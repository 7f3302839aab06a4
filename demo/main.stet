// A station's sampling loop, over a made-up morning. Smoke drifts in after 7:00, the pump fails for
// part of the next hour, and the uplink is down until 9:30. The power fails during a save at 7:31,
// and the station is shut down for five minutes at 10:00.
import particles { Area, Averager, Beam, Hour, Minute, Settings }

const settings = Settings {
  beam: Beam { transit_ns: 6000, at_flow_ml_per_minute: 1200 },
  disqualifying_flags: particles.laser_fault | particles.flow_fault | particles.saturation,
  min_good_minutes: 45,
}

const six_oclock = Moment.from_seconds(1_799_301_600)

// Stands in for the counter, which has three size channels.
fn read_counter(minutes_since_six: Int) -> Minute<3> {
  has_pump_failed = 130 <= minutes_since_six < 150
  Minute {
    start: six_oclock + 1m * minutes_since_six,
    counts: if minutes_since_six < 60 { [24_000, 900, 3] } else { [1_500_000, 60_000, 40] },
    flow_ml_per_minute: if has_pump_failed { 0 } else { 1200 },
    flags: if has_pump_failed { particles.flow_fault } else { 0 },
  }
}

// Stands in for two areas of flash. With `fails_after`, the next write stops after that many bytes.
type Flash { first: List<u8>, second: List<u8>, fails_after: Size? = none }

fn Flash.erased() -> Flash {
  area = List.filled(Averager<3, 24>.max_save_size(), u8(0xff))
  Flash { first: area, second: area }
}

// Returns true once all the bytes are safely in the area.
fn Flash.write(edit self, area: Area, bytes: [u8]) -> Bool {
  limit = @fails_after.take()
  written = bytes.first_items(limit else bytes.size)
  edit cells = if area is :first { @first } else { @second }
  cells[..written.size].copy_from(written)
  limit is none
}

// Stands in for the uplink, and the server behind it.
type Uplink { is_up: Bool = false, received: List<Hour<3>> = [] }

// Returns true if the server has the hour.
fn Uplink.send(edit self, hour: Hour<3>) -> Bool {
  if @is_up { @received.push(hour) }
  @is_up
}

type Station {
  averager: Averager<3, 24>,
  next_area: Area,
  // When the loop last accepted a minute, or else made its first pass since the boot.
  quiet_since: Moment? = none,
}

fn Station.boot(flash: Flash) -> Station {
  restored = Averager<3, 24>.restore(flash.first, flash.second, settings) catch refusal {
    Log.line("starting anew, since {refusal}")
    return Station { averager: Averager<3, 24>.new(settings), next_area: :first }
  }

  Station { averager: restored.averager, next_area: restored.area.other() }
}

// Returns true if the save is in flash.
fn Station.save(edit self, edit flash: Flash) -> Bool {
  var buffer = Averager<3, 24>.save_buffer()
  size = @averager.save(edit buffer) catch _ { panic("the buffer has room for any save") }

  // After a write that failed, the other area has the only good save, so this one is tried again.
  if not flash.write(@next_area, buffer[..size]) {
    Log.line("the save couldn't be written to the {@next_area} area")
    return false
  }

  @next_area = @next_area.other()
  true
}

// One pass of the sampling loop, which runs even when the counter sends nothing.
fn Station.step(
  edit self,
  minute: Minute<3>?,
  now: Moment,
  edit flash: Flash,
  edit uplink: Uplink,
) {
  is_accepted = minute is some(arrived) and record(edit @averager, arrived, now)
  if is_accepted or @quiet_since is none { @quiet_since = now }

  // Minutes that were held up may still be on their way, and a finished hour would refuse them.
  if @quiet_since is some(since) and now - since >= 5m { @averager.finish_if_over(now) }

  // An hour has to be saved as finished before it's sent. Otherwise a power cut could reopen it,
  // and the server would get another report under the same serial number.
  if not @save(edit flash) { return }
  while @averager.next_upload() is some(hour) and uplink.send(hour) {
    @averager.confirm_upload(hour)
  }
}

// Adds a minute that arrived when the station's clock said `now`. Returns true if it was accepted,
// even as a dropped one.
fn record(edit averager: Averager<3, 24>, take minute: Minute<3>, now: Moment) -> Bool {
  // A minute from the future would finish the current hour, and hold up the real ones.
  if minute.start > now {
    Log.line("the minute of {minute.start} is in the future")
    return false
  }

  // A stopped pump would pass for clean air, and the counter may raise no flag for it.
  if minute.flow_ml_per_minute == 0 { minute.flags |= particles.flow_fault }

  _ = averager.add(minute) catch refusal {
    Log.line("{refusal}")

    // An old minute may only be a repeat. It's the clock that shows when it has been set back.
    due = minute.start + refusal.behind
    if due - now < 1h { return false }
    averager.restart()
    averager.add(minute) catch _ { panic("any time is accepted after a restart") }
  }

  true
}

fn print_report(hour: Hour<3>) {
  summary = if hour.averages() is some(averages) {
    averages.channels.map(count => count.to_fixed(1)).join(" ")
  } else {
    "invalid"
  }

  Console.print("{hour.start()} {hour.good_minutes} good, {hour.capped_minutes} capped: {summary}")
}

fn main() {
  var flash = Flash.erased(), uplink = Uplink {}
  var station = Station.boot(flash)
  for minutes_since_six in 0..240 {
    minute = read_counter(minutes_since_six)
    now = minute.start + 1m  // A real station reads its clock.
    uplink.is_up = minutes_since_six >= 210
    if minutes_since_six == 90 {
      // The power fails as this minute is being saved. The counter sends it again afterward.
      flash.fails_after = 40
      station.step(minute, now, edit flash, edit uplink)
      station = Station.boot(flash)
    }

    station.step(minute, now, edit flash, edit uplink)
  }

  // Before a shutdown, the station saves. The last hour is finished five minutes after it's back.
  _ = station.save(edit flash)
  station = Station.boot(flash)
  for minutes_since_six in 245..=250 {
    station.step(none, six_oclock + 1m * minutes_since_six, edit flash, edit uplink)
  }

  for hour in uplink.received { print_report(hour) }
  if station.averager.lost_hours() > 0 {
    Log.line("{station.averager.lost_hours()} hours were never uploaded")
  }
}
