// The sampling loop that stations copy. README.md shows it from the import on, and
// test/readme.sh fails if the two differ in anything but that import's path.

import particles { Area, Averager, Beam, Hour, Minute, Settings }

// The counter has this many size channels, and this many finished hours can wait for upload.
pub const channels = 3
pub const capacity = 24

pub const example_settings = Settings {
  beam: Beam { transit_ns: 6000, at_flow_ml_per_minute: 1200 },
  disqualifying_flags: particles.laser_fault | particles.flow_fault | particles.saturation,
  min_good_minutes: 45,
  efficiency_percent: 92,
}

pub trait Flash {
  // Returns true once all the bytes are safely in the area.
  write(edit self, area: Area, bytes: [u8]) -> Bool
}

pub trait Uplink {
  // Returns true if the server has the hour.
  send(edit self, hour: Hour<channels>) -> Bool
}

pub type Station {
  pub readonly averager: Averager<channels, capacity>,
  next_area: Area,
  // When the loop last accepted a minute, or else made its first pass since the boot.
  quiet_since: Moment? = none,
}

// Carries on from what's in the two areas of flash.
pub fn Station.boot(first: [u8], second: [u8], settings: Settings) -> Station {
  restored = Averager<channels, capacity>.restore(first, second, settings) catch refusal {
    Log.line("starting anew, since {refusal}")
    return Station { averager: Averager<channels, capacity>.new(settings), next_area: :first }
  }

  Station { averager: restored.averager, next_area: restored.area.other() }
}

// Returns true if the save is in flash. Call it before a shutdown too.
pub fn Station.save(edit self, edit flash: any Flash) -> Bool {
  var buffer = Averager<channels, capacity>.save_buffer()
  size = @averager.save(edit buffer) catch _ { panic("the buffer has room for any save") }

  // After a write that failed, the other area has the only good save, so this one is tried again.
  if not flash.write(@next_area, buffer[..size]) {
    Log.line("the save couldn't be written to the {@next_area} area")
    return false
  }

  @next_area = @next_area.other()
  true
}

// One pass of the sampling loop, which runs even when the counter sends nothing. The clock has to
// be set before the first.
pub fn Station.step(
  edit self,
  minute: Minute<channels>?,
  now: Moment,
  edit flash: any Flash,
  edit uplink: any Uplink,
) {
  is_accepted = minute is some(arrived) and @record(arrived, now)
  if is_accepted or @quiet_since is none { @quiet_since = now }

  // Minutes that were held up may still be on their way, and a finished hour would refuse them.
  if @quiet_since is some(since) and now - since >= 5m { @averager.finish_if_over(now) }

  // An hour has to be saved as finished before it's sent. Otherwise a power cut could reopen it,
  // and the server would get another report under the same serial number.
  if not @save(edit flash) { return }
  while @averager.next_upload() is some(hour) and uplink.send(hour) {
    @averager.confirm_upload(hour)
  }
}

// Adds a minute that arrived when the station's clock said `now`. Returns true if it was accepted,
// even as a dropped one.
fn Station.record(edit self, arrived: Minute<channels>, now: Moment) -> Bool {
  // A minute from the future would finish the current hour, and hold up the real ones.
  if arrived.start > now {
    Log.line("the minute of {arrived.start} is in the future")
    return false
  }

  // A stopped pump would pass for clean air, and the counter may raise no flag for it.
  var minute = arrived
  if minute.flow_ml_per_minute == 0 { minute.flags |= particles.flow_fault }

  _ = @averager.add(minute) catch refusal {
    Log.line("{refusal}")

    // An old minute may only be a repeat. It's the clock that shows when it has been set back.
    due = minute.start + refusal.behind
    if due - now < 1h { return false }
    @averager.restart()
    @averager.add(minute) catch _ { panic("any time is accepted after a restart") }
  }

  true
}
