// A station's sampling loop, over a made-up morning. Smoke drifts in after 7:00, the pump fails for
// part of the next hour, and the uplink is down until 9:30.
import particles { Averager, Beam, Hour, Minute, Settings }

const settings = Settings {
  beam: Beam { transit_ns: 6000, at_flow_ml_per_minute: 1200 },
  disqualifying_flags: particles.laser_fault | particles.flow_fault | particles.saturation,
  min_good_minutes: 45,
}

const six_oclock = Moment.from_seconds(1_799_301_600)

// Stands in for the counter, which has three size channels.
fn read_counter(minutes_since_six: Int) -> Minute<3> {
  has_pump_failed = 130 <= minutes_since_six < 150
  Minute {
    start: six_oclock + 1m * minutes_since_six,
    counts: if minutes_since_six < 60 { [24_000, 900, 3] } else { [1_500_000, 60_000, 40] },
    flow_ml_per_minute: if has_pump_failed { 0 } else { 1200 },
    flags: if has_pump_failed { particles.flow_fault } else { 0 },
  }
}

// Stands in for the uplink.
fn upload(hour: Hour<3>) {
  summary = if hour.averages() is some(averages) {
    averages.channels.map(count => count.to_fixed(1)).join(" ")
  } else {
    "invalid"
  }

  Console.print("{hour.start()} {hour.good_minutes} good, {hour.capped_minutes} capped: {summary}")
}

fn upload_finished_hours(edit averager: Averager<3, 24>) {
  while averager.next_upload() is some(hour) {
    upload(hour)
    averager.confirm_upload(hour)
  }
}

// Adds a minute that arrived when the station's clock said `now`.
fn record(edit averager: Averager<3, 24>, minute: Minute<3>, now: Moment) {
  // A minute from the future would finish the current hour, and hold up the real ones.
  if minute.start > now {
    Log.line("the minute of {minute.start} is in the future")
    return
  }

  _ = averager.add(minute) catch refusal {
    Log.line("{refusal}")

    // An old minute may only be a repeat. It's the clock that shows when it has been set back.
    due = minute.start + refusal.behind
    if due - now >= 1h {
      averager.restart()
      _ = averager.add(minute) catch _ { panic("any time is accepted after a restart") }
    }
  }
}

fn main() {
  var averager = Averager<3, 24>.new(settings)
  for minutes_since_six in 0..240 {
    minute = read_counter(minutes_since_six)

    // A real station reads its clock.
    now = minute.start + 1m
    record(edit averager, minute, now)

    // A real station does this even when the counter sends nothing.
    averager.finish_if_over(now)

    is_uplink_up = minutes_since_six >= 210
    if is_uplink_up { upload_finished_hours(edit averager) }
  }

  // The station is shutting down, so the last hour is finished as it stands.
  averager.restart()
  upload_finished_hours(edit averager)
  if averager.lost_hours() > 0 {
    Log.line("{averager.lost_hours()} hours were never uploaded")
  }
}
