// Runs station.stet's loop over a made-up morning. Smoke drifts in after 7:00, the pump fails for
// part of the next hour, and the uplink is down until 9:30. The power fails during a save at 7:31,
// and the station is shut down for five minutes at 10:00.
import particles { Hour, Minute, Settings }
import ./stand_ins { FakeFlash, FakeUplink }
import ./station { Station, example_settings }

const settings = Settings { ..example_settings, efficiency_percent: 100 }

const six_oclock = Moment.from_seconds(1_799_301_600)

// Stands in for the counter, which has three size channels.
fn read_counter(minutes_since_six: Int) -> Minute<3> {
  has_pump_failed = 130 <= minutes_since_six < 150
  Minute {
    start: six_oclock + 1m * minutes_since_six,
    counts: if minutes_since_six < 60 { [24_000, 900, 3] } else { [1_500_000, 60_000, 40] },
    flow_ml_per_minute: if has_pump_failed { 0 } else { 1200 },
    flags: if has_pump_failed { particles.flow_fault } else { 0 },
  }
}

fn print_report(hour: Hour<3>) {
  summary = if hour.averages() is some(averages) {
    averages.channels.map(count => count.to_fixed(1)).join(" ")
  } else {
    "invalid"
  }

  Console.print("{hour.start()} {hour.good_minutes} good, {hour.capped_minutes} capped: {summary}")
}

fn main() {
  var flash = FakeFlash.erased(), uplink = FakeUplink {}
  var station = Station.boot(flash.first, flash.second, settings)
  for minutes_since_six in 0..240 {
    minute = read_counter(minutes_since_six)
    now = minute.start + 1m  // A real station reads its clock.
    uplink.is_up = minutes_since_six >= 210
    if minutes_since_six == 90 {
      // The power fails as this minute is being saved. The counter sends it again afterward.
      flash.fails_after = 40
      station.step(minute, now, edit flash, edit uplink)
      station = Station.boot(flash.first, flash.second, settings)
    }

    station.step(minute, now, edit flash, edit uplink)
  }

  // Before a shutdown, the station saves. The last hour is finished five minutes after it's back.
  _ = station.save(edit flash)
  station = Station.boot(flash.first, flash.second, settings)
  for minutes_since_six in 245..=250 {
    station.step(none, six_oclock + 1m * minutes_since_six, edit flash, edit uplink)
  }

  for hour in uplink.received { print_report(hour) }
  if station.averager.lost_hours() > 0 {
    Log.line("{station.averager.lost_hours()} hours were never uploaded")
  }
}
