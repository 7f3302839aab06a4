// Times adding ten years of minutes from a counter with 32 channels, while nothing is uploaded.
import particles { Averager, Beam, Minute, Settings }

const minutes = 10 * 365 * 24 * 60

const settings = Settings {
  beam: Beam { transit_ns: 6000, at_flow_ml_per_minute: 1000 },
  disqualifying_flags: particles.laser_fault,
  min_good_minutes: 45,
}

fn time_minutes(label: Str, count: u32) {
  var averager = Averager<32, 168>.new(settings)
  began = Clock.monotonic()
  for number in 0..minutes {
    var counts = [count; 32]
    counts[0] -= u32(number % 7)
    _ = averager.add(Minute {
      start: Moment.epoch() + 1m * number,
      counts,
      flow_ml_per_minute: 1000,
    })

    averager.finish_if_over(Moment.epoch() + 1m * (number + 1))
  }

  averager.restart()
  ns = (Clock.monotonic() - began).micros() * 1000 / minutes
  averages = averager.next_upload()?.averages() else panic("every hour was valid")
  Console.print("{label}: {ns} ns a minute, averaging {averages.channels[1].to_fixed(1)}")
  check_waiting_hours(edit averager)
}

// Every hour has to be either waiting, in its place, or counted as lost.
fn check_waiting_hours(edit averager: Averager<32, 168>) {
  var due = Moment.epoch() + 1h * Int(averager.lost_hours())
  while averager.next_upload() is some(hour) and hour.start() == due {
    averager.confirm_upload(hour)
    due += 1h
  }

  if due != Moment.epoch() + 1m * minutes { panic("the hour of {due} is missing") }
}

fn main() {
  time_minutes("clean air", 800)
  time_minutes("smoke", 50_000)
  time_minutes("just under the peak, where the correction is slowest", 114_962)
  time_minutes("the largest counts", 0xffff_ffff)
}
