// Times the largest save and restore for a counter with 32 channels, which is with the backlog
// full.
import particles { Averager, Beam, Minute, Settings }

const settings = Settings {
  beam: Beam { transit_ns: 6000, at_flow_ml_per_minute: 1000 },
  disqualifying_flags: particles.laser_fault,
  min_good_minutes: 45,
}

fn time_saves<capacity>(rounds: Int) {
  require capacity > 0 and rounds > 0

  var averager = Averager<32, capacity>.new(settings)
  for number in 0..=capacity {
    start = Moment.epoch() + 1h * number
    _ = averager.add(Minute { start, counts: [800; 32], flow_ml_per_minute: 1000 })
  }

  var buffer = Averager<32, capacity>.save_buffer()
  began = Clock.monotonic()
  for _ in 0..rounds { _ = averager.save(edit buffer) }
  saved = Clock.monotonic()
  for _ in 0..rounds {
    averager = Averager<32, capacity>.restore(buffer, buffer, settings).averager
  }

  (saving, restoring) = ((saved - began) / rounds, (Clock.monotonic() - saved) / rounds)
  if averager.next_upload()?.serial != 0 { panic("the oldest hour is missing") }
  size = Averager<32, capacity>.max_save_size()
  Console.print("{capacity} hours in {size} bytes: {saving} to save, and {restoring} to restore")
}

fn main() {
  time_saves<168>(10_000)
  time_saves<8760>(100)
}
