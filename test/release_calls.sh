#!/bin/sh
# What a caller's release has to prove depends on the calls that it makes. So each is released alone,
# under the claims that README.md suggests.
set -eu
. test/caller.inc

new_caller
while read -r call; do
  echo "$call"
  cat > src/main.stet <<END
import station/particles { Averager, Beam, Minute, Settings }

pub fn call(edit averager: Averager<3, 24>, edit area: [u8], minute: Minute<3>) {
  claim never allocates
  claim never frees

  _ = (averager.settings, area.size, minute)
  $call
}

fn main() {
  beam = Beam { transit_ns: 6000, at_flow_ml_per_minute: 1200 }
  settings = Settings { beam, disqualifying_flags: 7, min_good_minutes: 45 }
  var averager = Averager<3, 24>.new(settings), area = List.filled(Env.args().size, u8(0))
  minute = Minute { start: Clock.now(), counts: [1, 2, 3], flow_ml_per_minute: 1200 }
  call(edit averager, edit area, minute)
}
END
  stet release src/main.stet -o out/main < /dev/null
done <<'END'
_ = averager.add(minute)
averager.finish_if_over(minute.start)
averager.restart()
_ = averager.lost_hours()
if averager.next_upload() is some(hour) { averager.confirm_upload(hour) }
if averager.current is some(hour) { _ = (hour.start(), hour.is_valid(), hour.averages()) }
_ = averager.settings.beam.correct(minute.counts, minute.flow_ml_per_minute)
_ = Averager<3, 24>.max_save_size()
_ = Averager<3, 24>.save_buffer()
_ = averager.save(edit area)
_ = Averager<3, 24>.restore(area, area, averager.settings)
END
