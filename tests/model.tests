// Compares the package with a plain model, which stores every minute and works each hour out anew.
import particles { Averager, Beam, Hour, Minute, Settings }

const capacity = 2
const beam = Beam { transit_ns: 6000, at_flow_ml_per_minute: 1000 }

// These are small, so that minutes often share an hour, and are often good.
type Minutes = Int where -2 <= it <= 40
type Flags = u32 where it < 8
type Minimum = Int where 1 <= it <= 3

type Step = add(Minutes, [u32; 2], Flags) | wait(Minutes) | upload | restart

// The times are whole minutes, and never before 1970.
type Model {
  current: List<Minute<2>> = [],
  finished: List<List<Minute<2>>> = [],
  earliest: Moment = Moment.epoch(),
  lost: u64 = 0,
}

fn Model.finish(edit self) {
  if @current.is_empty() { return }
  @finished.push(replace(edit @current, []))
  if @finished.size > capacity {
    _ = @finished.remove(0)
    @lost += 1
  }
}

fn Model.end_of_hour(self) -> Moment? { (try @current.first()).start.round_down(1h) + 1h }

// Returns whether the minute was accepted.
fn Model.add(edit self, minute: Minute<2>) -> Bool {
  if minute.start < @earliest { return false }
  if @end_of_hour() is some(end) and minute.start >= end { @finish() }
  @current.push(minute)
  @earliest = minute.start + 1m
  true
}

// Repeats the coincidence formula until it settles, or passes its largest solution.
fn plain_factor(minute: Minute<2>) -> F64 {
  load = (F64(minute.counts[0]) + F64(minute.counts[1])) * 6e-6 / 60.0
  var factor = 1.0
  for _ in 0..2000 { factor = min((load * factor).exp(), 1.0.exp()) }
  factor
}

fn matches(hour: Hour<2>, minutes: [Minute<2>], settings: Settings) -> Bool {
  good = minutes.filter(minute => (minute.flags & settings.disqualifying_flags) == 0)
  is_valid = good.size >= settings.min_good_minutes
  for channel in 0..2 {
    var total = 0.0
    for minute in good { total += F64(minute.counts[channel]) * plain_factor(minute) }

    // At the very peak, the plain factor settles only to a thousandth.
    tolerance = total * if good.any(is_near_peak) { 2e-3 } else { 1e-12 }
    if not hour.totals.channels[channel].is_near(total, tolerance) { return false }
    if hour.averages() is some(averages)
        and not averages.channels[channel].is_near(total / F64(good.size), tolerance) {
      return false
    }
  }

  hour.start() == minutes[0].start.round_down(1h)
    and hour.reported_minutes == minutes.size
    and hour.good_minutes == good.size
    and hour.capped_minutes == good.count(minute => raw_total(minute) > 3_678_794)
    and hour.is_valid() == is_valid
    and (hour.averages() is not none) == is_valid
}

fn raw_total(minute: Minute<2>) -> Int { Int(minute.counts[0]) + minute.counts[1] }

fn is_near_peak(minute: Minute<2>) -> Bool { 3_670_000 < raw_total(minute) < 3_690_000 }

test "it behaves like the model" (steps: List<Step>, disqualifying_flags: Flags, minimum: Minimum) {
  settings = Settings { beam, disqualifying_flags, min_good_minutes: minimum }
  var averager = Averager<2, capacity>.new(settings), model = Model {}
  var now = Moment.from_seconds(1_800_000_000)
  for step in steps {
    match step {
      :add(minutes, counts, flags) => {
        now += 1m * minutes
        minute = Minute { start: now, counts, flow_ml_per_minute: 1000, flags }
        if model.add(minute) {
          expect (averager.add(minute) is :dropped) == ((flags & disqualifying_flags) != 0)
        } else {
          expect averager.add(minute) fails particles.OutOfOrder { .. }
        }
      }
      :wait(minutes) => {
        now += 1m * minutes
        averager.finish_if_over(now)
        if model.end_of_hour() is some(end) and now > end {
          model.finish()
          model.earliest = end
        }
      }
      :upload => if averager.next_upload() is some(hour) {
        averager.confirm_upload(hour)
        _ = model.finished.remove(0)
      }
      :restart => {
        averager.restart()
        model.finish()
        model.earliest = Moment.epoch()
      }
    }

    expect averager.lost_hours() == model.lost
    expect (averager.current is none) == model.current.is_empty()
    expect (averager.next_upload() is none) == model.finished.is_empty()
    if averager.current is some(hour) { expect matches(hour, model.current, settings) }
    if averager.next_upload() is some(hour) { expect matches(hour, model.finished[0], settings) }
  }
}
