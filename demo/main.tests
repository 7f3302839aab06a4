import system { FakeLog, FakeStdout }

test "every hour is uploaded in order, and the one with the pump failure is invalid" {
  var stdout = FakeStdout.new()
  with Console = edit stdout, Log = FakeLog.new() { main() }
  expect stdout.out.utf8_lossy().lines() == [
    "2027-01-07T06:00:00.000Z 60 good, 0 capped: 24060.0 902.2 3.0",
    "2027-01-07T07:00:00.000Z 60 good, 0 capped: 1810854.4 72434.2 48.3",
    "2027-01-07T08:00:00.000Z 40 good, 0 capped: invalid",
    "2027-01-07T09:00:00.000Z 60 good, 0 capped: 1810854.4 72434.2 48.3",
  ]
}

// A clean minute that started at `start`, and arrived at `now`.
data Arrival { start: Moment, now: Moment }

fn on_time(minutes_since_six: Int) -> Arrival {
  start = six_oclock + 1m * minutes_since_six
  Arrival { start, now: start + 1m }
}

fn on_time_between(from: Int, to: Int) -> List<Arrival> {
  List.filled_by(to - from, at => on_time(from + at))
}

// Returns the start and the good minutes of each hour that the station would upload.
fn hours_from(arrivals: [Arrival]) -> List<(Moment, Int)> {
  var averager = Averager<3, 24>.new(settings), hours = List<(Moment, Int)>()
  with Log = FakeLog.new() {
    for arrival in arrivals {
      record(edit averager, Minute { ..read_counter(0), start: arrival.start }, arrival.now)
      averager.finish_if_over(arrival.now)
    }
  }

  averager.restart()
  while averager.next_upload() is some(hour) {
    hours.push((hour.start(), hour.good_minutes))
    averager.confirm_upload(hour)
  }

  hours
}

test "one minute with a wrong date doesn't split an hour" {
  stray = Arrival { ..on_time(29), start: each(Moment.epoch(), six_oclock + 24h) }
  expect hours_from(on_time_between(0, 30) + [stray] + on_time_between(30, 60))
    == [(six_oclock, 60)]
}

test "a counter that sends its last two hours again has none of them counted twice" {
  sent = on_time_between(0, 120)
  again = sent.map(arrival => Arrival { ..arrival, now: six_oclock + 2h })
  expect hours_from(sent + again) == [(six_oclock, 60), (six_oclock + 1h, 60)]
}

test "the first minute after the clock is set back is counted" {
  expect hours_from(on_time_between(180, 240) + on_time_between(0, 60))
    == [(six_oclock + 3h, 60), (six_oclock, 60)]
}

type MinuteOfMorning = Int where 0 <= it < 180

// An extra minute that comes just after a real one. It's dated before that one, or in the future.
data Stray { after: MinuteOfMorning, by: Duration, is_ahead: Bool }

test "while the clock is right, no stray minutes change what's uploaded" (strays: List<Stray>) {
  var arrivals = List<Arrival>()
  for number in 0..180 {
    real = on_time(number)
    arrivals.push(real)
    for stray in strays.filter(each_stray => each_stray.after == number) {
      start = if stray.is_ahead {
        real.now + 1us + stray.by.abs()
      } else {
        real.start - stray.by.abs()
      }

      arrivals.push(Arrival { start, now: real.now })
    }
  }

  expect hours_from(arrivals) == [(six_oclock, 60), (six_oclock + 1h, 60), (six_oclock + 2h, 60)]
}

test "a clock that's set back costs the minutes that it repeats, or none if that's over an hour" {
  back = each(1..=180)
  hours = hours_from(on_time_between(0, 90) + on_time_between(90 - back, 180 - back))
  expect hours.sum(hour => hour.1) == if back <= 60 { 180 - back } else { 180 }
}
