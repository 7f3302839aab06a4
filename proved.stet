// This file is only here for its proofs, and the package's users can't import it. A rule about
// several calls is a function that makes them.
import ./particles { Area, Averager, Counts, EfficiencyPercent, Hour, Minute, Outcome, Settings }

// These are the sizes that README.md gives its times for.
const channels = 32
const capacity = 168

pub type Call =
  | add(Minute<channels>)
  | finish_if_over(Moment)
  | restart
  | confirm(Hour<channels>)
  | save

// The package is generic, so a claim is only checked for the sizes that its function is called
// with.
pub fn call_at_each_size(settings: Settings, now: Moment) {
  claim never allocates
  claim never frees

  call_everything<1, 1>(settings, now)
  call_everything<3, 5>(settings, now)
  call_everything<16, 13>(settings, now)
  call_everything<channels, capacity>(settings, now)
}

fn call_everything<n, room>(settings: Settings, now: Moment) {
  require room > 0

  claim terminates

  var averager = Averager<n, room>.new(settings)
  _ = averager.add(Minute { start: now, counts: [1; n], flow_ml_per_minute: 1 }) catch _ {}
  averager.finish_if_over(now)
  averager.restart()
  _ = averager.lost_hours()
  var buffer = Averager<n, room>.save_buffer()
  _ = Averager<n, room>.max_save_size()
  _ = averager.save(edit buffer) catch _ {}
  _ = Averager<n, room>.restore(buffer, buffer, settings).area.other() catch _ {}
  hour = averager.next_upload() else return
  _ = (hour.start(), hour.is_valid(), hour.averages())
  _ = (hour.totals + Counts<n>.zero()) * 0.5
  averager.confirm_upload(hour)
}

// However slow an upload is, and whatever happens meanwhile, confirming it forgets that hour if
// it's next, and otherwise changes nothing.
pub fn confirm_late(
  edit averager: Averager<channels, capacity>,
  meanwhile: [Call],
) -> ProofOnly<Bool> {
  claim result

  uploaded = averager.next_upload() else return proof_only(true)
  for done, call in meanwhile {
    invariant 1 <= averager.age_of(uploaded) <= capacity + done
    invariant if averager.hour_aged(averager.age_of(uploaded)) is some(held) {
      identical(held, uploaded)
    }

    make(edit averager, call)
  }

  spec before = averager
  averager.confirm_upload(uploaded)
  proof_only(
    if identical(before.next_upload(), some(uploaded)) {
      averager.hour_aged(averager.age_of(uploaded)) is none
    } else {
      identical(averager, before)
    }
  )
}

fn make(edit averager: Averager<channels, capacity>, call: Call) {
  match call {
    :add(minute) => _ = averager.add(minute) catch _ { return }
    :finish_if_over(now) => averager.finish_if_over(now)
    :restart => averager.restart()
    :confirm(hour) => averager.confirm_upload(hour)
    :save => {
      var buffer = Averager<channels, capacity>.save_buffer()
      _ = averager.save(edit buffer) catch _ { return }
    }
  }
}

// Until it's confirmed, the next hour to upload stays as it is, or else a loss is reported.
pub fn wait_to_upload(edit averager: Averager<channels, capacity>, calls: [Call]) {
  proved require every call in calls { call is not :confirm(_) }

  claim if (old averager).next_upload() is not none {
    identical(averager.next_upload(), (old averager).next_upload())
      or averager.lost_hours() > (old averager).lost_hours()
  }

  for call in calls {
    invariant averager.lost_hours() >= (old averager).lost_hours()

    make(edit averager, call)
  }
}

// Only a restart lets a minute in twice, even if its time is up to half a minute later when it's
// sent again.
pub fn add_again(
  edit averager: Averager<channels, capacity>,
  minute: Minute<channels>,
  meanwhile: [Call],
  again: Minute<channels>,
) -> Bool {
  proved require every call in meanwhile { call is not :restart }
  proved require again.start - minute.start < 30s

  claim not result

  _ = averager.add(minute) catch _ {
    // It wasn't counted, so a later one is no repeat.
    if again.start > minute.start { return false }
  }

  for call in meanwhile {
    invariant averager.is_past(again.start)

    make(edit averager, call)
  }

  _ = averager.add(again) catch _ { return false }
  true
}

// A minute that was due to start at `tick`, and that the station got at `arrival`.
pub data Sample { tick: Moment, minute: Minute<channels>, arrival: Moment }

// A working counter never has a minute refused, whichever second its minutes start on. Its clock
// may be slow, or up to a second a minute fast, and its starts may wander by 29 seconds.
pub fn follow_counter(settings: Settings, samples: [Sample]) -> Bool {
  proved require every at in 1..samples.size { samples[at].tick - samples[at - 1].tick >= 59s }
  proved require every sample in samples {
    0s <= sample.minute.start - sample.tick <= 29s and sample.arrival - sample.minute.start <= 90s
  }

  claim result

  var averager = Averager<channels, capacity>.new(settings)
  for at, sample in samples {
    invariant if at < samples.size { not averager.is_past(samples[at].tick) }

    averager.finish_if_over(sample.arrival)
    _ = averager.add(sample.minute) catch _ { return false }
  }

  true
}

// Only a restart splits a clock hour into two reports, each of which might have too few minutes.
pub fn fill_hours(edit averager: Averager<channels, capacity>, calls: [Call]) {
  proved require every call in calls { call is not :restart }

  claim if (old averager).current is some(before) and averager.current is some(open) {
    open.number > before.number or (open.number == before.number and open.serial == before.serial)
  }

  for call in calls {
    invariant if (old averager).current is some(before) {
      if averager.current is some(open) {
        open.number > before.number
          or (open.number == before.number and open.serial == before.serial)
      } else {
        averager.has_closed(before)
      }
    }

    make(edit averager, call)
  }
}

// A minute is reported in the clock hour that has the middle of it.
pub fn hour_of(edit averager: Averager<channels, capacity>, minute: Minute<channels>) -> Moment? {
  claim if result is some(start) and start.micros() > -(1 << 59) {
    start.micros() % 3_600_000_000 == 0
      and 0 <= minute.start.micros() + 30_000_000 - start.micros() < 3_600_000_000
  }

  _ = averager.add(minute) catch _ { return none }
  averager.current?.start()
}

// The efficiency never changes which minutes are good or capped, or which hours are valid.
pub fn judge_alike(
  settings: Settings,
  efficiency_percent: EfficiencyPercent,
  minutes: [Minute<channels>],
) -> Bool {
  proved require minutes.size <= 62

  claim result

  var ours = Hour<channels>.new(0, settings)
  var theirs = Hour<channels>.new(0, Settings { ..settings, efficiency_percent })
  for minute in minutes {
    invariant ours.good_minutes == theirs.good_minutes
      and ours.capped_minutes == theirs.capped_minutes

    match (ours.add(minute), theirs.add(minute)) {
      (:good(_), :good(_)) | (:capped(_), :capped(_)) | (:dropped, :dropped) => {}
      else => return false
    }
  }

  ours.is_valid() == theirs.is_valid()
}

// At 100%, a minute gets the coincidence correction alone, to the last bit.
pub fn correct_at_100(
  edit averager: Averager<channels, capacity>,
  minute: Minute<channels>,
) -> Outcome<channels>? {
  claim if result is some(:good(counts) | :capped(counts))
      and averager.current is some(open)
      and open.settings.efficiency_percent == 100 {
    identical(counts, open.settings.beam.correct(minute.counts, minute.flow_ml_per_minute).counts)
  }

  averager.add(minute) catch _ { return none }
}

// A call finishes at most one hour. So it takes 2^63 of them, from a new averager on, before
// restoring finds its counts of hours impossible.
pub fn count_hours(edit averager: Averager<channels, capacity>, hours: Int, calls: [Call]) {
  proved require averager.has_finished_at_most(hours) and hours + calls.size < 1 << 63

  claim averager.has_finished_at_most(hours + calls.size)

  for done, call in calls {
    invariant averager.has_finished_at_most(hours + done)

    make(edit averager, call)
  }
}

// A save that's written whole is restored as it was made, whatever follows it, and whatever the
// settings and the capacity are now. The other area may have anything but a usable save that's as
// late.
fn save_and_restore<room>(
  edit averager: Averager<channels, capacity>,
  area: Area,
  take cells: List<u8>,
  other: [u8],
  settings: Settings,
) -> ProofOnly<Bool> {
  require room > 0
  proved require averager.has_finished_at_most((1 << 63) - 1)
  proved require cells.size >= Averager<channels, capacity>.max_save_size()
  proved require not particles.is_usable<channels>(other) or averager.has_saved_since(other)

  claim result

  var buffer = Averager<channels, capacity>.save_buffer()
  size = averager.save(edit buffer) catch _ { return proof_only(false) }
  cells[..size].copy_from(buffer[..size])
  proof particles.save_can_be_copied(averager, buffer, size, cells)
  proof particles.save_is_usable(averager, cells)
  prove if particles.is_usable<channels>(other) {
    particles.is_later(cells, other) and not particles.is_later(other, cells)
  }

  restored = (if area is :first {
    Averager<channels, room>.restore(cells, other, settings)
  } else {
    Averager<channels, room>.restore(other, cells, settings)
  }) catch _ {
    return proof_only(false)
  }

  proof particles.save_reads_back(averager, cells, restored.averager)
  proof_only(
    restored.area == area
      and restored.averager.settings == settings
      and restored.averager.carries_on_from(averager)
  )
}

pub fn restore_at_each_capacity(area: Area, settings: Settings) {
  var averager = Averager<channels, capacity>.new(settings)
  cells = List.filled(Averager<channels, capacity>.max_save_size(), u8(0))
  _ = save_and_restore<capacity>(edit averager, area, cells, [], settings)
  averager = Averager<channels, capacity>.new(settings)
  _ = save_and_restore<24>(edit averager, area, cells, [], settings)
  averager = Averager<channels, capacity>.new(settings)
  _ = save_and_restore<200>(edit averager, area, cells, [], settings)
}

// This is what `save_and_restore` leaves, with the same settings and capacity.
spec fn are_twins(
  restored: Averager<channels, capacity>,
  saved: Averager<channels, capacity>,
) -> Bool {
  restored.settings == saved.settings and restored.carries_on_from(saved)
}

type Answer = accepted(Outcome<channels>) | refused(Duration)

fn answer(edit averager: Averager<channels, capacity>, minute: Minute<channels>) -> Answer {
  :accepted(averager.add(minute) catch refusal { return :refused(refusal.behind) })
}

// Whatever calls follow, a restored averager then answers a minute as the saved one would have, and
// shows the same hours. So each rule about an averager also holds across a save and a restore.
pub fn answer_alike(
  edit restored: Averager<channels, capacity>,
  edit saved: Averager<channels, capacity>,
  calls: [Call],
  minute: Minute<channels>,
) -> ProofOnly<Bool> {
  proved require are_twins(restored, saved)

  claim result

  for call in calls {
    invariant are_twins(restored, saved)

    make_on_twins(edit restored, edit saved, call)
  }

  spec shows_the_same = restored.lost_hours() == saved.lost_hours()
    and look_alike(restored.current, saved.current)
    and look_alike(restored.next_upload(), saved.next_upload())
  ours = answer(edit restored, minute)
  theirs = answer(edit saved, minute)
  proof_only(shows_the_same and identical(ours, theirs))
}

spec fn look_alike(a: Hour<channels>?, b: Hour<channels>?) -> Bool {
  if a is some(ours) {
    b is some(theirs)
      and ours.is_twin_of(theirs)
      and ours.start() == theirs.start()
      and ours.is_valid() == theirs.is_valid()
      and identical(ours.averages(), theirs.averages())
  } else {
    b is none
  }
}

fn make_on_twins(
  edit restored: Averager<channels, capacity>,
  edit saved: Averager<channels, capacity>,
  call: Call,
) {
  proved require are_twins(restored, saved)

  claim are_twins(restored, saved) by { cases call }

  make(edit restored, call)
  make(edit saved, call)
}
