// This file is only here for its proofs, and the package's users can't import it.
//
// The package is generic, so its claims are only checked for the sizes that something calls it
// with. These are the sizes that README.md gives its times for.
import ./particles { Averager, Counts, Hour, Minute, Settings }

const channels = 32
const capacity = 168

// The checks for allocating and freeing only look at code that's called, so this calls it all.
pub fn call_everything(settings: Settings, minute: Minute<channels>, now: Moment) {
  claim never allocates
  claim never frees

  var averager = Averager<channels, capacity>.new(settings)
  _ = averager.add(minute) catch _ {}
  averager.finish_if_over(now)
  averager.restart()
  _ = averager.lost_hours()
  hour = averager.next_upload() else return
  _ = (hour.start(), hour.is_valid(), hour.averages())
  _ = (hour.totals + Counts<channels>.zero()) * 0.5
  averager.confirm_upload(hour)
}
