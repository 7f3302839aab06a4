# particles
This package turns an optical particle counter's minutes into hourly averages, for an air-quality station to upload. It corrects each minute's counts for particles that crossed the beam together, and for the counter's efficiency. It drops minutes with fault flags, and marks an hour invalid if it has too few good ones. Its state can be saved, so that a station carries on after a power cut.

It's made for a sampling loop in firmware. It has a fixed size, uses no heap, reads no clock and does no I/O. Its rules about hours, totals, time and saves are [proved](#whats-proved). The accuracy of the correction, the detection of damaged saves, and the loop that's shown below are [only tested](#whats-only-tested).

<!-- test/readme.sh runs the code whose fences are marked file=, and compares station.stet with demo/station.stet. -->

## From minutes to an hour's averages
Make a program with `stet new logger tool empty`. In its folder, run `stet add DIR station/particles`, where DIR is this folder. Put this in src/main.stet, and run `stet run src/main.stet`.

```stet file=example.stet
import station/particles { Averager, Beam, Minute, Settings }

const settings = Settings {
  beam: Beam { transit_ns: 6000, at_flow_ml_per_minute: 1200 },
  disqualifying_flags: particles.laser_fault | particles.flow_fault | particles.saturation,
  min_good_minutes: 45,
  efficiency_percent: 92,  // From the counter's certificate. It's 100 if it's left out.
}

fn main() {
  // The counter has 3 size channels, and up to 24 finished hours can wait for upload.
  var averager = Averager<3, 24>.new(settings)

  // These are the minutes from 06:00 to 07:00. The last one finishes the hour before it.
  for number in 0..=60 {
    start = Moment.from_seconds(1_799_301_600) + 1m * number
    _ = averager.add(Minute { start, counts: [24_000, 900, 3], flow_ml_per_minute: 1200, flags: 0 })
  }

  while averager.next_upload() is some(hour) {
    first = hour.averages().map(averages => averages.channels[0].to_fixed(1)) else "invalid"
    Console.print("{hour.start()}: {first} from {hour.good_minutes} good minutes")
    averager.confirm_upload(hour)
  }
}
```
That prints `2027-01-07T06:00:00.000Z: 26152.2 from 60 good minutes`. A real station also has to cope with power cuts and wrong clocks, so start from [the whole loop](#the-whole-loop). Ship it with `stet release`, or with `stet release FILE --lib c` if it's a library for other firmware.

## Calls
| Call | What it does |
|-|-|
| `add(minute)` | Returns `:good` or `:capped` with the corrected counts, or `:dropped`. The first minute of a later hour finishes the current one. A minute may start on any second. One that's repeated, or starts over 30 seconds before the next is due, fails with `OutOfOrder`, whose `behind` says how long before, to the nearest minute. |
| `next_upload()` | Returns the oldest finished hour, valid or not. |
| `confirm_upload(hour)` | Forgets that hour if it's still the oldest, and otherwise does nothing. Call it once the upload has succeeded. |
| `lost_hours()` | Counts the hours that were pushed out, oldest first, because too many were waiting. |
| `finish_if_over(now)` | Finishes the current hour if it ended at least a minute ago. Call it only once the counter has gone silent, since the rest of that hour's minutes are refused afterward. |
| `restart()` | Finishes the current hour as it stands, and accepts any time next. Call it when the clock is set back. Don't call it before a shutdown, or just because a minute was refused: that splits the hour, and lets repeats in. |
| `save(edit buffer)` | Writes a save at the start of the buffer, and returns its size. It fails with `BufferTooSmall` if that doesn't fit. |
| `Averager<n, capacity>.max_save_size()` | Returns the most bytes that a save can need. `save_buffer()` returns an array of that size, a `SaveBuffer<n, capacity>`. |
| `Averager<n, capacity>.restore(first, second, settings)` | Returns the `averager` from the later of the two areas' usable saves, and the `area` that held it. If there's none, it fails with `NoUsableSave`, whose `first` and `second` are each `:blank`, `:damaged`, `:unknown_version` or `:other_channels`. |

An `Hour` is a clock hour in UTC, and the one being filled is `averager.current`. It has `start()`, `is_valid()`, `averages()`, `serial`, `totals`, `good_minutes`, `capped_minutes`, `reported_minutes` and the `settings` that it began with. Upload its `settings.efficiency_percent`, which its totals and averages already allow for. Those are `Counts`, which can be added and scaled channel by channel. **Averages are per good minute, and not per volume of air.** A counter that drifts against the clock can give an hour 59 or 61 minutes.

The averager has no lock. If another task does the uploading, hand it the `Hour`, and confirm it from the sampling loop.

## The whole loop
This is demo/station.stet. Copy it from here to src/station.stet, and give it your own sizes and settings.

```stet file=station.stet
import station/particles { Area, Averager, Beam, Hour, Minute, Settings }

// The counter has this many size channels, and this many finished hours can wait for upload.
pub const channels = 3
pub const capacity = 24

pub const example_settings = Settings {
  beam: Beam { transit_ns: 6000, at_flow_ml_per_minute: 1200 },
  disqualifying_flags: particles.laser_fault | particles.flow_fault | particles.saturation,
  min_good_minutes: 45,
  efficiency_percent: 92,
}

pub trait Flash {
  // Returns true once all the bytes are safely in the area.
  write(edit self, area: Area, bytes: [u8]) -> Bool
}

pub trait Uplink {
  // Returns true if the server has the hour.
  send(edit self, hour: Hour<channels>) -> Bool
}

pub type Station {
  pub readonly averager: Averager<channels, capacity>,
  next_area: Area,
  // When the loop last accepted a minute, or else made its first pass since the boot.
  quiet_since: Moment? = none,
}

// Carries on from what's in the two areas of flash.
pub fn Station.boot(first: [u8], second: [u8], settings: Settings) -> Station {
  restored = Averager<channels, capacity>.restore(first, second, settings) catch refusal {
    Log.line("starting anew, since {refusal}")
    return Station { averager: Averager<channels, capacity>.new(settings), next_area: :first }
  }

  Station { averager: restored.averager, next_area: restored.area.other() }
}

// Returns true if the save is in flash. Call it before a shutdown too.
pub fn Station.save(edit self, edit flash: any Flash) -> Bool {
  var buffer = Averager<channels, capacity>.save_buffer()
  size = @averager.save(edit buffer) catch _ { panic("the buffer has room for any save") }

  // After a write that failed, the other area has the only good save, so this one is tried again.
  if not flash.write(@next_area, buffer[..size]) {
    Log.line("the save couldn't be written to the {@next_area} area")
    return false
  }

  @next_area = @next_area.other()
  true
}

// One pass of the sampling loop, which runs even when the counter sends nothing. The clock has to
// be set before the first.
pub fn Station.step(
  edit self,
  minute: Minute<channels>?,
  now: Moment,
  edit flash: any Flash,
  edit uplink: any Uplink,
) {
  is_accepted = minute is some(arrived) and @record(arrived, now)
  if is_accepted or @quiet_since is none { @quiet_since = now }

  // Minutes that were held up may still be on their way, and a finished hour would refuse them.
  if @quiet_since is some(since) and now - since >= 5m { @averager.finish_if_over(now) }

  // An hour has to be saved as finished before it's sent. Otherwise a power cut could reopen it,
  // and the server would get another report under the same serial number.
  if not @save(edit flash) { return }
  while @averager.next_upload() is some(hour) and uplink.send(hour) {
    @averager.confirm_upload(hour)
  }
}

// Adds a minute that arrived when the station's clock said `now`. Returns true if it was accepted,
// even as a dropped one.
fn Station.record(edit self, arrived: Minute<channels>, now: Moment) -> Bool {
  // A minute from the future would finish the current hour, and hold up the real ones.
  if arrived.start > now {
    Log.line("the minute of {arrived.start} is in the future")
    return false
  }

  // A stopped pump would pass for clean air, and the counter may raise no flag for it.
  var minute = arrived
  if minute.flow_ml_per_minute == 0 { minute.flags |= particles.flow_fault }

  _ = @averager.add(minute) catch refusal {
    Log.line("{refusal}")

    // An old minute may only be a repeat. It's the clock that shows when it has been set back.
    due = minute.start + refusal.behind
    if due - now < 1h { return false }
    @averager.restart()
    @averager.add(minute) catch _ { panic("any time is accepted after a restart") }
  }

  true
}
```

Your program supplies the flash, the uplink, the minutes and the time. This src/main.stet has stand-ins for them.

```stet file=main.stet
import station/particles { Area, Averager, Hour, Minute, SaveBuffer }
import ./station { Flash, Station, Uplink, capacity, channels, example_settings }

type Memory { first: SaveBuffer<channels, capacity>, second: SaveBuffer<channels, capacity> }

pub Memory is Flash {
  fn write(edit self, area: Area, bytes: [u8]) -> Bool {
    edit cells = if area is :first { @first } else { @second }
    cells[..bytes.size].copy_from(bytes)
    true
  }
}

type Printer {}

pub Printer is Uplink {
  fn send(edit self, hour: Hour<channels>) -> Bool {
    fine = hour.averages().map(averages => averages.channels[0].to_fixed(1)) else "invalid"
    percent = hour.settings.efficiency_percent
    Console.print("{hour.start()}: {fine} at {percent}%, with {hour.capped_minutes} minutes capped")
    true
  }
}

fn main() {
  blank = Averager<channels, capacity>.save_buffer()
  var flash = Memory { first: blank, second: blank }, uplink = Printer {}
  var logger = Station.boot(flash.first, flash.second, example_settings)
  for number in 0..=60 {
    // The power is cut at half past.
    if number == 30 { logger = Station.boot(flash.first, flash.second, example_settings) }

    start = Moment.from_seconds(1_799_301_600) + 1m * number
    minute = Minute { start, counts: [24_000, 900, 3], flow_ml_per_minute: 1200 }
    logger.step(minute, start + 1m, edit flash, edit uplink)
  }
}
```
That prints `2027-01-07T06:00:00.000Z: 26152.2 at 92%, with 0 minutes capped`. To see the same loop through smoke, a pump failure and outages, run `stet run demo/main.stet` in this folder.

## Limits and warnings
### Clocks
The averager trusts the times that it's given. So put `start` and `now` on the same clock, and keep out minutes from the future, as the loop does.

- **The loop needs the clock to be set before it runs.** One that starts again from 1970 at each boot looks as if it was set back, so the restored hour would be finished early, and minutes would go into the wrong hours.
- **The loop refuses every minute of a counter whose own clock has got over a minute ahead,** and logs each as in the future.
- **A clock that's set back by up to an hour loses that many minutes.** They're logged as out of order, but no upload shows the loss. If it's set back further, the loop restarts the averager, and loses none.

### A stopped pump
**The package judges a minute by its flags alone.** One with no flow, no counts and no flag is good, and reads as clean air. So the loop adds the flag `flow_fault` to a minute with a flow of 0. Keep that flag in `disqualifying_flags`.

### Minutes that are held up
A counter may keep its minutes while the logger is off, and send them later. So **the loop finishes an hour by the clock only when it has accepted no minute for at least 5 minutes,** counting from its first pass after a boot at the earliest. A dropped minute counts as accepted, and a refused one doesn't. A later hour's first minute still finishes an hour at once, so the counter has to send its minutes in order.

**Minutes that come after their hour was finished are refused,** and the loop logs them. If the counter goes silent after 06:29 while the logger is on, the hour is uploaded at 07:01 as invalid, and it stays so even if the rest of it arrives at 08:05.

### Power cuts
Write saves to two areas of flash in turn, beginning with the one that `restore` didn't use. Move on to the other area only when a write has succeeded. **Upload an hour only after a save in which it's finished has been written.** To spare the flash you can save less often than the loop does, so long as you keep to that order.

- Minutes that were added since the save are gone, and are accepted if they're sent again before their hour is finished. An hour that was confirmed since is offered again, so the server may get the same report twice.
- The waiting hours, and the one being filled, keep the settings that they began with. Those given to `restore` apply from the next hour that begins.
- If more hours wait than now fit, the oldest are pushed out and counted as lost. **If the areas shrink with a lower capacity, both saves may be found damaged,** since their ends are cut off. So restore from the areas at their old size.
- Saves are ordered by a number that the averager counts up, so call `save` on the averager itself, and not on a copy. A new averager counts from the start again. If you begin one while an area still has a usable save, erase both areas first.

With that order, no power cut gives the server two different reports under one serial number. That promise has two limits:
- **When restoring is refused, the station logs why and starts anew,** since measuring matters more than its serial numbers. They start over from 0, and the hours in the refused saves are gone without being counted as lost.
- **It doesn't cover flash that decays after it's written.** If the only save in which an hour is finished gets damaged, restoring reopens that hour, and it may be reported differently under the same number.

### Worn flash
The loop writes a save on every pass. With one pass a minute, that's **262,800 writes a year to each area,** and more passes give more in proportion. Compare that with what your flash is rated for.

**One worn-out area stops all uploads,** even if the other area and the uplink work, since uploads wait for a save. The loop tries that area again on each pass, and logs each failed write with the area's name. Meanwhile it keeps measuring, and loses the oldest hours once more are waiting than fit. **A reboot then loses all since the last good save,** including the count of the hours that were lost in that time. If a write succeeds first, the waiting hours are uploaded on that pass.

## The correction
A particle is counted only if the beam is empty when it arrives, so `raw = true × exp(-true × transit time / 1 minute)`. That's solved for the sum of all the channels, and each is scaled by the same factor. `Beam` gives the transit time at one flow, and it's scaled to each minute's flow, since half the flow takes twice as long. With no flow meter, pass the `Beam`'s flow each minute. Give each channel its own size range, and not a cumulative count.

Raw counts peak at a factor of e, about 2.72. With the example's beam and flow, that's a raw 3,678,794 a minute for a true 10,000,000. Only a minute whose raw counts are above the peak's is *capped*, and with no flow, any counts are. It gets that factor, and its true counts may be higher. If its flags are clean it's still good, so upload `capped_minutes` with the averages.

**Air that's denser than the peak reads as cleaner air, and isn't capped,** since raw counts fall again as true ones rise. Smoke with a true 100,000,000 a minute gives a raw 4,539, which the example reports as a good 4,935.9. Counts can't tell that from clean air, so **a station depends on the counter's saturation flag for it.** Keep that flag in `disqualifying_flags`.

### The counter's efficiency
`efficiency_percent` is how many particles the counter sees for the reference counter's 100. It's one whole number for all channels, from 50 to 120, and `EfficiencyPercent.of(number)` returns none for any other. `add` corrects each channel for coincidence, as `Beam.correct` does, and then multiplies it by 100 and divides it by the efficiency.

**A corrected count is never below its raw count, so an efficiency above 100% only takes back what the correction for coincidence added.** At 110%, a raw 1,500,000 in smoke becomes 1,646,231.3, but a raw 24,000 in clean air stays 24,000, and not 21,872.7. So a counter that overcounts still reads high in clean air, by up to its whole excess. A network that wants the full allowance above 100% can leave the setting at 100, and rescale its uploads.

To apply a new certificate, save, and restore with the new settings. The hour that's being filled keeps the old efficiency.

## The layout of a save
Numbers are little-endian. Times are in microseconds from the start of 1970, and -2^60 stands for none. A save with h hours of n channels takes 72 + h × (24 + 8n) bytes, which is 352 for 32 channels and no hour waiting. Bytes after its end are ignored.

| Offset | Type | Field |
|-|-|-|
| 0 | u32 | The format's version, which is 2 |
| 4 | u64 | The save's size in bytes, including the checksum |
| 12 | u32 | The number of channels |
| 16 | u64 | The save's number, from 1. The later of two is the one that's ahead by less than 2^63, counting around. |
| 24 | i64 | When the next minute should start, going by those since the last restart |
| 32 | i64 | The end of the last hour that `finish_if_over` has finished since then |
| 40 | u64 | The serial number of the hour being filled, or else of the next. Those of the waiting hours lead up to it. |
| 48 | u64 | The number of lost hours |
| 56 | u64 | The number of waiting hours |
| 64 | u32 | 1 if an hour is being filled, and otherwise 0 |
| 68 | | The waiting hours from the oldest on, and then the one being filled |
| size - 4 | u32 | The CRC-32 of all the bytes before it, as in gzip |

| Offset in an hour | Type | Field |
|-|-|-|
| 0 | i32 | The number of whole hours from the start of 1970 to this one |
| 4 | u32 | Its `efficiency_percent` |
| 8, 12 | u32 | Its beam's `transit_ns` and `at_flow_ml_per_minute` |
| 16 | u32 | Its `disqualifying_flags` |
| 20 | u8 | Its `min_good_minutes` |
| 21, 22, 23 | u8 | Its reported, good and capped minutes |
| 24 | n × f64 | Its totals, in IEEE 754 |

A save of version 1 still restores, with its hours at 100%. The only difference is that an hour has no efficiency, and its number is an i64 at offset 0. Saves are always written as version 2, which firmware from before the efficiency refuses as `:unknown_version`. Any later version has to keep the version, the size and the checksum in their places, so that it can be told from damage.

Even with a right checksum, a save is damaged if it has any of these:
- a size that doesn't match its hours, or an efficiency or another setting that isn't allowed
- an hour with no minutes or over 62, more good ones than reported, or more capped than good
- a total that's negative, NaN, between 0 and 1, or above 1.2e12 / `efficiency_percent`, rounded down, for each good minute
- an hour outside the range of a `Moment`, or times that don't fit each other or the hour being filled
- more lost and waiting hours than serial numbers used, or 2^63 or more of those

## Speed
With 32 channels on an x86-64 server, the programs in bench/ measured about 0.2 µs to add a minute, and 0.6 µs close to the peak. The correction takes at most 32 steps. With 168 hours waiting, it took about 4 µs to save their 47 KB, and 20 µs to restore them. Like `new`, `restore` returns the averager by value, so the stack needs room for it.

## What's proved
`stet prove --list-claims` prints the exact claims behind these.

- **Hours.** An hour is valid exactly when its minutes with no disqualifying bit reach its minimum. Its totals are the sum of those minutes' corrected counts, added in order as 64-bit floats, and are never negative, infinite or NaN. Only a valid hour has averages, which are its totals divided by its good minutes.
- **Counts.** A corrected count is never below its raw count, nor above 273 / `efficiency_percent` times that. The efficiency is applied as described above. It changes no bit at 100%, and never changes which minutes are good or capped, or which hours are valid.
- **Time.** A minute is refused exactly when it starts over 30 seconds before the next is due (NOTES.md says when that is), and that changes nothing. Any other goes into the clock hour that has its middle. An hour has at most 62 minutes, and can't be filled by ones that mostly overlap. Unless you call `restart()`, no minute is accepted twice, even a dropped one, and no clock hour is split into two reports.
- **A working counter.** A new averager refuses none of its minutes, **so long as each arrives within 30 seconds of its end.** Its clock may be slow, or up to a second a minute fast, and each start may be up to 29 seconds late by that clock.
- **Uploads.** Finished hours wait in order and unchanged. The oldest leaves only when that very report is confirmed, however late, or when it's pushed out and counted as lost. No two hours that an averager holds have the same `serial`.
- **Saving.** A save is refused exactly when it doesn't fit, and then nothing changes. `max_save_size()` bytes are always enough, and no byte after the save is touched.
- **Restoring.** It uses the later of the saves that pass its checks, and is refused exactly when neither does. A whole save passes, and gives back its hours to the last bit, apart from the oldest if they no longer fit. With the same settings and capacity, the restored averager then answers each minute and shows each hour as the saved one would have.
- **Memory and panics.** `Averager.new`, the calls in the table, an hour's `start()`, `is_valid()` and `averages()`, and `Beam.correct` always end, and never allocate or free memory. Putting a refusal into words does allocate, as the loop's log lines do. They panic only in the two cases under "What's checked at run time", so no bytes make `restore` panic.

### Where the proofs stop
The proofs are checked for 1, 3, 16 and 32 channels, each with one or two capacities. The rules about several calls, which are in proved.stet, are checked for 32 channels and 168 hours, restored with a capacity of 24, 168 or 200. The code is the same for other sizes. To have your own build checked for using the heap, put `claim never allocates` and `claim never frees` on your function that calls the package.

A save has an hour's figures, and not its minutes. So with other settings or another capacity, the rules about a restored hour start from those figures. Bytes that were made up, with a right checksum and possible figures, are believed.

Serial numbers that were used since a restored save are used again. They start over with each new averager, and after 2^64 hours, and a save is usable only until 2^63 hours have been finished. The hour of the earliest `Moment`, some 18,000 years ago, gives that moment as its start.

The proofs rely on the claims of Stet's standard library, and on memory not running out. They show that a call ends, and not how soon. That's only measured, by the benchmarks.

## What's checked at run time
- `Averager.new` and `restore` panic if the capacity is 0. A `Beam` can't have a 0 in it, the minimum has to be from 1 to 60, and the efficiency from 50 to 120.
- `add`, `finish_if_over` and `restart` panic if the count of lost hours would reach 2^64. That's the one call of `panic` that `stet add` reports.
- Your release still tests about 30 of the package's indexes, sums and conditions as it runs, though it proves that they can't fail at your sizes.

## What's only tested
- The size of the correction for coincidence, its being the same for each channel, and which minutes are capped are compared with bisection and a simulated counter, but not with a real instrument.
- The loop is only tested, and so are all its promises above about clocks, pumps, held-up minutes, worn flash and serial numbers. In those tests, stray and repeated minutes change no upload. A counter that keeps sending in order, with gaps of under 5 minutes while the logger is on, loses no minute, however late they are.
- A save that's cut short, altered, or part new and part old is found to be damaged, so a power cut leaves the new save or the one before it. The tests stop a write at each byte, and flip each bit. This rests on the checksum, which about one in 2^32 random mixtures would pass.
- Tests check which figures are refused as impossible, which reason each area is given, and that the bytes are laid out as the tables say. They also restore two real saves of version 1.
- Mixed sequences of all the calls, with torn writes and reboots, are compared with a plain model that stores every minute.
- A program that adds the package can be released. The scripts in test/ release the code above, each call alone, two other sizes and a C library. slow/release_sizes.sh tries up to 1,000 channels and 100,000 hours.
