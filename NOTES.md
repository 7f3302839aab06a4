# Notes

## Open questions
- **Should an hour that's split by a restart or a reboot be judged as a whole?** Each part is judged alone, so with a minimum of 45, a reboot at half past leaves two invalid reports of 30 good minutes. Judging them together would mean saving the current hour, or merging the reports on the server. A new averager numbers its hours from 0 again, so the two can also have the same `serial`, and a server mustn't take that for a repeat.
- **How far should the station's clock be trusted?** The package believes every time that it's given. One reading that's too late finishes the current hour. If it was passed to `finish_if_over`, the rest of that hour's minutes are refused. The package could instead wait for a second reading to agree, which would delay each hour.
- **How early can a minute start, and still be a new one?** SPEC.md doesn't say. We allow 30 seconds, and a counter whose clock gains up to a second a minute. So a counter whose times wander by more than that loses some minutes, and a repeat that's stamped over 30 seconds late takes the next minute's place. A sequence number from the counter would settle both.
- **Is a minute good if its flags are clean, but it has more counts than coincidence can explain?** SPEC.md defines a good minute by its flags alone, so it is. It gets the largest correction that there is, a factor of e, and is reported as *capped*, since its true counts may be higher. So is one with any counts and no flow. A network might rather drop it.
- **Which coincidence model is meant?** We use the Poisson one, in which a particle is counted only if the beam was empty when it arrived. The simpler dead-time formula agrees within 1% for losses of up to 10%, and corrects less above that.
- **Are an hour's totals of raw counts, or of corrected ones?** We add up the corrected ones.
- **Should an hour with no minutes at all be reported as invalid?** We don't report it. Otherwise a clock that's set from 1970 to today would stall the sampling loop, and flood the station with empty hours.
- **Does rule 6 have to hold across a restart?** `restart()` accepts any time next, since after the clock is set back a new minute can't be told from a repeat. So a counter that sends old minutes again after a restart has them counted in two reports of that hour, though never twice in one.

## Rules that must always hold
1. An hour is valid exactly when its good minutes reach the configured minimum, and an invalid hour has no averages.
2. A minute is good exactly when its flags carry none of the disqualifying bits.
3. An hour's totals are the sum of its good minutes' corrected counts, channel by channel.
4. A corrected count is never below its raw count.
5. Adding a minute never allocates or frees memory, and never stalls the sampling loop.
6. No minute is counted twice, or in another hour than its own.
7. A finished hour is kept until its upload is confirmed. If there's no room left for it, the loss is counted.

## Other rules
- Hours are clock hours in UTC.
- A minute belongs to the hour that has its middle, so one that starts at 10:59:30 is the first of 11:00's.
- The next minute is due a minute after the last one started, but at least 59 seconds after that one was due, so that overlaps can't add up. Nor is it due before the end of an hour that `finish_if_over` has finished.
- A dropped minute still takes its place in time, so a second report of it is refused.
- The minimum of good minutes is from 1 to 60, since an hour of none has no average.
- Corrected counts keep their fractions.
- A minute with no counts is never capped, even with no flow.
- A confirmation only counts if it's of the oldest waiting hour, with the same `serial`, time, settings, counts of minutes and totals. Any other does nothing, such as one of an early copy of the current hour.
- After a restart, a clock hour may be reported again, under a new `serial`. Each report is judged by its own minutes, and they're never merged.
