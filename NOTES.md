# Notes

## Open questions
None.

## Rules that must always hold
1. An hour is valid exactly when its good minutes reach the minimum that it began with, and an invalid hour has no averages.
2. A minute is good exactly when its flags carry none of the disqualifying bits that its hour began with.
3. An hour's totals are the sum of its good minutes' corrected counts, channel by channel.
4. A corrected count is never below its raw count, at any efficiency.
5. Adding a minute never allocates or frees memory, and never stalls the sampling loop.
6. No minute is counted in another hour than its own. Nor is one counted twice, but that stops at a restart: a minute that's sent again after `restart()` is counted in a second report.
7. A finished hour is kept until its upload is confirmed. If there's no room left for it, the loss is counted.
8. Saving and restoring use no heap, read no clock and do no I/O, and no bytes make restoring panic.
9. With the same settings and capacity, a restored averager gives every later answer about minutes and hours exactly as the saved one would have, to the last bit.
10. A power cut at any byte of a write leaves the new save or the one before it, never a mixture.
11. Rules 1 to 7 also hold across a save and a restore. What happened since the save is undone: its minutes are accepted again until their hour is finished, and its confirmed hours are offered again.
12. In README.md's loop and in the demo, no power cut gives the server two different reports under one `serial`. That stops at flash that decays after it's written, and at a refused restore, after which the station starts anew.
13. At an efficiency of 100%, a minute's corrected counts are those of the coincidence correction alone, to the last bit.
14. The efficiency never changes which minutes are good or capped, or which hours are valid.
15. At any efficiency, a whole save is usable, and restores its hours to the last bit. One from before there was an efficiency restores with its hours at 100%.
16. A program that uses the package as README.md says can be released, at any size.
17. The loop never finishes an hour by the clock within 5 minutes of a boot or of an accepted minute.

## Other rules
- Hours are clock hours in UTC.
- An hour with no minutes isn't reported.
- The clock is believed at its first reading, so one that's too late can finish the current hour. If it was passed to `finish_if_over`, the rest of that hour's minutes are refused.
- The loop's 5 quiet minutes are measured by the station's clock. If that's set forward they pass sooner, and if it's set back they take that much longer, unless a minute is accepted first.
- When a minute shows that the clock was set back by over an hour, the loop restarts the averager at once, with no quiet minutes first. That minute counts as accepted.
- A minute belongs to the hour that has its middle, so one that starts at 10:59:30 is the first of 11:00's.
- The next minute is due a minute after the last one started, but at least 59 seconds after that one was due, so that overlaps can't add up. Nor is it due before the end of an hour that `finish_if_over` has finished.
- A dropped minute still takes its place in time, so a second report of it is refused.
- The minimum of good minutes is from 1 to 60, since an hour of none has no average.
- Corrected counts keep their fractions.
- A count that's held at its raw count by rule 4 isn't marked in any way, and its minute isn't capped for that.
- A minute with no counts is never capped, even with no flow.
- A confirmation only counts if it's of the oldest waiting hour, with the same `serial`, time, settings, counts of minutes and totals. Any other does nothing, such as one of an early copy of the current hour.
- After a restart, a clock hour may be reported again, under a new `serial`. Each report is judged by its own minutes, and they're never merged.
- An hour that's carried across a power cut is one report, and is judged whole.
- Of two usable saves with the same number, as when one save is written to both areas, the first area's is used.
- The checksum is tested first, so a save whose version or number of channels was altered is damaged.
- A save with an impossible hour is damaged, even if that hour would have been pushed out.
