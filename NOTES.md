# Notes

## Open questions
None.

## Rules that must always hold
1. An hour is valid exactly when its good minutes reach its minimum, and an invalid hour has no averages. A minute is good exactly when it has none of its hour's disqualifying bits. Both go by the settings that the hour began with.
2. An hour's totals are the sum of its good minutes' corrected counts, channel by channel.
3. A corrected count is never below its raw count, at any efficiency.
4. Adding a minute never allocates or frees memory, and never stalls the sampling loop. Saving and restoring use no heap, read no clock and do no I/O, and no bytes make restoring panic.
5. No minute is counted in another hour than its own, and none is counted twice, unless it's sent again after `restart()`.
6. A finished hour is kept until its upload is confirmed. If there's no room left for it, the loss is counted.
7. A whole save is usable at any efficiency, and restores its hours to the last bit, with those of version 1 at 100%. It undoes only what happened since, so the rules above hold across it. With the same settings and capacity, every later answer is the one that the saved averager would have given.
8. A power cut at any byte of a write leaves the new save or the one before it, never a mixture.
9. In the loop, no power cut gives the server two different reports under one `serial`. That stops at flash that decays after it's written, and at a refused restore.
10. The loop never finishes an hour by the clock within 5 minutes of a boot or of an accepted minute.
11. A program that uses the package as README.md says can be released, at any size.

## Other rules
- An hour with no minutes isn't reported.
- The next minute is due a minute after the last one started, but at least 59 seconds after that one was due, so that overlaps can't add up. Nor is it due before the end of an hour that `finish_if_over` has finished.
- The clock is believed at its first reading, so one that's too late can finish the current hour. If it was passed to `finish_if_over`, the rest of that hour's minutes are refused.
- The loop's 5 quiet minutes are measured by the station's clock. If that's set forward they pass sooner, and if it's set back they take that much longer, unless a minute is accepted first.
- When the loop restarts the averager for a clock that was set back, it waits for no quiet minutes first. The minute that showed the change counts as accepted.
- After a restart, a clock hour may be reported again, under a new `serial`. Each report is judged by its own minutes, and they're never merged.
- A confirmation only counts if it has the oldest waiting hour's `serial`, time, settings, counts of minutes and totals. So one of an early copy of the current hour does nothing.
- Corrected counts keep their fractions.
- A count that's held at its raw count isn't marked in any way, and its minute isn't capped for that.
- Of two usable saves with the same number, as when one save is written to both areas, the first area's is used.
- The checksum is tested first, so a save whose version or number of channels was altered is damaged.
- A save with an impossible hour is damaged, even if that hour would have been pushed out.
