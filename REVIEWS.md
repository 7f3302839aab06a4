# Reviews

## 2027-01-07, at 546aee6
One bug, in README.md's loop. None in the package's own calls.

Unless a case says otherwise, it uses README.md's example as it stands, with its settings, and minutes of 24,000, 900 and 3 that start on the clock minute, with a flow of 1200 and no flags.

### What was tried
All of it was through callers that added the package with `stet add`.
- About 320,000 calls against a model written apart, in Python: times at the half minute, before 1970 and at both ends of a `Moment`, fast and slow counters, extreme counts, beams and flows, any efficiency, a full backlog, restarts, and reboots with new settings. Totals, averages and the bytes of each save matched exactly, and corrected counts to nine digits. The model had README.md's floor at the raw count.
- The package from before the efficiency, beside this one at 100%. Every answer about minutes and hours was the same, and 3,171 of its saves restored.
- Raw counts built from known true ones, up to the peak and one count past it.
- A write torn at each byte, from either end, over an old save and over erased flash. Then 100,000 altered saves with a right checksum, each followed by more calls. Nothing panicked.
- From 1 channel and 1 hour to 256 channels and 168 hours, and 64 channels and 8,760 hours. Adding a year of 64-channel minutes took 0.1 s.
- The demo, and README.md's loop with outages, minutes sent again, and a clock that jumps.

### Bugs
**1. README.md's loop refuses minutes that are sent again after a power cut, if their hour is over by then, and uploads a good hour as invalid.**
- Input: add 06:00 to 06:58, with the last save after 06:29, as "you can save less often" allows. Cut the power, and boot at 07:02. The counter sends 06:30 to 06:58 again, and each goes to `Station.step` with `now` at 07:02.
- Right answer: the hour 06:00 is valid, with 59 good minutes and a first average of 26152.2. README.md says that minutes added since the save "are accepted if they're sent again", and so does rule 11 in NOTES.md. It's also what the loop uploads if it boots at 07:00.
- What it did: it accepted 06:30, logged the other 28 as out of order, and uploaded the hour as invalid, with 31 good minutes. Each call kept to its own rule, so it's the loop and that promise that disagree.
- It also happens with a save on every pass, to a counter that keeps its minutes while the logger is off. With the logger off from 06:30 to 08:05, and those 95 minutes then sent in order, 88 were refused. The hours 06:00 and 07:00 were uploaded as invalid, with 31 good minutes and 1, though each had 60.

### For the owner to decide
These are all as README.md or NOTES.md describes them, but each could hurt a station.
1. **An efficiency above 100% does little in ordinary air, though the hour shows it.** At 110%, the averages are 24000.0, 900.0 and 3.0, where the ticket's formula gives 21872.7, 820.2 and 2.7. With the example's beam, counts stay at their raw values up to about 870,000 a minute at 110%, and 1,520,000 at 120%. Nothing marks such an hour, so whoever stops rescaling by hand gets figures that are up to 10% or 20% high. The ticket and SPEC.md conflict here, and it's the open question in NOTES.md.
2. **One wrong reading of the clock can cost an hour.** At 06:30, one `now` that was a day ahead left 06:00 invalid, with 30 of its 60 good minutes. One pass with the clock 45 minutes ahead did the same, and 07:00 lost its first 15. One minute dated 1970, on a clock that wasn't set yet, split 06:00 into invalid reports of 30 and 29.
3. **A clock that's set back by up to an hour loses that many minutes.** They're logged, but no upload shows it. Set back by exactly an hour, it lost 60.
4. **A stopped pump that raises no flag gives a valid hour of clean air.** Sixty minutes with no flow and no counts were uploaded with an average of 0.0, and none capped.
5. **Averages are per minute, and not per volume, and an hour doesn't carry its flow.** At half the flow, the same air gave a valid 13092.5 in place of 26152.2.
