# Reviews

## 2027-01-07, at 546aee6
One bug, in README.md's loop. None in the package's own calls.

Unless a case says otherwise, it uses README.md's example as it stands, with its settings, and minutes of 24,000, 900 and 3 that start on the clock minute, with a flow of 1200 and no flags.

### What was tried
All of it was through callers that added the package with `stet add`.
- About 320,000 calls against a model written apart, in Python: times at the half minute, before 1970 and at both ends of a `Moment`, fast and slow counters, extreme counts, beams and flows, any efficiency, a full backlog, restarts, and reboots with new settings. Totals, averages and the bytes of each save matched exactly, and corrected counts to nine digits. The model had README.md's floor at the raw count.
- The package from before the efficiency, beside this one at 100%. Every answer about minutes and hours was the same, and 3,171 of its saves restored.
- Raw counts built from known true ones, up to the peak and one count past it.
- A write torn at each byte, from either end, over an old save and over erased flash. Then 100,000 altered saves with a right checksum, each followed by more calls. Nothing panicked.
- From 1 channel and 1 hour to 256 channels and 168 hours, and 64 channels and 8,760 hours. Adding a year of 64-channel minutes took 0.1 s.
- The demo, and README.md's loop with outages, minutes sent again, and a clock that jumps.

### Bugs
**1. README.md's loop refuses minutes that are sent again after a power cut, if their hour is over by then, and uploads a good hour as invalid.**
- Input: add 06:00 to 06:58, with the last save after 06:29, as "you can save less often" allows. Cut the power, and boot at 07:02. The counter sends 06:30 to 06:58 again, and each goes to `Station.step` with `now` at 07:02.
- Right answer: the hour 06:00 is valid, with 59 good minutes and a first average of 26152.2. README.md says that minutes added since the save "are accepted if they're sent again", and so does rule 11 in NOTES.md. It's also what the loop uploads if it boots at 07:00.
- What it did: it accepted 06:30, logged the other 28 as out of order, and uploaded the hour as invalid, with 31 good minutes. Each call kept to its own rule, so it's the loop and that promise that disagree.
- It also happens with a save on every pass, to a counter that keeps its minutes while the logger is off. With the logger off from 06:30 to 08:05, and those 95 minutes then sent in order, 88 were refused. The hours 06:00 and 07:00 were uploaded as invalid, with 31 good minutes and 1, though each had 60.

### For the owner to decide
These are all as README.md or NOTES.md describes them, but each could hurt a station.
1. **An efficiency above 100% does little in ordinary air, though the hour shows it.** At 110%, the averages are 24000.0, 900.0 and 3.0, where the ticket's formula gives 21872.7, 820.2 and 2.7. With the example's beam, counts stay at their raw values up to about 870,000 a minute at 110%, and 1,520,000 at 120%. Nothing marks such an hour, so whoever stops rescaling by hand gets figures that are up to 10% or 20% high. The ticket and SPEC.md conflict here, and it's the open question in NOTES.md.
2. **One wrong reading of the clock can cost an hour.** At 06:30, one `now` that was a day ahead left 06:00 invalid, with 30 of its 60 good minutes. One pass with the clock 45 minutes ahead did the same, and 07:00 lost its first 15. One minute dated 1970, on a clock that wasn't set yet, split 06:00 into invalid reports of 30 and 29.
3. **A clock that's set back by up to an hour loses that many minutes.** They're logged, but no upload shows it. Set back by exactly an hour, it lost 60.
4. **A stopped pump that raises no flag gives a valid hour of clean air.** Sixty minutes with no flow and no counts were uploaded with an average of 0.0, and none capped.
5. **Averages are per minute, and not per volume, and an hour doesn't carry its flow.** At half the flow, the same air gave a valid 13092.5 in place of 26152.2.

## 2027-01-07, at a5e1f52
One bug: a program that saves or restores can't be released. No new wrong answer from the package's calls. The code is as it was for the review above, so its bug is still open, and the cases here use the same defaults.

### What was tried
This review looked at shipping the package, and at what changes around a station over its life.
- `stet release` of programs and a C library that add the package, at eight sizes, and with two earlier versions of it.
- The optimized build beside the development one, over 50,000 random minutes of 32 channels, with a save and a restore every 37. The saves had the same checksums.
- The stack, as a C library's header gives it for 32 channels and 168 hours: about 1 KB to add, 5 KB to save and 64 KB to restore, which is about one averager, as README.md says.
- A caller that forges an `Hour`, or changes one or an averager's fields, which doesn't compile. An hour that's handed to another task and back is confirmed. `Counts` can be added and scaled by a caller.
- README.md's loop with a worn-out area of flash, a pass that stalls, and a counter on its own clock.
- True counts up to ten times the peak, and a smaller capacity with smaller areas.

### Bugs
**1. A program that adds the package and calls `save` or `restore` can't be released, and that includes README.md's example.**
- Input: run `stet new logger tool`, and delete the starter's src/rules.stet, src/main.tests and test/. Run `stet add DIR station/particles` there, put README.md's example in src/main.stet unchanged, and run `stet release`.
- Right answer: it writes out/main, which prints the line that README.md gives. SPEC.md asks for a package that other programs import, that's how README.md says to add it, and README.md says that "the package has no unproved guards".
- What it did: it exited with 1, saying "FAILED: 33 errors. Nothing was built." Each error is an unproved guard in the package, in layout.stet, particles.stet, backlog.stet or saving.stet. The first is "backlog.stet:31:1: error: unproved: This value may not satisfy its `where` clause, and `must only panic explicitly` covers it. This is in package `station/particles`. Its author needs to fix it."
- A program that only makes an averager and saves it gets 15 errors, and one that restores gets 12. The example fails at the sizes that the package is proved for too: `<1, 1>`, `<3, 5>`, `<16, 13>` and `<32, 168>`. So does a library for C firmware, with `--lib c`. A program that makes the other calls, and neither saves nor restores, is released.
- Nothing warns of it earlier. `stet build`, `stet prove --thorough` and `stet prove deps` pass in that program, and `stet release` passes in this folder, for the package and for the demo.
- It came with saving: README.md's example is released at b84d443, and refused at 097b5ae.
- It didn't help to give the caller `must only panic explicitly`, `must not panic`, `claim never panics` or a copy of proofs/. Copying the package's source files into the program, and importing them by path, did give a working release.

### For the owner to decide
These go on from the five above.

6. **Air that's denser than the peak is reported as cleaner air, and isn't capped.** README.md says that "a minute beyond that peak" is capped, but that's only so of raw counts above the peak's. By its own formula, raw counts fall again as true ones pass the peak, which is 10,000,000 a minute with the example's beam. At 100%, a true 20,000,000 (raw 2,706,705) gave a valid hour of 4,063,755.7, and a true 100,000,000 (raw 4,539) gave 4,541.1, with no minute capped. Counts alone can't tell these from clean air, so only the counter's saturation flag can. README.md doesn't say that a station depends on that flag.
7. **One worn-out area of flash stops all uploads, and README.md's loop logs nothing.** With each write to the second area failing from 07:30, it uploaded nothing for the 72 hours that were tried, though the first area and the uplink worked. `lost_hours()` reached 48, and a reboot then took it back to 0, and left just 31 minutes of the 72 hours. NOTES.md says that uploads stop, and the demo logs the failure. A save each minute writes each area about 260,000 times a year, so wear is likely.
8. **Lowering the capacity can lose every hour, if the areas shrink with it,** as the example's `Flash` would. With 20 hours waiting, restoring as `Averager<3, 12>` from whole areas lost 8, as README.md says. From areas of the new `max_save_size()`, both were `:damaged`.
9. **A counter that stamps minutes by its own fast clock ends up with none accepted.** README.md says to use one clock, but "What's proved" allows a counter that's a second a minute fast. With such a counter, `record` took the first 60 minutes, and logged the next 240 as in the future. The same happens whenever the stamps get over a minute ahead.
