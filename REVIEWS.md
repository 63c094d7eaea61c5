# Reviews

## 2027-01-08, at c80f20d
**No bug found.**

### What was tried
All of it ran on the built program.
- 36,000 random commands, in series of six on 6,000 rigs, against a separate model of the poses and of which line each comment belongs to. The rigs had nested instances, overrides, omissions and wrapped comments, every unit and notation, angles just beside gimbal lock, and tolerances from 1e-9 to 0.1. Runs were also reversed and applied twice.
- 12,000 runs that measure very nearly what's already there, of which about 6,800 had no ring or pair. Those were applied twice, reported, and repeated with tabs, CR LF and a byte-order mark. About 2,100 were then reset, once and twice.
- By hand: odd numbers and line breaks in an option, parts named `position` and `omit`, a file or a run given twice over, a folder, a full disk, and a reset of a part that was moved out and back.
- A run of 20,000 blocks on 60,000 parts. It takes 4 s with whole paths and 23 s with short names, where 2,000 blocks take 0.2 s.

### For the owner to decide
Each of these is as README.md or NOTES.md allows, but could hurt a user.
1. **Sending the output to the input file loses it.** `mounts reset van.rig left/plate > van.rig` leaves an empty file, and says only `line 1: the file has no vehicle`. There's no way to edit in place, so this is an easy slip.
2. **A void calibration's comments outlive it, and end up beside the next one.** Take an override with `# calibrated 3 Jan, serial 4411` above `position 0 0 1.52 in  # +-0.01 mm`. After `reset` and a new `calibrate`, both comments sit directly below the new laser's numbers, and read as if they were about them. This bears on the open question in NOTES.md.
3. **A part that's moved out of an instance and back can't follow the drawing again.** It gets an `omit` and a block of its own, with the assembly's numbers copied in. `reset` refuses it, so only an edit by hand undoes the move.
4. **A run that's cut short between blocks is applied as far as it goes.** `head -n 8 examples/jan.run` is a valid run. It shifts `right` by 3.162 mm, where the whole run gives 2.236 mm, since `chin` isn't corrected first. Nothing marks a run's end.
5. **Moves add up past the tolerance.** Moving a scanner along 40 mounts, each 0.0009 mm from the last, shifted it by 0.035 mm, at a tolerance of 0.01 mm. That took a contrived rig.
6. **A small file can take all the memory.** Twenty assemblies that each use the next twice are 1 KB, and `locate` takes 2 GB on them. Each further one doubles that.
