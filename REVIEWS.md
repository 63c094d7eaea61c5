# Reviews

## 2027-01-08, at c80f20d
**No bug found.**

### What was tried
All of it ran on the built program.
- 36,000 random commands, in series of six on 6,000 rigs, against a separate model of the poses and of which line each comment belongs to. The rigs had nested instances, overrides, omissions and wrapped comments, every unit and notation, angles just beside gimbal lock, and tolerances from 1e-9 to 0.1. Runs were also reversed and applied twice.
- 12,000 runs that measure very nearly what's already there, of which about 6,800 had no ring or pair. Those were applied twice, reported, and repeated with tabs, CR LF and a byte-order mark. About 2,100 were then reset, once and twice.
- By hand: odd numbers and line breaks in an option, parts named `position` and `omit`, a file or a run given twice over, a folder, a full disk, and a reset of a part that was moved out and back.
- A run of 20,000 blocks on 60,000 parts. It takes 4 s with whole paths and 23 s with short names, where 2,000 blocks take 0.2 s.

### For the owner to decide
Each of these is as README.md or NOTES.md allows, but could hurt a user.
1. **Sending the output to the input file loses it.** `mounts reset van.rig left/plate > van.rig` leaves an empty file, and says only `line 1: the file has no vehicle`. There's no way to edit in place, so this is an easy slip.
2. **A void calibration's comments outlive it, and end up beside the next one.** Take an override with `# calibrated 3 Jan, serial 4411` above `position 0 0 1.52 in  # +-0.01 mm`. After `reset` and a new `calibrate`, both comments sit directly below the new laser's numbers, and read as if they were about them. This bears on the open question in NOTES.md.
3. **A part that's moved out of an instance and back can't follow the drawing again.** It gets an `omit` and a block of its own, with the assembly's numbers copied in. `reset` refuses it, so only an edit by hand undoes the move.
4. **A run that's cut short between blocks is applied as far as it goes.** `head -n 8 examples/jan.run` is a valid run. It shifts `right` by 3.162 mm, where the whole run gives 2.236 mm, since `chin` isn't corrected first. Nothing marks a run's end.
5. **Moves add up past the tolerance.** Moving a scanner along 40 mounts, each 0.0009 mm from the last, shifted it by 0.035 mm, at a tolerance of 0.01 mm. That took a contrived rig.
6. **A small file can take all the memory.** Twenty assemblies that each use the next twice are 1 KB, and `locate` takes 2 GB on them. Each further one doubles that.

## 2027-01-08, at d31d2b4
**Two bugs found.** Both break rule 5 in NOTES.md. Neither moves a part, and both exit with 0.

### 1. Where tabs and spaces are mixed, a comment is parted from its line
Save this, and run `unexpand --first-only` on it. That turns line 4's 32 spaces into four tabs and changes nothing else, as an editor that fills indents with tabs would.

```
vehicle van {
  mount roof {
    position 1200 0 1850 mm     # taped before the rack went on,
                                # so this is 5 mm too low
    scanner laser {
    }
  }
}
```

Then run `mounts move FILE laser --under van`.

**The right answer** leaves both comment lines on the roof's position, as the program does for the file with spaces. NOTES.md says that a comment goes on through the lines below it that are indented further than the next part, and four tabs are further than four spaces at any tab width from 2 up.

**The program** takes half of the sentence away with the laser, so the roof's warning now reads as if it were about the laser:

```
vehicle van {
  mount roof {
    position 1200 0 1850 mm     # taped before the rack went on,
  }

				# so this is 5 mm too low
  scanner laser {
    position 1.2 0 1.85 m
  }
}
```

It shows in three other ways:
- On the same file, `calibrate FILE roof --rotation "rpy 0 0 1 deg"` puts the new line between the comment's two halves.
- With such a comment directly above an override, `reset` leaves the emptied override behind. With spaces, it's removed.
- In a file that's indented with tabs, put `# On loan until March.` after eight spaces, between a `position ... # taped` and a `scanner laser {` that each have two tabs. At a tab width of 4 all three line up, but moving the laser leaves its comment behind.

### 2. An `axis-angle` line has numbers changed that didn't have to change
This one is small: the rotation is right.
- A part has `rotation axis-angle 0 0 1 -90 deg`, and is calibrated with `--rotation "rpy -90 0 0 deg"`. **The right answer** is `1 0 0 -90 deg`, since the angle can stay. **The program** writes `-1 0 0 90 deg`.
- A part has `rotation axis-angle 1 1 0 180 deg`, on a mount with `rpy 0 0 180 deg`, and is moved under the vehicle. **The right answer** changes one sign, as in `-1 1 0 180 deg`, since an axis may have any length. **The program** writes `-0.707107 0.707107 0 180 deg`. If a new axis is meant to have a length of 1, NOTES.md doesn't say so.

### What else was tried
All of it ran on the built program, and found nothing more.
- About 295,000 edits, in series of up to eight, on files with ragged indents, Unicode spaces, NULs, mixed line breaks, damaged bytes, and parts named `uses`, `override` or after the vehicle. None panicked or was refused for an unexpected reason, and each calibration, run and reset changed nothing when it was repeated. This didn't judge where comments went.
- About 95,000 each of three cases with a known answer: a move to round angles in `rpy` and all twelve orders, counting the numbers that change; `locate`'s output pasted back in, in every notation and beside gimbal lock; and a run that's on its limit or 0.001 to either side, in every unit of length.
- By hand: examples/van.rig cut short at every byte, a link, a pipe, closed input and output, UTF-16, odd spellings of numbers, and mirrored and nearly singular matrices.
- Moves at the limit on nesting, a run of 998 blocks on a chain that deep (4 s), and edits among 50,000 parts and 150,000 comments (0.5 s).

### For the owner to decide
These add to the six in the review above.
1. **A part that's commented out leaves with its neighbor.** Put `# scanner spare {`, its position and `# }` directly above `scanner laser {`, and move the laser. The spare goes too, with numbers that are relative to its old parent. Whoever uncomments it gets it in the wrong place.
2. **Renaming a part of an instance cuts it off from the drawing.** `move examples/van.rig left/plate --under left --as base` writes an `omit` and copies the plate's position in, though its parent is the same. `reset` then refuses it.
3. **A Unicode line separator hides a statement, as a lone CR once did.** With `# surveyed`, U+2028 and `position 1 2 3 m`, `locate` gives `0 0 0 m` and exits with 0. It only matters in an editor that shows that character as a line break.
