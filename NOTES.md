# Notes

## Rules that must always hold
1. A move doesn't shift or turn any part on the vehicle by more than the tolerance.
2. A part is never placed under itself or its own descendant.
3. No edit changes the text of an assembly's definition.
4. No edit loses or adds a part, and every part that it doesn't rewrite sits on its parent exactly as before.
5. A calibration or a run is applied whole or not at all: in the printed description, every one of its measurements holds within the tolerance. It rewrites only the measured part, or the carrier that a run's `adjust` names.
6. After a reset, the part sits on its parent exactly as its assembly has it, and follows any later change to that.
7. Applying a run or a reset to its own result changes nothing, and reordering a run's blocks never changes what's printed on standard output.
8. No comment is lost or parted from its line or part, or passed to another, however the file is indented. An edit never re-indents a line that it doesn't move.
9. A number that didn't have to change is spelled as it was. An edit that works out new angles never takes a line's middle angle out of its usual range, unless that's the only number on the line that changes, and a number that changes for this reason had to change.
10. A position means the same whichever units and rotation notation it's written in. A missing unit or an ambiguous name is refused, and never guessed.
11. A description or a run with a lone CR, U+0085, U+2028 or U+2029 is always refused.

## Other rules

### Reading a file
- Names and kinds have ASCII letters, digits, `_`, `.` and `-`, and don't start with `-`. A file is UTF-8, and its byte-order mark and CR LF line breaks are kept.
- A lone CR is reported ahead of any other mistake in the file, and a Unicode line break comes next, even in a file that isn't UTF-8. The message names the first line that has one, counting by LFs, and that line's first such character.
- Neither the vehicle nor an assembly has a position or a rotation.
- A quaternion or a matrix means the nearest rotation. Its length may be 0.01 from 1, or each of the matrix's numbers 0.01 from that rotation's. That's enough for numbers that are rounded to two places, but not always for those that are cut off there. If an edit turns the part, all such rounded numbers are brought up to the tolerance.
- So that a float's rounding can't hide an error, a number is at most 1,000,000 m or rad, and a tolerance or a run's `limit` is at least 1e-9 m and 1e-9 rad. That `limit` allows no figure but `0.000`. Parts nest at most 1,000 deep, counting the vehicle. An edit whose result would break one of these bounds is refused.

### Numbers and units
- A rewritten line keeps its units and its notation, even if it comes from an assembly. A line that a move has to add is in `m`, or in `rpy` and `deg`. One that a calibration adds is written as the measurement was.
- A number counts as unchanged if it's within a tenth of the tolerance. For an angle that's less if the part carries a long arm, and at most 0.001 rad on a line that has to be rewritten anyway. For an axis's numbers it's in proportion to the axis's length. A changed number gets as few decimals as will do.
- A measurement from the parent, in the line's own units and notation, is copied digit for digit. Any other is converted, and is never rounded more coarsely than the default tolerance allows.

### Angles and axes
- The usual range of an `rpy` or `euler` line's middle angle is -90 to 90 deg, or 0 to 180 in an order such as `zxz`, with the ends included. Whole turns don't count, so `350 deg` is in it. An end that's rounded, by up to 0.01 rad, is in it too: `1.571 rad` is, and `1.6 rad` isn't. So is an angle that was already written, if it's too close to an end to count as a change.
- If changing a line's middle angle alone gives the rotation, only it changes, so `rpy 0 80 0 deg` can become `0 100 0`. A line whose middle angle was already outside the usual range gets whichever angles keep the most numbers.
- An `axis-angle` line keeps its axis if the rotation is still about it. A new axis has a length of 1 or the old one's, and points either way, with the angle's sign to suit. The edit takes the form that changes the fewest numbers. On a tie it prefers a length of 1, and then the direction that's nearer the old axis.
- A new axis doesn't take the old one's length if a number would then be too large, or too small for a float to hold its digits. If writing the same rotation again would change a number that's on the edge of counting as unchanged, the line is rounded more finely in the first place.
- What `locate` prints, and a line that an edit works out and adds, have a middle angle in the usual range, and a length of 1 for an axis that's worked out. A calibration may write that angle a whole turn away, to suit a measurement that runs from 0 to 360.

### Comments and layout
- With no statement or part below it in its block, a wrapped comment has to be further in than the block's first. In a block that has none, that's the header's indent plus the step that the vehicle's first part is in by.
- The end of another line's wrapped comment doesn't move with the part below it, and nor do the comments in an assembly.
- A new line is indented as its block's first statement or part is. If that would take the end off a wrapped comment above it, it's indented as the code below it is, or as the override that it replaces was.
- A moved part goes last in its new parent, indented to fit, except for any line that's less far in than its header.
- A moved comment that would become the end of the one above it is lined up with the code below it. The end of a wrapped one that would no longer be far enough in goes two spaces further in than that code.
- Taking a part or a line out can leave the end of an unmoved wrapped comment no further in than the code that now comes next. That end stays directly below its line, with a blank line before any code, and a later edit doesn't know that it's wrapped.
- The comment on a line that a reset takes out stays in the line's place, at its indent. The comment lines above it and those that it's wrapped onto stay as they are.
- A move or a reset removes an override that it leaves empty or blank, unless it has a comment in it, on it or directly above it. The end of another line's wrapped comment doesn't count. If a reset has no line to take out, even an empty override stays.

### Moves, calibrations and resets
- The vehicle can't be moved or calibrated.
- Moving a part to the parent that it has, under the same name, prints the file unchanged. A move is refused if the new parent has another part of that name.
- A calibration is the part's measured pose, and not a correction. So writing it in twice is the same as writing it in once.
- Calibrating a part of an instance writes an override even if the measurement equals the assembly's value.
- A reset takes lines out of the vehicle's block alone. An override that's written inside an assembly is part of what the part goes back to.

### Runs
- A run's measurements are written in the order that `list` gives their rewritten parts, except that each is preceded by those that it waits for. New overrides are added in that order.
- A swing writes a position only if it changes it, so it doesn't pin one that it leaves alone.
- If applying a run again would change a line, its numbers are rounded more finely in the first place, even if a lone block then differs from `calibrate`. Each angle then suits the arm that the whole run gives its part, and a number that's just on the edge of counting as unchanged is changed. If floats are too coarse for that to help, the run is refused.
- The name after `adjust` is looked up among all the parts, and not only the carriers. One that doesn't carry the measured part is a refusal.
- `apply` reports a mistake in the description first, then one in the run, then the first block that's refused by itself, and then all the rings and pairs together. `--report` lifts only the limit. A message calls the file `-` "standard input".
- The report compares the description with the one that would be printed. A half rounds up, and the limit itself isn't rounded.
