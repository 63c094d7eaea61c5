# Notes

## Open questions about the spec
- **Which file format?** SPEC.md names none, and gives no sample. The program reads a small one of its own, which README.md describes. Existing files would have to be converted.
- **Where is the "stated tolerance" stated?** We take it to be in the description, on a `tolerance` line. Without one it's 0.01 mm and 0.001 deg.
- **Is a calibration a pose or a correction?** We take it to be the part's measured pose, relative to its parent or to another part. So writing it in twice is the same as writing it in once.
- **May a part be moved out of one instance of an assembly?** We allow it, and change that instance alone, as a calibration does.

## Rules that must always hold
1. Giving a part a new parent doesn't move or turn it on the vehicle by more than the tolerance. Nor does it move, lose or add any other part.
2. A part is never placed under itself or its own descendant.
3. Calibrating or moving a part never changes the text of an assembly's definition.
4. After a calibration the part is where it was measured, and only what's mounted on it has moved with it.
5. No comment is lost, and a number that didn't have to change is spelled as it was.
6. A position means the same whichever units and rotation notation it's written in. A missing unit or an ambiguous name is refused, and never guessed.
