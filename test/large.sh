#!/bin/sh
# Runs each command on a very wide rig, and on the deepest one that's allowed, and then goes deeper.
set -eu

awk 'BEGIN {
  print "assembly pod {\n bracket plate {\n  scanner laser {\n   position 0 0 1 in\n  }\n }\n}"
  print "vehicle van {"
  for (i = 0; i < 20000; i++) {
    print " # pod " i "\n mount m" i " uses pod {"
    print "  position " i " 0 0 mm\n  rotation rpy 0 0 " (i % 4) * 90 " deg\n }"
  }
  print "}"
}' > wide.rig

test "$("$PROGRAM" list wide.rig | wc -l)" -eq 60001
"$PROGRAM" move wide.rig m7/plate/laser --under m19999 > moved.rig
# The new offset isn't a round number of inches, so x is only right to within the tolerance.
"$PROGRAM" locate moved.rig m19999/laser | awk '
  $1 == "position" { is_right = ($2 - 0.007) ^ 2 <= 0.00001 ^ 2 && $3 == 0 && $4 == 0.0254 }
  END { exit !is_right }'
"$PROGRAM" calibrate wide.rig m9/plate --relative-to van --position '1 2 3 m' > calibrated.rig
"$PROGRAM" locate calibrated.rig m9/plate/laser | grep -qx 'position 1 2 3.0254 m'
"$PROGRAM" reset calibrated.rig m9/plate | cmp - wide.rig

# Each pod is measured from the next, which the run also moves.
awk 'BEGIN {
  for (i = 0; i < 1000; i++) {
    print "measure m" i "/plate/laser from m" i + 1 "/plate/laser {"
    print " position 0 0 1 mm\n adjust m" i "\n}"
  }
}' > wide.run

"$PROGRAM" apply wide.rig wide.run > applied.rig
"$PROGRAM" locate applied.rig m0 | grep -qx 'position 1 0 1 m'
test "$("$PROGRAM" apply wide.rig wide.run --report | wc -l)" -eq 3000

awk 'BEGIN {
  print "vehicle van {"
  for (i = 1; i < 1000; i++) print "link p" i " {\nposition 0 0 1 m\nrotation rpy 0 0 1 deg"
  for (i = 0; i < 1000; i++) print "}"
}' > deep.rig

test "$("$PROGRAM" list deep.rig | wc -l)" -eq 1000
"$PROGRAM" move deep.rig p999 --under van > moved.rig
grep -qx 'position 0 0 999 m' moved.rig
grep -qx 'rotation rpy 0 0 -81 deg' moved.rig
"$PROGRAM" calibrate deep.rig p999 --relative-to van --position '0 0 1000 m' > calibrated.rig
grep -qx 'position 0 0 2 m' calibrated.rig

awk 'BEGIN {
  for (i = 999; i > 0; i--) print "measure p" i " from van {\nposition 0 0 " 2 * i " m\n}"
}' > deep.run

test "$("$PROGRAM" apply deep.rig deep.run | grep -cx 'position 0 0 2 m')" -eq 999

# Calibrating the deepest part of an instance writes 998 overrides, and a reset removes them all.
awk 'BEGIN {
  print "assembly arm {"
  for (i = 2; i < 1000; i++) print "link p" i " {\nposition 0 0 1 m"
  for (i = 1; i < 1000; i++) print "}"
  print "vehicle van {\nmount p1 uses arm {\n}\n}"
}' > arm.rig

"$PROGRAM" calibrate arm.rig p999 --position '0 0 2 m' > calibrated.rig
test "$(grep -c override calibrated.rig)" -eq 998
"$PROGRAM" reset calibrated.rig p999 | cmp - arm.rig

# Far past the limit on nesting, a file is refused before it can overflow the stack.
expect_too_deep() {
  code=0
  "$PROGRAM" list "$1" 2> err || code=$?
  test "$code" -eq 2
  grep -q 'nested more than 1000 deep' err
}

awk 'BEGIN { print "vehicle van {"; for (i = 0; i < 200000; i++) print "link p {" }' > blocks.rig
expect_too_deep blocks.rig

awk 'BEGIN {
  for (i = 0; i < 100000; i++) print "assembly a" i " {\n link p uses a" i + 1 " {\n }\n}"
  print "assembly a100000 {\n}\nvehicle van {\n}"
}' > assemblies.rig
expect_too_deep assemblies.rig

# Here neither the blocks nor the assemblies are too deep by themselves.
awk 'BEGIN {
  for (i = 0; i < 400; i++) {
    print "assembly a" i " {"
    for (j = 0; j < 400; j++) print "link p {"
    print "link p uses a" i + 1 " {"
    for (j = 0; j < 402; j++) print "}"
  }
  print "assembly a400 {\n}\nvehicle van {\n}"
}' > both.rig
expect_too_deep both.rig
