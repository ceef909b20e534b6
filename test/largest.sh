#!/bin/sh
# Runs the largest fleet, at the widest separation, to opposite corners of the sky.
set -eu

cat > largest.show <<SHOW
drones 4000
separation 10
speed 160
picture near
  line -1000 -1000 1000  1000 -1000 1000  201 #ff0000 #0000ff
picture far
  line 1000 1000 0  1000 1000 1000  101 #ffffff
SHOW

"$PROGRAM" plan largest.show out --width 3840 | grep -q '^accepted: 4,000 drones'
"$PROGRAM" check largest.show out | grep -q '^accepted: 4,000 drones'
"$PROGRAM" trace out/flights/drone-4000.flight | tail -n 1 | grep -q ',0.000,#000000$'
