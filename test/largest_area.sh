#!/bin/sh
# Runs the largest fleet in a fence of 16 corners, and too thin a layer for the spares' wall.
set -eu

cat > fenced.show <<SHOW
drones 4000
separation 10
speed 160
fence 1000 200 950 650 650 950 200 1000 -200 1000 -650 950 -950 650 -1000 200 -1000 -200 -950 -650 -650 -950 -200 -1000 200 -1000 650 -950 950 -650 1000 -200
floor 950
ceiling 1000
picture edge
  line 200 1000 1000  650 950 1000  26 #ff0000 #0000ff
SHOW

"$PROGRAM" plan fenced.show out --width 3840 | grep -q '^accepted: 4,000 drones'
"$PROGRAM" check fenced.show out | grep -q '^area: highest 1000.000 m, nearest to the fence 0.000 m'
