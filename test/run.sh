#!/bin/sh
# Tests the output and exit codes of the built program, $PROGRAM. It runs in an empty folder.
set -eu

# Runs a command, saves what it prints in the files out and err, and checks its exit code.
expect_exit() {
  expected_code=$1
  shift
  code=0
  "$@" > out 2> err || code=$?
  if [ "$code" != "$expected_code" ]; then
    echo "$*: expected exit code $expected_code, but got $code: $(cat err)"
    exit 1
  fi
}

expect_text() {
  grep -qF -- "$2" "$1" || { echo "expected '$2' in $1, but got: $(cat "$1")"; exit 1; }
}

show="$(dirname "$0")/../examples/festival.show"

expect_exit 0 "$PROGRAM" plan "$show" festival --width 320
expect_text out 'accepted: 300 drones'
cmp out festival/report.txt
test -s festival/views/picture-01-lantern.png

expect_exit 0 "$PROGRAM" check "$show" festival
expect_exit 0 "$PROGRAM" trace festival/flights/drone-0300.flight
expect_text out 'tick,x,y,z,color'

# The same show always gets the same flights.
expect_exit 0 "$PROGRAM" plan "$show" again --width 16
diff -r festival/flights again/flights
test ! -e festival/views/site.png

# The festival fits its permit, but the flights that were planned without it don't.
printf 'fence -36 -30 36 -30 36 30 -36 30\nceiling 63\nfloor 10\n' | cat - "$show" > permit.show
expect_exit 0 "$PROGRAM" plan permit.show permit --width 320
expect_text out 'area: highest 62.000 m, nearest to the fence 1.800 m'
test -s permit/views/site.png
expect_exit 0 "$PROGRAM" check permit.show permit
expect_exit 1 "$PROGRAM" check permit.show festival
expect_text out 'is 3.893 m outside the fence'
expect_text out 'below the floor, away from the pads'

seconds() { sed -n 's/^accepted: 300 drones, \([0-9]*\) s.*/\1/p' "$1/report.txt"; }
test "$(seconds festival)" -le 106
test "$(seconds permit)" -le 105

# With less separation, the festival needs no delay, detour or swelling. Such paths never change.
expect_straight_plan() {
  sed 's/^separation 1.5/separation 1/; s/fly 16/fly 333/' "$1" > roomy.show
  expect_exit 0 "$PROGRAM" plan roomy.show roomy --width 16
  test "$(cat roomy/report.txt roomy/flights/* | cksum)" = "$2"
}

expect_straight_plan "$show" "1791336762 262804"
expect_straight_plan permit.show "1229265635 277599"

# A travel color changes the trails and the film, but not the report, the pictures or the site view.
echo 'travel #ffc000' | cat - permit.show > gold.show
expect_exit 0 "$PROGRAM" plan permit.show dimmed --width 320 --film
expect_exit 0 "$PROGRAM" plan gold.show gold --width 320 --film
cmp dimmed/report.txt gold/report.txt
for view in $(ls dimmed/views); do
  case $view in
    trails-* | film.png) expect_exit 1 cmp "dimmed/views/$view" "gold/views/$view" ;;
    *) cmp "dimmed/views/$view" "gold/views/$view" ;;
  esac
done

# The festival's flights are too fast for a stricter show.
sed 's/^climb 5/climb 2/' "$show" > strict.show
expect_exit 1 "$PROGRAM" check strict.show festival
expect_text out 'launch -> lantern: UNSOLVED'

expect_exit 2 "$PROGRAM" trace missing
expect_text err 'no such file or folder'

expect_exit 0 "$PROGRAM" --help
expect_text out usage
