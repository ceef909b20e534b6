# Flying Lantern Formations

`lanterns` plans a light show for a fleet of simulated drones. You draw pictures in the sky as
colored points. It matches drones to each picture by auction, adds delays and detours where paths
come too close, and packs each flight into a small file of curve segments. Then it plays those files
in lockstep, 32 ticks a second, and accepts the show only if every tick keeps your limits.

## Running it

    stet build && cp tmp/main tmp/lanterns
    tmp/lanterns plan examples/festival.show tmp/festival --film
    tmp/lanterns check examples/festival.show tmp/festival
    tmp/lanterns trace tmp/festival/flights/drone-0001.flight

`plan` writes these into the folder, in place of an earlier plan's:

| File | What it has |
|-|-|
| `report.txt` | A line for each transition. An unsolved one has its worst faults, and a time that would be enough. |
| `flights/drone-NNNN.flight` | Each drone's flight, only if the show is accepted. src/flight_file.stet gives the format. |
| `views/picture-NN-NAME.png` | Each picture, as the audience sees it. `--width` sets the size, which is 1280 by default. |
| `views/trails-NN-NAME.png` | A long exposure of each transition, with a ring around each fault. |
| `views/film.png` | With `--film`, the whole show as an animated PNG, which a browser can play. |

`check` audits a folder's flight files against a show, and `trace` prints one flight as CSV. The exit
code is 0 for an accepted show, 1 for a rejected one, and 2 for bad input.

The example has 300 drones and six pictures. It's planned in under a second, and its largest flight
is 534 bytes. The largest fleet, 4,000 drones, takes from ten seconds to a few minutes.

## Writing a show

    # Lengths are in meters. x is to the right, y is away from the audience, and z is up.
    drones 40
    separation 1.5
    speed 8

    picture sun
      ring 0 0 20 6 20 #ffd84a
      point 0 0 20 #ffffff

    picture kite
      fly 10
      hold 3
      ink r #ff3018
      grid -4 0 28 2
      row ..r..
      row .rrr.
      row rrrrr
      row .rrr.
      row ..r..
      line 0 0 18  6 0 10  6 #ff8a1e #2040ff

| Before the first picture | |
|-|-|
| `drones N` | From 1 to 4000. |
| `separation M` | The least distance between drones, from 0.1 to 10. |
| `speed M` | In meters a second, from 0.1 to 16 times the separation. |
| `climb M`, `descent M` | Optional limits on the vertical speed. |
| `audience X Y Z` | Optional. Where the views are seen from. |

| In a picture | |
|-|-|
| `picture NAME` | Starts one. A name has letters, digits, `-` and `_`. |
| `fly S` | Whole seconds to reach it, from 2 to 600. Without this, the planner chooses. |
| `hold S` | Whole seconds to show it, up to 3600. The default is 5. |
| `point X Y Z COLOR` | One point. It has to be within 1 km of the origin along each axis, and not underground. |
| `line X Y Z X Y Z COUNT COLOR [COLOR]` | Evenly spaced points, which can shade to a second color. |
| `ring X Y Z RADIUS COUNT COLOR [TILT]` | A circle that faces the audience, or is level at a tilt of 90. |
| `ink CHAR COLOR`, `grid X Y Z SPACING`, `row CELLS` | Rows of characters, from the top left corner down. `.` is blank. |

## What's proved

These hold for any flight files, whoever wrote them. A flight here is what its file unpacks to, and
a drone's place is its Bézier curve's formula, rounded to a millimeter.

- If a show is accepted, then on every tick all drones keep the separation and the three speed
  limits, and none is below the ground.
- If a show is accepted, then on every tick of each picture's hold, each point has exactly one drone,
  in its color, and every other drone is dark.
- Drones that pass those checks can't collide between ticks either. If they fly straight from one
  tick's place to the next, they keep at least 86% of the separation.
- Playing by forward differencing gives exactly the formula's place on every tick, with no drift.
- `plan` saves flights only if those same bytes were audited and accepted, and `plan` and `check`
  exit with 0 only if their audit accepted.
- Unpacking a flight file never crashes or hangs, whatever its bytes.

## What's only tested

- The planner: that the auction finds the least total squared distance, and that delays and detours
  clear the near misses. Its work is audited on every run, so a slip there can't get an unsafe show
  accepted.
- That a good show isn't rejected, and that the report names each unsolved transition and its faults.
- That unpacking undoes packing, and that a damaged file is refused. A Python script also reads the
  files of a 300-drone show and checks every tick, with none of the program's code.
- Reading a show's text, starting and landing on the pads, the views, and reading and writing the
  folder's files.
