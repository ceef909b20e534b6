# Flying Lantern Formations

`lanterns` plans a light show for a fleet of simulated drones. You draw pictures in the sky as
colored points. It matches drones to each picture by auction, adds delays and detours where paths
come too close, and packs each flight into a small file of curve segments. Then it plays those files
in lockstep, 32 ticks a second, and accepts the show only if every tick keeps your limits.

## Running it

    stet build && cp tmp/main tmp/lanterns
    tmp/lanterns plan examples/festival.show tmp/festival --film
    tmp/lanterns check examples/festival.show tmp/festival
    tmp/lanterns trace tmp/festival/flights/drone-0001.flight

`plan` writes these into the folder, in place of an earlier plan's:

| File | What it has |
|-|-|
| `report.txt` | A line for each transition. An unsolved one has its worst faults, and a time that would be enough if the planner found one. |
| `flights/drone-NNNN.flight` | Each drone's flight, only if the show is accepted. src/flight_file.stet gives the format. |
| `views/picture-NN-NAME.png` | Each picture, as the audience sees it. `--width` sets the size, which is 1280 by default. |
| `views/trails-NN-NAME.png` | A long exposure of each transition, with a ring around each fault. |
| `views/site.png` | If the show has a flight area, a map for the permit, with y up the page. It has the fence in orange, the pads in green, every drone's path in blue, a red ring at each fault, and a scale. |
| `views/film.png` | With `--film`, the whole show as an animated PNG, which a browser can play. |

The audience's views share one frame, which faces the middle of all the pictures. It widens to take in
points up to 80° to each side of that line, and as far above and below. With its margin, its widest
angle is 170° across and 163° high. For each picture with a point that's still outside it, `plan`
prints a line on standard error, such as `lanterns: picture sun has 3 points out of view`. That
changes neither the report nor the exit code.

`check` audits a folder's flight files against a show, and `trace` prints one flight as CSV. The exit
code is 0 for an accepted show, 1 for a rejected one, and 2 for bad input or a file that can't be read
or written. Bad input leaves an earlier plan in the folder untouched, with its report and flights.

The example has 300 drones and six pictures. It's planned in under a second, and its largest flight
is 506 bytes. The largest fleet, 4,000 drones, takes from ten seconds to a few minutes. It needs
about 1 GB for a 10-minute transition, and one transition is planned on each core at once. Spare time
adds little: a crowded show of 4,000 took 20 s, and 30 s with `fly 600`. Failing is slowest, and took
3 minutes in a tight area, and 5 with too little time for a trip of over a kilometer.

**Advice.** When a report says `fly N would be enough`, N is no longer than the transition takes with
no `fly`, though less may do.

**Flight sizes.** With 300 drones and 30 pictures in 15 minutes, a flight fits in 4,096 bytes as long
as its curves average at most 100 bytes a transition. That's about five curves, which is what the
planner aims for, however crowded the pictures are. A curve lasts ½, 1, 2, 4 or 8 s, and usually takes
16 to 22 bytes, or up to 28 if it covers more than 25 m or so along each axis. So such a show can still
be too large if most of its transitions are:

- long, slanting trips in times that take five curves or more, such as `fly 27`. With 30 straight
  trips of 1.5 km, a flight has 4,216 bytes. A multiple of 8 s takes the fewest curves.
- swellings with no time to spare, which can take a dozen curves. A longer `fly` helps.

No flight of such a show can reach 20 KB. Longer shows have larger flights, and none is refused for
its size. The report gives the largest.

## Writing a show

    # Lengths are in meters. x is to the right, y is away from the audience, and z is up.
    drones 40
    separation 1.5
    speed 8

    picture sun
      ring 0 0 20 6 20 #ffd84a
      point 0 0 20 #ffffff

    picture kite
      fly 10
      hold 3
      travel #ffc000
      ink r #ff3018
      grid -4 0 28 2
      row ..r..
      row .rrr.
      row rrrrr
      row .rrr.
      row ..r..
      line 0 0 18  6 0 10  6 #ff8a1e #2040ff

| Before the first picture | |
|-|-|
| `drones N` | From 1 to 4000. |
| `separation M` | The least distance between drones, from 0.1 to 10. |
| `speed M` | In meters a second, from 0.1 to 16 times the separation. |
| `climb M`, `descent M` | Optional limits on the vertical speed. |
| `audience X Y Z` | Optional. Where the views are seen from. It's only a viewpoint, and only a flight area keeps drones away from it. |
| `fence X Y X Y X Y ...` | Optional. No drone goes outside this outline. It's convex, with 3 to 16 corners within 1 km along each axis, listed either way round. |
| `ceiling M` | Optional, from 0.1 to 1000. No drone goes higher. |
| `floor M` | Optional, from 0.1 to 1000. A drone that's lower is exactly over a pad, so drones take off and land vertically. |
| `travel COLOR` | Optional. The travel color of every transition that has none of its own, including the launch and the landing. |

| In a picture | |
|-|-|
| `picture NAME` | Starts one. A name has letters, digits, `-` and `_`. |
| `fly S` | Whole seconds to reach it, from 2 to 600. Without this, the planner chooses. |
| `hold S` | Whole seconds to show it, up to 3600. The default is 5. |
| `travel COLOR` | The color that drones show on their way to it. `#000000` is a blackout. |
| `point X Y Z COLOR` | One point. It has to be within 1 km of the origin along each axis, and not underground. |
| `line X Y Z X Y Z COUNT COLOR [COLOR]` | Evenly spaced points, which can shade to a second color. |
| `ring X Y Z RADIUS COUNT COLOR [TILT]` | A circle that faces the audience, or is level at a tilt of 90. |
| `ink CHAR COLOR`, `grid X Y Z SPACING`, `row CELLS` | Rows of characters, from the top left corner down. `.` is blank. |

**A travel color** takes the place of the usual dimming between pictures. Drones fade evenly to it in
the first second, keep it at full strength, and fade to the color that they arrive in during the last
second. So with `fly 2` it's reached for one tick only. A drone that's dark at both ends of the
transition stays dark. So spares show no travel color, and a drone on a `#000000` point counts as
dark. The color changes no path, time or report, and `check` doesn't compare it with the show's text.

**Acceleration isn't limited.** Drones ease in and out of every move, but nothing checks by how much.
The example reaches about 1 g, and a fast show can be accepted with many times that.

## The flight area

The fence, the ceiling and the floor hold for every drone, lit or dark, and a place exactly on one
keeps it. A pad outside the fence, or a picture's point beyond any of the three, is bad input. The
festival fits in this area:

    fence -36 -30 36 -30 36 30 -36 30
    ceiling 63
    floor 10

Its report then ends with a line that covers every drone on every tick, rounded down:

    area: highest 62.000 m, nearest to the fence 1.800 m

**Time.** The first picture's `fly` includes the climb to the floor. In an area, a report says `fly N
would be enough` only once the planner has solved the transition in that time. If it has found no
such time, it says `the area may be too tight`. That's likeliest when a picture's points are barely a
separation apart and it spans the area, so that it can't swell.

**The search may miss a solution,** so an area that's called too tight may have room. That goes for
the landing too, which has no `fly` to try. If the search fails in the time that you gave, the planner
tries its own pace and the 12 shortest times that the speed limits allow, or fewer for a large fleet
or a long trip. If a quicker one works, the drones arrive early and wait. So once a transition is
solved in one of those times, or in an advised one, more time never breaks it.

**Spares** wait in a wall behind the picture if all of it fits, and otherwise at free places near the
picture's middle or over the pads.

## What's proved

These hold for any flight files, whoever wrote them. They're about the show and the flights as the
program has read them, and reading them correctly is only tested. So is that the planner finds a
plan at all. Only unpacking a flight file is proved never to crash.

**If a show is accepted:**

- On every tick all drones keep the separation and the three speed limits, and none is below the
  ground.
- On every tick all drones are inside the fence and no higher than the ceiling, and any that's below
  the floor has exactly some pad's x and y.
- On every tick of each picture's hold, each point has exactly one drone, in its color, and every
  other drone is dark.
- A drone that's dark at both ends of a transition is dark all through it.
- Every drone starts and ends dark, alone on a pad on the ground, and stays so after the landing.
- No two drones collide between ticks. If they fly straight from one tick's place to the next, they
  keep at least 86% of the separation.

**In a report, even on a rejected show:**

- Every transition has one entry, in order. It says `UNSOLVED` if one of the rules above is broken
  on a tick of that transition or of the hold after it, and `ok` if none is.
- After those entries, it says `accepted` if every transition is `ok`, and otherwise `rejected`.
- Each fault that the audit finds is real: on that tick, in that transition, for those drones or that
  point, and by that amount, which for the fence is rounded up. Putting it into words is only tested.

**The commands:**

- `plan` saves flights only if those same bytes were accepted for your show. It exits with 0 only
  once it has saved them all in your folder.
- It clears away an earlier plan before it saves flights or a report, and never once the flights are
  saved. Which files that removes is only tested.
- `check` exits with 0 only if the flights that it read from your folder were accepted for your show.
- When either accepts or rejects a show, what it prints is the report of that audit.

**A flight file:**

- Playing it puts the drone on its curves on every tick, to the nearest millimeter, with no drift.
- Unpacking never crashes or hangs, whatever the bytes.

**The fades that the planner makes for one drone in one transition:**

- They end on time, in the color that the drone arrives in.
- If the drone is dark at both ends, they keep it dark.
- Otherwise, if they're given a travel color, they show it from a second after the start to a second
  before the end.

Giving them the right travel color, and joining them into a flight, are only tested.

## What's checked on every run

The rest of the planner isn't proved. Its packed flights are audited each time, so a slip there
can't get an unsafe show accepted. The audit doesn't check travel colors or dimming: between
pictures, a drone that's lit at either end may show any color and still be accepted.

## What's only tested

- That the auction finds the least total squared distance, and that delays and detours clear the near
  misses.
- That "fly N would be enough" is true. Generated shows, and two of 300 drones, are planned again with
  the times in their reports, and have to be accepted.
- That N is no longer than the planner's own time, and that more time doesn't break a solved transition.
- That spare time adds little to the planning. slow/spare_time.py, which is run by hand, tries it with
  4,000 drones.
- That each picture is wholly in its view, or `plan` says that it isn't.
- That the planner keeps to the area and finds room for spares, and that a transition with no delay,
  detour or swelling gets the paths and the time that it always did.
- That each transition gets its own travel color and fades evenly to and from it, and that nothing
  else changes. Generated shows are planned with and without, and compared with a model on every tick.
- The figures in a report's `area:` line. The Python script below works them out too.
- That flights stay small. They have to fit in 4 KB for ten crowded shows of 300 drones and 30
  pictures, one of them in an area, and for one with three 10-minute transitions.
- That a report gives the worst fault of each kind, which is compared with a plain model, and how it
  words its faults, its times and its totals.
- That unpacking undoes packing, that a damaged file is refused, and that files which fit the show
  aren't. A Python script also reads the files of a 300-drone show and checks every tick, with an
  area and without, using none of the program's code.
- That a folder with a report has that report's flights, even after a kill, a power cut or two
  commands at once.
- Reading a show's text, the layout of the pads, the views, what `trace` prints, the files' names,
  and which files are cleared away.
