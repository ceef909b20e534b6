# Flying Lantern Formations

`lanterns` plans a light show for a fleet of simulated drones, and checks that it's safe to fly. You
draw pictures in the sky as colored points, and say how close and how fast the drones may fly. You
get a small flight file for each drone, views of what the audience would see, and a report.

## How a show is planned

The drones start dark on their **pads**, which are places on the ground, two separations apart in a
square around the origin. They launch, form each picture in turn, and land on the pads again. Each of
those flights from one formation to the next is a **transition**. If a picture has fewer points than
there are drones, the rest are its **spares**, which wait nearby in the dark.

For each transition, the planner matches drones to places by an auction, and sends them straight
there. Where two would come too close, it gives one a delay or a detour. If the formations are too
tight even for that, they spread out before the trip and close up after it, which is called
**swelling**.

Each drone's flight is then packed into a file of curves. An **audit** plays those files in lockstep,
at 32 **ticks** a second, and accepts the show only if every tick keeps your limits.

## Your first show

This is examples/kite.show, in which 40 drones form a sun and then a kite:

    # Lengths are in meters. x is to the right, y is away from the audience, and z is up.
    drones 40
    separation 1.5
    speed 8

    picture sun
      ring 0 0 20 6 20 #ffd84a
      point 0 0 20 #ffffff

    picture kite
      fly 10
      hold 3
      travel #ffc000
      ink r #ff3018
      grid -4 0 28 2
      row ..r..
      row .rrr.
      row rrrrr
      row .rrr.
      row ..r..
      line 0 0 18  6 0 10  6 #ff8a1e #2040ff

Build the program, and plan the show into a folder:

    stet build && cp tmp/main tmp/lanterns
    tmp/lanterns plan examples/kite.show tmp/kite

It prints this report, and puts the flights in tmp/kite/flights and the views in tmp/kite/views:

    1. launch -> sun: ok, flies 6 s from 0 s
    2. sun -> kite: ok, flies 10 s from 11 s, 2 delayed
    3. kite -> landing: ok, flies 6 s from 24 s
    accepted: 40 drones, 30 s, 961 ticks checked, largest flight 174 bytes

Each numbered line is a transition. The second one starts 11 s into the show and lasts 10 s, and two
of its drones were given a delay. For a larger show, try examples/festival.show, which has 300 drones
and six pictures.

## Reading a rejected report

Add the line `fly 3` under `picture sun`, which leaves too little time for the launch, and plan the
show again:

    1. launch -> sun: UNSOLVED, flies 3 s from 0 s
       at tick 48 (1.5 s), drone 11 flies at 13.336 m/s, and the limit is 8.000
       fly 6 would be enough
    2. sun -> kite: ok, flies 10 s from 8 s, 2 delayed
    3. kite -> landing: ok, flies 6 s from 21 s
    rejected: 1 of 3 transitions unsolved

A transition is `UNSOLVED` if a rule is broken during it, or while the picture after it is held. Below
it is its worst fault of each kind, with the time since the start of the show. A rejected plan still
gets its report and views, where each fault has a ring around it. It gets no flights, and those of an
earlier plan in the folder are removed.

After the faults, `plan` gives one of three kinds of advice:

- `fly N would be enough` means that you can give that picture `fly N`. Here, `fly 6` gets the show
  accepted. N is no longer than the transition takes with no `fly`, though less may do.
- `it may need N s` means that the move may take longer than the 600 s that a transition can have.
  Shorten the move, or raise the speed limits.
- `the area may be too tight` means that the planner found no time that works. See "The flight area"
  below.

## Writing a show

A show's settings come first, and then its pictures. `drones`, `separation` and `speed` are required,
and the other settings are optional.

| Before the first picture | What it sets |
|-|-|
| `drones N` | The fleet has from 1 to 4000 drones. |
| `separation M` | This is the least distance between drones, from 0.1 to 10. |
| `speed M` | This is the top speed in meters a second, from 0.1 to 16 times the separation. |
| `climb M`, `descent M` | These limit the vertical speed. |
| `audience X Y Z` | The views are seen from here. It's only a viewpoint, and only a flight area keeps drones away from it. |
| `fence X Y X Y X Y ...` | No drone goes outside this outline. It's convex, with 3 to 16 corners within 1 km along each axis, listed either way round. |
| `ceiling M` | No drone goes higher than this, which is from 0.1 to 1000. |
| `floor M` | A drone that's lower than this, which is from 0.1 to 1000, is exactly over a pad, so drones take off and land vertically. |
| `travel COLOR` | This is the travel color of every transition that has none of its own, including the launch and the landing. |

| In a picture | What it does |
|-|-|
| `picture NAME` | This starts a picture. A name has letters, digits, `-` and `_`. |
| `fly S` | The transition to it takes this many whole seconds, from 2 to 600. Without this, the planner chooses. |
| `hold S` | It's shown for this many whole seconds, up to 3600. The default is 5. |
| `travel COLOR` | Drones show this travel color on their way to it. `#000000` is a blackout. |
| `point X Y Z COLOR` | This draws one point. It has to be within 1 km of the origin along each axis, and not underground. |
| `line X Y Z X Y Z COUNT COLOR [COLOR]` | This draws evenly spaced points, which can shade to a second color. |
| `ring X Y Z RADIUS COUNT COLOR [TILT]` | This draws a circle that faces the audience, or is level at a tilt of 90. |
| `ink CHAR COLOR`, `grid X Y Z SPACING`, `row CELLS` | These draw rows of characters, from the top left corner down. `.` is blank. |

**A travel color** takes the place of the dimming that lit drones otherwise get between pictures.
Drones fade evenly to it in the first second, keep it at full strength, and fade to the color that
they arrive in during the last second. So with `fly 2` it's reached for one tick only. A drone that's
dark at both ends of the transition stays dark. So spares show no travel color, and a drone on a
`#000000` point counts as dark. The color changes no path, time or report, and `check` doesn't compare
it with the show's text.

**Acceleration isn't limited.** Drones ease in and out of every move, but nothing checks by how much.
The festival reaches about 1 g, and a fast show can be accepted with many times that.

## The flight area

The fence, the ceiling and the floor make up a show's flight area. They hold for every drone, lit or
dark, and a place exactly on one keeps it. A pad outside the fence, or a picture's point beyond any of
the three, is bad input. The festival fits in this area:

    fence -36 -30 36 -30 36 30 -36 30
    ceiling 63
    floor 10

Its report then ends with a line that covers every drone on every tick, rounded down:

    area: highest 62.000 m, nearest to the fence 1.800 m

**Time.** The first picture's `fly` includes the climb to the floor. In an area, a report says `fly N
would be enough` only once the planner has solved the transition in that time. If it has found no
such time, it says `the area may be too tight`. That's likeliest when a picture's points are barely a
separation apart and it spans the area, so that it can't swell.

**The search may miss a solution,** so an area that's called too tight may have room. That goes for
the landing too, which has no `fly` to try. If the search fails in the time that you gave, the planner
tries its own pace and the 12 shortest times that the speed limits allow, or fewer for a large fleet
or a long trip. If a quicker one works, the drones arrive early and wait. So once a transition is
solved in one of those times, or in an advised one, more time never breaks it.

**Spares** wait in a wall behind the picture if all of it fits, and otherwise at free places near the
picture's middle or over the pads.

## Commands and files

    tmp/lanterns plan examples/festival.show tmp/festival --film
    tmp/lanterns check examples/festival.show tmp/festival
    tmp/lanterns trace tmp/festival/flights/drone-0001.flight

`plan` plans a show, `check` audits a folder's flight files against a show, and `trace` prints one
flight as CSV. The exit code is 0 for an accepted show, 1 for a rejected one, and 2 for bad input or a
file that can't be read or written. Bad input leaves an earlier plan in the folder untouched, with its
report and flights.

`plan` writes these files into the folder, in place of an earlier plan's:

| File | What it has |
|-|-|
| `report.txt` | The report that `plan` prints. |
| `flights/drone-NNNN.flight` | Each drone's flight, only if the show is accepted. src/flight_file.stet gives the format. |
| `views/picture-NN-NAME.png` | Each picture, as the audience sees it. `--width` sets the size, which is 1280 by default. |
| `views/trails-NN-NAME.png` | A long exposure of each transition, with a ring around each fault. |
| `views/site.png` | If the show has a flight area, a map for the permit, with y up the page. It has the fence in orange, the pads in green, every drone's path in blue, a red ring at each fault, and a scale. |
| `views/film.png` | With `--film`, the whole show as an animated PNG, which a browser can play. |

The audience's views share one frame, which faces the middle of all the pictures. It widens to take in
points up to 80° to each side of that line, and as far above and below. With its margin, its widest
angle is 170° across and 163° high. For each picture with a point that's still outside it, `plan`
prints a line on standard error, such as `lanterns: picture sun has 3 points out of view`. That
changes neither the report nor the exit code.

## Planning time and flight sizes

**Planning time.** The festival is planned in under a second, and its largest flight is 506 bytes. The
largest fleet, 4,000 drones, takes from ten seconds to a few minutes. It needs about 1 GB for a
10-minute transition, and one transition is planned on each core at once. A long `fly` adds little: a
crowded show of 4,000 takes about 20 s, and 30 s with `fly 600`. Failing is slowest. That takes about
3 minutes in a tight area, and 5 with too little time for a trip of over a kilometer.

**Flight sizes.** With 300 drones and 30 pictures in 15 minutes, a flight fits in 4,096 bytes as long
as its curves average at most 100 bytes a transition. That's about five curves, which is what the
planner aims for, however crowded the pictures are. A curve lasts ½, 1, 2, 4 or 8 s, and usually takes
16 to 22 bytes, or up to 28 if it covers more than 25 m or so along each axis. So such a show can still
be too large if most of its transitions are:

- long, slanting trips in times that take five curves or more, such as `fly 27`. With 30 straight
  trips of 1.5 km, a flight has 4,216 bytes. A multiple of 8 s takes the fewest curves.
- swellings in barely enough time, which can take a dozen curves. A longer `fly` helps.

No flight of such a show can reach 20 KB. Longer shows have larger flights, and none is refused for
its size. The report gives the largest.

## What's proved

`stet prove` proves what follows. It's about the show and the flights as the program has read them,
and reading them correctly is only tested. Only unpacking a flight file is proved never to crash.

### For any flight files, whoever wrote them

**If a show is accepted:**

- On every tick all drones keep the separation and the three speed limits, and none is below the
  ground.
- On every tick all drones are inside the fence and no higher than the ceiling, and any that's below
  the floor has exactly some pad's x and y.
- On every tick of each picture's hold, each point has exactly one drone, in its color, and every
  other drone is dark.
- A drone that's dark at both ends of a transition is dark all through it.
- Every drone starts and ends dark, alone on a pad on the ground, and stays so after the landing.
- No two drones collide between ticks. If they fly straight from one tick's place to the next, they
  keep at least 86% of the separation.

**In a report, even on a rejected show:**

- Every transition has one entry, in order. It says `UNSOLVED` if one of the rules above is broken
  on a tick of that transition or of the hold after it, and `ok` if none is.
- After those entries, it says `accepted` if every transition is `ok`, and otherwise `rejected`.
- Each fault that the audit finds is real: on that tick, in that transition, for those drones or that
  point, and by that amount, which for the fence is rounded up. Putting it into words is only tested.

**For each file:**

- Playing it puts the drone on its curves on every tick, to the nearest millimeter, with no drift.
- Unpacking never crashes or hangs, whatever the bytes.

### For the commands

- `plan` saves flights only if those same bytes were accepted for your show. It exits with 0 only
  once it has saved them all in your folder.
- It clears away an earlier plan before it saves flights or a report, and never once the flights are
  saved. Which files that removes is only tested.
- `check` exits with 0 only if the flights that it read from your folder were accepted for your show.
- When either accepts or rejects a show, what it prints is the report of that audit.

### For the planner's fades

A fade is a change in a drone's light. This is proved of the fades that the planner makes for one
drone in one transition:

- They end on time, in the color that the drone arrives in.
- If the drone is dark at both ends, they keep it dark.
- Otherwise, if they're given a travel color, they show it from a second after the start to a second
  before the end.

Giving them the right travel color, and joining them into a flight, are only tested.

## What's checked on every run

The rest of the planner isn't proved. Its packed flights are audited each time, so a slip there
can't get an unsafe show accepted. The audit doesn't check travel colors or dimming: between
pictures, a drone that's lit at either end may show any color and still be accepted.

## What's only tested

`stet test --scripts` runs the tests. They check these things, which aren't proved:

- That the auction finds the least total squared distance, and that delays and detours clear the near
  misses.
- That "fly N would be enough" is true. Generated shows, and two of 300 drones, are planned again with
  the times in their reports, and have to be accepted.
- That N is no longer than the planner's own time, and that more time doesn't break a solved transition.
- That a long `fly` adds little to the planning. slow/spare_time.py, which is run by hand, tries it with
  4,000 drones.
- That each picture is wholly in its view, or `plan` says that it isn't.
- That the planner finds a plan at all, keeps to the area and finds room for spares.
- That the festival lasts at most 106 s, or 105 s in its area, and that its flights match stored
  checksums when it needs no delay, detour or swelling.
- That each transition gets its own travel color and fades evenly to and from it, and that nothing
  else changes. Generated shows are planned with and without, and compared with a model on every tick.
- The figures in a report's `area:` line. test/second_opinion.py works them out too.
- That flights stay small. They have to fit in 4 KB for ten crowded shows of 300 drones and 30
  pictures, one of them in an area, and for one with three 10-minute transitions.
- That a report gives the worst fault of each kind, which is compared with a plain model, and how it
  words its faults, its times and its totals.
- That unpacking undoes packing, that a damaged file is refused, and that files which fit the show
  aren't. test/second_opinion.py also reads the files of a 300-drone show and checks every tick, with
  an area and without, using none of the program's code.
- That a folder with a report has that report's flights, even after a kill, a power cut or two
  commands at once.
- Reading a show's text, the layout of the pads, the views, what `trace` prints, the files' names,
  and which files are cleared away.
