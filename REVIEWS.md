# Reviews

## 2027-01-08, at 0ee1900

I found two bugs, and no way to get an unsafe show accepted.

### What I tried
- About 3,900 generated shows of 1 to 50 drones, with points exactly a separation apart, on the
  ground, on the fence and 1 km out, at the extremes of speed and separation. None panicked. In about
  1,900 I followed "fly N would be enough", and it was always true. I checked about 2,100 on every
  tick from `trace`, with a model of my own: separation, speeds, area, pictures, the `area:` line,
  travel fades, and the same paths and report without `travel`. All agreed.
- Odd text: a BOM, CRLF, bad UTF-8, `#` as an ink, pictures named `travel` and `landing`, huge
  numbers, and a missing, malformed or repeated `travel`.
- Files: flights cut short or swapped, 3,000 mutated ones with good checksums (no crash), links, a
  piped show, a report given as the show, a full standard output, and two plans at once in one folder.
- The festival's site view and gold trails, a close audience, and the film's chunks and length.
- Long crowded shows of 300 drones, and sheets, lines, a ring and an hour's hold with up to 4,000.

### Bug 1: a 15-minute show's flights don't fit in 4 KB
**Input:** `plan` the show that this Python prints.

    print("drones 300\nseparation 1.5\nspeed 8")
    for i in range(30):
        width, corner = [(20, "-20 0 41.6"), (30, "10 30 71.6")][i % 2]
        print(f"picture p{i}\nfly 25\nhold 4\nink w #ffffff\ngrid {corner} 1.6")
        print(f"row {'w' * width}\n" * (300 // width))

**Right answer:** no flight over 4,096 bytes. Rule 8 in NOTES.md, which must always hold, says "4 KB
for 300 drones and 30 pictures in 15 minutes".

**What it did:** it exited with 0 and no warning, and 163 of the 300 files are over 4,096 bytes.

    accepted: 300 drones, 891 s, 28513 ticks checked, largest flight 5770 bytes

All seven accepted shows of this kind that lasted at most 15 minutes broke the rule. Their largest
flights had from 4,933 to 6,395 bytes.

### Bug 2: a crowded transition with time to spare takes half an hour to plan
**Input:** `plan` the show that this Python prints. It has no flight area.

    print("drones 4000\nseparation 1.5\nspeed 8")
    print("picture a\nink w #ffffff\ngrid -60 0 85 1.5\n" + f"row {'w' * 80}\n" * 50)
    print("picture b\nfly 600\nink w #ffffff\ngrid -75 0 70 1.5\n" + f"row {'w' * 100}\n" * 40)

**Right answer:** a plan in "ten seconds to a few minutes", which README.md promises for 4,000 drones,
beside the memory for a 10-minute transition. It warns of longer only for failing in a tight area.

**What it did:** it printed nothing for 27 minutes, which was also its CPU time, and then accepted the
show. The same show took 106 s without `fly 600`, and 53 s with it and `separation 1`.

This one hadn't finished when I stopped it at 30 minutes. With `separation 0.34` and `speed 5.4`, it
took 91 s. Each time is from one run, with up to three others going on four cores.

    print("drones 4000\nseparation 0.5\nspeed 8")
    print("picture s\nink w #ffffff\ngrid -20 0 35 0.5\n" + f"row {'w' * 80}\n" * 50)
    print("picture l\nfly 600\nline -1000 900 100 1000 900 100 4000 #ffffff")

### Known gaps that could hurt, for the owner to decide
- **"The area may be too tight" can blame an area that has room.** This show's launch gets those
  words and no time. Yet the show is accepted with `fly` 8, 10, 14 or 15, though not with 7, 9, 11,
  12, 16, 20 or 30. So a designer may ask for a larger permit in vain, or break a show by giving it
  more time. NOTES.md allows it, since the search has a budget.

      print("drones 60\nseparation 1.5\nspeed 8\nceiling 17.5\nfloor 10")
      print("picture a\nink w #ffffff\ngrid -6.75 0 17.5 1.5\n" + "row wwwwwwwwww\n" * 6)

- **An unsolved landing can't be given another time.** Add `fence -10.5 -15.5 10.5 -15.5 10.5 15.5
  -10.5 15.5` to that show. Now the launch is solved, but the landing is "too tight", though the
  launch flown backward would do. The landing has no `fly` to try.
- **Much of the fleet may not show a travel color,** which is NOTES.md's open question. In the festival,
  with README.md's area and `travel #ffc000`, 117 of the 300 drones are dark in the launch and 158 in
  the landing. A drone that goes from its pad to a `#000000` point is dark too, though it's no spare.
- **Acceleration isn't limited.** At `speed 24`, a climb of 31 m with `fly 2` is accepted, at over 4 g.

## 2027-01-08, a second review, at 954e31e

I found one small bug, in the views, and no way to get a show accepted that breaks its limits. The
code hasn't changed since the review above, so its two bugs are still open.

### What I tried
- Rejected reports: `check` on about 2,900 plans, against lower speeds and a tighter area. All 15,934
  lines about speed, fence, ceiling and floor matched my own model in tick, drone, amount and wording.
- Rule 12: about 1,100 shows, against builds from before areas and before travel colors, run on one
  core. Flights, reports, views and films were the same to the byte.
- About 400 shows of 100 to 500 drones, with unequal speed limits, repeated pictures and fences of 3
  to 16 sides. None panicked, and "fly N would be enough" was true all 406 times.
- In 300 shows, every matching was as short as the Hungarian algorithm's, and each film showed each
  picture's still on the right tick. I also counted the lamps in the stills of about 75 shows.
- 150 plans sent SIGINT, SIGTERM or SIGKILL at a random time, and one that hit a limit on file size.
  No report was left beside wrong or missing flights.
- One plan inside another's folder, odd folder names, pipes and sockets in a folder, a file named
  `views`, the extremes of `--width`, and numbers such as `1,5`, `1e1` and `.5`.
- Crossed lines of 1,000 drones, where every matching ties, 450 pictures, 3,999 spares, and four
  crowded pictures of 4,000 drones with no `fly`, which took 21 s.

### Bug 3: a picture's view can be empty or cut off, with no warning
**Input:** `plan` this show, whose three pictures are all in front of the audience.

    drones 20
    separation 1.5
    speed 8
    audience 0 -50 2
    picture left
      ring -150 0 30 10 20 #ffd84a
    picture middle
      ring 0 0 30 10 20 #ffd84a
    picture right
      ring 150 0 30 10 20 #ffd84a

**Right answer:** 20 lamps in each view. README.md promises "Each picture, as the audience sees it",
and NOTES.md says that the views "share one frame, which fits the pictures". Neither gives a widest
angle, though a comment in the code does.

**What it did:** it exited with 0, and `picture-01-left.png` and `picture-03-right.png` show only sky
and ground. From 60 m back, each has 12 of its lamps, and from 70 m all 20. One picture alone can be
cut too: from `audience 0 -30 2`, `line -100 0 20 100 0 20 20 #ffd84a` shows 16 lamps.

### Known gaps that could hurt, for the owner to decide
- **Drones may fly through the audience.** The seat is only a viewpoint, and with no fence or floor
  nothing keeps drones from it. This show is accepted with no warning, though on tick 3993 drone 17
  is 0.66 m from the viewer's eyes.

      drones 20
      separation 1.5
      speed 8
      audience 0 -20 2
      picture a
        ring 0 -300 30 10 20 #ffffff

- **One distant point can make an almost empty sky "too tight".** This show has no fence or floor, and
  its launch is rejected with "the area may be too tight". Without the last line, a star 88 m above
  the rest, it's accepted. README.md warns of a picture that "spans the area", but a designer
  wouldn't suspect the star, since the report names two other drones.

      print("drones 301\nseparation 1.5\nspeed 8\ndescent 2\nceiling 120")
      print("picture a\nink w #ffffff\ngrid -15 0 30 1.5\n" + f"row {'w' * 20}\n" * 15)
      print("point 0 0 118 #ffffff")

- **The advised time can be many times too long.** Rule 10 says only that it's enough. Give the
  festival's koi `fly 3`, and it's told `fly 12`, though 4 is accepted. This show is told `fly 45`, or
  `fly 181` with `descent 1`, though nothing has to descend and `fly 3` is accepted.

      drones 3
      separation 1.5
      speed 8
      descent 4
      picture a
        line 0 0 10 1.5 0 10 2 #ffffff
        point 0 0 120 #ffffff
      picture b
        fly 2
        line 0 12 10 1.5 12 10 2 #ffffff
        point 0 12 120 #ffffff

- **Bad input leaves the earlier plan looking current.** Plan the festival, add `ceiling 50`, and plan
  it into the same folder. That exits with 2, but the old flights, which reach over 50 m, stay beside
  a report that says `accepted`. A rejected plan would have removed them.
