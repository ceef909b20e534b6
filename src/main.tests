// These tests run the real main on a simulated machine.
import server/scenarios {
  CommandResult, check_concurrent, read_file, read_file_bytes, run_command, write_file,
}
import ./flight { Curve, Fade, Flight }
import ./space { Color, Point }

const duet = """
  drones 2
  separation 1
  speed 5
  picture pair
    fly 4
    hold 1
    line -1 0 5  1 0 5  2 #ff0000 #0000ff
  picture dot
    fly 3
    hold 1
    point 0 0 9 #ffffff
  """

fn with_tool(scene: fn()) {
  hurried = duet.replace("point 0 0 9", "point 0 0 30")
  scenarios.run(
    main,
    autostart: false,
    files: [("duet.show", duet), ("hurried.show", hurried)],
    scene,
  )
}

// Saves a show as a.show, and plans it into the folder out.
fn plan_text(show: Str) -> CommandResult {
  write_file("a.show", show)
  run_command("plan a.show out --width 16")
}

fn refusal(message: Str) -> CommandResult {
  CommandResult { exit_code: 2, stderr: "lanterns: {message}\n" }
}

test "trace prints every tick of a flight" with scenarios {
  start = Point(-500, 0, 0)
  top = Point(-500, 0, 100)
  hop = Flight {
    drone: 1,
    transitions: [],
    start,
    segments: [:curve(Curve { power: 1, first_control: start, second_control: top, end: top })],
    fades: [Fade { ticks: 3, color: Color(255, 0, 0) }],
  }

  with_tool(() => {
    write_file("hop.flight", flight_file.pack(hop))
    expect run_command("trace hop.flight").stdout == """
      tick,x,y,z,color
      0,-0.500,0.000,0.000,#000000
      1,-0.500,0.000,0.050,#550000
      2,-0.500,0.000,0.100,#aa0000
      3,-0.500,0.000,0.100,#ff0000

      """
  })
}

test "trace refuses what isn't a flight" with scenarios {
  with_tool(() => {
    write_file("notes", "hello")
    expect run_command("trace notes") == refusal("notes: it isn't a flight file")
    expect run_command("trace missing") == refusal("missing: no such file or folder")
  })
}

test "plan writes flights that check accepts" with scenarios {
  with_tool(() => {
    report = """
      1. launch -> pair: ok, flies 4 s from 0 s
      2. pair -> dot: ok, flies 3 s from 5 s
      3. dot -> landing: ok, flies 4 s from 9 s
      accepted: 2 drones, 13 s, 417 ticks checked, largest flight 126 bytes

      """

    expect run_command("plan duet.show out --width 16") == CommandResult { stdout: report }
    expect read_file("out/report.txt") == report
    expect run_command("check duet.show out") == CommandResult { stdout: report }
  })
}

test "an unsolved transition is reported, and leaves no flights, even an earlier plan's"
    with scenarios {
  with_tool(() => {
    expect run_command("plan duet.show out --width 16").exit_code == 0
    write_file("out/flights/notes.txt", "mine")
    report = """
      1. launch -> pair: ok, flies 4 s from 0 s
      2. pair -> dot: UNSOLVED, flies 3 s from 5 s
         at tick 209 (6.53 s), drone 2 flies at 12.684 m/s, and the limit is 5.000
         fly 8 would be enough
      3. dot -> landing: ok, flies 11 s from 9 s
      rejected: 1 of 3 transitions unsolved

      """

    expect run_command("plan hurried.show out --width 16")
      == CommandResult { exit_code: 1, stdout: report }
    expect read_file("out/report.txt") == report and read_file("out/flights/notes.txt") == "mine"
    expect run_command("check duet.show out")
      == refusal("out has 0 flight files, and the show needs 2")
  })
}

test "check goes by the files, and not by the plan" with scenarios {
  with_tool(() => {
    expect run_command("plan duet.show out --width 16").exit_code == 0
    first = read_file_bytes("out/flights/drone-0001.flight") else panic("it was planned")
    twin = Flight { ..flight_file.unpack(first), drone: 2 }
    write_file("out/flights/drone-0002.flight", flight_file.pack(twin))
    result = run_command("check duet.show out")
    expect result.exit_code == 1
      and result.stdout.ends_with("rejected: 3 of 3 transitions unsolved\n")
    expect result.stdout.contains(
      "at tick 0 (0 s), drones 1 and 2 are 0.000 m apart, and need 1.000"
    )

    write_file("out/flights/drone-0002.flight", first[..first.size - 1])
    expect run_command("check duet.show out")
      == refusal("out/flights/drone-0002.flight: its checksum is wrong")
  })
}

test "a show that can't be read is refused, and nothing is changed" with scenarios {
  with_tool(() => {
    write_file("report.txt", duet)
    write_file("bad.show", "drones 2\nspeed fast\n")
    expect run_command("plan bad.show .")
      == refusal("bad.show:2: speed must be from 0.100 to 160.000, with at most 3 decimals")
    expect run_command("plan report.txt .")
      == refusal("report.txt: the report would overwrite the show")
    expect read_file("report.txt") == duet
  })
}

table Concurrent | arguments: Str {
  plan           | "plan duet.show out --width 16"
  plan_hurried   | "plan hurried.show out --width 16"
  check          | "check duet.show out"
}

test "two commands at once act as if one ran after the other" with scenarios {
  set_time_limit(120s)
  (first, second) = (each(Concurrent.all), each(Concurrent.all))
  with_tool(() => {
    expect run_command("plan duet.show out --width 16").exit_code == 0
    check_concurrent(first.arguments, second.arguments)
  })
}

test "a folder that has a report has that report's flights, whatever interrupts a plan"
    with scenarios {
  set_time_limit(120s)
  with_tool(() => {
    write_file("slower.show", duet.replace("fly 3", "fly 4"))
    earlier = run_command("plan duet.show out --width 16")
    later = simulate(() => run_command("plan slower.show out --width 16"))
    if later.exit_code == 0 { expect read_file("out/report.txt") == later.stdout }

    report = read_file("out/report.txt") else return
    show = if report == earlier.stdout { "duet.show" } else { "slower.show" }
    expect run_command("check {show} out") == CommandResult { stdout: report }
  })
}

test "plan draws each picture and transition, and removes the views of an earlier plan"
    with scenarios {
  with_tool(() => {
    write_file("out/views/picture-07-old.png", "stale")
    write_file("out/views/picture-of-me.png", "mine")
    expect run_command("plan duet.show out --width 32").exit_code == 0
    for name in [
      "trails-01-pair", "picture-01-pair", "trails-02-dot", "picture-02-dot", "trails-03-landing",
    ] {
      view = read_file_bytes("out/views/{name}.png") else panic("{name} is missing")
      expect view[1..4] == "PNG".bytes and view.be32(16) == 32 and view.be32(20) == 18
    }

    expect read_file("out/views/picture-07-old.png") is none
    expect read_file("out/views/picture-of-me.png") == "mine"
  })
}

test "plan keeps the designer's copies of its files, and check ignores them" with scenarios {
  with_tool(() => {
    write_file("out/views/picture-01-pair (copy).png", "mine")
    write_file("out/flights/drone-20270108.flight", "mine")
    expect run_command("plan duet.show out --width 16").exit_code == 0
    expect read_file("out/views/picture-01-pair (copy).png") == "mine"
    expect read_file("out/flights/drone-20270108.flight") == "mine"
    expect run_command("check duet.show out").exit_code == 0
  })
}

// One part of a file's name: some ways that a plan spells it, and some that no plan does.
data NamePart { planned: List<Text>, foreign: List<Text> }

// Returns every name that the parts make, and whether some plan would write it.
fn spellings(parts: [NamePart]) -> List<(Text, Bool)> {
  var names: List<(Text, Bool)> = [("", true)]
  for part in parts {
    names = names.flat_map(((start, is_planned)) => {
      part.planned.map(next => (start + next, is_planned))
        + part.foreign.map(next => (start + next, false))
    })
  }

  names
}

test "plan removes a file if and only if a plan could have written it" with scenarios {
  set_time_limit(120s)
  flights = spellings([
    NamePart { planned: ["flights/drone-"], foreign: ["flights/drone", "views/drone-"] },
    NamePart { planned: ["0003", "4000"], foreign: ["", "3", "00003", "0000", "4001", "+003"] },
    NamePart { planned: [".flight"], foreign: [".flight.bak", "-old.flight"] },
  ])

  stills = spellings([
    NamePart { planned: ["views/picture-", "views/trails-"], foreign: ["views/photo-"] },
    NamePart { planned: ["07-", "100-"], foreign: ["", "7-", "007-", "00-"] },
    NamePart { planned: ["a-B_9", "n".repeat(64)], foreign: ["", "a b", "a.b", "n".repeat(65)] },
    NamePart { planned: [".png"], foreign: [".png.bak"] },
  ])

  with_tool(() => {
    for (name, _) in flights + stills { write_file("out/{name}", "earlier") }
    expect run_command("plan duet.show out --width 16").exit_code == 0
    for (name, is_planned) in flights + stills {
      expect (read_file("out/{name}") is none) == is_planned
    }
  })
}

test "a film has numbered frames that last as long as the show" with scenarios {
  with_tool(() => {
    expect run_command("plan duet.show out --width 16 --film").exit_code == 0
    film = read_file_bytes("out/views/film.png") else panic("there's no film")
    var at = 8, promised = 0, sequence = 0, eighths = 0
    while at < film.size {
      kind = film[at + 4..at + 8].utf8_lossy()
      if kind == "acTL" { promised = film.load_be32(at + 8) }
      if kind == "fcTL" { eighths += film.load_be16(at + 28) }
      if kind == "fcTL" or kind == "fdAT" {
        expect film.load_be32(at + 8) == sequence
        sequence += 1
      }

      at += 12 + film.load_be32(at)
    }

    expect at == film.size and sequence == 2 * promised and eighths == 13 * 8
    expect run_command("plan duet.show out --width 16").exit_code == 0
    expect read_file_bytes("out/views/film.png") is none
  })
}

// Returns a show of two points and two spares, with these settings from its fourth line.
fn pair_in(area: Str) -> Text {
  """
    drones 4
    separation 2
    speed 5
    {area}
    picture pair
    hold 1
    point -3 0 3 #ff0000
    point 4 1 3 #0000ff
    """
}

const pair_report = """
  1. launch -> pair: ok, flies 3 s from 0 s
  2. pair -> landing: ok, flies 3 s from 4 s
  accepted: 4 drones, 7 s, 225 ticks checked, largest flight 112 bytes

  """

// Plans the pair with no area, and checks those flights against one.
fn check_free_flights(area: Str) -> CommandResult {
  write_file("free.show", pair_in(""))
  write_file("area.show", pair_in(area))
  expect run_command("plan free.show out --width 16") == CommandResult { stdout: pair_report }
  run_command("check area.show out")
}

test "a show that's accepted in an area says how much of it was used" with scenarios {
  with_tool(() => {
    stdout = "{pair_report}area: highest 4.000 m, nearest to the fence 1.323 m\n"
    expect check_free_flights("fence -6 -5 7 -5 7 9 -6 13\nceiling 4") == CommandResult { stdout }
    expect check_free_flights("ceiling 9").stdout == "{pair_report}area: highest 4.000 m\n"
  })
}

fn pair_rejection(outward: Str, back: Str) -> CommandResult {
  stdout = """
    1. launch -> pair: UNSOLVED, flies 3 s from 0 s
       at tick {outward}
    2. pair -> landing: UNSOLVED, flies 3 s from 4 s
       at tick {back}
    rejected: 2 of 2 transitions unsolved

    """

  CommandResult { exit_code: 1, stdout }
}

test "check finds flights that leave the area" with scenarios {
  with_tool(() => {
    expect check_free_flights("fence -5 -4 -5 9 6 4 6 -4") == pair_rejection(
      "96 (3 s), drone 4 is 3.104 m outside the fence",
      "129 (4.03 s), drone 4 is 3.102 m outside the fence",
    )

    expect check_free_flights("ceiling 3.25") == pair_rejection(
      "96 (3 s), drone 3 is 0.750 m above the ceiling",
      "129 (4.03 s), drone 3 is 0.749 m above the ceiling",
    )

    expect check_free_flights("floor 2.5") == pair_rejection(
      "1 (0.03 s), drone 1 is 2.499 m below the floor, away from the pads",
      "223 (6.96 s), drone 1 is 2.499 m below the floor, away from the pads",
    )
  })
}

test "a fence that's crossed, or that leaves out a point or a pad, is refused" with scenarios {
  (corners, complaint) = each(
    ("-5 -4 3.999 -4 3.999 9 -5 9", "8: a point is 0.001 m outside the fence"),
    ("-5 -1.999 6 -1.999 6 9 -5 9", "4: the pad at -2.000 -2.000 is outside the fence"),
    (
      "0 50 29 -40 -48 15 48 15 -29 -40",
      "4: a fence must be convex, with no corner twice and no three in line",
    ),
  )

  with_tool(() => {
    expect plan_text(pair_in("fence {corners}")) == refusal("a.show:{complaint}")
  })
}

test "a show with an area gets a site view, accepted or not, and any later plan clears it"
    with scenarios {
  area = each("fence -9 -9 9 -9 0 9", "ceiling 30", "floor 2")
  (show, exit_code) = each(("duet.show", 0), ("hurried.show", 1))
  with_tool(() => {
    write_file("area.show", "{area}\n{read_file(show) else panic("it's there")}")
    expect run_command("plan area.show out --width 32").exit_code == exit_code
    view = read_file_bytes("out/views/site.png") else panic("there's no site view")
    expect view[1..4] == "PNG".bytes and view.be32(16) == 32 and view.be32(20) == 18

    expect run_command("plan duet.show out --width 16").exit_code == 0
    expect read_file_bytes("out/views/site.png") is none
  })
}

// Returns the color on each tick of a drone's trace.
fn traced_colors(drone: Int) -> List<Text> {
  trace = run_command("trace out/flights/drone-{drone.zero_pad(4)}.flight").stdout
  trace.lines()[1..].map(line => "{line.last_bytes(7)}")
}

const red_then_green = """
  drones 1
  separation 2
  speed 5
  travel #004080
  picture red
  fly 3
  hold 1
  point 0 0 1 #ff0000
  picture green
  fly 2
  hold 0
  travel #000000
  point 1 0 1 #00c800
  """

test "a drone travels in its picture's color, or else in the show's" with scenarios {
  with_tool(() => {
    stdout = """
      1. launch -> red: ok, flies 3 s from 0 s
      2. red -> green: ok, flies 2 s from 4 s
      3. green -> landing: ok, flies 2 s from 6 s
      accepted: 1 drone, 8 s, 257 ticks checked, largest flight 98 bytes

      """

    expect plan_text(red_then_green) == CommandResult { stdout }
    colors = traced_colors(1)
    expect colors.size == 257 and colors[..2] == ["#000000", "#000204"]
    expect colors[31] == "#003e7c" and colors[32..=64].all(color => color == "#004080")
    expect colors[65] == "#073e7c" and colors[96..=128].all(color => color == "#ff0000")

    // With `fly 2`, the color is reached for one tick only.
    expect colors[159..=161] == ["#080000", "#000000", "#000600"]
    expect colors[192..=193] == ["#00c800", "#00c404"]
    expect colors[223..=225] == ["#00457c", "#004080", "#003e7c"] and colors[256] == "#000000"
  })
}

const pair_and_one = """
  drones 2
  separation 1
  speed 8
  picture pair
  fly 2
  hold 0
  point -1 0 2 #ff0000
  point 1 0 2 #0000ff
  picture one
  fly 3
  hold 0
  point -1 0 2 #00ff00
  travel #ffc000
  picture pair-again
  travel #808080
  fly 3
  hold 0
  point -1 0 2 #ff0000
  point 1 0 2 #0000ff
  """

test "a drone that leaves or joins a picture shows the travel color, which check ignores"
    with scenarios {
  with_tool(() => {
    stdout = """
      1. launch -> pair: ok, flies 2 s from 0 s
      2. pair -> one: ok, flies 3 s from 2 s
      3. one -> pair-again: ok, flies 3 s from 5 s
      4. pair-again -> landing: ok, flies 2 s from 8 s
      accepted: 2 drones, 10 s, 321 ticks checked, largest flight 141 bytes

      """

    expect plan_text(pair_and_one) == CommandResult { stdout }
    colors = traced_colors(2)
    expect colors[64..=65] == ["#0000ff", "#0706f8"]
    expect colors[96..=128].all(color => color == "#ffc000")
    expect colors[159..=161] == ["#080600", "#000000", "#040404"]
    expect colors[192..=224].all(color => color == "#808080")
    expect colors[255..=257] == ["#0404fb", "#0000ff", "#0000f8"]

    // The launch and the landing have no travel color.
    expect (colors[..=32] + colors[288..]).all(color => color == "#000000")

    write_file("other.show", pair_and_one.replace("#ffc000", "#102030"))
    expect run_command("check other.show out") == CommandResult { stdout }
  })
}

test "a travel color that's badly written, or is set twice, is refused" with scenarios {
  (lines, complaint) = each(
    ("travel blue\npicture dot\npoint 0 0 1 #ff0000", "4: a color is written like #ff8800"),
    ("picture dot\ntravel #004080\npoint 0 0 1 #ff0000\ntravel #004080", "7: travel is set twice"),
  )

  with_tool(() => {
    expect plan_text("drones 1\nseparation 2\nspeed 5\n{lines}\n") == refusal("a.show:{complaint}")
  })
}

// Returns a show whose second picture is 12 m behind its first, and would be slow to swell.
fn pair_under_star(descent: Int, fly: Int) -> Text {
  """
    drones 3
    separation 1.5
    speed 8
    descent {descent}
    picture a
    line 0 0 10 1.5 0 10 2 #ffffff
    point 0 0 120 #ffffff
    picture b
    fly {fly}
    line 0 12 10 1.5 12 10 2 #ffffff
    point 0 12 120 #ffffff
    """
}

test "the advised time leaves out a swelling that isn't needed" with scenarios {
  set_time_limit(120s)
  (descent, landing) = each((4, 52), (1, 218))
  stdout = """
    1. launch -> a: ok, flies 26 s from 0 s
    2. a -> b: UNSOLVED, flies 2 s from 31 s
       at tick 1023 (31.96 s), drone 1 flies at 8.992 m/s, and the limit is 8.000
       fly 3 would be enough
    3. b -> landing: ok, flies {landing} s from 38 s
    rejected: 1 of 3 transitions unsolved

    """

  with_tool(() => {
    expect plan_text(pair_under_star(descent, fly: 2)) == CommandResult { exit_code: 1, stdout }
  })
}

test "an advised time that leaves out a swelling is enough" with scenarios {
  set_time_limit(120s)
  stdout = """
    1. launch -> a: ok, flies 26 s from 0 s
    2. a -> b: ok, flies 3 s from 31 s
    3. b -> landing: ok, flies 218 s from 39 s
    accepted: 3 drones, 257 s, 8225 ticks checked, largest flight 602 bytes

    """

  with_tool(() => {
    expect plan_text(pair_under_star(descent: 1, fly: 3)) == CommandResult { stdout }
  })
}

test "pictures far to each side of the audience get no warning" with scenarios {
  set_time_limit(120s)
  var show = "drones 20\nseparation 1.5\nspeed 8\naudience 0 -50 2\n"
  for (name, x) in [("left", -150), ("middle", 0), ("right", 150)] {
    show.add("picture {name}\nring {x} 0 30 10 20 #ffd84a\n")
  }

  stdout = """
    1. launch -> left: ok, flies 34 s from 0 s
    2. left -> middle: ok, flies 32 s from 39 s
    3. middle -> right: ok, flies 32 s from 76 s
    4. right -> landing: ok, flies 34 s from 113 s
    accepted: 20 drones, 147 s, 4705 ticks checked, largest flight 411 bytes

    """

  with_tool(() => { expect plan_text(show) == CommandResult { stdout } })
}

const ahead_and_behind = """
  drones 1
  separation 1.5
  speed 8
  audience 0 -50 2
  picture ahead
  point 0 100 2 #ffd84a
  picture behind
  point 0 -100 2 #ffd84a
  """

test "plan names a picture that's out of view, whether or not the show is accepted" with scenarios {
  stderr = "lanterns: picture behind has 1 point out of view\n"
  stdout = """
    1. launch -> ahead: ok, flies 21 s from 0 s
    2. ahead -> behind: ok, flies 43 s from 26 s
    3. behind -> landing: ok, flies 21 s from 74 s
    accepted: 1 drone, 95 s, 3041 ticks checked, largest flight 299 bytes

    """

  with_tool(() => {
    expect plan_text(ahead_and_behind) == CommandResult { stdout, stderr }
    expect run_command("check a.show out") == CommandResult { stdout }

    hurried = plan_text("{ahead_and_behind}\nfly 2")
    expect hurried.exit_code == 1 and hurried.stderr == stderr
  })
}

const bar_and_pole = """
  drones 6
  separation 1
  speed 6
  picture bar
  hold 1
  line -2.5 0 5 2.5 0 5 6 #ff0000
  picture pole
  hold 1
  line 0 0 1 0 0 6 6 #00ff00
  """

test "plan reports its delays, detours and swellings" with scenarios {
  stdout = """
    1. launch -> bar: ok, flies 2 s from 0 s, 2 delayed, 3 detoured
    2. bar -> pole: ok, flies 4 s from 3 s, 4 detoured, swells to make room
    3. pole -> landing: ok, flies 3 s from 8 s, swells to make room
    accepted: 6 drones, 11 s, 353 ticks checked, largest flight 195 bytes

    """

  with_tool(() => { expect plan_text(bar_and_pole) == CommandResult { stdout } })
}

test "check finds flights that climb or descend too fast, and gives no advice" with scenarios {
  stdout = """
    1. launch -> bar: UNSOLVED, flies 2 s from 0 s
       at tick 23 (0.71 s), drone 2 climbs at 4.992 m/s, and the limit is 3.000
    2. bar -> pole: UNSOLVED, flies 4 s from 3 s
       at tick 160 (5 s), drone 1 descends at 3.008 m/s, and the limit is 3.000
    3. pole -> landing: UNSOLVED, flies 3 s from 8 s
       at tick 319 (9.96 s), drone 3 descends at 5.248 m/s, and the limit is 3.000
    rejected: 3 of 3 transitions unsolved

    """

  with_tool(() => {
    expect plan_text(bar_and_pole).exit_code == 0
    write_file("strict.show", "climb 3\ndescent 3\n{bar_and_pole}")
    expect run_command("check strict.show out") == CommandResult { exit_code: 1, stdout }
  })
}

test "a show that's refused leaves the earlier plan's flights for check" with scenarios {
  stdout = """
    1. launch -> bar: ok, flies 2 s from 0 s
    2. bar -> pole: ok, flies 4 s from 3 s
    3. pole -> landing: ok, flies 3 s from 8 s
    accepted: 6 drones, 11 s, 353 ticks checked, largest flight 195 bytes

    """

  with_tool(() => {
    expect plan_text(bar_and_pole).exit_code == 0
    write_file("bad.show", bar_and_pole.replace("0 0 6 6", "0 0 5.995 6"))
    expect run_command("plan bad.show out --width 16")
      == refusal("bad.show:9: a point is 0.999 m from one on line 9, and the separation is 1.000 m")
    expect run_command("check a.show out") == CommandResult { stdout }
  })
}

test "an area with no room to pass is called too tight, and gets no flights" with scenarios {
  set_time_limit(120s)
  show = """
    drones 2
    separation 1
    speed 5
    fence -1 -1 1 -1 1 -0.2 -1 -0.2
    ceiling 2
    floor 2
    picture a
    point 0 -1 2 #ffffff
    point 0.6 -0.2 2 #ffffff
    picture b
    point 0 -0.2 2 #ffffff
    point 0.6 -1 2 #ffffff
    """

  stdout = """
    1. launch -> a: ok, flies 3 s from 0 s, 1 delayed
    2. a -> b: UNSOLVED, flies 4 s from 8 s, 2 detoured, swells to make room
       at tick 299 (9.34 s), drones 1 and 2 are 0.791 m apart, and need 1.000
       the area may be too tight
    3. b -> landing: ok, flies 3 s from 17 s, 1 delayed
    rejected: 1 of 3 transitions unsolved

    """

  with_tool(() => {
    expect plan_text(bar_and_pole).exit_code == 0
    write_file("tight.show", show)
    expect run_command("plan tight.show out --width 16") == CommandResult { exit_code: 1, stdout }
    expect run_command("check a.show out")
      == refusal("out has 0 flight files, and the show needs 6")
  })
}

test "a climb that takes longer than a transition can is told what it may need" with scenarios {
  set_time_limit(120s)
  settings = "drones 1\nseparation 1\nspeed 5\nclimb 1\nfloor 1000"
  stdout = """
    1. launch -> high: UNSOLVED, flies 600 s from 0 s
       at tick 9133 (285.4 s), drone 1 climbs at 2.528 m/s, and the limit is 1.000
       it may need 1615 s, and a transition can take at most 600 s
    2. high -> landing: ok, flies 307 s from 605 s
    rejected: 1 of 2 transitions unsolved

    """

  with_tool(() => {
    expect plan_text("{settings}\npicture high\nfly 600\npoint 0 0 1000 #ffffff")
      == CommandResult { exit_code: 1, stdout }
  })
}
