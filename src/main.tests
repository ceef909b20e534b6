// These tests run the real main on a simulated machine. Here are the helpers, and each command's
// usual work and bad input. The files main_*.tests each have one more subject.
import server/scenarios { CommandResult, read_file, read_file_bytes, run_command, write_file }
import ./flight { Curve, Fade, Flight }
import ./space { Color, Point }

pub const duet = """
  drones 2
  separation 1
  speed 5
  picture pair
    fly 4
    hold 1
    line -1 0 5  1 0 5  2 #ff0000 #0000ff
  picture dot
    fly 3
    hold 1
    point 0 0 9 #ffffff
  """

pub const bar_and_pole = """
  drones 6
  separation 1
  speed 6
  picture bar
  hold 1
  line -2.5 0 5 2.5 0 5 6 #ff0000
  picture pole
  hold 1
  line 0 0 1 0 0 6 6 #00ff00
  """

pub fn with_tool(scene: fn()) {
  hurried = duet.replace("point 0 0 9", "point 0 0 30")
  scenarios.run(
    main,
    autostart: false,
    files: [("duet.show", duet), ("hurried.show", hurried)],
    scene,
  )
}

// Saves a show as a.show, and plans it into the folder out.
pub fn plan_text(show: Str) -> CommandResult {
  write_file("a.show", show)
  run_command("plan a.show out --width 16")
}

pub fn refusal(message: Str) -> CommandResult {
  CommandResult { exit_code: 2, stderr: "lanterns: {message}\n" }
}

test "plan writes flights that check accepts" with scenarios {
  with_tool(() => {
    report = """
      1. launch -> pair: ok, flies 4 s from 0 s
      2. pair -> dot: ok, flies 3 s from 5 s
      3. dot -> landing: ok, flies 4 s from 9 s
      accepted: 2 drones, 13 s, 417 ticks checked, largest flight 126 bytes

      """

    expect run_command("plan duet.show out --width 16") == CommandResult { stdout: report }
    expect read_file("out/report.txt") == report
    expect run_command("check duet.show out") == CommandResult { stdout: report }
  })
}

test "plan reports its delays, detours and swellings" with scenarios {
  stdout = """
    1. launch -> bar: ok, flies 2 s from 0 s, 2 delayed, 3 detoured
    2. bar -> pole: ok, flies 4 s from 3 s, 4 detoured, swells to make room
    3. pole -> landing: ok, flies 3 s from 8 s, swells to make room
    accepted: 6 drones, 11 s, 353 ticks checked, largest flight 195 bytes

    """

  with_tool(() => { expect plan_text(bar_and_pole) == CommandResult { stdout } })
}

test "an unsolved transition is reported, and leaves no flights, even an earlier plan's"
    with scenarios {
  with_tool(() => {
    expect run_command("plan duet.show out --width 16").exit_code == 0
    write_file("out/flights/notes.txt", "mine")
    report = """
      1. launch -> pair: ok, flies 4 s from 0 s
      2. pair -> dot: UNSOLVED, flies 3 s from 5 s
         at tick 209 (6.53 s), drone 2 flies at 12.684 m/s, and the limit is 5.000
         fly 8 would be enough
      3. dot -> landing: ok, flies 11 s from 9 s
      rejected: 1 of 3 transitions unsolved

      """

    expect run_command("plan hurried.show out --width 16")
      == CommandResult { exit_code: 1, stdout: report }
    expect read_file("out/report.txt") == report and read_file("out/flights/notes.txt") == "mine"
    expect run_command("check duet.show out")
      == refusal("out has 0 flight files, and the show needs 2")
  })
}

test "a show that can't be read is refused, and nothing is changed" with scenarios {
  with_tool(() => {
    write_file("report.txt", duet)
    write_file("bad.show", "drones 2\nspeed fast\n")
    expect run_command("plan bad.show .")
      == refusal("bad.show:2: speed must be from 0.100 to 160.000, with at most 3 decimals")
    expect run_command("plan report.txt .")
      == refusal("report.txt: the report would overwrite the show")
    expect read_file("report.txt") == duet
  })
}

test "a show that's refused leaves the earlier plan's flights for check" with scenarios {
  stdout = """
    1. launch -> bar: ok, flies 2 s from 0 s
    2. bar -> pole: ok, flies 4 s from 3 s
    3. pole -> landing: ok, flies 3 s from 8 s
    accepted: 6 drones, 11 s, 353 ticks checked, largest flight 195 bytes

    """

  with_tool(() => {
    expect plan_text(bar_and_pole).exit_code == 0
    write_file("bad.show", bar_and_pole.replace("0 0 6 6", "0 0 5.995 6"))
    expect run_command("plan bad.show out --width 16")
      == refusal("bad.show:9: a point is 0.999 m from one on line 9, and the separation is 1.000 m")
    expect run_command("check a.show out") == CommandResult { stdout }
  })
}

test "check goes by the files, and not by the plan" with scenarios {
  with_tool(() => {
    expect run_command("plan duet.show out --width 16").exit_code == 0
    first = read_file_bytes("out/flights/drone-0001.flight") else panic("it was planned")
    twin = Flight { ..flight_file.unpack(first), drone: 2 }
    write_file("out/flights/drone-0002.flight", flight_file.pack(twin))
    result = run_command("check duet.show out")
    expect result.exit_code == 1
      and result.stdout.ends_with("rejected: 3 of 3 transitions unsolved\n")
    expect result.stdout.contains(
      "at tick 0 (0 s), drones 1 and 2 are 0.000 m apart, and need 1.000"
    )

    write_file("out/flights/drone-0002.flight", first[..first.size - 1])
    expect run_command("check duet.show out")
      == refusal("out/flights/drone-0002.flight: its checksum is wrong")
  })
}

test "check finds flights that climb or descend too fast, and gives no advice" with scenarios {
  stdout = """
    1. launch -> bar: UNSOLVED, flies 2 s from 0 s
       at tick 23 (0.71 s), drone 2 climbs at 4.992 m/s, and the limit is 3.000
    2. bar -> pole: UNSOLVED, flies 4 s from 3 s
       at tick 160 (5 s), drone 1 descends at 3.008 m/s, and the limit is 3.000
    3. pole -> landing: UNSOLVED, flies 3 s from 8 s
       at tick 319 (9.96 s), drone 3 descends at 5.248 m/s, and the limit is 3.000
    rejected: 3 of 3 transitions unsolved

    """

  with_tool(() => {
    expect plan_text(bar_and_pole).exit_code == 0
    write_file("strict.show", "climb 3\ndescent 3\n{bar_and_pole}")
    expect run_command("check strict.show out") == CommandResult { exit_code: 1, stdout }
  })
}

test "trace prints every tick of a flight" with scenarios {
  start = Point(-500, 0, 0)
  top = Point(-500, 0, 100)
  hop = Flight {
    drone: 1,
    transitions: [],
    start,
    segments: [:curve(Curve { power: 1, first_control: start, second_control: top, end: top })],
    fades: [Fade { ticks: 3, color: Color(255, 0, 0) }],
  }

  with_tool(() => {
    write_file("hop.flight", flight_file.pack(hop))
    expect run_command("trace hop.flight").stdout == """
      tick,x,y,z,color
      0,-0.500,0.000,0.000,#000000
      1,-0.500,0.000,0.050,#550000
      2,-0.500,0.000,0.100,#aa0000
      3,-0.500,0.000,0.100,#ff0000

      """
  })
}

test "trace refuses what isn't a flight" with scenarios {
  with_tool(() => {
    write_file("notes", "hello")
    expect run_command("trace notes") == refusal("notes: it isn't a flight file")
    expect run_command("trace missing") == refusal("missing: no such file or folder")
  })
}
