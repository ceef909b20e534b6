// These tests run the real main on a simulated machine.
import server/scenarios { CommandResult, run_command, write_file }
import ./flight { Curve, Fade, Flight }
import ./space { Color, Point }

fn with_tool(scene: fn()) { scenarios.run(main, autostart: false, files: [], scene) }

fn refusal(message: Str) -> CommandResult {
  CommandResult { exit_code: 2, stderr: "lanterns: {message}\n" }
}

test "trace prints every tick of a flight" with scenarios {
  start = Point(-500, 0, 0)
  top = Point(-500, 0, 100)
  hop = Flight {
    drone: 1,
    transitions: [],
    start,
    segments: [:curve(Curve { power: 1, first_control: start, second_control: top, end: top })],
    fades: [Fade { ticks: 3, color: Color(255, 0, 0) }],
  }

  with_tool(() => {
    write_file("hop.flight", flight_file.pack(hop))
    expect run_command("trace hop.flight").stdout == """
      tick,x,y,z,color
      0,-0.500,0.000,0.000,#000000
      1,-0.500,0.000,0.050,#550000
      2,-0.500,0.000,0.100,#aa0000
      3,-0.500,0.000,0.100,#ff0000

      """
  })
}

test "trace refuses what isn't a flight" with scenarios {
  with_tool(() => {
    write_file("notes", "hello")
    expect run_command("trace notes") == refusal("notes: it isn't a flight file")
    expect run_command("trace missing") == refusal("missing: no such file or folder")
  })
}
