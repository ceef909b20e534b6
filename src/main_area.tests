// The commands on shows that have a flight area.
import server/scenarios { CommandResult, run_command, write_file }
import ./main { plan_text, refusal, with_tool }

// Returns a show of two points and two spares, with these settings from its fourth line.
fn pair_in(area: Str) -> Text {
  """
    drones 4
    separation 2
    speed 5
    {area}
    picture pair
    hold 1
    point -3 0 3 #ff0000
    point 4 1 3 #0000ff
    """
}

const pair_report = """
  1. launch -> pair: ok, flies 3 s from 0 s
  2. pair -> landing: ok, flies 3 s from 4 s
  accepted: 4 drones, 7 s, 225 ticks checked, largest flight 112 bytes

  """

// Plans the pair with no area, and checks those flights against one.
fn check_free_flights(area: Str) -> CommandResult {
  write_file("free.show", pair_in(""))
  write_file("area.show", pair_in(area))
  expect run_command("plan free.show out --width 16") == CommandResult { stdout: pair_report }
  run_command("check area.show out")
}

test "a show that's accepted in an area says how much of it was used" with scenarios {
  with_tool(() => {
    stdout = "{pair_report}area: highest 4.000 m, nearest to the fence 1.323 m\n"
    expect check_free_flights("fence -6 -5 7 -5 7 9 -6 13\nceiling 4") == CommandResult { stdout }
    expect check_free_flights("ceiling 9").stdout == "{pair_report}area: highest 4.000 m\n"
  })
}

fn pair_rejection(outward: Str, back: Str) -> CommandResult {
  stdout = """
    1. launch -> pair: UNSOLVED, flies 3 s from 0 s
       at tick {outward}
    2. pair -> landing: UNSOLVED, flies 3 s from 4 s
       at tick {back}
    rejected: 2 of 2 transitions unsolved

    """

  CommandResult { exit_code: 1, stdout }
}

test "check finds flights that leave the area" with scenarios {
  with_tool(() => {
    expect check_free_flights("fence -5 -4 -5 9 6 4 6 -4") == pair_rejection(
      "96 (3 s), drone 4 is 3.104 m outside the fence",
      "129 (4.03 s), drone 4 is 3.102 m outside the fence",
    )

    expect check_free_flights("ceiling 3.25") == pair_rejection(
      "96 (3 s), drone 3 is 0.750 m above the ceiling",
      "129 (4.03 s), drone 3 is 0.749 m above the ceiling",
    )

    expect check_free_flights("floor 2.5") == pair_rejection(
      "1 (0.03 s), drone 1 is 2.499 m below the floor, away from the pads",
      "223 (6.96 s), drone 1 is 2.499 m below the floor, away from the pads",
    )
  })
}

test "a fence that's crossed, or that leaves out a point or a pad, is refused" with scenarios {
  (corners, complaint) = each(
    ("-5 -4 3.999 -4 3.999 9 -5 9", "8: a point is 0.001 m outside the fence"),
    ("-5 -1.999 6 -1.999 6 9 -5 9", "4: the pad at -2.000 -2.000 is outside the fence"),
    (
      "0 50 29 -40 -48 15 48 15 -29 -40",
      "4: a fence must be convex, with no corner twice and no three in line",
    ),
  )

  with_tool(() => {
    expect plan_text(pair_in("fence {corners}")) == refusal("a.show:{complaint}")
  })
}
