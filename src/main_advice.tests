// What `plan` advises for a transition that it can't solve.
import server/scenarios { CommandResult, run_command, write_file }
import ./main { bar_and_pole, plan_text, refusal, with_tool }

// Returns a show whose second picture is 12 m behind its first, and would be slow to swell.
fn pair_under_star(descent: Int, fly: Int) -> Text {
  """
    drones 3
    separation 1.5
    speed 8
    descent {descent}
    picture a
    line 0 0 10 1.5 0 10 2 #ffffff
    point 0 0 120 #ffffff
    picture b
    fly {fly}
    line 0 12 10 1.5 12 10 2 #ffffff
    point 0 12 120 #ffffff
    """
}

test "the advised time leaves out a swelling that isn't needed" with scenarios {
  set_time_limit(120s)
  (descent, landing) = each((4, 52), (1, 218))
  stdout = """
    1. launch -> a: ok, flies 26 s from 0 s
    2. a -> b: UNSOLVED, flies 2 s from 31 s
       at tick 1023 (31.96 s), drone 1 flies at 8.992 m/s, and the limit is 8.000
       fly 3 would be enough
    3. b -> landing: ok, flies {landing} s from 38 s
    rejected: 1 of 3 transitions unsolved

    """

  with_tool(() => {
    expect plan_text(pair_under_star(descent, fly: 2)) == CommandResult { exit_code: 1, stdout }
  })
}

test "an advised time that leaves out a swelling is enough" with scenarios {
  set_time_limit(120s)
  stdout = """
    1. launch -> a: ok, flies 26 s from 0 s
    2. a -> b: ok, flies 3 s from 31 s
    3. b -> landing: ok, flies 218 s from 39 s
    accepted: 3 drones, 257 s, 8225 ticks checked, largest flight 602 bytes

    """

  with_tool(() => {
    expect plan_text(pair_under_star(descent: 1, fly: 3)) == CommandResult { stdout }
  })
}

test "a climb that takes longer than a transition can is told what it may need" with scenarios {
  set_time_limit(120s)
  settings = "drones 1\nseparation 1\nspeed 5\nclimb 1\nfloor 1000"
  stdout = """
    1. launch -> high: UNSOLVED, flies 600 s from 0 s
       at tick 9133 (285.4 s), drone 1 climbs at 2.528 m/s, and the limit is 1.000
       it may need 1615 s, and a transition can take at most 600 s
    2. high -> landing: ok, flies 307 s from 605 s
    rejected: 1 of 2 transitions unsolved

    """

  with_tool(() => {
    expect plan_text("{settings}\npicture high\nfly 600\npoint 0 0 1000 #ffffff")
      == CommandResult { exit_code: 1, stdout }
  })
}

test "an area with no room to pass is called too tight, and gets no flights" with scenarios {
  set_time_limit(120s)
  show = """
    drones 2
    separation 1
    speed 5
    fence -1 -1 1 -1 1 -0.2 -1 -0.2
    ceiling 2
    floor 2
    picture a
    point 0 -1 2 #ffffff
    point 0.6 -0.2 2 #ffffff
    picture b
    point 0 -0.2 2 #ffffff
    point 0.6 -1 2 #ffffff
    """

  stdout = """
    1. launch -> a: ok, flies 3 s from 0 s, 1 delayed
    2. a -> b: UNSOLVED, flies 4 s from 8 s, 2 detoured, swells to make room
       at tick 299 (9.34 s), drones 1 and 2 are 0.791 m apart, and need 1.000
       the area may be too tight
    3. b -> landing: ok, flies 3 s from 17 s, 1 delayed
    rejected: 1 of 3 transitions unsolved

    """

  with_tool(() => {
    expect plan_text(bar_and_pole).exit_code == 0
    write_file("tight.show", show)
    expect run_command("plan tight.show out --width 16") == CommandResult { exit_code: 1, stdout }
    expect run_command("check a.show out")
      == refusal("out has 0 flight files, and the show needs 6")
  })
}
