// The commands' use of a folder: which files they touch, and what if they're interrupted or
// overlap.
import server/scenarios { CommandResult, check_concurrent, read_file, run_command, write_file }
import ./main { duet, with_tool }

test "plan keeps the designer's copies of its files, and check ignores them" with scenarios {
  with_tool(() => {
    write_file("out/views/picture-01-pair (copy).png", "mine")
    write_file("out/flights/drone-20270108.flight", "mine")
    expect run_command("plan duet.show out --width 16").exit_code == 0
    expect read_file("out/views/picture-01-pair (copy).png") == "mine"
    expect read_file("out/flights/drone-20270108.flight") == "mine"
    expect run_command("check duet.show out").exit_code == 0
  })
}

// One part of a file's name: some ways that a plan spells it, and some that no plan does.
data NamePart { planned: List<Text>, foreign: List<Text> }

// Returns every name that the parts make, and whether some plan would write it.
fn spellings(parts: [NamePart]) -> List<(Text, Bool)> {
  var names: List<(Text, Bool)> = [("", true)]
  for part in parts {
    names = names.flat_map(((start, is_planned)) => {
      part.planned.map(next => (start + next, is_planned))
        + part.foreign.map(next => (start + next, false))
    })
  }

  names
}

test "plan removes a file if and only if a plan could have written it" with scenarios {
  set_time_limit(120s)
  flights = spellings([
    NamePart { planned: ["flights/drone-"], foreign: ["flights/drone", "views/drone-"] },
    NamePart { planned: ["0003", "4000"], foreign: ["", "3", "00003", "0000", "4001", "+003"] },
    NamePart { planned: [".flight"], foreign: [".flight.bak", "-old.flight"] },
  ])

  stills = spellings([
    NamePart { planned: ["views/picture-", "views/trails-"], foreign: ["views/photo-"] },
    NamePart { planned: ["07-", "100-"], foreign: ["", "7-", "007-", "00-"] },
    NamePart { planned: ["a-B_9", "n".repeat(64)], foreign: ["", "a b", "a.b", "n".repeat(65)] },
    NamePart { planned: [".png"], foreign: [".png.bak"] },
  ])

  with_tool(() => {
    for (name, _) in flights + stills { write_file("out/{name}", "earlier") }
    expect run_command("plan duet.show out --width 16").exit_code == 0
    for (name, is_planned) in flights + stills {
      expect (read_file("out/{name}") is none) == is_planned
    }
  })
}

table Concurrent | arguments: Str {
  plan           | "plan duet.show out --width 16"
  plan_hurried   | "plan hurried.show out --width 16"
  check          | "check duet.show out"
}

test "two commands at once act as if one ran after the other" with scenarios {
  set_time_limit(120s)
  (first, second) = (each(Concurrent.all), each(Concurrent.all))
  with_tool(() => {
    expect run_command("plan duet.show out --width 16").exit_code == 0
    check_concurrent(first.arguments, second.arguments)
  })
}

test "a folder that has a report has that report's flights, whatever interrupts a plan"
    with scenarios {
  set_time_limit(120s)
  with_tool(() => {
    write_file("slower.show", duet.replace("fly 3", "fly 4"))
    earlier = run_command("plan duet.show out --width 16")
    later = simulate(() => run_command("plan slower.show out --width 16"))
    if later.exit_code == 0 { expect read_file("out/report.txt") == later.stdout }

    report = read_file("out/report.txt") else return
    show = if report == earlier.stdout { "duet.show" } else { "slower.show" }
    expect run_command("check {show} out") == CommandResult { stdout: report }
  })
}
