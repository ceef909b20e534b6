// The views that `plan` draws, and its warnings about them.
import server/scenarios { CommandResult, read_file, read_file_bytes, run_command, write_file }
import ./main { plan_text, with_tool }

test "plan draws each picture and transition, and removes the views of an earlier plan"
    with scenarios {
  with_tool(() => {
    write_file("out/views/picture-07-old.png", "stale")
    write_file("out/views/picture-of-me.png", "mine")
    expect run_command("plan duet.show out --width 32").exit_code == 0
    for name in [
      "trails-01-pair", "picture-01-pair", "trails-02-dot", "picture-02-dot", "trails-03-landing",
    ] {
      view = read_file_bytes("out/views/{name}.png") else panic("{name} is missing")
      expect view[1..4] == "PNG".bytes and view.be32(16) == 32 and view.be32(20) == 18
    }

    expect read_file("out/views/picture-07-old.png") is none
    expect read_file("out/views/picture-of-me.png") == "mine"
  })
}

test "a film has numbered frames that last as long as the show" with scenarios {
  with_tool(() => {
    expect run_command("plan duet.show out --width 16 --film").exit_code == 0
    film = read_file_bytes("out/views/film.png") else panic("there's no film")
    var at = 8, promised = 0, sequence = 0, eighths = 0
    while at < film.size {
      kind = film[at + 4..at + 8].utf8_lossy()
      if kind == "acTL" { promised = film.load_be32(at + 8) }
      if kind == "fcTL" { eighths += film.load_be16(at + 28) }
      if kind == "fcTL" or kind == "fdAT" {
        expect film.load_be32(at + 8) == sequence
        sequence += 1
      }

      at += 12 + film.load_be32(at)
    }

    expect at == film.size and sequence == 2 * promised and eighths == 13 * 8
    expect run_command("plan duet.show out --width 16").exit_code == 0
    expect read_file_bytes("out/views/film.png") is none
  })
}

test "a show with an area gets a site view, accepted or not, and any later plan clears it"
    with scenarios {
  area = each("fence -9 -9 9 -9 0 9", "ceiling 30", "floor 2")
  (show, exit_code) = each(("duet.show", 0), ("hurried.show", 1))
  with_tool(() => {
    write_file("area.show", "{area}\n{read_file(show) else panic("it's there")}")
    expect run_command("plan area.show out --width 32").exit_code == exit_code
    view = read_file_bytes("out/views/site.png") else panic("there's no site view")
    expect view[1..4] == "PNG".bytes and view.be32(16) == 32 and view.be32(20) == 18

    expect run_command("plan duet.show out --width 16").exit_code == 0
    expect read_file_bytes("out/views/site.png") is none
  })
}

test "pictures far to each side of the audience get no warning" with scenarios {
  set_time_limit(120s)
  var show = "drones 20\nseparation 1.5\nspeed 8\naudience 0 -50 2\n"
  for (name, x) in [("left", -150), ("middle", 0), ("right", 150)] {
    show.add("picture {name}\nring {x} 0 30 10 20 #ffd84a\n")
  }

  stdout = """
    1. launch -> left: ok, flies 34 s from 0 s
    2. left -> middle: ok, flies 32 s from 39 s
    3. middle -> right: ok, flies 32 s from 76 s
    4. right -> landing: ok, flies 34 s from 113 s
    accepted: 20 drones, 147 s, 4705 ticks checked, largest flight 411 bytes

    """

  with_tool(() => { expect plan_text(show) == CommandResult { stdout } })
}

const ahead_and_behind = """
  drones 1
  separation 1.5
  speed 8
  audience 0 -50 2
  picture ahead
  point 0 100 2 #ffd84a
  picture behind
  point 0 -100 2 #ffd84a
  """

test "plan names a picture that's out of view, whether or not the show is accepted" with scenarios {
  stderr = "lanterns: picture behind has 1 point out of view\n"
  stdout = """
    1. launch -> ahead: ok, flies 21 s from 0 s
    2. ahead -> behind: ok, flies 43 s from 26 s
    3. behind -> landing: ok, flies 21 s from 74 s
    accepted: 1 drone, 95 s, 3041 ticks checked, largest flight 299 bytes

    """

  with_tool(() => {
    expect plan_text(ahead_and_behind) == CommandResult { stdout, stderr }
    expect run_command("check a.show out") == CommandResult { stdout }

    hurried = plan_text("{ahead_and_behind}\nfly 2")
    expect hurried.exit_code == 1 and hurried.stderr == stderr
  })
}
