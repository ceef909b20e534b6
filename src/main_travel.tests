// The commands on shows that have travel colors.
import server/scenarios { CommandResult, run_command, write_file }
import ./main { plan_text, refusal, with_tool }

// Returns the color on each tick of a drone's trace.
fn traced_colors(drone: Int) -> List<Text> {
  trace = run_command("trace out/flights/drone-{drone.zero_pad(4)}.flight").stdout
  trace.lines()[1..].map(line => "{line.last_bytes(7)}")
}

const red_then_green = """
  drones 1
  separation 2
  speed 5
  travel #004080
  picture red
  fly 3
  hold 1
  point 0 0 1 #ff0000
  picture green
  fly 2
  hold 0
  travel #000000
  point 1 0 1 #00c800
  """

test "a drone travels in its picture's color, or else in the show's" with scenarios {
  with_tool(() => {
    stdout = """
      1. launch -> red: ok, flies 3 s from 0 s
      2. red -> green: ok, flies 2 s from 4 s
      3. green -> landing: ok, flies 2 s from 6 s
      accepted: 1 drone, 8 s, 257 ticks checked, largest flight 98 bytes

      """

    expect plan_text(red_then_green) == CommandResult { stdout }
    colors = traced_colors(1)
    expect colors.size == 257 and colors[..2] == ["#000000", "#000204"]
    expect colors[31] == "#003e7c" and colors[32..=64].all(color => color == "#004080")
    expect colors[65] == "#073e7c" and colors[96..=128].all(color => color == "#ff0000")

    // With `fly 2`, the color is reached for one tick only.
    expect colors[159..=161] == ["#080000", "#000000", "#000600"]
    expect colors[192..=193] == ["#00c800", "#00c404"]
    expect colors[223..=225] == ["#00457c", "#004080", "#003e7c"] and colors[256] == "#000000"
  })
}

const pair_and_one = """
  drones 2
  separation 1
  speed 8
  picture pair
  fly 2
  hold 0
  point -1 0 2 #ff0000
  point 1 0 2 #0000ff
  picture one
  fly 3
  hold 0
  point -1 0 2 #00ff00
  travel #ffc000
  picture pair-again
  travel #808080
  fly 3
  hold 0
  point -1 0 2 #ff0000
  point 1 0 2 #0000ff
  """

test "a drone that leaves or joins a picture shows the travel color, which check ignores"
    with scenarios {
  with_tool(() => {
    stdout = """
      1. launch -> pair: ok, flies 2 s from 0 s
      2. pair -> one: ok, flies 3 s from 2 s
      3. one -> pair-again: ok, flies 3 s from 5 s
      4. pair-again -> landing: ok, flies 2 s from 8 s
      accepted: 2 drones, 10 s, 321 ticks checked, largest flight 141 bytes

      """

    expect plan_text(pair_and_one) == CommandResult { stdout }
    colors = traced_colors(2)
    expect colors[64..=65] == ["#0000ff", "#0706f8"]
    expect colors[96..=128].all(color => color == "#ffc000")
    expect colors[159..=161] == ["#080600", "#000000", "#040404"]
    expect colors[192..=224].all(color => color == "#808080")
    expect colors[255..=257] == ["#0404fb", "#0000ff", "#0000f8"]

    // The launch and the landing have no travel color.
    expect (colors[..=32] + colors[288..]).all(color => color == "#000000")

    write_file("other.show", pair_and_one.replace("#ffc000", "#102030"))
    expect run_command("check other.show out") == CommandResult { stdout }
  })
}

test "a travel color that's badly written, or is set twice, is refused" with scenarios {
  (lines, complaint) = each(
    ("travel blue\npicture dot\npoint 0 0 1 #ff0000", "4: a color is written like #ff8800"),
    ("picture dot\ntravel #004080\npoint 0 0 1 #ff0000\ntravel #004080", "7: travel is set twice"),
  )

  with_tool(() => {
    expect plan_text("drones 1\nseparation 2\nspeed 5\n{lines}\n") == refusal("a.show:{complaint}")
  })
}
