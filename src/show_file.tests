import ./helpers { fence_of }
import ./space { Color }

const settings = "drones 3\nseparation 1\nspeed 5\n"

fn complaint(text: Str) -> Text {
  _ = parse(text) catch mistake { return "{mistake.line}: {mistake.message}" }
  "none"
}

test "a show with every setting" {
  show = parse("""
    # Two lanterns.
    drones 2
    separation 1.5
    speed 8
    climb 4
    descent 2.5
    audience 0 -50 1.7

    picture pair
      fly 12
      hold 0
      point -0.75 0 10 #ff0000
      point 0.75 0 10 #0000ff
    picture one
      point 0 3 20 #ffffff
    """)

  expect show.drones == 2 and show.audience == Point(0, -50_000, 1700)
  expect show.limits == Limits { separation: 1500, speed: 8000, climb: 4000, descent: 2500 }
  left = Spot { at: Point(-750, 0, 10_000), color: Color(255, 0, 0) }
  right = Spot { at: Point(750, 0, 10_000), color: Color(0, 0, 255) }
  top = Spot { at: Point(0, 3000, 20_000), color: Color(255, 255, 255) }
  expect show.pictures == [
    Picture { name: "pair", fly: 384, hold: 0, spots: [left, right] },
    Picture { name: "one", fly: none, hold: 160, spots: [top] },
  ]
}

test "climb and descent default to the speed" {
  limits = parse("\u{feff}{settings}picture a\r\npoint 0 0 5 #ffffff\r\n").limits
  expect limits.climb == 5000 and limits.descent == 5000
}

test "mistakes in the settings" {
  expect complaint("") == "1: the show has no pictures"
  expect complaint("drones 0") == "1: drones must be a whole number from 1 to 4000"
  expect complaint("drones") == "1: drones is missing"
  expect complaint("drones 1 2") == "1: unexpected '2'"
  expect complaint("speed 5\n\nspeed 6") == "3: speed is set twice"
  expect complaint("wind 3") == "1: 'wind' isn't a setting"
  expect complaint("separation {each("0.099", "10.001", "1.0001", "wide")}")
    == "1: separation must be from 0.100 to 10.000, with at most 3 decimals"
  expect complaint("drones 1\nspeed 1\npicture a")
    == "3: separation must be set before the first picture"
  expect complaint("drones 1\nseparation 0.5\nspeed 8.001\npicture a")
    == "4: with this separation, speed can be at most 8.000"
}

test "mistakes in a picture" {
  start = "{settings}picture a\n"
  expect complaint(start) == "4: a has no points"
  expect complaint("{start}picture b") == "4: a has no points"
  expect complaint("{settings}picture ../a") == "4: a name has up to 64 letters, digits, - and _"
  expect complaint("{start}speed 3") == "5: 'speed' can't be used in a picture"
  expect complaint("{start}hold 1\nhold 1") == "6: hold is set twice"
  expect complaint("{start}fly 1") == "5: fly must be a whole number from 2 to 600"
  expect complaint("{start}point 0 0 -1 #ffffff")
    == "5: z must be from 0.000 to 1000.000, with at most 3 decimals"
  expect complaint("{start}point 0 0 1 red") == "5: a color is written like #ff8800"
}

test "a picture that no fleet could fly" {
  start = "{settings}picture a\npoint 0 0 5 #ffffff\npoint 0 0 6 #ffffff\n"
  expect complaint("{start}point 0.6 0.8 5 #ffffff") == "none"
  expect complaint("{start}point 0.6 0.799 5 #ffffff")
    == "7: a point is 0.999 m from one on line 5, and the separation is 1.000 m"
  expect complaint("{start}point 0 0 7 #ffffff\npoint 0 0 8 #ffffff")
    == "8: a has more points than there are drones"
}

const dot = "picture a\npoint 0 0 5 #ffffff"

test "an area's settings" {
  area = parse("{settings}floor 0.1\nceiling 1000\nfence -1000 -9 1000 -9 0 9.5\n{dot}").limits.area
  fence = fence_of([(-1_000_000, -9000), (1_000_000, -9000), (0, 9500)])
  expect area == Area { fence, ceiling: 1_000_000, floor: 100 }
  expect parse("{settings}{dot}").limits.area.is_open()
}

// Returns a fence whose corners are on a parabola.
fn fence_with(corners: Int) -> Text {
  "fence {List.filled_by(corners, x => "{x} {x * x}").join(" ")}"
}

test "mistakes in an area's settings" {
  expect complaint(fence_with(each(3, 16))) == "1: the show has no pictures"
  expect complaint(fence_with(each(0, 2, 17))) == "1: a fence must have from 3 to 16 corners"
  expect complaint("{fence_with(3)} 7") == "1: y is missing"
  expect complaint("fence 0 0 1000.001 0 0 9")
    == "1: x must be from -1000.000 to 1000.000, with at most 3 decimals"
  expect complaint("\nfence 0 0 9 0 2 2 0 9")
    == "2: a fence must be convex, with no corner twice and no three in line"
  expect complaint("{fence_with(3)}\n{fence_with(4)}") == "2: fence is set twice"

  height = each("ceiling", "floor")
  expect complaint("{height} {each("0.099", "1000.001")}")
    == "1: {height} must be from 0.100 to 1000.000, with at most 3 decimals"
  expect complaint("{height} 5\n{height} 5") == "2: {height} is set twice"
  expect complaint("{settings}{dot}\n{height} 5") == "6: '{height}' can't be used in a picture"
}

test "a pad outside the fence is a mistake on the fence's line" {
  // Three drones leave the square's fourth pad unused.
  expect complaint("\nfence -1 -1 1 -1 -1 1\n{settings}{dot}") == "none"
  expect complaint("\nfence -1 -1 1 -1 -1 0.999\n{settings}{dot}")
    == "2: the pad at -1.000 1.000 is outside the fence"
}

test "every point of a picture has to be in the area, even over a pad" {
  start = "{settings}fence -5 -5 5 -5 5 5 -5 5\nceiling 9\nfloor 2\npicture a\n"
  expect complaint("{start}line -5 -5 2  5 5 9  3 #ffffff") == "none"
  expect complaint("{start}line 0 0 2  5.001 0 2  3 #ffffff")
    == "8: a point is 0.001 m outside the fence"
  expect complaint("{start}ring 0 0 7 2.5 3 #ffffff") == "8: a point is 0.500 m above the ceiling"
  expect complaint("{start}point -1 -1 1.999 #ffffff") == "8: a point is 0.001 m below the floor"
}

// Returns the travel color of each transition, including the landing.
fn travel_colors(text: Str) -> Text {
  show = parse(text)
  colors = List.filled_by(show.pictures.size + 1, i => show.travel_color(i))
  colors.map(color => color?.hex() else "none").join(" ")
}

test "a picture's travel color is for the way to it, and the show's is for all the rest" {
  pictures = "{dot}\ntravel #ffc000\n{dot}\n{dot}\ntravel #000000"
  expect travel_colors("{settings}{dot}") == "none none"
  expect travel_colors("{settings}{pictures}") == "#ffc000 none #000000 none"
  expect travel_colors("travel #004080\n{settings}{pictures}") == "#ffc000 #004080 #000000 #004080"
  expect travel_colors("{settings}travel #004080\n{dot}") == "#004080 #004080"
}

test "a travel color can be anywhere among a picture's lines" {
  var lines: List<Text> = ["ink o #ff0000", "grid 0 0 9 1", "row oo", "fly 4", "row o"]
  plain = parse("{settings}picture a\n{lines.join("\n")}").pictures[0]
  lines.insert(each(0..=5), "travel #ffc000")
  expect parse("{settings}picture a\n{lines.join("\n")}").pictures
    == [Picture { ..plain, travel: Color(255, 192, 0) }]
}

test "mistakes in a travel color" {
  (start, line) = each((settings, 4), ("{settings}picture a\n", 5))
  expect complaint("{start}travel") == "{line}: the color is missing"
  expect complaint("{start}travel {each("blue", "#f80", "ffc000")}")
    == "{line}: a color is written like #ff8800"
  expect complaint("{start}travel #ffc000 #000000") == "{line}: unexpected '#000000'"
  expect complaint("{start}travel #ffc000\ntravel #ffc000") == "{line + 1}: travel is set twice"
}
