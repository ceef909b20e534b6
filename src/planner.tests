import random
import ./area { Area }
import ./audit { audit }
import ./flight_file
import ./helpers { audit_flights, is_allowed_step, is_spaced, plan_and_audit, usual_limits }
import ./light { Light }
import ./player { Player }
import ./report
import ./show { Limits, Picture }
import ./show_file
import ./space { Point, meters }

const three_pictures = """
  drones 9
  separation 1
  speed 5
  climb 3
  descent 2
  picture ring
    hold 1
    ring 0 0 6 1.5 8 #ff0000
  picture bar
    fly 6
    hold 0
    line -1 0 5  1 0 5  3 #00ff00 #0000ff
  picture dot
    fly 5
    hold 2
    point 0 0 7 #ffffff
  """

// Returns where a drone is and what it shows, on each tick.
fn played(flight: Flight) -> List<Spot> {
  var player = Player(flight.start, flight.segments), light = Light(flight), spots = List<Spot>()
  for _ in 0..=flight.last_tick() {
    spots.push(Spot { at: player.position(), color: light.color() })
    player.advance()
    light.advance()
  }

  spots
}

test "a planned show keeps its limits, and ends on its pads" {
  show = show_file.parse(three_pictures)
  paths = plan(show).flights.map(flight => played(flight).map(spot => spot.at))
  expect paths.size == 9 and paths.all(path => path.size == paths[0].size)
  for tick in 1..paths[0].size {
    expect is_spaced(paths.map(path => path[tick]), 1000)
    expect paths.all(path => is_allowed_step(path[tick - 1], path[tick], show.limits))
  }

  expect Set.of(paths.map(path => path[path.size - 1])) == Set.of(paths.map(path => path[0]))
}

test "each picture is lit on time, and a spare is dark from a second after the last picture" {
  show = show_file.parse(three_pictures)
  flights = plan(show).flights
  expect flights[0].transitions[1..3] == [6 * 32, 5 * 32]

  drones = flights.map(flight => played(flight))
  var departure = 0
  for index, picture in show.pictures {
    arrival = departure + flights[0].transitions[index]
    for tick in arrival..=arrival + picture.hold {
      lit = drones.map(spots => spots[tick]).filter(spot => spot.color != dark)
      expect lit.size == picture.spots.size and Set.of(lit) == Set.of(picture.spots)
    }

    for spots in drones {
      if spots[arrival].color != dark { continue }
      first_dark = if spots[departure].color == dark { departure } else { departure + 32 }
      expect spots[first_dark..arrival].all(spot => spot.color == dark)
    }

    departure = arrival + picture.hold
  }
}

test "a show that leaves the timing to the planner is accepted" (seed: u32) {
  var rng = random.new(seed)
  drones = rng.between(1, 8)
  separation = [100, 1500, 10_000][rng.below(3)]
  speed = rng.between(4 * separation, 16 * separation)
  limits = Limits { separation, speed, climb: speed / 2, descent: speed / 3 }

  // These are as close together as a show allows, and some are on the ground.
  sites =
    List.filled_by(12, i => Point(i % 3 * separation, i / 3 % 2 * separation, i / 6 * separation))
  var show = Show { drones, limits, audience: none, pictures: [] }
  for _ in 0..rng.between(1, 3) {
    spots = rng.sample(sites, rng.between(1, drones)).map(at => Spot { at, color: Color(9, 9, 9) })
    show.pictures.push(Picture { name: "any", fly: none, hold: 32 * rng.below(2), spots })
  }

  expect plan_and_audit(show).findings == []
}

// Returns the lines that draw a picture whose points are about as close as a show allows.
fn tight_drawing(edit rng: random.Rng, count: Int, separation: Int) -> Text {
  (x, y, z) =
    (rng.between(-3, 3) * separation, rng.below(2) * separation, rng.between(3, 6) * separation)
  start = "{meters(x)} {meters(y)} {meters(z)}"
  length = (count - 1) * separation
  match rng.below(3) {
    0 => "line {start} {meters(x + length * 3 / 5)} {meters(y)} {meters(z + length * 4 / 5)} {count} #ff0000"
    1 =>
      "ring {start} {meters((count + 2) * separation / 6)} {count} #00ff00 {rng.between(-90, 90)}"
    else => {
      rows = "o".repeat(count).bytes.chunks(3).map(cells => "row {cells.utf8_lossy()}")
      "ink o #0000ff\ngrid {start} {meters(separation)}\n{rows.join("\n")}"
    }
  }
}

// Returns the report on a show that has these times to reach its pictures.
fn report_on(settings: Str, drawings: [Text], seconds: [Int]) -> Text {
  var text = "{settings}\n"
  for index, drawing in drawings {
    text.add("picture any\nhold 0\nfly {seconds[index]}\n{drawing}\n")
  }

  show = show_file.parse(text)
  report_of(show, plan(show))
}

fn report_of(show: Show, planned: Plan) -> Text {
  files = planned.flights.map(flight_file.pack)
  report.write(show, files, audit(show, files), planned.summaries)
}

// Plans a drawn show in a hurry, and then with the times that its report advised.
fn expect_advice_works(seed: u32, has_area: Bool) {
  var rng = random.new(seed)
  drones = rng.between(2, 9)
  separation = [100, 1500, 10_000][rng.below(3)]
  var settings = "drones {drones}\nseparation {meters(separation)}"
  for limit in ["speed", "climb", "descent"] {
    settings.add("\n{limit} {meters(rng.between(2 * separation, 7 * separation))}")
  }

  // The drawings all fit this area, but the spares' wall often doesn't fit.
  if has_area {
    corners = [-6, -5, 14, -6, 13, 5, -7, 4].map(units => meters(units * separation))
    settings.add("\nfence {corners.join(" ")}\nceiling {meters(13 * separation)}")
    if rng.below(2) == 0 { settings.add("\nfloor {meters(separation)}") }
  }

  drawings = List.filled_by(
    rng.between(1, 3),
    _ => tight_drawing(edit rng, rng.between(2, drones), separation),
  )
  var seconds = drawings.map(_ => rng.between(2, 3))
  hurried = report_on(settings, drawings, seconds)

  var index = 0, advised = 0
  for line in hurried.lines() {
    if line.cut('.').0.to_int() is some(number) { index = number - 1 }
    ["fly", time, "would", "be", "enough"] = line.words().list() else continue
    enough = time.to_int() else panic("a time is in whole seconds")
    expect enough > seconds[index]
    seconds[index] = enough
    advised += 1
  }

  expect advised == hurried.count("UNSOLVED")
  expect report_on(settings, drawings, seconds).contains("\naccepted: ")
}

test "a drawn show is accepted once it has the times that its report advised" (seed: u32) {
  set_time_limit(120s)
  expect_advice_works(seed, has_area: false)
}

test "a drawn show in an area with some room is accepted once it has its advised times" (
  seed: u32,
) {
  set_time_limit(120s)
  expect_advice_works(seed, has_area: true)
}

test "a slight excess over one speed limit doesn't hide a gross one" {
  settings = "separation 1\nspeed 16\nclimb 1"
  steep_and_level = "point -1 -1 20 #ffffff\npoint 30 -1 3 #ffffff"
  expect report_on("drones 2\n{settings}", [steep_and_level], [4])
    .contains("drone 1 climbs at 7.520 m/s, and the limit is 1.000")
  expect report_on("drones 1\n{settings}", ["point 200 0 3 #ffffff"], [4])
    .contains("drone 1 flies at 75.017 m/s, and the limit is 16.000")
}

test "with a floor, drones take off and land vertically" {
  show = show_file.parse("floor 4\n{three_pictures}")
  flights = plan(show).flights
  expect audit_flights(show, flights).findings == []
  for flight in flights {
    path = played(flight).map(spot => spot.at)
    first = path.find_where(at => at.z >= 4000) else panic("it takes off")
    last = path.find_last_where(at => at.z >= 4000) else panic("it takes off")
    expect path[..first].all(at => Point { ..at, z: 0 } == path[0])
    expect path[first..last].all(at => at.z >= 4000)
    expect path[last..].all(at => Point { ..at, z: 0 } == path[path.size - 1] or at.z >= 4000)
  }
}

test "the first picture's time includes the climb to the floor" {
  // The climb takes 3.5 s, and the trip half a second.
  settings = "drones 1\nseparation 1\nspeed 5\nfloor 10"
  near_the_floor: List<Text> = ["point 1 0 10 #ffffff"]
  expect report_on(settings, near_the_floor, [4]).starts_with("1. launch -> any: ok, flies 4 s ")

  hurried = report_on(settings, near_the_floor, [2])
  expect hurried.starts_with("1. launch -> any: UNSOLVED, flies 2 s ")
  expect hurried.contains(" climbs at ") and not hurried.contains("below the floor")
}

test "a floor that takes longer to reach than a transition can is reported" {
  settings = "drones 1\nseparation 1\nspeed 5\nclimb 1\nfloor 1000"
  expect report_on(settings, ["point 0 0 1000 #ffffff"], [600]).contains("it may need 1615 s")
}

// With its allowance for rounding, the planner would like 630 s for this climb, which needs 585.
test "a transition that's solved in the longest time is advised to take no longer" {
  settings = "drones 1\nseparation 1\nspeed 5\nclimb 1\n{each("", "floor 300")}"
  high: List<Text> = ["point 0 0 390 #ffffff"]
  expect report_on(settings, high, [2]).contains("fly 600 would be enough")
  expect report_on(settings, high, [600]).contains("\naccepted: ")
}

test "a picture can have points on the corners and the sides of a sharp fence" {
  (a, b, c) = each(
    ((14, 15), (-30, -26), (29, 13)),
    ((-9, 14), (4, -28), (3, 0)),
    ((92, -63), (-75, 68), (1, -11)),
  )

  var text = "drones 4\nseparation 1\nspeed 8\nfence {a.0} {a.1} {b.0} {b.1} {c.0} {c.1}\n"
  text.add("picture corners\n")
  for (x, y) in [a, b, c] { text.add("point {x} {y} 5 #ffffff\n") }
  text.add("picture sides\n")
  for (from, to) in [(a, b), (b, c), (c, a)] {
    text.add("point {meters(500 * (from.0 + to.0))} {meters(500 * (from.1 + to.1))} 7 #ffffff\n")
  }

  show = show_file.parse(text)
  expect plan_and_audit(show).findings == []
}

test "spares stay dark while the other drones show the travel color" {
  show = show_file.parse("travel #ffc000\n{three_pictures}")
  flights = plan(show).flights
  expect audit_flights(show, flights).findings == []

  // Of the nine drones, eight launch into the ring, and one lands from the dot.
  drones = flights.map(flight => played(flight).map(spot => spot.color))
  (tick, lit) = each((32, 8), (flights[0].last_tick() - 32, 1))
  expect drones.count(colors => colors[tick] == Color(255, 192, 0)) == lit
  expect drones.count(colors => colors[tick] == dark) == 9 - lit
}

// A plain model of a fade, which rounds toward the color that it starts from.
fn blend(from: Color, to: Color, tick: Int) -> Color {
  Color(
    u8(from.red + (Int(to.red) - from.red) * tick / 32),
    u8(from.green + (Int(to.green) - from.green) * tick / 32),
    u8(from.blue + (Int(to.blue) - from.blue) * tick / 32),
  )
}

// Returns a drone's color on each tick of a transition, given its colors with no `travel`.
fn recolored(usual: [Color], travel: Color?) -> List<Color> {
  chosen = travel else return usual
  ticks = usual.size - 1
  if usual[0] == dark and usual[ticks] == dark { return List.filled(usual.size, dark) }
  List.filled_by(usual.size, tick => {
    if tick < 32 { return blend(usual[0], chosen, tick) }
    if tick > ticks - 32 { blend(chosen, usual[ticks], tick - (ticks - 32)) } else { chosen }
  })
}

fn any_color(edit rng: random.Rng) -> Color {
  if rng.below(4) == 0 { return dark }
  Color(u8(rng.below(256)), u8(rng.below(256)), u8(rng.below(256)))
}

// Returns a show that may have spares, dark points, a floor and too little time.
fn small_show(edit rng: random.Rng) -> Show {
  drones = rng.between(1, 5)
  area = if rng.below(2) == 0 { Area {} } else { Area { floor: 2000, ceiling: 9000 } }
  var show = Show { drones, limits: Limits { ..usual_limits, area }, audience: none, pictures: [] }
  sites = List.filled_by(9, i => Point(i % 3 * 2000, 0, 2000 + i / 3 * 2000))
  for _ in 0..rng.between(1, 3) {
    places = rng.sample(sites, rng.between(1, drones))
    spots = places.map(at => Spot { at, color: any_color(edit rng) })
    fly: TransitionTicks? = if rng.below(2) == 0 { none } else { 32 * rng.between(2, 6) }
    show.pictures.push(Picture { name: "any", fly, hold: 32 * rng.below(2), spots })
  }

  show
}

test "travel colors light their transitions as a model says, and change nothing else" (seed: u32) {
  set_time_limit(120s)
  var rng = random.new(seed)
  plain = small_show(edit rng)
  var show = copy plain
  if rng.below(2) == 0 { show.travel = any_color(edit rng) }
  var travels = List.filled(show.pictures.size + 1, show.travel)
  for index, edit picture in show.pictures {
    if rng.below(2) == 0 { continue }
    picture.travel = any_color(edit rng)
    travels[index] = picture.travel
  }

  (without, planned) = (plan(plain), plan(show))
  expect report_of(show, planned) == report_of(plain, without)
  for drone, flight in planned.flights {
    usual = without.flights[drone]
    expect Flight { ..flight, fades: usual.fades } == usual

    var expected = played(usual).map(spot => spot.color), departure = 0
    for index, ticks in flight.transitions {
      arrival = departure + ticks
      colors = recolored(expected[departure..=arrival], travels[index])
      expected[departure..=arrival].copy_from(colors)
      departure = arrival + (show.pictures.get(index)?.hold else 0)
    }

    expect played(flight).map(spot => spot.color) == expected
  }
}
