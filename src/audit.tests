// These flights are written by hand, so that the audit is tested apart from the planner.
import random
import ./area { Area }
import ./flight { Curve, Fade, Segment }
import ./helpers { audit_flights, fence_of }
import ./proximity { NearMiss }
import ./show { Picture }
import ./space { Color }

const red = Color(255, 0, 0)

// Two drones stand on their pads, and the first is the whole picture from tick 64 to tick 96. The
// limits come to 250, 125 and 100 mm in a tick.
const pads = [Point(-1000, -1000, 0), Point(1000, -1000, 0)]
const star = Spot { at: pads[0], color: red }

const still_show = Show {
  drones: 2,
  limits: Limits { separation: 1000, speed: 8000, climb: 4000, descent: 3200 },
  audience: none,
  pictures: [Picture { name: "star", fly: none, hold: 32, spots: [star] }],
}

// Returns a flight that's on its pad and dark, apart from the ticks that are given.
fn flight_with(drone: Size, moves: [(Int, Vector)], lights: [(Int, Color)]) -> Flight {
  var segments = List<Segment>(), fades = List<Fade>()
  for tick in 1..=160 {
    at = pads[drone].plus(Map.of_pairs(moves).get(tick) else Vector(0, 0, 0))
    segments.push(:curve(Curve { power: 0, first_control: at, second_control: at, end: at }))
    fades.push(Fade { ticks: 1, color: Map.of_pairs(lights).get(tick) else dark })
  }

  Flight { drone: drone + 1, transitions: [64, 64], start: pads[drone], segments, fades }
}

fn lit(first: Int, last: Int) -> List<(Int, Color)> {
  List.filled_by(last - first + 1, i => (first + i, red))
}

fn faults(first: Flight, second: Flight) -> List<(Int, Int, Fault)> {
  verdict = audit_flights(still_show, [first, second])
  expect verdict.is_accepted() == verdict.findings.is_empty()
  verdict.findings.map(finding => (finding.scene, finding.tick, finding.fault))
}

fn faults_of_spare(moves: [(Int, Vector)]) -> List<(Int, Int, Fault)> {
  faults(flight_with(0, [], lit(64, 96)), flight_with(1, moves, []))
}

// The spare drone slides up to the other, comes `gap` from it on one tick, and slides back.
fn approach(tick: Int, gap: Int) -> List<(Int, Vector)> {
  List.filled_by(11, i => (tick - 5 + i, Vector(gap - 2000 + 190 * (i - 5).abs(), 0, 0)))
}

test "a near miss of one millimeter on one tick is found, in its scene" {
  (scene, tick) = each((0, 6), (0, 80), (0, 96), (1, 97), (1, 154))
  expect faults_of_spare(approach(tick, 1000)) == []
  miss = NearMiss { first: 0, second: 1, distance_squared: 999 * 999 }
  expect faults_of_spare(approach(tick, 999)) == [(scene, tick, :near_miss(miss))]
}

test "each scene keeps its worst near miss" {
  found =
    faults_of_spare(approach(10, 990) + approach(30, 980) + approach(50, 985) + approach(120, 995))
  expect found.map(each => (each.0, each.1)) == [(0, 30), (1, 120)]
}

test "each speed limit is exact" {
  expect faults_of_spare([(1, Vector(150, 200, 0))]) == []
  expect faults_of_spare([(1, Vector(150, 201, 0))]) == [(0, 1, :speeding(1, Vector(150, 201, 0)))]
  expect faults_of_spare([(9, Vector(0, 0, 125)), (10, Vector(0, 0, 100))]) == []
  expect faults_of_spare([(9, Vector(0, 0, 126)), (10, Vector(0, 0, 100))])
    == [(0, 9, :speeding(1, Vector(0, 0, 126)))]
  expect faults_of_spare([(159, Vector(0, 0, 101))]) == [(1, 160, :speeding(1, Vector(0, 0, -101)))]
}

test "the ground is solid" {
  expect faults_of_spare([(9, Vector(0, 0, -1))]) == [(0, 9, :underground(1, 1))]
}

test "a point needs its drone, in its color, on every tick of the hold" {
  spare = flight_with(1, [], [])
  expect faults(flight_with(0, [], lit(65, 96)), spare) == [(0, 64, :unfilled(star))]
  expect faults(flight_with(0, [], lit(64, 95)), spare) == [(0, 96, :unfilled(star))]
  expect faults(flight_with(0, [], lit(64, 96) + [(70, Color(255, 0, 1))]), spare)
    == [(0, 70, :unfilled(star))]

  tick = each(64, 70, 96)
  expect faults(flight_with(0, [(tick, Vector(0, 1, 0))], lit(64, 96)), spare)
    == [(0, tick, :unfilled(star)), (0, tick, :stray_light(0))]
}

test "a spare drone has to be dark" {
  tick = each(64, 96)
  expect faults(flight_with(0, [], lit(64, 96)), flight_with(1, [], [(tick, Color(0, 1, 0))]))
    == [(0, tick, :stray_light(1))]
}

test "a spare drone has to stay dark on its way to a picture, and from it" {
  (scene, tick) = each((0, 1), (0, 63), (1, 97), (1, 159))
  expect faults(flight_with(0, [], lit(1, 159)), flight_with(1, [], lit(tick, tick)))
    == [(scene, tick, :stray_light(1))]
}

test "an unfilled point doesn't hide a lit spare" {
  expect faults(flight_with(0, [], []), flight_with(1, [], lit(64, 96)))
    == [(0, 64, :unfilled(star)), (0, 64, :stray_light(1))]
}

test "drones start and end on the pads" {
  pad = Spot { at: pads[1], color: dark }
  expect faults_of_spare([(160, Vector(0, 0, 1))]) == [(1, 160, :unfilled(pad))]
  astray = Flight { ..flight_with(1, [], []), start: Point(1001, -1000, 0) }
  expect faults(flight_with(0, [], lit(64, 96)), astray) == [(0, 0, :unfilled(pad))]
}

fn faults_in_picture(first: Flight, second: Flight) -> List<(Int, Int, Fault)> {
  faults(first, second).filter(found => found.2 is :unfilled(_) | :stray_light(_))
}

const to_first_pad = Vector(-2000, 0, 0)
const to_second_pad = Vector(2000, 0, 0)

test "a point isn't called unfilled, or its drone a stray, when a second drone is on it" {
  tick = each(64, 70)
  intruder = flight_with(1, [(tick, to_first_pad)], [(tick, each(dark, red))])
  expect faults_in_picture(flight_with(0, [], lit(64, 96)), intruder) == []
}

test "a point isn't called unfilled when another drone has taken it over" {
  first = flight_with(0, [(96, to_second_pad)], lit(64, 95))
  expect faults_in_picture(first, flight_with(1, [(96, to_first_pad)], lit(96, 96))) == []
}

// Reads a flight that `flight_with` made, which has a segment and a fade for each tick.
fn seen_on(flight: Flight, tick: Int) -> Spot {
  if tick <= 0 { return Spot { at: flight.start, color: dark } }
  :curve(curve) = flight.segments[tick - 1] else panic("it never hovers")
  Spot { at: curve.end, color: flight.fades[tick - 1].color }
}

data Sighting { kind: Text, harm: Int, tick: Int, fault: Fault }

// Returns the faults on one tick, straight from the rules.
fn plain_faults(flights: [Flight], tick: Int) -> List<Sighting> {
  var found = List<(Text, Int, Fault)>()
  now = flights.map(flight => seen_on(flight, tick))
  distance_squared = now[0].at.minus(now[1].at).length_squared()
  if distance_squared < 1000 * 1000 {
    found.push(
      ("near", -distance_squared, :near_miss(NearMiss { first: 0, second: 1, distance_squared }))
    )
  }

  for drone, spot in now {
    was = seen_on(flights[drone], tick - 1).at
    step = spot.at.minus(was)
    if step.length_squared() > 250 * 250 or not -100 <= step.z <= 125 {
      // These are scaled so that each limit comes to 500.
      vertical = max(4 * step.z, -5 * step.z)
      harm = max(2 * 2 * step.length_squared(), vertical * vertical)
      found.push(("fast", harm, :speeding(drone, step)))
    }

    if spot.at.z < 0 {
      found.push(("low", -spot.at.z, :underground(drone, -spot.at.z)))
    }
  }

  if due_on(tick) is some(due) {
    for spot in due {
      if not now.has(spot) { found.push(("gap", 0, :unfilled(spot))) }
    }

    for drone, seen in now {
      if seen.color != dark and due.all(spot => spot.at != seen.at) {
        found.push(("stray", 0, :stray_light(drone)))
      }
    }
  }

  (departure, arrival) = if tick < 96 { (0, 64) } else { (96, 160) }
  for drone, flight in flights {
    is_spare = [departure, arrival].all(end => seen_on(flight, end).color == dark)
    if is_spare and tick < arrival and now[drone].color != dark {
      found.push(("stray", 0, :stray_light(drone)))
    }
  }

  found.map(((kind, harm, fault)) => Sighting { kind, harm, tick, fault })
}

fn due_on(tick: Int) -> List<Spot>? {
  match tick {
    0 | 160 => pads.map(at => Spot { at, color: dark })
    64..=96 => [star]
    else => none
  }
}

fn erratic_flight(edit rng: random.Rng, drone: Size) -> Flight {
  ticks = [1, 2, 30, 63, 64, 65, 80, 96, 97, 98, 159, 160]
  var moves = List<(Int, Vector)>(), lights = if drone == 0 { lit(64, 96) } else { [] }
  for tick in rng.sample(ticks, rng.below(6)) {
    toward_other = [0, 0, 250, 1000, 1001, 2000][rng.below(6)]
    rise = [0, 0, 0, -2, -1, 100, 126][rng.below(7)]
    moves.push((tick, Vector(toward_other * (1 - 2 * drone), 0, rise)))
  }

  for tick in rng.sample(ticks, rng.below(4)) { lights.push((tick, [dark, red][rng.below(2)])) }
  flight_with(drone, moves, lights)
}

test "each scene gets the earliest of its worst faults of each kind, and no others" (seed: u32) {
  var rng = random.new(seed)
  flights = [erratic_flight(edit rng, 0), erratic_flight(edit rng, 1)]

  var worst = Map<(Int, Text), Sighting>()
  for tick in 0..=160 {
    for sighting in plain_faults(flights, tick) {
      edit kept = worst.get_or_insert((if tick <= 96 { 0 } else { 1 }, sighting.kind), sighting)
      if sighting.harm > kept.harm { kept = sighting }
    }
  }

  found = faults(flights[0], flights[1])
  expect found.size == worst.size
  for (scene, _), sighting in worst { expect found.has((scene, sighting.tick, sighting.fault)) }
}

// The slanted side runs through the second pad, and goes 3 across for every 4 up.
const permit_corners = [(-2000, -5000), (4000, -5000), (-2000, 3000)]

fn faults_in_area(flights: [Flight]) -> List<(Int, Int, Fault)> {
  fence = fence_of(permit_corners)
  limits = Limits { ..still_show.limits, area: Area { fence, ceiling: 300, floor: 100 } }
  audit_flights(Show { ..still_show, limits }, flights).findings
    .filter(finding => finding.fault is :out_of_area(_, _))
    .map(finding => (finding.scene, finding.tick, finding.fault))
}

fn breach(drone: Size, boundary: Boundary, amount: Int) -> Fault {
  :out_of_area(drone, Breach { boundary, amount })
}

test "a dark drone that's a millimeter out of the area on one tick is found, in its scene" {
  (scene, tick) = each((0, 1), (0, 80), (0, 96), (1, 97), (1, 160))
  (kept, broken, boundary) = each(
    (Vector(-3, 4, 200), Vector(-2, 4, 200), Boundary.fence),
    (Vector(0, 0, 300), Vector(0, 0, 301), Boundary.ceiling),
    (Vector(-1, 0, 100), Vector(-1, 0, 99), Boundary.floor),
    (Vector(-2000, 0, 99), Vector(-2000, 1, 99), Boundary.floor),
  )

  first = flight_with(0, [], lit(64, 96))
  expect faults_in_area([first, flight_with(1, [(tick, kept)], [])]) == []
  expect faults_in_area([first, flight_with(1, [(tick, broken)], [])])
    == [(scene, tick, breach(1, boundary, 1))]
}

// Returns how far a place is beyond each boundary of that area, straight from the rules.
fn plain_excesses(at: Point) -> List<(Boundary, Int)> {
  past_slant = (4 * (at.x - 1000) + 3 * (at.y + 1000)).ceil_div(5)
  is_over_a_pad = at.x.abs() == 1000 and at.y == -1000
  [
    (:fence, max(past_slant, max(-2000 - at.x, -5000 - at.y))),
    (:ceiling, at.z - 300),
    (:floor, if is_over_a_pad { 0 } else { 100 - at.z }),
  ]
}

// Few amounts are possible, so that there are many ties.
fn straying_flight(edit rng: random.Rng, drone: Size) -> Flight {
  var moves = List<(Int, Vector)>()
  for tick in rng.sample([1, 2, 64, 96, 97, 98, 160], rng.below(6)) {
    x = [-2002, -1000, 0, 1000, 1001, 1002, 1003][rng.below(7)]
    y = [-1000, -1000, -999, -5002][rng.below(4)]
    z = [-1, 0, 99, 100, 300, 301, 302][rng.below(7)]
    moves.push((tick, Point(x, y, z).minus(pads[drone])))
  }

  flight_with(drone, moves, [])
}

test "each scene gets its largest breach of each boundary, by the earliest tick and lowest drone" (
  seed: u32,
) {
  var rng = random.new(seed)
  flights = [straying_flight(edit rng, 0), straying_flight(edit rng, 1)]

  var worst = Map<(Int, Boundary), (Int, Int, Int)>()
  for tick in 0..=160 {
    for drone, flight in flights {
      for (boundary, amount) in plain_excesses(seen_on(flight, tick).at) {
        if amount <= 0 { continue }
        rank = (-amount, tick, Int(drone))
        edit kept = worst.get_or_insert((if tick <= 96 { 0 } else { 1 }, boundary), rank)
        if rank < kept { kept = rank }
      }
    }
  }

  found = faults_in_area(flights)
  expect found.size == worst.size
  for (scene, boundary), (negated, tick, drone) in worst {
    expect found.has((scene, tick, breach(drone, boundary, -negated)))
  }
}
