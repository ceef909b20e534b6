import random
import ./audit { audit }
import ./flight_file
import ./helpers { is_allowed_step, is_spaced }
import ./light { Light }
import ./player { Player }
import ./show { Limits, Picture }
import ./show_file
import ./space { Point }

const three_pictures = """
  drones 9
  separation 1
  speed 5
  climb 3
  descent 2
  picture ring
    hold 1
    ring 0 0 6 1.5 8 #ff0000
  picture bar
    fly 6
    hold 0
    line -1 0 5  1 0 5  3 #00ff00 #0000ff
  picture dot
    fly 5
    hold 2
    point 0 0 7 #ffffff
  """

// Returns where a drone is and what it shows, on each tick.
fn played(flight: Flight) -> List<Spot> {
  var player = Player(flight.start, flight.segments), light = Light(flight), spots = List<Spot>()
  for _ in 0..=flight.last_tick() {
    spots.push(Spot { at: player.position(), color: light.color() })
    player.advance()
    light.advance()
  }

  spots
}

test "a planned show keeps its limits, and ends on its pads" {
  show = show_file.parse(three_pictures)
  paths = plan(show).flights.map(flight => played(flight).map(spot => spot.at))
  expect paths.size == 9 and paths.all(path => path.size == paths[0].size)
  for tick in 1..paths[0].size {
    expect is_spaced(paths.map(path => path[tick]), 1000)
    expect paths.all(path => is_allowed_step(path[tick - 1], path[tick], show.limits))
  }

  expect Set.of(paths.map(path => path[path.size - 1])) == Set.of(paths.map(path => path[0]))
}

test "each picture is lit on time, and a spare is dark from a second after the last picture" {
  show = show_file.parse(three_pictures)
  flights = plan(show).flights
  expect flights[0].transitions[1..3] == [6 * 32, 5 * 32]

  drones = flights.map(flight => played(flight))
  var departure = 0
  for index, picture in show.pictures {
    arrival = departure + flights[0].transitions[index]
    for tick in arrival..=arrival + picture.hold {
      lit = drones.map(spots => spots[tick]).filter(spot => spot.color != dark)
      expect lit.size == picture.spots.size and Set.of(lit) == Set.of(picture.spots)
    }

    for spots in drones {
      if spots[arrival].color != dark { continue }
      first_dark = if spots[departure].color == dark { departure } else { departure + 32 }
      expect spots[first_dark..arrival].all(spot => spot.color == dark)
    }

    departure = arrival + picture.hold
  }
}

test "a show that leaves the timing to the planner is accepted" (seed: u32) {
  var rng = random.new(seed)
  drones = rng.between(1, 8)
  separation = [100, 1500, 10_000][rng.below(3)]
  speed = rng.between(4 * separation, 16 * separation)
  limits = Limits { separation, speed, climb: speed / 2, descent: speed / 3 }

  // These are as close together as a show allows, and some are on the ground.
  sites =
    List.filled_by(12, i => Point(i % 3 * separation, i / 3 % 2 * separation, i / 6 * separation))
  var show = Show { drones, limits, audience: none, pictures: [] }
  for _ in 0..rng.between(1, 3) {
    spots = rng.sample(sites, rng.between(1, drones)).map(at => Spot { at, color: Color(9, 9, 9) })
    show.pictures.push(Picture { name: "any", fly: none, hold: 32 * rng.below(2), spots })
  }

  expect audit(show, plan(show).flights.map(flight_file.pack)).findings == []
}
