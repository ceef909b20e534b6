// Plays every drone's flight in lockstep.
import ./flight { Flight }
import ./light { Light }
import ./player { Player }
import ./space { Color, Point }

pub type Fleet {
  pub readonly tick: Size,
  pub readonly positions: List<Point>,
  players: List<Player>,
  lights: List<Light>,
}

pub fn Fleet.new(flights: [Flight]) -> Fleet {
  var players = List<Player>(), lights = List<Light>()
  for flight in flights {
    players.push(Player(flight.start, flight.segments))
    lights.push(Light(flight))
  }

  Fleet { tick: 0, positions: flights.map(flight => flight.start), players, lights }
}

pub fn Fleet.advance(edit self) {
  for drone, edit player in @players {
    player.advance()
    @positions[drone] = player.position()
  }

  for edit light in @lights { light.advance() }
  @tick += 1
}

pub fn Fleet.advance_to(edit self, tick: Int) {
  require tick >= @tick

  while @tick < tick { @advance() }
}

pub fn Fleet.color(self, drone: Size) -> Color { @lights[drone].color() }
