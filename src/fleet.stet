// Plays every drone's flight in lockstep.
import ./flight { Flight }
import ./formula { Wait, place_at, place_of, shade_at, shade_of }
import ./light { Light }
import ./player { Player }
import ./space { Color, Point }

pub type Fleet {
  pub readonly flights: [Flight],
  pub readonly tick: Size,
  pub readonly positions: List<Point>,
  players: List<Player>,
  lights: List<Light>,
}
  claim @positions.size == @flights.size == @players.size == @lights.size

  // Every drone is exactly where its flight says, however long it has been played.
  claim every drone, flight in @flights { place_of(@positions[drone]) == place_at(flight, @tick) }
  claim every drone, flight in @flights { will_fly(@players[drone], flight, @tick) }
  claim every drone, flight in @flights { will_shine(@lights[drone], flight, @tick) }

spec fn will_fly(player: Player, flight: Flight, tick: Int) -> Bool {
  opaque
  every wait: Wait {
    player.ahead(wait.ticks) == place_at(flight, tick + wait.ticks)
  }
}

spec fn will_shine(light: Light, flight: Flight, tick: Int) -> Bool {
  opaque
  every wait: Wait {
    light.ahead(wait.ticks) == shade_at(flight, tick + wait.ticks)
  }
}

pub fn Fleet.new(flights: [Flight]) -> Fleet {
  claim result.flights == flights and result.tick == 0

  var players = List<Player>(), lights = List<Light>()
  for flight in flights {
    players.push(Player(flight.start, flight.segments))
    lights.push(Light(flight))
  }

  Fleet { flights, tick: 0, positions: flights.map(flight => flight.start), players, lights }
}

pub fn Fleet.advance(edit self) {
  claim @flights == old @flights and @tick == old @tick + 1

  for drone, edit player in @players {
    player.advance()
    @positions[drone] = player.position()
  }

  for edit light in @lights { light.advance() }
  @tick += 1
}

pub fn Fleet.advance_to(edit self, tick: Int) {
  require tick >= @tick
  claim @flights == old @flights and @tick == tick

  while @tick < tick { @advance() }
}

pub fn Fleet.color(self, drone: Size) -> Color {
  claim shade_of(result) == shade_at(@flights[drone], @tick)

  @lights[drone].color()
}
