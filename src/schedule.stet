// Unpacks a fleet's flight files, and lines them up with the show that they're meant to fly.
import ./flight { Flight }
import ./flight_file { Damage }
import ./formation
import ./formula { duration, fading_time }
import ./show { Picture, Show, Spot }

// A transition, and then the picture that it leads to, which is held from `arrival` to `end`,
// including both. The landing is a scene too, and its picture is the dark launch pads.
pub data Scene { name: Text, departure: Size, arrival: Size, end: Size, spots: List<Spot> }

// A scene's first tick is the last of the one before it, and counts as that one's.
pub spec fn Scene.spans(self, tick: Int) -> Bool {
  @departure < tick <= @end or tick == @departure == 0
}

pub spec fn are_in_order(scenes: [Scene]) -> Bool {
  not scenes.is_empty()
    and scenes[0].departure == 0
    and (every scene in scenes { scene.departure < scene.arrival <= scene.end })
    and every index in 1..scenes.size { scenes[index].departure == scenes[index - 1].end }
}

// Returns the index of the one scene that a tick counts against.
pub fn scene_at(scenes: [Scene], tick: Size) -> Size {
  proved require are_in_order(scenes) and tick <= scenes[scenes.size - 1].end
  claim result < scenes.size
  claim every index, scene in scenes { scene.spans(tick) == (index == result) } by {
    // Neither an earlier scene nor a later one reaches this tick.
    if index < result { never_overlap(scenes, index, result) }
    if index > result { never_overlap(scenes, result, index) }
  }

  scenes.partition_point(scene => scene.end < tick)
}

proof fn never_overlap(scenes: [Scene], earlier: Int, later: Int) {
  require are_in_order(scenes), 0 <= earlier < later < scenes.size
  claim scenes[earlier].end <= scenes[later].departure
  decreases later

  if earlier < later - 1 { never_overlap(scenes, earlier, later - 1) }
}

// Why a drone's file can't be played as part of the show.
pub data Misfit { drone: Int, message: Text }

pub data Performance { flights: List<Flight>, pads: List<Spot>, scenes: List<Scene> }

pub fn Performance.last_tick(self) -> Size { @scenes[@scenes.size - 1].end }

pub spec fn are_unpacked(flights: [Flight], files: [List<u8>]) -> Bool {
  flights.size == files.size and every index, file in files {
    flight_file.unpack(file) returns flight and flight == flights[index]
  }
}

// The scenes follow each other with no gap, hold the show's pictures for as long as it says, and
// end with a landing on the pads.
pub spec fn follow_show(scenes: [Scene], show: Show, pads: [Spot]) -> Bool {
  scenes.size == show.pictures.size + 1
    and scenes[0].departure == 0
    and is_landing(scenes[show.pictures.size], pads)
    and every index, picture in show.pictures {
      is_scene_of(scenes[index], picture) and scenes[index + 1].departure == scenes[index].end
    }
}

spec fn is_landing(scene: Scene, pads: [Spot]) -> Bool {
  scene.name == "landing" and scene.spots == pads and scene.departure < scene.arrival == scene.end
}

spec fn is_scene_of(scene: Scene, picture: Picture) -> Bool {
  scene.name == picture.name
    and scene.spots == picture.spots
    and scene.departure < scene.arrival
    and scene.end == scene.arrival + picture.hold
    and if picture.fly is some(ticks) { scene.arrival == scene.departure + ticks }
}

// `files` has each drone's file, in order.
pub fn load(show: Show, files: [List<u8>]) -> Performance fails Misfit {
  require files.size == show.drones
  claim if succeeds { are_unpacked(result.flights, files) }
  claim if succeeds {
    result.pads == formation.launch_pads(show.drones, show.limits.separation)
  }

  claim if succeeds {
    follow_show(result.scenes, show, result.pads) and are_in_order(result.scenes)
  }

  claim if succeeds {
    every flight in result.flights {
      duration(flight.segments) <= result.last_tick()
        and fading_time(flight.fades) <= result.last_tick()
    }
  }

  var flights = List<Flight>()
  for index, file in files {
    flight = flight_file.unpack(file) catch Damage(damage) {
      fail Misfit { drone: index + 1, message: damage.message }
    }

    if flight.drone != index + 1 {
      fail Misfit { drone: index + 1, message: "it's the flight of drone {flight.drone}" }
    }

    flights.push(flight)
  }

  pads = formation.launch_pads(show.drones, show.limits.separation)
  scenes = lay_out(show, flights[0], pads)
  for flight in flights {
    if flight.transitions != flights[0].transitions {
      fail Misfit { drone: flight.drone, message: "its timing isn't the same as drone 1's" }
    }

    // A longer flight would go on after the last tick that's checked.
    if flight.last_tick() != scenes[scenes.size - 1].end {
      fail Misfit { drone: flight.drone, message: "it doesn't last as long as the show" }
    }
  }

  Performance { flights, pads, scenes }
}

// The show says how long each picture is held, and the flights how long it takes to reach.
fn lay_out(show: Show, flight: Flight, pads: [Spot]) -> List<Scene> {
  claim if succeeds { follow_show(result, show, pads) }

  if flight.transitions.size != show.pictures.size + 1 {
    fail Misfit { drone: flight.drone, message: "it's for a different number of pictures" }
  }

  var scenes = List<Scene>(), departure: Size = 0
  for index, picture in show.pictures {
    if picture.fly is some(ticks) and ticks != flight.transitions[index] {
      fail Misfit {
        drone: flight.drone,
        message: "it takes the wrong time to reach {picture.name}",
      }
    }

    arrival = departure + flight.transitions[index]
    end = arrival + picture.hold
    scenes.push(Scene { name: picture.name, departure, arrival, end, spots: picture.spots })
    departure = end
  }

  arrival = departure + flight.transitions[show.pictures.size]
  scenes.push(Scene { name: "landing", departure, arrival, end: arrival, spots: pads })
  scenes
}
