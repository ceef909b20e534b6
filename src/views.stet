// Draws what the audience sees, from the flights that were played back.
import ./camera { Camera }
import ./canvas { Canvas }
import ./findings { Fault, Finding }
import ./fleet { Fleet }
import ./png { Image, Side }
import ./schedule { Scene }
import ./show { Show, Spot }
import ./space { Point, dark }

const ticks_per_streak = 2

pub type Width = Int where 16 <= it <= 3840

pub type Photographer { camera: Camera, width: Width, lamp_radius: F64 }

pub fn Photographer.new(show: Show, width: Width) -> Photographer {
  Photographer { camera: Camera(show), width, lamp_radius: F64(show.limits.separation) / 4.5 }
}

fn Photographer.blank(self, width: Side) -> Canvas {
  Canvas(@camera, width, width * 9 / 16, @lamp_radius)
}

fn lamps(fleet: Fleet) -> List<Spot> {
  var lit = List<Spot>()
  for drone, at in fleet.positions {
    color = fleet.color(drone)
    if color != dark { lit.push(Spot { at, color }) }
  }

  lit
}

fn Photographer.snapshot(self, lit: [Spot], width: Side) -> Image {
  var canvas = @blank(width)
  for spot in lit { canvas.add_lamp(spot.at, spot.color) }
  canvas.develop()
}

pub fn Photographer.picture(self, fleet: Fleet) -> Image { @snapshot(lamps(fleet), @width) }

// Plays the fleet up to its arrival, and returns a long exposure of the transition, with a ring
// around each fault.
pub fn Photographer.trails(self, edit fleet: Fleet, scene: Scene, faults: [Finding]) -> Image {
  var canvas = @blank(@width)
  fleet.advance_to(scene.departure)
  var before = copy fleet.positions
  for tick in scene.departure..=scene.arrival {
    fleet.advance_to(tick)
    for finding in faults {
      if finding.tick == tick { canvas.add_marker(site_of(finding.fault, fleet)) }
    }

    if tick % ticks_per_streak != 0 { continue }
    for drone, at in fleet.positions {
      color = fleet.color(drone)
      if color != dark { canvas.add_streak(before[drone], at, color) }
      before[drone] = at
    }
  }

  for spot in lamps(fleet) { canvas.add_lamp(spot.at, spot.color) }
  canvas.develop()
}

fn site_of(fault: Fault, fleet: Fleet) -> Point {
  match fault {
    :near_miss(miss) => fleet.positions[miss.first]
    :speeding(drone, _) | :underground(drone, _) | :stray_light(drone) => fleet.positions[drone]
    :unfilled(spot) => spot.at
  }
}
