// Draws what the audience sees, from the flights that were played back.
import parallel
import ./camera { Camera, frame_height }
import ./canvas { Canvas }
import ./findings { Fault, Finding }
import ./fleet { Fleet }
import ./png { Dimension, Image }
import ./schedule { Performance, Scene }
import ./show { Picture, Show, Spot }
import ./space { Point, dark, ticks_per_second }

const ticks_per_streak = 2
const ticks_per_frame = 4
const frames_per_batch = 64

pub type Width = Int where 16 <= it <= 3840

pub type Photographer { camera: Camera, width: Width, lamp_radius: F64 }

pub fn Photographer.new(show: Show, width: Width) -> Photographer {
  Photographer { camera: Camera(show), width, lamp_radius: F64(show.limits.separation) / 4.5 }
}

fn Photographer.blank(self, width: Dimension) -> Canvas {
  Canvas(@camera, width, frame_height(width), @lamp_radius)
}

fn lamps(fleet: Fleet) -> List<Spot> {
  var lit = List<Spot>()
  for drone, at in fleet.positions {
    color = fleet.color(drone)
    if color != dark { lit.push(Spot { at, color }) }
  }

  lit
}

fn Photographer.snapshot(self, lit: [Spot], width: Dimension) -> Image {
  var canvas = @blank(width)
  for spot in lit { canvas.add_lamp(spot.at, spot.color) }
  canvas.develop()
}

pub fn Photographer.picture(self, fleet: Fleet) -> Image { @snapshot(lamps(fleet), @width) }

pub fn Photographer.points_out_of_view(self, picture: Picture) -> Size {
  picture.spots.count(spot => not @camera.shows(spot.at))
}

// Plays the fleet up to its arrival, and returns a long exposure of the transition, with a ring
// around each fault.
pub fn Photographer.trails(self, edit fleet: Fleet, scene: Scene, faults: [Finding]) -> Image {
  var canvas = @blank(@width)
  fleet.advance_to(scene.departure)
  var before = copy fleet.positions
  for tick in scene.departure..=scene.arrival {
    fleet.advance_to(tick)
    for finding in faults {
      if finding.tick == tick { canvas.add_marker(position_of(finding.fault, fleet)) }
    }

    if tick % ticks_per_streak != 0 { continue }
    for drone, at in fleet.positions {
      color = fleet.color(drone)
      if color != dark { canvas.add_streak(before[drone], at, color) }
      before[drone] = at
    }
  }

  for spot in lamps(fleet) { canvas.add_lamp(spot.at, spot.color) }
  canvas.develop()
}

pub fn position_of(fault: Fault, fleet: Fleet) -> Point {
  match fault {
    :near_miss(miss) => fleet.positions[miss.first]
    :speeding(drone, _) | :underground(drone, _) | :stray_light(drone) | :out_of_area(drone, _) =>
      fleet.positions[drone]
    :unfilled(spot) => spot.at
  }
}

// One frame of a film: its tick, and for how many frames' time it's shown.
data Shot { tick: Size, length: u16 }

// A held picture takes only one frame.
fn shots(scenes: [Scene]) -> List<Shot> {
  var list = List<Shot>()
  for scene in scenes {
    for tick in scene.departure..scene.arrival by ticks_per_frame {
      list.push(Shot { tick, length: 1 })
    }

    held = (scene.end - scene.arrival) / ticks_per_frame
    if held > 0 { list.push(Shot { tick: scene.arrival, length: u16(held) }) }
  }

  list
}

// Passes `add` an animated PNG of the whole show, in real time and at half the stills' width.
pub fn Photographer.film<E>(self, performance: Performance, add: fn([u8]) fails E) {
  width = @width / 2
  all_shots = shots(performance.scenes)
  add(png.film_start(@snapshot(performance.scenes[0].spots, width), all_shots.size))

  var fleet = Fleet(performance.flights)
  for first in 0..all_shots.size by frames_per_batch {
    batch = all_shots[first..].first_items(frames_per_batch)
    var lit = List<List<Spot>>()
    for shot in batch {
      fleet.advance_to(shot.tick)
      lit.push(lamps(fleet))
    }

    frames = parallel.filled_by(batch.size, i => {
      image = @snapshot(lit[i], width)
      png.film_frame(first + i, image, batch[i].length, ticks_per_second / ticks_per_frame)
    })

    for frame in frames { add(frame) }
  }

  add(png.film_end())
}
