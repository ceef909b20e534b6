// Gives the whole fleet somewhere to be: on the launch pads, in a picture, or waiting behind it.
import ./flight { FleetSize }
import ./show { Picture, Separation, Show, Spot, max_picture_reach }
import ./space { Bounds, Point, dark }

// These are in separations.
const grid_spacing = 2
const gap_behind_picture = 4

// Returns a square of pads on the ground, around the origin.
pub fn launch_pads(drones: FleetSize, separation: Separation) -> List<Spot> {
  claim result.size == drones
  claim every pad in result { pad.at.z == 0 and pad.color == dark }
  claim result.all_distinct(pad => pad.at)

  spacing = grid_spacing * separation
  columns = columns_for(drones)
  left = -(columns - 1) * spacing / 2
  List.filled_by(drones, i => Spot {
    at: Point(left + i % columns * spacing, left + i / columns * spacing, 0),
    color: dark,
  })
}

fn columns_for(count: Int) -> Int { (count - 1).isqrt() + 1 }

// Returns the picture's points, and then a dark place for each spare drone. Those form a wall
// behind the picture, as near to its middle as the ground and the edge of the sky allow.
pub fn with_spares(picture: Picture, show: Show) -> List<Spot> {
  spares = show.drones - picture.spots.size
  if spares == 0 { return picture.spots }

  spacing = grid_spacing * show.limits.separation
  columns = columns_for(spares)
  half = (columns - 1) * spacing / 2
  bounds = Bounds.of(picture.spots.map(spot => spot.at))
  left = bounds.center().x.clamp(half - max_picture_reach, max_picture_reach - half) - half
  bottom = max(min(bounds.center().z, max_picture_reach - half) - half, spacing)
  y = bounds.high.y + gap_behind_picture * show.limits.separation
  picture.spots + List.filled_by(spares, i => Spot {
    at: Point(left + i % columns * spacing, y, bottom + i / columns * spacing),
    color: dark,
  })
}
