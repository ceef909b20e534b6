// Gives the whole fleet somewhere to be: on the launch pads, in a picture, or waiting behind it.
import ./flight { FleetSize }
import ./show { Limits, Picture, Separation, Show, Spot, max_picture_reach }
import ./space { Bounds, Point, dark }

// These are in separations.
const grid_spacing = 2
const gap_behind_picture = 4

// Where the wall doesn't fit, spares keep the first of these distances from the picture that they
// all can. They're percentages of the separation.
const spare_clearances = [200, 150, 100]
const layers_each_way = 4

// Returns a square of pads on the ground, around the origin.
pub fn launch_pads(drones: FleetSize, separation: Separation) -> List<Spot> {
  claim result.size == drones
  claim every pad in result { pad.at.z == 0 and pad.color == dark }
  claim result.all_distinct(pad => pad.at)

  spacing = grid_spacing * separation
  columns = columns_for(drones)
  left = -(columns - 1) * spacing / 2
  List.filled_by(drones, i => Spot {
    at: Point(left + i % columns * spacing, left + i / columns * spacing, 0),
    color: dark,
  })
}

fn columns_for(count: Int) -> Int { (count - 1).isqrt() + 1 }

// Returns the picture's points, and then a dark place for each spare drone.
pub fn with_spares(picture: Picture, show: Show) -> List<Spot> {
  spares = show.drones - picture.spots.size
  if spares == 0 { return picture.spots }

  points = picture.spots.map(spot => spot.at)
  var places = wall(Bounds.of(points), spares, show.limits.separation)
  if not places.all(place => show.limits.area.holds(place)) {
    places = find_room(points, spares, show)
  }

  picture.spots + places.map(at => Spot { at, color: dark })
}

// Returns a wall behind a picture, as near to its middle as the ground and the edge of the sky
// allow.
fn wall(bounds: Bounds, spares: Size, separation: Separation) -> List<Point> {
  spacing = grid_spacing * separation
  columns = columns_for(spares)
  half = (columns - 1) * spacing / 2
  left = bounds.center().x.clamp(half - max_picture_reach, max_picture_reach - half) - half
  bottom = max(min(bounds.center().z, max_picture_reach - half) - half, spacing)
  y = bounds.high.y + gap_behind_picture * separation
  List.filled_by(
    spares,
    i => Point(left + i % columns * spacing, y, bottom + i / columns * spacing),
  )
}

// Returns the places that are nearest to a picture's middle, of those that give its points the most
// room.
fn find_room(points: [Point], spares: Size, show: Show) -> List<Point> {
  middle = Bounds.of(points).center()
  sites = sites_around(middle, show).sorted_by(site => (site.distance_squared(middle), -site.y))
  for percent in spare_clearances {
    clearance = show.limits.separation * percent / 100
    var places = List<Point>()
    for site in sites {
      if points.any(point => point.distance_squared(site) < clearance * clearance) { continue }
      places.push(site)
      if places.size == spares { return places }
    }
  }

  // The sites include one over each pad, at the height of the picture's middle, and those are in
  // the area since the parser refuses a pad or a point that isn't. They're two separations apart,
  // so at the last clearance each point can crowd only one, which leaves one for every spare.
  panic("a valid show has room for its spares")
}

// Returns the area's part of a lattice that lines up with the pads, both near a point and over
// them.
fn sites_around(middle: Point, show: Show) -> List<Point> {
  Limits { separation, area, .. } = show.limits
  spacing = grid_spacing * separation
  pads = launch_pads(show.drones, separation)
  var columns = Set.of(pads.map(pad => (Int(pad.at.x), Int(pad.at.y))))
  x = middle.x - (middle.x - pads[0].at.x) % spacing
  y = middle.y - (middle.y - pads[0].at.y) % spacing
  reach = columns_for(show.drones) + 1
  for row in -reach..=reach {
    for column in -reach..=reach { columns.add((x + column * spacing, y + row * spacing)) }
  }

  // As in the wall, spares keep off the ground if they can.
  lowest = area.floor else min(middle.z, spacing)
  var sites = List<Point>()
  for layer in -layers_each_way..=layers_each_way {
    z = middle.z + layer * spacing
    if z >= lowest {
      sites.append(columns.map(column => Point(column.0, column.1, z)))
    }
  }

  sites.filter(site => area.holds(site))
}
