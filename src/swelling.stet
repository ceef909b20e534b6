// Spreads a formation out, as far as its area has room.
//
// Along each axis, a place moves at least as far as any place that's before it. So if they all move
// in step, no two of them ever come closer, even by rounding.
import ./area { Area, Fence }
import ./space { Bounds, Point, Vector, no_offset }

// Where there's no room to swell in full, each axis gets as many quarters of that as will fit.
const quarters = 4

const max_pushes = 64

// A push goes this many millimeters further than it has to, to leave room for rounding.
const push_margin = 3

// Returns how far each place has to move for the formation to have this spacing, or to get as near
// to it as the area allows. The places have to be in the area.
pub fn swell(places: [Point], spacing: Int, area: Area) -> List<Vector> {
  full = swell_freely(places, spacing)
  if area.is_open() { return full }

  var shares = [0, 0, 0], asides = List.filled(places.size, no_offset)
  for _ in 0..quarters {
    for axis in 0..3 {
      shares[axis] += 1
      wider = full.map(
        aside => Vector(
          aside.x * shares[0] / quarters,
          aside.y * shares[1] / quarters,
          aside.z * shares[2] / quarters,
        )
      )

      swollen = List.filled_by(places.size, i => places[i].plus(wider[i]))
      if shift_into(area, swollen) is some(shift) {
        asides = wider.map(aside => aside.plus(shift))
      } else {
        shares[axis] -= 1
      }
    }
  }

  asides
}

// The formation swells from the middle of its base, so nothing moves down.
fn swell_freely(places: [Point], spacing: Int) -> List<Vector> {
  var closest = spacing * spacing
  for index, place in places {
    for other in places[..index] { closest = min(closest, place.distance_squared(other)) }
  }

  present = closest.isqrt()
  bounds = Bounds.of(places)
  base = Point { ..bounds.center(), z: bounds.low.z }
  places.map(place => place.minus(base).scaled(spacing - present, present))
}

// Looks for a move that takes all the places into the area. None of them may be below the floor.
fn shift_into(area: Area, places: [Point]) -> Vector? {
  bounds = Bounds.of(places)
  drop = area.excess(:ceiling, bounds.high)
  if bounds.low.z - drop < (area.floor else 0) { return none }
  level = if area.fence is some(fence) { try shift_inside(fence, places) } else { no_offset }
  Vector { ..level, z: -drop }
}

// Pushes the places in from whichever side they're past, until they're past none.
fn shift_inside(fence: Fence, places: [Point]) -> Vector? {
  outermost = fence.sides.map(
    side => (side, places.min_by(place => side.clearance(place)) else panic("there are places"))
  )

  var shift = no_offset
  for _ in 0..max_pushes {
    (side, place) = outermost.first_where(((side, place)) => side.clearance(place.plus(shift)) < 0)
      else return shift
    inward = Vector(side.from.y - side.to.y, side.to.x - side.from.x, 0)
    distance = side.overshoot(place.plus(shift)) + push_margin
    shift = shift.plus(inward.scaled(distance, side.length_squared().isqrt()))
  }

  none
}
