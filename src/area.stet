// The patch of sky that a show's permit covers, and how far a point is beyond its boundaries.
import ./area_rules {
  are_joined, further_is_within, go_around, is_beyond, is_inside, is_within, keeps, leftward,
  span_squared,
}
import ./formula { place_of }
import ./show { max_picture_reach }
import ./space { Point, meters }

pub const min_corners = 3
pub const max_corners = 16
pub const min_height = 100

pub type Height = Int where min_height <= it <= max_picture_reach
type Reach = Int where -max_picture_reach <= it <= max_picture_reach

pub data Corner { x: Reach, y: Reach }

// Seen from above, the area is to the left of a side.
pub data Side { from: Corner, to: Corner }

pub fn Side.length_squared(self) -> Int {
  (@to.x - @from.x) * (@to.x - @from.x) + (@to.y - @from.y) * (@to.y - @from.y)
}

// Returns how far a point is inside the side's line, times the side's length, which makes it exact.
pub fn Side.clearance(self, at: Point) -> Int {
  (@to.x - @from.x) * (at.y - @from.y) - (@to.y - @from.y) * (at.x - @from.x)
}

// Returns how far a point is outside the side's line, rounded up, or 0 if it isn't.
pub fn Side.overshoot(self, at: Point) -> Int {
  claim result >= 0 and (result == 0) == (leftward(place_of(at), self) >= 0)
  claim is_within(place_of(at), self, result)
  claim if result > 0 { not is_within(place_of(at), self, result - 1) }

  clearance = @clearance(at)
  if clearance >= 0 { return 0 }
  root_rounded_up(i128(clearance) * clearance, @length_squared())
}

// Returns the square root of a fraction.
fn root_rounded_up(numerator: i128, denominator: Int) -> Int {
  require numerator > 0, denominator > 0
  claim result > 0
  claim (result - 1) * (result - 1) * denominator < numerator <= result * result * denominator

  Int((numerator - 1) / denominator).isqrt() + 1
}

// The sides of a convex outline, counterclockwise.
pub type Fence { pub readonly sides: List<Side> }
  claim @sides.size >= min_corners and go_around(@sides)

// Returns none unless the corners go once around a convex outline, with no three in line.
pub fn Fence.around(corners: [Corner]) -> Fence? {
  claim if result is some(fence) {
    are_joined(corners, fence.sides) or are_joined(corners.reversed(), fence.sides)
  }

  if corners.size < min_corners { return none }
  (forward, backward) = (join(corners), join(corners.reversed()))
  if turn_left(forward) { return Fence { sides: forward } }
  if turn_left(backward) { Fence { sides: backward } } else { none }
}

fn join(corners: [Corner]) -> List<Side> {
  claim are_joined(corners, result)

  List.filled_by(corners.size, i => Side { from: corners[i], to: corners[(i + 1) % corners.size] })
}

// Each side is compared with every corner, since a star turns left at each of its own.
fn turn_left(sides: [Side]) -> Bool {
  claim result == go_around(sides)

  for index, side in sides {
    for other, Side { from, .. } in sides {
      if other == index or other == (index + 1) % sides.size { continue }
      if side.clearance(Point(from.x, from.y, 0)) <= 0 { return false }
    }
  }

  true
}

// Returns the average of the corners, on the ground.
pub fn Fence.middle(self) -> Point {
  count = @sides.size
  Point(@sides.sum(side => side.from.x) / count, @sides.sum(side => side.from.y) / count, 0)
}

// Returns how far a point is past the side that it's furthest past, or 0 if it's inside.
pub fn Fence.overshoot(self, at: Point) -> Int {
  claim result >= 0 and (result == 0) == is_inside(place_of(at), self)
  claim every side in @sides { is_within(place_of(at), side, result) }
  claim result == 0 or any side in @sides { not is_within(place_of(at), side, result - 1) }

  var furthest = 0
  for index, side in @sides {
    overshoot = side.overshoot(at)
    prove every done in @sides[..index + 1] {
      is_within(place_of(at), done, max(furthest, overshoot))
    } by {
      // The new distance covers the earlier sides as well as this one.
      further_is_within(place_of(at), done, furthest, max(furthest, overshoot))
      further_is_within(place_of(at), done, overshoot, max(furthest, overshoot))
    }

    furthest = max(furthest, overshoot)
  }

  furthest
}

pub table Boundary | beyond: Str {
  fence            | "outside the fence"
  ceiling          | "above the ceiling"
  floor            | "below the floor"
}

pub data Breach { boundary: Boundary, amount: Int }

pub fn Breach.words(self) -> Text { "{meters(@amount)} m {@boundary.beyond}" }

pub data Area { fence: Fence? = none, ceiling: Height? = none, floor: Height? = none }

pub fn Area.is_open(self) -> Bool { @fence is none and @ceiling is none and @floor is none }

// Returns how far a point is beyond a boundary, or 0 if it keeps it. This makes no exception for a
// point that's over a pad.
pub fn Area.excess(self, boundary: Boundary, at: Point) -> Int {
  claim result >= 0 and (result == 0) == keeps(place_of(at), self, boundary)
  claim if result > 0 {
    is_beyond(place_of(at), self, Breach { boundary, amount: result })
  }

  match boundary {
    :fence => if @fence is some(fence) { fence.overshoot(at) } else { 0 }
    :ceiling => if @ceiling is some(ceiling) { max(at.z - ceiling, 0) } else { 0 }
    :floor => if @floor is some(floor) { max(floor - at.z, 0) } else { 0 }
  }
}

// Moves a point straight up to the floor or down to the ceiling, if it's beyond one.
pub fn Area.nearest_in_height(self, at: Point) -> Point {
  Point { ..at, z: at.z + @excess(:floor, at) - @excess(:ceiling, at) }
}

pub fn Area.holds(self, at: Point) -> Bool { @first_breach(at) is none }

pub fn Area.first_breach(self, at: Point) -> Breach? {
  for boundary in Boundary.all {
    amount = @excess(boundary, at)
    if amount > 0 { return Breach { boundary, amount } }
  }

  none
}
