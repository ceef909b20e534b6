// What it means for a place to be in a flight area, or out of it. Only claims use this.
import ./area { Area, Boundary, Breach, Corner, Fence, Side }
import ./formula { Place }
import ./show { Spot }

// Twice the area of the triangle that a side makes with a place. It's positive on the side's left.
pub spec fn leftward(place: Place, side: Side) -> Int {
  Side { from, to } = side
  (from.x - place.x) * (to.y - place.y) - (from.y - place.y) * (to.x - place.x)
}

pub spec fn span_squared(side: Side) -> Int {
  Side { from, to } = side
  (from.x - to.x) * (from.x - to.x) + (from.y - to.y) * (from.y - to.y)
}

// A side runs from each corner to the next, and from the last to the first.
pub spec fn are_joined(corners: [Corner], sides: [Side]) -> Bool {
  sides.size == corners.size and every index, side in sides {
    side.from == corners[index] and side.to == corners[(index + 1) % corners.size]
  }
}

// Each side has every corner but its own two strictly on its left, so that's where the inside is.
pub spec fn go_around(sides: [Side]) -> Bool {
  every index, side in sides {
    every other, next in sides {
      other == index
        or other == (index + 1) % sides.size
        or leftward(Place { x: next.from.x, y: next.from.y, z: 0 }, side) > 0
    }
  }
}

pub spec fn is_inside(place: Place, fence: Fence) -> Bool {
  every side in fence.sides { leftward(place, side) >= 0 }
}

// Whether a place is at most this far past a side's line, at right angles to it.
pub spec fn is_within(place: Place, side: Side, reach: Int) -> Bool {
  opaque
  leftward(place, side) >= 0
    or leftward(place, side) * leftward(place, side) <= reach * reach * span_squared(side)
}

pub proof fn further_is_within(place: Place, side: Side, near: Int, far: Int) {
  require 0 <= near <= far
  claim if is_within(place, side, near) { is_within(place, side, far) }
}

pub spec fn keeps(place: Place, area: Area, boundary: Boundary) -> Bool {
  match boundary {
    :fence => if area.fence is some(fence) { is_inside(place, fence) }
    :ceiling => if area.ceiling is some(ceiling) { place.z <= ceiling }
    :floor => if area.floor is some(floor) { place.z >= floor }
  }
}

// The place is beyond the boundary by just this much, which for the fence is rounded up.
pub spec fn is_beyond(place: Place, area: Area, breach: Breach) -> Bool {
  opaque
  Breach { boundary, amount } = breach
  amount > 0 and match boundary {
    :fence => area.fence is some(fence)
      and (every side in fence.sides { is_within(place, side, amount) })
      and any side in fence.sides { not is_within(place, side, amount - 1) }
    :ceiling => area.ceiling is some(ceiling) and place.z == ceiling + amount
    :floor => area.floor is some(floor) and place.z == floor - amount
  }
}

pub spec fn is_over_pad(place: Place, pads: [Spot]) -> Bool {
  any pad in pads { pad.at.x == place.x and pad.at.y == place.y }
}

pub spec fn is_permitted(place: Place, area: Area, pads: [Spot]) -> Bool {
  opaque
  keeps(place, area, :fence)
    and keeps(place, area, :ceiling)
    and (keeps(place, area, :floor) or is_over_pad(place, pads))
}
