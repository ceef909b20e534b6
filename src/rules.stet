// What an accepted show promises, in terms of the flights' formulas. Only claims use this.
import ./formula { Place }

pub spec fn gap_squared(a: Place, b: Place) -> Int {
  (a.x - b.x) * (a.x - b.x) + (a.y - b.y) * (a.y - b.y) + (a.z - b.z) * (a.z - b.z)
}

pub spec fn are_apart(a: Place, b: Place, separation: Int) -> Bool {
  opaque
  gap_squared(a, b) >= separation * separation
}
