// What several modules' tests share: fences, planned shows, and slow and plain checks of routes.
import ./area { Corner, Fence }
import ./audit { Verdict, audit }
import ./flight { Flight }
import ./flight_file
import ./planner
import ./player { Player }
import ./route { Route }
import ./show { Limits, Show }
import ./space { Point }

pub const usual_limits = Limits { separation: 1000, speed: 6000, climb: 4000, descent: 3000 }

pub fn try_fence(corners: [(Int, Int)]) -> Fence? {
  Fence.around(corners.map(((x, y)) => Corner { x, y }))
}

pub fn fence_of(corners: [(Int, Int)]) -> Fence { try_fence(corners) else panic("it's convex") }

pub fn box_fence(left: Int, front: Int, right: Int, back: Int) -> Fence {
  fence_of([(left, front), (right, front), (right, back), (left, back)])
}

pub fn audit_flights(show: Show, flights: [Flight]) -> Verdict {
  audit(show, flights.map(flight_file.pack))
}

pub fn plan_and_audit(show: Show) -> Verdict { audit_flights(show, planner.plan(show).flights) }

pub fn is_spaced(points: [Point], separation: Int) -> Bool {
  for i, a in points {
    for b in points[..i] {
      if (a.x - b.x).pow(2) + (a.y - b.y).pow(2) + (a.z - b.z).pow(2) < separation.pow(2) {
        return false
      }
    }
  }

  true
}

pub fn is_allowed_step(a: Point, b: Point, limits: Limits) -> Bool {
  squared = (a.x - b.x).pow(2) + (a.y - b.y).pow(2) + (a.z - b.z).pow(2)
  squared * 32 * 32 <= limits.speed.pow(2)
    and -limits.descent <= (b.z - a.z) * 32 <= limits.climb
    and b.z >= 0
}

// Whether the routes keep every limit on every tick, and end where they should.
pub fn can_be_flown(routes: [Route], limits: Limits) -> Bool {
  segments = routes.map(route => route.segments())
  var players = List<Player>(), last = routes.map(route => route.start)
  for i, route in routes { players.push(Player(route.start, segments[i])) }
  for _ in 0..routes[0].beats * 16 {
    for i, edit player in players {
      player.advance()
      if not is_allowed_step(last[i], player.position(), limits) { return false }
      if not limits.area.holds(player.position()) { return false }
      last[i] = player.position()
    }

    if not is_spaced(last, limits.separation) { return false }
  }

  last == routes.map(route => route.end)
}
