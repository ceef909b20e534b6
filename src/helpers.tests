// Slow and plain checks of routes, which several modules' tests share.
import ./area { Corner, Fence }
import ./player { Player }
import ./route { Route }
import ./show { Limits }
import ./space { Point }

pub const usual_limits = Limits { separation: 1000, speed: 6000, climb: 4000, descent: 3000 }

pub fn box_fence(left: Int, front: Int, right: Int, back: Int) -> Fence {
  corners = [(left, front), (right, front), (right, back), (left, back)]
  Fence.around(corners.map(((x, y)) => Corner { x, y })) else panic("a box is convex")
}

pub fn is_spaced(points: [Point], separation: Int) -> Bool {
  for i, a in points {
    for b in points[..i] {
      if (a.x - b.x).pow(2) + (a.y - b.y).pow(2) + (a.z - b.z).pow(2) < separation.pow(2) {
        return false
      }
    }
  }

  true
}

pub fn is_allowed_step(a: Point, b: Point, limits: Limits) -> Bool {
  squared = (a.x - b.x).pow(2) + (a.y - b.y).pow(2) + (a.z - b.z).pow(2)
  squared * 32 * 32 <= limits.speed.pow(2)
    and -limits.descent <= (b.z - a.z) * 32 <= limits.climb
    and b.z >= 0
}

// Whether the routes keep every limit on every tick, and end where they should.
pub fn can_be_flown(routes: [Route], limits: Limits) -> Bool {
  segments = routes.map(route => route.segments())
  var players = List<Player>(), last = routes.map(route => route.start)
  for i, route in routes { players.push(Player(route.start, segments[i])) }
  for _ in 0..routes[0].beats * 16 {
    for i, edit player in players {
      player.advance()
      if not is_allowed_step(last[i], player.position(), limits) { return false }
      if not limits.area.holds(player.position()) { return false }
      last[i] = player.position()
    }

    if not is_spaced(last, limits.separation) { return false }
  }

  last == routes.map(route => route.end)
}
