// Plays a flight's path by integer forward differencing. Each tick is three additions for each
// axis, and nothing is rounded until a position is read, so no error can build up.
import ./flight { Curve, CurvePower, Segment, max_curve_power }
import ./formula { Place, Wait, along, bezier, on_curve, place_of }
import ./space { Coordinate, Point }

// A curve's parameter runs from 0 to `whole` in equal steps. So its value is always a whole number
// of 1 / whole³ millimeters, which is the unit that an Axis counts in.
const whole = 1 << max_curve_power
const scale = whole * whole * whole

// A cubic's value along one axis, and its first, second and third differences.
type Axis { value: Int, first: Int = 0, second: Int = 0, third: Int = 0 }

// Six times the value that it will have in some ticks, by Newton's formula.
spec fn Axis.sixfold_after(self, ticks: Int) -> Int {
  6 * @value
    + 6 * ticks * @first
    + 3 * ticks * (ticks - 1) * @second
    + ticks * (ticks - 1) * (ticks - 2) * @third
}

spec fn Axis.after(self, ticks: Int) -> Int {
  opaque
  (@sixfold_after(ticks) + 3 * scale).floor_div(6 * scale)
}

fn Axis.resting(at: Coordinate) -> Axis {
  claim every ticks: Int { result.after(ticks) == at }

  Axis { value: at * scale }
}

// Starts a Bézier curve that lasts 2^power ticks.
fn Axis.starting(
  p0: Coordinate,
  p1: Coordinate,
  p2: Coordinate,
  p3: Coordinate,
  power: CurvePower,
) -> Axis {
  claim every ticks: Int { result.after(ticks) == bezier(p0, p1, p2, p3, ticks, power) } by {
    cases power
  }

  claim result.after(0) == p0
  claim result.after(1 << power) == p3

  step = whole >> power
  linear = 3 * (p1 - p0) * whole * whole * step
  square = 3 * (p2 - 2 * p1 + p0) * whole * step * step
  cube = (p3 - 3 * p2 + 3 * p1 - p0) * step * step * step
  Axis {
    value: p0 * scale,
    first: linear + square + cube,
    second: 2 * square + 6 * cube,
    third: 6 * cube,
  }
}

fn Axis.advance(edit self) {
  claim every ticks: Int { @after(ticks) == (old self).after(ticks + 1) }

  @value += @first
  @first += @second
  @second += @third
}

fn Axis.nearest_millimeter(self) -> Coordinate {
  claim result == @after(0)

  (@value + scale / 2).floor_div(scale)
}

pub type Player {
  x: Axis,
  y: Axis,
  z: Axis,
  ticks_left: Size,  // in the current segment
  upcoming: [Segment],
}

// Where the drone will be in some ticks.
pub spec fn Player.ahead(self, ticks: Int) -> Place {
  opaque
  done = min(ticks, @ticks_left)
  along(Place { x: @x.after(done), y: @y.after(done), z: @z.after(done) }, @upcoming, ticks - done)
}

pub fn Player.new(start: Point, segments: [Segment]) -> Player {
  claim every wait: Wait {
    result.ahead(wait.ticks) == along(place_of(start), segments, wait.ticks)
  }

  Player.hovering(start, 0, segments)
}

fn Player.hovering(at: Point, ticks_left: Size, upcoming: [Segment]) -> Player {
  claim result.ticks_left == ticks_left
  claim every wait: Wait {
    result.ahead(wait.ticks) == along(place_of(at), upcoming, wait.ticks - ticks_left)
  }

  Player {
    x: Axis.resting(at.x),
    y: Axis.resting(at.y),
    z: Axis.resting(at.z),
    ticks_left,
    upcoming,
  }
}

fn Player.curving(start: Point, curve: Curve, upcoming: [Segment]) -> Player {
  claim result.ticks_left == 1 << curve.power
  claim every wait: Wait {
    result.ahead(wait.ticks)
      == if wait.ticks <= result.ticks_left {
        on_curve(place_of(start), curve, wait.ticks)
      } else {
        along(place_of(curve.end), upcoming, wait.ticks - result.ticks_left)
      }
  }

  Curve { power, first_control: first, second_control: second, end } = curve
  Player {
    x: Axis.starting(start.x, first.x, second.x, end.x, power),
    y: Axis.starting(start.y, first.y, second.y, end.y, power),
    z: Axis.starting(start.z, first.z, second.z, end.z, power),
    ticks_left: 1 << power,
    upcoming,
  }
}

pub fn Player.position(self) -> Point {
  claim place_of(result) == @ahead(0)

  Point(@x.nearest_millimeter(), @y.nearest_millimeter(), @z.nearest_millimeter())
}

// Moves on by one tick. After its last segment, the drone stays where it is.
pub fn Player.advance(edit self) {
  claim every wait: Wait { @ahead(wait.ticks) == (old self).ahead(wait.ticks + 1) }

  if @ticks_left == 0 {
    if @upcoming.is_empty() { return }
    self = match @upcoming[0] {
      :hover(ticks) => Player.hovering(@position(), ticks, @upcoming[1..])
      :curve(curve) => Player.curving(@position(), curve, @upcoming[1..])
    }
  }

  @x.advance()
  @y.advance()
  @z.advance()
  @ticks_left -= 1
}
