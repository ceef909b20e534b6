// Plays a flight's path by integer forward differencing. Each tick is three additions for each
// axis, and nothing is rounded until a position is read, so no error can build up.
import ./flight { Curve, Segment, max_curve_power }
import ./space { Coordinate, Point }

// A curve's parameter runs from 0 to `whole` in equal steps. So its value is always a whole number
// of 1 / whole³ millimeters, which is the unit that an Axis counts in.
const whole = 1 << max_curve_power
const scale = whole * whole * whole

// A cubic's value along one axis, and its first, second and third differences.
type Axis { value: Int, first: Int = 0, second: Int = 0, third: Int = 0 }

fn Axis.resting(at: Coordinate) -> Axis { Axis { value: at * scale } }

// Starts a Bézier curve whose parameter grows by `step` on each tick.
fn Axis.starting(
  p0: Coordinate,
  p1: Coordinate,
  p2: Coordinate,
  p3: Coordinate,
  step: Int,
) -> Axis {
  require 1 <= step <= whole

  linear = 3 * (p1 - p0) * whole * whole * step
  square = 3 * (p2 - 2 * p1 + p0) * whole * step * step
  cube = (p3 - 3 * p2 + 3 * p1 - p0) * step * step * step
  Axis {
    value: p0 * scale,
    first: linear + square + cube,
    second: 2 * square + 6 * cube,
    third: 6 * cube,
  }
}

fn Axis.advance(edit self) {
  @value += @first
  @first += @second
  @second += @third
}

fn Axis.nearest_millimeter(self) -> Coordinate { (@value + scale / 2).floor_div(scale) }

pub type Player {
  x: Axis,
  y: Axis,
  z: Axis,
  ticks_left: Size,  // in the current segment
  upcoming: [Segment],
}

pub fn Player.new(start: Point, segments: [Segment]) -> Player {
  Player.hovering(start, 0, segments)
}

fn Player.hovering(at: Point, ticks_left: Size, upcoming: [Segment]) -> Player {
  Player {
    x: Axis.resting(at.x),
    y: Axis.resting(at.y),
    z: Axis.resting(at.z),
    ticks_left,
    upcoming,
  }
}

fn Player.curving(start: Point, curve: Curve, upcoming: [Segment]) -> Player {
  Curve { power, first_control: first, second_control: second, end } = curve
  step = whole >> power
  Player {
    x: Axis.starting(start.x, first.x, second.x, end.x, step),
    y: Axis.starting(start.y, first.y, second.y, end.y, step),
    z: Axis.starting(start.z, first.z, second.z, end.z, step),
    ticks_left: 1 << power,
    upcoming,
  }
}

pub fn Player.position(self) -> Point {
  Point(@x.nearest_millimeter(), @y.nearest_millimeter(), @z.nearest_millimeter())
}

// Moves on by one tick. After its last segment, the drone stays where it is.
pub fn Player.advance(edit self) {
  if @ticks_left == 0 {
    if @upcoming.is_empty() { return }
    self = match @upcoming[0] {
      :hover(ticks) => Player.hovering(@position(), ticks, @upcoming[1..])
      :curve(curve) => Player.curving(@position(), curve, @upcoming[1..])
    }
  }

  @x.advance()
  @y.advance()
  @z.advance()
  @ticks_left -= 1
}
