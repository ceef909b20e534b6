// The units that the whole program shares. Lengths are whole millimeters and times are whole ticks,
// so that a flight plays the same on every machine.

pub const ticks_per_second = 32
pub const millimeters_per_meter = 1000

// A flight file can describe anything within about 4 km of the launch site.
pub const max_coordinate = 1 << 22

pub type Coordinate = Int where -max_coordinate <= it <= max_coordinate

// A coordinate in 32 bits, so that many fit in one of the processor's vectors.
pub type Lane = i32 where -max_coordinate <= it <= max_coordinate

// As the audience sees it, x is to the right, y is away from them and z is up from the ground.
pub data Point { x: Coordinate, y: Coordinate, z: Coordinate }

pub fn Point.new(x: Coordinate, y: Coordinate, z: Coordinate) -> Point { Point { x, y, z } }

pub data Color { red: u8, green: u8, blue: u8 }

pub const dark = Color { red: 0, green: 0, blue: 0 }

pub fn Color.new(red: u8, green: u8, blue: u8) -> Color { Color { red, green, blue } }

// Returns the color that's part / whole of the way from this one to the other.
pub fn Color.toward(self, other: Color, part: Int, whole: Int) -> Color {
  require 0 <= part <= whole, whole > 0

  Color(
    mix(@red, other.red, part, whole),
    mix(@green, other.green, part, whole),
    mix(@blue, other.blue, part, whole),
  )
}

fn mix(first: Int, second: Int, part: Int, whole: Int) -> u8 {
  u8(first + (second - first) * part / whole)
}

pub fn Color.hex(self) -> Text { "#{@red.hex(2)}{@green.hex(2)}{@blue.hex(2)}" }

// Writes a length in meters, or a speed in meters a second, without losing a digit.
pub fn meters(millimeters: Int) -> Text {
  sign = if millimeters < 0 { "-" } else { "" }
  size = millimeters.abs()
  "{sign}{size / millimeters_per_meter}.{(size % millimeters_per_meter).zero_pad(3)}"
}

expect [meters(0), meters(-5), meters(12_340)] == ["0.000", "-0.005", "12.340"]

pub fn Point.distance_squared(self, other: Point) -> Int {
  (@x - other.x) * (@x - other.x)
    + (@y - other.y) * (@y - other.y)
    + (@z - other.z) * (@z - other.z)
}

// A difference between two points.
pub data Vector { x: Int, y: Int, z: Int }

pub const no_offset = Vector { x: 0, y: 0, z: 0 }

pub fn Vector.new(x: Int, y: Int, z: Int) -> Vector { Vector { x, y, z } }

pub fn Vector.plus(self, other: Vector) -> Vector {
  Vector(@x + other.x, @y + other.y, @z + other.z)
}

pub fn Vector.length_squared(self) -> Int { @x * @x + @y * @y + @z * @z }

// Multiplies by part / whole, and rounds halves up.
pub fn Vector.scaled(self, part: Int, whole: Int) -> Vector {
  require whole > 0

  Vector(
    (2 * @x * part + whole).floor_div(2 * whole),
    (2 * @y * part + whole).floor_div(2 * whole),
    (2 * @z * part + whole).floor_div(2 * whole),
  )
}

pub fn Point.plus(self, offset: Vector) -> Point {
  Point(@x + offset.x, @y + offset.y, @z + offset.z)
}

pub fn Point.minus(self, other: Point) -> Vector {
  Vector(@x - other.x, @y - other.y, @z - other.z)
}

// The smallest box that holds some points.
pub data Bounds { low: Point, high: Point }

pub fn Bounds.of(points: [Point]) -> Bounds {
  require not points.is_empty()

  var low = points[0], high = points[0]
  for point in points {
    low = Point(min(low.x, point.x), min(low.y, point.y), min(low.z, point.z))
    high = Point(max(high.x, point.x), max(high.y, point.y), max(high.z, point.z))
  }

  Bounds { low, high }
}

pub fn Bounds.center(self) -> Point { @low.plus(@high.minus(@low).scaled(1, 2)) }
