// The units that the whole program shares. Lengths are whole millimeters and times are whole ticks,
// so that a flight plays the same on every machine.

pub const ticks_per_second = 32
pub const millimeters_per_meter = 1000

// A flight file can describe anything within about 2 km of the launch site.
pub const max_coordinate = 1 << 21

pub type Coordinate = Int where -max_coordinate <= it <= max_coordinate

// As the audience sees it, x is to the right, y is away from them and z is up from the ground.
pub data Point { x: Coordinate, y: Coordinate, z: Coordinate }

pub fn Point.new(x: Coordinate, y: Coordinate, z: Coordinate) -> Point { Point { x, y, z } }

pub data Color { red: u8, green: u8, blue: u8 }

pub const dark = Color { red: 0, green: 0, blue: 0 }

pub fn Color.new(red: u8, green: u8, blue: u8) -> Color { Color { red, green, blue } }
