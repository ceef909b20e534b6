// One drone's whole flight: where it goes, and what its light does.
import ./space { Color, Point, ticks_per_second }

// An auction's prices have to fit in 64 bits, and they grow with the size of the fleet.
pub const max_drones = 4000
pub const max_transition_ticks = 600 * ticks_per_second
pub const max_curve_power = 8

pub type FleetSize = Int where 1 <= it <= max_drones
pub type Ticks = Int where 1 <= it <= 1 << 20
pub type TransitionTicks = Int where 1 <= it <= max_transition_ticks
pub type CurvePower = Int where 0 <= it <= max_curve_power

// A cubic Bézier curve that starts where the segment before it ended. It lasts 2^power ticks, so
// that a player needs no division.
pub data Curve { power: CurvePower, first_control: Point, second_control: Point, end: Point }

pub type Segment = hover(Ticks) | curve(Curve)

pub fn Segment.ticks(self) -> Ticks {
  match self {
    :hover(ticks) => ticks
    :curve(curve) => 1 << curve.power
  }
}

// The light changes evenly from the color that it has to this one. It's dark at first.
pub data Fade { ticks: Ticks, color: Color }

pub data Flight {
  drone: FleetSize,                    // Drones are numbered from 1.
  transitions: List<TransitionTicks>,  // The time to reach each picture, and then to land.
  start: Point,
  segments: List<Segment>,
  fades: List<Fade>,
}

// Returns the tick on which the drone has stopped moving and its light has stopped changing.
pub fn Flight.last_tick(self) -> Int {
  max(@segments.sum(segment => segment.ticks()), @fades.sum(fade => fade.ticks))
}
