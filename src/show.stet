// What a designer asks for.
import ./area { Area }
import ./flight { FleetSize, TransitionTicks }
import ./space { Color, Point, ticks_per_second }

// Pictures stay within 1 km of the launch site. With these ranges, that leaves room in a flight
// file's 4 km for launch pads, spare drones and detours.
pub const max_picture_reach = 1_000_000
pub const min_separation = 100
pub const max_separation = 10_000

// A position is rounded to a millimeter, which alone can look like 0.055 m/s.
pub const min_speed = 100
pub const max_speed = 160_000
pub const max_hold_seconds = 3600

pub type Separation = Int where min_separation <= it <= max_separation
pub type Speed = Int where min_speed <= it <= max_speed  // in millimeters a second
pub type HoldTicks = Int where 0 <= it < 1 << 20

pub data Limits {
  separation: Separation,
  speed: Speed,
  climb: Speed,
  descent: Speed,
  area: Area = Area {},
}

// No drone can cover more than half the separation in a tick.
pub spec fn Limits.rules_out_slipping_through(self) -> Bool {
  2 * @speed <= @separation * ticks_per_second
}

// One colored point of a picture.
pub data Spot { at: Point, color: Color }

// A name goes into the names of files.
pub const max_name_size = 64
const name_characters = ascii_set_where(c => c is 'a'..='z' | 'A'..='Z' | '0'..='9' | '-' | '_')

pub fn is_picture_name(name: Str) -> Bool {
  1 <= name.size <= max_name_size and name.skip(0, name_characters) == name.size
}

pub data Picture {
  name: Text,
  fly: TransitionTicks?,  // The time to reach it. If this is none, the planner chooses.
  hold: HoldTicks,
  travel: Color? = none,  // The color on the way to it. If this is none, the show's is used.
  spots: List<Spot>,
}

pub data Show {
  drones: FleetSize,
  limits: Limits,
  audience: Point?,
  travel: Color? = none,
  pictures: List<Picture>,
}

// Returns the travel color of the transition to a picture. After the last one comes the landing.
pub fn Show.travel_color(self, transition: Size) -> Color? {
  @pictures.get(transition)?.travel else @travel
}
