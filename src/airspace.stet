// Where every drone is on every tick of one transition, laid out so that the planner can ask
// quickly how a new path would fit among them.
//
// A beat's 16 ticks fill one vector for each axis. Each beat of each path also has a bounding box,
// and 16 drones' boxes fill a vector too, so most drones are ruled out without reading their paths.
import masks
import ./area { Area }
import ./player { Player }
import ./route { Route, ticks_per_beat }
import ./show { Limits, Separation }
import ./space { Lane, Point, ticks_per_second }

const group_size = 16

// A drone's x, y and z after each tick of one beat.
pub type Stretch = [[Lane; ticks_per_beat]; 3]

const blank_stretch: Stretch = [[Lane(0); ticks_per_beat]; 3]

data Boxes { low: [[i32; group_size]; 3], high: [[i32; group_size]; 3] }

const empty_boxes = Boxes {
  low: [[i32.max_value(); group_size]; 3],
  high: [[i32.min_value(); group_size]; 3],
}

type Beat { stretches: List<Stretch>, groups: List<Boxes> }

pub type Airspace { separation: Separation, beats: List<Beat> }

// Plays a route's segments into `path`, so that the planner sees just what will be flown. Returns
// whether it keeps the speed limits and stays above the ground.
pub fn play(route: Route, limits: Limits, edit path: List<Stretch>) -> Bool {
  path.truncate(route.beats)
  path.grow_to(route.beats, blank_stretch)
  segments = route.segments()
  var player = Player(route.start, segments), last = route.start
  var longest = 0, highest_rise = 0, lowest_rise = 0, lowest = 0
  for edit stretch in path {
    for tick in 0..ticks_per_beat {
      player.advance()
      at = player.position()
      stretch[0][tick] = Lane(at.x)
      stretch[1][tick] = Lane(at.y)
      stretch[2][tick] = Lane(at.z)
      longest = max(longest, at.distance_squared(last))
      highest_rise = max(highest_rise, at.z - last.z)
      lowest_rise = min(lowest_rise, at.z - last.z)
      lowest = min(lowest, at.z)
      last = at
    }
  }

  longest * ticks_per_second * ticks_per_second <= limits.speed * limits.speed
    and highest_rise * ticks_per_second <= limits.climb
    and -lowest_rise * ticks_per_second <= limits.descent
    and lowest >= 0
}

// Returns on how many ticks a path is outside the area.
pub fn ticks_outside(path: [Stretch], area: Area) -> Size {
  if area.is_open() { return 0 }
  var outside = 0
  for [xs, ys, zs] in path {
    for tick in 0..ticks_per_beat {
      if not area.holds(Point(xs[tick], ys[tick], zs[tick])) { outside += 1 }
    }
  }

  outside
}

// A drone isn't in anyone's way until it's placed.
pub fn Airspace.new(drones: Size, beats: Size, separation: Separation) -> Airspace {
  beat = Beat {
    stretches: List.filled(drones, blank_stretch),
    groups: List.filled(drones.ceil_div(group_size), empty_boxes),
  }

  Airspace { separation, beats: List.filled(beats, beat) }
}

pub fn Airspace.place(edit self, drone: Size, path: [Stretch]) {
  require path.size == @beats.size

  for index, edit beat in @beats {
    beat.stretches[drone] = path[index]
    edit boxes = beat.groups[drone / group_size]
    for axis in 0..3 {
      (low, high) = extent(path[index][axis])
      boxes.low[axis][drone % group_size] = low
      boxes.high[axis][drone % group_size] = high
    }
  }
}

inline fn extent(row: [Lane; ticks_per_beat]) -> (Lane, Lane) {
  var low = row[0], high = row[0]
  for tick in 0..ticks_per_beat {
    low = min(low, row[tick])
    high = max(high, row[tick])
  }

  (low, high)
}

// Returns how badly a path for this drone would crowd the others, which is 0 if it keeps the
// separation. It stops counting once it reaches `enough`, and adds those that it met to `crowded`.
pub simd fn Airspace.crowding(
  self,
  drone: Size,
  path: [Stretch],
  enough: Int,
  edit crowded: List<Size>,
) -> Int {
  require path.size == @beats.size

  var total = 0
  for index, beat in @beats {
    total += beat.crowding(drone, path[index], @separation, edit crowded)
    if total >= enough { break }
  }

  total
}

// Returns whether each drone comes too close to another. They all have to be placed.
//
// This finishes one beat before it starts the next, since a beat fits in the processor's cache. In
// a long transition, that's many times quicker than asking for each drone's crowding.
pub simd fn Airspace.survey(self) -> List<Bool> {
  var is_crowded = List.filled(@beats[0].stretches.size, false), met = List<Size>()
  for beat in @beats {
    for drone, stretch in beat.stretches {
      if is_crowded[drone] { continue }
      is_crowded[drone] = beat.crowding(drone, stretch, @separation, edit met) > 0
      met.clear()
    }
  }

  is_crowded
}

inline fn Beat.crowding(
  self,
  drone: Size,
  stretch: Stretch,
  separation: Separation,
  edit crowded: List<Size>,
) -> Int {
  reach = i32(separation)
  allowed = separation * separation
  var low = [i32(0); 3], high = [i32(0); 3]
  for axis in 0..3 {
    (least, most) = extent(stretch[axis])
    low[axis] = least - reach
    high[axis] = most + reach
  }

  var total = 0
  for group, boxes in @groups {
    var near = u64(overlaps(boxes, low, high))
    while near != 0 {
      other = group * group_size + masks.first_set_bit(near)
      near = masks.clear_first_set_bit(near)
      if other == drone { continue }
      closest = closest_squared(stretch, @stretches[other], separation)
      if closest < allowed {
        // The fixed part favors clearing one miss over easing two.
        total += allowed / 8 + allowed - closest
        crowded.push_unique(other)
      }
    }
  }

  total
}

inline fn overlaps(boxes: Boxes, low: [i32; 3], high: [i32; 3]) -> u16 {
  masks.bitmask_x16(
    k => (boxes.high[0][k] > low[0])
      & (boxes.low[0][k] < high[0])
      & (boxes.high[1][k] > low[1])
      & (boxes.low[1][k] < high[1])
      & (boxes.high[2][k] > low[2])
      & (boxes.low[2][k] < high[2])
  )
}

// Each gap is capped at the separation so that the squares fit in 32 bits. The result is exact
// whenever it's under the separation's square.
inline fn closest_squared(first: Stretch, second: Stretch, separation: Separation) -> Int {
  cap = u32(separation)
  var closest = u32.max_value()
  for tick in 0..ticks_per_beat {
    dx = min((first[0][tick] - second[0][tick]).abs(), cap)
    dy = min((first[1][tick] - second[1][tick]).abs(), cap)
    dz = min((first[2][tick] - second[2][tick]).abs(), cap)
    closest = min(closest, dx * dx + dy * dy + dz * dz)
  }

  closest
}
