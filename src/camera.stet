// The audience's view of the sky. One view frames every picture of a show.
import ./show { Show }
import ./space { Bounds, Point }

// Every view has this shape.
const frame_across = 16
const frame_high = 9
const aspect_ratio = F64(frame_across) / F64(frame_high)

pub fn frame_height(width: Int) -> Int { width * frame_high / frame_across }

// These are in millimeters.
const eye_height = 1700.0
const nearest_visible = 100.0

const margin = 1.15
const launch_site = Point(0, 0, 0)

// A lens takes in points this far off the line of sight, for each meter along it. These are about
// 63 and 80 degrees.
const usual_lens = 2.0
const widest_lens = 5.68

data Triple { x: F64, y: F64, z: F64 }

fn Triple.dot(self, other: Triple) -> F64 { @x * other.x + @y * other.y + @z * other.z }

fn Triple.toward(self, point: Point) -> Triple {
  Triple { x: F64(point.x) - @x, y: F64(point.y) - @y, z: F64(point.z) - @z }
}

// Where a point appears, in frame heights right of and above the middle of the frame. `scale` is
// how large a millimeter looks there.
pub data Sighting { right: F64, up: F64, scale: F64 }

pub type Camera {
  eye: Triple,
  right: Triple,
  up: Triple,
  forward: Triple,
  zoom: F64 = 1.0,
  middle: (F64, F64) = (0.0, 0.0),  // the middle of the frame, before zooming
}

pub fn Camera.new(show: Show) -> Camera {
  points = show.pictures.flat_map(picture => picture.spots.map(spot => spot.at))
  bounds = Bounds.of(points)
  eye = if show.audience is some(seat) {
    Triple { x: F64(seat.x), y: F64(seat.y), z: F64(seat.z) }
  } else {
    reach = max(bounds.high.x - bounds.low.x, bounds.high.z) + 10 * show.limits.separation
    Triple { x: F64(bounds.center().x), y: F64(bounds.low.y - 2 * reach), z: eye_height }
  }

  // Only a picture calls for the widest lens, and never the launch site.
  aimed = aim(eye, bounds.center())
  usual = aimed.composing(points, usual_lens)
  if points.all(point => usual.shows(point)) { usual } else { aimed.composing(points, widest_lens) }
}

// The launch site is in the frame too, unless that would leave the pictures tiny.
fn Camera.composing(self, points: [Point], lens: F64) -> Camera {
  tight = @framing(points, lens)
  wide = @framing(points + [launch_site], lens)
  if wide.zoom >= tight.zoom / 2.0 { wide } else { tight }
}

fn aim(eye: Triple, target: Point) -> Camera {
  sight = eye.toward(target)
  yaw = sight.x.atan2(sight.y)
  pitch = sight.z.atan2(sight.x.hypot(sight.y))
  Camera {
    eye,
    right: Triple { x: yaw.cos(), y: -yaw.sin(), z: 0.0 },
    up: Triple { x: -yaw.sin() * pitch.sin(), y: -yaw.cos() * pitch.sin(), z: pitch.cos() },
    forward: Triple { x: yaw.sin() * pitch.cos(), y: yaw.cos() * pitch.cos(), z: pitch.sin() },
  }
}

// Zooms to fit the points, as far as the lens can. The frame spans at least about 6 degrees.
fn Camera.framing(self, points: [Point], lens: F64) -> Camera {
  var left = 0.0, right = 0.0, bottom = 0.0, top = 0.0
  for seen in points.filter_map(point => @see(point)) {
    (left, right) = (min(left, max(seen.right, -lens)), max(right, min(seen.right, lens)))
    (bottom, top) = (min(bottom, max(seen.up, -lens)), max(top, min(seen.up, lens)))
  }

  height = max(max(top - bottom, (right - left) / aspect_ratio) * margin, 0.1)
  Camera { ..self, zoom: 1.0 / height, middle: ((left + right) / 2.0, (bottom + top) / 2.0) }
}

// Returns none for a point that's behind the audience.
pub fn Camera.see(self, point: Point) -> Sighting? {
  sight = @eye.toward(point)
  depth = sight.dot(@forward)
  if depth < nearest_visible { return none }
  Sighting {
    right: (sight.dot(@right) / depth - @middle.0) * @zoom,
    up: (sight.dot(@up) / depth - @middle.1) * @zoom,
    scale: @zoom / depth,
  }
}

pub fn Camera.shows(self, point: Point) -> Bool {
  @see(point) is some(seen) and seen.up.abs() <= 0.5 and seen.right.abs() <= aspect_ratio / 2.0
}

// Returns the sine of the angle above the horizon, at this height in the frame.
pub fn Camera.elevation(self, up: F64) -> F64 {
  slope = up / @zoom + @middle.1
  (@forward.z + slope * @up.z) / slope.hypot(1.0)
}
