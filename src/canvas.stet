// A photograph that's being exposed. Light adds up, and the brightest burns out to white.
import ./camera { Camera, Sighting }
import ./png { Dimension, Image }
import ./space { Color, Point }

// A glow is drawn out to this many times the radius of its core.
const halo = 4.0

const horizon_color = Color(24, 28, 56)
const zenith_color = Color(3, 4, 14)
const ground_color = Color(5, 8, 7)

pub type Canvas {
  camera: Camera,
  width: Dimension,
  height: Dimension,
  lamp_radius: F64,  // in millimeters
  light: List<[F32; 3]>,
}

pub fn Canvas.new(camera: Camera, width: Dimension, height: Dimension, lamp_radius: F64) -> Canvas {
  Canvas { camera, width, height, lamp_radius, light: List.filled(width * height, [F32(0); 3]) }
}

// A place and a size in the frame, in pixels.
data Disc { x: F64, y: F64, radius: F64 }

fn Canvas.disc(self, seen: Sighting) -> Disc {
  height = F64(@height)
  Disc {
    x: F64(@width) / 2.0 + seen.right * height,
    y: height / 2.0 - seen.up * height,
    radius: max(min(@lamp_radius * seen.scale, 1.0 / 60.0) * height, 0.7),
  }
}

pub fn Canvas.add_lamp(edit self, at: Point, color: Color) {
  if @camera.see(at) is some(seen) { @add_glow(@disc(seen), color, 1.3) }
}

// Adds the thin streak that a lamp leaves as it moves. It's equally bright at any speed.
pub fn Canvas.add_streak(edit self, start: Point, end: Point, color: Color) {
  first = @disc(@camera.see(start) else return)
  last = @disc(@camera.see(end) else return)
  length = min((last.x - first.x).hypot(last.y - first.y), F64(@width))
  dots = length.ceil().to_int_clamped(0, @width)
  for dot in 0..dots {
    part = F64(dot) / F64(dots)
    x = first.x + (last.x - first.x) * part
    y = first.y + (last.y - first.y) * part
    @add_glow(Disc { x, y, radius: 0.6 }, color, 0.6 * length / F64(dots))
  }
}

// Circles a point in white, to point out a fault. If the point is out of view, the ring straddles
// the nearest edge, or the bottom one if it's behind the audience.
pub fn Canvas.add_marker(edit self, at: Point) {
  center = @disc(@camera.see(at) else Sighting { right: 0.0, up: -0.5, scale: 0.0 })
  (x, y) = (center.x.clamp(0.0, F64(@width)), center.y.clamp(0.0, F64(@height)))
  radius = F64(@height) / 40.0
  for degrees in 0..360 by 3 {
    angle = F64(degrees).to_radians()
    dot = Disc { x: x + radius * angle.cos(), y: y + radius * angle.sin(), radius: 0.9 }
    @add_glow(dot, Color(255, 255, 255), 1.0)
  }
}

fn Canvas.add_glow(edit self, disc: Disc, color: Color, strength: F64) {
  reach = halo * disc.radius
  tint = [F32(color.red), F32(color.green), F32(color.blue)]
  left = (disc.x - reach).to_int_clamped(0, @width)
  right = (disc.x + reach + 1.0).to_int_clamped(0, @width)
  top = (disc.y - reach).to_int_clamped(0, @height)
  bottom = (disc.y + reach + 1.0).to_int_clamped(0, @height)
  for y in top..bottom {
    for x in left..right {
      (dx, dy) = (F64(x) + 0.5 - disc.x, F64(y) + 0.5 - disc.y)
      squared = (dx * dx + dy * dy) / (disc.radius * disc.radius)
      edge = max(1.0 - squared / (halo * halo), 0.0)
      amount = F32(strength * edge * edge * (1.0 / (1.0 + squared * squared) + 0.12))
      edit pixel = @light[y * @width + x]
      for channel in 0..3 { pixel[channel] += amount * tint[channel] }
    }
  }
}

pub fn Canvas.develop(self) -> Image {
  var rgb = List.filled(@light.size * 3, u8(0))
  for y in 0..@height {
    sky = backdrop(@camera.elevation(0.5 - (F64(y) + 0.5) / F64(@height)))
    base = [sky.red, sky.green, sky.blue]
    for index in y * @width..(y + 1) * @width {
      pixel = @light[index]
      brightest = max(pixel[0], max(pixel[1], pixel[2]))
      if brightest == 0.0 {
        rgb[3 * index..3 * index + 3].copy_from(base)
        continue
      }

      burn = max(brightest - 255.0, 0.0) * 0.6
      for channel in 0..3 {
        level = F32(base[channel]) + pixel[channel] + burn
        rgb[3 * index + channel] = u8(level.to_int_clamped(0, 255))
      }
    }
  }

  Image { width: @width, height: @height, rgb }
}

fn backdrop(elevation: F64) -> Color {
  if elevation < 0.0 { return ground_color }
  horizon_color.toward(zenith_color, (elevation.sqrt() * 170.0).to_int_clamped(0, 100), 100)
}
