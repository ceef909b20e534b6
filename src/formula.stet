// What a flight means: where its drone is on any tick and what it shows, by formula. Only claims
// use this, and it shares no arithmetic with the code that plays flights.
import ./flight { Curve, Fade, Flight, Segment }
import ./space { Color, Point, dark }

// A point whose coordinates have no limit.
pub spec data Place { x: Int, y: Int, z: Int }

// Any number of ticks, however large.
pub spec data Wait { ticks: Int } where ticks >= 0

pub spec fn place_of(point: Point) -> Place { Place { x: point.x, y: point.y, z: point.z } }

// Bernstein's formula for the point at done / ticks of a curve, times ticks³.
pub spec fn bernstein(p0: Int, p1: Int, p2: Int, p3: Int, done: Int, ticks: Int) -> Int {
  left = ticks - done
  left * left * left * p0
    + 3 * left * left * done * p1
    + 3 * left * done * done * p2
    + done * done * done * p3
}

// The same point to the nearest millimeter, with halves rounded up.
pub spec fn bezier(p0: Int, p1: Int, p2: Int, p3: Int, done: Int, power: Int) -> Int {
  opaque
  if not 0 <= power <= 8 { return p0 }
  ticks = 1 << power
  cube = 1 << (3 * power)
  (2 * bernstein(p0, p1, p2, p3, done, ticks) + cube).floor_div(2 * cube)
}

pub spec fn on_curve(start: Place, curve: Curve, done: Int) -> Place {
  Curve { power, first_control: first, second_control: second, end } = curve
  Place {
    x: bezier(start.x, first.x, second.x, end.x, done, power),
    y: bezier(start.y, first.y, second.y, end.y, done, power),
    z: bezier(start.z, first.z, second.z, end.z, done, power),
  }
}

// Each segment starts where the one before it ends, and after the last the drone stays put.
pub spec fn along(start: Place, segments: [Segment], tick: Int) -> Place {
  decreases segments.size

  if segments.is_empty() or tick <= 0 { return start }
  match segments[0] {
    :hover(ticks) => if tick <= ticks { start } else { along(start, segments[1..], tick - ticks) }
    :curve(curve) => if tick <= 1 << curve.power {
      on_curve(start, curve, tick)
    } else {
      along(place_of(curve.end), segments[1..], tick - (1 << curve.power))
    }
  }
}

pub spec fn duration(segments: [Segment]) -> Int { segments.sum(segment => segment.ticks()) }

pub proof fn comes_to_rest(start: Place, segments: [Segment], end: Int, later: Int) {
  require duration(segments) <= end <= later
  claim along(start, segments, later) == along(start, segments, end)
  decreases segments.size

  if segments.is_empty() { return }
  ticks = segments[0].ticks()
  match segments[0] {
    :hover(_) => comes_to_rest(start, segments[1..], end - ticks, later - ticks)
    :curve(curve) => {
      prove on_curve(start, curve, ticks) == place_of(curve.end) by { cases curve.power }
      comes_to_rest(place_of(curve.end), segments[1..], end - ticks, later - ticks)
    }
  }
}

pub spec fn place_at(flight: Flight, tick: Int) -> Place {
  along(place_of(flight.start), flight.segments, tick)
}

// A color whose channels have no limit.
pub spec data Shade { red: Int, green: Int, blue: Int }

pub spec fn shade_of(color: Color) -> Shade {
  Shade { red: color.red, green: color.green, blue: color.blue }
}

// Each fade starts from the color that the one before it reached.
pub spec fn faded(start: Color, fades: [Fade], tick: Int) -> Shade {
  decreases fades.size

  if fades.is_empty() { return shade_of(start) }
  Fade { ticks, color } = fades[0]
  if tick >= ticks { return faded(color, fades[1..], tick - ticks) }
  Shade {
    red: start.red + (color.red - start.red) * tick / ticks,
    green: start.green + (color.green - start.green) * tick / ticks,
    blue: start.blue + (color.blue - start.blue) * tick / ticks,
  }
}

pub spec fn shade_at(flight: Flight, tick: Int) -> Shade { faded(dark, flight.fades, tick) }

pub spec fn fading_time(fades: [Fade]) -> Int { fades.sum(fade => fade.ticks) }

pub proof fn stops_fading(start: Color, fades: [Fade], end: Int, later: Int) {
  require fading_time(fades) <= end <= later
  claim faded(start, fades, later) == faded(start, fades, end)
  decreases fades.size

  if fades.is_empty() { return }
  stops_fading(fades[0].color, fades[1..], end - fades[0].ticks, later - fades[0].ticks)
}
