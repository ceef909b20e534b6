import ./player { Player }
import ./show { Speed }

type Near = Int where -20_000 <= it <= 20_000
type Offset = (Near, Near, Near)
type Beats = Int where 1 <= it <= 20

fn vector(offset: Offset) -> Vector { Vector(offset.0, offset.1, offset.2) }

fn played(route: Route) -> List<Point> {
  segments = route.segments()
  expect segments.sum(segment => segment.ticks()) == route.beats * 16
  var player = Player(route.start, segments), path: List<Point> = [route.start]
  for _ in 0..route.beats * 16 {
    player.advance()
    path.push(player.position())
  }

  path
}

fn smoothstep(tick: Int, first_beat: Int, beats: Int) -> F64 {
  t = (F64(tick - 16 * first_beat) / F64(16 * beats)).clamp(0.0, 1.0)
  t * t * (3.0 - 2.0 * t)
}

test "segments stay within 2 mm of the route, and end exactly" (
  offsets: (Offset, Offset, Offset),
  timing: (Beats, Beats, Beats),
  ramp: Beats,
) {
  start = Point(5, -7, 30_000)
  route = Route {
    start,
    end: start.plus(vector(offsets.0)),
    beats: timing.0 + timing.1 + timing.2 - 2,
    delay: timing.0 - 1,
    trip: timing.1,
    ramp: min(ramp, timing.1),
    start_aside: vector(offsets.1),
    end_aside: vector(offsets.2),
  }

  path = played(route)
  expect path.last() == route.end
  for tick, at in path {
    ideal = F64(route.start_aside.z) * smoothstep(tick, 0, route.ramp)
      + F64(offsets.0.2 + offsets.2.2 - offsets.1.2) * smoothstep(tick, route.delay, route.trip)
      - F64(route.end_aside.z) * smoothstep(tick, route.beats - route.ramp, route.ramp)
    expect (F64(at.z - start.z) - ideal).abs() <= 2.0
  }
}

test "a drone that waits or has nowhere to go hovers" {
  here = Point(0, 0, 0)
  expect Route { start: here, end: here, beats: 9, delay: 2, trip: 3 }.segments() == [:hover(144)]
  delayed = Route { start: here, end: Point(1, 0, 0), beats: 9, delay: 2, trip: 3 }.segments()
  expect delayed.map(segment => segment.ticks()) == [32, 32, 16, 64]
  expect delayed[0] is :hover(_) and delayed[3] is :hover(_)
}

test "a move's curves can be counted from its beats" {
  beats = each(1..70)
  route = Route { start: Point(0, 0, 0), end: Point(9, 0, 0), beats, delay: 0, trip: beats }
  expect route.segments().size == curves_for(beats)
}

test "a move that takes the beats it needs keeps the limits" (
  offset: Offset,
  speeds: (Speed, Speed, Speed),
) {
  limits = Limits { separation: 1000, speed: speeds.0, climb: speeds.1, descent: speeds.2 }
  shortened = vector(offset).scaled(min(min(speeds.0, speeds.1), min(speeds.2, 4000)), 4000)
  trip = beats_needed(shortened, limits)
  start = Point(0, 0, 0)
  path = played(Route { start, end: start.plus(shortened), beats: trip, delay: 0, trip })
  for tick in 1..path.size {
    step = path[tick].minus(path[tick - 1])
    expect step.length_squared() * 32 * 32 <= limits.speed * limits.speed
    expect -limits.descent <= step.z * 32 <= limits.climb
  }
}
