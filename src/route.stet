// One drone's way through one transition, and the curve segments that fly it.
//
// A route is the sum of three straight moves, each of which eases in and out: a step aside from the
// start, the main trip, and a step from aside into the destination. Where they overlap in time, the
// path curves.
import ./flight { Curve, Segment, max_curve_power }
import ./show { Limits }
import ./space { Point, Vector, no_offset, ticks_per_second }

// Routes are timed in beats of half a second, so that they split into few segments.
const beat_power = 4
pub const ticks_per_beat = 1 << beat_power
pub const beats_per_second = ticks_per_second / ticks_per_beat
pub const longest_curve_beats = 1 << (max_curve_power - beat_power)

// Rounding to millimeters can add this much to a straight move's speed, in millimeters a second.
const rounding_allowance = 70

pub data Route {
  start: Point,
  end: Point,
  beats: Int,                       // the whole route
  delay: Int,                       // before the main trip
  trip: Int,                        // the main trip
  ramp: Int = 1,                    // each step aside
  start_aside: Vector = no_offset,  // where the main trip starts, relative to `start`
  end_aside: Vector = no_offset,    // where it ends, relative to `end`
} where delay >= 0 and trip >= 1 and delay + trip <= beats and 1 <= ramp <= beats

// Returns the fewest beats in which a straight move is sure to keep the speed limits.
pub fn beats_needed(offset: Vector, limits: Limits) -> Int {
  vertical_limit = if offset.z > 0 { limits.climb } else { limits.descent }
  length = offset.length_squared().isqrt() + 1
  max(beats_to_cover(length, limits.speed), beats_to_cover(offset.z.abs(), vertical_limit))
}

// An eased move peaks at one and a half times its average speed.
fn beats_to_cover(length: Int, speed: Int) -> Int {
  (3 * length * beats_per_second).ceil_div(2 * (speed - rounding_allowance))
}

pub fn Route.main_offset(self) -> Vector { @end.plus(@end_aside).minus(@start.plus(@start_aside)) }

data Move { offset: Vector, begins: Int, ends: Int }

fn Route.moves(self) -> List<Move> {
  moves = [
    Move { offset: @start_aside, begins: 0, ends: @ramp },
    Move { offset: @main_offset(), begins: @delay, ends: @delay + @trip },
    Move { offset: @end_aside.scaled(-1, 1), begins: @beats - @ramp, ends: @beats },
  ]

  moves.filter(move => move.offset != no_offset)
}

// Returns how much of the move is done at a beat, plus its velocity there times `lean` / 3. That's
// a Bézier control point, for a curve of `lean` beats that starts there, or -`lean` that ends
// there.
fn Move.progress(self, beat: Int, lean: Int) -> Vector {
  length = @ends - @begins
  t = (beat - @begins).clamp(0, length)
  eased = t * t * (3 * length - 2 * t) + 2 * t * (length - t) * lean
  @offset.scaled(eased, length * length * length)
}

fn control_point(start: Point, moves: [Move], beat: Int, lean: Int) -> Point {
  var offset = no_offset
  for move in moves { offset = offset.plus(move.progress(beat, lean)) }
  start.plus(offset)
}

// While no move begins or ends, the route is a single cubic. So each segment is cut from such a
// stretch, and differs from it only by the rounding of its control points.
pub fn Route.segments(self) -> List<Segment> {
  moves = @moves()
  var segments = List<Segment>(), beat = 0
  while beat < @beats {
    var next_change = @beats
    for move in moves {
      if move.begins > beat { next_change = min(next_change, move.begins) }
      if move.ends > beat { next_change = min(next_change, move.ends) }
    }

    if not moves.any(move => move.begins <= beat < move.ends) {
      segments.push(:hover((next_change - beat) * ticks_per_beat))
      beat = next_change
      continue
    }

    power = min(u64(next_change - beat).bit_width() - 1, max_curve_power - beat_power)
    span = 1 << power
    segments.push(:curve(Curve {
      power: power + beat_power,
      first_control: control_point(@start, moves, beat, span),
      second_control: control_point(@start, moves, beat + span, -span),
      end: control_point(@start, moves, beat + span, 0),
    }))

    beat += span
  }

  segments
}

pub fn Route.curves(self) -> Size { @segments().count(segment => segment is :curve(_)) }

// Returns how many curves a move takes, if no other begins or ends during it.
pub fn curves_for(beats: Size) -> Size {
  beats / longest_curve_beats + u64(beats % longest_curve_beats).count_ones()
}

// Returns straight routes, or none at all if they're to take no time.
pub fn in_step(starts: [Point], ends: [Point], beats: Size) -> List<Route> {
  if beats == 0 { return [] }
  List.filled_by(starts.size, i => Route {
    start: starts[i],
    end: ends[i],
    beats,
    delay: 0,
    trip: beats,
  })
}
