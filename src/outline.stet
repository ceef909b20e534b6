// The shape of a transition: the moves that all drones make in step, and the time that they need.
//
// The formation may swell, the drones fly straight to their places, and the new formation shrinks.
// If there's a floor, all that happens above it. The fleet climbs to it from the pads, or descends
// from it to them, vertically and in step. That's the lift.
//
// Routes leave out the lift, and so do their beats. A transition's total beats include it.
import ./airspace { Stretch, play }
import ./area { Area }
import ./flight { max_transition_ticks }
import ./route { Route, beats_needed, beats_per_second, curves_for, in_step, ticks_per_beat }
import ./show { Limits }
import ./space { Point, Vector, no_offset }
import ./swelling { swell }

pub const max_total_beats = max_transition_ticks / ticks_per_beat

// Even a short move takes this long, so that it doesn't look like a twitch.
pub const min_trip_beats = 2 * beats_per_second
const min_ramp_beats = beats_per_second

// A move takes fewer curves if it lasts a multiple of one of these.
const round_beats = [1, 2, 4, 8]

type Lift = no_lift | climb(height: Int) | descent(height: Int)

// Only the pads can be below the floor, and only one of the formations can be the pads. So one
// drone's places tell the whole fleet's lift.
fn Lift.between(origin: Point, goal: Point, area: Area) -> Lift {
  (up, down) = (area.excess(:floor, origin), area.excess(:floor, goal))
  if up > 0 { :climb(up) } else if down > 0 { :descent(down) } else { :no_lift }
}

// Returns where the lift starts and ends, for a pad at the origin.
fn Lift.ends(self) -> (Point, Point) {
  pad = Point(0, 0, 0)
  match self {
    :no_lift => (pad, pad)
    :climb(height) => (pad, Point(0, 0, height))
    :descent(height) => (Point(0, 0, height), pad)
  }
}

fn Lift.beats_needed(self, limits: Limits) -> Int {
  (start, end) = @ends()
  if self is :no_lift { 0 } else { beats_needed(end.minus(start), limits) }
}

// How many beats the formation takes to swell, to make the trip and to shrink.
data Timing { lead: Int, trip: Int, tail: Int }

pub type Outline {
  starts: List<Point>,
  ends: List<Point>,
  start_asides: List<Vector>,
  end_asides: List<Vector>,
  lift: Lift,
  lift_beats: Int,  // the least that the lift needs
  least: Timing,    // the least that the other moves need
}

// The formations swell until their spacing is `percent` of the separation.
pub fn Outline.new(origins: [Point], goals: [Point], limits: Limits, percent: Int) -> Outline {
  starts = origins.map(place => limits.area.nearest_in_height(place))
  ends = goals.map(place => limits.area.nearest_in_height(place))
  lift = Lift.between(origins[0], goals[0], limits.area)

  spacing = limits.separation * percent / 100
  start_asides = swell(starts, spacing, limits.area)
  end_asides = swell(ends, spacing, limits.area)

  var trip = 1, ramp = min_ramp_beats
  for i, start in starts {
    main_offset = ends[i].plus(end_asides[i]).minus(start.plus(start_asides[i]))
    trip = max(trip, beats_needed(main_offset, limits))
    ramp = max(ramp, beats_needed(start_asides[i], limits))
    ramp = max(ramp, beats_needed(end_asides[i].scaled(-1, 1), limits))
  }

  lead = if start_asides.all(aside => aside == no_offset) { 0 } else { ramp }
  tail = if end_asides.all(aside => aside == no_offset) { 0 } else { ramp }
  Outline {
    starts,
    ends,
    start_asides,
    end_asides,
    lift,
    lift_beats: lift.beats_needed(limits),
    least: Timing { lead, trip, tail },
  }
}

pub fn Outline.drones(self) -> Size { @starts.size }

pub fn Outline.swells(self) -> Bool { @least.lead + @least.tail > 0 }

// Returns the shortest time that's sure to keep the speed limits.
pub fn Outline.total_beats_at_top_speed(self) -> Int {
  @lift_beats + @least.lead + @least.trip + @least.tail
}

// Returns that time, or a longer one if the trip would be over too quickly.
pub fn Outline.total_beats_without_twitch(self) -> Int {
  @total_beats_at_top_speed() + max(min_trip_beats - @least.trip, 0)
}

// Adds some slack, so that even the drone with the longest trip can take a delay or a detour. This
// is the planner's own pace.
pub fn Outline.total_beats_with_slack(self) -> Int {
  min((@total_beats_without_twitch() + @least.trip / 8).round_up(beats_per_second), max_total_beats)
}

// Returns the lift's share of a transition. If time is short, it and the trip are hurried alike.
fn Outline.lift_share(self, total_beats: Int) -> Int {
  in_proportion = total_beats * @lift_beats / (@lift_beats + @least.trip)
  min(@lift_beats, in_proportion.clamp(1, total_beats - 1))
}

// Returns how long the fleet climbs before its routes begin.
pub fn Outline.climb_beats(self, total_beats: Int) -> Int {
  if @lift is :climb(_) { @lift_share(total_beats) } else { 0 }
}

pub fn Outline.routes(self, total_beats: Int) -> List<Route> {
  beats = total_beats - @lift_share(total_beats)
  Timing { lead, trip, tail } = @timing(beats)
  List.filled_by(@starts.size, i => Route {
    start: @starts[i],
    end: @ends[i],
    beats,
    delay: lead,
    trip,
    ramp: max(max(lead, tail), 1),
    start_aside: @start_asides[i],
    end_aside: @end_asides[i],
  })
}

// Shares out the routes' beats so that the moves take the fewest curves, which may leave a short
// pause after the trip. A trip with no swelling always takes them all.
fn Outline.timing(self, beats: Int) -> Timing {
  exact = Timing { ..@least, trip: beats - @least.lead - @least.tail }
  if not @swells() { return exact }

  var timings: List<Timing> = [exact]
  for ramp_step in round_beats {
    (lead, tail) = (@least.lead.round_up(ramp_step), @least.tail.round_up(ramp_step))
    for trip_step in round_beats {
      trip = (beats - lead - tail).round_down(trip_step)
      if trip >= max(@least.trip, min_trip_beats) { timings.push(Timing { lead, trip, tail }) }
    }
  }

  timings.min_by(timing => [timing.lead, timing.trip, timing.tail].sum(move => curves_for(move)))
    else panic("there's the exact one")
}

// Returns whether the routes and the lift keep the speed limits. They may even in less than the
// time at top speed, which allows for the worst rounding.
pub fn Outline.is_slow_enough(self, routes: [Route], total_beats: Int, limits: Limits) -> Bool {
  if total_beats >= @total_beats_at_top_speed() { return true }
  (start, end) = @lift.ends()
  lifts = in_step([start], [end], @lift_share(total_beats))
  var path = List<Stretch>()
  (lifts + routes).all(route => play(route, limits, edit path))
}
