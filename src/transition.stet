// Plans the flight from one formation to the next.
//
// The auction says who goes where, and drones fly straight there in step, apart from those that
// need a delay or a detour. If the formations are too tight for that, they swell before the trip
// and shrink after it. Swelling doesn't change which matching is best, so once their spacing is √2
// separations, the straight trips can't come too close.
//
// If there's a floor, all that happens above it. The fleet climbs to it from the pads, or descends
// from it to them, vertically and in step.
import ./auction
import ./flight { TransitionTicks, max_transition_ticks }
import ./route { Route, beats_needed, beats_per_second, ticks_per_beat }
import ./show { Limits }
import ./space { Point, Vector, no_offset }
import ./swelling { swell }
import ./untangle { untangle }

const max_beats = max_transition_ticks / ticks_per_beat

// Even a short move takes this long, so that it doesn't look like a twitch.
const min_trip_beats = 2 * beats_per_second
const min_ramp_beats = beats_per_second

// The spacings to swell to, as percentages of the separation, in the order that they're tried. The
// last has room for √2 and for rounding, even at the smallest separation.
const no_swelling = 100
const sure_swelling = 150
const swellings = [no_swelling, 120, sure_swelling]

// A search that succeeds seldom takes more than two turns for each drone. So while there's a
// roomier way left to try, it's given few.
const hasty_turns_per_drone = 3
const last_turns_per_drone = 20
const extra_turns = 300

// What the planner did, for the designer. It's no evidence that the routes are safe.
pub data Summary {
  delayed: Int,
  detoured: Int,
  swells: Bool,
  sure_seconds: Int,  // This long is enough to solve the transition.
}

// Each route starts at the place with the same index, and ends at the one that `destinations`
// gives. Where there's a floor, that's by way of a vertical leg before it or after it.
pub data Transition {
  destinations: List<Size>,
  before: List<Route>,
  routes: List<Route>,
  after: List<Route>,
  summary: Summary,
}

// Returns the routes that the drone at one place flies, in order.
pub fn Transition.legs(self, place: Size) -> List<Route> {
  var legs = List<Route>()
  if @before.get(place) is some(leg) { legs.push(leg) }
  legs.push(@routes[place])
  if @after.get(place) is some(leg) { legs.push(leg) }
  legs
}

// If no way fits in the time, this returns the last one that it tried, for the audit to refuse.
pub fn plan(starts: [Point], ends: [Point], limits: Limits, fly: TransitionTicks?) -> Transition {
  destinations = auction.assign(starts, ends)
  matched = destinations.map(index => ends[index])
  sure_beats = Outline(starts, matched, limits, sure_swelling).beats()

  most_beats = (fly else max_transition_ticks) / ticks_per_beat
  var outlines = List<Outline>()
  for swelling in swellings {
    outline = Outline(starts, matched, limits, swelling)
    if swelling == no_swelling or outline.beats() <= most_beats { outlines.push(outline) }
  }

  var routes = List<Route>(), untouched = List<Route>(), swells = false, beats = 0
  for index, outline in outlines {
    swells = outline.lead + outline.tail > 0
    beats = if fly is none { outline.relaxed_beats() } else { most_beats }
    untouched = outline.routes(beats)
    routes = untouched
    turns = if index == outlines.size - 1 { last_turns_per_drone } else { hasty_turns_per_drone }
    if untangle(edit routes, limits, turns * routes.size + extra_turns) { break }
  }

  var delayed = 0, detoured = 0
  for index, route in routes {
    first = untouched[index]
    if route.start_aside != first.start_aside or route.end_aside != first.end_aside {
      detoured += 1
    } else if route != first {
      delayed += 1
    }
  }

  summary = Summary {
    delayed,
    detoured,
    swells,
    sure_seconds: sure_beats.ceil_div(beats_per_second),
  }

  climb = if starts[0] == routes[0].start { 0 } else { beats - routes[0].beats }
  before = in_step(starts, routes.map(route => route.start), climb)
  after = in_step(routes.map(route => route.end), matched, beats - climb - routes[0].beats)
  Transition { destinations, before, routes, after, summary }
}

// Returns straight routes, or none at all if they're to take no time.
fn in_step(starts: [Point], ends: [Point], beats: Size) -> List<Route> {
  if beats == 0 { return [] }
  List.filled_by(starts.size, i => Route {
    start: starts[i],
    end: ends[i],
    beats,
    delay: 0,
    trip: beats,
  })
}

// The moves that all drones make in step, and the beats that each kind needs.
type Outline {
  starts: List<Point>,
  ends: List<Point>,
  start_asides: List<Vector>,
  end_asides: List<Vector>,
  lift: Int,  // to get from the pads to the floor, or back
  lead: Int,  // to swell
  trip: Int,
  tail: Int,  // to shrink
}

// Only the pads can be below the floor, and only one of the formations can be the pads.
fn Outline.new(origins: [Point], goals: [Point], limits: Limits, swelling: Int) -> Outline {
  starts = origins.map(place => limits.area.nearest_in_height(place))
  ends = goals.map(place => limits.area.nearest_in_height(place))
  vertical = starts[0].minus(origins[0]).plus(goals[0].minus(ends[0]))
  lift = if vertical == no_offset { 0 } else { beats_needed(vertical, limits) }

  spacing = limits.separation * swelling / 100
  start_asides = swell(starts, spacing, limits.area)
  end_asides = swell(ends, spacing, limits.area)

  var trip = 1, ramp = min_ramp_beats
  for i, start in starts {
    main_offset = ends[i].plus(end_asides[i]).minus(start.plus(start_asides[i]))
    trip = max(trip, beats_needed(main_offset, limits))
    ramp = max(ramp, beats_needed(start_asides[i], limits))
    ramp = max(ramp, beats_needed(end_asides[i].scaled(-1, 1), limits))
  }

  lead = if start_asides.all(aside => aside == no_offset) { 0 } else { ramp }
  tail = if end_asides.all(aside => aside == no_offset) { 0 } else { ramp }
  Outline { starts, ends, start_asides, end_asides, lift, lead, trip, tail }
}

fn Outline.beats(self) -> Int { @lift + @lead + max(@trip, min_trip_beats) + @tail }

// Adds some slack, so that even the drone with the longest trip can take a delay or a detour.
fn Outline.relaxed_beats(self) -> Int {
  min((@beats() + @trip / 8).round_up(beats_per_second), max_beats)
}

// Returns the routes for a transition that's this long, less its lift. If time is short, the lift
// and the trip are hurried alike.
fn Outline.routes(self, all_beats: Int) -> List<Route> {
  beats = all_beats - min(@lift, (all_beats * @lift / (@lift + @trip)).clamp(1, all_beats - 1))
  List.filled_by(@starts.size, i => Route {
    start: @starts[i],
    end: @ends[i],
    beats,
    delay: @lead,
    trip: beats - @lead - @tail,
    ramp: max(max(@lead, @tail), 1),
    start_aside: @start_asides[i],
    end_aside: @end_asides[i],
  })
}
