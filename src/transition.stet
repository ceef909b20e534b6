// Plans the flight from one formation to the next.
//
// The auction says who goes where, and drones fly straight there in step, apart from those that
// need a delay or a detour. If the formations are too tight for that, they swell before the trip
// and shrink after it. Swelling doesn't change which matching is best, so once their spacing is √2
// separations, the straight trips can't come too close.
//
// If there's a floor, all that happens above it. The fleet climbs to it from the pads, or descends
// from it to them, vertically and in step.
import ./airspace { Stretch, play }
import ./auction
import ./flight { TransitionTicks, max_transition_ticks }
import ./route { Route, beats_needed, beats_per_second, curves_for, ticks_per_beat }
import ./show { Limits }
import ./space { Point, Vector, no_offset }
import ./swelling { swell }
import ./untangle { untangle }

const max_beats = max_transition_ticks / ticks_per_beat

// Even a short move takes this long, so that it doesn't look like a twitch.
const min_trip_beats = 2 * beats_per_second
const min_ramp_beats = beats_per_second

// A move takes fewer curves if it lasts a multiple of one of these.
const round_beats = [1, 2, 4, 8]

// The spacings to swell to, as percentages of the separation, in the order that they're tried. The
// last has room for √2 and for rounding, even at the smallest separation.
const no_swelling = 100
const sure_swelling = 150
const swellings = [no_swelling, 120, sure_swelling]

// A search that succeeds seldom takes more than two turns for each drone. So while there's a
// roomier way left to try, it's given few.
const hasty_turns_per_drone = 3
const last_turns_per_drone = 20
const extra_turns = 300

// A search's size is its drones times its beats. One that's small gets all its turns, and none gets
// more work than a large one.
const small_search = 50_000
const large_search = 200_000

// Whether a search succeeds is partly luck, so an unsolved transition is tried in other times: the
// shortest whole seconds that it could take, and multiples of its usual time. A failed search is
// slow, so there are limits on its size.
const short_times = 12
const short_times_total_size = 50_000
const slowdowns = [2, 4]
const largest_slow_search = 20_000

// What the planner did, for the designer. It's no evidence that the routes are safe.
pub data Summary {
  delayed: Int,
  detoured: Int,
  swells: Bool,
  sure_seconds: Int?,  // If it's unsolved, this long is enough. A tight area may leave none.
}

// Each route starts at the place with the same index, and ends at the one that `destinations`
// gives. But a climb from the pads may come before it, and a descent or a wait may come after it.
pub data Transition {
  destinations: List<Size>,
  before: List<Route>,
  routes: List<Route>,
  after: List<Route>,
  summary: Summary,
}

// Returns the routes that the drone at one place flies, in order.
pub fn Transition.legs(self, place: Size) -> List<Route> {
  var legs = List<Route>()
  if @before.get(place) is some(leg) { legs.push(leg) }
  legs.push(@routes[place])
  if @after.get(place) is some(leg) { legs.push(leg) }
  legs
}

// If no way fits in the time, this returns one that it tried, for the audit to refuse.
pub fn plan(starts: [Point], ends: [Point], limits: Limits, fly: TransitionTicks?) -> Transition {
  destinations = auction.assign(starts, ends)
  matched = destinations.map(index => ends[index])
  outlines = swellings.map(swelling => Outline(starts, matched, limits, swelling))
  given = fly.map(ticks => ticks / ticks_per_beat)

  var chosen = attempt(outlines, limits, given)
  swollen_beats = outlines[outlines.size - 1].beats()
  var sure_beats: Int? = swollen_beats

  // A time that has worked can be promised. So can the time for full swelling, but not in an area,
  // which may have no room for that.
  if not chosen.is_solved {
    if find_way(outlines, limits, given) is some(way) {
      sure_beats = if limits.area.is_open() { min(way.beats, swollen_beats) } else { way.beats }
      if way.beats <= (given else max_beats) { chosen = way }
    } else if swollen_beats <= max_beats {
      sure_beats = none
    }
  }

  routes = chosen.routes
  climb = if starts[0] == routes[0].start { 0 } else { chosen.beats - routes[0].beats }
  rest = (given else chosen.beats) - climb - routes[0].beats
  Transition {
    destinations,
    before: in_step(starts, routes.map(route => route.start), climb),
    routes,
    after: in_step(routes.map(route => route.end), matched, rest),
    summary: chosen.summary(sure_beats),
  }
}

type Attempt {
  beats: Int,  // This includes any lift, which the routes leave out.
  routes: List<Route>,
  untouched: List<Route>,  // the routes before any delay or detour
  swells: Bool,
  is_solved: Bool,
}

// Tries each outline that fits in the time, and returns the first that's clear, or else the last.
// If no time is given, each takes its own.
fn attempt(outlines: [Outline], limits: Limits, given: Int?) -> Attempt {
  last = outlines.find_last_where(outline => outline.beats() <= (given else max_beats)) else 0
  for index, outline in outlines {
    if index > 0 and outline.beats() > (given else max_beats) { continue }
    beats = given else outline.relaxed_beats()
    untouched = outline.routes(beats)
    var routes = copy untouched
    turns_per_drone = if index == last { last_turns_per_drone } else { hasty_turns_per_drone }
    is_clear = untangle(edit routes, limits, outline.max_turns(turns_per_drone, beats))
    if is_clear or index == last {
      is_solved = is_clear and outline.is_slow_enough(routes, beats, limits)
      return Attempt {
        beats,
        routes,
        untouched,
        swells: outline.lead + outline.tail > 0,
        is_solved,
      }
    }
  }

  panic("the last outline returns")
}

// Looks for a solution after `given` has failed. If it finds none that fits in that time, it
// returns the one that the transition gets with no time given.
fn find_way(outlines: [Outline], limits: Limits, given: Int?) -> Attempt? {
  straight = outlines[0]
  if not straight.is_slow_enough(straight.routes(max_beats), max_beats, limits) { return none }

  available = given else max_beats
  var too_slow: Attempt? = none
  for time in times_to_try(outlines) {
    if time == given { continue }
    if too_slow is not none and time is some(beats) and beats > available { break }
    way = attempt(outlines, limits, time)
    if not way.is_solved { continue }
    if way.beats <= available { return way }
    too_slow = way
  }

  too_slow
}

// Returns none, for the planner's own pace, and then other times from the shortest up. They mustn't
// depend on `fly`, so that a solution in one of them is found again for any `fly` that it fits in.
fn times_to_try(outlines: [Outline]) -> List<Int?> {
  drones = outlines[0].starts.size
  shortest = max(outlines[0].fewest_beats(), min_trip_beats).round_up(beats_per_second)
  var times = List<Int>(), total_size = 0
  for beats in shortest..=max_beats by beats_per_second {
    total_size += drones * beats
    if times.size == short_times or total_size > short_times_total_size { break }
    times.push(beats)
  }

  usual = outlines[outlines.size - 1].relaxed_beats()
  for slowdown in slowdowns {
    beats = min(slowdown * usual, max_beats)
    if drones * beats <= largest_slow_search { times.push_unique(beats) }
  }

  [none] + times.sorted().map(beats => some(beats))
}

fn Attempt.summary(self, sure_beats: Int?) -> Summary {
  var delayed = 0, detoured = 0
  for index, route in @routes {
    first = @untouched[index]
    if route.start_aside != first.start_aside or route.end_aside != first.end_aside {
      detoured += 1
    } else if route != first {
      delayed += 1
    }
  }

  sure_seconds = sure_beats.map(beats => beats.ceil_div(beats_per_second))
  Summary { delayed, detoured, swells: @swells, sure_seconds }
}

// Returns straight routes, or none at all if they're to take no time.
fn in_step(starts: [Point], ends: [Point], beats: Size) -> List<Route> {
  if beats == 0 { return [] }
  List.filled_by(starts.size, i => Route {
    start: starts[i],
    end: ends[i],
    beats,
    delay: 0,
    trip: beats,
  })
}

// The moves that all drones make in step, and the beats that each kind needs.
type Outline {
  starts: List<Point>,
  ends: List<Point>,
  start_asides: List<Vector>,
  end_asides: List<Vector>,
  vertical: Vector,  // the lift's move
  lift: Int,         // to get from the pads to the floor, or back
  lead: Int,         // to swell
  trip: Int,
  tail: Int,  // to shrink
}

// Only the pads can be below the floor, and only one of the formations can be the pads.
fn Outline.new(origins: [Point], goals: [Point], limits: Limits, swelling: Int) -> Outline {
  starts = origins.map(place => limits.area.nearest_in_height(place))
  ends = goals.map(place => limits.area.nearest_in_height(place))
  vertical = starts[0].minus(origins[0]).plus(goals[0].minus(ends[0]))
  lift = if vertical == no_offset { 0 } else { beats_needed(vertical, limits) }

  spacing = limits.separation * swelling / 100
  start_asides = swell(starts, spacing, limits.area)
  end_asides = swell(ends, spacing, limits.area)

  var trip = 1, ramp = min_ramp_beats
  for i, start in starts {
    main_offset = ends[i].plus(end_asides[i]).minus(start.plus(start_asides[i]))
    trip = max(trip, beats_needed(main_offset, limits))
    ramp = max(ramp, beats_needed(start_asides[i], limits))
    ramp = max(ramp, beats_needed(end_asides[i].scaled(-1, 1), limits))
  }

  lead = if start_asides.all(aside => aside == no_offset) { 0 } else { ramp }
  tail = if end_asides.all(aside => aside == no_offset) { 0 } else { ramp }
  Outline { starts, ends, start_asides, end_asides, vertical, lift, lead, trip, tail }
}

fn Outline.fewest_beats(self) -> Int { @lift + @lead + @trip + @tail }

fn Outline.beats(self) -> Int { @lift + @lead + max(@trip, min_trip_beats) + @tail }

// Adds some slack, so that even the drone with the longest trip can take a delay or a detour.
fn Outline.relaxed_beats(self) -> Int {
  min((@beats() + @trip / 8).round_up(beats_per_second), max_beats)
}

// A turn takes time in proportion to the beats. So a search that has spare time gets fewer turns,
// and does no more work than it would at the outline's own pace.
fn Outline.max_turns(self, turns_per_drone: Int, beats: Int) -> Int {
  drones = @starts.size
  affordable_beats = @relaxed_beats().clamp(small_search / drones, large_search / drones)
  (turns_per_drone * drones + extra_turns) * min(affordable_beats, beats) / beats
}

// Returns the routes for a transition that's this long, less its lift. If time is short, the lift
// and the trip are hurried alike.
fn Outline.routes(self, all_beats: Int) -> List<Route> {
  beats = all_beats - min(@lift, (all_beats * @lift / (@lift + @trip)).clamp(1, all_beats - 1))
  Timing { lead, trip, tail } = @timing(beats)
  List.filled_by(@starts.size, i => Route {
    start: @starts[i],
    end: @ends[i],
    beats,
    delay: lead,
    trip,
    ramp: max(max(lead, tail), 1),
    start_aside: @start_asides[i],
    end_aside: @end_asides[i],
  })
}

data Timing { lead: Int, trip: Int, tail: Int }

// Shares out the beats so that the moves take the fewest curves, which may leave a short pause
// after the trip. A trip with no swelling always takes them all.
fn Outline.timing(self, beats: Int) -> Timing {
  exact = Timing { lead: @lead, trip: beats - @lead - @tail, tail: @tail }
  if @lead + @tail == 0 { return exact }

  var timings: List<Timing> = [exact]
  for ramp_step in round_beats {
    (lead, tail) = (@lead.round_up(ramp_step), @tail.round_up(ramp_step))
    for trip_step in round_beats {
      trip = (beats - lead - tail).round_down(trip_step)
      if trip >= max(@trip, min_trip_beats) { timings.push(Timing { lead, trip, tail }) }
    }
  }

  timings.min_by(timing => [timing.lead, timing.trip, timing.tail].sum(move => curves_for(move)))
    else panic("there's the exact one")
}

// Returns whether the routes and the lift keep the speed limits. They may even in less than the
// fewest beats, which allow for the worst rounding.
fn Outline.is_slow_enough(self, routes: [Route], all_beats: Int, limits: Limits) -> Bool {
  if all_beats >= @fewest_beats() { return true }
  start = Point(0, 0, max(-@vertical.z, 0))
  lifts = in_step([start], [start.plus(@vertical)], all_beats - routes[0].beats)
  var path = List<Stretch>()
  (lifts + routes).all(route => play(route, limits, edit path))
}
