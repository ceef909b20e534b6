// Adds delays and detours to routes that come too close, by local search. A drone that crowds
// another tries small changes first, and keeps whichever leaves it least crowded.
//
// Keeping to the area comes before that. Even a straight route can leave it, if it starts or ends
// on a slanted side of the fence and is rounded outward, and then it gets a detour too.
import random { Rng }
import ./airspace { Airspace, Stretch, play, ticks_outside }
import ./area { Fence }
import ./route { Route, longest_curve_beats }
import ./show { Limits }
import ./space { Point, Vector, no_offset }

const delays_per_turn = 6
const detours_per_turn = 26
const boldness_per_round = 4

// The search gives up once this many rounds have failed to clear a tenth of the crowded drones.
const patience = 10

// A detour strays at most this many separations from the first route, along each axis.
const widest_detour = 6

const slowest_step_in = 4  // in beats

// A curve packs into about 20 bytes, so 30 transitions of five curves fit in 4 KB. A long route may
// have a few more than its length calls for. Most timings take too many, and are drawn again.
const usual_curves = 5
const extra_curves = 2
const draws_per_change = 16

type Search {
  limits: Limits,
  first_routes: List<Route>,
  airspace: Airspace,
  rng: Rng,
  path: List<Stretch> = [],  // the route that was played last
}

// What's wrong with one drone's route.
data Trouble {
  ticks_outside: Size,
  crowding: Int,
  crowded: List<Size>,  // the drones that it comes too close to
}

fn Trouble.is_clear(self) -> Bool { @ticks_outside == 0 and @crowding == 0 }

// Returns whether the routes now all keep the separation and the area. They have to be equally
// long. No round begins that would give the drones more than `max_turns` between them.
pub fn untangle(edit routes: [Route], limits: Limits, max_turns: Int) -> Bool {
  require not routes.is_empty()

  // The seed is fixed, so a show always gets the same plan.
  var search = Search {
    limits,
    first_routes: routes,
    airspace: Airspace(routes.size, routes[0].beats, limits.separation),
    rng: random.new(1),
  }

  // Of any two drones that are too close, at least one is a suspect.
  var suspects = search.place_all()
  var stuck_goal = routes.size, idle_rounds = 0, round = 0, turns = 0
  loop {
    turns += suspects.size
    if turns > max_turns { break }

    var stuck = Set<Size>()
    for drone in suspects {
      trouble = search.improve(drone, edit routes[drone], round)
      if not trouble.is_clear() { stuck.extend(trouble.crowded + [drone]) }
    }

    if stuck.is_empty() { return true }
    idle_rounds += 1
    if stuck.size <= stuck_goal { (stuck_goal, idle_rounds) = (stuck.size * 9 / 10, 0) }
    if idle_rounds == patience { break }

    suspects = stuck.keys()
    search.rng.shuffle(edit suspects)
    round += 1
  }

  // A drone that was stuck may have been freed by a later turn.
  suspects.all(drone => search.trouble_with(drone, routes[drone]).is_clear())
}

// Plays a route that a drone already has, and returns on how many ticks it's outside the area.
fn Search.replay(edit self, route: Route) -> Size {
  // Only a first route can be too fast, when time is short. That's for the caller of `untangle` to
  // judge, and the search still has to keep it clear of the others.
  _ = play(route, @limits, edit @path)
  ticks_outside(@path, @limits.area)
}

// Judges the route that was played last. It stops counting once the crowding reaches `enough`.
fn Search.judge(self, drone: Size, outside: Size, enough: Int) -> Trouble {
  var crowded = List<Size>()
  crowding = @airspace.crowding(drone, @path, enough, edit crowded)
  Trouble { ticks_outside: outside, crowding, crowded }
}

fn Search.trouble_with(edit self, drone: Size, route: Route) -> Trouble {
  outside = @replay(route)
  @judge(drone, outside, Int.max_value())
}

// Plays a new route, and returns its trouble if it can be flown and has less than the present one.
fn Search.lesser_trouble(edit self, drone: Size, candidate: Route, present: Trouble) -> Trouble? {
  if not play(candidate, @limits, edit @path) { return none }
  outside = ticks_outside(@path, @limits.area)
  if outside > present.ticks_outside { return none }

  too_crowded = if outside < present.ticks_outside { Int.max_value() } else { present.crowding }
  trouble = @judge(drone, outside, too_crowded)
  if trouble.crowding < too_crowded { trouble } else { none }
}

// Returns the drones whose first routes crowd another or leave the area.
fn Search.place_all(edit self) -> List<Size> {
  var leaves = List<Bool>()
  for drone in 0..@first_routes.size {
    leaves.push(@replay(@first_routes[drone]) > 0)
    @airspace.place(drone, @path)
  }

  is_crowded = @airspace.survey()
  drones = List.filled_by(leaves.size, drone => Size(drone))
  drones.filter(drone => is_crowded[drone] or leaves[drone])
}

// Gives one drone its turn, and returns the trouble that it's left with.
fn Search.improve(edit self, drone: Size, edit route: Route, round: Int) -> Trouble {
  var trouble = @trouble_with(drone, route)
  if trouble.is_clear() { return trouble }

  first = @first_routes[drone]
  max_curves = most_curves(route)
  for trial in 0..delays_per_turn + detours_per_turn {
    change = choose_change(trial, round, trouble, @limits.area.fence)
    candidate = @changed(route, first, change, max_curves) else continue
    trouble = @lesser_trouble(drone, candidate, trouble) else continue
    route = candidate
    @airspace.place(drone, @path)
    if trouble.is_clear() { break }
  }

  trouble
}

type Change = delay | detour(boldness: Int) | step_in(middle: Point)

// A turn tries delays first, and then ever bolder detours. While the drone still leaves the area,
// every other detour gives way to a step in from the fence.
fn choose_change(trial: Int, round: Int, trouble: Trouble, fence: Fence?) -> Change {
  if trial < delays_per_turn { return :delay }
  detour = trial - delays_per_turn
  if trouble.ticks_outside > 0 and detour % 2 == 0 and fence is some(around) {
    return :step_in(around.middle())
  }

  :detour(detour + boldness_per_round * round)
}

// Returns how many curves a route may have once it's changed.
fn most_curves(route: Route) -> Int {
  max(max(usual_curves, route.beats / longest_curve_beats + extra_curves), route.curves())
}

// Draws a change of this kind, or returns none if every draw takes too many curves. A step in may
// take any number, since keeping to the area comes first.
fn Search.changed(
  edit self,
  route: Route,
  first: Route,
  change: Change,
  max_curves: Int,
) -> Route? {
  for _ in 0..draws_per_change {
    candidate = match change {
      :delay => @retimed(route)
      :detour(boldness) => @detoured(route, first, boldness)
      :step_in(middle) => return @stepped_in(route, first, middle)
    }

    if candidate.curves() <= max_curves { return candidate }
  }

  none
}

// Shifts when the main trip begins and ends, each by up to a quarter of the transition.
fn Search.retimed(edit self, route: Route) -> Route {
  shift = route.beats.ceil_div(4)
  shortest = min(route.trip, shift)
  begins = (route.delay + @rng.between(-shift, shift)).clamp(0, route.beats - shortest)
  ends =
    (route.delay + route.trip + @rng.between(-shift, shift)).clamp(begins + shortest, route.beats)
  Route { ..route, delay: begins, trip: ends - begins }
}

// Moves the main trip aside, at one end or both, by up to half a separation at first. As the
// boldness grows, that rises to three separations.
fn Search.detoured(edit self, route: Route, first: Route, boldness: Int) -> Route {
  reach = @rng.between(1, @limits.separation * min(8 + boldness, 48) / 16)
  nudge = Vector(@stray(reach), @stray(reach), @stray(reach))

  var changed = if @rng.below(4) == 0 { @retimed(route) } else { route }
  which = @rng.below(4)
  if which != 0 {
    changed.start_aside = @near(route.start, first.start_aside, route.start_aside.plus(nudge))
  }

  if which != 1 {
    changed.end_aside = @near(route.end, first.end_aside, route.end_aside.plus(nudge))
  }

  // A drone that's swelling with its neighbors may have to stay in step with them.
  is_straight = route.start_aside == no_offset and route.end_aside == no_offset
  if is_straight or @rng.below(2) == 0 {
    changed.ramp = @rng.between(route.beats.ceil_div(8), route.beats.ceil_div(2))
  }

  changed
}

// Returns a nudge along one axis. It's often 0, since a grid may have no room along that one.
fn Search.stray(edit self, reach: Int) -> Int {
  if @rng.below(3) == 0 { 0 } else { @rng.between(-reach, reach) }
}

// Moves the main trip toward the middle of the fence, at one end or both. In a sharp corner, hardly
// any other direction is inside, and a slow start would linger where rounding can cross a side.
fn Search.stepped_in(edit self, route: Route, first: Route, middle: Point) -> Route {
  reach = @rng.between(1, @limits.separation)
  var changed = Route { ..route, ramp: @rng.between(1, min(slowest_step_in, route.beats)) }
  which = @rng.below(3)
  if which != 0 {
    changed.start_aside = first.start_aside.plus(level_step(route.start, middle, reach))
  }

  if which != 1 {
    changed.end_aside = first.end_aside.plus(level_step(route.end, middle, reach))
  }

  changed
}

fn level_step(from: Point, toward: Point, length: Int) -> Vector {
  way = Vector { ..toward.minus(from), z: 0 }
  way.scaled(length, way.length_squared().isqrt() + 1)
}

// Limits a step aside from a place, to be near the first route's and between the floor and the
// ceiling. So where those are close together, detours go sideways.
fn Search.near(self, place: Point, center: Vector, aside: Vector) -> Vector {
  widest = widest_detour * @limits.separation
  limited = Vector(
    aside.x.clamp(center.x - widest, center.x + widest),
    aside.y.clamp(center.y - widest, center.y + widest),
    aside.z.clamp(center.z - widest, center.z + widest),
  )

  @limits.area.nearest_in_height(place.plus(limited)).minus(place)
}
