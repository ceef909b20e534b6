// Adds delays and detours to routes that come too close, by local search. A drone that crowds
// another tries small changes first, and keeps whichever leaves it least crowded.
//
// Keeping to the area comes before that. Even a straight route can leave it, if it starts or ends
// on a slanted side of the fence and is rounded outward, and then it gets a detour too.
import random { Rng }
import ./airspace { Airspace, Stretch, play, ticks_outside }
import ./route { Route, longest_curve_beats }
import ./show { Limits }
import ./space { Point, Vector, no_offset }

const delays_per_turn = 6
const detours_per_turn = 26

// The search gives up once this many rounds have failed to clear a tenth of the crowded drones.
const patience = 10

// A detour strays at most this many separations from the first route, along each axis.
const widest_detour = 6

const slowest_step_in = 4  // in beats

// A curve packs into about 20 bytes, so 30 transitions of five curves fit in 4 KB. A long route may
// have a few more than its length calls for. Most timings take too many, and are drawn again.
const usual_curves = 5
const extra_curves = 2
const draws_per_attempt = 16

type Search {
  limits: Limits,
  first_routes: List<Route>,
  airspace: Airspace,
  rng: Rng,
  path: List<Stretch> = [],  // scratch space
}

// Returns whether the routes now all keep the separation and the area. They have to be equally
// long. No round begins that would give the drones more than `max_turns` between them.
pub fn untangle(edit routes: [Route], limits: Limits, max_turns: Int) -> Bool {
  require not routes.is_empty()

  // The seed is fixed, so a show always gets the same plan.
  var search = Search {
    limits,
    first_routes: routes,
    airspace: Airspace(routes.size, routes[0].beats, limits.separation),
    rng: random.new(1),
  }

  // Of any two drones that are too close, at least one is a suspect.
  var suspects = search.place_all()
  var to_beat = routes.size, idle_rounds = 0, round = 0, turns = 0
  loop {
    turns += suspects.size
    if turns > max_turns { break }

    var stuck = Set<Size>()
    for drone in suspects {
      crowded = search.improve(drone, edit routes[drone], round)
      if not crowded.is_empty() { stuck.extend(crowded + [drone]) }
    }

    if stuck.is_empty() { return true }
    idle_rounds += 1
    if stuck.size <= to_beat { (to_beat, idle_rounds) = (stuck.size * 9 / 10, 0) }
    if idle_rounds == patience { break }

    suspects = stuck.keys()
    search.rng.shuffle(edit suspects)
    round += 1
  }

  // A drone that was stuck may have been freed by a later turn.
  suspects.all(drone => search.is_clear(drone, routes[drone]))
}

fn Search.is_clear(self, drone: Size, route: Route) -> Bool {
  var path = List<Stretch>(), crowded = List<Size>()
  _ = play(route, @limits, edit path)
  @airspace.crowding(drone, path, 1, edit crowded) == 0 and ticks_outside(path, @limits.area) == 0
}

// Returns the drones whose first routes crowd another or leave the area.
fn Search.place_all(edit self) -> List<Size> {
  var leaves = List<Bool>()
  for drone, route in @first_routes {
    _ = play(route, @limits, edit @path)
    @airspace.place(drone, @path)
    leaves.push(ticks_outside(@path, @limits.area) > 0)
  }

  is_crowded = @airspace.survey()
  drones = List.filled_by(leaves.size, drone => Size(drone))
  drones.filter(drone => is_crowded[drone] or leaves[drone])
}

// Gives one drone its turn, and returns the drones that it then still crowds, and itself if it
// still leaves the area.
fn Search.improve(edit self, drone: Size, edit route: Route, round: Int) -> List<Size> {
  var crowded = List<Size>()
  _ = play(route, @limits, edit @path)
  var least = @airspace.crowding(drone, @path, Int.max_value(), edit crowded)
  var fewest_outside = ticks_outside(@path, @limits.area)
  if least == 0 and fewest_outside == 0 { return crowded }

  first = @first_routes[drone]
  max_curves = most_curves(route)
  for attempt in 0..delays_per_turn + detours_per_turn {
    steps_in = attempt >= delays_per_turn and fewest_outside > 0 and attempt % 2 == 0
    candidate = if steps_in and @limits.area.fence is some(fence) {
      @stepped_in(route, first, fence.middle())
    } else {
      @varied(route, first, attempt, round, max_curves) else continue
    }

    if not play(candidate, @limits, edit @path) { continue }
    outside = ticks_outside(@path, @limits.area)
    if outside > fewest_outside { continue }

    var met = List<Size>()
    to_beat = if outside < fewest_outside { Int.max_value() } else { least }
    crowding = @airspace.crowding(drone, @path, to_beat, edit met)
    if crowding < to_beat {
      (route, least, fewest_outside, crowded) = (candidate, crowding, outside, met)
      @airspace.place(drone, @path)
      if least == 0 and outside == 0 { break }
    }
  }

  if fewest_outside > 0 { crowded.push(drone) }
  crowded
}

// Returns how many curves a route may have once it's changed.
fn most_curves(route: Route) -> Int {
  max(max(usual_curves, route.beats / longest_curve_beats + extra_curves), route.curves())
}

// Returns the route with a delay or, after a turn's first attempts, a detour.
fn Search.varied(
  edit self,
  route: Route,
  first: Route,
  attempt: Int,
  round: Int,
  max_curves: Int,
) -> Route? {
  for _ in 0..draws_per_attempt {
    candidate = if attempt < delays_per_turn {
      @retimed(route)
    } else {
      @detoured(route, first, attempt - delays_per_turn + 4 * round)
    }

    if candidate.curves() <= max_curves { return candidate }
  }

  none
}

// Shifts when the main trip begins and ends, each by up to a quarter of the transition.
fn Search.retimed(edit self, route: Route) -> Route {
  shift = route.beats.ceil_div(4)
  shortest = min(route.trip, shift)
  begins = (route.delay + @rng.between(-shift, shift)).clamp(0, route.beats - shortest)
  ends =
    (route.delay + route.trip + @rng.between(-shift, shift)).clamp(begins + shortest, route.beats)
  Route { ..route, delay: begins, trip: ends - begins }
}

// Moves the main trip aside, at one end or both, by up to half a separation at first. As the
// boldness grows, that rises to three separations.
fn Search.detoured(edit self, route: Route, first: Route, boldness: Int) -> Route {
  reach = @rng.between(1, @limits.separation * min(8 + boldness, 48) / 16)
  nudge = Vector(@stray(reach), @stray(reach), @stray(reach))

  var changed = if @rng.below(4) == 0 { @retimed(route) } else { route }
  which = @rng.below(4)
  if which != 0 {
    changed.start_aside = @near(route.start, first.start_aside, route.start_aside.plus(nudge))
  }

  if which != 1 {
    changed.end_aside = @near(route.end, first.end_aside, route.end_aside.plus(nudge))
  }

  // A drone that's swelling with its neighbors may have to stay in step with them.
  is_straight = route.start_aside == no_offset and route.end_aside == no_offset
  if is_straight or @rng.below(2) == 0 {
    changed.ramp = @rng.between(route.beats.ceil_div(8), route.beats.ceil_div(2))
  }

  changed
}

// Returns a nudge along one axis. It's often 0, since a grid may have no room along that one.
fn Search.stray(edit self, reach: Int) -> Int {
  if @rng.below(3) == 0 { 0 } else { @rng.between(-reach, reach) }
}

// Moves the main trip toward the middle of the fence, at one end or both. In a sharp corner, hardly
// any other direction is inside, and a slow start would linger where rounding can cross a side.
fn Search.stepped_in(edit self, route: Route, first: Route, middle: Point) -> Route {
  reach = @rng.between(1, @limits.separation)
  var changed = Route { ..route, ramp: @rng.between(1, min(slowest_step_in, route.beats)) }
  which = @rng.below(3)
  if which != 0 {
    changed.start_aside = first.start_aside.plus(level_step(route.start, middle, reach))
  }

  if which != 1 {
    changed.end_aside = first.end_aside.plus(level_step(route.end, middle, reach))
  }

  changed
}

fn level_step(from: Point, toward: Point, length: Int) -> Vector {
  way = Vector { ..toward.minus(from), z: 0 }
  way.scaled(length, way.length_squared().isqrt() + 1)
}

// Limits a step aside from a place, to be near the first route's and between the floor and the
// ceiling. So where those are close together, detours go sideways.
fn Search.near(self, place: Point, center: Vector, aside: Vector) -> Vector {
  widest = widest_detour * @limits.separation
  limited = Vector(
    aside.x.clamp(center.x - widest, center.x + widest),
    aside.y.clamp(center.y - widest, center.y + widest),
    aside.z.clamp(center.z - widest, center.z + widest),
  )

  @limits.area.nearest_in_height(place.plus(limited)).minus(place)
}
