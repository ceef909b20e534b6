// Plans the flight from one formation to the next.
//
// The auction says who goes where, and drones fly straight there in step, apart from those that
// need a delay or a detour. If the formations are too tight for that, they swell before the trip
// and shrink after it. Swelling doesn't change which matching is best, so once their spacing is √2
// separations, the straight trips can't come too close.
import ./auction
import ./flight { TransitionTicks }
import ./outline { Outline, max_total_beats, min_trip_beats }
import ./route { Route, beats_per_second, in_step, ticks_per_beat }
import ./show { Limits }
import ./space { Point }
import ./untangle { untangle }

// The spacings to swell to, as percentages of the separation, in the order that they're tried. The
// last has room for √2 and for rounding, even at the smallest separation.
const no_swelling = 100
const sure_swelling = 150
const swellings = [no_swelling, 120, sure_swelling]

// A search that succeeds seldom takes more than two turns for each drone. So while there's a
// roomier way left to try, it's given few.
const hasty_turns_per_drone = 3
const last_turns_per_drone = 20
const extra_turns = 300

// A search's size is its drones times its beats. One that's small gets all its turns, and none gets
// more work than a large one.
const small_search = 50_000
const large_search = 200_000

// Whether a search succeeds is partly luck, so an unsolved transition is tried in other times: the
// shortest whole seconds that it could take, and multiples of its usual time. A failed search is
// slow, so there are limits on its size.
const short_times = 12
const short_times_total_size = 50_000
const slowdowns = [2, 4]
const largest_slow_search = 20_000

// What the planner did, for the designer. It's no evidence that the routes are safe.
pub data Summary {
  delayed: Int,
  detoured: Int,
  swells: Bool,
  sure_seconds: Int?,  // If it's unsolved, this long is enough. A tight area may leave none.
}

// Each route starts at the place with the same index, and ends at the one that `destinations`
// gives. But a climb from the pads may come before it, and a descent or a wait may come after it.
pub data Transition {
  destinations: List<Size>,
  before: List<Route>,
  routes: List<Route>,
  after: List<Route>,
  summary: Summary,
}

// Returns the routes that the drone at one place flies, in order.
pub fn Transition.legs(self, place: Size) -> List<Route> {
  var legs = List<Route>()
  if @before.get(place) is some(leg) { legs.push(leg) }
  legs.push(@routes[place])
  if @after.get(place) is some(leg) { legs.push(leg) }
  legs
}

// If no way fits in the time, this returns one that it tried, for the audit to refuse.
pub fn plan(starts: [Point], ends: [Point], limits: Limits, fly: TransitionTicks?) -> Transition {
  destinations = auction.assign(starts, ends)
  matched = destinations.map(index => ends[index])
  outlines = swellings.map(swelling => Outline(starts, matched, limits, swelling))
  given = fly.map(ticks => ticks / ticks_per_beat)

  var chosen = attempt(outlines, limits, given)
  swollen_beats = outlines[outlines.size - 1].total_beats_without_twitch()
  var sure_beats: Int? = swollen_beats

  // A time that has worked can be promised. So can the time for full swelling, but not in an area,
  // which may have no room for that.
  if not chosen.is_solved {
    if find_way(outlines, limits, given) is some(way) {
      sure_beats = if limits.area.is_open() {
        min(way.total_beats, swollen_beats)
      } else {
        way.total_beats
      }

      if way.total_beats <= (given else max_total_beats) { chosen = way }
    } else if swollen_beats <= max_total_beats {
      sure_beats = none
    }
  }

  routes = chosen.routes
  rest = (given else chosen.total_beats) - chosen.climb_beats - routes[0].beats
  Transition {
    destinations,
    before: route.in_step(starts, routes.map(route => route.start), chosen.climb_beats),
    routes,
    after: route.in_step(routes.map(route => route.end), matched, rest),
    summary: chosen.summary(sure_beats),
  }
}

type Attempt {
  total_beats: Int,
  climb_beats: Int,
  routes: List<Route>,
  untouched: List<Route>,  // the routes before any delay or detour
  swells: Bool,
  is_solved: Bool,
}

// Tries each outline that fits in the time, and returns the first that's clear, or else the last.
// If no time is given, each takes its own.
fn attempt(outlines: [Outline], limits: Limits, given: Int?) -> Attempt {
  last = outlines.find_last_where(
    outline => outline.total_beats_without_twitch() <= (given else max_total_beats)
  ) else 0
  for index, outline in outlines {
    if index > 0 and outline.total_beats_without_twitch() > (given else max_total_beats) {
      continue
    }

    beats = given else outline.total_beats_with_slack()
    untouched = outline.routes(beats)
    var routes = copy untouched
    turns_per_drone = if index == last { last_turns_per_drone } else { hasty_turns_per_drone }
    is_clear = untangle(edit routes, limits, max_turns(outline, turns_per_drone, beats))
    if is_clear or index == last {
      is_solved = is_clear and outline.is_slow_enough(routes, beats, limits)
      return Attempt {
        total_beats: beats,
        climb_beats: outline.climb_beats(beats),
        routes,
        untouched,
        swells: outline.swells(),
        is_solved,
      }
    }
  }

  panic("the last outline returns")
}

// Looks for a solution after `given` has failed. If it finds none that fits in that time, it
// returns the one that the transition gets with no time given.
fn find_way(outlines: [Outline], limits: Limits, given: Int?) -> Attempt? {
  straight = outlines[0]
  if not straight.is_slow_enough(straight.routes(max_total_beats), max_total_beats, limits) {
    return none
  }

  available = given else max_total_beats
  var too_slow: Attempt? = none
  for time in times_to_try(outlines) {
    if time == given { continue }
    if too_slow is not none and time is some(beats) and beats > available { break }
    way = attempt(outlines, limits, time)
    if not way.is_solved { continue }
    if way.total_beats <= available { return way }
    too_slow = way
  }

  too_slow
}

// Returns none, for the planner's own pace, and then other times from the shortest up. They mustn't
// depend on `fly`, so that a solution in one of them is found again for any `fly` that it fits in.
fn times_to_try(outlines: [Outline]) -> List<Int?> {
  drones = outlines[0].drones()
  shortest = max(outlines[0].total_beats_at_top_speed(), min_trip_beats).round_up(beats_per_second)
  var times = List<Int>(), total_size = 0
  for beats in shortest..=max_total_beats by beats_per_second {
    total_size += drones * beats
    if times.size == short_times or total_size > short_times_total_size { break }
    times.push(beats)
  }

  usual = outlines[outlines.size - 1].total_beats_with_slack()
  for slowdown in slowdowns {
    beats = min(slowdown * usual, max_total_beats)
    if drones * beats <= largest_slow_search { times.push_unique(beats) }
  }

  [none] + times.sorted().map(beats => some(beats))
}

fn Attempt.summary(self, sure_beats: Int?) -> Summary {
  var delayed = 0, detoured = 0
  for index, route in @routes {
    first = @untouched[index]
    if route.start_aside != first.start_aside or route.end_aside != first.end_aside {
      detoured += 1
    } else if route != first {
      delayed += 1
    }
  }

  sure_seconds = sure_beats.map(beats => beats.ceil_div(beats_per_second))
  Summary { delayed, detoured, swells: @swells, sure_seconds }
}

// A turn takes time in proportion to the beats. So a search that has spare time gets fewer turns,
// and does no more work than it would at the outline's own pace.
fn max_turns(outline: Outline, turns_per_drone: Int, beats: Int) -> Int {
  drones = outline.drones()
  affordable_beats =
    outline.total_beats_with_slack().clamp(small_search / drones, large_search / drones)
  (turns_per_drone * drones + extra_turns) * min(affordable_beats, beats) / beats
}
