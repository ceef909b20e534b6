// Plans the flight from one formation to the next. The auction says who goes where, the solver
// finds their routes, and this adds the legs before and after those.
import ./auction
import ./flight { TransitionTicks }
import ./route { Route, in_step, ticks_per_beat }
import ./show { Limits }
import ./solver { Advice, Attempt, Time, solve }
import ./space { Point }

// What the planner did, for the designer. It's no evidence that the routes are safe.
pub data Summary { delayed: Int, detoured: Int, swells: Bool, advice: Advice }

// Each route starts at the place with the same index, and ends at the one that `destinations`
// gives. But a climb from the pads may come before it, and a descent or a wait may come after it.
pub data Transition {
  destinations: List<Size>,
  before: List<Route>,
  routes: List<Route>,
  after: List<Route>,
  summary: Summary,
}

// Returns the routes that the drone at one place flies, in order.
pub fn Transition.legs(self, place: Size) -> List<Route> {
  var legs = List<Route>()
  if @before.get(place) is some(leg) { legs.push(leg) }
  legs.push(@routes[place])
  if @after.get(place) is some(leg) { legs.push(leg) }
  legs
}

// If no way fits in the time, this returns one that it tried, for the audit to refuse.
pub fn plan(starts: [Point], ends: [Point], limits: Limits, fly: TransitionTicks?) -> Transition {
  destinations = auction.assign(starts, ends)
  matched = destinations.map(index => ends[index])
  time: Time = if fly is some(ticks) { :fixed(ticks / ticks_per_beat) } else { :own_pace }
  (way, advice) = solve(starts, matched, limits, time)

  routes = way.routes
  total_beats = if time is :fixed(beats) { beats } else { way.total_beats }
  beats_left = total_beats - way.climb_beats - routes[0].beats
  Transition {
    destinations,
    before: in_step(starts, routes.map(route => route.start), way.climb_beats),
    routes,
    after: in_step(routes.map(route => route.end), matched, beats_left),
    summary: summarize(way, advice),
  }
}

fn summarize(way: Attempt, advice: Advice) -> Summary {
  var delayed = 0, detoured = 0
  for index, route in way.routes {
    first = way.untouched[index]
    if route.start_aside != first.start_aside or route.end_aside != first.end_aside {
      detoured += 1
    } else if route != first {
      delayed += 1
    }
  }

  Summary { delayed, detoured, swells: way.swells, advice }
}
