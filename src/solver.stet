// Looks for a time and a swelling in which a transition can be flown.
//
// Drones fly straight and in step, apart from those that need a delay or a detour. If the
// formations are too tight for that, they swell before the trip and shrink after it. Swelling
// doesn't change which matching is best, so once their spacing is √2 separations, the straight
// trips can't come too close.
import ./area { Area }
import ./budget
import ./outline { Outline, max_total_beats }
import ./route { Route, beats_per_second }
import ./show { Limits }
import ./space { Point }
import ./untangle { untangle }

// The spacings to swell to, as percentages of the separation, in the order that they're tried. The
// last has room for √2 and for rounding, even at the smallest separation.
const no_swelling = 100
pub const sure_swelling = 150
const swellings = [no_swelling, 120, sure_swelling]

// How long a transition is to take.
pub type Time = own_pace | fixed(total_beats: Int)

fn Time.allows(self, total_beats: Int) -> Bool {
  match self {
    :own_pace => total_beats <= max_total_beats
    :fixed(available) => total_beats <= available
  }
}

// What to tell the designer about a transition, if the audit refuses it.
pub type Advice =
  | enough(seconds: Int)
  | may_need(seconds: Int)  // This is longer than a transition can take.
  | too_tight

// What came of searching in one time.
pub data Attempt {
  total_beats: Int,
  climb_beats: Int,
  routes: List<Route>,
  untouched: List<Route>,  // the routes before any delay or detour
  swells: Bool,
  is_solved: Bool,
}

// Looks for a way from each start to the end with the same index, which may take less than the
// time. If none fits in it, this returns one that it tried, for the audit to refuse.
pub fn solve(starts: [Point], ends: [Point], limits: Limits, time: Time) -> (Attempt, Advice) {
  outlines = swellings.map(percent => Outline(starts, ends, limits, percent))
  first = attempt(outlines, limits, time)
  other = if first.is_solved { none } else { find_other_way(outlines, limits, time) }

  swollen_beats = outlines[outlines.size - 1].total_beats_without_twitch()
  advice = advise(first.is_solved, other?.total_beats, swollen_beats, limits.area)
  if other is some(way) and time.allows(way.total_beats) { (way, advice) } else { (first, advice) }
}

// Another time that has worked can be promised. So can the time for full swelling, but not in an
// area, which may have no room for that.
fn advise(is_solved: Bool, other_beats: Int?, swollen_beats: Int, area: Area) -> Advice {
  if other_beats is some(beats) {
    :enough(whole_seconds(if area.is_open() { min(beats, swollen_beats) } else { beats }))
  } else if swollen_beats > max_total_beats {
    :may_need(whole_seconds(swollen_beats))
  } else if is_solved {
    :enough(whole_seconds(swollen_beats))
  } else {
    :too_tight
  }
}

fn whole_seconds(beats: Int) -> Int { beats.ceil_div(beats_per_second) }

// Tries the straight outline and then each other that fits in the time, and returns the first
// that's clear, or else the last.
fn attempt(outlines: [Outline], limits: Limits, time: Time) -> Attempt {
  last = outlines.find_last_where(outline => fits(outline, time)) else 0
  for index, outline in outlines {
    if index > 0 and not fits(outline, time) { continue }
    total_beats = match time {
      :own_pace => outline.total_beats_with_slack()
      :fixed(beats) => beats
    }

    untouched = outline.routes(total_beats)
    var routes = copy untouched
    is_clear = untangle(edit routes, limits, budget.max_turns(outline, total_beats, index == last))
    if is_clear or index == last {
      is_solved = is_clear and outline.is_slow_enough(routes, total_beats, limits)
      climb_beats = outline.climb_beats(total_beats)
      swells = outline.swells()
      return Attempt { total_beats, climb_beats, routes, untouched, swells, is_solved }
    }
  }

  panic("the last outline returns")
}

fn fits(outline: Outline, time: Time) -> Bool { time.allows(outline.total_beats_without_twitch()) }

// Looks for a solution after the given time has failed. If it finds none that fits in that time, it
// returns the one that the transition gets at the planner's own pace.
fn find_other_way(outlines: [Outline], limits: Limits, given: Time) -> Attempt? {
  (straight, swollen) = (outlines[0], outlines[outlines.size - 1])
  slowest = straight.routes(max_total_beats)
  if not straight.is_slow_enough(slowest, max_total_beats, limits) { return none }

  var too_slow: Attempt? = none
  times = [Time.own_pace] + budget.other_times(straight, swollen).map(beats => Time.fixed(beats))
  for time in times {
    if time == given { continue }
    if too_slow is not none and time is :fixed(beats) and not given.allows(beats) { break }
    way = attempt(outlines, limits, time)
    if not way.is_solved { continue }
    if given.allows(way.total_beats) { return way }
    too_slow = way
  }

  too_slow
}
