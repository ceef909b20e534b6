import random
import ./area { Area }
import ./helpers { box_fence, can_be_flown, usual_limits }
import ./outline { Outline }
import ./solver { sure_swelling }
import ./space { Vector }

// Returns a block of places, with x changing fastest and then y.
fn block(width: Int, depth: Int, height: Int, spacing: Int) -> List<Point> {
  List.filled_by(
    width * depth * height,
    i => Point(i % width * spacing, i / width % depth * spacing, i / (width * depth) * spacing),
  )
}

fn expect_solved(transition: Transition, starts: [Point], ends: [Point]) {
  expect can_be_flown(transition.routes, usual_limits)
  expect transition.destinations.sorted() == List.filled_by(ends.size, i => Size(i))
  for i, route in transition.routes {
    expect route.start == starts[i] and route.end == ends[transition.destinations[i]]
  }
}

fn advised_ticks(transition: Transition) -> Int {
  :enough(seconds) = transition.summary.advice else panic("it's advised a time")
  32 * seconds
}

test "roomy formations need no delay or detour" {
  (starts, ends) = (block(6, 4, 1, 1500), block(3, 1, 8, 1500))
  transition = plan(starts, ends, usual_limits, none)
  expect_solved(transition, starts, ends)
  expect transition.summary is Summary { delayed: 0, detoured: 0, swells: false, .. }
}

test "tight formations get detours, and take the time that's asked for" {
  (starts, ends) = (block(12, 1, 2, 1100), block(4, 1, 6, 1100))
  transition = plan(starts, ends, usual_limits, 6 * 32)
  expect_solved(transition, starts, ends)
  expect transition.routes.all(route => route.beats == 12)
  expect transition.summary.detoured > 0 and not transition.summary.swells
}

test "solid blocks with no room at all swell" {
  set_time_limit(120s)
  (starts, ends) = (block(3, 4, 4, 1000), block(8, 3, 2, 1000))
  transition = plan(starts, ends, usual_limits, none)
  expect_solved(transition, starts, ends)
  expect transition.summary.swells
}

test "solid blocks swell even when they touch the fence and the ceiling" {
  set_time_limit(120s)
  area = Area { fence: box_fence(0, 0, 20_000, 20_000), ceiling: 8000 }
  limits = Limits { ..usual_limits, area }
  starts = block(3, 4, 4, 1000).map(place => place.plus(space.Vector(0, 0, 5000)))
  ends = block(8, 3, 2, 1000).map(place => place.plus(space.Vector(0, 0, 7000)))
  transition = plan(starts, ends, limits, none)
  expect transition.summary.swells and can_be_flown(transition.routes, limits)
}

test "too little time gives routes that can't be flown, and a time that's enough" {
  (starts, ends) = (block(12, 1, 1, 1000), block(1, 1, 12, 1000))
  hurried = plan(starts, ends, usual_limits, 2 * 32)
  expect not can_be_flown(hurried.routes, usual_limits)
  expect_solved(plan(starts, ends, usual_limits, advised_ticks(hurried)), starts, ends)
}

// Every point is exactly a separation from its neighbors, or further.
fn tight_formation(edit rng: random.Rng, spacing: Int) -> List<Point> {
  rng.sample(block(3, rng.between(1, 3), 4, spacing), 10)
}

test "full swelling keeps the limits with no search at all" (seed: u32, is_smallest: Bool) {
  var rng = random.new(seed)
  limits = Limits { ..usual_limits, separation: if is_smallest { 100 } else { 1000 } }
  starts = tight_formation(edit rng, limits.separation)
  ends = tight_formation(edit rng, limits.separation)
  matched = auction.assign(starts, ends).map(index => ends[index])
  outline = Outline(starts, matched, limits, sure_swelling)
  for spare_beats in [0, rng.between(1, 12)] {
    expect can_be_flown(outline.routes(outline.total_beats_without_twitch() + spare_beats), limits)
  }
}

test "the advised time is no longer than full swelling takes" (seed: u32) {
  var rng = random.new(seed)
  limits = Limits { ..usual_limits, speed: rng.between(300, 6000) }
  starts = tight_formation(edit rng, limits.separation)
  ends = tight_formation(edit rng, limits.separation)
  hurried = plan(starts, ends, limits, 2 * 32)
  matched = hurried.destinations.map(index => ends[index])
  outline = Outline(starts, matched, limits, sure_swelling)
  expect advised_ticks(hurried) <= outline.total_beats_without_twitch().round_up(2) * ticks_per_beat
}

test "the advised time is enough, and no longer than the planner's own" (seed: u32) {
  set_time_limit(120s)
  var rng = random.new(seed)
  area = if rng.below(2) == 0 { Area {} } else { Area { ceiling: 9000 } }
  limits = Limits { ..usual_limits, speed: rng.between(500, 1500), area }
  starts = tight_formation(edit rng, limits.separation)
  ends = tight_formation(edit rng, limits.separation)
  hurried = plan(starts, ends, limits, 2 * 32)
  if can_be_flown(hurried.routes, limits) { return }

  advised = advised_ticks(hurried)
  expect advised <= 16 * plan(starts, ends, limits, none).routes[0].beats
  for ticks in [advised, advised + 32 * rng.between(1, 4)] {
    expect can_be_flown(plan(starts, ends, limits, ticks).routes, limits)
  }
}

test "a lone drone that stays put hovers for the shortest time" {
  here = [Point(0, 0, 0)]
  expect plan(here, here, usual_limits, none).routes[0].segments() == [:hover(64)]
}

test "a time that has worked in an area is enough, and so is any longer one" (seed: u32) {
  set_time_limit(120s)
  var rng = random.new(seed)
  slack = 500 * rng.below(3)
  area = Area { fence: box_fence(0, 0, 2000 + slack, 2000), ceiling: 3000 + slack }
  limits = Limits { ..usual_limits, speed: 1500, area }
  starts = rng.sample(block(3, 3, 2, 1000), 6)
  ends = rng.sample(block(3, 2, 4, 1000), 6)
  hurried = plan(starts, ends, limits, 2 * 32)
  if can_be_flown(hurried.routes, limits) { return }

  if hurried.summary.advice is :too_tight { return }
  advised = advised_ticks(hurried) / 32
  seconds = advised + rng.below(3)
  patient = plan(starts, ends, limits, seconds * 32)
  expect advised > 2 and can_be_flown(patient.routes, limits)
  expect patient.legs(0).sum(leg => leg.beats) == 2 * seconds
}

// In about one of 20 of these drawn transitions, the search fails in 3 s and succeeds in less.
// Which ones those are is luck, so the test draws until it has met three.
test "a quicker solution is used for a longer time, and the drones then wait" {
  set_time_limit(120s)
  limits = Limits {
    ..usual_limits,
    area: Area { fence: box_fence(0, 0, 2000, 2000), ceiling: 3000 },
  }

  var early_arrivals = 0
  for seed in 0..400 {
    var rng = random.new(seed)
    starts = rng.sample(block(3, 3, 2, 1000), 8)
    ends = rng.sample(block(3, 2, 4, 1000), 8)
    transition = plan(starts, ends, limits, 3 * 32)
    if transition.routes[0].beats * 16 == 3 * 32 { continue }

    expect can_be_flown(transition.routes, limits)
    for place, destination in transition.destinations {
      [trip, wait] = transition.legs(place) else panic("it should have a trip and a wait")
      expect trip.end == ends[destination] and wait.start == trip.end
      expect wait.segments() == [:hover(3 * 32 - trip.beats * 16)]
    }

    early_arrivals += 1
    if early_arrivals == 3 { break }
  }

  expect early_arrivals == 3
}

// The two drones are at opposite corners of a square, and there's no room to swing around each
// other.
test "no time is promised where the area has no room" {
  area = Area { fence: box_fence(0, 0, 800, 800), ceiling: 5000, floor: 5000 }
  limits = Limits { ..usual_limits, area }
  starts = [Point(0, 0, 5000), Point(800, 800, 5000)]
  ends = [Point(800, 0, 5000), Point(0, 800, 5000)]
  expect plan(starts, ends, limits, each(none, 2 * 32, 20 * 32)).summary.advice is :too_tight
}
