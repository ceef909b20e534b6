import random
import ./helpers { box_fence, fence_of, try_fence }

// Its long side runs 4 across for every 3 up, so distances from it come out even.
fn triangle() -> Fence { fence_of([(0, 0), (4000, 0), (0, 3000)]) }

test "a fence can be listed either way round" {
  clockwise = fence_of([(0, 0), (0, 3000), (4000, 0)])
  expect Set.of(clockwise.sides) == Set.of(triangle().sides)
}

test "an outline that isn't strictly convex is no fence" {
  expect try_fence([(0, 0), (9, 0), (2, 2), (0, 9)]) is none  // It bends inward.
  expect try_fence([(0, 0), (9, 9), (9, 0), (0, 9)]) is none  // It crosses itself.

  // So does a star.
  expect try_fence([(0, 50), (29, -40), (-48, 15), (48, 15), (-29, -40)]) is none
  expect try_fence([(0, 0), (9, 0), (9, 0), (0, 9)]) is none
  expect try_fence([(0, 0), (9, 0), (0, 9), (0, 0)]) is none
  expect try_fence([(0, 0), (9, 0), (0, 9), (0, 0), (9, 0), (0, 9)]) is none
  expect try_fence([(0, 0), (4, 0), (9, 0), (0, 9)]) is none
  expect try_fence([(0, 0), (4, 4), (9, 9)]) is none
  expect try_fence([(1, 1), (1, 1), (1, 1)]) is none
  expect try_fence([(0, 0), (9, 0)]) is none
}

test "of all the orders of a convex outline's corners, only those that go around it are fences" (
  seed: u32,
) {
  var rng = random.new(seed), order: List<Int> = [0, 1, 2, 3, 4]
  order.truncate(rng.between(3, 5))
  rng.shuffle(edit order)
  count = order.size
  strides = Set.of(List.filled_by(count, i => (order[(i + 1) % count] - order[i]).floor_mod(count)))
  goes_around = strides.keys() == [1] or strides.keys() == [count - 1]
  expect (try_fence(order.map(x => (x, x * x))) is not none) == goes_around
}

test "a place exactly on a boundary keeps it, and one just past it doesn't" {
  area = Area { fence: triangle(), ceiling: 9000, floor: 2000 }
  expect area.first_breach(each(Point(2000, 1500, 9000), Point(4000, 0, 2000))) is none
  expect area.first_breach(Point(2001, 1500, 5000)) == Breach { boundary: :fence, amount: 1 }
  expect area.first_breach(Point(1, 1, 9001)) == Breach { boundary: :ceiling, amount: 1 }
  expect area.first_breach(Point(1, 1, 1999)) == Breach { boundary: :floor, amount: 1 }
  expect Area {}.first_breach(Point(4_000_000, 0, each(-5, 4_000_000))) is none
}

test "the way out is measured to the furthest side's line, and rounded up" {
  expect triangle().overshoot(Point(2300, 1900, 0)) == 500
  expect triangle().overshoot(Point(2301, 1900, 0)) == 501
  expect triangle().overshoot(Point(-300, -400, 0)) == 400
}

test "the largest fence measures any point" (at: Point) {
  far = max_picture_reach
  fence = box_fence(-far, -far, far, far)
  expect fence.overshoot(at) == max(max(at.x.abs(), at.y.abs()) - far, 0)
}
