import ./flight { Curve, Flight, Segment }
import ./helpers { fence_of }
import ./schedule { Scene }
import ./space { Point }

const home = Point(1000, 1000, 0)

// Two drones are at home for five ticks, except that the second visits one place on one of them.
fn margins_of_visit(tick: Int, visited: Point, fence: Fence?) -> Margins {
  places = List.filled_by(5, each => if each == tick { visited } else { home })
  segments = places[1..].map(at => Segment.curve(Curve {
    power: 0,
    first_control: at,
    second_control: at,
    end: at,
  }))

  still = Flight { drone: 1, transitions: [4], start: home, segments: [], fades: [] }
  flights = [still, Flight { ..still, drone: 2, start: places[0], segments }]
  scenes = [Scene { name: "landing", departure: 0, arrival: 4, end: 4, spots: [] }]
  Margins.of(Performance { flights, pads: [], scenes }, fence)
}

test "margins cover every tick and every side, and round down" {
  tick = each(0, 2, 4)
  fence = fence_of([(0, 0), (4000, 0), (0, 3000)])
  (visited, nearest_to_fence) = each(
    (Point(1000, 7, 55), 7),
    (Point(8, 1000, 55), 8),
    (Point(1700, 1100, 55), 500),
    (Point(1700, 1101, 55), 499),
    (Point(1701, 1100, 55), 499),
    (Point(2000, 1500, 55), 0),
  )

  expect margins_of_visit(tick, visited, fence) == Margins { highest: 55, nearest_to_fence }
  expect margins_of_visit(tick, visited, none) == Margins { highest: 55, nearest_to_fence: none }
}
