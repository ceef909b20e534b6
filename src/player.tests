// Bernstein's formula for the point at tick / ticks of a curve, rounded half up.
fn plain_bezier(p: [Int], tick: Int, ticks: Int) -> Int {
  left = ticks - tick
  sum = left.pow(3) * p[0]
    + 3 * left * left * tick * p[1]
    + 3 * left * tick * tick * p[2]
    + tick.pow(3) * p[3]
  (2 * sum + ticks.pow(3)).floor_div(2 * ticks.pow(3))
}

fn expect_to_follow(edit player: Player, start: Point, curve: Curve) {
  points = [start, curve.first_control, curve.second_control, curve.end]
  ticks = 2.pow(curve.power)
  for tick in 1..=ticks {
    player.advance()
    expect player.position() == Point(
      plain_bezier(points.map(point => point.x), tick, ticks),
      plain_bezier(points.map(point => point.y), tick, ticks),
      plain_bezier(points.map(point => point.z), tick, ticks),
    )
  }
}

type Pause = Int where 1 <= it <= 5

test "a player follows the formula on every tick" (start: Point, steps: List<(Curve, Pause?)>) {
  var segments = List<Segment>()
  for (curve, pause) in steps {
    segments.push(:curve(curve))
    if pause is some(ticks) { segments.push(:hover(ticks)) }
  }

  var player = Player(start, segments), last = start
  expect player.position() == start
  for (curve, pause) in steps {
    expect_to_follow(edit player, last, curve)
    last = curve.end
    for _ in 0..(pause else 0) {
      player.advance()
      expect player.position() == last
    }
  }

  player.advance()
  expect player.position() == last
}

test "the wildest curve plays at every length" {
  high = Point(1 << 22, -(1 << 22), 1 << 22)
  low = Point(-(1 << 22), 1 << 22, -(1 << 22))
  curve = Curve { power: each(0..=8), first_control: low, second_control: high, end: low }
  segments: List<Segment> = [:curve(curve)]
  var player = Player(high, segments)
  expect_to_follow(edit player, high, curve)
}
