import ./fleet { Fleet }
import ./planner
import ./show_file
import ./space { Color, Point }

fn small_show() -> Show {
  show_file.parse("""
    drones 2
    separation 1
    speed 5
    picture dot
      fly 4
      hold 1
      point 0 0 4 #ffffff
    """)
}

// Returns why the show's planned flights are refused, once they've been changed.
fn objection(change: fn(edit List<Flight>)) -> Text {
  show = small_show()
  var flights = planner.plan(show).flights
  change(edit flights)
  _ = load(show, flights.map(flight_file.pack)) catch misfit {
    return "{misfit.drone}: {misfit.message}"
  }

  "none"
}

test "packed flights play in lockstep to the show's schedule" {
  performance = load(small_show(), planner.plan(small_show()).flights.map(flight_file.pack))
  expect performance.scenes.map(
    scene => "{scene.name} {scene.departure} {scene.arrival} {scene.end}"
  ) == ["dot 0 128 160", "landing 160 224 224"]

  var fleet = Fleet(performance.flights)
  expect fleet.positions == performance.pads.map(pad => pad.at)
  fleet.advance_to(128)
  star = fleet.positions.find(Point(0, 0, 4000)) else panic("the dot has a drone")
  expect fleet.color(star) == Color(255, 255, 255) and fleet.color(1 - star) == Color(0, 0, 0)
}

test "flights that don't fit the show are refused" {
  expect objection((edit flights) => flights.swap(0, 1)) == "1: it's the flight of drone 2"
  expect objection((edit flights) => flights[0].transitions.push(9))
    == "1: it's for a different number of pictures"
  expect objection((edit flights) => flights[0].transitions[0] = 129)
    == "1: it takes the wrong time to reach dot"
  expect objection((edit flights) => flights[1].transitions[1] = 9)
    == "2: its timing isn't the same as drone 1's"
  expect objection((edit flights) => flights[1].segments.push(:hover(1)))
    == "2: it doesn't last as long as the show"
}

test "a damaged file is named" {
  var files = planner.plan(small_show()).flights.map(flight_file.pack)
  files[1][9] ^= 1
  expect load(small_show(), files) fails Misfit { drone: 2, message: "its checksum is wrong" }
}
