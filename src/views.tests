import ./audit { Verdict, audit }
import ./flight_file
import ./planner
import ./show_file

test "a fault gets its ring when it's below a high picture's frame" {
  show = show_file.parse("""
    drones 1
    separation 1
    speed 8
    audience 0 -100 2
    picture star
      fly 5
      point 0 0 120 #ff0000
    """)

  Verdict { performance, findings } = audit(show, planner.plan(show).flights.map(flight_file.pack))
  expect findings is [Finding { scene: 0, .. }]
  var fleet = Fleet(performance.flights)
  image = Photographer(show, 160).trails(edit fleet, performance.scenes[0], findings)
  expect image.rgb.chunks(3).any(pixel => pixel is [255, 255, 255])
}
