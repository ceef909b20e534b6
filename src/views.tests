import ./audit { Verdict }
import ./helpers { plan_and_audit }
import ./show_file

test "a fault gets its ring when it's below a high picture's frame" {
  show = show_file.parse("""
    drones 1
    separation 1
    speed 8
    audience 0 -100 2
    picture star
      fly 5
      point 0 0 120 #ff0000
    """)

  Verdict { performance, findings } = plan_and_audit(show)
  expect findings is [Finding { scene: 0, .. }]
  var fleet = Fleet(performance.flights)
  image = Photographer(show, 160).trails(edit fleet, performance.scenes[0], findings)
  expect image.rgb.chunks(3).any(pixel => pixel is [255, 255, 255])
}

// Returns how many of a picture's points change its view, when each is drawn alone.
fn lamps_shown(photographer: Photographer, picture: Picture) -> Int {
  sky = photographer.snapshot([], 64).rgb
  picture.spots.count(spot => photographer.snapshot([spot], 64).rgb != sky)
}

test "pictures far to each side of a close audience show all their lamps" {
  set_time_limit(120s)
  rings = [-150, 0, 150].map(x => "picture ring\nring {x} 0 30 10 20 #ffd84a").join("\n")
  scene = each(
    "audience 0 -50 2\n{rings}",
    "audience 0 -30 2\npicture line\nline -100 0 20 100 0 20 20 #ffd84a",
  )

  show = show_file.parse("drones 20\nseparation 1.5\nspeed 8\n{scene}")
  for picture in show.pictures { expect lamps_shown(Photographer(show, 64), picture) == 20 }
}
