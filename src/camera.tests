import ./show_file

fn camera_for(audience: Str) -> Camera {
  Camera(show_file.parse("""
    drones 3
    separation 1
    speed 5
    {audience}
    picture corner
      point -10 0 10 #ffffff
      point 10 0 10 #ffffff
      point 10 0 30 #ffffff
    """))
}

fn sighting(camera: Camera, x: Int, z: Int) -> Sighting {
  camera.see(Point(1000 * x, 0, 1000 * z)) else panic("it's in front of the audience")
}

test "the pictures and the launch site are in the frame, from any seat" {
  camera = camera_for(each("", "audience 60 -40 2", "audience 0 80 50", "audience 0 -25 0"))
  for (x, z) in [(-10, 10), (10, 10), (10, 30), (0, 0)] {
    seen = sighting(camera, x, z)
    expect seen.up.abs() < 0.5 and seen.right.abs() < aspect_ratio / 2.0
  }
}

test "up is up, and a seat behind the show sees it mirrored" {
  (front, back) = (camera_for(""), camera_for("audience 0 80 2"))
  expect sighting(front, 10, 30).up > sighting(front, 10, 10).up
  expect sighting(front, 10, 10).right > 0.0 and sighting(back, 10, 10).right < 0.0
  expect front.elevation(sighting(front, 0, 0).up) < 0.0
  expect front.elevation(sighting(front, 0, 2).up) > 0.0
  expect front.see(Point(0, -900_000, 0)) is none
}

test "a seat in the middle of the show still has a view" {
  camera = camera_for(each("audience 0 0 20", "audience 0 0 0", "audience 10 0 10"))
  expect 0.0 < camera.zoom <= 10.0
}
