import random
import ./helpers { usual_limits }
import ./show { Picture, Spot }
import ./show_file
import ./space { Vector, dark }

fn camera_for(audience: Str) -> Camera {
  Camera(show_file.parse("""
    drones 3
    separation 1
    speed 5
    {audience}
    picture corner
      point -10 0 10 #ffffff
      point 10 0 10 #ffffff
      point 10 0 30 #ffffff
    """))
}

fn sighting(camera: Camera, x: Int, z: Int) -> Sighting {
  camera.see(Point(1000 * x, 0, 1000 * z)) else panic("it's in front of the audience")
}

test "the pictures and the launch site are in the frame, from any seat" {
  camera = camera_for(each("", "audience 60 -40 2", "audience 0 80 50", "audience 0 -25 0"))
  for (x, z) in [(-10, 10), (10, 10), (10, 30), (0, 0)] {
    seen = sighting(camera, x, z)
    expect seen.up.abs() < 0.5 and seen.right.abs() < aspect_ratio / 2.0
  }
}

test "up is up, and a seat behind the show sees it mirrored" {
  (front, back) = (camera_for(""), camera_for("audience 0 80 2"))
  expect sighting(front, 10, 30).up > sighting(front, 10, 10).up
  expect sighting(front, 10, 10).right > 0.0 and sighting(back, 10, 10).right < 0.0
  expect front.elevation(sighting(front, 0, 0).up) < 0.0
  expect front.elevation(sighting(front, 0, 2).up) > 0.0
  expect front.see(Point(0, -900_000, 0)) is none
}

test "a seat in the middle of the show still has a view" {
  camera = camera_for(each("audience 0 0 20", "audience 0 0 0", "audience 10 0 10"))
  expect 0.0 < camera.zoom <= 10.0
}

fn camera_at(audience: Point, points: [Point]) -> Camera {
  spots = points.map(at => Spot { at, color: dark })
  picture = Picture { name: "any", fly: none, hold: 0, spots }
  Camera(Show { drones: points.size, limits: usual_limits, audience, pictures: [picture] })
}

test "every point within 80 degrees of the line of sight is in the frame" (seed: u32) {
  var rng = random.new(seed), points = List<Point>()

  // The points are in pairs around the middle, which the audience faces. tan 80° is over 5.67.
  middle = Point(rng.between(-300_000, 300_000), rng.between(-90_000, 90_000), 500_000)
  distance = rng.between(1000, 80_000)
  reach = rng.between(1, distance * 567 / 100)
  for _ in 0..rng.between(1, 3) {
    offset = Vector(rng.between(-reach, reach), 0, rng.between(-reach, reach))
    points.extend([middle.plus(offset), middle.plus(offset.scaled(-1, 1))])
  }

  camera = camera_at(middle.plus(Vector(0, -distance, 0)), points)
  for point in points {
    seen = camera.see(point) else panic("it's in front of the audience")
    expect seen.up.abs() <= 0.5 and seen.right.abs() <= 8.0 / 9.0
  }
}

test "the frame doesn't widen for a launch site that's under the audience" {
  points = [Point(-45_000, 25_000, 50_000), Point(45_000, 25_000, 50_000)]
  camera = camera_at(Point(0, -5000, 50_000), points)
  expect points.all(point => camera.shows(point)) and (1.0 / camera.zoom - 2.3).abs() < 0.001
}
