import ./show_file

const star = Point(0, 0, 500_000)

// The frame is centered on the star, since it's too far up for the ground to be in view.
fn blank() -> Canvas {
  show = show_file.parse("drones 1\nseparation 1\nspeed 5\npicture a\npoint 0 0 500 #ffffff")
  Canvas(Camera(show), 33, 19, 200.0)
}

fn pixel(image: Image, x: Int, y: Int) -> List<u8> {
  copy image.rgb[3 * (33 * y + x)..3 * (33 * y + x) + 3]
}

test "a lamp glows in its color, and leaves the rest of the sky alone" {
  var canvas = blank()
  sky = canvas.develop()
  canvas.add_lamp(star, Color(0, 255, 0))
  image = canvas.develop()
  expect pixel(image, 16, 9) is [red, 255, blue] and red < 128 and blue < 128
  expect pixel(image, 15, 9) == pixel(image, 17, 9) and pixel(image, 15, 9) != pixel(sky, 15, 9)
  expect pixel(image, 10, 9) == pixel(sky, 10, 9)
}

test "nothing can be drawn off the canvas" (start: Point, end: Point, color: Color) {
  var canvas = blank()
  canvas.add_lamp(start, color)
  canvas.add_streak(start, end, color)
  canvas.add_marker(end)
  expect canvas.develop().rgb.size == 33 * 19 * 3
}

test "a fault anywhere leaves a mark" (at: Point) {
  var canvas = blank()
  canvas.add_marker(at)
  expect canvas.develop().rgb.chunks(3).any(color => color is [255, 255, 255])
}
