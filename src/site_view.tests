import ./helpers { audit_flights, plan_and_audit }
import ./planner
import ./show_file

const width = 320

// The fence is 40 m by 20, and narrows toward y = 15. One drone flies to the point, and the spare
// flies dark to the wall that's 4 m behind it.
const fence = "fence -20 -5 20 -5 10 15 -10 15"

fn show_in(area: Str) -> Text {
  "drones 2\nseparation 1\nspeed 8\n{area}\npicture dot\nhold 0\npoint 12 3 5 #ff0000"
}

// Maps flights that were planned for one area, as judged against another.
fn site(planned: Str, judged: Str) -> Image {
  flights = planner.plan(show_file.parse(show_in(planned))).flights
  show = show_file.parse(show_in(judged))
  draw(audit_flights(show, flights), show.limits, width)
}

// Returns the pixels that have an ink, with y down the page.
fn inked(image: Image, ink: Color) -> List<Point> {
  var pixels = List<Point>()
  for index, pixel in image.rgb.chunks(3).list() {
    if pixel == [ink.red, ink.green, ink.blue] {
      pixels.push(Point(index % width, index / width, 0))
    }
  }

  pixels
}

// Finds a place from where the fence was drawn, as a reader of the map would.
fn pixel_of(image: Image, x: Int, y: Int) -> Point {
  Bounds { low, high } = Bounds.of(inked(image, fence_ink))
  Point(low.x + (high.x - low.x) * (x + 20) / 40, high.y - (high.y - low.y) * (y + 5) / 20, 0)
}

fn has_ink_at(image: Image, ink: Color, x: Int, y: Int) -> Bool {
  place = pixel_of(image, x, y)
  inked(image, ink).any(pixel => pixel.distance_squared(place) <= 2 * 2)
}

test "the map has the whole fence with y up the page, the pads, and lit and dark paths" {
  image = site(fence, fence)
  Bounds { low, high } = Bounds.of(inked(image, fence_ink))
  expect low.x > 0 and low.y > 0 and high.x < width - 1 and high.y < image.height - 1
  expect ((high.x - low.x) - 2 * (high.y - low.y)).abs() <= 2
  for (x, y) in [(-20, -5), (0, -5), (20, -5), (15, 5), (10, 15), (0, 15), (-10, 15), (-15, 5)] {
    expect has_ink_at(image, fence_ink, x, y)
  }

  expect not has_ink_at(image, fence_ink, 20, 15)
  expect has_ink_at(image, pad_ink, -1, -1) and has_ink_at(image, pad_ink, 1, -1)
  expect has_ink_at(image, path_ink, 12, 3) and has_ink_at(image, path_ink, 12, 7)
  expect not has_ink_at(image, path_ink, -12, 3) and inked(image, fault_ink).is_empty()
}

test "the scale's bar is as long as its label says" {
  image = site(fence, fence)
  bar = inked(image, scale_ink)
  top = Bounds.of(bar).low.y
  tips = bar.filter(pixel => pixel.y == top)
  ten_meters = pixel_of(image, 10, 0).x - pixel_of(image, 0, 0).x
  expect tips.size == 2 and (tips[1].x - tips[0].x - ten_meters).abs() <= 2
  expect bar.any(pixel => pixel.x > tips[1].x)
  expect [label(10_000), label(200), label(5_000_000)] == ["10 m", "0.2 m", "5000 m"]
}

test "a fault gets a ring where it happened" {
  image = site(fence, "{fence}\nfloor 1")
  ring = Bounds.of(inked(image, fault_ink))
  expect ring.low.x < pixel_of(image, -1, -1).x < ring.high.x
    and ring.high.x < pixel_of(image, 3, 0).x
}

test "a path that's far outside the fence is on the map, with its whole ring" {
  far = "drones 1\nseparation 1\nspeed 8\npicture dot\nhold 0\npoint -90 70 5 #ff0000"
  var show = show_file.parse(far)
  flights = planner.plan(show).flights
  show.limits.area = show_file.parse(show_in(fence)).limits.area
  image = draw(audit_flights(show, flights), show.limits, width)
  Bounds { low, high } = Bounds.of(inked(image, fault_ink))
  expect high.x - low.x >= 8 and high.y - low.y >= 8
  expect high.x < Bounds.of(inked(image, fence_ink)).low.x
}

test "a show that only goes straight up has a map, at any size" {
  show =
    show_file.parse("drones 1\nseparation 0.1\nspeed 1\nfloor 1\npicture a\npoint 0 0 1 #ffffff")
  verdict = plan_and_audit(show)
  size = each(16, 17, 320)
  image = draw(verdict, show.limits, size)
  expect image.width == size and not inked(image, pad_ink).is_empty()
}
