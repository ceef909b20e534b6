// Draws a map of a show for its permit: straight down, with x to the right and y up the page.
import math { tau }
import ./area { Side }
import ./audit { Verdict }
import ./camera { frame_height }
import ./fleet { Fleet }
import ./png { Dimension, Image }
import ./schedule { Performance }
import ./show { Limits }
import ./space { Bounds, Color, Point, meters }
import ./views { Width, position_of }

const paper = Color(255, 255, 255)
const path_ink = Color(110, 150, 215)
const fence_ink = Color(225, 120, 0)
const pad_ink = Color(0, 110, 50)
const fault_ink = Color(220, 0, 40)
const scale_ink = Color(0, 0, 0)

// How much of the sheet's width and height the site may fill. The scale goes below it.
const fill = 0.82

pub fn draw(verdict: Verdict, limits: Limits, width: Width) -> Image {
  performance = verdict.performance
  sides = limits.area.fence?.sides else List<Side>()
  corners = sides.map(side => Point(side.from.x, side.from.y, 0))
  var sheet = Sheet(extent(performance, corners), limits.separation, width)

  var fleet = Fleet(performance.flights), faults = List<Point>()
  var before = copy fleet.positions
  for tick in 0..=performance.last_tick() {
    fleet.advance_to(tick)
    for drone, at in fleet.positions {
      if at.x == before[drone].x and at.y == before[drone].y { continue }
      sheet.line(sheet.locate(before[drone]), sheet.locate(at), 1.0, path_ink)
      before[drone] = at
    }

    for finding in verdict.findings {
      if finding.tick == tick { faults.push(position_of(finding.fault, fleet)) }
    }
  }

  for index, corner in corners {
    next = corners[(index + 1) % corners.size]
    sheet.line(sheet.locate(corner), sheet.locate(next), sheet.pen, fence_ink)
  }

  pad_size = (F64(limits.separation) / 2.0 * sheet.zoom).clamp(sheet.pen, 6.0 * sheet.pen)
  for pad in performance.pads { sheet.square(sheet.locate(pad.at), pad_size, pad_ink) }
  for at in faults { sheet.ring(sheet.locate(at)) }
  sheet.add_scale()
  Image { width, height: sheet.height, rgb: sheet.rgb }
}

// A curve stays among its control points, so these bounds hold every path.
fn extent(performance: Performance, corners: [Point]) -> Bounds {
  var points = corners + performance.pads.map(pad => pad.at)
  for flight in performance.flights {
    var own: List<Point> = [flight.start]
    for segment in flight.segments {
      if segment is :curve(curve) {
        own.extend([curve.first_control, curve.second_control, curve.end])
      }
    }

    Bounds { low, high } = Bounds.of(own)
    points.extend([low, high])
  }

  Bounds.of(points)
}

// In pixels, from the top left corner.
data Position { x: F64, y: F64 }

type Sheet {
  width: Width,
  height: Dimension,
  center: Point,
  zoom: F64,  // pixels to a millimeter
  pen: F64,   // the width of a bold line, in pixels
  rgb: List<u8>,
}

// `least_span` keeps the zoom finite for a show that only goes straight up.
fn Sheet.new(bounds: Bounds, least_span: Int, width: Width) -> Sheet {
  height = frame_height(width)
  span = bounds.high.minus(bounds.low)
  zoom = fill
    * min(F64(width) / F64(max(span.x, least_span)), F64(height) / F64(max(span.y, least_span)))
  pen = max((F64(height) / 300.0).round(), 1.0)
  rgb = List.filled_by(width * height * 3, i => [paper.red, paper.green, paper.blue][i % 3])
  Sheet { width, height, center: bounds.center(), zoom, pen, rgb }
}

fn Sheet.locate(self, at: Point) -> Position {
  Position {
    x: F64(@width) / 2.0 + F64(at.x - @center.x) * @zoom,
    y: F64(@height) / 2.0 - F64(at.y - @center.y) * @zoom,
  }
}

fn Sheet.square(edit self, center: Position, size: F64, ink: Color) {
  left = (center.x - size / 2.0).round()
  top = (center.y - size / 2.0).round()
  for y in top.to_int_clamped(0, @height)..(top + size).to_int_clamped(0, @height) {
    for x in left.to_int_clamped(0, @width)..(left + size).to_int_clamped(0, @width) {
      at = 3 * (y * @width + x)
      @rgb[at..at + 3].copy_from([ink.red, ink.green, ink.blue])
    }
  }
}

fn Sheet.line(edit self, from: Position, to: Position, thickness: F64, ink: Color) {
  (dx, dy) = (to.x - from.x, to.y - from.y)
  steps = max(dx.abs(), dy.abs()).ceil().to_int_clamped(1, @width)
  for step in 0..=steps {
    part = F64(step) / F64(steps)
    @square(Position { x: from.x + dx * part, y: from.y + dy * part }, thickness, ink)
  }
}

fn Sheet.ring(edit self, center: Position) {
  radius = F64(@height) / 40.0
  dots = @height
  for dot in 0..dots {
    angle = tau * F64(dot) / F64(dots)
    at = Position { x: center.x + radius * angle.cos(), y: center.y + radius * angle.sin() }
    @square(at, @pen, fault_ink)
  }
}

// Returns the longest round length, in millimeters, that takes at most a quarter of the sheet.
fn Sheet.scale_length(self) -> Int {
  var longest = 1
  for power in 0..7 {
    for digit in [1, 2, 5] {
      length = digit * 10.pow(power)
      if F64(length) * @zoom <= F64(@width) / 4.0 { longest = length }
    }
  }

  longest
}

// Draws a bar in the bottom left corner, with its length beside it.
fn Sheet.add_scale(edit self) {
  length = @scale_length()
  start = Position { x: F64(@width) * 0.03, y: F64(@height) * 0.96 }
  end = Position { ..start, x: start.x + F64(length) * @zoom }
  @line(start, end, @pen, scale_ink)
  for tip in [start, end] {
    reach = 3.0 * @pen
    @line(
      Position { ..tip, y: tip.y - reach },
      Position { ..tip, y: tip.y + reach },
      @pen,
      scale_ink,
    )
  }

  cell = max((F64(@height) / 180.0).round(), 1.0)
  var left = end.x + 4.0 * cell
  for character in label(length).chars {
    rows = glyph(character).split(' ').list()
    for row, cells in rows {
      for column, mark in cells.bytes {
        at = Position { x: left + F64(column) * cell, y: end.y + F64(row - 2) * cell }
        if mark == '#' { @square(at, cell, scale_ink) }
      }
    }

    left += F64(rows[0].size + 1) * cell
  }
}

fn label(length: Int) -> Text {
  var number = meters(length)
  while number.ends_with("0") { _ = number.pop() }
  "{number.trim_suffix(".")} m"
}

// The five rows of each character that a round length can have.
table glyph(character: Char) -> Str {
  '0'  => "### #.# #.# #.# ###"
  '1'  => ".#. ##. .#. .#. ###"
  '2'  => "### ..# ### #.. ###"
  '5'  => "### #.. ### ..# ###"
  '.'  => ". . . . #"
  'm'  => "..... ####. #.#.# #.#.# #.#.#"
  else => ". . . . ."
}
