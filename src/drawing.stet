// The lines of a show file that draw: points, lines, rings, and rows of characters on a grid.
import math { tau }
import ./flight { max_drones }
import ./show { Spot, max_picture_reach }
import ./space { Color, Point }
import ./words { Words }

const blank = '.'

// Where the next row starts, and how far apart its cells are.
data Grid { x: Int, y: Int, z: Int, spacing: Int }

// What a picture's earlier lines have set up for its rows.
pub type Pen { inks: Map<Char, Color> = Map(), grid: Grid? = none }

pub fn Pen.new() -> Pen { Pen {} }

// Returns the points that a line adds to the picture.
pub fn Pen.draw(edit self, keyword: Str, edit words: Words) -> List<Spot> {
  match keyword {
    "point" => return [Spot { at: words.point(), color: words.color() }]
    "line" => return draw_line(edit words)
    "ring" => return draw_ring(edit words)
    "row" => return @draw_row(edit words)
    "ink" => @read_ink(edit words)
    "grid" => {
      Point { x, y, z } = words.point()
      @grid = Grid { x, y, z, spacing: words.length("the spacing", 1, max_picture_reach) }
    }
    else => fail words.mistake("'{keyword}' can't be used in a picture")
  }

  []
}

fn point_in_sky(x: Int, y: Int, z: Int, words: Words) -> Point {
  if z < 0 { fail words.mistake("a point is below the ground") }
  if max(max(x.abs(), y.abs()), z) > max_picture_reach {
    fail words.mistake("a point is more than 1 km from the launch site")
  }

  Point(x, y, z)
}

fn draw_line(edit words: Words) -> List<Spot> {
  start = words.point()
  end = words.point()
  gaps = words.whole("the count", 2, max_drones) - 1
  start_color = words.color()
  end_color = if words.has_more() { words.color() } else { start_color }
  List.filled_by(gaps + 1, i => Spot {
    at: Point(
      start.x + (end.x - start.x) * i / gaps,
      start.y + (end.y - start.y) * i / gaps,
      start.z + (end.z - start.z) * i / gaps,
    ),
    color: start_color.toward(end_color, i, gaps),
  })
}

// A ring faces the audience unless it's tilted, and at 90 degrees it's level.
fn draw_ring(edit words: Words) -> List<Spot> {
  center = words.point()
  radius = F64(words.length("the radius", 1, max_picture_reach))
  count = words.whole("the count", 1, max_drones)
  color = words.color()
  tilt = F64(if words.has_more() { words.whole("the tilt", -90, 90) } else { 0 }).to_radians()

  var spots = List<Spot>()
  for i in 0..count {
    angle = tau * F64(i) / F64(count)
    up = radius * angle.cos()
    x = center.x + nearest(radius * angle.sin())
    y = center.y + nearest(up * tilt.sin())
    z = center.z + nearest(up * tilt.cos())
    spots.push(Spot { at: point_in_sky(x, y, z, words), color })
  }

  spots
}

fn nearest(length: F64) -> Int { length.round().to_int() else panic("it's within the radius") }

fn Pen.read_ink(edit self, edit words: Words) {
  characters = words.word("the ink's character").char_list()
  if characters.size != 1 or characters[0] == blank {
    fail words.mistake("an ink is named by one character, which can't be '.'")
  }

  @inks[characters[0]] = words.color()
}

fn Pen.draw_row(edit self, edit words: Words) -> List<Spot> {
  grid = @grid else fail words.mistake("a row needs a grid before it")
  var spots = List<Spot>()
  for column, cell in words.word("the row").char_list() {
    if cell == blank { continue }
    color = @inks.get(cell) else fail words.mistake("there's no ink for '{cell}'")
    at = point_in_sky(grid.x + column * grid.spacing, grid.y, grid.z, words)
    spots.push(Spot { at, color })
  }

  @grid = Grid { ..grid, z: grid.z - grid.spacing }
  spots
}
