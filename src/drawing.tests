import ./space { meters }

// Returns each point that the lines draw, or else the first mistake.
fn drawn(lines: [Str]) -> List<Text> {
  var pen = Pen(), points = List<Text>()
  for line in lines {
    var words = Words(1, line)
    spots = pen.draw(words.word("a keyword"), edit words) catch mistake { return [mistake.message] }
    for Spot { at, color } in spots {
      points.push("{meters(at.x)} {meters(at.y)} {meters(at.z)} {color.hex()}")
    }
  }

  points
}

test "a line has both its ends, and may blend two colors" {
  expect drawn(["line 0 0 1  4 -2 1  3 #000000 #0000fe"])
    == ["0.000 0.000 1.000 #000000", "2.000 -1.000 1.000 #00007f", "4.000 -2.000 1.000 #0000fe"]
  expect drawn(["line 0 0 1  0 0 2  2 #ff0000"])
    == ["0.000 0.000 1.000 #ff0000", "0.000 0.000 2.000 #ff0000"]
}

test "a ring runs clockwise from its top, and tilts away from the audience" {
  expect drawn(["ring 0 0 10 2 4 #ffffff"]) == [
    "0.000 0.000 12.000 #ffffff",
    "2.000 0.000 10.000 #ffffff",
    "0.000 0.000 8.000 #ffffff",
    "-2.000 0.000 10.000 #ffffff",
  ]

  expect drawn(["ring 0 0 10 2 2 #ffffff 90"])
    == ["0.000 2.000 10.000 #ffffff", "0.000 -2.000 10.000 #ffffff"]
}

test "rows run down from the grid's top left corner" {
  expect drawn(["ink r #ff0000", "ink é #00ff00", "grid -1 5 9 2", "row é.r", "row .", "row .r"])
    == ["-1.000 5.000 9.000 #00ff00", "3.000 5.000 9.000 #ff0000", "1.000 5.000 5.000 #ff0000"]
}

test "mistakes in drawings" {
  expect drawn(["ring 0 0 1 2 4 #ffffff"]) == ["a point is below the ground"]
  expect drawn(["ring 999 0 9 2 4 #ffffff"]) == ["a point is more than 1 km from the launch site"]
  expect drawn(["line 0 0 1 0 0 1 1 #ffffff"])
    == ["the count must be a whole number from 2 to 4000"]
  expect drawn(["row r"]) == ["a row needs a grid before it"]
  expect drawn(["grid 0 0 9 1", "row r"]) == ["there's no ink for 'r'"]
  expect drawn(["ink {each(".", "ab")} #ffffff"])
    == ["an ink is named by one character, which can't be '.'"]
}
