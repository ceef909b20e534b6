// Reads the values on one line of a show file, and checks each one's range.
import ./area { Corner }
import ./show { max_picture_reach }
import ./space { Color, Point, meters }

pub data Mistake { line: Int, message: Text }

type Thousandths = Decimal(3)

pub type Words { pub readonly line: Int, words: List<Str>, used: Size = 0 }

pub fn Words.new(line: Int, text: Str) -> Words { Words { line, words: text.words().list() } }

pub fn Words.mistake(self, message: Str) -> Mistake { Mistake { line: @line, message } }

pub fn Words.has_more(self) -> Bool { @used < @words.size }

pub fn Words.finish(self) {
  if @has_more() { fail @mistake("unexpected '{@words[@used]}'") }
}

// `what` names the value, for the message if it's missing or wrong.
pub fn Words.word(edit self, what: Str) -> Text {
  if not @has_more() { fail @mistake("{what} is missing") }
  @used += 1
  @words[@used - 1]
}

pub fn Words.whole(edit self, what: Str, low: Int, high: Int) -> Int {
  claim if succeeds { low <= result <= high }

  if @word(what).to_int() is some(number) and low <= number <= high { return number }
  fail @mistake("{what} must be a whole number from {low} to {high}")
}

// Reads meters, or meters a second, and returns millimeters.
pub fn Words.length(edit self, what: Str, low: Int, high: Int) -> Int {
  claim if succeeds { low <= result <= high }

  if Thousandths.read(@word(what)) is some(number) and low <= number.units <= high {
    return number.units
  }

  fail @mistake("{what} must be from {meters(low)} to {meters(high)}, with at most 3 decimals")
}

pub fn Words.corner(edit self) -> Corner {
  x = @length("x", -max_picture_reach, max_picture_reach)
  y = @length("y", -max_picture_reach, max_picture_reach)
  Corner { x, y }
}

pub fn Words.point(edit self) -> Point {
  Corner { x, y } = @corner()
  Point(x, y, @length("z", 0, max_picture_reach))
}

pub fn Words.color(edit self) -> Color {
  parse_color(@word("the color")) else fail @mistake("a color is written like #ff8800")
}

fn parse_color(text: Str) -> Color? {
  digits = try text.strip_prefix("#")
  if digits.size != 6 { return none }
  rgb = try digits.parse_digits(16)
  Color(u8(rgb >> 16), u8((rgb >> 8) & 0xff), u8(rgb & 0xff))
}

test "lengths are exact" {
  var words = Words(1, " 1.5\t-0.001 12 ")
  expect words.point() == Point(1500, -1, 12_000) and not words.has_more()
}

test "colors have exactly six hex digits" {
  expect parse_color("#Ff8001") == Color(255, 128, 1)
  expect parse_color(each("ff8001", "#f80", "#ff80011", "#ff800g", "#+f8001")) is none
}
