// Packs a flight into bytes, and unpacks it.
//
// A number is an unsigned LEB128. An offset is three zigzag LEB128s, for x, y and z, which say how
// far a point is from the point before it in the file.
//
//   "FLF1"
//   number     the drone
//   number     how many transitions there are, and then a number of ticks for each
//   offset     the start, from the origin
//   number     how many segments there are, and then for each:
//                a number from 0 to 8: a curve of 2^n ticks, with offsets for its other three points
//                or a larger one: a hover of n - 8 ticks
//   number     how many fades there are, and then for each a number of ticks, red, green and blue
//   4 bytes    the CRC-32 of all the bytes before it, lowest byte first
import crc
import cursor { Cursor }
import leb128
import ./flight { Curve, Fade, FleetSize, Flight, Segment, Ticks, TransitionTicks, max_curve_power }
import ./space { Color, Coordinate, Point }

const magic = "FLF1"
const checksum_size = 4
const origin = Point(0, 0, 0)

pub table Damage | message: Str {
  wrong_format   | "it isn't a flight file"
  bad_checksum   | "its checksum is wrong"
  malformed      | "its contents are malformed"
  out_of_range   | "it has a number that's out of range"
}

pub fn pack(flight: Flight) -> List<u8> {
  var out = copy magic.bytes
  put_number(edit out, flight.drone)
  put_number(edit out, flight.transitions.size)
  for ticks in flight.transitions { put_number(edit out, ticks) }

  var last = origin
  put_point(edit out, edit last, flight.start)
  put_number(edit out, flight.segments.size)
  for segment in flight.segments { put_segment(edit out, edit last, segment) }

  put_number(edit out, flight.fades.size)
  for fade in flight.fades {
    put_number(edit out, fade.ticks)
    out.extend([fade.color.red, fade.color.green, fade.color.blue])
  }

  out.put_le32(crc.crc32(0, out))
  out
}

fn put_number(edit out: List<u8>, number: Size) { leb128.put(edit out, u64(number)) }

fn put_point(edit out: List<u8>, edit last: Point, point: Point) {
  leb128.put_zigzag(edit out, point.x - last.x)
  leb128.put_zigzag(edit out, point.y - last.y)
  leb128.put_zigzag(edit out, point.z - last.z)
  last = point
}

fn put_segment(edit out: List<u8>, edit last: Point, segment: Segment) {
  match segment {
    :hover(ticks) => put_number(edit out, max_curve_power + ticks)
    :curve(curve) => {
      put_number(edit out, curve.power)
      put_point(edit out, edit last, curve.first_control)
      put_point(edit out, edit last, curve.second_control)
      put_point(edit out, edit last, curve.end)
    }
  }
}

pub fn unpack(file: [u8]) -> Flight fails Damage {
  claim never panics
  claim terminates

  rest = file.strip_prefix(magic) else fail Damage.wrong_format
  if rest.size < checksum_size { fail Damage.malformed }
  end = file.size - checksum_size
  if crc.crc32(0, file[..end]) != file.load_le32(end) { fail Damage.bad_checksum }

  var input = cursor.new(rest[..rest.size - checksum_size])
  flight = read_flight(edit input) catch cursor.Error(_) { fail Damage.malformed }
  if not input.is_at_end() { fail Damage.malformed }
  flight
}

// The lists grow as their items are read, so a false count can't claim memory.
fn read_flight(edit input: Cursor) -> Flight {
  drone = FleetSize.of(input.varint_size()) else fail Damage.out_of_range
  var transitions = List<TransitionTicks>()
  for _ in 0..input.varint_size() {
    transitions.push(TransitionTicks.of(input.varint_size()) else fail Damage.out_of_range)
  }

  var last = origin
  start = read_point(edit input, edit last)
  var segments = List<Segment>()
  for _ in 0..input.varint_size() { segments.push(read_segment(edit input, edit last)) }

  var fades = List<Fade>()
  for _ in 0..input.varint_size() {
    ticks = Ticks.of(input.varint_size()) else fail Damage.out_of_range
    fades.push(Fade { ticks, color: Color(input.u8(), input.u8(), input.u8()) })
  }

  Flight { drone, transitions, start, segments, fades }
}

fn read_segment(edit input: Cursor, edit last: Point) -> Segment {
  code = input.varint_size()
  if code > max_curve_power {
    return :hover(Ticks.of(code - max_curve_power) else fail Damage.out_of_range)
  }

  first_control = read_point(edit input, edit last)
  second_control = read_point(edit input, edit last)
  end = read_point(edit input, edit last)
  :curve(Curve { power: code, first_control, second_control, end })
}

fn read_point(edit input: Cursor, edit last: Point) -> Point {
  x = read_coordinate(edit input, last.x)
  y = read_coordinate(edit input, last.y)
  z = read_coordinate(edit input, last.z)
  last = Point(x, y, z)
  last
}

fn read_coordinate(edit input: Cursor, last: Coordinate) -> Coordinate {
  sum = input.zigzag_varint().checked_add(last) else fail Damage.out_of_range
  Coordinate.of(sum) else fail Damage.out_of_range
}
