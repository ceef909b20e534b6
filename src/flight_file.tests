fn sample() -> Flight {
  rise = Curve {
    power: 5,
    first_control: Point(1, -1, 0),
    second_control: Point(1, -1, 64),
    end: Point(1, -1, 64),
  }

  Flight {
    drone: 7,
    transitions: [32],
    start: Point(1, -1, 0),
    segments: [:curve(rise), :hover(2)],
    fades: [Fade { ticks: 34, color: Color(255, 128, 0) }],
  }
}

// Returns a file with these contents and a correct checksum.
fn sealed(contents: [u8]) -> List<u8> {
  var file = concat(["FLF1", contents])
  file.put_le32(crc.crc32(0, file))
  file
}

test "the format, worked by hand" {
  header: List<u8> = [7, 1, 32, 2, 1, 0]
  segments: List<u8> = [2, 5, 0, 0, 0, 0, 0, 0x80, 1, 0, 0, 0, 10]
  fades: List<u8> = [1, 34, 255, 128, 0]
  expect pack(sample()) == sealed(header + segments + fades)
}

test "unpacking undoes packing" (flight: Flight) { expect unpack(pack(flight)) == flight }

test "a file with any bit flipped is refused" {
  file = pack(sample())
  for bit in 0..8 * file.size {
    var damaged = copy file
    damaged[bit / 8] ^= u8(1) << (bit % 8)
    expected: Damage = if bit < 32 { :wrong_format } else { :bad_checksum }
    expect unpack(damaged) fails damage and damage == expected
  }
}

test "contents that are cut short or too long are refused, even with a correct checksum" {
  file = pack(sample())
  contents = file[4..file.size - 4]
  for size in 0..contents.size { expect unpack(sealed(contents[..size])) fails :malformed }
  expect unpack(sealed(contents + [0])) fails :malformed
  expect unpack("FLF1") fails :malformed
}

test "numbers that are out of range are refused" {
  expect unpack(sealed([1, 0, 0, 0, 0, 0, 0])).drone == 1
  expect unpack(sealed([0, 0, 0, 0, 0, 0, 0])) fails :out_of_range
  expect unpack(sealed([1, 1, 0, 0, 0, 0, 0, 0])) fails :out_of_range
  expect unpack(sealed([1, 0, 0x82, 0x80, 0x80, 4, 0, 0, 0, 0])) fails :out_of_range
  expect unpack(sealed([1, 0, 0, 0, 0, 1, 0x89, 0x80, 0x40, 0])) fails :out_of_range
  expect unpack(sealed([1, 0, 0, 0, 0, 0, 1, 0, 9, 9, 9])) fails :out_of_range
}
