// Writes 8-bit RGB pictures as PNG, and films as animated PNG.
//
// A night sky is mostly level bands of one color, which the Sub filter turns into runs of zeros. So
// the only compression here is DEFLATE's fixed codes, with a match for each run of equal bytes.
import crc
import cursor/low_bits { Writer }

const signature: [u8] = [0x89, 'P', 'N', 'G', '\r', '\n', 0x1a, '\n']
const bytes_per_pixel = 3
const sub_filter = 1

const end_of_block = 256
const shortest_match = 3
const longest_match = 258

// An image's width or height, in pixels.
pub type Dimension = Int where 1 <= it <= 4096

// `rgb` has the rows from the top down.
pub data Image { width: Dimension, height: Dimension, rgb: List<u8> }
  where rgb.size == width * height * bytes_per_pixel

pub fn encode(image: Image) -> List<u8> {
  header(image.width, image.height) + chunk("IDAT", compress(image)) + chunk("IEND", [])
}

// A film is its start, each of its frames in order, and its end. The poster is what a viewer shows
// if it can't animate.
pub fn film_start(poster: Image, frames: Size) -> List<u8> {
  forever = u32(0)
  header(poster.width, poster.height)
    + chunk("acTL", concat([u32(frames).be_bytes(), forever.be_bytes()]))
    + chunk("IDAT", compress(poster))
}

// The frame is shown for `numerator` / `denominator` seconds.
pub fn film_frame(index: Size, image: Image, numerator: u16, denominator: u16) -> List<u8> {
  var control = List<u8>()
  for field in [2 * index, image.width, image.height, 0, 0] { control.put_be32(u32(field)) }
  control.put_be16(numerator)
  control.put_be16(denominator)
  control.extend([0, 0])  // It replaces the frame before it.
  chunk("fcTL", control) + chunk("fdAT", concat([u32(2 * index + 1).be_bytes(), compress(image)]))
}

pub fn film_end() -> List<u8> { chunk("IEND", []) }

fn header(width: Dimension, height: Dimension) -> List<u8> {
  (bit_depth, truecolor) = (u8(8), u8(2))
  fields = concat([u32(width).be_bytes(), u32(height).be_bytes(), [bit_depth, truecolor, 0, 0, 0]])
  signature + chunk("IHDR", fields)
}

fn chunk(kind: Str, contents: [u8]) -> List<u8> {
  var out = concat([u32(contents.size).be_bytes(), kind, contents])
  out.put_be32(crc.crc32(0, out[4..]))
  out
}

// Returns the filtered rows as a zlib stream.
fn compress(image: Image) -> List<u8> {
  rows = filter(image)
  var writer = Writer.append_to([0x78, 0x01])
  writer.put(0b011, 3)  // The last block, with fixed codes.

  var at: Size = 0
  while at < rows.size {
    byte = rows[at]
    put_symbol(edit writer, byte)
    at += 1
    var run = rows[at..].find_where(next => next != byte) else (rows.size - at)
    while run >= shortest_match {
      length = min(run, longest_match)
      put_repeat(edit writer, length)
      at += length
      run -= length
    }
  }

  put_symbol(edit writer, end_of_block)
  var stream = writer.finish()
  stream.put_be32(adler32(rows))
  stream
}

simd fn filter(image: Image) -> List<u8> {
  stride = image.width * bytes_per_pixel
  var rows = List.filled((stride + 1) * image.height, u8(sub_filter))
  for y in 0..image.height {
    pixels = image.rgb[y * stride..(y + 1) * stride]
    edit row = rows[y * (stride + 1) + 1..(y + 1) * (stride + 1)]
    row[..bytes_per_pixel].copy_from(pixels[..bytes_per_pixel])
    for i in bytes_per_pixel..stride { row[i] = pixels[i] -% pixels[i - bytes_per_pixel] }
  }

  rows
}

data Code { bits: Int, size: Int }

const fixed_codes: List<Code> = List.filled_by(286, symbol => fixed_code(symbol))

// This is the table in section 3.2.6 of RFC 1951. A code is sent highest bit first.
fn fixed_code(symbol: Int) -> Code {
  (code, size) = match symbol {
    0..=143 => (0x30 + symbol, 8)
    144..=255 => (0x190 + symbol - 144, 9)
    256..=279 => (symbol - 256, 7)
    else => (0xc0 + symbol - 280, 8)
  }

  var bits = 0
  for bit in 0..size { bits = 2 * bits + ((code >> bit) & 1) }
  Code { bits, size }
}

fn put_symbol(edit writer: Writer, symbol: Int) {
  writer.put(fixed_codes[symbol].bits, fixed_codes[symbol].size)
}

// Repeats the last byte, by a match at a distance of 1.
fn put_repeat(edit writer: Writer, length: Int) {
  if length == longest_match {
    put_symbol(edit writer, 285)
  } else {
    excess = length - shortest_match
    extra_bits = max(u64(excess).bit_width() - 3, 0)
    put_symbol(edit writer, 257 + 4 * extra_bits + (excess >> extra_bits))
    writer.put(excess % (1 << extra_bits), extra_bits)
  }

  writer.put(0, 5)
}

fn adler32(bytes: [u8]) -> u32 {
  modulus = 65_521
  var low = 1, high = 0
  for block in bytes.chunks(1 << 16) {
    for byte in block {
      low += byte
      high += low
    }

    (low, high) = (low % modulus, high % modulus)
  }

  u32((high << 16) | low)
}
