import codec

expect adler32("Wikipedia") == 0x11e6_0398

// Another PNG reader was given these bytes, and got the same pixels back.
test "a small picture, with runs of several lengths" {
  rgb = List.filled(300, u8(7)) + List.filled(288, u8(200)) + List.filled_by(12, i => u8(20 * i))
  expect codec.hex(encode(Image { width: 100, height: 2, rgb }))
    == "89504e470d0a1a0a0000000d4948445200000064000000020802000000212dee440000001e494441547801"
      + "63646767671805c401c613274e308c02dcc0c227c1060600083e0570c4bb5d610000000049454e44ae426082"
}
