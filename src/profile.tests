fn pgm(header: Str, pixels: [u8]) -> List<u8> { concat([header, pixels]) }

fn from_pgm(file: [u8], choice: Choice = Choice {}) -> Profile {
  header = read_header(file, file.size)
  var levels = List.filled(header.columns * header.rows, u8(0))
  scale(file[header.start..], header.white, header.range(choice), edit levels)
  Profile { columns: header.columns, rows: header.rows, levels }
}

// It tries the pixels on both sides of each step from one level to the next.
fn check_scaling(white: White) {
  edges =
    List.filled_by(257 * 3, i => ((2 * (i / 3) - 1) * white / 510 + i % 3 - 1).clamp(0, white))
  var pixels = List<u8>()
  for edge in edges {
    if white > 255 { pixels.put_be16(u16(edge)) } else { pixels.push(u8(edge)) }
  }

  expect from_pgm(pgm("P5 {edges.size} 1 {white}\n", pixels)).levels
    == edges.map(edge => u8((edge * 255 + white / 2) / white))
}

test "scaling matches a plain division" (white: White) { check_scaling(white) }

test "scaling matches a plain division at the usual white levels, and beside them" {
  check_scaling(each(1, 254, 255, 256, 1023, 4095, 65_281, 65_534, 65_535))
}

test "pixels are read row by row" {
  profile = from_pgm(pgm("P5 3 2 255\n", [1, 2, 3, 4, 5, 6]))
  expect (profile.columns, profile.rows) == (3, 2)
  expect (profile.level(2, 0), profile.level(0, 1)) == (3, 4)
}

test "a header may have comments, and the first pixel may look like a space or a comment" {
  expect from_pgm(pgm("P5\n# Summit, day 3\n2 1 # size\r255\n", " #")).levels == [32, 35]
}

test "other white levels are scaled to 255" {
  expect from_pgm(pgm("P5 3 1 2\n", [0, 1, 2])).levels == [0, 128, 255]
  expect from_pgm(pgm("P5 3 1 65535\n", [0, 0, 128, 0, 255, 255])).levels == [0, 128, 255]
}

test "a range is stretched over the levels, and halves go up" {
  file = pgm("P5 7 1 255\n", [0, 100, 101, 103, 105, 106, 255])
  expect from_pgm(file, Choice { black: 100, white: 106 }).levels == [0, 0, 43, 128, 213, 255, 255]
}

test "damaged files are refused" {
  expect from_pgm(pgm("P2 1 1 255\n", "7")) fails :not_pgm
  expect from_pgm(pgm("P5 0 1 255\n", [])) fails :bad_header
  expect from_pgm(pgm("P5 1 1 255", [])) fails :bad_header
  expect from_pgm(pgm("P5 1 1 # no end", [])) fails :bad_header
  expect from_pgm(pgm("P5 1 1 65536\n", [0, 0])) fails :bad_header
  expect from_pgm(pgm("P5 99999999999999999999 1 255\n", [0])) fails :bad_header
  expect from_pgm(pgm("P5 2 2 255\n", [1, 2, 3])) fails :wrong_size
  expect from_pgm(pgm("P5 1 1 255\n", [1, 2])) fails :wrong_size
  expect from_pgm(pgm("P5 4294967296 4294967296 255\n", [])) fails :wrong_size
  expect from_pgm(pgm("P5 1 1 9\n", [10])) fails :above_white
}

test "a profile that's written reads back the same" (levels: List<u8>) {
  profile = Profile { columns: levels.size + 1, rows: 2, levels: levels + [0, 255] + levels }
  expect from_pgm(pgm("P5\n{profile.columns} {profile.rows}\n255\n", profile.levels)) == profile
}

test "no damage makes the reader panic" (position: u8, new_byte: u8?) {
  var file = pgm("P5\n#c\n2 1\n300\n", [0, 1, 1, 2])
  at = Int(position) % file.size
  if new_byte is some(byte) { file[at] = byte } else { file.truncate(at) }
  _ = from_pgm(file) catch _ { return }
}
