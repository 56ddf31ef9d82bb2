type Tilt = Int where -512 <= it <= 512

test "a line is found again from its rounded rows" (tilt: Tilt, offset: u8) {
  drawn = Line { start: 100 * fine + offset, tilt }
  rows = List<Size>.filled_by(48, i => (drawn.at(i) + fine / 2) / fine)
  line = fit(rows)
  expect (line.tilt - tilt).abs() <= fine / 32
  expect (line.at(24) - drawn.at(24)).abs() <= fine / 2
  expect is_straight(rows)
}

expect fit([7, 5]) == Line { start: 7 * fine, tilt: -2 * fine }

test "a few stray echoes aren't a bend, but a change of tilt is" {
  expect is_straight(List<Size>.filled_by(48, i => if i < 45 { 10 } else { 12 }))
  expect not is_straight(List<Size>.filled_by(48, i => 10 + max(i - 24, 0) / 4))
}
