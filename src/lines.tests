type Tilt = Int where -512 <= it <= 512

test "a line is found again from its rounded rows" (tilt: Tilt, offset: u8) {
  drawn = Line { start: 100 * fine + offset, tilt }
  rows = List<Size>.filled_by(48, i => (drawn.at(i) + fine / 2) / fine)
  line = fit(rows)
  expect (line.tilt - tilt).abs() <= fine / 32
  expect (line.at(24) - drawn.at(24)).abs() <= fine / 2
  expect is_straight(rows)
}

expect fit([7, 5]) == Line { start: 7 * fine, tilt: -2 * fine }

test "a few stray echoes aren't a bend, but a change of tilt is" {
  expect is_straight(List<Size>.filled_by(48, i => if i < 45 { 10 } else { 12 }))
  expect not is_straight(List<Size>.filled_by(48, i => 10 + max(i - 24, 0) / 4))
}

test "a line is found again across a gap, though its edges are blurred" (tilt: Tilt, offset: u8) {
  drawn = Line { start: 200 * fine + offset, tilt }
  before = List<Size>.filled_by(48, i => (drawn.at(i - 48) + fine / 2) / fine + i / 42)
  after = List<Size>.filled_by(48, i => (drawn.at(40 + i) + fine / 2) / fine - (47 - i) / 42)
  line = line_across(before, 40, after) else panic("both sides are on one line")
  for step in 0..40 {
    expect (line.at(step) - drawn.at(step)).abs() <= fine * 3 / 4
  }
}

test "no line runs across a gap to another depth, or round a corner" {
  level = List<Size>.filled(48, 20)
  expect line_across(level, 40, level) == Line { start: 20 * fine, tilt: 0 }
  expect line_across(level, 40, List<Size>.filled(48, 25)) is none
  expect line_across(level, 40, List<Size>.filled_by(48, i => 20 + i / 4)) is none
}
