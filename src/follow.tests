import ./track { Pick }

// These routes are so short that all of one is its site.
fn follow(
  found: [List<Band>],
  rows: Size,
  drill_column: Size,
  marks: [Size],
  direction: Direction,
  limits: Limits,
) -> Side {
  require drill_column < found.size <= spans.sight, go_down(marks)

  route = Route { columns: found.size, rows, drill_column }
  Walk(found.list(), route, marks, [], direction, limits).into_side()
}

// Reads a drawing, with a line for each row. # is a level band, and + is one that's under half as
// bright. \ and / are bands that tilt by a row in each column.
fn drawn_bands(lines: [Str]) -> List<List<Band>> {
  List.filled_by(lines[0].size, column => {
    var column_bands = List<Band>()
    for row, line in lines {
      if line[column] == '.' { continue }
      brightness: u16 = if line[column] == '+' { 49 } else { 100 }
      tilt: i8 = match line[column] {
        '\\' => 8
        '/' => -8
        else => 0
      }

      column_bands.push(Band(row, brightness, tilt))
    }

    column_bands
  })
}

// A row is a digit if it's the mark or an echo, and a letter from a for 0 if it's bridged.
fn pick_text(pick: Pick) -> Text {
  "{Char(u8(pick.row) + if pick.source is :bridged { 'a' } else { '0' })}"
}

fn pick_texts(picks: Track) -> Text {
  picks.between(0, picks.size).map(pick => pick.map(shown => pick_text(shown)) else ".").join("")
}

// Follows the marks forward from column 0, and describes each layer.
fn followed(lines: [Str], marks: [Size], max_gap: Size = 3, search: u8 = 1) -> List<Text> {
  side = follow(drawn_bands(lines), lines.size, 0, marks, :forward, Limits { max_gap, search })
  List.filled_by(marks.size, layer => {
    rows = pick_texts(side.tracks.layers[layer])
    if side.losses[layer] is some(loss) { "{rows} {loss.name}" } else { rows }
  })
}

test "a layer steps from band to band, within the search" {
  expect followed(["##....", "..#...", "...###"], [0]) == ["001222"]
  expect followed(["##....", "......", "..####"], [0]) == ["00 faded"]
}

test "a gap of the allowed length is bridged, and a longer one ends the layer for good" {
  expect followed(["##...##"], [0]) == ["00aaa00"]
  expect followed(["##....####"], [0]) == ["00 faded"]
  expect followed(["##.##"], [0], max_gap: 0) == ["00 faded"]
}

test "each gap has the whole allowance" { expect followed(["#...#...#"], [0]) == ["0aaa0aaa0"] }

test "a gap that's still open at the end of the route isn't guessed" {
  expect followed(["###.."], [0]) == ["000 unconfirmed"]
}

test "a band that's under half the usual brightness is a gap" {
  expect followed(["###++##"], [0]) == ["000aa00"]
  expect followed(["#+++###"], [0]) == ["0aaa000"]
  expect followed(["+++++##"], [0]) == ["0000000"]
}

test "a bridge bends to meet the echo" {
  expect followed(["##....", "......", "......", "....##"], [0], search: 3) == ["00bc33"]
}

fn is_found_again(gap: Size, rows_away: Size) -> Bool {
  var found = List.filled(gap + 2, List<Band>())
  found[gap + 1].push(Band(row: rows_away, brightness: 100, tilt: 0))
  follow(found, 9, 0, [0], :forward, Limits { max_gap: 99, search: 1 }).losses[0] is none
}

test "the search widens in a long gap, to at most double" {
  expect not is_found_again(gap: 15, rows_away: 2)
  expect is_found_again(gap: 16, rows_away: 2)
  expect not is_found_again(gap: 90, rows_away: 3)
}

test "a faded layer moves with the bands around it" {
  lines = [`\....`, `.\...`, `..\..`, `...\.`, `\...\`, `.....`, `.....`, `.....`, `....\`]

  expect followed(lines, [4]) == ["4fgh8"]
}

test "a layer that runs off the top is ended" {
  expect followed(["../..", "./...", "/...."], [2]) == ["210 left_profile"]
}

test "when two layers merge, only the nearer keeps the band" {
  expect followed(["###...", "...###", "......", "###..."], [0, 3], search: 2)
    == ["000111", "333 too_close"]
}

test "a band that's halfway between two layers goes to neither" {
  expect followed(["##.#", "..#.", "##.#"], [0, 2]) == ["00a0", "22c2"]
}

test "going backward, a tilt runs the other way" {
  found = drawn_bands([`\..`, `.\.`, `..\`])
  side = follow(found, 3, 2, [2], :backward, Limits { search: 0 })
  expect pick_texts(side.tracks.layers[0]) == "210"
}

test "a mark that's off by no more than the search still finds its layer" {
  found = List<List<Band>>.filled(80, [Band(row: 7, brightness: 100, tilt: 0)])
  side = follow(found, 9, 40, [1], each(Direction.all), Limits { search: 6 })
  expect side.losses[0] is none
  expect pick_texts(side.tracks.layers[0]).starts_with("1777")
}
