import random
import ./model { Answer, Depth }
import ./profile { Profile }
import ./sample { Survey }

// Level bands, with a row and a drawing for each: # where it shows, and . where it doesn't.
fn level_bands(layers: [(Size, Str)]) -> List<List<Band>> {
  List.filled_by(layers[0].1.size, column => {
    layers
      .filter(layer => layer.1[column] == '#')
      .map(layer => Band(row: layer.0, brightness: 100, tilt: 0))
  })
}

fn two_layers() -> Tracing {
  found = level_bands([(10, "#..####.#"), (25, "...######")])
  trace_layers(found, 30, 4, [10, 25], Limits { max_gap: 2 })
}

test "layers run both ways from the mark" {
  tracing = two_layers()
  sources = List.filled_by(9, column => tracing.pick(0, column)?.source.name else "none")
  expect sources.join(" ") == "traced bridged bridged traced marked traced traced bridged traced"
  expect (tracing.extent(0), tracing.extent(1)) == ((0, 8), (3, 8))
  expect tracing.pick(1, 2) is none
  expect tracing.pick(1, 3) == Pick { row: 25, source: :traced }
}

test "a thickness needs both layers, and is bridged if either is" {
  tracing = two_layers()
  expect tracing.plain_thickness(0, 2) is none
  expect tracing.plain_thickness(0, 4) == Thickness { rows: 15, source: :marked }
  expect tracing.plain_thickness(0, 7) == Thickness { rows: 15, source: :bridged }
}

test "bridges and losses are listed along the route" {
  expect two_layers().places() == [
    Place { layer: 1, issue: :lost(:faded), first_column: 0, last_column: 2, row: 25 },
    Place { layer: 0, issue: :bridged, first_column: 1, last_column: 2, row: 10 },
    Place { layer: 0, issue: :bridged, first_column: 7, last_column: 7, row: 10 },
  ]
}

// Smoothing spreads a layer into its gap, which mustn't let a gap that's too long get through.
test "a fade in a clean picture is measured at its true length" {
  gap = each(11, 12, 13)
  levels = List<u8>.filled_by(60 * 9, i => {
    if i / 60 == 4 and not 30 <= i % 60 < 30 + gap { 180 } else { 100 }
  })

  limits = Limits { max_gap: 12, smoothing: bands.Smoothing { reach: 3, max_tilt: 1 } }
  found = bands.find(Profile { columns: 60, rows: 9, levels }, limits.smoothing)
  [place] = trace_layers(found, 9, 0, [4], limits).places() else panic("one place")
  expect place.first_column == 30
  if gap <= 12 {
    expect (place.issue, place.last_column) == (:bridged, 29 + gap)
  } else {
    expect (place.issue, place.last_column) == (:lost(:faded), 59)
  }
}

fn Tracing.answer(self) -> Answer {
  depths = List.filled_by(@layer_count(), layer => {
    List.filled_by(@columns, column => {
      @pick(layer, column).map(pick => Depth { row: pick.row, source: pick.source.name })
    })
  })

  losses = [@backward, @forward].map(side => {
    side.losses.map(loss => loss.map(reason => "{reason.name}"))
  })

  review = @places().map(place => model.Line {
    layer: place.layer,
    issue: match place.issue {
      :bridged => "bridged"
      :lost(loss) => loss.name
      :disagrees => "disagrees"
    },
    first: place.first_column,
    last: place.last_column,
    row: place.row,
  })

  Answer { depths, losses, review }
}

// Compares a tracing with the plain version's, and checks what its user relies on.
fn checked_tracing(
  found: [List<Band>],
  rows: Size,
  drill: Size,
  marks: [Size],
  limits: Limits,
  ties: [Tie] = [],
) -> Tracing {
  tracing = trace_layers(found, rows, drill, marks, limits, ties, strip_size: 7)
  expect tracing.answer() == model.plain_tracing(
    found, rows, drill, marks, limits.max_gap, limits.search, ties, limits.smoothing.reach,
  )
  for tie in ties {
    expect tracing.pick(tie.layer, tie.column) == Pick { row: tie.row, source: :marked }
  }

  places = tracing.places().filter(place => place.issue is not :disagrees)
  for layer in 0..marks.size {
    var gap = 0
    for column in 0..found.size {
      pick = tracing.pick(layer, column)
      gap = if pick?.source == :bridged { gap + 1 } else { 0 }
      expect gap <= limits.max_gap

      // A column is up for review, just once, exactly when its depth is guessed or missing.
      listed = places.filter(
        place => place.layer == layer and place.first_column <= column <= place.last_column
      )
      expected: List<Bool> = if pick is none { [false] } else if gap > 0 { [true] } else { [] }
      expect listed.map(place => place.issue == :bridged) == expected

      depth = pick else continue
      expect depth.row < rows
      if depth.source is :traced { expect found[column].any(band => band.row() == depth.row) }
      for upper in 0..layer {
        expect (tracing.pick(upper, column)?.row else -1) < depth.row
      }
    }
  }

  tracing
}

// Layers that wander, fade, cross and leave the profile, among stray bands.
fn wandering_bands(
  edit rng: random.Rng,
  starts: [Size],
  columns: Size,
  rows: Size,
) -> List<List<Band>> {
  var layers = starts.map(row => (Int(row), true))
  List.filled_by(columns, _ => {
    var shown = [rng.below(rows * 3)].map(stray => stray)
    for edit layer in layers {
      if rng.chance(0.3) { layer.0 += rng.below(3) - 1 }
      if rng.chance(if layer.1 { 0.1 } else { 0.25 }) { layer.1 = not layer.1 }
      if layer.1 { shown.push(layer.0) }
    }

    List.filled_by(rows, row => row).filter(row => shown.has(row)).map(row => {
      Band(row, brightness: u16(rng.below(5) * 20), tilt: i8(rng.below(9) - 4))
    })
  })
}

// Ties that may be accepted, each on a band or else at about its mark's depth.
fn some_ties(
  edit rng: random.Rng,
  found: [List<Band>],
  rows: Size,
  drill: Size,
  marks: [Size],
  share: F64,
) -> List<Tie> {
  var ties = List<Tie>()
  for column, column_bands in found {
    if column == drill or not rng.chance(share) { continue }
    var above = -1
    for layer, mark in marks {
      near = mark + rng.below(13) - 6
      band = column_bands.min_by(each => (each.row() - near).abs())
      row = if rng.chance(0.7) { band?.row() else near } else { near }
      if above < row < rows and rng.chance(0.6) {
        ties.push(Tie { layer, column, row })
        above = row
      }
    }
  }

  ties
}

fn unruly_tracing(seed: Int, tied_share: F64 = 0.0) -> Tracing {
  var rng = random.new(seed)
  rows = 1 + rng.below(30)
  columns = 1 + rng.below(40)
  marks = List<Size>.filled_by(rows, row => row).filter(_ => rng.chance(0.2))
  found = wandering_bands(edit rng, marks, columns, rows)
  smoothing = bands.Smoothing { reach: 1 + seed % 24 }
  limits = Limits { max_gap: rng.below(7), search: u8(rng.below(5)), smoothing }
  drill = rng.below(columns)
  ties = some_ties(edit rng, found, rows, drill, marks, tied_share)
  checked_tracing(found, rows, drill, marks, limits, ties)
}

test "unruly layers are traced as the plain version traces them" (seed: u32) {
  _ = unruly_tracing(seed)
}

test "so are unruly layers with ties" (seed: u32) {
  set_time_limit(120s)
  _ = unruly_tracing(seed, [0.05, 0.15, 0.6][seed % 3])
}

test "the unruly layers meet every kind of trouble" {
  var issues = List<Issue>()
  for seed in 0..60 {
    for place in unruly_tracing(seed).places() { issues.push_unique(place.issue) }
  }

  expect issues.size == 1 + Loss.all.size
}

// Layers that last long enough to be cruised along, while they wander into each other and past
// strays.
test "steady layers are traced as the plain version traces them" (seed: u32) {
  set_time_limit(120s)
  var rng = random.new(seed)
  marks: List<Size> = [20, 27, 36]
  var layers = marks.map(row => Int(row))
  found = List.filled_by(130, column => {
    for edit row in layers {
      if column > 60 and rng.chance(0.4) { row += rng.below(3) - 1 }
    }

    var shown = layers.filter(_ => rng.chance(0.98)) + [rng.below(60)]
    shown.sort()
    shown.dedup()
    shown.filter(row => 0 <= row < 60).map(row => {
      Band(row, if rng.chance(0.05) { u16(45 + rng.below(9)) } else { 100 }, i8(rng.below(5) - 2))
    })
  })

  _ = checked_tracing(found, 60, 0, marks, Limits { search: u8(1 + rng.below(4)) })
}

// Long layers that run straight, curve together or go their own ways, with blurred fades.
fn lasting_tracing(seed: Int, tied_share: F64 = 0.0) {
  var rng = random.new(seed)
  drill = rng.below(160)
  var found = List.filled(160, List<Band>()), marks = List<Size>()
  for layer in 0..3 {
    (height, tilt, strength) = (rng.below(3) * 3, rng.below(3) - 1, 1 + rng.below(6))
    (middle, half) = (rng.below(160), rng.below(25))
    for column in 0..160 {
      wave = (F64(height) * (F64(column) / 30.0).sin()).to_int_clamped(-6, 6)
      row = 20 + 36 * layer + wave + tilt * (column - 80) / 8 + rng.below(10) / 9
      brightness = strength * min((column - middle).abs() - half + 6, 20)
      if brightness > 0 {
        found[column].push(Band(row, brightness: u16(brightness), tilt: i8(tilt)))
      }

      if column == drill { marks.push(row) }
    }
  }

  max_gap = if tied_share > 0.0 { 5 + rng.below(30) } else { 20 + rng.below(60) }
  limits = Limits { max_gap, search: u8(1 + rng.below(5)) }
  ties = some_ties(edit rng, found, 112, drill, marks, tied_share)
  _ = checked_tracing(found, 112, drill, marks, limits, ties)
}

test "long layers with fades are traced as the plain version traces them" (seed: u32) {
  set_time_limit(120s)
  lasting_tracing(seed)
}

test "so are long layers with ties" (seed: u32) {
  set_time_limit(120s)
  lasting_tracing(seed, 0.03)
}

// The faded layer is steered by as much of its curving neighbor as any rule ever looks at.
test "a route that comes a column at a time is traced as if it came whole" {
  set_time_limit(120s)
  (drill, fade_start) = each((0, 330), (1000, 430), (500, 245))
  found = List.filled_by(1001, column => {
    wave = (8.0 * (F64(column) / 90.0).sin()).to_int_clamped(-8, 8)
    var column_bands: List<Band> = [Band(20 + wave, u16(100 + column / 8), 0)]
    if not fade_start <= column < fade_start + 280 { column_bands.push(Band(50 + wave, 100, 0)) }
    column_bands.push(Band(80 + wave, u16(300 - column / 7), 0))
    column_bands
  })

  limits = Limits { max_gap: 300, search: 9 }
  trickled = trace_layers(found, 100, drill, [50], limits, strip_size: 1)
  expect trickled.answer() == model.plain_tracing(found, 100, drill, [50], 300, limits.search)
  expect trickled.places().all(place => place.issue == :bridged)
}

// That includes a fade that's too long to follow the neighbor back through.
test "a faded layer waits for its own band, however long its neighbor is within the search" {
  set_time_limit(120s)
  gap = each(1, 30, 270)
  own = "#".repeat(30) + ".".repeat(gap) + "#"
  found = level_bands([(10, own[..]), (15, "#".repeat(own.size)[..])])
  tracing = checked_tracing(found, 20, 0, [10], Limits { max_gap: 300, search: 5 })
  expect tracing.places()
    == [Place { layer: 0, issue: :bridged, first_column: 30, last_column: 29 + gap, row: 10 }]
}

test "a layer that fades by the start of the route isn't picked up on a neighbor" {
  found = level_bands([(10, ("#".repeat(12) + ".".repeat(48))[..]), (15, "#".repeat(60)[..])])
  tracing = checked_tracing(found, 20, 0, [10], Limits { search: 5 })
  expect tracing.places()
    == [Place { layer: 0, issue: :lost(:faded), first_column: 12, last_column: 59, row: 10 }]
}

test "wherever a layer stops for good, it stays off its neighbor" (seed: u32) {
  set_time_limit(120s)
  var rng = random.new(seed)
  (shown, apart, direction) = (1 + rng.below(40), 5 + rng.below(4), Direction.all[rng.below(2)])
  own = "#".repeat(shown) + ".".repeat(60 - shown)
  var found = level_bands([(10, own[..]), (10 + apart, "#".repeat(60)[..])])
  var drill = rng.below(shown)
  if direction is :backward { (found, drill) = (found.reversed(), 59 - drill) }
  tracing = checked_tracing(found, 20, drill, [10], Limits { search: u8(3 + rng.below(8)) })
  for column in 0..60 {
    is_shown = found[column].any(band => band.row() == 10)
    expect tracing.pick(0, column)?.row == if is_shown { some(10) } else { none }
  }
}

// The second layer has a short fade in columns 377 to 402, and the fourth a long one from 281.
test "a noisy survey is traced close to its true layers" {
  set_time_limit(120s)
  survey = Survey { columns: 450, rows: 170, seed: 3 }
  limits = Limits { smoothing: bands.Smoothing { max_tilt: 3 } }
  found = bands.find(survey.profile(), limits.smoothing)
  marks = survey.marks().map(mark => mark.row)
  tracing = checked_tracing(found, survey.rows, survey.drill_column(), marks, limits)
  for layer in 0..marks.size {
    for column in 0..survey.columns {
      pick = tracing.pick(layer, column) else continue
      expect (F64(pick.row) - survey.true_row(layer, column)).abs() <= 2.5
    }
  }

  [lost, bridge] = tracing.places() else panic("expected two places: {tracing.places()}")
  expect (lost.layer, lost.issue, bridge.layer, bridge.issue) == (3, :lost(:faded), 1, :bridged)
  expect (lost.first_column - 281).abs() <= 4
  expect (bridge.first_column - 377).abs() <= 4 and (bridge.last_column - 402).abs() <= 4
}

// A layer's sources, with a letter or a dot for each column.
fn Tracing.drawing(self, layer: Size) -> Text {
  List.filled_by(@columns, column => @pick(layer, column)?.source.name[..1] else ".").join("")
}

fn tied(layers: [(Size, Str)], marks: [Size], ties: [(Size, Size, Size)]) -> Tracing {
  listed = ties.map(((layer, column, row)) => Tie { layer, column, row })
  checked_tracing(level_bands(layers), 40, 0, marks, Limits { max_gap: 3 }, listed)
}

test "a tie picks up a lost layer" {
  tracing = tied([(10, "###.....####")], [10], [(0, 8, 10)])
  expect tracing.drawing(0) == "mtt.....mttt"
  expect tracing.places()
    == [Place { layer: 0, issue: :lost(:faded), first_column: 3, last_column: 7, row: 10 }]
}

test "a tie ends a gap of the allowed length, but not a longer one" {
  expect tied([(10, "##.......##")], [10], [(0, 5, 10)]).drawing(0) == "mtbbbmbbbtt"
  expect tied([(10, "##.......##")], [10], [(0, 6, 10)]).drawing(0) == "mt....mbbtt"
}

test "a bridge bends to meet a tie" {
  tracing = tied([(10, "##...")], [10], [(0, 4, 13)])
  expect List.filled_by(5, column => tracing.pick(0, column)?.row else 0) == [10, 10, 11, 12, 13]
}

test "a layer that would touch or cross a tie is ended" {
  tracing = tied([(10, "######"), (20, "######")], [10, 20], [(0, 3, each(20, 21, 30))])
  expect tracing.drawing(1) == "mtt..."
  expect tracing.forward.losses[1] == :too_close
}

test "a bridge to a tie isn't made through another layer" {
  tracing = tied([(10, "##...."), (15, "######")], [10, 15], [(0, 5, 30)])
  expect (tracing.drawing(0), tracing.drawing(1)) == ("mt...m", "mtttt.")
  expect tracing.places()
    .has(Place { layer: 0, issue: :lost(:too_close), first_column: 2, last_column: 4, row: 10 })
}

test "a tie disagrees if it's beyond the search, back to the tie before it" {
  line = "#".repeat(9)
  tracing = tied([(10, line[..])], [10], [(0, 2, 13), (0, 6, 14)])
  expect tracing.drawing(0) == "mtmtttm.."
  expect tracing.places().filter(place => place.issue is :disagrees)
    == [Place { layer: 0, issue: :disagrees, first_column: 3, last_column: 6, row: 13 }]
}

test "in a long gap, a tie has the wider search that an echo would" {
  (column, expected) = each((16, 1), (17, 0))
  found = level_bands([(10, ("#" + ".".repeat(19))[..])])
  tracing = checked_tracing(found, 20, 0, [10], Limits {}, [Tie { layer: 0, column, row: 14 }])
  expect tracing.places().count(place => place.issue is :disagrees) == expected
}

test "a disagreement comes before the bridge that starts with it" {
  expect tied([(10, "#...")], [10], [(0, 3, 19)]).places() == [
    Place { layer: 0, issue: :disagrees, first_column: 1, last_column: 3, row: 10 },
    Place { layer: 0, issue: :bridged, first_column: 1, last_column: 2, row: 10 },
  ]
}

test "a lost layer is followed back, and only what stays empty is listed" {
  tracing = tied([(10, "###.....##..###")], [10], [(0, 13, 10)])
  expect tracing.drawing(0) == "mtt.....ttbbtmt"
  expect tracing.places() == [
    Place { layer: 0, issue: :lost(:faded), first_column: 3, last_column: 7, row: 10 },
    Place { layer: 0, issue: :bridged, first_column: 10, last_column: 11, row: 10 },
  ]
}

test "following back never bridges to the outward stretch" {
  tracing = tied([(10, "###......."), (20, "....######")], [10], [(0, 8, 20)])
  expect tracing.drawing(0) == "mtt.ttttmt"
  expect tracing.places()
    == [Place { layer: 0, issue: :lost(:faded), first_column: 3, last_column: 3, row: 10 }]
}

test "a hole that's filled disagrees only if the stretches meet beyond the search" {
  (row, disagrees) = each((13, false), (14, true))
  dim = List<Band>.filled(1, Band(row, brightness: 40, tilt: 0))
  found = level_bands([(10, "###")]) + List.filled(7, dim)
  ties = [Tie { layer: 0, column: 8, row }]
  tracing = checked_tracing(found, 40, 0, [10], Limits { max_gap: 3 }, ties)
  expect tracing.drawing(0) == "mtttttttmt"
  line = Place { layer: 0, issue: :disagrees, first_column: 1, last_column: 8, row: 10 }
  expect tracing.places() == [line].filter(_ => disagrees)
}

test "following back ends where it would touch a depth that was found going outward" {
  layers = [(Size(10), "##.........."[..]), (20, "############")]
  tracing = tied(layers, [10, 20], [(0, 9, 20), (1, 7, 30)])
  expect tracing.drawing(1).starts_with("mttttttm")
  expect tracing.drawing(0) == "mt.....ttmtt"
}

// Both walks keep only the bands that they may still look at, through gaps that are longer than
// that.
test "a tied route that comes a column at a time is traced as if it came whole" {
  set_time_limit(120s)
  is_mirrored = each(false, true)
  var found = List.filled_by(1300, column => {
    wave = (8.0 * (F64(column) / 90.0).sin()).to_int_clamped(-8, 8)
    var column_bands: List<Band> = [Band(20 + wave, u16(100 + column / 8), 0)]
    if column < 330 or column >= 630 and not 660 <= column < 940 {
      column_bands.push(Band(50 + wave, 100, 0))
    }

    column_bands
  })

  var tie = Tie { layer: 0, column: 980, row: found[980][1].row() }, drill = 0
  if is_mirrored {
    (found, tie.column, drill) = (found.reversed(), 1299 - 980, 1299)
  }

  trickled = trace_layers(found, 100, drill, [50], Limits { max_gap: 290, search: 9 }, [tie], 1)
  expect trickled.answer() == model.plain_tracing(found, 100, drill, [50], 290, 9, [tie])
  expect trickled.drawing(0).count("b") == 280
}
