import ./profile { Profile }

// Level bands, with a row and a drawing for each: # where it shows, and . where it doesn't.
fn level_bands(layers: [(Size, Str)]) -> List<List<Band>> {
  List.filled_by(layers[0].1.size, column => {
    layers
      .filter(layer => layer.1[column] == '#')
      .map(layer => Band { row: layer.0, brightness: 100, tilt: 0 })
  })
}

fn two_layers() -> Tracing {
  found = level_bands([(10, "#..####.#"), (25, "...######")])
  trace_layers(found, 30, 4, [10, 25], Limits { max_gap: 2 })
}

test "layers run both ways from the mark" {
  tracing = two_layers()
  sources = List.filled_by(9, column => tracing.pick(0, column)?.source.name else "none")
  expect sources.join(" ") == "traced bridged bridged traced marked traced traced bridged traced"
  expect (tracing.extent(0), tracing.extent(1)) == ((0, 8), (3, 8))
  expect tracing.pick(1, 2) is none
  expect tracing.pick(1, 3) == Pick { row: 25, source: :traced }
}

test "a thickness needs both layers, and is bridged if either is" {
  tracing = two_layers()
  expect tracing.thickness(0, 2) is none
  expect tracing.thickness(0, 4) == Thickness { rows: 15, source: :marked }
  expect tracing.thickness(0, 7) == Thickness { rows: 15, source: :bridged }
}

test "bridges and losses are listed along the route" {
  expect two_layers().places() == [
    Place { layer: 1, issue: :lost(:faded), first_column: 0, last_column: 2, row: 25 },
    Place { layer: 0, issue: :bridged, first_column: 1, last_column: 2, row: 10 },
    Place { layer: 0, issue: :bridged, first_column: 7, last_column: 7, row: 10 },
  ]
}

// Smoothing spreads a layer into its gap, which mustn't let a gap that's too long get through.
test "a fade in a clean picture is measured at its true length" {
  gap = each(11, 12, 13)
  levels = List<u8>.filled_by(60 * 9, i => {
    if i / 60 == 4 and not 30 <= i % 60 < 30 + gap { 180 } else { 100 }
  })

  found =
    bands.find(Profile { columns: 60, rows: 9, levels }, bands.Smoothing { reach: 3, max_tilt: 1 })
  [place] = trace_layers(found, 9, 0, [4], Limits { max_gap: 12 }).places() else panic("one place")
  expect place.first_column == 30
  if gap <= 12 {
    expect (place.issue, place.last_column) == (:bridged, 29 + gap)
  } else {
    expect (place.issue, place.last_column) == (:lost(:faded), 59)
  }
}
