import random
import ./bands { Band }
import ./follow { Limits }
import ./tracing { Tracing }

fn written(which: Table, traced: Tracing, scale: Scale, rows: Size, kept: [Bool]) -> Text {
  var tables = Tables(scale, rows, traced.drill_column, kept), text = List<u8>()
  (backward, forward) = (traced.backward.tracks.layers, traced.forward.tracks.layers)
  tables.write_up_to(traced.columns, backward, forward, (each, bytes) => {
    if each == which { text.extend(bytes) }
  })

  text.utf8_lossy()
}

fn plainly_written(which: Table, traced: Tracing, scale: Scale, kept: [Bool]) -> Text {
  var text = ""
  for column in 0..traced.columns {
    if not kept[column] { continue }
    text.add("{column},{scale.distance(column)}")
    for layer in 0..traced.layer_count() - Int(which is :thicknesses) {
      shown = match which {
        :depths => traced.pick(layer, column).map(pick => (Int(pick.row), pick.source))
        :thicknesses => traced.plain_thickness(layer, column).map(gap => (gap.rows, gap.source))
      }

      text.add(shown.map(((rows, source)) => ",{scale.depth(rows)},{source.name}") else ",,")
    }

    text.push('\n')
  }

  text
}

// The upper layer is bridged in column 2, and the lower one is lost after column 3.
fn small_table(which: Table) -> Text {
  rows: List<List<Size>> = [[2, 20], [2, 20], [21], [2, 22], [3], [3]]
  found = rows.map(column => column.map(row => Band(row, brightness: 100, tilt: 0)))
  traced = tracing.trace_layers(found, 30, 1, [2, 20], Limits { max_gap: 1 })
  header(which, [Mark { name: "2012", row: 2 }, Mark { name: "=a,b", row: 20 }])
    + written(which, traced, Scale { row_height: 0.05, column_width: 2.5 }, 30, [true; 6])
}

test "depths have a line for each column" {
  expect small_table(:depths) == """
    column,distance_m,2012_depth_m,2012_source,"'=a,b_depth_m","'=a,b_source"
    0,0.0000,0.1000,traced,1.0000,traced
    1,2.5000,0.1000,marked,1.0000,marked
    2,5.0000,0.1000,bridged,1.0500,traced
    3,7.5000,0.1000,traced,1.1000,traced
    4,10.0000,0.1500,traced,,
    5,12.5000,0.1500,traced,,

    """
}

test "thicknesses have a line for each column" {
  expect small_table(:thicknesses) == """
    column,distance_m,"2012_to_=a,b_m","2012_to_=a,b_source"
    0,0.0000,0.9000,traced
    1,2.5000,0.9000,marked
    2,5.0000,0.9500,bridged
    3,7.5000,1.0000,traced
    4,10.0000,,
    5,12.5000,,

    """
}

test "a thickness is marked only if both depths are, and bridged if either is" {
  (upper, lower, expected) = each(
    (Source.marked, Source.marked, Source.marked),
    (Source.marked, Source.traced, Source.traced),
    (Source.traced, Source.marked, Source.traced),
    (Source.marked, Source.bridged, Source.bridged),
    (Source.bridged, Source.marked, Source.bridged),
  )

  var thicknesses = [0; 2]
  subtract([code(2, upper), code(9, lower)], edit thicknesses)
  expect thicknesses[0] == code(7, expected)
}

// Layers that jitter and flicker, and are lost now and then.
fn check_against_plain(seed: Int, layers: Size, columns: Size, drill: Size, scale: Scale) {
  var rng = random.new(seed)
  marks = List<Size>.filled_by(layers, layer => 10 * layer + 4)
  found = List.filled_by(columns, _ => {
    marks.filter(_ => rng.chance(0.9)).map(row => Band(row + rng.below(3), 100, 0))
  })

  traced = tracing.trace_layers(found, 10 * layers, drill, marks, Limits { max_gap: 1 })
  for kept in [List.filled(columns, true), List.filled_by(columns, _ => rng.chance(0.3))] {
    for which in Table.all {
      expect written(which, traced, scale, 10 * layers, kept)
        == plainly_written(which, traced, scale, kept)
    }
  }
}

test "the tables match plainly written ones" (seed: u16, scale: Scale) {
  columns = 1 + Int(seed) % 41
  check_against_plain(seed, 1 + seed % 3, columns, Int(seed) / 3 % columns, scale)
}

test "no column is lost or repeated between pieces" {
  set_time_limit(120s)
  layers = 64
  side = piece_cells / layers + 3
  check_against_plain(1, layers, 2 * side, side, Scale { row_height: 10_000, column_width: 10_000 })
}
