import ./bands { Band }
import ./follow { Limits }

// The upper layer is bridged in column 2, and the lower one is lost after column 3.
fn report() -> Report {
  rows: List<List<Size>> = [[2, 20], [2, 20], [21], [2, 22], [3], [3]]
  found = rows.map(column => column.map(row => Band(row, brightness: 100, tilt: 0)))
  Report {
    tracing: tracing.trace_layers(found, 30, 1, [2, 20], Limits { max_gap: 1 }),
    marks: [Mark { name: "2012", row: 2 }, Mark { name: "=a,b", row: 20 }],
    scale: Scale { row_height: 0.05, column_width: 2.5 },
    rows: 30,
  }
}

test "depths have a line for each column" {
  var written = List<u8>()
  report().write_depths(bytes => written.extend(bytes))
  expect written.utf8_lossy() == """
    column,distance_m,2012_depth_m,2012_source,"'=a,b_depth_m","'=a,b_source"
    0,0.0000,0.1000,traced,1.0000,traced
    1,2.5000,0.1000,marked,1.0000,marked
    2,5.0000,0.1000,bridged,1.0500,traced
    3,7.5000,0.1000,traced,1.1000,traced
    4,10.0000,0.1500,traced,,
    5,12.5000,0.1500,traced,,

    """
}

test "thicknesses have a line for each column" {
  var written = List<u8>()
  report().write_thicknesses(bytes => written.extend(bytes))
  expect written.utf8_lossy() == """
    column,distance_m,"2012_to_=a,b_m","2012_to_=a,b_source"
    0,0.0000,0.9000,traced
    1,2.5000,0.9000,marked
    2,5.0000,0.9500,bridged
    3,7.5000,1.0000,traced
    4,10.0000,,
    5,12.5000,,

    """
}

test "the review has a line for each place" {
  expect report().review(report().tracing.places()) == """
    layer,issue,first_column,last_column,from_m,to_m,depth_m
    2012,bridged,2,2,5.0000,5.0000,0.1000
    "'=a,b","faded","4","5","10.0000","12.5000","1.1000"

    """
}

test "the summary has a line for each layer" {
  expect report().summary(report().tracing.places()) == """
    layer  depth_m  from_m  to_m  bridges  lost
    2012   0.1      0       12.5  1        -
    =a,b   1        0       7.5   0        faded

    """
}

test "no column is lost or repeated between pieces and batches" {
  columns = piece_size * batch_size + piece_size + 1
  found = List.filled(columns, List<Band>())
  long = Report { ..report(), tracing: tracing.trace_layers(found, 30, 0, [2, 20], Limits {}) }
  var written = List<u8>()
  long.write_depths(bytes => written.extend(bytes))
  text = written.utf8_lossy()
  expect text.lines()[1..].map(line => line.cut(',').0.to_int() else -1)
    == List.filled_by(columns, i => i)
}
