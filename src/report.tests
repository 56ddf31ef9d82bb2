import ./bands { Band }
import ./follow { Limits }

// The upper layer is bridged in column 2, and the lower one is lost after column 3.
fn report() -> Report {
  rows: List<List<Size>> = [[2, 20], [2, 20], [21], [2, 22], [3], [3]]
  found = rows.map(column => column.map(row => Band(row, brightness: 100, tilt: 0)))
  Report {
    tracing: tracing.trace_layers(found, 30, 1, [2, 20], Limits { max_gap: 1 }),
    marks: [Mark { name: "2012", row: 2 }, Mark { name: "=a,b", row: 20 }],
    scale: Scale { row_height: 0.05, column_width: 2.5 },
  }
}

test "the review has a line for each place" {
  expect report().review(report().tracing.places()) == """
    layer,issue,first_column,last_column,from_m,to_m,depth_m
    2012,bridged,2,2,5.0000,5.0000,0.1000
    "'=a,b","faded","4","5","10.0000","12.5000","1.1000"

    """
}

test "the summary has a line for each layer" {
  expect report().summary(report().tracing.places(), counts_missing: false, kept: none) == """
    layer  depth_m  from_m  to_m  bridges  lost
    2012   0.1      0       12.5  1        -
    =a,b   1        0       7.5   0        faded

    """
}

test "it can also count the missing columns, and the tables' lines" {
  kept = [true, true, false, false, false, true]
  expect report().summary(report().tracing.places(), counts_missing: true, kept: kept[..]) == """
    layer  depth_m  from_m  to_m  bridges  missing  lost
    2012   0.1      0       12.5  1        0        -
    =a,b   1        0       7.5   0        2        faded
    tables: 3 of 6 columns

    """
}
