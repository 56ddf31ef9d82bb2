// A layer beside others, which it mustn't come out on.
import server/scenarios { read_file }
import ../drawing { Stripe, drawn, glow, striped }
import ../main {
  in_rows, summary_of, table_lines, tied_summary, trace_with, with_survey, write_ties,
}

// The marked layer stops for good in column 40, and the one 5 rows below it never fades.
test "a layer that's gone isn't picked up again on an unmarked neighbor" with scenarios {
  stripes = [
    Stripe { row: 10, end: 40, levels: [115, 100] },
    Stripe { row: 15, levels: [115, 100] },
  ]
  with_survey(striped(100, 26, stripes), "L1,0.50", () => {
    expect trace_with("--drill-column 10").stdout.ends_with("0        faded\n")
    expect read_file("out/depths.csv")?.contains("0.7500") == false
  })
}

// Three layers 10 rows apart, of which the outer two are four times as bright. All are missing from
// column 100 up to `back`, and the middle one up to `dim_back`.
fn dim_between_bright(tilt: F64, back: Int, dim_back: Int) -> List<u8> {
  drawn(260, 64, 126, (column, row) => {
    below = F64(row) - tilt * F64(column)
    outer = if 100 <= column < back {
      0
    } else {
      glow(60.0, below - 20.0) + glow(60.0, below - 40.0)
    }

    33 + outer + if 100 <= column < dim_back { 0 } else { glow(15.0, below - 30.0) }
  })
}

// Whether every depth of the layer in this cell of depths.csv is within 2 rows of a straight line.
fn keeps_to(cell: Size, start: F64, tilt: F64) -> Bool {
  table_lines("depths.csv").all(line => {
    cells = line.split(',').list()
    row = cells[cell].to_float() else return true
    (row - start - tilt * (cells[0].to_float() else panic("no column"))).abs() <= 2.0
  })
}

test "a dim layer between bright ones comes back from a dropout as itself" with scenarios {
  set_time_limit(120s)
  with_survey(dim_between_bright(0.05, 128, 128), "A,21\nB,31\nC,41", () => {
    expect trace_with("--drill-column 20", in_rows) == summary_of("""
      A      21       0       259   1        -
      B      31       0       259   1        -
      C      41       0       259   1        -
      """)

    expect keeps_to(2, 20.0, 0.05) and keeps_to(4, 30.0, 0.05) and keeps_to(6, 40.0, 0.05)
  })
}

test "a dim layer between unmarked bright ones arrives at its tie" with scenarios {
  set_time_limit(120s)
  with_survey(dim_between_bright(0.05, 128, 128), "B,31", () => {
    write_ties("B,220,41")
    expect trace_with("--drill-column 20 --ties t.csv", in_rows)
      == tied_summary("B      31       0       259   1        0        -")
    expect keeps_to(2, 30.0, 0.05)
  })
}

test "a dim layer that's gone doesn't come back on a bright neighbor" with scenarios {
  set_time_limit(120s)
  with_survey(dim_between_bright(0.0, 124, 260), "B,30", () => {
    expect trace_with("--drill-column 20", in_rows)
      == summary_of("B      30       0       100   0        faded")
  })
}
