// Records in black padding.
import server/scenarios
import ../drawing { drawn, glow }
import ../main { in_rows, summary_of, table_lines, trace_with, with_survey }

test "a mark on the edge of black padding below the record has no echo" with scenarios {
  set_time_limit(120s)
  radar = drawn(120, 45, 126, (_, row) => {
    if row >= 30 { 32 } else { 54 + glow(18.0, F64(row - 18)) }
  })

  with_survey(radar, "A,18\nB,28", () => {
    expect trace_with("--drill-column 60 --black 32", in_rows) == summary_of("""
      A      18       0       119   0        -
      B      28       60      60    0        faded, faded
      """)
  })
}

test "nor has one on a moving edge above the record" with scenarios {
  set_time_limit(120s)
  radar = drawn(120, 45, 126, (column, row) => {
    if row < 10 + column / 30 { 32 } else { 54 + glow(18.0, F64(row - 26)) }
  })

  with_survey(radar, "A,13\nB,26", () => {
    expect trace_with("--drill-column 60 --black 32", in_rows) == summary_of("""
      A      13       60      60    0        faded, faded
      B      26       0       119   0        -
      """)
  })
}

test "a layer that sinks into black padding is ended there" with scenarios {
  set_time_limit(120s)
  radar = drawn(330, 60, 255, (column, row) => {
    if row >= 55 { 0 } else { 60 + glow(50.0, F64(row - 30) - F64(column) / 10.0) }
  })

  with_survey(radar, "A,32", () => {
    expect trace_with("--drill-column 20 --max-tilt 2", in_rows).exit_code == 0
    [line] = table_lines("review.csv") else panic("expected one line in the review")
    [_, "faded", first, "329", ..] = line.split(',').list() else panic("it wasn't ended: {line}")
    expect 190 <= (first.to_int() else 0) <= 270
  })
}
