// Layers that fade, and are bridged or ended.
import server/scenarios { read_file }
import ../drawing { drawn, glow }
import ../main { in_rows, summary_of, table_lines, trace_with, with_survey }

// One straight layer with no noise, which starts in row 10 and is missing from `first` to `last`.
fn clean_profile(columns: Size, rows: Size, first: Int, last: Int, eighths: Int = 0) -> List<u8> {
  drawn(columns, rows, 255, (column, row) => {
    distance = (row - 10 - column * eighths / 8).abs()
    if first <= column <= last { 65 } else { [115, 100].get(distance) else 65 }
  })
}

test "a level layer is bridged across a short fade" with scenarios {
  with_survey(clean_profile(160, 20, 66, 95), "L1,0.50", () => {
    expect trace_with("--drill-column 10") == summary_of("L1     0.5      0       318   1        -")
  })
}

test "a sloping layer is bridged across a short fade" with scenarios {
  with_survey(clean_profile(130, 85, 62, 91, eighths: 4), "L1,0.75", () => {
    expect trace_with("--drill-column 10") == summary_of("L1     0.75     0       258   1        -")
  })
}

test "a short fade is bridged going backward" with scenarios {
  with_survey(clean_profile(160, 20, 61, 94), "L1,0.50", () => {
    expect trace_with("--drill-column 150")
      == summary_of("L1     0.5      0       318   1        -")
  })
}

test "a sloping layer is bridged both ways from a mark in its fade" with scenarios {
  with_survey(clean_profile(130, 85, 62, 91, eighths: 4), "L1,2.40", () => {
    expect trace_with("--drill-column 76") == summary_of("L1     2.4      0       258   2        -")
  })
}

test "a level layer doesn't leave the profile in a long fade" with scenarios {
  with_survey(clean_profile(160, 20, 66, 125), "L1,0.50", () => {
    expect trace_with("--drill-column 10")
      == summary_of("L1     0.5      0       132   0        faded")
  })
}

test "an allowed gap that the smoothing would hide is refused" with scenarios {
  max_gap = each(0, 5, 12)
  with_survey(clean_profile(80, 20, 40, 52), "L1,0.50", () => {
    result = trace_with("--drill-column 10 --max-gap {max_gap}")
    expect (result.exit_code, result.stdout) == (2, "")
    expect result.stderr.contains("raise --max-gap or lower --reach")
    expect read_file("out/depths.csv") is none
  })
}

test "an allowed gap just over the reach is accepted" with scenarios {
  with_survey(clean_profile(80, 20, 80, 80), "L1,0.50", () => {
    expect trace_with("--drill-column 10 --max-gap 13")
      == summary_of("L1     0.5      0       158   0        -")
  })
}

test "a small allowed gap ends a layer if the reach is smaller still" with scenarios {
  with_survey(clean_profile(80, 20, 40, 52), "L1,0.50", () => {
    expect trace_with("--drill-column 10 --max-gap 5 --reach 3 --max-tilt 0")
      == summary_of("L1     0.5      0       78    0        faded")
  })
}

// One straight layer with soft edges and no noise, which is missing from `first` to `last`.
fn soft_profile(
  rows: Size,
  start: F64,
  tilt: F64,
  strength: F64,
  first: Int,
  last: Int,
) -> List<u8> {
  drawn(170, rows, 255, (column, row) => {
    distance = F64(row) - start - tilt * F64(column)
    65 + if first <= column <= last { 0 } else { glow(strength, distance, spread: 2.88) }
  })
}

test "a long reach doesn't end a level layer in a short fade" with scenarios {
  set_time_limit(120s)
  with_survey(soft_profile(38, 12.5, 0.08, 50.0, 80, 109), "L1,0.65", () => {
    expect trace_with("--drill-column 10 --reach 20")
      == summary_of("L1     0.65     0       338   1        -")
  })
}

test "a long reach doesn't end a rising layer in a short fade" with scenarios {
  set_time_limit(120s)
  with_survey(soft_profile(74, 61.75, -0.29, 30.0, 97, 131), "L1,2.95", () => {
    expect trace_with("--drill-column 10 --reach 24")
      == summary_of("L1     2.95     0       338   1        -")
  })
}

test "a long reach doesn't lead a bridge astray" with scenarios {
  set_time_limit(120s)
  with_survey(soft_profile(100, 87.6, -0.44, 50.0, 82, 117), "L1,4.15", () => {
    expect trace_with("--drill-column 10 --reach 24")
      == summary_of("L1     4.15     0       338   1        -")
    for column, line in table_lines("depths.csv") {
      [_, _, meters, "bridged"] = line.split(',').list() else continue
      row = (meters.to_float() else panic("no depth")) / 0.05
      expect (row - (87.6 - 0.44 * F64(column))).abs() <= 2.0
    }
  })
}

// Five noisy layers that sink a row in 10 columns, and are all missing in columns 70 to 105.
const dropout: [u8] = embed "../../test/dropout.pgm"

test "after a dropout, each layer comes back on its own band" with scenarios {
  set_time_limit(120s)
  with_survey(dropout, "L1,0.80\nL2,1.70\nL3,2.60\nL4,3.50\nL5,4.40", () => {
    expect trace_with("--drill-column 10").exit_code == 0
    depths = table_lines("depths.csv")
    expect depths[88].count("bridged") == 5
    expect depths[180]
      == "180,360.0000,1.6500,traced,2.5500,traced,3.4500,traced,4.3500,traced,5.2500,traced"
  })
}

test "a layer that sinks out of the profile has left it, and hasn't faded" with scenarios {
  set_time_limit(120s)
  radar = drawn(120, 36, 126, (column, row) => {
    54 + glow(24.0, F64(row - 10)) + glow(24.0, F64(row - 20) - F64(column) / 4.0)
  })

  with_survey(radar, "A,10\nB,25", () => {
    expect trace_with("--drill-column 20", in_rows) == summary_of("""
      A      10       0       119   0        -
      B      25       0       59    0        left_profile
      """)
  })
}
