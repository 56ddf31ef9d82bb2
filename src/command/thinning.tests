// The tables that `--every` thins.
import io
import random
import server/scenarios { CommandResult }
import ../drawing { drawn, steady_pair }
import ../main {
  Results, in_rows, results_of, summary_of, table_lines, tied_summary, tiny, trace_with,
  with_files_in_pieces, with_survey, with_tiny_survey, write_ties,
}

// Level layers in rows 6 and 18. Past 150 columns the lower is gone, and the upper may have a fade.
fn two_layers(columns: Size, has_fade: Bool = false) -> List<u8> {
  drawn(columns, 24, 255, (column, row) => {
    is_missing = if row < 12 { has_fade and 50 <= column < 80 } else { column >= 150 }
    if is_missing { 65 } else { [125, 107, 80, 68].get((row % 12 - 6).abs()) else 65 }
  })
}

test "thinned tables have a line every N columns, and the summary counts them" with scenarios {
  set_time_limit(120s)
  cases: List<(Size, Text, List<Int>)> = [
    (100, "--drill-column 25 --every 20", [0, 5, 25, 45, 65, 85, 99]),
    (100, "--drill-column 25 --every 1", List.filled_by(100, column => column)),
    (101, "--drill-column 40 --every 20", [0, 20, 40, 60, 80, 100]),
    (100, "--drill-column 25 --every 5000", [0, 25, 99]),
    (100, "--drill-column 99 --every 30", [0, 9, 39, 69, 99]),
  ]

  (columns, options, kept) = cases[each(0..5)]
  with_survey(two_layers(columns), "A,0.3\nB,0.9", () => {
    expect trace_with(options) == summary_of("""
      A      0.3      0       {2 * columns - 2}   0        -
      B      0.9      0       {2 * columns - 2}   0        -
      tables: {kept.size} of {columns} columns
      """)

    for name in ["depths.csv", "thickness.csv"] {
      expect table_lines(name).map(line => line.cut(',').0.to_int() else -1) == kept
    }
  })
}

test "a bridge between two lines is still counted and listed" with scenarios {
  set_time_limit(120s)
  with_survey(two_layers(240, has_fade: true), "A,0.3\nB,0.9", () => {
    expect trace_with("--drill-column 10 --every 100") == summary_of("""
      A      0.3      0       478   1        -
      B      0.9      0       300   0        faded
      tables: 5 of 240 columns
      """)

    expect table_lines("depths.csv") == [
      "0,0.0000,0.3000,traced,0.9000,traced",
      "10,20.0000,0.3000,marked,0.9000,marked",
      "110,220.0000,0.3000,traced,0.9000,traced",
      "210,420.0000,0.3000,traced,,",
      "239,478.0000,0.3000,traced,,",
    ]

    expect table_lines("review.csv") == [
      "A,bridged,51,78,102.0000,156.0000,0.3000",
      "B,faded,151,239,302.0000,478.0000,0.9000",
    ]
  })
}

test "a line stays where every layer is lost, and so does a tie's" with scenarios {
  with_tiny_survey(() => {
    scenarios.write_file("marks.csv", "layer,depth_m\nold,1.8\n")
    write_ties("old,3,1.8")
    printed = trace_with("--drill-column 1 --ties t.csv --every 6", tiny)
    expect printed.stdout.ends_with("\ntables: 5 of 10 columns\n")
    expect table_lines("depths.csv") == [
      "0,0.0000,1.8000,traced",
      "1,2.0000,1.8000,marked",
      "3,6.0000,1.8000,marked",
      "7,14.0000,,",
      "9,18.0000,,",
    ]
  })
}

test "a tie's column is counted with the plain version too" with scenarios {
  set_time_limit(120s)
  with_survey(steady_pair(), "A,10\nB,24", () => {
    write_ties("B,70,24")
    printed = trace_with("--drill-column 25 --ties t.csv --every 20 --plain", in_rows)
    expect printed == tied_summary("""
      A      10       0       99    0        0        -
      B      24       0       99    0        0        -
      tables: 8 of 100 columns
      """)
  })
}

test "an N that isn't a whole number of 1 or more is refused" with scenarios {
  spacing = each("0", "2.5", "-3", "ten", "--plain")
  with_tiny_survey(() => {
    result = trace_with("--drill-column 1 --every {spacing}", tiny)
    expect (result.exit_code, result.stdout) == (2, "")
    expect result.stderr.contains("--every") and not result.stderr.contains("unknown")
    expect not io.exists("out")
  })
}

// A table's header, and its lines for these columns.
fn lines_for(table_bytes: List<u8>?, columns: [Int]) -> List<u8> {
  text = (table_bytes else panic("no table")).utf8_lossy()
  lines = text.lines()
  concat([lines[0], "\n", columns.map(column => "{lines[1 + column]}\n").join("")])
}

test "thinning only leaves lines out of the two tables" (seed: u32) with scenarios {
  set_time_limit(120s)
  var rng = random.new(seed)
  columns = 1 + rng.below(20)
  (drill, spacing) = (rng.below(columns), 1 + rng.below(columns + 2))
  tie_chance = if rng.chance(0.5) { 0.15 } else { 0.0 }
  tied = List
    .filled_by(columns, column => column)
    .filter(column => column != drill and rng.chance(tie_chance))

  var kept = tied + [0, columns - 1]
  for step in 0..columns by spacing { kept.extend([drill - step, drill + step]) }
  kept = kept.filter(column => 0 <= column < columns).sorted()
  kept.dedup()

  radar = drawn(columns, 12, 255, (_, _) => rng.below(256))
  ties_file = "layer,column,depth_m\n" + tied.map(column => "a,{column},0.3\n").join("")
  files = [
    ("in.pgm", radar[..]),
    ("marks.csv", "layer,depth_m\na,0.2\nb,0.8\n".bytes),
    ("t.csv", ties_file.bytes),
  ]

  options = "--drill-column {drill} --max-gap 2"
    + (if tied.is_empty() { "" } else { " --ties t.csv" })
    + (if rng.chance(0.3) { " --plain" } else { "" })
  with_files_in_pieces(files, () => {
    whole = results_of(options, out: "whole")
    last_line = "tables: {kept.size} of {columns} columns\n"
    expect results_of("{options} --every {spacing}", out: "thin") == Results {
      ..whole,
      printed: CommandResult { stdout: whole.printed.stdout + last_line },
      depths: lines_for(whole.depths, kept),
      thicknesses: lines_for(whole.thicknesses, kept),
    }
  })
}
