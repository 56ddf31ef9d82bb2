// Depths that are known away from the drill site, which `--ties` gives.
import io
import random
import server/scenarios { run_command }
import ../bands { Smoothing }
import ../drawing { Stripe, drawn, file_of, glow, steady_pair, striped, tiny_profile }
import ../main {
  in_rows, refusal, results_of, table_lines, tied_summary, tiny, trace_with, with_files_in_pieces,
  with_survey, with_tiny_survey, write_ties,
}
import ../model
import ../padding
import ../profile { Profile }
import ../ties { Tie }

fn long_dropout() -> List<Stripe> {
  [Stripe { row: 12, end: 60 }, Stripe { row: 12, first: 130 }]
}

test "a tie past a long dropout is followed back to it" with scenarios {
  set_time_limit(120s)
  with_survey(striped(240, 24, long_dropout()), "A,0.6", () => {
    write_ties("A,200,0.6")
    expect trace_with("--ties t.csv --drill-column 10")
      == tied_summary("A      0.6      0       478   0        68       faded")
    expect table_lines("review.csv") == ["A,faded,61,128,122.0000,256.0000,0.6000"]
  })
}

test "a tie before the drill site only picks up its own layer" with scenarios {
  set_time_limit(120s)
  stripes = [
    Stripe { row: 12, first: 180 },
    Stripe { row: 30, first: 180 },
    Stripe { row: 18, end: 110 },
    Stripe { row: 36, end: 110 },
  ]

  with_survey(striped(240, 48, stripes), "A,0.6\nB,1.5", () => {
    write_ties("A,20,0.9")
    expect trace_with("--ties t.csv --drill-column 230") == tied_summary("""
      A      0.6      0       478   0        68       faded
      B      1.5      358     478   0        179      faded
      """)

    expect table_lines("review.csv") == [
      "B,faded,0,178,0.0000,356.0000,1.5000",
      "A,faded,111,178,222.0000,356.0000,0.6000",
    ]
  })
}

test "a layer that was lost by dimming is filled in from its tie" with scenarios {
  set_time_limit(120s)
  stripes = [
    Stripe { row: 12, end: 100, levels: [125, 107, 80, 68] },
    Stripe { row: 12, first: 100, levels: [83, 78, 69, 66] },
  ]
  with_survey(striped(240, 24, stripes), "A,0.6", () => {
    write_ties("A,200,0.6")
    expect trace_with("--ties t.csv --drill-column 10")
      == tied_summary("A      0.6      0       478   0        0        -")
    expect table_lines("review.csv").is_empty()
  })
}

test "ties carry a layer through a long dropout" with scenarios {
  set_time_limit(120s)
  with_survey(striped(240, 24, long_dropout()), "A,0.6", () => {
    write_ties("A,200,0.6\nA,95,0.6")
    expect trace_with("--ties t.csv --drill-column 10")
      == tied_summary("A      0.6      0       478   2        0        -")
    expect table_lines("review.csv") == [
      "A,bridged,61,94,122.0000,188.0000,0.6000",
      "A,bridged,96,128,192.0000,256.0000,0.6000",
    ]
  })
}

test "a tie on another band disagrees, and one within the search doesn't" with scenarios {
  set_time_limit(120s)
  stripes = [Stripe { row: 10 }, Stripe { row: 28 }, Stripe { row: 42 }]
  with_survey(striped(240, 56, stripes), "A,0.5\nB,1.4", () => {
    write_ties("B,150,2.1\nA,150,0.65")
    expect trace_with("--ties t.csv --drill-column 10") == tied_summary("""
      A      0.5      0       478   0        0        -
      B      1.4      0       478   0        0        disagrees
      """)

    expect table_lines("review.csv") == ["B,disagrees,11,150,22.0000,300.0000,1.4000"]
  })
}

test "a tie on another marked layer ends that layer" with scenarios {
  set_time_limit(120s)
  stripes = [Stripe { row: 10 }, Stripe { row: 24 }]
  with_survey(striped(240, 36, stripes), "A,0.5\nB,1.2", () => {
    write_ties("A,150,1.2")
    expect trace_with("--ties t.csv --drill-column 10") == tied_summary("""
      A      0.5      0       478   0        0        disagrees
      B      1.2      0       298   0        90       too_close
      """)

    expect table_lines("review.csv") == [
      "A,disagrees,11,150,22.0000,300.0000,0.5000",
      "B,too_close,150,239,300.0000,478.0000,1.2000",
    ]
  })
}

test "bad ties are refused by their layers' names, before anything is written" with scenarios {
  (tie_lines, message) = each(
    (
      "Y2019,150,1.2\nY2018,150,0.5",
      "layer Y2019 is marked above Y2018, but tied below it in column 150",
    ),
    ("Y2019,150,0.5\nY2017,150,1.2", "layer Y2017 is tied, but isn't marked"),
    ("Y2019,9,1\nY2018,9,1", "layers Y2019 and Y2018 are tied in the same row of column 9"),
    ("Y2018,9,1\nY2018,9,1.2", "layer Y2018 is tied twice in column 9"),
    ("Y2018,240,1", "layer Y2018 is tied outside the profile, in column 240"),
    ("Y2018,10,1.2", "layer Y2018 is tied in the drill site's column"),
  )

  stripes = [Stripe { row: 10 }, Stripe { row: 24 }]
  with_survey(striped(240, 36, stripes), "Y2019,0.5\nY2018,1.2", () => {
    write_ties(tie_lines)
    expect trace_with("--ties t.csv --drill-column 10") == refusal("t.csv: {message}")
    expect not io.exists("out")
  })
}

test "a file with no ties only adds a column to the summary" with scenarios {
  with_tiny_survey(() => {
    scenarios.write_file("t.csv", "layer,column,depth_m\n")
    tied = results_of("--drill-column 1 --max-gap 3 --ties t.csv", out: "tied")
    expect tied.files() == results_of("--drill-column 1 --max-gap 3").files()
    expect tied.printed == tied_summary("""
      new    0.5      0       18    1        0        -
      old    1.8      0       10    0        4        faded
      """)
  })
}

test "a file of ties needn't even have a header" with scenarios {
  set_time_limit(120s)
  with_survey(steady_pair(), "A,10\nB,24", () => {
    scenarios.write_file("t.csv", "")
    expect trace_with("--drill-column 25 --black 54 --ties t.csv", in_rows) == tied_summary("""
      A      10       0       99    0        0        -
      B      24       0       99    0        0        -
      """)
  })
}

test "a second file of ties is refused" with scenarios {
  second = each("--ties b.csv", "--ties=b.csv", "--ties a.csv")
  with_survey(drawn(80, 30, 126, (_, row) => 54 + glow(18.0, F64(row - 15))), "A,15", () => {
    scenarios.write_file("a.csv", "layer,column,depth_m\nA,40,15\n")
    scenarios.write_file("b.csv", "layer,column,depth_m\nA,70,15\n")
    result = trace_with("--drill-column 10 --ties a.csv {second}", in_rows)
    expect (result.exit_code, result.stdout) == (2, "")
    expect result.stderr.contains("--ties") and not result.stderr.contains("unknown")
    expect not io.exists("out")
  })
}

test "one file of ties is accepted, even beside another option that's repeated" with scenarios {
  with_tiny_survey(() => {
    write_ties("old,8,1.8")
    scenarios.write_file("--ties", tiny_profile())
    options = "{tiny} --ties=t.csv -o first -o out --drill-column 1"
    expect run_command("trace {options} -- --ties marks.csv").exit_code == 0
    expect table_lines("depths.csv")[8].ends_with("1.8000,marked")
  })
}

test "with any ties, the tables are the plain versions', however the profile is read" (seed: u32)
    with scenarios {
  set_time_limit(120s)
  var rng = random.new(seed)
  radar = Profile { columns: 24, rows: 16, levels: List.filled_by(384, _ => u8(rng.below(256))) }
  (drill, search) = (rng.below(24), rng.below(4))
  tied = List
    .filled_by(24, column => Tie { layer: rng.below(2), column, row: rng.below(16) })
    .filter(tie => tie.column != drill and rng.chance(0.2))
  found = padding.find_plainly(radar, Smoothing { reach: 1, max_tilt: 1 })
  answer = model.plain_tracing(found, 16, drill, [3, 12], 2, search, tied, reach: 1)
  depths = List.filled_by(24, column => {
    cells =
      answer.depths.map(layer => layer[column].map(at => "{at.row}.0000,{at.source}") else ",")
    "{column},{column}.0000,{cells.join(",")}"
  })

  review = answer.review.map(line => {
    columns = "{line.first},{line.last},{line.first}.0000,{line.last}.0000"
    "L{line.layer},{line.issue},{columns},{line.row}.0000"
  })

  tie_lines = tied.reversed().map(tie => "L{tie.layer},{tie.column},{tie.row}\n").join("")
  (pgm, ties_file) = (file_of(radar), "layer,column,depth_m\n{tie_lines}")
  files = [
    ("in.pgm", pgm[..]),
    ("marks.csv", "layer,depth_m\nL1,12\nL0,3".bytes),
    ("t.csv", ties_file.bytes),
  ]
  options = "--drill-column {drill} --max-gap 2 --search {search} --reach 1 --max-tilt 1"
    + (if rng.chance(0.3) { " --plain" } else { "" })
  with_files_in_pieces(files, () => {
    expect trace_with("--ties t.csv {options}", in_rows).exit_code == 0
    expect table_lines("depths.csv") == depths
    expect table_lines("review.csv") == review
  })
}
