// These tests run the real main on a simulated machine.
import server/scenarios { CommandResult, read_file, run_command }

// Two level layers. The upper has a gap of 3 columns, and the lower stops after column 5.
fn small_profile() -> List<u8> {
  var file = copy "P5 10 24 255\n".bytes
  for row in 0..24 {
    line = match row {
      5 => "zzz   zzzz"
      18 => "zzzzzz    "
      else => "          "
    }

    file.extend(line)
  }

  file
}

fn with_tool(scene: fn()) {
  marks_file = copy "layer,depth_m\nnew,0.5\nold,1.8\n".bytes
  files = [("in.pgm", small_profile()), ("marks.csv", marks_file), ("review.csv", marks_file)]
  scenarios.run(main, autostart: false, files: files.map(file => (file.0, file.1[..])), scene)
}

const site = "--row-height 0.1 --column-width 2 --reach 1 --max-tilt 0"

fn trace_with(arguments: Str) -> CommandResult { run_command("trace {arguments} {site}") }

fn refusal(message: Str) -> CommandResult {
  CommandResult { exit_code: 2, stderr: "icetrace: {message}\n" }
}

test "a profile is traced into three tables and a summary" with scenarios {
  with_tool(() => {
    summary = """
      layer  depth_m  from_m  to_m  bridges  lost
      new    0.5      0       18    1        -
      old    1.8      0       10    0        faded

      """

    expect trace_with("in.pgm marks.csv -o out --drill-column 1 --max-gap 3")
      == CommandResult { stdout: summary }

    expect read_file("out/depths.csv") == """
      column,distance_m,new_depth_m,new_source,old_depth_m,old_source
      0,0.0000,0.5000,traced,1.8000,traced
      1,2.0000,0.5000,marked,1.8000,marked
      2,4.0000,0.5000,traced,1.8000,traced
      3,6.0000,0.5000,bridged,1.8000,traced
      4,8.0000,0.5000,bridged,1.8000,traced
      5,10.0000,0.5000,bridged,1.8000,traced
      6,12.0000,0.5000,traced,,
      7,14.0000,0.5000,traced,,
      8,16.0000,0.5000,traced,,
      9,18.0000,0.5000,traced,,

      """

    expect read_file("out/review.csv") == """
      layer,issue,first_column,last_column,from_m,to_m,depth_m
      new,bridged,3,5,6.0000,10.0000,0.5000
      old,faded,6,9,12.0000,18.0000,1.8000

      """

    expect read_file("out/thickness.csv")?.contains("\n5,10.0000,1.3000,bridged\n6,12.0000,,\n")
      == true
  })
}

test "bad input is refused before anything is written" with scenarios {
  with_tool(() => {
    expect trace_with("x marks.csv -o out --drill-column 1")
      == refusal("\"x\": no such file or folder")
    expect trace_with("marks.csv marks.csv -o out --drill-column 1")
      == refusal("marks.csv: it isn't a binary PGM picture, which starts with P5")
    expect trace_with("in.pgm marks.csv -o out --drill-column 10")
      == refusal("--drill-column is past the profile's last column, 9")
    expect run_command(
      "trace in.pgm marks.csv -o out --drill-column 1 --row-height 0.05 --column-width 1"
    ) == refusal("marks.csv: layer old is marked outside the profile")
    expect run_command(
      "trace in.pgm marks.csv -o out --drill-column 1 --row-height 0 --column-width 1"
    ).exit_code == 2
    expect read_file("out/depths.csv") is none
  })
}

test "the results never overwrite an input" with scenarios {
  with_tool(() => {
    expect trace_with("in.pgm review.csv -o . --drill-column 1")
      == refusal("review.csv: the results would overwrite it")
    expect trace_with("in.pgm marks.csv -o out --picture in.pgm --drill-column 1")
      == refusal("in.pgm: the results would overwrite it")
    expect read_file("review.csv") == read_file("marks.csv")
  })
}

test "results that can't be written end the command with 3" with scenarios {
  with_tool(() => {
    result = trace_with("in.pgm marks.csv -o marks.csv --drill-column 1")
    expect (result.exit_code, result.stdout) == (3, "")
  })
}

test "a sample can be traced with the options that it prints" with scenarios {
  with_tool(() => {
    options = "--drill-column 2 --row-height 0.0500 --column-width 2.0000"
    expect run_command("sample -o demo --columns 8 --rows 70")
      == CommandResult { stdout: "trace it with {options}\n" }
    expect read_file("demo/marks.csv") == "layer,depth_m\nL1,1.5500\n"
    result = run_command("trace demo/profile.pgm demo/marks.csv -o out {options} --max-tilt 1")
    expect result.stdout.ends_with("L1     1.55     0       14    0        -\n")
  })
}
