// These tests run the real main on a simulated machine. This file has the helpers for that, and the
// tests of a run as a whole. Each other subject has a file in command/.
//
// A new test usually draws a profile with drawing.tests, puts it in `with_survey`, and calls
// `trace_with`. To compare one run with another, it calls `results_of`.
import random
import server/scenarios { CommandResult, read_file, read_file_bytes, run_command }
import ./drawing { file_of, long_fade, tiny_profile }
import ./model
import ./padding
import ./profile { Profile }

// Runs the scene on a machine that has the command, and these files.
pub fn with_files(files: [(Str, [u8])], scene: fn()) {
  scenarios.run(main, autostart: false, files: files, scene)
}

// The same, but even a small profile is read in pieces, as a large one is.
pub fn with_files_in_pieces(files: [(Str, [u8])], scene: fn()) {
  scenarios.run(main_in_pieces, autostart: false, files: files, scene)
}

fn main_in_pieces() -> u8 { run_arguments(most_held: 0) }

// The usual scene, which has in.pgm and marks.csv.
pub fn with_survey(radar: [u8], mark_lines: Str, scene: fn()) {
  marks_file = "layer,depth_m\n{mark_lines}\n"
  with_files([("in.pgm", radar), ("marks.csv", marks_file.bytes)], scene)
}

// The quickest scene, for a test that isn't about the picture. Trace it with `tiny`.
pub fn with_tiny_survey(scene: fn()) { with_survey(tiny_profile(), "new,0.5\nold,1.8", scene) }

pub fn write_ties(tie_lines: Str) {
  scenarios.write_file("t.csv", "layer,column,depth_m\n{tie_lines}\n")
}

// The scales to trace in. A profile of a few columns needs a smoothing to match.
const in_meters = "--row-height 0.05 --column-width 2"
pub const in_rows = "--row-height 1 --column-width 1"
pub const tiny = "--row-height 0.1 --column-width 2 --reach 1 --max-tilt 0"

// Runs `trace`, and returns what it printed.
pub fn trace_with(
  options: Str,
  scale: Str = in_meters,
  inputs: Str = "in.pgm marks.csv",
  out: Str = "out",
) -> CommandResult {
  run_command("trace {inputs} -o {out} {options} {scale}")
}

// All that a run left, to compare with another's.
pub data Results {
  printed: CommandResult,
  depths: List<u8>?,
  thicknesses: List<u8>?,
  review: List<u8>?,
  picture: List<u8>?,
}

pub fn Results.files(self) -> List<List<u8>?> { [@depths, @thicknesses, @review, @picture] }

// Traces a tiny profile with a picture, and reads back what that wrote.
pub fn results_of(options: Str, profile: Str = "in.pgm", out: Str = "out") -> Results {
  printed = trace_with("--picture {out}/layers.png {options}", tiny, "{profile} marks.csv", out)
  Results {
    printed,
    depths: read_file_bytes("{out}/depths.csv"),
    thicknesses: read_file_bytes("{out}/thickness.csv"),
    review: read_file_bytes("{out}/review.csv"),
    picture: read_file_bytes("{out}/layers.png"),
  }
}

// The lines under the header of a table in out/.
pub fn table_lines(name: Str) -> List<Text> {
  text = read_file("out/{name}") else panic("no table")
  text.lines()[1..].map(line => "{line}")
}

// What a run prints if it succeeds, if it succeeds with ties, and if it's refused.
pub fn summary_of(lines: Str) -> CommandResult {
  CommandResult { stdout: "layer  depth_m  from_m  to_m  bridges  lost\n{lines}\n" }
}

pub fn tied_summary(lines: Str) -> CommandResult {
  CommandResult { stdout: "layer  depth_m  from_m  to_m  bridges  missing  lost\n{lines}\n" }
}

pub fn refusal(message: Str) -> CommandResult {
  CommandResult { exit_code: 2, stderr: "icetrace: {message}\n" }
}

test "a profile is traced into three tables and a summary" with scenarios {
  with_tiny_survey(() => {
    summary = """
      layer  depth_m  from_m  to_m  bridges  lost
      new    0.5      0       18    1        -
      old    1.8      0       10    0        faded

      """

    expect trace_with("--drill-column 1 --max-gap 3", tiny) == CommandResult { stdout: summary }

    expect read_file("out/depths.csv") == """
      column,distance_m,new_depth_m,new_source,old_depth_m,old_source
      0,0.0000,0.5000,traced,1.8000,traced
      1,2.0000,0.5000,marked,1.8000,marked
      2,4.0000,0.5000,traced,1.8000,traced
      3,6.0000,0.5000,bridged,1.8000,traced
      4,8.0000,0.5000,bridged,1.8000,traced
      5,10.0000,0.5000,bridged,1.8000,traced
      6,12.0000,0.5000,traced,,
      7,14.0000,0.5000,traced,,
      8,16.0000,0.5000,traced,,
      9,18.0000,0.5000,traced,,

      """

    expect read_file("out/review.csv") == """
      layer,issue,first_column,last_column,from_m,to_m,depth_m
      new,bridged,3,5,6.0000,10.0000,0.5000
      old,faded,6,9,12.0000,18.0000,1.8000

      """

    expect read_file("out/thickness.csv")?.contains("\n5,10.0000,1.3000,bridged\n6,12.0000,,\n")
      == true
  })
}

// No claim says that the tracer is given the options that the user chose.
test "with any options, depths.csv has the plain versions' depths" (seed: u32) with scenarios {
  set_time_limit(120s)
  var rng = random.new(seed)
  radar = Profile { columns: 16, rows: 16, levels: List.filled_by(256, _ => u8(rng.below(256))) }
  (reach, max_tilt, min_consistency) = (1 + rng.below(3), rng.below(3), rng.below(80))
  (drill, max_gap, search) = (rng.below(16), reach + 1 + rng.below(3), rng.below(5))
  found = padding.find_plainly(radar, Smoothing { reach, max_tilt, min_consistency })
  answer = model.plain_tracing(found, 16, drill, [3, 12], max_gap, search, reach: reach)
  expected = List.filled_by(16, column => {
    cells =
      answer.depths.map(layer => layer[column].map(at => "{at.row}.0000,{at.source}") else ",")
    "{column},{2 * column}.0000,{cells.join(",")}"
  })

  options = "--drill-column {drill} --max-gap {max_gap} --search {search} --reach {reach}"
    + " --max-tilt {max_tilt} --min-consistency {min_consistency}"
  with_survey(file_of(radar), "b,12\na,3", () => {
    expect trace_with(options, "--row-height 1 --column-width 2").exit_code == 0
    expect table_lines("depths.csv") == expected
  })
}

test "bad input is refused before anything is written" with scenarios {
  with_tiny_survey(() => {
    expect trace_with("--drill-column 1", tiny, inputs: "x marks.csv")
      == refusal("\"x\": no such file or folder")
    expect trace_with("--drill-column 1", tiny, inputs: "marks.csv marks.csv")
      == refusal("marks.csv: it isn't a binary PGM picture, which starts with P5")
    expect trace_with("--drill-column 10", tiny)
      == refusal("--drill-column is past the profile's last column, 9")
    expect trace_with("--drill-column 1", "--row-height 0.05 --column-width 1")
      == refusal("marks.csv: layer old is marked outside the profile")
    expect trace_with("--drill-column 1", "--row-height 0 --column-width 1").exit_code == 2
    expect read_file("out/depths.csv") is none
  })
}

test "an option that's repeated has its last value" with scenarios {
  set_time_limit(120s)
  with_survey(long_fade(), "A,12", () => {
    expect trace_with("--drill-column 20 --max-gap 20 --max-gap 70", in_rows)
      == summary_of("A      12       0       199   1        -")
  })
}
