// These tests run the real main on a simulated machine. This file has the helpers for that, and the
// tests of a plain run. Each other subject has a file in command/, and drawing.tests makes
// profiles.
import file_details
import random
import sim
import tasks
import server/scenarios { CommandResult, read_file, read_file_bytes, run_command }
import ./drawing { drawn, file_of, tiny_profile }
import ./model
import ./padding
import ./profile { Profile }

// Runs the scene on a machine that has the command, and these files.
pub fn with_files(files: [(Str, [u8])], scene: fn()) {
  scenarios.run(main, autostart: false, files: files, scene)
}

// The same, but even a small profile is read in pieces, as a large one is.
pub fn with_files_in_pieces(files: [(Str, [u8])], scene: fn()) {
  scenarios.run(main_in_pieces, autostart: false, files: files, scene)
}

fn main_in_pieces() -> u8 { run_arguments(most_held: 0) }

// The usual scene, which has in.pgm and marks.csv.
pub fn with_survey(radar: [u8], mark_lines: Str, scene: fn()) {
  marks_file = "layer,depth_m\n{mark_lines}\n"
  with_files([("in.pgm", radar), ("marks.csv", marks_file.bytes)], scene)
}

// The quickest scene, for a test that isn't about the picture. Trace it with `tiny`.
pub fn with_tiny_survey(scene: fn()) { with_survey(tiny_profile(), "new,0.5\nold,1.8", scene) }

pub fn write_ties(tie_lines: Str) {
  scenarios.write_file("t.csv", "layer,column,depth_m\n{tie_lines}\n")
}

// The scales to trace in. A profile of a few columns needs a smoothing to match.
const in_meters = "--row-height 0.05 --column-width 2"
pub const in_rows = "--row-height 1 --column-width 1"
pub const tiny = "--row-height 0.1 --column-width 2 --reach 1 --max-tilt 0"

// Runs `trace`, and returns what it printed.
pub fn trace_with(
  options: Str,
  scale: Str = in_meters,
  inputs: Str = "in.pgm marks.csv",
  out: Str = "out",
) -> CommandResult {
  run_command("trace {inputs} -o {out} {options} {scale}")
}

// All that a run left, to compare with another's.
pub data Results {
  printed: CommandResult,
  depths: List<u8>?,
  thicknesses: List<u8>?,
  review: List<u8>?,
  picture: List<u8>?,
}

pub fn Results.files(self) -> List<List<u8>?> { [@depths, @thicknesses, @review, @picture] }

// Traces a tiny profile with a picture, and reads back what that wrote.
pub fn results_of(options: Str, profile: Str = "in.pgm", out: Str = "out") -> Results {
  printed = trace_with("--picture {out}/layers.png {options}", tiny, "{profile} marks.csv", out)
  Results {
    printed,
    depths: read_file_bytes("{out}/depths.csv"),
    thicknesses: read_file_bytes("{out}/thickness.csv"),
    review: read_file_bytes("{out}/review.csv"),
    picture: read_file_bytes("{out}/layers.png"),
  }
}

// The lines under the header of a table in out/.
pub fn table_lines(name: Str) -> List<Text> {
  text = read_file("out/{name}") else panic("no table")
  text.lines()[1..].map(line => "{line}")
}

// What a run prints if it succeeds, if it succeeds with ties, and if it's refused.
pub fn summary_of(lines: Str) -> CommandResult {
  CommandResult { stdout: "layer  depth_m  from_m  to_m  bridges  lost\n{lines}\n" }
}

pub fn tied_summary(lines: Str) -> CommandResult {
  CommandResult { stdout: "layer  depth_m  from_m  to_m  bridges  missing  lost\n{lines}\n" }
}

pub fn refusal(message: Str) -> CommandResult {
  CommandResult { exit_code: 2, stderr: "icetrace: {message}\n" }
}

test "a profile is traced into three tables and a summary" with scenarios {
  with_tiny_survey(() => {
    summary = """
      layer  depth_m  from_m  to_m  bridges  lost
      new    0.5      0       18    1        -
      old    1.8      0       10    0        faded

      """

    expect trace_with("--drill-column 1 --max-gap 3", tiny) == CommandResult { stdout: summary }

    expect read_file("out/depths.csv") == """
      column,distance_m,new_depth_m,new_source,old_depth_m,old_source
      0,0.0000,0.5000,traced,1.8000,traced
      1,2.0000,0.5000,marked,1.8000,marked
      2,4.0000,0.5000,traced,1.8000,traced
      3,6.0000,0.5000,bridged,1.8000,traced
      4,8.0000,0.5000,bridged,1.8000,traced
      5,10.0000,0.5000,bridged,1.8000,traced
      6,12.0000,0.5000,traced,,
      7,14.0000,0.5000,traced,,
      8,16.0000,0.5000,traced,,
      9,18.0000,0.5000,traced,,

      """

    expect read_file("out/review.csv") == """
      layer,issue,first_column,last_column,from_m,to_m,depth_m
      new,bridged,3,5,6.0000,10.0000,0.5000
      old,faded,6,9,12.0000,18.0000,1.8000

      """

    expect read_file("out/thickness.csv")?.contains("\n5,10.0000,1.3000,bridged\n6,12.0000,,\n")
      == true
  })
}

// No claim says that the tracer is given the options that the user chose.
test "with any options, depths.csv has the plain versions' depths" (seed: u32) with scenarios {
  set_time_limit(120s)
  var rng = random.new(seed)
  radar = Profile { columns: 16, rows: 16, levels: List.filled_by(256, _ => u8(rng.below(256))) }
  (reach, max_tilt, min_consistency) = (1 + rng.below(3), rng.below(3), rng.below(80))
  (drill, max_gap, search) = (rng.below(16), reach + 1 + rng.below(3), rng.below(5))
  found = padding.find_plainly(radar, Smoothing { reach, max_tilt, min_consistency })
  answer = model.plain_tracing(found, 16, drill, [3, 12], max_gap, search, reach: reach)
  expected = List.filled_by(16, column => {
    cells =
      answer.depths.map(layer => layer[column].map(at => "{at.row}.0000,{at.source}") else ",")
    "{column},{2 * column}.0000,{cells.join(",")}"
  })

  options = "--drill-column {drill} --max-gap {max_gap} --search {search} --reach {reach}"
    + " --max-tilt {max_tilt} --min-consistency {min_consistency}"
  with_survey(file_of(radar), "b,12\na,3", () => {
    expect trace_with(options, "--row-height 1 --column-width 2").exit_code == 0
    expect table_lines("depths.csv") == expected
  })
}

test "bad input is refused before anything is written" with scenarios {
  with_tiny_survey(() => {
    expect trace_with("--drill-column 1", tiny, inputs: "x marks.csv")
      == refusal("\"x\": no such file or folder")
    expect trace_with("--drill-column 1", tiny, inputs: "marks.csv marks.csv")
      == refusal("marks.csv: it isn't a binary PGM picture, which starts with P5")
    expect trace_with("--drill-column 10", tiny)
      == refusal("--drill-column is past the profile's last column, 9")
    expect trace_with("--drill-column 1", "--row-height 0.05 --column-width 1")
      == refusal("marks.csv: layer old is marked outside the profile")
    expect trace_with("--drill-column 1", "--row-height 0 --column-width 1").exit_code == 2
    expect read_file("out/depths.csv") is none
  })
}

test "the results never overwrite an input" with scenarios {
  with_tiny_survey(() => {
    scenarios.write_file("review.csv", "layer,depth_m\nnew,0.5\nold,1.8\n")
    expect trace_with("--drill-column 1", tiny, inputs: "in.pgm review.csv", out: ".")
      == refusal("review.csv: the results would overwrite it")
    expect trace_with("--picture in.pgm --drill-column 1", tiny)
      == refusal("in.pgm: the results would overwrite it")
    expect read_file("review.csv") == read_file("marks.csv")
  })
}

test "the picture can't replace a table" with scenarios {
  with_tiny_survey(() => {
    expect trace_with("--picture out/depths.csv --drill-column 1", tiny)
      == refusal("out/depths.csv: another result would overwrite it")
  })
}

test "the picture can't reach the profile through a folder that's yet to be made" with scenarios {
  with_tiny_survey(() => {
    printed = trace_with("--picture out/../in.pgm --drill-column 1", tiny)
    expect printed == refusal("in.pgm: the results would overwrite it")
    expect read_file_bytes("in.pgm") == tiny_profile()
  })
}

test "results that can't be written end the command with 3" with scenarios {
  with_tiny_survey(() => {
    result = trace_with("--drill-column 1", tiny, out: "marks.csv")
    expect (result.exit_code, result.stdout) == (3, "")
  })
}

test "a sample can be traced with the options that it prints" with scenarios {
  with_tiny_survey(() => {
    options = "--drill-column 2 --row-height 0.0500 --column-width 2.0000"
    expect run_command("sample -o demo --columns 8 --rows 70")
      == CommandResult { stdout: "trace it with {options}\n" }
    expect read_file("demo/marks.csv") == "layer,depth_m\nL1,1.5500\n"
    result = run_command("trace demo/profile.pgm demo/marks.csv -o out {options} --max-tilt 1")
    expect result.stdout.ends_with("L1     1.55     0       14    0        -\n")
  })
}

test "a sample doesn't replace a real survey" with scenarios {
  with_tiny_survey(() => {
    scenarios.write_file("profile.pgm", tiny_profile())
    expect run_command("sample -o . --columns 8 --rows 70")
      == refusal("./profile.pgm: the sample would overwrite it")
    expect read_file_bytes("profile.pgm") == tiny_profile()
    expect read_file("marks.csv") == "layer,depth_m\nnew,0.5\nold,1.8\n"
  })
}

type Origin = nobody | sample | user

test "a sample is written exactly if it replaces nothing, or an earlier sample" with scenarios {
  origins = [each(Origin.all), each(Origin.all)]
  names: List<Text> = ["demo/profile.pgm", "demo/marks.csv"]
  own = [tiny_profile(), copy "layer,depth_m\nmelt,1.5\n".bytes]
  with_tiny_survey(() => {
    expect run_command("sample -o demo --columns 40 --rows 100").exit_code == 0
    for i, name in names {
      match origins[i] {
        :nobody => scenarios.remove_file(name)
        :sample => {}
        :user => scenarios.write_file(name, own[i])
      }
    }

    before = names.map(name => read_file_bytes(name))
    is_free = origins == [:nobody, :nobody] or origins == [:sample, :sample]
    expect run_command("sample -o demo --columns 8 --rows 70").exit_code
      == if is_free { 0 } else { 2 }
    for i, name in names { expect (read_file_bytes(name) != before[i]) == is_free }
  })
}

// Two level layers, `sunk` rows below their marks. Its size doesn't depend on the arguments.
fn version(sunk: Size, white: u8) -> List<u8> {
  drawn(4, 12, white, (_, row) => if row - sunk is 2 | 8 { white } else { 10 + sunk })
}

// `cp -p` puts a file's time back. A whiter version looks damaged under the first one's header.
type Change = same_size | time_put_back | whiter | moved_away

fn change_profile(change: Change, later: [u8]) {
  if change is :moved_away { return io.rename("in.pgm", "elsewhere.pgm") }

  before = file_details.metadata("in.pgm", true) else panic("it was just written")
  io.open_to_write("in.pgm").write_at(0, later)
  if change is :time_put_back {
    file_details.set_times("in.pgm", before.modified, before.accessed)
  }
}

// That includes the moments between the tables and the picture.
test "whenever a profile changes, all the results are of one version" with scenarios {
  set_time_limit(120s)
  change = each(Change.all)
  (earlier, later) = (version(0, 200), version(1, if change is :whiter { 250 } else { 200 }))
  marks_file = "layer,depth_m\nnew,0.2\nold,0.8\n"
  files = [("earlier.pgm", earlier[..]), ("later.pgm", later[..]), ("marks.csv", marks_file.bytes)]
  with_files_in_pieces(files, () => {
    of_earlier = results_of("--drill-column 1", profile: "earlier.pgm", out: "earlier")
    of_later = results_of("--drill-column 1", profile: "later.pgm", out: "later")
    expect of_earlier.printed.exit_code == 0 and of_later.printed.exit_code == 0
    expect of_earlier.depths != of_later.depths and of_earlier.picture != of_later.picture

    // The first operation opens the profile.
    var operation = 2, later_runs = 0
    loop {
      io.save("in.pgm", earlier)
      _ = tasks.sleep(1s)
      (results, changed) = sim.pause_at_file_operation(
        operation,
        1m,
        () => results_of("--drill-column 1", out: "out{operation}"),
        _ => change_profile(change, later),
      )

      expect results == of_earlier or results == of_later
      if results == of_later { later_runs += 1 }
      if changed is none { break }
      operation += 1
    }

    expect (later_runs > 0) == (change is not :moved_away)
  })
}

// The upper layer's gap is bridged in the earlier run, and ends it in the later one.
const earlier_run = "--drill-column 1 --max-gap 3"
const later_run = "--drill-column 1 --max-gap 2"

test "new depths never stand beside an earlier run's review" with scenarios {
  set_time_limit(120s)
  with_tiny_survey(() => {
    var operation = 1
    loop {
      earlier = results_of(earlier_run)
      (_, seen) = sim.pause_at_file_operation(
        operation,
        1m,
        () => results_of(later_run),
        _ => (read_file_bytes("out/depths.csv"), read_file_bytes("out/review.csv")),
      )

      (depths, review) = seen else break
      expect depths == earlier.depths or review != earlier.review
      operation += 1
    }
  })
}

type Mishap = kill | power_loss | disk_error

test "however a run is cut short, the results that are left are of one run" with scenarios {
  set_time_limit(120s)
  mishap = each(Mishap.all)
  with_tiny_survey(() => {
    later = results_of(later_run, out: "later")
    var operation = 1
    loop {
      earlier = results_of(earlier_run)
      expect earlier.printed.exit_code == 0
      (left, struck) = sim.pause_at_file_operation(
        operation,
        1m,
        () => results_of(later_run),
        caller => match mishap {
          :kill => sim.kill(caller)
          :power_loss => scenarios.power_loss()
          :disk_error => scenarios.set_disk_fault(:error, optional: true)
        },
      )

      if left.printed.exit_code == 0 { expect left.files() == later.files() }
      expect [earlier, later].any(whole => every i, file in left.files() {
        file == whole.files()[i] or file?.size == 0
      })

      if struck is none { break }
      scenarios.set_disk_fault(:ok)
      operation += 1
    }
  })
}

test "two runs into one folder take turns" with scenarios {
  set_time_limit(120s)
  command = "trace in.pgm marks.csv -o out --picture out/layers.png {tiny}"
  with_tiny_survey(() => {
    scenarios.check_concurrent("{command} {earlier_run}", "{command} {later_run}")
  })
}

test "the results never overwrite the ties" with scenarios {
  name = each("depths.csv", "thickness.csv", "layers.png")
  with_tiny_survey(() => {
    scenarios.write_file(name, "layer,column,depth_m\nold,8,1.8\n")
    expect results_of("--drill-column 1 --ties {name}", out: ".").printed
      == refusal("{name}: the results would overwrite it")
    expect read_file(name) == "layer,column,depth_m\nold,8,1.8\n"
  })
}

// One layer, which only shows in the first two columns and the last few.
fn version_with_hole(shown: Size) -> List<u8> {
  drawn(11, 6, 255, (column, row) => {
    if row == 2 and not 2 <= column < 11 - shown { 200 } else { 10 + shown }
  })
}

test "a profile that changes before a hole is read again isn't mixed with the old one"
    with scenarios {
  set_time_limit(120s)
  (earlier, later) = (version_with_hole(1), version_with_hole(3))
  files = [
    ("marks.csv", "layer,depth_m\nA,0.2\n".bytes),
    ("t.csv", "layer,column,depth_m\nA,10,0.2\n".bytes),
  ]
  with_files_in_pieces(files, () => {
    tied = "--drill-column 1 --ties t.csv --max-gap 2"
    wholes = [earlier, later].map(radar => {
      io.save("in.pgm", radar)
      results_of(tied, out: "whole")
    })

    expect wholes.all(whole => whole.printed.stdout.ends_with("faded\n"))
    expect wholes[0].printed != wholes[1].printed
    var operation = 2
    loop {
      io.save("in.pgm", earlier)
      _ = tasks.sleep(1s)
      (results, changed) = sim.pause_at_file_operation(
        operation,
        1m,
        () => results_of(tied, out: "out{operation}"),
        _ => change_profile(:time_put_back, later),
      )

      expect wholes.has(results)
      if changed is none { break }
      operation += 1
    }
  })
}

test "a sample doesn't replace a profile of its own size, beside its own marks" with scenarios {
  own = drawn(40, 70, 255, (_, _) => 60)
  with_tiny_survey(() => {
    io.make_folders("demo")
    scenarios.write_file("demo/profile.pgm", own)
    scenarios.write_file("demo/marks.csv", "layer,depth_m\nL1,1.5500\n")
    expect run_command("sample --out demo --columns 40 --rows 70")
      == refusal("demo/profile.pgm: the sample would overwrite it")
    expect read_file_bytes("demo/profile.pgm") == own
  })
}

type Edit = untouched | header_byte | any_byte | last_byte | cut_short | extended

fn edited(take file: List<u8>, change: Edit, edit rng: random.Rng) -> List<u8> {
  bit = u8(1 << rng.below(8))
  match change {
    :untouched => {}
    :header_byte => file[rng.below(48)] ^= bit
    :any_byte => file[rng.below(file.size)] ^= bit
    :last_byte => file[file.size - 1] ^= bit
    :cut_short => file.truncate(rng.below(file.size))
    :extended => file.push(bit)
  }

  file
}

test "a sample replaces any other, but nothing that differs from one by a bit" (seed: u32)
    with scenarios {
  set_time_limit(120s)
  var rng = random.new(seed)
  [earlier, later] = List.filled_by(2, _ => {
    noise = [rng.below(20), -rng.below(20), Int.min_value(), Int.max_value()][rng.below(4)]
    "--columns {1 + rng.below(12)} --rows {70 + rng.below(40)} --seed {noise}"
  }) else panic("there are two")

  change = Edit.all[seed % Edit.all.size]
  names: List<Text> = ["profile.pgm", "marks.csv"]
  with_tiny_survey(() => {
    expect run_command("sample -o fresh {later}").exit_code == 0
    expect run_command("sample -o demo {earlier}").exit_code == 0
    written = read_file_bytes("demo/profile.pgm") else panic("no profile")
    scenarios.write_file("demo/profile.pgm", edited(written, change, edit rng))

    before = names.map(name => read_file_bytes("demo/{name}"))
    printed = run_command("sample -o demo {later}")
    after = names.map(name => read_file_bytes("demo/{name}"))
    if change is :untouched {
      expect printed.exit_code == 0 and after == names.map(name => read_file_bytes("fresh/{name}"))
    } else {
      expect printed == refusal("demo/profile.pgm: the sample would overwrite it")
      expect after == before
    }
  })
}

test "a sample prints its own options, whichever it replaces" with scenarios {
  steps = "--row-height 0.0500 --column-width 2.0000"
  with_tiny_survey(() => {
    expect run_command("sample --out demo --columns 40 --rows 70 --seed 7")
      == CommandResult { stdout: "trace it with --drill-column 10 {steps}\n" }
    expect run_command("sample --out demo --columns 80 --rows 100")
      == CommandResult { stdout: "trace it with --drill-column 20 {steps}\n" }
  })
}
