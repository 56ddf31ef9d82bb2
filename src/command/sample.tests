// The `sample` command, and which files it may replace.
import io
import random
import server/scenarios { CommandResult, read_file, read_file_bytes, run_command }
import ../drawing { drawn, tiny_profile }
import ../main { refusal, with_tiny_survey }

test "a sample can be traced with the options that it prints" with scenarios {
  with_tiny_survey(() => {
    options = "--drill-column 2 --row-height 0.0500 --column-width 2.0000"
    expect run_command("sample -o demo --columns 8 --rows 70")
      == CommandResult { stdout: "trace it with {options}\n" }
    expect read_file("demo/marks.csv") == "layer,depth_m\nL1,1.5500\n"
    result = run_command("trace demo/profile.pgm demo/marks.csv -o out {options} --max-tilt 1")
    expect result.stdout.ends_with("L1     1.55     0       14    0        -\n")
  })
}

test "a sample prints its own options, whichever it replaces" with scenarios {
  steps = "--row-height 0.0500 --column-width 2.0000"
  with_tiny_survey(() => {
    expect run_command("sample --out demo --columns 40 --rows 70 --seed 7")
      == CommandResult { stdout: "trace it with --drill-column 10 {steps}\n" }
    expect run_command("sample --out demo --columns 80 --rows 100")
      == CommandResult { stdout: "trace it with --drill-column 20 {steps}\n" }
  })
}

test "a sample doesn't replace a real survey" with scenarios {
  with_tiny_survey(() => {
    scenarios.write_file("profile.pgm", tiny_profile())
    expect run_command("sample -o . --columns 8 --rows 70")
      == refusal("./profile.pgm: the sample would overwrite it")
    expect read_file_bytes("profile.pgm") == tiny_profile()
    expect read_file("marks.csv") == "layer,depth_m\nnew,0.5\nold,1.8\n"
  })
}

test "a sample doesn't replace a profile of its own size, beside its own marks" with scenarios {
  own = drawn(40, 70, 255, (_, _) => 60)
  with_tiny_survey(() => {
    io.make_folders("demo")
    scenarios.write_file("demo/profile.pgm", own)
    scenarios.write_file("demo/marks.csv", "layer,depth_m\nL1,1.5500\n")
    expect run_command("sample --out demo --columns 40 --rows 70")
      == refusal("demo/profile.pgm: the sample would overwrite it")
    expect read_file_bytes("demo/profile.pgm") == own
  })
}

type Origin = nobody | sample | user

test "a sample is written exactly if it replaces nothing, or an earlier sample" with scenarios {
  origins = [each(Origin.all), each(Origin.all)]
  names: List<Text> = ["demo/profile.pgm", "demo/marks.csv"]
  own = [tiny_profile(), copy "layer,depth_m\nmelt,1.5\n".bytes]
  with_tiny_survey(() => {
    expect run_command("sample -o demo --columns 40 --rows 100").exit_code == 0
    for i, name in names {
      match origins[i] {
        :nobody => scenarios.remove_file(name)
        :sample => {}
        :user => scenarios.write_file(name, own[i])
      }
    }

    before = names.map(name => read_file_bytes(name))
    is_free = origins == [:nobody, :nobody] or origins == [:sample, :sample]
    expect run_command("sample -o demo --columns 8 --rows 70").exit_code
      == if is_free { 0 } else { 2 }
    for i, name in names { expect (read_file_bytes(name) != before[i]) == is_free }
  })
}

type Edit = untouched | header_byte | any_byte | last_byte | cut_short | extended

fn edited(take file: List<u8>, change: Edit, edit rng: random.Rng) -> List<u8> {
  bit = u8(1 << rng.below(8))
  match change {
    :untouched => {}
    :header_byte => file[rng.below(48)] ^= bit
    :any_byte => file[rng.below(file.size)] ^= bit
    :last_byte => file[file.size - 1] ^= bit
    :cut_short => file.truncate(rng.below(file.size))
    :extended => file.push(bit)
  }

  file
}

test "a sample replaces any other, but nothing that differs from one by a bit" (seed: u32)
    with scenarios {
  set_time_limit(120s)
  var rng = random.new(seed)
  [earlier, later] = List.filled_by(2, _ => {
    noise = [rng.below(20), -rng.below(20), Int.min_value(), Int.max_value()][rng.below(4)]
    "--columns {1 + rng.below(12)} --rows {70 + rng.below(40)} --seed {noise}"
  }) else panic("there are two")

  change = Edit.all[seed % Edit.all.size]
  names: List<Text> = ["profile.pgm", "marks.csv"]
  with_tiny_survey(() => {
    expect run_command("sample -o fresh {later}").exit_code == 0
    expect run_command("sample -o demo {earlier}").exit_code == 0
    written = read_file_bytes("demo/profile.pgm") else panic("no profile")
    scenarios.write_file("demo/profile.pgm", edited(written, change, edit rng))

    before = names.map(name => read_file_bytes("demo/{name}"))
    printed = run_command("sample -o demo {later}")
    after = names.map(name => read_file_bytes("demo/{name}"))
    if change is :untouched {
      expect printed.exit_code == 0 and after == names.map(name => read_file_bytes("fresh/{name}"))
    } else {
      expect printed == refusal("demo/profile.pgm: the sample would overwrite it")
      expect after == before
    }
  })
}
