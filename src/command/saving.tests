// What the results may replace, and what's left if a run is cut short or meets another.
import io
import sim
import server/scenarios { read_file, read_file_bytes }
import ../drawing { steady_pair, tiny_profile }
import ../main { in_rows, refusal, results_of, tiny, trace_with, with_files, with_tiny_survey }

test "the results never overwrite an input" with scenarios {
  with_tiny_survey(() => {
    scenarios.write_file("review.csv", "layer,depth_m\nnew,0.5\nold,1.8\n")
    expect trace_with("--drill-column 1", tiny, inputs: "in.pgm review.csv", out: ".")
      == refusal("review.csv: the results would overwrite it")
    expect trace_with("--picture in.pgm --drill-column 1", tiny)
      == refusal("in.pgm: the results would overwrite it")
    expect read_file("review.csv") == read_file("marks.csv")
  })
}

test "marks that are in the review's place stay, and nothing is written beside them"
    with scenarios {
  marks_file = "layer,depth_m\nA,10\n"
  radar = steady_pair()
  with_files([("in.pgm", radar[..]), ("out/review.csv", marks_file.bytes)], () => {
    expect trace_with("--drill-column 25", in_rows, inputs: "in.pgm out/review.csv")
      == refusal("out/review.csv: the results would overwrite it")
    expect read_file("out/review.csv") == marks_file
    expect io.list_names("out").size == 1
  })
}

test "the results never overwrite the ties" with scenarios {
  name = each("depths.csv", "thickness.csv", "layers.png")
  with_tiny_survey(() => {
    scenarios.write_file(name, "layer,column,depth_m\nold,8,1.8\n")
    expect results_of("--drill-column 1 --ties {name}", out: ".").printed
      == refusal("{name}: the results would overwrite it")
    expect read_file(name) == "layer,column,depth_m\nold,8,1.8\n"
  })
}

test "the picture can't replace a table" with scenarios {
  with_tiny_survey(() => {
    expect trace_with("--picture out/depths.csv --drill-column 1", tiny)
      == refusal("out/depths.csv: another result would overwrite it")
  })
}

test "the picture can't reach the profile through a folder that's yet to be made" with scenarios {
  with_tiny_survey(() => {
    printed = trace_with("--picture out/../in.pgm --drill-column 1", tiny)
    expect printed == refusal("in.pgm: the results would overwrite it")
    expect read_file_bytes("in.pgm") == tiny_profile()
  })
}

test "results that can't be written end the command with 3" with scenarios {
  with_tiny_survey(() => {
    result = trace_with("--drill-column 1", tiny, out: "marks.csv")
    expect (result.exit_code, result.stdout) == (3, "")
  })
}

// The upper layer's gap is bridged in the earlier run, and ends it in the later one.
const earlier_run = "--drill-column 1 --max-gap 3"
const later_run = "--drill-column 1 --max-gap 2"

test "new depths never stand beside an earlier run's review" with scenarios {
  set_time_limit(120s)
  with_tiny_survey(() => {
    var operation = 1
    loop {
      earlier = results_of(earlier_run)
      (_, seen) = sim.pause_at_file_operation(
        operation,
        1m,
        () => results_of(later_run),
        _ => (read_file_bytes("out/depths.csv"), read_file_bytes("out/review.csv")),
      )

      (depths, review) = seen else break
      expect depths == earlier.depths or review != earlier.review
      operation += 1
    }
  })
}

type Mishap = kill | power_loss | disk_error

test "however a run is cut short, the results that are left are of one run" with scenarios {
  set_time_limit(120s)
  mishap = each(Mishap.all)
  with_tiny_survey(() => {
    later = results_of(later_run, out: "later")
    var operation = 1
    loop {
      earlier = results_of(earlier_run)
      expect earlier.printed.exit_code == 0
      (left, struck) = sim.pause_at_file_operation(
        operation,
        1m,
        () => results_of(later_run),
        caller => match mishap {
          :kill => sim.kill(caller)
          :power_loss => scenarios.power_loss()
          :disk_error => scenarios.set_disk_fault(:error, optional: true)
        },
      )

      if left.printed.exit_code == 0 { expect left.files() == later.files() }
      expect [earlier, later].any(whole => every i, file in left.files() {
        file == whole.files()[i] or file?.size == 0
      })

      if struck is none { break }
      scenarios.set_disk_fault(:ok)
      operation += 1
    }
  })
}

test "two runs into one folder take turns" with scenarios {
  set_time_limit(120s)
  command = "trace in.pgm marks.csv -o out --picture out/layers.png {tiny}"
  with_tiny_survey(() => {
    scenarios.check_concurrent("{command} {earlier_run}", "{command} {later_run}")
  })
}
