// A profile that changes while it's being traced.
import file_details
import io
import sim
import tasks
import server/scenarios
import ../drawing { drawn }
import ../main { results_of, with_files_in_pieces }

// `cp -p` puts a file's time back. A whiter version looks damaged under the first one's header.
type Change = same_size | time_put_back | whiter | moved_away

fn change_profile(change: Change, later: [u8]) {
  if change is :moved_away { return io.rename("in.pgm", "elsewhere.pgm") }

  before = file_details.metadata("in.pgm", true) else panic("it was just written")
  io.open_to_write("in.pgm").write_at(0, later)
  if change is :time_put_back {
    file_details.set_times("in.pgm", before.modified, before.accessed)
  }
}

// Two level layers, `sunk` rows below their marks. Its size doesn't depend on the arguments.
fn version(sunk: Size, white: u8) -> List<u8> {
  drawn(4, 12, white, (_, row) => if row - sunk is 2 | 8 { white } else { 10 + sunk })
}

// That includes the moments between the tables and the picture.
test "whenever a profile changes, all the results are of one version" with scenarios {
  set_time_limit(120s)
  change = each(Change.all)
  (earlier, later) = (version(0, 200), version(1, if change is :whiter { 250 } else { 200 }))
  marks_file = "layer,depth_m\nnew,0.2\nold,0.8\n"
  files = [("earlier.pgm", earlier[..]), ("later.pgm", later[..]), ("marks.csv", marks_file.bytes)]
  with_files_in_pieces(files, () => {
    of_earlier = results_of("--drill-column 1", profile: "earlier.pgm", out: "earlier")
    of_later = results_of("--drill-column 1", profile: "later.pgm", out: "later")
    expect of_earlier.printed.exit_code == 0 and of_later.printed.exit_code == 0
    expect of_earlier.depths != of_later.depths and of_earlier.picture != of_later.picture

    // The first operation opens the profile.
    var operation = 2, later_runs = 0
    loop {
      io.save("in.pgm", earlier)
      _ = tasks.sleep(1s)
      (results, changed) = sim.pause_at_file_operation(
        operation,
        1m,
        () => results_of("--drill-column 1", out: "out{operation}"),
        _ => change_profile(change, later),
      )

      expect results == of_earlier or results == of_later
      if results == of_later { later_runs += 1 }
      if changed is none { break }
      operation += 1
    }

    expect (later_runs > 0) == (change is not :moved_away)
  })
}

// One layer, which only shows in the first two columns and the last few.
fn version_with_hole(shown: Size) -> List<u8> {
  drawn(11, 6, 255, (column, row) => {
    if row == 2 and not 2 <= column < 11 - shown { 200 } else { 10 + shown }
  })
}

test "a profile that changes before a hole is read again isn't mixed with the old one"
    with scenarios {
  set_time_limit(120s)
  (earlier, later) = (version_with_hole(1), version_with_hole(3))
  files = [
    ("marks.csv", "layer,depth_m\nA,0.2\n".bytes),
    ("t.csv", "layer,column,depth_m\nA,10,0.2\n".bytes),
  ]
  with_files_in_pieces(files, () => {
    tied = "--drill-column 1 --ties t.csv --max-gap 2"
    wholes = [earlier, later].map(radar => {
      io.save("in.pgm", radar)
      results_of(tied, out: "whole")
    })

    expect wholes.all(whole => whole.printed.stdout.ends_with("faded\n"))
    expect wholes[0].printed != wholes[1].printed
    var operation = 2
    loop {
      io.save("in.pgm", earlier)
      _ = tasks.sleep(1s)
      (results, changed) = sim.pause_at_file_operation(
        operation,
        1m,
        () => results_of(tied, out: "out{operation}"),
        _ => change_profile(:time_put_back, later),
      )

      expect wholes.has(results)
      if changed is none { break }
      operation += 1
    }
  })
}
