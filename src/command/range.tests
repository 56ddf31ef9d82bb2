// The range of counts that `--black` and `--white` choose.
import io
import random
import server/scenarios
import ../drawing { drawn, pgm_of }
import ../main { refusal, results_of, summary_of, trace_with, with_files_in_pieces, with_survey }

// Two layers 336 counts above a background of 16,416, under a surface echo of 32,382. The lower one
// is missing in columns 50 to 74.
fn faint_profile() -> List<u8> {
  drawn(120, 60, 65_535, (column, row) => {
    is_faded = row > 30 and 50 <= column <= 74
    match row {
      0 | 1 => 32_382
      20 | 40 if not is_faded => 16_752
      19 | 21 | 39 | 41 if not is_faded => 16_672
      58 | 59 => 8224
      else => 16_416
    }
  })
}

test "faint 16-bit layers are followed once their range is given" with scenarios {
  set_time_limit(120s)
  with_survey(faint_profile(), "L1,1.00\nL2,2.00", () => {
    expect trace_with("--drill-column 10 --black 16000 --white 17500") == summary_of("""
      L1     1        0       238   0        -
      L2     2        0       238   1        -
      """)

    expect trace_with("--drill-column 10") == summary_of("""
      L1     1        20      20    0        unconfirmed, faded
      L2     2        20      20    0        unconfirmed, faded
      """)
  })
}

test "any range gives the results of a profile that was scaled beforehand" (seed: u32)
    with scenarios {
  set_time_limit(120s)
  var rng = random.new(seed)
  header_white = [255, 65_535, 1 + rng.below(255), 256 + rng.below(65_280)][rng.below(4)]
  (has_black, has_white) = (rng.chance(0.7), rng.chance(0.7))
  white = if has_white { 1 + rng.below(header_white) } else { header_white }
  black = if has_black { rng.below(white) } else { 0 }
  options = (if has_black { " --black {black}" } else { "" })
    + (if has_white { " --white {white}" } else { "" })
    + (if rng.chance(0.3) { " --plain" } else { "" })

  // About a third of the pixels are outside the range, where the header leaves room for that.
  margin = (white - black).ceil_div(4)
  (darkest, brightest) = (max(black - margin, 0), min(white + margin, header_white))
  pixels = List.filled_by(8 * 12, _ => darkest + rng.below(brightest + 1 - darkest))
  levels = pixels.map(pixel => {
    (F64(255 * (pixel - black)) / F64(white - black) + 0.5).floor().to_int_clamped(0, 255)
  })

  (raw, scaled) = (pgm_of(8, 12, header_white, pixels), pgm_of(8, 12, 255, levels))
  marks_file = "layer,depth_m\nnew,0.2\nold,0.8\n"
  files = [("raw.pgm", raw[..]), ("scaled.pgm", scaled[..]), ("marks.csv", marks_file.bytes)]
  with_files_in_pieces(files, () => {
    expected = results_of("--drill-column 1", profile: "scaled.pgm", out: "scaled")
    expect expected.printed.exit_code == 0
    expect results_of("--drill-column 1{options}", profile: "raw.pgm", out: "raw") == expected
  })
}

test "a range is refused unless it rises, within the header's white level" with scenarios {
  set_time_limit(120s)
  (options, culprit) = each(
    ("--black 120", "--black"),
    ("--black 121 --white 120", "--black"),
    ("--black -1", "--black"),
    ("--black 0.5", "--black"),
    ("--black 80 --white 80", "--black"),
    ("--black 81 --white 80", "--white"),
    ("--white 121", "--white"),
    ("--black 10 --white 70000", "--white"),
    ("--white 0", "--white"),
    ("--white -1", "--white"),
  )

  with_survey(pgm_of(1, 2, 120, [65, 115]), "L1,0.05", () => {
    result = trace_with("--drill-column 0 {options}")
    expect (result.exit_code, result.stdout) == (2, "")
    expect result.stderr.contains(culprit) and not result.stderr.contains("unknown")
    expect not io.exists("out")
    expect trace_with("--drill-column 0 --black 119 --white 120").exit_code == 0
  })
}

test "a pixel above the header's white level is refused, whatever the range" with scenarios {
  with_survey(pgm_of(1, 2, 100, [65, 115]), "L1,0.05", () => {
    expect trace_with("--drill-column 0 --white 80")
      == refusal("in.pgm: a pixel is brighter than the header's white level")
    expect not io.exists("out")
  })
}
