// The layers that are marked at the drill site.
import io
import server/scenarios
import ../drawing { long_fade, steady_pair }
import ../main { in_rows, refusal, summary_of, trace_with, with_survey }

test "marks come in any order, and each goes to the nearest row" with scenarios {
  set_time_limit(120s)
  with_survey(steady_pair(), "old,12.25\nnew,4.7", () => {
    expect trace_with("--drill-column 25", "--row-height 0.5 --column-width 1") == summary_of("""
      new    4.5      0       99    0        -
      old    12.5     0       99    0        -
      """)
  })
}

test "two marks that go to the same row are refused" with scenarios {
  with_survey(steady_pair(), "A,9.6\nB,10.4", () => {
    expect trace_with("--drill-column 25", in_rows)
      == refusal("marks.csv: layers A and B are marked in the same row")
    expect not io.exists("out")
  })
}

test "a mark in a fade that's too long makes two gaps of it" with scenarios {
  set_time_limit(120s)
  with_survey(long_fade(), "A,12", () => {
    expect trace_with("--drill-column 100", in_rows)
      == summary_of("A      12       0       199   2        -")
  })
}
