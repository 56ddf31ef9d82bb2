test "the true layers are inside the profile, and well apart" (rows: Rows, column: u16) {
  survey = Survey { columns: 70_000, rows, seed: 0 }
  var above = 0.0
  for layer in 0..survey.layer_count() {
    row = survey.true_row(layer, column)
    expect above + 12.0 < row < F64(survey.rows - 4)
    above = row
  }
}

test "a seed repeats its noise" {
  survey = Survey { columns: 8, rows: 70, seed: 1 }
  expect survey.profile() == survey.profile()
  expect survey.profile() != Survey { ..survey, seed: 2 }.profile()
}

test "a header gives its survey back, however long it is" (survey: Survey) {
  longest = Survey { columns: 1_000_000, rows: 4000, seed: Int.min_value() }
  for named in [survey, longest] {
    header = named.pgm_header()
    expect header.size <= longest_header
    expect named_by(header, header.size + named.columns * named.rows) == named
  }
}
