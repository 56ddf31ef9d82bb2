// Chooses the columns that have a line in the two long tables.
import ./routes { Route }
import ./ties { Tie }

// The number of columns from one line to the next.
pub data Spacing { columns: Int } where columns >= 1

pub const unthinned = Spacing { columns: 1 }

pub Spacing is Shown {
  fn text(self) -> Text { "{@columns}" }
}

pub Spacing is FromText {
  misfit = "must be a whole number of 1 or more"

  fn read(text: Str) -> Spacing? {
    digits = text.trim_prefix("+")
    if digits.is_empty() or not digits.bytes.all(byte => byte.is_digit()) { return none }

    // Any spacing that's longer than the route keeps the same lines.
    columns = digits.to_int() else Int.max_value()
    if columns >= 1 { Spacing { columns } } else { none }
  }
}

// Whether `kept` says of each column if it stays. A tie's does, since every tie is in depths.csv.
pub spec fn is_choice_for(kept: [Bool], route: Route, ties: [Tie], spacing: Spacing) -> Bool {
  kept.size == route.columns and every column, stays in kept {
    stays
      == (column == 0
        or column == route.columns - 1
        or (column - route.drill_column).abs() % spacing.columns == 0
        or any tie in ties { tie.column == column })
  }
}

pub fn kept_columns(route: Route, ties: [Tie], spacing: Spacing) -> List<Bool> {
  claim is_choice_for(result, route, ties, spacing)

  // No mark or tie is ever left out, and nothing is unless that's asked for.
  claim result[route.drill_column] and every tie in ties { result.get(tie.column) == true }
  claim if spacing == unthinned {
    every stays in result { stays }
  }

  var kept = List.filled_by(route.columns, column => {
    (column - route.drill_column) % spacing.columns == 0
  })

  kept[0] = true
  kept[route.columns - 1] = true
  for tie in ties { kept[tie.column] = true }
  kept
}
