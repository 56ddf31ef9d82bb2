fn listed(columns: Size, drill_column: Size, spacing: Int, tied: [Size] = []) -> List<Int> {
  route = Route { columns, rows: 1, drill_column }
  ties = tied.map(column => Tie { layer: 0, column, row: 0 })
  kept = kept_columns(route, ties, Spacing { columns: spacing })
  List.filled_by(columns, column => column).filter(column => kept[column])
}

test "columns are counted both ways from the drill site, and the route's ends stay" {
  expect listed(100, 25, 20) == [0, 5, 25, 45, 65, 85, 99]
  expect listed(101, 40, 20) == [0, 20, 40, 60, 80, 100]
  expect listed(100, 99, 30) == [0, 9, 39, 69, 99]
  expect listed(4, 0, 1) == [0, 1, 2, 3]
}

test "the spacing may be longer than the route" {
  spacing = each(100, 5000, Int.max_value())
  expect listed(100, 25, spacing) == [0, 25, 99]
  expect listed(1, 0, spacing) == [0]
}

test "a tie's column stays, and the count doesn't start again from it" {
  expect listed(100, 25, 20, [70, 3, 45, 70, 99]) == [0, 3, 5, 25, 45, 65, 70, 85, 99]
}

test "a spacing is any whole number of 1 or more" {
  expect Spacing.read("1") == unthinned
  expect Spacing.read(each("20", "020", "+20"))?.columns == 20
  expect Spacing.read("99999999999999999999")?.columns == Int.max_value()
}

test "nothing else is a spacing" {
  expect Spacing.read(each("0", "00", "-1", "-99999999999999999999", "2.5", "1e3", "", "+")) is none
}
