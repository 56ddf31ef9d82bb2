fn read_file(text: Str) -> List<Tie> {
  marks = [Mark { name: "c", row: 5 }, Mark { name: "a", row: 15 }, Mark { name: "b", row: 25 }]
  route = Route { columns: 100, rows: 50, drill_column: 10 }
  from_csv(text, marks, Scale { row_height: 0.1, column_width: 1 }, route)
}

fn read_ties(lines: Str) -> List<Tie> { read_file("layer,column,depth_m\n{lines}") }

test "ties go to the nearest row, along the route and from the top down" {
  expect read_ties("a, 99, 4.94\nc,99,0.25\nb,0,0\n") == [
    Tie { layer: 2, column: 0, row: 0 },
    Tie { layer: 0, column: 99, row: 3 },
    Tie { layer: 1, column: 99, row: 49 },
  ]

  expect read_file("depth_m,layer,column\n1,a,7\n") == [Tie { layer: 1, column: 7, row: 10 }]
}

test "there may be no ties" { expect read_ties("") == [] and read_file("") == [] }

test "ties that can't be traced are refused" {
  expect read_ties("d,20,1\n") fails :unmarked("d")
  expect read_ties("a,-1,1\n") fails :outside("a", -1)
  expect read_ties("a,100,1\n") fails :outside("a", 100)
  expect read_ties("a,20,-0.01\n") fails :outside("a", 20)
  expect read_ties("a,20,4.95\n") fails :outside("a", 20)
  expect read_ties("a,10,1.5\n") fails :at_drill_site("a")
  expect read_ties("a,20,1\nb,20,2\na,20,1\n") fails :repeated("a", 20)
  expect read_ties("b,20,1.04\na,21,1\nc,20,1\n") fails :same_row("c", "b", 20)
  expect read_ties("a,20,1\nc,20,2\n") fails :reversed("c", "a", 20)
  expect read_ties("a,20.5,1\n") fails :unreadable(_)
  expect read_file("layer,depth_m\na,1\n") fails :unreadable(_)
}
