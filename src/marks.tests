const tenths = Scale { row_height: 0.1, column_width: 1 }

fn read_marks(lines: Str) -> List<Mark> { from_csv("layer,depth_m\n{lines}", tenths, 50) }

test "marks go to the nearest row, from the top down" {
  expect read_marks("1991, 4.94\n\"melt, 2012\",0.26\nsurface,0\n") == [
    Mark { name: "surface", row: 0 },
    Mark { name: "melt, 2012", row: 3 },
    Mark { name: "1991", row: 49 },
  ]
}

test "marks that can't be traced are refused" {
  expect read_marks("") fails :empty
  expect read_marks(" ,1\n") fails :unnamed
  expect read_marks("a,1\na,2\n") fails :repeated("a")
  expect read_marks("a,-0.01\n") fails :outside("a")
  expect read_marks("a,4.95\n") fails :outside("a")
  expect read_marks("a,900000000000000\n") fails :outside("a")
  expect read_marks("a,1\nc,2\nb,1.04\n") fails :same_row("a", "b")
  expect read_marks("a,deep\n") fails :unreadable(_)
  expect read_marks("a\n") fails :unreadable(_)
}

test "marks that are written read back the same" {
  marks = [Mark { name: "a \"b\"", row: 7 }, Mark { name: "c", row: 8 }]
  expect from_csv(to_csv(marks, tenths), tenths, 50) == marks
}
