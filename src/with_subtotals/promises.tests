import ../test_helpers/tables { cube_of }

// Returns the rows whose total couldn't be hidden without breaking a promise.
fn promised(counts: [List<Int>]) -> List<Int> {
  cube = cube_of(counts)
  List.filled_by(cube.height(), row => row).filter(row => {
    var figures = cube.counts.map(line => line.map(count => Figure.shown(count)))
    figures[row][cube.regions] = :hidden(:small)
    not are_kept(figures, cube, 5)
  })
}

test "the quarter's total is promised unless it's small or no plain cell is above 1" {
  expect promised([[2, 1], [1, 1], [0, 0]]) == [7]
  expect promised([[2, 1], [1, 0], [0, 0]]) == []
  expect promised([[1, 1], [1, 1], [1, 1], [1, 1], [1, 1], [1, 1]]) == []
}

test "the decisions' totals are promised if none is small, and each has no case or a cell above 1" {
  expect promised([[2, 1], [9, 9], [0, 0], [1, 1], [0, 0], [0, 0]]) == [8, 9, 10, 11]
  expect promised([[2, 1], [9, 9], [0, 0], [1, 0], [0, 0], [0, 0]]) == [11]
  expect promised([[1, 1, 1], [9, 9, 9], [0, 0, 0], [1, 1, 1], [0, 0, 0], [0, 0, 0]]) == [11]
}

test "the total column is promised if none of it is small, and each row is empty or has a 2" {
  expect promised([[2, 1, 1, 1, 0], [0, 0, 0, 0, 9], [0, 0, 0, 0, 0]]) == [0, 1, 2, 3, 4, 5, 6, 7]

  (none_yet, big) = (List.filled(5, 0), List.filled(5, 9))
  expect promised([List.filled(5, 1), none_yet, none_yet, big, none_yet, none_yet])
    == [8, 9, 10, 11]
}
