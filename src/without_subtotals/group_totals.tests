import ../test_helpers/readers { has_solved_sum }
import ../test_helpers/tables { grid_of }

// Says which totals are known in a grid of three rows to a group, which ends with its row of
// totals. The picture has an x for each hidden cell.
fn known_in(picture: Str) -> List<Bool> {
  figures = figures_in(picture)
  grid = grid_of(List.filled(figures.size - 1, List.filled(figures[0].size - 1, 0)), 3)
  are_known(grid, figures).chunks(3).list().map(group => {
    expect group.all(is_known => is_known == group[0])
    group[0]
  })
}

fn figures_in(picture: Str) -> List<List<Figure>> {
  picture.words().list().map(line => {
    line.bytes.map(mark => if mark == 'x' { Figure.hidden(:small) } else { Figure.shown(0) })
  })
}

test "a total is known if its parts are shown, or only protect each other" {
  expect known_in("xx. ... ...  xx. ... ...  ...") == [true, true, true]
  expect known_in("x.x x.x ...  .xx ... .xx  ...") == [true, true, true]
}

test "it isn't known if a case could move to another group, or out of the table" {
  expect known_in("x.x ... ...  x.x ... ...  ...") == [false, false, true]
  expect known_in("x.x ... ...  ... ... ...  x.x") == [false, true, false]
}

test "two rows may be linked through a third, whose total is shown" {
  expect known_in("x.x ... ...  .xx ... ...  xx.") == [false, false, true]
}

// A shown cell has two rows so that it's drawn twice as often. With more cells hidden, nearly all
// the rows would be linked, and few totals known.
table Mark    | text: Str {
  shown       | "."
  shown_again | "."
  hidden      | "x"
}

test "a total is known just if Gaussian elimination finds it" (marks: [[Mark; 4]; 10]) {
  picture = marks.map(line => line.map(mark => mark.text).join("")).join(" ")
  expect known_in(picture)[..3] == [0, 3, 6].map(top => has_solved_sum(figures_in(picture), top, 3))
}
