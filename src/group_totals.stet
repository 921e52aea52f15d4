// Finds the groups of a grid whose total a reader can work out. That's the sum of the group's rows'
// totals, which has no cell of its own.
//
// Two rows are linked if both have a hidden cell in one region, or both are linked to a third. Take
// a set of linked rows, and subtract the regions in which they have hidden cells. All those cells
// cancel out, and that leaves a sum of the rows' hidden totals.
import graph
import ./grid { Grid }
import ./hiding { Figure }

// For each row, says whether its group's total follows from the shown figures. It does if none of
// the group's hidden totals is linked to a hidden total of another group.
pub fn are_known(grid: Grid, figures: [List<Figure>]) -> List<Bool> {
  links = linked_rows(figures, grid.width - 1)
  hidden = List<Size>
    .filled_by(grid.height, row => row)
    .filter(row => figures[row][grid.width - 1] is :hidden(_))
  unknown = hidden.filter(row => {
    hidden.any(other => links[other] == links[row] and not grid.are_grouped(other, row))
  })

  List.filled_by(grid.height, row => not unknown.any(other => grid.are_grouped(other, row)))
}

// Returns a number for each row, which is the same for rows that are linked.
fn linked_rows(figures: [List<Figure>], regions: Size) -> List<Size> {
  var sets = graph.UnionFind.new()
  for column in 0..regions {
    first = figures.find_where(line => line[column] is :hidden(_)) else continue
    for row, line in figures {
      if line[column] is :hidden(_) { _ = sets.union(first, row) }
    }
  }

  sets.labels(figures.size)
}
