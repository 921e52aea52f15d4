part of tally

// A figure of the grid includes a case's cell just if the case has the figure's labels.
proof fn grid_counts_cases(tally: Tally, counted: [Case], cells: [Cell], row: Size, column: Size) {
  require row <= tally.headings.size, column <= tally.regions.size, cells.size == counted.size
  require tally.headings.all_distinct(each => each), tally.regions.all_distinct(each => each)
  require every heading in tally.headings {
    heading.reason is not none and heading.decision is not none
  }

  require every at, case in counted {
    tally.headings.get(cells[at].row) == Heading { reason: case.reason, decision: case.decision }
      and tally.regions.get(cells[at].column) == case.region
  }

  claim cells.count(
    cell => (row == cell.row or row == tally.headings.size)
      and (column == cell.column or column == tally.regions.size)
  ) == counted.count(case => tally.is_counted_at(case, row, column))

  if cells.size > 0 {
    last = cells.size - 1
    grid_counts_cases(tally, counted[..last], cells[..last], row, column)
  }
}

// A figure of the cube includes a case's plain cell just if the case has the figure's labels.
proof fn cube_counts_cases(
  tally: Tally,
  cube: Cube,
  reasons: [Label],
  counted: [Case],
  cells: [Cell],
  figure: Cell,
) {
  require cube.reasons == reasons.size, cube.regions == tally.regions.size, cube.has(figure)
  require reasons.all_distinct(each => each), tally.regions.all_distinct(each => each)
  require tally.headings.size == layers * (reasons.size + 1) - 1, cells.size == counted.size
  require every row, heading in tally.headings {
    heading.reason == reasons.get(row / layers)
      and heading.decision == Decision.all.get(row % layers)
  }

  require every at, case in counted {
    tally.headings.get(cells[at].row) == Heading { reason: case.reason, decision: case.decision }
      and tally.regions.get(cells[at].column) == case.region
  }

  claim cells.count(cell => cube.includes(figure, cell))
    == counted.count(case => tally.is_counted_at(case, figure.row, figure.column))

  if cells.size > 0 {
    last = cells.size - 1
    cube_counts_cases(tally, cube, reasons, counted[..last], cells[..last], figure)
  }
}
