// Tabulates cases, with a row for each reason and decision, and a column for each region.
part proofs/tally

import ./any_table/cell { Cell, has_shape }
import ./cases { Case, Decision }
import ./records { Label }
import ./with_subtotals/cube { Cube, all_decisions, layers }
import ./without_subtotals/grid { Grid }

// A row of subtotals has no reason or no decision, and counts the cases with any.
pub data Heading { reason: Label?, decision: Decision? }

pub type Counts = without_subtotals(Grid) | with_subtotals(Cube)

// The last row and column of the counts are the totals, which aren't in `headings` or `regions`.
pub data Tally { headings: List<Heading>, regions: List<Label>, counts: Counts }

pub fn Tally.of(counted: [Case], has_subtotals: Bool = false) -> Tally {
  claim result.is_of(counted)
  claim result.regions.is_sorted()
  claim result.has_subtotals() == has_subtotals
  claim result.has_layout()

  regions = in_order(counted.map(case => case.region))
  reasons = in_order(counted.map(case => case.reason))
  headings = if has_subtotals { headings_with_subtotals(reasons) } else { headings_for(reasons) }
  rows = positions(headings)
  columns = positions(regions)
  cells = counted.map(case => Cell {
    row: rows.get(Heading { reason: case.reason, decision: case.decision })
      else panic("every reason has its rows"),
    column: columns.get(case.region) else panic("every region has a column"),
  })

  prove every at, case in counted {
    cells[at].row < headings.size
      and cells[at].column < regions.size
      and headings[cells[at].row] == Heading { reason: case.reason, decision: case.decision }
      and regions[cells[at].column] == case.region
  }

  counts: Counts = if has_subtotals {
    :with_subtotals(Cube.of(reasons.size, regions.size, cells))
  } else {
    groups: List<Size> = List.filled_by(headings.size, row => row / Decision.all.size)
    :without_subtotals(Grid.of(groups, regions.size, cells))
  }

  tally = Tally { headings, regions, counts }
  prove every row in 0..=tally.headings.size {
    every column in 0..=tally.regions.size {
      tally.rows()[row][column] == counted.count(case => tally.is_counted_at(case, row, column))
    }
  } by {
    match tally.counts {
      :without_subtotals(_) => grid_counts_cases(tally, counted, cells, row, column)
      :with_subtotals(cube) =>
        cube_counts_cases(tally, cube, reasons, counted, cells, Cell { row, column })
    }
  }

  tally
}

pub spec fn Tally.has_subtotals(self) -> Bool { @counts is :with_subtotals(_) }

pub fn Tally.rows(self) -> [List<Size>] {
  match @counts {
    :without_subtotals(grid) => grid.counts
    :with_subtotals(cube) => cube.counts
  }
}

// True if every case has a row and a column, and each cell counts the cases that have its labels.
pub spec fn Tally.is_of(self, counted: [Case]) -> Bool {
  has_shape(@rows(), @headings.size + 1, @regions.size + 1)
    and @headings.all_distinct(each => each)
    and @regions.all_distinct(each => each)
    and every case in counted {
      @regions.has(case.region)
        and @headings.has(Heading { reason: case.reason, decision: case.decision })
    }
    and every row in 0..=@headings.size {
      every column in 0..=@regions.size {
        @rows()[row][column] == counted.count(case => @is_counted_at(case, row, column))
      }
    }
}

// Without subtotals, every heading has a reason and a decision, and the rows of one reason are a
// group. With them, each four rows have one reason or none, and the last is for all decisions.
pub spec fn Tally.has_layout(self) -> Bool {
  match @counts {
    :without_subtotals(grid) => (every heading in @headings {
      heading.reason is not none and heading.decision is not none
    })
      and every row in 0..=@headings.size {
        every other in 0..=@headings.size {
          grid.are_grouped(row, other)
            == (@headings.get(row)?.reason == @headings.get(other)?.reason)
        }
      }
    :with_subtotals(_) => every row in 0..=@headings.size {
      last = @headings.get(row / layers * layers + all_decisions)
      last?.reason == @headings.get(row)?.reason and last?.decision is none
    }
  }
}

pub spec fn Tally.is_counted_at(self, case: Case, row: Int, column: Int) -> Bool {
  (if @headings.get(row) is some(heading) {
    (heading.reason is none or heading.reason == case.reason)
      and (heading.decision is none or heading.decision == case.decision)
  }) and (if @regions.get(column) is some(region) { region == case.region })
}

fn headings_for(reasons: [Label]) -> List<Heading> {
  claim if reasons.all_distinct(each => each) { result.all_distinct(each => each) }
  claim every heading in result { heading.reason is not none and heading.decision is not none }

  each_has = Decision.all.size
  List.filled_by(reasons.size * each_has, row => Heading {
    reason: reasons[row / each_has],
    decision: Decision.all[row % each_has],
  })
}

fn headings_with_subtotals(reasons: [Label]) -> List<Heading> {
  claim if reasons.all_distinct(each => each) { result.all_distinct(each => each) }

  List.filled_by(layers * (reasons.size + 1) - 1, row => Heading {
    reason: reasons.get(row / layers),
    decision: Decision.all.get(row % layers),
  })
}

// Labels are sorted by name, since an order by count would hint at the hidden ones.
fn in_order(labels: [Label]) -> List<Label> {
  claim result.is_sorted() and result.all_distinct(each => each)

  Set.of(labels).keys().sorted()
}

fn positions<T: Key + Copy>(items: [T]) -> Map<T, Size> {
  claim every item, position in result { position < items.size and items[position] == item }

  var found = Map<T, Size>()
  for position, item in items { found[item] = position }
  found
}
