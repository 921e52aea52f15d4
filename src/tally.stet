// Tabulates cases, with a row for each reason and decision, and a column for each region.
import ./cases { Case, Decision }
import ./grid { Cell, Grid }
import ./records { Label }

pub data Heading { reason: Label, decision: Decision }

// The grid's last row and column are its totals, which aren't in `headings` or `regions`.
pub data Tally { headings: List<Heading>, regions: List<Label>, grid: Grid }

pub fn Tally.of(counted: [Case]) -> Tally {
  claim result.is_of(counted)
  claim result.regions.is_sorted()

  // The rows of one reason are a group.
  claim every row in 0..=result.headings.size {
    every other in 0..=result.headings.size {
      result.grid.are_grouped(row, other)
        == (result.headings.get(row)?.reason == result.headings.get(other)?.reason)
    }
  }

  regions = in_order(counted.map(case => case.region))
  reasons = in_order(counted.map(case => case.reason))
  headings = headings_for(reasons)
  numbers = positions(reasons)
  groups =
    headings.map(heading => numbers.get(heading.reason) else panic("every reason has a number"))
  rows = positions(headings)
  columns = positions(regions)
  cells = counted.map(case => Cell {
    row: rows.get(Heading { reason: case.reason, decision: case.decision })
      else panic("every reason has its rows"),
    column: columns.get(case.region) else panic("every region has a column"),
  })

  prove every at, case in counted {
    cells[at].row < headings.size
      and cells[at].column < regions.size
      and headings[cells[at].row] == Heading { reason: case.reason, decision: case.decision }
      and regions[cells[at].column] == case.region
  }

  tally = Tally { headings, regions, grid: Grid.of(groups, regions.size, cells) }
  prove every row in 0..=tally.headings.size {
    every column in 0..=tally.regions.size {
      tally.grid.counts[row][column]
        == counted.count(case => tally.is_counted_at(case, row, column))
    }
  }

  tally
}

// True if every case has a row and a column, and each cell counts the cases that have its labels.
pub spec fn Tally.is_of(self, counted: [Case]) -> Bool {
  @grid.height == @headings.size + 1
    and @grid.width == @regions.size + 1
    and @headings.all_distinct(each => each)
    and @regions.all_distinct(each => each)
    and every case in counted {
      @regions.has(case.region)
        and @headings.has(Heading { reason: case.reason, decision: case.decision })
    }
    and every row in 0..=@headings.size {
      every column in 0..=@regions.size {
        @grid.counts[row][column] == counted.count(case => @is_counted_at(case, row, column))
      }
    }
}

pub spec fn Tally.is_counted_at(self, case: Case, row: Int, column: Int) -> Bool {
  (if @headings.get(row) is some(heading) {
    heading.reason == case.reason and heading.decision == case.decision
  }) and (if @regions.get(column) is some(region) { region == case.region })
}

fn headings_for(reasons: [Label]) -> List<Heading> {
  claim if reasons.all_distinct(each => each) { result.all_distinct(each => each) }

  each_has = Decision.all.size
  List.filled_by(reasons.size * each_has, row => Heading {
    reason: reasons[row / each_has],
    decision: Decision.all[row % each_has],
  })
}

// Labels are sorted by name, since an order by count would hint at the hidden ones.
fn in_order(labels: [Label]) -> List<Label> {
  claim result.is_sorted() and result.all_distinct(each => each)

  Set.of(labels).keys().sorted()
}

fn positions<T: Key + Copy>(items: [T]) -> Map<T, Size> {
  claim every item, position in result { position < items.size and items[position] == item }

  var found = Map<T, Size>()
  for position, item in items { found[item] = position }
  found
}
