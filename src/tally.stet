// Tabulates cases, with a row for each reason and decision, and a column for each region.
import ./cases { Case, Decision }
import ./grid { Cell, Grid }
import ./records { Label }

pub data Heading { reason: Label, decision: Decision }

// The grid's last row and column are its totals, which aren't in `headings` or `regions`.
pub data Tally { headings: List<Heading>, regions: List<Label>, grid: Grid }

pub fn Tally.of(counted: [Case]) -> Tally {
  regions = in_order(counted.map(case => case.region))
  var headings = List<Heading>()
  for reason in in_order(counted.map(case => case.reason)) {
    for decision in Decision.all { headings.push(Heading { reason, decision }) }
  }

  rows = positions(headings)
  columns = positions(regions)
  cells = counted.map(case => Cell {
    row: rows.get(Heading { reason: case.reason, decision: case.decision })
      else panic("every reason has its rows"),
    column: columns.get(case.region) else panic("every region has a column"),
  })

  Tally { headings, regions, grid: Grid.of(headings.size, regions.size, cells) }
}

// Labels are sorted by name, since an order by count would hint at the hidden ones.
fn in_order(labels: [Label]) -> List<Label> { Set.of(labels).keys().sorted() }

fn positions<T: Key + Copy>(items: [T]) -> Map<T, Size> {
  var found = Map<T, Size>()
  for position, item in items { found[item] = position }
  found
}
