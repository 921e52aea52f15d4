// The turns of a loop, which both kinds of table use to choose the cells that protect a small one.
//
// A loop is a closed tour of cells that goes along a row, then a column, then a row, and so on. One
// case can be shifted around it, by raising some of its cells by one and lowering the others, so
// that every row and column still adds up. If the whole loop is hidden, a reader can't tell the
// shifted table from the true one by its sums, and so can't work out any count on it.
import ./cell { Cell }

// A cell of a loop, and what the shift adds to it.
pub data Turn { cell: Cell, change: Change }
pub type Change = Int where it == 1 or it == -1

// A reader knows that a zero is never hidden, so a count can't be shifted from zero or to zero. The
// search is slower if this is two tests.
pub fn can_shift(count: Int, change: Int) -> Bool { min(count, count + change) > 0 }
