// What's published in a cell: its count, or that it's hidden.
import ./cell { Cell }

// The smallest count, other than zero, that may be shown. With 2, every small count would be known
// to be a 1.
pub type Threshold = Int where it >= 3

pub type Why = small | protects(Cell)
pub type Figure = shown(Size) | hidden(Why)

pub fn is_small(count: Size, threshold: Threshold) -> Bool { 0 < count < threshold }

pub fn figure_for(count: Size, threshold: Threshold, protected: Cell?) -> Figure {
  if is_small(count, threshold) { return :hidden(:small) }
  if protected is some(cell) { :hidden(:protects(cell)) } else { :shown(count) }
}
