// Tells whether a quarter's cases are too thinly spread to publish. If each is alone in its plain
// cell, even their total has to be hidden. Unless it could be a larger small count, that tells a
// reader that every hidden count is 1.
import ./any_table/figure { Threshold }
import ./cases { Case }

pub fn is_too_thin(counted: [Case], threshold: Threshold) -> Bool {
  claim result == must_refuse(counted, threshold)

  var seen = Set<Case>()
  for done, case in counted {
    invariant every each: Case {
      counted[..done].count(other => other == each) == if seen.has(each) { 1 } else { 0 }
    }

    if seen.has(case) { return false }

    seen.add(case)
  }

  counted.size >= threshold - 1
}

// Two cases are equal just if they're in one plain cell.
pub spec fn must_refuse(counted: [Case], threshold: Int) -> Bool {
  counted.size >= threshold - 1
    and every case in counted { counted.count(other => other == case) <= 1 }
}
