// Tells whether a quarter's cases are too thinly spread to publish. If each is alone in its plain
// cell, even their total has to be hidden. Unless it could be a larger small count, that tells a
// reader that every hidden count is 1.
import ./cases { Case }

// Two cases are equal just if they're in one plain cell.
pub spec fn must_refuse(counted: [Case], threshold: Int) -> Bool {
  counted.size >= threshold - 1
    and every case in counted { counted.count(other => other == case) <= 1 }
}
