part of merges

// The survivors that have been found so far agree with the merges.
spec fn agrees(merged_into: [Size?], found: [Size?]) -> Bool {
  found.size == merged_into.size and every complaint in 0..found.size {
    found[complaint] is none or match merged_into[complaint] {
      some(target) => target < found.size and found[target] == found[complaint]
      none => found[complaint] == complaint
    }
  }
}

// Each complaint on the path was merged into the next, and the last one into `end`.
spec fn leads_to(merged_into: [Size?], path: [Size], end: Size) -> Bool {
  every step, complaint in path {
    complaint < merged_into.size
      and merged_into[complaint] == if step + 1 < path.size { path[step + 1] } else { end }
  }
}

// Each survivor that has been found is reached through complaints that have been found too, so in
// no more steps than there are of those.
spec fn are_ends(merged_into: [Size?], found: [Size?]) -> Bool {
  every complaint in 0..found.size {
    if found[complaint] is some(survivor) {
      is_unmerged(merged_into, survivor)
        and survivor == after_merges(merged_into, complaint, found.count(each => each is not none))
    }
  }
}

proof fn one_more_merge(merged_into: [Size?], complaint: Int, steps: Int) {
  require steps >= 0
  claim after_merges(merged_into, complaint, steps + 1)
    == after_merges(merged_into, after_merges(merged_into, complaint, steps), 1)
}
