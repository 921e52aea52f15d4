// Follows merges to the complaint that survives them. A complaint is named by its position.

// The merges lead in a circle, which this complaint is on, so that none of them survives.
pub data Circle { complaint: Size }

// Returns each complaint's survivor, given the complaint that each was merged into, if any.
pub fn survivors(merged_into: [Size?]) -> List<Size> {
  claim if succeeds { result.size == merged_into.size }

  // Merged complaints share a survivor, and a complaint that wasn't merged is its own.
  claim if succeeds {
    every complaint, merge in merged_into {
      result[complaint] == if merge is some(target) { result[target] } else { complaint }
    }
  }

  var found = List<Size?>.filled(merged_into.size, none)
  for complaint in 0..merged_into.size { follow(merged_into, complaint, edit found) }

  found.map(survivor => survivor else panic("every complaint was followed"))
}

// Records the survivor for every complaint on the way from `start`, so that no merge is followed
// twice, however long the chains are.
fn follow(merged_into: [Size?], start: Size, edit found: [Size?]) {
  proved require agrees(merged_into, found)
  claim agrees(merged_into, found)

  var path = List<Size>(), at = start
  while found[at] is none and merged_into[at] is some(target) {
    // The second loop walks back along this path.
    invariant leads_to(merged_into, path, at)

    if path.size == merged_into.size { fail Circle { complaint: at } }
    path.push(at)
    at = target
  }

  survivor = found[at] else at
  found[at] = survivor
  while path.pop() is some(complaint) {
    invariant agrees(merged_into, found) and leads_to(merged_into, path, at)
    invariant at < found.size and found[at] == survivor

    found[complaint] = survivor
    at = complaint
  }
}

// The survivors that have been found so far agree with the merges.
spec fn agrees(merged_into: [Size?], found: [Size?]) -> Bool {
  found.size == merged_into.size and every complaint in 0..found.size {
    found[complaint] is none or match merged_into[complaint] {
      some(target) => target < found.size and found[target] == found[complaint]
      none => found[complaint] == complaint
    }
  }
}

// Each complaint on the path was merged into the next, and the last one into `end`.
spec fn leads_to(merged_into: [Size?], path: [Size], end: Size) -> Bool {
  every step, complaint in path {
    complaint < merged_into.size
      and merged_into[complaint] == if step + 1 < path.size { path[step + 1] } else { end }
  }
}
