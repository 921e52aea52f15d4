// Follows merges to the complaint that survives them. A complaint is named by its position.
part proofs/merges

// The merges lead in a circle, which this complaint is on, so that none of them survives.
pub data Circle { complaint: Size }

// Returns each complaint's survivor, given the complaint that each was merged into, if any.
pub fn survivors(merged_into: [Size?]) -> List<Size> {
  claim if succeeds { result.size == merged_into.size }

  // Merged complaints share a survivor, and a complaint that wasn't merged is its own.
  claim if succeeds {
    every complaint, merge in merged_into {
      result[complaint] == if merge is some(target) { result[target] } else { complaint }
    }
  }

  // A survivor is where a complaint's merges end, and they're only refused if some never do.
  claim succeeds == every complaint in 0..merged_into.size { has_end(merged_into, complaint) }
  claim if succeeds {
    every complaint in 0..merged_into.size { result[complaint] == end_of(merged_into, complaint) }
  }

  var found = List<Size?>.filled(merged_into.size, none)
  for complaint in 0..merged_into.size { follow(merged_into, complaint, edit found) }

  found.map(survivor => survivor else panic("every complaint was followed"))
}

// No chain has more merges than there are complaints, unless it goes in a circle.
pub spec fn end_of(merged_into: [Int?], complaint: Int) -> Int {
  after_merges(merged_into, complaint, merged_into.size)
}

pub spec fn has_end(merged_into: [Int?], complaint: Int) -> Bool {
  is_unmerged(merged_into, end_of(merged_into, complaint))
}

pub spec fn is_unmerged(merged_into: [Int?], complaint: Int) -> Bool {
  0 <= complaint < merged_into.size and merged_into[complaint] is none
}

// Where a complaint has got to after following up to `steps` merges.
pub spec fn after_merges(merged_into: [Int?], complaint: Int, steps: Int) -> Int {
  decreases steps

  if steps > 0 and 0 <= complaint < merged_into.size and merged_into[complaint] is some(target) {
    after_merges(merged_into, target, steps - 1)
  } else {
    complaint
  }
}

// Records the survivor for every complaint on the way from `start`, so that no merge is followed
// twice, however long the chains are.
fn follow(merged_into: [Size?], start: Size, edit found: [Size?]) {
  proved require agrees(merged_into, found)
  proved require are_ends(merged_into, found)
  claim agrees(merged_into, found) and are_ends(merged_into, found)
  claim if fails { not has_end(merged_into, start) }

  var path = List<Size>(), at = start
  while found[at] is none and merged_into[at] is some(target) {
    // The second loop walks back along this path.
    invariant leads_to(merged_into, path, at)
    invariant path.size <= merged_into.size and at == after_merges(merged_into, start, path.size)

    if path.size == merged_into.size { fail Circle { complaint: at } }
    proof one_more_merge(merged_into, start, path.size)
    path.push(at)
    at = target
  }

  survivor = found[at] else at
  found[at] = survivor
  while path.pop() is some(complaint) {
    invariant agrees(merged_into, found) and leads_to(merged_into, path, at)
    invariant at < found.size and found[at] == survivor

    // Each complaint that's found is one step further from its survivor, and adds one to the count.
    invariant are_ends(merged_into, found)

    found[complaint] = survivor
    at = complaint
  }
}
