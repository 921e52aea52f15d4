test "merges are followed to the end of a chain, in either direction" {
  expect survivors([]) == []
  expect survivors([1, 2, none, 0, none, 4]) == [2, 2, 2, 2, 4, 4]
}

test "a circle is refused, and a complaint on it is named" {
  expect survivors([0]) fails Circle { complaint: 0 }
  expect survivors([1, 2, 3, 2]) fails Circle { complaint: 2 | 3 }
}

type OneOfSix = Size where it < 6

test "it agrees with following each complaint by itself" (merged_into: [OneOfSix?; 6]) {
  var ends: List<Size> = [0, 1, 2, 3, 4, 5]
  for _ in 0..6 {
    for edit end in ends { end = merged_into[end] else end }
  }

  merges: List<Size?> = merged_into.map(merge => merge)
  if ends.all(end => merged_into[end] is none) {
    expect survivors(merges) == ends
  } else {
    expect survivors(merges) fails Circle { .. }
  }
}
