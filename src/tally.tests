test "a reason has a row for every decision, and labels are in order" {
  tally = Tally.of([
    Case { region: "South", reason: "spam", decision: :upheld },
    Case { region: "North", reason: "spam", decision: :undecided },
    Case { region: "South", reason: "spam", decision: :upheld },
  ])
  expect tally.regions == ["North", "South"]
  expect tally.headings.map(heading => heading.decision) == [:upheld, :dismissed, :undecided]
  expect tally.grid.counts == [[0, 2, 2], [0, 0, 0], [1, 0, 1], [1, 2, 3]]
}

type Name = c | a | b

test "each cell counts the cases with its labels" (drawn: List<(Name, Name, Decision)>) {
  counted = drawn.map(((region, reason, decision)) => Case {
    region: region.name,
    reason: reason.name,
    decision,
  })

  tally = Tally.of(counted)

  // Any other order, or a label without a case, could hint at a hidden count.
  names: List<Text> = ["a", "b", "c"]
  expect tally.regions == names.filter(name => counted.any(case => case.region == name))
  expect tally.headings.map(heading => heading.reason)
    == names
      .filter(name => counted.any(case => case.reason == name))
      .flat_map(name => [name, name, name])

  for row, heading in tally.headings {
    for column, region in tally.regions {
      wanted = Case { region, reason: heading.reason, decision: heading.decision }
      expect tally.grid.counts[row][column] == counted.count(case => case == wanted)
    }
  }

  expect tally.grid.counts[tally.headings.size][tally.regions.size] == counted.size
}
