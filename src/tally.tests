test "a reason has a row for every decision, and labels are in order" {
  tally = Tally.of([
    Case { region: "South", reason: "spam", decision: :upheld },
    Case { region: "North", reason: "spam", decision: :undecided },
    Case { region: "South", reason: "spam", decision: :upheld },
  ])
  expect tally.regions == ["North", "South"]
  expect tally.headings.map(heading => heading.decision) == [:upheld, :dismissed, :undecided]
  expect tally.rows() == [[0, 2, 2], [0, 0, 0], [1, 0, 1], [1, 2, 3]]
}

type Name = c | a | b

test "each cell counts the cases with its labels" (drawn: List<(Name, Name, Decision)>) {
  counted = drawn.map(((region, reason, decision)) => Case {
    region: region.name,
    reason: reason.name,
    decision,
  })

  tally = Tally.of(counted)

  // Any other order, or a label without a case, could hint at a hidden count.
  names: List<Text> = ["a", "b", "c"]
  expect tally.regions == names.filter(name => counted.any(case => case.region == name))
  expect tally.headings.filter_map(heading => heading.reason)
    == names
      .filter(name => counted.any(case => case.reason == name))
      .flat_map(name => [name, name, name])

  for row, heading in tally.headings {
    for column, region in tally.regions {
      Heading { reason: some(reason), decision: some(decision) } = heading else panic("it's plain")
      wanted = Case { region, reason, decision }
      expect tally.rows()[row][column] == counted.count(case => case == wanted)
    }
  }

  expect tally.rows()[tally.headings.size][tally.regions.size] == counted.size
}

test "subtotals follow each reason's rows, and the decisions' totals come last" {
  tally = Tally.of(
    [
      Case { region: "South", reason: "spam", decision: :upheld },
      Case { region: "North", reason: "spam", decision: :undecided },
      Case { region: "South", reason: "fake", decision: :upheld },
    ],
    has_subtotals: true,
  )
  expect tally.rows()[..4] == [[0, 1, 1], [0, 0, 0], [0, 0, 0], [0, 1, 1]]
  expect tally.rows()[4..8] == [[0, 1, 1], [0, 0, 0], [1, 0, 1], [1, 1, 2]]
  expect tally.rows()[8..] == [[0, 2, 2], [0, 0, 0], [1, 0, 1], [1, 2, 3]]
  expect tally.headings[3] == Heading { reason: "fake", decision: none }
  expect tally.headings[10..] == [Heading { reason: none, decision: :undecided }]
}
