part of cases

// The map gives each id's position, and has no other ids.
spec fn are_positions(positions: Map<Text, Size>, complaints: [Complaint]) -> Bool {
  every id: Text { positions.get(id) == position_of(id, complaints) }
}

// Each history has the decisions and the first opening of its group's complaints before `end`.
spec fn are_gathered(
  histories: [History],
  complaints: [Complaint],
  groups: [Int],
  end: Int,
) -> Bool {
  require 0 <= end <= complaints.size, groups.size == complaints.size

  histories.size == complaints.size and every survivor, history in histories {
    history.rulings == decisions_of(survivor, groups, complaints, end)
      and (history.opened_at == complaints[survivor].opened_at or any at in 0..end {
        groups[at] == survivor and complaints[at].opened_at == history.opened_at
      })
      and every at in 0..end {
        if groups[at] == survivor { history.opened_at <= complaints[at].opened_at }
      }
  }
}
