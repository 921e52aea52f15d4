// What the claims of cases.join mean. None of this runs, and it shares no code with the join.
part of cases

// A listing never has an id twice, so the last complaint that has this one is the only one.
pub spec fn position_of(id: Str, complaints: [Complaint]) -> Int? {
  complaints.find_last_where(complaint => complaint.id == id)
}

// The position of the complaint that each had been merged into by the cutoff.
pub spec fn merges_at(cutoff: Moment, complaints: [Complaint]) -> [Int?] {
  complaints.map(complaint => {
    if complaint.merged is some(merge) and merge.at <= cutoff {
      position_of(merge.into, complaints)
    } else {
      none
    }
  })
}

// Each complaint's group, which is named by the position of its survivor.
pub spec fn groups_at(cutoff: Moment, complaints: [Complaint]) -> [Int] {
  claim result.size == complaints.size

  range_list(0, complaints.size).map(at => merges.end_of(merges_at(cutoff, complaints), at))
}

pub spec fn merges_fit(cutoff: Moment, complaints: [Complaint]) -> Bool {
  every at, complaint in complaints {
    merges.has_end(merges_at(cutoff, complaints), at)
      and if complaint.merged is some(merge) and merge.at <= cutoff {
        position_of(merge.into, complaints) is not none
      }
  }
}

pub spec fn appeals_fit(cutoff: Moment, complaints: [Complaint], appeals: [Appeal]) -> Bool {
  every appeal in appeals {
    appeal.decided_at > cutoff or position_of(appeal.case_id, complaints) is not none
  }
}

// Whatever its outcome, an appeal of one of the quarter's cases has a moderator's decision to
// judge.
pub spec fn appeals_follow_decisions(
  groups: [Int],
  complaints: [Complaint],
  appeals: [Appeal],
  covered: Period,
) -> Bool {
  require groups.size == complaints.size

  every appeal in appeals {
    if appeal.decided_at <= covered.cutoff
        and position_of(appeal.case_id, complaints) is some(position)
        and is_counted(groups[position], groups, complaints, covered) {
      any ruling in decisions_of(groups[position], groups, complaints, complaints.size) {
        ruling.at <= appeal.decided_at
      }
    }
  }
}

pub spec fn was_appealed(
  survivor: Int,
  groups: [Int],
  complaints: [Complaint],
  appeals: [Appeal],
  cutoff: Moment,
) -> Bool {
  require groups.size == complaints.size

  any appeal in appeals {
    appeal.decided_at <= cutoff
      and position_of(appeal.case_id, complaints) is some(position)
      and groups[position] == survivor
  }
}

// True of a survivor if one of its group was opened before the quarter's end, and none before its
// start.
pub spec fn is_counted(
  survivor: Int,
  groups: [Int],
  complaints: [Complaint],
  covered: Period,
) -> Bool {
  groups.size == complaints.size
    and 0 <= survivor < groups.size
    and groups[survivor] == survivor
    and (any at in 0..groups.size {
      groups[at] == survivor and complaints[at].opened_at < covered.quarter.end()
    })
    and every at in 0..groups.size {
      if groups[at] == survivor { complaints[at].opened_at >= covered.quarter.start() }
    }
}

// The moderators' decisions on all of a group's complaints, and the appeals that reversed any.
pub spec fn rulings_of(
  survivor: Int,
  groups: [Int],
  complaints: [Complaint],
  appeals: [Appeal],
  cutoff: Moment,
) -> [Ruling] {
  require groups.size == complaints.size

  decisions_of(survivor, groups, complaints, complaints.size)
    + reversals_of(survivor, groups, complaints, appeals, cutoff)
}

pub spec fn decisions_of(
  survivor: Int,
  groups: [Int],
  complaints: [Complaint],
  end: Int,
) -> [Ruling] {
  require 0 <= end <= complaints.size, groups.size == complaints.size
  decreases end

  if end == 0 { return [] }
  earlier = decisions_of(survivor, groups, complaints, end - 1)
  if groups[end - 1] != survivor { return earlier }
  earlier + complaints[end - 1].decisions.map(decided => Ruling {
    verdict: decided.verdict,
    forum: :moderation,
    at: decided.at,
  })
}

pub spec fn reversals_of(
  survivor: Int,
  groups: [Int],
  complaints: [Complaint],
  appeals: [Appeal],
  cutoff: Moment,
) -> [Ruling] {
  require groups.size == complaints.size

  appeal = appeals.last() else return []
  earlier = reversals_of(survivor, groups, complaints, appeals[..appeals.size - 1], cutoff)
  position = position_of(appeal.case_id, complaints) else return earlier
  if groups[position] != survivor or appeal.decided_at > cutoff { return earlier }
  match appeal.outcome {
    :affirmed => earlier
    :reversed_to_upheld =>
      earlier + [Ruling { verdict: :upheld, forum: :appeal, at: appeal.decided_at }]
    :reversed_to_dismissed =>
      earlier + [Ruling { verdict: :dismissed, forum: :appeal, at: appeal.decided_at }]
  }
}

pub spec fn is_case(case: Case, survivor: Complaint, history: [Ruling], cutoff: Moment) -> Bool {
  case.region == survivor.region and case.reason == survivor.reason and match case.decision {
    :undecided => every ruling in history { ruling.at > cutoff }
    :upheld => any ruling in history {
      ruling.verdict == :upheld and rulings.is_standing(ruling, history, cutoff)
    }
    :dismissed => any ruling in history {
      ruling.verdict == :dismissed and rulings.is_standing(ruling, history, cutoff)
    }
  }
}
