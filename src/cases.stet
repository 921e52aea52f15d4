// Joins complaints and appeals into the cases of a quarter.
part case_rules, proofs/cases

import ./merges
import ./period { Period }
import ./records { Appeal, Complaint, Label }
import ./rulings { Ruling }

pub type Decision = upheld | dismissed | undecided
pub data Case { region: Label, reason: Label, decision: Decision }

// The ways in which records can show that something is missing or wrong.
pub type Mismatch =
  | merged_into_unlisted(complaint: Text, target: Text)
  | appeal_of_unlisted(appeal: Text, complaint: Text)
  | merged_in_circle(complaint: Text)
  | appealed_before_decided(appeal: Text, complaint: Text)

pub Mismatch is Shown {
  fn text(self) -> LogLine {
    match self {
      :merged_into_unlisted(complaint, target) =>
        "case {complaint} was merged into case {target}, which the moderation server didn't list"
      :appeal_of_unlisted(appeal, complaint) =>
        "appeal {appeal} is about case {complaint}, which the moderation server didn't list"
      :merged_in_circle(complaint) => "the merges of case {complaint} lead back to it"
      :appealed_before_decided(appeal, complaint) => "appeal {appeal} is about case {complaint}, but the moderation server lists no decision before it"
    }
  }
}

// All that happened to the complaints that make up one case.
type History { opened_at: Moment, rulings: List<Ruling> = [] }

// Returns one case for each group of merged complaints whose first was opened in the quarter. No
// two complaints may have the same id.
pub fn join(complaints: [Complaint], appeals: [Appeal], covered: Period) -> List<Case> {
  spec groups = groups_at(covered.cutoff, complaints)
  spec counted =
    range_list(0, complaints.size).filter(at => is_counted(at, groups, complaints, covered))

  // Each group is one case, with its survivor's labels and the decision that stands at the cutoff.
  claim if succeeds {
    result.size == counted.size and every at, survivor in counted {
      is_case(
        result[at],
        complaints[survivor],
        rulings_of(survivor, groups, complaints, appeals, covered.cutoff),
        covered.cutoff,
      )
    }
  }

  // Records are refused just when they don't fit together.
  claim succeeds
    == (merges_fit(covered.cutoff, complaints)
      and appeals_fit(covered.cutoff, complaints, appeals)
      and appeals_follow_decisions(groups, complaints, appeals, covered))

  // A case that was heard on appeal had been decided, so it's never counted as undecided.
  claim if succeeds {
    every at, survivor in counted {
      if was_appealed(survivor, groups, complaints, appeals, covered.cutoff) {
        result[at].decision != :undecided
      }
    }
  }

  positions = positions_by_id(complaints)
  survivors = survivors_at(covered.cutoff, complaints, positions)
  var histories = histories_by_survivor(complaints, survivors)
  first_decided = histories.map(history => history.rulings.min_by(ruling => ruling.at)?.at)
  spec before = histories
  for done, appeal in appeals {
    invariant appeals_fit(covered.cutoff, complaints, appeals[..done])
    invariant appeals_follow_decisions(groups, complaints, appeals[..done], covered)
    invariant histories.size == before.size and every at, history in histories {
      history.opened_at == before[at].opened_at
        and history.rulings == rulings_of(at, groups, complaints, appeals[..done], covered.cutoff)
    }

    // A later appeal may be about a complaint that's newer than the moderation server's listing.
    if appeal.decided_at > covered.cutoff { continue }
    position =
      positions.get(appeal.case_id) else fail Mismatch.appeal_of_unlisted(appeal.id, appeal.case_id)
    survivor = survivors[position]
    edit history = histories[survivor]
    was_decided = first_decided[survivor] is some(at) and at <= appeal.decided_at
    if covered.quarter.has(history.opened_at) and not was_decided {
      fail Mismatch.appealed_before_decided(appeal.id, appeal.case_id)
    }

    verdict = appeal.outcome.new_verdict else continue
    history.rulings.push(Ruling { verdict, forum: :appeal, at: appeal.decided_at })
  }

  prove every at in 0..complaints.size {
    is_counted(at, groups, complaints, covered)
      == (survivors[at] == at and covered.quarter.has(histories[at].opened_at))
  }

  prove every at in 0..complaints.size {
    histories[at].rulings == rulings_of(at, groups, complaints, appeals, covered.cutoff)
  }

  var cases = List<Case>()
  for position, history in histories {
    spec done = range_list(0, position).filter(at => is_counted(at, groups, complaints, covered))

    invariant cases.size == done.size and every at, survivor in done {
      is_case(cases[at], complaints[survivor], histories[survivor].rulings, covered.cutoff)
    }

    if survivors[position] == position and covered.quarter.has(history.opened_at) {
      cases.push(case_at(covered.cutoff, complaints[position], history.rulings))
    }
  }

  cases
}

fn positions_by_id(complaints: [Complaint]) -> Map<Text, Size> {
  claim are_positions(result, complaints)

  var positions = Map<Text, Size>()
  for position, complaint in complaints { positions[complaint.id] = position }

  positions
}

fn survivors_at(cutoff: Moment, complaints: [Complaint], positions: Map<Text, Size>) -> List<Size> {
  proved require are_positions(positions, complaints)
  claim succeeds == merges_fit(cutoff, complaints)
  claim if succeeds { result == groups_at(cutoff, complaints) }

  merged_into: List<Size?> = complaints.map(complaint => {
    merge = complaint.merged else return none
    if merge.at > cutoff { return none }
    positions.get(merge.into) else fail Mismatch.merged_into_unlisted(complaint.id, merge.into)
  })

  merges.survivors(merged_into) catch circle {
    fail Mismatch.merged_in_circle(complaints[circle.complaint].id)
  }
}

// Returns a history for each complaint, though only the survivors' have anything added to them.
fn histories_by_survivor(complaints: [Complaint], survivors: [Size]) -> List<History> {
  proved require survivors.size == complaints.size
  claim are_gathered(result, complaints, survivors, complaints.size)

  var histories = complaints.map(complaint => History { opened_at: complaint.opened_at })
  for position, complaint in complaints {
    invariant are_gathered(histories, complaints, survivors, position)

    edit history = histories[survivors[position]]
    history.opened_at = min(history.opened_at, complaint.opened_at)
    history.rulings.append(complaint.decisions.map(decided => Ruling {
      verdict: decided.verdict,
      forum: :moderation,
      at: decided.at,
    }))
  }

  histories
}

fn case_at(cutoff: Moment, survivor: Complaint, history: [Ruling]) -> Case {
  claim is_case(result, survivor, history, cutoff)

  decision: Decision = match rulings.standing(history, cutoff)?.verdict {
    some(:upheld) => :upheld
    some(:dismissed) => :dismissed
    none => :undecided
  }

  Case { region: survivor.region, reason: survivor.reason, decision }
}
