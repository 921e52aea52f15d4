// Joins complaints and appeals into the cases of a quarter.
import ./merges
import ./period { Period }
import ./records { Appeal, Complaint, Label }
import ./rulings { Ruling }

pub type Decision = upheld | dismissed | undecided
pub data Case { region: Label, reason: Label, decision: Decision }

// The ways in which records can show that something is missing or wrong.
pub type Mismatch =
  | merged_into_unlisted(complaint: Text, target: Text)
  | appeal_of_unlisted(appeal: Text, complaint: Text)
  | merged_in_circle(complaint: Text)
  | reversed_before_decided(complaint: Text)

pub Mismatch is Shown {
  fn text(self) -> LogLine {
    match self {
      :merged_into_unlisted(complaint, target) =>
        "case {complaint} was merged into case {target}, which the moderation server didn't list"
      :appeal_of_unlisted(appeal, complaint) =>
        "appeal {appeal} is about case {complaint}, which the moderation server didn't list"
      :merged_in_circle(complaint) => "the merges of case {complaint} lead back to it"
      :reversed_before_decided(complaint) =>
        "an appeal reversed case {complaint}, but the moderation server lists no decision before it"
    }
  }
}

// All that happened to the complaints that make up one case.
type History { opened_at: Moment, rulings: List<Ruling> = [] }

// Returns one case for each group of merged complaints whose first was opened in the quarter. No
// two complaints may have the same id.
pub fn join(complaints: [Complaint], appeals: [Appeal], covered: Period) -> List<Case> {
  var positions = Map<Text, Size>()
  for position, complaint in complaints { positions[complaint.id] = position }
  survivors = survivors_at(covered.cutoff, complaints, positions)

  var histories = histories_by_survivor(complaints, survivors)
  for appeal in appeals {
    // A later appeal may be about a complaint that's newer than the moderation server's listing.
    if appeal.decided_at > covered.cutoff { continue }
    position =
      positions.get(appeal.case_id) else fail Mismatch.appeal_of_unlisted(appeal.id, appeal.case_id)
    verdict = appeal.outcome.new_verdict else continue
    edit history = histories.get(survivors[position]) else panic("every survivor has a history")
    history.rulings.push(Ruling { verdict, forum: :appeal, at: appeal.decided_at })
  }

  var cases = List<Case>()
  for survivor, history in histories {
    if covered.quarter.has(history.opened_at) {
      cases.push(case_at(covered.cutoff, complaints[survivor], history.rulings))
    }
  }

  cases
}

fn survivors_at(cutoff: Moment, complaints: [Complaint], positions: Map<Text, Size>) -> List<Size> {
  merged_into: List<Size?> = complaints.map(complaint => {
    merge = complaint.merged else return none
    if merge.at > cutoff { return none }
    positions.get(merge.into) else fail Mismatch.merged_into_unlisted(complaint.id, merge.into)
  })

  merges.survivors(merged_into) catch circle {
    fail Mismatch.merged_in_circle(complaints[circle.complaint].id)
  }
}

fn histories_by_survivor(complaints: [Complaint], survivors: [Size]) -> Map<Size, History> {
  var histories = Map<Size, History>()
  for position, complaint in complaints {
    opened_at = complaint.opened_at
    edit history = histories.get_or_insert(survivors[position], History { opened_at })
    history.opened_at = min(history.opened_at, opened_at)
    for decided in complaint.decisions {
      history.rulings.push(Ruling { verdict: decided.verdict, forum: :moderation, at: decided.at })
    }
  }

  histories
}

fn case_at(cutoff: Moment, survivor: Complaint, history: [Ruling]) -> Case {
  if rulings.starts_with_appeal(history) { fail Mismatch.reversed_before_decided(survivor.id) }
  decision: Decision = match rulings.standing(history, cutoff)?.verdict {
    some(:upheld) => :upheld
    some(:dismissed) => :dismissed
    none => :undecided
  }

  Case { region: survivor.region, reason: survivor.reason, decision }
}
