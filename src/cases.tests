import random
import ./period { Quarter }
import ./records { Decided, Merge, Outcome }
import ./rulings { Verdict }

// Days count from the start of the quarter, which has 92. The cutoff is at the start of day 100.
const autumn = Quarter { year: 2026, number: 4 }
fn day(n: Int) -> Moment { autumn.start() + 24h * n }

fn joined(complaints: [Complaint], appeals: [Appeal] = []) -> List<Case> {
  join(complaints, appeals, Period.of(autumn, day(100)) else panic("the quarter is over"))
}

// Each complaint has its own region, so that a case shows which complaint survived.
fn opened(id: Str, n: Int) -> Complaint {
  Complaint { id, opened_at: day(n), region: "{id}-land", reason: "spam", decisions: [] }
}

fn decided(take complaint: Complaint, verdict: Verdict, n: Int) -> Complaint {
  complaint.decisions.push(Decided { verdict, at: day(n) })
  complaint
}

fn merged(complaint: Complaint, into: Str, n: Int) -> Complaint {
  Complaint { ..complaint, merged: Merge { into, at: day(n) } }
}

fn appeal(case_id: Str, outcome: Outcome, n: Int) -> Appeal {
  Appeal { id: "appeal", case_id, outcome, decided_at: day(n) }
}

fn case(id: Str, decision: Decision) -> Case {
  Case { region: "{id}-land", reason: "spam", decision }
}

test "a chain of merged complaints is one case, and an appeal of any of them reverses it" {
  complaints = [
    merged(opened("a", 1), "b", 4),
    merged(opened("b", 2), "c", 5),
    decided(opened("c", 3), :upheld, 6),
  ]
  expect joined(complaints) == [case("c", :upheld)]
  expect joined(complaints, [appeal(each("a", "b", "c"), :reversed_to_dismissed, 100)])
    == [case("c", :dismissed)]
}

test "what happens after the cutoff is left out, even if it names an unlisted complaint" {
  complaints = [
    merged(decided(opened("a", 1), :upheld, 2), each("b", "new"), 101),
    decided(opened("b", 1), :upheld, 101),
  ]
  expect joined(complaints, [appeal(each("a", "new"), :reversed_to_dismissed, 101)])
    == [case("a", :upheld), case("b", :undecided)]
}

test "a merged case belongs to the quarter of its first complaint" {
  expect joined([merged(opened("a", -1), "b", 5), opened("b", 1)]) == []
  expect joined([merged(opened("a", 91), "b", 95), opened("b", 92)]) == [case("b", :undecided)]
}

test "a second reversal or an affirmation doesn't undo a reversal" {
  second = appeal("a", each(Outcome.reversed_to_upheld, Outcome.affirmed), 4)
  expect joined(
    [decided(opened("a", 1), :dismissed, 2)],
    [appeal("a", :reversed_to_upheld, 3), second],
  ) == [case("a", :upheld)]
}

test "records that don't fit together are refused" {
  expect joined([merged(opened("a", 1), "b", 2)]) fails :merged_into_unlisted("a", "b")
  expect joined([], [appeal("a", each(Outcome.all), 2)]) fails :appeal_of_unlisted("appeal", "a")
  expect joined([merged(opened("a", 1), "a", 2)]) fails :merged_in_circle("a")
}

test "an appeal needs a decision before it, or at the same moment, whatever its outcome" {
  appeals = [appeal("a", each(Outcome.all), 2)]
  expect joined([decided(opened("a", 1), :upheld, 2)], appeals).size == 1
  expect joined([opened("a", 1)], appeals) fails :appealed_before_decided("appeal", "a")
  expect joined([decided(opened("a", 1), :upheld, 3)], appeals) fails :appealed_before_decided(
    "appeal",
    "a",
  )
}

// ## A model, which replays the days in order

table When    | day: Int {
  first_day   | 0
  before      | -1
  last_day    | 91
  after       | 92
  cutoff      | 100
  past_cutoff | 101
}

data Draft { opened: When, decided: List<(Verdict, When)>, merged: (Size, When)? }

// Returns none if the records should be refused.
fn replayed(drafts: [Draft], appeals: [(Size, Outcome, When)]) -> List<Case>? {
  slots = List.filled_by(drafts.size, slot => slot)
  var owners = copy slots
  for slot, draft in drafts {
    if draft.merged is some((target, when)) and when.day <= 100 {
      new_owner = owners[target]
      if new_owner == slot { return none }
      owners = owners.map(owner => if owner == slot { new_owner } else { owner })
    }
  }

  var cases = List<Case>()
  for owner in slots {
    members = slots.filter(slot => owners[slot] == owner)
    first_day = members.map(slot => drafts[slot].opened.day).min() else continue
    if not (0 <= first_day < 92) { continue }

    var decision = Decision.undecided
    for today in -1..=100 {
      verdicts = members.flat_map(slot => drafts[slot].decided).filter(it => it.1.day == today)
      if verdicts.any(it => it.0 == :upheld) { decision = :upheld }
      if verdicts.any(it => it.0 == :dismissed) { decision = :dismissed }

      heard = appeals.filter(it => owners[it.0] == owner and it.2.day == today)
      if decision == :undecided and not heard.is_empty() { return none }
      if heard.any(it => it.1 == :reversed_to_upheld) { decision = :upheld }
      if heard.any(it => it.1 == :reversed_to_dismissed) { decision = :dismissed }
    }

    cases.push(case("{owner}", decision))
  }

  cases
}

fn expect_as_replayed(drafts: [Draft], appeals: [(Size, Outcome, When)]) {
  var complaints = List<Complaint>()
  for slot, draft in drafts {
    var complaint = opened("{slot}", draft.opened.day)
    for (verdict, when) in draft.decided { complaint = decided(complaint, verdict, when.day) }
    if draft.merged is some((into, when)) { complaint = merged(complaint, "{into}", when.day) }
    complaints.push(complaint)
  }

  listed = appeals.map(((slot, outcome, when)) => appeal("{slot}", outcome, when.day))
  if replayed(drafts, appeals) is some(expected) {
    expect joined(complaints, listed).sorted_by(found => found.region[..])
      == expected.sorted_by(found => found.region[..])
  } else {
    expect joined(complaints, listed) fails :merged_in_circle(_) | :appealed_before_decided(_, _)
  }
}

type Slot = Size where it < 4

test "it agrees with the model" (
  drawn: [(When, List<(Verdict, When)>, (Slot, When)?); 4],
  appeals: List<(Slot, Outcome, When)>,
) {
  drafts = drawn.map(((opened_on, decisions, merge)) => Draft {
    opened: opened_on,
    decided: decisions,
    merged: merge,
  })

  expect_as_replayed(drafts, appeals.map(each_appeal => each_appeal))
}

// Among this many complaints, random merges and appeals would nearly always be refused.
test "it agrees with the model on forty complaints that fit together" (seed: Int) {
  var rng = random.new(seed), order = List.filled_by(40, slot => slot)
  rng.shuffle(edit order)

  var drafts = List.filled(40, Draft { opened: :first_day, decided: [], merged: none })
  var appeals = List<(Size, Outcome, When)>()
  for rank, slot in order {
    edit draft = drafts[slot]
    draft.opened = When.all[rng.below(4)]
    if rank > 0 and rng.below(3) > 0 {
      draft.merged = (order[rng.below(rank)], When.all[rng.below(6)])
    }

    for _ in 0..rng.below(4) {
      (decided_on, heard_on) = (When.all[rng.below(6)], When.all[rng.below(6)])
      draft.decided.push((Verdict.all[rng.below(2)], decided_on))
      if heard_on.day >= decided_on.day {
        appeals.push((slot, Outcome.all[rng.below(3)], heard_on))
      }
    }
  }

  expect replayed(drafts, appeals) is not none
  expect_as_replayed(drafts, appeals)
}
