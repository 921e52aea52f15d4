// Writes the records and the pages that the servers send, as JSON.
import ../cases { Decision }

// The decision is the one that stands at the tests' cutoff, which is on 2027-01-07. An undecided
// complaint is only upheld the day after.
pub fn complaint(
  id: Str,
  region: Str,
  decision: Decision,
  reason: Str = "spam",
  merged: Str = "null",
) -> Text {
  (verdict, day) = if decision == :undecided {
    ("upheld", "2027-01-08")
  } else {
    (decision.name, "2026-11-02")
  }

  """
    \{"id": "{id}", "opened_at": "2026-11-01T09:00:00Z", "region": "{region}", "reason": "{reason}",
    "decisions": [\{"verdict": "{verdict}", "at": "{day}T09:00:00+01:00"}], "merged": {merged}}
    """
}

pub fn merge(into: Str) -> Text { "\{\"into\": \"{into}\", \"at\": \"2026-11-03T00:00:00Z\"}" }

pub fn reversal(id: Str, case_id: Str, day: Str) -> Text {
  """
    \{"id": "{id}", "case_id": "{case_id}", "outcome": "reversed_to_dismissed",
    "decided_at": "{day}T00:00:00Z"}
    """
}

// A reason, a decision, a region, and how many complaints have them.
pub data Group { reason: Text, decision: Decision, region: Text, count: Int }

pub fn group(reason: Str, decision: Decision, region: Str, count: Int) -> Group {
  Group { reason, decision, region, count }
}

pub fn complaints_in(groups: [Group]) -> List<Text> {
  var records = List<Text>()
  for Group { reason, decision, region, count } in groups {
    for _ in 0..count {
      records.push(complaint("c{records.size}", region, decision, reason))
    }
  }

  records
}

pub fn only_page(records: [Text], as_of: Str = "2027-01-09T00:00:00Z") -> Text {
  """
    \{"as_of": "{as_of}", "total": {records.size}, "items": [{records.join(",")}]}
    """
}
