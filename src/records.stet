// The records that the two servers list.
import json { Json }
import ./listing { Record }
import ./rulings { Verdict }

// The name of a region or a reason.
pub type Label = Text where not it.is_blank(), "can't be blank"

// The moderation server calls this a case. Here a case is what's left after merging.
pub data Complaint {
  id: Text,
  opened_at: Moment,
  region: Label,
  reason: Label,
  decisions: List<Decided>,
  merged: Merge? = none,
}

pub data Decided { verdict: Verdict, at: Moment }
pub data Merge { into: Text, at: Moment }

pub data Appeal { id: Text, case_id: Text, outcome: Outcome, decided_at: Moment }

// A reversal names the new verdict, so that two appeals against one decision can't cancel out.
pub table Outcome       | new_verdict: Verdict? {
  affirmed              | none
  reversed_to_upheld    | :upheld
  reversed_to_dismissed | :dismissed
}

pub Complaint is Json

pub Complaint is Record {
  fn key(self) -> Str { @id }
}

pub Appeal is Json

pub Appeal is Record {
  fn key(self) -> Str { @id }
}
