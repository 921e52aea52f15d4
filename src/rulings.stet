// Which of a case's rulings stands at the cutoff.

pub type Verdict = upheld | dismissed
pub type Forum = moderation | appeal
pub data Ruling { verdict: Verdict, forum: Forum, at: Moment }

// A later ruling overrides an earlier one. At the same moment, an appeal overrides a moderator, and
// then a dismissal wins, so that the order of a listing never decides.
fn Ruling.rank(self) -> (Moment, Bool, Bool) { (@at, @forum == :appeal, @verdict == :dismissed) }

// Returns none if the case was still undecided at the cutoff.
pub fn standing(rulings: [Ruling], cutoff: Moment) -> Ruling? {
  claim (result is none) == every ruling in rulings { ruling.at > cutoff }
  claim if result is some(stands) { rulings.has(stands) and stands.at <= cutoff }

  // A decision that had been replaced or reversed by the cutoff never stands.
  claim if result is some(ruling) { is_standing(ruling, rulings, cutoff) }

  rulings.filter(ruling => ruling.at <= cutoff).max_by(ruling => ruling.rank())
}

// True if a ruling was made by the cutoff, and none that was made by then overrides it.
pub spec fn is_standing(ruling: Ruling, rulings: [Ruling], cutoff: Moment) -> Bool {
  ruling.at <= cutoff and every other in rulings {
    if other.at != ruling.at {
      other.at < ruling.at or other.at > cutoff
    } else if other.forum != ruling.forum {
      ruling.forum == :appeal
    } else {
      other.verdict == ruling.verdict or ruling.verdict == :dismissed
    }
  }
}
