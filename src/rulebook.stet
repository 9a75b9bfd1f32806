// A council's own rules for minimum attendance and for majorities.
import json { Json }
import ./names { Id }

type Part = Int where 1 <= it <= 1_000

// A share of the members, which is written as in "2/3".
pub data Share { numerator: Part, denominator: Part } where numerator <= denominator

pub Share is Shown {
  fn text(self) -> Text { "{@numerator}/{@denominator}" }
}

pub Share is FromText {
  misfit = "must be a fraction such as 2/3, that's above 0 and at most 1"

  fn read(text: Str) -> Share? {
    (above, below) = text.cut('/')
    numerator = try Part.of(try above.to_int())
    denominator = try Part.of(try (try below).to_int())
    if numerator <= denominator { Share { numerator, denominator } } else { none }
  }
}

pub type ProperShare = Share where it.numerator < it.denominator, "nothing is more than all"
pub type Headcount = Int where 1 <= it <= 1_000

pub type Threshold = more_than(ProperShare) | at_least(Share) | members(Headcount)

// What the words of a threshold mean, with no rounding. Nobody at all is never enough.
pub spec fn Threshold.is_met(self, count: Int, out_of: Int) -> Bool {
  count > 0 and match self {
    :more_than(share) => count * share.denominator > out_of * share.numerator
    :at_least(share) => count * share.denominator >= out_of * share.numerator
    :members(members) => count >= members
  }
}

// Returns the fewest members that meet the threshold.
pub fn Threshold.needed(self, out_of: Size) -> Int {
  claim every count: Int { (count >= result) == @is_met(count, out_of) }

  match self {
    :more_than(share) => out_of * share.numerator / share.denominator + 1
    :at_least(share) => max((out_of * share.numerator).ceil_div(share.denominator), 1)
    :members(members) => members
  }
}

// How a quorum, which is measured against those in office, treats a recused member.
// - `counted_if_present`: they attend for as long as they stay in the room.
// - `not_counted`: they don't attend, and the quorum stays as it is.
// - `left_out`: they don't attend, and the quorum is worked out as if they weren't in office.
pub type RecusedRule = counted_if_present | not_counted | left_out

pub data Quorum { needs: Threshold, recused: RecusedRule }

// What a majority is a share of.
// - `votes_cast`: yes and no.
// - `present`: yes, no and abstaining.
// - `not_recused`: those and the absent.
// - `in_office`: everyone.
pub type Base = votes_cast | present | not_recused | in_office

// With `roll_call_only`, a vote that's taken any other way is flagged.
pub data Majority { needs: Threshold, of: Base, roll_call_only: Bool = false }

// Each motion names one of these, such as "simple" or "two-thirds".
pub type Majorities = Map<Id, Majority> where 1 <= it.size <= 50, "must have 1 to 50 majorities"

pub data Rulebook { quorum: Quorum, majorities: Majorities }
pub Rulebook is Json
