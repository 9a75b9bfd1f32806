// How often each two members take the same side of a contested question.
import json { Json }
import ./counting { Position, Seat, Verdict }
import ./names { Id }
import ./percent { Percent }
import ./vote { Vote }

fn is_contested(verdict: Verdict) -> Bool {
  verdict.outcome is not :void
    and verdict.presumed == 0
    and verdict.tally.yes > 0
    and verdict.tally.no > 0
}

data Concord { agreed: Size = 0, disagreed: Size = 0 }

// `concords[a][b]` is about the members in places a and b, where b comes before a.
pub type Agreement {
  members: List<Id>,
  concords: List<List<Concord>>,
  pub readonly contested_votes: Size = 0,
}
  claim @concords.size == @members.size
  claim every place, row in @concords { row.size == place }

pub fn Agreement.new(members: [Id]) -> Agreement {
  concords = List.filled_by(members.size, place => List.filled(place, Concord {}))
  Agreement { members: copy members, concords }
}

// This is also true of someone who has no seat.
spec fn is_recused(roll: [Seat], member: Id) -> Bool {
  every seat in roll { seat.member != member or seat.position is :recused }
}

pub fn Agreement.add_vote(edit self, vote: Vote) {
  // A vote changes nothing between two members if either of them is recused from it.
  claim @members == old @members
  claim every place in 0..@members.size {
    every other in 0..place {
      if is_recused(vote.roll, @members[place]) or is_recused(vote.roll, @members[other]) {
        @concords[place][other] == (old @concords)[place][other]
      }
    }
  }

  // Nor does a vote with a presumed ballot change anything, even between those who were listed.
  claim if vote.roll.any(seat => seat.is_presumed) { identical(self, old self) }

  if not is_contested(vote.verdict) { return }

  @contested_votes += 1
  seated = Map.of(vote.roll, seat => (seat.member, seat.position))
  positions = @members.map(member => seated.get(member))
  for place, position in positions { compare(edit @concords[place], position, positions[..place]) }
}

// Adds one vote to a member's concord with each of the others. Someone who wasn't in office has no
// position.
fn compare(edit concords: List<Concord>, own: Position?, others: [Position?]) {
  require concords.size == others.size
  claim concords.size == others.size
  claim every place, other in others {
    (before, after) = ((old concords)[place], concords[place])
    is_same = (own, other) is (some(:yes), some(:yes)) | (some(:no), some(:no))
    is_opposed = (own, other) is (some(:yes), some(:no)) | (some(:no), some(:yes))
    after.agreed == before.agreed + (if is_same { 1 } else { 0 })
      and after.disagreed == before.disagreed + (if is_opposed { 1 } else { 0 })
  }

  // A recusal, by either of them, never counts for or against their agreement.
  claim every place, other in others {
    if own == :recused or other == :recused { concords[place] == (old concords)[place] }
  }

  if not takes_side(own) { return }
  for place, other in others {
    if not takes_side(other) { continue }
    if other == own { concords[place].agreed += 1 } else { concords[place].disagreed += 1 }
  }
}

fn takes_side(position: Position?) -> Bool { position is some(:yes | :no) }

pub data Pair is Json { members: (Id, Id), agreed: Size, disagreed: Size, percent_agreed: Percent }

// The pairs who both took a side at least once. Those who agree most come first, and among equals,
// those with more votes to go by.
pub fn Agreement.pairs(self) -> List<Pair> {
  var pairs = List<Pair>()
  for first in 0..@members.size {
    for second in first + 1..@members.size {
      Concord { agreed, disagreed } = @concords[second][first]
      percent_agreed = percent.of(agreed, agreed + disagreed) else continue
      pairs.push(Pair {
        members: (@members[first], @members[second]),
        agreed,
        disagreed,
        percent_agreed,
      })
    }
  }

  pairs.sort_by(pair => (-pair.percent_agreed.units, -(pair.agreed + pair.disagreed)))
  pairs
}
