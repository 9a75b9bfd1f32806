// How one member voted, vote by vote.
import json { Json }
import ./counting { Outcome, Position, Seat }
import ./minutes { Minutes, RecordedVote }
import ./names { Id, Label }
import ./vote { Flag }

// A vote, with the member's position in it. `is_presumed` is left out unless it's true.
pub data MemberVote is Json {
  motion: Id,
  title: Label,
  at: Moment,
  outcome: Outcome,
  flags: List<Flag>,
  position: Position,
  is_presumed: Bool?,
}

fn MemberVote.of(recorded: RecordedVote, seat: Seat) -> MemberVote {
  RecordedVote { motion, at, vote, .. } = recorded
  MemberVote {
    motion: motion.motion,
    title: motion.title,
    at,
    outcome: vote.verdict.outcome,
    flags: vote.flags,
    position: seat.position,
    is_presumed: if seat.is_presumed { true } else { none },
  }
}

// A meeting's votes, in order, without those that were taken while the member wasn't in office.
// With `wanted`, it keeps only those in which they had that position.
pub fn votes_of(minutes: Minutes, member: Id, wanted: Position?) -> List<MemberVote> {
  minutes.votes.filter_map(recorded => {
    seat = try recorded.vote.roll.first_where(seat => seat.member == member)
    if wanted is some(position) and seat.position != position { return none }
    some(MemberVote.of(recorded, seat))
  })
}
