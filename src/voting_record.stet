// How one member voted, vote by vote.
import json { Json }
import ./council { Roster }
import ./counting { Outcome, Position, Seat, seats_in }
import ./minutes { Minutes, RecordedVote }
import ./names { Id, Label }
import ./participation { Totals }
import ./vote { Flag }

// A vote, with the member's position in it. `is_presumed` is left out unless it's true.
pub data MemberVote is Json {
  motion: Id,
  title: Label,
  at: Moment,
  outcome: Outcome,
  flags: List<Flag>,
  position: Position,
  is_presumed: Bool?,
}

fn MemberVote.of(recorded: RecordedVote, seat: Seat) -> MemberVote {
  RecordedVote { motion, at, vote, .. } = recorded
  MemberVote {
    motion: motion.motion,
    title: motion.title,
    at,
    outcome: vote.verdict.outcome,
    flags: vote.flags,
    position: seat.position,
    is_presumed: if seat.is_presumed { true } else { none },
  }
}

// It's that vote, and no seat in its roll says anything else of the member.
spec fn MemberVote.shows(self, recorded: RecordedVote, member: Id) -> Bool {
  @motion == recorded.motion.motion
    and @title == recorded.motion.title
    and @at == recorded.at
    and @outcome == recorded.vote.verdict.outcome
    and @flags == recorded.vote.flags
    and every seat in recorded.vote.roll {
      if seat.member == member {
        @position == seat.position and (@is_presumed == true) == seat.is_presumed
      }
    }
}

spec fn belongs(recorded: RecordedVote, member: Id, wanted: Position?) -> Bool {
  recorded.vote.roll.any(seat => {
    seat.member == member and (wanted is none or wanted == seat.position)
  })
}

// A meeting's votes, in order, without those that were taken while the member wasn't in office.
// With `wanted`, it keeps only those in which they had that position.
pub fn votes_of(minutes: Minutes, member: Id, wanted: Position?) -> List<MemberVote> {
  spec listed = minutes.votes.filter(recorded => belongs(recorded, member, wanted))
  claim result.size == listed.size
  claim every place, vote in result { vote.shows(listed[place], member) }
  claim every position: Position {
    if wanted is none or wanted == position {
      result.count(vote => vote.position == position)
        == minutes.votes.sum(it => seats_in(it.vote.roll, member, position))
    }
  }

  minutes.votes.filter_map(recorded => vote_of(recorded, member, wanted))
}

fn vote_of(recorded: RecordedVote, member: Id, wanted: Position?) -> MemberVote? {
  claim (result is not none) == belongs(recorded, member, wanted)
  claim if result is some(vote) { vote.shows(recorded, member) }
  claim every position: Position {
    if wanted is none or wanted == position {
      seats_in(recorded.vote.roll, member, position)
        == if result?.position == position { 1 } else { 0 }
    }
  }

  seat = try recorded.vote.roll.first_where(seat => seat.member == member)
  if wanted is some(position) and seat.position != position { return none }
  MemberVote.of(recorded, seat)
}

// Each meeting raises the five counts in a member's participation by just the votes that it adds to
// their record. Nothing calls this code.
pub fn record_adds_up_to_participation(
  edit totals: Totals,
  roster: Roster,
  minutes: Minutes,
  member: Id,
  name: Label,
) -> ProofOnly<Bool> {
  claim result

  before = totals.of_member(member, name).votes
  totals.add_meeting(roster, minutes)
  (after, record) = (totals.of_member(member, name).votes, votes_of(minutes, member, none))
  proof_only(
    every position: Position {
      after.count_of(position)
        == before.count_of(position) + record.count(vote => vote.position == position)
    }
  )
}
