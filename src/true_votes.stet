// What a meeting's votes have to be, given its entries, the members' terms and its rulebook. Like
// history.stet, this is only for claims.
import ./council { holds_office, Roster }
import ./counting { has_majority, has_quorum, Position, Seat, Tally }
import ./entries { Ballots, Entry }
import ./history { has_stepped_out, is_in_room, is_recused, motion_named }
import ./minutes { RecordedVote }
import ./names { Id }
import ./rulebook { Rulebook }

// There's one seat for each member in office, and no other.
pub spec fn seats_everyone(roll: [Seat], roster: Roster, at: Moment) -> Bool {
  roll.size == roster.count((_, member) => member.is_in_office(at))
    and (every seat in roll { holds_office(roster, seat.member, at) })
    and every id, member in roster {
      if member.is_in_office(at) { roll.any(seat => seat.member == id) }
    }
}

// Each vote in a past has just one motion.
spec fn is_recused_in(ballots: Ballots, past: [Entry], member: Id) -> Bool {
  ballots.motion is some(id) and is_recused(past, member, id)
}

// It's a voice or consent vote, and they're in the room, not recused and not listed.
spec fn is_presumed(ballots: Ballots, past: [Entry], member: Id) -> Bool {
  ballots.method is :voice | :consent
    and is_in_room(past, member)
    and not is_recused_in(ballots, past, member)
    and not (ballots.yes + ballots.no + ballots.abstaining).has(member)
}

// Only this has to know of stepping out, which turns an absence into a recusal. Someone who has
// stepped out isn't in the room, so `is_presumed` and `can_vote` already rule them out.
spec fn position_in(ballots: Ballots, together: [Id], past: [Entry], member: Id) -> Position {
  if is_recused_in(ballots, past, member) { return :recused }
  if has_stepped_out(past, member, together) { return :recused }
  if not is_in_room(past, member) { return :absent }
  if is_presumed(ballots, past, member) {
    return if ballots.declared == :carried { :yes } else { :no }
  }

  if ballots.yes.has(member) { :yes } else if ballots.no.has(member) { :no } else { :abstaining }
}

pub spec fn can_vote(ballots: Ballots, roster: Roster, past: [Entry], member: Id) -> Bool {
  holds_office(roster, member, ballots.at)
    and is_in_room(past, member)
    and not is_recused_in(ballots, past, member)
}

// Everyone who is listed as yes, no or abstaining could vote.
pub spec fn lists_only_voters(ballots: Ballots, roster: Roster, past: [Entry]) -> Bool {
  every member in ballots.yes + ballots.no + ballots.abstaining {
    can_vote(ballots, roster, past, member)
  }
}

pub spec fn is_result_of(
  recorded: RecordedVote,
  ballots: Ballots,
  roster: Roster,
  rules: Rulebook,
  past: [Entry],
) -> Bool {
  (roll, verdict, flags) = (recorded.vote.roll, recorded.vote.verdict, recorded.vote.flags)
  majority = rules.majorities.get(recorded.motion.majority) else return false
  is_quorate = has_quorum(roll, rules.quorum)
  is_carried = is_quorate and has_majority(verdict.tally, majority)

  ballots.motion is some(id)
    and motion_named(past, id) == recorded.motion
    and recorded.at == ballots.at
    and recorded.method == ballots.method
    and recorded.declared == ballots.declared
    and seats_everyone(roll, roster, ballots.at)
    and (every seat in roll {
      seat.position == position_in(ballots, recorded.together, past, seat.member)
        and seat.is_present == is_in_room(past, seat.member)
        and seat.is_presumed == is_presumed(ballots, past, seat.member)
    })
    and verdict.tally.counts(roll)
    and verdict.presumed == roll.count(seat => seat.is_presumed)
    and (verdict.outcome is :void) == not is_quorate
    and (verdict.outcome is :carried) == is_carried
    and flags.has(:no_quorum) == not is_quorate
    and flags.has(:wrongly_declared)
      == (ballots.declared is some(declared) and (declared is :carried) != is_carried)
    and flags.has(:ballot_not_counted) == not lists_only_voters(ballots, roster, past)
    and flags.has(:needs_roll_call)
      == (majority.roll_call_only and ballots.method is :voice | :consent)
}

// Each vote entry has one result, in order, which follows from the entries before it.
pub spec fn are_results_of(
  votes: [RecordedVote],
  roster: Roster,
  rules: Rulebook,
  past: [Entry],
) -> Bool {
  claim if result {
    every recorded in votes {
      past.any(entry => entry.is_vote(recorded.motion.motion, recorded.at))
    }
  }

  entry = past.last() else return votes.is_empty()
  earlier = past[..past.size - 1]
  :vote(ballots) = entry else return are_results_of(votes, roster, rules, earlier)
  recorded = votes.last() else return false
  is_result_of(recorded, ballots, roster, rules, earlier)
    and are_results_of(votes[..votes.size - 1], roster, rules, earlier)
}

// Everyone who is listed could vote, and nobody is listed twice.
pub spec fn are_sound(ballots: Ballots, roster: Roster, past: [Entry]) -> Bool {
  listed = ballots.yes + ballots.no + ballots.abstaining
  lists_only_voters(ballots, roster, past)
    and every member in listed { listed.count_of(member) == 1 }
}

pub spec fn has_sound_ballots(past: [Entry], roster: Roster) -> Bool {
  entry = past.last() else return true
  earlier = past[..past.size - 1]
  has_sound_ballots(earlier, roster)
    and (entry is not :vote(ballots) or are_sound(ballots, roster, earlier))
}

// A vote doesn't change who has stepped out, and a sound one leaves the past as sound as it was.
pub proof fn vote_adds_nothing_else(past: [Entry], ballots: Ballots, roster: Roster) {
  spec after = past + [Entry.vote(ballots)]
  claim every member: Id {
    history.has_arrived(after, member) == history.has_arrived(past, member)
      and is_in_room(after, member) == is_in_room(past, member)
      and every id: Id {
        is_recused(after, member, id) == is_recused(past, member, id)
      }
  }

  claim has_sound_ballots(after, roster)
    == (has_sound_ballots(past, roster) and are_sound(ballots, roster, past))
}
