// Gives each member in office their place in a vote, and flags what's wrong with it.
import json { Json }
import ./council { Roster }
import ./counting { has_majority, has_quorum, Position, Seat, Tally, Verdict }
import ./entries { Ballots, Declared }
import ./names { Id }
import ./rulebook { Majority, Quorum }
import ./true_votes

// How things stand at one moment, for one motion.
pub data Floor { at: Moment, present: Set<Id>, recused: Set<Id> }

// Returns a seat for each member in office. Someone who could vote, and said neither yes nor no,
// is abstaining.
pub fn Floor.call_roll(self, roster: Roster, yes: Set<Id>, no: Set<Id>) -> List<Seat> {
  claim result.map(seat => seat.member) == in_office(roster, @at)
  claim true_votes.seats_everyone(result, roster, @at)
  claim every seat in result { @is_fair(seat, yes, no) }

  in_office(roster, @at).map(member => {
    is_present = @present.has(member)
    position = position_of(@recused.has(member), is_present, yes.has(member), no.has(member))
    Seat { member, position, is_present }
  })
}

// How members vote has no bearing on the quorum, so a floor and a vote on it agree about that.
pub proof fn quorum_ignores_ballots(
  floor: Floor,
  roster: Roster,
  yes: Set<Id>,
  no: Set<Id>,
  quorum: Quorum,
) {
  claim has_quorum(floor.call_roll(roster, yes, no), quorum)
    == has_quorum(floor.call_roll(roster, Set(), Set()), quorum)

  // The two rolls differ only in how those who take part have voted.
  (voted, silent) = (floor.call_roll(roster, yes, no), floor.call_roll(roster, Set(), Set()))
  prove voted.size == silent.size
  prove every i in 0..voted.size {
    voted[i].is_present == silent[i].is_present
      and (voted[i].position is :recused) == (silent[i].position is :recused)
      and (voted[i].position is :absent) == (silent[i].position is :absent)
  }
}

table position_of(is_recused: Bool, is_present: Bool, said_yes: Bool, said_no: Bool) -> Position {
  true  | _     | _     | _     => :recused
  false | false | _     | _     => :absent
  false | true  | true  | _     => :yes
  false | true  | false | true  => :no
  false | true  | false | false => :abstaining
}

// What a member can expect of their seat. A recusal is never shown as anything else, nobody in the
// room is absent, and a ballot counts exactly if they could cast it.
spec fn Floor.is_fair(self, seat: Seat, yes: Set<Id>, no: Set<Id>) -> Bool {
  (is_recused, is_present) = (@recused.has(seat.member), @present.has(seat.member))
  can_vote = is_present and not is_recused
  seat.is_present == is_present
    and (seat.position is :recused) == is_recused
    and (seat.position is :absent) == (not is_present and not is_recused)
    and (seat.position is :yes) == (can_vote and yes.has(seat.member))
    and (seat.position is :no) == (can_vote and no.has(seat.member) and not yes.has(seat.member))
}

fn in_office(roster: Roster, at: Moment) -> List<Id> {
  claim result.size == roster.count((_, member) => member.is_in_office(at))
  claim every id in result { roster.get(id) is some(member) and member.is_in_office(at) }
  claim every id, member in roster {
    if member.is_in_office(at) { result.has(id) }
  }

  roster.filter_map((id, member) => if member.is_in_office(at) { some(copy id) } else { none })
}

// - `no_quorum`: too few members attended.
// - `wrongly_declared`: the chair declared it carried and it wasn't, or the other way round.
// - `ballot_not_counted`: the record has a ballot from someone who couldn't vote.
pub type Flag = no_quorum | wrongly_declared | ballot_not_counted
pub Flag is Json

// Only `take_vote` makes one.
pub type Vote {
  pub readonly roll: List<Seat>,
  pub readonly verdict: Verdict,
  pub readonly flags: List<Flag>,
}
  claim @verdict.quorum.is_met() == (@verdict.outcome is not :void)

pub fn take_vote(
  roster: Roster,
  floor: Floor,
  ballots: Ballots,
  quorum: Quorum,
  majority: Majority,
) -> Vote {
  spec tally = result.verdict.tally
  claim tally.yes + tally.no + tally.abstaining + tally.recused + tally.absent
    == roster.count((_, member) => member.is_in_office(floor.at))
  claim tally == Tally.of(result.roll)
  claim result.roll == floor.call_roll(roster, Set.of(ballots.yes), Set.of(ballots.no))
  claim result.flags.has(:no_quorum) == not has_quorum(result.roll, quorum)
  claim (result.verdict.outcome is :carried)
    == (not result.flags.has(:no_quorum) and has_majority(tally, majority))
  claim result.flags.has(:wrongly_declared) == match ballots.declared {
    some(:carried) => result.verdict.outcome is not :carried
    some(:failed) => result.verdict.outcome is :carried
    none => false
  }

  claim result.flags.has(:ballot_not_counted)
    == any member in ballots.yes + ballots.no + ballots.abstaining {
      not (council.holds_office(roster, member, floor.at)
        and floor.present.has(member)
        and not floor.recused.has(member))
    }

  claim (result.verdict.outcome is :void) == result.flags.has(:no_quorum)

  roll = floor.call_roll(roster, Set.of(ballots.yes), Set.of(ballots.no))
  verdict = counting.judge(roll, quorum, majority)

  var flags = List<Flag>()
  if verdict.outcome is :void { flags.push(:no_quorum) }
  if ballots.declared is some(declared)
      and (declared is :carried) != (verdict.outcome is :carried) {
    flags.push(:wrongly_declared)
  }

  if ballots.casters().any(member => floor.bar(roster, member) is not none) {
    flags.push(:ballot_not_counted)
  }

  Vote { roll, verdict, flags }
}

pub type Bar = not_in_office | recused | not_present

// Returns why this member can't vote, or none if they can.
pub fn Floor.bar(self, roster: Roster, member: Id) -> Bar? {
  if not council.holds_office(roster, member, @at) { return :not_in_office }
  if @recused.has(member) { return :recused }
  if @present.has(member) { none } else { :not_present }
}
