// Gives each member in office their place in a vote, and flags what's wrong with it.
import json { Json }
import ./council { Roster }
import ./counting { has_majority, has_quorum, Position, Seat, Tally, Verdict }
import ./entries { Ballots, Declared }
import ./names { Id }
import ./problems { Reason }
import ./rulebook { Majority, Quorum }
import ./true_votes

// How things stand at one moment, for one motion.
pub data Floor { at: Moment, present: Set<Id>, recused: Set<Id> }

// Who is listed in a vote, and the side that everyone else is presumed to have taken, if any.
pub data Answers {
  yes: Set<Id> = Set(),
  no: Set<Id> = Set(),
  abstaining: Set<Id> = Set(),
  presumption: Declared? = none,
}

fn Answers.of(ballots: Ballots) -> Answers {
  Answers {
    yes: Set.of(ballots.yes),
    no: Set.of(ballots.no),
    abstaining: Set.of(ballots.abstaining),
    presumption: if ballots.method is :roll_call { none } else { ballots.declared },
  }
}

// Returns a seat for each member in office. Someone who could vote, and isn't listed, is abstaining
// unless there's a presumption.
pub fn Floor.call_roll(self, roster: Roster, answers: Answers) -> List<Seat> {
  claim result.map(seat => seat.member) == in_office(roster, @at)
  claim true_votes.seats_everyone(result, roster, @at)
  claim every seat in result { @is_fair(seat, answers) }
  claim seats_nobody_twice(result)

  in_office(roster, @at).map(member => @seat_of(member, answers))
}

spec fn seats_nobody_twice(roll: [Seat]) -> Bool {
  every member: Id { roll.count(seat => seat.member == member) <= 1 }
}

fn Floor.seat_of(self, take member: Id, answers: Answers) -> Seat {
  Answers { yes, no, abstaining, presumption } = answers
  is_present = @present.has(member)
  position = position_of(@recused.has(member), is_present, yes.has(member), no.has(member))
  if presumption is some(side) and position is :abstaining and not abstaining.has(member) {
    presumed: Position = if side is :carried { :yes } else { :no }
    return Seat { member, position: presumed, is_present, is_presumed: true }
  }

  Seat { member, position, is_present, is_presumed: false }
}

// How members vote has no bearing on the quorum, so a floor and a vote on it agree about that.
pub proof fn quorum_ignores_ballots(
  floor: Floor,
  roster: Roster,
  answers: Answers,
  quorum: Quorum,
) {
  claim has_quorum(floor.call_roll(roster, answers), quorum)
    == has_quorum(floor.call_roll(roster, Answers {}), quorum)

  // The two rolls differ only in how those who take part have voted.
  (voted, silent) = (floor.call_roll(roster, answers), floor.call_roll(roster, Answers {}))
  prove voted.size == silent.size
  prove every i in 0..voted.size {
    voted[i].is_present == silent[i].is_present
      and (voted[i].position is :recused) == (silent[i].position is :recused)
      and (voted[i].position is :absent) == (silent[i].position is :absent)
  }
}

table position_of(is_recused: Bool, is_present: Bool, said_yes: Bool, said_no: Bool) -> Position {
  true  | _     | _     | _     => :recused
  false | false | _     | _     => :absent
  false | true  | true  | _     => :yes
  false | true  | false | true  => :no
  false | true  | false | false => :abstaining
}

// What a member can expect of their seat. A recusal is never shown as anything else, nobody in the
// room is absent, and a ballot counts exactly if they could cast it. One that they didn't cast
// themselves is marked as presumed.
spec fn Floor.is_fair(self, seat: Seat, answers: Answers) -> Bool {
  Answers { yes, no, abstaining, presumption } = answers
  is_listed = yes.has(seat.member) or no.has(seat.member) or abstaining.has(seat.member)
  (is_recused, is_present) = (@recused.has(seat.member), @present.has(seat.member))
  can_vote = is_present and not is_recused
  seat.is_present == is_present
    and (seat.position is :recused) == is_recused
    and (seat.position is :absent) == (not is_present and not is_recused)
    and seat.is_presumed == (can_vote and not is_listed and presumption is not none)
    and (seat.position is :yes)
      == (can_vote and if is_listed { yes.has(seat.member) } else { presumption == :carried })
    and (seat.position is :no)
      == (can_vote
        and if is_listed {
          no.has(seat.member) and not yes.has(seat.member)
        } else {
          presumption == :failed
        })
}

fn in_office(roster: Roster, at: Moment) -> List<Id> {
  claim result.size == roster.count((_, member) => member.is_in_office(at))
  claim every id in result { roster.get(id) is some(member) and member.is_in_office(at) }
  claim every id, member in roster {
    if member.is_in_office(at) { result.has(id) }
  }

  claim every id: Id { result.count_of(id) <= 1 }

  roster.filter_map((id, member) => if member.is_in_office(at) { some(copy id) } else { none })
}

// - `no_quorum`: too few members attended.
// - `wrongly_declared`: the chair declared it carried and it wasn't, or the other way round.
// - `ballot_not_counted`: the record has a ballot from someone who couldn't vote.
// - `needs_roll_call`: the rules demand a roll call, and it was taken another way.
pub type Flag = no_quorum | wrongly_declared | ballot_not_counted | needs_roll_call
pub Flag is Json

// Only `take_vote` makes one.
pub type Vote {
  pub readonly roll: List<Seat>,
  pub readonly verdict: Verdict,
  pub readonly flags: List<Flag>,
}
  claim seats_nobody_twice(@roll)
  claim @verdict.quorum.is_met() == (@verdict.outcome is not :void)
  claim @verdict.presumed == @roll.count(seat => seat.is_presumed)
  claim if @verdict.presumed > 0 { @verdict.decisive.is_empty() }

pub fn take_vote(
  roster: Roster,
  floor: Floor,
  ballots: Ballots,
  quorum: Quorum,
  majority: Majority,
) -> Vote {
  spec tally = result.verdict.tally
  claim tally.yes + tally.no + tally.abstaining + tally.recused + tally.absent
    == roster.count((_, member) => member.is_in_office(floor.at))
  claim tally == Tally.of(result.roll)
  claim result.roll == floor.call_roll(roster, Answers.of(ballots))
  claim result.flags.has(:no_quorum) == not has_quorum(result.roll, quorum)
  claim (result.verdict.outcome is :carried)
    == (not result.flags.has(:no_quorum) and has_majority(tally, majority))
  claim result.flags.has(:wrongly_declared) == match ballots.declared {
    some(:carried) => result.verdict.outcome is not :carried
    some(:failed) => result.verdict.outcome is :carried
    none => false
  }

  claim result.flags.has(:ballot_not_counted)
    == any member in ballots.yes + ballots.no + ballots.abstaining {
      not (council.holds_office(roster, member, floor.at)
        and floor.present.has(member)
        and not floor.recused.has(member))
    }

  claim result.flags.has(:needs_roll_call)
    == (majority.roll_call_only and ballots.method is :voice | :consent)
  claim (result.verdict.outcome is :void) == result.flags.has(:no_quorum)

  // Nobody is presumed to have cast a ballot that they couldn't have.
  claim every seat in result.roll {
    if seat.is_presumed { floor.bar(roster, seat.member) is none }
  }

  // Nobody is shown as taking a side that the clerk didn't write down, unless it's marked.
  claim every seat in result.roll {
    if not seat.is_presumed {
      (seat.position is not :yes or ballots.yes.has(seat.member))
        and (seat.position is not :no or ballots.no.has(seat.member))
    }
  }

  roll = floor.call_roll(roster, Answers.of(ballots))
  verdict = counting.judge(roll, quorum, majority)

  var flags = List<Flag>()
  if verdict.outcome is :void { flags.push(:no_quorum) }
  if ballots.declared is some(declared)
      and (declared is :carried) != (verdict.outcome is :carried) {
    flags.push(:wrongly_declared)
  }

  if ballots.casters().any(member => floor.bar(roster, member) is not none) {
    flags.push(:ballot_not_counted)
  }

  if majority.roll_call_only and ballots.method is not :roll_call { flags.push(:needs_roll_call) }

  Vote { roll, verdict, flags }
}

// Returns why this member can't vote, or none if they can.
pub fn Floor.bar(self, roster: Roster, member: Id) -> Reason? {
  if not council.holds_office(roster, member, @at) { return :not_in_office }
  if @recused.has(member) { return :recused }
  if @present.has(member) { none } else { :not_present }
}
