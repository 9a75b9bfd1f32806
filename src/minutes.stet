// Replays a meeting's entries in the order of their times, to find who could vote at each moment.
// Nothing that's worked out here is stored, so a correction reaches everything that follows from
// it.
import json { Json }
import ./council { Roster }
import ./entries { Ballots, Declared, Entry, Motion, Movement, NumberedEntry, Recusal }
import ./names { Id }
import ./rulebook { Majority, Rulebook }
import ./vote { Floor, Vote }

pub table Reason   | message: Str {
  not_in_office    | "The member isn't in office at that time."
  not_present      | "The member isn't in the room at that time."
  recused          | "The member is recused from that motion."
  two_ballots      | "The member is listed twice in that vote."
  unknown_motion   | "That motion hasn't been entered by that time."
  repeated_motion  | "The meeting already has a motion with that id."
  unknown_majority | "The meeting's rulebook has no such majority."
  already_voted    | "That motion has been voted on by that time."
}

// Something that an entry says, and that can't have happened. It never adds a ballot to a count.
pub data Problem { entry: Int, reason: Reason, member: Id? = none }
pub Problem is Json

pub data RecordedVote { motion: Motion, at: Moment, declared: Declared?, vote: Vote }

type Business {
  motion: Motion,
  majority: Majority,
  recused: Set<Id> = Set(),
  is_voted: Bool = false,
}

// A meeting, as far as it has been replayed.
pub type Minutes {
  span: (Moment, Moment)? = none,  // the times of the first and last entries
  arrived: Set<Id> = Set(),
  present: Set<Id> = Set(),
  agenda: Map<Id, Business> = Map(),
  pub readonly votes: List<RecordedVote> = [],
  pub readonly problems: List<Problem> = [],
}

// Entries that have the same time take effect in the order of their numbers.
pub fn in_order(take entries: List<NumberedEntry>) -> List<NumberedEntry> {
  entries.sort_by(it => (it.entry.at(), it.number))
  entries
}

pub fn Minutes.of(roster: Roster, rules: Rulebook, take entries: List<NumberedEntry>) -> Minutes {
  var minutes = Minutes {}
  for NumberedEntry { number, entry } in in_order(entries) {
    minutes.apply(roster, rules, number, entry) catch reason {
      minutes.problems.push(Problem { entry: number, reason })
    }
  }

  minutes
}

// Fails with a Reason if the whole entry has to be left out.
fn Minutes.apply(edit self, roster: Roster, rules: Rulebook, number: Int, entry: Entry) {
  @span = (@span?.0 else entry.at(), entry.at())
  match entry {
    :arrival(arrival) => for member in arrival.members {
      @arrived.add(member)
      @present.add(member)
      @check_in_office(roster, number, member, arrival.at)
    }
    :departure(departure) => for member in departure.members {
      if @present.has(member) {
        _ = @present.swap_remove(member)
      } else {
        @note(number, :not_present, member)
      }
    }
    :motion(motion) => @add_motion(rules, motion)
    :recusal(recusal) => {
      @awaiting_vote(recusal.motion).recused.add(recusal.member)
      @check_in_office(roster, number, recusal.member, recusal.at)
    }
    :vote(ballots) => @add_vote(roster, rules, number, ballots)
  }
}

fn Minutes.note(edit self, number: Int, reason: Reason, member: Id) {
  @problems.push(Problem { entry: number, reason, member })
}

fn Minutes.check_in_office(edit self, roster: Roster, number: Int, member: Id, at: Moment) {
  if not council.holds_office(roster, member, at) { @note(number, :not_in_office, member) }
}

fn Minutes.add_motion(edit self, rules: Rulebook, motion: Motion) {
  if @agenda.has(motion.motion) { fail Reason.repeated_motion }
  if motion.concerns is some(earlier) and not @agenda.has(earlier) { fail Reason.unknown_motion }
  majority = rules.majorities.get(motion.majority) else fail Reason.unknown_majority
  @agenda[motion.motion] = Business { motion, majority }
}

fn Minutes.awaiting_vote(self, motion: Id) -> edit Business fails Reason {
  edit business = @agenda.get(motion) else fail Reason.unknown_motion
  if business.is_voted { fail Reason.already_voted }
  business
}

fn Minutes.add_vote(edit self, roster: Roster, rules: Rulebook, number: Int, ballots: Ballots) {
  edit business = @awaiting_vote(ballots.motion)
  business.is_voted = true
  motion = copy business.motion
  majority = business.majority

  floor = @floor(ballots.at, ballots.motion)
  var seen = Set<Id>()
  for member in ballots.casters() {
    if seen.has(member) { @note(number, :two_ballots, member) }
    seen.add(member)
    match floor.bar(roster, member) {
      some(:not_in_office) => @note(number, :not_in_office, member)
      some(:recused) => @note(number, :recused, member)
      some(:not_present) => @note(number, :not_present, member)
      none => {}
    }
  }

  taken = vote.take_vote(roster, floor, ballots, rules.quorum, majority)
  @votes.push(RecordedVote { motion, at: ballots.at, declared: ballots.declared, vote: taken })
}

// A member who never came is `recused` if a recusal covered every motion.
pub type Attendance = attended | recused | missed

// Lists everyone who was in office at some time during the meeting.
pub fn Minutes.attendance(self, roster: Roster) -> List<(Id, Attendance)> {
  (first, last) = @span else return []
  roster.filter_map((id, member) => {
    if member.serves_between(first, last) { some((copy id, @attendance_of(id))) } else { none }
  })
}

fn Minutes.attendance_of(self, member: Id) -> Attendance {
  if @arrived.has(member) { return :attended }

  // A motion that concerns another is covered by a recusal from that one.
  is_covered = @agenda.all((_, it) => it.motion.concerns is not none or it.recused.has(member))
  if is_covered and not @agenda.is_empty() { :recused } else { :missed }
}

// How things stood once every entry up to and including `at` had taken effect. Returns none if the
// motion hadn't been entered by then.
pub fn floor_at(
  roster: Roster,
  rules: Rulebook,
  take entries: List<NumberedEntry>,
  at: Moment,
  motion: Id?,
) -> Floor? {
  entries.retain(it => it.entry.at() <= at)
  so_far = Minutes.of(roster, rules, entries)
  if motion is some(id) and not so_far.agenda.has(id) { return none }
  so_far.floor(at, motion)
}

// A motion can only concern an earlier one, so the chain of them ends.
fn Minutes.floor(self, at: Moment, motion: Id?) -> Floor {
  var recused = Set<Id>(), next = copy motion
  while next is some(id) {
    business = @agenda.get(id) else panic("the motion is on the agenda")
    recused.add_all(business.recused)
    next = business.motion.concerns
  }

  Floor { at, present: @present, recused }
}
