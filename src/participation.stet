// Each member's attendance and ballots, added up over meetings.
import json { Json }
import ./council { Roster }
import ./counting { Position, Seat, seats_in, Tally }
import ./minutes { Minutes }
import ./names { Id, Label }
import ./percent { Percent }

data MeetingTally is Json { attended: Size = 0, recused: Size = 0, missed: Size = 0 }

// How many of a member's yes and no ballots were presumed.
data PresumedTally is Json { yes: Size = 0, no: Size = 0 }

pub type Totals {
  meetings: Map<Id, MeetingTally> = Map(),
  votes: Map<Id, Tally> = Map(),
  presumed: Map<Id, PresumedTally> = Map(),
  decisive: Map<Id, Int> = Map(),
}

pub fn Totals.new() -> Totals { Totals {} }

pub fn Totals.add_meeting(edit self, roster: Roster, minutes: Minutes) {
  // Nobody misses a meeting that they came to, that their recusals excuse them from, or that wasn't
  // held while they were in office.
  claim every member: Id {
    if minutes.attendance_of(roster, member) is not :missed
        or not minutes.counts_for(roster, member) {
      missed(@meetings, member) == missed(old @meetings, member)
    }
  }

  claim every member: Id {
    every position: Position {
      counted(@votes, member, position)
        == counted(old @votes, member, position)
          + minutes.votes.sum(it => seats_in(it.vote.roll, member, position))
    }
  }

  // Each presumed ballot is reported as presumed, on its own side, and no other ballot is.
  claim every member: Id {
    presumed_yes(@presumed, member)
      == presumed_yes(old @presumed, member)
        + minutes.votes.sum(it => presumed_in(it.vote.roll, member, :yes))
  }

  claim every member: Id {
    presumed_no(@presumed, member)
      == presumed_no(old @presumed, member)
        + minutes.votes.sum(it => presumed_in(it.vote.roll, member, :no))
  }

  for (member, attendance) in minutes.attendance(roster) {
    edit tally = @meetings.get_or_insert(member, MeetingTally {})
    match attendance {
      :attended => tally.attended += 1
      :recused => tally.recused += 1
      :missed => tally.missed += 1
    }
  }

  for recorded in minutes.votes {
    add_roll(edit @votes, recorded.vote.roll)
    add_presumed(edit @presumed, recorded.vote.roll)
    for member in recorded.vote.verdict.decisive { @decisive.increment(member) }
  }
}

spec fn missed(meetings: Map<Id, MeetingTally>, member: Id) -> Int {
  meetings.get(member)?.missed else 0
}

spec fn counted(votes: Map<Id, Tally>, member: Id, position: Position) -> Int {
  if votes.get(member) is some(tally) { tally.count_of(position) } else { 0 }
}

fn add_roll(edit votes: Map<Id, Tally>, roll: [Seat]) {
  // Nothing but an absence adds to a member's absences, and so for each other position.
  claim every member: Id {
    every position: Position {
      counted(votes, member, position)
        == counted(old votes, member, position) + seats_in(roll, member, position)
    }
  }

  for seat in roll {
    votes.get_or_insert(seat.member, Tally {}).add(seat.position)
  }
}

spec fn presumed_in(roll: [Seat], member: Id, side: Position) -> Int {
  roll.count(seat => seat.member == member and seat.is_presumed and seat.position == side)
}

spec fn presumed_yes(presumed: Map<Id, PresumedTally>, member: Id) -> Int {
  presumed.get(member)?.yes else 0
}

spec fn presumed_no(presumed: Map<Id, PresumedTally>, member: Id) -> Int {
  presumed.get(member)?.no else 0
}

fn add_presumed(edit presumed: Map<Id, PresumedTally>, roll: [Seat]) {
  claim every member: Id {
    presumed_yes(presumed, member)
        == presumed_yes(old presumed, member) + presumed_in(roll, member, :yes)
      and presumed_no(presumed, member)
        == presumed_no(old presumed, member) + presumed_in(roll, member, :no)
  }

  for seat in roll {
    if not seat.is_presumed { continue }
    edit tally = presumed.get_or_insert(seat.member, PresumedTally {})
    if seat.position is :yes { tally.yes += 1 }
    if seat.position is :no { tally.no += 1 }
  }
}

// The share of votes that a member was there for, out of those that they weren't recused from.
fn percent_present(votes: Tally) -> Percent? {
  claim if votes.absent == 0 { result is none or result == 100.0 }

  present = votes.yes + votes.no + votes.abstaining
  percent.of(present, present + votes.absent)
}

pub data Participation is Json {
  member: Id,
  name: Label,
  meetings: MeetingTally,
  votes: Tally,
  presumed: PresumedTally,
  percent_present: Percent?,
  decisive: Int,
}

// Someone who wasn't in office for any of the meetings has zeros.
pub fn Totals.of_member(self, member: Id, name: Label) -> Participation {
  votes = @votes.get(member) else Tally {}
  Participation {
    member,
    name,
    meetings: @meetings.get(member) else MeetingTally {},
    votes,
    presumed: @presumed.get(member) else PresumedTally {},
    percent_present: percent_present(votes),
    decisive: @decisive.get(member) else 0,
  }
}
