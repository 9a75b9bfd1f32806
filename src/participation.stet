// Each member's attendance and ballots, added up over meetings.
import json { Json }
import ./council { Roster }
import ./counting { Position, Seat, seats_in, Tally }
import ./minutes { Minutes }
import ./names { Id, Label }
import ./percent { Percent }

data MeetingTally is Json { attended: Size = 0, recused: Size = 0, missed: Size = 0 }

// How many of a member's yes and no ballots were presumed.
data PresumedTally is Json { yes: Size, no: Size }

pub type Totals {
  meetings: Map<Id, MeetingTally> = Map(),
  votes: Map<Id, Tally> = Map(),
  presumed: Map<Id, Tally> = Map(),
  decisive: Map<Id, Int> = Map(),
}

pub fn Totals.new() -> Totals { Totals {} }

pub fn Totals.add_meeting(edit self, roster: Roster, minutes: Minutes) {
  // Nobody misses a meeting that they came to, that their recusals excuse them from, or that wasn't
  // held while they were in office.
  claim every member: Id {
    if minutes.attendance_of(roster, member) is not :missed
        or not minutes.counts_for(roster, member) {
      missed(@meetings, member) == missed(old @meetings, member)
    }
  }

  claim every member: Id {
    every position: Position {
      counted(@votes, member, position)
        == counted(old @votes, member, position)
          + minutes.votes.sum(it => seats_in(it.vote.roll, member, position))
    }
  }

  // Each presumed ballot is reported as presumed, on its own side, and no other ballot is.
  claim every member: Id {
    every side: Position {
      counted(@presumed, member, side)
        == counted(old @presumed, member, side)
          + minutes.votes.sum(it => presumed_in(it.vote.roll, member, side))
    }
  }

  for (member, attendance) in minutes.attendance(roster) {
    edit tally = @meetings.get_or_insert(member, MeetingTally {})
    match attendance {
      :attended => tally.attended += 1
      :recused => tally.recused += 1
      :missed => tally.missed += 1
    }
  }

  for recorded in minutes.votes {
    add_roll(edit @votes, recorded.vote.roll)
    add_presumed(edit @presumed, recorded.vote.roll)
    for member in recorded.vote.verdict.decisive { @decisive.increment(member) }
  }
}

spec fn missed(meetings: Map<Id, MeetingTally>, member: Id) -> Int {
  meetings.get(member)?.missed else 0
}

spec fn counted(votes: Map<Id, Tally>, member: Id, position: Position) -> Int {
  if votes.get(member) is some(tally) { tally.count_of(position) } else { 0 }
}

fn add_roll(edit votes: Map<Id, Tally>, roll: [Seat]) {
  // Nothing but an absence adds to a member's absences, and so for each other position.
  claim every member: Id {
    every position: Position {
      counted(votes, member, position)
        == counted(old votes, member, position) + seats_in(roll, member, position)
    }
  }

  for seat in roll {
    votes.get_or_insert(seat.member, Tally {}).add(seat.position)
  }
}

spec fn presumed_in(roll: [Seat], member: Id, side: Position) -> Int {
  roll.count(seat => seat.member == member and seat.is_presumed and seat.position == side)
}

fn add_presumed(edit presumed: Map<Id, Tally>, roll: [Seat]) {
  claim every member: Id {
    every side: Position {
      counted(presumed, member, side)
        == counted(old presumed, member, side) + presumed_in(roll, member, side)
    }
  }

  for seat in roll {
    if seat.is_presumed {
      presumed.get_or_insert(seat.member, Tally {}).add(seat.position)
    }
  }
}

// The share of votes that a member was there for, out of those that they weren't recused from.
fn percent_present(votes: Tally) -> Percent? {
  claim if votes.absent == 0 { result is none or result == 100.0 }

  present = votes.yes + votes.no + votes.abstaining
  percent.of(present, present + votes.absent)
}

pub data Participation is Json {
  member: Id,
  name: Label,
  meetings: MeetingTally,
  votes: Tally,
  presumed: PresumedTally,
  percent_present: Percent?,
  decisive: Int,
}

// Someone who wasn't in office for any of the meetings has zeros.
pub fn Totals.of_member(self, member: Id, name: Label) -> Participation {
  claim result.presumed.yes == counted(@presumed, member, :yes)
    and result.presumed.no == counted(@presumed, member, :no)

  presumed = @presumed.get(member) else Tally {}
  votes = @votes.get(member) else Tally {}
  Participation {
    member,
    name,
    meetings: @meetings.get(member) else MeetingTally {},
    votes,
    presumed: PresumedTally { yes: presumed.yes, no: presumed.no },
    percent_present: percent_present(votes),
    decisive: @decisive.get(member) else 0,
  }
}
