// Counts one vote, and judges it by the council's rules.
import json { Json }
import ./names { Id }
import ./rulebook { Majority, Quorum }

pub type Position = yes | no | abstaining | recused | absent

// The positions that are open to a member who can vote.
const ballots: [Position; 3] = [:yes, :no, :abstaining]

// One member in office, at one vote. `is_present` tells whether a recused member stayed in the
// room, and `is_presumed` that a yes or a no was taken from the chair's declaration.
pub data Seat { member: Id, position: Position, is_present: Bool, is_presumed: Bool }
pub Seat is Json

pub data Tally {
  yes: Size = 0,
  no: Size = 0,
  abstaining: Size = 0,
  recused: Size = 0,
  absent: Size = 0,
}

pub Tally is Json

pub spec fn Tally.counts(self, roll: [Seat]) -> Bool {
  @yes == roll.count(seat => seat.position is :yes)
    and @no == roll.count(seat => seat.position is :no)
    and @abstaining == roll.count(seat => seat.position is :abstaining)
    and @recused == roll.count(seat => seat.position is :recused)
    and @absent == roll.count(seat => seat.position is :absent)
}

pub fn Tally.of(roll: [Seat]) -> Tally {
  claim result.yes + result.no + result.abstaining + result.recused + result.absent == roll.size
  claim result.counts(roll)

  var tally = Tally {}
  for seat in roll { tally.add(seat.position) }
  tally
}

pub spec fn Tally.count_of(self, position: Position) -> Int {
  match position {
    :yes => @yes
    :no => @no
    :abstaining => @abstaining
    :recused => @recused
    :absent => @absent
  }
}

pub spec fn seats_in(roll: [Seat], member: Id, position: Position) -> Int {
  roll.count(seat => seat.member == member and seat.position == position)
}

pub fn Tally.add(edit self, position: Position) { @column(position) += 1 }

fn Tally.column(self, position: Position) -> edit Size {
  match position {
    :yes => @yes
    :no => @no
    :abstaining => @abstaining
    :recused => @recused
    :absent => @absent
  }
}

// How many members a rule asks for, and how many there were.
pub data Requirement { needed: Int, counted: Int }
pub Requirement is Json

pub fn Requirement.is_met(self) -> Bool { @counted >= @needed }

// A seat that could vote.
pub spec fn Seat.takes_part(self) -> Bool { @position is :yes | :no | :abstaining }

pub spec fn has_quorum(roll: [Seat], quorum: Quorum) -> Bool {
  voters = roll.count(seat => seat.takes_part())
  recused = roll.count(seat => seat.position is :recused)
  recused_in_room = roll.count(seat => seat.position is :recused and seat.is_present)
  match quorum.recused {
    :counted_if_present => quorum.needs.is_met(voters + recused_in_room, roll.size)
    :not_counted => quorum.needs.is_met(voters, roll.size)
    :left_out => quorum.needs.is_met(voters, roll.size - recused)
  }
}

pub fn check_quorum(roll: [Seat], quorum: Quorum) -> Requirement {
  claim result.is_met() == has_quorum(roll, quorum)

  voters = roll.count(seat => ballots.has(seat.position))
  (counted, out_of) = match quorum.recused {
    :counted_if_present => {
      (voters + roll.count(seat => seat.position is :recused and seat.is_present), roll.size)
    }
    :not_counted => (voters, roll.size)
    :left_out => (voters, roll.count(seat => seat.position is not :recused))
  }

  Requirement { needed: quorum.needs.needed(out_of), counted }
}

pub spec fn has_majority(tally: Tally, majority: Majority) -> Bool {
  everyone = tally.yes + tally.no + tally.abstaining + tally.recused + tally.absent
  left_out = match majority.of {
    :in_office => 0
    :not_recused => tally.recused
    :present => tally.recused + tally.absent
    :votes_cast => tally.recused + tally.absent + tally.abstaining
  }

  majority.needs.is_met(tally.yes, everyone - left_out)
}

fn check_majority(tally: Tally, majority: Majority) -> Requirement {
  claim result.is_met() == has_majority(tally, majority)

  cast = tally.yes + tally.no
  out_of = match majority.of {
    :votes_cast => cast
    :present => cast + tally.abstaining
    :not_recused => cast + tally.abstaining + tally.absent
    :in_office => cast + tally.abstaining + tally.absent + tally.recused
  }

  Requirement { needed: majority.needs.needed(out_of), counted: tally.yes }
}

// Whether one member in this position could have changed the result by casting another ballot.
fn could_swing(tally: Tally, majority: Majority, position: Position) -> Bool {
  if not ballots.has(position) or tally.column(position) == 0 { return false }

  carries = check_majority(tally, majority).is_met()
  ballots.any(ballot => {
    var changed = copy tally
    changed.column(position) -= 1
    changed.add(ballot)
    check_majority(changed, majority).is_met() != carries
  })
}

// A vote is `void` if it was taken without a quorum.
pub type Outcome = carried | failed | void

pub data Verdict {
  outcome: Outcome,
  tally: Tally,
  presumed: Size,  // how many of the ballots
  quorum: Requirement,
  majority: Requirement,
  decisive: List<Id>,  // Each of these members could have changed the outcome alone.
}

pub fn judge(roll: [Seat], quorum: Quorum, majority: Majority) -> Verdict {
  claim result.tally == Tally.of(roll)
  claim result.presumed == roll.count(seat => seat.is_presumed)
  claim (result.outcome is :void) == not has_quorum(roll, quorum)
  claim result.quorum.is_met() == has_quorum(roll, quorum)
  claim (result.outcome is :carried)
    == (has_quorum(roll, quorum) and has_majority(result.tally, majority))

  // Whatever the rules say, nothing carries unless someone voted for it, and nobody is blamed for
  // a vote that they had no say in.
  claim if result.outcome is :carried { roll.any(seat => seat.position is :yes) }
  claim every member in result.decisive {
    result.outcome is not :void and roll.any(seat => seat.member == member and seat.takes_part())
  }

  claim if roll.any(seat => seat.is_presumed) { result.decisive.is_empty() }

  (tally, presumed) = (Tally.of(roll), roll.count(seat => seat.is_presumed))
  (attendance, support) = (check_quorum(roll, quorum), check_majority(tally, majority))
  has_margin = attendance.is_met() and presumed == 0
  swinging = ballots.filter(position => has_margin and could_swing(tally, majority, position))
  Verdict {
    outcome: if not attendance.is_met() {
      :void
    } else if support.is_met() {
      :carried
    } else {
      :failed
    },
    tally,
    presumed,
    quorum: attendance,
    majority: support,
    decisive: roll.filter(seat => swinging.has(seat.position)).map(seat => seat.member),
  }
}
