// What a clerk writes in a meeting's record.
import json { Json }
import ./council { max_members }
import ./names { Id, Label }

pub type Members = List<Id> where it.size <= max_members, "may have at most 1,000 members"

pub data Movement is Json { at: Moment, members: Members }

// `majority` names one in the rulebook. `concerns` is an earlier motion that this one amends,
// postpones or reconsiders, so that a recusal from that one covers this one too.
pub data Motion is Json { at: Moment, motion: Id, title: Label, majority: Id, concerns: Id? }

pub data Recusal is Json { at: Moment, motion: Id, member: Id, reason: Label? }

// What the chair announced.
pub type Declared = carried | failed

pub type Method = roll_call | voice | consent

pub type Motions = List<Id>
  where not it.is_empty(), "can't be empty", Set.of(it).size == it.size, "can't repeat a motion"

pub data Ballots is Json {
  at: Moment,
  motion: Id?,
  motions: Motions? = none,
  method: Method = :roll_call,
  yes: Members = [],
  no: Members = [],
  abstaining: Members = [],
  declared: Declared?,
}
  where (motion is none) != (motions is none), "a vote needs `motion` or `motions`, and not both",
    method is :roll_call or declared is not none, "a voice or consent vote needs `declared`",
    method is not :consent or declared is not some(:failed),
    "a consent vote must be declared carried",
    method is not :consent or no.is_empty(), "a consent vote can't list anyone as `no`"

pub fn Ballots.motion_ids(self) -> List<Id> {
  claim if @motions is some(ids) {
    result == ids
  } else {
    result.size == 1 and @motion == result[0]
  }

  if @motion is some(id) { [id] } else { @motions else panic("a vote has one or the other") }
}

pub fn Ballots.casters(self) -> List<Id> {
  claim result == @yes + @no + @abstaining

  [@yes, @no, @abstaining].flat_map(it => it)
}

pub type Entry =
  | arrival(Movement)
  | departure(Movement)
  | motion(Motion)
  | recusal(Recusal)
  | vote(Ballots)

pub Entry is Json { tag = :member("type") }

pub fn Entry.at(self) -> Moment {
  match self {
    :arrival(movement) | :departure(movement) => movement.at
    :motion(motion) => motion.at
    :recusal(recusal) => recusal.at
    :vote(ballots) => ballots.at
  }
}

pub fn Entry.moved_by(self, shift: Duration) -> Entry {
  claim result.at() == @at() + shift

  at = @at() + shift
  match self {
    :arrival(movement) => :arrival(Movement { ..movement, at })
    :departure(movement) => :departure(Movement { ..movement, at })
    :motion(motion) => :motion(Motion { ..motion, at })
    :recusal(recusal) => :recusal(Recusal { ..recusal, at })
    :vote(ballots) => :vote(Ballots { ..ballots, at })
  }
}

// How many entries it counts as, toward a meeting's limit.
pub fn Entry.weight(self) -> Size {
  if self is :vote(ballots) { ballots.motion_ids().size } else { 1 }
}

pub fn Entry.is_vote(self, motion: Id, at: Moment) -> Bool {
  self is :vote(ballots) and ballots.at == at and ballots.motion_ids().has(motion)
}

// An entry keeps its number when it's corrected, and no number is used twice in a meeting.
pub data NumberedEntry { number: Int, entry: Entry }
