// Random terms, rulebooks and entries. There are few names and times, so that they often coincide.
import random { Rng }
import ./council { Term }
import ./entries { Ballots, Declared, Entry, Method, Motion, Movement, Recusal }
import ./model { Offices, Sitting }
import ./names { Id }
import ./rulebook { Base, Majority, Quorum, RecusedRule, Rulebook, Share, Threshold }
import ./samples { arrive, calendar, leave, minute, propose, recuse }

pub const member_ids: List<Id> = ["ann", "bo", "cy", "di", "eve", "fay"]
pub const motion_ids: List<Id> = ["a", "b", "c", "d"]

pub fn one_of<T: Copy>(edit rng: Rng, items: [T]) -> T { copy items[rng.below(items.size)] }

pub fn moment(edit rng: Rng) -> Moment { minute(rng.below(12)) }

// Most members serve throughout. Others have no terms, a gap between two, or two that overlap.
pub fn terms(edit rng: Rng) -> List<Term> {
  if rng.chance(0.7) { return [Term { starts: minute(0), ends: none }] }

  List.filled_by(rng.below(3), _ => {
    starts = moment(edit rng)
    Term { starts, ends: if rng.chance(0.3) { none } else { starts + 1m * rng.between(1, 6) } }
  })
}

pub fn offices(edit rng: Rng) -> Offices { Map.of(member_ids, id => (id, terms(edit rng))) }

fn threshold(edit rng: Rng) -> Threshold {
  (numerator, denominator) = one_of(edit rng, [(1, 3), (1, 2), (2, 3)])
  share = Share { numerator, denominator }
  one_of(edit rng, [Threshold.more_than(share), :at_least(share), :members(rng.between(1, 4))])
}

// Some rulebooks lack the majority "special".
pub fn rules(edit rng: Rng) -> Rulebook {
  names: List<Id> = if rng.chance(0.7) { ["simple", "special"] } else { ["simple"] }
  Rulebook {
    quorum: Quorum { needs: threshold(edit rng), recused: one_of(edit rng, RecusedRule.all) },
    majorities: Map.of(names, name => {
      (needs, of) = (threshold(edit rng), one_of(edit rng, Base.all))
      (name, Majority { needs, of, roll_call_only: rng.chance(0.3) })
    }),
  }
}

// Now and then this has a name twice, or one that isn't a member's.
fn some_of(edit rng: Rng, ids: [Id], share: F64) -> List<Id> {
  var chosen = ids.filter(_ => rng.chance(share))
  if rng.chance(0.05) { chosen.push(one_of(edit rng, member_ids + ["zed"])) }
  chosen
}

fn usually_one_of(edit rng: Rng, likely: [Id], possible: [Id]) -> Id {
  one_of(edit rng, if likely.is_empty() or rng.chance(0.15) { possible } else { likely })
}

// An entry that usually fits the meeting so far, and usually comes at or just after its end.
// Motions tend to form a chain, and Fay tends to stay away and recuse herself.
pub fn entry(edit rng: Rng, sitting: Sitting) -> Entry {
  written = sitting.entries.values()
  latest = written.map(it => model.time_of(it)).max() else minute(1)
  at = if rng.chance(0.15) { moment(edit rng) } else { latest + 1m * (rng.below(3) / 2) }
  entered = motion_ids.filter(id => sitting.room(at, id) is not none)
  separate = written.flat_map(it => model.separate(it))
  open = entered.filter(id => not separate.any(it => it is :vote(vote) and vote.motion == id))
  motion = usually_one_of(edit rng, open, motion_ids)
  room = sitting.room(at, motion) else sitting.room(at, none) else panic("there's always a room")

  match rng.below(if open.is_empty() { 6 } else { 12 }) {
    0 | 1 => {
      likely = (room.absent + room.recused).filter(id => id != "fay" or rng.chance(0.3))
      :arrival(Movement { at, members: some_of(edit rng, likely, 0.8) })
    }
    2 => :departure(Movement { at, members: some_of(edit rng, room.can_vote + room.recused, 0.2) })
    3..=5 => {
      id = usually_one_of(
        edit rng,
        motion_ids.filter(id => not entered.has(id)).first_items(1),
        motion_ids,
      )
      majority: Id = if rng.chance(0.2) { "special" } else { "simple" }
      earlier = usually_one_of(edit rng, entered.last_items(1), motion_ids)
      concerns: Id? = if rng.chance(if entered.is_empty() { 0.1 } else { 0.7 }) {
        earlier
      } else {
        none
      }

      :motion(Motion { at, motion: id, title: "On {id}", majority, concerns })
    }
    6..=9 => {
      member = if rng.chance(0.4) { "fay" } else { one_of(edit rng, member_ids) }
      :recusal(Recusal { at, motion, member, reason: none })
    }
    else => {
      single = ballots(edit rng, at, motion, room.can_vote)
      if rng.chance(0.6) { return :vote(single) }

      var motions = motion_ids.filter(id => {
        id == motion or rng.chance(if open.has(id) { 0.7 } else { 0.1 })
      })

      rng.shuffle(edit motions)
      :vote(Ballots { ..single, motion: none, motions })
    }
  }
}

// A late ending for a meeting, in which a member steps out of a vote on several motions, or does
// only some of what that takes. `entry` seldom draws all of it.
pub fn stepping_out(edit rng: Rng) -> List<Entry> {
  who = one_of(edit rng, member_ids)
  var motions = motion_ids.filter(_ => rng.chance(0.3)) + ["y", "z"]
  rng.shuffle(edit motions)
  [
    arrive(50, who),
    propose(50, "x"),
    propose(50, "y", concerns: "x"),
    propose(50, "z"),
    recuse(50, one_of(edit rng, motions + ["x"]), who),
    leave(50, who),
    calendar(51, motions.join(" "), abstaining: if rng.chance(0.2) { who } else { "" }),
    propose(51, "again", concerns: "z"),
    calendar(51, "again x"),
  ].filter(_ => rng.chance(0.9))
}

// Half of these are roll calls.
fn ballots(edit rng: Rng, at: Moment, motion: Id, voters: [Id]) -> Ballots {
  method = one_of(edit rng, [Method.roll_call, :roll_call, :voice, :consent])
  yes = some_of(edit rng, voters, 0.5)
  others = voters.filter(id => not yes.has(id))
  no: List<Id> = if method is :consent { [] } else { some_of(edit rng, others, 0.6) }
  abstaining = some_of(edit rng, others.filter(id => not no.has(id)), 0.5)
  declared: Declared? = match method {
    :consent => :carried
    :roll_call if rng.chance(0.5) => none
    else => one_of(edit rng, Declared.all)
  }

  Ballots { at, motion, method, yes, no, abstaining, declared }
}
