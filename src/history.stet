// What a meeting's entries mean, in terms that claims can use. None of this runs: minutes.stet
// works the same things out in one pass, and is proved to agree with it.
//
// A `past` is the entries that have taken effect so far, in order. A vote on several motions is
// there as a separate vote on each, and each of its results keeps the whole list.
import ./council { Member, Roster }
import ./entries { Ballots, Entry, Motion, NumberedEntry }
import ./names { Id }
import ./rulebook { Rulebook }

// The last arrival or departure that names them is an arrival.
pub spec fn is_in_room(past: [Entry], member: Id) -> Bool {
  last = past.last() else return false
  if last is :arrival(arrival) and arrival.members.has(member) { return true }
  if last is :departure(departure) and departure.members.has(member) { return false }
  is_in_room(past[..past.size - 1], member)
}

pub spec fn has_arrived(past: [Entry], member: Id) -> Bool {
  past.any(entry => entry is :arrival(arrival) and arrival.members.has(member))
}

// It takes a meeting to come, go or vote. A motion or a recusal can be entered beforehand.
spec fn shows_sitting(entry: Entry) -> Bool { entry is :arrival(_) | :departure(_) | :vote(_) }

// A meeting runs from the first entry that shows it sitting to its last entry of any kind.
pub spec fn is_span_of(span: (Moment, Moment)?, entries: [NumberedEntry]) -> Bool {
  (first, last) = span else return not entries.any(it => shows_sitting(it.entry))
  entries.any(it => shows_sitting(it.entry) and it.entry.at() == first)
    and entries.all(it => not shows_sitting(it.entry) or first <= it.entry.at())
    and entries.any(it => it.entry.at() == last)
    and entries.all(it => it.entry.at() <= last)
}

pub spec fn motion_named(past: [Entry], id: Id) -> Motion? {
  claim if result is some(motion) { motion.motion == id }

  last = past.last() else return none
  if last is :motion(motion) and motion.motion == id { return motion }
  motion_named(past[..past.size - 1], id)
}

pub spec fn has_vote(past: [Entry], id: Id) -> Bool {
  past.any(entry => entry is :vote(ballots) and ballots.motion == id)
}

pub spec fn time_of_vote(past: [Entry], id: Id) -> Moment? {
  last = past.last() else return none
  if last is :vote(ballots) and ballots.motion == id { return ballots.at }
  time_of_vote(past[..past.size - 1], id)
}

pub spec fn has_recusal(past: [Entry], member: Id, id: Id) -> Bool {
  past.any(
    entry => entry is :recusal(recusal) and recusal.member == member and recusal.motion == id
  )
}

// The motion, the one that it concerns, the one that that concerns, and so on.
pub spec fn lineage(past: [Entry], id: Id) -> [Id] {
  claim if motion_named(past, id) is none { result.is_empty() }

  last = past.last() else return []
  earlier = past[..past.size - 1]
  if last is :motion(motion) and motion.motion == id {
    if motion.concerns is some(other) { [id] + lineage(earlier, other) } else { [id] }
  } else {
    lineage(earlier, id)
  }
}

pub spec fn is_recused(past: [Entry], member: Id, id: Id) -> Bool {
  lineage(past, id).any(motion => has_recusal(past, member, motion))
}

// The motions that share this vote. A vote on one `motion` has none, so nobody steps out of it.
pub spec fn voted_together(ballots: Ballots) -> [Id] { ballots.motions else [] }

// They came, are out of the room, and are recused from one of the motions that share a vote.
pub spec fn has_stepped_out(past: [Entry], member: Id, together: [Id]) -> Bool {
  has_arrived(past, member)
    and not is_in_room(past, member)
    and together.any(id => is_recused(past, member, id))
}

// They're in office at its vote. If it has none, they're in office at some time between its entry
// and the meeting's `end`.
pub spec fn falls_to(past: [Entry], member: Member, id: Id, end: Moment) -> Bool {
  motion = motion_named(past, id) else return false
  if time_of_vote(past, id) is some(at) { return member.is_in_office(at) }
  member.serves_between(motion.at, end)
}

pub spec fn has_stepped_aside(past: [Entry], member: Id) -> Bool {
  any id: Id {
    motion_named(past, id) is not none and has_recusal(past, member, id)
  }
}

pub spec fn is_excused_from(
  past: [Entry],
  roster: Roster,
  member: Id,
  id: Id,
  end: Moment,
) -> Bool {
  is_recused(past, member, id)
    or not (roster.get(member) is some(it) and falls_to(past, it, id, end))
}

// They stepped aside from a motion, and are recused from every one that falls to them.
pub spec fn is_excused(past: [Entry], roster: Roster, member: Id, end: Moment) -> Bool {
  has_stepped_aside(past, member)
    and every id: Id { is_excused_from(past, roster, member, id, end) }
}

// A motion is entered once, after any that it concerns. Its recusals follow, and then one vote.
pub spec fn can_follow(past: [Entry], entry: Entry) -> Bool {
  match entry {
    :arrival(_) | :departure(_) => true
    :motion(motion) => motion_named(past, motion.motion) is none
      and (motion.concerns is not some(other) or motion_named(past, other) is not none)
    :recusal(recusal) => awaits_vote(past, recusal.motion)
    :vote(ballots) => ballots.motion is some(id) and awaits_vote(past, id)
  }
}

pub spec fn awaits_vote(past: [Entry], id: Id) -> Bool {
  motion_named(past, id) is not none and not has_vote(past, id)
}

pub spec fn is_orderly(past: [Entry]) -> Bool {
  last = past.last() else return true
  earlier = past[..past.size - 1]
  is_orderly(earlier) and can_follow(earlier, last)
}

pub spec fn takes_effect(past: [Entry], rules: Rulebook, entry: Entry) -> Bool {
  can_follow(past, entry)
    and (entry is not :motion(motion) or rules.majorities.has(motion.majority))
}

// The same vote, as it would be posted for one motion alone.
pub spec fn alone(ballots: Ballots, motion: Id) -> Ballots {
  Ballots { ..ballots, motion, motions: none }
}

pub spec fn separately(entry: Entry) -> [Entry] {
  claim every part in result {
    part is not :vote(ballots)
      or (ballots.motion is some(id) and ballots.motions is none and entry.is_vote(id, ballots.at))
  }

  :vote(ballots) = entry else return [entry]
  ballots.motion_ids().map(motion => Entry.vote(alone(ballots, motion)))
}

// The past once each of these has had its turn to take effect.
pub spec fn followed_by(past: [Entry], entries: [Entry], rules: Rulebook) -> [Entry] {
  last = entries.last() else return past
  earlier = followed_by(past, entries[..entries.size - 1], rules)
  if takes_effect(earlier, rules, last) { earlier + [last] } else { earlier }
}

// The past that these entries make, when they're taken in this order.
pub spec fn in_effect(entries: [NumberedEntry], rules: Rulebook) -> [Entry] {
  claim every entry in result { entries.any(it => separately(it.entry).has(entry)) }

  last = entries.last() else return []
  followed_by(in_effect(entries[..entries.size - 1], rules), separately(last.entry), rules)
}

// Later entries don't change a motion's lineage, so it can be followed one link at a time.
pub proof fn lineage_has_links(past: [Entry], id: Id) {
  require is_orderly(past)
  claim match motion_named(past, id) {
    some(motion) => match motion.concerns {
      some(other) =>
        motion_named(past, other) is not none and lineage(past, id) == [id] + lineage(past, other)
      none => lineage(past, id) == [id]
    }
    none => not has_vote(past, id) and every member: Id { not has_recusal(past, member, id) }
  }

  if not past.is_empty() { lineage_has_links(past[..past.size - 1], id) }
}
