// A small council and short ways to write its entries, for the tests of several modules.
import time { Date }
import ./council { Member, Roster, Term }
import ./entries { Ballots, Declared, Entry, Method, Motion, Movement, NumberedEntry, Recusal }
import ./names { Id, Label }
import ./rulebook { Majority, Quorum, Rulebook, Share, Threshold }

// Every test gives a time as a count of minutes, from midnight UTC at the start of this day.
pub const jan_5 = "2027-01-05"

fn midnight(date: Str) -> Moment { time.parse("{date}T00:00:00Z") else panic("it's a date") }

pub fn minute(count: Int) -> Moment { midnight(jan_5) + 1m * count }

// The count of minutes for a time of day, so `at(19, 30)` is half past seven on January 5.
pub fn at(hour: Int, minutes: Int, on: Str = jan_5) -> Int {
  (midnight(on) - minute(0)).seconds() / 60 + hour * 60 + minutes
}

// The date that many days after January 5.
pub fn day(count: Int) -> Date { time.date(minute(count * 1_440)) }

// Five seats. Eve hands hers to Fay at minute 10.
pub fn roster() -> Roster {
  always = Member { name: "A member", terms: [Term { starts: minute(0), ends: none }] }
  var members = Roster()
  for id in ["ann", "bo", "cy", "di"] { members[id] = always }
  members["eve"] = Member { name: "Eve", terms: [Term { starts: minute(0), ends: minute(10) }] }
  members["fay"] = Member { name: "Fay", terms: [Term { starts: minute(10), ends: none }] }
  members
}

// More than half of the seats make a quorum, and more than half of the votes cast carry a motion.
pub fn rules() -> Rulebook {
  over_half = Threshold.more_than(Share { numerator: 1, denominator: 2 })
  Rulebook {
    quorum: Quorum { needs: over_half, recused: :not_counted },
    majorities: Map.of_pairs([("simple", Majority { needs: over_half, of: :votes_cast })]),
  }
}

fn ids(names: Str) -> List<Id> { names.words().map(name => Id(copy name)) }

pub fn arrive(at: Int, names: Str) -> Entry {
  :arrival(Movement { at: minute(at), members: ids(names) })
}

pub fn leave(at: Int, names: Str) -> Entry {
  :departure(Movement { at: minute(at), members: ids(names) })
}

pub fn propose(at: Int, motion: Id, concerns: Id? = none, majority: Id = "simple") -> Entry {
  :motion(Motion { at: minute(at), motion, title: "On {motion}", majority, concerns })
}

pub fn recuse(at: Int, motion: Id, member: Id, reason: Label? = none) -> Entry {
  :recusal(Recusal { at: minute(at), motion, member, reason })
}

// Any vote. It's on several `motions` at once if they have spaces between them.
pub fn poll(
  at: Int,
  motions: Str,
  yes: Str = "",
  no: Str = "",
  abstaining: Str = "",
  method: Method = :roll_call,
  declared: Declared? = none,
) -> Entry {
  is_several = motions.has(' ')
  :vote(Ballots {
    at: minute(at),
    motion: if is_several { none } else { Id(copy motions) },
    motions: if is_several { ids(motions) } else { none },
    method,
    yes: ids(yes),
    no: ids(no),
    abstaining: ids(abstaining),
    declared,
  })
}

// Short for a consent vote on a list of motions, even a list of one.
pub fn calendar(at: Int, motions: Str, abstaining: Str = "") -> Entry {
  :vote(Ballots {
    at: minute(at),
    motion: none,
    motions: ids(motions),
    method: :consent,
    abstaining: ids(abstaining),
    declared: :carried,
  })
}

pub fn numbered(entries: [Entry]) -> List<NumberedEntry> {
  List.filled_by(entries.size, place => NumberedEntry { number: place + 1, entry: entries[place] })
}

// A reply without its versions, which only mean something beside each other.
pub fn unversioned(reply: Str) -> Text {
  (head, rest) = reply.cut_text(`"version":"`)
  tail = rest?.cut_text(`",`).1 else return copy reply
  head + unversioned(tail)
}
