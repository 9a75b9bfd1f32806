// The reports that the plain model expects, over a list of meetings. With a `member`, they cover
// only that one.
import json { Json }
import time { Date }
import ./model { count_of, Counts, Cover, Offices, Place, Result, Sitting }
import ./names { Id }

type Tenths = Decimal(1)

fn share(part: Int, whole: Int) -> Tenths? {
  if whole == 0 { return none }
  Tenths.units(part * 1_000 / whole + (if part * 1_000 % whole * 2 >= whole { 1 } else { 0 }))
}

fn has_member(ids: [Id], member: Id?) -> Bool { ids.any(id => member is none or member == id) }

data Turnout is Json { attended: Int, recused: Int, missed: Int }
data Guesses is Json { yes: Int, no: Int }

data Record is Json {
  member: Id,
  name: Text,
  meetings: Turnout,
  votes: Counts,
  presumed: Guesses,
  percent_present: Tenths?,
  decisive: Int,
}

// Each member's name is their id.
pub fn participation(offices: Offices, sittings: [Sitting], member: Id?) -> Text {
  (polls, sheets) = (sittings.flat_map(it => it.polls()), sittings.map(it => it.attendance()))
  records = offices.keys().filter(who => has_member([who], member)).map(who => {
    places = polls.flat_map(poll => poll.roll).filter(place => place.member == who)
    guessed = places.filter(place => place.is_presumed)
    marks = sheets.filter_map(sheet => copy sheet.get(who))
    Record {
      member: who,
      name: who,
      meetings: Turnout {
        attended: marks.count(mark => mark == "attended"),
        recused: marks.count(mark => mark == "recused"),
        missed: marks.count(mark => mark == "missed"),
      },
      votes: Counts.of(places),
      presumed: Guesses { yes: count_of(guessed, "yes"), no: count_of(guessed, "no") },
      percent_present: share(
        count_of(places, "yes no abstaining"),
        places.size - count_of(places, "recused"),
      ),
      decisive: polls.count(poll => poll.result.value.decisive.has(who)),
    }
  })

  json.encode(records)
}

data Swung is Json { id: Id, title: Text, date: Date, votes: List<Result> }

pub fn decisive_votes(sittings: [Sitting], member: Id?) -> Text {
  swung = sittings.map(it => {
    votes = it.overview().votes.filter(vote => has_member(vote.decisive, member))
    Swung { id: it.cover.id, title: it.cover.title, date: it.cover.date, votes }
  })

  json.encode(
    swung.filter(it => not it.votes.is_empty()).sorted_by(it => (it.date, it.id)).reversed()
  )
}

data Couple is Json { members: (Id, Id), agreed: Int, disagreed: Int, percent_agreed: Tenths }
data Couples is Json { contested_votes: Int, matching_pairs: Int, pairs: List<Couple> }

pub fn agreement(offices: Offices, sittings: [Sitting], member: Id?) -> Text {
  rolls = sittings
    .flat_map(it => it.polls())
    .filter(poll => poll.result.value.outcome != "void")
    .map(poll => poll.roll)
    .filter(roll => not roll.any(place => place.is_presumed))
    .filter(roll => count_of(roll, "yes") > 0 and count_of(roll, "no") > 0)

  var pairs = List<Couple>()
  for a in offices.keys() {
    for b in offices.keys().filter(b => a < b and has_member([a, b], member)) {
      both = rolls.map(roll => roll.filter(place => place.member == a or place.member == b))
      agreed = both.count(two => count_of(two, "yes") == 2 or count_of(two, "no") == 2)
      disagreed = both.count(two => count_of(two, "yes") == 1 and count_of(two, "no") == 1)
      percent_agreed = share(agreed, agreed + disagreed) else continue
      pairs.push(Couple { members: (a, b), agreed, disagreed, percent_agreed })
    }
  }

  pairs.sort_by(it => (-it.percent_agreed.units, -it.agreed - it.disagreed))
  json.encode(Couples { contested_votes: rolls.size, matching_pairs: pairs.size, pairs })
}

data Stance is Json {
  motion: Id,
  title: Text,
  at: Moment,
  outcome: Text,
  flags: List<Text>,
  position: Text,
  is_presumed: Bool? = none,
}

data Stances is Json { id: Id, title: Text, date: Date, votes: List<Stance> }

// `positions` has spaces between them.
pub fn voting_record(sittings: [Sitting], member: Id, positions: Str) -> Text {
  var meetings = List<Stances>()
  for sitting in sittings {
    var votes = List<Stance>()
    for poll in sitting.polls() {
      Result { motion, title, at, outcome, flags, .. } = poll.result.value
      for place in poll.roll {
        if place.member != member or not positions.words().has(place.position) { continue }
        var stance = Stance { motion, title, at, outcome, flags, position: place.position }
        if place.is_presumed { stance.is_presumed = true }
        votes.push(stance)
      }
    }

    Cover { id, title, date, .. } = sitting.cover
    if not votes.is_empty() { meetings.push(Stances { id, title, date, votes }) }
  }

  json.encode(meetings.sorted_by(it => (it.date, it.id)).reversed())
}
