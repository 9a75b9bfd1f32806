import random
import ./draws
import ./model { Cover, Sitting }
import ./samples { day, unversioned }
import ./sittings { store }

// The entries are stored unchecked, so they have every kind of problem.
fn draw_sitting(edit rng: random.Rng) -> Sitting {
  cover = Cover { id: "may", title: "May", date: day(0), rulebook: "drawn" }
  var sitting = Sitting { cover, offices: draws.offices(edit rng), rules: draws.rules(edit rng) }
  for number in 0..rng.below(30) { sitting.entries[number] = draws.entry(edit rng, sitting) }
  if rng.chance(0.5) {
    for entry in draws.stepping_out(edit rng) {
      number = sitting.entries.size
      sitting.entries[number] = entry
    }
  }

  sitting
}

test "a meeting matches the model, whatever its terms, rules and entries" (seed: u64) {
  var rng = random.new(seed)
  sitting = draw_sitting(edit rng)
  (council, archive) = store([sitting])

  expect unversioned(json.encode(summary(council, archive, "may")))
    == json.encode(sitting.overview())
  for poll in sitting.polls() {
    (motion, at) = (poll.result.value.motion, poll.result.value.at)
    expect json.encode(vote_details(council, archive, "may", motion)) == json.encode(poll)
    expect json.encode(floor_view(council, archive, "may", Instant { at, motion }))
      == json.encode(sitting.room(at, motion))
  }

  for motion in draws.motion_ids.map(id => some(copy id)) + [none] {
    instant = Instant { at: draws.moment(edit rng), motion }
    if sitting.room(instant.at, motion) is some(room) {
      expect json.encode(floor_view(council, archive, "may", instant)) == json.encode(room)
    } else {
      expect floor_view(council, archive, "may", instant) fails error.Error { status: 404, .. }
    }
  }
}

// All that's read about the meeting's other votes. Its problems are left out, since they name
// entries.
fn readings(sitting: Sitting, except: [Id]) -> List<Text> {
  (council, archive) = store([sitting])
  var meeting = Summary { ..summary(council, archive, "may"), problems: [] }
  meeting.votes.retain(vote => not except.has(vote.motion))
  var pages: List<Text> = [json.encode(meeting)]
  for VoteSummary { motion, at, .. } in meeting.votes {
    pages.push(json.encode(vote_details(council, archive, "may", motion)))
    pages.push(json.encode(floor_view(council, archive, "may", Instant { at, motion })))
  }

  pages
}

// This compares the program with itself, and the model only says which votes are the exception.
test "one vote on several motions reads as separate votes do, unless someone stepped out" (
  seed: u64,
) {
  var rng = random.new(seed)
  together = draw_sitting(edit rng)
  var apart = Sitting { ..together, entries: Map() }
  for entry in together.entries.values().flat_map(it => model.separate(it)) {
    number = apart.entries.size
    apart.entries[number] = entry
  }

  except = together.stepped_out_of()
  expect readings(together, except) == readings(apart, except)
}

// This judges by the rolls alone, so it shares nothing with the rule for stepping out.
test "leaving over one motion never makes a member absent from others in that vote" (seed: u64) {
  var rng = random.new(seed)
  sitting = draw_sitting(edit rng)
  (council, archive) = store([sitting])
  votes = archive.minutes(council, council.roster(), "may").votes
  for number, entry in sitting.entries {
    seats = votes.filter(it => it.number == number).flat_map(it => it.vote.roll)
    for earlier, other in sitting.entries {
      :arrival(arrival) = other else continue
      if (arrival.at, earlier) > (entry.at(), number) { continue }
      for member in arrival.members {
        positions = seats.filter(seat => seat.member == member).map(seat => seat.position)
        expect not (positions.has(:recused) and positions.has(:absent))
      }
    }
  }
}
