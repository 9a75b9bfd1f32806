import random
import ./council { Member }
import ./draws
import ./model { Cover, Sitting }
import ./samples { minute }

fn store(sitting: Sitting) -> (Council, Archive) {
  var council = Council {}, archive = Archive {}
  for id, terms in sitting.offices {
    council.members.insert(id, Member { name: "A member", terms })
  }

  Cover { id, title, date, rulebook } = sitting.cover
  council.rulebooks.insert(rulebook, sitting.rules)
  archive.meetings.insert(id, Meeting { title, date, rulebook })
  for number, entry in sitting.entries { archive.entries.insert((id, number), entry) }
  (council, archive)
}

// The entries are stored unchecked, so they have every kind of problem.
test "a meeting matches the model, whatever its terms, rules and entries" (seed: u64) {
  var rng = random.new(seed)
  cover = Cover { id: "may", title: "May", date: time.date(minute(0)), rulebook: "drawn" }
  var sitting = Sitting { cover, offices: draws.offices(edit rng), rules: draws.rules(edit rng) }
  for number in 0..rng.below(30) { sitting.entries[number] = draws.entry(edit rng, sitting) }
  (council, archive) = store(sitting)

  expect json.encode(summary(council, archive, "may")) == json.encode(sitting.overview())
  for poll in sitting.polls() {
    (motion, at) = (poll.result.value.motion, poll.result.value.at)
    expect json.encode(vote_details(council, archive, "may", motion)) == json.encode(poll)
    expect json.encode(floor_view(council, archive, "may", Instant { at, motion }))
      == json.encode(sitting.room(at, motion))
  }

  for motion in draws.motion_ids.map(id => some(copy id)) + [none] {
    instant = Instant { at: draws.moment(edit rng), motion }
    if sitting.room(instant.at, motion) is some(room) {
      expect json.encode(floor_view(council, archive, "may", instant)) == json.encode(room)
    } else {
      expect floor_view(council, archive, "may", instant) fails error.Error { status: 404, .. }
    }
  }
}
