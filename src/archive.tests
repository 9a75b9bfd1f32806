import ./samples { arrive, minute, poll, propose }

fn day(count: Int) -> Date { time.date(minute(count * 1_440)) }

// Holds the meeting "may". The entries are stored unchecked, as an earlier version may have left
// them.
fn store(date: Date, entries: [Entry]) -> (Council, Archive) {
  var council = Council {}, archive = Archive {}
  for id, member in samples.roster() { council.members.insert(id, member) }
  council.rulebooks.insert("usual", samples.rules())
  archive.meetings.insert("may", Meeting { title: "May", date, rulebook: "usual" })
  for it in samples.numbered(entries) { archive.entries.insert(("may", it.number), it.entry) }
  (council, archive)
}

test "a meeting that's already far from its entries can keep its date, or go back to theirs" {
  (council, stored) =
    store(day(365), [arrive(0, "ann bo cy"), propose(1, "a"), poll(2, "a", "ann")])
  var archive = copy stored
  archive.correct_meeting(council, "may", "Renamed", day(365), "usual")
  expect archive.meeting("may").title == "Renamed"

  expect archive.correct_meeting(council, "may", "May", day(364), "usual") fails error.Error {
    status: 400,
    ..,
  }

  archive.correct_meeting(council, "may", "May", day(0), "usual")
  expect archive.meeting("may").date == day(0)
  expect archive.entries_of("may") == stored.entries_of("may")
}

test "entries that are far from the date would be just as far after a move" {
  (council, stored) = store(day(365), [arrive(0, "ann bo cy")])
  var archive = copy stored
  archive.correct_meeting(council, "may", "May", day(365), "usual", move_entries: true)
  expect archive.entries_of("may") == stored.entries_of("may")
  expect archive.correct_meeting(
    council,
    "may",
    "May",
    day(0),
    "usual",
    move_entries: true,
  ) fails error.Error { status: 400, .. }
}
