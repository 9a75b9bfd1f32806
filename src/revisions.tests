import ./problems { Problem }
import ./samples { arrive, calendar, day, leave, poll, propose, recuse }
import ./sittings { sitting, store }

fn details(title: Label, days: Int, move_entries: Bool = false) -> MeetingDetails {
  MeetingDetails { title, date: day(days), rulebook: "usual", move_entries }
}

test "a meeting that's already far from its entries can keep its date, or go back to theirs" {
  (council, stored) = store([
    sitting("may", [arrive(0, "ann bo cy"), propose(1, "a"), poll(2, "a", "ann")], day: 365),
  ])
  var archive = copy stored
  correct_meeting(edit archive, council, "may", details("Renamed", 365))
  expect archive.meeting("may").title == "Renamed"

  expect correct_meeting(edit archive, council, "may", details("May", 364)) fails error.Error {
    status: 400,
    ..,
  }

  correct_meeting(edit archive, council, "may", details("May", 0))
  expect archive.meeting("may").date == day(0)
  expect archive.entries_of("may") == stored.entries_of("may")
}

test "entries that are far from the date would be just as far after a move" {
  (council, stored) = store([sitting("may", [arrive(0, "ann bo cy")], day: 365)])
  var archive = copy stored
  correct_meeting(edit archive, council, "may", details("May", 365, move_entries: true))
  expect archive.entries_of("may") == stored.entries_of("may")
  expect correct_meeting(
    edit archive,
    council,
    "may",
    details("May", 0, move_entries: true),
  ) fails error.Error { status: 400, .. }
}

fn is_too_many(write: fn() fails error.Error | Problem) -> Bool {
  write() catch error.Error(refusal) {
    return refusal.status == 409 and refusal.code == "too_many_entries"
  }

  false
}

test "a vote counts toward the limit on entries once for each motion" {
  opening = [arrive(0, "ann bo cy"), propose(1, "park"), propose(1, "road"), propose(1, "pool")]
  (council, stored) = store([sitting("may", opening + List.filled(1_994, arrive(2, "ann")))])
  var archive = copy stored
  (two, three) = (calendar(3, "park road"), calendar(3, "park road pool"))
  expect is_too_many(() => _ = add_entry(edit archive, council, "may", three))
  expect add_entry(edit archive, council, "may", two) == 1_999
  expect is_too_many(() => correct_entry(edit archive, council, "may", 1_999, three))
  expect is_too_many(() => _ = add_entry(edit archive, council, "may", arrive(2, "ann")))

  // A full meeting can still be corrected, and a shorter list makes room.
  correct_entry(edit archive, council, "may", 1_999, calendar(3, "pool park"))
  correct_entry(edit archive, council, "may", 1_999, calendar(3, "pool"))
  correct_entry(edit archive, council, "may", 1_998, two)
  expect is_too_many(() => _ = add_entry(edit archive, council, "may", arrive(2, "ann")))
}

// Di is recused from "pool". A later entry votes on "park", and an even later one recuses from
// "road".
test "a vote on several motions is refused as the first of its separate votes would be" {
  (motions, expected): (Text, Problem) = each(
    ("levy pool zoo", Problem { entry: 9, reason: :recused, member: "di" }),
    ("levy zoo pool", Problem { entry: 9, reason: :unknown_motion }),
    ("pool park", Problem { entry: 9, reason: :recused, member: "di" }),
    ("park pool", Problem { entry: 7, reason: :already_voted }),
    ("levy road park zoo", Problem { entry: 8, reason: :already_voted }),
  )

  entries = [
    arrive(0, "ann bo cy di"),
    propose(1, "park"),
    propose(1, "road"),
    propose(1, "pool"),
    propose(1, "levy"),
    recuse(2, "pool", "di"),
    poll(5, "park", "ann"),
    recuse(6, "road", "bo"),
  ]

  (council, stored) = store([sitting("may", entries)])
  vote = calendar(3, motions, abstaining: "di")
  var archive = copy stored
  if each(true, false) {
    expect add_entry(edit archive, council, "may", vote) fails Problem(problem)
      and problem == expected
  } else {
    _ = add_entry(edit archive, council, "may", calendar(3, "levy"))
    expect correct_entry(edit archive, council, "may", 9, vote) fails Problem(problem)
      and problem == expected
  }
}

test "a vote that replaces a needed arrival is refused as its first motion would be" {
  entries = [arrive(0, "ann"), propose(1, "park"), propose(1, "road"), poll(5, "road", "ann")]

  (council, stored) = store([sitting("may", entries)])
  var archive = copy stored
  expect correct_entry(edit archive, council, "may", 1, calendar(3, "park zoo")) fails Problem {
    entry: 4,
    reason: :not_present,
    ..,
  }
}

// With the later vote on "park", the list is also tried as far as that motion.
test "a ballot from a member who has stepped out is refused as recused, on any of the motions" {
  later: List<Entry> = each([], [poll(5, "park", "ann")])
  opening = [
    arrive(0, "ann bo cy di"),
    propose(1, "park"),
    propose(1, "pool"),
    recuse(2, "pool", "di"),
    leave(2, "di"),
  ]

  (council, stored) = store([sitting("may", opening + later)])
  var archive = copy stored
  vote = calendar(3, "park pool", abstaining: "di")
  expect add_entry(edit archive, council, "may", vote) fails Problem {
    reason: :recused,
    member: some("di"),
    ..,
  }
}
