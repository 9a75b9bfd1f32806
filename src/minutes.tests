import ./samples { arrive, leave, numbered, poll, propose, recuse, roster, rules }

fn replay(entries: [Entry]) -> Minutes { Minutes.of(roster(), rules(), numbered(entries)) }

// A line for each vote, with each member's position.
fn positions(entries: [Entry]) -> List<Text> {
  minutes = replay(entries)
  expect minutes.problems.is_empty()
  minutes.votes.map(it => it.vote.roll.map(seat => "{seat.member}:{seat.position.name}").join(" "))
}

test "arrivals, departures and a change of seat decide who takes part in each vote" {
  expect positions([
    arrive(0, "ann bo cy eve"),
    propose(1, "a"),
    leave(2, "cy"),
    poll(3, "a", "ann", "bo"),
    arrive(10, "cy fay"),
    propose(11, "b"),
    poll(12, "b", "ann cy", "fay"),
  ])
    == [
      "ann:yes bo:no cy:absent di:absent eve:abstaining",
      "ann:yes bo:abstaining cy:yes di:absent fay:no",
    ]
}

test "entries go by their times, and by their numbers where those are the same" {
  expect positions([
    propose(1, "a"),
    arrive(5, "bo"),
    poll(5, "a", "ann bo"),
    arrive(5, "cy"),
    arrive(0, "ann"),
  ]) == ["ann:yes bo:yes cy:absent di:absent eve:absent"]
}

test "a recusal covers its motion and those that concern it, and no other" {
  expect positions([
    arrive(0, "ann bo cy"),
    propose(1, "main"),
    propose(1, "amend", concerns: "main"),
    propose(1, "reword", concerns: "amend"),
    propose(1, "other"),
    recuse(2, "main", "bo"),
    recuse(2, "amend", "cy"),
    leave(2, "bo"),
    poll(3, "reword", "ann"),
    poll(4, "main", "ann cy"),
    poll(5, "other", "ann cy"),
  ])
    == [
      "ann:yes bo:recused cy:recused di:absent eve:absent",
      "ann:yes bo:recused cy:yes di:absent eve:absent",
      "ann:yes bo:absent cy:yes di:absent eve:absent",
    ]
}

test "what can't have happened is a problem" {
  (entry, reason, member): (Entry, Reason, Id?) = each(
    (arrive(5, "fay"), :not_in_office, "fay"),
    (arrive(5, "zed"), :not_in_office, "zed"),
    (recuse(5, "open", "fay"), :not_in_office, "fay"),
    (poll(10, "open", "eve"), :not_in_office, "eve"),
    (leave(5, "cy"), :not_present, "cy"),
    (poll(5, "open", "", "cy"), :not_present, "cy"),
    (poll(5, "open", "bo"), :recused, "bo"),
    (poll(5, "open", "ann", "ann"), :two_ballots, "ann"),
    (poll(10, "open", "", abstaining: "eve"), :not_in_office, "eve"),
    (poll(5, "open", "", abstaining: "cy"), :not_present, "cy"),
    (poll(5, "open", "", abstaining: "bo"), :recused, "bo"),
    (poll(5, "open", "ann", abstaining: "ann"), :two_ballots, "ann"),
    (poll(0, "open", "ann"), :unknown_motion, none),
    (recuse(5, "new", "ann"), :unknown_motion, none),
    (propose(5, "new", concerns: "new"), :unknown_motion, none),
    (propose(5, "open"), :repeated_motion, none),
    (propose(5, "new", majority: "odd"), :unknown_majority, none),
    (poll(5, "done", "ann"), :already_voted, none),
    (recuse(5, "done", "cy"), :already_voted, none),
  )

  minutes = replay([
    arrive(0, "ann bo eve"),
    propose(1, "open"),
    recuse(1, "open", "bo"),
    propose(2, "done"),
    poll(2, "done", "ann"),
    entry,
  ])

  expect minutes.problems == [Problem { entry: 6, reason, member }]
}
