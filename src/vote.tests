import ./samples { minute, roster }

// Three members make a quorum, and two carry a motion.
fn vote(present: [Id], recused: [Id], yes: [Id], declared: Declared? = none) -> Vote {
  floor = Floor { at: minute(5), present: Set.of(present), recused: Set.of(recused) }
  ballots = Ballots { at: floor.at, motion: "m", yes: copy yes, declared }
  quorum = Quorum { needs: :members(3), recused: :not_counted }
  take_vote(roster(), floor, ballots, quorum, Majority { needs: :members(2), of: :present })
}

test "a term includes its start, and not its end" {
  expect in_office(roster(), minute(-1)).is_empty()
  expect in_office(roster(), minute(10) - 1ms) == ["ann", "bo", "cy", "di", "eve"]
  expect in_office(roster(), minute(10)) == ["ann", "bo", "cy", "di", "fay"]
}

test "a recused member is recused, in the room or out of it" {
  roll = vote(["ann", "bo", "cy"], recused: ["cy", "di"], yes: ["ann"]).roll
  expect roll.map(seat => seat.position) == [:yes, :abstaining, :recused, :recused, :absent]
}

test "a vote is flagged if it lacks a quorum, or the chair got it wrong" {
  (two, three): (List<Id>, List<Id>) = (["ann", "bo"], ["ann", "bo", "cy"])
  expect vote(three, [], two, :carried).flags == []
  expect vote(three, [], two, :failed).flags == [:wrongly_declared]
  expect vote(three, [], ["ann"], :carried).flags == [:wrongly_declared]
  expect vote(two, [], two, :failed).flags == [:no_quorum]
  expect vote(two, [], two, :carried).flags == [:no_quorum, :wrongly_declared]
}

test "a ballot from someone who is recused, absent, out of office or unknown isn't counted" {
  taken = vote(["ann", "bo", "cy", "di", "fay"], ["di"], ["ann", each("di", "eve", "fay", "zed")])
  expect taken.verdict.tally.yes == 1 and taken.flags == [:ballot_not_counted]
}
