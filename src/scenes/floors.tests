// Who could vote at a moment.
import server/scenarios { anonymous }
import ../samples { arrive, at, leave, poll, propose, recuse }
import ./records { record_leaving_a_closed_session, set_up_council }
import ./requests { add_entries, add_rulebook, correct_meeting, jan, record, with_server }

with scenarios

test "the public sees who could vote at any moment, and whether they made a quorum" {
  with_server(() => {
    entries = [
      arrive(at(19, 1), "ann bo cy"),
      propose(at(19, 2), "a"),
      recuse(at(19, 3), "a", "cy"),
      leave(at(19, 4), "bo"),
    ]
    record(set_up_council(), jan, entries)
    path = "/meetings/jan/floor?at=2027-01-05T19"

    expect anonymous().get("{path}:00:59Z").json_at("can_vote") == "[]"
    expect anonymous().get("{path}:02:00Z&motion=a").json_at("has_quorum") == "true"
    expect anonymous().get("{path}:03:00Z").json_at("can_vote") == `["ann","bo","cy"]`
    expect anonymous().get("{path}:03:00Z&motion=a").body
      == `{"can_vote":["ann","bo"],"recused":["cy"],"absent":["di","eve"],`
        + `"quorum":{"needed":3,"counted":2},"has_quorum":false}`
    expect anonymous().get("{path}:04:00Z").json_at("absent") == `["bo","di","eve"]`
    expect anonymous().get("{path}:01:00Z&motion=a").status() == 404
  })
}

test "a vote and the floor both treat a recusal as the meeting's quorum says" {
  (recused, quorum, outcome) = each(
    ("counted_if_present", `{"needed":3,"counted":3}`, "carried"),
    ("not_counted", `{"needed":3,"counted":2}`, "void"),
    ("left_out", `{"needed":2,"counted":2}`, "carried"),
  )

  with_server(() => {
    clerk = set_up_council()
    record(clerk, jan, [
      arrive(at(19, 0), "ann bo cy"),
      propose(at(19, 1), "a"),
      recuse(at(19, 1), "a", "cy"),
      recuse(at(19, 1), "a", "di"),
      poll(at(19, 2), "a", "ann bo"),
    ])

    expect add_rulebook(clerk, "new", recused: recused).status() == 201
    expect correct_meeting(clerk, jan, rulebook: "new").status() == 204
    vote = anonymous().get("/meetings/jan/votes/a")
    expect vote.json_at("quorum") == quorum and vote.text_at("outcome") == outcome
    floor = anonymous().get("/meetings/jan/floor?at=2027-01-05T19:02:00Z&motion=a")
    expect floor.json_at("quorum") == quorum
    expect floor.json_at("has_quorum") == "{outcome != "void"}"
  })
}

test "the floor at a vote still has someone who voted and left in the same minute" {
  path = each(jan, "/closed-sessions/alike")
  with_server(() => {
    clerk = record_leaving_a_closed_session()
    record(clerk, "/closed-sessions/alike", [
      arrive(at(19, 0), "ann bo cy"),
      propose(at(20, 10), "park"),
      poll(at(20, 15), "park", "ann bo"),
    ])

    add_entries(clerk, path, [leave(at(20, 15), "bo")])
    expect clerk.get("{path}/floor?at=2027-01-05T20:15:00Z&motion=park").body
      == `{"can_vote":["ann","bo","cy"],"recused":[],"absent":["di","eve"],`
        + `"quorum":{"needed":3,"counted":3},"has_quorum":true}`

    for query in ["at=2027-01-05T20:15:00Z", "at=2027-01-05T20:15:01Z&motion=park"] {
      expect clerk.get("{path}/floor?{query}").body
        == `{"can_vote":["ann","cy"],"recused":[],"absent":["bo","di","eve"],`
          + `"quorum":{"needed":3,"counted":2},"has_quorum":false}`
    }
  })
}
