// One vote on several motions, and stepping out of it.
import server/scenarios { anonymous, kill, start }
import ../samples { arrive, at, calendar, leave, poll, propose, recuse, unversioned }
import ./readings { all_three, outcomes, positions, results, voting_record }
import ./records { record_motions_awaiting_votes, record_stepping_out }
import ./requests {
  add_entries, add_rulebook, correct_meeting, end_term, jan, jan_entries, move_to, post_entry,
  with_server,
}

with scenarios

test "a consent calendar is one entry, and each of its motions has its own result" {
  path = each(jan, "/closed-sessions/alike")
  with_server(() => {
    clerk = record_motions_awaiting_votes(path)
    expect post_entry(clerk, path, calendar(at(19, 30), "road pool park")).int_at("number") == 7
    expect results(clerk, path) == [
      "road carried 5,0,0,0,2 presumed:5 flags:[] decisive:[]",
      "pool carried 4,0,0,1,2 presumed:4 flags:[] decisive:[]",
      "park carried 5,0,0,0,2 presumed:5 flags:[] decisive:[]",
    ]

    add_entries(clerk, path, [leave(at(19, 20), "eve")])
    expect results(clerk, path) == [
      "road carried 4,0,0,0,3 presumed:4 flags:[] decisive:[]",
      "pool void 3,0,0,1,3 presumed:3 flags:[no_quorum,wrongly_declared] decisive:[]",
      "park carried 4,0,0,0,3 presumed:4 flags:[] decisive:[]",
    ]

    floor = clerk.get("{path}/floor?at=2027-01-05T19:30:00Z&motion=pool")
    expect floor.json_at("can_vote") == `["ann","bo","cy"]`
      and floor.json_at("has_quorum") == "false"

    expect clerk.delete("{path}/entries/7").status() == 204
    expect results(clerk, path).is_empty()
  })
}

test "a vote on several motions is refused whole" {
  with_server(() => {
    clerk = record_motions_awaiting_votes()
    recused = post_entry(clerk, jan, calendar(at(19, 30), "park pool", abstaining: "di"))
    expect recused.status() == 409 and recused.text_at("error") == "recused"
    expect recused.text_at("member") == "di"
    unknown = post_entry(clerk, jan, calendar(at(19, 30), "park zoo"))
    expect unknown.status() == 409 and unknown.text_at("error") == "unknown_motion"

    expect anonymous().get(jan_entries).int_at("entries.size") == 6
    expect results(anonymous()).is_empty()
  })
}

test "a problem that several motions share is listed once" {
  with_server(() => {
    clerk = record_motions_awaiting_votes()
    add_entries(clerk, jan, [poll(at(19, 30), "park road", "ann bo")])
    expect end_term(clerk, "bo", "2027-01-05T19:30:00Z").status() == 204

    meeting = anonymous().get(jan)
    expect meeting.json_at("problems") == `[{"entry":7,"reason":"not_in_office","member":"bo"}]`
    for place in 0..2 {
      expect meeting.json_at("votes.{place}.flags") == `["ballot_not_counted"]`
    }
  })
}

test "a roll call presumes nobody, and a calendar moves whole" {
  with_server(() => {
    clerk = record_motions_awaiting_votes()
    add_entries(clerk, jan, [poll(at(19, 30), "park", declared: :carried)])
    expect results(anonymous())
      == ["park failed 0,0,5,0,2 presumed:0 flags:[wrongly_declared] decisive:[ann,bo,cy,di,eve]"]
    expect anonymous().get(jan).text_at("votes.0.method") == "roll_call"
    expect anonymous().get(jan_entries).text_at("entries.6.entry.method") == "roll_call"

    add_entries(clerk, jan, [calendar(at(19, 30), "road pool")])
    before = anonymous().get(jan).json_at("votes")
    expect move_to(clerk, jan, "2027-01-12").status() == 204

    kill()
    start([])
    expect unversioned(anonymous().get(jan_entries).json_at("entries.7"))
      == `{"number":8,"entry":{"type":"vote","at":"2027-01-12T19:30:00.000Z",`
        + `"motions":["road","pool"],"method":"consent","yes":[],"no":[],"abstaining":[],`
        + `"declared":"carried"}}`
    after = anonymous().get(jan)
    expect after.int_at("votes.size") == 3
    expect after.json_at("votes") == before.replace("2027-01-05", "2027-01-12")
  })
}

test "a member who steps out over one motion of a calendar is recused from them all" {
  path = each(jan, "/closed-sessions/jan")
  with_server(() => {
    clerk = record_stepping_out(path)
    expect outcomes(clerk, path) == all_three("carried 3,0,0,1,1")
    for (time, recused, absent) in [
      ("19:29", "[]", `["di","eve"]`),
      ("19:30", `["di"]`, `["eve"]`),
      ("19:31", "[]", `["di","eve"]`),
    ] {
      floor = clerk.get("{path}/floor?at=2027-01-05T{time}:00Z&motion=park")
      expect floor.json_at("recused") == recused and floor.json_at("absent") == absent
    }

    // Eve never came, so she didn't step out.
    add_entries(clerk, path, [recuse(at(19, 6), "pool", "eve")])
    expect outcomes(clerk, path)
      == ["park carried 3,0,0,1,1", "road carried 3,0,0,1,1", "pool carried 3,0,0,2,0"]
  })
}

test "stepping out of a calendar gives a member no absence in the reports" {
  with_server(() => {
    _ = record_stepping_out()
    di = anonymous().get("/participation?member=di")
    expect di.json_at("members.0.votes") == `{"yes":0,"no":0,"abstaining":0,"recused":3,"absent":0}`
    expect not di.contains("percent_present")
    expect positions(voting_record("member=di"))
      == ["jan: park recused, road recused, pool recused"]
  })
}

test "a recusal spreads only while the member is out, and only for that vote" {
  with_server(() => {
    clerk = record_stepping_out()
    add_entries(clerk, jan, [arrive(at(19, 20), "di")])
    expect outcomes(clerk)
      == ["park carried 4,0,0,0,1", "road carried 4,0,0,0,1", "pool carried 3,0,0,1,1"]

    expect clerk.delete("{jan_entries}/8").status() == 204
    add_entries(clerk, jan, [
      propose(at(19, 40), "again", concerns: "park"),
      poll(at(19, 45), "again", method: :voice, declared: :carried),
    ])

    expect outcomes(clerk) == all_three("carried 3,0,0,1,1") + ["again carried 3,0,0,0,2"]
  })
}

test "a member who steps out of a calendar counts toward each quorum as recused" {
  with_server(() => {
    clerk = record_stepping_out()
    add_entries(clerk, jan, [leave(at(19, 10), "cy")])
    expect outcomes(clerk) == all_three("void 2,0,0,1,2")

    expect add_rulebook(clerk, "lenient", `{"at_least":"1/2"}`, "left_out").status() == 201
    expect correct_meeting(clerk, jan, rulebook: "lenient").status() == 204
    expect outcomes(clerk) == all_three("carried 2,0,0,1,2")
    for place in 0..3 {
      expect clerk.get(jan).json_at("votes.{place}.quorum") == `{"needed":2,"counted":2}`
    }
  })
}
