// Adding, reading, correcting and removing a meeting.
import server/scenarios { anonymous }
import ../samples { arrive, at, leave, poll, propose, recuse }
import ./records { one_vote, set_up_council }
import ./requests {
  add_rulebook, correct_meeting, jan, jan_entries, meeting_body, record, with_server,
}

with scenarios

test "a meeting needs a free id and a rulebook" {
  with_server(() => {
    clerk = set_up_council()
    expect anonymous().post("/meetings", meeting_body("jan")).status() == 401
    expect clerk.post("/meetings", meeting_body("jan", rulebook: "odd")).text_at("error")
      == "unknown_rulebook"
    expect clerk.post("/meetings", meeting_body("jan")).status() == 201
    expect clerk.post("/meetings", meeting_body("jan")).text_at("error") == "id_taken"
  })
}

test "the public reads a vote's tally, outcome, flags and roll" {
  with_server(() => {
    clerk = set_up_council()
    record(clerk, jan, [
      arrive(at(19, 0), "ann bo cy di"),
      propose(at(19, 1), "park"),
      recuse(at(19, 2), "park", "di"),
      poll(at(19, 3), "park", "ann bo", "cy"),
      leave(at(19, 4), "cy di"),
      propose(at(19, 5), "levy", majority: "two-thirds"),
      poll(at(19, 6), "levy", "ann", abstaining: "bo", declared: :carried),
    ])

    meeting = anonymous().get(jan)
    expect meeting.text_at("title") == "Meeting jan" and meeting.json_at("problems") == "[]"
    expect meeting.json_at("votes.0")
      == `{"meeting":"jan","motion":"park","title":"On park","at":"2027-01-05T19:03:00.000Z",`
        + `"method":"roll_call","outcome":"carried","flags":[],`
        + `"tally":{"yes":2,"no":1,"abstaining":0,"recused":1,"absent":1},"presumed":0,`
        + `"quorum":{"needed":3,"counted":3},"majority":{"needed":2,"counted":2},`
        + `"decisive":["ann","bo"]}`

    levy = anonymous().get("/meetings/jan/votes/levy")
    expect levy.text_at("outcome") == "void" and levy.text_at("declared") == "carried"
    expect levy.json_at("flags") == `["no_quorum","wrongly_declared"]`
    expect levy.json_at("majority") == `{"needed":4,"counted":1}`
    expect levy.json_at("roll.1")
      == `{"member":"bo","position":"abstaining","is_present":true,"is_presumed":false}`

    expect anonymous().get(jan_entries).text_at("entries.2.entry.type") == "recusal"
    for path in ["jan/votes/other", "feb", "feb/entries"] {
      expect anonymous().get("/meetings/{path}").status() == 404
    }
  })
}

test "a clerk corrects a meeting, and can remove it once it's empty" {
  with_server(() => {
    clerk = set_up_council()
    _ = add_rulebook(clerk, "strict", `{"members":5}`)
    record(clerk, jan, one_vote())
    expect correct_meeting(clerk, jan, "Special meeting", "2027-01-06", "odd").status() == 400
    expect correct_meeting(clerk, jan, "Special meeting", "2027-01-06", "strict").status() == 204
    meeting = anonymous().get(jan)
    expect meeting.text_at("title") == "Special meeting" and meeting.text_at("date") == "2027-01-06"
    expect meeting.text_at("votes.0.outcome") == "void"

    expect clerk.delete(jan).text_at("error") == "has_entries"
    for number in [3, 2, 1] {
      expect clerk.delete("/meetings/jan/entries/{number}").status() == 204
    }

    expect clerk.delete(jan).status() == 204
    expect clerk.delete(jan).status() == 404
  })
}
