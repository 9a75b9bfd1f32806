// What a new or corrected term does to the votes on record, and when it needs a recount.
import json
import server/scenarios { Reply, anonymous, kill, start }
import ../samples { arrive, at, leave, poll, propose, recuse }
import ./readings { all_three, outcomes, positions, results, voting_record }
import ./records {
  record_motions_awaiting_votes, record_stepping_out, record_three_monthly_meetings, set_up_council,
}
import ./requests {
  add_entries, add_member, end_term, jan, jan_entries, member_details, post_entry, put_entry,
  record, with_server,
}

with scenarios

test "a corrected term recounts past votes, and shows the ballots that it sets aside" {
  with_server(() => {
    clerk = set_up_council()
    record(clerk, jan, [
      arrive(at(19, 0), "ann bo cy di"),
      propose(at(19, 1), "a"),
      poll(at(19, 2), "a", "ann bo", "cy"),
    ])

    brief = member_details("Bo", "2027-01-05T19:00:00Z", "2027-01-05T19:02:00Z")
    expect clerk.put("/members/bo", brief.put("recount", true).finish()).status() == 204
    meeting = anonymous().get(jan)
    expect meeting.json_at("problems") == `[{"entry":3,"reason":"not_in_office","member":"bo"}]`
    expect meeting.json_at("votes.0.tally")
      == `{"yes":1,"no":1,"abstaining":1,"recused":0,"absent":1}`
    expect meeting.json_at("votes.0.flags") == `["ballot_not_counted"]`

    // The clerk can still add to the meeting, and mend it.
    expect post_entry(clerk, jan, leave(at(19, 3), "di")).status() == 201
    expect put_entry(clerk, jan, 3, poll(at(19, 2), "a", "ann")).status() == 204
    expect anonymous().get(jan).json_at("problems") == "[]"
  })
}

test "a late arrival, departure, recusal or term recounts presumptions, and adds no problem" {
  with_server(() => {
    clerk = record_motions_awaiting_votes()
    add_entries(clerk, jan, [poll(at(19, 30), "park", method: :consent, declared: :carried)])
    add_entries(clerk, jan, [arrive(at(19, 10), "fay gus")])
    expect results(anonymous()) == ["park carried 7,0,0,0,0 presumed:7 flags:[] decisive:[]"]

    add_entries(clerk, jan, [leave(at(19, 20), "eve"), recuse(at(19, 20), "park", "bo")])
    expect end_term(clerk, "cy", "2027-01-05T19:30:00Z").status() == 204
    expect results(anonymous()) == ["park carried 4,0,0,1,1 presumed:4 flags:[] decisive:[]"]
    expect anonymous().get(jan).json_at("problems") == "[]"
  })
}

test "a voting record follows a corrected term, and is the same after a restart" {
  with_server(() => {
    clerk = record_three_monthly_meetings()
    expect end_term(clerk, "ann", "2027-01-05T19:35:00Z").status() == 204

    (ann, bo) = (voting_record("member=ann"), voting_record("member=bo"))
    expect positions(ann) == ["jan: park yes"]
    expect ann.text_at("meetings.0.votes.0.outcome") == "carried"
    expect positions(bo) == ["mar: bus yes", "feb: levy no", "jan: park yes, road no, pool no"]
    for vote in ["meetings.2.votes.1", "meetings.2.votes.2"] {
      expect bo.text_at("{vote}.outcome") == "failed"
      expect bo.json_at("{vote}.flags") == `["ballot_not_counted"]`
    }

    kill()
    start([])
    expect voting_record("member=ann").body == ann.body
    expect voting_record("member=bo").body == bo.body
  })
}

fn mistyped_fay() -> json.Writer { member_details("Fay", "2026-02-01T00:00:00Z") }

fn expect_changes_outcome(reply: Reply, meeting: Str, motion: Str) {
  expect reply.status() == 409 and reply.text_at("error") == "changes_outcome"
  expect reply.text_at("meeting") == meeting and reply.text_at("motion") == motion
}

test "a mistyped term can't void a past vote, unless the clerk asks for a recount" {
  with_server(() => {
    clerk = record_stepping_out()
    expect_changes_outcome(add_member(clerk, "fay", "2026-02-01"), "jan", "park")
    expect not anonymous().get("/members").contains("fay")
    expect add_member(clerk, "fay", "2027-02-01").status() == 201

    before = anonymous().get("/members").body
    for details in [mistyped_fay(), mistyped_fay().put("recount", false)] {
      expect_changes_outcome(clerk.put("/members/fay", (copy details).finish()), "jan", "park")
    }

    expect anonymous().get("/members").body == before
    expect clerk.put("/members/fay", mistyped_fay().put("recount", true).finish()).status() == 204
    expect outcomes(anonymous()) == all_three("void 3,0,0,1,2")
  })
}

test "a member can be added with a recount, which isn't part of the member" {
  with_server(() => {
    fay = mistyped_fay().put("id", "fay").put("recount", true)
    added = record_stepping_out().post("/members", fay.finish())
    expect added.status() == 201
    expect added.body == `{"id":"fay","name":"Fay","terms":[{"starts":"2026-02-01T00:00:00.000Z"}]}`
    expect outcomes(anonymous()) == all_three("void 3,0,0,1,2")
  })
}

test "a term needs no recount to change a tally, or a closed session's outcome" {
  with_server(() => {
    clerk = record_stepping_out()
    expect end_term(clerk, "eve", "2027-01-01T00:00:00Z").status() == 204
    expect outcomes(anonymous()) == all_three("carried 3,0,0,1,0")
    expect clerk.put("/members/eve", member_details("Eve").finish()).status() == 204
    expect clerk.delete("{jan_entries}/7").status() == 204

    session = [
      arrive(at(20, 0), "ann bo cy"),
      propose(at(20, 5), "pay"),
      poll(at(20, 10), "pay", "ann bo cy"),
    ]

    record(clerk, "/closed-sessions/c", session)
    expect add_member(clerk, "fay", "2026-02-01").status() == 201
    expect outcomes(clerk, "/closed-sessions/c") == ["pay void 3,0,0,0,3"]
  })
}

test "a term's refusal names the first vote by date, then id, then the order of votes" {
  with_server(() => {
    clerk = set_up_council()
    entries = [
      arrive(at(19, 0), "ann bo cy di"),
      propose(at(19, 1), "safe"),
      propose(at(19, 1), "late"),
      propose(at(19, 1), "soon"),
      poll(at(19, 2), "safe", "ann"),
      leave(at(19, 3), "di"),
      poll(at(19, 5), "late", "ann"),
      poll(at(19, 4), "soon", "ann"),
    ]

    for (id, date) in [("a", "2027-01-06"), ("c", "2027-01-05"), ("b", "2027-01-05")] {
      record(clerk, "/meetings/{id}", entries, date)
    }

    expect_changes_outcome(add_member(clerk, "fay"), "b", "soon")
  })
}
