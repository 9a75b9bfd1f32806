// Adopting rules, and judging a meeting by them.
import json
import server/scenarios { anonymous }
import ../samples { arrive, at, poll, propose, recuse }
import ./readings { results }
import ./records { one_vote, record_stepping_out, set_up_council }
import ./requests {
  add_entries, add_member, add_rulebook, correct_meeting, jan, log_in, majority, record,
  usual_majorities, with_server,
}

with scenarios

test "a clerk adds a rulebook, which anyone can read and nobody can replace" {
  with_server(() => {
    clerk = log_in("head")
    expect add_rulebook(anonymous(), "2020").status() == 401
    expect add_rulebook(clerk, "2020", `{"at_least":"3/2"}`).status() == 400
    expect add_rulebook(clerk, "2020").status() == 201
    expect add_rulebook(clerk, "2020", `{"members":1}`).text_at("error") == "id_taken"
    expect anonymous().get("/rulebooks").text_at("rulebooks.0.quorum.needs.more_than") == "1/2"
  })
}

test "new rules don't change an earlier vote" {
  with_server(() => {
    clerk = set_up_council()
    record(clerk, jan, one_vote())
    expect add_rulebook(clerk, "very-strict", `{"members":5}`).status() == 201
    expect anonymous().get("/meetings/jan/votes/a").text_at("outcome") == "carried"
  })
}

test "a vote's majority is a share of what the meeting's rulebook says" {
  (base, needed) = each(("votes_cast", 1), ("present", 2), ("not_recused", 3), ("in_office", 4))
  with_server(() => {
    clerk = set_up_council()
    for id in ["fay", "gus"] { expect add_member(clerk, id).status() == 201 }
    record(clerk, jan, [
      arrive(at(19, 0), "ann bo cy di"),
      propose(at(19, 1), "a"),
      recuse(at(19, 1), "a", "di"),
      recuse(at(19, 1), "a", "eve"),
      poll(at(19, 2), "a", "ann"),
    ])

    majorities = json.object().object("simple", majority(of: base))
    expect add_rulebook(clerk, "new", recused: "left_out", majorities: majorities).status() == 201
    expect correct_meeting(clerk, jan, rulebook: "new").status() == 204
    vote = anonymous().get("/meetings/jan/votes/a")
    expect vote.int_at("majority.needed") == needed
    expect vote.text_at("outcome") == if needed == 1 { "carried" } else { "failed" }
  })
}

test "a majority of two members needs two yeses, however many say no" {
  with_server(() => {
    clerk = record_stepping_out()
    majorities = usual_majorities().object("pair", majority(`{"members":2}`))
    expect add_rulebook(clerk, "new", majorities: majorities).status() == 201
    expect correct_meeting(clerk, jan, rulebook: "new").status() == 204
    add_entries(clerk, jan, [
      arrive(at(19, 40), "di eve"),
      propose(at(19, 41), "ask", majority: "pair"),
      poll(at(19, 45), "ask", "ann bo", "cy di eve"),
    ])

    expect results(anonymous())[3] == "ask carried 2,3,0,0,0 presumed:0 flags:[] decisive:[ann,bo]"
    expect anonymous().get("{jan}/votes/ask").json_at("majority") == `{"needed":2,"counted":2}`
  })
}

test "a meeting can't move to a rulebook that lacks one of its majorities" {
  with_server(() => {
    clerk = set_up_council()
    record(clerk, jan, one_vote())
    before = anonymous().get(jan).body

    majorities = json.object().object("special", majority())
    expect add_rulebook(clerk, "new", majorities: majorities).status() == 201
    refused = correct_meeting(clerk, jan, rulebook: "new")
    expect refused.status() == 409 and refused.text_at("error") == "unknown_majority"
    expect anonymous().get(jan).body == before
  })
}
