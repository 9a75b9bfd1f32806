// Participation, decisive votes and agreement.
import server/scenarios { anonymous }
import ../samples { arrive, at, poll, propose }
import ./records { feb_2, record_stepping_out, record_two_days, set_up_council }
import ./requests { add_entries, record, with_server }

with scenarios

test "the public reads each member's participation, over any period" {
  with_server(() => {
    record_two_days(set_up_council())
    expect anonymous().get("/meetings/first").text_at("attendance.eve") == "missed"
    expect anonymous().get("/participation").int_at("members.size") == 5
    expect anonymous().get("/participation?member=di").json_at("members")
      == `[{"member":"di","name":"Councillor di","meetings":{"attended":2,"recused":0,"missed":0},`
        + `"votes":{"yes":1,"no":1,"abstaining":0,"recused":1,"absent":0},`
        + `"presumed":{"yes":0,"no":0},"percent_present":100.0,"decisive":0}]`

    for (period, absences) in [("", 3), ("from=2027-01-06", 1), ("to=2027-01-05", 2)] {
      expect anonymous().get("/participation?{period}").int_at("members.4.votes.absent") == absences
    }

    expect anonymous().get("/participation?member=zed").status() == 404
    expect anonymous().get("/participation?from=2027-01-06&to=2027-01-05").status() == 400
  })
}

test "a meeting that nobody came to is missed by all, and changes nobody's share of votes" {
  with_server(() => {
    clerk = record_stepping_out()
    record(clerk, "/meetings/feb", [], feb_2)
    expect anonymous().get("/meetings/feb").json_at("attendance") == `{}`

    add_entries(clerk, "/meetings/feb", [arrive(at(19, 0, on: feb_2), "")])
    expect anonymous().get("/meetings/feb").json_at("attendance")
      == `{"ann":"missed","bo":"missed","cy":"missed","di":"missed","eve":"missed"}`
    ann = anonymous().get("/participation?member=ann")
    expect ann.json_at("members.0.meetings") == `{"attended":1,"recused":0,"missed":1}`
    expect ann.json_at("members.0.percent_present") == "100.0"
  })
}

test "the public finds the votes in which one member was decisive" {
  with_server(() => {
    clerk = set_up_council()
    record_two_days(clerk)
    record(clerk, "/meetings/tied", [
      arrive(at(19, 0), "ann cy di"),
      propose(at(19, 1), "a"),
      poll(at(19, 2), "a", "ann", "cy"),
    ])

    first = anonymous().get("/decisive-votes?limit=1")
    expect first.json_at("meetings.0.votes.0.decisive") == `["cy","di"]`
    rest = anonymous().get("/decisive-votes?cursor={first.text_at("next")}")
    expect rest.int_at("meetings.size") == 1 and rest.int_at("meetings.0.votes.size") == 1
    expect rest.text_at("meetings.0.votes.0.motion") == "park"

    expect anonymous().get("/decisive-votes?member=bo").text_at("meetings.0.id") == "first"
    expect anonymous().get("/decisive-votes?member=eve").json_at("meetings") == "[]"
    expect anonymous().get("/decisive-votes?from=2027-01-06").json_at("meetings") == "[]"
  })
}

test "the public sees which members tend to agree on contested questions" {
  with_server(() => {
    record_two_days(set_up_council())
    best = anonymous().get("/agreement?limit=1")
    expect best.int_at("contested_votes") == 2 and best.int_at("matching_pairs") == 6
    expect best.json_at("pairs")
      == `[{"members":["bo","di"],"agreed":1,"disagreed":0,"percent_agreed":100.0}]`

    expect anonymous().get("/agreement?member=cy&min_votes=2").json_at("pairs")
      == `[{"members":["bo","cy"],"agreed":1,"disagreed":1,"percent_agreed":50.0},`
        + `{"members":["ann","cy"],"agreed":0,"disagreed":2,"percent_agreed":0.0}]`
    expect anonymous().get("/agreement?member=bo").int_at("pairs.size") == 3
    expect anonymous().get("/agreement?to=2027-01-05").int_at("matching_pairs") == 3
  })
}
