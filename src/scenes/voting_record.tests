// How one member voted.
import server/scenarios { anonymous }
import ../samples { at, poll }
import ./readings { positions, voting_record }
import ./records { record_motions_awaiting_votes, record_three_monthly_meetings }
import ./requests { add_entries, jan, with_server }

with scenarios

const empty_record = `{"meetings":[]}`

test "anyone reads how one member voted, with the latest meeting first" {
  with_server(() => {
    _ = record_three_monthly_meetings()
    expect voting_record("member=ann").body
      == `{"meetings":[{"id":"mar","title":"Meeting mar","date":"2027-03-02","votes":[`
        + `{"motion":"bus","title":"On bus","at":"2027-03-02T19:30:00.000Z",`
        + `"outcome":"carried","flags":[],"position":"no"}]},`
        + `{"id":"feb","title":"Meeting feb","date":"2027-02-02","votes":[`
        + `{"motion":"levy","title":"On levy","at":"2027-02-02T19:30:00.000Z",`
        + `"outcome":"void","flags":["no_quorum"],"position":"yes"}]},`
        + `{"id":"jan","title":"Meeting jan","date":"2027-01-05","votes":[`
        + `{"motion":"park","title":"On park","at":"2027-01-05T19:30:00.000Z",`
        + `"outcome":"carried","flags":[],"position":"yes"},`
        + `{"motion":"road","title":"On road","at":"2027-01-05T19:40:00.000Z",`
        + `"outcome":"failed","flags":[],"position":"yes"},`
        + `{"motion":"pool","title":"On pool","at":"2027-01-05T19:40:00.000Z",`
        + `"outcome":"failed","flags":[],"position":"yes"}]}]}`

    expect positions(voting_record("member=di"))
      == ["mar: bus yes", "feb: levy absent", "jan: park recused, road abstaining, pool abstaining"]
    expect anonymous().get("/participation?member=di").json_at("members.0.votes")
      == `{"yes":1,"no":0,"abstaining":2,"recused":1,"absent":1}`
  })
}

test "a voting record covers the member's time in office, within the dates asked for" {
  with_server(() => {
    _ = record_three_monthly_meetings()
    expect positions(voting_record("member=fay")) == ["mar: bus yes", "feb: levy yes"]
    expect voting_record("member=fay&to=2027-01-31").body == empty_record
    expect positions(voting_record("member=fay&from=2027-02-02&to=2027-02-02")) == ["feb: levy yes"]
    expect voting_record("member=fay&from=&to=&cursor=&limit=2").body
      == voting_record("member=fay").body
  })
}

test "a voting record can keep just the votes in which the member had one position" {
  with_server(() => {
    _ = record_three_monthly_meetings()
    expect positions(voting_record("member=di&position=yes")) == ["mar: bus yes"]
    expect voting_record("member=di&position=no").body == empty_record
    expect positions(voting_record("member=di&position=abstaining"))
      == ["jan: road abstaining, pool abstaining"]
    expect positions(voting_record("member=di&position=recused")) == ["jan: park recused"]
    expect positions(voting_record("member=di&position=absent")) == ["feb: levy absent"]

    for position in ["maybe", "Yes", ""] {
      refused = voting_record("member=ann&position={position}")
      expect refused.status() == 400 and refused.text_at("field") == "position"
    }
  })
}

test "a voting record needs a known member, who needn't have served" {
  with_server(() => {
    clerk = record_three_monthly_meetings()
    for query in ["", "member=", "member=Ann", "member=ann&limit=201", "member=ann&limit=0"] {
      expect voting_record(query).status() == 400
    }

    backward = voting_record("member=ann&from=2027-03-01&to=2027-02-01")
    expect backward.status() == 400 and backward.text_at("error") == "bad_period"
    expect voting_record("member=zed").status() == 404

    expect clerk.post("/members", `{"id":"gus","name":"Gus","terms":[]}`).status() == 201
    gus = voting_record("member=gus")
    expect gus.status() == 200 and gus.body == empty_record
  })
}

test "a voting record marks a presumed ballot, and no other" {
  with_server(() => {
    clerk = record_motions_awaiting_votes()
    add_entries(clerk, jan, [
      poll(at(19, 30), "pool", "bo", "cy", method: :voice, declared: :carried),
    ])
    for (member, ending) in [
      ("ann", `"position":"yes","is_presumed":true}`),
      ("bo", `"position":"yes"}`),
      ("cy", `"position":"no"}`),
      ("di", `"position":"recused"}`),
      ("fay", `"position":"absent"}`),
    ] {
      expect voting_record("member={member}").json_at("meetings.0.votes.0").ends_with(ending)
    }

    expect voting_record("member=ann&position=yes").body == voting_record("member=ann").body
  })
}
