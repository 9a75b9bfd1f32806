// These tests run the real server on a simulated network, disk and clock.
import json
import random
import tasks
import server/access_test { Customer }
import server/request_search
import server/scenarios { Reply, TestClient, anonymous, kill, start }
import server/two_worlds
import ./draws
import ./entries { Entry }
import ./model_clerk { ModelClerk }
import ./samples { arrive, at, calendar, leave, poll, propose, recuse, unversioned }
import ./scenes/readings {
  all_three, is_bad_field, meeting_pages, outcomes, positions, public_pages, results, voting_record,
  warnings_of_c,
}
import ./scenes/records {
  all_six, feb_2, record_leaving_a_closed_session, record_motions_awaiting_votes,
  record_stepping_out, record_three_monthly_meetings, record_two_days, set_up_council,
}
import ./scenes/requests {
  add_clerk, add_entries, add_rulebook, correct_meeting, end_term, jan, jan_entries, log_in,
  meeting_body, meeting_details, member_details, move_to, post_entry, put_entry, record,
  with_server,
}

test "meetings are listed in pages, with the latest first" with scenarios {
  with_server(() => {
    clerk = set_up_council()
    for (id, date) in [("a", "2026-05-01"), ("b", "2026-07-01"), ("c", "2026-06-01")] {
      expect clerk.post("/meetings", meeting_body(id, date)).status() == 201
    }

    first = anonymous().get("/meetings?limit=2")
    expect first.text_at("meetings.0.id") == "b" and first.text_at("meetings.1.id") == "c"
    rest = anonymous().get("/meetings?cursor={first.text_at("next")}")
    expect rest.int_at("meetings.size") == 1 and rest.text_at("meetings.0.id") == "a"
  })
}

test "the public reads each member's participation, over any period" with scenarios {
  with_server(() => {
    record_two_days(set_up_council())
    expect anonymous().get("/meetings/first").text_at("attendance.eve") == "missed"
    expect anonymous().get("/participation").int_at("members.size") == 5
    expect anonymous().get("/participation?member=di").json_at("members")
      == `[{"member":"di","name":"Councillor di","meetings":{"attended":2,"recused":0,"missed":0},`
        + `"votes":{"yes":1,"no":1,"abstaining":0,"recused":1,"absent":0},`
        + `"presumed":{"yes":0,"no":0},"percent_present":100.0,"decisive":0}]`

    for (period, absences) in [("", 3), ("from=2027-01-06", 1), ("to=2027-01-05", 2)] {
      expect anonymous().get("/participation?{period}").int_at("members.4.votes.absent") == absences
    }

    expect anonymous().get("/participation?member=zed").status() == 404
    expect anonymous().get("/participation?from=2027-01-06&to=2027-01-05").status() == 400
  })
}

test "the public finds the votes in which one member was decisive" with scenarios {
  with_server(() => {
    clerk = set_up_council()
    record_two_days(clerk)
    record(clerk, "/meetings/tied", [
      arrive(at(19, 0), "ann cy di"),
      propose(at(19, 1), "a"),
      poll(at(19, 2), "a", "ann", "cy"),
    ])

    first = anonymous().get("/decisive-votes?limit=1")
    expect first.json_at("meetings.0.votes.0.decisive") == `["cy","di"]`
    rest = anonymous().get("/decisive-votes?cursor={first.text_at("next")}")
    expect rest.int_at("meetings.size") == 1 and rest.int_at("meetings.0.votes.size") == 1
    expect rest.text_at("meetings.0.votes.0.motion") == "park"

    expect anonymous().get("/decisive-votes?member=bo").text_at("meetings.0.id") == "first"
    expect anonymous().get("/decisive-votes?member=eve").json_at("meetings") == "[]"
    expect anonymous().get("/decisive-votes?from=2027-01-06").json_at("meetings") == "[]"
  })
}

test "the public sees which members tend to agree on contested questions" with scenarios {
  with_server(() => {
    record_two_days(set_up_council())
    best = anonymous().get("/agreement?limit=1")
    expect best.int_at("contested_votes") == 2 and best.int_at("matching_pairs") == 6
    expect best.json_at("pairs")
      == `[{"members":["bo","di"],"agreed":1,"disagreed":0,"percent_agreed":100.0}]`

    expect anonymous().get("/agreement?member=cy&min_votes=2").json_at("pairs")
      == `[{"members":["bo","cy"],"agreed":1,"disagreed":1,"percent_agreed":50.0},`
        + `{"members":["ann","cy"],"agreed":0,"disagreed":2,"percent_agreed":0.0}]`
    expect anonymous().get("/agreement?member=bo").int_at("pairs.size") == 3
    expect anonymous().get("/agreement?to=2027-01-05").int_at("matching_pairs") == 3
  })
}

const cy_at_park = `{"member":"cy","meeting":"jan","motion":"park"}`

test "a clerk is warned of a vote that counts someone who left a closed session" with scenarios {
  with_server(() => {
    clerk = record_leaving_a_closed_session()
    expect warnings_of_c(clerk) == "[{cy_at_park}]"
    stranger = anonymous().get("/closed-sessions/c")
    expect stranger.status() == 401 and not stranger.contains("park")
    meeting = anonymous().get(jan)
    expect meeting.text_at("votes.0.outcome") == "carried"
      and meeting.json_at("votes.0.flags") == "[]"
    expect not meeting.contains("warnings")

    add_entries(clerk, jan, [leave(at(19, 45), "cy")])
    expect warnings_of_c(clerk) == "[]"
    vote = anonymous().get("/meetings/jan/votes/park")
    expect vote.text_at("outcome") == "void"
    expect vote.json_at("flags") == `["no_quorum","wrongly_declared"]`
  })
}

test "a ballot or a roll call shows that a member came back from a closed session" with scenarios {
  with_server(() => {
    clerk = record_leaving_a_closed_session()
    add_entries(clerk, "/closed-sessions/c", [leave(at(20, 0), "ann bo")])
    expect warnings_of_c(clerk) == "[{cy_at_park}]"

    add_entries(clerk, jan, [arrive(at(20, 0), "cy")])
    expect warnings_of_c(clerk) == "[]"
    expect anonymous().get("/meetings/jan/votes/park").text_at("outcome") == "carried"
  })
}

test "a member's warnings end with the first vote that names them" with scenarios {
  with_server(() => {
    clerk = record_leaving_a_closed_session()
    add_entries(clerk, jan, [
      propose(at(20, 16), "road"),
      propose(at(20, 16), "pool"),
      propose(at(20, 16), "zoo"),
      poll(at(20, 20), "road", "ann"),
      poll(at(20, 25), "pool", "ann", "cy"),
      poll(at(20, 30), "zoo", "ann"),
    ])

    expect warnings_of_c(clerk) == "[{cy_at_park},{cy_at_park.replace("park", "road")}]"
  })
}

const no_agreement = `{"contested_votes":0,"matching_pairs":0,"pairs":[]}`

test "a voice vote presumes that those who aren't listed took the declared side" with scenarios {
  with_server(() => {
    clerk = record_motions_awaiting_votes()
    add_entries(clerk, jan, [
      poll(at(19, 30), "park", no: "cy", method: :voice, declared: :carried),
    ])
    expect results(anonymous()) == ["park carried 4,1,0,0,2 presumed:4 flags:[] decisive:[]"]

    park = anonymous().get("/meetings/jan/votes/park")
    expect park.text_at("method") == "voice" and park.int_at("presumed") == 4
    expect List.filled_by(7, place => park.json_at("roll.{place}.is_presumed")).join(" ")
      == "true true false true true false false"
    expect anonymous().get("/agreement").body == no_agreement

    entries = anonymous().get(jan_entries)
    expect entries.text_at("entries.6.entry.method") == "voice"
    expect entries.json_at("entries.6.entry.yes") == "[]"
  })
}

fn lost_by_voice(yes: Str, no: Str = "") -> Entry {
  poll(at(19, 30), "park", yes, no, method: :voice, declared: :failed)
}

test "a voice vote has a margin only if nobody is presumed, and the chair can be wrong"
    with scenarios {
  with_server(() => {
    clerk = record_motions_awaiting_votes()
    add_entries(clerk, jan, [lost_by_voice(yes: "ann bo")])
    expect results(anonymous()) == ["park failed 2,3,0,0,2 presumed:3 flags:[] decisive:[]"]

    expect put_entry(clerk, jan, 7, lost_by_voice("ann bo", no: "cy di eve")).status() == 204
    expect results(anonymous())
      == ["park failed 2,3,0,0,2 presumed:0 flags:[] decisive:[cy,di,eve]"]
    agreement = anonymous().get("/agreement")
    expect agreement.int_at("contested_votes") == 1 and agreement.int_at("pairs.size") == 10

    expect put_entry(clerk, jan, 7, lost_by_voice(yes: "ann bo cy")).status() == 204
    expect results(anonymous())
      == ["park carried 3,2,0,0,2 presumed:2 flags:[wrongly_declared] decisive:[]"]
  })
}

test "participation includes presumed ballots, and says how many they are" with scenarios {
  with_server(() => {
    clerk = record_motions_awaiting_votes()
    add_entries(clerk, jan, [
      poll(at(19, 30), "park", no: "cy", method: :voice, declared: :carried),
    ])
    report = anonymous().get("/participation")
    expect report.int_at("members.0.votes.yes") == 1
    expect report.json_at("members.0.presumed") == `{"yes":1,"no":0}`
    expect report.int_at("members.2.votes.no") == 1
    expect report.json_at("members.2.presumed") == `{"yes":0,"no":0}`

    add_entries(clerk, jan, [poll(at(19, 30), "road", method: :voice, declared: :failed)])
    cy = anonymous().get("/participation?member=cy")
    expect cy.int_at("members.0.votes.no") == 2
    expect cy.json_at("members.0.presumed") == `{"yes":0,"no":1}`
  })
}

test "a voice vote is flagged where the rules demand a roll call, and keeps its outcome"
    with scenarios {
  with_server(() => {
    clerk = record_motions_awaiting_votes()
    rules = anonymous().get("/rulebooks")
    expect rules.json_at("rulebooks.0.majorities.budget.roll_call_only") == "true"
    expect rules.json_at("rulebooks.0.majorities.simple.roll_call_only") == "false"

    add_entries(clerk, jan, [poll(at(19, 30), "levy", method: :voice, declared: :carried)])
    expect results(anonymous())
      == ["levy carried 5,0,0,0,2 presumed:5 flags:[needs_roll_call] decisive:[]"]

    everyone = "ann bo cy di eve"
    for (vote, expected) in [
      (
        poll(at(19, 30), "levy", abstaining: "eve", method: :voice, declared: :carried),
        "failed 4,0,1,0,2 presumed:4 flags:[wrongly_declared,needs_roll_call] decisive:[]",
      ),
      (
        poll(at(19, 30), "levy", everyone, method: :consent, declared: :carried),
        "carried 5,0,0,0,2 presumed:0 flags:[needs_roll_call] decisive:[ann,bo,cy,di,eve]",
      ),
      (
        poll(at(19, 30), "levy", everyone, declared: :carried),
        "carried 5,0,0,0,2 presumed:0 flags:[] decisive:[ann,bo,cy,di,eve]",
      ),
    ] {
      expect put_entry(clerk, jan, 7, vote).status() == 204
      expect results(anonymous()) == ["levy {expected}"]
    }
  })
}

test "a consent calendar is one entry, and each of its motions has its own result" with scenarios {
  path = each(jan, "/closed-sessions/alike")
  with_server(() => {
    clerk = record_motions_awaiting_votes(path)
    expect post_entry(clerk, path, calendar(at(19, 30), "road pool park")).int_at("number") == 7
    expect results(clerk, path) == [
      "road carried 5,0,0,0,2 presumed:5 flags:[] decisive:[]",
      "pool carried 4,0,0,1,2 presumed:4 flags:[] decisive:[]",
      "park carried 5,0,0,0,2 presumed:5 flags:[] decisive:[]",
    ]

    add_entries(clerk, path, [leave(at(19, 20), "eve")])
    expect results(clerk, path) == [
      "road carried 4,0,0,0,3 presumed:4 flags:[] decisive:[]",
      "pool void 3,0,0,1,3 presumed:3 flags:[no_quorum,wrongly_declared] decisive:[]",
      "park carried 4,0,0,0,3 presumed:4 flags:[] decisive:[]",
    ]

    floor = clerk.get("{path}/floor?at=2027-01-05T19:30:00Z&motion=pool")
    expect floor.json_at("can_vote") == `["ann","bo","cy"]`
      and floor.json_at("has_quorum") == "false"

    expect clerk.delete("{path}/entries/7").status() == 204
    expect results(clerk, path).is_empty()
  })
}

test "a vote on several motions is refused whole" with scenarios {
  with_server(() => {
    clerk = record_motions_awaiting_votes()
    recused = post_entry(clerk, jan, calendar(at(19, 30), "park pool", abstaining: "di"))
    expect recused.status() == 409 and recused.text_at("error") == "recused"
    expect recused.text_at("member") == "di"
    unknown = post_entry(clerk, jan, calendar(at(19, 30), "park zoo"))
    expect unknown.status() == 409 and unknown.text_at("error") == "unknown_motion"

    expect anonymous().get(jan_entries).int_at("entries.size") == 6
    expect results(anonymous()).is_empty()
  })
}

test "a problem that several motions share is listed once" with scenarios {
  with_server(() => {
    clerk = record_motions_awaiting_votes()
    add_entries(clerk, jan, [poll(at(19, 30), "park road", "ann bo")])
    expect end_term(clerk, "bo", "2027-01-05T19:30:00Z").status() == 204

    meeting = anonymous().get(jan)
    expect meeting.json_at("problems") == `[{"entry":7,"reason":"not_in_office","member":"bo"}]`
    for place in 0..2 {
      expect meeting.json_at("votes.{place}.flags") == `["ballot_not_counted"]`
    }
  })
}

test "a presumed ballot doesn't clear a closed session's warnings" with scenarios {
  with_server(() => {
    clerk = record_motions_awaiting_votes()
    session = [arrive(at(19, 10), "ann eve"), leave(at(19, 20), "eve")]
    record(clerk, "/closed-sessions/c", session)
    add_entries(clerk, jan, [calendar(at(19, 30), "road park")])
    expect results(anonymous())
      == ["road", "park"].map(id => "{id} carried 5,0,0,0,2 presumed:5 flags:[] decisive:[]")
    expect warnings_of_c(clerk)
      == `[{"member":"eve","meeting":"jan","motion":"park"},`
        + `{"member":"eve","meeting":"jan","motion":"road"}]`

    named = calendar(at(19, 30), "road park", abstaining: "eve")
    expect put_entry(clerk, jan, 7, named).status() == 204
    expect warnings_of_c(clerk) == "[]"
  })
}

test "a vote is a roll call unless it says otherwise, and a calendar moves whole" with scenarios {
  with_server(() => {
    clerk = record_motions_awaiting_votes()
    add_entries(clerk, jan, [poll(at(19, 30), "park", declared: :carried)])
    expect results(anonymous())
      == ["park failed 0,0,5,0,2 presumed:0 flags:[wrongly_declared] decisive:[ann,bo,cy,di,eve]"]
    expect anonymous().get(jan).text_at("votes.0.method") == "roll_call"
    expect anonymous().get(jan_entries).text_at("entries.6.entry.method") == "roll_call"

    add_entries(clerk, jan, [calendar(at(19, 30), "road pool")])
    before = anonymous().get(jan).json_at("votes")
    expect move_to(clerk, jan, "2027-01-12").status() == 204

    kill()
    start([])
    expect unversioned(anonymous().get(jan_entries).json_at("entries.7"))
      == `{"number":8,"entry":{"type":"vote","at":"2027-01-12T19:30:00.000Z",`
        + `"motions":["road","pool"],"method":"consent","yes":[],"no":[],"abstaining":[],`
        + `"declared":"carried"}}`
    after = anonymous().get(jan)
    expect after.int_at("votes.size") == 3
    expect after.json_at("votes") == before.replace("2027-01-05", "2027-01-12")
  })
}

const empty_record = `{"meetings":[]}`

test "anyone reads how one member voted, with the latest meeting first" with scenarios {
  with_server(() => {
    _ = record_three_monthly_meetings()
    expect voting_record("member=ann").body
      == `{"meetings":[{"id":"mar","title":"Meeting mar","date":"2027-03-02","votes":[`
        + `{"motion":"bus","title":"On bus","at":"2027-03-02T19:30:00.000Z",`
        + `"outcome":"carried","flags":[],"position":"no"}]},`
        + `{"id":"feb","title":"Meeting feb","date":"2027-02-02","votes":[`
        + `{"motion":"levy","title":"On levy","at":"2027-02-02T19:30:00.000Z",`
        + `"outcome":"void","flags":["no_quorum"],"position":"yes"}]},`
        + `{"id":"jan","title":"Meeting jan","date":"2027-01-05","votes":[`
        + `{"motion":"park","title":"On park","at":"2027-01-05T19:30:00.000Z",`
        + `"outcome":"carried","flags":[],"position":"yes"},`
        + `{"motion":"road","title":"On road","at":"2027-01-05T19:40:00.000Z",`
        + `"outcome":"failed","flags":[],"position":"yes"},`
        + `{"motion":"pool","title":"On pool","at":"2027-01-05T19:40:00.000Z",`
        + `"outcome":"failed","flags":[],"position":"yes"}]}]}`

    expect positions(voting_record("member=di"))
      == ["mar: bus yes", "feb: levy absent", "jan: park recused, road abstaining, pool abstaining"]
    expect anonymous().get("/participation?member=di").json_at("members.0.votes")
      == `{"yes":1,"no":0,"abstaining":2,"recused":1,"absent":1}`
  })
}

test "a voting record covers the member's time in office, within the dates asked for"
    with scenarios {
  with_server(() => {
    _ = record_three_monthly_meetings()
    expect positions(voting_record("member=fay")) == ["mar: bus yes", "feb: levy yes"]
    expect voting_record("member=fay&to=2027-01-31").body == empty_record
    expect positions(voting_record("member=fay&from=2027-02-02&to=2027-02-02")) == ["feb: levy yes"]
    expect voting_record("member=fay&from=&to=&cursor=&limit=2").body
      == voting_record("member=fay").body
  })
}

test "a voting record can keep just the votes in which the member had one position" with scenarios {
  with_server(() => {
    _ = record_three_monthly_meetings()
    expect positions(voting_record("member=di&position=yes")) == ["mar: bus yes"]
    expect voting_record("member=di&position=no").body == empty_record
    expect positions(voting_record("member=di&position=abstaining"))
      == ["jan: road abstaining, pool abstaining"]
    expect positions(voting_record("member=di&position=recused")) == ["jan: park recused"]
    expect positions(voting_record("member=di&position=absent")) == ["feb: levy absent"]

    for position in ["maybe", "Yes", ""] {
      refused = voting_record("member=ann&position={position}")
      expect refused.status() == 400 and refused.text_at("field") == "position"
    }
  })
}

test "a meeting with no vote to list takes no room on a page of a voting record" with scenarios {
  with_server(() => {
    _ = record_three_monthly_meetings()
    query = "member=bo&position=no&limit=1"
    first = voting_record(query)
    expect positions(first) == ["feb: levy no"]
    rest = voting_record("{query}&cursor={first.text_at("next")}")
    expect positions(rest) == ["jan: road no, pool no"] and not rest.contains(`"next"`)

    // There are earlier meetings, but they'd make an empty page.
    only = voting_record("member=ann&position=no&limit=1")
    expect positions(only) == ["mar: bus no"] and not only.contains(`"next"`)
  })
}

test "meetings that share a date are paged in a voting record as in decisive votes" with scenarios {
  path = each("/voting-record", "/decisive-votes")
  with_server(() => {
    clerk = set_up_council()
    entries = [arrive(at(19, 0), "ann bo cy"), propose(at(19, 1), "a"), poll(at(19, 2), "a", "ann")]
    for id in ["b", "c", "a"] { record(clerk, "/meetings/{id}", entries) }

    first = anonymous().get("{path}?member=ann&limit=2")
    expect first.text_at("meetings.0.id") == "c" and first.text_at("meetings.1.id") == "b"
    rest = anonymous().get("{path}?member=ann&cursor={first.text_at("next")}")
    expect rest.int_at("meetings.size") == 1 and rest.text_at("meetings.0.id") == "a"
  })
}

test "a closed session is in nobody's voting record, even when a clerk reads it" with scenarios {
  with_server(() => {
    clerk = record_three_monthly_meetings()
    paths = all_six.words().map(member => "/voting-record?member={member}")
    before = paths.map(path => anonymous().get(path).body)
    session = [
      arrive(at(20, 0, on: feb_2), all_six),
      propose(at(20, 5, on: feb_2), "pay"),
      poll(at(20, 30, on: feb_2), "pay", all_six),
    ]

    record(clerk, "/closed-sessions/c", session, feb_2)
    for reader in [anonymous(), clerk] { expect paths.map(path => reader.get(path).body) == before }
  })
}

test "a voting record needs a known member, who needn't have served" with scenarios {
  with_server(() => {
    clerk = record_three_monthly_meetings()
    for query in ["", "member=", "member=Ann", "member=ann&limit=201", "member=ann&limit=0"] {
      expect voting_record(query).status() == 400
    }

    backward = voting_record("member=ann&from=2027-03-01&to=2027-02-01")
    expect backward.status() == 400 and backward.text_at("error") == "bad_period"
    expect voting_record("member=zed").status() == 404

    expect clerk.post("/members", `{"id":"gus","name":"Gus","terms":[]}`).status() == 201
    gus = voting_record("member=gus")
    expect gus.status() == 200 and gus.body == empty_record
  })
}

test "a voting record marks a presumed ballot, and no other" with scenarios {
  with_server(() => {
    clerk = record_motions_awaiting_votes()
    add_entries(clerk, jan, [
      poll(at(19, 30), "pool", "bo", "cy", method: :voice, declared: :carried),
    ])
    for (member, ending) in [
      ("ann", `"position":"yes","is_presumed":true}`),
      ("bo", `"position":"yes"}`),
      ("cy", `"position":"no"}`),
      ("di", `"position":"recused"}`),
      ("fay", `"position":"absent"}`),
    ] {
      expect voting_record("member={member}").json_at("meetings.0.votes.0").ends_with(ending)
    }

    expect voting_record("member=ann&position=yes").body == voting_record("member=ann").body
  })
}

test "a member who steps out over one motion of a calendar is recused from them all"
    with scenarios {
  path = each(jan, "/closed-sessions/jan")
  with_server(() => {
    clerk = record_stepping_out(path)
    expect outcomes(clerk, path) == all_three("carried 3,0,0,1,1")
    for (time, recused, absent) in [
      ("19:29", "[]", `["di","eve"]`),
      ("19:30", `["di"]`, `["eve"]`),
      ("19:31", "[]", `["di","eve"]`),
    ] {
      floor = clerk.get("{path}/floor?at=2027-01-05T{time}:00Z&motion=park")
      expect floor.json_at("recused") == recused and floor.json_at("absent") == absent
    }

    // Eve never came, so she didn't step out.
    add_entries(clerk, path, [recuse(at(19, 6), "pool", "eve")])
    expect outcomes(clerk, path)
      == ["park carried 3,0,0,1,1", "road carried 3,0,0,1,1", "pool carried 3,0,0,2,0"]
  })
}

test "stepping out of a calendar gives a member no absence in the reports" with scenarios {
  with_server(() => {
    _ = record_stepping_out()
    di = anonymous().get("/participation?member=di")
    expect di.json_at("members.0.votes") == `{"yes":0,"no":0,"abstaining":0,"recused":3,"absent":0}`
    expect not di.contains("percent_present")
    expect positions(voting_record("member=di"))
      == ["jan: park recused, road recused, pool recused"]
  })
}

test "a recusal spreads only while the member is out, and only for that vote" with scenarios {
  with_server(() => {
    clerk = record_stepping_out()
    add_entries(clerk, jan, [arrive(at(19, 20), "di")])
    expect outcomes(clerk)
      == ["park carried 4,0,0,0,1", "road carried 4,0,0,0,1", "pool carried 3,0,0,1,1"]

    expect clerk.delete("{jan_entries}/8").status() == 204
    add_entries(clerk, jan, [
      propose(at(19, 40), "again", concerns: "park"),
      poll(at(19, 45), "again", method: :voice, declared: :carried),
    ])

    expect outcomes(clerk) == all_three("carried 3,0,0,1,1") + ["again carried 3,0,0,0,2"]
  })
}

test "a member who steps out of a calendar counts toward each quorum as recused" with scenarios {
  with_server(() => {
    clerk = record_stepping_out()
    add_entries(clerk, jan, [leave(at(19, 10), "cy")])
    expect outcomes(clerk) == all_three("void 2,0,0,1,2")

    expect add_rulebook(clerk, "lenient", `{"at_least":"1/2"}`, "left_out").status() == 201
    expect correct_meeting(clerk, jan, rulebook: "lenient").status() == 204
    expect outcomes(clerk) == all_three("carried 2,0,0,1,2")
    for place in 0..3 {
      expect clerk.get(jan).json_at("votes.{place}.quorum") == `{"needed":2,"counted":2}`
    }
  })
}

fn from_version(clerk: TestClient, version: Str) -> TestClient {
  clerk.with_header("if-match", "\"{version}\"")
}

fn correct_calendar(clerk: TestClient, path: Str, abstaining: Str = "") -> Reply {
  put_entry(clerk, path, 7, calendar(at(19, 30), "park road pool", abstaining))
}

test "a correction or a strike from an older copy of an entry changes nothing" with scenarios {
  path = each(jan, "/closed-sessions/jan")
  with_server(() => {
    clerk = record_stepping_out(path)
    (list, vote) = ("{path}/entries", "{path}/entries/7")
    stale = from_version(clerk, clerk.get(list).text_at("entries.6.version"))
    for _ in 0..2 {
      expect correct_calendar(stale.with_header("idempotency-key", "once"), path, abstaining: "cy")
          .status()
        == 204
    }

    expect correct_calendar(stale, path).status() == 412
    expect stale.delete(vote).status() == 412
    expect clerk.get(list).json_at("entries.6.entry.abstaining") == `["cy"]`

    current = from_version(clerk, clerk.get(list).text_at("entries.6.version"))
    add_entries(clerk, path, [arrive(at(19, 50), "ann")])
    kill()
    start([])
    expect correct_calendar(current, path, abstaining: "bo").status() == 204
    expect correct_calendar(clerk, path).status() == 204
  })
}

test "a correction from an older copy of a member changes nothing" with scenarios {
  with_server(() => {
    clerk = record_stepping_out()
    writer = from_version(clerk, anonymous().get("/members").text_at("members.0.version"))
    for (name, status) in [("Ann", 204), ("Anne", 412)] {
      expect writer.put("/members/ann", member_details(name).finish()).status() == status
    }

    expect anonymous().get("/members").text_at("members.0.name") == "Ann"
  })
}

test "a meeting's version covers its own details, and not its entries" with scenarios {
  path = each(jan, "/closed-sessions/jan")
  with_server(() => {
    clerk = record_stepping_out(path)
    writer = from_version(clerk, clerk.get(path).text_at("version"))
    add_entries(clerk, path, [arrive(at(19, 50), "ann")])
    expect correct_meeting(writer, path, "First").status() == 204
    expect correct_meeting(writer, path, "Second").status() == 412
    expect clerk.get(path).text_at("title") == "First"
  })
}

test "an old version doesn't remove a meeting, or reach one that has taken its id" with scenarios {
  list = each("/meetings", "/closed-sessions")
  with_server(() => {
    clerk = set_up_council()
    path = "{list}/jan"
    record(clerk, path, [])
    writer = from_version(clerk, clerk.get(path).text_at("version"))
    expect writer.delete(path).status() == 204
    expect writer.delete(path).status() == 412

    record(clerk, path, [], "2027-01-06")
    expect writer.delete(path).status() == 412
    expect clerk.get(path).status() == 200
  })
}

test "an If-Match that can't be read isn't ignored, and no other condition is read" with scenarios {
  with_server(() => {
    clerk = record_stepping_out()
    (vote, version) = ("{jan_entries}/7", clerk.get(jan_entries).text_at("entries.6.version"))
    for value in [" ", "{version}", "\"\"", "W/\"{version}\""] {
      expect clerk.with_header("if-match", value).delete(vote).status() == 412
    }

    expect correct_calendar(clerk.with_header("if-none-match", "*"), jan).status() == 204
    expect clerk.with_header("if-match", "*").delete(vote).status() == 204
  })
}

// Something that a clerk can correct. It's shown at `page`, in those `fields`, and `bodies` are
// corrections of it.
data Subject { path: Text, page: Text, version: Text, fields: List<Text>, bodies: List<Text> }

fn subjects() -> List<Subject> {
  member = member_details("Ann").finish()
  meeting = meeting_details().put("move_entries", true).finish()
  var all: List<Subject> = [
    Subject {
      path: "/members/ann",
      page: "/members",
      version: "members.0.version",
      fields: ["members.0.name", "members.0.terms"],
      bodies: [member, member.replace("Ann", "Anne"), member.replace("00Z", "00.000001Z")],
    },
  ]

  for path in [jan, "/closed-sessions/jan"] {
    changes = [("January", "Renamed"), ("01-05", "01-06"), ("usual", "other")]
    all.push(Subject {
      path,
      page: path,
      version: "version",
      fields: ["title", "date", "rulebook"],
      bodies: [copy meeting] + changes.map(((was, now)) => meeting.replace(was, now)),
    })

    all.push(Subject {
      path: "{path}/entries/1",
      page: "{path}/entries",
      version: "entries.0.version",
      fields: ["entries.0.entry"],
      bodies: [arrive(at(19, 0), "ann"), arrive(at(19, 0), "bo"), arrive(at(19, 1), "ann")].map(
        it => json.encode(it)
      ),
    })
  }

  all
}

// A subject's version, and what it said then.
fn Subject.read(self, clerk: TestClient) -> (Text, List<Text>) {
  page = clerk.get(@page)
  (page.text_at(@version), @fields.map(field => page.json_at(field)))
}

fn record_subjects() -> TestClient {
  clerk = set_up_council()
  expect add_rulebook(clerk, "other").status() == 201
  for path in [jan, "/closed-sessions/jan"] { record(clerk, path, [arrive(at(19, 0), "ann")]) }

  clerk
}

// Whether a copy is stale is judged by what it said, and not by its version.
test "no write from a stale copy changes anything, and none from a fresh one is held back" (
  seed: u64,
) with scenarios {
  set_time_limit(120s)
  with_server(() => {
    (clerk, all) = (record_subjects(), subjects())
    var rng = random.new(seed), copies = all.map(_ => List<(Text, List<Text>)>())
    for _ in 0..30 {
      place = rng.below(all.size)
      subject = all[place]
      (version, contents) = subject.read(clerk)
      copies[place].push((version, contents))
      (held_version, held) = draws.one_of(edit rng, copies[place])
      expect (held_version == version) == (held == contents)

      writer = from_version(clerk, held_version)
      body = draws.one_of(edit rng, subject.bodies)
      if held == contents {
        expect writer.put(subject.path, body).status() == 204
        continue
      }

      before = all.map(it => it.read(clerk))
      expect writer.put(subject.path, body).status() == 412
      if subject.page != "/members" { expect writer.delete(subject.path).status() == 412 }
      expect all.map(it => it.read(clerk)) == before
    }
  })
}

test "when two clerks correct one version at once, just one of them is kept" with scenarios {
  subject = subjects()[each(0..5)]
  with_server(() => {
    head = record_subjects()
    _ = add_clerk(head, "deputy")
    writers = [head, log_in("deputy")].map(it => from_version(it, subject.read(it).0))
    statuses = simulate(only: [], () => tasks.map_index(2, i => {
      writers[i].put(subject.path, subject.bodies[i + 1]).status()
    }))

    expect statuses.sorted() == [204, 412]
  })
}

test "a mistyped query name is refused, and isn't taken for another question" with scenarios {
  with_server(() => {
    clerk = record_stepping_out()
    for (target, field) in [
      ("/voting-record?member=ann&positon=no", "positon"),
      ("/voting-record?membr=ann", "membr"),
      ("/participation?form=2030-01-01", "form"),
      ("/meetings?from=2027-01-01", "from"),
      ("/meetings/jan/floor?at=2027-01-05T19:20:00Z&motoin=pool", "motoin"),
    ] {
      expect is_bad_field(anonymous().get(target), field)
    }

    moved = correct_meeting(clerk, "{jan}?move_entries=true", date: "2027-01-06")
    expect is_bad_field(moved, "move_entries")
    expect anonymous().get(jan).text_at("date") == "2027-01-05"

    expect anonymous().get("/meetings?%6Cimit=1&").status() == 200
    expect anonymous().get("/healthz?probe=1").status() == 200
    expect anonymous().get("/closed-sessions?form=1").status() == 401
    expect anonymous().get("/nowhere?form=1").status() == 404
  })
}

// As README.md lists them. Every other route takes none.
table names_taken_by(route: Str) -> Str {
  "GET /meetings" or "GET /closed-sessions" => "cursor limit"
  "GET /meetings/:id/floor" or "GET /closed-sessions/:id/floor" => "at motion"
  "GET /participation"                      => "member from to"
  "GET /voting-record"                      => "member position from to cursor limit"
  "GET /decisive-votes"                     => "member from to cursor limit"
  "GET /agreement"                          => "member from to min_votes limit"
  else                                      => ""
}

// This asks the server for its routes, so it covers new ones too.
test "every route refuses each query name but its own, and then changes nothing" with scenarios {
  set_time_limit(120s)
  with_server(() => {
    clerk = set_up_council()
    record_two_days(clerk)
    (before, routes) = (public_pages(), scenarios.served_routes())
    expect routes.size > 30
    for (method, pattern) in routes.filter(it => it.1 != "/healthz") {
      path = pattern.replace(":id", "first").replace(":motion", "park").replace(":number", "6")
      for name in "at motion member position from to cursor limit min_votes id scope Limit".words() {
        reply = clerk.call(method, "{path}?{name}=", "")
        is_refused = is_bad_field(reply, name) and reply.text_at("error") == "unknown_name"
        expect is_refused != names_taken_by("{method} {pattern}").words().has(name)
      }
    }

    expect public_pages() == before
  })
}

const paged_lists = [
  "/meetings?", "/closed-sessions?", "/decisive-votes?", "/voting-record?member=ann&",
]

test "a cursor that's made up or cut short is refused, and a real one lasts" with scenarios {
  with_server(() => {
    clerk = record_stepping_out()
    for list in paged_lists { expect is_bad_field(clerk.get("{list}cursor=zzz"), "cursor") }

    record(clerk, "/meetings/feb", [], feb_2)
    first = anonymous().get("/meetings?limit=1&cursor=")
    expect first.text_at("meetings.0.id") == "feb"
    rest = "/meetings?limit=1&cursor={first.text_at("next")}"
    expect is_bad_field(anonymous().get(rest[..rest.size - 1]), "cursor")
    expect anonymous().get(rest).text_at("meetings.0.id") == "jan"

    expect clerk.delete("/meetings/feb").status() == 204
    kill()
    start([])
    expect anonymous().get(rest).text_at("meetings.0.id") == "jan"
  })
}

// The first meeting has the last date and id that there can be.
test "every list takes its own cursors, and none that's damaged or from the other archive"
    with scenarios {
  list = each(paged_lists)
  with_server(() => {
    clerk = set_up_council()
    entries = [arrive(at(19, 0), "ann bo cy"), propose(at(19, 1), "a"), poll(at(19, 2), "a", "ann")]
    ids: List<Text> = ["z".repeat(40), "b", "a"]
    for kind in ["/meetings", "/closed-sessions"] {
      for id in ids { record(clerk, "{kind}/{id}", entries) }
      expect move_to(clerk, "{kind}/{ids[0]}", "9999-12-31").status() == 204
    }

    other = if list == "/closed-sessions?" { "/meetings" } else { "/closed-sessions" }
    var wrong: List<Text> = [clerk.get("{other}?limit=1").text_at("next"), "%20"], cursor: Text = ""
    for id in ids {
      page = clerk.get("{list}limit=1&cursor={cursor}")
      expect page.text_at("meetings.0.id") == id
      if id == "a" { break }

      cursor = page.text_at("next")
      wrong.extend(["{cursor}A", "{cursor}="])
      for at in 0..cursor.size {
        (head, tail) = (cursor[..at], cursor[at + 1..])
        wrong.extend(["{head}{tail}", "{head}{Char(cursor[at] + 1)}{tail}"])
        if at > 0 { wrong.push(head) }
      }
    }

    for bad in wrong {
      expect is_bad_field(clerk.get("{list}cursor={bad}"), "cursor")
    }
  })
}

test "the server matches the model as entries, terms and meetings are corrected" (seed: u64)
    with scenarios {
  set_time_limit(120s)
  with_server(() => {
    var clerk = ModelClerk(log_in("head"), seed)
    for _ in 0..4 {
      for _ in 0..30 { clerk.write() }
      clerk.check_reads()
    }

    kill()
    start([])
    clerk.check_reads()
  })
}

test "only clerks see a closed session, and nothing done to it shows in public" with scenarios {
  with_server(() => {
    clerk = set_up_council()
    record_two_days(clerk)
    before = public_pages()

    // It has the same id as an open meeting.
    path = "/closed-sessions/first"
    record(clerk, path, [
      arrive(at(19, 0), "ann bo eve"),
      propose(at(19, 1), "a"),
      poll(at(19, 2), "a", "ann eve", "bo"),
    ])
    expect clerk.get("/closed-sessions").int_at("meetings.size") == 1
    expect clerk.get("{path}/votes/a").json_at("decisive") == `["ann","eve"]`
    expect anonymous().get("/closed-sessions").status() == 401
    for page in meeting_pages {
      expect clerk.get("{path}{page}").status() == 200
      expect anonymous().get("{path}{page}").status() == 401
    }

    expect public_pages() == before

    expect put_entry(clerk, path, 3, poll(at(19, 2), "a", "ann")).status() == 204
    expect correct_meeting(clerk, path, "Pay").status() == 204
    for number in [3, 2, 1] {
      expect clerk.delete("{path}/entries/{number}").status() == 204
    }

    expect clerk.delete(path).status() == 204
    expect public_pages() == before
  })
}

// This runs with the session and without it, and has a guest try every route, including new ones.
test "the public can't tell that a closed session took place" with scenarios {
  set_time_limit(5m)
  two_worlds.run(with_server, worlds => {
    clerk = set_up_council()
    record_two_days(clerk)
    _ = worlds.secretly(owner: clerk, outsiders: [anonymous()], () => {
      // Di's departure gives the session a warning.
      opening = [
        arrive(at(19, 0), "ann bo di eve"),
        leave(at(19, 1), "di"),
        propose(at(19, 1), "raise"),
      ]
      record(clerk, "/closed-sessions/pay", opening)
      expect clerk.get("/closed-sessions/pay").int_at("warnings.size") == 1

      post_entry(clerk, "/closed-sessions/pay", poll(at(19, 2), "raise", "ann eve", "bo"))
    })

    expect clerk.post("/meetings", meeting_body("later")).status() == 201
  })
}

fn post_arrival(clerk: TestClient, member: Str) -> Reply {
  post_entry(clerk.with_header("idempotency-key", member), jan, arrive(at(19, 0), member))
}

// Each run has a different fault, such as a crash, a power loss, a full disk or a failed sync.
test "whatever fails, an acknowledged entry is kept and a retry doesn't save it twice"
    with scenarios {
  with_server(() => {
    clerk = set_up_council()
    record(clerk, jan, [])
    names = ["ann", "bo", "cy"]
    replies = simulate(() => tasks.map_index(3, i => post_arrival(clerk, names[i])))

    saved = anonymous().get(jan_entries)
    for i, reply in replies {
      if reply.end is :status(201) { expect saved.contains("[\"{names[i]}\"]") }
    }

    numbers = tasks.map_index(3, i => post_arrival(clerk, names[i]).int_at("number"))
    expect numbers.sorted() == [1, 2, 3]
    expect anonymous().get(jan_entries).int_at("entries.size") == 3
  })
}

// The search below learns from this how to make a working request for each route.
fn set_up_clerk(name: Str) -> Customer {
  head = log_in("head")
  _ = add_clerk(head, name)
  clerk = log_in(name)
  for list in ["/meetings", "/closed-sessions"] {
    path = "{list}/{name}"
    record(clerk, path, [
      arrive(at(19, 0), "ann bo cy di"),
      propose(at(19, 1), "a"),
      recuse(at(19, 2), "a", "di"),
      poll(at(19, 3), "a", "ann bo", "cy"),
      leave(at(19, 4), "di"),
      propose(at(19, 6), "b"),
      propose(at(19, 6), "c"),
      calendar(at(19, 7), "b c"),
    ])

    _ = put_entry(clerk, path, 5, leave(at(19, 5), "cy"))
    _ = correct_meeting(clerk, path, "Budget")
    record(clerk, "{path}-empty", [])
  }

  Customer { people: [head, clerk] }
}

fn with_council(scene: fn()) {
  with_server(() => {
    _ = set_up_council()
    scene()
  })
}

test "no sequence of requests breaks a rule, or gets a 500" (seed: request_search.Seed)
    with scenarios {
  set_time_limit(5m)

  // The search can't replay a change of password, since the old one no longer works.
  request_search.run(with_council, seed, set_up_clerk, except: ["POST /password"])
}

test "only a clerk can use a route that writes" with scenarios {
  with_server(() => {
    record_two_days(set_up_council())
    var routes: List<(Text, Text)> = [
      ("POST", "/members"),
      ("PUT", "/members/ann"),
      ("POST", "/rulebooks"),
    ]
    for list in ["/meetings", "/closed-sessions"] {
      routes.extend([("POST", "{list}"), ("POST", "{list}/first/entries")])
      for method in ["PUT", "DELETE"] {
        routes.extend([("{method}", "{list}/first"), ("{method}", "{list}/first/entries/1")])
      }
    }

    forger = anonymous().with_header("authorization", "Bearer made-up")
    for (method, path) in routes {
      for client in [anonymous(), forger] {
        expect client.call(method, path, "\{}").status() == 401
      }
    }
  })
}
