// These tests run the real server on a simulated network, disk and clock.
import tasks
import server/access_test { Customer }
import server/request_search
import server/scenarios { Reply, TestClient, anonymous, kill, start }
import server/two_worlds
import ./model_clerk { ModelClerk }
import ./samples { arrive, at, calendar, leave, poll, propose, recuse }
import ./scenes/readings {
  is_bad_field, meeting_pages, positions, public_pages, results, voting_record, warnings_of_c,
}
import ./scenes/records {
  all_six, feb_2, record_leaving_a_closed_session, record_motions_awaiting_votes,
  record_stepping_out, record_three_monthly_meetings, record_two_days, set_up_council,
}
import ./scenes/requests {
  add_clerk, add_entries, correct_meeting, jan, jan_entries, log_in, meeting_body, move_to,
  post_entry, put_entry, record, with_server,
}

test "meetings are listed in pages, with the latest first" with scenarios {
  with_server(() => {
    clerk = set_up_council()
    for (id, date) in [("a", "2026-05-01"), ("b", "2026-07-01"), ("c", "2026-06-01")] {
      expect clerk.post("/meetings", meeting_body(id, date)).status() == 201
    }

    first = anonymous().get("/meetings?limit=2")
    expect first.text_at("meetings.0.id") == "b" and first.text_at("meetings.1.id") == "c"
    rest = anonymous().get("/meetings?cursor={first.text_at("next")}")
    expect rest.int_at("meetings.size") == 1 and rest.text_at("meetings.0.id") == "a"
  })
}

test "the public reads each member's participation, over any period" with scenarios {
  with_server(() => {
    record_two_days(set_up_council())
    expect anonymous().get("/meetings/first").text_at("attendance.eve") == "missed"
    expect anonymous().get("/participation").int_at("members.size") == 5
    expect anonymous().get("/participation?member=di").json_at("members")
      == `[{"member":"di","name":"Councillor di","meetings":{"attended":2,"recused":0,"missed":0},`
        + `"votes":{"yes":1,"no":1,"abstaining":0,"recused":1,"absent":0},`
        + `"presumed":{"yes":0,"no":0},"percent_present":100.0,"decisive":0}]`

    for (period, absences) in [("", 3), ("from=2027-01-06", 1), ("to=2027-01-05", 2)] {
      expect anonymous().get("/participation?{period}").int_at("members.4.votes.absent") == absences
    }

    expect anonymous().get("/participation?member=zed").status() == 404
    expect anonymous().get("/participation?from=2027-01-06&to=2027-01-05").status() == 400
  })
}

test "the public finds the votes in which one member was decisive" with scenarios {
  with_server(() => {
    clerk = set_up_council()
    record_two_days(clerk)
    record(clerk, "/meetings/tied", [
      arrive(at(19, 0), "ann cy di"),
      propose(at(19, 1), "a"),
      poll(at(19, 2), "a", "ann", "cy"),
    ])

    first = anonymous().get("/decisive-votes?limit=1")
    expect first.json_at("meetings.0.votes.0.decisive") == `["cy","di"]`
    rest = anonymous().get("/decisive-votes?cursor={first.text_at("next")}")
    expect rest.int_at("meetings.size") == 1 and rest.int_at("meetings.0.votes.size") == 1
    expect rest.text_at("meetings.0.votes.0.motion") == "park"

    expect anonymous().get("/decisive-votes?member=bo").text_at("meetings.0.id") == "first"
    expect anonymous().get("/decisive-votes?member=eve").json_at("meetings") == "[]"
    expect anonymous().get("/decisive-votes?from=2027-01-06").json_at("meetings") == "[]"
  })
}

test "the public sees which members tend to agree on contested questions" with scenarios {
  with_server(() => {
    record_two_days(set_up_council())
    best = anonymous().get("/agreement?limit=1")
    expect best.int_at("contested_votes") == 2 and best.int_at("matching_pairs") == 6
    expect best.json_at("pairs")
      == `[{"members":["bo","di"],"agreed":1,"disagreed":0,"percent_agreed":100.0}]`

    expect anonymous().get("/agreement?member=cy&min_votes=2").json_at("pairs")
      == `[{"members":["bo","cy"],"agreed":1,"disagreed":1,"percent_agreed":50.0},`
        + `{"members":["ann","cy"],"agreed":0,"disagreed":2,"percent_agreed":0.0}]`
    expect anonymous().get("/agreement?member=bo").int_at("pairs.size") == 3
    expect anonymous().get("/agreement?to=2027-01-05").int_at("matching_pairs") == 3
  })
}

const cy_at_park = `{"member":"cy","meeting":"jan","motion":"park"}`

test "a clerk is warned of a vote that counts someone who left a closed session" with scenarios {
  with_server(() => {
    clerk = record_leaving_a_closed_session()
    expect warnings_of_c(clerk) == "[{cy_at_park}]"
    stranger = anonymous().get("/closed-sessions/c")
    expect stranger.status() == 401 and not stranger.contains("park")
    meeting = anonymous().get(jan)
    expect meeting.text_at("votes.0.outcome") == "carried"
      and meeting.json_at("votes.0.flags") == "[]"
    expect not meeting.contains("warnings")

    add_entries(clerk, jan, [leave(at(19, 45), "cy")])
    expect warnings_of_c(clerk) == "[]"
    vote = anonymous().get("/meetings/jan/votes/park")
    expect vote.text_at("outcome") == "void"
    expect vote.json_at("flags") == `["no_quorum","wrongly_declared"]`
  })
}

test "a ballot or a roll call shows that a member came back from a closed session" with scenarios {
  with_server(() => {
    clerk = record_leaving_a_closed_session()
    add_entries(clerk, "/closed-sessions/c", [leave(at(20, 0), "ann bo")])
    expect warnings_of_c(clerk) == "[{cy_at_park}]"

    add_entries(clerk, jan, [arrive(at(20, 0), "cy")])
    expect warnings_of_c(clerk) == "[]"
    expect anonymous().get("/meetings/jan/votes/park").text_at("outcome") == "carried"
  })
}

test "a member's warnings end with the first vote that names them" with scenarios {
  with_server(() => {
    clerk = record_leaving_a_closed_session()
    add_entries(clerk, jan, [
      propose(at(20, 16), "road"),
      propose(at(20, 16), "pool"),
      propose(at(20, 16), "zoo"),
      poll(at(20, 20), "road", "ann"),
      poll(at(20, 25), "pool", "ann", "cy"),
      poll(at(20, 30), "zoo", "ann"),
    ])

    expect warnings_of_c(clerk) == "[{cy_at_park},{cy_at_park.replace("park", "road")}]"
  })
}

test "a presumed ballot doesn't clear a closed session's warnings" with scenarios {
  with_server(() => {
    clerk = record_motions_awaiting_votes()
    session = [arrive(at(19, 10), "ann eve"), leave(at(19, 20), "eve")]
    record(clerk, "/closed-sessions/c", session)
    add_entries(clerk, jan, [calendar(at(19, 30), "road park")])
    expect results(anonymous())
      == ["road", "park"].map(id => "{id} carried 5,0,0,0,2 presumed:5 flags:[] decisive:[]")
    expect warnings_of_c(clerk)
      == `[{"member":"eve","meeting":"jan","motion":"park"},`
        + `{"member":"eve","meeting":"jan","motion":"road"}]`

    named = calendar(at(19, 30), "road park", abstaining: "eve")
    expect put_entry(clerk, jan, 7, named).status() == 204
    expect warnings_of_c(clerk) == "[]"
  })
}

const empty_record = `{"meetings":[]}`

test "anyone reads how one member voted, with the latest meeting first" with scenarios {
  with_server(() => {
    _ = record_three_monthly_meetings()
    expect voting_record("member=ann").body
      == `{"meetings":[{"id":"mar","title":"Meeting mar","date":"2027-03-02","votes":[`
        + `{"motion":"bus","title":"On bus","at":"2027-03-02T19:30:00.000Z",`
        + `"outcome":"carried","flags":[],"position":"no"}]},`
        + `{"id":"feb","title":"Meeting feb","date":"2027-02-02","votes":[`
        + `{"motion":"levy","title":"On levy","at":"2027-02-02T19:30:00.000Z",`
        + `"outcome":"void","flags":["no_quorum"],"position":"yes"}]},`
        + `{"id":"jan","title":"Meeting jan","date":"2027-01-05","votes":[`
        + `{"motion":"park","title":"On park","at":"2027-01-05T19:30:00.000Z",`
        + `"outcome":"carried","flags":[],"position":"yes"},`
        + `{"motion":"road","title":"On road","at":"2027-01-05T19:40:00.000Z",`
        + `"outcome":"failed","flags":[],"position":"yes"},`
        + `{"motion":"pool","title":"On pool","at":"2027-01-05T19:40:00.000Z",`
        + `"outcome":"failed","flags":[],"position":"yes"}]}]}`

    expect positions(voting_record("member=di"))
      == ["mar: bus yes", "feb: levy absent", "jan: park recused, road abstaining, pool abstaining"]
    expect anonymous().get("/participation?member=di").json_at("members.0.votes")
      == `{"yes":1,"no":0,"abstaining":2,"recused":1,"absent":1}`
  })
}

test "a voting record covers the member's time in office, within the dates asked for"
    with scenarios {
  with_server(() => {
    _ = record_three_monthly_meetings()
    expect positions(voting_record("member=fay")) == ["mar: bus yes", "feb: levy yes"]
    expect voting_record("member=fay&to=2027-01-31").body == empty_record
    expect positions(voting_record("member=fay&from=2027-02-02&to=2027-02-02")) == ["feb: levy yes"]
    expect voting_record("member=fay&from=&to=&cursor=&limit=2").body
      == voting_record("member=fay").body
  })
}

test "a voting record can keep just the votes in which the member had one position" with scenarios {
  with_server(() => {
    _ = record_three_monthly_meetings()
    expect positions(voting_record("member=di&position=yes")) == ["mar: bus yes"]
    expect voting_record("member=di&position=no").body == empty_record
    expect positions(voting_record("member=di&position=abstaining"))
      == ["jan: road abstaining, pool abstaining"]
    expect positions(voting_record("member=di&position=recused")) == ["jan: park recused"]
    expect positions(voting_record("member=di&position=absent")) == ["feb: levy absent"]

    for position in ["maybe", "Yes", ""] {
      refused = voting_record("member=ann&position={position}")
      expect refused.status() == 400 and refused.text_at("field") == "position"
    }
  })
}

test "a meeting with no vote to list takes no room on a page of a voting record" with scenarios {
  with_server(() => {
    _ = record_three_monthly_meetings()
    query = "member=bo&position=no&limit=1"
    first = voting_record(query)
    expect positions(first) == ["feb: levy no"]
    rest = voting_record("{query}&cursor={first.text_at("next")}")
    expect positions(rest) == ["jan: road no, pool no"] and not rest.contains(`"next"`)

    // There are earlier meetings, but they'd make an empty page.
    only = voting_record("member=ann&position=no&limit=1")
    expect positions(only) == ["mar: bus no"] and not only.contains(`"next"`)
  })
}

test "meetings that share a date are paged in a voting record as in decisive votes" with scenarios {
  path = each("/voting-record", "/decisive-votes")
  with_server(() => {
    clerk = set_up_council()
    entries = [arrive(at(19, 0), "ann bo cy"), propose(at(19, 1), "a"), poll(at(19, 2), "a", "ann")]
    for id in ["b", "c", "a"] { record(clerk, "/meetings/{id}", entries) }

    first = anonymous().get("{path}?member=ann&limit=2")
    expect first.text_at("meetings.0.id") == "c" and first.text_at("meetings.1.id") == "b"
    rest = anonymous().get("{path}?member=ann&cursor={first.text_at("next")}")
    expect rest.int_at("meetings.size") == 1 and rest.text_at("meetings.0.id") == "a"
  })
}

test "a closed session is in nobody's voting record, even when a clerk reads it" with scenarios {
  with_server(() => {
    clerk = record_three_monthly_meetings()
    paths = all_six.words().map(member => "/voting-record?member={member}")
    before = paths.map(path => anonymous().get(path).body)
    session = [
      arrive(at(20, 0, on: feb_2), all_six),
      propose(at(20, 5, on: feb_2), "pay"),
      poll(at(20, 30, on: feb_2), "pay", all_six),
    ]

    record(clerk, "/closed-sessions/c", session, feb_2)
    for reader in [anonymous(), clerk] { expect paths.map(path => reader.get(path).body) == before }
  })
}

test "a voting record needs a known member, who needn't have served" with scenarios {
  with_server(() => {
    clerk = record_three_monthly_meetings()
    for query in ["", "member=", "member=Ann", "member=ann&limit=201", "member=ann&limit=0"] {
      expect voting_record(query).status() == 400
    }

    backward = voting_record("member=ann&from=2027-03-01&to=2027-02-01")
    expect backward.status() == 400 and backward.text_at("error") == "bad_period"
    expect voting_record("member=zed").status() == 404

    expect clerk.post("/members", `{"id":"gus","name":"Gus","terms":[]}`).status() == 201
    gus = voting_record("member=gus")
    expect gus.status() == 200 and gus.body == empty_record
  })
}

test "a voting record marks a presumed ballot, and no other" with scenarios {
  with_server(() => {
    clerk = record_motions_awaiting_votes()
    add_entries(clerk, jan, [
      poll(at(19, 30), "pool", "bo", "cy", method: :voice, declared: :carried),
    ])
    for (member, ending) in [
      ("ann", `"position":"yes","is_presumed":true}`),
      ("bo", `"position":"yes"}`),
      ("cy", `"position":"no"}`),
      ("di", `"position":"recused"}`),
      ("fay", `"position":"absent"}`),
    ] {
      expect voting_record("member={member}").json_at("meetings.0.votes.0").ends_with(ending)
    }

    expect voting_record("member=ann&position=yes").body == voting_record("member=ann").body
  })
}

test "a mistyped query name is refused, and isn't taken for another question" with scenarios {
  with_server(() => {
    clerk = record_stepping_out()
    for (target, field) in [
      ("/voting-record?member=ann&positon=no", "positon"),
      ("/voting-record?membr=ann", "membr"),
      ("/participation?form=2030-01-01", "form"),
      ("/meetings?from=2027-01-01", "from"),
      ("/meetings/jan/floor?at=2027-01-05T19:20:00Z&motoin=pool", "motoin"),
    ] {
      expect is_bad_field(anonymous().get(target), field)
    }

    moved = correct_meeting(clerk, "{jan}?move_entries=true", date: "2027-01-06")
    expect is_bad_field(moved, "move_entries")
    expect anonymous().get(jan).text_at("date") == "2027-01-05"

    expect anonymous().get("/meetings?%6Cimit=1&").status() == 200
    expect anonymous().get("/healthz?probe=1").status() == 200
    expect anonymous().get("/closed-sessions?form=1").status() == 401
    expect anonymous().get("/nowhere?form=1").status() == 404
  })
}

// As README.md lists them. Every other route takes none.
table names_taken_by(route: Str) -> Str {
  "GET /meetings" or "GET /closed-sessions" => "cursor limit"
  "GET /meetings/:id/floor" or "GET /closed-sessions/:id/floor" => "at motion"
  "GET /participation"                      => "member from to"
  "GET /voting-record"                      => "member position from to cursor limit"
  "GET /decisive-votes"                     => "member from to cursor limit"
  "GET /agreement"                          => "member from to min_votes limit"
  else                                      => ""
}

// This asks the server for its routes, so it covers new ones too.
test "every route refuses each query name but its own, and then changes nothing" with scenarios {
  set_time_limit(120s)
  with_server(() => {
    clerk = set_up_council()
    record_two_days(clerk)
    (before, routes) = (public_pages(), scenarios.served_routes())
    expect routes.size > 30
    for (method, pattern) in routes.filter(it => it.1 != "/healthz") {
      path = pattern.replace(":id", "first").replace(":motion", "park").replace(":number", "6")
      for name in "at motion member position from to cursor limit min_votes id scope Limit".words() {
        reply = clerk.call(method, "{path}?{name}=", "")
        is_refused = is_bad_field(reply, name) and reply.text_at("error") == "unknown_name"
        expect is_refused != names_taken_by("{method} {pattern}").words().has(name)
      }
    }

    expect public_pages() == before
  })
}

const paged_lists = [
  "/meetings?", "/closed-sessions?", "/decisive-votes?", "/voting-record?member=ann&",
]

test "a cursor that's made up or cut short is refused, and a real one lasts" with scenarios {
  with_server(() => {
    clerk = record_stepping_out()
    for list in paged_lists { expect is_bad_field(clerk.get("{list}cursor=zzz"), "cursor") }

    record(clerk, "/meetings/feb", [], feb_2)
    first = anonymous().get("/meetings?limit=1&cursor=")
    expect first.text_at("meetings.0.id") == "feb"
    rest = "/meetings?limit=1&cursor={first.text_at("next")}"
    expect is_bad_field(anonymous().get(rest[..rest.size - 1]), "cursor")
    expect anonymous().get(rest).text_at("meetings.0.id") == "jan"

    expect clerk.delete("/meetings/feb").status() == 204
    kill()
    start([])
    expect anonymous().get(rest).text_at("meetings.0.id") == "jan"
  })
}

// The first meeting has the last date and id that there can be.
test "every list takes its own cursors, and none that's damaged or from the other archive"
    with scenarios {
  list = each(paged_lists)
  with_server(() => {
    clerk = set_up_council()
    entries = [arrive(at(19, 0), "ann bo cy"), propose(at(19, 1), "a"), poll(at(19, 2), "a", "ann")]
    ids: List<Text> = ["z".repeat(40), "b", "a"]
    for kind in ["/meetings", "/closed-sessions"] {
      for id in ids { record(clerk, "{kind}/{id}", entries) }
      expect move_to(clerk, "{kind}/{ids[0]}", "9999-12-31").status() == 204
    }

    other = if list == "/closed-sessions?" { "/meetings" } else { "/closed-sessions" }
    var wrong: List<Text> = [clerk.get("{other}?limit=1").text_at("next"), "%20"], cursor: Text = ""
    for id in ids {
      page = clerk.get("{list}limit=1&cursor={cursor}")
      expect page.text_at("meetings.0.id") == id
      if id == "a" { break }

      cursor = page.text_at("next")
      wrong.extend(["{cursor}A", "{cursor}="])
      for at in 0..cursor.size {
        (head, tail) = (cursor[..at], cursor[at + 1..])
        wrong.extend(["{head}{tail}", "{head}{Char(cursor[at] + 1)}{tail}"])
        if at > 0 { wrong.push(head) }
      }
    }

    for bad in wrong {
      expect is_bad_field(clerk.get("{list}cursor={bad}"), "cursor")
    }
  })
}

test "the server matches the model as entries, terms and meetings are corrected" (seed: u64)
    with scenarios {
  set_time_limit(120s)
  with_server(() => {
    var clerk = ModelClerk(log_in("head"), seed)
    for _ in 0..4 {
      for _ in 0..30 { clerk.write() }
      clerk.check_reads()
    }

    kill()
    start([])
    clerk.check_reads()
  })
}

test "only clerks see a closed session, and nothing done to it shows in public" with scenarios {
  with_server(() => {
    clerk = set_up_council()
    record_two_days(clerk)
    before = public_pages()

    // It has the same id as an open meeting.
    path = "/closed-sessions/first"
    record(clerk, path, [
      arrive(at(19, 0), "ann bo eve"),
      propose(at(19, 1), "a"),
      poll(at(19, 2), "a", "ann eve", "bo"),
    ])
    expect clerk.get("/closed-sessions").int_at("meetings.size") == 1
    expect clerk.get("{path}/votes/a").json_at("decisive") == `["ann","eve"]`
    expect anonymous().get("/closed-sessions").status() == 401
    for page in meeting_pages {
      expect clerk.get("{path}{page}").status() == 200
      expect anonymous().get("{path}{page}").status() == 401
    }

    expect public_pages() == before

    expect put_entry(clerk, path, 3, poll(at(19, 2), "a", "ann")).status() == 204
    expect correct_meeting(clerk, path, "Pay").status() == 204
    for number in [3, 2, 1] {
      expect clerk.delete("{path}/entries/{number}").status() == 204
    }

    expect clerk.delete(path).status() == 204
    expect public_pages() == before
  })
}

// This runs with the session and without it, and has a guest try every route, including new ones.
test "the public can't tell that a closed session took place" with scenarios {
  set_time_limit(5m)
  two_worlds.run(with_server, worlds => {
    clerk = set_up_council()
    record_two_days(clerk)
    _ = worlds.secretly(owner: clerk, outsiders: [anonymous()], () => {
      // Di's departure gives the session a warning.
      opening = [
        arrive(at(19, 0), "ann bo di eve"),
        leave(at(19, 1), "di"),
        propose(at(19, 1), "raise"),
      ]
      record(clerk, "/closed-sessions/pay", opening)
      expect clerk.get("/closed-sessions/pay").int_at("warnings.size") == 1

      post_entry(clerk, "/closed-sessions/pay", poll(at(19, 2), "raise", "ann eve", "bo"))
    })

    expect clerk.post("/meetings", meeting_body("later")).status() == 201
  })
}

fn post_arrival(clerk: TestClient, member: Str) -> Reply {
  post_entry(clerk.with_header("idempotency-key", member), jan, arrive(at(19, 0), member))
}

// Each run has a different fault, such as a crash, a power loss, a full disk or a failed sync.
test "whatever fails, an acknowledged entry is kept and a retry doesn't save it twice"
    with scenarios {
  with_server(() => {
    clerk = set_up_council()
    record(clerk, jan, [])
    names = ["ann", "bo", "cy"]
    replies = simulate(() => tasks.map_index(3, i => post_arrival(clerk, names[i])))

    saved = anonymous().get(jan_entries)
    for i, reply in replies {
      if reply.end is :status(201) { expect saved.contains("[\"{names[i]}\"]") }
    }

    numbers = tasks.map_index(3, i => post_arrival(clerk, names[i]).int_at("number"))
    expect numbers.sorted() == [1, 2, 3]
    expect anonymous().get(jan_entries).int_at("entries.size") == 3
  })
}

// The search below learns from this how to make a working request for each route.
fn set_up_clerk(name: Str) -> Customer {
  head = log_in("head")
  _ = add_clerk(head, name)
  clerk = log_in(name)
  for list in ["/meetings", "/closed-sessions"] {
    path = "{list}/{name}"
    record(clerk, path, [
      arrive(at(19, 0), "ann bo cy di"),
      propose(at(19, 1), "a"),
      recuse(at(19, 2), "a", "di"),
      poll(at(19, 3), "a", "ann bo", "cy"),
      leave(at(19, 4), "di"),
      propose(at(19, 6), "b"),
      propose(at(19, 6), "c"),
      calendar(at(19, 7), "b c"),
    ])

    _ = put_entry(clerk, path, 5, leave(at(19, 5), "cy"))
    _ = correct_meeting(clerk, path, "Budget")
    record(clerk, "{path}-empty", [])
  }

  Customer { people: [head, clerk] }
}

fn with_council(scene: fn()) {
  with_server(() => {
    _ = set_up_council()
    scene()
  })
}

test "no sequence of requests breaks a rule, or gets a 500" (seed: request_search.Seed)
    with scenarios {
  set_time_limit(5m)

  // The search can't replay a change of password, since the old one no longer works.
  request_search.run(with_council, seed, set_up_clerk, except: ["POST /password"])
}

test "only a clerk can use a route that writes" with scenarios {
  with_server(() => {
    record_two_days(set_up_council())
    var routes: List<(Text, Text)> = [
      ("POST", "/members"),
      ("PUT", "/members/ann"),
      ("POST", "/rulebooks"),
    ]
    for list in ["/meetings", "/closed-sessions"] {
      routes.extend([("POST", "{list}"), ("POST", "{list}/first/entries")])
      for method in ["PUT", "DELETE"] {
        routes.extend([("{method}", "{list}/first"), ("{method}", "{list}/first/entries/1")])
      }
    }

    forger = anonymous().with_header("authorization", "Bearer made-up")
    for (method, path) in routes {
      for client in [anonymous(), forger] {
        expect client.call(method, path, "\{}").status() == 401
      }
    }
  })
}
