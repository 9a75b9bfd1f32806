// These tests run the real server on a simulated network, disk and clock.
import tasks
import server/access_test { Customer }
import server/request_search
import server/scenarios { Reply, TestClient, anonymous, kill, start }
import server/two_worlds
import ./model_clerk { ModelClerk }
import ./samples { arrive, at, calendar, leave, poll, propose, recuse }
import ./scenes/readings { meeting_pages, public_pages, results, warnings_of_c }
import ./scenes/records {
  all_six, feb_2, record_leaving_a_closed_session, record_motions_awaiting_votes,
  record_three_monthly_meetings, record_two_days, set_up_council,
}
import ./scenes/requests {
  add_clerk, add_entries, correct_meeting, jan, jan_entries, log_in, meeting_body, post_entry,
  put_entry, record, with_server,
}

const cy_at_park = `{"member":"cy","meeting":"jan","motion":"park"}`

test "a clerk is warned of a vote that counts someone who left a closed session" with scenarios {
  with_server(() => {
    clerk = record_leaving_a_closed_session()
    expect warnings_of_c(clerk) == "[{cy_at_park}]"
    stranger = anonymous().get("/closed-sessions/c")
    expect stranger.status() == 401 and not stranger.contains("park")
    meeting = anonymous().get(jan)
    expect meeting.text_at("votes.0.outcome") == "carried"
      and meeting.json_at("votes.0.flags") == "[]"
    expect not meeting.contains("warnings")

    add_entries(clerk, jan, [leave(at(19, 45), "cy")])
    expect warnings_of_c(clerk) == "[]"
    vote = anonymous().get("/meetings/jan/votes/park")
    expect vote.text_at("outcome") == "void"
    expect vote.json_at("flags") == `["no_quorum","wrongly_declared"]`
  })
}

test "a ballot or a roll call shows that a member came back from a closed session" with scenarios {
  with_server(() => {
    clerk = record_leaving_a_closed_session()
    add_entries(clerk, "/closed-sessions/c", [leave(at(20, 0), "ann bo")])
    expect warnings_of_c(clerk) == "[{cy_at_park}]"

    add_entries(clerk, jan, [arrive(at(20, 0), "cy")])
    expect warnings_of_c(clerk) == "[]"
    expect anonymous().get("/meetings/jan/votes/park").text_at("outcome") == "carried"
  })
}

test "a member's warnings end with the first vote that names them" with scenarios {
  with_server(() => {
    clerk = record_leaving_a_closed_session()
    add_entries(clerk, jan, [
      propose(at(20, 16), "road"),
      propose(at(20, 16), "pool"),
      propose(at(20, 16), "zoo"),
      poll(at(20, 20), "road", "ann"),
      poll(at(20, 25), "pool", "ann", "cy"),
      poll(at(20, 30), "zoo", "ann"),
    ])

    expect warnings_of_c(clerk) == "[{cy_at_park},{cy_at_park.replace("park", "road")}]"
  })
}

test "a presumed ballot doesn't clear a closed session's warnings" with scenarios {
  with_server(() => {
    clerk = record_motions_awaiting_votes()
    session = [arrive(at(19, 10), "ann eve"), leave(at(19, 20), "eve")]
    record(clerk, "/closed-sessions/c", session)
    add_entries(clerk, jan, [calendar(at(19, 30), "road park")])
    expect results(anonymous())
      == ["road", "park"].map(id => "{id} carried 5,0,0,0,2 presumed:5 flags:[] decisive:[]")
    expect warnings_of_c(clerk)
      == `[{"member":"eve","meeting":"jan","motion":"park"},`
        + `{"member":"eve","meeting":"jan","motion":"road"}]`

    named = calendar(at(19, 30), "road park", abstaining: "eve")
    expect put_entry(clerk, jan, 7, named).status() == 204
    expect warnings_of_c(clerk) == "[]"
  })
}

test "a closed session is in nobody's voting record, even when a clerk reads it" with scenarios {
  with_server(() => {
    clerk = record_three_monthly_meetings()
    paths = all_six.words().map(member => "/voting-record?member={member}")
    before = paths.map(path => anonymous().get(path).body)
    session = [
      arrive(at(20, 0, on: feb_2), all_six),
      propose(at(20, 5, on: feb_2), "pay"),
      poll(at(20, 30, on: feb_2), "pay", all_six),
    ]

    record(clerk, "/closed-sessions/c", session, feb_2)
    for reader in [anonymous(), clerk] { expect paths.map(path => reader.get(path).body) == before }
  })
}

test "the server matches the model as entries, terms and meetings are corrected" (seed: u64)
    with scenarios {
  set_time_limit(120s)
  with_server(() => {
    var clerk = ModelClerk(log_in("head"), seed)
    for _ in 0..4 {
      for _ in 0..30 { clerk.write() }
      clerk.check_reads()
    }

    kill()
    start([])
    clerk.check_reads()
  })
}

test "only clerks see a closed session, and nothing done to it shows in public" with scenarios {
  with_server(() => {
    clerk = set_up_council()
    record_two_days(clerk)
    before = public_pages()

    // It has the same id as an open meeting.
    path = "/closed-sessions/first"
    record(clerk, path, [
      arrive(at(19, 0), "ann bo eve"),
      propose(at(19, 1), "a"),
      poll(at(19, 2), "a", "ann eve", "bo"),
    ])
    expect clerk.get("/closed-sessions").int_at("meetings.size") == 1
    expect clerk.get("{path}/votes/a").json_at("decisive") == `["ann","eve"]`
    expect anonymous().get("/closed-sessions").status() == 401
    for page in meeting_pages {
      expect clerk.get("{path}{page}").status() == 200
      expect anonymous().get("{path}{page}").status() == 401
    }

    expect public_pages() == before

    expect put_entry(clerk, path, 3, poll(at(19, 2), "a", "ann")).status() == 204
    expect correct_meeting(clerk, path, "Pay").status() == 204
    for number in [3, 2, 1] {
      expect clerk.delete("{path}/entries/{number}").status() == 204
    }

    expect clerk.delete(path).status() == 204
    expect public_pages() == before
  })
}

// This runs with the session and without it, and has a guest try every route, including new ones.
test "the public can't tell that a closed session took place" with scenarios {
  set_time_limit(5m)
  two_worlds.run(with_server, worlds => {
    clerk = set_up_council()
    record_two_days(clerk)
    _ = worlds.secretly(owner: clerk, outsiders: [anonymous()], () => {
      // Di's departure gives the session a warning.
      opening = [
        arrive(at(19, 0), "ann bo di eve"),
        leave(at(19, 1), "di"),
        propose(at(19, 1), "raise"),
      ]
      record(clerk, "/closed-sessions/pay", opening)
      expect clerk.get("/closed-sessions/pay").int_at("warnings.size") == 1

      post_entry(clerk, "/closed-sessions/pay", poll(at(19, 2), "raise", "ann eve", "bo"))
    })

    expect clerk.post("/meetings", meeting_body("later")).status() == 201
  })
}

fn post_arrival(clerk: TestClient, member: Str) -> Reply {
  post_entry(clerk.with_header("idempotency-key", member), jan, arrive(at(19, 0), member))
}

// Each run has a different fault, such as a crash, a power loss, a full disk or a failed sync.
test "whatever fails, an acknowledged entry is kept and a retry doesn't save it twice"
    with scenarios {
  with_server(() => {
    clerk = set_up_council()
    record(clerk, jan, [])
    names = ["ann", "bo", "cy"]
    replies = simulate(() => tasks.map_index(3, i => post_arrival(clerk, names[i])))

    saved = anonymous().get(jan_entries)
    for i, reply in replies {
      if reply.end is :status(201) { expect saved.contains("[\"{names[i]}\"]") }
    }

    numbers = tasks.map_index(3, i => post_arrival(clerk, names[i]).int_at("number"))
    expect numbers.sorted() == [1, 2, 3]
    expect anonymous().get(jan_entries).int_at("entries.size") == 3
  })
}

// The search below learns from this how to make a working request for each route.
fn set_up_clerk(name: Str) -> Customer {
  head = log_in("head")
  _ = add_clerk(head, name)
  clerk = log_in(name)
  for list in ["/meetings", "/closed-sessions"] {
    path = "{list}/{name}"
    record(clerk, path, [
      arrive(at(19, 0), "ann bo cy di"),
      propose(at(19, 1), "a"),
      recuse(at(19, 2), "a", "di"),
      poll(at(19, 3), "a", "ann bo", "cy"),
      leave(at(19, 4), "di"),
      propose(at(19, 6), "b"),
      propose(at(19, 6), "c"),
      calendar(at(19, 7), "b c"),
    ])

    _ = put_entry(clerk, path, 5, leave(at(19, 5), "cy"))
    _ = correct_meeting(clerk, path, "Budget")
    record(clerk, "{path}-empty", [])
  }

  Customer { people: [head, clerk] }
}

fn with_council(scene: fn()) {
  with_server(() => {
    _ = set_up_council()
    scene()
  })
}

test "no sequence of requests breaks a rule, or gets a 500" (seed: request_search.Seed)
    with scenarios {
  set_time_limit(5m)

  // The search can't replay a change of password, since the old one no longer works.
  request_search.run(with_council, seed, set_up_clerk, except: ["POST /password"])
}

test "only a clerk can use a route that writes" with scenarios {
  with_server(() => {
    record_two_days(set_up_council())
    var routes: List<(Text, Text)> = [
      ("POST", "/members"),
      ("PUT", "/members/ann"),
      ("POST", "/rulebooks"),
    ]
    for list in ["/meetings", "/closed-sessions"] {
      routes.extend([("POST", "{list}"), ("POST", "{list}/first/entries")])
      for method in ["PUT", "DELETE"] {
        routes.extend([("{method}", "{list}/first"), ("{method}", "{list}/first/entries/1")])
      }
    }

    forger = anonymous().with_header("authorization", "Bearer made-up")
    for (method, path) in routes {
      for client in [anonymous(), forger] {
        expect client.call(method, path, "\{}").status() == 401
      }
    }
  })
}
