// These tests run the real server on a simulated network, disk and clock. The ones here try it as
// a whole, and scenes/ has a file for each subject.
import tasks
import server/access_test { Customer }
import server/request_search
import server/scenarios { Reply, TestClient, anonymous, kill, start }
import ./model_clerk { ModelClerk }
import ./samples { arrive, at, calendar, leave, poll, propose, recuse }
import ./scenes/records { record_two_days, set_up_council }
import ./scenes/requests {
  add_clerk, correct_meeting, jan, jan_entries, log_in, post_entry, put_entry, record, with_server,
}

with scenarios

test "the server matches the model as entries, terms and meetings are corrected" (seed: u64) {
  set_time_limit(120s)
  with_server(() => {
    var clerk = ModelClerk(log_in("head"), seed)
    for _ in 0..4 {
      for _ in 0..30 { clerk.write() }
      clerk.check_reads()
    }

    kill()
    start([])
    clerk.check_reads()
  })
}

fn post_arrival(clerk: TestClient, member: Str) -> Reply {
  post_entry(clerk.with_header("idempotency-key", member), jan, arrive(at(19, 0), member))
}

// Each run has a different fault, such as a crash, a power loss, a full disk or a failed sync.
test "whatever fails, an acknowledged entry is kept and a retry doesn't save it twice" {
  with_server(() => {
    clerk = set_up_council()
    record(clerk, jan, [])
    names = ["ann", "bo", "cy"]
    replies = simulate(() => tasks.map_index(3, i => post_arrival(clerk, names[i])))

    saved = anonymous().get(jan_entries)
    for i, reply in replies {
      if reply.end is :status(201) { expect saved.contains("[\"{names[i]}\"]") }
    }

    numbers = tasks.map_index(3, i => post_arrival(clerk, names[i]).int_at("number"))
    expect numbers.sorted() == [1, 2, 3]
    expect anonymous().get(jan_entries).int_at("entries.size") == 3
  })
}

// The search below learns from this how to make a working request for each route.
fn set_up_clerk(name: Str) -> Customer {
  head = log_in("head")
  _ = add_clerk(head, name)
  clerk = log_in(name)
  for list in ["/meetings", "/closed-sessions"] {
    path = "{list}/{name}"
    record(clerk, path, [
      arrive(at(19, 0), "ann bo cy di"),
      propose(at(19, 1), "a"),
      recuse(at(19, 2), "a", "di"),
      poll(at(19, 3), "a", "ann bo", "cy"),
      leave(at(19, 4), "di"),
      propose(at(19, 6), "b"),
      propose(at(19, 6), "c"),
      calendar(at(19, 7), "b c"),
    ])

    _ = put_entry(clerk, path, 5, leave(at(19, 5), "cy"))
    _ = correct_meeting(clerk, path, "Budget")
    record(clerk, "{path}-empty", [])
  }

  Customer { people: [head, clerk] }
}

fn with_council(scene: fn()) {
  with_server(() => {
    _ = set_up_council()
    scene()
  })
}

test "no sequence of requests breaks a rule, or gets a 500" (seed: request_search.Seed) {
  set_time_limit(5m)

  // The search can't replay a change of password, since the old one no longer works.
  request_search.run(with_council, seed, set_up_clerk, except: ["POST /password"])
}

test "only a clerk can use a route that writes" {
  with_server(() => {
    record_two_days(set_up_council())
    var routes: List<(Text, Text)> = [
      ("POST", "/members"),
      ("PUT", "/members/ann"),
      ("POST", "/rulebooks"),
    ]
    for list in ["/meetings", "/closed-sessions"] {
      routes.extend([("POST", "{list}"), ("POST", "{list}/first/entries")])
      for method in ["PUT", "DELETE"] {
        routes.extend([("{method}", "{list}/first"), ("{method}", "{list}/first/entries/1")])
      }
    }

    forger = anonymous().with_header("authorization", "Bearer made-up")
    for (method, path) in routes {
      for client in [anonymous(), forger] {
        expect client.call(method, path, "\{}").status() == 401
      }
    }
  })
}
