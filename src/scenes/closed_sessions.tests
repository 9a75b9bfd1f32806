// Closed sessions are for clerks alone.
import server/scenarios { anonymous }
import server/two_worlds
import ../samples { arrive, at, leave, poll, propose }
import ./readings { meeting_pages, public_pages }
import ./records { all_six, feb_2, record_three_monthly_meetings, record_two_days, set_up_council }
import ./requests { correct_meeting, meeting_body, post_entry, put_entry, record, with_server }

with scenarios

test "only clerks see a closed session, and nothing done to it shows in public" {
  with_server(() => {
    clerk = set_up_council()
    record_two_days(clerk)
    before = public_pages()

    // It has the same id as an open meeting.
    path = "/closed-sessions/first"
    record(clerk, path, [
      arrive(at(19, 0), "ann bo eve"),
      propose(at(19, 1), "a"),
      poll(at(19, 2), "a", "ann eve", "bo"),
    ])
    expect clerk.get("/closed-sessions").int_at("meetings.size") == 1
    expect clerk.get("{path}/votes/a").json_at("decisive") == `["ann","eve"]`
    expect anonymous().get("/closed-sessions").status() == 401
    for page in meeting_pages {
      expect clerk.get("{path}{page}").status() == 200
      expect anonymous().get("{path}{page}").status() == 401
    }

    expect public_pages() == before

    expect put_entry(clerk, path, 3, poll(at(19, 2), "a", "ann")).status() == 204
    expect correct_meeting(clerk, path, "Pay").status() == 204
    for number in [3, 2, 1] {
      expect clerk.delete("{path}/entries/{number}").status() == 204
    }

    expect clerk.delete(path).status() == 204
    expect public_pages() == before
  })
}

test "a closed session is in nobody's voting record, even when a clerk reads it" {
  with_server(() => {
    clerk = record_three_monthly_meetings()
    paths = all_six.words().map(member => "/voting-record?member={member}")
    before = paths.map(path => anonymous().get(path).body)
    session = [
      arrive(at(20, 0, on: feb_2), all_six),
      propose(at(20, 5, on: feb_2), "pay"),
      poll(at(20, 30, on: feb_2), "pay", all_six),
    ]

    record(clerk, "/closed-sessions/c", session, feb_2)
    for reader in [anonymous(), clerk] { expect paths.map(path => reader.get(path).body) == before }
  })
}

// This runs with the session and without it, and has a guest try every route, including new ones.
test "the public can't tell that a closed session took place" {
  set_time_limit(5m)
  two_worlds.run(with_server, worlds => {
    clerk = set_up_council()
    record_two_days(clerk)
    _ = worlds.secretly(owner: clerk, outsiders: [anonymous()], () => {
      // Di's departure gives the session a warning.
      opening = [
        arrive(at(19, 0), "ann bo di eve"),
        leave(at(19, 1), "di"),
        propose(at(19, 1), "raise"),
      ]
      record(clerk, "/closed-sessions/pay", opening)
      expect clerk.get("/closed-sessions/pay").int_at("warnings.size") == 1

      post_entry(clerk, "/closed-sessions/pay", poll(at(19, 2), "raise", "ann eve", "bo"))
    })

    expect clerk.post("/meetings", meeting_body("later")).status() == 201
  })
}
