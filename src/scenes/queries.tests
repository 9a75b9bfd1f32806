// The query names that each route takes.
import server/scenarios { anonymous }
import ./readings { is_bad_field, public_pages }
import ./records { record_stepping_out, record_two_days, set_up_council }
import ./requests { correct_meeting, jan, with_server }

with scenarios

test "a mistyped query name is refused, and isn't taken for another question" {
  with_server(() => {
    clerk = record_stepping_out()
    for (target, field) in [
      ("/voting-record?member=ann&positon=no", "positon"),
      ("/voting-record?membr=ann", "membr"),
      ("/participation?form=2030-01-01", "form"),
      ("/meetings?from=2027-01-01", "from"),
      ("/meetings/jan/floor?at=2027-01-05T19:20:00Z&motoin=pool", "motoin"),
    ] {
      expect is_bad_field(anonymous().get(target), field)
    }

    moved = correct_meeting(clerk, "{jan}?move_entries=true", date: "2027-01-06")
    expect is_bad_field(moved, "move_entries")
    expect anonymous().get(jan).text_at("date") == "2027-01-05"

    expect anonymous().get("/meetings?%6Cimit=1&").status() == 200
    expect anonymous().get("/healthz?probe=1").status() == 200
    expect anonymous().get("/closed-sessions?form=1").status() == 401
    expect anonymous().get("/nowhere?form=1").status() == 404
  })
}

test "a refused query names its first stray name, a repeated one, or one that's over its limit" {
  with_server(() => {
    _ = record_stepping_out()
    stray = anonymous().get("/participation?a=1&b=2")
    expect is_bad_field(stray, "a") and stray.text_at("error") == "unknown_name"
    expect is_bad_field(anonymous().get("/voting-record?member=ann&member=bo"), "member")
    expect anonymous().get("/agreement?limit=1000").status() == 200
    expect is_bad_field(anonymous().get("/agreement?limit=1001"), "limit")
  })
}

test "a query with several bad values is refused over the one that its route reads first" {
  with_server(() => {
    for (target, field) in [
      ("/participation?member=X&to=X", "to"),
      ("/decisive-votes?to=X&limit=0", "limit"),
      ("/voting-record?limit=0&to=X&position=X", "member"),
      ("/voting-record?limit=0&to=X&member=ann", "to"),
    ] {
      expect is_bad_field(anonymous().get(target), field)
    }
  })
}

// As README.md lists them. Every other route takes none.
table names_taken_by(route: Str) -> Str {
  "GET /meetings" or "GET /closed-sessions" => "cursor limit"
  "GET /meetings/:id/floor" or "GET /closed-sessions/:id/floor" => "at motion"
  "GET /participation"                      => "member from to"
  "GET /voting-record"                      => "member position from to cursor limit"
  "GET /decisive-votes"                     => "member from to cursor limit"
  "GET /agreement"                          => "member from to min_votes limit"
  else                                      => ""
}

// This asks the server for its routes, so it covers new ones too.
test "every route refuses each query name but its own, and then changes nothing" {
  set_time_limit(120s)
  with_server(() => {
    clerk = set_up_council()
    record_two_days(clerk)
    (before, routes) = (public_pages(), scenarios.served_routes())
    expect routes.size > 30
    for (method, pattern) in routes.filter(it => it.1 != "/healthz") {
      path = pattern.replace(":id", "first").replace(":motion", "park").replace(":number", "6")
      for name in "at motion member position from to cursor limit min_votes id scope Limit".words() {
        reply = clerk.call(method, "{path}?{name}=", "")
        is_refused = is_bad_field(reply, name) and reply.text_at("error") == "unknown_name"
        expect is_refused != names_taken_by("{method} {pattern}").words().has(name)
      }
    }

    expect public_pages() == before
  })
}
