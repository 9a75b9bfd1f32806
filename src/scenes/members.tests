// Adding and correcting members. terms.tests has what that does to past votes.
import json
import server/scenarios { anonymous, kill, start }
import ./readings { is_bad_field }
import ./records { record_stepping_out }
import ./requests { add_member, log_in, member_details, term, with_server }

with scenarios

test "a clerk adds a member, who is still there after a crash" {
  with_server(() => {
    clerk = log_in("head")
    expect add_member(anonymous(), "ann").status() == 401
    expect add_member(clerk, "ann").status() == 201

    kill()
    start([])
    expect add_member(clerk, "ann").text_at("error") == "id_taken"
  })
}

test "a member needs a usable id, and terms that run forward" {
  with_server(() => {
    clerk = log_in("head")
    expect add_member(clerk, each("", "Ann", "a/b")).text_at("field") == "id"

    empty_term = member_details("Ann", "2020-01-01T00:00:00Z", "2020-01-01T00:00:00Z")
    expect clerk.post("/members", empty_term.put("id", "ann").finish()).status() == 400
  })
}

test "a member with several bad fields is refused over the first" {
  with_server(() => {
    clerk = log_in("head")
    expect is_bad_field(clerk.post("/members", `{}`), "id")
    expect is_bad_field(clerk.put("/members/ann", `{"name":"","terms":[],"recount":1}`), "name")
  })
}

test "a clerk ends a member's term, and anyone can see that" {
  with_server(() => {
    clerk = log_in("head")
    _ = add_member(clerk, "ann")
    resigned = member_details("Ann", "2020-01-01T00:00:00Z", "2024-06-01T00:00:00Z").finish()
    expect anonymous().put("/members/ann", resigned).status() == 401
    expect clerk.put("/members/bo", resigned).status() == 404
    expect clerk.put("/members/ann", resigned).status() == 204
    expect anonymous().get("/members").text_at("members.0.terms.0.ends")
      == "2024-06-01T00:00:00.000Z"
  })
}

test "a member has at most 50 terms" {
  januaries = List.filled_by(51, i => {
    term("{1900 + i}-01-01T00:00:00Z", "{1900 + i}-02-01T00:00:00Z").finish_raw()
  })

  with_server(() => {
    clerk = record_stepping_out()
    fay = json.object().put("id", "fay").put("name", "Fay")
    expect is_bad_field(clerk.post("/members", fay.json_list("terms", januaries).finish()), "terms")
    expect clerk.post("/members", fay.json_list("terms", januaries[..50]).finish()).status() == 201
  })
}
