// A closed session's warnings about members who left it.
import server/scenarios { anonymous }
import ../samples { arrive, at, calendar, leave, poll, propose }
import ./readings { results, warnings_of_c }
import ./records { record_leaving_a_closed_session, record_motions_awaiting_votes }
import ./requests { add_entries, jan, put_entry, record, with_server }

with scenarios

const cy_at_park = `{"member":"cy","meeting":"jan","motion":"park"}`

test "a clerk is warned of a vote that counts someone who left a closed session" {
  with_server(() => {
    clerk = record_leaving_a_closed_session()
    expect warnings_of_c(clerk) == "[{cy_at_park}]"
    stranger = anonymous().get("/closed-sessions/c")
    expect stranger.status() == 401 and not stranger.contains("park")
    meeting = anonymous().get(jan)
    expect meeting.text_at("votes.0.outcome") == "carried"
      and meeting.json_at("votes.0.flags") == "[]"
    expect not meeting.contains("warnings")

    add_entries(clerk, jan, [leave(at(19, 45), "cy")])
    expect warnings_of_c(clerk) == "[]"
    vote = anonymous().get("/meetings/jan/votes/park")
    expect vote.text_at("outcome") == "void"
    expect vote.json_at("flags") == `["no_quorum","wrongly_declared"]`
  })
}

test "a ballot or a roll call shows that a member came back from a closed session" {
  with_server(() => {
    clerk = record_leaving_a_closed_session()
    add_entries(clerk, "/closed-sessions/c", [leave(at(20, 0), "ann bo")])
    expect warnings_of_c(clerk) == "[{cy_at_park}]"

    add_entries(clerk, jan, [arrive(at(20, 0), "cy")])
    expect warnings_of_c(clerk) == "[]"
    expect anonymous().get("/meetings/jan/votes/park").text_at("outcome") == "carried"
  })
}

test "a member's warnings end with the first vote that names them" {
  with_server(() => {
    clerk = record_leaving_a_closed_session()
    add_entries(clerk, jan, [
      propose(at(20, 16), "road"),
      propose(at(20, 16), "pool"),
      propose(at(20, 16), "zoo"),
      poll(at(20, 20), "road", "ann"),
      poll(at(20, 25), "pool", "ann", "cy"),
      poll(at(20, 30), "zoo", "ann"),
    ])

    expect warnings_of_c(clerk) == "[{cy_at_park},{cy_at_park.replace("park", "road")}]"
  })
}

test "a presumed ballot doesn't clear a closed session's warnings" {
  with_server(() => {
    clerk = record_motions_awaiting_votes()
    session = [arrive(at(19, 10), "ann eve"), leave(at(19, 20), "eve")]
    record(clerk, "/closed-sessions/c", session)
    add_entries(clerk, jan, [calendar(at(19, 30), "road park")])
    expect results(anonymous())
      == ["road", "park"].map(id => "{id} carried 5,0,0,0,2 presumed:5 flags:[] decisive:[]")
    expect warnings_of_c(clerk)
      == `[{"member":"eve","meeting":"jan","motion":"park"},`
        + `{"member":"eve","meeting":"jan","motion":"road"}]`

    named = calendar(at(19, 30), "road park", abstaining: "eve")
    expect put_entry(clerk, jan, 7, named).status() == 204
    expect warnings_of_c(clerk) == "[]"
  })
}
