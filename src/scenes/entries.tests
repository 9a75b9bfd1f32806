// Posting, correcting and striking entries.
import json
import tasks
import server/scenarios { anonymous }
import ../samples { arrive, at, calendar, leave, poll, propose, recuse }
import ./readings { is_bad_field, outcomes, results }
import ./records { record_motions_awaiting_votes, record_stepping_out, set_up_council }
import ./requests {
  add_clerk, jan, jan_entries, log_in, post_entry, put_entry, record, with_server,
}

with scenarios

test "an entry that can't have happened is refused, and leaves nothing behind" {
  with_server(() => {
    clerk = set_up_council()
    record(clerk, jan, [
      arrive(at(19, 0), "ann bo cy"),
      propose(at(19, 1), "a"),
      poll(at(19, 5), "a", "ann bo"),
    ])

    // This would put Bo out of the room for a vote that he took part in.
    refused = post_entry(clerk, jan, leave(at(19, 2), "bo"))
    expect refused.status() == 409 and refused.text_at("error") == "not_present"
    expect refused.int_at("entry") == 3 and refused.text_at("member") == "bo"

    expect post_entry(clerk, jan, recuse(at(19, 2), "a", "ann")).text_at("error") == "recused"
    expect post_entry(clerk, jan, leave(at(0, 0, on: "2027-01-08"), "bo")).text_at("error")
      == "far_from_meeting"
    expect post_entry(clerk, "/meetings/feb", leave(at(19, 2), "cy")).status() == 404
    expect post_entry(anonymous(), jan, leave(at(19, 2), "cy")).status() == 401
    expect post_entry(clerk, jan, leave(at(23, 59, on: "2027-01-07"), "bo")).int_at("number") == 4
  })
}

test "a clerk corrects and strikes entries, as long as the rest still make sense" {
  with_server(() => {
    clerk = set_up_council()
    record(clerk, jan, [
      arrive(at(19, 0), "ann bo cy"),
      propose(at(19, 0), "a"),
      poll(at(19, 0), "a", "ann"),
    ])

    // The corrected arrival keeps its place before the vote, which has the same time.
    expect put_entry(clerk, jan, 1, arrive(at(19, 0), "ann bo")).status() == 204
    expect anonymous().get("/meetings/jan/votes/a").text_at("outcome") == "void"

    expect put_entry(clerk, jan, 1, arrive(at(19, 0), "bo")).text_at("error") == "not_present"
    expect put_entry(clerk, jan, 1, arrive(at(19, 0, on: "2027-01-12"), "ann")).status() == 400
    expect put_entry(clerk, jan, 4, arrive(at(19, 0), "bo")).status() == 404
    expect clerk.delete("{jan_entries}/2").text_at("error") == "unknown_motion"
    expect clerk.delete("{jan_entries}/3").status() == 204
    expect clerk.delete("{jan_entries}/3").status() == 404
    expect anonymous().get("/meetings/jan/votes/a").status() == 404
    expect post_entry(clerk, jan, poll(at(19, 1), "a", "bo")).int_at("number") == 4
  })
}

// With `only: []` there are no faults, and just the order of the server's tasks changes.
test "when clerks post a member's recusal and their ballot at once, only one is kept" {
  with_server(() => {
    head = set_up_council()
    _ = add_clerk(head, "deputy")
    posts = [
      (head, recuse(at(19, 2), "a", "ann")),
      (log_in("deputy"), poll(at(19, 3), "a", "ann bo")),
    ]
    record(head, jan, [arrive(at(19, 0), "ann bo cy"), propose(at(19, 1), "a")])
    statuses = simulate(only: [], () => tasks.map_index(2, i => {
      post_entry(posts[i].0, jan, posts[i].1).status()
    }))

    expect statuses.sorted() == [201, 409]
    expect anonymous().get(jan).json_at("problems") == "[]"
  })
}

test "a late recusal takes its place by its time, and anyone can read its reason" {
  with_server(() => {
    clerk = record_stepping_out()
    recusal = json.encode(recuse(at(19, 6), "park", "ann", reason: "Owns the land"))
    expect is_bad_field(clerk.post(jan_entries, recusal.replace("Owns the land", "  ")), "reason")
    added = clerk.post(jan_entries, recusal)
    expect added.status() == 201 and added.int_at("number") == 8

    listed = anonymous().get(jan_entries)
    numbers =
      List.filled_by(listed.int_at("entries.size"), i => listed.int_at("entries.{i}.number"))
    expect numbers == [1, 2, 3, 4, 5, 8, 6, 7]
    expect listed.text_at("entries.5.entry.reason") == "Owns the land"
    expect outcomes(anonymous())
      == ["park void 2,0,0,2,1", "road carried 3,0,0,1,1", "pool carried 3,0,0,1,1"]
  })
}

test "a motion's title, its id and its request each have a limit in bytes" {
  with_server(() => {
    clerk = record_stepping_out()
    bus = json.encode(propose(at(19, 40), "bus"))
    expect clerk.post(jan_entries, bus.pad_end(70_000)).status() == 413

    expect is_bad_field(clerk.post(jan_entries, bus.replace("On bus", "é".repeat(501))), "title")
    expect clerk.post(jan_entries, bus.replace("On bus", "é".repeat(500))).status() == 201

    expect is_bad_field(clerk.post(jan_entries, bus.replace("bus", "b".repeat(41))), "motion")
    expect clerk.post(jan_entries, bus.replace("bus", "b".repeat(40))).status() == 201
  })
}

test "an idempotency key saves its entry once, and can't be used for another" {
  with_server(() => {
    clerk = record_stepping_out().with_header("idempotency-key", "once")
    for _ in 0..2 {
      added = post_entry(clerk, jan, propose(at(19, 40), "bus"))
      expect added.status() == 201 and added.int_at("number") == 8
    }

    reused = post_entry(clerk, jan, propose(at(19, 40), "zoo"))
    expect reused.status() == 409 and reused.text_at("error") == "key_reused"
    expect anonymous().get(jan_entries).int_at("entries.size") == 8
  })
}

// A vote at 19:30, as a clerk would type it. This is only for testing how that JSON is read.
fn typed_vote(fields: Str) -> Text {
  `{"type":"vote","at":"2027-01-05T20:30:00+01:00",` + fields + "}"
}

test "a vote needs only the fields that differ from a roll call that lists nobody" {
  when = at(19, 30)
  with_server(() => {
    clerk = record_motions_awaiting_votes()
    for (fields, meant) in [
      (`"motion":"park"`, poll(when, "park")),
      (`"motion":"park","declared":"carried"`, poll(when, "park", declared: :carried)),
      (`"motion":"park","method":"roll_call","yes":["ann"]`, poll(when, "park", yes: "ann")),
      (`"motion":"park","abstaining":["bo"]`, poll(when, "park", abstaining: "bo")),
      (`"motions":["road","pool"],"no":["cy"]`, poll(when, "road pool", no: "cy")),
      (`"motions":["road"],"method":"consent","declared":"carried"`, calendar(when, "road")),
      (
        `"motion":"park","method":"voice","declared":"failed"`,
        poll(when, "park", method: :voice, declared: :failed),
      ),
    ] {
      number = clerk.post(jan_entries, typed_vote(fields)).int_at("number")
      expect anonymous().get(jan_entries).json_at("entries.6.entry") == json.encode(meant)
      expect clerk.delete("{jan_entries}/{number}").status() == 204
    }
  })
}

test "a vote that doesn't fit its method or its motions is refused, and the message says why" {
  (park, by_consent) = (`"motion":"park",`, `"method":"consent","declared":"carried",`)
  with_server(() => {
    clerk = record_motions_awaiting_votes()
    for (fields, complaint) in [
      (park + `"method":"ballot"`, "roll_call"),
      (park + `"method":"voice"`, "needs `declared`"),
      (park + `"method":"consent"`, "needs `declared`"),
      (park + `"method":"consent","declared":"failed"`, "must be declared carried"),
      (park + by_consent + `"no":["cy"]`, "can't list anyone as `no`"),
      (by_consent + `"motions":[]`, "can't be empty"),
      (by_consent + `"motions":["park","road","park"]`, "can't repeat a motion"),
      (by_consent + `"motions":["park"],"motion":"road"`, "and not both"),
      (by_consent + `"yes":[]`, "needs `motion` or `motions`"),
    ] {
      vote = typed_vote(fields)
      for refused in [clerk.post(jan_entries, vote), clerk.put("{jan_entries}/6", vote)] {
        expect refused.status() == 400 and refused.text_at("message").contains(complaint)
      }
    }

    expect anonymous().get(jan_entries).int_at("entries.size") == 6
    expect results(anonymous()).is_empty()
  })
}
