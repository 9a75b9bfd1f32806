// Pages and cursors, in every list that has them.
import server/scenarios { anonymous, kill, start }
import ../samples { arrive, at, poll, propose }
import ./readings { is_bad_field, positions, voting_record }
import ./records {
  feb_2, one_vote, record_stepping_out, record_three_monthly_meetings, set_up_council,
}
import ./requests { meeting_body, move_to, record, with_server }

with scenarios

test "meetings are listed in pages, with the latest first" {
  with_server(() => {
    clerk = set_up_council()
    for (id, date) in [("a", "2026-05-01"), ("b", "2026-07-01"), ("c", "2026-06-01")] {
      expect clerk.post("/meetings", meeting_body(id, date)).status() == 201
    }

    first = anonymous().get("/meetings?limit=2")
    expect first.text_at("meetings.0.id") == "b" and first.text_at("meetings.1.id") == "c"
    rest = anonymous().get("/meetings?cursor={first.text_at("next")}")
    expect rest.int_at("meetings.size") == 1 and rest.text_at("meetings.0.id") == "a"
  })
}

test "a meeting with no vote to list takes no room on a page of a voting record" {
  with_server(() => {
    _ = record_three_monthly_meetings()
    query = "member=bo&position=no&limit=1"
    first = voting_record(query)
    expect positions(first) == ["feb: levy no"]
    rest = voting_record("{query}&cursor={first.text_at("next")}")
    expect positions(rest) == ["jan: road no, pool no"] and not rest.contains(`"next"`)

    // There are earlier meetings, but they'd make an empty page.
    only = voting_record("member=ann&position=no&limit=1")
    expect positions(only) == ["mar: bus no"] and not only.contains(`"next"`)
  })
}

test "meetings that share a date are paged in a voting record as in decisive votes" {
  path = each("/voting-record", "/decisive-votes")
  with_server(() => {
    clerk = set_up_council()
    for id in ["b", "c", "a"] { record(clerk, "/meetings/{id}", one_vote()) }

    first = anonymous().get("{path}?member=ann&limit=2")
    expect first.text_at("meetings.0.id") == "c" and first.text_at("meetings.1.id") == "b"
    rest = anonymous().get("{path}?member=ann&cursor={first.text_at("next")}")
    expect rest.int_at("meetings.size") == 1 and rest.text_at("meetings.0.id") == "a"
  })
}

const paged_lists = [
  "/meetings?", "/closed-sessions?", "/decisive-votes?", "/voting-record?member=ann&",
]

test "a cursor that's made up or cut short is refused, and a real one lasts" {
  with_server(() => {
    clerk = record_stepping_out()
    for list in paged_lists { expect is_bad_field(clerk.get("{list}cursor=zzz"), "cursor") }

    record(clerk, "/meetings/feb", [], feb_2)
    first = anonymous().get("/meetings?limit=1&cursor=")
    expect first.text_at("meetings.0.id") == "feb"
    rest = "/meetings?limit=1&cursor={first.text_at("next")}"
    expect is_bad_field(anonymous().get(rest[..rest.size - 1]), "cursor")
    expect anonymous().get(rest).text_at("meetings.0.id") == "jan"

    expect clerk.delete("/meetings/feb").status() == 204
    kill()
    start([])
    expect anonymous().get(rest).text_at("meetings.0.id") == "jan"
  })
}

// The first meeting has the last date and id that there can be.
test "every list takes its own cursors, and none that's damaged or from the other archive" {
  list = each(paged_lists)
  with_server(() => {
    clerk = set_up_council()
    ids: List<Text> = ["z".repeat(40), "b", "a"]
    for kind in ["/meetings", "/closed-sessions"] {
      for id in ids { record(clerk, "{kind}/{id}", one_vote()) }
      expect move_to(clerk, "{kind}/{ids[0]}", "9999-12-31").status() == 204
    }

    other = if list == "/closed-sessions?" { "/meetings" } else { "/closed-sessions" }
    var wrong: List<Text> = [clerk.get("{other}?limit=1").text_at("next"), "%20"], cursor: Text = ""
    for id in ids {
      page = clerk.get("{list}limit=1&cursor={cursor}")
      expect page.text_at("meetings.0.id") == id
      if id == "a" { break }

      cursor = page.text_at("next")
      wrong.extend(["{cursor}A", "{cursor}="])
      for at in 0..cursor.size {
        (head, tail) = (cursor[..at], cursor[at + 1..])
        wrong.extend(["{head}{tail}", "{head}{Char(cursor[at] + 1)}{tail}"])
        if at > 0 { wrong.push(head) }
      }
    }

    for bad in wrong {
      expect is_bad_field(clerk.get("{list}cursor={bad}"), "cursor")
    }
  })
}

// The cursor is written out, since readers may hold it from an earlier build.
test "a cursor from one list of open meetings works in another, with any dates" {
  with_server(() => {
    record(record_stepping_out(), "/meetings/feb", [], feb_2)
    cursor = "Trz2PaIH66ECoQKAZmVi"
    expect anonymous().get("/meetings?limit=1").text_at("next") == cursor
    expect positions(voting_record("member=ann&from=2027-01-01&to=2027-01-31&cursor={cursor}"))
      == ["jan: park yes, road yes, pool yes"]
  })
}
