// Correcting a meeting's date, with and without its entries.
import tasks
import server/scenarios { anonymous, kill, start }
import ../samples { at, leave, propose, unversioned }
import ./readings { warnings_of_c }
import ./records { record_leaving_a_closed_session, set_up_council }
import ./requests {
  add_clerk, correct_meeting, jan, jan_entries, log_in, move_to, post_entry, record, with_server,
}

with scenarios

test "a mistyped date can't take a meeting away from its entries" {
  path = each(jan, "/closed-sessions/c")
  with_server(() => {
    clerk = record_leaving_a_closed_session()
    (meeting, entries) = (clerk.get(path).body, clerk.get("{path}/entries").body)
    for date in ["2026-01-05", "2027-01-08", "2027-01-02"] {
      refused = correct_meeting(clerk, path, date: date)
      expect refused.status() == 400 and refused.text_at("error") == "far_from_meeting"
      expect clerk.get(path).body == meeting
    }

    expect correct_meeting(clerk, path, date: "2027-01-07").status() == 204
    expect clerk.get(path).text_at("date") == "2027-01-07"
    expect clerk.get("{path}/entries").body == entries
  })
}

test "a meeting that was recorded on the wrong day moves with its entries" {
  with_server(() => {
    clerk = record_leaving_a_closed_session()
    (open, closed) = (jan_entries, "/closed-sessions/c/entries")
    (open_before, closed_before) = (clerk.get(open).body, clerk.get(closed).body)
    expect move_to(clerk, jan, "2026-01-05").status() == 204

    kill()
    start([])
    expect unversioned(clerk.get(open).body)
      == unversioned(open_before).replace("2027-01-05", "2026-01-05")
    expect clerk.get(open).text_at("entries.2.entry.at") == "2026-01-05T20:15:00.000Z"
    expect anonymous().get("/meetings/jan/votes/park").text_at("outcome") == "carried"
    for (year, yeses) in [(2026, 1), (2027, 0)] {
      report = anonymous().get("/participation?member=ann&from={year}-01-01&to={year}-12-31")
      expect report.int_at("members.0.votes.yes") == yeses
    }

    expect clerk.get(closed).body == closed_before and warnings_of_c(clerk) == "[]"
    expect move_to(clerk, "/closed-sessions/c", "2028-02-29").status() == 204
    expect unversioned(clerk.get(closed).body)
      == unversioned(closed_before).replace("2027-01-05", "2028-02-29")
  })
}

test "a meeting can't move to a day when its members weren't in office" {
  path = each(jan, "/closed-sessions/c")
  with_server(() => {
    clerk = record_leaving_a_closed_session()
    (meeting, entries) = (clerk.get(path).body, clerk.get("{path}/entries").body)
    refused = move_to(clerk, path, "2024-01-05")
    expect refused.status() == 409 and refused.text_at("error") == "not_in_office"
    expect refused.int_at("entry") == 1 and refused.text_at("member") == "ann"
    expect clerk.get(path).body == meeting and clerk.get("{path}/entries").body == entries
  })
}

test "a meeting can't move its entries off either end of the calendar" {
  (too_far, furthest, time) = each(
    ("0000-01-01", "0000-01-02", "0000-01-01T23:59:00.000Z"),
    ("9999-12-31", "9999-12-30", "9999-12-31T00:00:00.000Z"),
  )

  with_server(() => {
    clerk = set_up_council()
    record(clerk, jan, [
      propose(at(23, 59, on: "2027-01-04"), "a"),
      propose(at(0, 0, on: "2027-01-06"), "b"),
    ])
    entries = clerk.get(jan_entries).body
    expect move_to(clerk, jan, too_far).text_at("error") == "far_from_meeting"
    expect clerk.get(jan_entries).body == entries
    expect move_to(clerk, jan, furthest).status() == 204
    expect clerk.get(jan_entries).contains(time)
  })
}

test "when one clerk moves a meeting as another posts to it, no entry is left behind" {
  with_server(() => {
    head = record_leaving_a_closed_session()
    _ = add_clerk(head, "deputy")
    deputy = log_in("deputy")
    departure = leave(at(21, 0), "ann")
    statuses = simulate(only: [], () => tasks.map_index(2, i => {
      if i == 0 { return move_to(head, jan, "2026-01-05").status() }
      post_entry(deputy, jan, departure).status()
    }))

    entries = anonymous().get(jan_entries)
    expect not entries.body.contains("2027-01-05")
    expect statuses == [204, if entries.int_at("entries.size") == 4 { 201 } else { 400 }]
  })
}
