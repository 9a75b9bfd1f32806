// The records that scenes start from. The meeting "jan" differs in each, as its name says.
import server/scenarios { TestClient }
import ../entries { Entry }
import ../samples { arrive, at, calendar, leave, poll, propose, recuse }
import ./requests { add_member, add_rulebook, correct_meeting, jan, log_in, record }

// Adds five members, in office from 2026, and the rulebook "usual", and returns the head clerk.
pub fn set_up_council() -> TestClient {
  clerk = log_in("head")
  for id in ["ann", "bo", "cy", "di", "eve"] { expect add_member(clerk, id).status() == 201 }
  expect add_rulebook(clerk, "usual").status() == 201
  clerk
}

// The shortest meeting that has a result. Three members come, and Ann's yes carries the motion "a".
pub fn one_vote() -> List<Entry> {
  [arrive(at(19, 0), "ann bo cy"), propose(at(19, 1), "a"), poll(at(19, 2), "a", "ann")]
}

// Two meetings, a day apart. Eve comes to neither.
pub fn record_two_days(clerk: TestClient) {
  record(clerk, "/meetings/first", [
    arrive(at(19, 0), "ann bo cy di"),
    propose(at(19, 1), "park"),
    recuse(at(19, 1), "park", "di"),
    poll(at(19, 2), "park", "ann bo", "cy"),
    propose(at(19, 3), "thanks"),
    poll(at(19, 4), "thanks", "ann bo cy di"),
  ])

  record(clerk, "/meetings/second", [
    arrive(at(19, 0, on: "2027-01-06"), "ann bo cy di"),
    propose(at(19, 1, on: "2027-01-06"), "levy"),
    poll(at(19, 2, on: "2027-01-06"), "levy", "ann", "bo cy di"),
  ])

  expect correct_meeting(clerk, "/meetings/second", "Second", "2027-01-06").status() == 204
}

// An open meeting with one vote, and before that vote a closed session, which Cy leaves.
pub fn record_leaving_a_closed_session() -> TestClient {
  clerk = set_up_council()
  record(clerk, jan, [
    arrive(at(19, 0), "ann bo cy"),
    propose(at(20, 10), "park"),
    poll(at(20, 15), "park", "ann bo", declared: :carried),
  ])

  session = [arrive(at(19, 30), "ann bo cy"), leave(at(19, 45), "cy")]
  record(clerk, "/closed-sessions/c", session)
  clerk
}

// Five of seven members have come to the meeting "jan". It has six entries, and four motions that
// await a vote. Di is recused from "pool".
pub fn record_motions_awaiting_votes(path: Str = jan) -> TestClient {
  clerk = set_up_council()
  for id in ["fay", "gus"] { expect add_member(clerk, id).status() == 201 }
  entries = [
    arrive(at(19, 0), "ann bo cy di eve"),
    propose(at(19, 5), "park"),
    propose(at(19, 5), "road"),
    propose(at(19, 5), "pool"),
    propose(at(19, 5), "levy", majority: "budget"),
    recuse(at(19, 6), "pool", "di"),
  ]

  record(clerk, path, entries)
  clerk
}

// Di is recused from the last of three motions, and leaves the room for their one vote, which is
// entry 7. Eve never comes.
pub fn record_stepping_out(path: Str = jan) -> TestClient {
  clerk = set_up_council()
  entries = [
    arrive(at(19, 0), "ann bo cy di"),
    propose(at(19, 5), "park"),
    propose(at(19, 5), "road"),
    propose(at(19, 5), "pool"),
    recuse(at(19, 6), "pool", "di"),
    leave(at(19, 10), "di"),
    calendar(at(19, 30), "park road pool"),
  ]

  record(clerk, path, entries)
  clerk
}

pub const feb_2 = "2027-02-02"
pub const mar_2 = "2027-03-02"
pub const all_six = "ann bo cy di eve fay"

// Three monthly meetings. Fay takes office before the second, which lacks a quorum.
pub fn record_three_monthly_meetings() -> TestClient {
  clerk = set_up_council()
  expect add_member(clerk, "fay", "2027-02-01").status() == 201

  january = [
    arrive(at(19, 0), "ann bo cy di"),
    propose(at(19, 5), "park"),
    propose(at(19, 5), "pool"),
    propose(at(19, 5), "road"),
    recuse(at(19, 6), "park", "di"),
    poll(at(19, 30), "park", "ann bo", "cy"),
    poll(at(19, 40), "road pool", "ann", "bo cy"),
  ]

  record(clerk, jan, january)
  february = [
    arrive(at(19, 0, on: feb_2), "ann bo fay"),
    propose(at(19, 5, on: feb_2), "levy"),
    poll(at(19, 30, on: feb_2), "levy", "ann fay", "bo"),
  ]

  record(clerk, "/meetings/feb", february, feb_2)
  march = [
    arrive(at(19, 0, on: mar_2), all_six),
    propose(at(19, 5, on: mar_2), "bus"),
    poll(at(19, 30, on: mar_2), "bus", "bo cy di eve fay", "ann"),
  ]

  record(clerk, "/meetings/mar", march, mar_2)
  clerk
}
