import random { Rng }
import ./draws
import ./entries { Entry, Movement }
import ./model { Sitting }
import ./samples { arrive, leave, minute, poll, propose, recuse }
import ./sittings { sitting, store }

fn warnings_of(session: Sitting, meetings: [Sitting]) -> List<Warning> {
  (council, closed) = store([session])
  (_, open) = store(meetings)
  of_session(council, open, closed, session.cover.id)
}

fn listed(warnings: [Warning]) -> Text {
  warnings.map(it => "{it.meeting}/{it.motion}/{it.member}").join(" ")
}

test "a warning needs a later vote, and nothing that names the member up to that vote" {
  (later_entries, expected): (List<Entry>, Text) = each(
    ([poll(5, "a", "ann")], ""),
    ([poll(6, "a", "ann")], "may/a/cy"),
    ([arrive(4, "cy"), poll(6, "a", "ann")], "may/a/cy"),
    ([arrive(5, "cy"), poll(6, "a", "ann")], ""),
    ([poll(5, "b", "cy"), poll(6, "a", "ann")], ""),
    ([arrive(6, "cy"), poll(6, "a", "ann")], ""),
    ([poll(6, "a", "ann"), arrive(6, "cy")], "may/a/cy"),
    ([poll(6, "b", "ann"), poll(6, "a", "cy")], "may/b/cy"),
    ([poll(6, "a", "ann", abstaining: "cy")], ""),
    ([poll(6, "unknown", "cy"), poll(7, "a", "ann")], ""),
    ([recuse(6, "a", "cy"), poll(7, "a", "ann")], "may/a/cy"),
  )

  session = sitting("pay", [arrive(2, "ann cy"), leave(5, "cy")])
  opening: List<Entry> = [arrive(0, "ann bo cy"), propose(1, "a"), propose(1, "b")]
  expect listed(warnings_of(session, [sitting("may", opening + later_entries)])) == expected
}

test "warnings cover two days on either side, in the order of times and then of ids" {
  session = sitting("pay", [arrive(0, "bo cy di"), leave(1, "di cy bo"), arrive(2, "di")])
  entries = [
    arrive(0, "di cy bo"),
    propose(0, "b"),
    propose(0, "a"),
    poll(6, "b", ""),
    poll(6, "a", ""),
  ]
  meetings = [
    sitting("too-early", entries, -3),
    sitting("y", entries, -2),
    sitting("z", [arrive(0, "bo"), propose(0, "c"), poll(5, "c", "")]),
    sitting("x", entries, 2),
    sitting("too-late", entries, 3),
  ]

  expect listed(warnings_of(session, meetings))
    == "z/c/bo x/a/bo x/a/cy x/b/bo x/b/cy y/a/bo y/a/cy y/b/bo y/b/cy"
}

// Returns a closed session that has a departure, and three open meetings.
fn draw_record(edit rng: Rng) -> (Sitting, List<Sitting>) {
  (offices, rules) = (draws.offices(edit rng), draws.rules(edit rng))
  sittings = List.filled_by(4, place => {
    day = if place == 0 { 0 } else { rng.between(-3, 3) }
    var drawn = Sitting { ..sitting("m{place}", [], day), offices, rules }
    for number in 1..rng.between(1, 30) { drawn.entries[number] = draws.entry(edit rng, drawn) }
    drawn
  })

  var session = copy sittings[0]
  members = draws.member_ids.filter(_ => rng.chance(0.5))
  session.entries[30] = :departure(Movement { at: minute(rng.below(5)), members })
  (session, sittings[1..])
}

test "a session's warnings match the model, whatever the terms, dates and entries" (seed: u64) {
  var rng = random.new(seed)
  (session, meetings) = draw_record(edit rng)
  expect json.encode(warnings_of(session, meetings)) == json.encode(session.cautions(meetings))
}

// This judges the warnings by what posting a departure would do, and not by their own rule.
test "a later vote that miscounts someone who left has a warning, until that's posted" (seed: u64) {
  var rng = random.new(seed)
  (offices, rules) = (draws.offices(edit rng), draws.rules(edit rng))
  var meeting = Sitting {
    ..sitting("may", [arrive(0, draws.member_ids.join(" "))]),
    offices,
    rules,
  }

  for number in 2..20 { meeting.entries[number] = draws.entry(edit rng, meeting) }

  for member in draws.member_ids {
    at = rng.between(1, 3)
    session = Sitting { ..sitting("pay", [arrive(0, member), leave(at, member)]), offices, rules }
    var mended = copy meeting
    mended.entries[0] = leave(at, member)
    expect warnings_of(session, [mended]).is_empty()

    // If the departure contradicts the open record, the member didn't go home.
    if mended.faults() != meeting.faults() { continue }

    (warnings, recounted) = (warnings_of(session, [meeting]), mended.overview().votes)
    for place, vote in meeting.overview().votes {
      // A ballot that's already a problem can't become a new one, and it too shows the member
      // there.
      is_named = meeting.faults().any(fault => {
        meeting.entries[fault.entry] is :vote(ballots)
          and (fault.member is none or fault.member == member)
          and ballots.casters().has(member)
          and minute(at) <= ballots.at <= vote.at
      })

      if vote.at > minute(at) and vote != recounted[place] and not is_named {
        expect warnings.has(Warning { member, meeting: "may", motion: vote.motion })
      }
    }
  }
}
