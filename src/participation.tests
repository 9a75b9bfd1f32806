import ./council { Member, Term }
import ./entries { Entry }
import ./samples { arrive, leave, minute, numbered, poll, propose, recuse, roster, rules }

fn totals_for(member: Id, entries: [Entry]) -> Participation {
  var totals = Totals {}
  totals.add_meeting(roster(), Minutes.of(roster(), rules(), numbered(entries)))
  totals.of_member(member, "A member")
}

test "leaving early misses votes but not the meeting, and a recusal misses neither" {
  bo = totals_for("bo", [
    arrive(0, "ann bo cy di"),
    propose(1, "a"),
    poll(1, "a", "ann bo", "cy"),
    propose(2, "b"),
    recuse(2, "b", "bo"),
    leave(2, "bo"),
    poll(3, "b", "ann"),
    propose(4, "c"),
    poll(4, "c", "ann"),
  ])

  expect bo.meetings == MeetingTally { attended: 1 }
  expect bo.votes == Tally { yes: 1, recused: 1, absent: 1 }
  expect bo.percent_present == 50.0 and bo.decisive == 1
}

test "staying away from a meeting isn't missing it, for someone recused from all of its business" {
  entries = [
    propose(1, "a"),
    recuse(1, "a", "bo"),
    propose(2, "b", concerns: "a"),
    poll(3, "a", ""),
  ]
  bo = totals_for("bo", entries)
  expect bo.meetings == MeetingTally { recused: 1 } and bo.percent_present is none
  expect totals_for("bo", entries + [propose(4, "c")]).meetings == MeetingTally { missed: 1 }
  expect totals_for("bo", [arrive(0, "ann")]).meetings == MeetingTally { missed: 1 }
}

test "a meeting counts only for those in office during it, and only once it has begun" {
  expect totals_for("fay", [arrive(9, "ann")]).meetings == MeetingTally {}
  expect totals_for("eve", [arrive(10, "ann")]).meetings == MeetingTally {}
  expect totals_for(each("eve", "fay"), [leave(10, "ann"), arrive(9, "ann")]).meetings.missed == 1
  expect totals_for("ann", []).meetings == MeetingTally {}
}

test "an agenda that's entered ahead of a meeting makes nobody miss it" {
  agenda = [propose(1, "a"), recuse(1, "a", "bo")]
  expect totals_for("ann", agenda).meetings == MeetingTally {}

  // Eve's term is over by the time that the meeting begins.
  held = agenda[..] + [arrive(11, "ann")]
  expect totals_for("eve", held).meetings == MeetingTally {}
  expect totals_for("cy", held).meetings == MeetingTally { missed: 1 }
  expect totals_for("bo", held).meetings == MeetingTally { recused: 1 }
}

// Eve hands her seat to Fay at minute 10, so neither can be recused from the other's vote.
test "a recusal needn't cover the votes from outside a member's term" {
  member: Id = each("eve", "fay")
  totals = totals_for(member, [
    propose(8, "a"),
    propose(8, "b"),
    recuse(9, "a", "eve"),
    poll(9, "a", ""),
    recuse(11, "b", "fay"),
    poll(12, "b", ""),
  ])

  expect totals.votes == Tally { recused: 1 }
  expect totals.meetings == MeetingTally { recused: 1 }
}

test "a motion with no vote falls to those in office while it waits for one" {
  entries = [propose(8, "a"), recuse(8, "a", "eve"), poll(8, "a", "")]
  expect totals_for("eve", entries + [propose(9, "b")]).meetings == MeetingTally { missed: 1 }
  expect totals_for("eve", entries + [propose(10, "b")]).meetings == MeetingTally { recused: 1 }
}

type Minute = Int where 0 <= it <= 9
data Period { start: Minute, length: Minute }
data Item { debate: Period, is_conflict: Bool, concerns_last: Bool }
type Items = List<Item> where it.size <= 5

// Gus stays away, and steps aside just before each vote of his in which he has a conflict. This
// judges his attendance by the rolls alone, so it shares nothing with the rule for excusing him.
test "a member whose every vote is a recusal hasn't missed the meeting" (
  first_term: Period,
  second_term: Period?,
  items: Items,
) {
  terms = [some(first_term), second_term].filter_map(it => it).map(it => {
    Term { starts: minute(it.start), ends: minute(it.start + it.length + 1) }
  })

  var members = roster(), entries = List<Entry>()
  members["gus"] = Member { name: "Gus", terms }
  for place, item in items.sorted_by(it => it.debate.start) {
    (id, end) = (Id("m{place}"), item.debate.start + item.debate.length)
    concerns: Id? = if item.concerns_last and place > 0 { Id("m{place - 1}") } else { none }
    entries.push(propose(item.debate.start, id, concerns))
    if item.is_conflict and members["gus"].is_in_office(minute(end)) {
      entries.push(recuse(end, id, "gus"))
    }

    entries.push(poll(end, id, ""))
  }

  minutes = Minutes.of(members, rules(), numbered(entries))
  expect minutes.problems.is_empty()
  var totals = Totals {}
  totals.add_meeting(members, minutes)
  Participation { meetings, votes, .. } = totals.of_member("gus", "Gus")
  if votes.recused > 0 and votes.absent == 0 { expect meetings == MeetingTally { recused: 1 } }
  if votes.recused == 0 { expect meetings.recused == 0 }

  // A recusal from a motion can come after the vote on its amendment, so this leaves those out.
  if votes.absent > 0 and not items.any(it => it.concerns_last) {
    expect meetings == MeetingTally { missed: 1 }
  }
}
