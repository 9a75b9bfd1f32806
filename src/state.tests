// These tests break each rule in `State.rules` on purpose. The routes never do, so nothing else
// would notice if a rule were weakened or removed.
import ./archive { Meeting }
import ./council { Member }
import ./samples { arrive }
import ./rulebook { Majority, Quorum, Rulebook }

fn is_allowed(role: Int, make_edit: fn(edit State)) -> Bool {
  var before = State {}
  add_member(edit before, "ann")
  put_rulebook(edit before, "first")
  add_meeting(edit before.open, "may")
  add_entry(edit before.open, "may", 1)
  add_meeting(edit before.open, "misdated", day: 365)
  add_entry(edit before.open, "misdated", 1)
  var after = copy before, tx = saved_state.fake_tx("someone", Moment.epoch(), role: role)
  make_edit(edit after)
  saved_state.run_rules(before, after, edit tx)
  tx.broken_rule is none
}

fn add_member(edit state: State, id: Str) {
  state.council.members.put(id, Member { name: "A member", terms: [] })
}

fn put_rulebook(edit state: State, id: Str, quorum_size: rulebook.Headcount = 1) {
  state.council.rulebooks.put(id, Rulebook {
    quorum: Quorum { needs: :members(quorum_size), recused: :not_counted },
    majorities: Map.of_pairs([("simple", Majority { needs: :members(1), of: :present })]),
  })
}

fn add_meeting(edit archive: Archive, id: Str, rulebook: Str = "first", day: Int = 0) {
  archive.meetings.put(id, Meeting { title: "A meeting", date: samples.day(day), rulebook })
}

fn add_entry(edit archive: Archive, id: Str, number: Int, day: Int = 0) {
  archive.entries.put((id, number), arrive(day * 1_440, "ann"))
}

test "only a clerk changes the record" {
  role = each(0, 1, 2)
  expect is_allowed(role, state => add_member(edit state, "bo")) == (role > 0)
  expect is_allowed(role, state => put_rulebook(edit state, "second")) == (role > 0)
  expect is_allowed(role, state => add_meeting(edit state.open, "june")) == (role > 0)
  expect is_allowed(role, state => add_entry(edit state.open, "may", 2)) == (role > 0)
  expect is_allowed(role, state => add_meeting(edit state.closed, "june")) == (role > 0)
  expect is_allowed(role, _ => {})
}

test "a council has at most 1,000 members" {
  expect is_allowed(1, state => for i in 1..1_000 { add_member(edit state, "m{i}") })
  expect not is_allowed(1, state => for i in 1..1_001 { add_member(edit state, "m{i}") })
}

test "a council has at most 1,000 rulebooks" {
  expect is_allowed(1, state => for i in 1..1_000 { put_rulebook(edit state, "r{i}") })
  expect not is_allowed(1, state => for i in 1..1_001 { put_rulebook(edit state, "r{i}") })
}

test "a rulebook is never edited or removed" {
  expect not is_allowed(2, state => put_rulebook(edit state, "first", 2))
  expect not is_allowed(2, state => state.council.rulebooks.remove("first"))
}

test "an entry has a meeting, and a meeting has a rulebook" {
  expect not is_allowed(1, state => add_entry(edit state.open, "june", 1))
  expect not is_allowed(1, state => add_meeting(edit state.open, "june", "second"))
  expect not is_allowed(1, state => state.open.meetings.remove("may"))
  expect not is_allowed(1, state => add_entry(edit state.closed, "may", 1))
}

test "no write puts an entry more than two days from its meeting's date" {
  day = each(-365, -3, -2, 2, 3)
  is_near = day.abs() <= 2
  expect is_allowed(1, state => add_entry(edit state.open, "may", 1, day)) == is_near
  expect is_allowed(1, state => add_entry(edit state.open, "may", 2, day)) == is_near
  expect is_allowed(1, state => add_meeting(edit state.open, "may", day: day)) == is_near
  expect is_near == is_allowed(1, state => {
    add_meeting(edit state.closed, "may")
    add_entry(edit state.closed, "may", 1, day)
  })

  expect is_allowed(1, state => {
    add_meeting(edit state.open, "may", day: day)
    add_entry(edit state.open, "may", 1, day)
  })
}

test "a meeting that's already far from its entries can be corrected, if it keeps its date" {
  expect is_allowed(1, state => _ = state.open.meetings.update("misdated", it => it.title = "New"))
  expect not is_allowed(1, state => add_meeting(edit state.open, "misdated", day: 364))
}

test "a change to a closed session changes nothing public" {
  expect not is_allowed(1, state => {
    add_meeting(edit state.closed, "may")
    if each(true, false) {
      add_entry(edit state.open, "may", 2)
    } else {
      add_member(edit state, "bo")
    }
  })
}
