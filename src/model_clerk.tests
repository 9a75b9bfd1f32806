// A clerk who makes random writes, to a running server and to the plain model alike, and expects
// the same replies of both.
import format
import json { Json }
import random { Rng }
import time { Date }
import server/scenarios { Reply, TestClient, anonymous }
import ./council { Term }
import ./draws
import ./entries { Entry }
import ./model { Caution, Cover, Fault, Offices, Overview, Sitting }
import ./model_reports
import ./names { Id }
import ./rulebook { Majorities, Quorum, Rulebook }
import ./samples { day, unversioned }

data Book { path: Text, is_open: Bool, sitting: Sitting, last_number: Int = 0 }

pub type ModelClerk {
  client: TestClient,
  rng: Rng,
  offices: Offices,
  rulebooks: Map<Id, Rulebook> = Map(),
  books: List<Book> = [],
}

data SessionOverview is Json { overview: format.Flat<Overview>, warnings: List<Caution> }
data ListedEntry is Json { number: Int, entry: Entry }
data MemberBody is Json { id: Id?, name: Text, terms: List<Term>, recount: Bool? = none }
data CorrectionBody is Json { title: Text, date: Date, rulebook: Id, move_entries: Bool }
data RulebookBody is Json { id: Id, quorum: Quorum, majorities: Majorities }

// Adds the members, two open meetings, and a closed session that has the same id as one of those.
pub fn ModelClerk.new(client: TestClient, seed: u64) -> ModelClerk {
  var rng = random.new(seed)
  var clerk = ModelClerk { client, offices: draws.offices(edit rng), rng }
  for id, terms in clerk.offices {
    expect client.post("/members", json.encode(MemberBody { id, name: id, terms })).status() == 201
  }

  for (list, id) in [("/meetings", "may"), ("/meetings", "june"), ("/closed-sessions", "may")] {
    cover = clerk.draw_cover(id)
    expect client.post(list, json.encode(cover)).status() == 201
    sitting = Sitting { cover, offices: clerk.offices, rules: clerk.rulebooks[cover.rulebook] }
    clerk.books.push(Book { path: "{list}/{id}", is_open: list == "/meetings", sitting })
  }

  clerk
}

// This adopts a new rulebook for it, which mustn't change any other meeting.
fn ModelClerk.draw_cover(edit self, id: Id) -> Cover {
  rulebook: Id = "rules-{@rulebooks.size}"
  rules = draws.rules(edit @rng)
  body = RulebookBody { id: rulebook, quorum: rules.quorum, majorities: rules.majorities }
  expect @client.post("/rulebooks", json.encode(body)).status() == 201
  @rulebooks[rulebook] = rules
  Cover { id, title: "Under {rulebook}", date: day(@rng.below(2)), rulebook }
}

pub fn ModelClerk.write(edit self) {
  place = @rng.below(@books.size)
  Book { path, last_number, .. } = copy @books[place]
  var next = copy @books[place].sitting
  action = if next.entries.is_empty() { 19 } else { @rng.below(20) }
  match action {
    0 | 1 => @write_member()
    2 => @correct_meeting(place)
    3..=6 => {
      number = draws.one_of(edit @rng, next.entries.keys())
      _ = next.entries.swap_remove(number)
      if action == 3 {
        _ = @settle(place, next, @client.delete("{path}/entries/{number}"), 204)
      } else {
        entry = draws.entry(edit @rng, next)
        next.entries[number] = entry
        _ = @settle(
          place,
          next,
          @client.put("{path}/entries/{number}", json.encode(entry)),
          204,
          written: number,
        )
      }
    }
    else => {
      entry = draws.entry(edit @rng, next)
      next.entries[last_number + 1] = entry
      reply = @client.post("{path}/entries", json.encode(entry))
      if @settle(place, next, reply, 201, written: last_number + 1) {
        expect reply.int_at("number") == last_number + 1
        @books[place].last_number += 1
      }
    }
  }

  expect unversioned(@client.get(path).body) == @overview(@books[place])
}

fn ModelClerk.open_meetings(self) -> List<Sitting> {
  @books.filter(book => book.is_open).map(book => book.sitting)
}

fn ModelClerk.overview(self, book: Book) -> Text {
  overview = book.sitting.overview()
  if book.is_open { return json.encode(overview) }

  warnings = book.sitting.cautions(@open_meetings())
  json.encode(SessionOverview { overview: format.Flat(overview), warnings })
}

fn ModelClerk.correct_meeting(edit self, place: Int) {
  Book { path, sitting, .. } = copy @books[place]
  var next = copy sitting
  next.cover = @draw_cover(sitting.cover.id)
  if @rng.chance(0.5) { next.cover.date = day(@rng.between(-3, 3)) }

  next.rules = @rulebooks[next.cover.rulebook]
  Cover { title, date, rulebook, .. } = next.cover

  move_entries = @rng.chance(0.3)
  days = if move_entries { time.days_between(sitting.cover.date, date) } else { 0 }
  for number, entry in sitting.entries { next.entries[number] = model.days_later(entry, days) }

  body = json.encode(CorrectionBody { title, date, rulebook, move_entries })
  _ = @settle(place, next, @client.put(path, body), 204)
}

// Adds or corrects a member. If that would change a public outcome, it's refused, and is then sent
// again with a recount.
fn ModelClerk.write_member(edit self) {
  is_new = @offices.size < 8 and @rng.chance(0.2)
  id: Id = if is_new { "new-{@offices.size}" } else { draws.one_of(edit @rng, @offices.keys()) }
  terms = draws.terms(edit @rng)
  member = MemberBody { id: if is_new { id } else { none }, name: id, terms }

  before = @public_outcomes()
  @offices[id] = terms
  for edit book in @books { book.sitting.offices[id] = terms }
  changed = @public_outcomes().first_where(it => not before.has(it))

  if changed is some((meeting, motion, _)) {
    members = anonymous().get("/members").body
    refused = @send_member(id, member)
    expect refused.status() == 409 and refused.text_at("error") == "changes_outcome"
    expect refused.text_at("meeting") == meeting and refused.text_at("motion") == motion
    expect anonymous().get("/members").body == members
  }

  saved = @send_member(id, MemberBody { ..member, recount: changed.map(_ => true) })
  expect saved.status() == if is_new { 201 } else { 204 }
}

fn ModelClerk.send_member(self, id: Id, member: MemberBody) -> Reply {
  body = json.encode(member)
  if member.id is none {
    @client.put("/members/{id}", body)
  } else {
    @client.post("/members", body)
  }
}

// Each open vote's meeting, motion and outcome.
fn ModelClerk.public_outcomes(self) -> List<(Id, Id, Text)> {
  @open_meetings().sorted_by(it => (it.cover.date, it.cover.id[..])).flat_map(sitting => {
    sitting.overview().votes.map(vote => (copy vote.meeting, copy vote.motion, copy vote.outcome))
  })
}

// A write is refused exactly if it leaves an entry far from the date, or adds a problem. Returns
// whether it was kept.
fn ModelClerk.settle(
  edit self,
  place: Int,
  next: Sitting,
  reply: Reply,
  success: Int,
  written: Int? = none,
) -> Bool {
  if next.entries.any((_, entry) => not next.is_near(entry)) {
    expect reply.status() == 400 and reply.text_at("error") == "far_from_meeting"
    return false
  }

  if next.refusal(@books[place].sitting, written) is some(fault) {
    expect reply.status() == 409
    expect reply.text_at("error") == fault.reason and reply.int_at("entry") == fault.entry
    if fault.member is some(member) { expect reply.text_at("member") == member }
    return false
  }

  expect reply.status() == success
  @books[place].sitting = next
  true
}

// Reads each meeting as a clerk or as the public, and the reports, which leave the closed one out.
pub fn ModelClerk.check_reads(edit self) {
  for book in @books {
    Book { path, is_open, sitting, .. } = book
    reader = if is_open { anonymous() } else { copy @client }
    expect unversioned(reader.get(path).body) == @overview(book)

    entries = sitting.entries.map((number, entry) => ListedEntry { number, entry })
    expect unversioned(reader.get("{path}/entries").json_at("entries"))
      == json.encode(entries.sorted_by(it => (model.time_of(it.entry), it.number)))

    for poll in sitting.polls() {
      (motion, at) = (poll.result.value.motion, poll.result.value.at)
      expect reader.get("{path}/votes/{motion}").body == json.encode(poll)
      expect reader.get("{path}/floor?at={at}&motion={motion}").body
        == json.encode(sitting.room(at, motion))
    }
  }

  open = @open_meetings()
  @check_reports("", open, none)

  member = draws.one_of(edit @rng, draws.member_ids)
  date = draws.one_of(edit @rng, @books).sitting.cover.date
  (query, that_day) =
    ("?member={member}&from={date}&to={date}", open.filter(it => it.cover.date == date))
  @check_reports(query, that_day, member)

  check_record(query, that_day, member)
  for id in draws.member_ids { check_record("?member={id}", open, id) }
}

// Reads the whole of a member's record, and then the part for each position, which has to have as
// many votes as their participation counts.
fn check_record(query: Str, sittings: [Sitting], member: Id) {
  positions = "yes no abstaining recused absent"
  expect anonymous().get("/voting-record{query}").json_at("meetings")
    == model_reports.voting_record(sittings, member, positions)

  totals = anonymous().get("/participation{query}")
  for position in positions.words() {
    part = anonymous().get("/voting-record{query}&position={position}")
    expect part.json_at("meetings") == model_reports.voting_record(sittings, member, position)
    expect part.body.count(`"motion":`) == totals.int_at("members.0.votes.{position}")
  }
}

fn ModelClerk.check_reports(self, query: Str, sittings: [Sitting], member: Id?) {
  expect anonymous().get("/participation{query}").json_at("members")
    == model_reports.participation(@offices, sittings, member)
  expect anonymous().get("/decisive-votes{query}").json_at("meetings")
    == model_reports.decisive_votes(sittings, member)
  expect anonymous().get("/agreement{query}").body
    == model_reports.agreement(@offices, sittings, member)
}
