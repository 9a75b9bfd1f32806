// Totals over the meetings in an archive.
import error
import format
import json { Json }
import time { Date }
import server/http { Response }
import ./agreement { Agreement, Pair }
import ./archive { Archive }
import ./council { Council, max_members, Roster }
import ./counting { Position }
import ./meeting_views { VoteSummary }
import ./minutes { Minutes }
import ./names { Id, Label }
import ./pages { Paging }
import ./participation { Participation, Totals }
import ./voting_record { MemberVote }

// The dates are meetings' dates, and both are included.
pub data Scope is http.Query { from: Date?, to: Date?, member: Id? }

// When several values are wrong, a 400 names a query's own fields first, and then its Flat ones in
// this order.
pub data DecisiveQuery is http.Query { paging: format.Flat<Paging>, scope: format.Flat<Scope> }

// One member's pairs always fit.
pub type PairLimit = Int where 1 <= it <= max_members

// `min_votes` leaves out the pairs who both took a side in fewer votes than that.
pub data AgreementQuery is http.Query {
  scope: format.Flat<Scope>,
  min_votes: Size = 1,
  limit: PairLimit = max_members,
}

// This can't read a Scope, since its `member` is required, and is the first that a 400 names. A
// `position` that's sent blank is `some(none)`.
pub data RecordQuery is http.Query {
  member: Id,
  position: Position??,
  from: Date?,
  to: Date?,
  paging: format.Flat<Paging>,
}

fn RecordQuery.scope(self) -> Scope { Scope { from: @from, to: @to, member: @member } }

pub type Report =
  | participation(Scope)
  | decisive(DecisiveQuery)
  | agreement(AgreementQuery)
  | record(RecordQuery)

pub fn answer(council: Council, archive: Archive, report: Report) -> Response {
  match report {
    :participation(scope) => http.json_of(200, participation_list(council, archive, scope))
    :decisive(query) => http.json_of(200, decisive_list(council, archive, query))
    :agreement(query) => http.json_of(200, agreement_list(council, archive, query))
    :record(query) => http.json_of(200, record_list(council, archive, query))
  }
}

fn Scope.check(self, roster: Roster) {
  if @from is some(first) and @to is some(last) {
    error.check(first <= last, "The period ends before it starts.", code: "bad_period")
  }

  if @member is some(id) and not roster.has(id) { fail error.not_found() }
}

fn Scope.covers(self, member: Id) -> Bool { @member is not some(wanted) or wanted == member }

data ParticipationList is Json { members: List<Participation> }

fn participation_list(council: Council, archive: Archive, scope: Scope) -> ParticipationList {
  roster = council.roster()
  scope.check(roster)
  var totals = Totals()
  for id in archive.meetings_between(scope.from, scope.to).keys() {
    totals.add_meeting(roster, archive.minutes(council, roster, id))
  }

  ParticipationList {
    members: roster.filter_map((id, member) => {
      if scope.covers(id) { some(totals.of_member(id, member.name)) } else { none }
    }),
  }
}

// `matching_pairs` includes those that `limit` cut off.
data AgreementList is Json { contested_votes: Size, matching_pairs: Size, pairs: List<Pair> }

fn agreement_list(council: Council, archive: Archive, query: AgreementQuery) -> AgreementList {
  (roster, scope) = (council.roster(), query.scope.value)
  scope.check(roster)
  var totals = Agreement(roster.keys())
  for id in archive.meetings_between(scope.from, scope.to).keys() {
    for recorded in archive.minutes(council, roster, id).votes { totals.add_vote(recorded.vote) }
  }

  var pairs = totals.pairs()
  pairs.retain(pair => {
    pair.agreed + pair.disagreed >= query.min_votes
      and (scope.covers(pair.members.0) or scope.covers(pair.members.1))
  })

  AgreementList {
    contested_votes: totals.contested_votes,
    matching_pairs: pairs.size,
    pairs: pairs.first_items(query.limit),
  }
}

data MeetingVotes<Item> { id: Id, title: Label, date: Date, votes: List<Item> }

MeetingVotes<Item: Json> is Json
data VotePage<Item> { meetings: List<MeetingVotes<Item>>, next: Text? }

VotePage<Item: Json> is Json

// The votes that `pick` takes from each meeting, with the latest meeting first. One that has none
// is left out.
fn vote_page<Item: Owned>(
  council: Council,
  archive: Archive,
  scope: Scope,
  paging: Paging,
  pick: fn(Id, Minutes) -> List<Item>,
) -> VotePage<Item> {
  roster = council.roster()
  scope.check(roster)
  page = pages.of_meetings(archive, scope.from, scope.to, paging, (id, meeting) => {
    votes = pick(id, archive.minutes(council, roster, id))
    if votes.is_empty() { return none }
    some(MeetingVotes { id, title: meeting.title, date: meeting.date, votes })
  })

  VotePage { meetings: page.items, next: page.next }
}

// The votes that one member could have swung.
fn decisive_list(
  council: Council,
  archive: Archive,
  query: DecisiveQuery,
) -> VotePage<VoteSummary> {
  scope = query.scope.value
  vote_page(council, archive, scope, query.paging.value, (id, minutes) => {
    // `filter` would copy them, and a request has no room for that in the largest meeting.
    var votes = minutes.votes.map(recorded => VoteSummary.of(id, recorded))
    votes.retain(vote => vote.decisive.any(member => scope.covers(member)))
    votes
  })
}

// How one member voted.
fn record_list(council: Council, archive: Archive, query: RecordQuery) -> VotePage<MemberVote> {
  claim if succeeds {
    every meeting in result.meetings {
      archive.minutes(council, council.roster(), meeting.id) returns minutes
        and meeting.votes == voting_record.votes_of(minutes, query.member, query.position else none)
    }
  }

  wanted = query.position.map(given => error.check_field("position", given, "can't be blank"))
  vote_page(council, archive, query.scope(), query.paging.value, (_, minutes) => {
    voting_record.votes_of(minutes, query.member, wanted)
  })
}
