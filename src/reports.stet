// Totals over the meetings in an archive.
import error
import format
import json { Json }
import time { Date }
import server/http { Response }
import ./agreement { Agreement, Pair }
import ./archive { Archive }
import ./council { Council, max_members, Roster }
import ./counting { Position }
import ./meeting_views { VoteSummary }
import ./names { Id, Label }
import ./pages { PageSize, Paging }
import ./participation { Participation, Totals }
import ./voting_record { MemberVote }

// The dates are meetings' dates, and both are included.
pub data Scope is http.Query { from: Date?, to: Date?, member: Id? }

// A page has up to `limit` meetings.
pub data DecisiveQuery is http.Query {
  scope: format.Flat<Scope>,
  cursor: Text = "",
  limit: PageSize = 50,
}

// One member's pairs always fit.
pub type PairLimit = Int where 1 <= it <= max_members

// `min_votes` leaves out the pairs who both took a side in fewer votes than that.
pub data AgreementQuery is http.Query {
  scope: format.Flat<Scope>,
  min_votes: Size = 1,
  limit: PairLimit = max_members,
}

// A page has up to `limit` meetings. A `position` that's sent blank is `some(none)`.
pub data RecordQuery is http.Query {
  member: Id,
  position: Position??,
  from: Date?,
  to: Date?,
  cursor: Text = "",
  limit: PageSize = 50,
}

pub type Report =
  | participation(Scope)
  | decisive(DecisiveQuery)
  | agreement(AgreementQuery)
  | record(RecordQuery)

pub fn answer(council: Council, archive: Archive, report: Report) -> Response {
  match report {
    :participation(scope) => http.json_of(200, participation_list(council, archive, scope))
    :decisive(query) => http.json_of(200, decisive_list(council, archive, query))
    :agreement(query) => http.json_of(200, agreement_list(council, archive, query))
    :record(query) => http.json_of(200, record_list(council, archive, query))
  }
}

fn Scope.check(self, roster: Roster) {
  if @from is some(first) and @to is some(last) {
    error.check(first <= last, "The period ends before it starts.", code: "bad_period")
  }

  if @member is some(id) and not roster.has(id) { fail error.not_found() }
}

fn Scope.covers(self, member: Id) -> Bool { @member is not some(wanted) or wanted == member }

data ParticipationList is Json { members: List<Participation> }

fn participation_list(council: Council, archive: Archive, scope: Scope) -> ParticipationList {
  roster = council.roster()
  scope.check(roster)
  var totals = Totals()
  for id in archive.meetings_between(scope.from, scope.to).keys() {
    totals.add_meeting(roster, archive.minutes(council, roster, id))
  }

  ParticipationList {
    members: roster.filter_map((id, member) => {
      if scope.covers(id) { some(totals.of_member(id, member.name)) } else { none }
    }),
  }
}

data CloseVotes is Json { id: Id, title: Label, date: Date, votes: List<VoteSummary> }
data DecisiveList is Json { meetings: List<CloseVotes>, next: Text? }

// The votes that one member could have swung, with the latest meeting first.
fn decisive_list(council: Council, archive: Archive, query: DecisiveQuery) -> DecisiveList {
  (roster, scope) = (council.roster(), query.scope.value)
  scope.check(roster)
  paging = Paging { cursor: query.cursor, limit: query.limit }
  page = pages.of_meetings(archive, scope.from, scope.to, paging, (id, meeting) => {
    votes = archive.minutes(council, roster, id).votes
      .map(recorded => VoteSummary.of(id, recorded))
      .filter(vote => vote.decisive.any(member => scope.covers(member)))
    if votes.is_empty() { return none }
    some(CloseVotes { id, title: meeting.title, date: meeting.date, votes })
  })

  DecisiveList { meetings: page.items, next: page.next }
}

// `matching_pairs` includes those that `limit` cut off.
data AgreementList is Json { contested_votes: Size, matching_pairs: Size, pairs: List<Pair> }

fn agreement_list(council: Council, archive: Archive, query: AgreementQuery) -> AgreementList {
  (roster, scope) = (council.roster(), query.scope.value)
  scope.check(roster)
  var totals = Agreement(roster.keys())
  for id in archive.meetings_between(scope.from, scope.to).keys() {
    for recorded in archive.minutes(council, roster, id).votes { totals.add_vote(recorded.vote) }
  }

  var pairs = totals.pairs()
  pairs.retain(pair => {
    pair.agreed + pair.disagreed >= query.min_votes
      and (scope.covers(pair.members.0) or scope.covers(pair.members.1))
  })

  AgreementList {
    contested_votes: totals.contested_votes,
    matching_pairs: pairs.size,
    pairs: pairs.first_items(query.limit),
  }
}

data MemberVotes is Json { id: Id, title: Label, date: Date, votes: List<MemberVote> }
data RecordList is Json { meetings: List<MemberVotes>, next: Text? }

// How one member voted, with the latest meeting first.
fn record_list(council: Council, archive: Archive, query: RecordQuery) -> RecordList {
  claim if succeeds {
    every meeting in result.meetings {
      archive.minutes(council, council.roster(), meeting.id) returns minutes
        and meeting.votes == voting_record.votes_of(minutes, query.member, query.position else none)
    }
  }

  RecordQuery { member, from, to, cursor, limit, .. } = query
  wanted = query.position.map(given => error.check_field("position", given, "can't be blank"))
  roster = council.roster()
  Scope { from, to, member }.check(roster)
  page = pages.of_meetings(archive, from, to, Paging { cursor, limit }, (id, meeting) => {
    votes = voting_record.votes_of(archive.minutes(council, roster, id), member, wanted)
    if votes.is_empty() { return none }
    some(MemberVotes { id, title: meeting.title, date: meeting.date, votes })
  })

  RecordList { meetings: page.items, next: page.next }
}
