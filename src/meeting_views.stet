// What can be read about the meetings in an archive.
import error
import format
import json { Json }
import time { Date }
import server/http { Response }
import ./archive { Archive, Meeting }
import ./council { Council, holds_office, Roster }
import ./counting { Outcome, Position, Requirement, Seat, Tally }
import ./entries { Declared, Entry, Method, NumberedEntry }
import ./minutes { Attendance, RecordedVote }
import ./names { Id, Label }
import ./pages { Paging }
import ./problems { Problem }
import ./versions
import ./vote { Answers, Flag, Floor }

// Without a motion, nobody is recused.
pub data Instant is http.Query { at: Moment, motion: Id? }

pub type MeetingQuestion =
  | list(Paging)
  | summary(Id)
  | entries(Id)
  | vote(meeting: Id, motion: Id)
  | floor(Id, Instant)

pub fn answer(council: Council, archive: Archive, question: MeetingQuestion) -> Response {
  match question {
    :list(paging) => http.json_of(200, list(archive, paging))
    :summary(id) => http.json_of(200, summary(council, archive, id))
    :entries(id) => http.json_of(200, entry_list(archive, id))
    :vote(id, motion) => http.json_of(200, vote_details(council, archive, id, motion))
    :floor(id, instant) => http.json_of(200, floor_view(council, archive, id, instant))
  }
}

data Heading is Json { id: Id, title: Label, date: Date, rulebook: Id }

fn Heading.of(id: Id, meeting: Meeting) -> Heading {
  Heading { id, title: meeting.title, date: meeting.date, rulebook: meeting.rulebook }
}

data MeetingList is Json { meetings: List<Heading>, next: Text? }

fn list(archive: Archive, paging: Paging) -> MeetingList {
  page = pages.of_meetings(archive, none, none, paging, (id, meeting) => Heading.of(id, meeting))
  MeetingList { meetings: page.items, next: page.next }
}

pub data VoteSummary is Json {
  meeting: Id,
  motion: Id,
  title: Label,
  at: Moment,
  method: Method,
  outcome: Outcome,
  declared: Declared?,
  flags: List<Flag>,
  tally: Tally,
  presumed: Size,
  quorum: Requirement,
  majority: Requirement,
  decisive: List<Id>,
}

pub fn VoteSummary.of(meeting: Id, recorded: RecordedVote) -> VoteSummary {
  RecordedVote { motion, at, method, declared, vote, .. } = recorded
  VoteSummary {
    meeting,
    motion: motion.motion,
    title: motion.title,
    at,
    method,
    outcome: vote.verdict.outcome,
    declared,
    flags: vote.flags,
    tally: vote.verdict.tally,
    presumed: vote.verdict.presumed,
    quorum: vote.verdict.quorum,
    majority: vote.verdict.majority,
    decisive: vote.verdict.decisive,
  }
}

pub data Summary is Json {
  heading: format.Flat<Heading>,
  version: Text,
  attendance: Map<Id, Attendance>,
  votes: List<VoteSummary>,
  problems: List<Problem>,
}

pub fn summary(council: Council, archive: Archive, id: Id) -> Summary {
  roster = council.roster()
  (meeting, replayed) = (archive.meeting(id), archive.minutes(council, roster, id))
  Summary {
    heading: format.Flat(Heading.of(id, meeting)),
    version: versions.of_meeting(meeting),
    attendance: Map.of_pairs(replayed.attendance(roster)),
    votes: replayed.votes.map(it => VoteSummary.of(id, it)),
    problems: replayed.problems,
  }
}

data ListedEntry is Json { number: Int, version: Text, entry: Entry }
data EntryList is Json { entries: List<ListedEntry> }

fn entry_list(archive: Archive, id: Id) -> EntryList {
  if not archive.meetings.has(id) { fail error.not_found() }
  var listed = List<ListedEntry>()
  for NumberedEntry { number, entry } in take minutes.in_order(archive.entries_of(id)) {
    listed.push(ListedEntry { number, version: versions.of_entry(entry), entry })
  }

  EntryList { entries: listed }
}

data VoteDetails is Json { summary: format.Flat<VoteSummary>, roll: List<Seat> }

fn vote_details(council: Council, archive: Archive, id: Id, motion: Id) -> VoteDetails {
  replayed = archive.minutes(council, council.roster(), id)
  recorded = error.found(replayed.vote_on(motion))
  VoteDetails { summary: format.Flat(VoteSummary.of(id, recorded)), roll: recorded.vote.roll }
}

data FloorView is Json {
  can_vote: List<Id>,
  recused: List<Id>,
  absent: List<Id>,
  quorum: Requirement,
  has_quorum: Bool,
}

fn FloorView.of(roll: [Seat], quorum: Requirement) -> FloorView {
  FloorView {
    can_vote: members_in(roll, [:yes, :no, :abstaining]),
    recused: members_in(roll, [:recused]),
    absent: members_in(roll, [:absent]),
    quorum,
    has_quorum: quorum.is_met(),
  }
}

spec fn FloorView.shows(self, floor: Floor, roster: Roster) -> Bool {
  every member: Id {
    is_in_office = holds_office(roster, member, floor.at)
    (is_present, is_recused) = (floor.present.has(member), floor.recused.has(member))
    @can_vote.has(member) == (is_in_office and is_present and not is_recused)
      and @recused.has(member) == (is_in_office and is_recused)
      and @absent.has(member) == (is_in_office and not is_present and not is_recused)
  }
}

spec fn FloorView.agrees_with(self, vote: VoteDetails) -> Bool {
  summary = vote.summary.value
  @quorum == summary.quorum and @has_quorum == (summary.outcome is not :void) and every member: Id {
    @can_vote.has(member) == vote.roll.any(seat => seat.member == member and seat.takes_part())
      and @recused.has(member)
        == vote.roll.any(seat => seat.member == member and seat.position is :recused)
      and @absent.has(member)
        == vote.roll.any(seat => seat.member == member and seat.position is :absent)
  }
}

spec fn is_at_vote(council: Council, archive: Archive, id: Id, instant: Instant) -> Bool {
  instant.motion is some(motion)
    and vote_details(council, archive, id, motion) returns vote
    and vote.summary.value.at == instant.at
}

fn floor_view(council: Council, archive: Archive, id: Id, instant: Instant) -> FloorView {
  // A reader never sees a vote contradicted by the floor for its motion and its time.
  claim if instant.motion is some(motion)
      and vote_details(council, archive, id, motion) returns vote
      and vote.summary.value.at == instant.at {
    succeeds and result.agrees_with(vote)
  }

  claim if succeeds and not is_at_vote(council, archive, id, instant) {
    (roster, rules) = (council.roster(), archive.meeting(id).rules(council))
    minutes.floor_at(roster, rules, archive.entries_of(id), instant.at, instant.motion)
        is some(floor)
      and result.shows(floor, roster)
      and result.has_quorum
        == counting.has_quorum(floor.call_roll(roster, Answers {}), rules.quorum)
  }

  (roster, rules) = (council.roster(), archive.meeting(id).rules(council))
  entries = archive.entries_of(id)

  // An entry can have a vote's time and still come after it, so that floor is the vote's own.
  if instant.motion is some(motion)
      and minutes.vote_at(roster, rules, entries, instant.at, motion) is some(vote) {
    return FloorView.of(vote.roll, vote.verdict.quorum)
  }

  floor = error.found(minutes.floor_at(roster, rules, entries, instant.at, instant.motion))

  roll = floor.call_roll(roster, Answers {})
  prove every member: Id {
    holds_office(roster, member, floor.at) == roll.any(seat => seat.member == member)
  }

  FloorView.of(roll, counting.check_quorum(roll, rules.quorum))
}

fn members_in(roll: [Seat], positions: [Position]) -> List<Id> {
  claim every member: Id {
    result.has(member) == roll.any(seat => seat.member == member and positions.has(seat.position))
  }

  roll.filter(seat => positions.has(seat.position)).map(seat => seat.member)
}
