// Totals over the meetings in an archive.
import error
import json { Json }
import time { Date }
import server/http { Response }
import ./archive { Archive }
import ./council { Council, Roster }
import ./names { Id }
import ./participation { Participation, Totals }

// The dates are meetings' dates, and both are included.
pub data Scope is http.Query { from: Date?, to: Date?, member: Id? }

pub type Report = participation(Scope)

pub fn answer(council: Council, archive: Archive, report: Report) -> Response {
  match report {
    :participation(scope) => http.json_of(200, participation_list(council, archive, scope))
  }
}

fn Scope.check(self, roster: Roster) {
  if @from is some(first) and @to is some(last) {
    error.check(first <= last, "The period ends before it starts.", code: "bad_period")
  }

  if @member is some(id) and not roster.has(id) { fail error.not_found() }
}

fn Scope.covers(self, member: Id) -> Bool { @member is not some(wanted) or wanted == member }

data ParticipationList is Json { members: List<Participation> }

fn participation_list(council: Council, archive: Archive, scope: Scope) -> ParticipationList {
  roster = council.roster()
  scope.check(roster)
  var totals = Totals()
  for id in archive.meetings_between(scope.from, scope.to).keys() {
    totals.add_meeting(roster, archive.minutes(council, roster, id))
  }

  ParticipationList {
    members: roster.filter_map((id, member) => {
      if scope.covers(id) { some(totals.of_member(id, member.name)) } else { none }
    }),
  }
}
