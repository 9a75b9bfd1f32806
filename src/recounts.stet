// Saves a member. Votes are counted from the members' terms as they now stand, so a mistyped term
// could otherwise change a past outcome, and nobody would be told.
import ./archive { Archive }
import ./council { Council, holds_office, Member, Roster }
import ./counting { Outcome }
import ./minutes { Minutes }
import ./names { Id }

pub data ChangedVote { meeting: Id, motion: Id }

// Unless it's a `recount`, this fails with the first open vote whose outcome it would change, and
// then the caller has to discard the change.
pub fn save_member(edit council: Council, open: Archive, id: Id, member: Member, recount: Bool) {
  claim if recount { succeeds }
  claim if succeeds { council.members.row(id) == member }

  // No other meeting's rolls can differ, but that's only tested.
  claim if succeeds and not recount {
    every key: (Id, Int) {
      if open.entries.row(key) is some(:vote(ballots))
          and open.meetings.row(key.0) is not none
          and holds_office((old council).roster(), id, ballots.at)
            != member.is_in_office(ballots.at) {
        keeps_outcomes(council, open, key.0, (old council).roster(), council.roster())
      }
    }
  }

  before = council.roster()
  council.members.put(id, member)
  if recount or before.get(id)?.terms == member.terms { return }

  after = council.roster()
  for meeting in open.meetings_between(none, none).keys() {
    // Other writers are waiting, so this only replays a meeting whose rolls would differ.
    if open.has_vote_when(meeting, at => holds_office(before, id, at) != member.is_in_office(at)) {
      check_outcomes(council, open, meeting, before, after)
    }
  }
}

spec fn keeps_outcomes(
  council: Council,
  open: Archive,
  id: Id,
  before: Roster,
  after: Roster,
) -> Bool {
  open.minutes(council, before, id) returns was
    and open.minutes(council, after, id) returns now
    and was.votes.size == now.votes.size
    and every place, recorded in was.votes {
      recorded.vote.verdict.outcome == now.votes[place].vote.verdict.outcome
    }
}

fn check_outcomes(council: Council, open: Archive, id: Id, before: Roster, after: Roster) {
  claim if succeeds { keeps_outcomes(council, open, id, before, after) }

  was = outcomes(open.minutes(council, before, id))
  now = outcomes(open.minutes(council, after, id))
  if was == now { return }

  changed = was.first_where(it => not now.has(it)) else panic("both lists have the same motions")
  fail ChangedVote { meeting: id, motion: changed.0 }
}

fn outcomes(minutes: Minutes) -> List<(Id, Outcome)> {
  minutes.votes.map(it => (copy it.motion.motion, it.vote.verdict.outcome))
}
