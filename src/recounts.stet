// Saves a member. Votes are counted from the members' terms as they now stand, so a mistyped term
// could otherwise change a past outcome, and nobody would be told.
import ./archive { Archive }
import ./council { Council, holds_office, Member }
import ./counting { Outcome }
import ./minutes { Minutes }
import ./names { Id }

pub data ChangedVote { meeting: Id, motion: Id }

// Unless it's a `recount`, this fails with the first open vote whose outcome it would change, and
// then the caller has to discard the change.
pub fn save_member(edit council: Council, open: Archive, id: Id, member: Member, recount: Bool) {
  before = council.roster()
  council.members.put(id, member)
  if recount or before.get(id)?.terms == member.terms { return }

  after = council.roster()
  for meeting in open.meetings_between(none, none).keys() {
    // Other writers are waiting, so this only replays a meeting whose rolls would differ.
    if open.has_vote_when(meeting, at => holds_office(before, id, at) != member.is_in_office(at)) {
      was = outcomes(open.minutes(council, before, meeting))
      now = outcomes(open.minutes(council, after, meeting))

      // Terms have no bearing on which votes were taken, so the two lists line up.
      for place, (motion, outcome) in was {
        if now[place].1 != outcome { fail ChangedVote { meeting, motion } }
      }
    }
  }
}

fn outcomes(minutes: Minutes) -> List<(Id, Outcome)> {
  minutes.votes.map(it => (copy it.motion.motion, it.vote.verdict.outcome))
}
