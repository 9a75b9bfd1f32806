# Notes

## Open questions about the spec
- **Does a recused member count toward the quorum?** Councils differ, so each rulebook has to say.
  Under two of its three choices a recusal can cost a vote its quorum, though it's never reported
  as an absence.
- **What if someone leaves during a closed session and doesn't come back?** A closed session has a
  record of its own, and nothing carries over in either direction. The clerk posts that departure
  in the public meeting too, or the member counts as abstaining there.
- **Does the chair have a casting vote?** Not here, since a second ballot wouldn't add up to those
  in office. A tie that the chair declares carried is flagged.

## Rules that must always hold
1. For every vote, yes, no, abstaining, recused and absent add up exactly to those in office.
2. My recusal never counts as an absence, or as a disagreement with anyone.
3. My ballot counts only if I was in office, in the room and not recused.
4. A vote taken without the required attendance is flagged, and never shown as carried.
5. Only clerks see anything of a closed session, and it never affects a public total.
6. Only clerks change the record, and what they've been told is saved is never lost.
7. Adopting new rules doesn't change the outcome of an earlier vote.
