# Notes

## Open questions about the spec
None.

## Rules that must always hold
1. For every vote, yes, no, abstaining, recused and absent add up exactly to those in office.
2. My recusal never counts as an absence, or as a disagreement with anyone.
3. My ballot counts only if I was in office, in the room and not recused.
4. A vote taken without the required attendance is flagged, and never shown as carried.
5. Only clerks see anything of a closed session, its warnings included, and no public answer depends
   on one.
6. Only clerks change the record, and what they've been told is saved is never lost.
7. Adopting new rules doesn't change the outcome of an earlier vote.
8. The floor for a motion, at the time of its vote, agrees with that vote's roll and quorum.
9. No write puts an entry more than two days from its meeting's date, and a refused one changes
   nothing.
10. I'm never presumed to have voted unless I was in office, in the room and not recused.
11. A presumed ballot is always shown as presumed, and never makes anyone decisive or counts toward
    agreement.
12. One vote on several motions gives just the results that separate votes would, apart from rule 15.
13. My position in my voting record is the one that I have in that vote's roll.
14. Over the same dates, my whole voting record adds up to the five counts of `votes` in my
    participation.
15. Leaving the room over one motion never makes me absent from the others in the same vote.
16. A write that gives a stale version changes nothing.
17. No write to a member changes a public outcome, unless the clerk asks for a recount.

## Other rules that a user would notice
- A term includes its start and not its end, and may begin or end during a meeting.
- Entries take effect in the order of their times, and then of their numbers, so one can be posted
  late. A corrected entry keeps its number. Its earlier versions aren't kept, for now, so the public
  can't tell that it was changed.
- A version depends only on what it covers. So a correction that changes nothing keeps it, one that
  puts things back restores it, and `move_entries` changes those of the entries that move.
- `If-Match` is checked before the write's other rules. So something that has been removed gets 412 with
  it, and 404 without. A version that isn't in quotes gets 412, and `*` matches any version.
- The floor for a motion, at exactly the time of its vote, is as it stood when that vote was taken.
  Any other floor includes every entry that has its time.
- An entry's time, in UTC, has to be within two days of its meeting's date. A correction that changes
  the date is refused if it would leave any entry further away. One that keeps the date isn't, even
  if older data has entries that are far from it.
- With `move_entries`, every entry moves by as many whole days as the date does, in UTC, and that
  check applies to the moved times. A move past the years 0 to 9999 gets `far_from_meeting` too.
- A second arrival of someone who is in the room changes nothing, as at a roll call after a recess.
- Someone who could vote, and isn't listed in a roll call, is abstaining. In a voice or consent vote
  they're presumed to have taken the declared side, as the record now stands. A presumed ballot never
  causes a refusal or a problem, and the entry never lists it.
- A voice or consent vote needs `declared`. A consent vote has to be declared carried, and list no `no`.
- A voice or consent vote under a majority that's `roll_call_only` is accepted, and keeps its outcome.
  Its last flag is `needs_roll_call`, even if nobody is presumed.
- A vote on several `motions` has a result for each, in the list's order. It's one entry, and counts
  once for each motion toward a meeting's limit. That limit is checked first. Then it's refused as the
  first motion in its list would be, if that were voted on alone. But a ballot from someone who has
  stepped out is refused as `recused`, whichever motion is first.
- A problem that several of an entry's motions share is listed once. So a write that only spreads one
  to another of that entry's motions adds no problem, and isn't refused. That ballot isn't counted,
  and the vote is flagged.
- A motion is voted on once. It has to be entered before a recusal from it, so enter it early for a
  conflict that's declared at the start. A recusal is refused if it would take effect after the
  vote, so one that's posted late needs an earlier time than the vote's.
- A recusal lasts for one meeting, since a member declares a conflict at each, and a motion can't
  concern one from another meeting. The member needn't have come. If they're out of the room for a
  motion that it doesn't cover, they're absent from that one, unless they've stepped out of a vote on
  both, as README.md describes.
- Each rulebook chooses how recused members count toward a quorum. Under two of the three choices a
  recusal can cost a vote its quorum, though it's never reported as an absence.
- The chair has no casting vote. A tie that the chair declares carried is flagged.
- A write to a member is refused for what's on record only if it would change an open vote's outcome,
  with no `recount`. One that's saved can still change tallies and flags, and entries that no longer
  fit show as the meeting's `problems`. Any other write that would add a problem is refused.
- Correcting which rulebook a meeting uses judges its votes again.
- No threshold is met by nobody, so a motion with no yes fails.
- A member is decisive if they could vote, and another ballot of theirs alone would have changed the
  outcome. That can be someone who abstained. Nobody is decisive in a vote with a presumed ballot.
- A vote is contested if it has a quorum, a yes, a no and no presumed ballot. Two members agree or
  disagree on it only if both said yes or no. Pairs who never did aren't listed.
- A void vote counts toward participation, and not toward decisive votes or agreement.
- A member's voting record has every vote of an open meeting that was taken while they were in
  office, void ones too. A meeting with no vote to list is left out, and doesn't count toward `limit`.
- A presumed ballot is in that record under its side, so `position=yes` keeps a presumed yes. A blank
  `position` isn't one of the five, and gets 400. So does a `member` that couldn't be an id.
- `percent_present` is the share of votes that a member was there for, leaving out their recusals.
- A meeting begins with its first arrival, departure or vote, and ends with its last entry. To record
  one that nobody came to, post an arrival with no members.
- A meeting counts for whoever was in office at some time during it. They attended if they ever
  arrived. Otherwise they missed it, unless they have a recusal, and are recused from every motion of
  their own term. A motion is of their term if they were in office at its vote, or, if it had none,
  while it waited for one.
- The public sees each entry of an open meeting at once, including a recusal's reason. It can't see
  that a closed session took place. Closed sessions have no totals, even for clerks.
- Nothing carries over between a closed session and an open meeting, so someone who leaves during a
  session is present in the meeting until a clerk posts their departure there too. The session has a
  warning for each member and open vote where all of these hold:
  - The member's last arrival or departure in the session is a departure.
  - The vote is later than that, in a meeting that's dated within two days of the session's date.
  - The vote's roll has them as present, even if they're recused.
  - No arrival or ballot in that meeting names them, from the time of the departure up to and
    including the vote. Being listed as abstaining is a ballot, and a presumed ballot names nobody.
    An entry that has the vote's time and a higher number comes after it.
- Warnings are in the order of the votes' times, and then of meeting, motion and member ids. They
  follow the record as it now stands, and never refuse a write.
- A stray query name gets `unknown_name`, even if its value is blank, and only the first is named. A
  stranger still gets 401 first, on a route that's for clerks.
- A cursor is a place among the open meetings, so it works in any of their lists, with any dates. It gets
  400 at `/closed-sessions`, and so does one of theirs anywhere else.
- A head clerk can remove ordinary clerks and earlier head clerks, who keep their rights until then.
- For `HEAD_CLERK_NAME`, a name is used if a clerk has it, or a head clerk ever had it. A removed ordinary
  clerk's name counts as new, and gets a new account with the password in the settings.
- A member is never deleted. One who was added by mistake can be given no terms.
- Ids are 1 to 40 of a-z, 0-9, - and _. A name, title or reason has up to 1,000 bytes, and a request
  64 KiB. There can be 1,000 members with 50 terms each, 1,000 rulebooks with 50 majorities each, and
  2,000 entries in a meeting. A write gets about a second of CPU time, so one to a meeting that's at
  all of those limits at once can be refused with `over_cpu`. One to a member gets about five seconds,
  while other writes wait. A move saves all of a meeting's entries
  together, so it can be refused with 413 if they take much more than 40 MB. A closed session is read
  in 1 GiB of memory, which holds the million warnings that one full meeting can give it. With several
  such meetings, it can get 507. So can `/decisive-votes` on very large meetings, even with `limit=1`,
  as with two of 900 votes that each have 999 decisive members. Ask for dates that hold fewer of them.
