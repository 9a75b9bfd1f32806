# Notes

## Rules that must always hold
1. For every vote, yes, no, abstaining, recused and absent add up exactly to those in office.
2. My recusal never counts as an absence, or as a disagreement with anyone. Leaving the room over one
   motion never makes me absent from the others in the same vote.
3. A ballot of mine, listed or presumed, counts only if I was in office, in the room and not recused.
4. A presumed ballot is always shown as presumed, and never makes anyone decisive or counts toward
   agreement.
5. A vote taken without the required attendance is flagged, and never shown as carried.
6. One vote on several motions gives just the results that separate votes would, unless someone has
   stepped out of it.
7. The floor for a motion, at the time of its vote, agrees with that vote's roll and quorum.
8. My voting record gives the position that I have in each vote's roll, and over the same dates it adds
   up to the five counts of `votes` in my participation.
9. Only clerks see anything of a closed session, even that it took place, and no public answer depends
   on one.
10. Only clerks change the record, and what they've been told is saved is never lost.
11. A refused write changes nothing, and one that gives a stale version is refused.
12. No write puts an entry more than two days from its meeting's date.
13. Adopting new rules doesn't change the outcome of an earlier vote.
14. No write to a member changes a public outcome, unless the clerk asks for a recount.

## Other rules that a user would notice
### Members and clerks
- A term includes its start and not its end, and may begin or end during a meeting.
- A member is never deleted. One who was added by mistake can be given no terms.
- A head clerk can remove ordinary clerks and earlier head clerks, who keep their rights until then.
- For `HEAD_CLERK_NAME`, a name is used if a clerk has it, or a head clerk ever had it. A removed ordinary
  clerk's name counts as new, and gets a new account with the password in the settings.

### Entries and recusals
- The public sees each entry of an open meeting at once, including a recusal's reason.
- A second arrival of someone who is in the room changes nothing, as at a roll call after a recess.
- A floor includes every entry that has its time. But the floor for a motion, at exactly the time of its
  vote, is as it stood when that vote was taken.
- A motion is voted on once. It has to be entered before a recusal from it, so enter it early for a
  conflict that's declared at the start. A recusal is refused if it would take effect after the
  vote, so one that's posted late needs an earlier time than the vote's.
- A recusal lasts for one meeting, and a motion can't concern one from another meeting. The member
  needn't have come. If they're out of the room for a motion that it doesn't cover, they're absent from
  that one, unless they've stepped out of a vote on both.

### Votes
- Someone who could vote, and isn't listed in a roll call, is abstaining.
- Presumed ballots follow the record as it now stands. They never cause a refusal or a problem, and the
  entry never lists them.
- No threshold is met by nobody, so a motion with no yes fails. The chair has no casting vote.
- A vote that has `needs_roll_call` keeps its outcome. That flag comes last, and is there even if
  nobody is presumed.
- A vote on several motions is checked against the limit on entries first. Then it's refused as the
  first motion in its list would be, if that were voted on alone. But a ballot from someone who has
  stepped out is refused as `recused`, whichever motion is first.
- A problem that several of an entry's motions share is listed once. So a write that only spreads one
  to another of that entry's motions adds no problem, and isn't refused. That ballot isn't counted,
  and the vote is flagged.

### Corrections
- A corrected entry keeps its number. Its earlier versions aren't kept, so the public can't tell that
  it was changed.
- A version depends only on what it covers. So a correction that puts things back restores it, and
  `move_entries` changes those of the entries that move.
- `If-Match` is checked before the write's other rules. So something that isn't there gets 412 with it,
  and 404 without. A version that isn't in quotes gets 412, and `*` matches any version.
- An entry's distance from its meeting's date is measured in UTC. A correction that keeps the date isn't
  refused for it, even if older data has entries that are far from that date.
- With `move_entries`, the distance is checked on the moved times. A move past the years 0 to 9999 gets
  `far_from_meeting` too.

### Attendance and reports
- A meeting begins with its first arrival, departure or vote, and ends with its last entry. To record
  one that nobody came to, post an arrival with no members.
- A meeting counts for whoever was in office at some time during it. They attended if they ever
  arrived. Otherwise they missed it, unless they have a recusal, and are recused from every motion of
  their own term. A motion is of their term if they were in office at its vote, or, if it had none,
  while it waited for one.
- A void vote counts toward participation, and is in a voting record.
- In a voting record, a meeting with no vote to list is left out, and doesn't count toward `limit`. A
  presumed ballot is under its side, so `position=yes` keeps a presumed yes.

### Closed sessions
- Closed sessions have no totals, even for clerks.
- A session has a warning for each member and open vote where all of these hold:
  - The member's last arrival or departure in the session is a departure.
  - The vote is later than that, in a meeting that's dated within two days of the session's date.
  - The vote's roll has them as present, even if they're recused.
  - No arrival or ballot in that meeting names them, from the time of the departure up to and
    including the vote. Being listed as abstaining is a ballot, and a presumed ballot names nobody.
    An entry that has the vote's time and a higher number comes after it.
- Warnings are in the order of the votes' times, and then of meeting, motion and member ids. They
  follow the record as it now stands, and never refuse a write.

### Queries and pages
- A stray query name gets `unknown_name`, even if its value is blank, and only the first is named. A
  stranger still gets 401 first, on a route that's for clerks.
- A blank `position` gets 400, and so does a `member` that couldn't be an id.
- A cursor is a place among the open meetings, so it works in any of their lists, with any dates. It gets
  400 at `/closed-sessions`, and so does one of theirs anywhere else.

### Limits
README.md gives the sizes of pages, and the time that a write to a member has.
- Ids are 1 to 40 of a-z, 0-9, - and _. A name, title or reason has up to 1,000 bytes, and can't be
  blank. A request has up to 64 KiB.
- There can be 1,000 members with 50 terms each, and 1,000 rulebooks with 50 majorities each.
- A meeting can have 2,000 entries, and a vote counts once for each of its motions.
- Writes wait for one another. One to a meeting gets about a second of CPU time, so at all of those
  limits at once it can be refused with `over_cpu`.
- A move saves all of a meeting's entries together, so it can be refused with 413 if they take much
  more than 40 MB.
- A closed session is read in 1 GiB of memory, which holds the million warnings that one full meeting
  can give it. With several such meetings, it can get 507.
- `/decisive-votes` can get 507 on very large meetings, even with `limit=1`, as with two of 900 votes
  that each have 999 decisive members. Ask for dates that hold fewer of them.
