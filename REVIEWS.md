# Reviews

## 2027-01-09, at b1b2b4e
**No bug was found.**

### What was tried
All of it was against the built server, over HTTP.
- A second model, written apart from the project's tests, with about 27,000 random writes over 40
  councils, with corrected terms, tied times and restarts. It agreed on which writes are refused, and
  on problems, outcomes, flags, decisive members, floors at votes, participation's votes, agreement,
  and voting records for every position, read a page at a time.
- Odd input: microseconds, offsets, a leap second, the years 0 and 9999, odd Unicode, repeated and
  mistyped JSON fields, odd fractions, blank and repeated parameters, 2,000 damaged cursors, and a
  cursor used with other dates.
- A stranger and a removed clerk on closed sessions, 230 clerks, new head clerks, and an
  `Idempotency-Key` repeated on another route, by another clerk and after a restart.
- 200 races between a recusal and two votes, of which just one was kept each time. Five kills during
  writes lost no acknowledged entry. A journal that's cut in half or emptied is refused at startup, as
  is a second server on the same data. A linked data folder works.
- Size: with 51 seats and 60,000 votes, no report took over 1.4 s. With 650 seats and 12,000 votes,
  `/agreement` took 8 s, even for one `member`, and `/participation` 2.6 s. Eight readers at once all
  got answers. A write to a full meeting of 1,000 members with 50 terms each took up to 0.8 s.

### For the owner to decide
Each of these follows NOTES.md, so none is counted as a bug, but each could hurt someone. The worst
come first. The council is ann, bo, cy, di and eve, and its quorum is more than 1/2.
1. **Someone who went home during a closed session is shown as voting.** Ann, bo and cy arrive, and
   cy's departure is posted only in the session. A later consent vote is `carried` with no flag,
   though two of five were there, and cy's voting record has a presumed yes. The write gets a plain
   201, and the warning is only in `GET /closed-sessions/:id`. Should the clerk's reply to the vote
   mention it?
2. **A published vote can be reversed without a trace.** A `PUT` that moved bo from `yes` to `no`
   turned `carried` into `failed`. No public route shows that it was changed, and the earlier ballots
   aren't kept. Should they be?
3. **A mistyped term changes past outcomes, with no warning.** Adding fay with a term that starts in
   2026 instead of 2027 got 201, and turned a carried vote with three present into `void`. The meeting
   had no `problems`, the chair was flagged as `wrongly_declared`, and fay was absent. Should a write
   to a member say which outcomes it changes?
4. **A recusal is forgotten when the motion comes back.** Di is recused from `park`, which returns a
   week later and passes on a voice vote. Unless the clerk posts the recusal again, di is presumed to
   have voted yes on the matter of the conflict, with no flag. `concerns` can't name the earlier
   meeting's motion (409 `unknown_motion`).
5. **A motion that's never voted on can turn a recusal into a missed meeting.** Eve is recused from
   the only motion that gets a vote, and stays away. A second motion is entered ahead and then
   dropped, and eve has `missed` the meeting. Should only motions with a vote count?

Two other named gaps were tried, and seem harmless. A correction that spreads a problem to another of
an entry's motions leaves that ballot uncounted and the vote flagged, as the ticket accepts. A closed
session was read with 4 million warnings, and got 507 with 5 million.

### Also noticed
Every restart with README.md's command logs `WARNING: no working admin has the admin's name … To add
an admin, give a new name`, though the head clerk can sign in and add clerks. It isn't counted as a
bug, since it's only a line in the startup log. But the same line is the log's only sign of a real
failure: `HEAD_CLERK_NAME` naming an existing ordinary clerk, who isn't promoted.
