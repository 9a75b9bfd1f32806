# Reviews

## 2027-01-09, at b1b2b4e
**No bug was found.**

### What was tried
All of it was against the built server, over HTTP.
- A second model, written apart from the project's tests, with about 27,000 random writes over 40
  councils, with corrected terms, tied times and restarts. It agreed on which writes are refused, and
  on problems, outcomes, flags, decisive members, floors at votes, participation's votes, agreement,
  and voting records for every position, read a page at a time.
- Odd input: microseconds, offsets, a leap second, the years 0 and 9999, odd Unicode, repeated and
  mistyped JSON fields, odd fractions, blank and repeated parameters, 2,000 damaged cursors, and a
  cursor used with other dates.
- A stranger and a removed clerk on closed sessions, 230 clerks, new head clerks, and an
  `Idempotency-Key` repeated on another route, by another clerk and after a restart.
- 200 races between a recusal and two votes, of which just one was kept each time. Five kills during
  writes lost no acknowledged entry. A journal that's cut in half or emptied is refused at startup, as
  is a second server on the same data. A linked data folder works.
- Size: with 51 seats and 60,000 votes, no report took over 1.4 s. With 650 seats and 12,000 votes,
  `/agreement` took 8 s, even for one `member`, and `/participation` 2.6 s. Eight readers at once all
  got answers. A write to a full meeting of 1,000 members with 50 terms each took up to 0.8 s.

### For the owner to decide
Each of these follows NOTES.md, so none is counted as a bug, but each could hurt someone. The worst
come first. The council is ann, bo, cy, di and eve, and its quorum is more than 1/2.
1. **Someone who went home during a closed session is shown as voting.** Ann, bo and cy arrive, and
   cy's departure is posted only in the session. A later consent vote is `carried` with no flag,
   though two of five were there, and cy's voting record has a presumed yes. The write gets a plain
   201, and the warning is only in `GET /closed-sessions/:id`. Should the clerk's reply to the vote
   mention it?
2. **A published vote can be reversed without a trace.** A `PUT` that moved bo from `yes` to `no`
   turned `carried` into `failed`. No public route shows that it was changed, and the earlier ballots
   aren't kept. Should they be?
3. **A mistyped term changes past outcomes, with no warning.** Adding fay with a term that starts in
   2026 instead of 2027 got 201, and turned a carried vote with three present into `void`. The meeting
   had no `problems`, the chair was flagged as `wrongly_declared`, and fay was absent. Should a write
   to a member say which outcomes it changes?
4. **A recusal is forgotten when the motion comes back.** Di is recused from `park`, which returns a
   week later and passes on a voice vote. Unless the clerk posts the recusal again, di is presumed to
   have voted yes on the matter of the conflict, with no flag. `concerns` can't name the earlier
   meeting's motion (409 `unknown_motion`).
5. **A motion that's never voted on can turn a recusal into a missed meeting.** Eve is recused from
   the only motion that gets a vote, and stays away. A second motion is entered ahead and then
   dropped, and eve has `missed` the meeting. Should only motions with a vote count?

Two other named gaps were tried, and seem harmless. A correction that spreads a problem to another of
an entry's motions leaves that ballot uncounted and the vote flagged, as the ticket accepts. A closed
session was read with 4 million warnings, and got 507 with 5 million.

### Also noticed
Every restart with README.md's command logs `WARNING: no working admin has the admin's name … To add
an admin, give a new name`, though the head clerk can sign in and add clerks. It isn't counted as a
bug, since it's only a line in the startup log. But the same line is the log's only sign of a real
failure: `HEAD_CLERK_NAME` naming an existing ordinary clerk, who isn't promoted.

## 2027-01-09, at f4f7b26
**No bug was found.** This review looked where the one above didn't.

### What was tried
All of it was against the built server, over HTTP.
- Another model, with 30,000 random writes over 60 councils, of which 12,000 were accepted. It agreed
  on attendance, floors between votes, closed sessions' warnings, changes of date with and without
  `move_entries`, the rest of participation, and the pages of `/meetings` and `/decisive-votes`.
- An upgrade from data saved by the build at 7304601. Its 92 replies were the same, apart from the new
  fields. A mistyped date in it could be mended, and a third head clerk removed its two. The old build
  refuses the newer data, and leaves it intact.
- Storage: a limit on file size, full memory, and a data folder that's moved, deleted or replaced in
  use. In each case writes were refused. A flipped bit in the journal is refused at startup. Twenty
  kills and stops during 1,170 moves of a meeting never left one half done, nor did a reader see one.
- Privacy: a stranger's statuses, headers and bodies, on 22 paths by five methods, were the same with
  and without a closed session. 200 sessions made no difference in time beyond the noise.
- Accounts: logins that raced with a new password or a removal left no working token, also after a
  kill. Odd names and passwords, and a head clerk whose first appointment failed.
- Every kind of entry, and a rulebook, can be sent back as it was read. Warnings work in the years 0
  and 9999. Pages that end early listed each of 600 meetings once, across a restart.
- While up to 200 strangers read reports on 48,000 votes, every write by a clerk was saved within
  0.06 s. With 64 readers or more, some of them got 429 or 504.

### For the owner to decide
None of these breaks a rule in NOTES.md, but each could hurt someone. The worst come first, and the
council is as above.
1. **Stepping out over one item of a consent calendar makes a member absent from all the others.** Di
   is recused from one of 12 motions, leaves the room, and returns a minute after their one consent
   vote. Di's participation has 1 recused, 11 absent and `percent_present` 0.0. That follows the ticket
   on calendars, but SPEC.md says that a recusal never counts as an absence, and di can't leave for
   just one item. Should such a member be recused from the whole calendar?
2. **A recusal from an amendment doesn't cover the motion that it amends.** Cy is recused from `grant`,
   which `concerns` `budget`, and carries. Then `budget` passes on a voice vote. Unless the clerk
   posts a second recusal, cy has a presumed yes on the budget that now holds the grant, with no flag.
3. **One clerk's correction silently undoes another's.** Two corrections start from the same copy of a
   vote. The first moves cy to `no`, so that it fails, and the second only adds `declared`. Both get
   204, and the vote is `carried` again, with cy as yes. `If-Match` is ignored. Should a correction
   from a stale copy be refused?
4. **A majority of `{"members":2}` carries 2 to 3,** with no flag, even if it's `of` the `votes_cast`.
   A rule such as "a majority of the votes cast, and at least four" can't be written. Is one needed?
5. **A mistyped or unsupported parameter is ignored.** `/participation?form=2030-01-01` gives the
   totals for all time, and `/meetings?from=…&to=…` lists every meeting. A floor with `motoin=park`
   shows a recused member as able to vote, or as absent if they've left, as one with no `motion` does.

### Also noticed
- **`/decisive-votes` can get 507 `over_memory`, even with `limit=1`,** and NOTES.md doesn't list that
  limit. It took 1,000 members with ids of 40 characters, all present at two meetings of 900 votes,
  each with one yes, one no and so 999 decisive members. With 800 votes, ids of 20 characters or 720
  members it got 200, as it did with dates that select one meeting. No real council comes near that,
  so it isn't counted as a bug.
- If the journal loses its last few entries after a kill, the server starts without them, and says so
  only in its log. That looks to it just like a write that the kill cut short.
