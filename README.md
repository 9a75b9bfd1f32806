# Council Voting Records

This is an HTTP service that keeps one council's voting record. During a meeting, a clerk posts who
arrives, leaves, steps aside over a conflict of interest, and votes. The service works out who could
vote at each moment, and checks each outcome against the council's own rules. Anyone can then read
how each member voted, the votes in which one person was decisive, and who tends to agree with whom.
Closed sessions are for clerks alone.

This page shows how to [run it](#running-it), [keep the record](#keeping-the-record) and
[read the record](#reading-the-record), and then says [what is proved](#what-is-proved-and-what-is-only-tested).
NOTES.md has the finer rules and the limits.

## Running it
Build the server, and start it with a name and a password for the head clerk.

```sh
stet build
HEAD_CLERK_NAME=head HEAD_CLERK_PASSWORD='a long password' tmp/main
```

It listens on `HOST` (127.0.0.1) and `PORT` (8080), and keeps its data in the folder `DATA` (data).

In another shell, sign in and record a meeting. Di steps aside from the vote on a park, which carries
2 to 1. She then comes back, and two more motions pass together by consent.

```sh
api=http://127.0.0.1:8080
token=$(curl -s $api/login --json '{"name":"head","password":"a long password"}' |
  sed 's/.*"token":"\([^"]*\)".*/\1/')
post() { curl -s -H "Authorization: Bearer $token" "$api$1" --json "$2"; echo; }

for id in ann bo cy di eve; do
  post /members '{"id":"'$id'","name":"Councillor '$id'","terms":[{"starts":"2026-01-01T00:00:00Z"}]}'
done
post /rulebooks '{"id":"2026","quorum":{"needs":{"more_than":"1/2"},"recused":"not_counted"},
  "majorities":{"simple":{"needs":{"more_than":"1/2"},"of":"votes_cast"}}}'
post /meetings '{"id":"jan","title":"Regular meeting","date":"2027-01-05","rulebook":"2026"}'

log=/meetings/jan/entries
post $log '{"type":"arrival","at":"2027-01-05T19:00:00Z","members":["ann","bo","cy","di"]}'
post $log '{"type":"motion","at":"2027-01-05T19:10:00Z","motion":"park","title":"Buy the park","majority":"simple"}'
post $log '{"type":"recusal","at":"2027-01-05T19:11:00Z","motion":"park","member":"di","reason":"Owns the land"}'
post $log '{"type":"departure","at":"2027-01-05T19:11:00Z","members":["di"]}'
post $log '{"type":"vote","at":"2027-01-05T19:30:00Z","motion":"park","yes":["ann","bo"],"no":["cy"],"declared":"carried"}'

post $log '{"type":"arrival","at":"2027-01-05T19:32:00Z","members":["di"]}'
post $log '{"type":"motion","at":"2027-01-05T19:35:00Z","motion":"road","title":"Mend the road","majority":"simple"}'
post $log '{"type":"motion","at":"2027-01-05T19:35:00Z","motion":"pool","title":"Open the pool","majority":"simple"}'
post $log '{"type":"vote","at":"2027-01-05T19:40:00Z","motions":["road","pool"],"method":"consent","declared":"carried"}'
```

Anyone can now read the results, without signing in.

```sh
get() { curl -s "$api$1"; echo; }

get /meetings/jan/votes/park    # It carried 2 to 1, with Di recused and Eve absent.
get /meetings/jan/votes/road    # It carried with four presumed yeses.
get '/meetings/jan/floor?at=2027-01-05T19:20:00Z&motion=park'  # Ann, Bo and Cy could vote.
get '/participation?member=di'  # Di has two yeses, one recusal and no absence.
get '/voting-record?member=cy&position=no'  # Cy voted against the park.
get /decisive-votes             # Ann or Bo could have swung the park.
get /agreement                  # Only the park was contested, and Ann and Bo agreed on it.
```

## Keeping the record
These routes are for clerks, who send the `token` from `/login` as in the example above.

| A clerk may | To |
|-|-|
| `POST /login`, `/logout` or `/password` | Sign in or out, or send an `old_password` and a `new_password` |
| `GET /clerks` | List the clerks. The head clerk may also `POST` a `name` and a `password`, or `DELETE /clerks/:id` |
| `POST /members`, `PUT /members/:id` | Add a member, or replace their `name` and `terms` (`starts`, and perhaps `ends`) |
| `POST /rulebooks` | Adopt rules |
| `POST /meetings`, `PUT` or `DELETE /meetings/:id` | Add a meeting, replace its `title`, `date` and `rulebook`, or remove an empty one |
| `POST /meetings/:id/entries`, `PUT` or `DELETE /meetings/:id/entries/:number` | Add, correct or strike an entry |
| Use every `/meetings` route as `/closed-sessions` | Record and read a closed session |

A refusal has an `error` code and a `message`. To retry a write safely, send an `Idempotency-Key`
header. Sending that key again with another body gets 409 `key_reused`.

### Before the first meeting
The head clerk's account is made the first time that its name is given. To replace them, restart with
a new name and password, and have the new head clerk remove the old one. Starting with any used name
but the current head clerk's logs a warning, and changes nobody's rights.

Add the members, and then a rulebook. A rulebook never changes, so new rules get a new id. It has one
`quorum`, which is the attendance that a vote needs, and named `majorities`, of which each motion
names one.
- What each of them `needs` is written as `{"more_than":"1/2"}`, `{"at_least":"2/3"}` or
  `{"members":5}`. A majority of `{"members":2}` needs two yeses, however many say no.
- A majority is `of` the `votes_cast`, or of those `present` and able to vote, `not_recused` or
  `in_office`. One with `"roll_call_only":true` demands a roll call.
- A quorum is of those in office. Its `recused` members are `counted_if_present`, `not_counted`, or
  `left_out` of both sides of the fraction. Under the last two, a recusal can cost a vote its quorum.

### During a meeting
An entry is an `arrival`, a `departure`, a `motion`, a `recusal` or a `vote`, and the example above has
each of them. Entries take effect in the order of their times, and then of their numbers, so one can be
posted late. Each time has to be within two days of the meeting's date. If it contradicts the record, as
a ballot from someone who has left does, it gets a 409 that names the `entry` and any `member` at fault.

A motion that amends, postpones or reconsiders another names it in `concerns`, and recusals from that
one then cover it.

A vote lists who said `yes`, who said `no` and who is `abstaining`, and `declared` is the chair's
`carried` or `failed`. Its `method` is `roll_call`, unless it says `voice` or `consent`. In those two,
list only the members whose ballots you know. Everyone else who could vote is presumed to have taken the
`declared` side, which has to be given. A consent vote must be declared carried, and list no `no`.

A vote of any method may give `motions` in place of `motion`. It stays one entry, and each motion gets
the result that a vote on it alone would. If any of those votes would be refused, the whole entry is.

The one exception is for a member who has *stepped out*, since the record can't say why someone left. A
member who has arrived earlier in the meeting, is out of the room for a vote on several motions, and is
recused from any of them, is recused from them all. That counts as any recusal does, toward quorums and
majorities too. It holds for that vote alone, and not for other votes that concern its motions, or for
floors at other times.

### Around a closed session
Nothing carries over between a closed session and an open meeting, so a member who goes home during a
session still counts toward the open meeting's quorum. `GET /closed-sessions/:id` has `warnings`, with
a `member`, `meeting` and `motion` for each later open vote that counts someone who left the session,
and whom no arrival or ballot has named since.

No write mentions these warnings. So look at them after each open vote that follows a closed session,
and again once both records are complete or either is corrected. If the member had gone, post their
departure in the open meeting, which recounts its votes. If they came back, post an arrival there, timed
between their leaving and the vote.

### Correcting a mistake
Each member in `/members`, each listed entry and `/meetings/:id` have a `version`, which changes just
when they do. A meeting's covers only its title, date and rulebook. Send it with a correction or a
removal, as `If-Match: "<version>"`, so that you can't undo another clerk's work. If it's no longer
current, the write gets 412 `stale_version` and changes nothing, so read it again. Without the header,
the write replaces whatever is there.

Giving a meeting another rulebook judges its votes again. A new date that's more than two days from one
of its entries gets 400 `far_from_meeting`. If the meeting was recorded on the wrong day, add
`"move_entries":true` to the correction, and every entry moves by as many days as the date does.

Votes are counted from the members' terms as they now stand. So adding or correcting a member gets 409
`changes_outcome` if it would change the outcome of a vote in an open meeting. The refusal names the
`meeting` and `motion` of the first, by meeting date, meeting id and then the order of votes. If the
terms are right, send them again with `"recount":true`. Closed sessions aren't checked. Terms that
change no outcome can still change tallies and flags, and entries that no longer fit show as the
meeting's `problems`.

Ten years of a 15-member council, with 100 votes a week, take about a second to check. If a record is
too large to check in five, the write gets 422 `over_cpu` and changes nothing. Then check the terms'
dates yourself, and send it with `"recount":true`, which skips the check. To see what that changed,
compare the outcomes in a long-serving member's `/voting-record` before and after.

## Reading the record
| Anyone may `GET` | For |
|-|-|
| `/members`, `/rulebooks` | The members with their terms, and the council's rules |
| `/meetings` | The meetings, latest first |
| `/meetings/:id` | Attendance, each vote's result, and any problems in the record |
| `/meetings/:id/entries` | The clerk's entries, in order |
| `/meetings/:id/votes/:motion` | One vote, with its `roll` of each member's position |
| `/meetings/:id/floor?at=&motion=` | Who could vote at a moment, and whether they made a quorum. `motion` is optional |
| `/participation` | Each member's meetings, ballots and decisive votes |
| `/voting-record?member=` | How one member voted, by meeting |
| `/decisive-votes` | The votes that one member could have swung, by meeting |
| `/agreement` | Pairs of members, those who agree most first |

### A vote's result
A vote is `carried`, `failed`, or `void` for lack of a quorum. Each member in office has one position
in it: `yes`, `no`, `abstaining`, `recused` or `absent`. Each seat in its roll says whether that
`is_presumed`, and the result says how many ballots are `presumed`. A vote can have these flags:
- `no_quorum` means that too few members attended.
- `wrongly_declared` means that the chair declared it carried and it wasn't, or the other way round.
- `ballot_not_counted` means that it lists someone who couldn't vote.
- `needs_roll_call` means that its majority demands a roll call, and it was taken another way.

### The four reports
Each report takes a `member`, and the meetings' dates `from` and `to`.
- `/participation` counts each member's meetings and positions, and how many of their ballots were
  `presumed`. Its `percent_present` is the share of votes that they were there for, leaving out their
  recusals.
- `/voting-record` needs its `member`. It lists `meetings`, latest first, with the `votes` that were
  taken while that member was in office. Each has its `motion`, `title`, `at`, `outcome` and `flags`,
  and the member's `position`. If their ballot was presumed, and only then, it also has
  `"is_presumed":true`. Give a `position` to keep only such votes.
- `/decisive-votes` lists the votes in which someone was *decisive*. A member is decisive if they could
  vote, and another ballot of theirs alone would have changed the outcome. That can be someone who
  abstained. A vote with a presumed ballot has no known margin, so nobody is decisive in it.
- `/agreement` counts only *contested* votes, which are those that have a quorum, a yes, a no and no
  presumed ballot. Two members agree or disagree on one only if both said yes or no, and pairs who
  never did aren't listed. `min_votes` leaves out the pairs who did so in fewer votes than that, and
  `limit` keeps up to 1,000 pairs.

### Pages and queries
`/meetings`, `/voting-record` and `/decisive-votes` come in pages of `limit` meetings, which is 50 by
default and can be up to 200. Pass a reply's `next` as `cursor` to get the following page. A page of
very large meetings can end early, so go on until there's no `next`.

A `cursor` that's cut short or made up gets 400, and a blank one gives the first page. A real one still
works after a restart, or once its meeting has been removed. A query name that a route doesn't take gets
400, with that name as `field`. Only `/healthz` ignores its query.

## What is proved, and what is only tested
SPEC.md makes five promises. The first four are proved, and the last is only tested.
1. Yes, no, abstaining, recused and absent add up exactly to those in office, for every vote.
2. A recusal never counts as an absence or a disagreement. A member who is recused from a vote is never
   counted as absent from it, and it never changes their agreement with anyone.
3. A vote that's taken without the required attendance is flagged, and is void.
4. Closed sessions never affect public totals.
5. Only clerks can see a closed session's details.

The rest of this section says exactly how far that goes. `stet prove` checks the proofs, and
`stet test --scripts` runs the tests.

The proofs cover the code that works out an answer, whenever it gives one. That each route hands this
code the right meeting, motion and options, and puts its answer into the reply, is only tested. The
proofs also trust the store's library. src/history.stet and src/true_votes.stet have the exact
meaning of the rules about entries and votes.

### Proved of a meeting
These hold for any entries, terms and rulebook.
- Entries take effect in the order of their times, and then of their numbers. If a meeting has no
  `problems`, no entry was left out, and everyone listed in a vote could vote and is listed once.
- A member is in the room from an arrival until their next departure. They're recused if they stepped
  aside from the motion, or from one that it concerns, however indirectly.
- A member can vote only if they're in office, in the room and not recused. Nobody else's ballot
  counts, and a vote that lists anyone else has `ballot_not_counted`.
- Each vote that takes effect has one result. Its yes, no, abstaining, recused and absent add up
  exactly to those in office at that time. A recused member is never counted as absent.
- A vote is void, and has `no_quorum`, exactly when it lacks the quorum in its meeting's rulebook. It's
  carried exactly when it has both that quorum and the majority that its motion names.
- A vote has `wrongly_declared` exactly when it was declared carried and wasn't, or was declared failed
  and carried. So a void vote that was declared failed doesn't have it.
- In a voice or consent vote, everyone who could vote and isn't listed is presumed to have taken the
  declared side. Every other yes or no was listed. The roll marks just the presumed ballots, and
  `presumed` counts them.
- A vote has `needs_roll_call` exactly when it's by voice or consent, and its majority is
  `roll_call_only`.
- Nobody is decisive in a void vote, in one with a presumed ballot, or in one that they couldn't vote
  in. Who is decisive otherwise is only tested.
- A vote on several motions counts as a separate vote on each, in the list's order, and all of these
  rules hold for each. The one exception is that a member who has stepped out, as above, is recused from
  each of them, and so absent from none.
- The floor for a motion, at the time of its vote, matches that vote's roll and quorum. Any other floor
  shows exactly who could vote, was recused or was absent after all the entries up to its time, and
  has a quorum just when a vote would.
- Attendance lists those who were in office while the meeting ran, and nobody before it has begun. Each
  is marked attended, recused or missed as NOTES.md says.

### Proved of the reports
These hold for each meeting that a report includes. Which meetings it includes is only tested, and so
is that participation and a voting record include the same ones.
- A member's participation counts each of their votes once, under their position in its roll. Its
  `presumed` counts just their presumed ballots.
- A meeting isn't counted as missed by a member who came, whose recusals covered every motion of their
  own term, or who wasn't in office while it ran.
- A vote never changes the agreement of a member who was recused from it. One with a presumed ballot
  changes nobody's.
- A member's voting record lists, in order, just the votes whose roll has them, in the `position` asked
  for if there is one. Each has the vote's own outcome and flags, the member's position in its roll,
  and whether that was presumed.
- A member's whole record of a meeting adds up to the five counts that it gives their participation.

### Proved of the server
- Nothing that's stored about closed sessions changes a reply from `/meetings` and the reads below it,
  `/participation`, `/voting-record`, `/decisive-votes` or `/agreement`. This proof covers the whole
  reply, but not how long it takes.
- No route does any of these, and every write is also checked for them as it runs:
  - Lets anyone but a clerk change the record.
  - Edits or removes a rulebook. A clerk can still give a meeting another one, which judges its votes
    again.
  - Changes anything public along with a closed session.
  - Leaves an entry without its meeting, or a meeting without its rulebook.
  - Puts an entry more than two calendar days from its meeting's date, by saving the entry or by
    changing the date.
- Correcting a meeting with `move_entries` moves each of its entries' times as far as the date, and no
  other meeting's. Without it, no entry moves. That the rest of a moved entry stays the same is only
  tested.
- A write to a member that's saved with no `recount` keeps every outcome of each open meeting that has a
  vote for which it puts that member in or out of office. That it can't change another meeting's, which
  vote a refusal names, and that a harmless write is accepted, are only tested.

### Checked on every write
The server checks the limits on members and rulebooks. It also checks that adding, correcting or
striking an entry, or correcting a meeting, adds no new problem, and it's proved that those four are
refused if they do. A correction to a member's terms has no such check, and can leave a meeting with
problems.

### Only tested
These are tested against a plain model (src/model.tests), with random terms, rulebooks, agendas and
corrections:
- That a valid request is accepted, and a refused write leaves nothing behind.
- Reading an entry's time, exactly which problems a meeting has, and the `needed` and `counted`
  numbers.
- That a presumed ballot causes no problem, the order of flags, and which refusal a vote on several
  motions gets. That such a vote matches separate ones in every detail, unless someone has stepped out,
  is also tested directly.
- A closed session's warnings, and their order.
- The reports' other totals, including how often two members agree, their percentages and order, and
  the JSON.

Examples and simulations test the rest: sign-in and who may read a closed session, paging, reading a
rulebook's fractions, which votes, query names and cursors get 400, versions and that a stale one
changes nothing, the warning about the head clerk's name, the limits on entries and texts, retries,
clerks who write at the same time, and that acknowledged entries survive crashes and disk faults.
