# Council Voting Records

An HTTP service for one council. Clerks post who entered, left, stepped aside and voted. The service
works out who could vote at each moment, and checks each outcome against the council's own rules.
Anyone can read each member's participation and voting record, the votes in which one person was
decisive, and who tends to agree with whom. Closed sessions are for clerks alone.

## Running it
    stet build
    HEAD_CLERK_NAME=head HEAD_CLERK_PASSWORD='a long password' tmp/main

It listens on `HOST` (127.0.0.1) and `PORT` (8080), and keeps its data in the folder `DATA` (data).
The head clerk's account is made the first time that its name is given. To replace them, restart
with a new name and password, and have the new head clerk remove the old one.

To try it, in another shell:

```sh
api=http://127.0.0.1:8080
token=$(curl -s $api/login --json '{"name":"head","password":"a long password"}' |
  sed 's/.*"token":"\([^"]*\)".*/\1/')
post() { curl -s -H "Authorization: Bearer $token" "$api$1" --json "$2"; echo; }

for id in ann bo cy di eve; do
  post /members '{"id":"'$id'","name":"Councillor '$id'","terms":[{"starts":"2026-01-01T00:00:00Z"}]}'
done
post /rulebooks '{"id":"2026","quorum":{"needs":{"more_than":"1/2"},"recused":"not_counted"},
  "majorities":{"simple":{"needs":{"more_than":"1/2"},"of":"votes_cast"}}}'
post /meetings '{"id":"jan","title":"Regular meeting","date":"2027-01-05","rulebook":"2026"}'

log=/meetings/jan/entries
post $log '{"type":"arrival","at":"2027-01-05T19:00:00Z","members":["ann","bo","cy","di"]}'
post $log '{"type":"motion","at":"2027-01-05T19:10:00Z","motion":"park","title":"Buy the park","majority":"simple"}'
post $log '{"type":"recusal","at":"2027-01-05T19:11:00Z","motion":"park","member":"di","reason":"Owns the land"}'
post $log '{"type":"departure","at":"2027-01-05T19:11:00Z","members":["di"]}'
post $log '{"type":"vote","at":"2027-01-05T19:30:00Z","motion":"park","yes":["ann","bo"],"no":["cy"],"declared":"carried"}'

curl -s $api/meetings/jan/votes/park  # carried 2 to 1, with Di recused and Eve absent
curl -s "$api/meetings/jan/floor?at=2027-01-05T19:20:00Z&motion=park"
curl -s "$api/participation?member=di"
curl -s "$api/voting-record?member=cy&position=no"
curl -s $api/decisive-votes
curl -s $api/agreement
```

## Routes
| Anyone may `GET` | For |
|-|-|
| `/members`, `/rulebooks` | The members with their terms, and the council's rules |
| `/meetings` | Meetings, latest first |
| `/meetings/:id` | Attendance, each vote's result, and any problems in the record |
| `/meetings/:id/entries` | The clerk's entries, in order |
| `/meetings/:id/votes/:motion` | One vote, with each member's position |
| `/meetings/:id/floor?at=&motion=` | Who could vote at a moment, and whether they made a quorum. `motion` is optional |
| `/participation` | Each member's meetings, ballots and decisive votes |
| `/voting-record?member=` | How one member voted, by meeting. It takes a `position` |
| `/decisive-votes` | The votes that one member could have swung, by meeting |
| `/agreement` | Pairs of members, those who agree most first. It takes `min_votes`, and a `limit` of up to 1,000 |

The last four take `member`, and the dates `from` and `to`. `/meetings`, `/voting-record` and
`/decisive-votes` come in pages of `limit` meetings (50, and up to 200): pass a reply's `next` as
`cursor`. A page of very large meetings can end early, so go on until there's no `next`.

| A clerk may | To |
|-|-|
| `POST /members`, `PUT /members/:id` | Add a member, or replace their `name` and `terms` (`starts`, and perhaps `ends`) |
| `POST /rulebooks` | Adopt rules. A rulebook never changes, so new rules get a new id |
| `POST /meetings`, `PUT` or `DELETE /meetings/:id` | Add a meeting, replace its `title`, `date` and `rulebook`, or remove an empty one |
| `POST /meetings/:id/entries`, `PUT` or `DELETE /meetings/:id/entries/:number` | Add, correct or strike an entry |
| Use every `/meetings` route as `/closed-sessions` | Record and read a closed session, and see its `warnings` |
| `POST /login`, `/logout` or `/password` | Sign in or out, or send an `old_password` and a `new_password` |
| `GET /clerks` | List the clerks. The head clerk may also `POST` a `name` and a `password`, or `DELETE /clerks/:id` |

To retry a write safely, send an `Idempotency-Key` header. A refusal has an `error` code and a
`message`. If an entry contradicts the record, as a ballot from someone who has left does, the 409
also names the `entry` and any `member` at fault.

**Entries** have the five shapes above. A vote may also list who is `abstaining`, and `declared` is
the chair's `carried` or `failed`. A motion that amends, postpones or reconsiders another names it in
`concerns`, and recusals from that one then cover it.

**Voice votes and consent.** A vote's `method` is `roll_call`, unless it says `voice` or `consent`. In
those two, list only the members whose ballots you know. Everyone else who could vote is presumed to
have taken the `declared` side, which has to be given. A consent vote must be declared carried, and
list no `no`. Each seat in a roll says whether it `is_presumed`, and each result and each member's
participation say how many ballots are `presumed`. A vote with any has no known margin, so it has
nobody decisive and is left out of agreement.

**Several motions at once.** A vote of any method may give `motions` in place of `motion`. It stays one
entry, and each motion gets the result that a vote on it alone would. If any of those votes would be
refused, the whole entry is.

    {"type":"vote","at":"2027-01-05T19:40:00Z","motions":["road","pool"],"method":"consent","declared":"carried"}

**Voting records.** `/voting-record` needs a `member`. It lists `meetings`, latest first, with the
`votes` that were taken while that member was in office. Each has its `motion`, `title`, `at`,
`outcome` and `flags`, and the member's `position`: `yes`, `no`, `abstaining`, `recused` or `absent`.
Give one of those as `position` to keep only such votes. If the member's ballot was presumed, and only
then, the vote also has `"is_presumed":true`.

**Dates.** An entry has to be within two days of its meeting's date, so a correction that would take
the date further from one gets 400 `far_from_meeting`. If a meeting was recorded on the wrong day,
add `"move_entries":true` to the correction, and every entry moves by as many days as the date does.

**Warnings.** Nothing carries over from a closed session, so a member who goes home during one still
counts toward the open meeting's quorum. `GET /closed-sessions/:id` has `warnings`, with a `member`,
`meeting` and `motion` for each later open vote that counts someone who left the session, and whom no
arrival or ballot has named since. Clerks should look at them after each open vote that follows a
closed session, and again once both records are complete or either is corrected, since no write
mentions them. If the member had gone, post their departure in the open meeting, which recounts its
votes. If they came back, post an arrival there, timed between their leaving and the vote.

**Rules.** `needs` is `{"more_than":"1/2"}`, `{"at_least":"2/3"}` or `{"members":5}`. A majority is
`of` the `votes_cast`, or of those `present` and able to vote, `not_recused` or `in_office`. A quorum
is of those in office, and its `recused` members are `counted_if_present`, `not_counted`, or
`left_out` of both sides of the fraction. A majority with `"roll_call_only":true` demands a roll call.

**Results.** A vote is `carried`, `failed`, or `void` for lack of a quorum. Its flags are `no_quorum`,
`wrongly_declared`, `ballot_not_counted` and `needs_roll_call`. NOTES.md defines the other terms.

## What's proved, and what's tested
These are proved for any entries, terms and rulebook. src/history.stet and src/true_votes.stet give
the exact meaning of each.
- Entries take effect in the order of their times and numbers. A member is in the room if their last
  movement was an arrival, and is recused if they stepped aside from the motion or from one that it
  concerns, however indirectly.
- A vote on several motions takes effect as a separate vote on each, in the list's order, so all that
  follows holds of each of those.
- Each vote that takes effect has one result, in which yes, no, abstaining, recused and absent add
  up exactly to the members in office at that time.
- A seat is presumed exactly when the vote is by voice or consent, and its member is in office, in the
  room, not recused and not listed. It's then on the declared side, and every other yes or no was
  listed. A result's `presumed` is the number of those seats.
- A vote with a presumed ballot has nobody decisive, and adding it changes nothing in agreement.
  Adding a meeting to the totals raises each member's `presumed` by just their presumed ballots.
- A vote has `needs_roll_call` exactly when it's by voice or consent, and its majority is
  `roll_call_only`.
- A recused member is counted as recused, and never as absent. A yes or a no counts only from a
  member who is in office, in the room and not recused. A vote that lists anyone else is flagged.
- A vote is flagged and void exactly when it lacks the quorum of its meeting's own rulebook. It's
  carried exactly when it has both that quorum and the majority that its motion names. A declared
  result that differs is flagged.
- If a meeting has no problems, every entry took effect, and everyone listed in a vote could vote and
  is listed once.
- The floor for a motion, at the time of its vote, has just the roll and the quorum of that vote. Any
  other floor lists exactly who could vote, who was recused and who was absent after all the entries
  up to its time, and applies the same quorum rule as a vote.
- A meeting's attendance lists the members who were in office while it ran, and nobody before it has
  begun. Each is marked attended, recused or missed just as NOTES.md says.
- Adding a meeting to the totals raises a member's absences by just the votes that they were absent
  from, and so for the other four positions. It adds no missed meeting if they came, stepped aside
  from all the motions of their own term, or weren't in office while it ran. Adding a vote changes no
  agreement of a member who was recused from it.
- Each meeting in a member's voting record lists, in order, just the votes whose roll has that
  member, in the position asked for if there is one. Each has the vote's own outcome and flags, and
  the member's position in that roll, marked as presumed exactly if it was.
- A meeting raises the five counts in a member's participation by just the votes that it gives their
  whole record. That the two reports cover the same meetings is only tested.
- Nobody is called decisive in a void vote, or in one that they couldn't take part in.

These are proved of the server:
- No reply from `/meetings` and the reads below it, `/participation`, `/voting-record`,
  `/decisive-votes` or `/agreement` depends on what's stored about closed sessions. That says nothing
  of timing.
- No route lets anyone but a clerk change the record, edits or removes a rulebook, changes anything
  public along with a closed session, or leaves an entry without its meeting or a meeting without
  its rulebook. None puts an entry more than two days from its meeting's date, whether it saves the
  entry or changes the date. Every write is also checked for these as it runs.
- Correcting a meeting with `move_entries` moves the time of each of its entries as far as the date,
  and leaves other meetings' entries alone. Without it, no entry moves. That the rest of a moved
  entry stays the same is only tested.

The proofs are about calls that return, and take the store's library at its word. Apart from the one
about closed sessions, those about results stop before the reply is put together and written as JSON.

Checked on every write: the limits on members and rulebooks, and that adding, correcting or striking
an entry, or correcting a meeting, adds no problem to it. It's proved that those four can't succeed
if they do add one.

Only tested, against a plain model (src/model.tests) with random terms, rulebooks, agendas and
corrections:
- That a valid write is accepted, a refused one leaves nothing behind, and each route reaches the
  right meeting and archive.
- Reading an entry's time, exactly which problems a meeting has, exactly who is decisive, and the
  `needed` and `counted` numbers.
- That a presumed ballot causes no problem, the order of flags, and which refusal a vote on several
  motions gets. That such a vote matches separate ones in every detail is also tested directly.
- A closed session's warnings, and their order.
- Which meetings a report covers, its other totals, its percentages and its order, and the JSON.

Only tested, by examples and simulations: sign-in and who may read a closed session, paging, which
votes and queries get 400, the limit on entries, clerks who write at the same time, and that
acknowledged entries survive crashes and disk faults.
