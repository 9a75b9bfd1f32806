// Replays a meeting's entries in the order of their times, to find who could vote at each moment.
// Nothing that's worked out here is stored, so a correction reaches everything that follows from
// it.
import ./council { Member, Roster }
import ./counting { Tally }
import ./entries { Ballots, Declared, Entry, Method, Motion, Movement, NumberedEntry, Recusal }
import ./history
import ./names { Id }
import ./problems { Problem, Reason }
import ./rulebook { Rulebook }
import ./true_votes { are_results_of, has_sound_ballots }
import ./vote { Floor, Vote }

// `number` is that of the vote's entry, and `together` is the motions that shared it.
pub data RecordedVote {
  number: Int,
  together: ProofOnly<List<Id>>,
  motion: Motion,
  at: Moment,
  method: Method,
  declared: Declared?,
  vote: Vote,
}

spec fn RecordedVote.adds_up(self, roster: Roster) -> Bool {
  Tally { yes, no, abstaining, recused, absent } = @vote.verdict.tally
  yes + no + abstaining + recused + absent == roster.count((_, member) => member.is_in_office(@at))
}

spec fn RecordedVote.comes_from(self, number: Int, entry: Entry) -> Bool {
  @number == number and entry is :vote(ballots) and @together == history.voted_together(ballots)
}

type Business { motion: Motion, recused: Set<Id> = Set(), voted_at: Moment? = none }

// Whether they're in office at its vote, or if it has none, while it's waiting for one.
fn Business.falls_to(self, member: Member, end: Moment) -> Bool {
  if @voted_at is some(at) {
    member.is_in_office(at)
  } else {
    member.serves_between(@motion.at, end)
  }
}

// A meeting, as far as it has been replayed. `past` is the entries that have taken effect, which
// only proofs read. A method has to add its entry there before it calls another.
pub type Minutes {
  pub readonly span: (Moment, Moment)? = none,  // when the whole meeting begins and ends
  arrived: Set<Id> = Set(),
  present: Set<Id> = Set(),
  agenda: Map<Id, Business> = Map(),
  pub readonly votes: List<RecordedVote> = [],
  pub readonly problems: List<Problem> = [],
  pub readonly past: ProofOnly<List<Entry>> = proof_only([]),
}
  claim history.is_orderly(@past)
  claim every member: Id { @present.has(member) == history.is_in_room(@past, member) }
  claim every member: Id { @arrived.has(member) == history.has_arrived(@past, member) }
  claim every id: Id { @agenda.get(id)?.motion == history.motion_named(@past, id) }
  claim every id, business in @agenda {
    business.voted_at == history.time_of_vote(@past, id)
      and (business.voted_at is not none) == history.has_vote(@past, id)
  }
  claim every id, business in @agenda {
    every member: Id {
      business.recused.has(member) == history.has_recusal(@past, member, id)
    }
  }

// Entries that have the same time take effect in the order of their numbers.
pub fn in_order(take entries: List<NumberedEntry>) -> List<NumberedEntry> {
  claim is_permutation(result, old entries)
  claim every i in 1..result.size {
    (first, second) = (result[i - 1], result[i])
    first.entry.at() < second.entry.at()
      or (first.entry.at() == second.entry.at() and first.number <= second.number)
  }

  entries.sort_by(it => (it.entry.at(), it.number))
  entries
}

pub fn Minutes.of(roster: Roster, rules: Rulebook, take entries: List<NumberedEntry>) -> Minutes {
  claim result.past == history.in_effect(in_order(old entries), rules)
  claim are_results_of(result.votes, roster, rules, result.past)
  claim history.is_span_of(result.span, old entries)
  claim every recorded in result.votes {
    (old entries).any(it => it.entry.is_vote(recorded.motion.motion, recorded.at))
  }

  claim every recorded in result.votes {
    (old entries).any(it => recorded.comes_from(it.number, it.entry))
  }

  // Whatever the entries say, every member in office is counted once.
  claim every recorded in result.votes { recorded.adds_up(roster) }

  // A record with no problems has had nothing left out: no entry, and no ballot.
  claim if result.problems.is_empty() {
    result.past == in_order(old entries).flat_map(it => history.separately(it.entry))
      and has_sound_ballots(result.past, roster)
  }

  var minutes = Minutes { span: span_of(entries) }
  for NumberedEntry { number, entry } in in_order(entries) {
    problems = minutes.apply(roster, rules, number, entry) catch reason {
      [Problem { entry: number, reason }]
    }

    minutes.problems.append(problems)
  }

  minutes
}

// A motion or a recusal can be entered days ahead, so neither of them begins a meeting.
fn span_of(entries: [NumberedEntry]) -> (Moment, Moment)? {
  claim history.is_span_of(result, entries)

  live = entries.filter_map(it => {
    if it.entry is :motion(_) | :recusal(_) { none } else { some(it.entry.at()) }
  })

  (try live.min(), try entries.map(it => it.entry.at()).max())
}

// Returns the entry's problems, or fails with a Reason if the whole of it has to be left out. A
// vote never fails, since each of its motions stands or falls alone.
fn Minutes.apply(
  edit self,
  roster: Roster,
  rules: Rulebook,
  number: Int,
  entry: Entry,
) -> List<Problem> {
  claim succeeds == (entry is :vote(_) or history.takes_effect(old @past, rules, entry))
  claim @past == history.followed_by(old @past, history.separately(entry), rules)
  claim if are_results_of(old @votes, roster, rules, old @past) {
    are_results_of(@votes, roster, rules, @past)
  }

  claim every recorded in @votes {
    (old @votes).any(it => identical(it, recorded)) or recorded.comes_from(number, entry)
  }

  claim if every recorded in old @votes { recorded.adds_up(roster) } {
    every recorded in @votes { recorded.adds_up(roster) }
  }

  claim if succeeds and result.is_empty() {
    @past == old @past + history.separately(entry)
      and has_sound_ballots(@past, roster) == has_sound_ballots(old @past, roster)
  }

  match entry {
    :arrival(arrival) => @add_arrival(roster, number, arrival)
    :departure(departure) => @add_departure(number, departure)
    :motion(motion) => {
      @add_motion(rules, motion)
      []
    }
    :recusal(recusal) => @add_recusal(roster, number, recusal)
    :vote(ballots) => @add_votes(roster, rules, number, ballots)
  }
}

fn not_in_office(roster: Roster, number: Int, members: [Id], at: Moment) -> List<Problem> {
  members
    .filter(member => not council.holds_office(roster, member, at))
    .map(member => Problem { entry: number, reason: :not_in_office, member })
}

fn Minutes.add_arrival(edit self, roster: Roster, number: Int, arrival: Movement) -> List<Problem> {
  @arrived.extend(arrival.members)
  @present.extend(arrival.members)
  @past = proof_only(@past + [Entry.arrival(arrival)])
  not_in_office(roster, number, arrival.members, arrival.at)
}

fn Minutes.add_departure(edit self, number: Int, departure: Movement) -> List<Problem> {
  var problems = List<Problem>()
  for place, member in departure.members {
    invariant every other: Id {
      @present.has(other)
        == ((old @present).has(other) and not departure.members[..place].has(other))
    }

    if not @present.swap_remove(member) {
      problems.push(Problem { entry: number, reason: :not_present, member })
    }
  }

  @past = proof_only(@past + [Entry.departure(departure)])
  problems
}

fn Minutes.add_motion(edit self, rules: Rulebook, motion: Motion) {
  if @agenda.has(motion.motion) { fail Reason.repeated_motion }
  if motion.concerns is some(earlier) and not @agenda.has(earlier) { fail Reason.unknown_motion }
  if not rules.majorities.has(motion.majority) { fail Reason.unknown_majority }
  proof history.lineage_has_links(@past, motion.motion)
  @agenda[motion.motion] = Business { motion }
  @past = proof_only(@past + [Entry.motion(motion)])
}

fn awaiting_vote(agenda: Map<Id, Business>, motion: Id) -> edit Business fails Reason {
  edit business = agenda.get(motion) else fail Reason.unknown_motion
  if business.voted_at is not none { fail Reason.already_voted }
  business
}

fn Minutes.add_recusal(edit self, roster: Roster, number: Int, recusal: Recusal) -> List<Problem> {
  awaiting_vote(edit @agenda, recusal.motion).recused.add(recusal.member)
  @past = proof_only(@past + [Entry.recusal(recusal)])
  not_in_office(roster, number, [recusal.member], recusal.at)
}

// The part of a vote entry that's about one of its motions.
data PendingVote { number: Int, ballots: read Ballots, motion: Motion, floor: Floor }

// Takes the vote on each of its motions in turn. A problem that they share is listed once.
fn Minutes.add_votes(
  edit self,
  roster: Roster,
  rules: Rulebook,
  number: Int,
  ballots: Ballots,
) -> List<Problem> {
  spec votes = history.separately(:vote(ballots))
  claim @past == history.followed_by(old @past, votes, rules)
  claim if are_results_of(old @votes, roster, rules, old @past) {
    are_results_of(@votes, roster, rules, @past)
  }

  claim every recorded in @votes {
    (old @votes).any(it => identical(it, recorded))
      or (recorded.comes_from(number, :vote(ballots)) and recorded.adds_up(roster))
  }

  claim if result.is_empty() {
    @past == old @past + votes
      and has_sound_ballots(@past, roster) == has_sound_ballots(old @past, roster)
  }

  stepped_out = @stepped_out(ballots)
  var problems = Set<Problem>()
  for place, id in ballots.motion_ids() {
    invariant @past == history.followed_by(old @past, votes[..place], rules)

    // No vote changes who has stepped out, so they're only found once.
    invariant are_stepped_out(stepped_out, @past, ballots)
    invariant if problems.is_empty() {
      @past == old @past + votes[..place]
        and has_sound_ballots(@past, roster) == has_sound_ballots(old @past, roster)
    }

    pending = @pending_vote(number, ballots, id, stepped_out) catch reason {
      problems.add(Problem { entry: number, reason })
      continue
    }

    own = pending.problems(roster, @past)
    problems.extend(own)

    // So if there are still no problems, this motion's ballots are sound.
    prove own.is_empty() or problems.has(own[0])
    proof true_votes.vote_adds_nothing_else(@past, history.alone(ballots, id), roster)
    @add_result(roster, rules, pending)
  }

  problems.into_list()
}

spec fn are_stepped_out(members: Set<Id>, past: [Entry], ballots: Ballots) -> Bool {
  every member: Id {
    members.has(member) == history.has_stepped_out(past, member, history.voted_together(ballots))
  }
}

// Nobody can leave the room for just one of a vote's motions, so these members are recused from
// them all.
fn Minutes.stepped_out(self, ballots: Ballots) -> Set<Id> {
  claim are_stepped_out(result, @past, ballots)

  var members = Set<Id>()
  motions = ballots.motions else return members
  for place, id in motions {
    invariant every member: Id {
      members.has(member) == motions[..place].any(done => history.is_recused(@past, member, done))
    }

    if @agenda.has(id) { members.add_all(@recused_from(id)) }
  }

  members.retain(member => @arrived.has(member) and not @present.has(member))
  members
}

// Its motion awaits a vote, and its floor is how things stand for that vote.
spec fn PendingVote.is_next(self, past: [Entry]) -> Bool {
  (id, together) = (@motion.motion, history.voted_together(@ballots))
  history.motion_named(past, id) == @motion
    and history.awaits_vote(past, id)
    and @floor.at == @ballots.at
    and every member: Id {
      @floor.present.has(member) == history.is_in_room(past, member)
        and @floor.recused.has(member)
          == (history.is_recused(past, member, id)
            or history.has_stepped_out(past, member, together))
    }
}

fn Minutes.pending_vote(
  self,
  number: Int,
  ballots: Ballots,
  id: Id,
  stepped_out: Set<Id>,
) -> PendingVote {
  from ballots
  proved require are_stepped_out(stepped_out, @past, ballots)
  claim succeeds == history.awaits_vote(@past, id)
  claim if succeeds {
    result.is_next(@past)
      and result.motion.motion == id
      and result.number == number
      and result.ballots == ballots
  }

  motion = awaiting_vote(@agenda, id).motion
  var floor = @floor(ballots.at, id)
  floor.recused.add_all(stepped_out)
  PendingVote { number, ballots, motion, floor }
}

// Who is listed twice, and who is listed and can't vote.
fn PendingVote.problems(self, roster: Roster, past: ProofOnly<List<Entry>>) -> List<Problem> {
  proved require @is_next(past)
  claim if result.is_empty() {
    true_votes.are_sound(history.alone(@ballots, @motion.motion), roster, past)
  }

  var problems = List<Problem>(), seen = Set<Id>()
  casters = @ballots.casters()
  for place, member in casters {
    invariant every other: Id { seen.has(other) == casters[..place].has(other) }
    invariant if problems.is_empty() {
      every other in casters[..place] {
        @floor.bar(roster, other) is none and casters[..place].count_of(other) == 1
      }
    }

    if seen.has(member) {
      problems.push(Problem { entry: @number, reason: :two_ballots, member })
    }

    seen.add(member)
    if @floor.bar(roster, member) is some(reason) {
      problems.push(Problem { entry: @number, reason, member })
    }
  }

  problems
}

fn Minutes.add_result(edit self, roster: Roster, rules: Rulebook, pending: PendingVote) {
  proved require pending.is_next(@past)
  spec alone = history.alone(pending.ballots, pending.motion.motion)
  claim @past == old @past + [Entry.vote(alone)]
  claim @votes.last() is some(recorded)
    and identical(@votes, old @votes + [recorded])
    and recorded.comes_from(pending.number, :vote(pending.ballots))
    and true_votes.is_result_of(recorded, alone, roster, rules, old @past)
    and recorded.adds_up(roster)

  PendingVote { number, ballots, motion, floor } = pending
  majority = rules.majorities.get(motion.majority) else panic("add_motion found the majority")
  @votes.push(RecordedVote {
    number,
    together: proof_only(history.voted_together(ballots)),
    motion,
    at: ballots.at,
    method: ballots.method,
    declared: ballots.declared,
    vote: vote.take_vote(roster, floor, ballots, rules.quorum, majority),
  })

  @agenda[motion.motion].voted_at = ballots.at
  @past = proof_only(@past + [Entry.vote(alone)])
}

pub fn Minutes.vote_on(self, motion: Id) -> read RecordedVote? {
  @votes.first_where(it => it.motion.motion == motion)
}

// Returns the motion's vote, if it was taken at exactly that time.
pub fn vote_at(
  roster: Roster,
  rules: Rulebook,
  entries: List<NumberedEntry>,
  at: Moment,
  motion: Id,
) -> Vote? {
  claim if Minutes.of(roster, rules, entries) returns whole {
    match whole.vote_on(motion) {
      some(recorded) if recorded.at == at => result is some(vote) and identical(vote, recorded.vote)
      else => result is none
    }
  }

  // This saves a replay at any other time.
  if not entries.any(it => it.entry.is_vote(motion, at)) { return none }

  replayed = Minutes.of(roster, rules, entries)
  recorded = try replayed.vote_on(motion)
  if recorded.at == at { recorded.vote } else { none }
}

// A member who never came is `recused` if their recusals covered every motion of their own term.
pub type Attendance = attended | recused | missed

pub spec fn Minutes.attendance_of(self, roster: Roster, member: Id) -> Attendance {
  if history.has_arrived(@past, member) { return :attended }
  is_excused = @span is some((_, end)) and history.is_excused(@past, roster, member, end)
  if is_excused { :recused } else { :missed }
}

// They were in office at some time during the meeting.
pub spec fn Minutes.counts_for(self, roster: Roster, id: Id) -> Bool {
  (first, last) = @span else return false
  roster.get(id) is some(member) and member.serves_between(first, last)
}

pub fn Minutes.attendance(self, roster: Roster) -> List<(Id, Attendance)> {
  claim every (member, attendance) in result { attendance == @attendance_of(roster, member) }
  claim every id: Id { result.any(it => it.0 == id) == @counts_for(roster, id) }

  (first, last) = @span else return []
  excused = @excused(roster, last)
  roster.filter_map((id, member) => {
    if not member.serves_between(first, last) { return none }
    attendance: Attendance = if @arrived.has(id) {
      :attended
    } else if excused.has(id) {
      :recused
    } else {
      :missed
    }

    some((copy id, attendance))
  })
}

fn Minutes.excused(self, roster: Roster, end: Moment) -> Set<Id> {
  claim every member: Id {
    result.has(member) == history.is_excused(@past, roster, member, end)
  }

  var excused = Set<Id>()
  for _, business in @agenda {
    invariant every member: Id {
      excused.has(member) == any id, it in @agenda { not _rest.has(id) and it.recused.has(member) }
    }

    excused.add_all(business.recused)
  }

  for id, business in @agenda {
    invariant every member: Id {
      excused.has(member)
        == (history.has_stepped_aside(@past, member) and every done, _ in @agenda {
          _rest.has(done) or history.is_excused_from(@past, roster, member, done, end)
        })
    }

    recused = @recused_from(id)
    excused.retain(member => {
      recused.has(member) or not (roster.get(member) is some(it) and business.falls_to(it, end))
    })
  }

  excused
}

spec fn is_floor_of(floor: Floor, past: [Entry], motion: Id?) -> Bool {
  every member: Id {
    floor.present.has(member) == history.is_in_room(past, member)
      and floor.recused.has(member) == (motion is some(id) and history.is_recused(past, member, id))
  }
}

// How things stood once every entry up to and including `at` had taken effect, even one that came
// after the motion's vote. Returns none if the motion hadn't been entered by then.
pub fn floor_at(
  roster: Roster,
  rules: Rulebook,
  take entries: List<NumberedEntry>,
  at: Moment,
  motion: Id?,
) -> Floor? {
  spec past = history.in_effect(in_order((old entries).filter(it => it.entry.at() <= at)), rules)
  claim (result is none) == (motion is some(id) and history.motion_named(past, id) is none)
  claim if result is some(floor) { floor.at == at and is_floor_of(floor, past, motion) }

  entries.retain(it => it.entry.at() <= at)
  so_far = Minutes.of(roster, rules, entries)
  if motion is some(id) and not so_far.agenda.has(id) { return none }
  so_far.floor(at, motion)
}

fn Minutes.floor(self, at: Moment, motion: Id?) -> Floor {
  claim result.at == at and is_floor_of(result, @past, motion)

  recused = if motion is some(id) { @recused_from(id) } else { Set<Id>() }
  Floor { at, present: @present, recused }
}

// A motion can only concern an earlier one, so the chain of them ends.
fn Minutes.recused_from(self, motion: Id) -> Set<Id> {
  claim every member: Id {
    result.has(member) == history.is_recused(@past, member, motion)
  }

  var recused = Set<Id>(), next = some(copy motion)
  while next is some(id) {
    invariant every member: Id {
      history.is_recused(@past, member, motion)
        == (recused.has(member) or (next is some(rest) and history.is_recused(@past, member, rest)))
    }

    proof history.lineage_has_links(@past, id)
    business = @agenda.get(id) else panic("the motion is on the agenda")
    recused.add_all(business.recused)
    next = business.motion.concerns
  }

  recused
}
