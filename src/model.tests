// A slow, plain version of the rules in README.md and NOTES.md. It keeps no running state, but
// looks each member up in the entries afresh, and it calls none of the program's functions. Its
// replies have types of their own, so that comparing JSON also catches a field that's renamed or
// filled in wrongly.
import format
import json { Json }
import time { Date }
import ./council { Term }
import ./entries { Ballots, Declared, Entry, Motion }
import ./names { Id }
import ./rulebook { Majority, Quorum, Rulebook, Threshold }

// Each member's terms, in the order of their ids.
pub type Offices = Map<Id, List<Term>>

pub data Cover is Json { id: Id, title: Text, date: Date, rulebook: Id }

// One meeting, with all that its results depend on.
pub data Sitting {
  cover: Cover,
  offices: Offices,
  rules: Rulebook,
  entries: Map<Int, Entry> = Map(),
}

pub fn time_of(entry: Entry) -> Moment {
  match entry {
    :arrival(it) => it.at
    :departure(it) => it.at
    :motion(it) => it.at
    :recusal(it) => it.at
    :vote(it) => it.at
  }
}

pub fn days_later(take entry: Entry, days: Int) -> Entry {
  match edit entry {
    :arrival(it) => it.at += 24h * days
    :departure(it) => it.at += 24h * days
    :motion(it) => it.at += 24h * days
    :recusal(it) => it.at += 24h * days
    :vote(it) => it.at += 24h * days
  }

  entry
}

// Whether the entry is on the meeting's date, or on one of the two days on either side of it.
pub fn Sitting.is_near(self, entry: Entry) -> Bool {
  midnight = @cover.date.start_of_day()
  midnight - 48h <= time_of(entry) < midnight + 72h
}

fn Sitting.serves(self, who: Id, at: Moment) -> Bool {
  (@offices.get(who) else []).any(term => {
    term.starts <= at and not (term.ends is some(end) and end <= at)
  })
}

fn Sitting.serves_during(self, who: Id, first: Moment, last: Moment) -> Bool {
  @serves(who, first) or @offices[who].any(term => first <= term.starts <= last)
}

fn last_movement(past: [Entry], who: Id) -> Entry? {
  past.last_where(it => it is :arrival(moved) | :departure(moved) and moved.members.has(who))
}

fn is_in_room(past: [Entry], who: Id) -> Bool { last_movement(past, who) is some(:arrival(_)) }

fn motion_named(past: [Entry], id: Id) -> Motion? {
  for entry in past {
    if entry is :motion(motion) and motion.motion == id { return motion }
  }

  none
}

fn has_vote(past: [Entry], id: Id) -> Bool {
  past.any(entry => entry is :vote(it) and it.motion == id)
}

fn is_recused(past: [Entry], who: Id, id: Id) -> Bool {
  past.any(entry => entry is :recusal(it) and it.motion == id and it.member == who)
    or (motion_named(past, id)?.concerns is some(earlier) and is_recused(past, who, earlier))
}

// They came, are out of the room, and are recused from one of the motions that share a vote.
fn has_stepped_out(past: [Entry], who: Id, together: [Id]) -> Bool {
  past.any(entry => entry is :arrival(it) and it.members.has(who))
    and not is_in_room(past, who)
    and together.any(id => is_recused(past, who, id))
}

// Why the whole of an entry is left out.
fn Sitting.objection(self, past: [Entry], entry: Entry) -> Text? {
  id = match entry {
    :arrival(_) | :departure(_) => return none
    :motion(it) => {
      if motion_named(past, it.motion) is not none { return "repeated_motion" }
      if it.concerns is some(other) and motion_named(past, other) is none {
        return "unknown_motion"
      }

      return if @rules.majorities.has(it.majority) { none } else { "unknown_majority" }
    }
    :recusal(it) => it.motion
    :vote(it) => motion_of(it)
  }

  if motion_named(past, id) is none { return "unknown_motion" }
  if has_vote(past, id) { "already_voted" } else { none }
}

// `together` is the `motions` of the vote that it's a part of.
data Step { number: Int, entry: Entry, together: List<Id>, past: List<Entry>, objection: Text? }

// A vote on several motions is the same vote, posted for each of them alone.
pub fn separate(entry: Entry) -> List<Entry> {
  :vote(ballots) = entry else return [entry]
  motions = ballots.motions else return [entry]
  motions.map(motion => Entry.vote(Ballots { ..ballots, motion, motions: none }))
}

fn motion_of(ballots: Ballots) -> Id { ballots.motion else panic("the vote was separated") }

// Each separate entry in order, with the earlier ones that weren't left out. With `only`, the entry
// with that number keeps just its part in that place.
fn Sitting.steps(self, only: (Int, Int)? = none) -> List<Step> {
  var steps = List<Step>()
  for (_, number) in @entries.map((number, entry) => (time_of(entry), number)).sorted() {
    together: List<Id> = if @entries[number] is :vote(it) { it.motions else [] } else { [] }
    for place, entry in separate(@entries[number]) {
      if only is some((cut, kept)) and cut == number and kept != place { continue }
      past = in_effect(steps)
      steps.push(Step { number, entry, together, past, objection: @objection(past, entry) })
    }
  }

  steps
}

fn in_effect(steps: [Step]) -> List<Entry> {
  steps.filter(step => step.objection is none).map(step => step.entry)
}

fn Sitting.bar(self, past: [Entry], who: Id, at: Moment, motion: Id?, together: [Id]) -> Text? {
  if not @serves(who, at) { return "not_in_office" }
  if motion is some(id) and is_recused(past, who, id) { return "recused" }
  if has_stepped_out(past, who, together) { return "recused" }
  if is_in_room(past, who) { none } else { "not_present" }
}

pub data Fault is Json { entry: Int, reason: Text, member: Id? = none }

pub fn Sitting.faults(self, only: (Int, Int)? = none) -> List<Fault> {
  var faults = List<Fault>()
  for step in @steps(only) {
    for fault in @faults_of(step) {
      if step.entry is not :vote(_) or not faults.has(fault) { faults.push(fault) }
    }
  }

  faults
}

// The first fault that this has and `before` didn't. If a vote on several motions was written, it's
// that of the first one that would be refused alone.
pub fn Sitting.refusal(self, before: Sitting, written: Int?) -> Fault? {
  known = before.faults()
  number = written else return @faults().first_where(fault => not known.has(fault))
  for place in 0..separate(@entries[number]).size {
    if @faults((number, place)).first_where(it => not known.has(it)) is some(fault) { return fault }
  }

  none
}

fn Sitting.faults_of(self, step: Step) -> List<Fault> {
  if step.objection is some(reason) { return [Fault { entry: step.number, reason }] }

  named: List<Id> = match step.entry {
    :arrival(it) | :departure(it) => it.members
    :motion(_) => []
    :recusal(it) => [it.member]
    :vote(it) => it.yes + it.no + it.abstaining
  }

  var faults = List<Fault>()
  for place, who in named {
    is_repeat = named[..place].has(who)
    reasons: List<Text?> = match step.entry {
      :departure(_) => [
        if is_repeat or not is_in_room(step.past, who) { "not_present" } else { none },
      ]
      :vote(it) => [
        if is_repeat { "two_ballots" } else { none },
        @bar(step.past, who, it.at, it.motion, step.together),
      ]
      else => [if @serves(who, time_of(step.entry)) { none } else { "not_in_office" }]
    }

    for reason in reasons.filter_map(it => it) {
      faults.push(Fault { entry: step.number, reason, member: who })
    }
  }

  faults
}

pub data Place is Json { member: Id, position: Text, is_present: Bool, is_presumed: Bool = false }

fn Sitting.roll(
  self,
  past: [Entry],
  at: Moment,
  motion: Id?,
  together: [Id],
  yes: [Id],
  no: [Id],
) -> List<Place> {
  @offices.keys().filter(who => @serves(who, at)).map(who => {
    position: Text = match @bar(past, who, at, motion, together) {
      some(bar) => if bar == "recused" { "recused" } else { "absent" }
      none => if yes.has(who) { "yes" } else if no.has(who) { "no" } else { "abstaining" }
    }

    Place { member: who, position, is_present: is_in_room(past, who) }
  })
}

const choices: List<Text> = ["yes", "no", "abstaining"]

// `positions` has spaces between them.
pub fn count_of(roll: [Place], positions: Str) -> Int {
  roll.count(place => positions.words().has(place.position))
}

pub data Counts is Json { yes: Int, no: Int, abstaining: Int, recused: Int, absent: Int }

pub fn Counts.of(roll: [Place]) -> Counts {
  Counts {
    yes: count_of(roll, "yes"),
    no: count_of(roll, "no"),
    abstaining: count_of(roll, "abstaining"),
    recused: count_of(roll, "recused"),
    absent: count_of(roll, "absent"),
  }
}

pub data Hurdle is Json { needed: Int, counted: Int }

fn Hurdle.of(threshold: Threshold, counted: Int, out_of: Int) -> Hurdle {
  var needed = 1
  while match threshold {
    :more_than(share) => needed * share.denominator <= out_of * share.numerator
    :at_least(share) => needed * share.denominator < out_of * share.numerator
    :members(members) => needed < members
  } {
    needed += 1
  }

  Hurdle { needed, counted }
}

fn Hurdle.is_cleared(self) -> Bool { @counted >= @needed }

fn quorum_of(roll: [Place], quorum: Quorum) -> Hurdle {
  voters = count_of(roll, "yes no abstaining")
  match quorum.recused {
    :counted_if_present => Hurdle.of(quorum.needs, roll.count(it => it.is_present), roll.size)
    :not_counted => Hurdle.of(quorum.needs, voters, roll.size)
    :left_out => Hurdle.of(quorum.needs, voters, roll.size - count_of(roll, "recused"))
  }
}

fn support_of(roll: [Place], majority: Majority) -> Hurdle {
  Hurdle.of(
    majority.needs,
    count_of(roll, "yes"),
    count_of(roll, match majority.of {
      :votes_cast => "yes no"
      :present => "yes no abstaining"
      :not_recused => "yes no abstaining absent"
      :in_office => "yes no abstaining absent recused"
    }),
  )
}

fn outcome_of(roll: [Place], quorum: Quorum, majority: Majority) -> Text {
  if not quorum_of(roll, quorum).is_cleared() { return "void" }
  if support_of(roll, majority).is_cleared() { "carried" } else { "failed" }
}

pub data Result is Json {
  meeting: Id,
  motion: Id,
  title: Text,
  at: Moment,
  method: Text,
  outcome: Text,
  declared: Declared?,
  flags: List<Text>,
  tally: Counts,
  presumed: Int,
  quorum: Hurdle,
  majority: Hurdle,
  decisive: List<Id>,
}

pub data Poll is Json { result: format.Flat<Result>, roll: List<Place> }

pub fn Sitting.polls(self) -> List<Poll> {
  @steps().filter_map(step => {
    :vote(ballots) = step.entry else return none
    if step.objection is none { some(@poll(step, ballots)) } else { none }
  })
}

// The motions from which someone is recused only because they stepped out over another.
pub fn Sitting.stepped_out_of(self) -> List<Id> {
  @steps().filter_map(step => {
    :vote(ballots) = step.entry else return none
    (past, motion) = (step.past, motion_of(ballots))
    is_spread = @offices.keys().any(who => {
      @bar(past, who, ballots.at, motion, step.together) != @bar(past, who, ballots.at, motion, [])
    })

    if step.objection is none and is_spread { some(motion) } else { none }
  })
}

fn Sitting.poll(self, step: Step, ballots: Ballots) -> Poll {
  Step { past, together, .. } = step
  Ballots { at, method, yes, no, abstaining, declared, .. } = ballots
  motion = motion_of(ballots)
  moved = motion_named(past, motion) else panic("the vote wasn't left out")
  (quorum, majority) = (@rules.quorum, @rules.majorities[moved.majority])
  var roll = @roll(past, at, motion, together, yes, no)
  for edit place in roll {
    is_listed = (yes + no + abstaining).has(place.member)
    if method != :roll_call
        and not is_listed
        and @bar(past, place.member, at, motion, together) is none {
      place.position = if declared == :failed { "no" } else { "yes" }
      place.is_presumed = true
    }
  }

  presumed = roll.count(place => place.is_presumed)
  outcome = outcome_of(roll, quorum, majority)

  var flags = List<Text>(), decisive = List<Id>()
  if outcome == "void" { flags.push("no_quorum") }
  if declared is some(said) and (said is :carried) != (outcome == "carried") {
    flags.push("wrongly_declared")
  }

  if (yes + no + abstaining).any(who => @bar(past, who, at, motion, together) is not none) {
    flags.push("ballot_not_counted")
  }

  if method != :roll_call and majority.roll_call_only { flags.push("needs_roll_call") }

  for index, place in roll {
    if presumed == 0 and choices.has(place.position) and choices.any(choice => {
      var other = copy roll
      other[index].position = choice
      outcome_of(other, quorum, majority) != outcome
    }) {
      decisive.push(place.member)
    }
  }

  Poll {
    result: format.Flat(Result {
      meeting: @cover.id,
      motion,
      title: moved.title,
      at,
      method: method.name,
      outcome,
      declared,
      flags,
      tally: Counts.of(roll),
      presumed,
      quorum: quorum_of(roll, quorum),
      majority: support_of(roll, majority),
      decisive,
    }),
    roll,
  }
}

// The motions that were voted on while they served, or that waited then for a vote that never came.
fn Sitting.duties(self, past: [Entry], who: Id, last: Moment) -> List<Id> {
  past.filter_map(entry => match entry {
    :vote(it) if @serves(who, it.at) => some(motion_of(it))
    :motion(it) if @serves_during(who, it.at, last) and not has_vote(past, it.motion) =>
      some(copy it.motion)
    else => none
  })
}

pub fn Sitting.attendance(self) -> Map<Id, Text> {
  var attendance = Map<Id, Text>()
  steps = @steps()
  opening = steps.first_where(step => step.entry is :arrival(_) | :departure(_) | :vote(_))
    else return attendance
  (first, last) = (time_of(opening.entry), time_of(steps[steps.size - 1].entry))
  past = in_effect(steps)
  for who, _ in @offices {
    if not @serves_during(who, first, last) { continue }
    has_come = past.any(entry => entry is :arrival(it) and it.members.has(who))
    is_excused = past.any(entry => entry is :recusal(it) and it.member == who)
      and @duties(past, who, last).all(id => is_recused(past, who, id))
    attendance[who] = if has_come { "attended" } else if is_excused { "recused" } else { "missed" }
  }

  attendance
}

pub data Overview is Json {
  cover: format.Flat<Cover>,
  attendance: Map<Id, Text>,
  votes: List<Result>,
  problems: List<Fault>,
}

pub fn Sitting.overview(self) -> Overview {
  Overview {
    cover: format.Flat(@cover),
    attendance: @attendance(),
    votes: @polls().map(poll => poll.result.value),
    problems: @faults(),
  }
}

pub data Room is Json {
  can_vote: List<Id>,
  recused: List<Id>,
  absent: List<Id>,
  quorum: Hurdle,
  has_quorum: Bool,
}

pub fn Sitting.room(self, at: Moment, motion: Id?) -> Room? {
  steps = @steps()
  var past = in_effect(steps).filter(entry => time_of(entry) <= at), together = List<Id>()
  for step in steps {
    if step.objection is none and step.entry is :vote(it) and motion == it.motion and it.at == at {
      past = step.past
      together = step.together
    }
  }

  if motion is some(id) and motion_named(past, id) is none { return none }
  roll = @roll(past, at, motion, together, [], [])
  quorum = quorum_of(roll, @rules.quorum)
  Room {
    can_vote: members_at(roll, "abstaining"),
    recused: members_at(roll, "recused"),
    absent: members_at(roll, "absent"),
    quorum,
    has_quorum: quorum.is_cleared(),
  }
}

fn members_at(roll: [Place], position: Str) -> List<Id> {
  roll.filter(place => place.position == position).map(place => place.member)
}

pub data Caution is Json { member: Id, meeting: Id, motion: Id }

// The warnings of this closed session, given all of the open meetings.
pub fn Sitting.cautions(self, meetings: [Sitting]) -> List<Caution> {
  session = @steps().map(step => step.entry)
  var found = List<(Moment, Id, Id, Id)>()
  for meeting in meetings.filter(it => time.days_between(@cover.date, it.cover.date).abs() <= 2) {
    steps = meeting.steps()
    for index, step in steps {
      :vote(ballots) = step.entry else continue
      if step.objection is not none { continue }

      for place in meeting.poll(step, ballots).roll {
        some(:departure(left)) = last_movement(session, place.member) else continue
        is_named = steps[..index + 1].any(
          it => left.at <= time_of(it.entry) and shows_there(it.entry, place.member)
        )
        if left.at < ballots.at and place.is_present and not is_named {
          found.push((ballots.at, meeting.cover.id, motion_of(ballots), place.member))
        }
      }
    }
  }

  found.sorted().map(((_, meeting, motion, member)) => Caution { member, meeting, motion })
}

fn shows_there(entry: Entry, who: Id) -> Bool {
  (entry is :arrival(moved) and moved.members.has(who))
    or (entry is :vote(it) and (it.yes + it.no + it.abstaining).has(who))
}
