// Compares the reports with a slow model, which looks each member up in the raw entries afresh for
// every vote. The entries are stored unchecked, so they include ballots that mustn't count.
import ./counting { Tally }
import ./entries { Entry }
import ./model { Sitting }
import ./samples { arrive, leave, poll, propose, recuse }
import ./sittings { sitting, store }

type Who = ann | bo | cy | di | eve | fay
type Matter = main | amendment | other
type Said = yes | no | nothing
type Minute = Int where 8 <= it <= 12  // Fay takes Eve's seat at minute 10.
type Action = enter(Who) | exit(Who) | step_aside(Who, Matter) | vote(Matter, [Said; 6])
data Step { at: Minute, action: Action }
type Steps = List<Step> where it.size <= 20

fn names_who_said(ballots: [Said; 6], said: Said) -> Text {
  Who.all.filter(who => ballots[Int(who)] == said).map(who => who.name).join(" ")
}

fn Step.entry(self) -> Entry {
  match @action {
    :enter(who) => arrive(@at, who.name)
    :exit(who) => leave(@at, who.name)
    :step_aside(who, matter) => recuse(@at, matter.name, who.name)
    :vote(matter, ballots) => {
      poll(@at, matter.name, names_who_said(ballots, :yes), names_who_said(ballots, :no))
    }
  }
}

fn meeting_of(id: Id, steps: [Step]) -> Sitting {
  opening = [
    arrive(0, "ann bo cy eve"),
    propose(0, "main"),
    propose(0, "amendment", concerns: "main"),
    propose(0, "other"),
  ]

  sitting(id, opening + steps.map(step => step.entry()))
}

fn has_vote_on(steps: [Step], matter: Matter) -> Bool {
  steps.any(step => step.action is :vote(voted, _) and voted == matter)
}

// One of y, n, a (abstaining), r (recused), - (absent) and a space (out of office).
fn letter_for(who: Who, at: Int, matter: Matter, said: Said, earlier: [Step]) -> u8 {
  if (who is :eve and at >= 10) or (who is :fay and at < 10) { return ' ' }

  for place, step in earlier {
    if step.action is :step_aside(member, from) and member == who {
      covers = from == matter or (from is :main and matter is :amendment)
      if covers and not has_vote_on(earlier[..place], from) { return 'r' }
    }
  }

  last_move = earlier.last_where(step => step.action == :enter(who) or step.action == :exit(who))
  is_in = if last_move is some(step) { step.action is :enter(_) } else { who is not :di | :fay }
  if not is_in { '-' } else if said is :yes { 'y' } else if said is :no { 'n' } else { 'a' }
}

// For each vote, a letter for each of Who.
fn model_votes(steps: [Step]) -> List<List<u8>> {
  ordered = steps.sorted_by(step => step.at)
  var votes = List<List<u8>>()
  for place, step in ordered {
    :vote(matter, said) = step.action else continue
    if has_vote_on(ordered[..place], matter) { continue }
    votes.push(
      Who.all.map(who => letter_for(who, step.at, matter, said[Int(who)], ordered[..place]))
    )
  }

  votes
}

fn count_of(letters: [u8], wanted: Str) -> Size { letters.count(letter => wanted.has(letter)) }

fn carries(vote: [u8]) -> Bool {
  count_of(vote, "yna") >= 3 and count_of(vote, "y") > count_of(vote, "n")
}

fn is_decisive(vote: [u8], who: Who) -> Bool {
  "yna".has(vote[Int(who)]) and "yna".bytes.any(letter => {
    var other = copy vote
    other[Int(who)] = letter
    carries(other) != carries(vote)
  })
}

test "participation and agreement match a plain model" (first: Steps, second: Steps) {
  (council, archive) = store([meeting_of("first", first), meeting_of("second", second)])
  votes = model_votes(first) + model_votes(second)
  scope = Scope { from: none, to: none, member: none }

  for place, found in participation_list(council, archive, scope).members {
    letters = votes.map(vote => vote[place])
    expect found.decisive == votes.count(vote => is_decisive(vote, Who.all[place]))
    expect found.votes == Tally {
      yes: count_of(letters, "y"),
      no: count_of(letters, "n"),
      abstaining: count_of(letters, "a"),
      recused: count_of(letters, "r"),
      absent: count_of(letters, "-"),
    }
  }

  contested = votes.filter(vote => count_of(vote, "yna") >= 3 and vote.has('y') and vote.has('n'))
  report = agreement_list(council, archive, AgreementQuery { scope: format.Flat(scope) })
  expect report.contested_votes == contested.size
  for a in 0..6 {
    for b in a + 1..6 {
      both = contested.filter(vote => count_of([vote[a], vote[b]], "yn") == 2)
      agreed = both.count(vote => vote[a] == vote[b])
      pair = report.pairs.first_where(
        it => it.members.0 == Who.all[a].name and it.members.1 == Who.all[b].name
      )
      expect pair.map(it => (it.agreed, it.disagreed))
        == if both.is_empty() { none } else { some((agreed, both.size - agreed)) }
    }
  }
}
