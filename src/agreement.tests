import ./entries { Entry }
import ./minutes { Minutes }
import ./samples { arrive, numbered, poll, propose, recuse, roster, rules }

fn pairs_after(entries: [Entry]) -> List<Text> {
  var agreement = Agreement(roster().keys())
  for recorded in Minutes.of(roster(), rules(), numbered(entries)).votes {
    agreement.add_vote(recorded.vote)
  }

  agreement.pairs().map(it => "{it.members.0} {it.members.1} {it.agreed}-{it.disagreed}")
}

test "a recusal, an abstention or an absence is neither agreement nor disagreement" {
  expect pairs_after([
    arrive(0, "ann bo cy di"),
    propose(1, "a"),
    recuse(1, "a", "cy"),
    poll(2, "a", "ann", "bo"),
  ]) == ["ann bo 0-1"]
}

test "a vote that's unopposed, or that has no quorum, isn't contested" {
  expect pairs_after([
    arrive(0, "ann bo"),
    propose(1, "a"),
    poll(2, "a", "ann", "bo"),
    arrive(3, "cy"),
    propose(4, "b"),
    poll(5, "b", "ann bo"),
    propose(6, "c"),
    poll(7, "c", "", "ann bo cy"),
  ]) == []
}

test "those who agree most come first, and then those with more votes" {
  expect pairs_after([
    arrive(0, "ann bo cy di"),
    propose(1, "a"),
    poll(2, "a", "ann bo", "cy di"),
    propose(3, "b"),
    poll(4, "b", "cy di", "bo"),
  ]) == ["cy di 2-0", "ann bo 1-0", "bo cy 0-2", "bo di 0-2", "ann cy 0-1", "ann di 0-1"]
}
