import ./rulebook { Base, RecusedRule, Share, Threshold }

const over_half = Threshold.more_than(Share { numerator: 1, denominator: 2 })
const usual_quorum = Quorum { needs: over_half, recused: :not_counted }
const simple = Majority { needs: over_half, of: :votes_cast }

// Each letter is a member, who's named by their place: yes, no, abstaining, recused in the room
// (r) or out of it (R), or else absent.
fn roll_of(letters: Str) -> List<Seat> {
  List.filled_by(letters.size, place => {
    position: Position = match letters[place] {
      'y' => :yes
      'n' => :no
      'a' => :abstaining
      'r' | 'R' => :recused
      else => :absent
    }

    Seat {
      member: "{place}",
      position,
      is_present: letters[place] is not 'R' | '-',
      is_presumed: false,
    }
  })
}

fn usual_verdict(letters: Str) -> Verdict { judge(roll_of(letters), usual_quorum, simple) }

test "a simple majority carries, and a tie fails" {
  expect usual_verdict("yyynn").outcome == :carried
  expect usual_verdict("yaaaa").outcome == :carried
  expect usual_verdict("yynna").outcome == :failed
  expect usual_verdict("aaaaa").outcome == :failed
}

test "a vote without a quorum is void, however it went" {
  expect usual_verdict("yyy--").outcome == :carried
  expect usual_verdict(each("yy--", "nn---", "rrr", "")).outcome == :void
}

test "the rulebook says what a recusal does to the quorum" {
  roll = roll_of("yyrRR--")
  checks = RecusedRule.all.map(recused => check_quorum(roll, Quorum { needs: over_half, recused }))
  expect checks.map(it => (it.counted, it.needed)) == [(3, 4), (2, 4), (2, 3)]
}

test "the rulebook says what a majority is a share of" {
  tally = Tally.of(roll_of("yyynaa--rr"))
  expect Base.all.map(of => check_majority(tally, Majority { needs: over_half, of }).needed)
    == [3, 4, 5, 6]
}

test "who is decisive" {
  expect usual_verdict("yyynn").decisive == ["0", "1", "2"]
  expect usual_verdict("yyynr").decisive == ["0", "1", "2"]  // A switch would tie it.
  expect usual_verdict("yynna-").decisive == ["2", "3", "4"]
  expect usual_verdict("yyyyn").decisive.is_empty()
  expect usual_verdict("y----").decisive.is_empty()
}

type SmallCount = Int where 1 <= it <= 4

test "the decisive members are those whose other ballot gives another outcome" (
  positions: List<Position>,
  quorum_size: SmallCount,
  majority: Majority,
) {
  quorum = Quorum { needs: :members(quorum_size), recused: :not_counted }
  roll = List.filled_by(positions.size, place => {
    Seat { member: "{place}", position: positions[place], is_present: true, is_presumed: false }
  })

  verdict = judge(roll, quorum, majority)
  for place, seat in roll {
    changes_outcome = [Position.yes, :no, :abstaining].any(position => {
      var other = copy roll
      other[place].position = position
      judge(other, quorum, majority).outcome != verdict.outcome
    })

    could_vote = seat.position is not :recused | :absent
    expect verdict.decisive.has(seat.member) == (could_vote and changes_outcome)
  }
}
