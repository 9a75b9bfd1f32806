const half = Share { numerator: 1, denominator: 2 }
const two_thirds = Share { numerator: 2, denominator: 3 }

test "a share of the members is rounded up to whole people" {
  expect [7, 8, 9].map(size => Threshold.more_than(half).needed(size)) == [4, 5, 5]
  expect [7, 8, 9].map(size => Threshold.at_least(half).needed(size)) == [4, 4, 5]
  expect [7, 8, 9].map(size => Threshold.at_least(two_thirds).needed(size)) == [5, 6, 6]
  expect [7, 8, 9].map(size => Threshold.more_than(two_thirds).needed(size)) == [5, 6, 7]
  expect Threshold.members(5).needed(3) == 5
}

test "nobody is never enough" (threshold: Threshold) { expect threshold.needed(0) >= 1 }

test "a share reads back as it was written" (share: Share) { expect Share.read("{share}") == share }

test "only a fraction above 0 and up to 1 is a share" {
  expect Share.read(each("", "1", "0/2", "3/2", "1/0", "-1/2", "1/2/3", "0.5", "1/1001")) is none
}

test "a rulebook can't ask for more than all" {
  rules = `{"quorum":{"needs":{"members":3},"recused":"left_out"},`
    + `"majorities":{"unanimous":{"needs":{"at_least":"1/1"},"of":"present"}}}`
  expect json.encode(json.decode<Rulebook>(rules))
    == rules.replace(`"of":"present"`, `"of":"present","roll_call_only":false`)
  expect json.try_decode<Rulebook>(rules.replace("at_least", "more_than")) is none
}
