pub type Percent = Decimal(1)

// Returns none if there's nothing to take a share of.
pub fn of(part: Size, whole: Size) -> Percent? {
  require part <= whole

  if whole == 0 { return none }
  Percent.units((part * 2_000 + whole) / (whole * 2))  // to the nearest tenth, with halves going up
}

expect of(0, 0) is none

expect [(0, 3), (1, 3), (2, 3), (3, 3), (1, 16)].filter_map(((part, whole)) => of(part, whole))
  == [0.0, 33.3, 66.7, 100.0, 6.3]
