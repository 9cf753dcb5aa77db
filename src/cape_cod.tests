import ./samples { step }

fn year(earned: Money, paid: Money, elapsed: Size) -> RatedYear {
  RatedYear { earned, paid, elapsed }
}

test "a young year's cost goes by its premium, and by what its type has paid" {
  years = [year(10_000, 0, 2), year(10_000, 18_000, 1), year(10_000, 0, 0)]
  expect ordinary_costs(years, [step(2, 3), step(3, 3)]) == [some(0), some(18_000), some(2250)]
  expect ordinary_costs(years[1..], [step(2, 3)]) == [some(18_000), some(3600)]
  expect ordinary_costs([], [step(0, 0)]).is_empty()
}

test "one year alone costs what the chain ladder gives" (
  earned: losses.Amount,
  paid: losses.Amount,
) {
  steps = [step(3, 7), step(11, 13), step(5, 4)]
  elapsed = each(0..4)
  expect ordinary_costs([year(earned + 0.01, paid, elapsed)], steps)
    == [growth.grow(paid, steps[elapsed..])]
}

test "a step that can't be measured leaves no year a cost, but only if a year needs it" {
  steps = [each(step(0, 1), step(1, 0), step(-1, -2)), step(1, 2)]
  expect ordinary_costs([year(9, 6, 5), year(9, 3, 0)], steps) == [none, none]
  expect ordinary_costs([year(9, 6, 5), year(9, 3, 1)], steps) == [some(6), some(6)]
}

test "a cost is rounded once, with what's been paid, and ties go to the even cent" {
  expect ordinary_costs([year(1, 0.01, 0)], [step(2, 3)]) == [some(0.02)]
  expect ordinary_costs([year(1, 0.03, 0)], [step(2, 3)]) == [some(0.04)]
  expect ordinary_costs([year(1, -0.03, 0)], [step(2, 3)]) == [some(-0.04)]
}

test "a cost that's too large isn't wrapped or cut, and the other years keep theirs" {
  years = [year(0.01, 1_000_000_000, 1), year(1_000_000_000, 0, 0)]
  expect ordinary_costs(years, [step(0.01, 1_000_000_000)]) == [some(1_000_000_000), none]
}
