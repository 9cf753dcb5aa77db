import ./losses { Money }

fn evidence(from: Money, to: Money, paid_claims: Int) -> Evidence {
  Evidence { step: Step { from, to }, paid_claims }
}

// The portfolio triples in its first step, and doubles in its second.
fn choose(paid_years: Int, first: Evidence, second: Evidence) -> Pattern {
  portfolio = Portfolio.of([evidence(100, 300, 500), evidence(100, 200, 500)])
  Pattern.choose(History { paid_years, evidence: [first, second] }, portfolio)
}

test "three years and thirty claims are just enough" {
  pattern = choose(3, evidence(10, 11, 30), evidence(10, 12, 30))
  expect pattern.label == :own
  expect pattern.steps_after(0).map(step => step.to) == [11, 12]
}

test "a group with two years borrows every step, however many claims it has" {
  pattern = choose(2, evidence(10, 11, 400), evidence(10, 12, 400))
  expect pattern.label == :borrowed
  expect pattern.steps_after(0).map(step => step.to) == [300, 200]
}

test "a step is borrowed if it has too few claims or can't be measured" {
  pattern = choose(9, evidence(10, 11, 30), each(evidence(10, 12, 29), evidence(10, 0, 30)))
  expect pattern.label == :partly_borrowed
  expect pattern.steps_after(0).map(step => step.to) == [11, 200]
}

test "a year takes only the steps that are ahead of it" {
  pattern = choose(3, evidence(10, 11, 30), evidence(10, 12, 30))
  expect pattern.steps_after(1) == [Step { from: 10, to: 12 }]
  expect pattern.steps_after(each(2, 3)).is_empty()
}

fn kept(paid_claims: [Int]) -> List<Int> {
  portfolio = Portfolio.of(paid_claims.map(count => evidence(10, 11, count)))
  portfolio.evidence.map(each_step => each_step.paid_claims)
}

test "the portfolio's pattern ends at a thin step, even if a later one has enough claims" {
  expect kept([0, 29, 30, 29, 500]) == [0, 29, 30]
}

test "a portfolio that never has thirty paid claims keeps every step" {
  expect kept([29, 1, 0]) == [29, 1, 0]
}
