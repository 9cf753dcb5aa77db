// What a right projection is, in the terms of method.stet. The claims in projections.stet use
// these.
part of projections

spec fn is_portfolio_of(portfolio: Portfolio, ordinary: [Loss], as_of: Date) -> Bool {
  method.is_step_count(ordinary, as_of, portfolio.evidence.size)
    and every elapsed, evidence in portfolio.evidence { evidence.is_from(ordinary, as_of, elapsed) }
}

// `own` is the group's ordinary losses, and `portfolio` is every group's.
spec fn shows_pattern(group: Group, own: [Loss], portfolio: [Loss], as_of: Date) -> Bool {
  has_right_steps = every elapsed, step in group.steps {
    behind = method.behind(own, portfolio, as_of, elapsed)
    step.years_elapsed == elapsed
      and step.is_borrowed == not method.has_own_step(own, as_of, elapsed)
      and step.paid_claims == method.paid_claims(behind, as_of, elapsed)
      and shows_ratio(step.factor, method.ratio(behind, as_of, elapsed))
  }

  method.is_step_count(portfolio, as_of, group.steps.size)
    and has_right_steps
    and (group.growth_pattern == :own) == group.steps.all(step => not step.is_borrowed)
    and (group.growth_pattern == :borrowed) == group.steps.all(step => step.is_borrowed)
}

// A factor is right to half a millionth. There's none if it can't be measured, or doesn't fit.
spec fn shows_ratio(factor: Factor?, ratio: method.Ratio) -> Bool {
  if factor is some(shown) {
    ratio.is_measurable()
      and (2 * (shown.units * ratio.from - 1_000_000 * ratio.to)).abs() <= ratio.from
  } else {
    not ratio.is_measurable() or 1_000_000 * ratio.to > ratio.from * Int.max_value()
  }
}
