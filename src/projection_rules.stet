// What a right projection is, in the terms of method.stet. The claims in projections.stet use
// these.
part of projections

// `own` is the group's ordinary losses, and `portfolio` is every group's.
spec fn shows_pattern(group: Group, own: [Loss], portfolio: [Loss], as_of: Date) -> Bool {
  has_right_steps = every elapsed, step in group.steps {
    behind = method.behind(own, portfolio, as_of, elapsed)
    step.years_elapsed == elapsed
      and step.is_borrowed == not method.has_own_step(own, as_of, elapsed)
      and step.paid_claims == method.paid_claims(behind, as_of, elapsed)
      and shows_ratio(step.factor, method.ratio(behind, as_of, elapsed))
  }

  method.is_step_count(portfolio, as_of, group.steps.size)
    and has_right_steps
    and (group.growth_pattern == :own) == group.steps.all(step => not step.is_borrowed)
    and (group.growth_pattern == :borrowed) == group.steps.all(step => step.is_borrowed)
}

spec fn has_no_late_thin_step(group: Group, portfolio: [Loss], as_of: Date) -> Bool {
  every later, step in group.steps {
    every earlier in 0..=later {
      if method.paid_claims(portfolio, as_of, earlier) >= 30 { step.paid_claims >= 30 }
    }
  }
}

// A factor is right to half a millionth. There's none if it can't be measured, or doesn't fit.
spec fn shows_ratio(factor: Factor?, ratio: method.Ratio) -> Bool {
  if factor is some(shown) {
    ratio.is_measurable()
      and (2 * (shown.units * ratio.from - 1_000_000 * ratio.to)).abs() <= ratio.from
  } else {
    not ratio.is_measurable() or 1_000_000 * ratio.to > ratio.from * Int.max_value()
  }
}

// `losses` is all of the group's claims, and `portfolio` is every group's ordinary ones.
spec fn shows_years(
  group: Group,
  losses: [Loss],
  portfolio: [Loss],
  as_of: Date,
  large_from: Money,
) -> Bool {
  own = ordinary_of(losses, large_from)
  lists_its_years(group.years, losses) and every year in group.years {
    are_costs_of(
      year.costs,
      of_year(own, year.loss_year),
      of_year(large_of(losses, large_from), year.loss_year),
      method.steps_ahead(own, portfolio, as_of, group.steps.size, year.loss_year),
    )
  }
}

spec fn of_year(losses: [Loss], loss_year: Int) -> [Loss] {
  losses.filter(loss => loss.year() == loss_year)
}

spec fn lists_its_years(years: [Year], losses: [Loss]) -> Bool {
  years.strictly_sorted((a, b) => a.loss_year < b.loss_year)
    and (every loss in losses {
      any year in years { year.loss_year == loss.year() }
    })
    and (every year in years {
      any loss in losses { year.loss_year == loss.year() }
    })
}

// Only ordinary losses are grown. A large one is added at its expected cost.
spec fn are_costs_of(costs: Costs, ordinary: [Loss], large: [Loss], steps: [method.Ratio]) -> Bool {
  costs.ordinary_claims == ordinary.size
    and costs.ordinary_paid.units == ordinary.sum(loss => paid_cents(loss))
    and costs.ordinary_estimated.units == ordinary.sum(loss => expected_cents(loss))
    and method.is_grown(costs.ordinary_projected, costs.ordinary_paid.units, steps)
    and costs.large_claims == large.size
    and costs.large_paid.units == large.sum(loss => paid_cents(loss))
    and costs.large_expected.units == large.sum(loss => expected_cents(loss))
    and is_running_sum(costs.final_cost, [costs.ordinary_projected, some(costs.large_expected)])
}

// A total is exact. It's none only if a part is, or the parts would be too large to add up without
// their signs. So it may be none though it would fit, unlike the loss ratios' `is_wide_sum`.
spec fn is_running_sum(total: Money?, parts: [Money?]) -> Bool {
  has_every_part = parts.all(part => part is not none)
  if total is some(figure) {
    has_every_part and figure.units == parts.sum(part => part?.units else 0)
  } else {
    not has_every_part or parts.sum(part => (part?.units else 0).abs()) > Int.max_value()
  }
}

spec fn adds_up(total: Costs, parts: [Costs]) -> Bool {
  total.ordinary_claims == parts.sum(part => part.ordinary_claims)
    and total.ordinary_paid.units == parts.sum(part => part.ordinary_paid.units)
    and total.ordinary_estimated.units == parts.sum(part => part.ordinary_estimated.units)
    and is_running_sum(total.ordinary_projected, parts.map(part => part.ordinary_projected))
    and total.large_claims == parts.sum(part => part.large_claims)
    and total.large_paid.units == parts.sum(part => part.large_paid.units)
    and total.large_expected.units == parts.sum(part => part.large_expected.units)
    and is_running_sum(total.final_cost, parts.map(part => part.final_cost))
}

// Each is listed once, with its own figures, and the costliest come first.
spec fn lists_large_losses(listed: [LargeLoss], large: [Loss]) -> Bool {
  is_permutation(
    listed.map(
      shown => (
        shown.claim_id,
        shown.loss_date,
        shown.paid.units,
        shown.peak_paid.units,
        shown.lowest_paid.units,
        shown.expected_cost.units,
      )
    ),
    large.map(
      loss => (
        loss.claim_id,
        loss.report.loss_date,
        paid_cents(loss),
        peak_cents(loss),
        low_cents(loss),
        expected_cents(loss),
      )
    ),
  ) and every at in 1..listed.size { listed[at - 1].expected_cost >= listed[at].expected_cost }
}

spec fn counts_each_once(costs: Costs, losses: [Loss]) -> Bool {
  costs.ordinary_claims + costs.large_claims == losses.size
    and costs.ordinary_paid.units + costs.large_paid.units == losses.sum(loss => paid_cents(loss))
}
