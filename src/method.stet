// README.md's method, stated for proofs. It works straight from the claims, in exact cents, and
// none of it runs. Keep it apart from the code that it checks, or one slip would change both.
import time { Date }
import ./losses { Loss, Money, paid_cents }
import ./triangles { cents_paid_by }

pub spec data Ratio { from: Int, to: Int }

pub spec fn Ratio.is_measurable(self) -> Bool { @from > 0 and @to > 0 }

// Whether the claim's year has both columns of the step from `elapsed`.
pub spec fn has_taken(loss: Loss, as_of: Date, elapsed: Int) -> Bool {
  loss.year() + elapsed < as_of.year
}

// The total in `column` of the claims that have taken the step from `elapsed`.
pub spec fn column_total(losses: [Loss], as_of: Date, elapsed: Int, column: Int) -> Int {
  losses.sum(loss => if has_taken(loss, as_of, elapsed) {
    cents_paid_by(loss, as_of, loss.year() + column)
  } else {
    0
  })
}

// How these claims grew from the column `elapsed` to the next.
pub spec fn ratio(losses: [Loss], as_of: Date, elapsed: Int) -> Ratio {
  Ratio {
    from: column_total(losses, as_of, elapsed, elapsed),
    to: column_total(losses, as_of, elapsed, elapsed + 1),
  }
}

// How many of the claims that have taken that step had a payment above zero before it.
pub spec fn paid_claims(losses: [Loss], as_of: Date, elapsed: Int) -> Int {
  losses.count(
    loss => has_taken(loss, as_of, elapsed) and loss.entries.any(entry => {
      is_in_column = not triangles.is_after_anniversary(entry.date, as_of, loss.year() + elapsed)
      entry.kind == :payment and entry.amount.units > 0 and is_in_column
    })
  )
}

pub spec fn paid_for_year(losses: [Loss], loss_year: Int) -> Int {
  losses.sum(loss => if loss.year() == loss_year { paid_cents(loss) } else { 0 })
}

// How many loss years before the view's own have a positive total.
pub spec fn paid_years(losses: [Loss], as_of: Date) -> Int {
  range_list(1950, as_of.year).count(loss_year => paid_for_year(losses, loss_year) > 0)
}

// Whether the portfolio's pattern stops short of the step from `elapsed`, if it gets that far.
spec fn ends_before(portfolio: [Loss], as_of: Date, elapsed: Int) -> Bool {
  is_beyond_history = not portfolio.any(loss => has_taken(loss, as_of, elapsed))
  is_gap = ratio(portfolio, as_of, elapsed - 1).is_measurable()
    and not ratio(portfolio, as_of, elapsed).is_measurable()

  turns_thin =
    paid_claims(portfolio, as_of, elapsed - 1) >= 30 and paid_claims(portfolio, as_of, elapsed) < 30

  is_beyond_history or is_gap or turns_thin
}

// Whether every pattern has `count` steps. Only one number passes.
pub spec fn is_step_count(portfolio: [Loss], as_of: Date, count: Int) -> Bool {
  count >= 1
    and ends_before(portfolio, as_of, count)
    and every elapsed in 1..count { not ends_before(portfolio, as_of, elapsed) }
}

pub spec fn has_own_step(group: [Loss], as_of: Date, elapsed: Int) -> Bool {
  paid_years(group, as_of) >= 3
    and paid_claims(group, as_of, elapsed) >= 30
    and ratio(group, as_of, elapsed).is_measurable()
}

// The claims that a group's step is measured on.
pub spec fn behind(group: [Loss], portfolio: [Loss], as_of: Date, elapsed: Int) -> [Loss] {
  if has_own_step(group, as_of, elapsed) { group } else { portfolio }
}

// The steps that a group's loss year still has to take, in a pattern of `count` steps.
pub spec fn steps_ahead(
  group: [Loss],
  portfolio: [Loss],
  as_of: Date,
  count: Int,
  loss_year: Int,
) -> [Ratio] {
  range_list(min(as_of.year - loss_year, count), count).map(elapsed => {
    ratio(behind(group, portfolio, as_of, elapsed), as_of, elapsed)
  })
}

pub spec fn product(steps: [Ratio]) -> Ratio {
  last = steps.last() else return Ratio { from: 1, to: 1 }
  earlier = product(steps[..steps.size - 1])
  Ratio { from: earlier.from * last.from, to: earlier.to * last.to }
}

// `figure` is `paid` cents grown by each step, to half a cent. It's none only if a step can't be
// measured, or the answer doesn't fit.
pub spec fn is_grown(figure: Money?, paid: Int, steps: [Ratio]) -> Bool {
  whole = product(steps)
  can_grow = steps.all(step => step.is_measurable())
  if figure is some(grown) {
    can_grow and (2 * (grown.units * whole.from - paid * whole.to)).abs() <= whole.from
  } else {
    not can_grow or (paid * whole.to).abs() > whole.from * Int.max_value()
  }
}

// Whether `whole` is the nearest whole number to `dividend / divisor`, with a half going to the
// even one.
pub spec fn is_rounded(whole: Int, dividend: Int, divisor: Int) -> Bool {
  twice_error = (2 * (whole * divisor - dividend)).abs()
  twice_error < divisor or (twice_error == divisor and whole % 2 == 0)
}

pub spec fn rounded(dividend: Int, divisor: Int) -> Int {
  claim if divisor > 0 { is_rounded(result, dividend, divisor) }

  if divisor <= 0 { return 0 }
  below = dividend.floor_div(divisor)
  if is_rounded(below, dividend, divisor) { below } else { below + 1 }
}

// A year with earned premium above zero, and the steps that it still has to take.
pub spec data Rated { earned: Int, paid: Int, steps: List<Ratio> }

pub spec data Fraction { top: Int, bottom: Int }

// The sum of earned premium times share paid. A share is 1 over the product of the steps ahead.
pub spec fn used_premium(years: [Rated]) -> Fraction {
  last = years.last() else return Fraction { top: 0, bottom: 1 }
  earlier = used_premium(years[..years.size - 1])
  growth = product(last.steps)
  Fraction {
    top: earlier.top * growth.to + last.earned * growth.from * earlier.bottom,
    bottom: earlier.bottom * growth.to,
  }
}

// paid + earned × (the type's paid / used premium) × (1 − share paid), for one of a type's `years`.
pub spec fn exact_cost(year: Rated, years: [Rated]) -> Fraction {
  used = used_premium(years)
  growth = product(year.steps)
  to_come = year.earned * years.sum(rated => rated.paid) * used.bottom * (growth.to - growth.from)
  Fraction { top: year.paid * used.top * growth.to + to_come, bottom: used.top * growth.to }
}

// `cost` is that, to the cent. It's none only if any year needs a step that can't be measured, or
// it doesn't fit.
pub spec fn is_cape_cod(cost: Money?, year: Rated, years: [Rated]) -> Bool {
  can_grow = years.all(rated => rated.steps.all(step => step.is_measurable()))
  exact = exact_cost(year, years)
  if can_grow { is_in_cents(cost, exact.top, exact.bottom) } else { cost is none }
}

pub spec fn is_in_cents(figure: Money?, top: Int, bottom: Int) -> Bool {
  if figure is some(shown) {
    is_rounded(shown.units, top, bottom)
  } else {
    top.abs() > bottom * Int.max_value()
  }
}
