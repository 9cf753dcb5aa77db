// What right loss ratios are, in the terms of method.stet. The claims in loss_ratios.stet use
// these.
part of loss_ratios

// No claim is from before `year`, and one is from it. With no claims, it's 1950.
pub spec fn is_first_loss_year(year: Int, losses: [Loss]) -> Bool {
  if losses.is_empty() { return year == 1950 }
  losses.all(loss => loss.year() >= year) and losses.any(loss => loss.year() == year)
}

spec fn is_covered(year: Int, from_year: Int, as_of: Date) -> Bool {
  has_ended = year < as_of.year or (year == as_of.year and as_of.month == 12 and as_of.day == 31)
  year >= from_year and has_ended
}

// Whether a type with these claims has a rated or an unrated year in `year`, if that's covered.
spec fn has_business(losses: [Loss], earnings: Earnings, name: Str, year: Int) -> Bool {
  earnings.cents(name, year) != 0 or any loss in losses { loss.year() == year }
}

// Each covered year with business is listed once, and is rated just if it has premium. `losses` is
// all of the group's claims.
spec fn lists_its_years(
  group: Group,
  losses: [Loss],
  earnings: Earnings,
  from_year: Int,
  as_of: Date,
) -> Bool {
  name = group.building_type
  rated = group.years.map(year => year.loss_year)
  has_right_years = every year: Int {
    is_listed = is_covered(year, from_year, as_of) and has_business(losses, earnings, name, year)
    rated.has(year) == (is_listed and earnings.cents(name, year) > 0)
      and group.unrated_years.has(year) == (is_listed and earnings.cents(name, year) <= 0)
  }

  has_right_years
    and rated.strictly_sorted((a, b) => a < b)
    and group.unrated_years.strictly_sorted((a, b) => a < b)
}

// A year's premium and its costs are both those of just that type and year.
spec fn has_own_amounts(year: Year, earned: Int, ordinary: [Loss], large: [Loss]) -> Bool {
  year.figures.earned_premium.units == earned
    and year.figures.ordinary_paid.units == method.paid_for_year(ordinary, year.loss_year)
    and is_amount(year.figures.ordinary_estimated, expected_for_year(ordinary, year.loss_year))
    and is_amount(year.figures.large_expected, expected_for_year(large, year.loss_year))
    and has_own_ratios(year.figures)
}

spec fn expected_for_year(losses: [Loss], loss_year: Int) -> Int {
  losses.sum(loss => if loss.year() == loss_year { expected_cents(loss) } else { 0 })
}

// `own` is the group's ordinary losses, `portfolio` is every group's, and patterns have `count`
// steps.
spec fn follows_method(
  group: Group,
  own: [Loss],
  portfolio: [Loss],
  as_of: Date,
  count: Int,
) -> Bool {
  has_right_costs =
    are_cape_cod(group.years, year => method.steps_ahead(own, portfolio, as_of, count, year))
  borrows_none = every elapsed in 0..count { method.has_own_step(own, as_of, elapsed) }
  borrows_all = every elapsed in 0..count { not method.has_own_step(own, as_of, elapsed) }
  has_right_costs
    and (group.growth_pattern == :own) == borrows_none
    and (group.growth_pattern == :borrowed) == borrows_all
}

spec fn are_cape_cod(years: [Year], steps_ahead: fn(Int) -> [method.Ratio]) -> Bool {
  rated = years.map(year => method.Rated {
    earned: year.figures.earned_premium.units,
    paid: year.figures.ordinary_paid.units,
    steps: steps_ahead(year.loss_year),
  })

  every at, year in years {
    method.is_cape_cod(year.figures.ordinary_cost, rated[at], rated)
  }
}

spec fn has_own_ratios(figures: Figures) -> Bool {
  is_wide_sum(figures.cost, [figures.ordinary_cost, figures.large_expected])
    and is_ratio(figures.loss_ratio, figures.cost, figures.earned_premium)
    and is_ratio(figures.ordinary_loss_ratio, figures.ordinary_cost, figures.earned_premium)
}

spec fn is_ratio(ratio: LossRatio?, cost: Money?, premium: Money) -> Bool {
  cents = cost?.units else return ratio is none
  if premium <= 0 { return premium == 0 and ratio is none }
  if ratio is some(shown) {
    method.is_rounded(shown.units, 10_000 * cents, premium.units)
  } else {
    10_000 * cents.abs() > premium.units * Int.max_value()
  }
}

// An amount is exact. It's none only if it's too large to hold.
spec fn is_amount(figure: Money?, cents: Int) -> Bool {
  if figure is some(shown) { shown.units == cents } else { cents.abs() > Int.max_value() }
}

// A total is exact. It's none only if a part is, or the total itself is too large to hold.
spec fn is_wide_sum(total: Money?, parts: [Money?]) -> Bool {
  if parts.all(part => part is not none) {
    is_amount(total, parts.sum(part => part?.units else 0))
  } else {
    total is none
  }
}

spec fn adds_up(total: Figures, parts: [Figures]) -> Bool {
  total.earned_premium.units == parts.sum(part => part.earned_premium.units)
    and total.ordinary_paid.units == parts.sum(part => part.ordinary_paid.units)
    and is_wide_sum(total.ordinary_estimated, parts.map(part => part.ordinary_estimated))
    and is_wide_sum(total.ordinary_cost, parts.map(part => part.ordinary_cost))
    and is_wide_sum(total.large_expected, parts.map(part => part.large_expected))
    and has_own_ratios(total)
}

// So `cost` adds up too, though a total's is worked out from its own two parts.
pub proof fn costs_add_up(total: Figures, parts: [Figures]) {
  require adds_up(total, parts),
    every part in parts { has_own_ratios(part) and part.cost is not none }
  claim if total.cost is some(cost) { cost.units == parts.sum(part => part.cost?.units else 0) }
}

// The highest ratio that's shown comes first, none comes last, and ties go by name.
spec fn is_ranked(groups: [Group]) -> Bool {
  every at in 1..groups.size {
    above = groups[at - 1].figures.loss_ratio
    below = groups[at].figures.loss_ratio
    if above == below {
      groups[at - 1].building_type <= groups[at].building_type
    } else {
      above is some(higher) and (below is not some(lower) or higher > lower)
    }
  }
}
