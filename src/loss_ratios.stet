// Each building type's costs against its earned premium, over the years that have ended. The growth
// patterns and the large losses are the projection's.
import json { Json }
import time { Date }
import ./cape_cod { RatedYear }
import ./earnings { Earnings }
import ./losses { Money }
import ./patterns { Label, Portfolio }
import ./projections { loss_years_of, pattern_of, portfolio_of }
import ./views { BySize, View }

pub type LossRatio = Decimal(4)

// A figure is none if it can't be projected or is too large, and so is any that depends on it.
pub data Figures {
  earned_premium: Money,
  ordinary_paid: Money,
  ordinary_cost: Money?,
  large_expected: Money?,
  cost: Money?,
  loss_ratio: LossRatio?,
  ordinary_loss_ratio: LossRatio?,
}

pub data Year { loss_year: Int, figures: Figures }

pub data Group {
  building_type: Text,
  growth_pattern: Label,
  figures: Figures,
  years: List<Year>,
  unrated_years: List<Int>,
}

pub data LossRatios {
  as_of: Date,
  large_from: Money,
  figures: Figures,
  building_types: List<Group>,
}

pub LossRatios is Json
pub Figures is Json { writes_null = true }

pub type FromYear = Int where 1950 <= it <= 9999

pub fn LossRatios.of(
  view: View,
  earnings: Earnings,
  large_from: Money,
  from_year: FromYear,
) -> LossRatios {
  portfolio = portfolio_of(view.by_size(large_from).ordinary)
  groups = views_by_type(view, earnings).map(((name, group)) => {
    rate_group(name, group, earnings, portfolio, large_from, from_year)
  })

  listed = worst_first(groups.filter(group => group.years.size + group.unrated_years.size > 0))
  figures = total_of(listed.map(group => group.figures))
  LossRatios { as_of: view.as_of, large_from, figures, building_types: listed }
}

// A type that has only premiums or refunds gets an empty view.
fn views_by_type(view: View, earnings: Earnings) -> List<(Text, View)> {
  var groups = view.by_building_type()
  no_claims = view.only(_ => false)
  for name in earnings.building_types() {
    if not groups.any(((listed, _)) => listed == name) { groups.push((name, no_claims)) }
  }

  groups
}

fn worst_first(groups: [Group]) -> List<Group> {
  groups.sorted_by(group => {
    ratio = group.figures.loss_ratio
    (ratio is none, -i128(ratio?.units else 0), group.building_type[..])
  })
}

fn covered_years(from_year: FromYear, as_of: Date) -> List<Int> {
  last_ended = if as_of.month == 12 and as_of.day == 31 { as_of.year } else { as_of.year - 1 }
  List.filled_by(max(last_ended - from_year + 1, 0), n => from_year + n)
}

fn rate_group(
  name: Str,
  view: View,
  earnings: Earnings,
  portfolio: Portfolio,
  large_from: Money,
  from_year: FromYear,
) -> Group {
  covered = covered_years(from_year, view.as_of)
  loss_years = loss_years_of(view)
  rated = covered.filter(year => earnings.earned(name, year) > 0)
  unrated_years = covered.filter(year => {
    earned = earnings.earned(name, year)
    earned < 0 or (earned == 0 and loss_years.has(year))
  })

  sizes = view.by_size(large_from)
  pattern = pattern_of(sizes.ordinary, portfolio)
  bases = rated.map(year => RatedYear {
    earned: earnings.earned(name, year),
    paid: sizes.ordinary.losses.sum(loss => if loss.year() == year {
      loss.paid()
    } else {
      Money(0)
    }),
    elapsed: view.as_of.year - year,
  })

  costs = cape_cod.ordinary_costs(bases, pattern.steps_after(0))
  years = List.filled_by(rated.size, at => Year {
    loss_year: rated[at],
    figures: Figures.of(
      bases[at].earned,
      bases[at].paid,
      costs[at],
      large_expected_in(sizes.large, rated[at]),
    ),
  })

  Group {
    building_type: name,
    growth_pattern: pattern.label,
    figures: total_of(years.map(year => year.figures)),
    years,
    unrated_years,
  }
}

fn large_expected_in(large: View, year: Int) -> Money? {
  money_of(
    large.losses.sum(loss => i128(if loss.year() == year { loss.expected_cost().units } else { 0 }))
  )
}

fn Figures.of(
  earned_premium: Money,
  ordinary_paid: Money,
  ordinary_cost: Money?,
  large_expected: Money?,
) -> Figures {
  cost = sum_of([ordinary_cost, large_expected])
  Figures {
    earned_premium,
    ordinary_paid,
    ordinary_cost,
    large_expected,
    cost,
    loss_ratio: ratio_of(cost, earned_premium),
    ordinary_loss_ratio: ratio_of(ordinary_cost, earned_premium),
  }
}

fn ratio_of(cost: Money?, earned_premium: Money) -> LossRatio? {
  LossRatio.from_ratio((try cost).units, earned_premium.units, :half_even)
}

fn total_of(parts: [Figures]) -> Figures {
  Figures.of(
    parts.sum(part => part.earned_premium),
    parts.sum(part => part.ordinary_paid),
    sum_of(parts.map(part => part.ordinary_cost)),
    sum_of(parts.map(part => part.large_expected)),
  )
}

// Costs may be negative, so a total can fit though a running sum of its parts wouldn't.
fn sum_of(parts: [Money?]) -> Money? {
  if parts.any(part => part is none) { return none }
  money_of(parts.sum(part => i128(part?.units else 0)))
}

fn money_of(cents: i128) -> Money? { Money.units(try Int.of(cents)) }
