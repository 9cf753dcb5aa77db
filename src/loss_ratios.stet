// Each building type's costs against its earned premium, over the years that have ended. The growth
// patterns and the large losses are the projection's.
part loss_ratio_rules, proofs/loss_ratios

import json { Json }
import time { Date }
import ./cape_cod { RatedYear }
import ./earnings { Earnings }
import ./losses { Loss, Money, earliest_year, expected_cents }
import ./method
import ./patterns { Label, Portfolio, Segment }
import ./views { View, large_of, of_type, ordinary_of }

pub type LossRatio = Decimal(4)

// A figure is none if it can't be projected or is too large, and so is any that depends on it.
pub data Figures {
  earned_premium: Money,
  ordinary_paid: Money,
  ordinary_estimated: Money?,  // what the claims system expects, to compare with `ordinary_cost`
  ordinary_cost: Money?,
  large_expected: Money?,
  cost: Money?,
  loss_ratio: LossRatio?,
  ordinary_loss_ratio: LossRatio?,
}

pub data Year { loss_year: Int, figures: Figures }

pub data Group {
  building_type: Text,
  growth_pattern: Label,
  figures: Figures,
  years: List<Year>,
  unrated_years: List<Int>,
}

pub data LossRatios {
  as_of: Date,
  large_from: Money,
  from_year: FromYear,
  figures: Figures,
  building_types: List<Group>,
}

pub LossRatios is Json
pub Figures is Json { writes_null = true }

pub type FromYear = Int where earliest_year <= it <= 9999

// Premiums may go back further than claims, and their earlier years would pass for years with no
// losses.
pub fn default_from_year(view: View) -> FromYear {
  claim is_first_loss_year(result, view.losses)

  view.losses.map(loss => loss.year()).min() else earliest_year
}

pub fn LossRatios.of(
  view: View,
  earnings: Earnings,
  large_from: Money,
  from_year: FromYear,
) -> LossRatios {
  spec all_ordinary = ordinary_of(view.losses, large_from)
  claim result.as_of == view.as_of and result.large_from == large_from
  claim result.from_year == from_year

  // A type is listed, just once, if it has a covered year with claims or earnings. No other is.
  claim result.building_types.all_distinct(group => group.building_type)
  claim every group in result.building_types { group.years.size + group.unrated_years.size > 0 }
  claim every name: Text {
    every year: Int {
      if is_covered(year, from_year, view.as_of)
          and has_business(of_type(view.losses, name), earnings, name, year) {
        any group in result.building_types { group.building_type == name }
      }
    }
  }

  claim every group in result.building_types {
    lists_its_years(
      group,
      of_type(view.losses, group.building_type),
      earnings,
      from_year,
      view.as_of,
    )
  }

  // No covered claim is left out in silence: its year has premium to set it against, or is named.
  claim every loss in view.losses {
    if is_covered(loss.year(), from_year, view.as_of) {
      any group in result.building_types {
        group.building_type == loss.report.building_type
          and group.unrated_years.has(loss.year())
            != group.years.map(year => year.loss_year).has(loss.year())
      }
    }
  } by {
    claim_is_listed(result.building_types, view, earnings, from_year, loss)
  }

  // Each year sets its own claims against its own premium.
  claim every group in result.building_types {
    own = of_type(view.losses, group.building_type)
    every year in group.years {
      has_own_amounts(
        year,
        earnings.cents(group.building_type, year.loss_year),
        ordinary_of(own, large_from),
        large_of(own, large_from),
      )
    }
  }

  // Ordinary costs and labels come from the projection's steps, whatever `from_year` is.
  claim any count: Int {
    method.is_step_count(all_ordinary, view.as_of, count) and every group in result.building_types {
      own = ordinary_of(of_type(view.losses, group.building_type), large_from)
      follows_method(group, own, all_ordinary, view.as_of, count)
    }
  }

  // The rated years add up to their type, and the types to the portfolio.
  claim every group in result.building_types {
    adds_up(group.figures, group.years.map(year => year.figures))
  }

  claim adds_up(result.figures, result.building_types.map(group => group.figures))

  claim is_ranked(result.building_types)

  portfolio = Portfolio.of(view, large_from)
  groups = views_by_type(view, earnings)
    .map(((name, group)) => { rate_group(name, group, earnings, portfolio, from_year) })

  listed = worst_first(groups.filter(group => group.years.size + group.unrated_years.size > 0))
  figures = wide_total(listed.map(group => group.figures))
  LossRatios { as_of: view.as_of, large_from, from_year, figures, building_types: listed }
}

// A type that has only premiums or refunds gets an empty view.
fn views_by_type(view: View, earnings: Earnings) -> List<(Text, View)> {
  claim result.all_distinct(((name, _)) => name)
  claim every (name, group) in result {
    group.as_of == view.as_of and identical(group.losses, of_type(view.losses, name))
  }

  claim every name: Text {
    every year: Int {
      if has_business(of_type(view.losses, name), earnings, name, year) {
        any (listed, _) in result { listed == name }
      }
    }
  }

  var groups = view.by_building_type()
  no_claims = view.only(_ => false)
  for name in earnings.building_types() {
    if not groups.any(((listed, _)) => listed == name) { groups.push((name, no_claims)) }
  }

  groups
}

fn worst_first(groups: [Group]) -> List<Group> {
  claim is_permutation(result, groups) and is_ranked(result)

  groups.sorted_by(group => {
    ratio = group.figures.loss_ratio
    (ratio is none, -i128(ratio?.units else 0), group.building_type[..])
  })
}

fn covered_years(from_year: FromYear, as_of: Date) -> List<Int> {
  claim result.strictly_sorted((a, b) => a < b)
  claim every year: Int { result.has(year) == is_covered(year, from_year, as_of) } by {
    prove if is_covered(year, from_year, as_of) { result[year - from_year] == year }
  }

  last_ended = if as_of.month == 12 and as_of.day == 31 { as_of.year } else { as_of.year - 1 }
  List.filled_by(max(last_ended - from_year + 1, 0), n => from_year + n)
}

fn rate_group(
  name: Str,
  view: View,
  earnings: Earnings,
  portfolio: Portfolio,
  from_year: FromYear,
) -> Group {
  spec all_ordinary = portfolio.ordinary
  spec large_from = portfolio.large_from
  spec own = ordinary_of(view.losses, large_from)
  proved require portfolio.as_of == view.as_of
  claim result.building_type == name
  claim lists_its_years(result, view.losses, earnings, from_year, view.as_of)
  claim every year in result.years {
    has_own_amounts(
      year,
      earnings.cents(name, year.loss_year),
      own,
      large_of(view.losses, large_from),
    )
  }

  claim follows_method(result, own, all_ordinary, view.as_of, portfolio.evidence.size)
  claim adds_up(result.figures, result.years.map(year => year.figures))

  covered = covered_years(from_year, view.as_of)
  loss_years = view.loss_years()
  rated = covered.filter(year => earnings.earned(name, year) > 0)
  unrated_years = covered.filter(year => {
    earned = earnings.earned(name, year)
    earned < 0 or (earned == 0 and loss_years.has(year))
  })

  segment = Segment.of(view, portfolio)
  years = rate_years(name, rated, segment, earnings)

  proof same_steps(
    years,
    year => segment.ratios_ahead(year),
    year => method.steps_ahead(own, all_ordinary, view.as_of, portfolio.evidence.size, year),
  )

  Group {
    building_type: name,
    growth_pattern: segment.pattern.label,
    figures: wide_total(years.map(year => year.figures)),
    years,
    unrated_years,
  }
}

fn rate_years(name: Str, rated: [Int], segment: Segment, earnings: Earnings) -> List<Year> {
  spec as_of = segment.ordinary.as_of
  claim identical(result.map(year => year.loss_year), rated)
  claim every year in result {
    year.loss_year <= as_of.year
      and has_own_amounts(
        year,
        earnings.cents(name, year.loss_year),
        segment.ordinary.losses,
        segment.large.losses,
      )
  }

  claim are_cape_cod(result, year => segment.ratios_ahead(year))

  bases = rated.map(year => RatedYear {
    earned: earnings.earned(name, year),
    paid: paid_in(segment.ordinary, year),
    elapsed: segment.ordinary.as_of.year - year,
  })

  steps = segment.steps_after(0)
  prove every at, base in bases {
    identical(base.on(steps).steps, segment.ratios_ahead(rated[at]))
  }

  costs = cape_cod.ordinary_costs(bases, steps)
  List.filled_by(rated.size, at => {
    estimated = expected_in(segment.ordinary, rated[at])
    large_expected = expected_in(segment.large, rated[at])
    Year {
      loss_year: rated[at],
      figures: Figures.of(bases[at].earned, bases[at].paid, estimated, costs[at], large_expected),
    }
  })
}

fn paid_in(view: View, year: Int) -> Money {
  claim result.units == method.paid_for_year(view.losses, year)

  view.losses.sum(loss => if loss.year() == year { loss.paid() } else { Money(0) })
}

fn expected_in(view: View, year: Int) -> Money? {
  claim is_amount(result, expected_for_year(view.losses, year))

  money_of(
    view.losses.sum(loss => i128(if loss.year() == year { loss.expected_cost().units } else { 0 }))
  )
}

fn Figures.of(
  earned_premium: Money,
  ordinary_paid: Money,
  ordinary_estimated: Money?,
  ordinary_cost: Money?,
  large_expected: Money?,
) -> Figures {
  claim result.earned_premium == earned_premium and result.ordinary_paid == ordinary_paid
  claim result.ordinary_estimated == ordinary_estimated
  claim result.ordinary_cost == ordinary_cost and result.large_expected == large_expected
  claim has_own_ratios(result)

  cost = wide_sum([ordinary_cost, large_expected])
  Figures {
    earned_premium,
    ordinary_paid,
    ordinary_estimated,
    ordinary_cost,
    large_expected,
    cost,
    loss_ratio: ratio_of(cost, earned_premium),
    ordinary_loss_ratio: ratio_of(ordinary_cost, earned_premium),
  }
}

fn ratio_of(cost: Money?, earned_premium: Money) -> LossRatio? {
  require earned_premium >= 0
  claim is_ratio(result, cost, earned_premium)

  LossRatio.from_ratio((try cost).units, earned_premium.units, :half_even)
}

fn wide_total(parts: [Figures]) -> Figures {
  claim adds_up(result, parts)

  Figures.of(
    parts.sum(part => part.earned_premium),
    parts.sum(part => part.ordinary_paid),
    wide_sum(parts.map(part => part.ordinary_estimated)),
    wide_sum(parts.map(part => part.ordinary_cost)),
    wide_sum(parts.map(part => part.large_expected)),
  )
}

// Costs may be negative, so a total can fit though a running sum of its parts wouldn't. This adds
// them in a wider integer and shows it, where the projection's `running_total` has none.
fn wide_sum(parts: [Money?]) -> Money? {
  claim is_wide_sum(result, parts)

  if parts.any(part => part is none) { return none }
  money_of(parts.sum(part => i128(part?.units else 0)))
}

fn money_of(cents: i128) -> Money? { Money.units(try Int.of(cents)) }
