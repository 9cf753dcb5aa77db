// What each building type's loss years will finally cost. Ordinary losses are grown by the chain
// ladder. Large ones are too few to have a pattern, so each is taken at its own expected cost.
part projection_rules, proofs/projections

import json { Json }
import time { Date }
import ./growth
import ./losses { Loss, Money, expected_cents, low_cents, paid_cents, peak_cents }
import ./method
import ./patterns { Label, Pattern, Portfolio, Segment }
import ./proofs/sums { just_one, sum_by_keys }
import ./views { View, large_of, of_type, ordinary_of }

// A figure is none if it can't be projected, and so is every total that it's a part of.
pub data Costs {
  ordinary_claims: Int = 0,
  ordinary_paid: Money = 0,
  ordinary_estimated: Money = 0,  // what the claims system expects, to compare with the projection
  ordinary_projected: Money? = 0,
  large_claims: Int = 0,
  large_paid: Money = 0,
  large_expected: Money = 0,
  final_cost: Money? = 0,
}

pub data Year { loss_year: Int, costs: Costs }

pub data LargeLoss {
  claim_id: Text,
  loss_date: Date,
  paid: Money,
  peak_paid: Money,
  lowest_paid: Money,
  expected_cost: Money,
}

pub type Factor = Decimal(6)

pub data ShownStep {
  years_elapsed: Int,  // The step is from this column to the next.
  factor: Factor?,     // This is rounded for show. Projections use the exact ratio.
  paid_claims: Int,
  is_borrowed: Bool,
}

pub data Group {
  building_type: Text,
  growth_pattern: Label,
  costs: Costs,
  years: List<Year>,
  large_losses: List<LargeLoss>,
  steps: List<ShownStep>,
}

pub data Projection { as_of: Date, large_from: Money, costs: Costs, building_types: List<Group> }

pub Projection is Json
pub Costs is Json { writes_null = true }
pub ShownStep is Json { writes_null = true }

pub fn Projection.of(view: View, large_from: Money) -> Projection {
  spec all_ordinary = ordinary_of(view.losses, large_from)
  claim result.as_of == view.as_of and result.large_from == large_from

  // Each type's steps and label are the method's, and come from ordinary losses alone.
  claim every group in result.building_types {
    own = ordinary_of(of_type(view.losses, group.building_type), large_from)
    shows_pattern(group, own, all_ordinary, view.as_of)
  }

  // Each type lists the years that it has claims in, and each takes just the steps ahead of it.
  claim every group in result.building_types {
    shows_years(
      group,
      of_type(view.losses, group.building_type),
      all_ordinary,
      view.as_of,
      large_from,
    )
  }

  // Every claim's type is listed just once, and no other is.
  claim result.building_types.all_distinct(group => group.building_type)
  claim every loss in view.losses {
    any group in result.building_types { group.building_type == loss.report.building_type }
  }

  claim every group in result.building_types { of_type(view.losses, group.building_type).size > 0 }

  // Each type lists just its own large losses.
  claim every group in result.building_types {
    lists_large_losses(
      group.large_losses,
      large_of(of_type(view.losses, group.building_type), large_from),
    )
  }

  // The years add up to their type, and the types to the portfolio.
  claim every group in result.building_types {
    adds_up(group.costs, group.years.map(year => year.costs))
  }

  claim adds_up(result.costs, result.building_types.map(group => group.costs))

  // No claim, and no cent that was paid, is lost or counted twice.
  claim counts_each_once(result.costs, view.losses) by {
    types_add_up(result.costs, result.building_types, view.losses)
  }

  // Once the portfolio has had 30 paid claims behind a step, no type has a step with fewer.
  claim every group in result.building_types {
    has_no_late_thin_step(group, all_ordinary, view.as_of)
  }

  portfolio = Portfolio.of(view, large_from)
  groups = view.by_building_type().map(((name, group)) => project_group(name, group, portfolio))
  costs = running_total(groups.map(group => group.costs))
  Projection { as_of: view.as_of, large_from, costs, building_types: groups }
}

fn project_group(name: Str, view: View, portfolio: Portfolio) -> Group {
  spec all_ordinary = portfolio.ordinary
  spec large_from = portfolio.large_from
  proved require portfolio.as_of == view.as_of
  claim result.building_type == name
  claim shows_pattern(result, ordinary_of(view.losses, large_from), all_ordinary, view.as_of)
  claim has_no_late_thin_step(result, all_ordinary, view.as_of)
  claim shows_years(result, view.losses, all_ordinary, view.as_of, large_from)
  claim lists_large_losses(result.large_losses, large_of(view.losses, large_from))
  claim adds_up(result.costs, result.years.map(year => year.costs))
  claim counts_each_once(result.costs, view.losses) by {
    years_add_up(result.costs, result.years, view.losses, large_from)
  }

  segment = Segment.of(view, portfolio)
  loss_years = view.loss_years()
  years = loss_years.map(loss_year => project_year(segment, loss_year))
  prove every at, year in years { year.loss_year == loss_years[at] }
  prove lists_its_years(years, view.losses)

  Group {
    building_type: name,
    growth_pattern: segment.pattern.label,
    costs: running_total(years.map(year => year.costs)),
    years,
    large_losses: largest_first(segment.large.losses),
    steps: shown_steps(segment.pattern),
  }
}

fn project_year(segment: Segment, loss_year: Int) -> Year {
  claim result.loss_year == loss_year and loss_year <= segment.ordinary.as_of.year
  claim are_costs_of(
    result.costs,
    of_year(segment.ordinary.losses, loss_year),
    of_year(segment.large.losses, loss_year),
    segment.ratios_ahead(loss_year),
  )

  ordinary = segment.ordinary.losses.filter(loss => loss.year() == loss_year)
  large = segment.large.losses.filter(loss => loss.year() == loss_year)
  steps = segment.steps_after(segment.ordinary.as_of.year - loss_year)
  Year { loss_year, costs: year_costs(ordinary, large, steps) }
}

fn year_costs(ordinary: [Loss], large: [Loss], steps: [growth.Step]) -> Costs {
  claim are_costs_of(result, ordinary, large, growth.ratios(steps))

  ordinary_paid = ordinary.sum(loss => loss.paid())
  ordinary_projected = growth.grow(ordinary_paid, steps)
  large_expected = large.sum(loss => loss.expected_cost())
  Costs {
    ordinary_claims: ordinary.size,
    ordinary_paid,
    ordinary_estimated: ordinary.sum(loss => loss.expected_cost()),
    ordinary_projected,
    large_claims: large.size,
    large_paid: large.sum(loss => loss.paid()),
    large_expected,
    final_cost: add_figures(ordinary_projected, large_expected),
  }
}

fn add_figures(a: Money?, b: Money?) -> Money? { (try a).checked_add(try b) }

// Adds the parts in order, so a figure is none once its running sum overflows, even if a later part
// would bring it back. The loss ratios' `wide_total` shows such a figure.
fn running_total(parts: [Costs]) -> Costs {
  // A total is exact, and never passes off the part that could be projected as the whole.
  claim adds_up(result, parts)

  var total = Costs {}
  for done, part in parts {
    // The steps below carry this over a figure that may be missing, or may not fit.
    invariant adds_up(total, parts[..done])

    proof one_more_figure(
      total.ordinary_projected,
      parts[..done].map(earlier => earlier.ordinary_projected),
      part.ordinary_projected,
    )
    proof one_more_figure(
      total.final_cost,
      parts[..done].map(earlier => earlier.final_cost),
      part.final_cost,
    )
    total = Costs {
      ordinary_claims: total.ordinary_claims + part.ordinary_claims,
      ordinary_paid: total.ordinary_paid + part.ordinary_paid,
      ordinary_estimated: total.ordinary_estimated + part.ordinary_estimated,
      ordinary_projected: add_figures(total.ordinary_projected, part.ordinary_projected),
      large_claims: total.large_claims + part.large_claims,
      large_paid: total.large_paid + part.large_paid,
      large_expected: total.large_expected + part.large_expected,
      final_cost: add_figures(total.final_cost, part.final_cost),
    }
  }

  total
}

fn largest_first(large: [Loss]) -> List<LargeLoss> {
  claim lists_large_losses(result, large)

  shown = large.map(loss => {
    range = loss.paid_range()
    LargeLoss {
      claim_id: loss.claim_id,
      loss_date: loss.report.loss_date,
      paid: loss.paid(),
      peak_paid: range.peak,
      lowest_paid: range.low,
      expected_cost: loss.expected_cost(),
    }
  })

  shown.sorted_by(loss => -loss.expected_cost)
}

fn shown_steps(pattern: Pattern) -> List<ShownStep> {
  claim result.size == pattern.choices.size
  claim every elapsed, shown in result {
    choice = pattern.choices[elapsed]
    shown.years_elapsed == elapsed
      and shown.is_borrowed == choice.is_borrowed
      and shown.paid_claims == choice.evidence.paid_claims
      and shows_ratio(shown.factor, choice.evidence.step.ratio())
  }

  List.filled_by(pattern.choices.size, years_elapsed => {
    choice = pattern.choices[years_elapsed]
    step = choice.evidence.step
    ShownStep {
      years_elapsed,
      factor: if step.is_measurable() {
        Factor.from_ratio(step.to.units, step.from.units, :half_even)
      } else {
        none
      },
      paid_claims: choice.evidence.paid_claims,
      is_borrowed: choice.is_borrowed,
    }
  })
}
