// Steps for the proofs in projections.stet.
part of projections

proof fn one_more_figure(total: Money?, parts: [Money?], next: Money?) {
  require is_running_sum(total, parts)
  claim is_running_sum(add_figures(total, next), parts + [next])

  sum_is_within_sizes(parts)
}

proof fn sum_is_within_sizes(parts: [Money?]) {
  claim parts.sum(part => part?.units else 0).abs() <= parts.sum(part => (part?.units else 0).abs())
}

proof fn years_add_up(total: Costs, years: [Year], losses: [Loss], large_from: Money) {
  require adds_up(total, years.map(year => year.costs)), lists_its_years(years, losses)
  require every year in years {
    ordinary = of_year(ordinary_of(losses, large_from), year.loss_year)
    large = of_year(large_of(losses, large_from), year.loss_year)
    year.costs.ordinary_claims == ordinary.size
      and year.costs.ordinary_paid.units == ordinary.sum(loss => paid_cents(loss))
      and year.costs.large_claims == large.size
      and year.costs.large_paid.units == large.sum(loss => paid_cents(loss))
  }

  claim counts_each_once(total, losses)

  prove every year in years {
    counts_each_once(year.costs, of_year(losses, year.loss_year))
  } by {
    sizes_add_up(losses, large_from, year.loss_year)
  }

  prove every loss in losses { years.count(year => year.loss_year == loss.year()) == 1 } by {
    just_one(years, year => year.loss_year, loss.year())
  }

  parts_add_up(
    total,
    years,
    year => year.costs,
    losses,
    (loss, year) => year.loss_year == loss.year(),
  )
}

proof fn sizes_add_up(losses: [Loss], large_from: Money, loss_year: Int) {
  spec ordinary = of_year(ordinary_of(losses, large_from), loss_year)
  spec large = of_year(large_of(losses, large_from), loss_year)
  spec both = of_year(losses, loss_year)
  claim ordinary.size + large.size == both.size
  claim ordinary.sum(loss => paid_cents(loss)) + large.sum(loss => paid_cents(loss))
    == both.sum(loss => paid_cents(loss))
}

proof fn types_add_up(total: Costs, groups: [Group], losses: [Loss]) {
  require adds_up(total, groups.map(group => group.costs))
  require groups.all_distinct(group => group.building_type)
  require every loss in losses {
    any group in groups { group.building_type == loss.report.building_type }
  }

  require every group in groups {
    counts_each_once(group.costs, of_type(losses, group.building_type))
  }

  claim counts_each_once(total, losses)

  parts_add_up(
    total,
    groups,
    group => group.costs,
    losses,
    (loss, group) => group.building_type == loss.report.building_type,
  )
}

proof fn parts_add_up<P: Exact>(
  total: Costs,
  parts: [P],
  costs: fn(P) -> Costs,
  losses: [Loss],
  belongs: fn(Loss, P) -> Bool,
) {
  require adds_up(total, parts.map(costs))
  require every loss in losses { parts.count(part => belongs(loss, part)) == 1 }
  require every part in parts {
    counts_each_once(costs(part), losses.filter(loss => belongs(loss, part)))
  }

  claim counts_each_once(total, losses)

  sum_by_keys(
    losses,
    _ => 1,
    parts,
    part => costs(part).ordinary_claims + costs(part).large_claims,
    belongs,
  )
  sum_by_keys(
    losses,
    loss => paid_cents(loss),
    parts,
    part => costs(part).ordinary_paid.units + costs(part).large_paid.units,
    belongs,
  )
}
