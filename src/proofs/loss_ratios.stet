// Steps for the proofs in loss_ratios.stet.
part of loss_ratios

proof fn claim_is_listed(
  groups: [Group],
  view: View,
  earnings: Earnings,
  from_year: Int,
  loss: Loss,
) {
  spec name = loss.report.building_type
  spec is_due = is_covered(loss.year(), from_year, view.as_of)

  require view.losses.has(loss)
  require every group in groups {
    lists_its_years(
      group,
      of_type(view.losses, group.building_type),
      earnings,
      from_year,
      view.as_of,
    )
  }

  require if is_due and has_business(of_type(view.losses, name), earnings, name, loss.year()) {
    any group in groups { group.building_type == name }
  }

  claim if is_due {
    any group in groups {
      group.building_type == name
        and group.unrated_years.has(loss.year())
          != group.years.map(year => year.loss_year).has(loss.year())
    }
  }
}

proof fn same_steps(
  years: [Year],
  first: fn(Int) -> [method.Ratio],
  second: fn(Int) -> [method.Ratio],
) {
  require every year in years { identical(first(year.loss_year), second(year.loss_year)) }
  claim are_cape_cod(years, first) == are_cape_cod(years, second)
}
