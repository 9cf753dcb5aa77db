// Steps for the proofs in cape_cod.stet.
part of cape_cod

// `share / whole` is 1 over the product of the steps ahead.
spec fn is_share(share: Int, whole: Int, ahead: [Ratio]) -> Bool {
  growth = product(ahead)
  share > 0
    and whole > 0
    and growth.from > 0
    and growth.to > 0
    and share * growth.to == whole * growth.from
}

// `used / whole` is the premium that these years have used.
spec fn is_used(used: Int, whole: Int, years: [Rated]) -> Bool {
  exact = method.used_premium(years)
  used >= years.size and exact.bottom > 0 and used * exact.bottom == exact.top * whole
}

proof fn one_more_step(share: Int, steps: [Ratio], taken: Int, at: Int) {
  require 0 <= at < steps.size, taken >= 0, steps[at].is_measurable()
  require is_share(share, product(steps[..at]).to, steps[min(taken, at)..at])
  claim is_share(
    share * if at < taken { steps[at].to } else { steps[at].from },
    product(steps[..at + 1]).to,
    steps[min(taken, at + 1)..at + 1],
  )
}

proof fn one_more_year(used: Int, whole: Int, share: Int, years: [Rated], at: Int) {
  require 0 <= at < years.size, years[at].earned > 0
  require is_used(used, whole, years[..at]), is_share(share, whole, years[at].steps)
  claim is_used(used + share * years[at].earned, whole, years[..at + 1])
}

proof fn scale_cancels(
  cost: Money?,
  used: Int,
  whole: Int,
  share: Int,
  year: Rated,
  years: [Rated],
) {
  spec paid = years.sum(rated => rated.paid)
  spec top = used * year.paid + (whole - share) * year.earned * paid
  spec exact = method.exact_cost(year, years)

  require used > 0, is_used(used, whole, years), is_share(share, whole, year.steps)
  require is_in_cents(cost, top, used)

  claim is_in_cents(cost, exact.top, exact.bottom)

  prove method.used_premium(years).top > 0
  same_fraction(cost, top, used, exact.top, exact.bottom)
}

proof fn same_fraction(cost: Money?, top: Int, bottom: Int, other_top: Int, other_bottom: Int) {
  require bottom > 0, other_bottom > 0, top * other_bottom == other_top * bottom
  require is_in_cents(cost, top, bottom)
  claim is_in_cents(cost, other_top, other_bottom)
}

proof fn uses_some_premium(years: [Rated]) {
  require every year in years {
    year.earned > 0 and year.steps.all(step => step.is_measurable())
  }

  claim method.used_premium(years).bottom > 0 and method.used_premium(years).top >= years.size

  if years.last() is some(last) {
    uses_some_premium(years[..years.size - 1])
    product_is_positive(last.steps)
  }
}

proof fn product_is_positive(steps: [Ratio]) {
  require steps.all(step => step.is_measurable())
  claim product(steps).is_measurable()

  if not steps.is_empty() { product_is_positive(steps[..steps.size - 1]) }
}
