// The Cape Cod method: what a year has still to pay goes by its premium, and by how its whole type
// has done so far. So a small type's young year doesn't swing with its own few payments.
part proofs/cape_cod

import big { Integer }
import ./growth { Step, ratios }
import ./losses { Money }
import ./method { Rated, Ratio, is_cape_cod, is_in_cents, product }

// `elapsed` is the number of the pattern's steps that the year has taken.
pub data RatedYear { earned: Money, paid: Money, elapsed: Size } where earned > 0

pub spec fn RatedYear.on(self, steps: [Step]) -> Rated {
  Rated {
    earned: @earned.units,
    paid: @paid.units,
    steps: ratios(steps)[min(@elapsed, steps.size)..],
  }
}

// The ordinary cost of each of a type's rated years, given the type's whole pattern. All are none
// if any year needs a step that can't be measured, and one is if it's more than Money can hold.
pub fn ordinary_costs(years: [RatedYear], steps: [Step]) -> List<Money?> {
  claim result.size == years.size
  claim every at, cost in result {
    is_cape_cod(cost, years[at].on(steps), years.map(year => year.on(steps)))
  }

  youngest = years.map(year => year.elapsed).min() else return []
  needed = steps[min(youngest, steps.size)..]
  if not needed.all(step => step.is_measurable()) { return List.filled(years.size, none) }

  // Every share paid is a fraction of `whole`, which keeps their sum exact and short.
  whole = share_paid(needed, needed.size)
  shares = years.map(year => share_paid(needed, year.elapsed - youngest))
  paid = years.sum(year => year.paid)
  spec rated = years.map(year => year.on(steps))
  prove every at, year in years {
    identical(rated[at].steps, ratios(needed)[min(year.elapsed - youngest, needed.size)..])
  }

  prove every at, share in shares { is_share(share.value(), whole.value(), rated[at].steps) }
  var used_premium = Integer.from_int(0)
  for at, year in years {
    invariant is_used(used_premium.value(), whole.value(), rated[..at])

    proof one_more_year(used_premium.value(), whole.value(), shares[at].value(), rated, at)
    used_premium = used_premium.add(shares[at].mul_int(year.earned.units))
  }

  List.filled_by(years.size, at => {
    cost = cost_of(years[at], whole.sub(shares[at]), paid, used_premium)
    proof scale_cancels(
      cost,
      used_premium.value(),
      whole.value(),
      shares[at].value(),
      rated[at],
      rated,
    )
    cost
  })
}

// The share that's paid once `taken` of `steps` are behind, times the product of their `to`s.
fn share_paid(steps: [Step], taken: Size) -> Integer {
  proved require steps.all(step => step.is_measurable())
  claim is_share(result.value(), product(ratios(steps)).to, ratios(steps)[min(taken, steps.size)..])

  var share = Integer.from_int(1)
  for at, step in steps {
    invariant is_share(
      share.value(),
      product(ratios(steps)[..at]).to,
      ratios(steps)[min(taken, at)..at],
    )

    proof one_more_step(share.value(), ratios(steps), taken, at)
    share = share.mul_int(if at < taken { step.to.units } else { step.from.units })
  }

  share
}

// The expected ratio is `type_paid` over `used_premium`, whose scale cancels `share_unpaid`'s.
fn cost_of(
  year: RatedYear,
  share_unpaid: Integer,
  type_paid: Money,
  used_premium: Integer,
) -> Money? {
  proved require used_premium.value() > 0
  claim is_in_cents(
    result,
    used_premium.value() * year.paid.units
      + share_unpaid.value() * year.earned.units * type_paid.units,
    used_premium.value(),
  )

  to_come = share_unpaid.mul_int(year.earned.units).mul_int(type_paid.units)
  cost = used_premium.mul_int(year.paid.units).add(to_come)
  cents =
    cost.div_rounded(used_premium, :half_even) else panic("a rated year has used some premium")
  Money.units(try cents.to_int())
}

// A year that has finished growing costs what has been paid, whatever its type's premiums.
pub proof fn finished_year_costs_what_was_paid(cost: Money, year: Rated, years: [Rated]) {
  require years.has(year), years.all(rated => rated.earned > 0)
  require is_cape_cod(cost, year, years), year.steps.is_empty()
  claim cost.units == year.paid by { uses_some_premium(years) }
}
