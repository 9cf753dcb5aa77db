// The Cape Cod method: what a year has still to pay goes by its premium, and by how its whole type
// has done so far. So a small type's young year doesn't swing with its own few payments.
import big { Integer }
import ./growth { Step }
import ./losses { Money }

// `elapsed` is the number of the pattern's steps that the year has taken.
pub data RatedYear { earned: Money, paid: Money, elapsed: Size } where earned > 0

// The ordinary cost of each of a type's rated years, given the type's whole pattern. All are none
// if any year needs a step that can't be measured, and one is if it's more than Money can hold.
pub fn ordinary_costs(years: [RatedYear], steps: [Step]) -> List<Money?> {
  youngest = years.map(year => year.elapsed).min() else return []
  needed = steps[min(youngest, steps.size)..]
  if not needed.all(step => step.is_measurable()) { return List.filled(years.size, none) }

  // Every share paid is a fraction of `whole`, which keeps their sum exact and short.
  whole = share_paid(needed, needed.size)
  shares = years.map(year => share_paid(needed, year.elapsed - youngest))
  paid = years.sum(year => year.paid)
  var used_premium = Integer.from_int(0)
  for at, year in years {
    used_premium = used_premium.add(shares[at].mul_int(year.earned.units))
  }

  List.filled_by(years.size, at => cost_of(years[at], whole.sub(shares[at]), paid, used_premium))
}

// The share that's paid once `taken` of `steps` are behind, times the product of their `to`s.
fn share_paid(steps: [Step], taken: Size) -> Integer {
  var share = Integer.from_int(1)
  for at, step in steps {
    share = share.mul_int(if at < taken { step.to.units } else { step.from.units })
  }

  share
}

// The expected ratio is `type_paid` over `used_premium`, whose scale cancels `share_unpaid`'s.
fn cost_of(
  year: RatedYear,
  share_unpaid: Integer,
  type_paid: Money,
  used_premium: Integer,
) -> Money? {
  to_come = share_unpaid.mul_int(year.earned.units).mul_int(type_paid.units)
  cost = used_premium.mul_int(year.paid.units).add(to_come)
  cents =
    cost.div_rounded(used_premium, :half_even) else panic("a rated year has used some premium")
  Money.units(try cents.to_int())
}
