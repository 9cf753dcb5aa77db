// The chain ladder method: young years are assumed to grow as older ones did.
part proofs/growth

import big { Integer }
import time { Date }
import ./losses { Loss, Money }
import ./method { Ratio, product }
import ./proofs/sums { sum_by_keys }
import ./triangles { Row, Triangle, are_rows_of }

// The growth from one column of a triangle to the next. `from` and `to` are the two columns' totals
// over the loss years that have both, so larger years weigh more.
pub data Step { from: Money, to: Money }

// A ratio of anything else would be undefined, or would wipe out or negate younger years.
pub fn Step.is_measurable(self) -> Bool { @from > 0 and @to > 0 }

pub spec fn Step.ratio(self) -> Ratio { Ratio { from: @from.units, to: @to.units } }

// The same step, from a triangle's rows. `rows_agree_with_claims` shows that it's the claims' own.
pub spec fn ratio_in(rows: [Row], elapsed: Int) -> Ratio {
  Ratio { from: column_in(rows, elapsed, elapsed), to: column_in(rows, elapsed, elapsed + 1) }
}

spec fn column_in(rows: [Row], elapsed: Int, column: Int) -> Int {
  rows.sum(row => if row.paid.size >= elapsed + 2 { row.paid.get(column)?.units else 0 } else { 0 })
}

// A step that's measured on a triangle is the growth of just the claims that are old enough.
pub proof fn rows_agree_with_claims(rows: [Row], losses: [Loss], as_of: Date, elapsed: Int) {
  require are_rows_of(rows, losses, as_of), elapsed >= 0
  claim ratio_in(rows, elapsed) == method.ratio(losses, as_of, elapsed)

  columns_agree(rows, losses, as_of, elapsed, elapsed)      // the column that it starts from
  columns_agree(rows, losses, as_of, elapsed, elapsed + 1)  // the one that it goes to
}

// The step from the column `elapsed` to the next.
pub fn Step.measure(triangle: Triangle, elapsed: Size) -> Step {
  claim result.ratio() == ratio_in(triangle.rows, elapsed)

  Step {
    from: triangle.rows.sum(row => if elapsed + 1 < row.paid.size {
      row.paid[elapsed]
    } else {
      Money(0)
    }),
    to: triangle.rows.sum(row => if elapsed + 1 < row.paid.size {
      row.paid[elapsed + 1]
    } else {
      Money(0)
    }),
  }
}

// Grows `paid` by each of `steps`, and rounds once, to the nearest cent. Returns none if a step
// can't be measured, or if the answer is more than Money can hold.
pub fn grow(paid: Money, steps: [Step]) -> Money? {
  claim method.is_grown(result, paid.units, ratios(steps))

  // An analyst is never told that money that was paid out will turn into a gain.
  claim if result is some(grown) and paid >= 0 { grown >= 0 }

  // A year that has finished growing costs what has been paid.
  claim if steps.is_empty() { result == paid }

  if not steps.all(step => step.is_measurable()) { return none }

  var numerator = Integer.from_int(paid.units), denominator = Integer.from_int(1)
  for done, step in steps {
    invariant numerator.value() == paid.units * product(ratios(steps)[..done]).to
      and product(ratios(steps)[..done]).to > 0
    invariant denominator.value() == product(ratios(steps)[..done]).from and denominator.value() > 0

    numerator = numerator.mul_int(step.to.units)
    denominator = denominator.mul_int(step.from.units)
  }

  cents = numerator.div_rounded(denominator, :half_even) else panic("no step starts from zero")
  Money.units(try cents.to_int())
}

pub spec fn ratios(steps: [Step]) -> [Ratio] { steps.map(step => step.ratio()) }
