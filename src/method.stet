// README.md's method, stated for proofs. It works straight from the claims, in exact cents, and
// calls none of the code that it checks. None of it runs.
import time { Date }
import ./losses { Loss }
import ./triangles { cents_paid_by }

pub spec data Ratio { from: Int, to: Int }

pub spec fn Ratio.is_measurable(self) -> Bool { @from > 0 and @to > 0 }

// Whether the claim's year has both columns of the step from `elapsed`.
pub spec fn has_taken(loss: Loss, as_of: Date, elapsed: Int) -> Bool {
  loss.year() + elapsed < as_of.year
}

// The total in `column` of the claims that have taken the step from `elapsed`.
pub spec fn column_total(losses: [Loss], as_of: Date, elapsed: Int, column: Int) -> Int {
  losses.sum(loss => if has_taken(loss, as_of, elapsed) {
    cents_paid_by(loss, as_of, loss.year() + column)
  } else {
    0
  })
}

// How these claims grew from the column `elapsed` to the next.
pub spec fn ratio(losses: [Loss], as_of: Date, elapsed: Int) -> Ratio {
  Ratio {
    from: column_total(losses, as_of, elapsed, elapsed),
    to: column_total(losses, as_of, elapsed, elapsed + 1),
  }
}
