// Steps for the proofs in growth.stet.
part of growth

proof fn columns_agree(rows: [Row], losses: [Loss], as_of: Date, elapsed: Int, column: Int) {
  require are_rows_of(rows, losses, as_of), 0 <= elapsed <= column <= elapsed + 1
  claim column_in(rows, elapsed, column) == method.column_total(losses, as_of, elapsed, column)

  prove every loss in losses {
    if loss.year() <= as_of.year { rows.count(row => row.loss_year == loss.year()) == 1 }
  } by {
    prove rows[loss.year() - (as_of.year + 1 - rows.size)].loss_year == loss.year()
  }

  sum_by_keys(
    losses,
    loss => if method.has_taken(loss, as_of, elapsed) {
      triangles.cents_paid_by(loss, as_of, loss.year() + column)
    } else {
      0
    },
    rows,
    row => if row.paid.size >= elapsed + 2 { row.paid.get(column)?.units else 0 } else { 0 },
    (loss, row) => row.loss_year == loss.year(),
  )
}
