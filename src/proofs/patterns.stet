// Steps for the proofs in patterns.stet.
part of patterns

proof fn paid_years_agree(rows: [Row], view: View) {
  require are_rows_of(rows, view.losses, view.as_of)
  claim rows.count(row => row.loss_year < view.as_of.year and row.latest() > 0)
    == method.paid_years(view.losses, view.as_of)

  prove every row in rows {
    row.latest().units == method.paid_for_year(view.losses, row.loss_year)
  } by {
    latest_is_all(view.losses, view.as_of, row.loss_year)
  }

  first_year = view.as_of.year + 1 - rows.size
  if not rows.is_empty() { count_by_years(rows, view.losses, first_year, rows.size - 1) }
}

proof fn count_by_years(rows: [Row], losses: [Loss], first_year: Int, done: Int) {
  require 0 <= done <= rows.size, first_year >= 1950
  require every at, row in rows {
    row.latest().units == method.paid_for_year(losses, first_year + at)
  }

  require every year in 1950..first_year { method.paid_for_year(losses, year) == 0 }
  claim rows[..done].count(row => row.latest() > 0)
    == range_list(1950, first_year + done).count(year => method.paid_for_year(losses, year) > 0)

  if done > 0 { count_by_years(rows, losses, first_year, done - 1) }
}

// No entry is dated after the view, so a year's last cell has all that it has been paid.
proof fn latest_is_all(losses: [Loss], as_of: Date, loss_year: Int) {
  require every loss in losses { views.was_recorded_by(loss, as_of) }
  claim triangles.cell(losses, as_of, loss_year, as_of.year)
    == method.paid_for_year(losses, loss_year)
}
