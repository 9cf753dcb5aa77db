// Running totals by loss year and years elapsed.
//
// Each column is measured on an anniversary of the view's date, so the latest totals are as old as
// the ones above them. Columns that ended on 31 December would pass off a part of this year as a
// whole one, and every projection would come out low.
import time { Date }
import ./losses { Loss, Money, cents }
import ./views { View }

// `paid[k]` is the payments less recoveries that are dated up to the anniversary in
// `loss_year + k`.
pub data Row { loss_year: Int, paid: List<Money> } where paid.size >= 1

pub fn Row.latest(self) -> Money {
  claim @paid.last() == result

  @paid[@paid.size - 1]
}

// A row for each year from the first loss to the view's date, oldest first.
pub data Triangle { rows: List<Row> }

pub fn Triangle.latest_total(self) -> Money { @rows.sum(row => row.latest()) }

// The anniversary isn't built as a Date, since 29 February has none in most years.
pub fn is_by_anniversary(date: Date, as_of: Date, year: Int) -> Bool {
  (date.year, date.month, date.day) <= (year, as_of.month, as_of.day)
}

fn paid_by(loss: Loss, as_of: Date, year: Int) -> Money {
  claim result.units == cents_paid_by(loss, as_of, year)

  loss.entries.sum(entry => {
    if is_by_anniversary(entry.date, as_of, year) { entry.net() } else { Money(0) }
  })
}

fn row_for(view: View, loss_year: Int) -> Row {
  require loss_year <= view.as_of.year
  claim result.loss_year == loss_year and is_right(result, view.losses, view.as_of)

  losses = view.losses.filter(loss => loss.year() == loss_year)
  paid = List.filled_by(view.as_of.year - loss_year + 1, elapsed => {
    losses.sum(loss => paid_by(loss, view.as_of, loss_year + elapsed))
  })

  Row { loss_year, paid }
}

pub fn Triangle.of(view: View) -> Triangle {
  // The latest totals equal payments minus recoveries, to the cent.
  claim result.rows.sum(row => row.latest().units)
    == view.losses.sum(loss => cents(loss, :payment) - cents(loss, :recovery))

  // No year is left out or listed twice, and each cell has just its own loss year's money, up to
  // its own anniversary.
  claim are_rows_of(result.rows, view.losses, view.as_of)

  first_year = view.losses.map(loss => loss.year()).min() else return Triangle { rows: [] }
  var rows = List<Row>()
  for loss_year in first_year..view.as_of.year + 1 {
    invariant rows.sum(row => row.latest().units) == cents_before(view.losses, loss_year)
    invariant rows.size == loss_year - first_year
    invariant every at, row in rows { row.loss_year == first_year + at }

    proof one_more_year(view.losses, view.as_of, loss_year)
    rows.push(row_for(view, loss_year))
  }

  Triangle { rows }
}

pub spec fn is_after_anniversary(date: Date, as_of: Date, year: Int) -> Bool {
  is_later_in_year =
    date.month > as_of.month or (date.month == as_of.month and date.day > as_of.day)
  date.year > year or (date.year == year and is_later_in_year)
}

pub spec fn cents_paid_by(loss: Loss, as_of: Date, year: Int) -> Int {
  loss.entries.sum(entry => {
    if is_after_anniversary(entry.date, as_of, year) { return 0 }
    match entry.kind {
      :payment => entry.amount.units
      :recovery => -entry.amount.units
      :estimate => 0
    }
  })
}

pub spec fn cell(losses: [Loss], as_of: Date, loss_year: Int, year: Int) -> Int {
  losses.sum(loss => if loss.year() == loss_year { cents_paid_by(loss, as_of, year) } else { 0 })
}

spec fn is_right(row: Row, losses: [Loss], as_of: Date) -> Bool {
  row.paid.size == as_of.year - row.loss_year + 1 and every elapsed, paid in row.paid {
    paid.units == cell(losses, as_of, row.loss_year, row.loss_year + elapsed)
  }
}

// There's a right row for each year from the first loss to `as_of`, oldest first, and no other.
pub spec fn are_rows_of(rows: [Row], losses: [Loss], as_of: Date) -> Bool {
  first_year = as_of.year + 1 - rows.size
  (every at, row in rows {
    row.loss_year == first_year + at and is_right(row, losses, as_of)
  })
    and (every loss in losses { loss.year() >= first_year })
    and (rows.is_empty() or losses.any(loss => loss.year() == first_year))
}

// What has been paid on the losses of the years before `year`.
spec fn cents_before(losses: [Loss], year: Int) -> Int {
  losses.sum(loss => if loss.year() < year {
    cents(loss, :payment) - cents(loss, :recovery)
  } else {
    0
  })
}

// No entry is dated after the day it was recorded, so a row's last cell misses none.
proof fn one_more_year(losses: [Loss], as_of: Date, year: Int) {
  require every loss in losses { views.was_recorded_by(loss, as_of) }
  claim cents_before(losses, year + 1)
    == cents_before(losses, year) + cell(losses, as_of, year, as_of.year)
}
