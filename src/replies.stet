// What each analyst's route replies, worked out from the books as of the day that was asked for.
// The claims here tie each reply to the stored rows.
import error
import json { Json }
import time { Date }
import ./earnings { Earnings }
import ./loss_ratios { LossRatios }
import ./losses { Loss, Money, cents, estimate_cents, paid_cents }
import ./projections { Projection }
import ./queries { LossRatiosQuery, ProjectionQuery, TriangleQuery }
import ./state { State }
import ./triangles { Triangle }
import ./views { View, large_of, of_type, ordinary_of }

// A day that hasn't come would count years of development that haven't happened.
fn day_to_show(as_of: Date?, today: Date) -> Date {
  day = as_of else today
  if day > today {
    fail error.with_field(error.bad_request("is in the future"), "as_of")
  }

  day
}

pub data ClaimReply is Json {
  as_of: Date,
  claim_id: Text,
  building_type: Text,
  loss_date: Date,
  payments: Money,
  recoveries: Money,
  paid: Money,
  estimate: Money,
}

pub fn claim_for(state: State, id: Str, asked_day: Date?, now: Moment) -> ClaimReply {
  spec day = asked_day else state.today(now)
  claim succeeds
    == (day <= state.today(now)
      and state.reports.row(id) is some(report)
      and report.recorded_on <= day)

  // The figures are those of the stored claim, as it stood on the day that was asked for.
  claim if succeeds {
    result.as_of == day
      and result.claim_id == id
      and views.loss_as_of(state, id, day) is some(loss)
      and result.building_type == loss.report.building_type
      and result.loss_date == loss.report.loss_date
      and result.payments.units == cents(loss, :payment)
      and result.recoveries.units == cents(loss, :recovery)
      and result.paid.units == paid_cents(loss)
      and result.estimate.units == estimate_cents(loss)
  }

  as_of = day_to_show(asked_day, state.today(now))
  loss = error.found(views.loss_as_of(state, id, as_of))
  ClaimReply {
    as_of,
    claim_id: loss.claim_id,
    building_type: loss.report.building_type,
    loss_date: loss.report.loss_date,
    payments: loss.total(:payment),
    recoveries: loss.total(:recovery),
    paid: loss.paid(),
    estimate: loss.estimate(),
  }
}

pub data TriangleReply is Json {
  as_of: Date,
  rows: List<triangles.Row>,
  latest_total: Money,
  payments: Money,
  recoveries: Money,
}

spec fn asked_for(losses: [Loss], query: TriangleQuery) -> [Loss] {
  group = if query.building_type is some(name) { of_type(losses, name) } else { losses }
  match query.losses {
    :all => group
    :ordinary => ordinary_of(group, query.large_from)
    :large => large_of(group, query.large_from)
  }
}

pub fn triangle_for(state: State, query: TriangleQuery, now: Moment) -> TriangleReply {
  spec day = query.as_of else state.today(now)
  claim succeeds == (day <= state.today(now))

  // The latest totals equal payments minus recoveries, to the cent.
  claim if succeeds {
    result.latest_total.units == result.rows.sum(row => row.latest().units)
      and result.latest_total.units == result.payments.units - result.recoveries.units
  }

  // Every figure comes from the claims that were asked for, as they stood on that day.
  claim if succeeds {
    chosen = asked_for(View.of(state, day).losses, query)
    result.as_of == day
      and triangles.are_rows_of(result.rows, chosen, day)
      and result.payments.units == chosen.sum(loss => cents(loss, :payment))
      and result.recoveries.units == chosen.sum(loss => cents(loss, :recovery))
  }

  // For the whole portfolio, that's all the money that had been recorded by then.
  claim if succeeds
      and state.is_chronological()
      and query.building_type is none
      and query.losses == :all {
    result.payments.units == views.stored_cents(state, :payment, day)
      and result.recoveries.units == views.stored_cents(state, :recovery, day)
  }

  whole = View.of(state, day_to_show(query.as_of, state.today(now)))
  group = whole.only(loss => {
    query.building_type is none or query.building_type == loss.report.building_type
  })

  prove identical(
    group.losses,
    if query.building_type is some(name) { of_type(whole.losses, name) } else { whole.losses },
  )

  view = match query.losses {
    :all => group
    :ordinary => group.by_size(query.large_from).ordinary
    :large => group.by_size(query.large_from).large
  }

  prove identical(view.losses, asked_for(whole.losses, query))
  triangle = Triangle.of(view)
  TriangleReply {
    as_of: view.as_of,
    rows: triangle.rows,
    latest_total: triangle.latest_total(),
    payments: view.total(:payment),
    recoveries: view.total(:recovery),
  }
}

pub fn projection_for(state: State, query: ProjectionQuery, now: Moment) -> Projection {
  spec day = query.as_of else state.today(now)
  claim succeeds == (day <= state.today(now))

  // It's the projection of the whole of the books, as they stood on the day that was asked for.
  claim if succeeds {
    result == Projection.of(View.of(state, day), query.large_from)
  }

  // It starts from all the money that had been recorded by then, to the cent.
  claim if succeeds and state.is_chronological() {
    result.costs.ordinary_paid.units + result.costs.large_paid.units
      == views.stored_cents(state, :payment, day) - views.stored_cents(state, :recovery, day)
  }

  view = View.of(state, day_to_show(query.as_of, state.today(now)))
  prove view.losses.sum(loss => paid_cents(loss))
    == view.losses.sum(loss => cents(loss, :payment))
      - view.losses.sum(loss => cents(loss, :recovery))

  Projection.of(view, query.large_from)
}

pub fn loss_ratios_for(state: State, query: LossRatiosQuery, now: Moment) -> LossRatios {
  spec day = query.as_of else state.today(now)
  claim succeeds == (day <= state.today(now))

  // Both the claims and the premiums are as they stood on the day that was asked for.
  claim if succeeds {
    result == LossRatios.of(
      View.of(state, day),
      Earnings.of(state, day),
      query.large_from,
      result.from_year,
    )
  }

  // Unless a year was asked for, they start with the first claim that was known on that day.
  claim if succeeds {
    if query.year.value.from_year is some(asked) {
      result.from_year == asked
    } else {
      loss_ratios.is_first_loss_year(result.from_year, View.of(state, day).losses)
    }
  }

  view = View.of(state, day_to_show(query.as_of, state.today(now)))
  from_year = query.year.value.from_year else loss_ratios.default_from_year(view)
  LossRatios.of(view, Earnings.of(state, view.as_of), query.large_from, from_year)
}
