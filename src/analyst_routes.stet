// The routes that analysts call. Each shows the books as of a day, which is today by default.
import error
import json { Json }
import time { Date }
import server/http { Request, Response, SignedIn }
import server/verbs { Verbs }
import ./losses { BuildingType, Money }
import ./projections { Projection }
import ./state { database }
import ./triangles { Triangle }
import ./views { View }

pub fn add_routes(edit router: http.Router<Text>) {
  router.read("GET /claims/:id*", show_claim)

  // These go through the whole of the books.
  router.with(http.Options { cpu: 10s, memory: 4 << 30 }, group => {
    group.read("GET /triangle", show_triangle)
    group.read("GET /projection", show_projection)
  })
}

// A day that hasn't come would count years of development that haven't happened.
fn day_to_show(as_of: Date?, today: Date) -> Date {
  day = as_of else today
  if day > today {
    fail error.with_field(error.bad_request("is in the future"), "as_of")
  }

  day
}

data ClaimQuery is http.Query { as_of: Date? }

data ClaimReply is Json {
  as_of: Date,
  claim_id: Text,
  building_type: Text,
  loss_date: Date,
  payments: Money,
  recoveries: Money,
  paid: Money,
  estimate: Money,
}

fn show_claim(
  _: SignedIn<Text>,
  request: Request,
  id: http.WithSlashes,
  query: ClaimQuery,
) -> ClaimReply {
  now = Clock.now()
  database.read(request, state => {
    as_of = day_to_show(query.as_of, state.today(now))
    loss = error.found(views.loss_as_of(state, id.text, as_of))
    ClaimReply {
      as_of,
      claim_id: loss.claim_id,
      building_type: loss.report.building_type,
      loss_date: loss.report.loss_date,
      payments: loss.total(:payment),
      recoveries: loss.total(:recovery),
      paid: loss.paid(),
      estimate: loss.estimate(),
    }
  })
}

type Threshold = Money where it > 0

const usual_large_from: Threshold = 500_000

type Sizes = all | ordinary | large

data TriangleQuery is http.Query {
  as_of: Date?,
  building_type: BuildingType?,
  losses: Sizes = :all,
  large_from: Threshold = usual_large_from,
}

data TriangleReply is Json {
  as_of: Date,
  rows: List<triangles.Row>,
  latest_total: Money,
  payments: Money,
  recoveries: Money,
}

fn show_triangle(_: SignedIn<Text>, request: Request, query: TriangleQuery) -> TriangleReply {
  now = Clock.now()
  database.read(request, state => {
    group = View.of(state, day_to_show(query.as_of, state.today(now))).only(loss => {
      query.building_type is none or query.building_type == loss.report.building_type
    })

    view = match query.losses {
      :all => group
      :ordinary => group.by_size(query.large_from).ordinary
      :large => group.by_size(query.large_from).large
    }

    triangle = Triangle.of(view)
    TriangleReply {
      as_of: view.as_of,
      rows: triangle.rows,
      latest_total: triangle.latest_total(),
      payments: view.total(:payment),
      recoveries: view.total(:recovery),
    }
  })
}

data ProjectionQuery is http.Query { as_of: Date?, large_from: Threshold = usual_large_from }

fn show_projection(_: SignedIn<Text>, request: Request, query: ProjectionQuery) -> Response {
  now = Clock.now()
  database.read(request, state => {
    view = View.of(state, day_to_show(query.as_of, state.today(now)))

    // The reply can be long, and writing it out here doesn't hold up other requests.
    http.json_of(200, Projection.of(view, query.large_from))
  })
}
