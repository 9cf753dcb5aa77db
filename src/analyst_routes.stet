// The routes that analysts call. Each shows the books as of a day, which is today by default.
import system
import time { Date }
import server/http { Later, Request, Response, SignedIn }
import server/verbs { Verbs }
import ./queries { ClaimQuery, LookupQuery, LossRatiosQuery, ProjectionQuery, TriangleQuery }
import ./replies {
  ClaimReply, TriangleReply, claim_for, loss_ratios_for, projection_for, triangle_for,
}
import ./state { database }

pub fn add_routes(edit router: http.Router<Text>) {
  router.read("GET /claims/:id*", show_claim)

  // These go through the whole of the books, or of a claim of any length, so they may use all the
  // memory that the process can spare. With a `time_limit`, `cpu` only limits each stretch between
  // pauses.
  router.with(http.Options { cpu: 10s, time_limit: 30m, memory: system.no_limit }, group => {
    group.read("GET /claims", look_up_claim)
    group.read("GET /triangle", show_triangle)
    group.read("GET /projection", show_projection)
    group.read("GET /loss-ratios", show_loss_ratios)
  })
}

fn show_claim(
  _: SignedIn<Text>,
  request: Request,
  id: http.WithSlashes,
  sent: Later<ClaimQuery>,
) -> ClaimReply {
  query = queries.read(request, sent)
  read_claim(request, id.text, query.as_of)
}

// A query can carry any id, but the library refuses a path with one such as `..`.
fn look_up_claim(_: SignedIn<Text>, request: Request, sent: Later<LookupQuery>) -> ClaimReply {
  query = queries.read(request, sent)
  read_claim(request, query.claim_id, query.as_of)
}

fn read_claim(request: Request, id: Str, as_of: Date?) -> ClaimReply {
  now = Clock.now()
  database.read(request, state => claim_for(state, id, as_of, now))
}

fn show_triangle(_: SignedIn<Text>, request: Request, sent: Later<TriangleQuery>) -> TriangleReply {
  query = queries.read(request, sent)
  now = Clock.now()
  database.read(request, state => triangle_for(state, query, now))
}

fn show_projection(_: SignedIn<Text>, request: Request, sent: Later<ProjectionQuery>) -> Response {
  query = queries.read(request, sent)
  now = Clock.now()

  // The reply can be long, and writing it out in here doesn't hold up other requests.
  database.read(request, state => http.json_of(200, projection_for(state, query, now)))
}

fn show_loss_ratios(_: SignedIn<Text>, request: Request, sent: Later<LossRatiosQuery>) -> Response {
  query = queries.read(request, sent)
  now = Clock.now()
  database.read(request, state => http.json_of(200, loss_ratios_for(state, query, now)))
}
