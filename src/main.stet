// A service that arranges property insurance payments by loss year and years elapsed, and projects
// what recent years will finally cost. NOTES.md lists what must always hold, and README.md says
// what checks each of those rules.

import cores
import error
import json
import settings
import system
import server/auth
import server/config
import server/http
import server/saved_state
import ./analyst_routes
import ./posting_routes
import ./queries
import ./state { database }

// No route reads the books for a caller until the names in its query have been checked.
claim before saved_state.Database.read(_, _, _) inside http.run_route { queries.read returned _ }

const analyst_role = 0
const claims_system_role = 1  // Routes that take `http.Staff` need this.

type Callers { claims_system: config.Tokens, analysts: config.Tokens }

fn read_callers() -> Callers {
  claims_system = config.tokens_from_env("CLAIMS_SYSTEM_TOKENS")
  analysts = config.tokens_from_env("ANALYST_TOKENS")
  if analysts.overlaps(claims_system) {
    fail settings.invalid("ANALYST_TOKENS", "has a token that's in CLAIMS_SYSTEM_TOKENS too")
  }

  Callers { claims_system, analysts }
}

fn Callers.sign_in(self, request: http.SignInRequest) -> auth.SignIn<Text> {
  // Only a listed token signs in, and only one of the claims system's gets the role that may post.
  claim if result is :known(caller) {
    any auth.verify_token(_, tokens) returned proof {
      proof is not none
        and identical(
          tokens,
          if caller.role >= claims_system_role { @claims_system } else { @analysts },
        )
    }
  }

  if auth.verify_token(request.bearer(), @claims_system) is some(proof) {
    return auth.by_proof(proof, claims_system_role)
  }

  auth.by_proof(auth.verify_token(request.bearer(), @analysts), analyst_role)
}

fn add_routes(edit router: http.Router<Text>) {
  // Every route that writes is the claims system's, and all but the health check need a token.
  claim before http.Router.adds(_, route, _) { route.entry is :staff or not route.writes }
  claim before http.Router.adds(_, route, _) {
    route.entry is :staff | :credential or route.text == "GET /healthz"
  }

  posting_routes.add_routes(edit router)
  analyst_routes.add_routes(edit router)
  router.health("/healthz", () => true)
}

// `http.coded_errors` would leave out `field` if the unknown name is empty, as in `?=5`.
fn error_reply(request: http.Request, failure: error.Error) -> http.Response {
  if failure.client_code() != "unknown_name" { return http.coded_errors(request, failure) }
  body = json.object().put("error", "unknown_name").put("message", failure.public_message())
  http.json(400, body.put("field", error.field_of(failure)).finish())
}

fn main() {
  system.private_file_modes()  // so that this machine's other users can't read what it saves
  host = settings.host("HOST") else "127.0.0.1"
  port = settings.port("PORT") else 8080
  callers = read_callers()
  http_config = http.Config { max_body: 65_536, staff_role: claims_system_role }

  // Check the settings first, since opening the data may upgrade it, and that can't be undone.
  http_config.validate(host)
  with saved_state.Store = database.open() {
    cores.each(config.core_count(port), _ => {
      http.serve(
        host,
        port,
        http_config,
        request => callers.sign_in(request),
        error_reply,
        add_routes,
        store: database.upkeep(),
      )
    })
  }
}
