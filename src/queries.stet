// The query that each analyst's route takes, and the check that none of it is ignored.
import error
import format
import time { Date }
import url
import server/http { Later, Request }
import ./loss_ratios { FromYear }
import ./losses { BuildingType, Money }

const names_in<Q: http.Query>: List<Str> = format.names_of<Q, http.InQuery>()

fn parts_of_query(request: Request) -> List<url.Param> {
  (_, query) = request.target().cut('?')
  url.parse_query(query else "")
}

// The library skips a name that Q doesn't have, and the reply would pass for what was asked. Such a
// name is refused ahead of any bad value.
pub fn read<Q: http.Query + Owned + http.Input>(request: Request, query: Later<Q>) -> Q {
  claim if succeeds {
    every part in parts_of_query(request) { names_in<Q>.has(part.name) }
  }

  for part in parts_of_query(request) {
    if not names_in<Q>.has(part.name) {
      refusal = error.bad_request("isn't a name that this route takes", code: "unknown_name")
      fail error.with_field(refusal, part.name)
    }
  }

  query.read()
}

pub data ClaimQuery is http.Query { as_of: Date? }

// An id that no report may have isn't found, as in a path.
type WantedId = Text where not it.is_empty(), "can't be empty"

pub data LookupQuery is http.Query { claim_id: WantedId, as_of: Date? }

type Threshold = Money where it > 0

const usual_large_from: Threshold = 500_000

pub type Sizes = all | ordinary | large

pub data TriangleQuery is http.Query {
  as_of: Date?,
  building_type: BuildingType?,
  losses: Sizes = :all,
  large_from: Threshold = usual_large_from,
}

pub data ProjectionQuery is http.Query { as_of: Date?, large_from: Threshold = usual_large_from }

// An empty `from_year` is refused. That's an option of a whole record, so it has one to itself.
pub data YearQuery { from_year: FromYear? }
YearQuery is http.Query { null_is_none = false }

pub data LossRatiosQuery is http.Query {
  as_of: Date?,
  large_from: Threshold = usual_large_from,
  year: format.Flat<YearQuery>,
}
