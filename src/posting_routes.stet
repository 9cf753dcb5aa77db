// The routes that the claims system calls.
import error
import json { Json }
import time { Date }
import server/http { Request, Response, Staff }
import server/verbs { Verbs }
import ./books { Posting }
import ./state { database, State }

pub fn add_routes(edit router: http.Router<Text>) {
  router.with(http.Options { max_body: 1 << 20 }, group => { group.write("POST /postings", post) })
}

type Postings = List<Posting> where 1 <= it.size <= 1_000, "must have 1 to 1,000 postings"

data Batch is Json { postings: Postings }
data Receipt is Json { recorded: Int = 0, repeated: Int = 0 }

fn post(caller: Staff<Text>, request: Request, batch: Batch) -> Response {
  database.write(request, caller, (state, tx) => {
    http.json_of(200, record_all(edit state, batch.postings, time.date(tx.now)))
  })
}

// One refusal fails the change, so a batch is saved whole or not at all.
fn record_all(edit state: State, postings: [Posting], day: Date) -> Receipt {
  var receipt = Receipt {}
  for index, posting in postings {
    outcome = books.record(edit state, posting, day) catch refusal {
      failure = error.new(refusal.status, "{refusal.reason}", code: "{refusal}")
      fail error.with_field(failure, "postings[{index}]")
    }

    match outcome {
      :recorded => receipt.recorded += 1
      :repeated => receipt.repeated += 1
    }
  }

  receipt
}
