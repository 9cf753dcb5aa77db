// The routes that the claims system calls.
import error
import json { Json }
import time { Date }
import server/http { Request, Response, Staff }
import server/verbs { Verbs }
import ./books { Posting, record_all }
import ./state { database }

pub fn add_routes(edit router: http.Router<Text>) {
  router.with(http.Options { max_body: 1 << 20 }, group => {
    group.write("POST /postings", post)
    group.write("POST /history", post_history)
  })
}

type Postings = List<Posting> where 1 <= it.size <= 1_000, "must have 1 to 1,000 postings"

data Batch is Json { postings: Postings }

fn post(caller: Staff<Text>, request: Request, batch: Batch) -> Response {
  // The whole batch is recorded as live, and `State.rules` then keeps it to today.
  claim before record_all(_, postings, _, source) { postings == batch.postings and source == :live }

  database.write(request, caller, (state, tx) => {
    http.json_of(200, record_all(edit state, batch.postings, state.today(tx.now), :live))
  })
}

data PastBatch is Json { recorded_on: Date, postings: Postings }

fn post_history(caller: Staff<Text>, request: Request, batch: PastBatch) -> Response {
  // The whole batch is recorded as history, on the day that it names.
  claim before record_all(_, postings, day, source) {
    postings == batch.postings and day == batch.recorded_on and source == :history
  }

  database.write(request, caller, (state, tx) => {
    if batch.recorded_on > state.today(tx.now) {
      fail error.with_field(error.bad_request("is in the future"), "recorded_on")
    }

    http.json_of(200, record_all(edit state, batch.postings, batch.recorded_on, :history))
  })
}
