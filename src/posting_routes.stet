// The routes that the claims system calls.
import error
import json { Json }
import time { Date }
import server/http { Request, Response, Staff }
import server/verbs { Verbs }
import ./books { Posting, Source }
import ./corrections { CorrectionKey }
import ./state { database, State }

pub fn add_routes(edit router: http.Router<Text>) {
  router.with(http.Options { max_body: 1 << 20 }, group => {
    group.write("POST /postings", post)
    group.write("POST /history", post_history)
  })
}

type Postings = List<Posting> where 1 <= it.size <= 1_000, "must have 1 to 1,000 postings"

data Batch is Json { postings: Postings }
data Receipt is Json { recorded: Int = 0, repeated: Int = 0 }

fn post(caller: Staff<Text>, request: Request, batch: Batch) -> Response {
  // The whole batch is recorded as live, and `State.rules` then keeps it to today.
  claim before record_all(_, postings, _, source) { postings == batch.postings and source == :live }

  database.write(request, caller, (state, tx) => {
    http.json_of(200, record_all(edit state, batch.postings, state.today(tx.now), :live))
  })
}

data PastBatch is Json { recorded_on: Date, postings: Postings }

fn post_history(caller: Staff<Text>, request: Request, batch: PastBatch) -> Response {
  // The whole batch is recorded as history, on the day that it names.
  claim before record_all(_, postings, day, source) {
    postings == batch.postings and day == batch.recorded_on and source == :history
  }

  database.write(request, caller, (state, tx) => {
    if batch.recorded_on > state.today(tx.now) {
      fail error.with_field(error.bad_request("is in the future"), "recorded_on")
    }

    http.json_of(200, record_all(edit state, batch.postings, batch.recorded_on, :history))
  })
}

spec fn only_added_on(before: State, after: State, day: Date, source: Source) -> Bool {
  has_advanced = before.last_recorded_on <= day
    and after.last_recorded_on == day
    and after.is_live == (source == :live)
    and (after.is_live or not before.is_live)

  is_unmoved = after.last_recorded_on == before.last_recorded_on and after.is_live == before.is_live
  reports_fit = every id: Text {
    after.reports.row(id) == before.reports.row(id)
      or (has_advanced and after.reports.row(id)?.recorded_on == day)
  }

  entries_fit = every key: (Text, Text) {
    after.entries.row(key) == before.entries.row(key)
      or (has_advanced and after.entries.row(key)?.recorded_on == day)
  }

  corrections_fit = every key: CorrectionKey {
    after.corrections.row(key) == before.corrections.row(key)
      or (has_advanced and after.corrections.row(key)?.recorded_on == day)
  }

  premiums_fit = every id: Text {
    after.premiums.row(id) == before.premiums.row(id)
      or (has_advanced and after.premiums.row(id)?.recorded_on == day)
  }

  (is_unmoved or has_advanced) and reports_fit and entries_fit and corrections_fit and premiums_fit
}

// Each row that differs is under the id of one of `postings`.
spec fn only_added_from(before: State, after: State, postings: [Posting]) -> Bool {
  reports_were_sent = every id: Text {
    after.reports.row(id) == before.reports.row(id)
      or any posting in postings { posting is :report(new) and new.claim_id == id }
  }

  entries_were_sent = every key: (Text, Text) {
    after.entries.row(key) == before.entries.row(key) or any posting in postings {
      posting is :payment(new) | :recovery(new) | :estimate(new) and (new.claim_id, new.id) == key
    }
  }

  corrections_were_sent = every key: CorrectionKey {
    after.corrections.row(key) == before.corrections.row(key) or any posting in postings {
      posting is :correction(new)
        and new.claim_id == key.0
        and after.corrections.row(key)?.id == new.id
    }
  }

  premiums_were_sent = every id: Text {
    after.premiums.row(id) == before.premiums.row(id)
      or any posting in postings { posting is :premium(new) | :refund(new) and new.id == id }
  }

  reports_were_sent and entries_were_sent and corrections_were_sent and premiums_were_sent
}

spec fn row_count(state: State) -> Int {
  state.reports.size() + state.entries.size() + state.corrections.size() + state.premiums.size()
}

// One refusal fails the change, so a batch is saved whole or not at all.
fn record_all(edit state: State, postings: [Posting], day: Date, source: Source) -> Receipt {
  // Every posting of an accepted batch is in the books as it was sent, and nothing else is added.
  claim if succeeds {
    every posting in postings { books.holds(state, posting) }
  }

  claim if succeeds { only_added_from(old state, state, postings) }

  // The receipt counts each posting once, and calls it recorded just if it added a row.
  claim if succeeds {
    result.recorded + result.repeated == postings.size
      and row_count(state) == row_count(old state) + result.recorded
  }

  // A batch is only refused if one of its postings is.
  claim if fails { books.record failed _ }

  // A batch that's sent again is accepted, and changes nothing.
  claim if (every posting in postings { books.holds(old state, posting) }) {
    succeeds and result.recorded == 0 and identical(state, old state)
  }

  var receipt = Receipt {}
  for index, posting in postings {
    invariant only_added_on(old state, state, day, source)
    invariant books.keeps_entries_after_losses(old state, state)

    outcome = books.record(edit state, posting, day, source) catch refusal {
      failure = error.new(refusal.status, "{refusal.reason}", code: refusal.code())
      fail error.with_field(failure, "postings[{index}]")
    }

    match outcome {
      :recorded => receipt.recorded += 1
      :repeated => receipt.repeated += 1
    }
  }

  receipt
}
