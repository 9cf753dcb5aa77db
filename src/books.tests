// The proofs stop at the handlers, so these go through the real routes.
import tasks
import server/scenarios { day, kill, move_clock, power_loss, start }
import ./scenes {
  analyst, estimate, payment, post, post_history, receipt_or_code, recovery, report, with_server,
}

with scenarios

test "a report survives a crash, and isn't recorded twice" {
  with_server(() => {
    expect post([report("c1", "office", "2026-05-01")]).body == `{"recorded":1,"repeated":0}`
    kill()
    start([])
    expect post([report("c1", "office", "2026-05-01")]).body == `{"recorded":0,"repeated":1}`
  })
}

test "a different report can't take a claim's id" {
  with_server(() => {
    _ = post([report("c1", "office", "2026-05-01", "10")])
    reply = post([
      each(
        report("c1", "shop", "2026-05-01", "10"),
        report("c1", "office", "2026-05-02", "10"),
        report("c1", "office", "2026-05-01", "10.01"),
      ),
    ])

    expect reply.status() == 409 and reply.text_at("error") == "id_taken"
  })
}

test "an entry is recorded once, and its id is its claim's own" {
  with_server(() => {
    first = payment("c1", "e1", "2026-05-01", "10")
    reply = post([
      report("c1", "office", "2026-05-01"),
      report("c2", "office", "2026-05-01"),
      first,
      first,
      recovery("c2", "e1", "2026-06-01", "5"),
      estimate("c2", "e2", "2027-03-01", "0"),
    ])

    expect reply.body == `{"recorded":5,"repeated":1}`
  })
}

test "an entry that doesn't fit its claim is refused" {
  with_server(() => {
    _ = post([report("c1", "office", "2026-05-01"), payment("c1", "e1", "2026-06-01", "10")])
    refused = [
      (payment("c1", "e1", "2026-06-01", "11"), "id_taken"),
      (payment("c1", "e1", "2026-06-02", "10"), "id_taken"),
      (recovery("c1", "e1", "2026-06-01", "10"), "id_taken"),
      (payment("c2", "e2", "2026-06-01", "10"), "unknown_claim"),
      (payment("c1", "e2", "2026-04-30", "10"), "dated_before_loss"),
      (payment("c1", "e2", "2027-03-02", "10"), "dated_in_future"),
    ]

    for (posting, code) in refused { expect post([posting]).text_at("error") == code }
  })
}

test "a 501st building type is refused, and the others go on working" {
  with_server(() => {
    reports = List.filled_by(500, n => report("c{n}", "type-{n}", "2026-05-01"))
    expect post(reports).int_at("recorded") == 500
    expect post([report("d1", "barn", "2026-05-01")]).text_at("error") == "too_many_types"
    expect post([report("d1", "type-7", "2026-05-01")]).status() == 200
  })
}

test "a payment that's sent three times at once is recorded once" {
  with_server(() => {
    _ = post([report("c1", "office", "2026-05-01")])
    recorded = simulate(only: [], () => tasks.map_index(3, _ => {
      post([payment("c1", "e1", "2026-06-01", "10")]).int_at("recorded")
    }))

    expect recorded.sum() == 1
  })
}

test "of three different payments that race for one id, just one is recorded, as it was sent" {
  with_server(() => {
    _ = post([report("c1", "office", "2026-05-01")])
    statuses = simulate(only: [], () => tasks.map_index(3, n => {
      post([payment("c1", "e1", "2026-06-01", "{n + 1}")]).status()
    }))

    expect statuses.sorted() == [200, 409, 409]
    winner = statuses.find(200) else panic("one was recorded")
    expect analyst().get("/claims/c1").json_at("paid") == "{winner + 1}.00"
  })
}

test "a refusal names its posting, and saves none of the batch" {
  with_server(() => {
    good = report("c1", "office", "2027-03-01")
    reply = post([good, report("c2", "office", "2027-03-02")])
    expect reply.status() == 422 and reply.text_at("error") == "dated_in_future"
    expect reply.text_at("field") == "postings[1]"
    expect post([good]).int_at("recorded") == 1
  })
}

test "a malformed report is refused" {
  with_server(() => {
    malformed = [
      report("", "office", "2026-05-01"),
      report("c 1", "office", "2026-05-01"),
      report("c1", "Office", "2026-05-01"),
      report("c1", "office", "0226-05-01"),
      report("c1", "office", "2026-02-29"),
      report("c1", "office", "2026-05-01", "-1"),
      report("c1", "office", "2026-05-01", "0.005"),
      report("c1", "office", "2026-05-01", "1000000000.01"),
    ]

    for posting in malformed { expect post([posting]).status() == 400 }
    expect post([]).status() == 400
  })
}

test "history is loaded in order, with its own days" {
  with_server(() => {
    first = [report("c1", "office", "2020-05-01"), payment("c1", "e1", "2020-06-01", "10")]
    expect post_history("2020-06-01", first).int_at("recorded") == 2
    expect post_history("2021-02-01", [payment("c1", "e2", "2020-12-01", "20")]).status() == 200
    expect analyst().get("/claims/c1?as_of=2021-01-31").json_at("paid") == "10.00"
    expect analyst().get("/claims/c1?as_of=2021-02-01").json_at("paid") == "30.00"

    late = [payment("c1", "e3", "2020-12-01", "40")]
    expect post_history("2021-01-31", late).text_at("error") == "history_out_of_order"
    expect post_history("2027-03-02", late).status() == 400
    expect post_history("2020-06-01", first).int_at("repeated") == 2
  })
}

test "history can begin on the first day that a loss may be dated" {
  with_server(() => {
    first = [report("c1", "office", "1950-01-01"), payment("c1", "e1", "1950-01-01", "10")]
    expect post_history("1950-01-01", first).body == `{"recorded":2,"repeated":0}`
    expect analyst().get("/claims/c1?as_of=1950-01-01").json_at("paid") == "10.00"
  })
}

test "the first live posting closes history, even across a restart" {
  with_server(() => {
    _ = post([report("c1", "office", "2026-05-01")])
    move_clock(day * 5)
    start([])
    reply = post_history("2027-03-02", [payment("c1", "e1", "2026-06-01", "10")])
    expect reply.status() == 409 and reply.text_at("error") == "history_closed"
  })
}

test "a clock that's set back doesn't reopen a day" {
  with_server(() => {
    _ = post([report("c1", "office", "2026-05-01")])
    move_clock(day)
    _ = post([payment("c1", "e1", "2026-06-01", "10")])
    move_clock(-day)
    _ = post([payment("c1", "e2", "2026-06-01", "20")])
    expect analyst().get("/claims/c1?as_of=2027-03-01").json_at("paid") == "0.00"
    expect analyst().get("/claims/c1").json_at("paid") == "30.00"
  })
}

// With so few values, postings often share an id, or repeat one another.
type ClaimName = a | b
type EntryName = x | y | z
type Dollars = Int where 1 <= it <= 2

data Sent { claim_name: ClaimName, id: EntryName, kind: Kind, dollars: Dollars }
data Kept { sent: Sent, day_number: Int }

type Sents = List<Sent> where 1 <= it.size <= 3
type Action = send(Sents) | send_as_history(Sents) | next_day | cut_power
type Actions = List<Action> where it.size <= 12

fn Sent.text(self) -> Text {
  match @kind {
    :payment => payment(@claim_name.name, @id.name, "2026-06-01", "{@dollars}")
    :recovery => recovery(@claim_name.name, @id.name, "2026-06-01", "{@dollars}")
    :estimate => estimate(@claim_name.name, @id.name, "2026-06-01", "{@dollars}")
  }
}

type Model { kept: List<Kept> = [], day_number: Int = 1, is_live: Bool = false }

// Returns the receipt that a batch should get, or the code of its refusal.
fn Model.send(edit self, batch: [Sent], is_history: Bool) -> Text {
  var added = List<Kept>()
  for sent in batch {
    known = @kept + added
    if known.any(kept => kept.sent == sent) { continue }
    is_taken =
      known.any(kept => kept.sent.claim_name == sent.claim_name and kept.sent.id == sent.id)
    if is_taken { return "id_taken" }
    if is_history and @is_live { return "history_closed" }
    added.push(Kept { sent, day_number: @day_number })
  }

  if not is_history and not added.is_empty() { @is_live = true }
  @kept += added
  "\{\"recorded\":{added.size},\"repeated\":{batch.size - added.size}}"
}

fn Model.total(self, kind: Kind, day_number: Int) -> Int {
  @kept
    .filter(kept => kept.sent.kind == kind and kept.day_number <= day_number)
    .sum(kept => kept.sent.dollars)
}

fn march(day_number: Int) -> Text { "2027-03-{day_number.zero_pad(2)}" }

fn send_to_both(edit model: Model, batch: [Sent], is_history: Bool) {
  postings = batch.map(sent => sent.text())
  reply = if is_history { post_history(march(model.day_number), postings) } else { post(postings) }
  expect receipt_or_code(reply) == model.send(batch, is_history)
}

test "receipts and each day's totals agree with a plain list of postings" (actions: Actions) {
  with_server(() => {
    reports = ClaimName.all.map(claim_name => report(claim_name.name, "office", "2026-05-01"))
    expect post_history("2026-05-01", reports).status() == 200

    var model = Model {}
    for action in actions {
      match action {
        :send(batch) => send_to_both(edit model, batch, is_history: false)
        :send_as_history(batch) => send_to_both(edit model, batch, is_history: true)
        :next_day => {
          move_clock(day)
          model.day_number += 1
        }
        :cut_power => {
          power_loss()
          start([])
        }
      }
    }

    for day_number in 1..=model.day_number {
      reply = analyst().get("/triangle?as_of={march(day_number)}")
      expect reply.json_at("payments") == "{model.total(:payment, day_number)}.00"
      expect reply.json_at("recoveries") == "{model.total(:recovery, day_number)}.00"
    }
  })
}
