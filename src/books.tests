// The proofs stop at the handlers, so these go through the real routes.
import tasks
import server/scenarios { day, move_clock, power_loss, start }
import ./scenes {
  analyst, estimate, payment, post, post_history, receipt_or_code, recovery, report, with_server,
}

with scenarios

// With so few values, postings often share an id, or repeat one another.
type ClaimName = a | b
type EntryName = x | y | z
type Dollars = Int where 1 <= it <= 2

data Sent { claim_name: ClaimName, id: EntryName, kind: Kind, dollars: Dollars }
data Kept { sent: Sent, day_number: Int }

type Sents = List<Sent> where 1 <= it.size <= 3
type Action = send(Sents) | send_as_history(Sents) | next_day | cut_power
type Actions = List<Action> where it.size <= 12

fn Sent.text(self) -> Text {
  match @kind {
    :payment => payment(@claim_name.name, @id.name, "2026-06-01", "{@dollars}")
    :recovery => recovery(@claim_name.name, @id.name, "2026-06-01", "{@dollars}")
    :estimate => estimate(@claim_name.name, @id.name, "2026-06-01", "{@dollars}")
  }
}

type Model { kept: List<Kept> = [], day_number: Int = 1, is_live: Bool = false }

// Returns the receipt that a batch should get, or the code of its refusal.
fn Model.send(edit self, batch: [Sent], is_history: Bool) -> Text {
  var added = List<Kept>()
  for sent in batch {
    known = @kept + added
    if known.any(kept => kept.sent == sent) { continue }
    is_taken =
      known.any(kept => kept.sent.claim_name == sent.claim_name and kept.sent.id == sent.id)
    if is_taken { return "id_taken" }
    if is_history and @is_live { return "history_closed" }
    added.push(Kept { sent, day_number: @day_number })
  }

  if not is_history and not added.is_empty() { @is_live = true }
  @kept += added
  "\{\"recorded\":{added.size},\"repeated\":{batch.size - added.size}}"
}

fn Model.total(self, kind: Kind, day_number: Int) -> Int {
  @kept
    .filter(kept => kept.sent.kind == kind and kept.day_number <= day_number)
    .sum(kept => kept.sent.dollars)
}

fn march(day_number: Int) -> Text { "2027-03-{day_number.zero_pad(2)}" }

fn send_to_both(edit model: Model, batch: [Sent], is_history: Bool) {
  postings = batch.map(sent => sent.text())
  reply = if is_history { post_history(march(model.day_number), postings) } else { post(postings) }
  expect receipt_or_code(reply) == model.send(batch, is_history)
}

test "receipts and each day's totals agree with a plain list of postings" (actions: Actions) {
  with_server(() => {
    reports = ClaimName.all.map(claim_name => report(claim_name.name, "office", "2026-05-01"))
    expect post_history("2026-05-01", reports).status() == 200

    var model = Model {}
    for action in actions {
      match action {
        :send(batch) => send_to_both(edit model, batch, is_history: false)
        :send_as_history(batch) => send_to_both(edit model, batch, is_history: true)
        :next_day => {
          move_clock(day)
          model.day_number += 1
        }
        :cut_power => {
          power_loss()
          start([])
        }
      }
    }

    for day_number in 1..=model.day_number {
      reply = analyst().get("/triangle?as_of={march(day_number)}")
      expect reply.json_at("payments") == "{model.total(:payment, day_number)}.00"
      expect reply.json_at("recoveries") == "{model.total(:recovery, day_number)}.00"
    }
  })
}

test "of three different payments that race for one id, just one is recorded, as it was sent" {
  with_server(() => {
    _ = post([report("c1", "office", "2026-05-01")])
    statuses = simulate(only: [], () => tasks.map_index(3, n => {
      post([payment("c1", "e1", "2026-06-01", "{n + 1}")]).status()
    }))

    expect statuses.sorted() == [200, 409, 409]
    winner = statuses.find(200) else panic("one was recorded")
    expect analyst().get("/claims/c1").json_at("paid") == "{winner + 1}.00"
  })
}
