import tasks
import server/access_test { Customer }
import server/request_search
import server/scenarios { power_loss, start }
import ./scenes {
  analyst, claims_system, correction, estimate, payment, post, post_history, premium, recovery,
  refund, report, with_server,
}

with scenarios

fn latest_total() -> Text { analyst().get("/triangle").json_at("latest_total") }

test "whatever fails, a batch is saved whole, kept once acknowledged, and counted once" {
  with_server(() => {
    _ = post([report("c1", "office", "2026-05-01")])
    postings = [
      payment("c1", "e1", "2026-06-01", "100.10"),
      recovery("c1", "e2", "2026-07-01", "30"),
    ]
    reply = simulate(() => post(postings))
    total = latest_total()
    expect total == "70.10" or (total == "0.00" and reply.end is not :status(200))

    expect post(postings).status() == 200
    power_loss()
    start([])
    expect latest_total() == "70.10"
  })
}

test "a triangle that's read during postings sees only whole batches" {
  with_server(() => {
    _ = post([report("c1", "office", "2026-05-01")])
    totals = simulate(only: [], () => tasks.map_index(3, n => {
      _ = post([
        payment("c1", "p{n}", "2026-06-01", "11"),
        recovery("c1", "r{n}", "2026-07-01", "1"),
      ])
      latest_total()
    }))

    expect totals.all(total => total is "10.00" | "20.00" | "30.00")
    expect latest_total() == "30.00"
  })
}

fn one_claim(id: Str) -> List<Text> {
  [
    report(id, "office", "2026-05-01"),
    payment(id, "e1", "2026-06-01", "10"),
    recovery(id, "e2", "2026-07-01", "3"),
    estimate(id, "e3", "2026-07-01", "20"),
    correction(id, "e4", "shop", "2026-04-01"),
    premium("P-{id}", "office", "2026-01-01", "2026-12-31", "50"),
    refund("R-{id}", "office", "2026-07-01", "2027-06-30", "5"),
  ]
}

fn callers_who_have_seen(id: Str) -> Customer {
  expect analyst().get("/claims/{id}").status() == 200
  Customer { people: [claims_system(), analyst()] }
}

fn go_live(name: Str) -> Customer {
  _ = post(one_claim(name))
  callers_who_have_seen(name)
}

fn load_history(name: Str) -> Customer {
  _ = post_history("2026-08-01", one_claim(name))
  callers_who_have_seen(name)
}

test "no requests to live books break a rule or get a 500" (seed: request_search.Seed) {
  request_search.run(with_server, seed, go_live, except: ["POST /history"])  // It's closed by now.
}

test "no requests while history is loading break a rule or get a 500" (seed: request_search.Seed) {
  request_search.run(with_server, seed, load_history)
}
