import tasks
import server/scenarios { anonymous, day, kill, move_clock, start }
import ./scenes {
  analyst, batch, claims_system, estimate, payment, post, post_history, recovery, report,
  with_server,
}

with scenarios

test "a report survives a crash, and isn't recorded twice" {
  with_server(() => {
    expect post([report("c1", "office", "2026-05-01")]).body == `{"recorded":1,"repeated":0}`
    kill()
    start([])
    expect post([report("c1", "office", "2026-05-01")]).body == `{"recorded":0,"repeated":1}`
  })
}

test "a different report can't take a claim's id" {
  with_server(() => {
    _ = post([report("c1", "office", "2026-05-01", "10")])
    reply = post([
      each(
        report("c1", "shop", "2026-05-01", "10"),
        report("c1", "office", "2026-05-02", "10"),
        report("c1", "office", "2026-05-01", "10.01"),
      ),
    ])

    expect reply.status() == 409 and reply.text_at("error") == "id_taken"
  })
}

test "a refusal names its posting, and saves none of the batch" {
  with_server(() => {
    good = report("c1", "office", "2027-03-01")
    reply = post([good, report("c2", "office", "2027-03-02")])
    expect reply.status() == 422 and reply.text_at("error") == "dated_in_future"
    expect reply.text_at("field") == "postings[1]"
    expect post([good]).int_at("recorded") == 1
  })
}

test "a malformed report is refused" {
  with_server(() => {
    malformed = [
      report("", "office", "2026-05-01"),
      report("c 1", "office", "2026-05-01"),
      report("c1", "Office", "2026-05-01"),
      report("c1", "office", "0226-05-01"),
      report("c1", "office", "2026-02-29"),
      report("c1", "office", "2026-05-01", "-1"),
      report("c1", "office", "2026-05-01", "0.005"),
      report("c1", "office", "2026-05-01", "1000000000.01"),
    ]

    for posting in malformed { expect post([posting]).status() == 400 }
    expect post([]).status() == 400
  })
}

test "only the claims system can post" {
  with_server(() => {
    body = batch([report("c1", "office", "2026-05-01")])
    expect anonymous().post("/postings", body).status() == 401
    forger = anonymous().with_header("authorization", "Bearer [REDACTED]")
    expect forger.post("/postings", body).status() == 401
    expect analyst().post("/postings", body).status() == 403
    expect analyst().post("/history", body).status() == 403
  })
}

test "every route but the health check needs a token that was issued" {
  with_server(() => {
    postings = [report("c1", "office", "2026-05-01")]
    expect post_history("2026-06-01", postings).status() == 200
    forger = anonymous().with_header("authorization", "Bearer [REDACTED]")
    for stranger in [anonymous(), forger] {
      for path in ["/postings", "/history"] {
        expect stranger.post(path, batch(postings)).status() == 401
      }

      for path in [
        "/triangle", "/projection", "/loss-ratios", "/claims/c1", "/claims/other",
        "/claims?claim_id=c1",
      ] {
        expect stranger.get(path).status() == 401
      }
    }

    for caller in [analyst(), claims_system()] {
      for path in [
        "/triangle", "/projection", "/loss-ratios", "/claims/c1", "/claims?claim_id=c1",
      ] {
        expect caller.get(path).status() == 200
      }
    }

    expect anonymous().get("/healthz").status() == 200
  })
}

test "the service won't start if an analyst has the claims system's token" {
  shared_token = [
    "CLAIMS_SYSTEM_TOKENS=claims:one-token-0123456789", "ANALYST_TOKENS=ann:one-token-0123456789",
  ]
  scenarios.run(main, autostart: false, settings: shared_token, () => {
    ended = scenarios.run_command("")
    expect ended.exit_code == 2 and ended.stderr.contains("in CLAIMS_SYSTEM_TOKENS too")
  })
}

test "an entry is recorded once, and its id is its claim's own" {
  with_server(() => {
    first = payment("c1", "e1", "2026-05-01", "10")
    reply = post([
      report("c1", "office", "2026-05-01"),
      report("c2", "office", "2026-05-01"),
      first,
      first,
      recovery("c2", "e1", "2026-06-01", "5"),
      estimate("c2", "e2", "2027-03-01", "0"),
    ])

    expect reply.body == `{"recorded":5,"repeated":1}`
  })
}

test "an entry that doesn't fit its claim is refused" {
  with_server(() => {
    _ = post([report("c1", "office", "2026-05-01"), payment("c1", "e1", "2026-06-01", "10")])
    refused = [
      (payment("c1", "e1", "2026-06-01", "11"), "id_taken"),
      (payment("c1", "e1", "2026-06-02", "10"), "id_taken"),
      (recovery("c1", "e1", "2026-06-01", "10"), "id_taken"),
      (payment("c2", "e2", "2026-06-01", "10"), "unknown_claim"),
      (payment("c1", "e2", "2026-04-30", "10"), "dated_before_loss"),
      (payment("c1", "e2", "2027-03-02", "10"), "dated_in_future"),
    ]

    for (posting, code) in refused { expect post([posting]).text_at("error") == code }
  })
}

test "a payment that's sent three times at once is recorded once" {
  with_server(() => {
    _ = post([report("c1", "office", "2026-05-01")])
    recorded = simulate(only: [], () => tasks.map_index(3, _ => {
      post([payment("c1", "e1", "2026-06-01", "10")]).int_at("recorded")
    }))

    expect recorded.sum() == 1
  })
}

test "history is loaded in order, with its own days" {
  with_server(() => {
    first = [report("c1", "office", "2020-05-01"), payment("c1", "e1", "2020-06-01", "10")]
    expect post_history("2020-06-01", first).int_at("recorded") == 2
    expect post_history("2021-02-01", [payment("c1", "e2", "2020-12-01", "20")]).status() == 200
    expect analyst().get("/claims/c1?as_of=2021-01-31").json_at("paid") == "10.00"
    expect analyst().get("/claims/c1?as_of=2021-02-01").json_at("paid") == "30.00"

    late = [payment("c1", "e3", "2020-12-01", "40")]
    expect post_history("2021-01-31", late).text_at("error") == "history_out_of_order"
    expect post_history("2027-03-02", late).status() == 400
    expect post_history("2020-06-01", first).int_at("repeated") == 2
  })
}

test "history can begin on the first day that a loss may be dated" {
  with_server(() => {
    first = [report("c1", "office", "1950-01-01"), payment("c1", "e1", "1950-01-01", "10")]
    expect post_history("1950-01-01", first).body == `{"recorded":2,"repeated":0}`
    expect analyst().get("/claims/c1?as_of=1950-01-01").json_at("paid") == "10.00"
  })
}

test "the first live posting closes history, even across a restart" {
  with_server(() => {
    _ = post([report("c1", "office", "2026-05-01")])
    move_clock(day * 5)
    start([])
    reply = post_history("2027-03-02", [payment("c1", "e1", "2026-06-01", "10")])
    expect reply.status() == 409 and reply.text_at("error") == "history_closed"
  })
}

test "a clock that's set back doesn't reopen a day" {
  with_server(() => {
    _ = post([report("c1", "office", "2026-05-01")])
    move_clock(day)
    _ = post([payment("c1", "e1", "2026-06-01", "10")])
    move_clock(-day)
    _ = post([payment("c1", "e2", "2026-06-01", "20")])
    expect analyst().get("/claims/c1?as_of=2027-03-01").json_at("paid") == "0.00"
    expect analyst().get("/claims/c1").json_at("paid") == "30.00"
  })
}

test "a 501st building type is refused, and the others go on working" {
  with_server(() => {
    reports = List.filled_by(500, n => report("c{n}", "type-{n}", "2026-05-01"))
    expect post(reports).int_at("recorded") == 500
    expect post([report("d1", "barn", "2026-05-01")]).text_at("error") == "too_many_types"
    expect post([report("d1", "type-7", "2026-05-01")]).status() == 200
  })
}
