import server/scenarios { anonymous, day, move_clock }
import ./losses { Reference }
import ./scenes {
  analyst, claims_system, estimate, expect_unknown_name, load, load_houses_and_shop, payment, post,
  recovery, report, with_server,
}

with scenarios

test "a claim shows its payments less its recoveries" {
  with_server(() => {
    _ = post([
      report("PR/26/1", "office", "2026-05-01", "900"),
      payment("PR/26/1", "e1", "2026-06-01", "700.10"),
      payment("PR/26/1", "e2", "2026-07-01", "0.20"),
      recovery("PR/26/1", "e3", "2026-08-01", "100.05"),
      report("PR/26/10", "office", "2026-05-01"),
      payment("PR/26/10", "e1", "2026-06-01", "5"),
    ])

    expect analyst().get("/claims/PR%2F26%2F1").body
      == `{"as_of":"2027-03-01","claim_id":"PR/26/1","building_type":"office",`
        + `"loss_date":"2026-05-01","payments":700.30,"recoveries":100.05,"paid":600.25,`
        + `"estimate":900.00}`

    expect analyst().get("/claims/other").status() == 404
    expect anonymous().get("/claims/PR%2F26%2F1").status() == 401
  })
}

test "a past view of a claim leaves out what was recorded later, however it's dated" {
  with_server(() => {
    _ = post([report("c1", "office", "2026-05-01"), payment("c1", "e1", "2026-06-01", "10")])
    first_view = analyst().get("/claims/c1").body

    move_clock(day)
    _ = post([payment("c1", "e2", "2026-06-01", "20"), estimate("c1", "e3", "2026-06-01", "7")])
    expect analyst().get("/claims/c1?as_of=2027-03-01").body == first_view
    expect analyst().get("/claims/c1?as_of=2027-03-02").json_at("paid") == "30.00"
    expect analyst().get("/claims/c1?as_of=2027-02-28").status() == 404
    expect analyst().get("/claims/c1?as_of=2027-03-03").status() == 400
  })
}

fn load_small_claim(id: Str) {
  escaped = id.replace(`\`, `\\`).replace(`"`, `\"`)
  load([report(escaped, "house", "2025-03-01", "700"), payment(escaped, "e0", "2025-06-01", "300")])
}

fn expect_small_claim(id: Str) {
  reply = analyst().get("/claims?claim_id={id.percent_encode()}")
  expect reply.status() == 200 and reply.text_at("claim_id") == id
  expect reply.json_at("paid") == "300.00" and reply.json_at("estimate") == "700.00"
}

test "a claim whose id can't be in a path is looked up by a query" {
  with_server(() => {
    load_houses_and_shop()
    ids = [".", "..", "a/../b", "..;", "a+b&c=d"]
    for id in ids { load_small_claim(id) }
    for id in ids { expect_small_claim(id) }

    expect analyst().get("/claims?claim_id=S").body == analyst().get("/claims/S").body
    expect analyst().get("/claims?claim_id=S&as_of=2025-12-31").body
      == analyst().get("/claims/S?as_of=2025-12-31").body
  })
}

test "a claim can be looked up, whatever id it was accepted with" (id: Reference) {
  with_server(() => {
    load_small_claim(id)
    expect_small_claim(id)
  })
}

test "a lookup by query needs a token, and just one id, of a claim that was known by then" {
  with_server(() => {
    load_houses_and_shop()
    for query in ["claim_id=NONE", "claim_id=S&as_of=2025-12-30", "claim_id=no+such+id"] {
      reply = analyst().get("/claims?{query}")
      expect reply.status() == 404 and reply.text_at("error") == "not_found"
    }

    for query in ["", "?claim_id=", "?claim_id=S&claim_id=S", "?claim_id=S&as_of=2027-03-02"] {
      expect analyst().get("/claims{query}").status() == 400
    }

    expect_unknown_name("/claims?claim_id=S&asof=1", "asof")
    expect_unknown_name("/claims/S?claim_id=S", "claim_id")
    expect anonymous().get("/claims?claim_id=S").status() == 401
    expect claims_system().get("/claims?claim_id=S").status() == 200
  })
}
