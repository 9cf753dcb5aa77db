import server/scenarios { anonymous, day, move_clock }
import ./losses { Reference }
import ./scenes {
  analyst, batch, claims_system, estimate, load, load_houses_and_fire, load_houses_and_shop,
  load_three_years, payment, post, recovery, report, with_server,
}

with scenarios

test "a claim shows its payments less its recoveries" {
  with_server(() => {
    _ = post([
      report("PR/26/1", "office", "2026-05-01", "900"),
      payment("PR/26/1", "e1", "2026-06-01", "700.10"),
      payment("PR/26/1", "e2", "2026-07-01", "0.20"),
      recovery("PR/26/1", "e3", "2026-08-01", "100.05"),
      report("PR/26/10", "office", "2026-05-01"),
      payment("PR/26/10", "e1", "2026-06-01", "5"),
    ])

    expect analyst().get("/claims/PR%2F26%2F1").body
      == `{"as_of":"2027-03-01","claim_id":"PR/26/1","building_type":"office",`
        + `"loss_date":"2026-05-01","payments":700.30,"recoveries":100.05,"paid":600.25,`
        + `"estimate":900.00}`

    expect analyst().get("/claims/other").status() == 404
    expect anonymous().get("/claims/PR%2F26%2F1").status() == 401
  })
}

test "a past view of a claim leaves out what was recorded later, however it's dated" {
  with_server(() => {
    _ = post([report("c1", "office", "2026-05-01"), payment("c1", "e1", "2026-06-01", "10")])
    first_view = analyst().get("/claims/c1").body

    move_clock(day)
    _ = post([payment("c1", "e2", "2026-06-01", "20"), estimate("c1", "e3", "2026-06-01", "7")])
    expect analyst().get("/claims/c1?as_of=2027-03-01").body == first_view
    expect analyst().get("/claims/c1?as_of=2027-03-02").json_at("paid") == "30.00"
    expect analyst().get("/claims/c1?as_of=2027-02-28").status() == 404
    expect analyst().get("/claims/c1?as_of=2027-03-03").status() == 400
  })
}

fn load_small_claim(id: Str) {
  escaped = id.replace(`\`, `\\`).replace(`"`, `\"`)
  load([report(escaped, "house", "2025-03-01", "700"), payment(escaped, "e0", "2025-06-01", "300")])
}

fn expect_small_claim(id: Str) {
  reply = analyst().get("/claims?claim_id={id.percent_encode()}")
  expect reply.status() == 200 and reply.text_at("claim_id") == id
  expect reply.json_at("paid") == "300.00" and reply.json_at("estimate") == "700.00"
}

test "a claim whose id can't be in a path is looked up by a query" {
  with_server(() => {
    load_houses_and_shop()
    ids = [".", "..", "a/../b", "..;", "a+b&c=d"]
    for id in ids { load_small_claim(id) }
    for id in ids { expect_small_claim(id) }

    expect analyst().get("/claims?claim_id=S").body == analyst().get("/claims/S").body
    expect analyst().get("/claims?claim_id=S&as_of=2025-12-31").body
      == analyst().get("/claims/S?as_of=2025-12-31").body
  })
}

test "a claim can be looked up, whatever id it was accepted with" (id: Reference) {
  with_server(() => {
    load_small_claim(id)
    expect_small_claim(id)
  })
}

test "a lookup by query needs a token, and just one id, of a claim that was known by then" {
  with_server(() => {
    load_houses_and_shop()
    for query in ["claim_id=NONE", "claim_id=S&as_of=2025-12-30", "claim_id=no+such+id"] {
      reply = analyst().get("/claims?{query}")
      expect reply.status() == 404 and reply.text_at("error") == "not_found"
    }

    for query in ["", "?claim_id=", "?claim_id=S&claim_id=S", "?claim_id=S&as_of=2027-03-02"] {
      expect analyst().get("/claims{query}").status() == 400
    }

    expect_unknown_name("/claims?claim_id=S&asof=1", "asof")
    expect_unknown_name("/claims/S?claim_id=S", "claim_id")
    expect anonymous().get("/claims?claim_id=S").status() == 401
    expect claims_system().get("/claims?claim_id=S").status() == 200
  })
}

fn expect_unknown_name(target: Str, name: Str) {
  reply = analyst().get(target)
  expect reply.status() == 400
  expect reply.text_at("error") == "unknown_name" and reply.text_at("field") == name
}

test "a query name that a route doesn't take is refused" {
  with_server(() => {
    load_houses_and_fire("100000", [
      payment("FIRE", "e0", "2023-06-01", "2000000"),
      recovery("FIRE", "e1", "2025-06-01", "1900000"),
    ])

    expect_unknown_name("/triangle?asof=2025-12-31", "asof")
    expect_unknown_name("/projection?building_type=shop", "building_type")
    expect_unknown_name("/projection?from_year=2024", "from_year")
    expect_unknown_name("/loss-ratios?building_type=shop", "building_type")
    expect_unknown_name("/claims/FIRE?large_from=5", "large_from")
    expect_unknown_name("/triangle?as_of=2025-12-31&Losses=", "Losses")
    expect_unknown_name("/claims/FIRE?=", "")
  })
}

test "an empty date or building type still means the default" {
  with_server(() => {
    load_three_years()
    reply = analyst().get("/triangle?as_of=&building_type=")
    expect reply.status() == 200 and reply.body == analyst().get("/triangle").body
  })
}

test "a date or a building type may be sent twice only if it's empty both times" {
  with_server(() => {
    load_houses_and_shop()
    for start in [
      "/triangle?", "/projection?", "/loss-ratios?", "/claims/S?", "/claims?claim_id=S&",
    ] {
      reply = analyst().get("{start}as_of=&as_of=")
      expect reply.status() == 200 and reply.body == analyst().get(start).body
      expect analyst().get("{start}as_of=&as_of=2025-12-31").status() == 400
    }

    expect analyst().get("/triangle?building_type=&building_type=").body
      == analyst().get("/triangle").body
    expect analyst().get("/triangle?building_type=&building_type=shop").status() == 400
  })
}

test "a stranger is refused before any name is, and the other routes take any query" {
  with_server(() => {
    expect anonymous().get("/triangle?asof=1").status() == 401
    expect anonymous().get("/healthz?x=1").status() == 200
    expect claims_system()
        .post("/postings?x=1", batch([report("c1", "office", "2026-05-01")]))
        .status()
      == 200
  })
}

table Route   | path: Str      | takes: [Str] {
  triangle    | "/triangle"    | ["as_of", "building_type", "losses", "large_from"]
  projection  | "/projection"  | ["as_of", "large_from"]
  loss_ratios | "/loss-ratios" | ["as_of", "large_from", "from_year"]
  one_claim   | "/claims/c1"   | ["as_of"]
  lookup      | "/claims"      | ["claim_id", "as_of"]
}

table Name      | good_value: Str {
  as_of         | "2025-12-31"
  building_type | "office"
  losses        | "large"
  large_from    | "5"
  from_year     | "2024"
  claim_id      | "c1"
}

type ShortText = Text where it.size <= 20
type Spelling = right(Name) | in_capitals(Name) | with_ending(Name, ShortText) | other(ShortText)
type Value = good | empty | left_out | other(ShortText)
type Parts = List<(Spelling, Value)> where it.size <= 5

fn Spelling.name(self) -> Text {
  match self {
    :right(name) => name.name
    :in_capitals(name) => name.name.upper_ascii()
    :with_ending(name, ending) => "{name.name}{ending}"
    :other(text) => text
  }
}

fn query_part(spelling: Spelling, value: Value) -> Text {
  name = spelling.name().percent_encode()
  match value {
    :good => "{name}={if spelling is :right(known) { known.good_value } else { "1" }}"
    :empty => "{name}="
    :left_out => name
    :other(text) => "{name}={text.percent_encode()}"
  }
}

test "a query is refused for its first unknown name, whatever else it has" (
  route: Route,
  parts: Parts,
) {
  with_server(() => {
    load_three_years()
    sent = parts.filter(((spelling, value)) => query_part(spelling, value) != "")
    target = "{route.path}?{sent.map(((spelling, value)) => query_part(spelling, value)).join("&")}"
    names = sent.map(((spelling, _)) => spelling.name())
    if names.first_where(name => not route.takes.has(name)) is some(unknown) {
      expect_unknown_name(target, unknown)
    } else if Set.of(names).size == names.size and sent.all(part => part is (:right(_), :good)) {
      lacks_id = route == :lookup and not names.has("claim_id")
      expect analyst().get(target).status() == if lacks_id { 400 } else { 200 }
    } else {
      expect not analyst().get(target).contains("unknown_name")
    }
  })
}
