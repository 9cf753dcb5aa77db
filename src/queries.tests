import server/scenarios { anonymous }
import ./scenes {
  analyst, batch, claims_system, expect_unknown_name, load_houses_and_fire, load_houses_and_shop,
  load_three_years, payment, recovery, report, with_server,
}

with scenarios

test "a query name that a route doesn't take is refused" {
  with_server(() => {
    load_houses_and_fire("100000", [
      payment("FIRE", "e0", "2023-06-01", "2000000"),
      recovery("FIRE", "e1", "2025-06-01", "1900000"),
    ])

    expect_unknown_name("/triangle?asof=2025-12-31", "asof")
    expect_unknown_name("/projection?building_type=shop", "building_type")
    expect_unknown_name("/projection?from_year=2024", "from_year")
    expect_unknown_name("/loss-ratios?building_type=shop", "building_type")
    expect_unknown_name("/loss-ratios?year=2024", "year")
    expect_unknown_name("/claims/FIRE?large_from=5", "large_from")
    expect_unknown_name("/triangle?as_of=2025-12-31&Losses=", "Losses")
    expect_unknown_name("/claims/FIRE?=", "")
  })
}

test "an empty date or building type still means the default" {
  with_server(() => {
    load_three_years()
    reply = analyst().get("/triangle?as_of=&building_type=")
    expect reply.status() == 200 and reply.body == analyst().get("/triangle").body
  })
}

test "a date or a building type may be sent twice only if it's empty both times" {
  with_server(() => {
    load_houses_and_shop()
    for start in [
      "/triangle?", "/projection?", "/loss-ratios?", "/claims/S?", "/claims?claim_id=S&",
    ] {
      reply = analyst().get("{start}as_of=&as_of=")
      expect reply.status() == 200 and reply.body == analyst().get(start).body
      expect analyst().get("{start}as_of=&as_of=2025-12-31").status() == 400
    }

    expect analyst().get("/triangle?building_type=&building_type=").body
      == analyst().get("/triangle").body
    expect analyst().get("/triangle?building_type=&building_type=shop").status() == 400
  })
}

test "a stranger is refused before any name is, and the other routes take any query" {
  with_server(() => {
    expect anonymous().get("/triangle?asof=1").status() == 401
    expect anonymous().get("/healthz?x=1").status() == 200
    expect claims_system()
        .post("/postings?x=1", batch([report("c1", "office", "2026-05-01")]))
        .status()
      == 200
  })
}

table Route   | path: Str      | takes: [Str] {
  triangle    | "/triangle"    | ["as_of", "building_type", "losses", "large_from"]
  projection  | "/projection"  | ["as_of", "large_from"]
  loss_ratios | "/loss-ratios" | ["as_of", "large_from", "from_year"]
  one_claim   | "/claims/c1"   | ["as_of"]
  lookup      | "/claims"      | ["claim_id", "as_of"]
}

table Name      | good_value: Str {
  as_of         | "2025-12-31"
  building_type | "office"
  losses        | "large"
  large_from    | "5"
  from_year     | "2024"
  claim_id      | "c1"
}

type ShortText = Text where it.size <= 20
type Spelling = right(Name) | in_capitals(Name) | with_ending(Name, ShortText) | other(ShortText)
type Value = good | empty | left_out | other(ShortText)
type Parts = List<(Spelling, Value)> where it.size <= 5

fn Spelling.name(self) -> Text {
  match self {
    :right(name) => name.name
    :in_capitals(name) => name.name.upper_ascii()
    :with_ending(name, ending) => "{name.name}{ending}"
    :other(text) => text
  }
}

fn query_part(spelling: Spelling, value: Value) -> Text {
  name = spelling.name().percent_encode()
  match value {
    :good => "{name}={if spelling is :right(known) { known.good_value } else { "1" }}"
    :empty => "{name}="
    :left_out => name
    :other(text) => "{name}={text.percent_encode()}"
  }
}

test "a query is refused for its first unknown name, whatever else it has" (
  route: Route,
  parts: Parts,
) {
  with_server(() => {
    load_three_years()
    sent = parts.filter(((spelling, value)) => query_part(spelling, value) != "")
    target = "{route.path}?{sent.map(((spelling, value)) => query_part(spelling, value)).join("&")}"
    names = sent.map(((spelling, _)) => spelling.name())
    if names.first_where(name => not route.takes.has(name)) is some(unknown) {
      expect_unknown_name(target, unknown)
    } else if Set.of(names).size == names.size and sent.all(part => part is (:right(_), :good)) {
      lacks_id = route == :lookup and not names.has("claim_id")
      expect analyst().get(target).status() == if lacks_id { 400 } else { 200 }
    } else {
      expect not analyst().get(target).contains("unknown_name")
    }
  })
}
