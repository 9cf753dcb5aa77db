// Helpers for tests that run the real server on a simulated network, disk and clock. Its clock
// starts on 2027-03-01.
import server/scenarios { Reply, TestClient, as_user }
import ./main

const claims_token = "claims-token-0123456789"
const analyst_token = "analyst-token-0123456789"

pub fn with_server(scene: fn()) {
  settings: List<Text> = [
    "CLAIMS_SYSTEM_TOKENS=claims:{claims_token}",
    "ANALYST_TOKENS=ann:{analyst_token}",
  ]

  scenarios.run(main.main, settings: settings, scene)
}

pub fn claims_system() -> TestClient {
  as_user("claims").with_header("authorization", "Bearer {claims_token}")
}

pub fn analyst() -> TestClient {
  as_user("ann").with_header("authorization", "Bearer {analyst_token}")
}

pub fn report(id: Str, building_type: Str, loss_date: Str, estimate: Str = "1000") -> Text {
  """
    \{"type":"report","claim_id":"{id}","building_type":"{building_type}",
    "loss_date":"{loss_date}","estimate":{estimate}}
    """
}

fn entry(kind: Str, claim_id: Str, id: Str, date: Str, amount: Str) -> Text {
  """
    \{"type":"{kind}","claim_id":"{claim_id}","id":"{id}","date":"{date}","amount":{amount}}
    """
}

pub fn payment(claim_id: Str, id: Str, date: Str, amount: Str) -> Text {
  entry("payment", claim_id, id, date, amount)
}

pub fn recovery(claim_id: Str, id: Str, date: Str, amount: Str) -> Text {
  entry("recovery", claim_id, id, date, amount)
}

pub fn estimate(claim_id: Str, id: Str, date: Str, amount: Str) -> Text {
  entry("estimate", claim_id, id, date, amount)
}

pub fn correction(claim_id: Str, id: Str, building_type: Str, loss_date: Str) -> Text {
  """
    \{"type":"correction","claim_id":"{claim_id}","id":"{id}",
    "building_type":"{building_type}","loss_date":"{loss_date}"}
    """
}

fn cover(kind: Str, id: Str, building_type: Str, starts: Str, ends: Str, amount: Str) -> Text {
  """
    \{"type":"{kind}","id":"{id}","building_type":"{building_type}",
    "starts":"{starts}","ends":"{ends}","amount":{amount}}
    """
}

pub fn premium(id: Str, building_type: Str, starts: Str, ends: Str, amount: Str) -> Text {
  cover("premium", id, building_type, starts, ends, amount)
}

pub fn refund(id: Str, building_type: Str, starts: Str, ends: Str, amount: Str) -> Text {
  cover("refund", id, building_type, starts, ends, amount)
}

pub fn premium_for(year: Int, building_type: Str, amount: Str) -> Text {
  premium("P-{building_type}-{year}", building_type, "{year}-01-01", "{year}-12-31", amount)
}

pub fn refund_for(year: Int, building_type: Str, amount: Str) -> Text {
  refund("R-{building_type}-{year}", building_type, "{year}-01-01", "{year}-12-31", amount)
}

pub fn batch(postings: [Text]) -> Text { "\{\"postings\":[{postings.join(",")}]}" }

pub fn post(postings: [Text]) -> Reply { claims_system().post("/postings", batch(postings)) }

pub fn post_history(recorded_on: Str, postings: [Text]) -> Reply {
  body = "\{\"recorded_on\":\"{recorded_on}\",\"postings\":[{postings.join(",")}]}"
  claims_system().post("/history", body)
}

pub fn expect_refusal(reply: Reply, status: Int, code: Str) {
  expect reply.status() == status and reply.text_at("error") == code
}

pub fn expect_unknown_name(target: Str, name: Str) {
  reply = analyst().get(target)
  expect reply.status() == 400
  expect reply.text_at("error") == "unknown_name" and reply.text_at("field") == name
}

// A batch's receipt, or the code of its refusal.
pub fn receipt_or_code(reply: Reply) -> Text {
  if reply.status() == 200 { copy reply.body } else { reply.text_at("error") }
}

// An analyst's reply as of the day on which `load` records. `target` may have a query of its own.
pub fn end_of_2025(target: Str) -> Reply {
  analyst().get("{target}{if target.contains("?") { "&" } else { "?" }}as_of=2025-12-31")
}

// One field of each item of a list, with spaces between them, as in "1.500000 1.000000".
pub fn each_of(reply: Reply, list: Str, field: Str) -> Text {
  List.filled_by(reply.int_at("{list}.size"), at => reply.json_at("{list}.{at}.{field}")).join(" ")
}

pub fn load(postings: [Text]) { expect post_history("2025-12-31", postings).status() == 200 }

// Each year from 2022 to 2025 has 40 house claims, which pay 1,000 in their own year and 500 in the
// next. Alone, they project to 240,000.
pub fn load_houses() {
  var postings = List<Text>()
  for year in 2022..=2025 {
    for number in 0..40 {
      id = "house-{year}-{number}"
      postings.push(report(id, "house", "{year}-03-01", "1500"))
      postings.push(payment(id, "e0", "{year}-06-01", "1000"))
      if year < 2025 { postings.push(payment(id, "e1", "{year + 1}-06-01", "500")) }
    }
  }

  load(postings)
}

pub fn load_house_premiums() {
  load(List.filled_by(4, n => premium_for(2022 + n, "house", "100000")))
}

// The houses and their premiums, three years of premium for shops, and the shop's claim S. Alone,
// they project to 258,000, and the loss ratios are 0.6750 for shops and 0.6000 for houses.
pub fn load_houses_and_shop(reported_as: Str = "shop") {
  load_houses()
  load_house_premiums()
  load(List.filled_by(3, n => premium_for(2023 + n, "shop", "10000")))
  load([
    report("S", reported_as, "2024-03-01", "18000"),
    payment("S", "e0", "2024-06-01", "12000"),
    payment("S", "e1", "2025-06-01", "6000"),
  ])
}

// The houses, and one more house claim from 2023.
pub fn load_houses_and_fire(first_estimate: Str, entries: [Text]) {
  load_houses()
  load([report("FIRE", "house", "2023-03-01", first_estimate)])
  load(entries)
}

// An office's claim from 2023, and a shop's from 2025.
pub fn load_three_years() {
  _ = post_history("2025-12-31", [
    report("c1", "office", "2023-02-01"),
    payment("c1", "e1", "2023-06-30", "100"),
    payment("c1", "e2", "2023-07-01", "50.25"),
    recovery("c1", "e3", "2025-01-15", "20"),
    estimate("c1", "e4", "2025-01-15", "9999"),
    report("c2", "shop", "2025-03-01"),
    payment("c2", "e1", "2025-12-31", "7"),
  ])
}
