import server/scenarios { Reply, anonymous }
import ./losses { Amount }
import ./scenes {
  analyst, each_of, end_of_2025, load, load_houses, payment, post, post_history, recovery, report,
  with_server,
}

with scenarios

// Each year has 30 office claims, which pay 100 in their own year, 50 in the next and 15 in the
// third. There's also one shop claim, from 2026.
fn load_offices_and_a_shop() {
  var postings = List<Text>()
  for year in 2023..=2026 {
    for number in 0..30 {
      id = "office-{year}-{number}"
      postings.push(report(id, "office", "{year}-01-10", "160"))
      for elapsed, amount in ["100", "50", "15"] {
        if year + elapsed > 2026 { break }
        postings.push(payment(id, "e{elapsed}", "{year + elapsed}-02-01", amount))
      }
    }
  }

  postings.push(report("shop-1", "shop", "2026-04-01", "300"))
  postings.push(payment("shop-1", "e1", "2026-05-01", "200"))
  expect post_history("2026-12-31", postings).status() == 200
}

fn year_end() -> Reply { analyst().get("/projection?as_of=2026-12-31") }

test "young years grow as older ones did" {
  with_server(() => {
    load_offices_and_a_shop()
    reply = year_end()
    expect reply.text_at("building_types.0.growth_pattern") == "own"
    expect reply.json_at("building_types.0.steps.1")
      == `{"years_elapsed":1,"factor":1.100000,"paid_claims":60,"is_borrowed":false}`

    for year in 0..4 {
      expect reply.json_at("building_types.0.years.{year}.costs.final_cost") == "4950.00"
    }

    expect reply.json_at("costs.final_cost") == "20130.00"
  })
}

test "a group with one year borrows the portfolio's pattern, and says so" {
  with_server(() => {
    load_offices_and_a_shop()
    reply = year_end()
    expect reply.text_at("building_types.1.building_type") == "shop"
    expect reply.text_at("building_types.1.growth_pattern") == "borrowed"
    expect reply.json_at("building_types.1.costs.ordinary_projected") == "330.00"
  })
}

test "a large loss is shown apart, and bends no pattern" {
  with_server(() => {
    load_offices_and_a_shop()
    without = year_end()
    _ = post_history("2026-12-31", [
      report("fire", "office", "2024-03-01", "2000000"),
      payment("fire", "e1", "2025-03-01", "1500000"),
    ])

    reply = year_end()
    for path in ["building_types.0.steps", "building_types.1", "costs.ordinary_projected"] {
      expect reply.json_at(path) == without.json_at(path)
    }

    expect reply.json_at("building_types.0.large_losses")
      == `[{"claim_id":"fire","loss_date":"2024-03-01","paid":1500000.00,`
        + `"peak_paid":1500000.00,"lowest_paid":0.00,"expected_cost":2000000.00}]`

    expect reply.json_at("costs.final_cost") == "2020130.00"
  })
}

test "a past projection doesn't change when backdated postings arrive" {
  with_server(() => {
    load_offices_and_a_shop()
    first_view = year_end().body
    reply =
      post([payment("shop-1", "e2", "2026-06-01", "900000"), report("late", "barn", "2020-01-01")])
    expect reply.int_at("recorded") == 2
    expect year_end().body == first_view
  })
}

test "with no older year to learn from, no figure is made up" {
  with_server(() => {
    expect year_end().json_at("building_types") == "[]"
    _ = post([report("c1", "office", "2027-01-01"), payment("c1", "e1", "2027-02-01", "10")])
    reply = analyst().get("/projection")
    expect reply.json_at("costs.ordinary_paid") == "10.00"
    expect reply.json_at("costs.final_cost") == "null"
    expect reply.json_at("building_types.0.steps.0.factor") == "null"
    expect anonymous().get("/projection").status() == 401
  })
}

// House claims from 2021, which are paid `first` at once and `late` four years on.
fn load_old_claims(count: Size, first: Str, late: Str) {
  for number in 0..count {
    id = "old-{number}"
    load([
      report(id, "house", "2021-11-01"),
      payment(id, "e0", "2021-12-01", first),
      payment(id, "e1", "2025-10-01", late),
    ])
  }
}

test "one old claim's late payment counts in its own year, and multiplies no other" {
  with_server(() => {
    load_houses()
    expect end_of_2025("/projection").json_at("costs.final_cost") == "240000.00"

    load_old_claims(1, "500", "45000")
    reply = end_of_2025("/projection")
    expect reply.json_at("costs.final_cost") == "285417.01"
    expect each_of(reply, "building_types.0.years", "costs.final_cost")
      == "45500.00 60000.00 60000.00 60000.00 59917.01"
    expect each_of(reply, "building_types.0.steps", "factor") == "1.497925 1.000000 1.000000"
    expect each_of(reply, "building_types.0.steps", "paid_claims") == "121 81 41"
    expect reply.text_at("building_types.0.growth_pattern") == "own"
    expect end_of_2025("/triangle").json_at("latest_total") == "265500.00"
  })
}

test "one old claim's late recovery shrinks no other year" {
  with_server(() => {
    load_houses()
    load([
      report("old", "house", "2021-11-01"),
      payment("old", "e0", "2021-12-01", "10000"),
      recovery("old", "e1", "2025-10-01", "9000"),
    ])

    reply = end_of_2025("/projection")
    expect reply.json_at("costs.final_cost") == "239461.54"
    expect each_of(reply, "building_types.0.years", "costs.final_cost")
      == "1000.00 60000.00 60000.00 60000.00 58461.54"
    expect each_of(reply, "building_types.0.steps", "paid_claims") == "121 81 41"
  })
}

test "thirty old claims are enough for a step" {
  with_server(() => {
    load_houses()
    load_old_claims(30, "1000", "100")
    reply = end_of_2025("/projection")
    expect reply.json_at("costs.final_cost") == "292600.00"
    expect each_of(reply, "building_types.0.steps", "factor")
      == "1.400000 1.000000 1.000000 1.100000"
  })
}

test "twenty-nine old claims are too few for a step" {
  with_server(() => {
    load_houses()
    load_old_claims(29, "1000", "100")
    reply = end_of_2025("/projection")
    expect reply.json_at("costs.final_cost") == "268007.38"
    expect each_of(reply, "building_types.0.years", "costs.final_cost")
      == "31900.00 60000.00 60000.00 60000.00 56107.38"
    expect each_of(reply, "building_types.0.steps", "paid_claims") == "149 109 69"
  })
}

test "a January view's thin first step doesn't end the pattern" {
  with_server(() => {
    load_houses()
    load_old_claims(1, "500", "45000")
    reply = analyst().get("/projection?as_of=2026-01-09")
    expect reply.json_at("costs.final_cost") == "285417.01"
    expect each_of(reply, "building_types.0.steps", "factor") == "null 1.497925 1.000000 1.000000"
    expect each_of(reply, "building_types.0.steps", "paid_claims") == "0 121 81 41"
  })
}

test "a group doesn't borrow a step that one old claim has shown" {
  with_server(() => {
    load_houses()
    load_old_claims(1, "500", "45000")
    load([report("shop", "shop", "2025-04-01", "250"), payment("shop", "e0", "2025-05-01", "200")])
    reply = end_of_2025("/projection")
    expect reply.json_at("building_types.1.costs.final_cost") == "299.59"
    expect reply.text_at("building_types.1.growth_pattern") == "borrowed"
    expect each_of(reply, "building_types.1.steps", "factor") == "1.497925 1.000000 1.000000"
    expect each_of(reply, "building_types.1.steps", "paid_claims") == "121 81 41"
  })
}

// This is the example in README.md.
test "books that never reach thirty paid claims use the steps that they have" {
  with_server(() => {
    load([
      report("A1", "office", "2024-03-01", "1400"),
      payment("A1", "1", "2024-06-01", "1000"),
      payment("A1", "2", "2025-02-01", "500"),
      report("B1", "shop", "2025-04-01", "250"),
      payment("B1", "1", "2025-05-01", "200"),
    ])

    expect end_of_2025("/projection").json_at("building_types.1.costs.final_cost") == "300.00"
  })
}

type OldYear = Int where 2015 <= it <= 2021
data OldClaim { loss_year: OldYear, is_house: Bool, first: Amount, late: Amount, is_recovery: Bool }
type TooFew = List<OldClaim> where 1 <= it.size < 30

// No claim is large here, so any amount can reach the pattern.
fn ordinary_cost() -> Money {
  reply = end_of_2025("/projection?large_from=3000000000")
  json.decode<Money>(reply.json_at("costs.final_cost"))
}

test "late money on a few old claims changes the final cost by just that much" (claims: TooFew) {
  with_server(() => {
    load_houses()
    var reports = List<Text>(), late_entries = List<Text>(), late_total = Money(0)
    for number, old_claim in claims {
      id = "old-{number}"
      year = old_claim.loss_year
      reports.push(report(id, if old_claim.is_house { "house" } else { "shop" }, "{year}-11-01"))
      reports.push(payment(id, "e0", "{year}-12-01", "{old_claim.first}"))
      if old_claim.is_recovery {
        late_entries.push(recovery(id, "e1", "2025-10-01", "{old_claim.late}"))
        late_total -= old_claim.late
      } else {
        late_entries.push(payment(id, "e1", "2025-10-01", "{old_claim.late}"))
        late_total += old_claim.late
      }
    }

    load(reports)
    cost_before = ordinary_cost()
    load(late_entries)
    expect ordinary_cost() == cost_before + late_total
  })
}
