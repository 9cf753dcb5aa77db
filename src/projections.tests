import server/scenarios { Reply, anonymous }
import ./scenes {
  analyst, each_of, end_of_2025, load, load_houses_and_shop, payment, post, post_history,
  premium_for, recovery, report, with_server,
}

with scenarios

// Each year has 30 office claims, which pay 100 in their own year, 50 in the next and 15 in the
// third. There's also one shop claim, from 2026.
fn load_offices_and_a_shop() {
  var postings = List<Text>()
  for year in 2023..=2026 {
    for number in 0..30 {
      id = "office-{year}-{number}"
      postings.push(report(id, "office", "{year}-01-10", "160"))
      for elapsed, amount in ["100", "50", "15"] {
        if year + elapsed > 2026 { break }
        postings.push(payment(id, "e{elapsed}", "{year + elapsed}-02-01", amount))
      }
    }
  }

  postings.push(report("shop-1", "shop", "2026-04-01", "300"))
  postings.push(payment("shop-1", "e1", "2026-05-01", "200"))
  expect post_history("2026-12-31", postings).status() == 200
}

fn year_end() -> Reply { analyst().get("/projection?as_of=2026-12-31") }

test "young years grow as older ones did" {
  with_server(() => {
    load_offices_and_a_shop()
    reply = year_end()
    expect reply.text_at("building_types.0.growth_pattern") == "own"
    expect reply.json_at("building_types.0.steps.1")
      == `{"years_elapsed":1,"factor":1.100000,"paid_claims":60,"is_borrowed":false}`

    for year in 0..4 {
      expect reply.json_at("building_types.0.years.{year}.costs.final_cost") == "4950.00"
    }

    expect reply.json_at("costs.final_cost") == "20130.00"
  })
}

test "a group with one year borrows the portfolio's pattern, and says so" {
  with_server(() => {
    load_offices_and_a_shop()
    reply = year_end()
    expect reply.text_at("building_types.1.building_type") == "shop"
    expect reply.text_at("building_types.1.growth_pattern") == "borrowed"
    expect reply.json_at("building_types.1.costs.ordinary_projected") == "330.00"
  })
}

test "a large loss is shown apart, and bends no pattern" {
  with_server(() => {
    load_offices_and_a_shop()
    without = year_end()
    _ = post_history("2026-12-31", [
      report("fire", "office", "2024-03-01", "2000000"),
      payment("fire", "e1", "2025-03-01", "1500000"),
    ])

    reply = year_end()
    for path in ["building_types.0.steps", "building_types.1", "costs.ordinary_projected"] {
      expect reply.json_at(path) == without.json_at(path)
    }

    expect reply.json_at("building_types.0.large_losses")
      == `[{"claim_id":"fire","loss_date":"2024-03-01","paid":1500000.00,`
        + `"peak_paid":1500000.00,"lowest_paid":0.00,"expected_cost":2000000.00}]`

    expect reply.json_at("costs.final_cost") == "2020130.00"
  })
}

test "a past projection doesn't change when backdated postings arrive" {
  with_server(() => {
    load_offices_and_a_shop()
    first_view = year_end().body
    reply =
      post([payment("shop-1", "e2", "2026-06-01", "900000"), report("late", "barn", "2020-01-01")])
    expect reply.int_at("recorded") == 2
    expect year_end().body == first_view
  })
}

test "with no older year to learn from, no figure is made up" {
  with_server(() => {
    expect year_end().json_at("building_types") == "[]"
    _ = post([report("c1", "office", "2027-01-01"), payment("c1", "e1", "2027-02-01", "10")])
    reply = analyst().get("/projection")
    expect reply.json_at("costs.ordinary_paid") == "10.00"
    expect reply.json_at("costs.final_cost") == "null"
    expect reply.json_at("building_types.0.steps.0.factor") == "null"
    expect anonymous().get("/projection").status() == 401
  })
}

test "large losses are listed costliest first, and ties by id" {
  with_server(() => {
    load_houses_and_shop()
    load([
      report("B", "house", "2023-03-01", "600000"),
      report("A", "house", "2024-03-01", "600000"),
      report("C", "house", "2025-03-01", "700000"),
    ])

    reply = end_of_2025("/projection")
    expect each_of(reply, "building_types.0.large_losses", "claim_id") == `"C" "A" "B"`
    expect reply.json_at("costs.final_cost") == "2158000.00"
  })
}

test "a wrong amount counts as growth, unless it's offset on its own date" {
  (offset_on, final_cost) = each(("2023-06-01", "59753.09"), ("2024-01-05", "26888.89"))
  with_server(() => {
    load_houses_and_shop()
    load([
      report("SLIP", "house", "2023-03-01", "1500"),
      payment("SLIP", "e0", "2023-06-01", "150000"),
      recovery("SLIP", "e1", offset_on, "148500"),
    ])

    reply = end_of_2025("/projection")
    expect reply.int_at("building_types.0.years.3.loss_year") == 2025
    expect reply.json_at("building_types.0.years.3.costs.final_cost") == final_cost
  })
}

test "a total whose running sum overflows is null in the projection, but not in the loss ratios" {
  with_server(() => {
    load([
      report("z", "z", "2024-03-01", "0"),
      payment("z", "e0", "2024-06-01", "0.01"),
      payment("z", "e1", "2025-06-01", "999999999.99"),
    ])

    for name in ["a", "b", "c"] {
      load([premium_for(2025, name, "1000000"), report(name, name, "2025-03-01", "0")])
    }

    load([
      payment("a", "e0", "2025-06-01", "600000"),
      payment("b", "e0", "2025-06-01", "600000"),
      recovery("c", "e0", "2025-06-01", "600000"),
    ])

    huge = "60000000000000000.00"
    projection = end_of_2025("/projection?large_from=2000000000")
    expect each_of(projection, "building_types", "costs.final_cost")
      == "{huge} {huge} -{huge} 1000000000.00"
    expect projection.json_at("costs.final_cost") == "null"
    expect end_of_2025("/loss-ratios?large_from=2000000000").json_at("figures.cost") == huge
  })
}
