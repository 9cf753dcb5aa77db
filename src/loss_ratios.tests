import server/scenarios { Reply }
import ./scenes { analyst, load, load_houses, payment, premium_for, report, with_server }

with scenarios

fn load_house_premiums() {
  load(List.filled_by(4, n => premium_for(2022 + n, "house", "100000")))
}

fn load_insured_houses() {
  load_houses()
  load_house_premiums()
}

fn end_of_2025(more: Str = "") -> Reply { analyst().get("/loss-ratios?as_of=2025-12-31{more}") }

// One field of each item of a list, with spaces between them.
fn each_of(reply: Reply, list: Str, field: Str) -> Text {
  List.filled_by(reply.int_at("{list}.size"), at => reply.json_at("{list}.{at}.{field}")).join(" ")
}

fn by_year(reply: Reply, group: Size, figure: Str) -> Text {
  each_of(reply, "building_types.{group}.years", "figures.{figure}")
}

// `owner` is the path of a type or a year with a dot after it, or is empty for the portfolio.
fn summary(reply: Reply, owner: Str = "") -> Text {
  path = "{owner}figures"
  "{reply.json_at("{path}.cost")} on {reply.json_at("{path}.earned_premium")} is {reply.json_at("{path}.loss_ratio")}"
}

const no_figures = `{"earned_premium":0.00,"ordinary_paid":0.00,"ordinary_cost":0.00,`
  + `"large_expected":0.00,"cost":0.00,"loss_ratio":null,"ordinary_loss_ratio":null}`

test "costs are set against premiums, with a large loss at its expected cost" {
  with_server(() => {
    load_insured_houses()
    reply = end_of_2025()
    expect each_of(reply, "building_types.0.years", "loss_year") == "2022 2023 2024 2025"
    for year in 0..4 {
      expect summary(reply, "building_types.0.years.{year}.") == "60000.00 on 100000.00 is 0.6000"
    }

    expect summary(reply) == "240000.00 on 400000.00 is 0.6000"
    expect reply.json_at("figures.ordinary_paid") == "220000.00"

    load([report("FIRE", "house", "2023-03-01", "800000")])
    with_fire = end_of_2025()
    expect by_year(with_fire, 0, "large_expected") == "0.00 800000.00 0.00 0.00"
    expect summary(with_fire, "building_types.0.years.1.") == "860000.00 on 100000.00 is 8.6000"
    expect with_fire.json_at("building_types.0.figures.loss_ratio") == "2.6000"
    expect with_fire.json_at("building_types.0.figures.ordinary_loss_ratio") == "0.6000"
    expect summary(end_of_2025("&large_from=800000.01")) == summary(reply)
  })
}

test "a small type borrows its pattern, and its costs go by the years that are covered" {
  with_server(() => {
    load_insured_houses()
    load(List.filled_by(3, n => premium_for(2023 + n, "shop", "10000")))
    load([
      report("S1", "shop", "2024-03-01", "18000"),
      payment("S1", "e0", "2024-06-01", "12000"),
      payment("S1", "e1", "2025-06-01", "6000"),
    ])

    reply = end_of_2025()
    expect each_of(reply, "building_types", "building_type") == `"shop" "house"`
    expect each_of(reply, "building_types", "growth_pattern") == `"borrowed" "own"`
    expect by_year(reply, 0, "cost") == "0.00 18000.00 2250.00"
    expect reply.json_at("building_types.0.figures.loss_ratio") == "0.6750"
    expect summary(reply) == "260250.00 on 430000.00 is 0.6052"

    recent = end_of_2025("&from_year=2024")
    expect by_year(recent, 0, "cost") == "18000.00 3600.00"
    expect recent.json_at("building_types.0.figures.loss_ratio") == "1.0800"
    expect recent.json_at("figures.loss_ratio") == "0.6436"

    for year in [2026, 9999] {
      expect end_of_2025("&from_year={year}").body
        == `{"as_of":"2025-12-31","large_from":500000.00,"figures":`
          + no_figures
          + `,"building_types":[]}`
    }
  })
}

test "a bad year, threshold or date is refused" {
  with_server(() => {
    for query in [
      "from_year=1949", "from_year=10000", "from_year=x", "from_year=", "large_from=0",
      "as_of=2027-03-02",
    ] {
      expect analyst().get("/loss-ratios?{query}").status() == 400
    }

    expect analyst().get("/loss-ratios?from_year=1950&as_of=").status() == 200
  })
}
