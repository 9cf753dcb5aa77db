import tasks
import server/scenarios { Reply, power_loss, start }
import ./losses { Amount }
import ./scenes {
  analyst, correction, each_of, end_of_2025, estimate, load, load_house_premiums, load_houses,
  load_houses_and_shop, payment, post, post_history, premium, premium_for, recovery, refund,
  refund_for, report, with_server,
}

with scenarios

fn load_insured_houses() {
  load_houses()
  load_house_premiums()
}

fn by_year(reply: Reply, group: Size, figure: Str) -> Text {
  each_of(reply, "building_types.{group}.years", "figures.{figure}")
}

// `owner` is the path of a type or a year with a dot after it, or is empty for the portfolio.
fn summary(reply: Reply, owner: Str = "") -> Text {
  path = "{owner}figures"
  "{reply.json_at("{path}.cost")} on {reply.json_at("{path}.earned_premium")} is {reply.json_at("{path}.loss_ratio")}"
}

const no_figures = `{"earned_premium":0.00,"ordinary_paid":0.00,"ordinary_estimated":0.00,`
  + `"ordinary_cost":0.00,"large_expected":0.00,"cost":0.00,"loss_ratio":null,`
  + `"ordinary_loss_ratio":null}`

test "costs are set against premiums, with a large loss at its expected cost" {
  with_server(() => {
    load_insured_houses()
    reply = end_of_2025("/loss-ratios")
    expect each_of(reply, "building_types.0.years", "loss_year") == "2022 2023 2024 2025"
    for year in 0..4 {
      expect summary(reply, "building_types.0.years.{year}.") == "60000.00 on 100000.00 is 0.6000"
    }

    expect summary(reply) == "240000.00 on 400000.00 is 0.6000"
    expect reply.json_at("figures.ordinary_paid") == "220000.00"

    load([report("FIRE", "house", "2023-03-01", "800000")])
    with_fire = end_of_2025("/loss-ratios")
    expect by_year(with_fire, 0, "large_expected") == "0.00 800000.00 0.00 0.00"
    expect summary(with_fire, "building_types.0.years.1.") == "860000.00 on 100000.00 is 8.6000"
    expect with_fire.json_at("building_types.0.figures.loss_ratio") == "2.6000"
    expect with_fire.json_at("building_types.0.figures.ordinary_loss_ratio") == "0.6000"
    expect summary(end_of_2025("/loss-ratios?large_from=800000.01")) == summary(reply)
  })
}

test "a small type borrows its pattern, and its costs go by the years that are covered" {
  with_server(() => {
    load_houses_and_shop()
    reply = end_of_2025("/loss-ratios")
    expect each_of(reply, "building_types", "building_type") == `"shop" "house"`
    expect each_of(reply, "building_types", "growth_pattern") == `"borrowed" "own"`
    expect by_year(reply, 0, "cost") == "0.00 18000.00 2250.00"
    expect reply.json_at("building_types.0.figures.loss_ratio") == "0.6750"
    expect summary(reply) == "260250.00 on 430000.00 is 0.6052"

    recent = end_of_2025("/loss-ratios?from_year=2024")
    expect by_year(recent, 0, "cost") == "18000.00 3600.00"
    expect recent.json_at("building_types.0.figures.loss_ratio") == "1.0800"
    expect recent.json_at("figures.loss_ratio") == "0.6436"

    for year in [2026, 9999] {
      expect end_of_2025("/loss-ratios?from_year={year}").body
        == `{"as_of":"2025-12-31","large_from":500000.00,`
          + "\"from_year\":{year},\"figures\":"
          + no_figures
          + `,"building_types":[]}`
    }
  })
}

fn load_old_shop_premiums() {
  load(List.filled_by(7, n => premium_for(2015 + n, "shop", "10000")))
}

test "premiums from before the first claim dilute no ratio, unless their years are asked for" {
  with_server(() => {
    load_houses_and_shop()
    load_old_shop_premiums()

    reply = end_of_2025("/loss-ratios")
    expect summary(reply, "building_types.0.") == "20250.00 on 30000.00 is 0.6750"
    expect each_of(reply, "building_types", "building_type") == `"shop" "house"`
    expect reply.json_at("building_types.0.unrated_years") == "[]"
    expect reply.int_at("from_year") == 2022

    asked = end_of_2025("/loss-ratios?from_year=2015")
    expect each_of(asked, "building_types", "building_type") == `"house" "shop"`
    expect summary(asked, "building_types.1.") == "18620.69 on 100000.00 is 0.1862"
    expect asked.int_at("from_year") == 2015
  })
}

test "one old claim brings the older years back, in views from the day that it was recorded" {
  with_server(() => {
    load_houses_and_shop()
    load_old_shop_premiums()
    at_first = end_of_2025("/loss-ratios").body
    expect post([report("OLD", "house", "2020-03-01", "100")]).status() == 200
    expect end_of_2025("/loss-ratios").body == at_first

    today = analyst().get("/loss-ratios")
    expect each_of(today, "building_types", "building_type") == `"house" "shop"`
    expect summary(today, "building_types.1.") == "18000.00 on 50000.00 is 0.3600"
    expect today.json_at("building_types.0.unrated_years") == "[2020]"
    expect today.int_at("from_year") == 2020
  })
}

test "books with premiums and no claims are covered from 1950" {
  with_server(() => {
    load_old_shop_premiums()
    reply = end_of_2025("/loss-ratios")
    expect summary(reply) == "0.00 on 70000.00 is 0.0000"
    expect reply.int_at("from_year") == 1950
  })
}

test "books whose only claim is from a year that hasn't ended cover no year by default" {
  with_server(() => {
    postings = [premium_for(2025, "shop", "10000"), report("c1", "shop", "2026-03-01", "100")]
    expect post_history("2026-06-30", postings).status() == 200

    reply = analyst().get("/loss-ratios?as_of=2026-06-30")
    expect reply.int_at("from_year") == 2026 and reply.json_at("building_types") == "[]"
    expect reply.json_at("figures.loss_ratio") == "null"

    asked = analyst().get("/loss-ratios?as_of=2026-06-30&from_year=2025")
    expect each_of(asked, "building_types", "building_type") == `"shop"`
    expect asked.json_at("building_types.0.figures.earned_premium") == "10000.00"
  })
}

// What's live is recorded after 2025, and the rest is history.
type PastYear = Int where 2015 <= it <= 2025
type Corrected = not_at_all | in_history(PastYear) | live(PastYear)
data Drawn { year: PastYear, is_shop: Bool, is_large: Bool, is_live: Bool, corrected: Corrected }
type DrawnClaims = List<Drawn> where it.size <= 5

// Shops have premium in every year that a claim may have, and houses have none.
fn load_drawn(claims: [Drawn]) {
  var history = List.filled_by(11, n => premium_for(2015 + n, "shop", "10000"))
  var live = List<Text>()
  for number, drawn in claims {
    id = "c{number}"
    building_type = if drawn.is_shop { "shop" } else { "house" }
    edit postings = if drawn.is_live { live } else { history }
    cost = if drawn.is_large { "800000" } else { "100" }
    postings.push(report(id, building_type, "{drawn.year}-03-01", cost))
    match drawn.corrected {
      :not_at_all => {}
      :in_history(year) => postings.push(correction(id, "k", building_type, "{year}-03-01"))
      :live(year) => live.push(correction(id, "k", building_type, "{year}-03-01"))
    }
  }

  load(history)
  if not live.is_empty() { expect post(live).status() == 200 }
}

fn Drawn.year_known(self, knows_live: Bool) -> Int? {
  if @is_live and not knows_live { return none }
  match @corrected {
    :in_history(year) => year
    :live(year) if knows_live => year
    else => @year
  }
}

test "by default, premium counts from the year of the first claim that was known by then" (
  claims: DrawnClaims,
) {
  with_server(() => {
    load_drawn(claims)
    for (as_of, knows_live) in [("2025-12-31", false), ("2027-03-01", true)] {
      first_year = claims.filter_map(drawn => drawn.year_known(knows_live)).min()
      reply = analyst().get("/loss-ratios?as_of={as_of}")
      expect reply.json_at("figures.earned_premium") == "{2026 - (first_year else 2015)}0000.00"

      from_year = reply.int_at("from_year")
      expect from_year == (first_year else 1950)
      expect reply.body == analyst().get("/loss-ratios?as_of={as_of}&from_year={from_year}").body
    }
  })
}

test "a type with nothing paid yet costs nothing, but shows what's estimated for its rated years" {
  with_server(() => {
    load_houses_and_shop()
    load(List.filled_by(10, n => report("W{n}", "warehouse", "2025-03-01", "400000")))
    load([premium_for(2025, "warehouse", "100000"), report("W", "warehouse", "2024-03-01", "7000")])

    reply = end_of_2025("/loss-ratios")
    expect each_of(reply, "building_types", "building_type") == `"shop" "house" "warehouse"`
    expect summary(reply, "building_types.2.") == "0.00 on 100000.00 is 0.0000"
    expect reply.json_at("building_types.2.unrated_years") == "[2024]"
    expect each_of(reply, "building_types", "figures.ordinary_estimated")
      == "18000.00 240000.00 4000000.00"
    expect by_year(reply, 0, "ordinary_estimated") == "0.00 18000.00 0.00"
    expect reply.json_at("figures.ordinary_estimated") == "4258000.00"
  })
}

type RecentYear = Int where 2022 <= it <= 2025
data Open { year: RecentYear, is_shop: Bool, first: Amount, revised: Amount?, paid: Amount }
type OpenClaims = List<Open> where it.size <= 6

fn Open.postings(self, id: Str) -> List<Text> {
  date = "{@year}-03-01"
  var postings: List<Text> = [
    report(id, if @is_shop { "shop" } else { "house" }, date, "{@first}"),
    payment(id, "e0", date, "{@paid}"),
  ]

  if @revised is some(amount) { postings.push(estimate(id, "e1", date, "{amount}")) }
  postings
}

test "every rated claim's expected cost is shown once, however little has been paid" (
  claims: OpenClaims,
) {
  with_server(() => {
    load_house_premiums()
    load([premium_for(2024, "shop", "10000")])
    for number, open in claims { load(open.postings("c{number}")) }

    reply = end_of_2025("/loss-ratios")
    shown = json.decode<Money>(reply.json_at("figures.ordinary_estimated"))
      + json.decode<Money>(reply.json_at("figures.large_expected"))
    rated = claims.filter(open => not open.is_shop or open.year == 2024)
    expect shown == rated.sum(open => max(open.revised else open.first, open.paid))
  })
}

test "a bad year, threshold or date is refused" {
  with_server(() => {
    for query in [
      "from_year=1949", "from_year=10000", "from_year=x", "from_year=", "large_from=0",
      "as_of=2027-03-02",
    ] {
      expect analyst().get("/loss-ratios?{query}").status() == 400
    }

    expect analyst().get("/loss-ratios?from_year=1950&as_of=").status() == 200
  })
}

fn other_views() -> List<Text> {
  ["/projection", "/triangle"].map(path => copy end_of_2025(path).body)
}

test "a type with premiums and no claims is rated, and premiums change no other view" {
  with_server(() => {
    load_houses()
    without_premiums = other_views()
    load_house_premiums()
    load([
      premium("H1", "hut", "2024-12-31", "2025-01-01", "0.05"),
      premium("P1", "barn", "2023-07-01", "2024-06-30", "1000"),
      refund("R1", "barn", "2024-04-01", "2024-06-30", "250"),
    ])

    reply = end_of_2025("/loss-ratios")
    expect each_of(reply, "building_types", "building_type") == `"house" "barn" "hut"`
    expect each_of(reply, "building_types", "growth_pattern") == `"own" "borrowed" "borrowed"`
    expect each_of(reply, "building_types.1.years", "loss_year") == "2023 2024"
    expect by_year(reply, 1, "earned_premium") == "502.73 247.27"
    expect each_of(reply, "building_types.2.years", "loss_year") == "2024 2025"
    expect by_year(reply, 2, "earned_premium") == "0.02 0.03"
    expect summary(reply, "building_types.1.") == "0.00 on 750.00 is 0.0000"
    expect summary(reply, "building_types.2.") == "0.00 on 0.05 is 0.0000"
    expect other_views() == without_premiums
  })
}

fn unrated_in_2024(building_type: Str) -> Text {
  """
    \{"building_type":"{building_type}","growth_pattern":"borrowed","figures":{no_figures},"years":[],"unrated_years":[2024]}
    """
}

test "a year with claims and no premium, or with less than none, is named and adds nothing" {
  with_server(() => {
    load_insured_houses()
    load([
      refund_for(2022, "house", "100000"),
      refund_for(2025, "house", "20000"),
      refund_for(2024, "barn", "50"),
      report("M1", "mill", "2024-03-01", "900000"),
      premium_for(2024, "canceled", "70"),
      refund_for(2024, "canceled", "70"),
    ])

    reply = end_of_2025("/loss-ratios")
    expect reply.int_at("building_types.size") == 3
    expect reply.json_at("building_types.0.unrated_years") == "[2022]"
    expect by_year(reply, 0, "ordinary_cost") == "60000.00 60000.00 56842.11"
    expect by_year(reply, 0, "earned_premium") == "100000.00 100000.00 80000.00"
    expect summary(reply, "building_types.0.") == "176842.11 on 280000.00 is 0.6316"
    expect reply.json_at("figures") == reply.json_at("building_types.0.figures")
    expect reply.json_at("building_types.1") == unrated_in_2024("barn")
    expect reply.json_at("building_types.2") == unrated_in_2024("mill")
  })
}

test "a view covers the years that have ended, and uses no refund that was recorded later" {
  with_server(() => {
    load_insured_houses()
    at_first = end_of_2025("/loss-ratios").body
    load([premium_for(2026, "house", "100000")])
    expect post([refund_for(2023, "house", "40000")]).status() == 200
    expect end_of_2025("/loss-ratios").body == at_first

    for as_of in ["2026-06-30", "2026-12-30"] {
      reply = analyst().get("/loss-ratios?as_of={as_of}")
      expect each_of(reply, "building_types.0.years", "loss_year") == "2022 2023 2024 2025"
      expect reply.json_at("building_types.0.unrated_years") == "[]"
      expect reply.json_at("building_types.0.years.1.figures.earned_premium") == "100000.00"
      expect reply.json_at("building_types.0.years.3.figures.ordinary_cost") == "40000.00"
    }

    today = analyst().get("/loss-ratios")
    expect summary(today, "building_types.0.years.1.") == "60000.00 on 60000.00 is 1.0000"

    power_loss()
    start([])
    expect end_of_2025("/loss-ratios").body == at_first
      and analyst().get("/loss-ratios").body == today.body
  })
}

test "with no older claims to learn from, no cost or ratio is made up" {
  with_server(() => {
    load_house_premiums()
    load(List.filled_by(40, n => report("c{n}", "house", "2025-03-01", "1500")))
    load(List.filled_by(40, n => payment("c{n}", "e0", "2025-06-01", "1000")))

    reply = end_of_2025("/loss-ratios?from_year=1950")
    expect reply.json_at("figures") == reply.json_at("building_types.0.figures")
    expect reply.json_at("figures")
      == `{"earned_premium":400000.00,"ordinary_paid":40000.00,"ordinary_estimated":60000.00,`
        + `"ordinary_cost":null,"large_expected":0.00,"cost":null,"loss_ratio":null,`
        + `"ordinary_loss_ratio":null}`

    for figure in ["ordinary_cost", "cost", "loss_ratio", "ordinary_loss_ratio"] {
      expect by_year(reply, 0, figure) == "null null null null"
    }
  })
}

test "types are ranked by the ratio that's shown, with null last and ties by name" {
  with_server(() => {
    load_houses()
    for (name, paid) in [
      ("a", "0.50"),
      ("b", "1.50"),
      ("c", "2.50"),
      ("d", "2.51"),
      ("gain", "0"),
    ] {
      load([
        premium_for(2022, name, "10000"),
        report(name, name, "2022-03-01"),
        payment(name, "e0", "2022-06-01", paid),
      ])
    }

    load([recovery("gain", "e1", "2022-06-01", "1.50"), refund_for(2022, "back", "1")])
    reply = end_of_2025("/loss-ratios")
    expect each_of(reply, "building_types", "building_type")
      == `"d" "b" "c" "a" "gain" "back" "house"`
    expect each_of(reply, "building_types", "figures.loss_ratio")
      == "0.0003 0.0002 0.0002 0.0000 -0.0002 null null"
  })
}

test "a figure that's too large is null, and a total that fits isn't" {
  most = Money.units(Int.max_value())
  expect wide_sum([some(most), some(0.01)]) is none and wide_sum([some(1), none]) is none
  expect wide_sum([some(most), some(0.01), some(-0.01)]) == most

  figures = Figures.of(0.01, 0, 0, 1, most - 1)
  expect figures.cost == most and figures.loss_ratio is none and figures.ordinary_loss_ratio == 100
}

test "a premium that's sent three times at once is earned once, and views see whole batches" {
  with_server(() => {
    earned = simulate(only: [], () => tasks.map_index(3, n => {
      _ = post([
        premium_for(2025, "shop", "100"),
        premium("P{n}", "shop", "2024-07-01", "2025-06-30", "11"),
        refund("R{n}", "shop", "2025-01-01", "2025-01-01", "1"),
      ])

      analyst().get("/loss-ratios").json_at("figures.earned_premium")
    }))

    expect earned.all(total => total is "110.00" | "120.00" | "130.00")
    expect analyst().get("/loss-ratios").json_at("figures.earned_premium") == "130.00"
  })
}
