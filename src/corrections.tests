import tasks
import server/scenarios { Reply, day, kill, move_clock, power_loss, start }
import ./scenes {
  analyst, correction, each_of, end_of_2025, estimate, expect_refusal, load, load_houses_and_shop,
  payment, post, post_history, receipt_or_code, recovery, report, with_server,
}

with scenarios

// The shop's claim S was reported as a house's.
fn with_misfiled_shop(scene: fn()) {
  with_server(() => {
    load_houses_and_shop(reported_as: "house")
    scene()
  })
}

fn send(postings: [Text]) -> Reply { post_history("2025-12-31", postings) }

test "a correction survives a crash, and isn't recorded twice" {
  with_misfiled_shop(() => {
    postings = [correction("S", "3", "shop", "2024-03-01")]
    expect send(postings).body == `{"recorded":1,"repeated":0}`
    kill()
    start([])
    expect post(postings).body == `{"recorded":0,"repeated":1}`
  })
}

test "a correction shares its own claim's entry ids, even if it changes nothing" {
  with_misfiled_shop(() => {
    expect send([correction("S", "3", "house", "2024-03-01")]).int_at("recorded") == 1
    others = [
      correction("S", "3", "shop", "2024-03-01"),
      correction("S", "3", "house", "2024-03-02"),
      payment("S", "3", "2025-06-01", "1"),
    ]

    for other in others { expect_refusal(send([other]), 409, "id_taken") }
    elsewhere = [
      correction("house-2022-0", "3", "shop", "2022-03-01"),
      payment("house-2022-1", "3", "2025-06-01", "1"),
    ]

    expect send(elsewhere).int_at("recorded") == 2
  })
}

test "a correction that doesn't fit is refused, and nothing else in its batch is saved" {
  with_misfiled_shop(() => {
    good = [report("N", "house", "2025-03-01"), correction("N", "1", "shop", "2025-12-31")]
    refused = [
      (correction("never", "3", "shop", "2024-03-01"), 422, "unknown_claim"),
      (correction("S", "e0", "shop", "2024-03-01"), 409, "id_taken"),
      (correction("N", "2", "shop", "2026-01-01"), 422, "dated_in_future"),
      (correction("S", "3", "shop", "2026-01-01"), 422, "dated_in_future"),
      (correction("S", "3", "shop", "2024-06-02"), 422, "dated_before_loss"),
    ]

    for (posting, status, code) in refused {
      reply = send([good[0], good[1], posting])
      expect_refusal(reply, status, code)
      expect reply.text_at("field") == "postings[2]"
    }

    malformed: List<Text> = [
      correction("S", "3", "shop", "1949-12-31"),
      correction("S", "3", "Shop", "2024-03-01"),
      correction("S", "", "shop", "2024-03-01"),
      `{"type":"correction","claim_id":"S","id":"3","loss_date":"2024-03-01"}`,
      `{"type":"correction","claim_id":"S","id":"3","building_type":"shop"}`,
      `{"type":"correction","claim_id":"S","building_type":"shop","loss_date":"2024-03-01"}`,
    ]

    for posting in malformed { expect send([good[0], good[1], posting]).status() == 400 }
    expect send(good).body == `{"recorded":2,"repeated":0}`
  })
}

test "a type that a correction named counts toward the 500, even once it has no claims" {
  with_misfiled_shop(() => {
    load(List.filled_by(498, n => correction("S", "k{n}", "type-{n}", "2024-03-01")))
    good = correction("S", "3", "shop", "2024-03-01")
    for posting in [correction("S", "4", "barn", "2024-03-01"), report("N", "barn", "2025-03-01")] {
      expect_refusal(send([good, posting]), 422, "too_many_types")
    }

    expect send([good, correction("S", "4", "type-7", "2024-03-01")]).int_at("recorded") == 2
  })
}

test "corrections are loaded in order of their days" {
  with_misfiled_shop(() => {
    postings = [correction("S", "3", "shop", "2024-03-01")]
    expect_refusal(post_history("2025-12-30", postings), 409, "history_out_of_order")
    expect post_history("2026-01-02", postings).int_at("recorded") == 1
    expect_refusal(send([payment("S", "4", "2025-06-01", "1")]), 409, "history_out_of_order")
  })
}

fn expect_ranking(building_types: Str, loss_ratios: Str) {
  reply = end_of_2025("/loss-ratios")
  expect each_of(reply, "building_types", "building_type") == building_types
  expect each_of(reply, "building_types", "figures.loss_ratio") == loss_ratios
}

fn expect_s_is_shop() {
  expect_ranking(`"shop" "house"`, "0.6750 0.6000")

  projection = end_of_2025("/projection")
  expect each_of(projection, "building_types", "building_type") == `"house" "shop"`
  expect each_of(projection, "building_types", "costs.final_cost") == "240000.00 18000.00"

  reply = end_of_2025("/claims/S")
  expect reply.text_at("building_type") == "shop" and reply.text_at("loss_date") == "2024-03-01"
  expect reply.json_at("paid") == "18000.00" and reply.json_at("estimate") == "18000.00"
}

test "a corrected claim takes its money to its new type" {
  with_misfiled_shop(() => {
    expect_ranking(`"house" "shop"`, "0.6491 0.0000")
    load([correction("S", "3", "shop", "2024-03-01")])
    expect_s_is_shop()
  })
}

test "a corrected claim takes its money to its new loss year" {
  with_misfiled_shop(() => {
    load([correction("S", "3", "shop", "2023-11-15")])
    expect end_of_2025("/triangle?building_type=shop").json_at("rows")
      == `[{"loss_year":2023,"paid":[0.00,12000.00,18000.00]},`
        + `{"loss_year":2024,"paid":[0.00,0.00]},{"loss_year":2025,"paid":[0.00]}]`

    expect_ranking(`"shop" "house"`, "0.7047 0.6000")
    expect end_of_2025("/claims/S").text_at("loss_date") == "2023-11-15"
    expect end_of_2025("/triangle?building_type=house").json_at("latest_total") == "220000.00"
  })
}

test "a corrected large loss is listed once, and the type that it left isn't listed" {
  with_misfiled_shop(() => {
    load([
      report("FIRE", "barn", "2023-03-01", "800000"),
      correction("FIRE", "1", "shop", "2024-03-01"),
    ])

    projection = end_of_2025("/projection")
    expect each_of(projection, "building_types", "building_type") == `"house" "shop"`
    expect each_of(projection, "building_types", "costs.large_claims") == "0 1"
    expect projection.body.count("FIRE") == 1
    expect projection.text_at("building_types.1.large_losses.0.claim_id") == "FIRE"
    expect projection.text_at("building_types.1.large_losses.0.loss_date") == "2024-03-01"
    expect_ranking(`"shop" "house"`, "26.6667 0.6491")
  })
}

test "the correction that arrived last counts, even if an earlier one is sent again" {
  with_misfiled_shop(() => {
    first = correction("S", "z", "barn", "2024-02-01")
    load([first, correction("S", "a", "shop", "2024-03-01")])
    expect_s_is_shop()

    expect send([first]).body == `{"recorded":0,"repeated":1}`
    expect_refusal(send([correction("S", "z", "mill", "2024-02-01")]), 409, "id_taken")
    expect_s_is_shop()
  })
}

test "after a correction, only the report as it was first sent is a repeat, and it undoes nothing" {
  with_misfiled_shop(() => {
    load([correction("S", "3", "shop", "2024-03-01")])
    expect send([report("S", "house", "2024-03-01", "18000")]).int_at("repeated") == 1
    expect_refusal(send([report("S", "shop", "2024-03-01", "18000")]), 409, "id_taken")
    expect_s_is_shop()
  })
}

fn expect_s_is_shop_today() {
  expect analyst().get("/claims/S").text_at("building_type") == "shop"
  expect analyst().get("/triangle?building_type=shop").json_at("latest_total") == "18000.00"
  expect_refusal(send([correction("S", "4", "barn", "2024-03-01")]), 409, "history_closed")
}

test "a live correction shows today and closes history, even across a restart" {
  with_misfiled_shop(() => {
    expect post([correction("S", "3", "shop", "2024-03-01")]).status() == 200
    expect_s_is_shop_today()
    kill()
    start([])
    expect_s_is_shop_today()
  })
}

fn replies_as_of(date: Str) -> List<Text> {
  ["/triangle", "/projection", "/loss-ratios", "/claims/S"].map(path => {
    copy analyst().get("{path}?as_of={date}").body
  })
}

test "a correction changes no view of an earlier day" {
  with_misfiled_shop(() => {
    as_reported = replies_as_of("2027-02-28")
    expect post([correction("S", "3", "shop", "2023-11-15")]).status() == 200
    as_first_corrected = replies_as_of("2027-03-01")

    move_clock(day)
    expect post([correction("S", "4", "barn", "2022-01-01")]).status() == 200
    expect analyst().get("/claims/S").text_at("building_type") == "barn"
    expect replies_as_of("2027-03-01") == as_first_corrected
    expect replies_as_of("2027-02-28") == as_reported
  })
}

test "a loss may be moved to a day after its report was recorded" {
  with_misfiled_shop(() => {
    load([report("N", "shop", "2025-03-01")])
    expect post([correction("N", "1", "shop", "2027-03-01")]).status() == 200
    expect analyst().get("/triangle?building_type=shop").json_at("rows")
      == `[{"loss_year":2027,"paid":[0.00]}]`

    expect end_of_2025("/claims/N").text_at("loss_date") == "2025-03-01"
  })
}

test "an earlier loss date lets in the payments that were shut out" {
  with_misfiled_shop(() => {
    early = payment("S", "3", "2024-01-10", "100")
    expect_refusal(send([early]), 422, "dated_before_loss")
    expect send([correction("S", "4", "house", "2024-01-05"), early]).int_at("recorded") == 2
    expect end_of_2025("/claims/S").json_at("paid") == "18100.00"

    // That payment now keeps the loss from being moved back.
    expect_refusal(send([correction("S", "5", "house", "2024-03-01")]), 422, "dated_before_loss")
  })
}

test "a later loss date shuts out the entries before it" {
  with_misfiled_shop(() => {
    load([correction("S", "3", "house", "2024-06-01")])
    expect_refusal(send([payment("S", "4", "2024-05-31", "1")]), 422, "dated_before_loss")
    expect send([payment("S", "4", "2024-06-01", "1")]).int_at("recorded") == 1
  })
}

test "a loss can't be moved past an entry of any kind, even within a batch" {
  with_misfiled_shop(() => {
    entries = [
      payment("S", "9", "2024-04-01", "0"),
      recovery("S", "9", "2024-04-01", "1"),
      estimate("S", "9", "2024-04-01", "1"),
    ]

    for entry in entries {
      reply = send([entry, correction("S", "3", "shop", "2024-04-02")])
      expect_refusal(reply, 422, "dated_before_loss")
      expect reply.text_at("field") == "postings[1]"
      expect reply.text_at("message").contains("its claim has an entry")
    }
  })
}

test "a correction is still a repeat once its date no longer fits" {
  with_misfiled_shop(() => {
    postings = [
      correction("S", "3", "shop", "2024-05-01"),
      correction("S", "4", "shop", "2024-01-01"),
      payment("S", "5", "2024-01-01", "1"),
    ]

    load(postings)
    expect post(postings).body == `{"recorded":0,"repeated":3}`
    expect analyst().get("/claims/S").text_at("loss_date") == "2024-01-01"
  })
}

test "of a payment and a correction that race, and can't both stand, just one is recorded" {
  with_server(() => {
    _ = post([report("c1", "house", "2026-05-01")])
    rivals = [payment("c1", "1", "2026-06-01", "10"), correction("c1", "2", "shop", "2026-07-01")]
    statuses = simulate(only: [], () => tasks.map_index(2, n => post([rivals[n]]).status()))

    reply = analyst().get("/claims/c1")
    expect (statuses, "{reply.text_at("loss_date")} {reply.json_at("paid")}") is (
      [200, 422],
      "2026-05-01 10.00",
    ) | ([422, 200], "2026-07-01 0.00")
  })
}

test "a projection that's read during corrections has the claim once, as one of them left it" {
  with_server(() => {
    _ = post([report("c1", "house", "2026-05-01"), payment("c1", "1", "2026-06-01", "10")])
    _ = simulate(only: [], () => tasks.map_index(3, n => {
      _ = post([correction("c1", "k{n}", "type-{2020 + n}", "{2020 + n}-05-01")])
      reply = analyst().get("/projection")
      year = reply.json_at("building_types.0.years.0.loss_year")
      expect each_of(reply, "building_types", "building_type") == "\"type-{year}\""
      expect each_of(reply, "building_types", "costs.ordinary_paid") == "10.00"
      expect each_of(reply, "building_types", "years.size") == "1"
    }))
  })
}

// With so few values, postings often share an id, repeat one another, or clash over a date. One
// claim's id begins with the other's.
type ClaimName = a | ab
type PostingName = w | x | y | z
type TypeName = house | shop
type Year = Int where 2023 <= it <= 2025

// It's a correction if it has a type, and otherwise a payment of 1.
data Sent { claim_name: ClaimName, id: PostingName, building_type: TypeName?, year: Year }
data Kept { sent: Sent, day_number: Int }

type Sents = List<Sent> where 1 <= it.size <= 3
type Action = send(Sents) | next_day | cut_power
type Actions = List<Action> where it.size <= 12

fn Sent.text(self) -> Text {
  date = "{@year}-06-01"
  building_type = @building_type else return payment(@claim_name.name, @id.name, date, "1")
  correction(@claim_name.name, @id.name, building_type.name, date)
}

type Model { kept: List<Kept> = [], day_number: Int = 1 }

fn Model.known(self, claim_name: ClaimName, day_number: Int) -> List<Sent> {
  @kept
    .filter(kept => kept.sent.claim_name == claim_name and kept.day_number <= day_number)
    .map(kept => kept.sent)
}

fn filed_as(known: [Sent]) -> (TypeName, Int) {
  last = known.last_where(sent => sent.building_type is not none)
  (last?.building_type else :house, last?.year else 2024)
}

// Returns the receipt that a batch should get, or the code of its refusal.
fn Model.send(edit self, batch: [Sent]) -> Text {
  var after = copy self
  for sent in batch {
    known = after.known(sent.claim_name, @day_number)
    if known.has(sent) { continue }
    if known.any(other => other.id == sent.id) { return "id_taken" }

    all = known + [sent]
    (_, loss_year) = filed_as(all)
    if all.any(other => other.building_type is none and other.year < loss_year) {
      return "dated_before_loss"
    }

    after.kept.push(Kept { sent, day_number: @day_number })
  }

  added = after.kept.size - @kept.size
  @kept = after.kept
  "\{\"recorded\":{added},\"repeated\":{batch.size - added}}"
}

fn Model.expect_view_of(self, day_number: Int) {
  for claim_name in ClaimName.all {
    known = @known(claim_name, day_number)
    (building_type, year) = filed_as(known)
    reply = analyst().get("/claims/{claim_name.name}?as_of=2027-03-{day_number.zero_pad(2)}")
    expect reply.text_at("building_type") == building_type.name
    expect reply.text_at("loss_date") == "{year}-06-01"
    expect reply.json_at("paid") == "{known.count(sent => sent.building_type is none)}.00"
  }
}

test "receipts and each day's claims agree with a plain list of postings" (actions: Actions) {
  with_server(() => {
    load(ClaimName.all.map(claim_name => report(claim_name.name, "house", "2024-06-01")))
    var model = Model {}
    for action in actions {
      match action {
        :send(batch) => {
          reply = post(batch.map(sent => sent.text()))
          expect receipt_or_code(reply) == model.send(batch)
        }
        :next_day => {
          move_clock(day)
          model.day_number += 1
        }
        :cut_power => {
          power_loss()
          start([])
        }
      }
    }

    for day_number in 1..=model.day_number { model.expect_view_of(day_number) }
  })
}
