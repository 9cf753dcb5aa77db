import server/scenarios { Reply, kill, start }
import ./scenes {
  correction, load, load_houses, payment, post, post_history, premium_for, report, with_server,
}

with scenarios

// The houses and their premiums, three years of premium for shops, and a shop's claim that was
// reported as a house's.
fn with_misfiled_shop(scene: fn()) {
  with_server(() => {
    load_houses()
    load(List.filled_by(4, n => premium_for(2022 + n, "house", "100000")))
    load(List.filled_by(3, n => premium_for(2023 + n, "shop", "10000")))
    load([
      report("S", "house", "2024-03-01", "18000"),
      payment("S", "1", "2024-06-01", "12000"),
      payment("S", "2", "2025-06-01", "6000"),
    ])

    scene()
  })
}

fn send(postings: [Text]) -> Reply { post_history("2025-12-31", postings) }

fn expect_refusal(reply: Reply, status: Int, code: Str) {
  expect reply.status() == status and reply.text_at("error") == code
}

test "a correction survives a crash, and isn't recorded twice" {
  with_misfiled_shop(() => {
    postings = [correction("S", "3", "shop", "2024-03-01")]
    expect send(postings).body == `{"recorded":1,"repeated":0}`
    kill()
    start([])
    expect post(postings).body == `{"recorded":0,"repeated":1}`
  })
}

test "a correction shares its own claim's entry ids, even if it changes nothing" {
  with_misfiled_shop(() => {
    expect send([correction("S", "3", "house", "2024-03-01")]).int_at("recorded") == 1
    others = [
      correction("S", "3", "shop", "2024-03-01"),
      correction("S", "3", "house", "2024-03-02"),
      payment("S", "3", "2025-06-01", "1"),
    ]

    for other in others { expect_refusal(send([other]), 409, "id_taken") }
    elsewhere = [
      correction("house-2022-0", "3", "shop", "2022-03-01"),
      payment("house-2022-1", "3", "2025-06-01", "1"),
    ]

    expect send(elsewhere).int_at("recorded") == 2
  })
}

test "a correction that doesn't fit is refused, and nothing else in its batch is saved" {
  with_misfiled_shop(() => {
    good = [report("N", "house", "2025-03-01"), correction("N", "1", "shop", "2025-12-31")]
    refused = [
      (correction("never", "3", "shop", "2024-03-01"), 422, "unknown_claim"),
      (correction("S", "1", "shop", "2024-03-01"), 409, "id_taken"),
      (correction("N", "2", "shop", "2026-01-01"), 422, "dated_in_future"),
    ]

    for (posting, status, code) in refused {
      reply = send([good[0], good[1], posting])
      expect_refusal(reply, status, code)
      expect reply.text_at("field") == "postings[2]"
    }

    malformed: List<Text> = [
      correction("S", "3", "shop", "1949-12-31"),
      correction("S", "3", "Shop", "2024-03-01"),
      correction("S", "", "shop", "2024-03-01"),
      `{"type":"correction","claim_id":"S","id":"3","loss_date":"2024-03-01"}`,
      `{"type":"correction","claim_id":"S","id":"3","building_type":"shop"}`,
      `{"type":"correction","claim_id":"S","building_type":"shop","loss_date":"2024-03-01"}`,
    ]

    for posting in malformed { expect send([good[0], good[1], posting]).status() == 400 }
    expect send(good).body == `{"recorded":2,"repeated":0}`
  })
}

test "a type that a correction named counts toward the 500, even once it has no claims" {
  with_misfiled_shop(() => {
    load(List.filled_by(498, n => correction("S", "k{n}", "type-{n}", "2024-03-01")))
    good = correction("S", "3", "shop", "2024-03-01")
    for posting in [correction("S", "4", "barn", "2024-03-01"), report("N", "barn", "2025-03-01")] {
      expect_refusal(send([good, posting]), 422, "too_many_types")
    }

    expect send([good, correction("S", "4", "type-7", "2024-03-01")]).int_at("recorded") == 2
  })
}

test "corrections are loaded in order of their days" {
  with_misfiled_shop(() => {
    postings = [correction("S", "3", "shop", "2024-03-01")]
    expect_refusal(post_history("2025-12-30", postings), 409, "history_out_of_order")
    expect post_history("2026-01-02", postings).int_at("recorded") == 1
    expect_refusal(send([payment("S", "4", "2025-06-01", "1")]), 409, "history_out_of_order")
  })
}
