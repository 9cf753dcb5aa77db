import server/scenarios { anonymous, kill, start }
import ./scenes { analyst, batch, post, report, with_server }

with scenarios

test "a report survives a crash, and isn't recorded twice" {
  with_server(() => {
    expect post([report("c1", "office", "2026-05-01")]).body == `{"recorded":1,"repeated":0}`
    kill()
    start([])
    expect post([report("c1", "office", "2026-05-01")]).body == `{"recorded":0,"repeated":1}`
  })
}

test "a different report can't take a claim's id" {
  with_server(() => {
    _ = post([report("c1", "office", "2026-05-01", "10")])
    reply = post([
      each(
        report("c1", "shop", "2026-05-01", "10"),
        report("c1", "office", "2026-05-02", "10"),
        report("c1", "office", "2026-05-01", "10.01"),
      ),
    ])

    expect reply.status() == 409 and reply.text_at("error") == "id_taken"
  })
}

test "a refusal names its posting, and saves none of the batch" {
  with_server(() => {
    good = report("c1", "office", "2027-03-01")
    reply = post([good, report("c2", "office", "2027-03-02")])
    expect reply.status() == 422 and reply.text_at("error") == "dated_in_future"
    expect reply.text_at("field") == "postings[1]"
    expect post([good]).int_at("recorded") == 1
  })
}

test "a malformed report is refused" {
  with_server(() => {
    malformed = [
      report("", "office", "2026-05-01"),
      report("c 1", "office", "2026-05-01"),
      report("c1", "Office", "2026-05-01"),
      report("c1", "office", "0226-05-01"),
      report("c1", "office", "2026-02-29"),
      report("c1", "office", "2026-05-01", "-1"),
      report("c1", "office", "2026-05-01", "0.005"),
      report("c1", "office", "2026-05-01", "1000000000.01"),
    ]

    for posting in malformed { expect post([posting]).status() == 400 }
    expect post([]).status() == 400
  })
}

test "only the claims system can post" {
  with_server(() => {
    body = batch([report("c1", "office", "2026-05-01")])
    expect anonymous().post("/postings", body).status() == 401
    forger = anonymous().with_header("authorization", "Bearer [REDACTED]")
    expect forger.post("/postings", body).status() == 401
    expect analyst().post("/postings", body).status() == 403
  })
}
