// Single writes that are sent again under their idempotency keys, each with the harm that it
// mustn't do. retry_every_route.tests repeats every kind of write, through generated events.
import server/scenarios { Reply, TestClient, day, wait }
import ./bureau {
  District, appoint, conflict_in, harvested, late_okara, log_in, missed, not_sown, restart, sign_up,
  with_server,
}

with scenarios

// This logs in again each time.
fn keyed(name: Str, key: Str) -> TestClient { log_in(name).with_header("idempotency-key", key) }

fn report_under(
  key: Str,
  okara: District,
  village: Str,
  report: Str,
  by: Str = "okara-farid",
) -> Reply {
  keyed(by, key).post("{okara.round}/villages/{village}/reports", report)
}

fn reports_of_a(okara: District) -> Int { okara.get("villages/a/reports").int_at("items.size") }

fn edition(okara: District, number: Int) -> Text {
  found = okara.get("editions/{number}")
  "{found.text_at("estimate.grade")} {found.json_at("estimate.kg_per_acre")}"
}

fn District.wait(edit self, time: Duration) {
  wait(time, jumps: 2)
  @log_in_again()
}

test "a late repeat of a voided result doesn't undo its correction" {
  with_server(() => {
    var okara = late_okara()
    okara.close()
    first = report_under("k1", okara, "a", harvested(10_000))
    expect first.json_at("kg_per_acre") == "10000.00"
    expect report_under("k2", okara, "a", harvested(1000)).status() == 201
    expect okara.void("a", 1).status() == 200

    for (time, restarts) in [(25h, false), (day * 89 - 25h, true)] {
      okara.wait(time)
      if restarts { restart() }
      repeat = report_under("k1", okara, "a", harvested(10_000))
      expect repeat.status() == 201 and repeat.body == first.body
      expect reports_of_a(okara) == 2
      expect okara.get("editions").int_at("items.size") == 3
      expect okara.get("estimate").json_at("kg_per_acre") == "1000.00"
    }
  })
}

test "a late repeat of a voided miss calls up no reserve" {
  with_server(() => {
    var okara = late_okara()
    expect report_under("k1", okara, "a", missed).status() == 201
    expect okara.void("a", 1).status() == 200
    expect okara.report("r", harvested(700)).status() == 201

    okara.wait(day * 3)
    expect report_under("k1", okara, "a", missed).status() == 201
    expect okara.get("villages/a").text_at("standing") == "active" and reports_of_a(okara) == 1
    reserve = okara.get("villages/r")
    expect reserve.text_at("standing") == "standby" and reserve.json_at("counts") == "false"
  })
}

test "a late repeat doesn't bring back an old window" {
  with_server(() => {
    var okara = late_okara()
    expect keyed("okara-sana", "k1").patch(okara.round, `{"window_days":2}`).status() == 200
    expect okara.statistician.patch(okara.round, `{"window_days":14}`).status() == 200

    okara.wait(day * 3)
    expect keyed("okara-sana", "k1").patch(okara.round, `{"window_days":2}`).status() == 200
    expect okara.statistician.get(okara.round).int_at("window_days") == 14
  })
}

test "a late repeat doesn't bring back a posting that has ended" {
  with_server(() => {
    var okara = late_okara()
    (sadia, id) = sign_up("sadia")
    posting = `{"role":"supervisor","districts":["okara"]}`
    expect keyed("admin", "k1").put("/staff/{id}", posting).status() == 204
    expect log_in("admin").delete("/staff/{id}").status() == 204

    okara.wait(day * 3)
    expect keyed("admin", "k1").put("/staff/{id}", posting).status() == 204
    expect sadia.get(okara.round).status() == 403
  })
}

test "an old key is refused for another request, but not from another account" {
  with_server(() => {
    var okara = late_okara()
    _ = appoint("faiza", "field", ["okara"])
    expect report_under("k1", okara, "a", harvested(900)).status() == 201

    okara.wait(day * 40)
    expect conflict_in(report_under("k1", okara, "a", harvested(950))) == "key_reused"
    expect report_under("k2", okara, "a", harvested(950)).status() == 201
    expect edition(okara, 2) == "provisional 950.00"
    expect report_under("k1", okara, "b", harvested(1200), by: "faiza").status() == 201
    expect edition(okara, 3) == "final 1050.00"
  })
}

test "a late repeat shows nothing to a sender who has moved to another district" {
  with_server(() => {
    var okara = late_okara()
    id = appoint("faiza", "field", ["okara"]).1
    expect report_under("k1", okara, "a", harvested(900), by: "faiza").status() == 201
    moved = log_in("admin").put("/staff/{id}", `{"role":"field","districts":["kasur"]}`)
    expect moved.status() == 204

    okara.wait(day * 10)
    repeat = report_under("k1", okara, "a", harvested(900), by: "faiza")
    expect conflict_in(repeat) == "already_done"
    expect ["چک", "canal", "900"].all(word => not repeat.body.contains(word))
    expect reports_of_a(okara) == 1
  })
}

test "the same posting again withholds a repeat's reply, and a report outlasts its sender's posting" {
  with_server(() => {
    okara = late_okara()
    (admin, id) = (log_in("admin"), appoint("faiza", "field", ["okara"]).1)
    expect report_under("k1", okara, "a", harvested(900), by: "faiza").status() == 201
    expect admin.put("/staff/{id}", `{"role":"field","districts":["okara"]}`).status() == 204
    expect conflict_in(report_under("k1", okara, "a", harvested(900), by: "faiza"))
      == "already_done"

    expect admin.delete("/staff/{id}").status() == 204
    refused = report_under("k2", okara, "b", harvested(1200), by: "faiza")
    expect refused.status() == 403 and refused.text_at("error") == "not_appointed"
    expect okara.get("villages/a").json_at("counts") == "true" and reports_of_a(okara) == 1
    expect okara.get("villages/a/reports").text_at("items.0.filed_by") == "faiza"
  })
}

test "a refused write runs again, until it succeeds" {
  with_server(() => {
    var okara = late_okara()
    expect okara.report("a", not_sown).status() == 201
    expect conflict_in(report_under("k1", okara, "a", harvested(900))) == "not_sown"

    okara.wait(day * 2)
    expect okara.report("a", `{"type":"sowing","sown_on":"2026-11-23","acres":600}`).status() == 201
    expect report_under("k1", okara, "a", harvested(900)).status() == 201
    expect okara.get("villages/a/reports").text_at("items.2.report.type") == "result"

    okara.wait(day * 10)
    expect report_under("k1", okara, "a", harvested(900)).status() == 201
    expect reports_of_a(okara) == 3
  })
}

test "a late repeat of a void gets its first reply" {
  with_server(() => {
    var okara = late_okara()
    expect okara.report("a", harvested(900)).status() == 201
    (path, reason) = ("{okara.round}/villages/a/reports/1/void", `{"reason":"Wrong village"}`)
    first = keyed("okara-saima", "k1").post(path, reason)

    okara.wait(day * 30)
    repeat = keyed("okara-saima", "k1").post(path, reason)
    expect repeat.status() == 200 and repeat.body == first.body
    expect conflict_in(keyed("okara-saima", "k2").post(path, reason)) == "already_voided"
  })
}
