// A write is sent again under its idempotency key, long after it was first sent.
import server/scenarios { Reply, TestClient, day, kill, start, wait }
import ./bureau {
  District, appoint, conflict_in, group_of, harvested, harvested_on, log_in, missed, sign_up,
  with_server,
}

with scenarios

// Opens a round with a window of 7 days, which closes in 30. Its one group has a threshold of 80%.
fn planned() -> District {
  statistician = appoint("sana", "statistician", []).0
  supervisor = appoint("saima", "supervisor", ["okara"]).0
  field = appoint("farid", "field", ["okara"]).0
  new = """
    \{"district":"okara","crop":"wheat","season":"rabi-2027",
      "window_days":7,"closes_on":"2027-03-31"}
    """
  round = "/rounds/{statistician.post("/rounds", new).text_at("id")}"
  canal = group_of(
    "canal",
    [harvested_on("2027-02-19", "a", 600), harvested_on("2027-02-19", "b", 400)],
    [harvested_on("2027-03-01", "r", 300)],
  )
  expect statistician.post("{round}/groups", canal).status() == 201
  District { statistician, supervisor, field, round }
}

// This logs in again each time.
fn keyed(name: Str, key: Str) -> TestClient { log_in(name).with_header("idempotency-key", key) }

fn send(okara: District, key: Str, village: Str, report: Str, by: Str = "farid") -> Reply {
  keyed(by, key).post("{okara.round}/villages/{village}/reports", report)
}

fn get(okara: District, path: Str) -> Reply { log_in("saima").get("{okara.round}/{path}") }

fn reports_of_a(okara: District) -> Int { get(okara, "villages/a/reports").int_at("items.size") }

fn edition(okara: District, number: Int) -> Text {
  found = get(okara, "editions/{number}")
  "{found.text_at("estimate.grade")} {found.json_at("estimate.kg_per_acre")}"
}

fn pass(time: Duration) { wait(time, jumps: 2) }

fn restart() {
  kill()
  start([])
}

test "a late repeat of a voided result doesn't undo its correction" {
  with_server(() => {
    okara = planned()
    expect okara.statistician.post("{okara.round}/close", "").status() == 200
    first = send(okara, "k1", "a", harvested(10_000))
    expect first.json_at("kg_per_acre") == "10000.00"
    expect send(okara, "k2", "a", harvested(1000)).status() == 201
    expect okara.void("a", 1).status() == 200

    for (time, restarts) in [(25h, false), (day * 89 - 25h, true)] {
      pass(time)
      if restarts { restart() }
      repeat = send(okara, "k1", "a", harvested(10_000))
      expect repeat.status() == 201 and repeat.body == first.body
      expect reports_of_a(okara) == 2
      expect get(okara, "editions").int_at("items.size") == 3
      expect get(okara, "estimate").json_at("kg_per_acre") == "1000.00"
    }
  })
}

test "a late repeat of a voided miss calls up no reserve" {
  with_server(() => {
    okara = planned()
    expect send(okara, "k1", "a", missed).status() == 201
    expect okara.void("a", 1).status() == 200
    expect okara.report("r", harvested(700)).status() == 201

    pass(day * 3)
    expect send(okara, "k1", "a", missed).status() == 201
    expect get(okara, "villages/a").text_at("standing") == "active" and reports_of_a(okara) == 1
    reserve = get(okara, "villages/r")
    expect reserve.text_at("standing") == "standby" and reserve.json_at("counts") == "false"
  })
}

test "a late repeat doesn't bring back an old window" {
  with_server(() => {
    okara = planned()
    expect keyed("sana", "k1").patch(okara.round, `{"window_days":2}`).status() == 200
    expect okara.statistician.patch(okara.round, `{"window_days":14}`).status() == 200

    pass(day * 3)
    expect keyed("sana", "k1").patch(okara.round, `{"window_days":2}`).status() == 200
    expect okara.statistician.get(okara.round).int_at("window_days") == 14
  })
}

test "a late repeat doesn't bring back a posting that has ended" {
  with_server(() => {
    okara = planned()
    (sadia, id) = sign_up("sadia")
    posting = `{"role":"supervisor","districts":["okara"]}`
    expect keyed("admin", "k1").put("/staff/{id}", posting).status() == 204
    expect log_in("admin").delete("/staff/{id}").status() == 204

    pass(day * 3)
    expect keyed("admin", "k1").put("/staff/{id}", posting).status() == 204
    expect sadia.get(okara.round).status() == 403
  })
}

test "an old key is refused for another request, but not from another account" {
  with_server(() => {
    okara = planned()
    _ = appoint("faiza", "field", ["okara"])
    expect send(okara, "k1", "a", harvested(900)).status() == 201

    pass(day * 40)
    expect conflict_in(send(okara, "k1", "a", harvested(950))) == "key_reused"
    expect send(okara, "k2", "a", harvested(950)).status() == 201
    expect edition(okara, 2) == "provisional 950.00"
    expect send(okara, "k1", "b", harvested(1200), by: "faiza").status() == 201
    expect edition(okara, 3) == "final 1050.00"
  })
}

test "a late repeat shows nothing to a sender who has moved to another district" {
  with_server(() => {
    okara = planned()
    id = appoint("faiza", "field", ["okara"]).1
    expect send(okara, "k1", "a", harvested(900), by: "faiza").status() == 201
    moved = log_in("admin").put("/staff/{id}", `{"role":"field","districts":["kasur"]}`)
    expect moved.status() == 204

    pass(day * 10)
    repeat = send(okara, "k1", "a", harvested(900), by: "faiza")
    expect conflict_in(repeat) == "already_done"
    expect ["چک", "canal", "900"].all(word => not repeat.body.contains(word))
    expect reports_of_a(okara) == 1
  })
}

test "a refused write runs again, until it succeeds" {
  with_server(() => {
    okara = planned()
    expect okara.report("a", `{"type":"not_sown"}`).status() == 201
    expect conflict_in(send(okara, "k1", "a", harvested(900))) == "not_sown"

    pass(day * 2)
    expect okara.report("a", `{"type":"sowing","sown_on":"2026-11-23","acres":600}`).status() == 201
    expect send(okara, "k1", "a", harvested(900)).status() == 201
    expect get(okara, "villages/a/reports").text_at("items.2.report.type") == "result"

    pass(day * 10)
    expect send(okara, "k1", "a", harvested(900)).status() == 201
    expect reports_of_a(okara) == 3
  })
}

test "a late repeat of a void gets its first reply" {
  with_server(() => {
    okara = planned()
    expect okara.report("a", harvested(900)).status() == 201
    (path, reason) = ("{okara.round}/villages/a/reports/1/void", `{"reason":"Wrong village"}`)
    first = keyed("saima", "k1").post(path, reason)

    pass(day * 30)
    repeat = keyed("saima", "k1").post(path, reason)
    expect repeat.status() == 200 and repeat.body == first.body
    expect conflict_in(keyed("saima", "k2").post(path, reason)) == "already_voided"
  })
}
