// Helpers for the tests that run the whole server. It starts on 2027-03-01, at 14:00 in Pakistan.
import json
import server/scenarios { Reply, TestClient, anonymous, as_user }
import ./main

pub fn with_server(scene: fn()) {
  scenarios.run(main.main, settings: ["ADMIN_NAME=admin", "ADMIN_PASSWORD=admin passphrase"], scene)
}

pub fn log_in(name: Str) -> TestClient {
  reply = anonymous().post("/login", "name={name}&password={name}+passphrase", :form)
  as_user(name).with_login(reply)
}

// Returns the new member's client and id.
pub fn sign_up(name: Str) -> (TestClient, Text) {
  reply = anonymous().post("/join", "name={name}&password={name}+passphrase", :form)
  (as_user(name).with_login(reply), reply.text_at("id"))
}

// Returns the new member's client and id.
pub fn appoint(name: Str, role: Str, districts: List<Text>) -> (TestClient, Text) {
  (client, id) = sign_up(name)
  posting = json.object().put("role", role).put("districts", districts).finish()
  expect log_in("admin").put("/staff/{id}", posting).status() == 204
  (client, id)
}

pub fn wheat_round(district: Str) -> Text {
  `{"district":"DISTRICT","crop":"wheat","season":"rabi-2027","window_days":3,"closes_on":"2027-03-10"}`.replace(
    "DISTRICT",
    district,
  )
}

// A district's staff, and the path of its round.
pub data District {
  statistician: TestClient,
  supervisor: TestClient,
  field: TestClient,
  round: Text,
}

// Opens a round with a window of 3 days, which closes on 10 March. It has two groups.
pub fn set_up(district: Str) -> District {
  statistician = appoint("{district}-sana", "statistician", []).0
  supervisor = appoint("{district}-saima", "supervisor", [district]).0
  field = appoint("{district}-farid", "field", [district]).0
  round = "/rounds/{statistician.post("/rounds", wheat_round(district)).text_at("id")}"
  canal = group_of(
    "canal",
    [listing("a", 500), listing("b", 300), listing("c", 200)],
    [listing("r1", 10)],
  )
  barani = group_of("barani", [listing("x", 90), listing("y", 10)], [])
  for group in [canal, barani] {
    expect statistician.post("{round}/groups", group).status() == 201
  }

  District { statistician, supervisor, field, round }
}

// A village whose harvest is on 2 March.
pub fn listing(code: Str, acres: Int) -> Text {
  json.object()
    .put("code", code)
    .put("name", "چک {code}")
    .put("acres", acres)
    .put("harvest_on", "2027-03-02")
    .finish()
}

pub fn harvested_on(day: Str, code: Str, acres: Int) -> Text {
  listing(code, acres).replace("2027-03-02", day)
}

pub fn group_of(code: Str, sampled: [Text], reserves: [Text], threshold: Int = 80) -> Text {
  """
    \{"code":"{code}","threshold_percent":{threshold},
      "sampled":[{sampled.join(",")}],"reserves":[{reserves.join(",")}]}
    """
}

pub fn District.report(self, village: Str, report: Str) -> Reply {
  @field.post("{@round}/villages/{village}/reports", report)
}

pub fn District.void(self, village: Str, number: Int) -> Reply {
  @supervisor.post(
    "{@round}/villages/{village}/reports/{number}/void",
    `{"reason":"Wrong village"}`,
  )
}

pub fn conflict_in(reply: Reply) -> Text {
  expect reply.status() == 409
  reply.text_at("error")
}

pub const missed = `{"type":"missed"}`

pub fn harvested(kg_per_acre: Int, on: Str = "2027-03-01") -> Text {
  json.object().put("type", "result").put("harvest_on", on).put("kg_per_acre", kg_per_acre).finish()
}
