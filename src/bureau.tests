// Helpers for the tests that run the whole server. It starts on 2027-03-01, at 14:00 in Pakistan.
import json
import server/scenarios { Reply, TestClient, anonymous, as_user, kill, start }
import ./main

pub const ten_days_ago = "2027-02-19"
pub const today = "2027-03-01"
pub const tomorrow = "2027-03-02"
pub const in_five_days = "2027-03-06"

// ## The server and its accounts

pub fn with_server(scene: fn()) {
  scenarios.run(main.main, settings: ["ADMIN_NAME=admin", "ADMIN_PASSWORD=admin passphrase"], scene)
}

// Kills the server, and starts it again on the same data.
pub fn restart() {
  kill()
  start([])
}

pub fn log_in(name: Str) -> TestClient {
  reply = anonymous().post("/login", "name={name}&password={name}+passphrase", :form)
  as_user(name).with_login(reply)
}

// Returns the new member's client and id.
pub fn sign_up(name: Str) -> (TestClient, Text) {
  reply = anonymous().post("/join", "name={name}&password={name}+passphrase", :form)
  (as_user(name).with_login(reply), reply.text_at("id"))
}

// Returns the new member's client and id.
pub fn appoint(name: Str, role: Str, districts: List<Text>) -> (TestClient, Text) {
  (client, id) = sign_up(name)
  posting = json.object().put("role", role).put("districts", districts).finish()
  expect log_in("admin").put("/staff/{id}", posting).status() == 204
  (client, id)
}

pub fn conflict_in(reply: Reply) -> Text {
  expect reply.status() == 409
  reply.text_at("error")
}

// ## The bodies of requests

pub fn round_of(
  district: Str,
  crop: Str = "wheat",
  season: Str = "rabi-2027",
  window_days: Int = 3,
  closes_on: Str = "2027-03-10",
) -> Text {
  json.object()
    .put("district", district)
    .put("crop", crop)
    .put("season", season)
    .put("window_days", window_days)
    .put("closes_on", closes_on)
    .finish()
}

pub fn group_of(code: Str, sampled: [Text], reserves: [Text], threshold: Int = 80) -> Text {
  """
    \{"code":"{code}","threshold_percent":{threshold},
      "sampled":[{sampled.join(",")}],"reserves":[{reserves.join(",")}]}
    """
}

pub fn listing(code: Str, acres: Int, harvest_on: Str = tomorrow) -> Text {
  json.object()
    .put("code", code)
    .put("name", "چک {code}")
    .put("acres", acres)
    .put("harvest_on", harvest_on)
    .finish()
}

pub const missed = `{"type":"missed"}`
pub const not_sown = `{"type":"not_sown"}`

// A report of a result.
pub fn harvested(kg_per_acre: Int, on: Str = today) -> Text {
  json.object().put("type", "result").put("harvest_on", on).put("kg_per_acre", kg_per_acre).finish()
}

// ## A district's round

// A district's staff, and the path of its round.
pub data District {
  statistician: TestClient,
  supervisor: TestClient,
  field: TestClient,
  round: Text,
}

// Appoints the district's staff, and opens this round with these groups.
pub fn District.new(district: Str, round: Str, groups: [Text]) -> District {
  statistician = appoint("{district}-sana", "statistician", []).0
  supervisor = appoint("{district}-saima", "supervisor", [district]).0
  field = appoint("{district}-farid", "field", [district]).0
  District { statistician, supervisor, field, round: "" }.with_round(round, groups)
}

// Opens another round, which has the same staff.
pub fn District.with_round(self, round: Str, groups: [Text]) -> District {
  opened = District {
    ..self,
    round: "/rounds/{@statistician.post("/rounds", round).text_at("id")}",
  }

  for group in groups { opened.add_group(group) }
  opened
}

pub fn District.add_group(self, group: Str) {
  expect @statistician.post("{@round}/groups", group).status() == 201
}

pub fn District.close(self) {
  expect @statistician.post("{@round}/close", "").status() == 200
}

// The supervisor asks for this path under the round's.
pub fn District.get(self, path: Str) -> Reply { @supervisor.get("{@round}/{path}") }

pub fn District.report(self, village: Str, report: Str) -> Reply {
  @field.post("{@round}/villages/{village}/reports", report)
}

// Reports each of these for the village, and expects each to be accepted.
pub fn District.file(self, village: Str, reports: List<Text>) {
  for report in reports { expect @report(village, report).status() == 201 }
}

pub fn District.void(self, village: Str, number: Int) -> Reply {
  @supervisor.post(
    "{@round}/villages/{village}/reports/{number}/void",
    `{"reason":"Wrong village"}`,
  )
}

// A session may not last through a long wait.
pub fn District.log_in_again(edit self) {
  @statistician = log_in(@statistician.name)
  @supervisor = log_in(@supervisor.name)
  @field = log_in(@field.name)
}

// ## The rounds that tests start from

// A round before its harvests, which are all tomorrow. It has a window of 3 days, and closes on 10
// March.
pub fn set_up(district: Str) -> District {
  canal = group_of(
    "canal",
    [listing("a", 500), listing("b", 300), listing("c", 200)],
    [listing("r1", 10)],
  )
  barani = group_of("barani", [listing("x", 90), listing("y", 10)], [])
  District(district, round_of(district), [canal, barani])
}

// A round in okara with a window of 7 days, which closes in 30.
pub fn okara_round(season: Str = "rabi-2027") -> Text {
  round_of("okara", season: season, window_days: 7, closes_on: "2027-03-31")
}

// The group canal, whose sampled villages a and b are both late in `okara_round`.
pub fn late_canal(reserves: [Text], threshold: Int = 80) -> Text {
  sampled = [listing("a", 600, ten_days_ago), listing("b", 400, ten_days_ago)]
  group_of("canal", sampled, reserves, threshold)
}

// That round with just that group, and a reserve r that's harvested today.
pub fn late_okara() -> District {
  District("okara", okara_round(), [late_canal([listing("r", 300, today)])])
}
