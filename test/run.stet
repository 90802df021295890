// Runs the largest round that the limits allow through the built server, and checks that its
// editions and idempotency keys are really on the disk.
import exec
import json
import settings
import tasks
import unix
import web

const group_count = 50
const half_group = 250  // Half of a group's villages are sampled, and half are reserves.
const password = "a long password"
const largest_result = `{"type":"result","harvest_on":"2000-01-01","kg_per_acre":1000000}`

// Starts the server, and waits until it says that it's ready.
fn start() -> exec.Child {
  program = settings.program("PROGRAM") else panic("PROGRAM isn't set")
  options = exec.Start {
    output: :pipe,
    error: :inherit,
    settings: [
      exec.EnvVar { name: "ADMIN_NAME", value: "admin" },
      exec.EnvVar { name: "ADMIN_PASSWORD", value: password },
    ],
    overrides: exec.any_environment(),
  }

  :started(server) = exec.start(program, options) else panic("the server didn't start")
  if Exec.stream(server, :output)?.next() is none { panic("the server didn't start") }
  server
}

fn get(client: web.Client, path: Url) -> json.Doc {
  client.request(path, web.Request { max_body: 64 << 20 }).json()
}

fn post(client: web.Client, path: Url, body: Str) -> json.Doc {
  client.post(path, :json(body)).json()
}

fn send_under(key: Str, client: web.Client, method: Literal, path: Url, body: Str) -> Text {
  request = web.Request { method, headers: [("idempotency-key", key)], body: :json(body) }
  client.request(path, request).text()
}

// Joins or logs in, and returns the member's client and id.
fn enter(path: Url, name: Str) -> (web.Client, Text) {
  url = settings.url("URL") else panic("URL isn't set")
  var client = web.Client { site: web.site(url) }
  member = post(client, path, json.object().put("name", name).put("password", password).finish())
  client.auth = web.bearer_from_secret(member.at("token").text(), url)
  (client, member.at("id").text())
}

fn appoint(name: Str, posting: Str) -> web.Client {
  (client, id) = enter("/join", name)
  _ = enter("/login", "admin").0
    .request("/staff/{id}", web.Request { method: "PUT", body: :json(posting) })
  client
}

data Listing { code: Text, name: Text, acres: Int = 1_000_000, harvest_on: Text = "2999-12-31" }

data Group is json.Json {
  code: Text,
  threshold_percent: Int = 100,
  sampled: List<Listing>,
  reserves: List<Listing>,
}

fn code_of(group: Int, village: Int) -> Text { "{group.zero_pad(20)}{village.zero_pad(20)}" }

fn largest_group(number: Int) -> Group {
  villages = List.filled_by(half_group * 2, at => Listing {
    code: code_of(number, at),
    name: "🌾".repeat(100),
  })

  Group {
    code: number.zero_pad(40),
    sampled: villages[..half_group],
    reserves: villages[half_group..],
  }
}

fn check_count(what: Literal, list: json.Doc, expected: Int) {
  count = list.at("items").items().count()
  if count != expected { panic("there are {count} {what}, and not {expected}") }
}

// Every village ties, so the five are the first group's next few.
fn check_holdups(estimate: json.Node, first: Int) {
  named = estimate.at("held_up_by").items().map(entry => entry.at("village").text())
  if named != List.filled_by(5, at => code_of(0, first + at)) { panic("the holdups are wrong") }
}

fn add_group(sana: web.Client, round_id: Str, number: Int) -> Text {
  body = json.encode(largest_group(number))
  send_under("group-{number}", sana, "POST", "/rounds/{round_id}/groups", body)
}

// The store's default is 100,000 keys to an account, which 90 days of work could use up.
fn use_many_keys(sana: web.Client, round_id: Str) {
  _ = tasks.map(List.filled_by(50, at => at), sender => {
    for number in 0..=2000 {
      _ = send_under("{sender}-{number}", sana, "PATCH", "/rounds/{round_id}", `{}`)
    }
  })
}

fn main() {
  var server = start()
  sana = appoint("sana", `{"role":"statistician"}`)
  saima = appoint("saima", `{"role":"supervisor","districts":["okara"]}`)
  round = post(
    sana,
    "/rounds",
    `{"district":"okara","crop":"wheat","season":"rabi","window_days":365,"closes_on":"2999-12-31"}`,
  )
  id = round.at("id").text()
  use_many_keys(sana, id)
  var added = List<Text>()
  for group in 0..group_count { added.push(add_group(sana, id, group)) }
  _ = post(sana, "/rounds/{id}/close", `{}`)

  // Each group misses a harvest, and its reserve's late return makes a revision.
  for group in 0..group_count {
    _ = post(saima, "/rounds/{id}/villages/{code_of(group, 0)}/reports", `{"type":"missed"}`)
    _ = post(saima, "/rounds/{id}/villages/{code_of(group, half_group)}/reports", largest_result)
  }

  // Each group also has a mistaken miss, and voiding that makes the village's result count.
  longest = json.object().put("reason", "🌾".repeat(200)).finish()
  for group in 0..group_count {
    village = code_of(group, 1)
    _ = post(saima, "/rounds/{id}/villages/{village}/reports", `{"type":"missed"}`)
    _ = post(saima, "/rounds/{id}/villages/{village}/reports", largest_result)
    _ = post(saima, "/rounds/{id}/villages/{village}/reports/1/void", longest)
  }

  _ = exec.stop(server, :kill, 0s)
  server = start()
  for group, first_reply in added {
    if add_group(sana, id, group) != first_reply { panic("a repeat didn't get the first reply") }
  }

  check_count("editions", get(saima, "/rounds/{id}/editions?limit=200"), group_count * 2 + 1)
  check_count("villages", get(saima, "/rounds/{id}/villages"), group_count * half_group * 2)
  check_count("returns owed", get(saima, "/rounds/{id}/chase-list"), group_count * (half_group - 2))
  estimate = get(saima, "/rounds/{id}/estimate")
  if estimate.at("kg_per_acre").float() != 1_000_000.0 { panic("the estimate is wrong") }
  check_holdups(estimate.root(), first: 2)
  check_holdups(get(saima, "/rounds/{id}/editions/1").at("estimate"), first: 0)

  // On Windows, :term is a kill.
  stopped = exec.stop(server, :term, 10s)
  if stopped is not :exited(0) and Process.system() is not :windows {
    panic("the server didn't stop cleanly")
  }
}
