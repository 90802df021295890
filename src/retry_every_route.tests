// Sends every kind of write under a key, and repeats them all after each of some drawn events.
// retry_examples.tests has the single cases that are written out by hand.
import server/scenarios {
  Call, Reply, StoredRow, TestClient, day, served_routes, stored_rows, wait,
}
import ./bureau {
  conflict_in, group_of, harvested, listing, log_in, missed, restart, round_of, sign_up,
  with_server,
}

with scenarios

// A key is promised for 90 days. This leaves a minute for sending the repeats.
const promised = day * 90 - 1m

// Each account is named after the role that it has in okara.
type Sender = field | supervisor | statistician

type Days = Int where 0 <= it <= 45
type Event = wait(Days) | crash | move(Sender) | dismiss(Sender) | new_season
type Events = List<Event> where it.size <= 6

// A write that succeeded. It's `withheld` once its sender's posting has changed.
data Write { call: Call, key: Text, sent_at: Moment, first: Reply, withheld: Bool = false }

type Trial { ids: Map<Sender, Text>, in_okara: Set<Sender> = Set(), writes: List<Write> = [] }

fn Trial.new() -> Trial {
  var trial = Trial { ids: Map.of(Sender.all, sender => (sender, sign_up(sender.name).1)) }
  trial.run_season()
  trial
}

fn call_under(key: Str, client: TestClient, call: Call) -> Reply {
  client.with_header("idempotency-key", key).call(call.method, call.path, call.body)
}

fn Trial.write(edit self, name: Str, method: Str, path: Str, body: Str = "") -> ignorable Reply {
  (client, key, sent_at) = (log_in(name), "k{@writes.size}", Clock.now())
  call = client.new_request(method, path, body)
  first = call_under(key, client, call)
  expect 200 <= first.status() <= 204
  @writes.push(Write { call, key, sent_at, first })
  first
}

fn Trial.change_posting(edit self, sender: Sender, method: Str, posting: Str = "") {
  @write("admin", method, "/staff/{@ids[sender]}", posting)
  for edit write in @writes {
    if write.call.client == sender.name { write.withheld = true }
  }
}

// Brings back whoever has left, and takes a new round from its opening to a revision.
fn Trial.run_season(edit self) {
  for sender in Sender.all {
    if not @in_okara.add(sender) { continue }
    districts = if sender is :statistician { "" } else { `"okara"` }
    @change_posting(sender, "PUT", "\{\"role\":\"{sender.name}\",\"districts\":[{districts}]}")
  }

  new = round_of("okara", season: "rabi-{@writes.size}", closes_on: "2030-03-10")
  round = "/rounds/{@write("statistician", "POST", "/rounds", new).text_at("id")}"
  @write("statistician", "PATCH", round, `{"window_days":2}`)
  @write("statistician", "PATCH", round, `{"window_days":14}`)
  @write("statistician", "POST", "{round}/groups", group_of("typo", [listing("t", 5)], []))
  @write("statistician", "DELETE", "{round}/groups/typo")
  @write("statistician", "POST", "{round}/groups", group_of("canal", [listing("a", 600)], []))
  @write("statistician", "PATCH", "{round}/groups/canal", `{"threshold_percent":60}`)
  @write("statistician", "POST", "{round}/groups/canal/reserves", listing("r", 300))
  @write("statistician", "POST", "{round}/close")
  @write("field", "POST", "{round}/villages/a/reports", missed)
  @write("supervisor", "POST", "{round}/villages/a/reports/1/void", `{"reason":"A slip"}`)
  @write("field", "POST", "{round}/villages/a/reports", harvested(900))
}

fn Trial.undergo(edit self, event: Event) {
  match event {
    :wait(days) => wait(day * days, jumps: 2)
    :crash => restart()
    :move(sender) => if @in_okara.swap_remove(sender) {
      @change_posting(sender, "PUT", `{"role":"supervisor","districts":["kasur"]}`)
    }
    :dismiss(sender) => if @in_okara.swap_remove(sender) { @change_posting(sender, "DELETE") }
    :new_season => @run_season()
  }

  @expect_harmless_repeats()
}

// Every stored row but the library's own, such as sessions.
fn survey_rows() -> List<StoredRow> {
  stored_rows().filter(row => not row.table.starts_with("kit_"))
}

fn Trial.expect_harmless_repeats(self) {
  names = Set.of(@writes.map(write => write.call.client)).keys()
  (clients, before) = (Map.of(names, name => (name, log_in(name))), survey_rows())
  for Write { call, key, sent_at, first, withheld } in @writes {
    if Clock.now() - sent_at > promised { continue }
    repeat = call_under(key, clients[call.client], call)
    if withheld {
      expect conflict_in(repeat) == "already_done"
      expect not repeat.body.contains("okara") and not repeat.body.contains("canal")
    } else {
      expect repeat.status() == first.status() and repeat.body == first.body
    }

    other = Call { ..call, method: "POST", path: "/rounds", body: round_of("multan") }
    expect conflict_in(call_under(key, clients[call.client], other)) == "key_reused"
  }

  expect survey_rows() == before
}

test "for 90 days, a repeat changes nothing, and shows nothing once a posting has changed" (
  events: Events,
) {
  set_time_limit(5m)
  with_server(() => {
    var trial = Trial()
    for event in events { trial.undergo(event) }
  })
}

test "a key lasts to the end of its 90 days, whoever has left" {
  with_server(() => {
    began = Clock.now()
    var trial = Trial()
    leaver = each(Sender.all)
    trial.undergo(each(:move(leaver), :dismiss(leaver)))
    trial.undergo(:new_season)

    wait(began + promised - 1m - Clock.now(), jumps: 2)
    trial.undergo(:crash)
    expect Clock.now() - began <= promised  // So no write was skipped.
  })
}

fn is_for(call: Call, method: Str, pattern: Str) -> Bool {
  (sent, parts) = (call.path.split('/').list(), pattern.split('/').list())
  call.method == method
    and sent.size == parts.size
    and every at, part in parts { part.starts_with(":") or part == sent[at] }
}

// This fails for a new route until `run_season` uses it.
test "these trials use every route that writes, but for those of accounts, which ignore keys" {
  with_server(() => {
    var trial = Trial()
    trial.undergo(:dismiss(:field))
    untried = served_routes().filter(((method, pattern)) => {
      method != "GET" and not trial.writes.any(write => is_for(write.call, method, pattern))
    })

    expect untried.map(route => route.1).sorted() == ["/join", "/login", "/logout", "/password"]
  })
}
