// A round's first result locks its groups and thresholds.
import tasks
import server/scenarios { Reply, TestClient, kill, start }
import ./bureau {
  District, appoint, conflict_in, group_of, harvested_on, listing, missed, with_server,
}

with scenarios

const ten_days_ago = "2027-02-19"
const today = "2027-03-01"
const tomorrow = "2027-03-02"

// Opens a round with a window of 7 days, which closes in 30. It has two groups of 1,000 acres.
fn open_round(sana: TestClient, season: Str) -> Text {
  new = """
    \{"district":"okara","crop":"wheat","season":"{season}",
      "window_days":7,"closes_on":"2027-03-31"}
    """
  round = "/rounds/{sana.post("/rounds", new).text_at("id")}"
  canal = group_of(
    "canal",
    [harvested_on(ten_days_ago, "a", 600), harvested_on(ten_days_ago, "b", 400)],
    [harvested_on(today, "r", 300)],
  )
  barani = group_of("barani", [harvested_on(ten_days_ago, "c", 1000)], [])
  for group in [canal, barani] { expect sana.post("{round}/groups", group).status() == 201 }
  round
}

fn planned() -> District {
  statistician = appoint("sana", "statistician", []).0
  supervisor = appoint("saima", "supervisor", ["okara"]).0
  field = appoint("farid", "field", ["okara"]).0
  District { statistician, supervisor, field, round: open_round(statistician, "rabi-2027") }
}

fn send_result(okara: District, village: Str, kg_per_acre: Int, day: Str = ten_days_ago) -> Reply {
  okara.report(
    village,
    "\{\"type\":\"result\",\"harvest_on\":\"{day}\",\"kg_per_acre\":{kg_per_acre}}",
  )
}

fn set_threshold(okara: District, group: Str, percent: Str) -> Reply {
  okara.statistician.patch("{okara.round}/groups/{group}", "\{\"threshold_percent\":{percent}}")
}

fn remove(okara: District, group: Str) -> Reply {
  okara.statistician.delete("{okara.round}/groups/{group}")
}

test "a silent group can't be removed to make a district final" {
  with_server(() => {
    okara = planned()
    (sana, round) = (okara.statistician, okara.round)
    for village in ["a", "b"] { expect send_result(okara, village, 1500).status() == 201 }
    expect conflict_in(remove(okara, "barani")) == "results_filed"

    expect sana.post("{round}/close", "").status() == 200
    first = sana.get("{round}/editions/1")
    expect first.text_at("estimate.grade") == "provisional"
    expect first.json_at("estimate.kg_per_acre") == "1500.00"
    expect first.int_at("estimate.groups.size") == 2
    expect first.text_at("estimate.groups.0.group") == "barani"
    expect first.json_at("estimate.groups.0.gap_acres") == "800.00"

    expect send_result(okara, "c", 700).status() == 201
    second = sana.get("{round}/editions/2")
    expect second.text_at("estimate.grade") == "final"
    expect second.json_at("estimate.kg_per_acre") == "1100.00"
  })
}

test "a threshold can't move up or down after a result, though the schedule can" {
  with_server(() => {
    okara = planned()
    (sana, round) = (okara.statistician, okara.round)
    expect send_result(okara, "a", 1500).status() == 201
    expect send_result(okara, "c", 700).status() == 201
    for percent in ["60", "90"] {
      expect conflict_in(set_threshold(okara, "canal", percent)) == "results_filed"
    }

    for same in ["80", "80.00"] { expect set_threshold(okara, "canal", same).status() == 200 }
    expect sana.patch(round, `{"window_days":14}`).status() == 200
    expect sana.patch(round, `{"closes_on":"2027-04-30"}`).status() == 200

    estimate = sana.get("{round}/estimate")
    expect estimate.text_at("grade") == "provisional"
    expect estimate.json_at("kg_per_acre") == "1100.00"
    expect estimate.text_at("groups.1.group") == "canal"
    expect estimate.json_at("groups.1.gap_acres") == "200.00"
  })
}

test "other kinds of report, and a result that was refused, lock nothing" {
  with_server(() => {
    okara = planned()
    for (village, report) in [
      ("a", missed),
      ("b", `{"type":"sowing","sown_on":"2026-11-15","acres":400}`),
      ("b", `{"type":"harvest_date","harvest_on":"2027-02-20"}`),
      ("r", `{"type":"not_sown"}`),
    ] {
      expect okara.report(village, report).status() == 201
    }

    expect conflict_in(send_result(okara, "c", 700, day: tomorrow)) == "future_date"
    expect set_threshold(okara, "canal", "60").status() == 200
    expect remove(okara, "barani").status() == 204
  })
}

test "a result that doesn't count locks its own round, and no other, even after a restart" {
  with_server(() => {
    okara = planned()
    expect send_result(okara, "r", 900, day: today).json_at("counts") == "false"
    if each(false, true) {
      kill()
      start([])
    }

    expect conflict_in(set_threshold(okara, "barani", "79.99")) == "results_filed"
    expect conflict_in(remove(okara, "barani")) == "results_filed"
    expect conflict_in(remove(okara, "canal")) == "group_has_reports"

    other = District { ..okara, round: open_round(okara.statistician, "rabi-2027-b") }
    expect set_threshold(other, "barani", "79.99").status() == 200
  })
}

test "a group or a reserve can be added after a result, and the group is locked at once" {
  with_server(() => {
    okara = planned()
    (sana, round) = (okara.statistician, okara.round)
    expect send_result(okara, "a", 1500).status() == 201
    expect sana.post("{round}/groups", group_of("river", [listing("d", 50)], [])).status() == 201
    expect sana.post("{round}/groups/river/reserves", listing("s", 50)).status() == 201
    expect conflict_in(remove(okara, "river")) == "results_filed"
    expect conflict_in(set_threshold(okara, "river", "60")) == "results_filed"

    expect sana.post("{round}/close", "").status() == 200
    expect conflict_in(remove(okara, "river")) == "round_closed"
    expect conflict_in(set_threshold(okara, "river", each("60", "80"))) == "round_closed"
  })
}

test "a crop that failed locks the plan too, and the other refusals come before the lock" {
  with_server(() => {
    okara = planned()
    expect send_result(okara, "a", 0).status() == 201
    expect conflict_in(remove(okara, "barani")) == "results_filed"

    expect remove(okara, "unknown").status() == 404
    expect set_threshold(okara, "unknown", "60").status() == 404
    expect set_threshold(okara, "barani", "0").status() == 400
    expect okara.supervisor.delete("{okara.round}/groups/barani").status() == 403
  })
}

test "a change of plan that races the first result is either made or refused" {
  with_server(() => {
    okara = planned()
    replies = simulate(only: [], () => tasks.map(["lower", "result", "remove"], step => {
      match step {
        "lower" => set_threshold(okara, "canal", "60")
        "result" => send_result(okara, "a", 1500)
        else => remove(okara, "barani")
      }
    }))

    (is_lowered, is_removed) = (replies[0].status() == 200, replies[2].status() == 204)
    expect replies[1].status() == 201
    expect is_lowered or conflict_in(replies[0]) == "results_filed"
    expect is_removed or conflict_in(replies[2]) == "results_filed"

    estimate = okara.statistician.get("{okara.round}/estimate")
    expect estimate.int_at("groups.size") == if is_removed { 1 } else { 2 }
    expect estimate.json_at("groups.{if is_removed { 0 } else { 1 }}.threshold_percent")
      == if is_lowered { "60.00" } else { "80.00" }
  })
}
