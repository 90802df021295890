// A round's first result locks its groups and thresholds.
import tasks
import server/scenarios { Reply }
import ./bureau {
  District, conflict_in, group_of, harvested, late_canal, listing, missed, not_sown, okara_round,
  restart, ten_days_ago, today, tomorrow, with_server,
}

with scenarios

// Each has 1,000 acres.
fn two_groups() -> List<Text> {
  barani = group_of("barani", [listing("c", 1000, ten_days_ago)], [])
  [late_canal([listing("r", 300, today)]), barani]
}

fn set_threshold(okara: District, group: Str, percent: Str) -> Reply {
  okara.statistician.patch("{okara.round}/groups/{group}", "\{\"threshold_percent\":{percent}}")
}

fn remove(okara: District, group: Str) -> Reply {
  okara.statistician.delete("{okara.round}/groups/{group}")
}

test "a silent group can't be removed to make a district final" {
  with_server(() => {
    okara = District("okara", okara_round(), two_groups())
    (sana, round) = (okara.statistician, okara.round)
    for village in ["a", "b"] { okara.file(village, [harvested(1500, on: ten_days_ago)]) }
    expect conflict_in(remove(okara, "barani")) == "results_filed"

    okara.close()
    first = sana.get("{round}/editions/1")
    expect first.text_at("estimate.grade") == "provisional"
    expect first.json_at("estimate.kg_per_acre") == "1500.00"
    expect first.int_at("estimate.groups.size") == 2
    expect first.text_at("estimate.groups.0.group") == "barani"
    expect first.json_at("estimate.groups.0.gap_acres") == "800.00"

    okara.file("c", [harvested(700, on: ten_days_ago)])
    second = sana.get("{round}/editions/2")
    expect second.text_at("estimate.grade") == "final"
    expect second.json_at("estimate.kg_per_acre") == "1100.00"
  })
}

test "a threshold can't move up or down after a result, though the schedule can" {
  with_server(() => {
    okara = District("okara", okara_round(), two_groups())
    (sana, round) = (okara.statistician, okara.round)
    okara.file("a", [harvested(1500, on: ten_days_ago)])
    okara.file("c", [harvested(700, on: ten_days_ago)])
    for percent in ["60", "90"] {
      expect conflict_in(set_threshold(okara, "canal", percent)) == "results_filed"
    }

    for same in ["80", "80.00"] { expect set_threshold(okara, "canal", same).status() == 200 }
    expect sana.patch(round, `{"window_days":14}`).status() == 200
    expect sana.patch(round, `{"closes_on":"2027-04-30"}`).status() == 200

    estimate = sana.get("{round}/estimate")
    expect estimate.text_at("grade") == "provisional"
    expect estimate.json_at("kg_per_acre") == "1100.00"
    expect estimate.text_at("groups.1.group") == "canal"
    expect estimate.json_at("groups.1.gap_acres") == "200.00"
  })
}

test "other kinds of report, and a result that was refused, lock nothing" {
  with_server(() => {
    okara = District("okara", okara_round(), two_groups())
    for (village, report) in [
      ("a", missed),
      ("b", `{"type":"sowing","sown_on":"2026-11-15","acres":400}`),
      ("b", `{"type":"harvest_date","harvest_on":"2027-02-20"}`),
      ("r", not_sown),
    ] {
      expect okara.report(village, report).status() == 201
    }

    expect conflict_in(okara.report("c", harvested(700, on: tomorrow))) == "future_date"
    expect set_threshold(okara, "canal", "60").status() == 200
    expect remove(okara, "barani").status() == 204
  })
}

test "a result that doesn't count locks its own round, and no other, even after a restart" {
  with_server(() => {
    okara = District("okara", okara_round(), two_groups())
    expect okara.report("r", harvested(900, on: today)).json_at("counts") == "false"
    if each(false, true) { restart() }

    expect conflict_in(set_threshold(okara, "barani", "79.99")) == "results_filed"
    expect conflict_in(remove(okara, "barani")) == "results_filed"
    expect conflict_in(remove(okara, "canal")) == "group_has_reports"

    other = okara.with_round(okara_round("rabi-2027-b"), two_groups())
    expect set_threshold(other, "barani", "79.99").status() == 200
  })
}

test "a group or a reserve can be added after a result, and the group is locked at once" {
  with_server(() => {
    okara = District("okara", okara_round(), two_groups())
    (sana, round) = (okara.statistician, okara.round)
    okara.file("a", [harvested(1500, on: ten_days_ago)])
    expect sana.post("{round}/groups", group_of("river", [listing("d", 50)], [])).status() == 201
    expect sana.post("{round}/groups/river/reserves", listing("s", 50)).status() == 201
    expect conflict_in(remove(okara, "river")) == "results_filed"
    expect conflict_in(set_threshold(okara, "river", "60")) == "results_filed"

    okara.close()
    expect conflict_in(remove(okara, "river")) == "round_closed"
    expect conflict_in(set_threshold(okara, "river", each("60", "80"))) == "round_closed"
  })
}

test "a crop that failed locks the plan too, and the other refusals come before the lock" {
  with_server(() => {
    okara = District("okara", okara_round(), two_groups())
    okara.file("a", [harvested(0, on: ten_days_ago)])
    expect conflict_in(remove(okara, "barani")) == "results_filed"

    expect remove(okara, "unknown").status() == 404
    expect set_threshold(okara, "unknown", "60").status() == 404
    expect set_threshold(okara, "barani", "0").status() == 400
    expect okara.supervisor.delete("{okara.round}/groups/barani").status() == 403
  })
}

test "a change of plan that races the first result is either made or refused" {
  with_server(() => {
    okara = District("okara", okara_round(), two_groups())
    replies = simulate(only: [], () => tasks.map(["lower", "result", "remove"], step => {
      match step {
        "lower" => set_threshold(okara, "canal", "60")
        "result" => okara.report("a", harvested(1500, on: ten_days_ago))
        else => remove(okara, "barani")
      }
    }))

    (is_lowered, is_removed) = (replies[0].status() == 200, replies[2].status() == 204)
    expect replies[1].status() == 201
    expect is_lowered or conflict_in(replies[0]) == "results_filed"
    expect is_removed or conflict_in(replies[2]) == "results_filed"

    estimate = okara.statistician.get("{okara.round}/estimate")
    expect estimate.int_at("groups.size") == if is_removed { 1 } else { 2 }
    expect estimate.json_at("groups.{if is_removed { 0 } else { 1 }}.threshold_percent")
      == if is_lowered { "60.00" } else { "80.00" }
  })
}
