// A supervisor voids a mistaken report.
import json
import tasks
import server/scenarios { Reply, day, wait }
import ./bureau {
  District, appoint, conflict_in, harvested, late_canal, listing, missed, not_sown, okara_round,
  restart, ten_days_ago, today, with_server,
}
import ./samples { filed, listed, measured, ripens, sown }

with scenarios

const sowing = `{"type":"sowing","sown_on":"2026-11-21","acres":500}`

// Village a's result is enough to make this round final, and it has two reserves.
fn round_with_two_reserves() -> District {
  reserves = [listing("r", 300, today), listing("s", 200, today)]
  District("okara", okara_round(), [late_canal(reserves, threshold: 60)])
}

// The named fields of a reply that succeeded, with spaces between them.
fn fields(reply: Reply, names: Str) -> Text {
  expect reply.status() == 200
  names.words().map(name => reply.json_at(name).replace("\"", "")).join(" ")
}

fn latest_edition(okara: District) -> Text {
  number = okara.get("editions").int_at("items.0.number")
  fields(okara.get("editions/{number}"), "number revised_for estimate.grade estimate.kg_per_acre")
}

fn chased(okara: District) -> List<Text> {
  list = okara.get("chase-list")
  List.filled_by(
    list.int_at("items.size"),
    at => fields(list, "items.{at}.village items.{at}.acres"),
  )
}

fn because(reason: Str) -> Text { json.object().put("reason", reason).finish() }

fn void_twice(okara: District) -> List<Reply> {
  tasks.map(["one", "other"], key => {
    client = okara.supervisor.with_header("idempotency-key", key)
    client.post("{okara.round}/villages/a/reports/1/void", because(key))
  })
}

test "a result that was filed under the wrong village is voided, and the true ones follow" {
  with_server(() => {
    okara = round_with_two_reserves()
    okara.file("a", [harvested(900)])
    okara.close()
    expect latest_edition(okara) == "1 null final 900.00"
    first = okara.get("editions/1").body

    expect fields(okara.void("a", 1), "status harvest_on kg_per_acre") == "late {ten_days_ago} null"
    expect latest_edition(okara) == "2 a provisional null"
    second = okara.get("editions/2")
    expect second.json_at("estimate.groups.0.gap_acres") == "600.00"
    expect chased(okara) == ["a 600.00", "b 400.00"]

    okara.file("b", [harvested(900)])
    okara.file("a", [harvested(1500)])
    expect latest_edition(okara) == "4 a final 1260.00"
    expect okara.get("editions/1").body == first

    restart()
    reports = okara.get("villages/a/reports")
    expect fields(reports, "items.0.number items.0.report.kg_per_acre items.0.filed_by")
      == "1 900.00 okara-farid"
    expect fields(reports, "items.0.voided.by items.0.voided.reason") == "okara-saima Wrong village"
    expect reports.text_at("items.0.voided.at") == second.text_at("issued_at")
    expect fields(reports, "items.1.number items.1.voided") == "2 null"

    next = okara.get("villages/a/reports?limit=1").text_at("next")
    expect okara.get("villages/a/reports?from={next}").int_at("items.0.number") == 2
  })
}

test "a return came on the day of its earliest unvoided result, and voided ones still lock the plan" {
  with_server(() => {
    okara = round_with_two_reserves()
    okara.file("a", [harvested(900, on: "2027-02-24")])
    wait(day * 3)
    okara.file("a", [1500, 15_000].map(kg => harvested(kg, on: "2027-02-24")))
    expect fields(okara.void("a", 3), "status kg_per_acre") == "received 1500.00"
    expect fields(okara.void("a", 1), "status kg_per_acre") == "received_late 1500.00"
    expect fields(okara.void("a", 2), "status kg_per_acre") == "late null"

    (sana, canal) = (okara.statistician, "{okara.round}/groups/canal")
    expect conflict_in(sana.patch(canal, `{"threshold_percent":40}`)) == "results_filed"
    expect conflict_in(sana.delete(canal)) == "group_has_reports"
  })
}

test "a village gets its place back when its last miss is voided, and its result then counts" {
  with_server(() => {
    okara = round_with_two_reserves()
    okara.file("a", [missed, missed, harvested(1500)])
    okara.close()
    expect fields(okara.void("a", 1), "standing replaced_by") == "replaced r"
    expect latest_edition(okara) == "1 null provisional null"

    expect fields(okara.void("a", 2), "standing counts") == "active true"
    expect fields(okara.get("villages/r"), "standing status stands_for")
      == "standby not_needed null"
    expect latest_edition(okara) == "2 a final 1500.00"
  })
}

test "a replaced reserve stays replaced until its place goes back, and may then fill another" {
  with_server(() => {
    okara = round_with_two_reserves()
    for village in ["a", "r", "b"] { okara.file(village, [missed]) }
    expect fields(okara.get("chase-list"), "items.0.village needs_reserve.0.village") == "s b"
    expect fields(okara.void("r", 1), "standing status") == "replaced not_needed"

    expect fields(okara.void("a", 1), "standing status") == "active late"
    expect fields(okara.get("villages/r"), "standing stands_for") == "active b"
    expect fields(okara.get("villages/s"), "standing stands_for") == "standby null"
    expect fields(okara.get("chase-list"), "needs_reserve") == "[]"
    expect chased(okara) == ["a 600.00", "r 400.00"]
  })
}

test "a reserve that's freed after its harvest date fills no vacancy" {
  with_server(() => {
    okara = round_with_two_reserves()
    okara.file("a", [missed])
    wait(day)
    okara.file("b", [missed])
    expect fields(okara.void("a", 1), "standing") == "active"
    expect fields(okara.get("villages/r"), "standing") == "standby"
    expect fields(okara.get("chase-list"), "needs_reserve.0.village") == "b"
  })
}

test "a village never gets its place back once a reserve there has had a result" {
  with_server(() => {
    okara = round_with_two_reserves()
    okara.file("a", [missed])
    okara.file("r", [harvested(900)])
    expect conflict_in(okara.void("a", 1)) == "reserve_returned"
    expect fields(okara.void("r", 1), "standing status stands_for") == "active due a"
    expect conflict_in(okara.void("a", 1)) == "reserve_returned"

    // It's the same once that reserve has been replaced in turn.
    expect okara.report("r", missed).text_at("replaced_by") == "s"
    expect conflict_in(okara.void("a", 1)) == "reserve_returned"
    expect fields(okara.get("villages/a/reports"), "items.0.voided") == "null"
  })
}

test "when a miss is voided as its reserve sends a result, just one of the two villages counts" {
  with_server(() => {
    okara = round_with_two_reserves()
    okara.file("a", [missed, harvested(1500)])
    replies = simulate(only: [], () => tasks.map(["a", "r"], village => {
      if village == "a" { okara.void("a", 1) } else { okara.report("r", harvested(900)) }
    }))

    expect replies[1].status() == 201
    figures = fields(okara.get("estimate"), "groups.0.returns kg_per_acre")
    if replies[1].json_at("counts") == "true" {
      expect conflict_in(replies[0]) == "reserve_returned" and figures == "1 900.00"
    } else {
      expect fields(replies[0], "counts") == "true" and figures == "1 1500.00"
    }
  })
}

test "a report that a later one needs is voided only after that one" {
  with_server(() => {
    okara = round_with_two_reserves()
    okara.file("b", [harvested(900)])
    okara.file("a", [not_sown, sowing, harvested(1500)])
    refused = okara.void("a", 2)
    expect conflict_in(refused) == "report_needed"
    expect refused.text_at("message").starts_with("Report 3 ")

    for (number, left) in [
      (3, "900.00 provisional"),
      (2, "400.00 final"),
      (1, "1000.00 provisional"),
    ] {
      expect okara.void("a", number).status() == 200
      expect fields(okara.get("estimate"), "groups.0.planted_acres grade") == left
    }
  })
}

test "a bare village's sowing is needed by a later miss or result" {
  entries = filed([:not_sown, sown(2), ripens(12), each(:missed, measured(900)), measured(950)])
  expect first_in_need_of(2, listed("a", 100), entries) == 4
  expect first_in_need_of(each(1, 3, 4, 5), listed("a", 100), entries) is none
}

test "a date that made room for a later one is needed, even once that's been corrected" {
  a = listed("a", 100)
  expect first_in_need_of(1, a, filed([ripens(30), sown(15)])) == 2
  expect first_in_need_of(1, a, filed([ripens(30), sown(15), sown(2)])) == 2
  expect first_in_need_of(2, a, filed([sown(8), each(sown(2), :not_sown), ripens(5)])) == 3
}

test "sowings that are after an upgraded listing's harvest block no void, but can't come back" {
  // The village was listed for 30 April, and report 4 had moved that to the 10th by the upgrade.
  upgraded = listed("a", 80)
  entries = filed([sown(15), sown(16), sown(2), measured(900)])
  expect first_in_need_of(each(1, 2, 4), upgraded, entries) is none
  expect first_in_need_of(3, upgraded, entries) == 4
  expect first_in_need_of(3, upgraded, entries[..3]) == 1
}

test "a date that an upgraded listing's mistaken sowing needs can be voided after that sowing" {
  // Report 4 had moved the harvest to 10 April by the upgrade, so that's the listing's date.
  upgraded = listed("a", 80)
  entries = filed([ripens(30), sown(15), sown(2), measured(900)])
  expect first_in_need_of(1, upgraded, entries) == 2
  expect first_in_need_of(2, upgraded, entries) is none
  expect first_in_need_of(1, upgraded, entries.filter(entry => entry.number != 2)) is none
}

test "a void can't leave a village not sown while a reserve's result counts in its place" {
  with_server(() => {
    okara = round_with_two_reserves()
    okara.file("a", [missed, not_sown, sowing])
    expect okara.report("r", harvested(900)).json_at("counts") == "true"
    expect conflict_in(okara.void("a", 3)) == "reserve_returned"

    for number in [2, 3] { expect okara.void("a", number).status() == 200 }
    estimate = okara.get("estimate")
    expect fields(estimate, "groups.0.covered_acres groups.0.planted_acres") == "600.00 1000.00"
    expect fields(estimate, "grade kg_per_acre") == "final 900.00"
  })
}

test "voiding the miss frees a reserve from a place that wasn't sown, until it sends a result" {
  with_server(() => {
    okara = round_with_two_reserves()
    okara.file("a", [missed, not_sown])
    expect fields(okara.get("villages/r"), "stands_for") == "a"
    if each(false, true) {
      okara.file("r", [harvested(700)])
      expect conflict_in(okara.void("a", 1)) == "reserve_returned"
    } else {
      expect fields(okara.void("a", 1), "standing status") == "active not_sown"
      expect okara.report("b", missed).text_at("replaced_by") == "r"
    }
  })
}

test "only the district's supervisors void a report, with a reason, and only once" {
  with_server(() => {
    okara = round_with_two_reserves()
    okara.file("a", [harvested(900)])
    (saima, path) = (okara.supervisor, "{okara.round}/villages/a/reports/1/void")
    expect okara.field.post(path, because("Mine")).status() == 403
    expect okara.statistician.post(path, because("Too low")).status() == 403
    expect appoint("kiran", "supervisor", ["kasur"]).0.post(path, because("Too low")).status()
      == 404

    for number in [-1, 0, 2] { expect okara.void("a", number).status() == 404 }
    expect okara.void("nowhere", 1).status() == 404
    for reason in ["", " \t", "ب".repeat(201)] {
      expect saima.post(path, because(reason)).status() == 400
    }

    expect saima.post(path, `{}`).status() == 400

    longest = "ب".repeat(200)
    expect saima.post(path, because(longest)).status() == 200
    expect conflict_in(okara.void("a", 1)) == "already_voided"
    expect okara.get("villages/a/reports").text_at("items.0.voided.reason") == longest
  })
}

test "a village whose result is voided may be reported missed" {
  with_server(() => {
    okara = round_with_two_reserves()
    okara.file("a", [harvested(900)])
    _ = okara.void("a", 1)
    expect okara.report("a", missed).text_at("replaced_by") == "r"
  })
}

test "the daily limit never refuses a void, and a void makes no room under it" {
  with_server(() => {
    okara = round_with_two_reserves()
    reports = "{okara.round}/villages/a/reports"
    for kg in 1..=210 {
      expect okara.supervisor.post(reports, harvested(kg)).status() == 201
    }

    expect fields(okara.void("a", 210), "kg_per_acre") == "209.00"
    expect okara.supervisor.post(reports, harvested(900)).text_at("error") == "too_many_reports"
  })
}

test "whatever fails, a report that's voided twice at once gets one void and one revision" {
  with_server(() => {
    okara = round_with_two_reserves()
    okara.file("a", [harvested(900)])
    okara.close()
    _ = simulate(() => void_twice(okara))

    statuses = void_twice(okara).map(reply => reply.status())
    winner = okara.get("villages/a/reports").text_at("items.0.voided.reason")
    expect statuses == if winner == "one" { [200, 409] } else { [409, 200] }
    expect latest_edition(okara) == "2 a provisional null"
  })
}
