import tasks
import server/scenarios { day, wait }
import ./bureau {
  District, group_of, harvested, late_okara, listing, missed, not_sown, restart, set_up, today,
  with_server,
}

with scenarios

fn codes_of(okara: District, status: Str) -> List<Text> {
  listed = okara.get("villages?status={status}")
  List.filled_by(listed.int_at("items.size"), at => listed.text_at("items.{at}.code"))
}

test "field staff report a sowing, a harvest date and a result, and each report is kept" {
  with_server(() => {
    okara = set_up("okara")
    sown = okara.report("a", `{"type":"sowing","sown_on":"2026-11-15","acres":420.5}`)
    expect sown.json_at("acres") == "420.50" and sown.text_at("status") == "growing"
    dated = okara.report("a", `{"type":"harvest_date","harvest_on":"2027-03-01"}`)
    expect dated.text_at("due_on") == "2027-03-04" and dated.text_at("status") == "due"
    expect okara.report("a", harvested(1200)).text_at("status") == "received"
    expect okara.report("a", missed).text_at("error") == "already_returned"

    history = okara.statistician.get("{okara.round}/villages/a/reports")
    expect history.int_at("items.size") == 3
    expect history.text_at("items.0.report.type") == "sowing"
    expect history.text_at("items.2.filed_by") == "okara-farid"
  })
}

test "a village that nobody reports on turns late at midnight in Pakistan" {
  with_server(() => {
    okara = set_up("okara")
    _ = okara.report("a", harvested(1200))
    late = "{okara.round}/villages?status=late"
    wait(day * 4 + 9h + 58m)
    expect okara.field.get(late).int_at("items.size") == 0
    wait(2m)
    expect okara.field.get(late).int_at("items.size") == 4  // The reserve owes nothing.
    expect okara.report("b", harvested(900)).text_at("status") == "received_late"
  })
}

test "the list of villages can be narrowed to one status" {
  with_server(() => {
    okara = late_okara()
    okara.file("a", [missed])
    expect codes_of(okara, "missed") == ["a"]
    expect codes_of(okara, "late") == ["b"]
    expect codes_of(okara, "due") == ["r"]
    expect codes_of(okara, "received").is_empty()
    expect okara.get("villages?status=overdue").status() == 400
  })
}

test "a reserve stands in for a village of its own group, which then can't count" {
  with_server(() => {
    okara = set_up("okara")
    expect okara.report("x", missed).json_at("replaced_by") == "null"
    expect okara.report("b", missed).text_at("replaced_by") == "r1"
    expect okara.field.get("{okara.round}/villages/r1").text_at("stands_for") == "b"
    expect okara.report("r1", harvested(900)).json_at("counts") == "true"
    expect okara.report("b", harvested(900)).json_at("counts") == "false"
  })
}

test "when three harvests are missed at once, only one gets the reserve" {
  with_server(() => {
    okara = set_up("okara")
    replies =
      simulate(only: [], () => tasks.map(["a", "b", "c"], code => okara.report(code, missed)))
    expect replies.all(reply => reply.text_at("status") == "missed")
    expect replies.count(reply => reply.text_at("standing") == "replaced") == 1
  })
}

test "only the district's field staff and supervisors report" {
  with_server(() => {
    (okara, kasur) = (set_up("okara"), set_up("kasur"))
    reports = "{okara.round}/villages/a/reports"
    expect kasur.field.post(reports, missed).status() == 404
    expect okara.statistician.post(reports, missed).status() == 403
    expect okara.supervisor.post(reports, missed).status() == 201
  })
}

test "a report needs a village in the round, and figures that are in range" {
  with_server(() => {
    okara = set_up("okara")
    expect okara.report("nowhere", missed).status() == 404
    expect okara.report("a", harvested(-1)).status() == 400
    expect okara.report("a", `{"type":"sowing","sown_on":"2026-11-15","acres":0}`).status() == 400
    expect okara.report("a", `{"type":"harvest_date","harvest_on":"9999-12-31"}`).status() == 400
  })
}

test "a longer window marks returns afresh" {
  with_server(() => {
    okara = set_up("okara")
    wait(day * 5)
    expect okara.report("a", harvested(900)).text_at("status") == "received_late"
    _ = okara.statistician.patch(okara.round, `{"window_days":5}`)
    expect okara.field.get("{okara.round}/villages/a").text_at("status") == "received"
    expect okara.field.get("{okara.round}/villages/b").text_at("status") == "due"
  })
}

test "a window is 0 to 365 days" {
  with_server(() => {
    okara = late_okara()
    (sana, round) = (okara.statistician, okara.round)
    okara.file("a", [missed])
    expect sana.patch(round, `{"window_days":365}`).status() == 200
    expect codes_of(okara, "due") == ["b", "r"]

    villages = okara.get("villages").body
    expect sana.patch(round, `{"window_days":366}`).status() == 400
    expect sana.patch(round, `{"window_days":-1}`).status() == 400
    expect sana.get(round).int_at("window_days") == 365 and okara.get("villages").body == villages

    expect sana.patch(round, `{"window_days":0}`).status() == 200
    expect codes_of(okara, "late") == ["b"] and codes_of(okara, "due") == ["r"]
    expect okara.get("villages/r").text_at("due_on") == today
  })
}

test "a reserve's result can't be withdrawn by way of the village that it replaced" {
  with_server(() => {
    okara = set_up("okara")
    _ = okara.report("a", missed)
    _ = okara.report("r1", harvested(100))
    _ = okara.report("b", harvested(1000))
    estimate = okara.get("estimate").body

    reply = okara.report("a", not_sown)
    expect okara.get("estimate").body == estimate
    expect reply.status() == 409 and reply.text_at("error") == "reserve_returned"
  })
}

test "a village that was bare, and is sown after its listed harvest date, can still be reported" {
  with_server(() => {
    okara = set_up("okara")
    _ = okara.report("a", not_sown)
    wait(day * 4)

    dated = okara.report("a", `{"type":"harvest_date","harvest_on":"2027-06-01"}`)
    expect dated.status() == 201 and dated.text_at("status") == "not_sown"
    sown = okara.report("a", `{"type":"sowing","sown_on":"2027-03-04","acres":420}`)
    expect sown.json_at("acres") == "420.00" and sown.text_at("status") == "growing"
  })
}

test "one account can't fill the store with corrections, or use up anyone else's" {
  with_server(() => {
    okara = set_up("okara")
    _ = okara.statistician.post("{okara.round}/close", "")
    for kg in 1..=208 { expect okara.report("a", harvested(kg)).status() == 201 }
    last = simulate(only: [], () => tasks.map([1, 2, 3], kg => okara.report("a", harvested(kg))))
    expect last.map(reply => reply.status()).sorted() == [201, 201, 429]

    restart()
    expect okara.report("a", harvested(900)).text_at("error") == "too_many_reports"
    expect okara.get("editions").int_at("items.0.number") == 211

    // Ordinary work goes on, and the account can correct that village again the next day.
    expect okara.report("b", harvested(900)).status() == 201
    expect okara.supervisor.post("{okara.round}/villages/a/reports", harvested(900)).status() == 201
    wait(10h)
    expect okara.report("a", harvested(950)).status() == 201
  })
}

test "one account can enter a whole district's reports in a day, and correct each result" {
  with_server(() => {
    okara = set_up("okara")
    reports: List<Text> = [
      `{"type":"sowing","sown_on":"2026-11-15","acres":4}`,
      `{"type":"harvest_date","harvest_on":"2027-03-01"}`,
      harvested(25),
      harvested(1000),
    ]

    for number in 0..21 {
      codes = List.filled_by(10, at => "v{number}-{at}")
      group = group_of("g{number}", codes.map(code => listing(code, 5)), [])
      expect okara.statistician.post("{okara.round}/groups", group).status() == 201
      for code in codes {
        for report in reports { expect okara.report(code, report).status() == 201 }
      }
    }
  })
}
