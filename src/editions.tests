import server/scenarios { day, kill, start, wait }
import ./bureau { group_of, harvested, listing, set_up, with_server }

test "a round closes by itself at the end of its last day, as provisional if a group is short"
    with scenarios {
  with_server(() => {
    okara = set_up("okara")
    for village in ["a", "b", "c", "y"] { _ = okara.report(village, harvested(1000)) }
    wait(day * 9 + 9h + 58m)
    expect okara.supervisor.get("{okara.round}/editions/1").status() == 404

    wait(3m)
    first = okara.supervisor.get("{okara.round}/editions/1")
    expect first.text_at("estimate.grade") == "provisional"
    expect first.json_at("estimate.groups.0.gap_acres") == "70.00"
    expect okara.field.get(okara.round).json_at("is_closed") == "true"
    expect okara.field.get("{okara.round}/editions/1").status() == 403
  })
}

test "a round whose last day passed while the server was down closes when it starts"
    with scenarios {
  with_server(() => {
    okara = set_up("okara")
    kill()
    wait(day * 12)
    start([])
    wait(1m)
    expect okara.supervisor.get("{okara.round}/editions").int_at("items.size") == 1
  })
}

test "a statistician closes a round early, and its plan is then fixed" with scenarios {
  with_server(() => {
    okara = set_up("okara")
    (sana, round) = (okara.statistician, okara.round)
    for (village, kg) in [("a", 1000), ("b", 600), ("x", 300)] {
      _ = okara.report(village, harvested(kg))
    }

    expect okara.supervisor.post("{round}/close", "").status() == 403
    expect sana.post("{round}/close", "").status() == 200

    first = sana.get("{round}/editions/1")
    expect first.text_at("estimate.grade") == "final"
      and first.json_at("estimate.kg_per_acre") == "800.00"
    expect first.json_at("estimate") == sana.get("{round}/estimate").body

    refused = [
      sana.post("{round}/close", ""),
      sana.patch(round, `{"closes_on":"2027-05-01"}`),
      sana.patch("{round}/groups/canal", `{"threshold_percent":1}`),
      sana.post("{round}/groups", group_of("hill", [listing("h", 5)], [])),
    ]
    expect refused.all(reply => reply.text_at("error") == "round_closed")
  })
}
