import tasks
import server/scenarios { day, wait }
import ./bureau {
  District, appoint, group_of, late_okara, listing, round_of, set_up, sign_up, with_server,
}

with scenarios

test "a district has one round for a crop and a season" {
  with_server(() => {
    okara = set_up("okara")
    expect okara.statistician.post("/rounds", round_of("okara")).text_at("error") == "round_exists"
    expect okara.statistician.post("/rounds", round_of("kasur")).status() == 201
  })
}

test "staff see their own districts' rounds, and statisticians see them all" {
  with_server(() => {
    (okara, kasur) = (set_up("okara"), set_up("kasur"))
    expect okara.field.get("/rounds").int_at("items.size") == 1
    expect okara.field.get(okara.round).text_at("district") == "okara"
    expect okara.supervisor.get(kasur.round).status() == 404
    expect okara.statistician.get("/rounds").int_at("items.size") == 2
    expect sign_up("stranger").0.get("/rounds").text_at("error") == "not_appointed"
  })
}

test "a page of rounds has only the caller's districts, with the newest first" {
  with_server(() => {
    okara = late_okara()
    multan = okara.with_round(round_of("multan"), [])
    _ = okara.with_round(round_of("kasur"), [])
    sadia = appoint("sadia", "supervisor", ["okara", "kasur"]).0

    first = sadia.get("/rounds?limit=1")
    expect first.int_at("items.size") == 1 and first.text_at("items.0.district") == "kasur"
    second = sadia.get("/rounds?limit=1&from={first.text_at("next")}")
    expect second.int_at("items.size") == 1 and second.text_at("items.0.district") == "okara"
    expect sadia.get(multan.round).status() == 404
    expect [0, 200, 201].map(limit => sadia.get("/rounds?limit={limit}").status())
      == [400, 200, 400]
  })
}

test "only a statistician changes the schedule, and not to a day that's past" {
  with_server(() => {
    okara = set_up("okara")
    expect okara.supervisor.patch(okara.round, `{"window_days":30}`).status() == 403
    expect okara.statistician.patch(okara.round, `{"closes_on":"2027-02-28"}`).status() == 400
    expect okara.statistician.patch(okara.round, `{"closes_on":"9999-12-31"}`).status() == 400
    expect okara.statistician.patch(okara.round, `{"window_days":5}`).status() == 200

    round = okara.field.get(okara.round)
    expect round.int_at("window_days") == 5 and round.text_at("closes_on") == "2027-03-10"
  })
}

// A round of gram with no groups, in a district whose round of wheat has some.
fn empty_round() -> District {
  set_up("okara").with_round(round_of("okara", crop: "gram"), [])
}

fn expect_no_early_close(okara: District) {
  sana = okara.statistician
  refused = sana.post("{okara.round}/close", "")
  expect refused.status() == 409 and refused.text_at("error") == "no_groups"
  expect sana.get(okara.round).json_at("is_closed") == "false"
  expect sana.get("{okara.round}/editions").int_at("items.size") == 0
}

test "a round can't be closed early until it has a group" {
  with_server(() => {
    okara = empty_round()
    (sana, round, hill) = (okara.statistician, okara.round, group_of("hill", [listing("h", 5)], []))
    expect_no_early_close(okara)

    expect sana.post("{round}/groups", hill).status() == 201
    expect sana.delete("{round}/groups/hill").status() == 204
    expect_no_early_close(okara)

    expect sana.post("{round}/groups", hill).status() == 201
    okara.close()
    expect sana.get("{round}/editions/1").text_at("estimate.grade") == "provisional"
  })
}

test "an empty round still closes after its last day, and another season code starts again" {
  with_server(() => {
    okara = empty_round()
    (sana, round) = (okara.statistician, okara.round)
    wait(day * 10)
    expect sana.get(round).json_at("is_closed") == "true"
    expect sana.get("{round}/editions/1").text_at("estimate.grade") == "provisional"
    expect sana.post("{round}/close", "").text_at("error") == "round_closed"

    again = round_of("okara", crop: "gram", closes_on: "2027-04-10")
    expect sana.post("/rounds", again).text_at("error") == "round_exists"
    renamed = round_of("okara", crop: "gram", season: "rabi-2027-b", closes_on: "2027-04-10")
    expect sana.post("/rounds", renamed).status() == 201
  })
}

test "a close that races the removal of the last group never leaves a closed, empty round" {
  with_server(() => {
    okara = empty_round()
    (sana, round) = (okara.statistician, okara.round)
    expect sana.post("{round}/groups", group_of("hill", [listing("h", 5)], [])).status() == 201
    replies = simulate(only: [], () => tasks.map([true, false], closes => {
      if closes { sana.post("{round}/close", "") } else { sana.delete("{round}/groups/hill") }
    }))

    if replies[0].status() == 200 {
      expect replies[1].text_at("error") == "round_closed"
    } else {
      expect replies[0].text_at("error") == "no_groups" and replies[1].status() == 204
    }
  })
}
