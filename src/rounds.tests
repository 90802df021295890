import server/scenarios
import ./bureau { set_up, sign_up, wheat_round, with_server }

with scenarios

test "a district has one round for a crop and a season" {
  with_server(() => {
    okara = set_up("okara")
    expect okara.statistician.post("/rounds", wheat_round("okara")).text_at("error")
      == "round_exists"
    expect okara.statistician.post("/rounds", wheat_round("kasur")).status() == 201
  })
}

test "staff see their own districts' rounds, and statisticians see them all" {
  with_server(() => {
    (okara, kasur) = (set_up("okara"), set_up("kasur"))
    expect okara.field.get("/rounds").int_at("items.size") == 1
    expect okara.field.get(okara.round).text_at("district") == "okara"
    expect okara.supervisor.get(kasur.round).status() == 404
    expect okara.statistician.get("/rounds").int_at("items.size") == 2
    expect sign_up("stranger").0.get("/rounds").text_at("error") == "not_appointed"
  })
}

test "only a statistician changes the schedule, and not to a day that's past" {
  with_server(() => {
    okara = set_up("okara")
    expect okara.supervisor.patch(okara.round, `{"window_days":30}`).status() == 403
    expect okara.statistician.patch(okara.round, `{"closes_on":"2027-02-28"}`).status() == 400
    expect okara.statistician.patch(okara.round, `{"closes_on":"9999-12-31"}`).status() == 400
    expect okara.statistician.patch(okara.round, `{"window_days":5}`).status() == 200

    round = okara.field.get(okara.round)
    expect round.int_at("window_days") == 5 and round.text_at("closes_on") == "2027-03-10"
  })
}
