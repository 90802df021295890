import json
import server/scenarios
import ./bureau { group_of, late_okara, listing, missed, set_up, today, with_server }

with scenarios

fn reserve_s(name: Str, acres: Str) -> Text {
  "\{\"code\":\"s\",\"name\":{json.quote(name)},\"acres\":{acres},\"harvest_on\":\"{today}\"}"
}

test "a statistician changes a threshold and adds a reserve" {
  with_server(() => {
    okara = set_up("okara")
    canal = "{okara.round}/groups/canal"
    expect okara.statistician.patch(canal, `{"threshold_percent":87.5}`).status() == 200
    expect okara.statistician.post("{canal}/reserves", listing("r2", 20)).body
      == `{"code":"canal","threshold_percent":87.50,"sampled":["a","b","c"],"reserves":["r1","r2"]}`

    expect okara.supervisor.patch(canal, `{"threshold_percent":1}`).status() == 403
    expect okara.statistician.patch(canal, `{"threshold_percent":0}`).status() == 400
    expect okara.statistician.patch(canal, `{"threshold_percent":100.01}`).status() == 400
  })
}

test "a village's name has up to 100 letters of any script, and its area two decimal places" {
  with_server(() => {
    okara = late_okara()
    (sana, reserves) = (okara.statistician, "{okara.round}/groups/canal/reserves")
    longest = "ب".repeat(100)
    expect sana.post(reserves, reserve_s(longest + "ب", "12.34")).status() == 400
    expect sana.post(reserves, reserve_s("   ", "12.34")).status() == 400
    expect sana.post(reserves, reserve_s(longest, "12.345")).status() == 400
    expect sana.post(reserves, reserve_s(longest, "12.34")).status() == 201

    added = okara.get("villages/s")
    expect added.text_at("name") == longest and added.json_at("acres") == "12.34"
    expect added.text_at("status") == "not_needed"
  })
}

test "a group is added once, has villages, and shares none" {
  with_server(() => {
    okara = set_up("okara")
    (sana, groups, new) = (okara.statistician, "{okara.round}/groups", listing("new", 5))
    expect sana.post(groups, group_of("canal", [new], [])).text_at("error") == "group_exists"
    expect okara.supervisor.post(groups, group_of("hill", [new], [])).status() == 403
    expect sana.post(groups, group_of("hill", [], [new])).status() == 400
    expect sana.post(groups, group_of("hill", [new], [new])).text_at("error") == "village_repeated"
    expect sana.post("{groups}/barani/reserves", listing("r1", 5)).text_at("error")
      == "village_repeated"
  })
}

test "a round and a group each have a size" {
  with_server(() => {
    okara = set_up("okara")
    (sana, groups) = (okara.statistician, "{okara.round}/groups")
    full = List.filled_by(500, number => listing("v{number}", 5))
    expect sana.post(groups, group_of("full", full, [])).status() == 201
    expect sana.post("{groups}/full/reserves", listing("more", 5)).text_at("error")
      == "too_many_villages"

    for number in 4..=51 {
      reply = sana.post(groups, group_of("g{number}", [listing("w{number}", 5)], []))
      expect reply.status() == if number <= 50 { 201 } else { 409 }
    }
  })
}

test "a group can be removed and entered again, until it has a report or the round closes" {
  with_server(() => {
    okara = set_up("okara")
    (sana, groups) = (okara.statistician, "{okara.round}/groups")
    expect sana.delete("{groups}/barani").status() == 204
    expect sana.post(groups, group_of("barani", [listing("x", 900)], [])).status() == 201

    _ = okara.report("x", missed)
    expect sana.delete("{groups}/barani").text_at("error") == "group_has_reports"
    _ = sana.post("{okara.round}/close", "")
    expect sana.delete("{groups}/canal").text_at("error") == "round_closed"
  })
}
