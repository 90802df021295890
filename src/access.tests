// Who may call each route. The library's searches find the routes by themselves, including any
// that's added later.
import server/access_test { Customer }
import server/request_search
import server/scenarios { TestClient, anonymous }
import server/two_worlds
import ./bureau {
  appoint, group_of, harvested, listing, log_in, missed, not_sown, round_of, set_up, sign_up,
  with_server,
}

with scenarios

const void_route = "/rounds/:id/villages/:code/reports/:number/void"

// A district, with an open round and a closed one.
fn set_up_district(name: Str) -> Customer {
  admin = log_in("admin")
  (spare, spare_id) = appoint("{name}-spare", "supervisor", [name])
  district = set_up(name)
  _ = district.report("a", `{"type":"sowing","sown_on":"2026-11-15","acres":420}`)
  _ = district.report("a", `{"type":"harvest_date","harvest_on":"2027-03-01"}`)
  _ = district.report("b", missed)
  _ = district.report("c", harvested(1000))
  _ = district.report("y", not_sown)
  _ = district.report("x", harvested(900))
  _ = district.void("x", 1)

  forgetful = sign_up("{name}-new").0
  _ = forgetful.post("/password", "password={name}-new+passphrase&new_password=ripe+wheat", :form)

  // The test knows a leak by the district's name, so these have it.
  (sana, named) = (district.statistician, group_of(name, [listing(name, 5)], []))
  gram = "/rounds/{sana.post("/rounds", round_of(name, crop: "gram")).text_at("id")}"
  _ = sana.post("{gram}/groups", named)
  _ = sana.post("{gram}/groups", group_of("typo", [listing("t", 5)], []))
  _ = sana.patch("{gram}/groups/typo", `{"threshold_percent":60}`)
  _ = sana.delete("{gram}/groups/typo")
  _ = sana.post("{gram}/close", "")
  _ = district.supervisor.get("{gram}/editions")
  _ = district.supervisor.get("{gram}/editions/1")
  _ = sana.post("{district.round}/groups", named)

  Customer {
    people: [district.supervisor, district.field],
    staff: [admin, district.statistician],
    staff_only: ["/staff/*", "POST PATCH DELETE /rounds/* except /rounds/:id/villages/*"],
    refused: [
      (district.field, "/rounds/:id/* except /rounds/:id /rounds/:id/villages/*"),
      (district.field, void_route),
      (district.statistician, void_route),
      (district.statistician, "/staff/*"),
      (admin, "/rounds/*"),
    ],
    leavers: [(spare, admin.new_request("DELETE", "/staff/{spare_id}", ""))],
  }
}

test "the health check needs no token, and the rounds do" {
  with_server(() => {
    expect anonymous().get("/healthz").status() == 200
    expect anonymous().get("/rounds").status() == 401
  })
}

test "each route keeps districts and roles apart" {
  set_time_limit(5m)
  access_test.run(with_server, set_up_district)
}

test "no sequence of requests breaks a rule" (seed: request_search.Seed) {
  set_time_limit(5m)
  request_search.run(with_server, seed, set_up_district)
}

fn try_voids(client: TestClient, round: Str) {
  for village in ["a", "b", "c", "x", "nowhere"] {
    for number in 0..=2 {
      _ = client.post("{round}/villages/{village}/reports/{number}/void", `{"reason":"wrong"}`)
    }
  }
}

test "nobody outside a district can tell that it has a round, or what was reported there" {
  set_time_limit(5m)

  // The library would try every three words of the scene as a void's round, village and number,
  // which is more than the test runner can record. So the scene sends the voids itself.
  two_worlds.run(with_server, except: ["POST {void_route}"], scene: worlds => {
    (okara, kasur) = (set_up("okara"), set_up("kasur"))
    sana = kasur.statistician
    outsiders = [okara.supervisor, okara.field, sign_up("stranger").0]
    gram = worlds.secretly(owner: sana, outsiders: outsiders, () => {
      _ = kasur.report("a", harvested(1000))
      _ = kasur.report("b", missed)
      _ = kasur.report("c", harvested(1000))
      _ = kasur.void("c", 1)
      _ = sana.post("{kasur.round}/close", "")
      sana.post("/rounds", round_of("kasur", crop: "gram"))
    })

    for outsider in outsiders {
      _ = outsider.post("/password", "password=a+wrong+guess&new_password=ripe+wheat", :form)
      try_voids(outsider, kasur.round)
      try_voids(outsider, "/rounds/{gram.text_at("id")}")
    }

    worlds.also_get(["/rounds?limit=1"])
  })
}
