import tasks
import time
import server/scenarios { Reply, day, kill, start, wait }
import ./bureau {
  District, group_of, harvested, late_okara, listing, missed, not_sown, restart, set_up, today,
  with_server,
}
import ./samples { april, canal_group, measured, record }

test "a round closes by itself at the end of its last day, as provisional if a group is short"
    with scenarios {
  with_server(() => {
    okara = set_up("okara")
    for village in ["a", "b", "c", "y"] { _ = okara.report(village, harvested(1000)) }
    wait(day * 9 + 9h + 58m)
    expect okara.get("editions/1").status() == 404

    wait(3m)
    first = okara.get("editions/1")
    expect first.text_at("estimate.grade") == "provisional"
    expect first.json_at("estimate.groups.0.gap_acres") == "70.00"
    expect okara.field.get(okara.round).json_at("is_closed") == "true"
    expect okara.field.get("{okara.round}/editions/1").status() == 403
  })
}

test "a round whose closing day has moved closes at the end of the new one" with scenarios {
  with_server(() => {
    var okara = late_okara()
    last_day = each(today, "2027-04-10")
    expect okara.statistician.patch(okara.round, "\{\"closes_on\":\"{last_day}\"}").status() == 200

    nearly_over = time.parse("{last_day}T23:58:00+05:00") else panic("that's a time")
    wait(nearly_over - Clock.now())
    okara.log_in_again()
    expect okara.field.get(okara.round).json_at("is_closed") == "false"
    expect okara.get("editions").int_at("items.size") == 0

    wait(3m)
    expect okara.field.get(okara.round).json_at("is_closed") == "true"
    expect okara.get("editions").int_at("items.size") == 1
    expect okara.get("editions/1").text_at("estimate.grade") == "provisional"
  })
}

test "a round whose last day passed while the server was down closes when it starts"
    with scenarios {
  with_server(() => {
    okara = set_up("okara")
    kill()
    wait(day * 12)
    start([])
    wait(1m)
    expect okara.get("editions").int_at("items.size") == 1
  })
}

test "a statistician closes a round early, and its plan is then fixed" with scenarios {
  with_server(() => {
    okara = set_up("okara")
    (sana, round) = (okara.statistician, okara.round)
    for (village, kg) in [("a", 1000), ("b", 600), ("x", 300)] {
      _ = okara.report(village, harvested(kg))
    }

    expect okara.supervisor.post("{round}/close", "").status() == 403
    okara.close()

    first = sana.get("{round}/editions/1")
    expect first.text_at("estimate.grade") == "final"
      and first.json_at("estimate.kg_per_acre") == "800.00"
    expect first.json_at("estimate") == sana.get("{round}/estimate").body

    refused = [
      sana.post("{round}/close", ""),
      sana.patch(round, `{"closes_on":"2027-05-01"}`),
      sana.patch("{round}/groups/canal", `{"threshold_percent":1}`),
      sana.post("{round}/groups", group_of("hill", [listing("h", 5)], [])),
    ]
    expect refused.all(reply => reply.text_at("error") == "round_closed")
  })
}

fn closed_early() -> District {
  okara = set_up("okara")
  okara.close()
  okara
}

test "each late return creates a revision, and leaves the earlier editions as they were"
    with scenarios {
  with_server(() => {
    okara = closed_early()
    var issued: List<Text> = [okara.get("editions").json_at("items.0")]
    for (village, grade) in [
      ("a", "provisional"),
      ("b", "provisional"),
      ("x", "final"),
      ("y", "final"),
    ] {
      _ = okara.report(village, harvested(1000))
      listed = okara.get("editions")
      expect listed.text_at("items.0.revised_for") == village
      expect listed.text_at("items.0.estimate.grade") == grade
      issued.push(listed.json_at("items.0"))
    }

    restart()
    for at, edition in issued { expect okara.get("editions/{at + 1}").body == edition }
  })
}

test "only news that changes the figures creates a revision" with scenarios {
  with_server(() => {
    okara = closed_early()
    _ = okara.report("b", missed)
    _ = okara.report("b", harvested(1000))
    expect okara.get("editions").int_at("items.size") == 1

    for kg in [700, 700, 750] { _ = okara.report("r1", harvested(kg)) }
    expect okara.get("editions").int_at("items.size") == 3
  })
}

test "a corrected area can make the next edition provisional again" with scenarios {
  with_server(() => {
    okara = closed_early()
    for village in ["a", "b", "x"] { _ = okara.report(village, harvested(1000)) }
    _ = okara.report("y", `{"type":"sowing","sown_on":"2026-11-15","acres":90}`)
    expect okara.get("editions").text_at("items.0.estimate.grade") == "provisional"
    expect okara.get("editions").text_at("items.1.estimate.grade") == "final"
  })
}

test "a return that comes after the deadline, and before the job has run, is still a revision" {
  var state = State {}, group = canal_group()
  round = Round {
    district: "okara",
    crop: "wheat",
    season: "rabi",
    window_days: 7,
    closes_on: april(20),
  }

  state.rounds.insert("wheat", round)
  state.groups.insert(("wheat", "canal"), group)

  record(edit group, "a", measured(900), day: 21)
  save_group(edit state, "wheat", "canal", group, "a", calendar.end_of(april(20)))
  expect state.editions.all().values().map(edition => edition.estimate.groups[0].returns) == [0, 1]
}

fn send_results(district: District) -> List<Reply> {
  tasks.map(["a", "b", "x"], village => {
    client = district.field.with_header("idempotency-key", village)
    client.post("{district.round}/villages/{village}/reports", harvested(1000))
  })
}

test "whatever fails, late returns that arrive together each get one revision" with scenarios {
  with_server(() => {
    okara = closed_early()
    for reply in simulate(() => send_results(okara)) {
      if reply.end is :status(201) {
        expect okara.get("editions").contains("\"revised_for\":{reply.json_at("code")}")
      }
    }

    expect send_results(okara).all(reply => reply.status() == 201)
    expect okara.get("editions").int_at("items.size") == 4
    expect okara.get("editions").text_at("items.0.estimate.grade") == "final"
    expect okara.field.get("{okara.round}/villages/a/reports").int_at("items.size") == 1
  })
}

test "a return that races the close is in the first edition, or else has a revision"
    with scenarios {
  with_server(() => {
    okara = set_up("okara")
    replies = simulate(only: [], () => tasks.map(["a", "close", "b", "x"], step => {
      if step == "close" {
        okara.statistician.post("{okara.round}/close", "")
      } else {
        okara.report(step, harvested(1000))
      }
    }))

    expect replies.map(reply => reply.status()) == [201, 200, 201, 201]

    // From the newest back, each edition has one return fewer.
    listed = okara.get("editions")
    expect listed.json_at("items.0.estimate") == okara.get("estimate").body
    for at in 0..listed.int_at("items.size") {
      groups = "items.{at}.estimate.groups"
      expect listed.int_at("{groups}.0.returns") + listed.int_at("{groups}.1.returns") == 3 - at
    }
  })
}

test "a reserve's result doesn't count for a village that turned out not to be sown"
    with scenarios {
  with_server(() => {
    okara = closed_early()
    _ = okara.report("a", missed)
    _ = okara.report("a", not_sown)
    issued = okara.get("editions").body

    reply = okara.report("r1", harvested(700))
    expect okara.get("editions").int_at("items.0.estimate.groups.1.returns") == 0
    expect okara.get("editions").body == issued
    expect reply.text_at("status") == "received" and reply.json_at("counts") == "false"

    // The result was kept, so it counts if the village had a crop after all.
    _ = okara.report("a", `{"type":"sowing","sown_on":"2026-11-15","acres":90}`)
    expect okara.get("editions").int_at("items.0.estimate.groups.1.returns") == 1
    expect okara.field.get("{okara.round}/villages/r1").json_at("counts") == "true"
  })
}
