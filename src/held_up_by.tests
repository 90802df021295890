// An estimate names the villages that hold it up.
import json
import server/scenarios { day, kill, start, wait }
import ./bureau {
  District, group_of, harvested, in_five_days, late_canal, listing, missed, not_sown, okara_round,
  restart, set_up, ten_days_ago, today, with_server,
}

with scenarios

// Its villages are late, due and still growing, and only canal has a reserve.
fn round_with_two_groups() -> District {
  canal = late_canal([listing("r", 350, today)])
  sampled = [listing("c", 300, today), listing("d", 200, in_five_days)]
  District("okara", okara_round(), [canal, group_of("barani", sampled, [], threshold: 50)])
}

// An estimate's grade, and then the village, status and acres of each holdup.
fn summary(estimate: Str) -> Text {
  shown = json.parse(estimate)
  entries = shown.at("held_up_by").items().map(entry => {
    acres = entry.at("closes_gap_acres").float()
    "{entry.at("village").text()} {entry.at("status").text()} {acres}"
  })

  "{shown.at("grade").text()} [{entries.join(", ")}]"
}

fn current(okara: District) -> Text { summary(okara.get("estimate").body) }

fn edition(okara: District, number: Int) -> Text {
  summary(okara.get("editions/{number}").json_at("estimate"))
}

test "with no reports, every sampled village holds up the estimate" {
  with_server(() => {
    okara = round_with_two_groups()
    expect current(okara) == "provisional [a late 600, b late 400, c due 250, d growing 200]"
    expect okara.get("estimate").json_at("held_up_by.0")
      == `{"village":"a","name":"چک a","status":"late","closes_gap_acres":600.00}`
    expect okara.statistician.get("{okara.round}/estimate").body == okara.get("estimate").body
    expect okara.field.get("{okara.round}/estimate").status() == 403
  })
}

test "a village stops holding up the estimate once its group meets its threshold" {
  with_server(() => {
    okara = round_with_two_groups()
    okara.file("a", [harvested(900)])
    expect current(okara) == "provisional [c due 250, b late 200, d growing 200]"

    okara.file("c", [harvested(900)])
    expect current(okara) == "provisional [b late 200]"
    expect okara.get("chase-list").text_at("items.1.village") == "d"

    okara.file("b", [harvested(900)])
    expect current(okara) == "final []"
  })
}

test "a missed village's reserve holds up the estimate, or the village does if it has none" {
  with_server(() => {
    okara = round_with_two_groups()
    for village in ["a", "c"] { okara.file(village, [missed]) }
    expect current(okara) == "provisional [r due 600, b late 400, c missed 250, d growing 200]"
  })
}

test "in a tie, a return that's owed comes before a place that needs a reserve" {
  with_server(() => {
    okara = round_with_two_groups()
    okara.file("a", [harvested(900)])
    for village in ["b", "r"] { okara.file(village, [missed]) }
    expect current(okara) == "provisional [c due 250, d growing 200, r missed 200]"
  })
}

test "only the five villages that would close the most are named" {
  with_server(() => {
    okara = round_with_two_groups()
    river = [listing("e", 500, ten_days_ago), listing("f", 100, ten_days_ago)]
    okara.add_group(group_of("river", river, [], threshold: 100))
    expect current(okara)
      == "provisional [a late 600, e late 500, b late 400, c due 250, d growing 200]"
  })
}

test "villages that all tie keep the chase list's order, up to the fifth" {
  with_server(() => {
    okara = District("okara", okara_round(), [])
    river = ["z", "y", "x", "w", "v"].map(code => listing(code, 10, today))
    okara.add_group(
      group_of("river", river + [listing("zz", 10, ten_days_ago)], [], threshold: 100)
    )
    for village in ["x", "y", "z"] { okara.file(village, [missed]) }
    expect current(okara)
      == "provisional [zz late 10, v due 10, w due 10, z missed 10, y missed 10]"
  })
}

test "nobody holds up a round where nothing was sown" {
  with_server(() => {
    okara = round_with_two_groups()
    for village in ["a", "b", "c", "d"] { okara.file(village, [not_sown]) }
    expect current(okara) == "provisional []"
  })
}

test "nobody holds up a round that has no groups" {
  with_server(() => {
    expect current(District("okara", okara_round(), [])) == "provisional []"
  })
}

test "an edition names the villages that hold it up, by itself and in the list" {
  with_server(() => {
    okara = round_with_two_groups()
    okara.file("a", [harvested(900)])
    okara.close()
    expect edition(okara, 1) == "provisional [c due 250, b late 200, d growing 200]"
    expect okara.get("editions").json_at("items.0") == okara.get("editions/1").body
  })
}

test "a revision names the villages that still hold it up, and the first edition keeps its own" {
  with_server(() => {
    okara = round_with_two_groups()
    okara.close()
    okara.file("c", [harvested(900)])
    expect edition(okara, 2) == "provisional [a late 600, b late 400]"
    expect edition(okara, 1) == "provisional [a late 600, b late 400, c due 250, d growing 200]"
  })
}

test "new names and statuses alone neither change an edition nor create a revision" {
  with_server(() => {
    okara = round_with_two_groups()
    okara.close()
    issued = okara.get("editions").body

    for village in ["a", "c"] { okara.file(village, [missed]) }
    okara.file("b", [`{"type":"harvest_date","harvest_on":"2027-03-20"}`])
    reserve = listing("s", 50, in_five_days)
    expect okara.statistician.post("{okara.round}/groups/barani/reserves", reserve).status() == 201
    wait(day * 8)
    restart()
    expect current(okara) == "provisional [r late 600, b growing 400, s due 250, d due 200]"
    expect okara.get("editions").body == issued
  })
}

test "a round that closes late, after an outage, gives each status as of the day of its edition" {
  with_server(() => {
    okara = set_up("okara")
    okara.file("a", [`{"type":"harvest_date","harvest_on":"2027-03-09"}`])
    okara.file("b", [`{"type":"harvest_date","harvest_on":"2027-03-10"}`])
    okara.file("x", [harvested(900)])
    kill()
    wait(day * 11 + 11h)  // It's then 13 March in Pakistan, and still 12 March in UTC.
    start([])
    wait(1m)
    expect edition(okara, 1) == "provisional [a late 500, b due 300, c late 200]"
    expect current(okara) == edition(okara, 1)
  })
}
