// An estimate names the villages that hold it up.
import bytes
import json
import server/scenarios { Reply, day, kill, start, wait }
import server/store
import ./bureau { District, appoint, group_of, harvested, missed, set_up, with_server }
import ./samples { canal_group, measured }

with scenarios

const ten_days_ago = "2027-02-19"
const today = "2027-03-01"
const in_five_days = "2027-03-06"

fn chak(code: Str, acres: Int, harvest_on: Str) -> Text {
  json.object()
    .put("code", code)
    .put("name", "Chak {code.upper_ascii()}")
    .put("acres", acres)
    .put("harvest_on", harvest_on)
    .finish()
}

// Opens a round with a window of 7 days, which closes in 30.
fn opened() -> District {
  statistician = appoint("sana", "statistician", []).0
  supervisor = appoint("saima", "supervisor", ["okara"]).0
  field = appoint("farid", "field", ["okara"]).0
  new = """
    \{"district":"okara","crop":"wheat","season":"rabi-2027",
      "window_days":7,"closes_on":"2027-03-31"}
    """
  round = "/rounds/{statistician.post("/rounds", new).text_at("id")}"
  District { statistician, supervisor, field, round }
}

fn planned() -> District {
  okara = opened()
  canal = [chak("a", 600, ten_days_ago), chak("b", 400, ten_days_ago)]
  add_group(okara, group_of("canal", canal, [chak("r", 350, today)], threshold: 80))
  barani = [chak("c", 300, today), chak("d", 200, in_five_days)]
  add_group(okara, group_of("barani", barani, [], threshold: 50))
  okara
}

fn add_group(okara: District, group: Str) {
  expect okara.statistician.post("{okara.round}/groups", group).status() == 201
}

fn send(okara: District, villages: List<Text>, report: Str) {
  for village in villages { expect okara.report(village, report).status() == 201 }
}

fn get(okara: District, path: Str) -> Reply { okara.supervisor.get("{okara.round}/{path}") }

// An estimate's grade, and then the village, status and acres of each holdup.
fn summary(estimate: Str) -> Text {
  shown = json.parse(estimate)
  entries = shown.at("held_up_by").items().map(entry => {
    acres = entry.at("closes_gap_acres").float()
    "{entry.at("village").text()} {entry.at("status").text()} {acres}"
  })

  "{shown.at("grade").text()} [{entries.join(", ")}]"
}

fn current(okara: District) -> Text { summary(get(okara, "estimate").body) }

test "with no reports, every sampled village holds up the estimate" {
  with_server(() => {
    okara = planned()
    expect current(okara) == "provisional [a late 600, b late 400, c due 250, d growing 200]"
    expect get(okara, "estimate").json_at("held_up_by.0")
      == `{"village":"a","name":"Chak A","status":"late","closes_gap_acres":600.00}`
    expect okara.statistician.get("{okara.round}/estimate").body == get(okara, "estimate").body
    expect okara.field.get("{okara.round}/estimate").status() == 403
  })
}

test "a village stops holding up the estimate once its group meets its threshold" {
  with_server(() => {
    okara = planned()
    send(okara, ["a"], harvested(900))
    expect current(okara) == "provisional [c due 250, b late 200, d growing 200]"

    send(okara, ["c"], harvested(900))
    expect current(okara) == "provisional [b late 200]"
    expect get(okara, "chase-list").text_at("items.1.village") == "d"

    send(okara, ["b"], harvested(900))
    expect current(okara) == "final []"
  })
}

test "a missed village's reserve holds up the estimate, or the village does if it has none" {
  with_server(() => {
    okara = planned()
    send(okara, ["a", "c"], missed)
    expect current(okara) == "provisional [r due 600, b late 400, c missed 250, d growing 200]"
  })
}

test "in a tie, a return that's owed comes before a place that needs a reserve" {
  with_server(() => {
    okara = planned()
    send(okara, ["a"], harvested(900))
    send(okara, ["b", "r"], missed)
    expect current(okara) == "provisional [c due 250, d growing 200, r missed 200]"
  })
}

test "only the five villages that would close the most are named" {
  with_server(() => {
    okara = planned()
    river = [chak("e", 500, ten_days_ago), chak("f", 100, ten_days_ago)]
    add_group(okara, group_of("river", river, [], threshold: 100))
    expect current(okara)
      == "provisional [a late 600, e late 500, b late 400, c due 250, d growing 200]"
  })
}

test "villages that all tie keep the chase list's order, up to the fifth" {
  with_server(() => {
    okara = opened()
    river = ["z", "y", "x", "w", "v"].map(code => chak(code, 10, today))
    add_group(okara, group_of("river", river + [chak("zz", 10, ten_days_ago)], [], threshold: 100))
    send(okara, ["x", "y", "z"], missed)
    expect current(okara)
      == "provisional [zz late 10, v due 10, w due 10, z missed 10, y missed 10]"
  })
}

test "nobody holds up a round where nothing was sown" {
  with_server(() => {
    okara = planned()
    send(okara, ["a", "b", "c", "d"], `{"type":"not_sown"}`)
    expect current(okara) == "provisional []"
  })
}

test "nobody holds up a round that has no groups" {
  with_server(() => { expect current(opened()) == "provisional []" })
}

fn close(okara: District) {
  expect okara.statistician.post("{okara.round}/close", "").status() == 200
}

fn edition(okara: District, number: Int) -> Text {
  summary(get(okara, "editions/{number}").json_at("estimate"))
}

test "an edition names the villages that hold it up, by itself and in the list" {
  with_server(() => {
    okara = planned()
    send(okara, ["a"], harvested(900))
    close(okara)
    expect edition(okara, 1) == "provisional [c due 250, b late 200, d growing 200]"
    expect get(okara, "editions").json_at("items.0") == get(okara, "editions/1").body
  })
}

test "a revision names the villages that still hold it up, and the first edition keeps its own" {
  with_server(() => {
    okara = planned()
    close(okara)
    send(okara, ["c"], harvested(900))
    expect edition(okara, 2) == "provisional [a late 600, b late 400]"
    expect edition(okara, 1) == "provisional [a late 600, b late 400, c due 250, d growing 200]"
  })
}

test "new names and statuses alone neither change an edition nor create a revision" {
  with_server(() => {
    okara = planned()
    close(okara)
    issued = get(okara, "editions").body

    send(okara, ["a", "c"], missed)
    send(okara, ["b"], `{"type":"harvest_date","harvest_on":"2027-03-20"}`)
    reserve = chak("s", 50, in_five_days)
    expect okara.statistician.post("{okara.round}/groups/barani/reserves", reserve).status() == 201
    wait(day * 8)
    kill()
    start([])
    expect current(okara) == "provisional [r late 600, b growing 400, s due 250, d due 200]"
    expect get(okara, "editions").body == issued
  })
}

// An edition as it was saved before it had `held_up_by`.
data OldEdition { issued_at: Moment, revised_for: Code? = none, estimate: Estimate }
OldEdition is store.Row

fn shown_from_old_edition(groups: [Coverage]) -> Text {
  var row = List<u8>()
  bytes.write_row(OldEdition { issued_at: Moment.epoch(), estimate: Estimate(groups) }, edit row)
  json.encode(edition_view(1, bytes.read_row<Edition>(row) else panic("it can't be read")))
}

test "an edition from before the list was recorded shows null, unless it had no gap" {
  var canal = canal_group()
  samples.send(edit canal, "a", measured(900))
  short = Coverage("barani", canal)
  samples.send(edit canal, "b", measured(900))
  met = Coverage("canal", canal)
  expect shown_from_old_edition([short, met]).contains(`"grade":"provisional","held_up_by":null`)
  expect shown_from_old_edition([met]).contains(`"grade":"final","held_up_by":[]`)
  expect shown_from_old_edition([]).contains(`"grade":"provisional","held_up_by":[]`)
}

test "a round that closes late, after an outage, gives each status as of the day of its edition" {
  with_server(() => {
    okara = set_up("okara")
    send(okara, ["a"], `{"type":"harvest_date","harvest_on":"2027-03-09"}`)
    send(okara, ["b"], `{"type":"harvest_date","harvest_on":"2027-03-10"}`)
    send(okara, ["x"], harvested(900))
    kill()
    wait(day * 11 + 11h)  // It's then 13 March in Pakistan, and still 12 March in UTC.
    start([])
    wait(1m)
    expect edition(okara, 1) == "provisional [a late 500, b due 300, c late 200]"
    expect current(okara) == edition(okara, 1)
  })
}
