// How editions are shown. held_up_by.tests covers the villages that an estimate names.
import bytes
import json
import server/scenarios
import server/store
import ./bureau { harvested, late_okara, with_server }
import ./samples { canal_group, measured, record }

// An edition as it was saved before it had `held_up_by`.
data OldEdition { issued_at: Moment, revised_for: Code? = none, estimate: Estimate }
OldEdition is store.Row

fn shown_from_old_edition(groups: [Coverage]) -> Text {
  var row = List<u8>()
  bytes.write_row(OldEdition { issued_at: Moment.epoch(), estimate: Estimate(groups) }, edit row)
  json.encode(edition_view(1, bytes.read_row<Edition>(row) else panic("it can't be read")))
}

test "editions come in pages, with the newest first" with scenarios {
  with_server(() => {
    okara = late_okara()
    okara.close()
    okara.file("a", [harvested(900)])
    okara.file("b", [harvested(1200)])

    first = okara.get("editions?limit=2")
    expect first.int_at("items.size") == 2
    expect first.int_at("items.0.number") == 3 and first.int_at("items.1.number") == 2
    second = okara.get("editions?limit=2&from={first.text_at("next")}")
    expect second.int_at("items.size") == 1 and second.int_at("items.0.number") == 1
    expect second.json_at("next") == "null"

    latest = okara.get("editions/3")
    expect latest.text_at("estimate.grade") == "final"
    expect latest.json_at("estimate.kg_per_acre") == "1020.00"
    for number in [0, 4] { expect okara.get("editions/{number}").status() == 404 }
  })
}

test "an edition from before held_up_by was recorded shows null, unless it had no gap" {
  var canal = canal_group()
  record(edit canal, "a", measured(900))
  short = Coverage("barani", canal)
  record(edit canal, "b", measured(900))
  met = Coverage("canal", canal)
  expect shown_from_old_edition([short, met]).contains(`"grade":"provisional","held_up_by":null`)
  expect shown_from_old_edition([met]).contains(`"grade":"final","held_up_by":[]`)
  expect shown_from_old_edition([]).contains(`"grade":"provisional","held_up_by":[]`)
}
