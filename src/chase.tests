import ./samples { april, canal_group, listed, measured, record }
import ./village { HarvestDate }

fn summary(entries: [Missing]) -> Text {
  entries
    .map(entry => "{entry.village.code}={entry.closes.text().without_trailing_zeros()}")
    .join(" ")
}

test "a small village that's holding up its group comes before a large one that isn't" {
  var canal = canal_group(50)
  record(edit canal, "a", measured(900))
  barani = Group(100, [listed("x", 5), listed("y", 9)])
  expect summary(list([("canal", canal), ("barani", barani)])) == "y=9 x=5 b=0 c=0"
}

test "of two returns that would each close the gap, the one that's due first comes first" {
  var canal = canal_group(60)
  record(edit canal, "a", measured(900))
  expect summary(list([("canal", canal)])) == "b=100 c=100"
  record(edit canal, "c", :harvest_date(HarvestDate { harvest_on: april(2) }))
  expect summary(list([("canal", canal)])) == "c=100 b=100"
}

test "reserves are chased in place of missed villages, and a place that's left over is a vacancy" {
  var canal = canal_group()
  for at in 0..3 { canal.record(at, :missed, april(10)) }
  expect summary(list([("canal", canal)])) == "r1=500 r2=300"
  expect summary(vacancies([("canal", canal)])) == "c=200"
}

test "vacancies are in order of the gap that each would close, and not of their size" {
  var canal = Group(60, [listed("a", 500), listed("b", 300), listed("c", 200)])
  var barani = Group(100, [listed("x", 5), listed("y", 150), listed("z", 7)])
  for code in ["b", "c"] { record(edit canal, code, :missed) }
  for code in ["x", "y"] { record(edit barani, code, :missed) }
  record(edit canal, "a", measured(900))
  record(edit barani, "z", :not_sown)
  expect summary(vacancies([("barani", barani), ("canal", canal)])) == "y=150 b=100 c=100 x=5"
}

expect list([]).is_empty()
