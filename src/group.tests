import ./samples { april, canal_group, listed, measured, record }
import ./village { HarvestDate }

fn Group.held_by(self) -> Text { @places().map(place => @holder(place).code).join(" ") }

test "a missed harvest calls up the first reserve, and only one" {
  var group = canal_group()
  for _ in 0..2 { record(edit group, "b", :missed) }
  expect group.held_by() == "a r1 c"
  expect [1, 3, 4].map(at => group.standing(at)) == [:replaced, :active, :standby]
}

test "a replaced village's result doesn't win its place back" {
  var group = canal_group()
  record(edit group, "b", :missed)
  record(edit group, "b", measured(900))
  expect group.held_by() == "a r1 c"
}

test "a reserve that turns out to have nothing to measure is replaced in turn" {
  var group = canal_group()
  record(edit group, "b", :missed)
  record(edit group, "r1", each(:missed, :not_sown))
  expect group.held_by() == "a r2 c"
}

test "a reserve that was missed, not sown or already cut is passed over" {
  var group = canal_group()
  record(edit group, "r1", each(:missed, :not_sown, :harvest_date(HarvestDate {
    harvest_on: april(9),
  })))

  record(edit group, "b", :missed)
  expect group.held_by() == "a r2 c"
}

test "a reserve that was measured can be called up after its harvest" {
  var group = canal_group()
  record(edit group, "b", :missed, day: 20)
  expect group.is_vacant(1)
  record(edit group, "r2", measured(900), day: 21)
  expect group.held_by() == "a r2 c"
}

test "a sampled village that sowed nothing needs no reserve" {
  var group = canal_group()
  record(edit group, "b", :not_sown)
  expect group.held_by() == "a b c" and not group.is_vacant(1)
}

test "a new reserve takes the largest vacancy, or the first of two that tie" {
  var group = Group(80, [listed("a", 100), listed("b", 300), listed("c", 300)])
  for at in 0..3 { group.record(at, :missed, april(10)) }
  group.add_reserve(listed("r1", 10), april(10))
  expect group.held_by() == "a r1 c"
}
