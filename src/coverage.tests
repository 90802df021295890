import ./samples { canal_group, listed, measured, record }

test "coverage is by area, and a threshold that's just reached is met" {
  var group = canal_group(80)
  record(edit group, "a", measured(1000))
  expect Coverage("canal", group).gap() == 300

  record(edit group, "b", measured(600))
  coverage = Coverage("canal", group)
  expect coverage.gap() == 0
    and coverage.percent() == some(80)
    and coverage.kg_per_acre == some(850)
}

test "a group that's short by less than a hundredth of an acre is still short" {
  var group = Group(66.67, [listed("a", 2), listed("b", 1)])
  record(edit group, "a", measured(1000))
  coverage = Coverage("canal", group)
  expect coverage.gap() == 0.01 and coverage.percent() == some(66.66)
}

test "a reserve counts for the area of the village that it replaced, which no longer counts" {
  var group = canal_group()
  record(edit group, "a", :missed)
  record(edit group, "a", measured(1))
  record(edit group, "r2", measured(2))
  expect Coverage("canal", group) == Coverage("canal", canal_group())

  record(edit group, "r1", measured(700))
  coverage = Coverage("canal", group)
  expect coverage.covered == 500 and coverage.returns == 1 and coverage.kg_per_acre == some(700)
}

test "a group where nothing was sown has no gap" {
  var group = Group(80, [listed("a", 500)])
  record(edit group, "a", :not_sown)
  expect Coverage("canal", group).gap() == 0 and Coverage("canal", group).percent() is none
}

expect mean_yield([(1, some(0.01)), (1, some(0.02)), (9, none)]) == some(0.02)
expect mean_yield([(0, some(900))]) is none
