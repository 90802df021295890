import ./samples { april, filed, listed, measured, ripens, sown }
import ./village { Return }

test "with no reports left, a village is as it was listed" {
  reported = listed("a", 100).after(sown(2), april(2)).after(ripens(20), april(2))
  expect replay(reported.after(:missed, april(20)), []) == listed("a", 100)
}

test "a return has the yield of the last result, and the day of the first" {
  entries = filed([measured(900), measured(1500), measured(1600)])
  expect replay(listed("a", 100), entries[1..]).outcome
    == :returned(Return { kg_per_acre: 1600, received_on: april(22) })
}
