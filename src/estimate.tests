import ./village { Acres }

fn group_with(planted: Acres, covered: Acres, kg_per_acre: KgPerAcre?) -> Coverage {
  Coverage { group: "canal", threshold: 80, planted, covered, returns: 1, kg_per_acre }
}

test "one small group that's short keeps the district provisional" {
  large = group_with(9000, 9000, 1000)
  expect Estimate([large, group_with(10, 7.99, 500)]).grade == :provisional
  expect Estimate([large, group_with(10, 8, 500)]).grade == :final
}

test "a district with no returns isn't final" {
  expect Estimate([]).grade == :provisional
  expect Estimate([group_with(0, 0, none)]).grade == :provisional
}

test "groups are weighted by what they planted, and not by how much has been returned" {
  groups = [group_with(300, 10, 1000), group_with(100, 100, 600), group_with(50, 0, none)]
  expect Estimate(groups).kg_per_acre == some(900)
}
