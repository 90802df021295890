import ./samples { april, listed, measured, ripens, sown }
import ./village { Return }

// Report 1 is filed on 21 April, and one more on each day after that.
fn filed(reports: [Report]) -> List<Entry> {
  List.filled_by(reports.size, at => Entry {
    number: at + 1,
    report: reports[at],
    filed_on: april(21 + at),
  })
}

test "with no reports left, a village is as it was listed" {
  reported = listed("a", 100).after(sown(2), april(2)).after(ripens(20), april(2))
  expect replay(reported.after(:missed, april(20)), []) == listed("a", 100)
}

test "a return has the yield of the last result, and the day of the first" {
  entries = filed([measured(900), measured(1500), measured(1600)])
  expect replay(listed("a", 100), entries[1..]).outcome
    == :returned(Return { kg_per_acre: 1600, received_on: april(22) })
}

test "a bare village's sowing is needed by a later miss or result" {
  entries = filed([:not_sown, sown(2), ripens(12), each(:missed, measured(900)), measured(950)])
  expect first_in_need_of(2, listed("a", 100), entries) == 4
  expect first_in_need_of(each(1, 3, 4, 5), listed("a", 100), entries) is none
}

test "a date that made room for a later one is needed, even once that's been corrected" {
  a = listed("a", 100)
  expect first_in_need_of(1, a, filed([ripens(30), sown(15)])) == 2
  expect first_in_need_of(1, a, filed([ripens(30), sown(15), sown(2)])) == 2
  expect first_in_need_of(2, a, filed([sown(8), each(sown(2), :not_sown), ripens(5)])) == 3
}

test "sowings that are after an upgraded listing's harvest block no void, but can't come back" {
  // The village was listed for 30 April, and report 4 had moved that to the 10th by the upgrade.
  upgraded = listed("a", 80)
  entries = filed([sown(15), sown(16), sown(2), measured(900)])
  expect first_in_need_of(each(1, 2, 4), upgraded, entries) is none
  expect first_in_need_of(3, upgraded, entries) == 4
  expect first_in_need_of(3, upgraded, entries[..3]) == 1
}

test "a date that an upgraded listing's mistaken sowing needs can be voided after that sowing" {
  // Report 4 had moved the harvest to 10 April by the upgrade, so that's the listing's date.
  upgraded = listed("a", 80)
  entries = filed([ripens(30), sown(15), sown(2), measured(900)])
  expect first_in_need_of(1, upgraded, entries) == 2
  expect first_in_need_of(2, upgraded, entries) is none
  expect first_in_need_of(1, upgraded, entries.filter(entry => entry.number != 2)) is none
}
