import bytes
import ./samples { april, listed, measured, ripens, sown }

test "a return is due from its harvest to the last day of its window, and late after that" {
  statuses = [9, 10, 17, 18].map(day => listed("a", 100).status(7, april(day)))
  expect statuses == [:growing, :due, :due, :late]
}

test "the window follows the village's own harvest date" {
  village = listed("a", 100).after(ripens(20), april(18))
  expect village.due_on(7) == april(27) and village.status(7, april(18)) == :growing
}

test "a return is judged by the day that it first came, even once it's corrected" {
  in_time = listed("a", 100).after(measured(900), april(17)).after(measured(950), april(25))
  expect in_time.outcome == :returned(Return { kg_per_acre: 950, received_on: april(17) })
  expect in_time.status(7, april(25)) == :received
  expect listed("a", 100).after(measured(900), april(18)).status(7, april(25)) == :received_late
}

test "a sowing report replaces the listed area, and takes back a report of no crop" {
  bare = listed("a", 100).after(:not_sown, april(1))
  expect bare.planted_acres() == 0 and bare.status(7, april(30)) == :not_sown
  expect bare.after(each(measured(900), :missed), april(12)) fails :not_sown
  expect bare.after(ripens(12), april(12)) == Village { ..bare, harvest_on: april(12) }

  resown = bare.after(sown(2), april(2))
  expect resown.planted_acres() == 80 and resown.status(7, april(2)) == :growing
}

test "a result is taken after a missed harvest, but nothing takes a result away" {
  village = listed("a", 100).after(:missed, april(11)).after(measured(0), april(12))
  expect village.has_return()
  expect village.after(each(ripens(12), :not_sown, :missed), april(12)) fails :already_returned
}

test "dates that can't be true are refused" {
  expect listed("a", 100).after(each(sown(10), measured(900)), april(9)) fails :future_date
  expect listed("a", 100).after(sown(11), april(20)) fails :harvest_before_sowing

  sown_late = listed("a", 100).after(ripens(30), april(11)).after(sown(11), april(11))
  expect sown_late.after(each(ripens(10), measured(900)), april(20)) fails :harvest_before_sowing
}

test "a harvest may be on the day of its sowing, and either may be today" {
  village = listed("a", 100).after(sown(10), april(10))
  expect village.after(each(ripens(10), measured(900)), april(10)) succeeds
}

test "reports replace a village's figures, and leave its listing alone" {
  village = listed("a", 100).after(sown(2), april(2)).after(ripens(20), april(2))
  expect village.acres == 80 and village.harvest_on == april(20)
  expect village.listed == ListedFigures { acres: 100, harvest_on: april(10) }
}

test "a village that was saved with no listing takes its figures as one" (saved: VillageV1) {
  VillageV1 { code, name, acres, harvest_on, sown_on, outcome } = saved
  figures = ListedFigures { acres, harvest_on }
  var row = List<u8>()
  bytes.write_row(saved, edit row)
  expect bytes.read_row<Village>(row)
    == Village { code, name, listed: figures, acres, harvest_on, sown_on, outcome }
}
