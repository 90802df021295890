// Small values for the tests of the survey's rules.
import time
import ./calendar { Date }
import ./code { Code }
import ./group { Group, Threshold }
import ./history { Entry }
import ./village { HarvestDate, MeasuredYield, Measurement, Report, Sowing, Village, VillageAcres }

pub fn april(day: Int) -> Date { time.Date.of(2027, 4, day) else panic("April has 30 days") }

// A village whose harvest is on 10 April.
pub fn listed(code: Code, acres: VillageAcres) -> Village {
  Village(code, "Chak {code}", acres, april(10))
}

pub fn sown(day: Int) -> Report { :sowing(Sowing { sown_on: april(day), acres: 80 }) }
pub fn ripens(day: Int) -> Report { :harvest_date(HarvestDate { harvest_on: april(day) }) }

pub fn measured(kg_per_acre: MeasuredYield) -> Report {
  :result(Measurement { harvest_on: april(10), kg_per_acre })
}

// Report 1 is filed on 21 April, and one more on each day after that.
pub fn filed(reports: [Report]) -> List<Entry> {
  List.filled_by(reports.size, at => Entry {
    number: at + 1,
    report: reports[at],
    filed_on: april(21 + at),
  })
}

// Villages a, b and c are sampled, with 500, 300 and 200 acres, and r1 and r2 are small reserves.
pub fn canal_group(threshold: Threshold = 80) -> Group {
  var group = Group(threshold, [listed("a", 500), listed("b", 300), listed("c", 200)])
  for reserve in [listed("r1", 10), listed("r2", 20)] { group.add_reserve(reserve, april(1)) }
  group
}

// Gives the group this news of a village, on that day of April.
pub fn record(edit group: Group, code: Code, report: Report, day: Int = 10) {
  group.record(group.find(code) else panic("no such village"), report, april(day))
}
