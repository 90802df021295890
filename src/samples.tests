// Small values for the tests of the survey's rules.
import time
import ./calendar { Date }
import ./code { Code }
import ./village { MeasuredYield, Measurement, Report, Village, VillageAcres }

pub fn april(day: Int) -> Date { time.Date.of(2027, 4, day) else panic("April has 30 days") }

// A village whose harvest is on 10 April.
pub fn listed(code: Code, acres: VillageAcres) -> Village {
  Village { code, name: "Chak {code}", acres, harvest_on: april(10) }
}

pub fn measured(kg_per_acre: MeasuredYield) -> Report {
  :result(Measurement { harvest_on: april(10), kg_per_acre })
}
