// How much of a group's planted area has a return, and how far that is from its threshold.
import ./code { Code }
import ./group { Group, Percent, Threshold }
import ./village { Acres, KgPerAcre }

const whole: Percent = 100

pub data Coverage {
  group: Code,
  threshold: Threshold,
  planted: Acres,
  covered: Acres,
  returns: Size,
  kg_per_acre: KgPerAcre?,
}

pub fn Coverage.new(code: Code, group: Group) -> Coverage {
  claim result.group == code and result.threshold == group.threshold
  claim result.planted == group.places().sum(place => group.acres_of(place))

  // Each place is counted once, and only for its holder's return.
  claim result.covered == group.places()
    .filter(place => group.counts(group.holders[place]))
    .sum(place => group.acres_of(place))

  returned = group.places().filter(place => group.holder(place).has_return())
  Coverage {
    group: code,
    threshold: group.threshold,
    planted: group.places().sum(place => group.acres_of(place)),
    covered: returned.sum(place => group.acres_of(place)),
    returns: returned.size,
    kg_per_acre: mean_yield(
      returned.map(place => (group.acres_of(place), group.holder(place).kg_per_acre()))
    ),
  }
}

pub spec fn meets_threshold(coverage: Coverage) -> Bool {
  coverage.covered.units * 100_00 >= coverage.planted.units * coverage.threshold.units
}

// The acres that still need a return before the group meets its threshold.
pub fn Coverage.gap(self) -> Acres {
  claim result >= 0 and (result == 0) == meets_threshold(self)

  // It's enough, and a hundredth of an acre less wouldn't be.
  claim (@covered.units + result.units) * 100_00 >= @planted.units * @threshold.units
  claim result == 0
    or (@covered.units + result.units - 1) * 100_00 < @planted.units * @threshold.units

  needed = Acres.units((@planted.units * @threshold.units).ceil_div(whole.units))
  max(needed - @covered, 0)
}

// This rounds down, so that a group that's just short never seems to have reached its threshold.
pub fn Coverage.percent(self) -> Percent? {
  if @planted == 0 { none } else { whole.mul_div_decimal(@covered, @planted, :down) }
}

// The mean of the yields that are known, weighted by their acres.
pub fn mean_yield(areas: [(Acres, KgPerAcre?)]) -> KgPerAcre? {
  var harvest: i128 = 0, weight: i128 = 0
  for (acres, known) in areas {
    kg_per_acre = known else continue
    harvest += i128(acres.units) * kg_per_acre.units
    weight += acres.units
  }

  if weight == 0 { none } else { KgPerAcre.units(Int((harvest + weight / 2) / weight)) }
}
