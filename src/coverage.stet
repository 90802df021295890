// How much of a group's planted area has a return, and how far that is from its threshold.
import ./code { Code }
import ./group { Group, Percent, Threshold }
import ./village { Acres, KgPerAcre, Return }

const whole: Percent = 100

pub data Coverage {
  group: Code,
  threshold: Threshold,
  planted: Acres,
  covered: Acres,
  returns: Size,
  kg_per_acre: KgPerAcre?,
}

pub fn Coverage.new(code: Code, group: Group) -> Coverage {
  claim result.group == code and result.describes(group)
  claim result.planted >= 0 and (result.kg_per_acre else 0) >= 0
  claim result.planted == group.places().sum(place => group.acres_of(place))

  // The figures never claim a return that they don't rest on.
  claim (result.returns > 0) == (result.covered > 0)

  // Each place is counted once, and only for its holder's return.
  claim result.covered == group.places()
    .filter(place => group.counts(group.holders[place]))
    .sum(place => group.acres_of(place))

  returned = group.places().filter(place => group.is_covered(place))

  // The helpers agree with the spec functions on each place, and so their sums do too.
  prove group.places() == range_list(0, group.holders.size)
  prove every place in 0..group.holders.size {
    group.is_covered(place) == (return_for(group, place) is not none)
      and group.counts(group.holders[place]) == (return_for(group, place) is not none)
      and group.acres_of(place).units == area_of(group, place)
  }

  prove returned == places_with_returns(group)
  prove returned == group.places().filter(place => group.counts(group.holders[place]))
  prove returned.sum(place => group.acres_of(place)).units == covered_in(group)
  yields = returned.map(place => (group.acres_of(place), group.holder(place).kg_per_acre()))
  prove every place in returned {
    place < group.holders.size and return_for(group, place) is not none
  }

  prove every (acres, known) in yields { acres >= 0 and (known else 0) >= 0 }
  prove yields.sum(weight_of) == covered_in(group)
  prove yields.sum(harvest_of) == harvest_in(group)
  Coverage {
    group: code,
    threshold: group.threshold,
    planted: group.places().sum(place => group.acres_of(place)),
    covered: returned.sum(place => group.acres_of(place)),
    returns: returned.size,
    kg_per_acre: mean_yield(yields),
  }
}

// Whether these are the group's figures. This and the spec functions below read the villages
// themselves, and share no helper with the code, so a slip in one would show.
pub spec fn Coverage.describes(self, group: Group) -> Bool {
  @threshold == group.threshold
    and @planted.units == planted_in(group)
    and @covered.units == covered_in(group)
    and @returns == returns_in(group)
    and is_mean(@kg_per_acre, harvest_in(group), covered_in(group))
}

// Areas and yields are in hundredths here.
pub spec fn area_of(group: Group, place: Int) -> Int {
  sampled = group.members.get(place) else return 0
  if sampled.village.outcome is :not_sown { 0 } else { sampled.village.acres.units }
}

pub spec fn return_for(group: Group, place: Int) -> Return? {
  if area_of(group, place) == 0 { return none }
  holder = try group.members.get(try group.holders.get(place))
  if holder.village.outcome is :returned(sent) { sent } else { none }
}

spec fn places_with_returns(group: Group) -> [Int] {
  range_list(0, group.holders.size).filter(place => return_for(group, place) is not none)
}

pub spec fn planted_in(group: Group) -> Int {
  range_list(0, group.holders.size).sum(place => area_of(group, place))
}

pub spec fn covered_in(group: Group) -> Int {
  places_with_returns(group).sum(place => area_of(group, place))
}

pub spec fn returns_in(group: Group) -> Int { places_with_returns(group).size }

spec fn harvest_in(group: Group) -> Int {
  places_with_returns(group)
    .sum(place => area_of(group, place) * (return_for(group, place)?.kg_per_acre.units else 0))
}

// Whether `mean` is `total / weight` to the nearest hundredth, with a half rounded up.
pub spec fn is_mean(mean: KgPerAcre?, total: Int, weight: Int) -> Bool {
  kg = mean else return weight == 0
  (2 * kg.units - 1) * weight <= 2 * total and 2 * total < (2 * kg.units + 1) * weight
}

pub spec fn meets_threshold(coverage: Coverage) -> Bool {
  coverage.covered.units * 100_00 >= coverage.planted.units * coverage.threshold.units
}

// The acres that still need a return before the group meets its threshold.
pub fn Coverage.gap(self) -> Acres {
  claim result >= 0 and (result == 0) == meets_threshold(self)

  // It's enough, and a hundredth of an acre less wouldn't be.
  claim (@covered.units + result.units) * 100_00 >= @planted.units * @threshold.units
  claim result == 0
    or (@covered.units + result.units - 1) * 100_00 < @planted.units * @threshold.units

  needed = Acres.units((@planted.units * @threshold.units).ceil_div(whole.units))
  max(needed - @covered, 0)
}

// This rounds down, so that a group that's just short never seems to have reached its threshold.
pub fn Coverage.percent(self) -> Percent? {
  if @planted == 0 { none } else { whole.mul_div_decimal(@covered, @planted, :down) }
}

// The mean of the yields that are known, weighted by their acres.
pub fn mean_yield(areas: [(Acres, KgPerAcre?)]) -> KgPerAcre? {
  claim if every (acres, known) in areas { acres >= 0 and (known else 0) >= 0 } {
    is_mean(result, areas.sum(harvest_of), areas.sum(weight_of))
  }

  var harvest: i128 = 0, weight: i128 = 0
  for at, (acres, known) in areas {
    invariant harvest == areas[..at].sum(harvest_of) and weight == areas[..at].sum(weight_of)

    kg_per_acre = known else continue
    harvest += i128(acres.units) * kg_per_acre.units
    weight += acres.units
  }

  if weight == 0 { none } else { KgPerAcre.units(Int((harvest + weight / 2) / weight)) }
}

spec fn harvest_of(area: (Acres, KgPerAcre?)) -> Int { area.0.units * (area.1?.units else 0) }

spec fn weight_of(area: (Acres, KgPerAcre?)) -> Int {
  if area.1 is none { 0 } else { area.0.units }
}
