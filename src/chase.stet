// Which returns are still owed, and how much each would help.
part holdups

import time
import ./calendar { Window }
import ./code { Code }
import ./coverage { area_of, Coverage, covered_in, planted_in }
import ./group { Group }
import ./village { Acres, Name, Status, Village }

// A place with no return. `village` holds it, and `closes` is what a return would take off the
// group's gap.
pub data Missing { group: Code, place: Size, village: read Village, acres: Acres, closes: Acres }

pub fn Missing.holds_up_estimate(self) -> Bool { @closes > 0 }

fn missing(coverage: Coverage, group: Group, place: Size) -> Missing {
  from group
  claim result.group == coverage.group and result.place == place
  claim if coverage.describes(group) { result.describes(group) }

  acres = group.acres_of(place)
  Missing {
    group: coverage.group,
    place,
    village: group.holder(place),
    acres,
    closes: gap_closed_by(acres, coverage),
  }
}

fn gap_closed_by(acres: Acres, coverage: Coverage) -> Acres {
  require acres >= 0
  claim every with_return: Coverage {
    if with_return.planted == coverage.planted
        and with_return.threshold == coverage.threshold
        and with_return.covered == coverage.covered + acres {
      result == coverage.gap() - with_return.gap()
    }
  }

  min(acres, coverage.gap())
}

// The returns that are owed, with the most useful first. A tie goes to the one that's due first.
pub fn list(groups: [(Code, Group)]) -> List<Missing> {
  claim lists_just(result, groups, [:a_return])
  claim is_descending(result)
  claim every at in 1..result.size {
    if result[at - 1].closes == result[at].closes {
      result[at - 1].village.harvest_on.day_number() <= result[at].village.harvest_on.day_number()
    }
  }

  // Nobody is chased for a return that they've sent, or while they're on standby or replaced.
  claim every entry in result { entry.village.outcome is :awaited }
  claim every entry in result {
    any (code, group) in groups {
      code == entry.group and any at, member in group.members {
        member.village == entry.village and group.standing(at) is :active
      }
    }
  }

  owed = in_need_of(groups, :a_return)
  spec unsorted = owed
  sorted = owed.sorted_by(
    entry => (-entry.closes.units, entry.village.harvest_on.day_number(), entry.village.code[..])
  )
  proof any_order_will_do(sorted, unsorted, groups, [:a_return])
  sorted
}

// The places that no chasing can fill, since they're waiting for a reserve.
pub fn vacancies(groups: [(Code, Group)]) -> List<Missing> {
  claim lists_just(result, groups, [:a_reserve])
  claim is_descending(result)

  vacant = in_need_of(groups, :a_reserve)
  spec unsorted = vacant
  sorted = vacant.sorted_by(entry => -entry.closes.units)
  proof any_order_will_do(sorted, unsorted, groups, [:a_reserve])
  sorted
}

type Need = a_return | a_reserve

fn in_need_of(groups: [(Code, Group)], need: Need) -> List<Missing> {
  claim lists_just(result, groups, [need])

  var found = List<Missing>()
  for at, (code, group) in groups {
    // The list is right for the groups that are done.
    invariant lists_just(found, groups[..at], [need])

    found.append(missing_in(code, group, need))
  }

  found
}

fn missing_in(code: Code, group: Group, need: Need) -> List<Missing> {
  claim lists_just(result, [(code, group)], [need])

  coverage = Coverage(code, group)
  places = group.places().filter(place => match need {
    :a_return => group.is_owed(place)
    :a_reserve => group.is_vacant(place)
  })

  places.map(place => missing(coverage, group, place))
}

// ## What the claims mean

// Whether there's one true entry for each place that has one of these needs, and no other entry.
spec fn lists_just(entries: [Missing], groups: [(Code, Group)], wanted: [Need]) -> Bool {
  (every (code, group) in groups {
    every place in 0..group.holders.size {
      if needs(group, place, wanted) {
        any entry in entries {
          entry.group == code and entry.place == place and entry.describes(group)
        }
      }
    }
  })
    and (every entry in entries {
      any (code, group) in groups {
        entry.group == code and needs(group, entry.place, wanted) and entry.describes(group)
      }
    })
    and if groups.all_distinct(it => it.0) { has_no_repeats(entries) }
}

spec fn is_descending(entries: [Missing]) -> Bool {
  every at in 1..entries.size { entries[at - 1].closes >= entries[at].closes }
}

spec fn has_no_repeats(entries: [Missing]) -> Bool {
  entries.all_distinct(entry => (entry.group, entry.place))
}

spec fn holder_of(group: Group, place: Int) -> Village? {
  group.members.get(try group.holders.get(place))?.village
}

spec fn needs(group: Group, place: Int, wanted: [Need]) -> Bool {
  area_of(group, place) > 0 and holder_of(group, place) is some(village) and match village.outcome {
    :awaited => wanted.has(:a_return)
    :missed | :not_sown => wanted.has(:a_reserve)
    :returned(_) => false
  }
}

// Whether the entry has its place's holder and area, and what a return there would take off the
// gap.
spec fn Missing.describes(self, group: Group) -> Bool {
  holder_of(group, @place) == @village
    and @acres.units == area_of(group, @place)
    and @closes.units == would_close(group, @place)
}

spec fn would_close(group: Group, place: Int) -> Int {
  gap_with(group, covered_in(group)) - gap_with(group, covered_in(group) + area_of(group, place))
}

// The group's gap, if this much of it were covered.
spec fn gap_with(group: Group, covered: Int) -> Int {
  max((planted_in(group) * group.threshold.units).ceil_div(100_00) - covered, 0)
}

proof fn any_order_will_do(
  sorted: [Missing],
  entries: [Missing],
  groups: [(Code, Group)],
  wanted: [Need],
) {
  require is_permutation(sorted, entries), lists_just(entries, groups, wanted)
  claim lists_just(sorted, groups, wanted)
}
