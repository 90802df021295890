// Which returns are still owed, and how much each would help.
import ./code { Code }
import ./coverage { Coverage }
import ./group { Group }
import ./village { Acres, Village }

// A place with no return. `village` holds it, and `closes` is what a return would take off the
// group's gap.
pub data Missing { group: Code, village: Village, acres: Acres, closes: Acres }

fn missing(coverage: Coverage, group: Group, place: Size) -> Missing {
  acres = group.acres_of(place)
  Missing {
    group: coverage.group,
    village: group.holder(place),
    acres,
    closes: gap_closed_by(acres, coverage),
  }
}

fn gap_closed_by(acres: Acres, coverage: Coverage) -> Acres {
  require acres >= 0
  claim every with_return: Coverage {
    if with_return.planted == coverage.planted
        and with_return.threshold == coverage.threshold
        and with_return.covered == coverage.covered + acres {
      result == coverage.gap() - with_return.gap()
    }
  }

  min(acres, coverage.gap())
}

// The returns that are owed, with the most useful first. A tie goes to the one that's due first.
pub fn list(groups: [(Code, Group)]) -> List<Missing> {
  claim every at in 1..result.size { result[at - 1].closes >= result[at].closes }

  // Nobody who owes a return is left out, and nobody is chased for one that they've sent.
  claim every (code, group) in groups {
    every place in 0..group.holders.size {
      if group.acres_of(place) > 0 and group.holder(place).outcome is :awaited {
        any entry in result { entry.group == code and entry.village == group.holder(place) }
      }
    }
  }

  claim every entry in result { entry.village.outcome is :awaited }

  owed = groups.flat_map(((code, group)) => owed_in(code, group))
  owed.sorted_by(
    entry => (-entry.closes.units, entry.village.harvest_on.day_number(), entry.village.code[..])
  )
}

fn owed_in(code: Code, group: Group) -> List<Missing> {
  coverage = Coverage(code, group)
  group.places().filter(place => group.is_owed(place)).map(place => missing(coverage, group, place))
}

// The places that no chasing can fill, since they're waiting for a reserve.
pub fn vacancies(groups: [(Code, Group)]) -> List<Missing> {
  vacant = groups.flat_map(((code, group)) => {
    coverage = Coverage(code, group)
    group.places()
      .filter(place => group.is_vacant(place))
      .map(place => missing(coverage, group, place))
  })

  vacant.sorted_by(entry => -entry.closes.units)
}
