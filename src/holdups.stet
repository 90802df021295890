// The few villages that an estimate is most waiting for.
part of chase

const max_holdups = 5  // They go in a footnote.

// The claims have their own copy of that limit, so that a slip in either would fail a proof.
const promised_holdups = 5

// Editions save these, so this has its own copy of all that's shown.
pub data Holdup { village: Code, name: Name, status: Status, closes: Acres }

pub fn holdups(groups: [(Code, Group)], window: Window, today: time.Date) -> List<Holdup> {
  claim every holdup in result {
    any (_, group) in groups { holdup.holds_up(group, window, today) }
  }

  claim every (_, group) in groups { overlooks_none(result, group) }
  claim result.size <= promised_holdups
  claim every at in 1..result.size { result[at - 1].closes >= result[at].closes }

  most_needed(groups).map(entry => Holdup {
    village: entry.village.code,
    name: entry.village.name,
    status: entry.village.status(window, today),
    closes: entry.closes,
  })
}

fn most_needed(groups: [(Code, Group)]) -> List<Missing> {
  claim result.size <= promised_holdups and is_descending(result)
  claim every entry in result {
    entry.closes > 0 and any (_, group) in groups {
      needs(group, entry.place, either_need) and entry.describes(group)
    }
  }

  claim every (_, group) in groups {
    every place in 0..group.holders.size {
      if needs(group, place, either_need) and would_close(group, place) > 0 {
        is_full_from(result, would_close(group, place))
          or any entry in result { entry.place == place and entry.describes(group) }
      }
    }
  }

  claim if groups.all_distinct(it => it.0) { has_no_repeats(result) }

  first_few(both_lists(groups))
}

fn both_lists(groups: [(Code, Group)]) -> List<Missing> {
  claim is_descending(result)
  claim lists_just(result, groups, either_need)

  // The sort is stable, so in a tie a return comes before a vacancy, and each list keeps its order.
  var both = list(groups)
  vacant = vacancies(groups)
  spec (first, second) = (both, vacant)
  both.append(vacant)
  both.sort_by(entry => -entry.closes.units)
  proof merging_lists_both(both, first, second, groups)
  both
}

fn first_few(take entries: List<Missing>) -> List<Missing> {
  proved require is_descending(entries)
  claim result.size <= promised_holdups and is_descending(result)
  claim every entry in result { entry.closes > 0 and (old entries).has(entry) }
  claim if has_no_repeats(old entries) { has_no_repeats(result) }
  claim every entry in old entries {
    if entry.closes > 0 {
      result.has(entry) or is_full_from(result, entry.closes.units)
    }
  }

  entries.truncate(max_holdups)
  entries.into_filtered(entry => entry.holds_up_estimate())
}

// ## What the claims mean

// A place that lacks a return has one of these.
const either_need: [Need] = [:a_return, :a_reserve]

// Whether there's no room for an entry that would close this much.
spec fn is_full_from(entries: [Missing], closes: Int) -> Bool {
  entries.size == promised_holdups and every entry in entries { entry.closes.units >= closes }
}

proof fn merging_lists_both(
  both: [Missing],
  owed: [Missing],
  vacant: [Missing],
  groups: [(Code, Group)],
) {
  require lists_just(owed, groups, [:a_return]), lists_just(vacant, groups, [:a_reserve])
  require is_permutation(both, owed + vacant)
  claim lists_just(both, groups, either_need)
}

// Whether this is a true entry for a village whose return would close some of the group's gap.
pub spec fn Holdup.holds_up(self, group: Group, window: Window, today: time.Date) -> Bool {
  @closes > 0 and any place in 0..group.holders.size {
    needs(group, place, either_need)
      and @closes.units == would_close(group, place)
      and holder_of(group, place) is some(village)
      and @village == village.code
      and @name == village.name
      and (@status is :late)
        == (village.outcome is :awaited and time.days_between(village.harvest_on, today) > window)
  }
}

// Whether each village whose return would close some of the group's gap is named, unless there are
// five entries that would each close as much.
pub spec fn overlooks_none(named: [Holdup], group: Group) -> Bool {
  every place in 0..group.holders.size {
    if needs(group, place, either_need) and would_close(group, place) > 0 {
      (any holdup in named { holder_of(group, place)?.code == holdup.village })
        or named.size == promised_holdups
          and every holdup in named { holdup.closes.units >= would_close(group, place) }
    }
  }
}
