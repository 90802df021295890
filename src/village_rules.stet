// The rules on how a saved group's villages, and the places that they hold, may change.
part of state

fn village_rules(before: State, after: State, edit tx: Tx) {
  places_pass_only_to_reserves = tx.keeps_rule(
    "a place passes only to a reserve, or back by a void",
    all_edited_groups(before, after, keeps_places),
  )
  proved require places_pass_only_to_reserves

  returns_count_until_voided = tx.keeps_rule(
    "a return counts until its result is voided",
    all_edited_groups(before, after, keeps_unvoided_returns),
  )
  proved require returns_count_until_voided

  villages_change_only_by_reports = tx.keeps_rule(
    "a village changes only by a report or a void",
    all_edited_groups(before, after, changes_by_reports),
  )
  proved require villages_change_only_by_reports
}

// Whether each group that this change edits passes the test, which is given both states, the
// round's id, and the group as it was and as it is. `plan_rules` covers adding and removing one.
inline fn all_edited_groups(
  before: State,
  after: State,
  passes: fn(State, State, Str, Group, Group) -> Bool,
) -> Bool {
  after.groups.all_changes(before.groups, ((id, _), earlier, later) => {
    if earlier is some(was) and later is some(group) {
      passes(before, after, id, was, group)
    } else {
      true
    }
  })
}

// Whether places have passed only to reserves, apart from one that this change may give back.
pub fn keeps_places(
  before: State,
  after: State,
  round_id: Str,
  earlier: Group,
  later: Group,
) -> Bool {
  later.follows(earlier) or any place in 0..earlier.holders.size {
    may_go_back(before, after, round_id, earlier, place)
      and later.follows(earlier.with_place_back(place))
  }
}

fn may_go_back(before: State, after: State, round_id: Str, group: Group, place: Size) -> Bool {
  village = group.sampled(place).code
  group.is_replaced_sample(place)
    and just_voided(before, after, round_id, village).has(:missed)
    and after.unvoided(round_id, village).all(entry => entry.report is not :missed)
    and not after.has_reserve_result(round_id, group, place)
}

// Whether each return that counted still does, unless its village's last result was just voided.
pub fn keeps_unvoided_returns(
  before: State,
  after: State,
  round_id: Str,
  earlier: Group,
  later: Group,
) -> Bool {
  every place, holder in earlier.holders {
    later.keeps_return_of(earlier, place)
      or (later.members.get(holder) is some(member)
        and not member.village.has_return()
        and just_voided(before, after, round_id, member.village.code).any(it => it is :result(_)))
  }
}

// Whether each of the group's villages is as it was, or as a report or a void that's new in this
// change leaves it. One that has just been added has had no news.
fn changes_by_reports(
  before: State,
  after: State,
  round_id: Str,
  earlier: Group,
  later: Group,
) -> Bool {
  every at, member in later.members {
    if earlier.members.get(at) is some(was) {
      member.village == was.village
        or (new_report(before.reports, after.reports, round_id, was.village.code) is some(filed)
          and filed.leads(was.village, to: member.village))
        or changes_by_void(before, after, round_id, was.village, to: member.village)
    } else {
      member.village.is_as_listed()
    }
  }
}

pub proof fn one_report_explains(
  before: State,
  after: State,
  round_id: Str,
  earlier: Group,
  later: Group,
  at: Size,
  filed: FiledReport,
) {
  require at < earlier.members.size and later.members.size == earlier.members.size
  require every other, member in earlier.members {
    other == at or later.members[other].village == member.village
  }

  require has_just_filed(
    before.reports,
    after.reports,
    round_id,
    earlier.members[at].village.code,
    filed,
  )
  require filed.leads(earlier.members[at].village, to: later.members[at].village)
  claim changes_by_reports(before, after, round_id, earlier, later)
}

// The saved village, as it was before this change and as it is after it.
fn village_change(before: State, after: State, round_id: Str, code: Code) -> (Village, Village)? {
  (key, earlier) = try before.groups.find(it => it.village, (round_id, code))
  at = try earlier.find(code)
  later = try after.groups.get(key)?.members.get(at)
  (earlier.members[at].village, later.village)
}
