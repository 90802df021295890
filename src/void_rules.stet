// Which reports still stand, and what `State.rules` asks of a void.
part of state

// The village's reports that haven't been voided, in the order that they were filed.
pub fn State.unvoided(self, round_id: Str, village: Code) -> List<history.Entry> {
  keys = @reports.all().under((round_id, village)).keys().filter(key => not @voids.has(key))
  keys.map(key => (@reports.get(key) else panic("the walk has just found it")).entry(key.2))
}

fn FiledReport.entry(self, number: Int) -> history.Entry {
  history.Entry { number, report: @report, filed_on: calendar.day_of(@filed_at) }
}

// Whether a reserve that stands for this place has ever had a result, even one that's now voided.
pub fn State.has_reserve_result(self, round_id: Str, group: Group, place: Size) -> Bool {
  group.stand_ins(place).any(reserve => @has_had_result(round_id, reserve))
}

fn State.has_had_result(self, round_id: Str, village: Code) -> Bool {
  @reports.all().under((round_id, village)).values().any(filed => filed.report is :result(_))
}

// The village's reports that this change has voided.
fn just_voided(before: State, after: State, round_id: Str, village: Code) -> List<Report> {
  keys =
    after.voids.all().under((round_id, village)).keys().filter(key => not before.voids.has(key))
  keys.filter_map(key => before.reports.get(key)?.report)
}

// Whether this change voids a report about the village, and leaves it as its other reports give.
fn changes_by_void(before: State, after: State, round_id: Str, from: Village, to: Village) -> Bool {
  not just_voided(before, after, round_id, from.code).is_empty()
    and to == history.replay(from, after.unvoided(round_id, from.code))
}

// Whether each return that counted still does, unless its village's last result was just voided.
fn keeps_unvoided_returns(
  before: State,
  after: State,
  round_id: Str,
  earlier: Group,
  later: Group,
) -> Bool {
  every place, holder in earlier.holders {
    later.keeps_return_of(earlier, place)
      or (later.members.get(holder) is some(member)
        and not member.village.has_return()
        and just_voided(before, after, round_id, member.village.code).any(it => it is :result(_)))
  }
}

// Whether places have passed only to reserves, apart from one that this change may give back.
fn keeps_places(before: State, after: State, round_id: Str, earlier: Group, later: Group) -> Bool {
  later.follows(earlier) or any place in 0..earlier.holders.size {
    may_go_back(before, after, round_id, earlier, place)
      and later.follows(earlier.with_place_back(place))
  }
}

fn may_go_back(before: State, after: State, round_id: Str, group: Group, place: Size) -> Bool {
  village = group.sampled(place).code
  just_voided(before, after, round_id, village).has(:missed)
    and after.unvoided(round_id, village).all(entry => entry.report is not :missed)
    and not after.has_reserve_result(round_id, group, place)
}
