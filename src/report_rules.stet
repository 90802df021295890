// What `State.rules` asks of a village and the reports about it.
part of state

// Whether each of the group's villages is as it was, or as a report that's new in this change
// leaves it. One that has just been added has had no news.
fn changes_by_reports(
  before: State,
  after: State,
  round_id: Str,
  earlier: Group,
  later: Group,
) -> Bool {
  every at, member in later.members {
    if earlier.members.get(at) is some(was) {
      member.village == was.village
        or has_new_report(before, after, round_id, was.village, member.village)
    } else {
      member.village.is_as_listed()
    }
  }
}

fn has_new_report(
  before: State,
  after: State,
  round_id: Str,
  earlier: Village,
  later: Village,
) -> Bool {
  key = (round_id, earlier.code, after.reports.count_under((round_id, earlier.code)))
  not before.reports.has(key)
    and after.reports.get(key) is some(filed)
    and filed.leads(earlier, to: later)
}

// Whether the saved village is now as this report leaves it.
fn is_applied(before: State, after: State, round_id: Str, code: Code, filed: FiledReport) -> Bool {
  before.groups.find(it => it.village, (round_id, code)) is some((key, earlier))
    and earlier.find(code) is some(at)
    and after.groups.get(key)?.members.get(at) is some(later)
    and filed.leads(earlier.members[at].village, to: later.village)
}

fn FiledReport.leads(self, from: Village, to: Village) -> Bool {
  to == (from.after(@report, calendar.day_of(@filed_at)) catch _ { return false })
}
