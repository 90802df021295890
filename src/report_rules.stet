// The rules on filing a report.
part of state

fn report_rules(before: State, after: State, edit tx: Tx) {
  only_added = after.reports.all_old_rows(before.reports, _ => false)
  reports_never_change = tx.keeps_rule("a filed report never changes", only_added)
  proved require reports_never_change

  reports_take_effect = tx.keeps_rule(
    "a report takes effect as it's filed",
    applies_its_reports(before, after, tx.user_id, tx.now),
  )
  proved require reports_take_effect

  extra_reports_are_limited = tx.keeps_rule(
    "an account files only so many extra reports a day",
    is_within_daily_limit(before, after, tx.user_id, tx.now),
  )
  proved require extra_reports_are_limited
}

// Whether each report in this change has its real author and time, and is applied to its village.
fn applies_its_reports(before: State, after: State, user_id: Str, now: Moment) -> Bool {
  after.reports.all_changes(before.reports, ((id, code, _), _, later) => {
    later is some(filed)
      and filed.filed_by == user_id
      and filed.filed_at == now
      and village_change(before, after, id, code) is some((was, village))
      and filed.leads(was, to: village)
  })
}

fn is_within_daily_limit(before: State, after: State, user_id: Str, now: Moment) -> Bool {
  after.reports.all_changes(before.reports, ((_, _, number), _, _) => {
    number <= usual_reports_per_village
      or extra_reports(after.reports, user_id, now) <= max_extra_reports_per_day
  })
}

fn new_report(before: Reports, after: Reports, round_id: Str, village: Code) -> FiledReport? {
  key = (round_id, village, after.count_under((round_id, village)))
  if before.has(key) { none } else { after.get(key) }
}

fn FiledReport.leads(self, from: Village, to: Village) -> Bool {
  to == (from.after(@report, calendar.day_of(@filed_at)) catch _ { return false })
}

spec fn has_just_filed(
  before: Reports,
  after: Reports,
  round_id: Str,
  village: Code,
  filed: FiledReport,
) -> Bool {
  number = after.count_in(:under((round_id, village)))
  number <= Int.max_value()
    and before.row((round_id, village, number)) is none
    and after.row((round_id, village, number)) == filed
}
