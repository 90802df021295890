// The rules on filing a report.
part of state

fn report_rules(before: State, after: State, edit tx: Tx) {
  only_added = after.reports.all_old_rows(before.reports, _ => false)
  reports_never_change = tx.keeps_rule("a filed report never changes", only_added)
  proved require reports_never_change

  reports_take_effect = tx.keeps_rule(
    "a report takes effect as it's filed",
    applies_its_reports(before, after, tx.user_id, tx.now),
  )
  proved require reports_take_effect

  extra_reports_are_limited = tx.keeps_rule(
    "an account files only so many extra reports a day",
    is_within_daily_limit(before, after, tx.user_id, tx.now),
  )
  proved require extra_reports_are_limited
}

// Whether each report in this change has its real author and time, and is applied to its village.
fn applies_its_reports(before: State, after: State, user_id: Str, now: Moment) -> Bool {
  after.reports.all_changes(before.reports, ((id, code, _), _, later) => {
    later is some(filed)
      and filed.filed_by == user_id
      and filed.filed_at == now
      and village_change(before, after, id, code) is some((was, village))
      and filed.leads(was, to: village)
  })
}

fn is_within_daily_limit(before: State, after: State, user_id: Str, now: Moment) -> Bool {
  after.reports.all_changes(before.reports, ((_, _, number), _, _) => {
    number <= usual_reports_per_village
      or extra_reports(after.reports, user_id, now) <= max_extra_reports_per_day
  })
}

// Reports and their revisions are kept for good, so they need a limit. It's only on the *extra*
// reports that follow a village's usual number, so one person can still enter a round in a day.
const usual_reports_per_village = 10
const max_extra_reports_per_day = 200

pub data ReportIndexes {
  extra: store.Index<(Text, time.Date)>,  // by author and day
  results: store.Index<Text>,             // by round id
}

pub ReportIndexes is store.Indexes<(Text, Code, Int), FiledReport> {
  fn add_keys(edit self, key: (Text, Code, Int), filed: FiledReport) {
    (round_id, _, number) = key
    if filed.report is :result(_) { @results.add(round_id) }
    if number > usual_reports_per_village {
      @extra.add((filed.filed_by, calendar.day_of(filed.filed_at)))
    }
  }
}

pub type Reports = store.Table<(Text, Code, Int), FiledReport, store.InMemory, ReportIndexes>

fn extra_reports(reports: Reports, author: Str, now: Moment) -> Int {
  reports.count_by(it => it.extra, (author, calendar.day_of(now)))
}

pub fn State.has_room_for_report(
  self,
  round_id: Str,
  village: Code,
  author: Str,
  now: Moment,
) -> Bool {
  @reports.count_under((round_id, village)) < usual_reports_per_village
    or extra_reports(@reports, author, now) < max_extra_reports_per_day
}

// Whether a result has been filed for any of the round's villages, even one that doesn't count.
pub fn State.has_result(self, round_id: Str) -> Bool {
  claim result == any key: (Text, Code, Int) {
    key.0 == round_id and @reports.row(key)?.report is some(:result(_))
  }

  @reports.count_by(it => it.results, round_id) > 0
}

fn new_report(before: Reports, after: Reports, round_id: Str, village: Code) -> FiledReport? {
  key = (round_id, village, after.count_under((round_id, village)))
  if before.has(key) { none } else { after.get(key) }
}

spec fn has_just_filed(
  before: Reports,
  after: Reports,
  round_id: Str,
  village: Code,
  filed: FiledReport,
) -> Bool {
  number = after.count_in(:under((round_id, village)))
  number <= Int.max_value()
    and before.row((round_id, village, number)) is none
    and after.row((round_id, village, number)) == filed
}

fn FiledReport.leads(self, from: Village, to: Village) -> Bool {
  to == (from.after(@report, calendar.day_of(@filed_at)) catch _ { return false })
}
