// What `State.rules` asks of a village and the reports about it.
part of state

// Reports and their revisions are kept for good, so they need a limit. It's only on the *extra*
// reports that follow a village's usual number, so one person can still enter a round in a day.
const usual_reports_per_village = 10
const max_extra_reports_per_day = 200

pub data ReportIndexes {
  extra: store.Index<(Text, time.Date)>,  // by author and day
  results: store.Index<Text>,             // by round id
}

pub ReportIndexes is store.Indexes<(Text, Code, Int), FiledReport> {
  fn add_keys(edit self, key: (Text, Code, Int), filed: FiledReport) {
    (round_id, _, number) = key
    if filed.report is :result(_) { @results.add(round_id) }
    if number > usual_reports_per_village {
      @extra.add((filed.filed_by, calendar.day_of(filed.filed_at)))
    }
  }
}

pub type Reports = store.Table<(Text, Code, Int), FiledReport, store.InMemory, ReportIndexes>

fn extra_reports(reports: Reports, author: Str, now: Moment) -> Int {
  reports.count_by(it => it.extra, (author, calendar.day_of(now)))
}

pub fn State.has_room_for_report(
  self,
  round_id: Str,
  village: Code,
  author: Str,
  now: Moment,
) -> Bool {
  @reports.count_under((round_id, village)) < usual_reports_per_village
    or extra_reports(@reports, author, now) < max_extra_reports_per_day
}

// Whether a result has been filed for any of the round's villages, even one that doesn't count.
pub fn State.has_result(self, round_id: Str) -> Bool {
  claim result == any key: (Text, Code, Int) {
    key.0 == round_id and @reports.row(key)?.report is some(:result(_))
  }

  @reports.count_by(it => it.results, round_id) > 0
}

// Whether each of the group's villages is as it was, or as a report or a void that's new in this
// change leaves it. One that has just been added has had no news.
fn changes_by_reports(
  before: State,
  after: State,
  round_id: Str,
  earlier: Group,
  later: Group,
) -> Bool {
  every at, member in later.members {
    if earlier.members.get(at) is some(was) {
      member.village == was.village
        or (new_report(before.reports, after.reports, round_id, was.village.code) is some(filed)
          and filed.leads(was.village, to: member.village))
        or changes_by_void(before, after, round_id, was.village, to: member.village)
    } else {
      member.village.is_as_listed()
    }
  }
}

fn new_report(before: Reports, after: Reports, round_id: Str, village: Code) -> FiledReport? {
  key = (round_id, village, after.count_under((round_id, village)))
  if before.has(key) { none } else { after.get(key) }
}

spec fn has_just_filed(
  before: Reports,
  after: Reports,
  round_id: Str,
  village: Code,
  filed: FiledReport,
) -> Bool {
  number = after.count_in(:under((round_id, village)))
  number <= Int.max_value()
    and before.row((round_id, village, number)) is none
    and after.row((round_id, village, number)) == filed
}

pub proof fn one_report_explains(
  before: State,
  after: State,
  round_id: Str,
  earlier: Group,
  later: Group,
  at: Size,
  filed: FiledReport,
) {
  require at < earlier.members.size and later.members.size == earlier.members.size
  require every other, member in earlier.members {
    other == at or later.members[other].village == member.village
  }

  require has_just_filed(
    before.reports,
    after.reports,
    round_id,
    earlier.members[at].village.code,
    filed,
  )
  require filed.leads(earlier.members[at].village, to: later.members[at].village)
  claim changes_by_reports(before, after, round_id, earlier, later)
}

// The saved village, as it was before this change and as it is after it.
fn village_change(before: State, after: State, round_id: Str, code: Code) -> (Village, Village)? {
  (key, earlier) = try before.groups.find(it => it.village, (round_id, code))
  at = try earlier.find(code)
  later = try after.groups.get(key)?.members.get(at)
  (earlier.members[at].village, later.village)
}

fn FiledReport.leads(self, from: Village, to: Village) -> Bool {
  to == (from.after(@report, calendar.day_of(@filed_at)) catch _ { return false })
}
