// The stored data, and the rules that every change to it follows. queries.stet reads the tables,
// and each file named *_rules.stet checks the changes to one subject.
part edition_rules, plan_rules, queries, report_rules, staff_rules, village_rules, void_rules

import error
import time
import server/saved_state { Tx }
import server/store
import ./calendar { Date, Window }
import ./chase { Holdup }
import ./code { Code }
import ./coverage { Coverage }
import ./estimate { Estimate }
import ./group { Group }
import ./history
import ./village { Report, Village }

// The account role of those who appoint staff.
pub const admin_role = 1

pub type Role = field | supervisor | statistician

// What someone is appointed to do. A statistician works in every district, and so lists none.
pub data Posting { role: Role, districts: List<Code> }

// One district's survey of one crop in one season. It closes by itself when `closes_on` ends.
pub data Round {
  district: Code,
  crop: Code,
  season: Code,
  window_days: Window,
  closes_on: Date,
  is_closed: Bool = false,
}

pub data RoundIndexes { survey: store.Index<(Text, Text, Text)>, closes: store.Due }

pub RoundIndexes is store.Indexes<Text, Round> {
  fn add_keys(edit self, _id: Text, round: Round) {
    @survey.add_unique((round.district, round.crop, round.season))
    if not round.is_closed { @closes.add(calendar.end_of(round.closes_on)) }
  }
}

pub data GroupIndexes { village: store.Index<(Text, Text)> }

pub GroupIndexes is store.Indexes<(Text, Code), Group> {
  fn add_keys(edit self, key: (Text, Code), group: Group) {
    (round_id, _) = key
    for member in group.members { @village.add_unique((round_id, member.village.code)) }
  }
}

pub data FiledReport { report: Report, filed_by: Text, filed_at: Moment }

// Reports and their revisions are kept for good, so they need a limit. It's only on the *extra*
// reports that follow a village's usual number, so one person can still enter a round in a day.
const usual_reports_per_village = 10
const max_extra_reports_per_day = 200

pub data ReportIndexes {
  extra: store.Index<(Text, time.Date)>,  // by author and day
  results: store.Index<Text>,             // by round id
}

pub ReportIndexes is store.Indexes<(Text, Code, Int), FiledReport> {
  fn add_keys(edit self, key: (Text, Code, Int), filed: FiledReport) {
    (round_id, _, number) = key
    if filed.report is :result(_) { @results.add(round_id) }
    if number > usual_reports_per_village {
      @extra.add((filed.filed_by, calendar.day_of(filed.filed_at)))
    }
  }
}

pub type Reports = store.Table<(Text, Code, Int), FiledReport, store.InMemory, ReportIndexes>

pub type Reason = Text
  where not it.is_blank() and it.char_count() <= 200, "must have 1 to 200 characters"

pub data Void { reason: Reason, voided_by: Text, voided_at: Moment }

// `revised_for` is the village whose news led to a revision. A first edition has none.
// `held_up_by` is kept apart from `estimate`, since a change to it alone creates no revision. It's
// none in an edition from before it was recorded.
pub data Edition {
  issued_at: Moment,
  revised_for: Code? = none,
  estimate: Estimate,
  held_up_by: List<Holdup>? = none,
}

pub type State {
  pub postings: store.Table<Text, Posting> = store.Table(),  // by member id
  pub rounds: store.Table<Text, Round, store.InMemory, RoundIndexes> = store.Table(),

  // by round id and group
  pub groups: store.Table<(Text, Code), Group, store.InMemory, GroupIndexes> = store.Table(),

  // by round id, village and number
  pub reports: Reports = store.Table(),

  // by the key of the report
  pub voids: store.Table<(Text, Code, Int), Void> = store.Table(),

  // by round id and number
  pub editions: store.Table<(Text, Int), Edition> = store.Table(),
}

pub State is store.Tables

pub const database = saved_state.Database<State>.new()

pub fn State.file(edit self, round_id: Str, village: Code, report: FiledReport) {
  claim has_just_filed(old @reports, @reports, round_id, village, report)
  claim if (old self).is_up_to_date() { @is_up_to_date() }

  number = @reports.count_under((round_id, village)) + 1
  @reports.insert((round_id, village, number), report)
}

pub fn State.void(edit self, key: (Text, Code, Int), void: Void) {
  claim if (old self).is_up_to_date() { @is_up_to_date() }

  @voids.insert(key, void)
}

pub State is saved_state.Stored {
  keeps_members = true

  fn rules(before: State, after: State, edit tx: Tx) {
    // A new table won't compile until it's listed here, so give it its rules too.
    State { postings: _, rounds: _, groups: _, reports: _, voids: _, editions: _ } = after

    // Each has a file of its own. If a change breaks several rules, the log names the first.
    staff_rules(before, after, edit tx)
    plan_rules(before, after, edit tx)
    village_rules(before, after, edit tx)
    report_rules(before, after, edit tx)
    void_rules(before, after, edit tx)
    edition_rules(before, after, edit tx)

    // A new server is up to date, and each change keeps it so. This line has to stay here, since a
    // function passes its helpers' `proved require` lines on to the routes only if it has one too.
    if not tx.skips_proof {
      proved require if before.is_up_to_date() { after.is_up_to_date() }
    }
  }
}
