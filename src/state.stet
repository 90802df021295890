// The stored data, and the rules that every change to it follows.
part edition_rules, report_rules, void_rules

import time
import server/saved_state { Tx }
import server/store
import ./calendar { Date, Window }
import ./chase { Holdup }
import ./code { Code }
import ./coverage { Coverage }
import ./estimate { Estimate }
import ./group { Group }
import ./history
import ./village { Report, Village }

// The account role of those who appoint staff.
pub const admin_role = 1

pub type Role = field | supervisor | statistician

// What someone is appointed to do. A statistician works in every district, and so lists none.
pub data Posting { role: Role, districts: List<Code> }

// One district's survey of one crop in one season. It closes by itself when `closes_on` ends.
pub data Round {
  district: Code,
  crop: Code,
  season: Code,
  window_days: Window,
  closes_on: Date,
  is_closed: Bool = false,
}

pub data RoundIndexes { survey: store.Index<(Text, Text, Text)>, closes: store.Due }

pub RoundIndexes is store.Indexes<Text, Round> {
  fn add_keys(edit self, _id: Text, round: Round) {
    @survey.add_unique((round.district, round.crop, round.season))
    if not round.is_closed { @closes.add(calendar.end_of(round.closes_on)) }
  }
}

pub data GroupIndexes { village: store.Index<(Text, Text)> }

pub GroupIndexes is store.Indexes<(Text, Code), Group> {
  fn add_keys(edit self, key: (Text, Code), group: Group) {
    (round_id, _) = key
    for member in group.members { @village.add_unique((round_id, member.village.code)) }
  }
}

pub data FiledReport { report: Report, filed_by: Text, filed_at: Moment }

pub type Reason = Text
  where not it.is_blank() and it.char_count() <= 200, "must have 1 to 200 characters"

pub data Void { reason: Reason, voided_by: Text, voided_at: Moment }

// `revised_for` is the village whose news led to a revision. A first edition has none.
// `held_up_by` is kept apart from `estimate`, since a change to it alone creates no revision. It's
// none in an edition from before it was recorded.
pub data Edition {
  issued_at: Moment,
  revised_for: Code? = none,
  estimate: Estimate,
  held_up_by: List<Holdup>? = none,
}

pub type State {
  pub postings: store.Table<Text, Posting> = store.Table(),  // by member id
  pub rounds: store.Table<Text, Round, store.InMemory, RoundIndexes> = store.Table(),

  // by round id and group
  pub groups: store.Table<(Text, Code), Group, store.InMemory, GroupIndexes> = store.Table(),

  // by round id, village and number
  pub reports: Reports = store.Table(),

  // by the key of the report
  pub voids: store.Table<(Text, Code, Int), Void> = store.Table(),

  // by round id and number
  pub editions: store.Table<(Text, Int), Edition> = store.Table(),
}

pub State is store.Tables

pub const database = saved_state.Database<State>.new()

pub fn State.groups_of(self, round_id: Str) -> List<(Code, Group)> {
  // It has every saved group of the round, each once, and no other.
  claim every (code, group) in result { @groups.row((round_id, code)) == group }
  claim every code: Code {
    if @groups.row((round_id, code)) is not none {
      any entry in result { entry.0 == code }
    }
  }

  claim result.all_distinct(entry => entry.0)

  keys = @groups.all().under(round_id).keys()
  keys.map(key => (key.1, @groups.get(key) else panic("the walk has just found it")))
}

pub fn State.estimate(self, round_id: Str) -> Estimate {
  claim @has_figures(round_id, result)

  Estimate(@groups_of(round_id).map(((code, group)) => Coverage(code, group)))
}

pub fn State.holdups(self, round_id: Str, now: Moment) -> List<Holdup> {
  claim @has_holdups(round_id, result, now)

  round = @rounds.get(round_id) else panic("the caller has found the round")
  chase.holdups(@groups_of(round_id), round.window_days, calendar.day_of(now))
}

pub fn State.file(edit self, round_id: Str, village: Code, report: FiledReport) {
  claim has_just_filed(old @reports, @reports, round_id, village, report)
  claim if (old self).is_up_to_date() { @is_up_to_date() }

  number = @reports.count_under((round_id, village)) + 1
  @reports.insert((round_id, village, number), report)
}

pub fn State.void(edit self, key: (Text, Code, Int), void: Void) {
  claim if (old self).is_up_to_date() { @is_up_to_date() }

  @voids.insert(key, void)
}

pub fn State.latest_edition(self, round_id: Str) -> Edition? {
  @editions.get((round_id, @editions.count_under(round_id)))
}

pub State is saved_state.Stored {
  keeps_members = true

  fn rules(before: State, after: State, edit tx: Tx) {
    // A new table won't compile until it's listed here.
    State { postings, rounds, groups, reports, voids, editions } = after

    by_admin = postings.all_changes(before.postings, (_, _, _) => tx.role >= admin_role)
    kept_by_admin = tx.keeps_rule("only an admin appoints staff", by_admin)
    proved require kept_by_admin

    is_statistician = before.postings.get(tx.user_id)?.role == :statistician
    sets_windows = rounds.all_changes(
      before.rounds,
      (_, earlier, later) => is_statistician or closes_on_schedule(earlier, later, tx.now),
    )
    sets_thresholds = groups.all_changes(
      before.groups,
      (_, earlier, later) => is_statistician or earlier?.threshold == later?.threshold,
    )
    kept_planning =
      tx.keeps_rule("only a statistician plans a round", sets_windows and sets_thresholds)
    proved require kept_planning

    by_own_staff = reports.all_changes(before.reports, ((round_id, _, _), _, _) => {
      before.postings.get(tx.user_id) is some(posting)
        and before.rounds.get(round_id) is some(round)
        and posting.districts.has(round.district)
    })

    kept_by_own_staff = tx.keeps_rule("only a district's own staff report for it", by_own_staff)
    proved require kept_by_own_staff

    reports_are_fixed = reports.all_old_rows(before.reports, _ => false)
    kept_reports_are_fixed = tx.keeps_rule("a filed report never changes", reports_are_fixed)
    proved require kept_reports_are_fixed

    by_own_supervisor = voids.all_changes(before.voids, ((round_id, _, _), _, _) => {
      before.postings.get(tx.user_id) is some(posting)
        and before.rounds.get(round_id) is some(round)
        and posting.role is :supervisor
        and posting.districts.has(round.district)
    })

    kept_by_supervisor =
      tx.keeps_rule("only a district's supervisors void its reports", by_own_supervisor)
    proved require kept_by_supervisor

    voids_are_fixed = voids.all_old_rows(before.voids, _ => false)
    kept_voids_are_fixed = tx.keeps_rule("a void never changes", voids_are_fixed)
    proved require kept_voids_are_fixed

    editions_are_fixed = editions.all_old_rows(before.editions, _ => false)
    kept_editions_are_fixed = tx.keeps_rule("an edition never changes", editions_are_fixed)
    proved require kept_editions_are_fixed

    stays_closed = rounds.all_old_rows(before.rounds, round => not round.is_closed)
    kept_stays_closed = tx.keeps_rule("a closed round stays as it closed", stays_closed)
    proved require kept_stays_closed

    // Who may see a round's reports goes by its district, so moving it would hand them to others.
    keeps_survey = rounds.all_changes(before.rounds, (_, earlier, later) => {
      was = earlier else return true
      later is some(round)
        and round.district == was.district
        and round.crop == was.crop
        and round.season == was.season
    })

    kept_survey = tx.keeps_rule(
      "a round keeps its district, crop and season, and is never removed",
      keeps_survey,
    )
    proved require kept_survey

    // A district has one round for a crop and a season, so closing it by a slip would use that up.
    closes_with_groups = rounds.all_changes(before.rounds, (id, earlier, later) => {
      later?.is_closed != true
        or groups.count_under(id) > 0
        or closes_on_schedule(earlier, later, tx.now)
    })

    kept_closing = tx.keeps_rule("a round with no groups isn't closed early", closes_with_groups)
    proved require kept_closing

    // These go by the time too, since the job that closes a round may run late.
    keeps_schedule = rounds.all_changes(before.rounds, (id, earlier, later) => {
      earlier is none or before.is_open(id, tx.now) or closes_on_schedule(earlier, later, tx.now)
    })

    keeps_sample = groups.all_changes(before.groups, ((id, _), earlier, later) => {
      before.is_open(id, tx.now) or earlier?.threshold == later?.threshold
    })

    kept_plan = tx.keeps_rule(
      "a round's window, groups and thresholds change only while it's open",
      keeps_schedule and keeps_sample,
    )
    proved require kept_plan

    start_as_listed = groups.all_changes(before.groups, (_, earlier, later) => {
      earlier is not none or later?.is_as_listed() == true
    })

    kept_as_listed = tx.keeps_rule("a new group is as it was listed", start_as_listed)
    proved require kept_as_listed

    // The unique index keeps a village out of two groups, but allows it twice in one.
    are_listed_once = groups.all_changes(before.groups, (_, _, later) => {
      group = later else return true
      Set.of(group.members.map(member => member.village.code)).size == group.members.size
    })

    tx.guard_rule("a group lists each village once", are_listed_once)

    places_are_kept = groups.all_changes(before.groups, ((id, _), earlier, later) => {
      if earlier is some(was) and later is some(group) {
        keeps_places(before, after, id, was, group)
      } else {
        true
      }
    })

    kept_places =
      tx.keeps_rule("a place passes only to a reserve, or back by a void", places_are_kept)
    proved require kept_places

    returns_are_kept = groups.all_changes(before.groups, ((id, _), earlier, later) => {
      if earlier is some(was) and later is some(group) {
        keeps_unvoided_returns(before, after, id, was, group)
      } else {
        true
      }
    })

    kept_returns = tx.keeps_rule("a return counts until its result is voided", returns_are_kept)
    proved require kept_returns

    // Otherwise a group could be removed and entered again, with its replaced villages back.
    only_unreported = groups.all_changes(before.groups, ((id, _), earlier, later) => {
      later is not none
        or earlier is some(removed)
          and removed.members.all(member => reports.count_under((id, member.village.code)) == 0)
    })

    kept_reported = tx.keeps_rule("a group that has a report is never removed", only_unreported)
    proved require kept_reported

    // Otherwise a district could be made final by fitting its plan to the returns. A removed group
    // has no threshold, so this refuses that too.
    keeps_goal = groups.all_changes(before.groups, ((id, _), earlier, later) => {
      earlier is none or earlier?.threshold == later?.threshold or not after.has_result(id)
    })

    kept_goal = tx.keeps_rule("a round with a result keeps its groups and thresholds", keeps_goal)
    proved require kept_goal

    by_reports = groups.all_changes(before.groups, ((id, _), earlier, later) => {
      if earlier is some(was) and later is some(group) {
        changes_by_reports(before, after, id, was, group)
      } else {
        true
      }
    })

    kept_by_reports = tx.keeps_rule("a village changes only by a report or a void", by_reports)
    proved require kept_by_reports

    are_applied = reports.all_changes(before.reports, ((id, code, _), _, later) => {
      later is some(filed)
        and filed.filed_by == tx.user_id
        and filed.filed_at == tx.now
        and village_change(before, after, id, code) is some((was, village))
        and filed.leads(was, to: village)
    })

    kept_applied = tx.keeps_rule("a report takes effect as it's filed", are_applied)
    proved require kept_applied

    voids_apply = voids_take_effect(before, after, tx.user_id, tx.now)
    kept_voids_apply = tx.keeps_rule("a void takes effect as it's made", voids_apply)
    proved require kept_voids_apply

    are_limited = reports.all_changes(before.reports, ((_, _, number), _, _) => {
      number <= usual_reports_per_village
        or extra_reports(reports, tx.user_id, tx.now) <= max_extra_reports_per_day
    })

    kept_limit = tx.keeps_rule("an account files only so many extra reports a day", are_limited)
    proved require kept_limit

    is_current = keeps_editions_current(before, after)
    kept_current =
      tx.keeps_rule("a closed round's latest edition has its current figures", is_current)
    proved require kept_current

    are_in_order = editions.all_changes(before.editions, ((id, number), _, _) => {
      rounds.get(id)?.is_closed == true
        and before.editions.count_under(id) < number <= editions.count_under(id)
    })

    kept_in_order = tx.keeps_rule("a closed round's editions are numbered in order", are_in_order)
    proved require kept_in_order

    // This looks at the villages and not at any estimate, so it would catch a slip in those.
    revises = groups.all_changes(before.groups, ((id, _), earlier, later) => {
      before.is_open(id, tx.now)
        or not gains_return(earlier, later)
        or is_revised(before, after, id)
    })

    tx.guard_rule("a late return that counts creates a revision", revises)

    if not tx.skips_proof {
      proved require issues_true_figures(before, after)

      // A new server is up to date, and each change keeps it so.
      proved require if before.is_up_to_date() { after.is_up_to_date() }
      proved require if before.is_up_to_date() { revises }
    }
  }
}

// Whether all that happened to a round is that it closed, once its last day had ended.
fn closes_on_schedule(before: Round?, after: Round?, now: Moment) -> Bool {
  before is some(round)
    and now >= calendar.end_of(round.closes_on)
    and after == Round { ..round, is_closed: true }
}

fn State.is_open(self, round_id: Str, now: Moment) -> Bool {
  @rounds.get(round_id) is some(round)
    and not round.is_closed
    and now < calendar.end_of(round.closes_on)
}
