// These tests break each rule in `State.rules` on purpose. The routes never do, so nothing else
// would notice if a rule were weakened or removed. The helpers come first, and then a section for
// each file of rules.

import ./group { Threshold }
import ./samples { april, canal_group, listed, measured, record, ripens }
import ./village { Sowing, Village }

const harvest_time = april(10).start_of_day()
const deadline = calendar.end_of(april(20))

// The rules that several tests expect by name.
const only_while_open = "a round's window, groups and thresholds change only while it's open"
const only_to_reserves = "a place passes only to a reserve, or back by a void"
const only_by_reports = "a village changes only by a report or a void"

// Returns the name of the rule that `user_id` would break by this edit.
fn broken_rule(
  before: State,
  user_id: Str,
  make_edit: fn(edit State),
  now: Moment = harvest_time,
) -> Text? {
  role = if user_id == "admin" { admin_role } else { 0 }
  var after = copy before, tx = saved_state.fake_tx(user_id, now, role)
  make_edit(edit after)
  saved_state.run_rules(before, after, edit tx)
  tx.broken_rule.map(broken => copy Str(broken.text()))
}

// ## Edits, which are all to the round whose id is "wheat"

fn appoint_staff(edit state: State) {
  state.postings.put("sana", Posting { role: :statistician, districts: [] })
  state.postings.put("farid", Posting { role: :field, districts: ["okara"] })
}

fn widen_window(edit state: State) {
  _ = state.rounds.update("wheat", round => { round.window_days = 9 })
}

fn lower_threshold(edit state: State) { state.groups.put(("wheat", "canal"), canal_group(1)) }
fn relist(edit state: State) { state.groups.put(("wheat", "canal"), canal_group()) }
fn remove_canal(edit state: State) { state.groups.remove(("wheat", "canal")) }

fn add_hill(edit state: State) {
  state.groups.insert(("wheat", "hill"), Group(80, [listed("h", 5)]))
}

fn set_hill_threshold(edit state: State, threshold: Threshold) {
  state.groups.put(("wheat", "hill"), Group(threshold, [listed("h", 5)]))
}

fn remove_hill(edit state: State) { state.groups.remove(("wheat", "hill")) }

fn filing(report: Report, now: Moment = harvest_time, by: Str = "farid") -> FiledReport {
  FiledReport { report, filed_by: by, filed_at: now }
}

// Files a report, and leaves the group alone.
fn file_only(
  edit state: State,
  code: Code,
  report: Report,
  now: Moment = harvest_time,
  by: Str = "farid",
) {
  state.file("wheat", code, filing(report, now, by))
}

// Saves the group with this news of a village, and files no report.
fn apply_only(edit state: State, code: Code, report: Report, now: Moment = harvest_time) {
  var group = state.groups.get(("wheat", "canal")) else panic("the round has that group")
  record(edit group, code, report, day: calendar.day_of(now).day) catch _ {
    panic("that's a valid report")
  }

  state.groups.put(("wheat", "canal"), group)
}

// Does both, as the route would.
fn add_report(edit state: State, code: Code, report: Report, now: Moment = harvest_time) {
  apply_only(edit state, code, report, now)
  file_only(edit state, code, report, now)
}

// Saves a void of one of village a's reports, and leaves the group alone.
fn record_void(edit state: State, voided_by: Str = "saima", number: Int = 1) {
  state.voids.put(("wheat", "a", number), Void {
    reason: "A slip",
    voided_by,
    voided_at: harvest_time,
  })
}

fn void_only_report(edit state: State, voided_by: Str = "saima") {
  record_void(edit state, voided_by)
  relist(edit state)
}

fn mark_closed(edit state: State) {
  _ = state.rounds.update("wheat", round => { round.is_closed = true })
}

fn issue(edit state: State, number: Int, revised_for: Code? = none) {
  edition = Edition { issued_at: Moment.epoch(), revised_for, estimate: state.estimate("wheat") }
  state.editions.insert(("wheat", number), edition)
}

fn close_round(edit state: State) {
  mark_closed(edit state)
  issue(edit state, 1)
}

fn redate_edition(edit state: State) {
  _ = state.editions.update(("wheat", 1), edition => { edition.issued_at += 1s })
}

// ## States to start from

// The staff, and an open round with the group canal.
fn planned() -> State {
  var state = State {}
  appoint_staff(edit state)
  round = Round {
    district: "okara",
    crop: "wheat",
    season: "rabi",
    window_days: 7,
    closes_on: april(20),
  }

  state.rounds.insert("wheat", round)
  state.groups.insert(("wheat", "canal"), canal_group())
  state
}

// The same, once the round has closed.
fn closed() -> State {
  var state = planned()
  close_round(edit state)
  state
}

// The round is open, village a has sent this report, and okara and kasur each have a supervisor.
fn supervised(report: Report) -> State {
  var state = planned()
  state.postings.put("saima", Posting { role: :supervisor, districts: ["okara"] })
  state.postings.put("kiran", Posting { role: :supervisor, districts: ["kasur"] })
  add_report(edit state, "a", report)
  state
}

// ## A check for any change of plan

fn expect_refused_from_deadline(replan: fn(edit State)) {
  expect broken_rule(planned(), "sana", replan, now: deadline - 1ms) is none
  expect broken_rule(planned(), "sana", replan, now: deadline) == only_while_open
}

// ## Staff

test "only an admin appoints staff" {
  expect broken_rule(State {}, "admin", appoint_staff) is none
  expect broken_rule(State {}, "sana", appoint_staff) == "only an admin appoints staff"
}

test "only a statistician plans a round" {
  expect broken_rule(planned(), "sana", widen_window) is none
  expect broken_rule(planned(), "sana", lower_threshold) is none
  expect broken_rule(planned(), "farid", widen_window) == "only a statistician plans a round"
  expect broken_rule(planned(), "farid", lower_threshold) == "only a statistician plans a round"
}

test "only a district's own staff report for it" {
  var before = planned()
  before.postings.put("kamal", Posting { role: :field, districts: ["kasur"] })
  expect broken_rule(before, "farid", state => add_report(edit state, "a", :missed)) is none
  expect broken_rule(before, "kamal", state => add_report(edit state, "a", :missed))
    == "only a district's own staff report for it"
}

test "only a district's supervisors void its reports" {
  before = supervised(measured(900))
  expect broken_rule(before, "saima", state => void_only_report(edit state)) is none
  for other in ["farid", "sana", "kiran", ""] {
    expect broken_rule(before, other, state => void_only_report(edit state, other))
      == "only a district's supervisors void its reports"
  }
}

// ## Plans

test "a closed round can't open again" {
  expect broken_rule(closed(), "sana", state => {
    _ = state.rounds.update("wheat", round => { round.is_closed = false })
  }) == "a closed round stays as it closed"
}

test "an open round keeps its district, crop and season, and is never removed" {
  var before = planned()
  if each(true, false) {
    add_report(edit before, "b", :sowing(Sowing { sown_on: april(1), acres: 300 }))
  }

  same_survey = "a round keeps its district, crop and season, and is never removed"
  expect broken_rule(before, "sana", widen_window) is none
  expect broken_rule(before, "sana", state => state.rounds.remove("wheat")) == same_survey
  expect broken_rule(before, "sana", state => {
    _ = state.rounds.update("wheat", round => {
      match each(0..3) {
        0 => round.district = "kasur"
        1 => round.crop = "gram"
        else => round.season = "kharif"
      }
    })
  }) == same_survey
}

test "a round with no groups closes only when its last day has ended" {
  var empty = planned()
  remove_canal(edit empty)
  too_soon = "a round with no groups isn't closed early"
  expect broken_rule(empty, "sana", close_round, now: deadline - 1ms) == too_soon
  expect broken_rule(empty, "", close_round, now: deadline) is none
  expect broken_rule(planned(), "sana", state => {
    remove_canal(edit state)
    close_round(edit state)
  }) == too_soon
}

test "a closed round's groups and thresholds are fixed, even if an edition shows the change" {
  expect broken_rule(closed(), "sana", state => {
    match each(0..3) {
      0 => lower_threshold(edit state)
      1 => add_hill(edit state)
      else => remove_canal(edit state)
    }

    issue(edit state, 2, revised_for: "a")
  }) == only_while_open
}

test "the plan is fixed once the last day has ended, even before the job has closed the round" {
  expect_refused_from_deadline(widen_window)
  expect_refused_from_deadline(lower_threshold)
  expect_refused_from_deadline(add_hill)
  expect_refused_from_deadline(remove_canal)
}

test "a new group has no news in it" {
  var hill = Group(80, [listed("h", 5)])
  record(edit hill, "h", each(:missed, measured(900)))
  expect broken_rule(planned(), "sana", state => state.groups.put(("wheat", "hill"), hill))
    == "a new group is as it was listed"
}

test "a village can't be its own reserve, or be in two of a round's groups" {
  var group = canal_group()
  group.add_reserve(listed(each("a", "r1"), 5), april(10))
  expect broken_rule(planned(), "sana", state => state.groups.put(("wheat", "canal"), group))
    == "a group lists each village once"

  // The store refuses a change that leaves such a conflict.
  expect planned().groups.has_conflict(("wheat", "hill"), Group(80, [listed(each("a", "r1"), 5)]))
  expect not planned().groups.has_conflict(("gram", "hill"), Group(80, [listed("a", 5)]))
}

test "a result fixes every threshold of its round, and keeps even a silent group in it" {
  var before = planned()
  add_report(edit before, "a", measured(900))
  expect broken_rule(before, "sana", add_hill) is none
  expect broken_rule(before, "sana", widen_window) is none

  add_hill(edit before)
  locked = "a round with a result keeps its groups and thresholds"
  expect broken_rule(before, "sana", remove_hill) == locked
  expect broken_rule(before, "sana", state => set_hill_threshold(edit state, each(60, 90)))
    == locked
  expect broken_rule(before, "sana", state => set_hill_threshold(edit state, 80)) is none
}

test "other news, and another round's result, leave the plan free" {
  var before = planned()
  add_hill(edit before)
  add_report(edit before, "a", :missed)
  before.file("wheat-2", "a", filing(measured(900)))
  expect broken_rule(before, "sana", remove_hill) is none
  expect broken_rule(before, "sana", state => set_hill_threshold(edit state, 60)) is none
}

// ## Villages and their places

test "a replaced village can't get its place back by a fresh group, or by a removal" {
  var replaced = planned()
  add_report(edit replaced, "a", :missed)
  expect broken_rule(replaced, "sana", relist) == only_to_reserves
  expect broken_rule(replaced, "sana", remove_canal) == "a group that has a report is never removed"
}

test "a saved group's sample can't be swapped, cut or added to" {
  (a, b, c) = (listed("a", 500), listed("b", 300), listed("c", 200))
  samples: List<List<Village>> = [[b, a, c], [a, b], [a, b, c, listed("d", 1)]]
  var group = Group(80, samples[each(0..3)])
  for code in ["r1", "r2", "r3"] { group.add_reserve(listed(code, 10), april(1)) }
  expect broken_rule(planned(), "sana", state => state.groups.put(("wheat", "canal"), group))
    == only_to_reserves
}

test "a place goes back only as its last miss is voided" {
  var before = supervised(:missed)
  expect broken_rule(before, "saima", state => void_only_report(edit state)) is none
  add_report(edit before, "a", :missed)
  expect broken_rule(before, "saima", state => void_only_report(edit state)) == only_to_reserves
}

test "a place never goes back once its reserve has had a result, even a voided one" {
  var before = supervised(:missed)
  file_only(edit before, "r1", measured(900))
  before.voids.insert(("wheat", "r1", 1), Void {
    reason: "A slip",
    voided_by: "saima",
    voided_at: harvest_time,
  })

  expect broken_rule(before, "saima", state => void_only_report(edit state)) == only_to_reserves
}

test "a return that counts can't be withdrawn, even by taking its place's area away" {
  var before = planned()
  add_report(edit before, "a", :missed)
  var unsown = before.groups.get(("wheat", "canal")) else panic("the round has that group")
  apply_only(edit before, "r1", measured(900))

  record(edit unsown, "a", :not_sown)
  if each(true, false) { record(edit unsown, "r1", measured(900)) }
  expect broken_rule(before, "farid", state => state.groups.put(("wheat", "canal"), unsown))
    == "a return counts until its result is voided"
}

test "a village changes only by a report about it, and only as that says" {
  expect broken_rule(planned(), "farid", state => apply_only(edit state, "a", :missed))
    == only_by_reports
  (code, news): (Code, Report) = each(("b", measured(900)), ("a", measured(901)), ("a", :not_sown))
  expect broken_rule(planned(), "farid", state => {
    apply_only(edit state, code, news)
    file_only(edit state, "a", measured(900))
  }) == only_by_reports
}

test "an earlier report doesn't excuse a change, and a new reserve brings no news" {
  var reported = planned()
  file_only(edit reported, "a", :missed)
  expect broken_rule(reported, "farid", state => apply_only(edit state, "a", :missed))
    == only_by_reports

  var group = canal_group()
  group.add_reserve(listed("r3", 5).after(measured(900), april(10)), april(10))
  expect broken_rule(planned(), "sana", state => state.groups.put(("wheat", "canal"), group))
    == only_by_reports
}

test "a void excuses no change but the one that the remaining reports give" {
  var before = supervised(:not_sown)
  expect broken_rule(before, "saima", state => {
    void_only_report(edit state)
    apply_only(edit state, each("a", "b"), measured(900))
  }) == only_by_reports

  before = supervised(ripens(9))
  add_report(edit before, "a", measured(900))
  expect broken_rule(before, "saima", state => void_only_report(edit state))
    == "a return counts until its result is voided"
}

// ## Reports

test "a filed report never changes" {
  var before = planned()
  file_only(edit before, "a", :missed)
  expect broken_rule(
    before,
    "farid",
    state => state.reports.put(("wheat", "a", 1), filing(:not_sown)),
  ) == "a filed report never changes"
}

test "a report can't be filed and ignored, backdated, or put in another's name" {
  as_filed = "a report takes effect as it's filed"
  expect broken_rule(planned(), "farid", state => file_only(edit state, "a", measured(900)))
    == as_filed
  expect broken_rule(
    planned(),
    "farid",
    state => add_report(edit state, "a", measured(900)),
    now: harvest_time + 24h,
  ) == as_filed
  expect broken_rule(planned(), "farid", state => {
    apply_only(edit state, "a", :missed)
    file_only(edit state, "a", :missed, by: "sana")
  }) == as_filed
}

test "an account's extra reports are limited over all its rounds, and its others aren't" {
  var before = planned()
  filed = filing(:missed)
  add_report(edit before, "a", :missed)
  for number in 2..=9 { before.reports.insert(("wheat", "a", number), filed) }
  for round in 0..200 { before.reports.insert(("gram-{round}", "a", 11), filed) }
  expect broken_rule(before, "farid", state => state.file("wheat", "a", filed)) is none

  before.file("wheat", "a", filed)
  expect broken_rule(before, "farid", state => state.file("wheat", "a", filed))
    == "an account files only so many extra reports a day"
}

// ## Voids

test "a void never changes" {
  var before = supervised(measured(900))
  void_only_report(edit before)
  expect broken_rule(before, "saima", state => record_void(edit state, "kiran"))
    == "a void never changes"
  expect broken_rule(before, "saima", state => state.voids.remove(("wheat", "a", 1)))
    == "a void never changes"
}

test "a void can't be made and ignored, backdated, put in another's name, or be of no report" {
  (before, as_made) = (supervised(measured(900)), "a void takes effect as it's made")
  expect broken_rule(before, "saima", state => record_void(edit state, number: each(1, 2)))
    == as_made
  expect broken_rule(before, "saima", state => void_only_report(edit state, "kiran")) == as_made
  expect broken_rule(before, "saima", state => void_only_report(edit state), harvest_time + 1s)
    == as_made
}

// ## Editions

test "an edition never changes" {
  expect broken_rule(closed(), "sana", redate_edition) == "an edition never changes"
  expect broken_rule(closed(), "sana", state => state.editions.remove(("wheat", 1)))
    == "an edition never changes"
}

test "a round gets an edition as it closes, and none before that or out of order" {
  in_order = "a closed round's editions are numbered in order"
  expect broken_rule(planned(), "sana", state => issue(edit state, 1)) == in_order
  expect broken_rule(closed(), "sana", state => issue(edit state, each(0, 3))) == in_order
  expect broken_rule(planned(), "sana", mark_closed)
    == "a closed round's latest edition has its current figures"
  expect broken_rule(planned(), "sana", close_round) is none
}

test "a closed round can't take a return without a revision" {
  expect broken_rule(planned(), "farid", state => add_report(edit state, "a", measured(900)))
    is none
  expect broken_rule(closed(), "farid", state => add_report(edit state, "a", measured(900)))
    == "a closed round's latest edition has its current figures"
}

test "a late return makes a revision, even if no estimate shows the need" {
  revision = "a late return that counts creates a revision"
  expect broken_rule(closed(), "farid", state => {
    add_report(edit state, "a", measured(900))
    issue(edit state, 2, revised_for: "a")
  }) is none

  // The last day has ended, and the job has yet to close the round.
  in_time = deadline - 1ms
  expect broken_rule(
    planned(),
    "farid",
    state => add_report(edit state, "a", measured(900), in_time),
    in_time,
  ) is none
  expect broken_rule(
    planned(),
    "farid",
    state => add_report(edit state, "a", measured(900), deadline),
    deadline,
  ) == revision

  // The return is slipped into the first edition.
  expect broken_rule(planned(), "farid", now: deadline, make_edit: state => {
    add_report(edit state, "a", measured(900), deadline)
    close_round(edit state)
  }) == revision
}
