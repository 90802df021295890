// Voiding a report: when that's refused, what it leaves of the village, and when the village gets
// its place back. void_rules.stet and village_rules.stet check the outcome, and call none of this.
import error
import ./calendar
import ./code { Code }
import ./editions
import ./group { Group }
import ./history { Entry }
import ./state {
  applies_its_voids, changes_by_void, issues_true_figures, just_voided, keeps_editions_current,
  keeps_places, keeps_unvoided_returns, State, Void,
}
import ./village { Village }

// Voids a report, and returns what `State.find_village` then would.
pub fn save_void(
  edit state: State,
  round_id: Str,
  code: Code,
  number: Int,
  void: Void,
) -> (Code, Group, Size) {
  // These are three of `State.rules`, whose proofs are too long to find there.
  claim if succeeds
      and applies_its_voids(old state, state, void.voided_by, void.voided_at) returns is_kept {
    is_kept
  }

  claim if succeeds and keeps_editions_current(old state, state) returns is_kept { is_kept }
  claim if succeeds { issues_true_figures(old state, state) }

  var (group_code, group, at) = state.find_village(round_id, code)
  check_voidable(state, round_id, group.members[at].village, number)
  apply_void(edit state, round_id, edit group, at, number, void)
  editions.save_group(edit state, round_id, group_code, group, village: code, now: void.voided_at)
  (group_code, group, at)
}

fn check_voidable(state: State, round_id: Str, village: Village, number: Int) {
  key = (round_id, village.code, number)
  if not state.reports.has(key) { fail error.not_found() }
  if state.voids.has(key) {
    fail error.conflict("That report has already been voided.", code: "already_voided")
  }

  reports = state.unvoided(round_id, village.code)
  if first_in_need_of(number, village, reports) is some(other) {
    fail error.conflict(
      "Report {other} would have been refused without this one.",
      code: "report_needed",
    )
  }
}

// Returns the number of the first report that would have been refused without report `number`.
fn first_in_need_of(number: Int, village: Village, entries: [Entry]) -> Int? {
  remaining = entries.filter(entry => entry.number != number)
  refused = refusals(village, remaining)

  // A listing that was made at the upgrade can be at odds with a sowing that has since been
  // corrected. That isn't this void's doing, and matters only if it undoes the correction.
  refused_anyway = Set.of(refusals(village, entries))
  if refused.first_where(other => not refused_anyway.has(other)) is some(first) { return first }
  left = history.replay(village, remaining)
  if left.was_sown_after(left.harvest_on) { refused.first() } else { none }
}

// The numbers of the reports that can't follow the listing and those before them.
fn refusals(village: Village, entries: [Entry]) -> List<Int> {
  var replayed = village.as_listed(), numbers = List<Int>()
  for Entry { number, report, filed_on } in entries {
    if replayed.refusal(report, filed_on) is not none { numbers.push(number) }
    replayed = replayed.with_report(report, filed_on)
  }

  numbers
}

// Saves a void of a report about the member at `at`, and brings the group into line with it.
fn apply_void(
  edit state: State,
  round_id: Str,
  edit group: Group,
  at: Size,
  number: Int,
  void: Void,
) {
  claim group.threshold == old group.threshold
  claim if succeeds {
    left = group.members[at].village
    group.has_only_changed(old group, at, left)
      and changes_by_void(old state, state, round_id, (old group).members[at].village, to: left)
  }

  claim if succeeds
      and keeps_unvoided_returns(old state, state, round_id, old group, group) returns is_kept {
    is_kept
  }

  claim if succeeds and keeps_places(old state, state, round_id, old group, group) returns is_kept {
    is_kept
  }

  claim if (old state).is_up_to_date() { state.is_up_to_date() }

  village = group.members[at].village
  key = (round_id, village.code, number)
  voided = state.reports.get(key)?.report else panic("the caller has found the report")
  state.void(key, void)
  prove just_voided(old state, state, round_id, village.code).has(voided)

  remaining = state.unvoided(round_id, village.code)
  was_last_miss = voided is :missed and remaining.all(entry => entry.report is not :missed)
  if was_last_miss and group.is_replaced_sample(at) {
    // Otherwise a supervisor could pick between the village's result and the reserve's.
    if state.has_reserve_result(round_id, group, at) {
      fail error.conflict(
        "A reserve that stands for the village has had a result.",
        code: "reserve_returned",
      )
    }

    group = group.with_place_back(at)
  }

  left = history.replay(village, remaining)
  if village.has_return() and not left.has_return() and voided is not :result(_) {
    panic("a return rests on a result that hasn't been voided")
  }

  group.restate(at, left, calendar.day_of(void.voided_at)) catch refusal { fail refusal.conflict() }
}
