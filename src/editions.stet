// Closing a round, which issues its first edition, and revising it afterward.
import error
import ./calendar
import ./code { Code }
import ./coverage
import ./group { Group }
import ./state { Edition, issues_true_figures, Round, State }

fn is_past_last_day(round: Round, now: Moment) -> Bool { now >= calendar.end_of(round.closes_on) }

// The job that closes a round may run late, so this goes by the time too.
pub fn check_open(round: Round, now: Moment) {
  if round.is_closed or is_past_last_day(round, now) {
    fail error.conflict("The round has closed.", code: "round_closed")
  }
}

fn round_of(state: State, round_id: Str) -> Round {
  state.rounds.get(round_id) else panic("the caller has found the round")
}

pub fn close(edit state: State, round_id: Str, now: Moment) {
  state.rounds.put(round_id, Round { ..round_of(state, round_id), is_closed: true })
  issue_if_changed(edit state, round_id, none, now)
}

pub fn close_if_due(edit state: State, round_id: Str, now: Moment) {
  claim if (old state).rounds.row(round_id) is some(was) {
    state.rounds.row(round_id)?.is_closed
      == (was.is_closed or now >= calendar.end_of(was.closes_on))
  }

  claim every id: Text {
    if (old state).is_up_to_date_on(id) { state.is_up_to_date_on(id) }
  }

  round = round_of(state, round_id)
  if not round.is_closed and is_past_last_day(round, now) { close(edit state, round_id, now) }
}

// Saves a group after news of one of its villages. Once the round has closed, new figures go into
// a new edition.
pub fn save_group(
  edit state: State,
  round_id: Str,
  code: Code,
  group: Group,
  village: Code,
  now: Moment,
) {
  claim state.groups.differs_only_at((old state).groups, (round_id, code))
    and state.groups.row((round_id, code)) == group
  claim if state.rounds.row(round_id)?.is_closed == true { not state.needs_edition(round_id) }
  claim if (old state).is_up_to_date() { state.is_up_to_date() }
  claim issues_true_figures(old state, state)

  // Any new edition comes after the earlier ones of a closed round.
  claim every key: (Text, Int) {
    if state.editions.row(key) != (old state).editions.row(key) {
      state.rounds.row(key.0)?.is_closed == true
        and (old state).editions.count_in(:under(key.0))
          < key.1
          <= state.editions.count_in(:under(key.0))
    }
  }

  // A late return creates a revision, which names its village.
  claim if (old state).is_up_to_date_on(round_id)
      and state.rounds.row(round_id)?.is_closed == true
      and (old state).groups.row((round_id, code)) is some(earlier)
      and coverage.returns_in(group) != coverage.returns_in(earlier) {
    latest = state.editions.count_in(:under(round_id))
    latest > (old state).editions.count_in(:under(round_id))
      and latest <= Int.max_value()
      and state.editions.row((round_id, latest))?.revised_for == village
  }

  // What comes after the last day stays out of the first edition, even if it beats the job.
  close_if_due(edit state, round_id, now)
  spec settled = state
  state.groups.put((round_id, code), group)
  proof a_new_return_outdates(settled, state, round_id, code)
  if round_of(state, round_id).is_closed { issue_if_changed(edit state, round_id, village, now) }
}

fn issue_if_changed(edit state: State, round_id: Str, revised_for: Code?, now: Moment) {
  claim if not (old state).has_current_edition(round_id) {
    latest = state.editions.count_in(:under(round_id))
    latest > (old state).editions.count_in(:under(round_id))
      and latest <= Int.max_value()
      and state.editions.row((round_id, latest)) is some(edition)
      and edition.revised_for == revised_for
  }

  claim if state.rounds.row(round_id)?.is_closed == true { state.is_up_to_date_on(round_id) }
  claim every id: Text {
    if id != round_id and (old state).is_up_to_date_on(id) { state.is_up_to_date_on(id) }
  }

  estimate = state.estimate(round_id)
  if state.latest_edition(round_id)?.estimate == estimate { return }
  number = state.editions.count_under(round_id) + 1
  held_up_by = state.holdups(round_id, now)
  edition = Edition { issued_at: now, revised_for, estimate, held_up_by }
  state.editions.insert((round_id, number), edition)
}

// The edition that was current can't be once a group has a different number of returns.
proof fn a_new_return_outdates(before: State, after: State, round_id: Str, code: Code) {
  require identical(after.editions, before.editions)
  claim if before.has_current_edition(round_id)
      and before.groups.row((round_id, code)) is some(earlier)
      and after.groups.row((round_id, code)) is some(later)
      and coverage.returns_in(later) != coverage.returns_in(earlier) {
    not after.has_current_edition(round_id)
  }
}
