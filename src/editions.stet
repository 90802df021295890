// Closing a round, which issues its first edition, and revising it afterward.
import error
import ./calendar
import ./code { Code }
import ./group { Group }
import ./state { Edition, Round, State }

// The job that closes a round may run late, so this goes by the time too.
fn is_open(round: Round, now: Moment) -> Bool {
  not round.is_closed and now < calendar.end_of(round.closes_on)
}

pub fn check_open(round: Round, now: Moment) {
  if not is_open(round, now) {
    fail error.conflict("The round has closed.", code: "round_closed")
  }
}

pub fn close(edit state: State, round_id: Str, now: Moment) {
  round = state.rounds.get(round_id) else panic("the caller has found the round")
  state.rounds.put(round_id, Round { ..round, is_closed: true })
  issue_if_changed(edit state, round_id, none, now)
}

// Saves a group after news of one of its villages. Once the round has closed, new figures go into
// a new edition.
pub fn save_group(
  edit state: State,
  round_id: Str,
  code: Code,
  group: Group,
  village: Code,
  now: Moment,
) {
  round = state.rounds.get(round_id) else panic("the caller has found the round")
  is_late = not is_open(round, now)

  // What comes after the deadline stays out of the first edition, even if it beats the job.
  if is_late and not round.is_closed { close(edit state, round_id, now) }
  state.groups.put((round_id, code), group)
  if is_late { issue_if_changed(edit state, round_id, village, now) }
}

fn issue_if_changed(edit state: State, round_id: Str, revised_for: Code?, now: Moment) {
  estimate = state.estimate(round_id)
  if state.latest_edition(round_id)?.estimate == estimate { return }
  number = state.editions.count_under(round_id) + 1
  state.editions.insert((round_id, number), Edition { issued_at: now, revised_for, estimate })
}
