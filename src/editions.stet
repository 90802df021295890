// Closing a round, which issues its first edition.
import error
import ./calendar
import ./state { Edition, Round, State }

// The job that closes a round may run late, so this goes by the time too.
pub fn check_open(round: Round, now: Moment) {
  if round.is_closed or now >= calendar.end_of(round.closes_on) {
    fail error.conflict("The round has closed.", code: "round_closed")
  }
}

pub fn close(edit state: State, round_id: Str, now: Moment) {
  round = state.rounds.get(round_id) else panic("the caller has found the round")
  state.rounds.put(round_id, Round { ..round, is_closed: true })
  state.editions.insert((round_id, 1), Edition {
    issued_at: now,
    estimate: state.estimate(round_id),
  })
}
