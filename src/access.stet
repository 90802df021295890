// Who may do what. A handler gets its round from here, and doesn't test the caller itself.
import error
import ./code { Code }
import ./state { Posting, Role, Round, State }

pub type Action = see_villages | report | void | see_figures | plan

table may(role: Role, action: Action) -> Bool {
  _                            | :see_villages => true
  :field or :supervisor        | :report       => true
  :supervisor                  | :void         => true
  :supervisor or :statistician | :see_figures  => true
  :statistician                | :plan         => true
  _                            | _             => false
}

// Someone whose role allows an action, in the districts where they work.
pub check Permit { posting: Posting }

pub fn permit(state: State, user_id: Str, action: Action) -> Permit {
  posting = state.postings.get(user_id)
    else fail error.forbidden("An admin has to appoint you first.", code: "not_appointed")
  if not may(posting.role, action) {
    fail error.forbidden("Your role doesn't allow that.", code: "wrong_role")
  }

  Permit { posting }
}

pub fn Permit.covers(self, district: Code) -> Bool {
  @posting.role is :statistician or @posting.districts.has(district)
}

// Another district's round gets 404, as if it didn't exist.
pub fn round(state: State, user_id: Str, id: Str, action: Action) -> Round {
  claim succeeds
    == (state.postings.row(user_id) is some(posting)
      and state.rounds.row(id) is some(saved)
      and is_allowed(posting, saved.district, action))
  claim if succeeds { state.rounds.row(id) == result }

  allowed = permit(state, user_id, action)
  found = error.found(state.rounds.get(id))
  if not allowed.covers(found.district) { fail error.not_found() }
  found
}

spec fn is_allowed(posting: Posting, district: Code, action: Action) -> Bool {
  match posting.role {
    :statistician => action is not :report | :void
    :supervisor => posting.districts.has(district) and action is not :plan
    :field => posting.districts.has(district) and action is :see_villages | :report
  }
}

type Answer = found(Round) | refused(error.Error)

fn answer(state: State, user_id: Str, id: Str, action: Action) -> Answer {
  :found(round(state, user_id, id, action) catch refusal { return :refused(refusal) })
}

// Whatever round someone asks for, they get the same answer or the same refusal as they would if
// another district's round didn't exist. Nothing calls this, since it's only here to be proved.
pub fn hides_other_districts(
  edit state: State,
  user_id: Str,
  asked_id: Str,
  action: Action,
  hidden_id: Str,
) -> ProofOnly<Bool> fails nothing {
  claim result

  hidden = state.rounds.get(hidden_id) else return proof_only(true)
  if state.postings.get(user_id) is some(posting)
      and (posting.role is :statistician or posting.districts.has(hidden.district)) {
    return proof_only(true)
  }

  with_it = answer(state, user_id, asked_id, action)
  state.rounds.remove(hidden_id)
  without_it = answer(state, user_id, asked_id, action)
  proof_only(identical(with_it, without_it))
}
