// Who may do what. A handler gets its round from here, and doesn't test the caller itself.
import error
import ./code { Code }
import ./state { Posting, Role, Round, State }

pub type Action = see_villages | report | see_figures | plan

table may(role: Role, action: Action) -> Bool {
  _                            | :see_villages => true
  :field or :supervisor        | :report       => true
  :supervisor or :statistician | :see_figures  => true
  :statistician                | :plan         => true
  _                            | _             => false
}

// Someone whose role allows an action, in the districts where they work.
pub check Permit { posting: Posting }

pub fn permit(state: State, user_id: Str, action: Action) -> Permit {
  posting = state.postings.get(user_id)
    else fail error.forbidden("An admin has to appoint you first.", code: "not_appointed")
  if not may(posting.role, action) {
    fail error.forbidden("Your role doesn't allow that.", code: "wrong_role")
  }

  Permit { posting }
}

pub fn Permit.covers(self, district: Code) -> Bool {
  @posting.role is :statistician or @posting.districts.has(district)
}

// Another district's round gets 404, as if it didn't exist.
pub fn round(state: State, user_id: Str, id: Str, action: Action) -> Round {
  allowed = permit(state, user_id, action)
  found = error.found(state.rounds.get(id))
  if not allowed.covers(found.district) { fail error.not_found() }
  found
}
