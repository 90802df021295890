// These tests break each rule in `State.rules` on purpose. The routes never do, so nothing else
// would notice if a rule were weakened or removed.

// Returns the name of the rule that `user_id` would break by this edit.
fn broken_rule(before: State, user_id: Str, make_edit: fn(edit State)) -> Text? {
  role = if user_id == "admin" { admin_role } else { 0 }
  var after = copy before, tx = saved_state.fake_tx(user_id, Moment.epoch(), role)
  make_edit(edit after)
  saved_state.run_rules(before, after, edit tx)
  tx.broken_rule.map(broken => copy Str(broken.text()))
}

fn appoint_staff(edit state: State) {
  state.postings.put("sana", Posting { role: :statistician, districts: [] })
  state.postings.put("farid", Posting { role: :field, districts: ["okara"] })
}

test "only an admin appoints staff" {
  expect broken_rule(State {}, "admin", appoint_staff) is none
  expect broken_rule(State {}, "sana", appoint_staff) == "only an admin appoints staff"
}
