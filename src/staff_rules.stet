// The rules on who may change what.
part of state

fn staff_rules(before: State, after: State, edit tx: Tx) {
  by_admin = after.postings.all_changes(before.postings, (_, _, _) => tx.role >= admin_role)
  only_admins_appoint = tx.keeps_rule("only an admin appoints staff", by_admin)
  proved require only_admins_appoint

  only_statisticians_plan = tx.keeps_rule(
    "only a statistician plans a round",
    is_planned_by_statistician(before, after, tx.user_id, tx.now),
  )
  proved require only_statisticians_plan

  by_own_staff = after.reports.all_changes(before.reports, ((id, _, _), _, _) => {
    before.is_posted_to(tx.user_id, id)
  })

  only_own_staff_report = tx.keeps_rule("only a district's own staff report for it", by_own_staff)
  proved require only_own_staff_report

  by_own_supervisor = after.voids.all_changes(before.voids, ((id, _, _), _, _) => {
    before.is_posted_to(tx.user_id, id) and before.postings.get(tx.user_id)?.role == :supervisor
  })

  only_own_supervisors_void =
    tx.keeps_rule("only a district's supervisors void its reports", by_own_supervisor)
  proved require only_own_supervisors_void
}

// Anyone's change may close a round whose last day has ended, or bring news of a village.
fn is_planned_by_statistician(before: State, after: State, user_id: Str, now: Moment) -> Bool {
  is_statistician = before.postings.get(user_id)?.role == :statistician
  after.rounds.all_changes(before.rounds, (_, earlier, later) => {
    is_statistician or closes_on_schedule(earlier, later, now)
  })
    and after.groups.all_changes(before.groups, (_, earlier, later) => {
      is_statistician or stays_with_its_threshold(earlier, later)
    })
}

// Whether the member's posting lists the round's district.
fn State.is_posted_to(self, user_id: Str, round_id: Str) -> Bool {
  @postings.get(user_id) is some(posting)
    and @rounds.get(round_id) is some(round)
    and posting.districts.has(round.district)
}
