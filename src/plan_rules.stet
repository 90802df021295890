// The rules on a round's plan, which is its schedule, its groups and their thresholds.
part of state

fn plan_rules(before: State, after: State, edit tx: Tx) {
  only_open = after.rounds.all_old_rows(before.rounds, round => not round.is_closed)
  closed_rounds_never_change = tx.keeps_rule("a closed round stays as it closed", only_open)
  proved require closed_rounds_never_change

  rounds_keep_their_surveys = tx.keeps_rule(
    "a round keeps its district, crop and season, and is never removed",
    keeps_surveys(before, after),
  )
  proved require rounds_keep_their_surveys

  empty_rounds_never_close_early = tx.keeps_rule(
    "a round with no groups isn't closed early",
    closes_no_empty_round_early(before, after, tx.now),
  )
  proved require empty_rounds_never_close_early

  only_open_rounds_are_planned = tx.keeps_rule(
    "a round's window, groups and thresholds change only while it's open",
    plans_only_open_rounds(before, after, tx.now),
  )
  proved require only_open_rounds_are_planned

  new_groups_are_as_listed =
    tx.keeps_rule("a new group is as it was listed", adds_groups_as_listed(before, after))
  proved require new_groups_are_as_listed

  tx.guard_rule("a group lists each village once", lists_villages_once(before, after))

  reported_groups_stay = tx.keeps_rule(
    "a group that has a report is never removed",
    removes_no_reported_group(before, after),
  )
  proved require reported_groups_stay

  a_result_locks_the_plan = tx.keeps_rule(
    "a round with a result keeps its groups and thresholds",
    keeps_groups_after_a_result(before, after),
  )
  proved require a_result_locks_the_plan
}

// Who may see a round's reports goes by its district, so moving it would hand them to others.
fn keeps_surveys(before: State, after: State) -> Bool {
  after.rounds.all_changes(before.rounds, (_, earlier, later) => {
    was = earlier else return true
    later is some(round)
      and round.district == was.district
      and round.crop == was.crop
      and round.season == was.season
  })
}

// A district has one round for a crop and a season, so closing it by a slip would use that up.
fn closes_no_empty_round_early(before: State, after: State, now: Moment) -> Bool {
  after.rounds.all_changes(before.rounds, (id, earlier, later) => {
    later?.is_closed != true
      or after.groups.count_under(id) > 0
      or closes_on_schedule(earlier, later, now)
  })
}

fn plans_only_open_rounds(before: State, after: State, now: Moment) -> Bool {
  after.rounds.all_changes(before.rounds, (id, earlier, later) => {
    earlier is none or before.is_open(id, now) or closes_on_schedule(earlier, later, now)
  })
    and after.groups.all_changes(before.groups, ((id, _), earlier, later) => {
      before.is_open(id, now) or stays_with_its_threshold(earlier, later)
    })
}

fn adds_groups_as_listed(before: State, after: State) -> Bool {
  after.groups.all_changes(before.groups, (_, earlier, later) => {
    earlier is not none or later?.is_as_listed() == true
  })
}

// The unique index keeps a village out of two groups, but allows it twice in one.
fn lists_villages_once(before: State, after: State) -> Bool {
  after.groups.all_changes(before.groups, (_, _, later) => {
    group = later else return true
    Set.of(group.members.map(member => member.village.code)).size == group.members.size
  })
}

// Otherwise a group could be removed and entered again, with its replaced villages back.
fn removes_no_reported_group(before: State, after: State) -> Bool {
  after.groups.all_changes(before.groups, ((id, _), earlier, later) => {
    later is not none
      or earlier is some(removed)
        and removed.members.all(member => after.reports.count_under((id, member.village.code)) == 0)
  })
}

// Otherwise a district could be made final by fitting its plan to the returns. A group may still be
// added.
fn keeps_groups_after_a_result(before: State, after: State) -> Bool {
  after.groups.all_changes(before.groups, ((id, _), earlier, later) => {
    earlier is none or stays_with_its_threshold(earlier, later) or not after.has_result(id)
  })
}

// Whether a group that changed was neither added, removed nor given another threshold. One that's
// added or removed is none on one side, so its threshold there is none too, and the two differ.
fn stays_with_its_threshold(earlier: Group?, later: Group?) -> Bool {
  earlier?.threshold == later?.threshold
}

// Whether all that happened to a round is that it closed, once its last day had ended.
fn closes_on_schedule(earlier: Round?, later: Round?, now: Moment) -> Bool {
  earlier is some(round)
    and now >= calendar.end_of(round.closes_on)
    and later == Round { ..round, is_closed: true }
}

// This goes by the time too, since the job that closes a round may run late.
fn State.is_open(self, round_id: Str, now: Moment) -> Bool {
  @rounds.get(round_id) is some(round)
    and not round.is_closed
    and now < calendar.end_of(round.closes_on)
}
