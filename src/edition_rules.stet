// The rules on a round's editions, and what the claims ask of their figures.
part of state

fn edition_rules(before: State, after: State, edit tx: Tx) {
  only_added = after.editions.all_old_rows(before.editions, _ => false)
  editions_never_change = tx.keeps_rule("an edition never changes", only_added)
  proved require editions_never_change

  latest_editions_are_current = tx.keeps_rule(
    "a closed round's latest edition has its current figures",
    keeps_editions_current(before, after),
  )
  proved require latest_editions_are_current

  editions_are_in_order = tx.keeps_rule(
    "a closed round's editions are numbered in order",
    numbers_editions_in_order(before, after),
  )
  proved require editions_are_in_order

  late_returns_revise = revises_for_late_returns(before, after, tx.now)
  tx.guard_rule("a late return that counts creates a revision", late_returns_revise)

  if not tx.skips_proof {
    proved require issues_true_figures(before, after)
    proved require if before.is_up_to_date() { late_returns_revise }
  }
}

pub fn State.needs_edition(self, round_id: Str) -> Bool {
  @rounds.get(round_id)?.is_closed == true
    and @latest_edition(round_id)?.estimate != @estimate(round_id)
}

pub fn keeps_editions_current(before: State, after: State) -> Bool {
  after.rounds.all_changes(before.rounds, (id, _, _) => not after.needs_edition(id))
    and after.groups.all_changes(before.groups, ((id, _), _, _) => not after.needs_edition(id))
}

fn numbers_editions_in_order(before: State, after: State) -> Bool {
  after.editions.all_changes(before.editions, ((id, number), _, _) => {
    after.rounds.get(id)?.is_closed == true
      and before.editions.count_under(id) < number <= after.editions.count_under(id)
  })
}

// This looks at the villages and not at any estimate, so it would catch a slip in those.
fn revises_for_late_returns(before: State, after: State, now: Moment) -> Bool {
  after.groups.all_changes(before.groups, ((id, _), earlier, later) => {
    before.is_open(id, now) or not gains_return(earlier, later) or is_revised(before, after, id)
  })
}

fn gains_return(before: Group?, after: Group?) -> Bool {
  before is some(earlier) and after is some(later) and returns_of(later) > returns_of(earlier)
}

fn returns_of(group: Group) -> Int {
  claim result == coverage.returns_in(group)
  claim never panics

  group.places().count(place => group.is_covered(place))
}

fn is_revised(before: State, after: State, round_id: Str) -> Bool {
  after.editions.count_under(round_id) > before.editions.count_under(round_id)
    and after.latest_edition(round_id)?.revised_for is not none
}

// ## What the claims mean

// Whether the estimate is the right one for the round's saved groups, with each of them once.
pub spec fn State.has_figures(self, round_id: Str, estimate: Estimate) -> Bool {
  (every listed in estimate.groups {
    @groups.row((round_id, listed.group)) is some(group) and listed.describes(group)
  })
    and (every code: Code {
      if @groups.row((round_id, code)) is not none {
        any listed in estimate.groups { listed.group == code }
      }
    })
    and estimate.groups.all_distinct(listed => listed.group)
    and estimate.is_graded_rightly()
    and estimate.has_mean_yield()
}

// A saved group that's short of its threshold keeps the district provisional, whatever the others
// do.
pub proof fn final_means_every_saved_group(
  state: State,
  round_id: Str,
  estimate: Estimate,
  code: Code,
) {
  require state.has_figures(round_id, estimate), estimate.grade is :final
  claim if state.groups.row((round_id, code)) is some(group) {
    coverage.covered_in(group) * 100_00 >= coverage.planted_in(group) * group.threshold.units
  }
}

// Whether these villages hold up the round's saved groups, and none that matters more is left out.
pub spec fn State.has_holdups(self, round_id: Str, named: [Holdup], now: Moment) -> Bool {
  @rounds.row(round_id) is some(round)
    and are_held_up_by(@groups, round_id, named, round.window_days, now)
}

spec fn are_held_up_by(
  groups: store.Table<(Text, Code), Group, store.InMemory, GroupIndexes>,
  round_id: Str,
  named: [Holdup],
  window: Window,
  now: Moment,
) -> Bool {
  opaque

  (every holdup in named {
    any code: Code {
      groups.row((round_id, code)) is some(group)
        and holdup.holds_up(group, window, calendar.day_of(now))
    }
  })
    and every code: Code {
      if groups.row((round_id, code)) is some(group) { chase.overlooks_none(named, group) }
    }
}

pub proof fn nobody_holds_up_a_final_estimate(
  state: State,
  round_id: Str,
  estimate: Estimate,
  named: [Holdup],
  now: Moment,
) {
  require state.has_figures(round_id, estimate), state.has_holdups(round_id, named, now)
  claim if estimate.grade is :final { named.is_empty() }
}

spec fn State.bears_out(self, round_id: Str, edition: Edition) -> Bool {
  @has_figures(round_id, edition.estimate)
    and edition.held_up_by is some(named)
    and @has_holdups(round_id, named, edition.issued_at)
}

// A first edition has the figures from before the change that closed its round, so it leaves out
// any late news in that change. A revision has those from after its change.
pub spec fn issues_true_figures(before: State, after: State) -> Bool {
  every key: (Text, Int) {
    if before.editions.row(key) is none and after.editions.row(key) is some(edition) {
      if edition.revised_for is none {
        before.bears_out(key.0, edition)
      } else {
        after.bears_out(key.0, edition)
      }
    }
  }
}

// Each closed round's latest edition has its true figures, and an open round has no edition.
pub spec fn State.is_up_to_date(self) -> Bool {
  every id: Text { @is_up_to_date_on(id) }
}

pub spec fn State.is_up_to_date_on(self, round_id: Str) -> Bool {
  if @rounds.row(round_id)?.is_closed == true {
    @has_current_edition(round_id)
  } else {
    @editions.count_in(:under(round_id)) == 0
  }
}

pub spec fn State.has_current_edition(self, round_id: Str) -> Bool {
  latest = @editions.count_in(:under(round_id))
  latest <= Int.max_value()
    and @editions.row((round_id, latest)) is some(edition)
    and @has_figures(round_id, edition.estimate)
}

pub proof fn a_new_server_is_up_to_date() { claim State {}.is_up_to_date() }
