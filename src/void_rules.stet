// The rules on voiding a report.
part of state

fn void_rules(before: State, after: State, edit tx: Tx) {
  only_added = after.voids.all_old_rows(before.voids, _ => false)
  voids_never_change = tx.keeps_rule("a void never changes", only_added)
  proved require voids_never_change

  voids_take_effect = tx.keeps_rule(
    "a void takes effect as it's made",
    applies_its_voids(before, after, tx.user_id, tx.now),
  )
  proved require voids_take_effect
}

// Whether each void in this change has its real author and time, and is applied to its village.
pub fn applies_its_voids(before: State, after: State, user_id: Str, now: Moment) -> Bool {
  after.voids.all_changes(before.voids, ((id, code, number), _, later) => {
    later is some(void)
      and void.voided_by == user_id
      and void.voided_at == now
      and before.reports.has((id, code, number))
      and village_change(before, after, id, code) is some((was, village))
      and changes_by_void(before, after, id, was, to: village)
  })
}

// The village's reports that this change has voided.
pub fn just_voided(before: State, after: State, round_id: Str, village: Code) -> List<Report> {
  claim every key: (Text, Code, Int) {
    if key.0 == round_id and key.1 == village and newly_voided(before, after, key) is some(report) {
      result.has(report)
    }
  }

  claim every report in result {
    any key: (Text, Code, Int) {
      key.0 == round_id and key.1 == village and newly_voided(before, after, key) == report
    }
  }

  keys = after.voids.all().under((round_id, village)).keys()
  keys.filter_map(key => if before.voids.has(key) { none } else { before.reports.get(key)?.report })
}

spec fn newly_voided(before: State, after: State, key: (Text, Code, Int)) -> Report? {
  if before.voids.row(key) is none and after.voids.row(key) is not none {
    before.reports.row(key)?.report
  } else {
    none
  }
}

// Whether this change voids a report about the village, and leaves it as its other reports give.
pub fn changes_by_void(
  before: State,
  after: State,
  round_id: Str,
  from: Village,
  to: Village,
) -> Bool {
  not just_voided(before, after, round_id, from.code).is_empty()
    and to == history.replay(from, after.unvoided(round_id, from.code))
}
