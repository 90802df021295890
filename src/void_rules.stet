// The rules on voiding a report.
part of state

fn void_rules(before: State, after: State, edit tx: Tx) {
  only_added = after.voids.all_old_rows(before.voids, _ => false)
  voids_never_change = tx.keeps_rule("a void never changes", only_added)
  proved require voids_never_change

  voids_take_effect = tx.keeps_rule(
    "a void takes effect as it's made",
    applies_its_voids(before, after, tx.user_id, tx.now),
  )
  proved require voids_take_effect
}

// Whether each void in this change has its real author and time, and is applied to its village.
pub fn applies_its_voids(before: State, after: State, user_id: Str, now: Moment) -> Bool {
  after.voids.all_changes(before.voids, ((id, code, number), _, later) => {
    later is some(void)
      and void.voided_by == user_id
      and void.voided_at == now
      and before.reports.has((id, code, number))
      and village_change(before, after, id, code) is some((was, village))
      and changes_by_void(before, after, id, was, to: village)
  })
}

// The village's reports that haven't been voided, in the order that they were filed.
pub fn State.unvoided(self, round_id: Str, village: Code) -> List<history.Entry> {
  claim every entry in result {
    key = (round_id, village, entry.number)
    @voids.row(key) is none
      and @reports.row(key) is some(filed)
      and entry.report == filed.report
      and entry.filed_on == calendar.day_of(filed.filed_at)
  }

  claim every key: (Text, Code, Int) {
    if key.0 == round_id
        and key.1 == village
        and @reports.row(key) is not none
        and @voids.row(key) is none {
      any entry in result { entry.number == key.2 }
    }
  }

  claim every at in 1..result.size { result[at - 1].number < result[at].number }

  keys = @reports.all().under((round_id, village)).keys()
  prove every key in keys { key.0 == round_id and key.1 == village }
  prove every key in keys {
    key == (round_id, village, key.2) and @reports.row(key) is not none
  }

  prove every at in 1..keys.size { keys[at - 1].2 < keys[at].2 }
  left = keys.filter(key => not @voids.has(key))
  prove every key in left {
    key == (round_id, village, key.2) and @voids.row(key) is none
  }

  left.map(key => (@reports.get(key) else panic("the walk has just found it")).entry(key.2))
}

fn FiledReport.entry(self, number: Int) -> history.Entry {
  history.Entry { number, report: @report, filed_on: calendar.day_of(@filed_at) }
}

// Whether a reserve that stands for this place has ever had a result, even one that's now voided.
pub fn State.has_reserve_result(self, round_id: Str, group: Group, place: Size) -> Bool {
  claim if not result {
    every at, member in group.members {
      if at >= group.holders.size and member.place == place {
        every number: Int {
          @reports.row((round_id, member.village.code, number))?.report is not some(:result(_))
        }
      }
    }
  }

  group.stand_ins(place).any(reserve => @has_had_result(round_id, reserve))
}

fn State.has_had_result(self, round_id: Str, village: Code) -> Bool {
  claim result == any key: (Text, Code, Int) {
    key.0 == round_id and key.1 == village and @reports.row(key)?.report is some(:result(_))
  }

  @reports.all().under((round_id, village)).values().any(filed => filed.report is :result(_))
}

// The village's reports that this change has voided.
pub fn just_voided(before: State, after: State, round_id: Str, village: Code) -> List<Report> {
  claim every key: (Text, Code, Int) {
    if key.0 == round_id and key.1 == village and newly_voided(before, after, key) is some(report) {
      result.has(report)
    }
  }

  claim every report in result {
    any key: (Text, Code, Int) {
      key.0 == round_id and key.1 == village and newly_voided(before, after, key) == report
    }
  }

  keys = after.voids.all().under((round_id, village)).keys()
  keys.filter_map(key => if before.voids.has(key) { none } else { before.reports.get(key)?.report })
}

spec fn newly_voided(before: State, after: State, key: (Text, Code, Int)) -> Report? {
  if before.voids.row(key) is none and after.voids.row(key) is not none {
    before.reports.row(key)?.report
  } else {
    none
  }
}

// Whether this change voids a report about the village, and leaves it as its other reports give.
pub fn changes_by_void(
  before: State,
  after: State,
  round_id: Str,
  from: Village,
  to: Village,
) -> Bool {
  not just_voided(before, after, round_id, from.code).is_empty()
    and to == history.replay(from, after.unvoided(round_id, from.code))
}
