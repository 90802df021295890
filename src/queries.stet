// The questions that the routes ask of the stored data. The rules ask some of them too.
part of state

// ## A round's villages and figures

pub fn State.groups_of(self, round_id: Str) -> List<(Code, Group)> {
  // It has every saved group of the round, each once, and no other.
  claim every (code, group) in result { @groups.row((round_id, code)) == group }
  claim every code: Code {
    if @groups.row((round_id, code)) is not none {
      any entry in result { entry.0 == code }
    }
  }

  claim result.all_distinct(entry => entry.0)

  keys = @groups.all().under(round_id).keys()
  keys.map(key => (key.1, @groups.get(key) else panic("the walk has just found it")))
}

// Returns the village's group, with its code, and the village's position in it. It fails with
// 404 if the round has no such village.
pub fn State.find_village(self, round_id: Str, code: Code) -> (Code, Group, Size) {
  claim if succeeds {
    @groups.row((round_id, result.0)) == result.1
      and result.1.members.get(result.2)?.village.code == code
  }

  ((in_round, group_code), group) = error.found(@groups.find(it => it.village, (round_id, code)))
  if in_round != round_id { panic("a group is indexed under its own round") }
  at = group.find(code) else panic("the index says that it's in this group")
  (group_code, group, at)
}

pub fn State.estimate(self, round_id: Str) -> Estimate {
  claim @has_figures(round_id, result)

  Estimate(@groups_of(round_id).map(((code, group)) => Coverage(code, group)))
}

pub fn State.holdups(self, round_id: Str, now: Moment) -> List<Holdup> {
  claim @has_holdups(round_id, result, now)

  round = @rounds.get(round_id) else panic("the caller has found the round")
  chase.holdups(@groups_of(round_id), round.window_days, calendar.day_of(now))
}

pub fn State.latest_edition(self, round_id: Str) -> Edition? {
  @editions.get((round_id, @editions.count_under(round_id)))
}

// ## Its reports

fn extra_reports(reports: Reports, author: Str, now: Moment) -> Int {
  reports.count_by(it => it.extra, (author, calendar.day_of(now)))
}

pub fn State.has_room_for_report(
  self,
  round_id: Str,
  village: Code,
  author: Str,
  now: Moment,
) -> Bool {
  @reports.count_under((round_id, village)) < usual_reports_per_village
    or extra_reports(@reports, author, now) < max_extra_reports_per_day
}

// Whether a result has been filed for any of the round's villages, even one that doesn't count.
pub fn State.has_result(self, round_id: Str) -> Bool {
  claim result == any key: (Text, Code, Int) {
    key.0 == round_id and @reports.row(key)?.report is some(:result(_))
  }

  @reports.count_by(it => it.results, round_id) > 0
}

// ## What voids have left of them

// The village's reports that haven't been voided, in the order that they were filed.
pub fn State.unvoided(self, round_id: Str, village: Code) -> List<history.Entry> {
  claim every entry in result {
    key = (round_id, village, entry.number)
    @voids.row(key) is none
      and @reports.row(key) is some(filed)
      and entry.report == filed.report
      and entry.filed_on == calendar.day_of(filed.filed_at)
  }

  claim every key: (Text, Code, Int) {
    if key.0 == round_id
        and key.1 == village
        and @reports.row(key) is not none
        and @voids.row(key) is none {
      any entry in result { entry.number == key.2 }
    }
  }

  claim every at in 1..result.size { result[at - 1].number < result[at].number }

  keys = @reports.all().under((round_id, village)).keys()
  prove every key in keys { key.0 == round_id and key.1 == village }
  prove every key in keys {
    key == (round_id, village, key.2) and @reports.row(key) is not none
  }

  prove every at in 1..keys.size { keys[at - 1].2 < keys[at].2 }
  left = keys.filter(key => not @voids.has(key))

  left.map(key => (@reports.get(key) else panic("the walk has just found it")).entry(key.2))
}

fn FiledReport.entry(self, number: Int) -> history.Entry {
  history.Entry { number, report: @report, filed_on: calendar.day_of(@filed_at) }
}

// Whether a reserve that stands for this place has ever had a result, even one that's now voided.
pub fn State.has_reserve_result(self, round_id: Str, group: Group, place: Size) -> Bool {
  claim if not result {
    every at, member in group.members {
      if at >= group.holders.size and member.place == place {
        every number: Int {
          @reports.row((round_id, member.village.code, number))?.report is not some(:result(_))
        }
      }
    }
  }

  group.stand_ins(place).any(reserve => @has_had_result(round_id, reserve))
}

fn State.has_had_result(self, round_id: Str, village: Code) -> Bool {
  claim result == any key: (Text, Code, Int) {
    key.0 == round_id and key.1 == village and @reports.row(key)?.report is some(:result(_))
  }

  @reports.all().under((round_id, village)).values().any(filed => filed.report is :result(_))
}
