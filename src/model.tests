// A plain model of SPEC.md and NOTES.md, which calls none of the server's code. It works out what
// each reply should be, and comparison.tests holds the server to that.
import json { Json }
import time

// Acres, yields and percentages. The model works in whole hundredths of each.
pub type Figure = Decimal(2)

// Days are counted from the end of February 2027.
pub fn date(day: Int) -> Text {
  "{time.Date.of(2027, 2, 28)?.plus_days(day) else panic("that day is in this century")}"
}

pub type Crop = awaited | bare | lost | measured(kg: Int, received_day: Int)

// `stands_for` is the position of the sampled village whose place this one holds, or once held.
pub data Row {
  code: Text,
  group: Text,
  acres: Int,
  harvest_day: Int,
  stands_for: Int? = none,
  is_replaced: Bool = false,
  sown_day: Int? = none,
  crop: Crop = :awaited,
}

fn Row.is_active(self) -> Bool { @stands_for is not none and not @is_replaced }

fn Row.kg(self) -> Int? {
  if @crop is :measured(kg, _) { kg } else { none }
}

fn Row.is_spare(self, today: Int) -> Bool {
  @stands_for is none and (@kg() is not none or (@crop is :awaited and today <= @harvest_day))
}

pub data Model {
  rows: List<Row> = [],
  thresholds: Map<Text, Int> = Map(),  // by group
  window: Int,
  last_day: Int,
  today: Int = 1,
  has_result: Bool = false,
  reports: List<Filed> = [],     // The oldest comes first.
  editions: List<Edition> = [],  // The newest comes first.
}

pub fn Model.is_closed(self) -> Bool { not @editions.is_empty() }

fn Model.weight(self, row: Row) -> Int {
  if not row.is_active() { return 0 }
  sampled = @rows[row.stands_for else panic("it's active")]
  if sampled.crop is :bare { 0 } else { sampled.acres }
}

fn Model.is_vacancy(self, row: Row) -> Bool { @weight(row) > 0 and row.crop is :bare | :lost }

// ## Changes

pub type News =
  | sown(day: Int, acres: Int)
  | not_sown
  | ripens(day: Int)
  | cut(day: Int, kg: Int)
  | missed

// `was` is the village just before this report, so its first report has its listing.
pub data Filed { at: Int, number: Int, news: News, day: Int, was: Row, is_voided: Bool = false }

pub fn Model.reports_on(self, at: Int) -> List<Filed> { @reports.filter(filed => filed.at == at) }

fn Model.is_covered_by_reserve(self, at: Int) -> Bool {
  @rows[at].is_replaced
    and @rows.any(other => other.stands_for == at and other.kg() is not none and @weight(other) > 0)
}

// Takes in news of a village, or returns the code of its refusal.
pub fn Model.hear(edit self, at: Int, news: News) -> Text? {
  if @is_covered_by_reserve(at) and news is :not_sown { return "reserve_returned" }
  filed = Filed { at, number: @reports_on(at).size + 1, news, day: @today, was: @rows[at] }
  if @rows[at].hear(news, filed.day) is some(refusal) { return refusal }
  @reports.push(filed)
  if news is :cut(_, _) { @has_result = true }
  @settle(@rows[at].code)
  none
}

fn Row.hear(edit self, news: News, today: Int) -> Text? {
  if @kg() is not none and news is :not_sown | :ripens(_) | :missed { return "already_returned" }
  if @crop is :bare and news is :cut(_, _) | :missed { return "not_sown" }
  if news is :sown(day, _) | :cut(day, _) and day > today { return "future_date" }

  var next = copy self
  match news {
    :sown(day, acres) => {
      (next.sown_day, next.acres) = (day, acres)
      if @crop is :bare { next.crop = :awaited }
    }
    :not_sown => (next.sown_day, next.crop) = (none, :bare)
    :ripens(day) => next.harvest_day = day
    :cut(day, kg) => {
      first_came = if @crop is :measured(_, received_day) { received_day } else { today }
      (next.harvest_day, next.crop) = (day, :measured(kg, first_came))
    }
    :missed => next.crop = :lost
  }

  if next.sown_day is some(day) and day > next.harvest_day { return "harvest_before_sowing" }
  self = next
  none
}

// `needed_by` is the number of the report that needs the one that was to be voided.
pub data VoidRefusal { code: Text, needed_by: Int? = none }

// Voids the report at this position in `reports`, or says why not.
pub fn Model.void(edit self, position: Int) -> VoidRefusal? {
  (at, number) = (@reports[position].at, @reports[position].number)
  if @reports[position].is_voided { return VoidRefusal { code: "already_voided" } }

  (stands_for, is_replaced) = (@rows[at].stands_for, @rows[at].is_replaced)
  var row = Row { ..@reports_on(at)[0].was, stands_for, is_replaced }
  left = @reports_on(at).filter(filed => not filed.is_voided and filed.number != number)
  for filed in left {
    if row.hear(filed.news, filed.day) is some(refusal) {
      expect refusal == "not_sown" or refusal == "harvest_before_sowing"
      return VoidRefusal { code: "report_needed", needed_by: filed.number }
    }
  }

  goes_back = is_replaced and stands_for == at and not left.any(filed => filed.news is :missed)
  was_measured = @reports.any(filed => {
    filed.news is :cut(_, _) and filed.at != at and @rows[filed.at].stands_for == at
  })

  if (goes_back and was_measured) or (row.crop is :bare and @is_covered_by_reserve(at)) {
    return VoidRefusal { code: "reserve_returned" }
  }

  if goes_back {
    for edit other in @rows {
      if other.stands_for == at { (other.stands_for, other.is_replaced) = (none, false) }
    }

    row.is_replaced = false
  }

  @rows[at] = row
  @reports[position].is_voided = true
  @settle(@rows[at].code)
  none
}

// Sets a group's threshold, or returns the code of its refusal.
pub fn Model.set_threshold(edit self, group: Text, threshold: Int) -> Text? {
  if @is_closed() { return "round_closed" }
  if @has_result and threshold != @thresholds[group] { return "results_filed" }
  @thresholds[group] = threshold
  none
}

// Calls up reserves after news of this village, and issues a revision if one is owed.
pub fn Model.settle(edit self, village: Text) {
  by_size = List
    .filled_by(@rows.size, at => at)
    .sorted_by(at => (-@weight(@rows[at]), @rows[at].stands_for else 0))
  for at in by_size {
    row = @rows[at]
    if not @is_vacancy(row) { continue }
    reserve =
      @rows.find_where(other => other.group == row.group and other.is_spare(@today)) else continue
    @rows[reserve].stands_for = row.stands_for
    @rows[at].is_replaced = true
  }

  if @is_closed() and @editions[0].estimate.figures() != @estimate().figures() { @issue(village) }
}

pub fn Model.issue(edit self, revised_for: Text?) {
  @editions.insert(0, Edition { number: @editions.size + 1, revised_for, estimate: @estimate() })
}

// ## Replies

pub data GroupFigures {
  group: Text,
  threshold_percent: Figure,
  covered_percent: Figure?,
  planted_acres: Figure,
  covered_acres: Figure,
  gap_acres: Figure,
  returns: Int,
  kg_per_acre: Figure?,
}

pub data Holdup { village: Text, status: Text, closes_gap_acres: Figure }

pub data Estimate {
  grade: Text,
  held_up_by: List<Holdup>,
  kg_per_acre: Figure?,
  groups: List<GroupFigures>,
}

pub Estimate is Json

fn Estimate.figures(self) -> Estimate { Estimate { ..self, held_up_by: [] } }

pub data Edition { number: Int, revised_for: Text?, estimate: Estimate }
pub Edition is Json

// The mean of each (weight, yield), rounded half up.
fn mean(items: [(Int, Int)]) -> Figure? {
  (weight, total) = (items.sum(item => item.0), items.sum(item => item.0 * item.1))
  if weight == 0 { none } else { Figure.units((2 * total + weight) / (2 * weight)) }
}

fn Model.figures(self, group: Text) -> GroupFigures {
  active = @rows.filter(row => row.group == group and @weight(row) > 0)
  returns = active.filter_map(row => row.kg().map(kg => (@weight(row), kg)))
  (planted, covered) = (active.sum(row => @weight(row)), returns.sum(item => item.0))
  shortfall = planted * @thresholds[group] - covered * 100_00
  GroupFigures {
    group,
    threshold_percent: Figure.units(@thresholds[group]),
    covered_percent: if planted == 0 { none } else { Figure.units(covered * 100_00 / planted) },
    planted_acres: Figure.units(planted),
    covered_acres: Figure.units(covered),
    gap_acres: Figure.units(if shortfall > 0 { (shortfall + 99_99) / 100_00 } else { 0 }),
    returns: returns.size,
    kg_per_acre: mean(returns),
  }
}

pub fn Model.estimate(self) -> Estimate {
  groups = @thresholds.keys().sorted().map(group => @figures(group))
  is_final = groups.all(it => it.gap_acres == 0) and groups.any(it => it.covered_acres > 0)
  yields = groups.filter_map(it => it.kg_per_acre.map(kg => (it.planted_acres.units, kg.units)))
  Estimate {
    grade: if is_final { "final" } else { "provisional" },
    held_up_by: @holdups(),
    kg_per_acre: mean(yields),
    groups,
  }
}

fn Model.status(self, row: Row) -> Text {
  due_day = row.harvest_day + @window
  match row.crop {
    :bare => "not_sown"
    :lost => "missed"
    :measured(_, day) => if day <= due_day { "received" } else { "received_late" }
    :awaited if @weight(row) == 0 => "not_needed"
    :awaited if @today < row.harvest_day => "growing"
    :awaited => if @today <= due_day { "due" } else { "late" }
  }
}

pub data Village {
  code: Text,
  group: Text,
  standing: Text,
  stands_for: Text?,
  replaced_by: Text?,
  status: Text,
  counts: Bool,
  acres: Figure,
  sown_on: Text?,
  harvest_on: Text,
  due_on: Text,
  kg_per_acre: Figure?,
}

pub Village is Json

pub fn Model.village(self, at: Int) -> Village {
  row = @rows[at]
  holder = @rows.first_where(other => other.is_active() and other.stands_for == row.stands_for)
  Village {
    code: row.code,
    group: row.group,
    standing: if row.is_active() {
      "active"
    } else if row.is_replaced {
      "replaced"
    } else {
      "standby"
    },
    stands_for: if row.stands_for is some(sampled) and sampled != at {
      @rows[sampled].code
    } else {
      none
    },
    replaced_by: if row.is_replaced { holder?.code } else { none },
    status: @status(row),
    counts: @weight(row) > 0 and row.kg() is not none,
    acres: Figure.units(if row.crop is :bare { 0 } else { row.acres }),
    sown_on: row.sown_day.map(date),
    harvest_on: date(row.harvest_day),
    due_on: date(row.harvest_day + @window),
    kg_per_acre: row.kg().map(kg => Figure.units(kg)),
  }
}

pub fn Model.villages(self) -> List<Village> {
  List.filled_by(@rows.size, at => @village(at)).sorted_by(village => village.group[..])
}

pub data ChaseEntry {
  village: Text,
  group: Text,
  status: Text,
  due_on: Text,
  acres: Figure,
  closes_gap_acres: Figure,
  holds_up_estimate: Bool,
}

pub data ChaseList { items: List<ChaseEntry>, needs_reserve: List<ChaseEntry> }
pub ChaseList is Json

fn Model.closes(self, row: Row) -> Int { min(@weight(row), @figures(row.group).gap_acres.units) }

fn Model.chase_entry(self, row: Row) -> ChaseEntry {
  ChaseEntry {
    village: row.code,
    group: row.group,
    status: @status(row),
    due_on: date(row.harvest_day + @window),
    acres: Figure.units(@weight(row)),
    closes_gap_acres: Figure.units(@closes(row)),
    holds_up_estimate: @figures(row.group).gap_acres > 0,
  }
}

pub fn Model.chase_list(self) -> ChaseList {
  owed = @rows
    .filter(row => row.crop is :awaited and @weight(row) > 0)
    .sorted_by(row => (-@closes(row), row.harvest_day, row.code[..]))
  vacant = @rows
    .filter(row => @is_vacancy(row))
    .sorted_by(row => (-@closes(row), row.group[..], row.stands_for else 0))
  ChaseList {
    items: owed.map(row => @chase_entry(row)),
    needs_reserve: vacant.map(row => @chase_entry(row)),
  }
}

// Takes the first of the largest entries that are left, five times.
fn Model.holdups(self) -> List<Holdup> {
  ChaseList { items, needs_reserve } = @chase_list()
  var left = (items + needs_reserve).filter(it => it.holds_up_estimate), named = List<Holdup>()
  for _ in 0..5 {
    most = left.map(it => it.closes_gap_acres).max() else break
    ChaseEntry { village, status, closes_gap_acres, .. } =
      left.remove(left.find_where(it => it.closes_gap_acres == most) else panic("one has the most"))
    named.push(Holdup { village, status, closes_gap_acres })
  }

  named
}
