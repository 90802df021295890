// Takes the same actions on the server and in the plain model, and compares every reply.
import json { Json }
import random
import server/scenarios { Reply, day, wait }
import ./bureau { District, restart, round_of, set_up, with_server }
import ./model { date, Figure, Model, News, Row }

// Areas, yields and thresholds are in hundredths.
type Area = Int where 1 <= it <= 1_000_00
type Yield = Int where 0 <= it <= 2_000_00
type Threshold = Int where 1 <= it <= 100_00
type Days = Int where 0 <= it <= 10
type Zone = barani | canal

// A u8 picks a village, or the report to void.
type Action =
  | sow(u8, Area)
  | sow_late(u8, Days)
  | leave_bare(u8)
  | ripen(u8, Days)
  | measure(u8, Days, Yield)
  | miss(u8)
  | void(u8)
  | add_reserve(Zone, Area, Days)
  | set_threshold(Zone, Threshold)
  | resend_threshold(Zone)
  | set_window(Days)
  | close
  | wait(Days)
  | crash

type Actions = List<Action> where it.size <= 24

fn figure(hundredths: Int) -> Text { Figure.units(hundredths).text() }

fn listing(row: Row) -> Text {
  """
    \{"code":"{row.code}","name":"Chak","acres":{figure(row.acres)},
      "harvest_on":"{date(row.harvest_day)}"}
    """
}

fn report(news: News) -> Text {
  fields = match news {
    :sown(on, acres) => "\"sowing\",\"sown_on\":\"{date(on)}\",\"acres\":{figure(acres)}"
    :not_sown => "\"not_sown\""
    :ripens(on) => "\"harvest_date\",\"harvest_on\":\"{date(on)}\""
    :cut(on, kg) => "\"result\",\"harvest_on\":\"{date(on)}\",\"kg_per_acre\":{figure(kg)}"
    :missed => "\"missed\""
  }

  "\{\"type\":{fields}}"
}

type Trial { okara: District, model: Model }

// Opens a round of gram. The district's round of wheat has the same groups and villages, so a
// mix-up between rounds would show.
fn Trial.new() -> Trial {
  okara = set_up("okara").with_round(round_of("okara", crop: "gram"), [])
  var model = Model { window: 3, last_day: 10 }
  model.thresholds = Map.of_pairs([("canal", 66_67), ("barani", 80_00)])
  model.rows = [
    Row { code: "c", group: "canal", acres: 200_01, harvest_day: 2, stands_for: 0 },
    Row { code: "b", group: "canal", acres: 200_01, harvest_day: 2, stands_for: 1 },
    Row { code: "a", group: "canal", acres: 433_33, harvest_day: 5, stands_for: 2 },
    Row { code: "x", group: "barani", acres: 7, harvest_day: 1, stands_for: 3 },
    Row { code: "y", group: "barani", acres: 90_50, harvest_day: 12, stands_for: 4 },
    Row { code: "r2", group: "canal", acres: 10_00, harvest_day: 3 },
    Row { code: "r1", group: "canal", acres: 900_00, harvest_day: 14 },
  ]

  for group, threshold in model.thresholds {
    rows = model.rows.filter(row => row.group == group)
    sampled = rows.filter(row => row.stands_for is not none).map(listing).join(",")
    reserves = rows.filter(row => row.stands_for is none).map(listing).join(",")
    body = """
      \{"code":"{group}","threshold_percent":{figure(threshold)},
        "sampled":[{sampled}],"reserves":[{reserves}]}
      """
    okara.add_group(body)
  }

  Trial { okara, model }
}

fn Trial.take_action(edit self, action: Action) {
  (sana, round, today) = (@okara.statistician, @okara.round, @model.today)
  match action {
    :sow(pick, acres) => @report(pick, :sown(-100, acres))
    :sow_late(pick, days) => @report(pick, :sown(today + 1 - days, 200_01))
    :leave_bare(pick) => @report(pick, :not_sown)
    :ripen(pick, days) => @report(pick, :ripens(today - 5 + days))
    :measure(pick, days, kg) => @report(pick, :cut(today + 1 - days, kg))
    :miss(pick) => @report(pick, :missed)
    :void(pick) => @void(pick)
    :add_reserve(zone, acres, days) => {
      row = Row {
        code: "r{@model.rows.size}",
        group: zone.name,
        acres,
        harvest_day: today - 2 + days,
      }

      expect sana.post("{round}/groups/{row.group}/reserves", listing(row)).status() == 201
      @model.rows.push(row)
      @model.settle(row.code)
    }
    :set_threshold(zone, threshold) => @set_threshold(zone, threshold)
    :resend_threshold(zone) => @set_threshold(zone, @model.thresholds[zone.name])
    :set_window(days) => if @plans(sana.patch(round, "\{\"window_days\":{days}}")) {
      @model.window = days
    }
    :close => if @plans(sana.post("{round}/close", "")) { @model.issue(none) }
    :wait(days) => {
      // An edition's statuses go by the day of its issue, so the clock mustn't jump over that day.
      until_close = @model.last_day + 1 - today
      if 0 < until_close < days { @pass_days(until_close) }
      @pass_days(today + days - @model.today)
      @okara.log_in_again()
    }
    :crash => restart()
  }

  @expect_agreement()
}

fn Trial.pass_days(edit self, days: Int) {
  wait(day * days, jumps: 2)
  @model.today += days
  if @model.today > @model.last_day and not @model.is_closed() { @model.issue(none) }
}

fn Trial.set_threshold(edit self, zone: Zone, threshold: Int) {
  body = "\{\"threshold_percent\":{figure(threshold)}}"
  reply = @okara.statistician.patch("{@okara.round}/groups/{zone.name}", body)
  if @model.set_threshold(zone.name, threshold) is some(refusal) {
    expect reply.status() == 409 and reply.text_at("error") == refusal
  } else {
    expect reply.status() == 200
  }
}

// Whether a change to the schedule was made, which it is for as long as the round is open.
fn Trial.plans(self, reply: Reply) -> Bool {
  expect reply.status() == if @model.is_closed() { 409 } else { 200 }
  not @model.is_closed()
}

fn Trial.report(edit self, pick: u8, news: News) {
  at = Int(pick) % @model.rows.size
  reply = @okara.report(@model.rows[at].code, report(news))
  if @model.hear(at, news) is some(refusal) {
    expect reply.status() == 409 and reply.text_at("error") == refusal
  } else {
    expect reply.status() == 201 and json.decode<model.Village>(reply.body) == @model.village(at)
  }
}

// This counts back from the round's latest report.
fn Trial.void(edit self, pick: u8) {
  if @model.reports.is_empty() { return }
  position = @model.reports.size - 1 - Int(pick) % @model.reports.size
  (at, number) = (@model.reports[position].at, @model.reports[position].number)
  reply = @okara.void(@model.rows[at].code, number)
  if @model.void(position) is some(refusal) {
    expect reply.status() == 409 and reply.text_at("error") == refusal.code
    if refusal.needed_by is some(other) {
      expect reply.text_at("message").starts_with("Report {other} ")
    }
  } else {
    expect reply.status() == 200 and json.decode<model.Village>(reply.body) == @model.village(at)
  }
}

data Items<T> { items: List<T> }
Items<T: Json> is Json

fn Trial.get(self, path: Str) -> Text { @okara.statistician.get("{@okara.round}/{path}").body }

fn Trial.expect_agreement(self) {
  expect json.decode<Items<model.Village>>(@get("villages")).items == @model.villages()
  expect json.decode<model.ChaseList>(@get("chase-list")) == @model.chase_list()
  expect json.decode<model.Estimate>(@get("estimate")) == @model.estimate()
  expect json.decode<Items<model.Edition>>(@get("editions?limit=200")).items == @model.editions
}

fn compare(actions: [Action]) {
  with_server(() => {
    var trial = Trial()
    for action in actions { trial.take_action(action) }
  })
}

with scenarios

test "the server agrees with a plain model" (while_open: Actions, once_closed: Actions) {
  set_time_limit(5m)
  compare(while_open + [Action.wait(10)] + once_closed)
}

// Generated lists are mostly short, and a result ends most of what can happen to a village. So this
// draws results seldom, and misses and reserves often.
fn draw(edit rng: random.Rng) -> Action {
  (pick, days, area) = (u8(rng.below(256)), rng.below(11), rng.below(1_000_00) + 1)
  zone = Zone.all[rng.below(2)]
  match rng.below(40) {
    0..=3 => :sow(pick, area)
    4..=6 => :sow_late(pick, days)
    7..=10 => :leave_bare(pick)
    11..=14 => :ripen(pick, days)
    15..=20 => :measure(pick, days, rng.below(2_000_00))
    21..=28 => :miss(pick)
    29..=31 => :add_reserve(zone, area, days)
    32..=33 => :set_threshold(zone, rng.below(100_00) + 1)
    34 => :set_window(days)
    35 => if days < 4 { :close } else { :crash }
    else => :wait(days / 3)
  }
}

test "the server agrees with a plain model through a long season" {
  set_time_limit(5m)
  var rng = random.new(each(0..16)), actions = List<Action>()
  for _ in 0..100 { actions.push(draw(edit rng)) }
  compare(actions)
}

test "the server agrees with a plain model through a season of mistakes and voids" {
  set_time_limit(5m)
  var rng = random.new(each(16..32)), actions = List<Action>()
  for _ in 0..100 {
    actions.push(draw(edit rng))
    if rng.below(5) < 2 { actions.push(:void(u8(rng.below(16)))) }
  }

  compare(actions)
}
