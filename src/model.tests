// Compares the server with a plain model of SPEC.md and NOTES.md, which calls none of its code.
import server/scenarios { day, kill, start, wait }
import ./bureau { District, harvested, listing, log_in, missed, set_up, with_server }

type Crop = awaited | bare | lost | measured

// `stands_for` is the position of a sampled village, for as long as this one holds its place.
data Row {
  code: Text,
  group: Text,
  acres: Int,
  stands_for: Int?,
  harvest_day: Int = 2,
  crop: Crop = :awaited,
}

// What an edition says of one group.
data Totals { planted: Int, covered: Int, returns: Int }

// Days are counted from the end of February.
data Model { rows: List<Row>, today: Int = 1, editions: List<List<Totals>> = [] }

const groups: List<Text> = ["barani", "canal"]

fn Model.new() -> Model {
  Model {
    rows: [
      Row { code: "a", group: "canal", acres: 500, stands_for: 0 },
      Row { code: "b", group: "canal", acres: 300, stands_for: 1 },
      Row { code: "c", group: "canal", acres: 200, stands_for: 2 },
      Row { code: "x", group: "barani", acres: 90, stands_for: 3 },
      Row { code: "y", group: "barani", acres: 10, stands_for: 4 },
      Row { code: "r1", group: "canal", acres: 10, stands_for: none },
    ],
  }
}

fn Model.weight(self, row: Row) -> Int {
  sampled = @rows[row.stands_for else return 0]
  if sampled.crop is :bare { 0 } else { sampled.acres }
}

fn Model.totals(self, group: Str) -> Totals {
  active = @rows.filter(row => row.group == group and row.stands_for is not none)
  measured = active.filter(row => row.crop is :measured)
  Totals {
    planted: active.sum(row => @weight(row)),
    covered: measured.sum(row => @weight(row)),
    returns: measured.size,
  }
}

// Every area here is a multiple of 10, so 80% of it is exact.
fn Totals.gap(self) -> Int { max(@planted * 8 / 10 - @covered, 0) }

fn Model.closes(self, row: Row) -> Int { min(@weight(row), @totals(row.group).gap()) }

fn Model.settle(edit self) {
  by_size = List
    .filled_by(@rows.size, at => at)
    .sorted_by(at => (-@weight(@rows[at]), @rows[at].stands_for else 0))
  for at in by_size {
    row = @rows[at]
    if @weight(row) == 0 or row.crop is :awaited | :measured { continue }
    reserve =
      @rows.find_where(other => other.group == row.group and other.is_spare(@today)) else continue
    @rows[reserve].stands_for = row.stands_for
    @rows[at] = Row { ..row, stands_for: none, group: "" }  // It's out of the survey for good.
  }

  figures = groups.map(group => @totals(group))
  if @today > 10 and @editions.last() != figures { @editions.push(figures) }
}

fn Row.is_spare(self, today: Int) -> Bool {
  @stands_for is none and (@crop is :measured or (@crop is :awaited and today <= @harvest_day))
}

type Action =
  | measure(u8)
  | miss(u8)
  | leave_bare(u8)
  | sow(u8, u8)
  | add_reserve(Bool)
  | wait
  | crash

type Actions = List<Action> where it.size <= 24

// Takes the action in the model, and on the server.
fn Model.take_action(edit self, action: Action, edit okara: District) {
  match action {
    :measure(pick) => @report(okara, pick, harvested(1000), :measured, unless: [:bare])
    :miss(pick) => @report(okara, pick, missed, :lost, unless: [:bare, :measured])
    :leave_bare(pick) => @report(okara, pick, `{"type":"not_sown"}`, :bare, unless: [:measured])
    :sow(pick, tens) => {
      edit row = @rows[Int(pick) % @rows.size]
      row.acres = (Int(tens) + 1) * 10
      if row.crop is :bare { row.crop = :awaited }
      sowing =
        `{"type":"sowing","sown_on":"2026-11-15","acres":ACRES}`.replace("ACRES", "{row.acres}")
      expect okara.report(row.code, sowing).status() == 201
    }
    :add_reserve(is_canal) => {
      (code, group) = ("r{@rows.size}", if is_canal { "canal" } else { "barani" })
      @rows.push(Row { code, group, acres: 10, stands_for: none, harvest_day: 21 })
      reserve = listing(code, 10).replace("03-02", "03-21")
      expect okara.statistician.post("{okara.round}/groups/{group}/reserves", reserve).status()
        == 201
    }
    :wait => {
      @today += 10
      wait(day * 10, jumps: 2)
      okara.field = log_in(okara.field.name)
      okara.statistician = log_in(okara.statistician.name)
    }
    :crash => {
      kill()
      start([])
    }
  }

  @settle()
}

fn Model.report(edit self, okara: District, pick: u8, report: Str, crop: Crop, unless: [Crop]) {
  edit row = @rows[Int(pick) % @rows.size]
  is_refused = unless.has(row.crop)
  expect okara.report(row.code, report).status() == if is_refused { 409 } else { 201 }
  if not is_refused { row.crop = crop }
}

fn Model.expect_chase_list(self, okara: District) {
  owed = @rows.filter(row => row.crop is :awaited and @weight(row) > 0)
  listed = okara.statistician.get("{okara.round}/chase-list")
  expect listed.int_at("items.size") == owed.size
  for at, row in owed.sorted_by(it => (-@closes(it), it.harvest_day, it.code[..])) {
    expect listed.text_at("items.{at}.village") == row.code
    expect listed.json_at("items.{at}.closes_gap_acres") == "{@closes(row)}.00"
  }
}

fn Model.expect_editions(self, okara: District) {
  listed = okara.statistician.get("{okara.round}/editions")
  expect listed.int_at("items.size") == @editions.size
  for at, edition in @editions.reversed() {
    is_final =
      edition.all(totals => totals.gap() == 0) and edition.any(totals => totals.covered > 0)
    expect listed.text_at("items.{at}.estimate.grade")
      == if is_final { "final" } else { "provisional" }
    for group, totals in edition {
      path = "items.{at}.estimate.groups.{group}"
      expect listed.json_at("{path}.planted_acres") == "{totals.planted}.00"
      expect listed.json_at("{path}.covered_acres") == "{totals.covered}.00"
      expect listed.int_at("{path}.returns") == totals.returns
    }
  }
}

test "the server agrees with a plain model" (while_open: Actions, once_closed: Actions)
    with scenarios {
  set_time_limit(5m)
  with_server(() => {
    var okara = set_up("okara"), model = Model()
    for action in while_open + [Action.wait] + once_closed {
      model.take_action(action, edit okara)
      model.expect_chase_list(okara)
      model.expect_editions(okara)
    }
  })
}
