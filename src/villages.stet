// The routes for reporting on a village, voiding a report, and seeing where its return stands.
import error
import json { Json }
import time
import server/http { Created, Reply, Request, Response, SignedIn }
import server/verbs { Verbs }
import ./access
import ./calendar { Date, Window }
import ./code { Code }
import ./editions
import ./group { Group, Standing }
import ./history
import ./paging { Page }
import ./state {
  applies_its_voids, changes_by_void, database, FiledReport, issues_true_figures, just_voided,
  keeps_editions_current, keeps_places, keeps_unvoided_returns, one_report_explains, Reason, State,
  Void,
}
import ./village { Acres, KgPerAcre, Refusal, Report, Status, Village }

pub fn add_routes(edit router: http.Router<Text>) {
  router.read("GET /rounds/:id/villages", list)
  router.read("GET /rounds/:id/villages/:code", show)
  router.read("GET /rounds/:id/villages/:code/reports", list_reports)
  router.write("POST /rounds/:id/villages/:code/reports", file_report)
  router.write("POST /rounds/:id/villages/:code/reports/:number/void", void_report)
}

data VillageView {
  code: Code,
  name: Text,
  group: Code,
  standing: Standing,
  stands_for: Code?,
  replaced_by: Code?,
  status: Status,
  counts: Bool,
  acres: Acres,
  sown_on: Date?,
  harvest_on: Date,
  due_on: time.Date,
  kg_per_acre: KgPerAcre?,
}

VillageView is Json { writes_null = true }

fn view(group_code: Code, group: Group, at: Size, window: Window, today: time.Date) -> VillageView {
  (village, place) = (group.members[at].village, group.members[at].place)
  sampled = place.map(it => group.sampled(it).code)
  holder = place.map(it => group.holder(it).code)
  VillageView {
    code: village.code,
    name: village.name,
    group: group_code,
    standing: group.standing(at),
    stands_for: if sampled == village.code { none } else { sampled },
    replaced_by: if holder == village.code { none } else { holder },
    status: group.status(at, window, today),
    counts: group.counts(at),
    acres: village.planted_acres(),
    sown_on: village.sown_on,
    harvest_on: village.harvest_on,
    due_on: village.due_on(window),
    kg_per_acre: village.kg_per_acre(),
  }
}

data Filter is http.Query { status: Status? }
data Villages is Json { items: List<VillageView> }

fn list(caller: SignedIn<Text>, request: Request, id: Str, filter: Filter) -> Villages {
  today = calendar.day_of(Clock.now())
  database.read(request, state => {
    round = access.round(state, caller.id, id, :see_villages)
    var items = state.groups_of(id).flat_map(((code, group)) => {
      List.filled_by(group.members.size, at => view(code, group, at, round.window_days, today))
    })

    if filter.status is some(status) { items.retain(village => village.status == status) }
    Villages { items }
  })
}

fn show(caller: SignedIn<Text>, request: Request, id: Str, code: Code) -> VillageView {
  today = calendar.day_of(Clock.now())
  database.read(request, state => {
    round = access.round(state, caller.id, id, :see_villages)
    (group_code, group, at) = find(state, id, code)
    view(group_code, group, at, round.window_days, today)
  })
}

// Returns the village's group, with its code, and the village's position in it.
fn find(state: State, round_id: Str, code: Code) -> (Code, Group, Size) {
  claim if succeeds {
    state.groups.row((round_id, result.0)) == result.1
      and result.1.members.get(result.2)?.village.code == code
  }

  ((in_round, group_code), group) =
    error.found(state.groups.find(it => it.village, (round_id, code)))
  if in_round != round_id { panic("a group is indexed under its own round") }
  at = group.find(code) else panic("the index says that it's in this group")
  (group_code, group, at)
}

fn conflict(refusal: Refusal) -> error.Error {
  error.conflict("{refusal.reason}", code: "{refusal}")
}

fn file_report(
  caller: SignedIn<Text>,
  request: Request,
  id: Str,
  code: Code,
  report: Report,
) -> Response {
  database.write(request, caller, (state, tx) => {
    today = calendar.day_of(tx.now)
    round = access.round(state, tx.user_id, id, :report)
    var (group_code, group, at) = find(state, id, code)
    spec earlier = group
    group.record(at, report, today) catch refusal { fail conflict(refusal) }

    if not state.has_room_for_report(id, code, tx.user_id, tx.now) {
      fail error.new(
        429,
        "You've sent too many corrections today. Try tomorrow, or ask a colleague.",
        code: "too_many_reports",
      )
    }

    spec before = state
    filed = FiledReport { report, filed_by: tx.user_id, filed_at: tx.now }
    state.file(id, code, filed)
    proof one_report_explains(before, state, id, earlier, group, at, filed)
    editions.save_group(edit state, id, group_code, group, village: code, now: tx.now)
    Created(view(group_code, group, at, round.window_days, today)).respond()
  })
}

data NewVoid is Json { reason: Reason }

fn void_report(
  caller: SignedIn<Text>,
  request: Request,
  id: Str,
  code: Code,
  number: Int,
  new: NewVoid,
) -> Response {
  database.write(request, caller, (state, tx) => {
    today = calendar.day_of(tx.now)
    round = access.round(state, tx.user_id, id, :void)
    void = Void { reason: new.reason, voided_by: tx.user_id, voided_at: tx.now }
    (group_code, group, at) = save_void(edit state, id, code, number, void)
    http.json_of(200, view(group_code, group, at, round.window_days, today))
  })
}

// Voids a report, and returns what `find` then would.
fn save_void(
  edit state: State,
  round_id: Str,
  code: Code,
  number: Int,
  void: Void,
) -> (Code, Group, Size) {
  // These are three of `State.rules`, whose proofs are too long to find there.
  claim if succeeds
      and applies_its_voids(old state, state, void.voided_by, void.voided_at) returns is_kept {
    is_kept
  }

  claim if succeeds and keeps_editions_current(old state, state) returns is_kept { is_kept }
  claim if succeeds { issues_true_figures(old state, state) }

  var (group_code, group, at) = find(state, round_id, code)
  check_voidable(state, round_id, group.members[at].village, number)
  apply_void(edit state, round_id, edit group, at, number, void)
  editions.save_group(edit state, round_id, group_code, group, village: code, now: void.voided_at)
  (group_code, group, at)
}

fn check_voidable(state: State, round_id: Str, village: Village, number: Int) {
  key = (round_id, village.code, number)
  if not state.reports.has(key) { fail error.not_found() }
  if state.voids.has(key) {
    fail error.conflict("That report has already been voided.", code: "already_voided")
  }

  reports = state.unvoided(round_id, village.code)
  if history.first_in_need_of(number, village, reports) is some(other) {
    fail error.conflict(
      "Report {other} would have been refused without this one.",
      code: "report_needed",
    )
  }
}

// Saves a void of a report about the member at `at`, and brings the group into line with it.
fn apply_void(
  edit state: State,
  round_id: Str,
  edit group: Group,
  at: Size,
  number: Int,
  void: Void,
) {
  claim group.threshold == old group.threshold
  claim if succeeds {
    left = group.members[at].village
    group.has_only_changed(old group, at, left)
      and changes_by_void(old state, state, round_id, (old group).members[at].village, to: left)
  }

  claim if succeeds
      and keeps_unvoided_returns(old state, state, round_id, old group, group) returns is_kept {
    is_kept
  }

  claim if succeeds and keeps_places(old state, state, round_id, old group, group) returns is_kept {
    is_kept
  }

  claim if (old state).is_up_to_date() { state.is_up_to_date() }

  village = group.members[at].village
  key = (round_id, village.code, number)
  voided = state.reports.get(key)?.report else panic("the caller has found the report")
  state.void(key, void)
  prove just_voided(old state, state, round_id, village.code).has(voided)

  remaining = state.unvoided(round_id, village.code)
  was_last_miss = voided is :missed and remaining.all(entry => entry.report is not :missed)
  if was_last_miss and group.is_replaced_sample(at) {
    // Otherwise a supervisor could pick between the village's result and the reserve's.
    if state.has_reserve_result(round_id, group, at) {
      fail error.conflict(
        "A reserve that stands for the village has had a result.",
        code: "reserve_returned",
      )
    }

    group = group.with_place_back(at)
  }

  left = history.replay(village, remaining)
  if village.has_return() and not left.has_return() and voided is not :result(_) {
    panic("a return rests on a result that hasn't been voided")
  }

  group.restate(at, left, calendar.day_of(void.voided_at)) catch refusal { fail conflict(refusal) }
}

data VoidView { by: Text, at: Moment, reason: Text }

data ReportView { number: Int, report: Report, filed_by: Text, filed_at: Moment, voided: VoidView? }
ReportView is Json { writes_null = true }

fn name_of(member_id: Str) -> Text {
  (database.members().get(member_id) else panic("accounts are never removed")).name
}

fn list_reports(
  caller: SignedIn<Text>,
  request: Request,
  id: Str,
  code: Code,
  wanted: paging.Wanted,
) -> Page<ReportView> {
  filed = database.read(request, state => {
    _ = access.round(state, caller.id, id, :see_villages)
    _ = find(state, id, code)
    state.reports.all()
      .under((id, code))
      .page(wanted.from, wanted.limit, (key, row) => (key.2, row, state.voids.get(key)))
  })

  items = filed.items.map(((number, row, void)) => ReportView {
    number,
    report: row.report,
    filed_by: name_of(row.filed_by),
    filed_at: row.filed_at,
    voided: void.map(it => VoidView {
      by: name_of(it.voided_by),
      at: it.voided_at,
      reason: it.reason,
    }),
  })

  Page { items, next: filed.next }
}
