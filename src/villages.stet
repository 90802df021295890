// The routes for reporting on a village, voiding a report, and seeing where its return stands.
import error
import json { Json }
import time
import server/http { Created, Reply, Request, Response, SignedIn }
import server/verbs { Verbs }
import ./access
import ./calendar { Date, Window }
import ./code { Code }
import ./editions
import ./group { Group, Standing }
import ./paging { Page }
import ./state { database, FiledReport, one_report_explains, Reason, Void }
import ./village { Acres, KgPerAcre, Report, Status }
import ./voids

pub fn add_routes(edit router: http.Router<Text>) {
  router.read("GET /rounds/:id/villages", list)
  router.read("GET /rounds/:id/villages/:code", show)
  router.read("GET /rounds/:id/villages/:code/reports", list_reports)
  router.write("POST /rounds/:id/villages/:code/reports", file_report)
  router.write("POST /rounds/:id/villages/:code/reports/:number/void", void_report)
}

data VillageView {
  code: Code,
  name: Text,
  group: Code,
  standing: Standing,
  stands_for: Code?,
  replaced_by: Code?,
  status: Status,
  counts: Bool,
  acres: Acres,
  sown_on: Date?,
  harvest_on: Date,
  due_on: time.Date,
  kg_per_acre: KgPerAcre?,
}

VillageView is Json { writes_null = true }

fn view(group_code: Code, group: Group, at: Size, window: Window, today: time.Date) -> VillageView {
  (village, place) = (group.members[at].village, group.members[at].place)
  sampled = place.map(it => group.sampled(it).code)
  holder = place.map(it => group.holder(it).code)
  VillageView {
    code: village.code,
    name: village.name,
    group: group_code,
    standing: group.standing(at),
    stands_for: if sampled == village.code { none } else { sampled },
    replaced_by: if holder == village.code { none } else { holder },
    status: group.status(at, window, today),
    counts: group.counts(at),
    acres: village.planted_acres(),
    sown_on: village.sown_on,
    harvest_on: village.harvest_on,
    due_on: village.due_on(window),
    kg_per_acre: village.kg_per_acre(),
  }
}

data Filter is http.Query { status: Status? }
data Villages is Json { items: List<VillageView> }

fn list(caller: SignedIn<Text>, request: Request, id: Str, filter: Filter) -> Villages {
  today = calendar.day_of(Clock.now())
  database.read(request, state => {
    round = access.round(state, caller.id, id, :see_villages)
    var items = state.groups_of(id).flat_map(((code, group)) => {
      List.filled_by(group.members.size, at => view(code, group, at, round.window_days, today))
    })

    if filter.status is some(status) { items.retain(village => village.status == status) }
    Villages { items }
  })
}

fn show(caller: SignedIn<Text>, request: Request, id: Str, code: Code) -> VillageView {
  today = calendar.day_of(Clock.now())
  database.read(request, state => {
    round = access.round(state, caller.id, id, :see_villages)
    (group_code, group, at) = state.find_village(id, code)
    view(group_code, group, at, round.window_days, today)
  })
}

fn file_report(
  caller: SignedIn<Text>,
  request: Request,
  id: Str,
  code: Code,
  report: Report,
) -> Response {
  database.write(request, caller, (state, tx) => {
    today = calendar.day_of(tx.now)
    round = access.round(state, tx.user_id, id, :report)
    var (group_code, group, at) = state.find_village(id, code)
    spec earlier = group
    group.record(at, report, today) catch refusal { fail refusal.conflict() }

    if not state.has_room_for_report(id, code, tx.user_id, tx.now) {
      fail error.new(
        429,
        "You've sent too many corrections today. Try tomorrow, or ask a colleague.",
        code: "too_many_reports",
      )
    }

    spec before = state
    filed = FiledReport { report, filed_by: tx.user_id, filed_at: tx.now }
    state.file(id, code, filed)
    proof one_report_explains(before, state, id, earlier, group, at, filed)
    editions.save_group(edit state, id, group_code, group, village: code, now: tx.now)
    Created(view(group_code, group, at, round.window_days, today)).respond()
  })
}

data NewVoid is Json { reason: Reason }

fn void_report(
  caller: SignedIn<Text>,
  request: Request,
  id: Str,
  code: Code,
  number: Int,
  new: NewVoid,
) -> Response {
  database.write(request, caller, (state, tx) => {
    today = calendar.day_of(tx.now)
    round = access.round(state, tx.user_id, id, :void)
    void = Void { reason: new.reason, voided_by: tx.user_id, voided_at: tx.now }
    (group_code, group, at) = voids.save_void(edit state, id, code, number, void)
    http.json_of(200, view(group_code, group, at, round.window_days, today))
  })
}

data VoidView { by: Text, at: Moment, reason: Text }

data ReportView { number: Int, report: Report, filed_by: Text, filed_at: Moment, voided: VoidView? }
ReportView is Json { writes_null = true }

fn name_of(member_id: Str) -> Text {
  (database.members().get(member_id) else panic("accounts are never removed")).name
}

fn list_reports(
  caller: SignedIn<Text>,
  request: Request,
  id: Str,
  code: Code,
  wanted: paging.Wanted,
) -> Page<ReportView> {
  filed = database.read(request, state => {
    _ = access.round(state, caller.id, id, :see_villages)
    _ = state.find_village(id, code)
    state.reports.all()
      .under((id, code))
      .page(wanted.from, wanted.limit, (key, row) => (key.2, row, state.voids.get(key)))
  })

  items = filed.items.map(((number, row, void)) => ReportView {
    number,
    report: row.report,
    filed_by: name_of(row.filed_by),
    filed_at: row.filed_at,
    voided: void.map(it => VoidView {
      by: name_of(it.voided_by),
      at: it.voided_at,
      reason: it.reason,
    }),
  })

  Page { items, next: filed.next }
}
