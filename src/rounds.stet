// The routes for opening a round, setting its schedule and closing it.
import error
import json { Json }
import server/http { Created, Reply, Request, Response, SignedIn }
import server/jobs
import server/verbs { Verbs }
import ./access
import ./calendar { Date, Window }
import ./code { Code }
import ./editions
import ./paging { Page }
import ./state { database, Round }

pub fn add_routes(edit router: http.Router<Text>) {
  router.read("GET /rounds", list)
  router.write("POST /rounds", open)
  router.read("GET /rounds/:id", show)
  router.write("PATCH /rounds/:id", reschedule)
  router.write("POST /rounds/:id/close", close_early)
  router.background(
    () => jobs.when_due(
      database,
      state => state.rounds.times(it => it.closes),
      (state, tx, id) => editions.close_if_due(edit state, id, tx.now),
    )
  )
}

data RoundView is Json {
  id: Text,
  district: Code,
  crop: Code,
  season: Code,
  window_days: Window,
  closes_on: Date,
  is_closed: Bool,
}

fn view(id: Str, round: Round) -> RoundView {
  Round { district, crop, season, window_days, closes_on, is_closed } = round
  RoundView { id, district, crop, season, window_days, closes_on, is_closed }
}

fn list(caller: SignedIn<Text>, request: Request, wanted: paging.Wanted) -> Page<RoundView> {
  database.read(request, state => {
    permit = access.permit(state, caller.id, :see_villages)
    page = state.rounds.all().reversed().page(wanted.from, wanted.limit, (id, round) => {
      if permit.covers(round.district) { view(id, round) } else { none }
    })

    Page { items: page.items, next: page.next }
  })
}

fn show(caller: SignedIn<Text>, request: Request, id: Str) -> RoundView {
  database.read(request, state => view(id, access.round(state, caller.id, id, :see_villages)))
}

data NewRound is Json {
  district: Code,
  crop: Code,
  season: Code,
  window_days: Window,
  closes_on: Date,
}

fn open(caller: SignedIn<Text>, request: Request, new: NewRound) -> Response {
  NewRound { district, crop, season, window_days, closes_on } = new
  database.write(request, caller, (state, tx) => {
    _ = access.permit(state, tx.user_id, :plan)
    check_not_past(closes_on, tx.now)
    (id, round) = (tx.new_id(), Round { district, crop, season, window_days, closes_on })
    if state.rounds.has_conflict(id, round) {
      fail error.conflict(
        "The district has a round for that crop and season.",
        code: "round_exists",
      )
    }

    state.rounds.insert(id, round)
    Created(view(id, round)).respond()
  })
}

data Schedule is Json { window_days: Window, closes_on: Date }

fn reschedule(
  caller: SignedIn<Text>,
  request: Request,
  id: Str,
  patch: http.Patch<Schedule>,
) -> Response {
  database.write(request, caller, (state, tx) => {
    round = access.round(state, tx.user_id, id, :plan)
    editions.check_open(round, tx.now)
    current = Schedule { window_days: round.window_days, closes_on: round.closes_on }
    Schedule { window_days, closes_on } = patch.applied_to(current)
    check_not_past(closes_on, tx.now)
    changed = Round { ..round, window_days, closes_on }
    state.rounds.put(id, changed)
    http.json_of(200, view(id, changed))
  })
}

fn check_not_past(closes_on: Date, now: Moment) {
  error.check(closes_on >= calendar.day_of(now), "closes_on can't be in the past")
}

fn close_early(caller: SignedIn<Text>, request: Request, id: Str) -> Response {
  database.write(request, caller, (state, tx) => {
    round = access.round(state, tx.user_id, id, :plan)
    editions.check_open(round, tx.now)
    if state.groups.count_under(id) == 0 {
      fail error.conflict("The round has no groups yet.", code: "no_groups")
    }

    editions.close(edit state, id, tx.now)
    http.json_of(200, view(id, Round { ..round, is_closed: true }))
  })
}
