// The route for a supervisor's chase list.
import json { Json }
import time
import server/http { Request, SignedIn }
import server/verbs { Verbs }
import ./access
import ./calendar { Window }
import ./chase { Missing }
import ./code { Code }
import ./state { database }
import ./village { Acres, Status }

pub fn add_routes(edit router: http.Router<Text>) {
  router.read("GET /rounds/:id/chase-list", show)
}

data Entry {
  village: Code,
  name: Text,
  group: Code,
  status: Status,
  due_on: time.Date,
  acres: Acres,
  closes_gap_acres: Acres,
  holds_up_estimate: Bool,
}

fn entry(missing: Missing, window: Window, today: time.Date) -> Entry {
  Missing { group, place: _, village, acres, closes } = missing
  Entry {
    village: village.code,
    name: village.name,
    group,
    status: village.status(window, today),
    due_on: village.due_on(window),
    acres,
    closes_gap_acres: closes,
    holds_up_estimate: missing.holds_up_estimate(),
  }
}

data ChaseList is Json { items: List<Entry>, needs_reserve: List<Entry> }

fn show(caller: SignedIn<Text>, request: Request, id: Str) -> ChaseList {
  today = calendar.day_of(Clock.now())
  database.read(request, state => {
    window = access.round(state, caller.id, id, :see_figures).window_days
    groups = state.groups_of(id)
    ChaseList {
      items: chase.list(groups).map(missing => entry(missing, window, today)),
      needs_reserve: chase.vacancies(groups).map(missing => entry(missing, window, today)),
    }
  })
}
