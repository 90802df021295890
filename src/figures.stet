// The routes for a district's figures: as they stand now, and as each edition gave them.
import error
import json { Json }
import server/http { Request, SignedIn }
import server/verbs { Verbs }
import ./access
import ./chase { Holdup }
import ./code { Code }
import ./coverage { Coverage }
import ./estimate { Estimate, Grade }
import ./group { Percent }
import ./paging { Page }
import ./state { database, Edition }
import ./village { Acres, KgPerAcre, Status }

pub fn add_routes(edit router: http.Router<Text>) {
  router.read("GET /rounds/:id/estimate", show_estimate)
  router.read("GET /rounds/:id/editions", list_editions)
  router.read("GET /rounds/:id/editions/:number", show_edition)
}

data CoverageView {
  group: Code,
  threshold_percent: Percent,
  covered_percent: Percent?,
  planted_acres: Acres,
  covered_acres: Acres,
  gap_acres: Acres,
  returns: Int,
  kg_per_acre: KgPerAcre?,
}

CoverageView is Json { writes_null = true }

fn coverage_view(coverage: Coverage) -> CoverageView {
  CoverageView {
    group: coverage.group,
    threshold_percent: coverage.threshold,
    covered_percent: coverage.percent(),
    planted_acres: coverage.planted,
    covered_acres: coverage.covered,
    gap_acres: coverage.gap(),
    returns: coverage.returns,
    kg_per_acre: coverage.kg_per_acre,
  }
}

data HoldupView { village: Code, name: Text, status: Status, closes_gap_acres: Acres }

fn holdup_view(holdup: Holdup) -> HoldupView {
  Holdup { village, name, status, closes } = holdup
  HoldupView { village, name, status, closes_gap_acres: closes }
}

data EstimateView {
  grade: Grade,
  held_up_by: List<HoldupView>?,
  kg_per_acre: KgPerAcre?,
  groups: List<CoverageView>,
}

EstimateView is Json { writes_null = true }

fn estimate_view(estimate: Estimate, held_up_by: List<Holdup>?) -> EstimateView {
  EstimateView {
    grade: estimate.grade,
    held_up_by: held_up_by.map(holdups => holdups.map(holdup_view)),
    kg_per_acre: estimate.kg_per_acre,
    groups: estimate.groups.map(coverage_view),
  }
}

data EditionView { number: Int, issued_at: Moment, revised_for: Code?, estimate: EstimateView }
EditionView is Json { writes_null = true }

fn edition_view(number: Int, edition: Edition) -> EditionView {
  estimate = estimate_view(edition.estimate, holdups_of(edition))
  EditionView { number, issued_at: edition.issued_at, revised_for: edition.revised_for, estimate }
}

// An edition that recorded no list can't take today's, since it would then change. But with no gap,
// its own figures say that it waited for nobody.
fn holdups_of(edition: Edition) -> List<Holdup>? {
  if edition.held_up_by is some(recorded) { return recorded }
  if edition.estimate.groups.all(group => group.gap() == 0) { List<Holdup>() } else { none }
}

// What an edition would say if it were issued now.
fn show_estimate(caller: SignedIn<Text>, request: Request, id: Str) -> EstimateView {
  now = Clock.now()
  database.read(request, state => {
    _ = access.round(state, caller.id, id, :see_figures)
    estimate_view(state.estimate(id), state.holdups(id, now))
  })
}

// This has room for 200 of the largest editions, which take about 11 KB each.
const max_page_bytes = 4 << 20

// The newest comes first.
fn list_editions(
  caller: SignedIn<Text>,
  request: Request,
  id: Str,
  wanted: paging.Wanted,
) -> Page<EditionView> {
  database.read(request, state => {
    _ = access.round(state, caller.id, id, :see_figures)
    rows = state.editions.all().under(id).reversed()
    page = rows.page(
      wanted.from,
      wanted.limit,
      ((_, number), edition) => edition_view(number, edition),
      max_bytes: max_page_bytes,
    )
    Page { items: page.items, next: page.next }
  })
}

fn show_edition(caller: SignedIn<Text>, request: Request, id: Str, number: Int) -> EditionView {
  database.read(request, state => {
    _ = access.round(state, caller.id, id, :see_figures)
    edition_view(number, error.found(state.editions.get((id, number))))
  })
}
