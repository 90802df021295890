// The routes for a district's figures: as they stand now, and as each edition gave them.
import error
import json { Json }
import server/http { Request, SignedIn }
import server/verbs { Verbs }
import ./access
import ./code { Code }
import ./coverage { Coverage }
import ./estimate { Estimate, Grade }
import ./group { Percent }
import ./paging { Page }
import ./state { database, Edition }
import ./village { Acres, KgPerAcre }

pub fn add_routes(edit router: http.Router<Text>) {
  router.read("GET /rounds/:id/estimate", show_estimate)
  router.read("GET /rounds/:id/editions", list_editions)
  router.read("GET /rounds/:id/editions/:number", show_edition)
}

data CoverageView {
  group: Code,
  threshold_percent: Percent,
  covered_percent: Percent?,
  planted_acres: Acres,
  covered_acres: Acres,
  gap_acres: Acres,
  returns: Int,
  kg_per_acre: KgPerAcre?,
}

CoverageView is Json { writes_null = true }

fn coverage_view(coverage: Coverage) -> CoverageView {
  CoverageView {
    group: coverage.group,
    threshold_percent: coverage.threshold,
    covered_percent: coverage.percent(),
    planted_acres: coverage.planted,
    covered_acres: coverage.covered,
    gap_acres: coverage.gap(),
    returns: coverage.returns,
    kg_per_acre: coverage.kg_per_acre,
  }
}

data EstimateView { grade: Grade, kg_per_acre: KgPerAcre?, groups: List<CoverageView> }
EstimateView is Json { writes_null = true }

fn estimate_view(estimate: Estimate) -> EstimateView {
  EstimateView {
    grade: estimate.grade,
    kg_per_acre: estimate.kg_per_acre,
    groups: estimate.groups.map(coverage_view),
  }
}

data EditionView { number: Int, issued_at: Moment, revised_for: Code?, estimate: EstimateView }
EditionView is Json { writes_null = true }

fn edition_view(number: Int, edition: Edition) -> EditionView {
  Edition { issued_at, revised_for, estimate } = edition
  EditionView { number, issued_at, revised_for, estimate: estimate_view(estimate) }
}

// What an edition would say if it were issued now.
fn show_estimate(caller: SignedIn<Text>, request: Request, id: Str) -> EstimateView {
  database.read(request, state => {
    _ = access.round(state, caller.id, id, :see_figures)
    estimate_view(state.estimate(id))
  })
}

// The newest comes first.
fn list_editions(
  caller: SignedIn<Text>,
  request: Request,
  id: Str,
  wanted: paging.Wanted,
) -> Page<EditionView> {
  database.read(request, state => {
    _ = access.round(state, caller.id, id, :see_figures)
    rows = state.editions.all().under(id).reversed()
    page =
      rows.page(wanted.from, wanted.limit, ((_, number), edition) => edition_view(number, edition))
    Page { items: page.items, next: page.next }
  })
}

fn show_edition(caller: SignedIn<Text>, request: Request, id: Str, number: Int) -> EditionView {
  database.read(request, state => {
    _ = access.round(state, caller.id, id, :see_figures)
    edition_view(number, error.found(state.editions.get((id, number))))
  })
}
