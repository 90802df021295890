// The routes by which statisticians enter a round's sample, and set its thresholds.
import error
import json { Json }
import server/http { Created, Reply, Request, Response, SignedIn }
import server/verbs { Verbs }
import ./access
import ./calendar { Date }
import ./code { Code }
import ./editions
import ./group { Group, Threshold }
import ./state { database, State }
import ./village { Name, Village, VillageAcres }

// A group is saved as one row, and an estimate reads every group, so both have a size. A round can
// still have 25,000 villages, which is many times what a district has.
const max_groups = 50
const max_villages_in_group = 500

pub fn add_routes(edit router: http.Router<Text>) {
  router.with(
    http.Options { max_body: 1 << 20 },
    large => large.write("POST /rounds/:id/groups", add_group),
  )
  router.write("PATCH /rounds/:id/groups/:code", set_threshold)
  router.write("DELETE /rounds/:id/groups/:code", remove_group)
  router.write("POST /rounds/:id/groups/:code/reserves", add_reserve)
}

data Listing is Json { code: Code, name: Name, acres: VillageAcres, harvest_on: Date }

fn Listing.village(self) -> Village { Village(@code, @name, @acres, @harvest_on) }

data GroupView is Json {
  code: Code,
  threshold_percent: Threshold,
  sampled: List<Code>,
  reserves: List<Code>,
}

fn view(code: Code, group: Group) -> GroupView {
  codes = group.members.map(member => member.village.code)
  GroupView {
    code,
    threshold_percent: group.threshold,
    sampled: codes[..group.holders.size],
    reserves: codes[group.holders.size..],
  }
}

type Sampled = List<Listing> where not it.is_empty(), "needs at least one village"

data NewGroup is Json {
  code: Code,
  threshold_percent: Threshold,
  sampled: Sampled,
  reserves: List<Listing> = [],
}

fn add_group(caller: SignedIn<Text>, request: Request, id: Str, new: NewGroup) -> Response {
  database.write(request, caller, (state, tx) => {
    editions.check_open(access.round(state, tx.user_id, id, :plan), tx.now)
    if state.groups.has((id, new.code)) {
      fail error.conflict("The round has a group with that code.", code: "group_exists")
    }

    if state.groups.count_under(id) >= max_groups {
      fail error.conflict("A round has at most {max_groups} groups.", code: "too_many_groups")
    }

    check_new_villages(state, id, new.sampled + new.reserves, in_group: 0)
    var group = Group(new.threshold_percent, new.sampled.map(listing => listing.village()))
    for listing in new.reserves {
      group.add_reserve(listing.village(), calendar.day_of(tx.now))
    }

    state.groups.insert((id, new.code), group)
    Created(view(new.code, group)).respond()
  })
}

data NewThreshold is Json { threshold_percent: Threshold }

fn set_threshold(
  caller: SignedIn<Text>,
  request: Request,
  id: Str,
  code: Code,
  new: NewThreshold,
) -> Response {
  database.write(request, caller, (state, tx) => {
    editions.check_open(access.round(state, tx.user_id, id, :plan), tx.now)
    var group = error.found(state.groups.get((id, code)))
    if new.threshold_percent != group.threshold { check_no_result(state, id) }
    group.threshold = new.threshold_percent
    state.groups.put((id, code), group)
    http.json_of(200, view(code, group))
  })
}

// This is for a group that was entered wrongly, so it's refused once fieldwork has begun there,
// or any of the round's yields is known.
fn remove_group(caller: SignedIn<Text>, request: Request, id: Str, code: Code) -> Response {
  database.write(request, caller, (state, tx) => {
    editions.check_open(access.round(state, tx.user_id, id, :plan), tx.now)
    group = error.found(state.groups.get((id, code)))
    if group.members.any(member => state.reports.count_under((id, member.village.code)) > 0) {
      fail error.conflict("A village in the group has been reported on.", code: "group_has_reports")
    }

    check_no_result(state, id)
    state.groups.remove((id, code))
    http.empty(204)
  })
}

fn check_no_result(state: State, round_id: Str) {
  claim succeeds == not state.has_result(round_id)

  if state.has_result(round_id) {
    fail error.conflict(
      "The round has a result, so its groups can't be removed, nor its thresholds changed.",
      code: "results_filed",
    )
  }
}

fn add_reserve(
  caller: SignedIn<Text>,
  request: Request,
  id: Str,
  code: Code,
  listing: Listing,
) -> Response {
  database.write(request, caller, (state, tx) => {
    _ = access.round(state, tx.user_id, id, :plan)
    var group = error.found(state.groups.get((id, code)))
    check_new_villages(state, id, [listing], in_group: group.members.size)
    group.add_reserve(listing.village(), calendar.day_of(tx.now))
    editions.save_group(edit state, id, code, group, village: listing.code, now: tx.now)
    Created(view(code, group)).respond()
  })
}

// A village that was listed twice could be counted twice, or stand in for itself.
fn check_new_villages(state: State, round_id: Str, listings: [Listing], in_group: Size) {
  if in_group + listings.size > max_villages_in_group {
    fail error.conflict(
      "A group has at most {max_villages_in_group} villages.",
      code: "too_many_villages",
    )
  }

  codes = Set.of(listings.map(listing => listing.code))
  if codes.size < listings.size
      or codes.any(code => state.groups.count_by(it => it.village, (round_id, code)) > 0) {
    fail error.conflict("A village can be in a round only once.", code: "village_repeated")
  }
}
