// A sampling group, and how its reserves stand in for villages whose harvests were missed.
//
// Each sampled village makes one *place* in the sample, and holds it at first. A reserve takes over
// a place, which only a void can give back, and only a place's holder counts.
import time
import server/store
import ./calendar { Window }
import ./code { Code }
import ./village { Acres, Refusal, Report, Status, Village }

pub type Percent = Decimal(2)
pub type Threshold = Percent where 0 < it <= 100

// `place` is the one that the village holds or once held. A reserve on standby has none.
pub data Member { village: Village, place: Size? }

// `members` has the sampled villages, in the order of their places, and then the reserves, in the
// order that they're called up. `holders` has a position in it for each place.
pub type Group {
  pub threshold: Threshold,
  pub readonly members: List<Member>,
  pub readonly holders: List<Size>,
}
  claim @holders.size <= @members.size
  claim every member in @members {
    if member.place is some(place) { place < @holders.size }
  }

  // A member has one place, so no reserve stands in for two villages.
  claim every place, holder in @holders {
    holder < @members.size and @members[holder].place == place
  }

pub Group is store.Row

pub fn Group.new(threshold: Threshold, sampled: [Village]) -> Group {
  Group {
    threshold,
    members: List.filled_by(sampled.size, place => Member { village: sampled[place], place }),
    holders: List.filled_by(sampled.size, place => place),
  }
}

pub fn Group.find(self, code: Code) -> Size? {
  @members.find_where(member => member.village.code == code)
}

pub fn Group.sampled(self, place: Size) -> read Village { @members[place].village }
pub fn Group.holder(self, place: Size) -> read Village { @members[@holders[place]].village }

// A place keeps its sampled village's area, whoever holds it.
pub fn Group.acres_of(self, place: Size) -> Acres { @sampled(place).planted_acres() }

pub type Standing = active | standby | replaced

pub fn Group.standing(self, at: Size) -> Standing {
  place = @members[at].place else return :standby
  if @holders[place] == at { :active } else { :replaced }
}

// Whether this member's return goes into the estimate.
pub fn Group.counts(self, at: Size) -> Bool {
  // A village and a reserve that replaced it never both count.
  claim if result {
    every other, member in @members {
      if other != at and member.place == @members[at].place { @standing(other) is :replaced }
    }
  }

  claim result
    == (@members[at].village.outcome is :returned(_) and any place, holder in @holders {
      holder == at and @members[place].village.outcome is not :not_sown
    })

  claim if result { @standing(at) is :active }

  @members[at].place is some(held) and @holders[held] == at and @is_covered(held)
}

// A village that the estimate doesn't need, such as a reserve on standby, is never due or late.
pub fn Group.status(self, at: Size, window: Window, today: time.Date) -> Status {
  claim (result is :late)
    == (@members[at].place is some(held)
      and @standing(at) is :active
      and @is_owed(held)
      and time.days_between(@members[at].village.harvest_on, today) > window)

  Member { village, place } = @members[at]
  is_needed = place is some(held) and @holders[held] == at and @acres_of(held) > 0
  if village.outcome is :awaited and not is_needed {
    :not_needed
  } else {
    village.status(window, today)
  }
}

// Records a report about the member at `at`, and calls up a reserve if that's now needed.
pub fn Group.record(edit self, at: Size, report: Report, today: time.Date) {
  require at < @members.size
  claim @follows(old self) and @threshold == old @threshold
  claim @keeps_returns_of(old self)
  claim if succeeds { uses_its_reserves(self, today) } else { self == old self }

  // It changes that village as the report says, and no other.
  claim @members.size == old @members.size
  claim if succeeds {
    @members[at].village == (old @members)[at].village.after(report, today)
      and every other, member in old @members {
        other == at or @members[other].village == member.village
      }
  }

  // A result is taken however late it is, even from a village that's replaced or on standby.
  claim if report is :result(measured) and (old @members)[at].village.could_have(measured, today) {
    succeeds
  }

  if report is :not_sown and @is_covered_by_reserve(at) { fail Refusal.reserve_returned }
  @members[at].village = @members[at].village.after(report, today)
  @call_up_reserves(today)
}

// Sets the member at `at` to what a void has left of it, and fills any vacancies.
pub fn Group.restate(edit self, at: Size, village: Village, today: time.Date) {
  require at < @members.size and village.code == @members[at].village.code
  claim @follows(old self) and @threshold == old @threshold
  claim if succeeds { uses_its_reserves(self, today) } else { self == old self }

  // It changes that village and no other, and takes away no return but that village's.
  claim @members.size == old @members.size
  claim if succeeds { @has_only_changed(old self, at, village) }
  claim every place, holder in old @holders {
    @keeps_return_of(old self, place) or (holder == at and not village.has_return())
  }

  if village.outcome is :not_sown and @is_covered_by_reserve(at) { fail Refusal.reserve_returned }
  @members[at].village = village
  @call_up_reserves(today)
}

// Returns the group with a sampled village in its place again, and its reserves back on standby.
pub fn Group.with_place_back(self, place: Size) -> Group {
  require place < @holders.size and @members[place].place == place
  require not @holder(place).has_return()
  claim result.threshold == @threshold
  claim result.members.size == @members.size and result.holders.size == @holders.size
  claim every other, holder in @holders {
    result.holders[other] == if other == place { place } else { holder }
  }

  claim every at, member in @members {
    result.members[at].village == member.village
      and result.members[at].place
        == if at != place and member.place == place { none } else { member.place }
  }

  members = List.filled_by(@members.size, at => {
    member = @members[at]
    if at != place and member.place == place { Member { ..member, place: none } } else { member }
  })

  var holders = copy @holders
  holders[place] = place
  Group { threshold: @threshold, members, holders }
}

// The reserves that hold this place or have held it.
pub fn Group.stand_ins(self, place: Size) -> List<Code> {
  claim every at, member in @members {
    if at >= @holders.size and member.place == place { result.has(member.village.code) }
  }

  @members[@holders.size..]
    .filter(member => member.place == place)
    .map(member => member.village.code)
}

pub fn Group.is_replaced_sample(self, at: Size) -> Bool {
  at < @holders.size and @holders[at] != at
}

// Such a reserve's result is weighted by this village's area, and would leave the estimate with it.
fn Group.is_covered_by_reserve(self, at: Size) -> Bool {
  @is_replaced_sample(at) and @is_covered(at)
}

pub fn Group.add_reserve(edit self, take village: Village, today: time.Date) {
  claim @follows(old self) and @threshold == old @threshold
  claim @keeps_returns_of(old self)
  claim uses_its_reserves(self, today)
  claim @members.size == old @members.size + 1
    and @members[@members.size - 1].village == old village
  claim every at, member in old @members { @members[at].village == member.village }
  claim if (old self).is_as_listed() and village.is_as_listed() { @is_as_listed() }

  @members.push(Member { village, place: none })
  @call_up_reserves(today)
}

// The largest vacancy is filled first, since there may not be a reserve for each.
fn Group.call_up_reserves(edit self, today: time.Date) {
  claim @follows(old self) and @threshold == old @threshold
  claim uses_its_reserves(self, today)
  claim @members.size == old @members.size
  claim every at, member in old @members { @members[at].village == member.village }
  claim if (old self).is_as_listed() { self == old self }

  for at in 0..@members.size {
    invariant every earlier in 0..at { not @members[earlier].can_stand_in(today) }

    if not @members[at].can_stand_in(today) { continue }
    place = @largest_vacancy() else return
    @members[at].place = place
    @holders[place] = at
  }
}

fn Group.largest_vacancy(self) -> Size? {
  claim if result is some(place) {
    place < @holders.size and @is_vacant(place) and every other in 0..@holders.size {
      if @is_vacant(other) { @acres_of(other) <= @acres_of(place) }
    }
  } else {
    every place in 0..@holders.size { not @is_vacant(place) }
  }

  @places().filter(place => @is_vacant(place)).max_by(place => @acres_of(place))
}

pub fn Group.places(self) -> List<Size> { List.filled_by(@holders.size, place => place) }

// Whether the place needs a return, and has one from its holder.
pub fn Group.is_covered(self, place: Size) -> Bool {
  @acres_of(place) > 0 and @holder(place).has_return()
}

// Whether the place needs a return that its holder has yet to send.
pub fn Group.is_owed(self, place: Size) -> Bool {
  @acres_of(place) > 0 and @holder(place).outcome is :awaited
}

// Whether the place needs a return that its holder can't give.
pub fn Group.is_vacant(self, place: Size) -> Bool {
  @acres_of(place) > 0 and @holder(place).outcome is :missed | :not_sown
}

// A reserve is no use once its own crop has been cut without being measured.
fn Member.can_stand_in(self, today: time.Date) -> Bool {
  @place is none and match @village.outcome {
    :awaited => today <= @village.harvest_on
    :returned(_) => true
    :missed | :not_sown => false
  }
}

// Whether this group could be a later state of `before`, with no place given back. The claims and
// the stored rules call this, and nothing that changes a group does.
pub fn Group.follows(self, before: Group) -> Bool {
  claim never panics

  // So a village that has been replaced still doesn't count.
  claim if result {
    every at in 0..before.members.size {
      if before.standing(at) is :replaced { @standing(at) is :replaced }
    }
  }

  @holders.size == before.holders.size
    and @members.size >= before.members.size
    // No village is swapped for another, moves to another place, or goes back on standby.
    and (every at, member in before.members {
      @members[at].village.code == member.village.code
        and (member.place is none or @members[at].place == member.place)
    })
    // A place passes only from a village with nothing to measure, and only to a reserve on standby.
    and every place, holder in before.holders {
      @holders[place] == holder
        or (@members[holder].village.outcome is :missed | :not_sown
          and before.members.get(@holders[place])?.place is none)
    }
}

// Whether each return that had weight in the estimate of `before` still has some.
pub spec fn Group.keeps_returns_of(self, before: Group) -> Bool {
  every place in 0..before.holders.size { @keeps_return_of(before, place) }
}

pub fn Group.keeps_return_of(self, before: Group, place: Size) -> Bool {
  require place < before.holders.size
  claim never panics

  holder = before.holders[place]
  not before.members[holder].village.has_return()
    or before.members[place].village.outcome is :not_sown
    or (@holders.get(place) == holder
      and @members[holder].village.has_return()
      and @members[place].village.outcome is not :not_sown)
}

// Whether no village has had news, each sampled one holds its own place, and each reserve is on
// standby.
pub fn Group.is_as_listed(self) -> Bool {
  claim never panics

  every at, member in @members {
    member.village.is_as_listed()
      and if at < @holders.size { @holders[at] == at } else { member.place is none }
  }
}

// Whether the member at `at` is now this village, and the others are as they were.
pub spec fn Group.has_only_changed(self, before: Group, at: Size, village: Village) -> Bool {
  @members.size == before.members.size and every other, member in before.members {
    @members[other].village == if other == at { village } else { member.village }
  }
}

// No place is left vacant while a reserve could fill it.
spec fn uses_its_reserves(group: Group, today: time.Date) -> Bool {
  (every place in 0..group.holders.size { not group.is_vacant(place) })
    or every member in group.members { not member.can_stand_in(today) }
}
