// One village's crop in one round: what field staff report about it, and when its return is late.
import error
import json { Json }
import time
import server/store
import ./calendar { Date, Window }
import ./code { Code }

pub type Acres = Decimal(2)
pub type VillageAcres = Acres where 0 < it <= 1_000_000

pub type KgPerAcre = Decimal(2)
pub type MeasuredYield = KgPerAcre where 0 <= it <= 1_000_000

pub type Name = Text
  where not it.is_blank() and it.char_count() <= 100, "must have 1 to 100 characters"

pub data Sowing { sown_on: Date, acres: VillageAcres }
pub data HarvestDate { harvest_on: Date }
pub data Measurement { harvest_on: Date, kg_per_acre: MeasuredYield }

pub type Report =
  | sowing(Sowing)
  | not_sown
  | harvest_date(HarvestDate)
  | result(Measurement)
  | missed

pub Report is Json { tag = :member("type") }

pub data Return { kg_per_acre: MeasuredYield, received_on: time.Date }
pub type Outcome = awaited | not_sown | missed | returned(Return)

pub data ListedFigures { acres: VillageAcres, harvest_on: Date }

// `acres` and `harvest_on` start as the statistician's figures, and reports replace them. `listed`
// keeps those figures, for when the reports are voided.
pub data Village {
  code: Code,
  name: Name,
  listed: ListedFigures,
  acres: VillageAcres,
  harvest_on: Date,
  sown_on: Date? = none,
  outcome: Outcome = :awaited,
}

pub Village is store.Row {
  version = 2

  // Version 1 kept no listing, so the figures that it has now serve as one.
  fn upgrade(take old: VillageV1) -> Village {
    Village {
      ..Village(old.code, old.name, old.acres, old.harvest_on),
      sown_on: old.sown_on,
      outcome: old.outcome,
    }
  }
}

data VillageV1 {
  code: Code,
  name: Name,
  acres: VillageAcres,
  harvest_on: Date,
  sown_on: Date? = none,
  outcome: Outcome = :awaited,
}

pub VillageV1 is store.Row

pub fn Village.new(code: Code, name: Name, acres: VillageAcres, harvest_on: Date) -> Village {
  Village { code, name, listed: ListedFigures { acres, harvest_on }, acres, harvest_on }
}

pub table Refusal       | reason: Literal {
  future_date           | "That day hasn't come yet."
  harvest_before_sowing | "The harvest date would be before the sowing date."
  not_sown              | "The village is recorded as not sown. Report its sowing first."
  already_returned      | "The village has a result. To correct it, send another result."
  reserve_returned      | "The reserve that replaced the village has a result, which counts."
}

pub fn Refusal.conflict(self) -> error.Error { error.conflict("{@reason}", code: "{self}") }

pub fn Village.planted_acres(self) -> Acres {
  if @outcome is :not_sown { 0 } else { @acres }
}

pub fn Village.as_listed(self) -> Village {
  claim result.is_as_listed() and result.listed == @listed

  Village(@code, @name, @listed.acres, @listed.harvest_on)
}

pub fn Village.is_as_listed(self) -> Bool {
  @outcome is :awaited
    and @sown_on is none
    and @acres == @listed.acres
    and @harvest_on == @listed.harvest_on
}

pub fn Village.has_return(self) -> Bool { @outcome is :returned(_) }

pub fn Village.kg_per_acre(self) -> KgPerAcre? {
  if @outcome is :returned(sent) { sent.kg_per_acre } else { none }
}

// Returns the village as it is after this report. A second report of a kind corrects the first.
pub fn Village.after(self, report: Report, today: time.Date) -> Village {
  claim if succeeds { result.code == @code and result.listed == @listed }

  // Only a result makes a return, and no report takes one away or changes the day that it came.
  claim if succeeds {
    result.has_return() == (@has_return() or report is :result(_))
  }

  claim if succeeds and @outcome is :returned(first) {
    result.outcome is :returned(latest) and latest.received_on == first.received_on
  }

  // A result is recorded as it was sent, and only a sowing changes the area.
  claim if succeeds and report is :result(measured) {
    result.harvest_on == measured.harvest_on
      and result.outcome is :returned(sent)
      and sent.kg_per_acre == measured.kg_per_acre
      and (@has_return() or sent.received_on == today)
  }

  claim if succeeds and report is not :result(_) and @has_return() { result.outcome == @outcome }
  claim if succeeds {
    result.acres == if report is :sowing(sowing) { sowing.acres } else { @acres }
  }

  // A village loses its place, leaves the planted area or gets more time only as staff have said.
  claim if succeeds {
    (result.outcome is :missed)
      == (report is :missed or (@outcome is :missed and report is :sowing(_) | :harvest_date(_)))
  }

  claim if succeeds {
    (result.outcome is :not_sown)
      == (report is :not_sown or (@outcome is :not_sown and report is not :sowing(_)))
  }

  claim if succeeds and report is not :result(_) {
    result.harvest_on == if report is :harvest_date(date) { date.harvest_on } else { @harvest_on }
  }

  claim if succeeds and not @was_sown_after(@harvest_on) {
    not result.was_sown_after(result.harvest_on)
  }

  // However late a result is, it's taken.
  claim if report is :result(measured) and @could_have(measured, today) { succeeds }

  if @refusal(report, today) is some(refusal) { fail refusal }
  @with_report(report, today)
}

// What a report does to the village, once it has been accepted.
pub fn Village.with_report(self, report: Report, filed_on: time.Date) -> Village {
  match report {
    :sowing(Sowing { sown_on, acres }) => {
      outcome = if @outcome is :not_sown { Outcome.awaited } else { @outcome }
      Village { ..self, sown_on, acres, outcome }
    }
    :not_sown => Village { ..self, sown_on: none, outcome: :not_sown }
    :harvest_date(HarvestDate { harvest_on }) => Village { ..self, harvest_on }
    :result(Measurement { harvest_on, kg_per_acre }) => {
      received_on = if @outcome is :returned(first) { first.received_on } else { filed_on }
      Village { ..self, harvest_on, outcome: :returned(Return { kg_per_acre, received_on }) }
    }
    :missed => Village { ..self, outcome: :missed }
  }
}

pub spec fn Village.could_have(self, measured: Measurement, today: time.Date) -> Bool {
  @outcome is not :not_sown and (@sown_on else measured.harvest_on) <= measured.harvest_on <= today
}

pub fn Village.refusal(self, report: Report, today: time.Date) -> Refusal? {
  match report {
    :not_sown | :harvest_date(_) | :missed if @has_return() => :already_returned
    :result(_) | :missed if @outcome is :not_sown => :not_sown
    :sowing(sowing) if sowing.sown_on > today => :future_date
    :result(measured) if measured.harvest_on > today => :future_date
    :sowing(sowing) if sowing.sown_on > @harvest_on => :harvest_before_sowing
    :harvest_date(date) if @was_sown_after(date.harvest_on) => :harvest_before_sowing
    :result(measured) if @was_sown_after(measured.harvest_on) => :harvest_before_sowing
    else => none
  }
}

pub fn Village.was_sown_after(self, day: Date) -> Bool {
  @sown_on is some(sown_on) and sown_on > day
}

// Whatever was listed or reported before, a true sowing and harvest can be recorded, in one order
// or the other. Once a village has a result, its harvest date is corrected by another result.
pub proof fn true_dates_can_be_reported(
  village: Village,
  sowing: Sowing,
  harvest: Measurement,
  today: time.Date,
) {
  require not village.was_sown_after(village.harvest_on)
  require sowing.sown_on <= today, sowing.sown_on <= harvest.harvest_on
  claim if not village.has_return() {
    village.takes_both(
      :sowing(sowing),
      :harvest_date(HarvestDate { harvest_on: harvest.harvest_on }),
      today,
    )
  } else if harvest.harvest_on <= today {
    village.takes_both(:sowing(sowing), :result(harvest), today)
  }
}

spec fn Village.takes_both(self, one: Report, other: Report, today: time.Date) -> Bool {
  @takes_in_turn(one, other, today) or @takes_in_turn(other, one, today)
}

spec fn Village.takes_in_turn(self, first: Report, second: Report, today: time.Date) -> Bool {
  _ = @after(first, today).after(second, today) catch _ { return false }
  true
}

// The last day on which the return is in time.
pub fn Village.due_on(self, window: Window) -> time.Date {
  claim time.days_between(@harvest_on, result) == window

  @harvest_on.plus_days(window) else panic("a harvest is long before the year 9999")
}

pub type Status = growing | due | late | received | received_late | missed | not_sown | not_needed

pub fn Village.status(self, window: Window, today: time.Date) -> Status {
  claim (result is :late)
    == (@outcome is :awaited and time.days_between(@harvest_on, today) > window)
  claim (result is :received_late)
    == (@outcome is :returned(sent) and time.days_between(@harvest_on, sent.received_on) > window)

  // Nobody is blamed for a crop that's still standing.
  claim if today <= @harvest_on { result is not :late }

  match @outcome {
    :awaited if today < @harvest_on => :growing
    :awaited => if today > @due_on(window) { :late } else { :due }
    :returned(sent) => if sent.received_on > @due_on(window) { :received_late } else { :received }
    :missed => :missed
    :not_sown => :not_sown
  }
}
