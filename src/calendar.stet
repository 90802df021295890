// The survey's days, which are Pakistan's.
import time

const utc_offset = 5h  // Pakistan has no daylight saving.

pub type Date = time.Date where 2000 <= it.year <= 2999, "must be in the years 2000 to 2999"

// How many days after its harvest a village has to send its return.
pub type Window = Int where 0 <= it <= 365

pub fn day_of(moment: Moment) -> time.Date { time.date(moment + utc_offset) }

pub fn end_of(day: Date) -> Moment { day.start_of_day() + 24h - utc_offset }

// Lateness goes by `day_of`, and closing by `end_of`, so they have to agree on when a day ends.
pub proof fn a_day_lasts_until_its_end(day: Date, moment: Moment) {
  claim (day_of(moment) <= day) == (moment < end_of(day))
}

test "a day ends at midnight in Pakistan" {
  midnight = time.parse("2027-04-11T00:00:00+05:00") else panic("that's a time")
  expect "{day_of(midnight - 1ms)} {day_of(midnight)}" == "2027-04-10 2027-04-11"
  expect end_of(day_of(midnight - 1ms)) == midnight
}
