// Works a village out again from its listing and its reports, once one of those is voided.
import time
import ./village { Report, Village }

// One of a village's reports. Lists of these are in the order that they were filed.
pub data Entry { number: Int, report: Report, filed_on: time.Date }

// Returns the village as its listing and these reports leave it.
pub fn replay(village: Village, entries: [Entry]) -> Village {
  var replayed = village.as_listed()
  for entry in entries {
    replayed = replayed.with_report(entry.report, entry.filed_on)
  }

  replayed
}

// Returns the number of the first report that would have been refused without report `number`.
pub fn first_in_need_of(number: Int, village: Village, entries: [Entry]) -> Int? {
  remaining = entries.filter(entry => entry.number != number)
  refused = refusals(village, remaining)

  // A listing that was made at the upgrade can be at odds with a sowing that has since been
  // corrected. That isn't this void's doing, and matters only if it undoes the correction.
  refused_anyway = Set.of(refusals(village, entries))
  if refused.first_where(other => not refused_anyway.has(other)) is some(first) { return first }
  left = replay(village, remaining)
  if left.was_sown_after(left.harvest_on) { refused.first() } else { none }
}

// The numbers of the reports that can't follow the listing and those before them.
fn refusals(village: Village, entries: [Entry]) -> List<Int> {
  var replayed = village.as_listed(), numbers = List<Int>()
  for Entry { number, report, filed_on } in entries {
    if replayed.refusal(report, filed_on) is not none { numbers.push(number) }
    replayed = replayed.with_report(report, filed_on)
  }

  numbers
}
