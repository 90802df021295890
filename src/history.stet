// What a village's listing and a list of its reports add up to.
import time
import ./village { Report, Village }

// One of a village's reports. Lists of these are in the order that they were filed.
pub data Entry { number: Int, report: Report, filed_on: time.Date }

// Returns the village as its listing and these reports leave it.
pub fn replay(village: Village, entries: [Entry]) -> Village {
  claim result.code == village.code and result.listed == village.listed
  claim result == given_by(village.as_listed(), entries)

  // A report that isn't in the list leaves no trace.
  claim rests_on(result, entries)

  var replayed = village.as_listed()
  for at, entry in entries {
    invariant replayed == given_by(village.as_listed(), entries[..at])

    // A report sets only the figures that it gives, and the others keep their sources.
    invariant rests_on(replayed, entries)

    replayed = replayed.with_report(entry.report, entry.filed_on)
  }

  replayed
}

// ## What the claims mean

spec fn given_by(listed: Village, entries: [Entry]) -> Village {
  last = entries.last() else return listed
  given_by(listed, entries[..entries.size - 1]).with_report(last.report, last.filed_on)
}

// A village that's what its listing and its reports give is still so once it has taken another.
pub proof fn filing_agrees_with_replay(village: Village, entries: [Entry], next: Entry) {
  require village == given_by(village.as_listed(), entries)
  claim if village.after(next.report, next.filed_on) returns later {
    later == given_by(later.as_listed(), entries + [next])
  }
}

// Whether each of the village's figures comes from its listing, or from one of these reports.
spec fn rests_on(village: Village, entries: [Entry]) -> Bool {
  (village.acres == village.listed.acres or any entry in entries {
    entry.report is :sowing(sowing) and sowing.acres == village.acres
  })
    and (village.sown_on is none or any entry in entries {
      entry.report is :sowing(sowing) and village.sown_on == sowing.sown_on
    })
    and (village.harvest_on == village.listed.harvest_on or any entry in entries {
      (entry.report is :harvest_date(date) and date.harvest_on == village.harvest_on)
        or (entry.report is :result(measured) and measured.harvest_on == village.harvest_on)
    })
    and match village.outcome {
      :awaited => true
      :not_sown => any entry in entries { entry.report is :not_sown }
      :missed => any entry in entries { entry.report is :missed }
      :returned(sent) => (any entry in entries {
        entry.report is :result(measured) and measured.kg_per_acre == sent.kg_per_acre
      })
        and any entry in entries {
          entry.report is :result(_) and entry.filed_on == sent.received_on
        }
    }
}
