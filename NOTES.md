# Notes

## Rules that must always hold
1. A reserve replaces one village from its own sampling group, and the two never both count. A
   village is in a round only once.
2. A replaced village gets its place back only when its miss is voided, and never once a reserve
   that stands for it has had a result. Otherwise someone could choose between two results.
3. A district is final only when every group meets its coverage threshold.
4. An edition has the true figures of all its round's groups, and never changes once it's issued.
5. A return that counts, and comes after the round has closed, creates a revision.
6. A return that counts stops counting only when its result is voided.
7. A return is marked late only once its reporting window has run out.
8. The chase list has every return that's still owed, with those that close most of the gap first.
9. `held_up_by` names only villages whose returns would close some of a gap, and leaves none out for
   one that would close less. So a final estimate is held up by nobody.
10. A village's own figures are always what its listing and its unvoided reports give. No report or
    void is ever changed or removed.
11. Once a round has a result, none of its groups is removed and none of its thresholds changes.
    Once it has closed, its window, groups and thresholds are all fixed.
12. A round stays with the district, crop and season that it was opened for, and never disappears.
13. Only statisticians set windows and thresholds, only a district's own staff report for it, and
    only its supervisors void its reports.
14. Field staff and supervisors learn nothing of other districts' rounds, and a repeated write shows
    nobody a round that they may no longer see.
15. Within 90 days, a write that's repeated under its key takes effect only once.
16. Beyond each village's first 10 reports, an account files at most 200 in a day. Any more get 429.

## Other rules
These are the ones that neither SPEC.md nor README.md gives. They include the owner's answers to the
questions that SPEC.md left open.

### Lateness
- Days are Pakistan's (UTC+5). A return is in time through the last day of its window, which is 0 to
  365 days after its harvest. A return that's only late calls up no reserve.
- Lateness goes by the latest harvest date, which is the statistician's until staff report one. So a
  corrected date may clear a late mark, even if it's after the day on which the first result came.
- A return came on the day of its village's earliest unvoided result.
- Changing an open round's window marks all its returns afresh, including those already received.

### Reports
- A sowing or a result can't be dated in the future, nor a harvest before its sowing. So to report a
  sowing that's after a village's harvest date, move that date first.
- A harvest can be reported missed before its date, since a farmer may cut early. A crop that failed
  is a result of 0.
- A village that's recorded as not sown takes a harvest date or a sowing, and refuses a result or a
  missed harvest.
- A missed village can still send a result. It's kept, and counts only while the village has its
  place.
- Honest corrections must get through, and the reports show who said what and when. So an area may
  be corrected once its yield is known, even a replaced village's. Staff may see a standby reserve's
  yield before they report a miss. A `not_sown` report needs no approval, even if it makes a
  district final.

### Reserves
- Reserves are called up in the order that they were listed, and the largest vacancy is filled
  first. A reserve is passed over if it was missed or not sown, or if its harvest date has gone by
  with no result.
- A reserve on standby may be reported on, but owes nothing and doesn't count. One that was called
  up, and is then missed or not sown, is replaced in turn.
- A sampled village that wasn't sown leaves the planted area, and calls up no reserve. A reserve
  that's already in its place then owes nothing. A village can't be reported as not sown once a
  reserve's result counts in its place.

### Voids
- Any kind of report can be voided. The remaining ones are each taken on the day that they were
  filed, and the village then takes new reports like any other, even a miss where its result was
  voided. Vacancies are filled by today's date, and a reserve that the void has freed may fill one.
- When a village gets its place back, each reserve that stood for it goes back on standby, with its
  own reports. A replaced reserve whose own miss is voided stays replaced.
- A voided report still counts as filed for `group_has_reports` and the daily limit. A void isn't a
  report, and that limit never refuses one.
- A sowing from before the upgrade to voids may be at odds with the upgraded listing, whatever is
  voided. It then blocks a void only if that void would leave the village sown after its harvest
  date.

### The estimate and the chase list
- A group's planted area is that of its sampled villages: the acres in each one's sowing report, or
  until there is one, the acres that the statistician listed. So silence never shrinks it. A group
  where nothing was sown meets its threshold.
- A group's yield is the mean of its counted returns, weighted by acres. The district's is the mean
  of those yields, weighted by each group's planted acres. A group with no return is left out, so a
  provisional estimate may speak for only part of a district.
- A return closes its place's acres of its group's gap, or the whole gap if that's less. Crops that
  are still growing are on the chase list too, and so are returns that would close nothing.
- On the chase list, a tie on both the gap and the harvest date goes to the village's code. In
  `needs_reserve`, a tie goes to the group's code, and then to the order in which the sample was
  listed.

### Planning and closing
- Other kinds of report, a refused result and another round's results don't lock a plan.
  `results_filed` is given only if no other refusal applies, and sending the value that a threshold
  already has succeeds.
- Closing an open round early gets 409 `no_groups` if it has none. An empty round still closes when
  its last day ends.
- A closed round still takes reports, voids and new reserves. Any of those that changes the figures
  creates one revision, and no other does. A corrected area or a void can make a revision
  provisional after a final edition.
- `held_up_by` isn't one of the figures, so a change to it alone creates no revision. An edition
  gives each status as of the day of its issue. For a round that closes by itself, that's the day
  after `closes_on`, or later if the server was down.

### Accounts
- Anyone may make an account, at 600 an hour from an address. It can see nothing until an admin
  appoints it, and none is ever removed, not even an admin's. Someone who forgets their password
  makes another, and the admin moves their posting to it.
- A stranger can take a name that looks like a colleague's, so an admin should get the id from the
  person whom they appoint.

### Numbers and sizes
- Acres, yields and thresholds have two decimal places. A coverage percentage is shown rounded down,
  and a mean yield is rounded half up.
- Codes are 1 to 40 lower-case letters, digits or hyphens. A village's name has 1 to 100 characters,
  in any script, and isn't blank.
- A round has at most 50 groups of 500 villages, a village at most a million acres and a million kg
  an acre, and dates are in the years 2000 to 2999.
