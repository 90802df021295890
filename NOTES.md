# Notes

## Open questions
None. The owner's answers to earlier questions are under Settled, at the end.

## Rules that must always hold
1. A reserve replaces one village from its own sampling group, and the two never both count.
2. A district is final only when every group meets its coverage threshold.
3. An edition never changes once it's issued.
4. A return that counts, and comes after the round has closed, creates a revision.
5. The chase list has every return that's still owed, with those that close most of the gap first.
6. A return is marked late only once its reporting window has run out.
7. Only statisticians set windows and thresholds, only a district's own staff report for it, and only
   its supervisors void its reports.
8. A replaced village gets its place back only when its miss is voided, and never once a reserve that
   stands for it has had a result. A village is in a round only once.
9. A village's own figures are always what its listing and its unvoided reports give. No report or
   void is ever changed or removed.
10. An edition has the true figures of all its round's groups.
11. Once a round has closed, its window, groups and thresholds are fixed.
12. Field staff and supervisors learn nothing of other districts' rounds.
13. A return that counts stops counting only when a supervisor of its district voids that result.
14. Beyond each village's first 10 reports, an account files at most 200 in a day. Any more get 429.
15. Once a round has a result, none of its groups is removed and none of its thresholds changes.
16. A round stays with the district, crop and season that it was opened for, and never disappears.
17. `held_up_by` names only villages whose returns would close some of a gap, and leaves none out for
    one that would close less.
18. A final estimate is held up by nobody.
19. Within 90 days, a write that's repeated under its key takes effect only once.
20. A repeat shows nobody a round that they may no longer see.

## Other rules
- Days are Pakistan's (UTC+5). A return is in time through the last day of its window, which is 0 to
  365 days after its harvest. Until field staff report a harvest date, the statistician's is used.
- A later report of a kind corrects the earlier one. A return came on the day of its village's
  earliest unvoided result. Only a void withdraws a result, and a crop that failed is a result of 0.
- A sowing or a result can't be dated in the future, nor a harvest before its sowing. A harvest can
  be reported missed before its date, since a farmer may cut early.
- To report a sowing that's after a village's harvest date, move that date first. A village that's
  recorded as not sown takes a harvest date or a sowing, and refuses a result or a missed harvest.
- Reserves are called up in the order that they were listed, and the largest vacancy is filled first.
  A reserve is passed over if it was missed or not sown, or if its harvest date has gone by with no
  result. A vacancy is filled as soon as a reserve can fill it.
- A reserve on standby may be reported on, but owes nothing and doesn't count. One that was called
  up, and is then missed or not sown, is replaced in turn.
- A missed village that hasn't been replaced can still send a result, which counts.
- A sampled village that wasn't sown leaves the planted area, and calls up no reserve. It can't be
  reported as not sown once a reserve's result counts in its place. A reserve that had already been
  called up stays in that place, where it owes nothing and doesn't count.
- A return closes its own acres of its group's gap, or the whole gap if that's less. On the chase
  list, a tie goes to the earlier due date and then the village's code. Crops that are still growing
  are listed too, and returns from groups that have met their thresholds come last.
- `needs_reserve` is also ordered by the gap that each entry would close. There a tie goes to the
  group's code, and then to the order in which the sample was listed.
- An edition's `held_up_by` is fixed as it's issued, with each status as of that day. For a round that
  closes by itself, that's the day after `closes_on`, or later if the server was down. The list isn't
  one of the figures, so a change to it alone creates no revision.
- Changing an open round's window marks all its returns afresh, including those already received.
- Any report can be voided, in an open or a closed round. Its village becomes what its listing and
  its remaining reports give, each taken on the day that it was filed. Vacancies are then filled by
  today's date, and a reserve that the void has freed may fill one.
- A replaced sampled village gets its place back when its last `missed` report is voided. Each
  reserve that stood for it goes back on standby, with its own reports. A replaced reserve whose own
  miss is voided stays replaced.
- A void is refused by the first of these: `already_voided`; `report_needed`, if a remaining report
  would have been refused without it; and `reserve_returned`, if it would give back a place whose
  reserves have ever had a result, or leave a village not sown while a reserve's result counts there.
- A voided report still counts as filed for `results_filed`, `group_has_reports` and the daily limit.
  A void isn't a report, and that limit never refuses one.
- A round has a result once one is filed for any of its villages, whether or not it counts. Other
  kinds of report, a refused result and another round's results lock nothing. Removing a group or
  changing a threshold then gets 409 `results_filed`, even for a group that's added later, but only
  if no other refusal applies. Sending the value that a threshold already has succeeds.
- Closing a round early gets 409 `no_groups` if it's open and has no groups. An empty round still
  closes when its last day ends. No round is ever reopened or annulled.
- A closed round still takes reports, voids and new reserves. Any of those that changes the figures
  creates one revision, and no other does. A corrected area or a void can make a revision provisional
  after a final edition.
- Acres, yields and thresholds have two decimal places. A coverage percentage is shown rounded down,
  and a mean yield is rounded half up.
- Codes are 1 to 40 lower-case letters, digits or hyphens. A village's name may be in any script.
- A round has at most 50 groups of 500 villages, a village at most a million acres and a million kg
  an acre, and dates are in the years 2000 to 2999.
- Appointing someone again counts as a change of posting, even if it's the one that they have. Repeats
  of their earlier writes then get `already_done`.
- Anyone may make an account, which can see nothing until an admin appoints it. Someone who forgets
  their password makes another, and the admin moves their posting to it.

### Settled
SPEC.md leaves these open, and the owner has settled them.

- **Whose area does a reserve carry?** That of the sampled village it stands for. If it carried its
  own, missing a large village would shrink the planted area, and could make a district final
  without one more return.
- **What is "planted area"?** That of a group's sampled villages: the acres in each one's sowing
  report, or until there is one, the acres that the statistician listed. So silence never shrinks it.
- **When is a harvest missed?** When field staff or a supervisor say so. A return that's only late
  calls up no reserve, since the measurement may be on its way.
- **What if a replaced village sends a result after all?** It's kept, and doesn't count unless a
  void gives the village its place back. That's refused once a reserve there has had a result, or
  someone could choose between two results after seeing both.
- **Does a group where nothing was sown meet its threshold?** Yes, as it has nothing to measure. But
  a district is never final unless some of its area has a return.
- **How is the estimate worked out?** A group's yield is the mean of its counted returns, weighted
  by acres. The district's is the mean of those yields, weighted by each group's planted acres. A
  group with no return is left out, so a provisional estimate may speak for only part of a district.
- **May staff see a standby reserve's yield before they report a missed harvest?** Yes. Here and in
  the next two, honest corrections must get through, and the reports show who said what and when.
- **May an area be corrected once its yield is known?** Yes, even by a sowing report for a replaced
  village.
- **May a corrected harvest date clear a late mark?** Yes. Lateness goes by the latest harvest date,
  even if a corrected result puts that after the day on which the first result came.
- **Who may make an account?** Anyone, at 600 an hour from an address, and none is ever removed, not
  even an admin's. A stranger can take a name that looks like a colleague's, so an admin should get
  the id from the person whom they appoint.
- **How many reports may an account file?** The limits of 10 and 200 in rule 14 stand.
- **May a village whose result is voided then be reported missed?** Yes, like any other.
- **Does a `not_sown` report need approval?** No, even where it makes a district final, since a
  supervisor can void it.
- **What of a group that's entered by mistake after the first result?** It stays.
- **Does a sowing from before the upgrade to voids block an unrelated void?** No, unless that void
  would leave the village sown after its harvest date. A void isn't unrelated if the listing that was
  made at the upgrade leaves a sowing in need of that report, since that listing is all we know.
- **Is `null` enough for `held_up_by` in an edition from before that field?** Yes. It means "not
  recorded", and an edition in which no group had a gap shows an empty list.
- **Should any of the twelve cases in REVIEWS.md change?** No, they all stay as they are.
