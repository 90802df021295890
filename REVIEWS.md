# Reviews

## 2027-01-08, at 92c6d09
**No bug found.**

### What I tried
All of it was over HTTP, against a built server.
- 600 random rounds, with about 42,000 reports, voids and new reserves. After each, I compared the
  refusal, the villages, both chase lists and the estimate with a model written for this review. Each
  round's editions matched too, read in pages, and after kills.
- Odd numbers, dates, names, reasons, fields and cursors, and README.md's example.
- A stranger, another district's supervisor, and repeats across a restart and a dismissal.
- 25,000 villages, with 60 callers at once and a kill while busy. No accepted result was lost. A
  revision took about 40 ms, and the longest list 0.25 s.
- 200 rounds closing at once while results came in, in a copy with midnight moved. Each late result
  made a revision, and stayed out of edition 1.
- Data from the first build and from the last before voids, with 6,000 random voids tried on each.
- A linked data folder, which works. A second server and a journal cut short are both refused.

### For the owner to decide
These follow from README.md or NOTES.md, but could hurt a user. The worst comes first.

1. **Voiding an old sowing can leave a district wrongly final.** Before the upgrade to voids, `a` (600
   acres) is reported sown on 6, and `b` (400) sends a result, with a threshold of 80. After the
   upgrade, voiding that sowing gets 200. But `a` keeps its 6 acres, and the district stays final.
   README.md gives the cure, a new `sowing`, but the reply has no warning.
2. **Two slips can shut out a true result for good.** A result is filed for the standby reserve `r` by
   mistake, and voided. Later `a` is reported missed by mistake, and `r` takes its place. Voiding that
   miss gets `reserve_returned`, though `r` has had no result since it was called up. So `a`'s true
   result never counts.
3. **Voiding a reserve's mistaken miss doesn't undo it.** `r` stands for `a`, is reported missed, and
   `s` takes over. The void gets 200, but `r`'s result then doesn't count. The district stays
   provisional until `s` is harvested, which was 60 days off.
4. **A mistaken miss can cost another village its reserve.** `a` is missed by mistake and takes `r`,
   and then `b` is really missed. If `r`'s harvest was yesterday, voiding `a`'s miss frees `r` but
   leaves `b` with no reserve, although `r`'s return was still due.
5. **An old sowing can still block a void.** Before the upgrade to voids, a village listed for 28
   January gets (1) a harvest date of 7 February, (2) a sowing on 3 January, (3) a sowing on 30
   September and (4) a result of 29 December. After the upgrade, voiding 1 gets "Report 2 would have
   been refused without this one". That's true only of the listing made at the upgrade, and the void
   would leave the dates in order. Is this the "unrelated void" that you said shouldn't be blocked?
6. **`held_up_by` can name a village that has no crop.** A reserve that's called up and then reported
   not sown is listed as `not_sown`, closing 480 acres, though its result gets 409. The ticket asks
   for this, but what the estimate is waiting for there is a new reserve.
7. **An edition from the first build can count too many `returns`.** That build counted a reserve's
   result in a place that wasn't sown. After the upgrade, the latest edition still says 3 returns,
   and the current estimate 2, with the same acres, yield and grade.
