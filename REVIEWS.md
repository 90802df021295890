# Reviews

## 2027-01-08, at 92c6d09
**No bug found.**

### What I tried
All of it was over HTTP, against a built server.
- 600 random rounds, with about 42,000 reports, voids and new reserves. After each, I compared the
  refusal, the villages, both chase lists and the estimate with a model written for this review. Each
  round's editions matched too, read in pages, and after kills.
- Odd numbers, dates, names, reasons, fields and cursors, and README.md's example.
- A stranger, another district's supervisor, and repeats across a restart and a dismissal.
- 25,000 villages, with 60 callers at once and a kill while busy. No accepted result was lost. A
  revision took about 40 ms, and the longest list 0.25 s.
- 200 rounds closing at once while results came in, in a copy with midnight moved. Each late result
  made a revision, and stayed out of edition 1.
- Data from the first build and from the last before voids, with 6,000 random voids tried on each.
- A linked data folder, which works. A second server and a journal cut short are both refused.

### For the owner to decide
These follow from README.md or NOTES.md, but could hurt a user. The worst comes first.

1. **Voiding an old sowing can leave a district wrongly final.** Before the upgrade to voids, `a` (600
   acres) is reported sown on 6, and `b` (400) sends a result, with a threshold of 80. After the
   upgrade, voiding that sowing gets 200. But `a` keeps its 6 acres, and the district stays final.
   README.md gives the cure, a new `sowing`, but the reply has no warning.
2. **Two slips can shut out a true result for good.** A result is filed for the standby reserve `r` by
   mistake, and voided. Later `a` is reported missed by mistake, and `r` takes its place. Voiding that
   miss gets `reserve_returned`, though `r` has had no result since it was called up. So `a`'s true
   result never counts.
3. **Voiding a reserve's mistaken miss doesn't undo it.** `r` stands for `a`, is reported missed, and
   `s` takes over. The void gets 200, but `r`'s result then doesn't count. The district stays
   provisional until `s` is harvested, which was 60 days off.
4. **A mistaken miss can cost another village its reserve.** `a` is missed by mistake and takes `r`,
   and then `b` is really missed. If `r`'s harvest was yesterday, voiding `a`'s miss frees `r` but
   leaves `b` with no reserve, although `r`'s return was still due.
5. **An old sowing can still block a void.** Before the upgrade to voids, a village listed for 28
   January gets (1) a harvest date of 7 February, (2) a sowing on 3 January, (3) a sowing on 30
   September and (4) a result of 29 December. After the upgrade, voiding 1 gets "Report 2 would have
   been refused without this one". That's true only of the listing made at the upgrade, and the void
   would leave the dates in order. Is this the "unrelated void" that you said shouldn't be blocked?
6. **`held_up_by` can name a village that has no crop.** A reserve that's called up and then reported
   not sown is listed as `not_sown`, closing 480 acres, though its result gets 409. The ticket asks
   for this, but what the estimate is waiting for there is a new reserve.
7. **An edition from the first build can count too many `returns`.** That build counted a reserve's
   result in a place that wasn't sown. After the upgrade, the latest edition still says 3 returns,
   and the current estimate 2, with the same acres, yield and grade.

## 2027-01-08, a second review, at c5a7f8f
**One bug found.**

### The bug
**A retry that comes over a day later is filed again, and overwrites a correction.** I saw this in a
scenario test of the unchanged program, since it needs the clock to move.
- **Input.** In a closed round, field staff send `a`'s result as 10,000 kg an acre, with
  `idempotency-key: k1`. It's corrected by a result of 1,000, and the supervisor voids the first.
  The sender, who never got a reply, repeats the first request with the same key 25 hours after it.
- **The right answer.** Nothing changes, and the estimate stays at 1,000. README.md says "To retry a
  write safely, send it with an `idempotency-key` header", and neither it nor NOTES.md gives a time
  limit. A phone in a village can be out of reach for a day.
- **What it did.** It replied 201, filed the voided figure as report 3, and issued a revision at
  10,000 kg an acre, with no warning. The same retry at 23 hours changed nothing.

### What I tried
I looked where the first review didn't. All but the last item was over HTTP, against a built server.
- Accounts: odd names, a new password and a logout across a kill, a member's name as `ADMIN_NAME`,
  and a repeat after a move to another district.
- Odd changes to a round, a group or a posting, and odd ids. Pages of staff, and of one district's 5
  rounds among 6,000, where no cursor gave away another district's.
- Nine races, 200 times each, such as a void against a reserve's result, a threshold against the
  first result, removing a group against the close, and one key sent six times at once.
- Upgrades from the last builds before `held_up_by` and before the plan's lock, with 150 random rounds
  each. Figures and editions were kept, and old results locked their rounds. Going back to the first
  of those works until a new edition is issued, as README.md says.
- A file size limit in place of a full disk, where just the accepted results were kept. Full memory,
  where it refused with 503 or 507 and could start again.
- 10,000 reports and voids in a closed round of 5,000 villages, in 23 s. Its 5,001 editions were all
  there after a kill.
- The ticket's eight cases.
- On a simulated clock: the daily limit at midnight, a closing day moved each way, and a server that
  was down over the close.

### For the owner to decide
These follow from README.md or NOTES.md too, and go on from the seven above. The worst comes first.
In 8 to 10 and 12, `a` (600 acres) and `b` (400) are sampled, with a threshold of 80.

8. **One slip is enough to shut out a true result for good.** Case 2 took two. The standby reserve `r`
   has a true result, and `a` is reported missed by mistake. `r` counts at once, so even a void that
   comes straight afterward gets `reserve_returned`, and `a`'s own result never counts.
9. **A reserve can be stuck in a place that has no crop.** `a` is reported missed, `r` is called up,
   and `a` turns out not to have been sown. Then `b` is missed, and `r` sends a result. It counts for
   neither, so the group has no return and needs another reserve. It's then too late to free `r` by
   voiding `a`'s miss.
10. **A reserve whose result is in can be passed over for one that's months off.** `r` is listed first,
    for harvest in 60 days, and `s` has sent a result, as has `b`. When `a` is missed, `r` is called
    up, and the round closes as provisional. With `s` it would have been final.
11. **Voiding a mistyped result can mark a prompt village late.** Its result comes in time, and is
    corrected after the window. It's `received` until the supervisor voids the mistyped one, and then
    `received_late`.
12. **The latest edition can name a village whose return no longer counts.** After the close, `a` is
    missed and `r` takes its place. No figure changes, so there's no revision, and the latest edition
    is still held up by `a`. Only the current estimate names `r`.
