# Late Crop Survey Returns

This is an HTTP service for a crop survey bureau in Pakistan. Sampled villages each owe a
measurement of their harvest, which is called a **return**. The service tracks those returns, marks
the late ones, and tells supervisors which of the missing ones hold up a district's estimate.

A survey goes like this:
1. A statistician opens a **round**, which is one district's survey of one crop in one season. Its
   villages are in **sampling groups**. Each group has some **reserves**, and a **threshold**, which
   is the share of its planted area that needs a return.
2. Field staff send **reports** of each village's sowing, harvest date and result. The result is the
   village's return, and is late once the round's **window** has passed since that village's
   harvest.
3. Each sampled village has one **place** in the sample. If staff report that its harvest was
   missed, one of the group's reserves takes that place, and counts for that village's area.
4. Supervisors follow a **chase list**. It's ordered by how much each return would close of its
   group's **gap**, which is the area that still needs a return before the threshold is met.
5. The round closes with a first **edition** of the estimate, which is final or provisional. Returns
   that come later add revisions.

NOTES.md has the finer rules, such as the order in which reserves are called up, and the largest
sizes that are allowed.

## Running it

Build the server, and start it with a name and a password for its admin:

    stet build
    ADMIN_NAME=admin ADMIN_PASSWORD='a long password' tmp/main

It listens on `HOST` and `PORT` (127.0.0.1:8080), and keeps its data in the folder `DATA` (data).
If it's reached by a domain name, list that in `HOSTS`. If you have data from an older build, read
[Upgrading](#upgrading) first.

### An example

This takes a small round from its opening to a revision. Run it in a second terminal, against a new
server. It needs curl, jq and GNU date.

```sh
api() { curl -s -X "$2" "127.0.0.1:8080$3" -H "Authorization: Bearer $1" ${4:+--json "$4"}; echo; }
enter() { curl -s "127.0.0.1:8080/$1" --json '{"name":"'"$2"'","password":"a long password"}'; }
admin=$(enter login admin | jq -r .token)

# Staff join, and the admin appoints them.
joined=$(enter join sana); sana=$(echo "$joined" | jq -r .token)
api "$admin" PUT "/staff/$(echo "$joined" | jq -r .id)" '{"role":"statistician"}'
joined=$(enter join saima); saima=$(echo "$joined" | jq -r .token)
api "$admin" PUT "/staff/$(echo "$joined" | jq -r .id)" '{"role":"supervisor","districts":["okara"]}'

# The statistician opens a round, with one group of two sampled villages and a reserve.
soon=$(date -d '+30 days' +%F)
round=/rounds/$(api "$sana" POST /rounds '{"district":"okara","crop":"sugarcane",
  "season":"kharif-2026","window_days":7,"closes_on":"'"$soon"'"}' | jq -r .id)
api "$sana" POST "$round/groups" '{"code":"canal","threshold_percent":80,
  "sampled":[{"code":"chak-12","name":"Chak 12","acres":600,"harvest_on":"2026-12-10"},
             {"code":"chak-31","name":"Chak 31","acres":400,"harvest_on":"2026-12-20"}],
  "reserves":[{"code":"chak-40","name":"Chak 40","acres":350,"harvest_on":"'"$soon"'"}]}'

# One return comes before the round closes, and the other after.
api "$saima" GET "$round/chase-list"  # Both are late, and chak-12 would close more of the gap.
api "$saima" POST "$round/villages/chak-12/reports" \
  '{"type":"result","harvest_on":"2026-12-10","kg_per_acre":28000}'
api "$sana" POST "$round/close"       # Edition 1 is provisional, with 60% covered.
api "$sana" GET "$round/estimate"     # It's held up by chak-31, which would close 200 acres.
api "$saima" POST "$round/villages/chak-31/reports" \
  '{"type":"result","harvest_on":"2026-12-20","kg_per_acre":30500}'
api "$sana" GET "$round/editions"     # Edition 2 is final, at 29,000 kg an acre.
```

## Routes

Field staff and supervisors work in their own districts, and statisticians in all of them.

| Route | Who | What it does |
|-|-|-|
| `GET /healthz` | anyone | Answers 200 while the server is up, and needs no token |
| `POST /join`, `/login` | anyone | Takes `name` and `password`, and returns a bearer `token` |
| `POST /logout`, `/password` | any account | The second takes `password` and `new_password` |
| `GET /staff` † | admin | Lists the accounts and their postings |
| `PUT`, `DELETE /staff/:id` | admin | Sets a `role` (`field`, `supervisor` or `statistician`) and `districts`, or ends them |
| `POST /rounds` | statistician | Opens a round |
| `PATCH /rounds/:id` | statistician | Changes `window_days` or `closes_on` |
| `POST /rounds/:id/close` | statistician | Closes it early, if it has a group. Otherwise it closes when `closes_on` ends |
| `POST /rounds/:id/groups` | statistician | Adds a group, with its sampled villages and reserves |
| `PATCH`, `DELETE /rounds/:id/groups/:code` | statistician | Changes `threshold_percent`, or removes a group that has no reports, until the round has a result |
| `POST /rounds/:id/groups/:code/reserves` | statistician | Adds a reserve |
| `POST /rounds/:id/villages/:code/reports` | field, supervisor | Files a report |
| `POST /rounds/:id/villages/:code/reports/:number/void` | supervisor | Voids a report, for a `reason` of 1 to 200 characters, and returns the village |
| `GET /rounds` †, `/rounds/:id` | all three | Shows rounds |
| `GET /rounds/:id/villages`, `…/:code` | all three | Shows where returns stand. The list takes `?status=late` |
| `GET /rounds/:id/villages/:code/reports` † | all three | Shows who reported what, and when. Each report has its `number`, and `voided`, which is null or has `by`, `at` and `reason` |
| `GET /rounds/:id/chase-list` | supervisor, statistician | Lists the returns owed in `items`, and the missed villages with no reserve in `needs_reserve` |
| `GET /rounds/:id/estimate` | supervisor, statistician | Shows what an edition would say now |
| `GET /rounds/:id/editions` †, `…/:number` | supervisor, statistician | Shows the editions, newest first |

† These come in pages. Pass a page's `next` as `?from=`, and up to 200 as `?limit=`.

A report is one of these five, and `missed` says that a crop was cut without being measured:

    {"type":"sowing","sown_on":"2026-02-15","acres":420.5}
    {"type":"not_sown"}
    {"type":"harvest_date","harvest_on":"2026-12-10"}
    {"type":"result","harvest_on":"2026-12-10","kg_per_acre":28000}
    {"type":"missed"}

A village's `standing` is `active`, `standby` or `replaced`. Its `status` is `growing`, `due`,
`late`, `received`, `received_late`, `missed`, `not_sown` or `not_needed`. A refusal has an `error`
code and a `message`.

An estimate's `held_up_by` names up to five villages that it's waiting for:

    {"village":"chak-31","name":"Chak 31","status":"late","closes_gap_acres":200.00}

They're the entries of the chase list's `items` and `needs_reserve` whose `holds_up_estimate` is
true, with the largest `closes_gap_acres` first. In a tie `items` comes first, and each list keeps
its own order. The list is empty if the estimate is final, or has nobody to wait for. An edition
keeps the names and statuses that it was issued with, so see the current estimate for today's.

## Putting mistakes right

### In a round's plan

**Statisticians, check the plan before harvest.** Once a result has been filed for any village in a
round, even one that doesn't count or is later voided, none of its groups can be removed and none of
its thresholds changed. Trying gets 409 `results_filed`. While the round is open you can still add
groups and reserves, and change the window and the closing day, but a group that you add then is
locked at once.

A round keeps its district, crop and season, and is never reopened or annulled. The way to start
again is a new round under another season code, such as `rabi-2027-b`.

### In a report

A later report of the same kind corrects an earlier one. To withdraw a report altogether, a
supervisor of its district **voids** it, in an open or a closed round. The village then becomes what
the statistician's listing of it and its remaining reports give. A void can't be undone, but the
report can be filed again. This goes on from the example above:

```sh
api "$saima" POST "$round/villages/chak-31/reports/1/void" '{"reason":"Measured in another village"}'
api "$saima" GET "$round/villages/chak-31/reports"  # Report 1 shows who voided it, when and why.
api "$sana" GET "$round/editions/3"   # It's provisional again, at 28,000 kg an acre.
```

Voiding a sampled village's last `missed` report gives it its place back. **Take care before you
report a miss,** since the place is gone for good once a reserve that stands for it has had a
result, even one that it sent while on standby.

If a missed village turns out not to have been sown, its reserve stays in that place, where it
doesn't count. To free the reserve for another place, void that village's miss before the reserve
sends a result.

A void gets 409, and changes nothing, for the first of these that applies:
- `already_voided`.
- `report_needed`: a remaining report, whose number is in the message, would have been refused
  without this one.
- `reserve_returned`: the village would get its place back after a reserve there has had a result,
  even a voided one, or would be left not sown while a reserve's result counts in its place.

## Retrying a write

To retry a write safely, send it with an `idempotency-key` header, and use a new key for each new
write. For **90 days** after it succeeds, across restarts and logins:
- Its repeat from the same account changes nothing, and gets the first reply.
- The repeat gets 409 `already_done` instead if the sender's posting has since been ended, or set,
  even to what it already was. So does one whose reply was over 2,000 bytes, if the server's memory
  was half full at the time.
- A different method, path or body under that key gets 409 `key_reused`. Another account's keys are
  its own.

After 90 days a key may be forgotten, and a repeat then runs as a new write. A write that was
refused uses up no key, so its repeat runs again. `/join`, `/login`, `/logout` and `/password`
ignore keys.

An account may have 9,000,000 keys from the last 90 days, and a write with another gets 429. Keys
are kept in memory with their replies, at about 500 bytes each for a short one. Once the server's
memory is 70% full, any account but an admin's that has 1,000 keys gets 507 for a write with a new
one.

## Upgrading

Take a backup first. A build without voids can't open the upgraded data, and one without
`held_up_by` can't once a new edition has been issued.

**From a build without voids.** Its reports can be voided too, but it kept no listings, so the acres
and harvest date that a village has at the upgrade serve as its listing. Voiding an old report
doesn't bring back a figure that it overwrote, so send a `sowing` or a `harvest_date` to put that
right.

That listing can also block a void. If an old, mistaken sowing is dated after the listing's harvest,
voiding the `harvest_date` that made room for it gets `report_needed`, even if the sowing has since
been corrected. Void the mistaken sowing first.

**From a build without `held_up_by`.** Existing rounds have it in their current estimates and in
each new edition. An edition that was already issued recorded no list, so it shows `null`, or an
empty list if no group had a gap.

**From a build that kept idempotency keys for a day.** A key that was used before the upgrade may
still be forgotten after its day.

## What's proved, and what's only tested

The three promises in SPEC.md are proved, within the limits below. So are most of the rules on
what's saved, on who may change it, and on the chase list. The JSON that's sent and received,
retries, and what happens in a race or a crash are only tested. `stet prove` checks the proofs, and
`stet test --scripts` runs the tests.

### The three promises

1. **A reserve replaces one village from the same group, and the two never both count.** It's proved
   that a place passes on only from a village that was missed or not sown, and only to a reserve of
   its own group that's on standby, or that a void has just freed. An estimate counts each place
   once, for its sampled village's acres and the return of the village that holds it. That no
   village is listed twice in a round, and so holds two places, isn't proved, but is checked at
   every change.
2. **A district is final only when every group meets its threshold.** It's proved that an edition,
   and the current estimate, is final exactly when each of the round's groups meets its threshold
   and some area has a return. Each lists every group once and no other, with the true planted and
   covered acres, number of returns and mean yields. A result whose place has no planted area is in
   none of those figures.
3. **Late returns create a revision, and leave earlier editions unchanged.** It's proved that no
   edition is ever changed or removed, and that once a round has closed or its last day has ended, a
   return that counts creates a new edition, marked as a revision. That second proof starts from an
   empty store, so the rule is also checked at every change, which covers upgraded data. If a return
   comes after the last day but before the server has closed the round, a first edition is issued
   without it. That last part is only tested.

### Where all the proofs stop

- That a route passes on just what it was sent, and replies with just what was worked out, is only
  tested.
- They cover what this build saves, and not the editions and reports that an earlier one saved.
- They trust the store to keep and find rows correctly.
- They don't rule out a panic, which fails its request and saves nothing.

### Also proved, for every route and job

These rules, like what the promises say of places and editions, cover routes that are added later
too.

- **Staff.** Only an admin appoints staff, only a statistician sets a window or a threshold, only a
  district's own staff file its reports, and only its supervisors void them.
- **Rounds.** A round keeps its district, crop and season, and is never removed. One with no groups
  isn't closed before its last day has ended. Once it has closed or that day has ended, its
  schedule, its set of groups and their thresholds are fixed.
- **Groups.** A new group has nothing reported and no reserve called up. It can't be removed once it
  has a report. Once a result has been filed in its round, whether or not that counts, it can't be
  removed or have its threshold changed.
- **Reports and voids.** Each takes effect as it's made, with its real author and time, and is never
  changed or removed. An account's count of reports stays within the daily limit, which is 200
  beyond each village's first 10. The counting itself is only tested.
- **Villages.** A village's acres, harvest date and result change only as a report says, or by a
  void, which leaves what the listing and the remaining reports give. The listing never changes.
  That a sowing's date is recorded is only tested.
- **Places.** A replaced village gets its place back only as its last `missed` report is voided, and
  never once a reserve that stands for it has had a result.
- **Returns.** A return that counts goes on counting until its village's last result is voided,
  though its yield and its place's area can be corrected. For a void, this rests on two checks that
  are made on every call: that voiding anything but a result leaves its village's return in place,
  and that a reserve that goes back on standby has no return.
- **Editions.** Only a closed round has editions, and its latest has its current figures. An
  edition's `held_up_by` names only villages whose returns would then have closed some of a gap,
  with the true acres. It leaves such a village out only if it has five entries that would each
  close at least as much. A final edition names nobody.

### Also proved, of the functions that today's routes call

- **The chase list** has one entry for each place with planted area whose return is awaited, and no
  other, so it has no reserve on standby and no replaced village. `needs_reserve` has the same for
  each place that's held by a missed or unsown village. Each entry says how much smaller its group's
  gap would be with that return, and the most comes first. On the chase list, a tie goes to the
  earlier harvest. Other ties are only tested.
- **The current estimate** gives as each group's gap the least area that would bring it to its
  threshold. Its `held_up_by` is true in the same way as an edition's, has at most five entries, and
  has first the one that closes most. Its ties, its statuses other than `late`, and that the reply
  repeats no village are only tested.
- **Lateness.** A village is marked `late` exactly when it owes a return and its window has run out.
  Lateness and closing agree on when a day ends.
- **Reserves.** A village and a reserve that replaced it are never both marked as counting. After a
  report, a void or a new reserve, no place is vacant while a reserve could fill it. Which reserves
  could, and the order in which they and the vacancies are taken, is only tested.
- **Reports.** A result with possible dates is accepted however late it is, unless the village is
  recorded as not sown, or the sender is over the daily limit. It's recorded as it was sent, and
  only a void takes it away. A village is missed or not sown, or has a new harvest date, just when
  its reports say so.
- **Dates.** A village's true sowing and harvest dates can be reported, in one order or the other,
  as long as it isn't recorded as sown after its harvest. That no void leaves it so is only tested.
- **Voids.** After a void, each of the village's figures comes from its listing or from an unvoided
  report. Filing a report gives the same village as working it out again with that report would.
- **Refusals.** Someone can see or use a round exactly when their role and district allow it, and
  another district's round gets the same refusal as if it didn't exist. The `results_filed` check
  refuses exactly when a result has been filed in that round.

### Only tested

- Each village's status and standing, both chase lists, the estimate, the editions and which reports
  and voids are refused, as the JSON gives them. These are compared with a plain model
  (src/model.tests) after each of many generated reports, voids, changes of plan, waits and crashes.
- That a void does give a place back when it should, how reports and voids are listed, and the
  listing that a village gets at the upgrade.
- What an edition from before `held_up_by` shows, and that a change to that list alone creates no
  revision.
- That days are Pakistan's, that the job closes a round on time, and the percentage that's shown.
- That each route asks for the right permission, and that no reply tells someone outside a district
  of its rounds or reports.
- That the daily limit refuses only the reports that are over it, which may include a result, and
  never a void.
- Which refusal a change of plan or an early close gets, and that a locked round still takes new
  groups and reserves, a new schedule, and the value that a threshold already has.
- That the rules which run at each change refuse a bad one, and let a fair one through.
- That a write which is repeated under its key within 90 days takes effect only once, and that a
  repeat shows nobody a round that they may no longer see. This is tried on every route that honours
  keys, through generated waits, crashes and changes of posting. The limits on an account's keys are
  the store's, and all that's tested is that it can have more than 100,000.
- Reports that arrive together or race the close, crashes and disk faults, and the largest round
  that's allowed.
