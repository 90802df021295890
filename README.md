# Late Crop Survey Returns

An HTTP service that tracks the crop returns that sampled villages owe, and says which of the
missing ones hold up a district's estimate.

A **round** is one district's survey of one crop in one season. Its villages are in **sampling
groups**, each with a **threshold**: the share of its planted area that needs a return. A return is
late once the round's **window** has passed since that village's own harvest. When a harvest is
missed, one of the group's **reserves** takes the village's place. The round closes with a first
**edition**, which is final or provisional, and returns that come later add revisions. NOTES.md has
the finer rules, and the owner's answers to the questions that the brief left open.

**Statisticians, check the plan before harvest.** Once a result has been filed for any village in a
round, even one that doesn't count, none of its groups can be removed and none of its thresholds
changed. You can still add groups and reserves, and change the window and the closing day, but a
group that you add then is locked at once.

A round keeps its district, crop and season, and is never reopened or annulled. The way to start
again is a new round under another season code, such as `rabi-2027-b`.

## Running it

    stet build
    ADMIN_NAME=admin ADMIN_PASSWORD='a long password' tmp/main

It listens on `HOST` and `PORT` (127.0.0.1:8080), and keeps its data in the folder `DATA` (data).
If it's reached by a domain name, list that in `HOSTS`.

This takes a small round from start to revision. It needs curl, jq and GNU date.

```sh
api() { curl -s -X "$2" "127.0.0.1:8080$3" -H "Authorization: Bearer $1" ${4:+--json "$4"}; echo; }
enter() { curl -s "127.0.0.1:8080/$1" --json '{"name":"'"$2"'","password":"a long password"}'; }
admin=$(enter login admin | jq -r .token)

# Staff join, and the admin appoints them.
joined=$(enter join sana); sana=$(echo "$joined" | jq -r .token)
api "$admin" PUT "/staff/$(echo "$joined" | jq -r .id)" '{"role":"statistician"}'
joined=$(enter join saima); saima=$(echo "$joined" | jq -r .token)
api "$admin" PUT "/staff/$(echo "$joined" | jq -r .id)" '{"role":"supervisor","districts":["okara"]}'

soon=$(date -d '+30 days' +%F)
round=/rounds/$(api "$sana" POST /rounds '{"district":"okara","crop":"sugarcane",
  "season":"kharif-2026","window_days":7,"closes_on":"'"$soon"'"}' | jq -r .id)
api "$sana" POST "$round/groups" '{"code":"canal","threshold_percent":80,
  "sampled":[{"code":"chak-12","name":"Chak 12","acres":600,"harvest_on":"2026-12-10"},
             {"code":"chak-31","name":"Chak 31","acres":400,"harvest_on":"2026-12-20"}],
  "reserves":[{"code":"chak-40","name":"Chak 40","acres":350,"harvest_on":"'"$soon"'"}]}'

api "$saima" GET "$round/chase-list"  # Both are late, and chak-12 would close more of the gap.
api "$saima" POST "$round/villages/chak-12/reports" \
  '{"type":"result","harvest_on":"2026-12-10","kg_per_acre":28000}'
api "$sana" POST "$round/close"       # Edition 1 is provisional, with 60% covered.
api "$saima" POST "$round/villages/chak-31/reports" \
  '{"type":"result","harvest_on":"2026-12-20","kg_per_acre":30500}'
api "$sana" GET "$round/editions"     # Edition 2 is final, at 29,000 kg an acre.
```

## Routes

Field staff and supervisors work in their own districts, and statisticians in all of them.

| Route | Who | What it does |
|-|-|-|
| `POST /join`, `/login` | anyone | Takes `name` and `password`, and returns a bearer `token` |
| `POST /logout`, `/password` | any account | The second takes `password` and `new_password` |
| `GET /staff` † | admin | Lists the accounts and their postings |
| `PUT`, `DELETE /staff/:id` | admin | Sets a `role` (`field`, `supervisor` or `statistician`) and `districts`, or ends them |
| `POST /rounds` | statistician | Opens a round |
| `PATCH /rounds/:id` | statistician | Changes `window_days` or `closes_on` |
| `POST /rounds/:id/close` | statistician | Closes it early, if it has a group. Otherwise it closes when `closes_on` ends |
| `POST /rounds/:id/groups` | statistician | Adds a group, with its sampled villages and reserves |
| `PATCH`, `DELETE /rounds/:id/groups/:code` | statistician | Changes `threshold_percent`, or removes a group that has no reports, until the round has a result |
| `POST /rounds/:id/groups/:code/reserves` | statistician | Adds a reserve |
| `POST /rounds/:id/villages/:code/reports` | field, supervisor | Files a report |
| `GET /rounds` †, `/rounds/:id` | all three | Shows rounds |
| `GET /rounds/:id/villages`, `…/:code` | all three | Shows where returns stand. The list takes `?status=late` |
| `GET /rounds/:id/villages/:code/reports` † | all three | Shows who reported what, and when |
| `GET /rounds/:id/chase-list` | supervisor, statistician | Lists the returns owed in `items`, and the missed villages with no reserve in `needs_reserve` |
| `GET /rounds/:id/estimate` | supervisor, statistician | Shows what an edition would say now |
| `GET /rounds/:id/editions` †, `…/:number` | supervisor, statistician | Shows the editions, newest first |

† These come in pages. Pass a page's `next` as `?from=`, and up to 200 as `?limit=`.

A report is one of these:

    {"type":"sowing","sown_on":"2026-02-15","acres":420.5}
    {"type":"not_sown"}
    {"type":"harvest_date","harvest_on":"2026-12-10"}
    {"type":"result","harvest_on":"2026-12-10","kg_per_acre":28000}
    {"type":"missed"}

A village's `standing` is `active`, `standby` or `replaced`. Its `status` is `growing`, `due`,
`late`, `received`, `received_late`, `missed`, `not_sown` or `not_needed`. A refusal has an `error`
code and a `message`. To retry a write safely, send it with an `idempotency-key` header.

## What's proved, and what isn't

The proofs take the store's word that it keeps and finds rows correctly. They cover the calls that
return, so they don't rule out a panic, which fails its request and saves nothing.

Proved of the saved data, for every route and job, including any that's added later:
- A place in the sample passes only from a village that was missed or not sown, and only to a
  reserve of its own group that has never held one. A replaced village never gets its place back. A
  group starts as it was listed, and can't be removed once it has a report.
- A village changes only as a report filed in the same change says, and each report takes effect as
  it's filed, with its real author and time.
- A return that counts goes on counting, though its yield and its place's area can be corrected.
- Beyond each village's first 10 reports, an account files at most 200 in a day.
- Each edition has the true figures of every group that its round has, each once, and of no other:
  the planted and covered acres, the number of returns and the mean yields. These are stated from the
  saved villages, and not by the code that works them out. A result whose place has no planted area
  is in none of them.
- An edition is final exactly when each of those groups meets its threshold, and some area has a
  return.
- A closed round's latest edition has its current figures. Once a round has closed or its last day
  has ended, a return that counts creates a revision, and stays out of the first edition. That last
  proof starts from an empty store, so the rule is checked at every change too.
- An edition or a filed report is never changed or removed. Only a closed round has editions.
- Once a round has closed or its last day has ended, its schedule, its set of groups and their
  thresholds are fixed.
- Once a result has been filed in a round, whether or not it counts, none of its groups is removed
  and none of its thresholds changes.
- A round keeps its district, crop and season, and is never removed.
- A round with no groups isn't closed before its last day has ended.
- Only an admin appoints staff, only a statistician sets a window or a threshold, and only a
  district's own staff file its reports.

Proved of the functions that the routes call. That a route passes them the right values, and sends
what they return, is only tested:
- A village and a reserve that replaced it never both count. A place carries its sampled village's
  acres, and is counted once.
- After a report or a new reserve, no place is vacant while a reserve could fill it. Which reserves
  could, and the order in which they and the vacancies are taken, is only tested.
- A result with possible dates is accepted however late it is, unless the village is recorded as not
  sown. It's recorded as it was sent, and nothing takes it away.
- A village is missed or not sown, or has a new harvest date, just when its reports say so.
- The checks on a village's dates never shut out the truth: a sowing and a harvest with possible
  dates pass them, in one order or the other.
- The current estimate has the true figures, as an edition does. A group's gap is the least area
  that would bring it to its threshold.
- The chase list has one entry for each place with planted area whose holder's return is awaited,
  and no other. So it has no reserve on standby, and no replaced village. `needs_reserve` has the
  same for each place whose holder was missed or not sown.
- Each entry of either list says how much smaller its group's gap would be with that return, and
  the most comes first. On the chase list, a tie goes to the earlier harvest. Other ties are only
  tested.
- A village is marked `late` exactly when it owes a return and its window has run out. Lateness and
  closing agree on when a day ends.
- The check that gives `results_filed` refuses just when that round has a filed result.
- A round is handed to just those whose role and district allow the action. Asking for another
  district's round gets the same refusal as if it didn't exist.

Checked at every change, which is refused if it fails:
- A village is listed once in a round. The proofs are about places, so it's this that stops one
  village from holding two.

Only tested:
- Each village's status and standing, both chase lists, the estimate, the editions and which reports
  are refused, as the JSON gives them. These are compared with a plain model (src/model.tests) after
  each of many generated reports, changes of plan, waits and crashes.
- That days are Pakistan's, that the job closes a round on time, and the percentage that's shown.
- That each route asks for the right permission, and that no reply tells someone outside a district
  of its rounds or reports.
- That the daily limit refuses only the reports that are over it, which may include a result.
- Which refusal a change of plan or an early close gets, and that a locked round still takes new
  groups and reserves, a new schedule, and the value that a threshold already has.
- That the rules which run at each change refuse a bad one, and let a fair one through.
- Reports that arrive together or race the close, crashes and disk faults, and the largest round
  that's allowed.
