# Late Crop Survey Returns

An HTTP service that tracks the crop returns that sampled villages owe, and says which of the
missing ones hold up a district's estimate.

A **round** is one district's survey of one crop in one season. Its villages are in **sampling
groups**, each with a **threshold**: the share of its planted area that needs a return. A return is
late once the round's **window** has passed since that village's own harvest. When a harvest is
missed, one of the group's **reserves** takes the village's place. The round closes with a first
**edition**, which is final or provisional, and returns that come later add revisions. NOTES.md has
the finer rules, and the questions that the brief left open.

## Running it

    stet build
    ADMIN_NAME=admin ADMIN_PASSWORD='a long password' tmp/main

It listens on `HOST` and `PORT` (127.0.0.1:8080), and keeps its data in the folder `DATA` (data).
If it's reached by a domain name, list that in `HOSTS`.

This takes a small round from start to revision. It needs curl, jq and GNU date.

```sh
api() { curl -s -X "$2" "127.0.0.1:8080$3" -H "Authorization: Bearer $1" ${4:+--json "$4"}; echo; }
enter() { curl -s "127.0.0.1:8080/$1" --json '{"name":"'"$2"'","password":"a long password"}'; }
admin=$(enter login admin | jq -r .token)

# Staff join, and the admin appoints them.
joined=$(enter join sana); sana=$(echo "$joined" | jq -r .token)
api "$admin" PUT "/staff/$(echo "$joined" | jq -r .id)" '{"role":"statistician"}'
joined=$(enter join saima); saima=$(echo "$joined" | jq -r .token)
api "$admin" PUT "/staff/$(echo "$joined" | jq -r .id)" '{"role":"supervisor","districts":["okara"]}'

soon=$(date -d '+30 days' +%F)
round=/rounds/$(api "$sana" POST /rounds '{"district":"okara","crop":"sugarcane",
  "season":"kharif-2026","window_days":7,"closes_on":"'"$soon"'"}' | jq -r .id)
api "$sana" POST "$round/groups" '{"code":"canal","threshold_percent":80,
  "sampled":[{"code":"chak-12","name":"Chak 12","acres":600,"harvest_on":"2026-12-10"},
             {"code":"chak-31","name":"Chak 31","acres":400,"harvest_on":"2026-12-20"}],
  "reserves":[{"code":"chak-40","name":"Chak 40","acres":350,"harvest_on":"'"$soon"'"}]}'

api "$saima" GET "$round/chase-list"  # Both are late, and chak-12 would close more of the gap.
api "$saima" POST "$round/villages/chak-12/reports" \
  '{"type":"result","harvest_on":"2026-12-10","kg_per_acre":28000}'
api "$sana" POST "$round/close"       # Edition 1 is provisional, with 60% covered.
api "$saima" POST "$round/villages/chak-31/reports" \
  '{"type":"result","harvest_on":"2026-12-20","kg_per_acre":30500}'
api "$sana" GET "$round/editions"     # Edition 2 is final, at 29,000 kg an acre.
```

## Routes

Field staff and supervisors work in their own districts, and statisticians in all of them.

| Route | Who | What it does |
|-|-|-|
| `POST /join`, `/login` | anyone | Takes `name` and `password`, and returns a bearer `token` |
| `POST /logout`, `/password` | any account | The second takes `password` and `new_password` |
| `GET /staff` † | admin | Lists the accounts and their postings |
| `PUT`, `DELETE /staff/:id` | admin | Sets a `role` (`field`, `supervisor` or `statistician`) and `districts`, or ends them |
| `POST /rounds` | statistician | Opens a round |
| `PATCH /rounds/:id` | statistician | Changes `window_days` or `closes_on` |
| `POST /rounds/:id/close` | statistician | Closes it early. Otherwise it closes when `closes_on` ends |
| `POST /rounds/:id/groups` | statistician | Adds a group, with its sampled villages and reserves |
| `PATCH`, `DELETE /rounds/:id/groups/:code` | statistician | Changes `threshold_percent`, or removes a group that has no reports |
| `POST /rounds/:id/groups/:code/reserves` | statistician | Adds a reserve |
| `POST /rounds/:id/villages/:code/reports` | field, supervisor | Files a report |
| `GET /rounds` †, `/rounds/:id` | all three | Shows rounds |
| `GET /rounds/:id/villages`, `…/:code` | all three | Shows where returns stand. The list takes `?status=late` |
| `GET /rounds/:id/villages/:code/reports` † | all three | Shows who reported what, and when |
| `GET /rounds/:id/chase-list` | supervisor, statistician | Lists the returns owed in `items`, and the missed villages with no reserve in `needs_reserve` |
| `GET /rounds/:id/estimate` | supervisor, statistician | Shows what an edition would say now |
| `GET /rounds/:id/editions` †, `…/:number` | supervisor, statistician | Shows the editions, newest first |

† These come in pages. Pass a page's `next` as `?from=`, and up to 200 as `?limit=`.

A report is one of these:

    {"type":"sowing","sown_on":"2026-02-15","acres":420.5}
    {"type":"not_sown"}
    {"type":"harvest_date","harvest_on":"2026-12-10"}
    {"type":"result","harvest_on":"2026-12-10","kg_per_acre":28000}
    {"type":"missed"}

A village's `standing` is `active`, `standby` or `replaced`. Its `status` is `growing`, `due`,
`late`, `received`, `received_late`, `missed`, `not_sown` or `not_needed`. A refusal has an `error`
code and a `message`. To retry a write safely, send it with an `idempotency-key` header.

## What's proved, and what isn't

Proved:
- A village and a reserve that replaced it never both count towards coverage. A reserve stands in
  for one sampled village, within its own group. Only a village that was missed or not sown is
  replaced, and no report or new reserve gives it its place back.
- An estimate is final exactly when each of its groups meets its threshold, and some area has a
  return. A group's gap is the least area that would bring it to its threshold.
- No route or job changes or removes an edition, a filed report or a closed round's schedule.
- The chase list has every active village whose return is awaited for some planted area, and none
  that has sent one. It's in order of the gap that each entry is said to close.
- A return is marked `late` only after its window has run out.
- Only a statistician sets a window or a threshold, and only a district's own staff file its reports.

Checked at every change, which is refused if it fails:
- A closed round's latest edition has its current figures, so a late return that counts can't be
  saved without a revision.
- Only an admin appoints staff.

Only tested:
- Which acres a village carries, which reserve is called up, each chase entry's figure, and gathering
  a round's groups for its estimate and its chase list. These are compared with a plain model.
- The yields, which reports are refused, that a village is listed once in a round, the day and the
  window that lateness is judged by, when a round closes, who may read what, and the JSON that's sent.
- Reports that arrive together, crashes and disk faults, and the largest round that's allowed.
