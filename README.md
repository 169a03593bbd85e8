# Offline prayer timetable packs

An HTTP service that stores monthly prayer timetable packs for islands, provinces and districts. A phone says which packs it holds, and which districts and months it needs. The service answers with the smallest download that covers them, the pack that governs each one, any gaps, and what can be discarded.

## Run it

    stet build
    EDITOR_TOKENS=siti:[REDACTED] tmp/main

It listens on `HOST` and `PORT` (127.0.0.1 and 8080), and keeps its data in the folder `DATA` (data). `EDITOR_TOKENS` lists the editors, as `name:token` pairs with commas between them. Phones don't sign in.

In another terminal, add a tree, upload three packs, and plan a trip:

    editor() { curl -s -H 'Authorization: Bearer [REDACTED]' "$@"; echo; }
    api=http://127.0.0.1:8080
    editor -X PUT $api/regions/jawa --json '{"name":"Jawa","level":"island"}'
    editor -X PUT $api/regions/jabar --json '{"name":"Jawa Barat","level":"province","parent":"jawa"}'
    editor -X PUT $api/regions/bandung --json '{"name":"Bandung","level":"district","parent":"jabar"}'
    editor -X PUT $api/regions/bogor --json '{"name":"Bogor","level":"district","parent":"jabar"}'
    editor -X PUT $api/regions/bandung/packs/2027-03 --data-binary 'Bandung times'
    editor -X PUT $api/regions/bogor/packs/2027-03 --data-binary 'Bogor times'
    editor -X PUT $api/regions/jabar/packs/2027-03 --data-binary 'West Java times'

    trip='{"held":[],"needs":[{"district":"bandung","months":["2027-03"]},{"district":"bogor","months":["2027-03"]}]}'
    curl -s $api/plan --json "$trip"

That plan fetches the province's 15 bytes, and not the districts' 24. After a correction, it fetches Bandung's 13 bytes, and names Bogor as a gap until a new pack comes:

    editor $api/regions/bogor/corrections --json '{"note":"Wrong elevation"}'
    curl -s $api/plan --json "$trip"

## Routes

| Route | Who | What it does |
|-|-|-|
| `POST /plan` | anyone | Plans a trip, and saves nothing |
| `PUT /regions/:id` | editor | Adds or renames a region: `name`, `level`, and `parent` unless it's an island |
| `DELETE /regions/:id` | editor | Removes one that has no regions, packs or corrections |
| `GET /regions`, `GET /regions/:id` | anyone | Lists or shows regions |
| `PUT /regions/:id/packs/:month` | editor | Uploads the body, of 1 byte to 256 MiB, in place of the pack on offer |
| `GET /regions/:id/packs` | anyone | Lists a region's packs on offer |
| `GET /packs/:id` | anyone | Shows a pack's `region`, `month`, `bytes`, `sha256`, `status` and `url` |
| `GET /packs/:id/content` | anyone | Downloads it, or gives 410 if it's no longer on offer. Resume with `Range` and `If-Range` |
| `DELETE /packs/:id` | editor | Withdraws a wrong pack and every copy uploaded so far, so that they cover nothing, even on phones that hold them |
| `POST /regions/:id/corrections` | editor | Marks a district as corrected, for every month or just `from` and `through` some, with an optional `note` |
| `GET /regions/:id/corrections` | anyone | Lists them, newest first |
| `GET /healthz` | anyone | Says whether the server is ready |

A list has `items` and `next`, and takes `?limit=` and `?from=NEXT`. An error has `error`, `message` and sometimes `field`.

**Editors: add the districts, then mark corrections, then upload.** A pack doesn't cover a district that was added or corrected after its upload began. Uploading bytes that were already accepted doesn't make them newer, unless you vouch for them with `?up_to_date=true`. Packs with the same region, month and bytes are *copies*, and vouching counts for every copy that isn't withdrawn, so phones that hold one have nothing to fetch.

### A plan

`held` is the ids of the phone's packs, and `needs` is **everything** that it still needs, since any other pack is marked for discarding. Each may have 10,000 packs or district-months.

| Field | Meaning |
|-|-|
| `fetch`, `fetch_bytes` | The packs to download, as `GET /packs/:id` shows them, and their total size |
| `governing` | Each covered `district` and `month`, with the `pack` to read once the downloads are done |
| `gaps` | Each of the others, with a `reason` (`no_pack` or `outdated`), and as `fallback` any outdated pack that the phone keeps for it |
| `discard_now` | Held packs that can go at once |
| `discard_after_fetch` | Held packs that can go once every download has finished |
| `unknown` | Held ids that the service doesn't know. They cover nothing, and aren't marked for discarding |

## What's proved, and what isn't

**Proved** of the planner (src/planner.stet), for any needs, held packs and packs on offer that it's given:
- Every need is governed by a held or fetched pack that covers it, or is a gap. It's a gap only if nothing held or on offer covers it.
- No other choice of downloads covers the same needs in fewer bytes.
- Nothing is fetched if the phone holds a pack that's as up to date, for the same region and month.
- A governing pack is never older than its need's last change.
- No governing pack is discarded. Every need keeps a pack as new as any that it had, both after `discard_now` alone and after the whole plan.

It's also proved that a need's last change is its district's latest stored correction for that month, or else when the district was added, and that no route edits, removes or backdates a correction.

**Proved** of copies: a pack counts as exactly as up to date as the newest of itself and its copies that aren't withdrawn. The step that withdraws a pack's copies withdraws all of them, and changes no other pack.

**Checked on every change:** a pack is never dated ahead of the corrections so far, only its status ever changes, a withdrawal is final and leaves no copy from before it, and the region tree stays whole.

**Only tested:** which regions and month a pack spans, dating an upload, finding the held and offered packs for the planner, keeping withdrawn packs from it, which of several held copies is used, that repeating a withdrawal changes nothing, withdrawing at startup the copies that an older version missed, writing its plan as JSON, a gap's reason, that unneeded packs do get discarded, that the search ends, sign-in, and that uploads survive crashes and come back byte for byte. The tests compare the whole server with a slow model, and run the built program on 514 districts over 19 months, where the largest plan takes about 0.2 s.
