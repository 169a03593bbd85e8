# Offline prayer timetable packs

This HTTP service helps a prayer times app work where there's no signal. Editors upload monthly timetables, called packs, for Indonesia's islands, provinces and districts. Before a trip, a phone says which packs it holds, and which districts and months it needs. The service answers with a plan: the smallest download that covers the trip, which pack to read in each district, what's missing, and what can be discarded.

It's proved that a plan's download is the smallest, and that a phone is never told to discard a file that it still needs. So is the rule that a pack uploaded before a district's times were corrected doesn't count as covering it, unless an editor confirms that it's still right. Reading requests, checking tokens and keeping files on the disk are only tested. The service never looks inside a pack, so it takes an editor's word for what's in one. [The last section](#whats-proved-and-whats-only-tested) says more.

## Run it

    stet build
    EDITOR_TOKENS=siti:[REDACTED] tmp/main

The server listens on `HOST` and `PORT` (127.0.0.1 and 8080), and keeps its data in the folder `DATA` (data). `EDITOR_TOKENS` lists the editors, as `name:token` pairs with commas between them. Phones don't sign in.

The server also connects to its own `HOST` and `PORT`, so let it. When an editor may be sending a pack again, it downloads the stored one to see if that's damaged, since its file library has no other way to read it. If it can't connect, it takes the file for damaged.

In another terminal, add four regions and three packs. Each pack here is a few words, in place of a real timetable.

    editor() { curl -s -H 'Authorization: Bearer [REDACTED]' "$@"; echo; }
    api=http://127.0.0.1:8080
    editor -X PUT $api/regions/jawa --json '{"name":"Jawa","level":"island"}'
    editor -X PUT $api/regions/jabar --json '{"name":"Jawa Barat","level":"province","parent":"jawa"}'
    editor -X PUT $api/regions/bandung --json '{"name":"Bandung","level":"district","parent":"jabar"}'
    editor -X PUT $api/regions/bogor --json '{"name":"Bogor","level":"district","parent":"jabar"}'
    editor -X PUT $api/regions/bandung/packs/2027-03 --data-binary 'Bandung times'
    editor -X PUT $api/regions/bogor/packs/2027-03 --data-binary 'Bogor times'
    editor -X PUT $api/regions/jabar/packs/2027-03 --data-binary 'West Java times'

Now plan a trip to both districts:

    needs='"needs":[{"district":"bandung","months":["2027-03"]},{"district":"bogor","months":["2027-03"]}]'
    curl -s $api/plan --json "{$needs}"

The plan fetches the province's 15 bytes, and not the districts' 24. The replies here are shortened, and a pack's `url` downloads it.

    {"fetch":[{"id":"…","region":"jabar",…,"url":"/packs/…/content"}],"fetch_bytes":15,…,
     "governing":[{"district":"bandung","month":"2027-03","pack":"…"},
                  {"district":"bogor","month":"2027-03","pack":"…"}],"gaps":[],…}

A phone with only 14 bytes to spare gets its most urgent district first. The app can then offer "15 bytes now, or 13 now and 11 later".

    curl -s $api/plan --json "{$needs,\"max_bytes\":14}"

    {"fetch":[{"id":"…","region":"bandung",…}],"fetch_bytes":13,"full_bytes":15,"later_bytes":11,…,
     "gaps":[{"district":"bogor","month":"2027-03","reason":"over_limit","fallback":null}],…}

A phone that got the province's file from another phone has no id for it, so it sends the file's hash. It has nothing to fetch.

    hash=$(printf 'West Java times' | sha256sum | cut -c1-64)
    curl -s $api/plan --json "{$needs,\"held\":[\"sha256:$hash\"]}"

    {"fetch":[],"fetch_bytes":0,…,
     "governing":[{"district":"bandung","month":"2027-03","pack":"sha256:332e5860…"},…],"gaps":[],…}

If Bogor's times turn out to be wrong, an editor marks a correction. Bogor is then a gap until a new pack comes.

    editor $api/regions/bogor/corrections --json '{"note":"Wrong elevation"}'
    curl -s $api/plan --json "{$needs}"

    {"fetch":[{"id":"…","region":"bandung",…}],"fetch_bytes":13,…,
     "gaps":[{"district":"bogor","month":"2027-03","reason":"outdated","fallback":null}],…}

## The words that the rest uses

- A **region** is an island, a province on an island, or a district in a province. A **pack** is a file of times for one region and one Gregorian month.
- Each region has at most one pack **on offer** for a month, and only that one can be downloaded. A **replaced** pack is still good on a phone that holds it. A **withdrawn** pack was wrong, and no phone should read it.
- The **revision** is a number that rises with each correction and each added region, and never falls.
- A pack's **date** is a revision, and not a day. The pack counts as having every correction up to that one.
- A pack **covers** a district and month if it isn't withdrawn, and is for that month, and for the district, its province or its island. Its date has to be no earlier than when the district was added, or last corrected for that month. If it's earlier, the pack is **outdated** there.
- Packs with the same region, month and bytes are **copies**. One that isn't withdrawn lends its date to the others, so the latest such date counts for them all.
- An editor **vouches** for bytes by sending them again with `?up_to_date=true`, to say that they're still right. That can give them a later date, and then phones that hold a copy have nothing to fetch.

## Routes

| Route | Who | What it does |
|-|-|-|
| `POST /plan` | anyone | Plans a trip, and saves nothing |
| `PUT /regions/:id` | editor | Adds or renames a region: `name`, `level`, and `parent` unless it's an island |
| `DELETE /regions/:id` | editor | Removes one that has no regions, packs or corrections, unless it's a district that a wider pack has times for |
| `GET /regions`, `GET /regions/:id` | anyone | Lists or shows regions |
| `PUT /regions/:id/packs/:month` | editor | Uploads the body, of 1 byte to 256 MiB, in place of the pack on offer. It takes `?built_from=` and `?up_to_date=` |
| `GET /regions/:id/packs` | anyone | Lists a region's packs on offer |
| `GET /packs/:id` | anyone | Shows a pack's `region`, `month`, `bytes`, `sha256`, `status` and `url` |
| `GET /packs/:id/content` | anyone | Downloads it, or gives 410 if it's no longer on offer. Resume with `Range` and `If-Range` |
| `DELETE /packs/:id` | editor | Withdraws a pack, and every copy uploaded so far |
| `POST /regions/:id/corrections` | editor | Marks a district as corrected, for every month or just `from` and `through` some, with an optional `note` |
| `GET /regions/:id/corrections` | anyone | Lists them, newest first |
| `GET /revision` | anyone | Gives the `revision` |
| `GET /healthz` | anyone | Says whether the server is ready |

A list has `items` and `next`, and takes `?limit=` and `?from=NEXT`. An error has `error`, `message` and sometimes `field`.

## Uploading safely

**Add the districts and mark the corrections, read the revision, build the packs, and then upload them with `built_from`.** Send the same number with every pack of that build, and with every retry. This goes on from the example above:

    built=$(curl -s $api/revision | tr -dc 0-9)
    # Now build the packs, from times that have every correction marked so far.
    editor -X PUT "$api/regions/bogor/packs/2027-03?built_from=$built" --data-binary 'Corrected Bogor times'

A new pack gets 201, and bytes that are already on offer get 200 and the same pack, unless vouching gives them a later date. **If a month's bytes didn't change after a correction, add `up_to_date=true`.** Otherwise they keep their old date, and that month is an `outdated` gap.

| The bytes | Date from | With `?built_from=N` |
|-|-|-|
| New | When their upload began | N |
| Already accepted, or refused as older | The date of their last copy | The earlier of that and N |
| Withdrawn, and not accepted since | The earliest date that any copy had | The earlier of that and N |
| Vouched for | When this upload began | N |

An upload can be refused in these ways:

| Answer | Why, and what to do |
|-|-|
| 409 `newer_on_offer` | It's older than the pack on offer. To go back to older bytes, withdraw that pack first |
| 409 `corrected_on_offer` | Its vouching would make old bytes newly count for a correction that a narrower pack on offer was made for. That's a pack for the same month, for the corrected district or its province, none of whose copies predates the correction. Nothing is stored. Upload new bytes, or withdraw that pack first |
| 400 `bad_request` | `built_from` isn't a whole number, or is negative |
| 422 `unknown_revision` | `built_from` is above the revision when the upload began |
| 400 `unknown_name` | The query has a name other than `built_from` and `up_to_date` |

The last three name their `field`, and store nothing.

### Mending a mistake

- **If a pack has wrong times, or went to the wrong region or month, withdraw it.** Replacing it isn't enough, since phones that hold it go on reading it until it's withdrawn or outdated.
- **If a correction was a mistake, vouch for the district's pack.** A correction can't be taken back. Vouching speaks for every earlier correction, in every district of the pack, so vouch for a wider pack only if it has all the real ones. Unless a narrower pack stands in the way, the service takes your word.
- **If vouching was a mistake, withdraw the pack.** That takes back all vouching for those bytes so far, and an upload that's still on its way is dated as if it had no `up_to_date`. Vouching that begins afterward counts as usual.
- **If a pack's date is too late, withdraw it, and only send it again with `built_from`.** The earlier date is stored once that gets 201. `built_from` alone takes nothing from a stored pack.
- **If a pack's stored file is lost or damaged, upload the same bytes.** Until then, its download gets 503 or breaks off. The upload gets 200, with the same id and date, so phones that hold the pack have nothing to fetch. An undamaged file is left as it is, so paused downloads still resume.

## Asking for a plan

`held` has an id or a hash for each of the phone's files. `needs` is **everything** that the phone still needs, since any other file is marked for discarding. `max_bytes` limits the download, and is a whole number from 0 to 1,000,000,000,000. If it's left out or null, there's no limit.

| Field of the reply | Meaning |
|-|-|
| `fetch`, `fetch_bytes` | The packs to download, as `GET /packs/:id` shows them, and their total size |
| `full_bytes` | What `fetch_bytes` would be with no limit |
| `later_bytes` | What a plan with no limit would fetch for the same needs, once this one's downloads and discards are done |
| `governing` | Each covered `district` and `month`, with the `pack` that *governs* it, which is the one to read once the downloads are done |
| `gaps` | Each of the others, with a `reason` (`no_pack`, `outdated` or `over_limit`). If the phone will have an outdated pack for it, it keeps the newest as the `fallback` |
| `discard_now` | Held files that can go at once |
| `discard_after_fetch` | Held files that can go once every download has finished |
| `unknown` | Held entries that match no pack. They cover nothing, and aren't marked for discarding |

Districts and months are most urgent first, in the order that they're first asked for, so list a district several times to get the order that you want. One that a held pack covers costs nothing, and nor does one that no offer covers. Each of the others, in turn, is *taken* if some choice of offers within `max_bytes` covers it along with those taken before it. Otherwise it's put off as `over_limit`, and later ones may still be taken. `fetch` is the smallest download that covers those taken. It's in the order to download, with each pack placed by the most urgent taken need that it governs.

### A file from another phone

An entry in `held` may be `sha256:` and then the file's SHA-256, in 64 lowercase hex digits. The file counts as the latest accepted upload of those bytes, whether that's on offer or replaced. So it's in `discard_now` once they're withdrawn, and is good again if a new copy is accepted afterward. A hash in any other form, or one that was never accepted, is `unknown`. The reply calls each held file by the entry that was sent.

**Send each file's id or its hash, but not both.** Both would count as two files, and one of them would be marked for discarding as a spare copy. An entry that's sent twice counts once.

Bytes are *shared* if they were accepted for more than one region or month, even one since withdrawn. The service can't tell a slip from a file that suits several places, so their hash counts only where they're on offer. Where they were replaced, the file is *in doubt*. It isn't read there, but it isn't marked for discarding while the phone needs a district and month there. Ids count as usual.

## Limits

**Uploads**
- Without `built_from`, the service can't see when a pack was built. One that's built before a correction and first uploaded after it counts as corrected, and so does a cut-off upload that's sent again after one.
- Without `built_from`, a retry of old times that ends before its first try replaces the corrected pack.
- A retry or a nightly job puts withdrawn bytes back on offer. Stop whatever sends them before you withdraw them.
- Vouching that gets 201 replaces the pack with a copy, which ends a paused download of it.
- Only an upload checks its query, so a correction that's sent with `?from=`, in place of a `from` in its body, corrects every month. An upload ignores `If-Match` and `If-None-Match`.

**Misfiled and shared files**
- A file that was sent to the wrong region or month counts there while it's on offer. Until it's withdrawn, it also counts there by its id, and by its hash unless it's shared. A plan can then have a phone read it, and discard the right one.
- The hash of a file that really was shared stops counting wherever it's replaced, so the phone downloads again, or has a gap.

**Regions and plans**
- A district that moves to another province has to be added under a new id. The old id stays covered by its old province, and can't be retired.
- A phone that needs an unknown or removed district gets 422 for its whole plan, and so misses withdrawals.
- A plan may have 10,000 entries in `held`, 10,000 district-months in `needs`, and a body of 2 MiB.

**Stored data**
- A journal that's cut short after a kill loses changes without a warning, so keep backups of `DATA`.
- A pack whose file is lost or damaged stays on offer, and plans still name it, until an editor sends it again.
- An older release won't start once new bytes have been refused.
- Refusals that an older release stored pass for replaced packs. A pack that it dated by withdrawn vouching keeps that date, until it's withdrawn too.

## What's proved, and what's only tested

`stet prove --thorough` proves the following, and `stet test --thorough --scripts` runs the tests.

**Plans are proved,** from the stored rows and the phone's request to the lists in the reply. Each district and month is answered once, with a pack that covers it or as a gap with the right reason. The phone reads the newest pack that it will have, and never a withdrawn one. No other choice of offers covers the same needs in fewer bytes. The download stays within `max_bytes`, and a need is put off only if it can't fit along with the more urgent ones that were taken. A phone isn't told to discard a file until it has stopped reading it, and even if it loses signal, it keeps times as new as any it had that aren't withdrawn. A file that's named by its hash is read only where those very bytes were accepted.

**The dating of uploads is proved.** A new pack is dated as the table above says, by a revision that's read before its body is. An upload makes no other bytes newer, and never replaces the pack on offer with an older one. It never brings back withdrawn vouching, or takes old bytes past a correction that a narrower offer was made for. The step that publishes it refuses only a wrong size and the two 409s above.

**Some rules about the stored data are proved.** A route that writes needs a token. A correction is never edited or removed, and the revision never falls. A region never moves, and isn't removed while it's in use. The step that withdraws a pack takes all its copies and no other pack, and that's final. A download sends the file that's recorded with its pack's size and hash.

**Three rules are checked on every change,** and aren't proved. A new pack is for a region that exists, it's never dated ahead of the revision, and no withdrawal leaves a copy from before it.

**The rest is only tested.** That includes:
- reading requests, their tokens and their limits, writing replies, and that the routes which correct and withdraw act on what was sent
- the order of `fetch`, that a tie in bytes goes to the wider pack, and that no discard is listed twice
- that uploads survive crashes and come back byte for byte, and that a damaged file is found
- opening and repairing an older release's data.

The proofs are about stored rows, and not the files on the disk. They don't rule out a 500, or say how long a plan takes. They trust the store and the server library, including that ids sort in the order of upload and that none looks like a hash. They take packs with the same SHA-256 for the same bytes. The exact statements are in src/promises.stet, src/file_promises.stet and src/upload_promises.stet.

The tests compare whole plans with a slow model of two islands, and run the built program on 514 districts over 19 months. There the largest plan takes about 0.1 s, or 0.15 s with a limit, and about 0.2 s with 10,000 hashes.
