# Offline prayer timetable packs

An HTTP service that stores monthly prayer timetable packs for islands, provinces and districts. A phone says which packs it holds, and which districts and months it needs. The service answers with the smallest download that covers them, the pack that governs each one, any gaps, and what can be discarded. A phone with little data can set a limit, and its most urgent needs come first.

## Run it

    stet build
    EDITOR_TOKENS=siti:[REDACTED] tmp/main

It listens on `HOST` and `PORT` (127.0.0.1 and 8080), and keeps its data in the folder `DATA` (data). `EDITOR_TOKENS` lists the editors, as `name:token` pairs with commas between them. Phones don't sign in.

In another terminal, add a tree, upload three packs, and plan a trip:

    editor() { curl -s -H 'Authorization: Bearer [REDACTED]' "$@"; echo; }
    api=http://127.0.0.1:8080
    editor -X PUT $api/regions/jawa --json '{"name":"Jawa","level":"island"}'
    editor -X PUT $api/regions/jabar --json '{"name":"Jawa Barat","level":"province","parent":"jawa"}'
    editor -X PUT $api/regions/bandung --json '{"name":"Bandung","level":"district","parent":"jabar"}'
    editor -X PUT $api/regions/bogor --json '{"name":"Bogor","level":"district","parent":"jabar"}'
    editor -X PUT $api/regions/bandung/packs/2027-03 --data-binary 'Bandung times'
    editor -X PUT $api/regions/bogor/packs/2027-03 --data-binary 'Bogor times'
    editor -X PUT $api/regions/jabar/packs/2027-03 --data-binary 'West Java times'

    trip='{"held":[],"needs":[{"district":"bandung","months":["2027-03"]},{"district":"bogor","months":["2027-03"]}]}'
    curl -s $api/plan --json "$trip"

That plan fetches the province's 15 bytes, and not the districts' 24. With only 14 to spare, it fetches Bandung's 13, and puts Bogor off:

    curl -s $api/plan --json '{"max_bytes":14,"needs":[{"district":"bandung","months":["2027-03"]},{"district":"bogor","months":["2027-03"]}]}'

    {"fetch":[{"id":"…","region":"bandung",…}],"fetch_bytes":13,"full_bytes":15,"later_bytes":11,
     "governing":[{"district":"bandung","month":"2027-03","pack":"…"}],
     "gaps":[{"district":"bogor","month":"2027-03","reason":"over_limit","fallback":null}],…}

So the app can say "15 bytes now, or 13 now and 11 later".

A phone that got the province's file from another phone has no id for it, so it sends the file's hash. Then there's nothing to fetch:

    hash=$(printf 'West Java times' | sha256sum | cut -c1-64)
    curl -s $api/plan --json '{"held":["sha256:'$hash'"],"needs":[{"district":"bandung","months":["2027-03"]},{"district":"bogor","months":["2027-03"]}]}'

    {"fetch":[],"fetch_bytes":0,"full_bytes":0,"later_bytes":0,
     "governing":[{"district":"bandung","month":"2027-03","pack":"sha256:332e5860…"},
                  {"district":"bogor","month":"2027-03","pack":"sha256:332e5860…"}],…}

After a correction, the first plan fetches Bandung's 13 bytes, and names Bogor as a gap until a new pack comes:

    editor $api/regions/bogor/corrections --json '{"note":"Wrong elevation"}'
    curl -s $api/plan --json "$trip"

## Routes

| Route | Who | What it does |
|-|-|-|
| `POST /plan` | anyone | Plans a trip, and saves nothing |
| `PUT /regions/:id` | editor | Adds or renames a region: `name`, `level`, and `parent` unless it's an island |
| `DELETE /regions/:id` | editor | Removes one that has no regions, packs or corrections, unless it's a district that a wider pack has times for |
| `GET /regions`, `GET /regions/:id` | anyone | Lists or shows regions |
| `PUT /regions/:id/packs/:month` | editor | Uploads the body, of 1 byte to 256 MiB, in place of the pack on offer. It takes `?built_from=` and `?up_to_date=` |
| `GET /regions/:id/packs` | anyone | Lists a region's packs on offer |
| `GET /packs/:id` | anyone | Shows a pack's `region`, `month`, `bytes`, `sha256`, `status` and `url` |
| `GET /packs/:id/content` | anyone | Downloads it, or gives 410 if it's no longer on offer. Resume with `Range` and `If-Range` |
| `DELETE /packs/:id` | editor | Withdraws a wrong pack and every copy uploaded so far, so that they cover nothing, even on phones that hold them |
| `POST /regions/:id/corrections` | editor | Marks a district as corrected, for every month or just `from` and `through` some, with an optional `note` |
| `GET /regions/:id/corrections` | anyone | Lists them, newest first |
| `GET /revision` | anyone | Gives the `revision`, which rises with each correction and each added region, and never falls |
| `GET /healthz` | anyone | Says whether the server is ready |

A list has `items` and `next`, and takes `?limit=` and `?from=NEXT`. An error has `error`, `message` and sometimes `field`.

### Uploading safely

**Editors: add the districts and mark the corrections, read the revision, build, and then upload with `built_from`.** Send the same number with every pack of that build, and with every retry.

    built=$(curl -s $api/revision | tr -dc 0-9)
    # Now build the packs, from times that have every correction marked so far.
    editor -X PUT "$api/regions/bogor/packs/2027-03?built_from=$built" --data-binary 'Corrected Bogor times'

A pack doesn't cover a district that was added or corrected after its date, and gets 409 `newer_on_offer` if the pack on offer is newer. Packs with the same region, month and bytes are *copies*.

| The bytes | Date from | With `?built_from=N` |
|-|-|-|
| New | When their upload began | N |
| Already accepted, or refused with that 409 | The date of their last copy | The earlier of that and N |
| Withdrawn, and not accepted since | The earliest date that any copy had | The earlier of that and N |
| Vouched for, with `?up_to_date=true` | When this upload began | N |

**Without `built_from`, the service can't see when a pack was built.** One that's built before a correction and first uploaded after it counts as corrected, and so does a cut-off upload that's sent again after one.

A copy that isn't withdrawn lends its date to the others, so after vouching, phones that hold one have nothing to fetch. `built_from` takes nothing from a stored pack, and the bytes on offer still get 200. To undo a date that's too late, withdraw the pack, and only send it again with `built_from`. The earlier date is stored once that gets 201.

**Vouching speaks for every earlier correction,** in every district of the pack, and not just the one that you have in mind. So it gets 409 `corrected_on_offer`, and stores nothing, if it would make repeated bytes newly count for a correction that a narrower pack on offer was made for. That's a pack for the same month, for the corrected district or its province, none of whose copies predates the correction. Upload new bytes instead, or withdraw that pack first. With no such pack, the service takes your word.

A withdrawal takes back all vouching for those bytes so far, even in an upload that's still on its way. Vouching that begins afterward counts as usual.

If a pack's stored file is lost or damaged, its download gets 503 or breaks off. Upload the same bytes to mend it. That gets 200, with the same id and date, so phones that hold it have nothing to fetch. An undamaged file is left as it is, so paused downloads still resume. The server tells which it is by downloading the pack from its own `HOST` and `PORT`. If it can't connect there, it takes the file for damaged.

A `built_from` that isn't a whole number, or is negative, gets 400 `bad_request`. One above the revision when the upload begins gets 422 `unknown_revision`. Any query name but these two gets 400 `unknown_name`. Each names its `field`, and stores nothing.

### A plan

`held` has an id or a hash for each of the phone's files, and `needs` is **everything** that it still needs, since any other file is marked for discarding. Each may have 10,000 entries or district-months. `max_bytes` is an optional limit on the download, a whole number from 0 to 1,000,000,000,000. Left out or null, there's no limit.

| Field | Meaning |
|-|-|
| `fetch`, `fetch_bytes` | The packs to download, as `GET /packs/:id` shows them, and their total size. They're in the order to download: each is placed by the most urgent taken district and month that it governs |
| `full_bytes` | What `fetch_bytes` would be with no limit |
| `later_bytes` | What a plan with no limit would fetch for the same needs, once this one's downloads and discards are done |
| `governing` | Each covered `district` and `month`, with the `pack` to read once the downloads are done |
| `gaps` | Each of the others, with a `reason` (`no_pack`, `outdated` or `over_limit`), and as `fallback` any outdated pack that the phone keeps for it |
| `discard_now` | Held files that can go at once |
| `discard_after_fetch` | Held files that can go once every download has finished |
| `unknown` | Held entries that match no pack, including hashes in any other form. They cover nothing, and aren't marked for discarding |

Districts and months are most urgent first, in the order that they're first asked for, so list a district several times to get the order that you want. One that a held pack covers costs nothing, and nor does one that no offer covers. Each of the others, in turn, is *taken* if some choice of offers within `max_bytes` covers it along with those taken before it. Otherwise it's put off as `over_limit`, and later ones may still be taken. `fetch` is the smallest download that covers those taken.

### A file from another phone

An entry in `held` may be `sha256:` and then the file's SHA-256, in 64 lowercase hex digits. The phone then holds what was accepted with those bytes, whether it's on offer or replaced, unless they're shared (below). Bytes that were only ever refused for a region and month count for nothing there, and a hash that was never accepted anywhere is `unknown`. Refusals that an older version stored pass for replaced packs. The reply calls each file by the entry that was sent, and `fetch` gives ids.

**Apps: send each file's id or its hash, but not both.** Each entry stands for one file, so both would count as two, and one of them would be marked for discarding as a spare copy. An entry that's sent twice counts once.

Among copies, the file counts as the latest upload. So it's in `discard_now` once they're withdrawn, and is good again if a new copy is accepted afterward.

Bytes are *shared* if they were accepted for more than one region or month, even one since withdrawn. The service can't tell a slip from a file that suits several places, so their hash counts only where they're on offer. Where they were replaced, the file neither governs nor is a fallback. But it may be right, so it isn't marked for discarding while the phone needs a district and month there. Ids count as usual.

That rule has limits. A file that really was shared stops counting wherever it's replaced, so the phone downloads again, or has a gap. A misfiled pack counts while it's on offer, and once it's replaced it still counts by its id, or by its hash if its bytes were accepted nowhere else. So **editors: withdraw a file that went to the wrong region or month,** to stop every phone from reading it there.

## What's proved, and what isn't

**Proved of every plan,** from the stored rows and the phone's request to the lists in the reply. src/promises.stet and src/file_promises.stet state these, in the words of src/terms.stet.
- The phone holds the packs whose ids it sent. For each hash, it holds the latest accepted upload of those bytes in every region and month that has one, or if they're shared, just those on offer. It holds no others.
- A file that's named by its hash is never taken for a pack with other bytes, and is never read where its bytes were only refused. If they're shared, it's read only where they're on offer.
- A held pack is called by its id if that was sent, and otherwise by the hash that was. An entry is `unknown` exactly when it's no pack's id, and no accepted pack's hash.
- Each district and month that's asked for is answered once. It's governed by a held or fetched pack that covers it, or it's a gap, which nothing held covers.
- A gap is `over_limit` if a pack on offer covers it. Otherwise it's `outdated` if a pack that's held or on offer is for its place and month, and `no_pack` if none is.
- A pack covers a district only if it's for that month, and for the district, its province or its island. It, or a copy that isn't withdrawn, has to be dated no earlier than the district and its corrections for that month.
- The pack that governs, or is a gap's fallback, is the newest that the phone will have. Of two with the same date, that's the later upload.
- The downloads are on offer, with their stored size and hash. No other choice covers the same needs in fewer bytes, and none is a copy of a held pack that isn't withdrawn. The search for them always ends.
- The downloads come to no more than `max_bytes`. A district and month is put off only if no download within that limit covers it along with the more urgent ones that were taken.
- `full_bytes` is the size of the smallest download that would leave nothing put off. `later_bytes` is the same, for the files that the phone holds once it has followed the plan.
- A held file that the service knows is discarded exactly when it won't govern or be a fallback, and isn't a shared file that was replaced somewhere the phone needs. It goes at once, unless the phone reads it until the downloads are done.
- No need is left with older times than it had, even if it's put off or the phone loses signal. Withdrawn packs don't count as times.
- A withdrawn pack never governs, and is never a fallback. Its id is in `discard_now`, and so is a hash whose bytes are withdrawn in every region and month that they were accepted for.

**Proved of an upload:**
- A pack that it adds is dated as the table above says, and the revision is read before the body is.
- With `built_from`, its bytes count for no later correction or district, unless a copy that isn't withdrawn already did.
- Without vouching, repeated bytes are no newer than a copy that isn't withdrawn, or than their earliest copy. The same goes for a vouched upload if a copy is withdrawn while it's on its way. So vouching from before a withdrawal never comes back.
- It never changes the date of a pack with other bytes, or for another region or month. It never replaces the pack on offer with an older one.
- It never makes repeated bytes newly count for a correction that a narrower pack on offer was made for.
- If it's accepted, a file that was found damaged doesn't stay on offer. Mending changes only the pack's file, and no other file is swapped. Finding the damage is only tested.
- Once it has arrived, the step that publishes it refuses only that, a wrong size, or bytes that are older than the offer.
- New bytes that are refused as older never go on offer, and change no other pack. They're recorded as refused, with their date, in the very change that refuses them. So no retry can come between.

**Proved of a withdrawal:** its step withdraws the pack and all of its copies, and changes no other pack, even one with the same bytes in another region or month. Repeating it changes nothing.

**Proved of a download:** the file that it sends is recorded with the size and hash of the pack that was asked for.

**Proved of every route:**
- One that writes needs a token.
- A correction is never edited, removed or backdated. The stored revision rises with each correction and added region, and never falls.
- A pack is never forgotten, only its status changes, and a withdrawal is final.
- A region is added one level below its parent, and keeps its level and parent. It isn't removed while it has regions, packs or corrections, or while any pack covers it.

**Where the proofs stop.**
- The service can't see inside a pack, so it takes the upload's word for the region, month and date. A file that was sent to the wrong place counts there while it's on offer. Until it's withdrawn, it also counts there by its id, and by its hash unless it's shared. A plan can then have a phone read it, and discard the right one.
- A pack that an older version dated by withdrawn vouching keeps that date.
- The proofs are about the stored rows, and not the files on disk. A pack whose file is lost or damaged stays on offer, and plans still name it, until an editor sends it again.
- They're about calls that return, so they don't rule out a 500 or say how long a plan takes.
- They take the store's and the server library's word for what those do, including that ids sort in the order of upload, and that none looks like a `sha256:` entry. Packs with the same SHA-256 count as the same bytes.

**Checked on every change, and not proved:** a new pack is for a region that exists, and is never dated ahead of the corrections so far, which is what keeps vouching from counting for a later one. No change withdraws a pack and leaves a copy from before it.

**Only tested:**
- Requests: reading and writing JSON, checking a token, the limits on a request and on `max_bytes`, and that a valid request gets its answer.
- Plans: the order of `fetch`, that a tie in bytes goes to the wider pack, that no discard is listed twice, and that a hash finds packs in older data.
- Uploads: reading the query and refusing a bad one, that such a refusal is sent as a 409, and only once it's stored, that uploads survive crashes and come back byte for byte, and that one which gets 200 or 201 can be downloaded whole.
- The rest: that the routes which correct and withdraw act on what was sent, that `GET /revision` gives the stored revision, the 410 for a file that has just been freed, and withdrawing at startup the copies that an older version missed.

The tests compare whole plans with a slow model of two islands, and run the built program on 514 districts over 19 months. There the largest plan takes about 0.1 s, or 0.15 s with a limit, and about 0.2 s with 10,000 hashes.
