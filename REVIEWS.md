# Reviews

## 2027-01-07, of 29f16c9
One bug, which only shows after a pack's file is damaged. No plan or upload date differed from what README.md and NOTES.md say, but those rules allow some harmful answers, listed last.

### What was tried
All of it ran against the built server.
- 62,000 random plans and 56,000 uploads, against a separate model of README.md and NOTES.md. They mixed ids, hashes, shared bytes, limits, `built_from`, vouching, corrections, withdrawals and 631 kills. Every answer and download agreed.
- Odd months, ids, queries, JSON and limits, wrong tokens, paging, ranges, repeated idempotency keys, and uploads that were cut off, partial, compressed or too large.
- Eight writers at once, killed eight times: all 10,305 accepted uploads were still recorded. Also a correction, or a region's removal, during an upload, a second server on the same data, and data behind a link.
- A 256 MiB pack, an upload and a plan that each took about 100 s to arrive, and a 150 s download whose pack was replaced meanwhile.
- Pack files that were cut short, altered, swapped or removed. No wrong bytes were sent as a whole download.
- 514 districts over 19 months, with 53,000 packs, 51,000 corrections and 10,000 hashes: under 0.5 s a plan.

Each case below starts afresh with jawa, jabar in it, and bandung and bogor in jabar, so the revision is 4. The month is 2027-03, and #B is the hash entry for `Bogor times`.

### Bug: sending a damaged pack again gets 200, and the good bytes are thrown away
**Input.** Upload `Bandung times` for bandung, as A. Stop the server, cut the one pack file in data/blobs to 5 bytes, and start it. `GET /packs/A/content` gets 503, as NOTES.md says. Now upload `Bandung times` for bandung again, and download the `url` in the reply.

**The right answer.** The download gives `Bandung times`, or else the upload gets an error. The editor has sent the whole pack and been told that it's on offer, and by rule 6, what they were told is saved stays saved.

**What it did.** The upload got 200, with A as `offered`, and the download still got 503. Plans kept telling phones to fetch A. Adding `?up_to_date=true` did the same. So it went with a file that was removed or swapped, and after a restart. With altered bytes, the download kept breaking off partway. Only the server's log shows the damage to an editor who trusts the 200.

Withdrawing A and uploading it again did work, but then a phone with a good A is told to discard it at once and download the same bytes.

### For the owner to decide
These follow from the rules as they're written, or from gaps that README.md or NOTES.md names. Each was seen, and the worst is first.

1. **A refused upload can make a phone discard the right times** (open question 2). Upload `Bandung times` for bandung, as A. Correct bogor, and upload `West Java times` for jabar. By mistake, send `Bogor times` for jabar with `built_from=4`, which gets 409 `newer_on_offer`. A phone holds A and #B, and needs bandung. #B governs bandung, and A is in `discard_now`. The editor was told that the upload was refused, and has no id to withdraw. The ticket speaks only of packs that are on offer or replaced.
2. **So can a file that went to the wrong place and was replaced** (open question 1). Upload A, and `Bogor times` for bogor. By mistake, upload `Bogor times` for bandung, and mend that by uploading `Bandung times` again. A phone holds A and #B, and needs both districts. #B governs both, and A is in `discard_now`, though this phone never fetched the mistake. A file that went to the wrong month counts there too. README.md says to withdraw it, but no route lists replaced packs or finds one by hash, so the editor must have kept its id.
3. **A withdrawal doesn't reach the same bytes at another level.** Upload a file for jawa, and replace it. Upload it for jabar, and withdraw that. Its hash still governs bandung. This could happen where an island has one province, and both get the same file.
4. **A retry or a nightly job undoes a withdrawal.** Upload `Wrong` for bandung, withdraw it, and upload `Bandung times`. Send `Wrong` again with `built_from=4`. It gets 201 and goes on offer. A phone with both hashes reads `Wrong`, and has the right file in `discard_now`. No correction was marked, so the two were equally up to date.
5. **Old times can pass for corrected ones.** Correct bogor, and then upload an old build without `built_from`. It governs bogor, and sending it again with `built_from=4` gets 200 and changes nothing. Likewise, a pack that the build of 157803b dated by withdrawn vouching still governs, by its hash too, until it's withdrawn.
6. **A journal that's cut short after a kill loses corrections without a warning.** Mark 30 corrections, kill the server, and cut the journal's contents in half. It starts at revision 14, and not 34. After a clean stop, it refuses to start instead. That's the store's doing, and README.md says nothing about backups.
7. **A plan within the stated limits can get 413.** 10,000 hashes and 9,766 one-month needs for `kab-bandung-barat`, indented by four spaces, come to just over 2 MiB. Indented by two, they pass. README.md doesn't give that limit.
