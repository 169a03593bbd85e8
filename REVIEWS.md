# Reviews

## 2027-01-07, of 29f16c9
One bug, which only shows after a pack's file is damaged. No plan or upload date differed from what README.md and NOTES.md say, but those rules allow some harmful answers, listed last.

### What was tried
All of it ran against the built server.
- 62,000 random plans and 56,000 uploads, against a separate model of README.md and NOTES.md. They mixed ids, hashes, shared bytes, limits, `built_from`, vouching, corrections, withdrawals and 631 kills. Every answer and download agreed.
- Odd months, ids, queries, JSON and limits, wrong tokens, paging, ranges, repeated idempotency keys, and uploads that were cut off, partial, compressed or too large.
- Eight writers at once, killed eight times: all 10,305 accepted uploads were still recorded. Also a correction, or a region's removal, during an upload, a second server on the same data, and data behind a link.
- A 256 MiB pack, an upload and a plan that each took about 100 s to arrive, and a 150 s download whose pack was replaced meanwhile.
- Pack files that were cut short, altered, swapped or removed. No wrong bytes were sent as a whole download.
- 514 districts over 19 months, with 53,000 packs, 51,000 corrections and 10,000 hashes: under 0.5 s a plan.

Each case below starts afresh with jawa, jabar in it, and bandung and bogor in jabar, so the revision is 4. The month is 2027-03, and #B is the hash entry for `Bogor times`.

### Bug: sending a damaged pack again gets 200, and the good bytes are thrown away
**Input.** Upload `Bandung times` for bandung, as A. Stop the server, cut the one pack file in data/blobs to 5 bytes, and start it. `GET /packs/A/content` gets 503, as NOTES.md says. Now upload `Bandung times` for bandung again, and download the `url` in the reply.

**The right answer.** The download gives `Bandung times`, or else the upload gets an error. The editor has sent the whole pack and been told that it's on offer, and by rule 6, what they were told is saved stays saved.

**What it did.** The upload got 200, with A as `offered`, and the download still got 503. Plans kept telling phones to fetch A. Adding `?up_to_date=true` did the same. So it went with a file that was removed or swapped, and after a restart. With altered bytes, the download kept breaking off partway. Only the server's log shows the damage to an editor who trusts the 200.

Withdrawing A and uploading it again did work, but then a phone with a good A is told to discard it at once and download the same bytes.

### For the owner to decide
These follow from the rules as they're written, or from gaps that README.md or NOTES.md names. Each was seen, and the worst is first.

1. **A refused upload can make a phone discard the right times** (open question 2). Upload `Bandung times` for bandung, as A. Correct bogor, and upload `West Java times` for jabar. By mistake, send `Bogor times` for jabar with `built_from=4`, which gets 409 `newer_on_offer`. A phone holds A and #B, and needs bandung. #B governs bandung, and A is in `discard_now`. The editor was told that the upload was refused, and has no id to withdraw. The ticket speaks only of packs that are on offer or replaced.
2. **So can a file that went to the wrong place and was replaced** (open question 1). Upload A, and `Bogor times` for bogor. By mistake, upload `Bogor times` for bandung, and mend that by uploading `Bandung times` again. A phone holds A and #B, and needs both districts. #B governs both, and A is in `discard_now`, though this phone never fetched the mistake. A file that went to the wrong month counts there too. README.md says to withdraw it, but no route lists replaced packs or finds one by hash, so the editor must have kept its id.
3. **A withdrawal doesn't reach the same bytes at another level.** Upload a file for jawa, and replace it. Upload it for jabar, and withdraw that. Its hash still governs bandung. This could happen where an island has one province, and both get the same file.
4. **A retry or a nightly job undoes a withdrawal.** Upload `Wrong` for bandung, withdraw it, and upload `Bandung times`. Send `Wrong` again with `built_from=4`. It gets 201 and goes on offer. A phone with both hashes reads `Wrong`, and has the right file in `discard_now`. No correction was marked, so the two were equally up to date.
5. **Old times can pass for corrected ones.** Correct bogor, and then upload an old build without `built_from`. It governs bogor, and sending it again with `built_from=4` gets 200 and changes nothing. Likewise, a pack that the build of 157803b dated by withdrawn vouching still governs, by its hash too, until it's withdrawn.
6. **A journal that's cut short after a kill loses corrections without a warning.** Mark 30 corrections, kill the server, and cut the journal's contents in half. It starts at revision 14, and not 34. After a clean stop, it refuses to start instead. That's the store's doing, and README.md says nothing about backups.
7. **A plan within the stated limits can get 413.** 10,000 hashes and 9,766 one-month needs for `kab-bandung-barat`, indented by four spaces, come to just over 2 MiB. Indented by two, they pass. README.md doesn't give that limit.

## 2027-01-07, a second review, of ed6857c
One bug, a race that needs two uploads to end within about a millisecond. The first gap below is likelier to hurt someone. The code is as it was for the first review, so its findings stand.

### What was tried
This review looked where the first didn't. All of it ran against the built server, apart from the last item.
- Following README.md's and NOTES.md's advice to editors, where two of its rules meet.
- An upload that races with its own retry, or whose sender hangs up before the reply. One idempotency key with other bytes, from another editor, and on a refused upload.
- Data from the first release (3686293), with 20,000 packs and 9,000 missed withdrawals: upgraded, taken back, and upgraded again. The plans and downloads were right.
- Full memory: corrections and uploads got 507, and all 20,000 withdrawals still got 204.
- 64 phones planning the whole country at once: all got 200, within 5 s. One plan took 0.2 s with files that two districts share, each vouched for 12 times, and 0.6 s for 10,000 months of a district with 1,000 corrections.
- Replacing all 10,621 packs freed their files. Twelve stalled downloads of replaced packs held up no upload, and all arrived whole.
- Form, chunked and HTTP/1.0 uploads, `HEAD`, resuming across a restart, another list's cursor, repeated JSON fields, and held entries with a NUL or 1.9 MB of text.
- In scenes that aren't committed: a power failure with the clock set back 800 days, and a full disk. Nothing was lost or put out of order. That fake disk refuses every write, even a withdrawal, so the disk's reserve is still untried.

Each case below starts as in the first review, at revision 4 and in 2027-03.

### Bug: bytes that get 409 can lose their date to a retry, and replace the corrected pack
**Input.** Begin to upload `old` for bogor, and hold back its last byte. Correct bogor, and upload `corrected` for it, as C. Begin a retry of `old` with no query, and hold back its last byte too. Send the first upload's last byte, and the retry's 0.2 ms later.

**The right answer.** If the first gets 409 `newer_on_offer`, so does the retry, and C stays on offer. NOTES.md says that "new bytes that get that 409 keep their date, so sending them again doesn't make them newer", and rule 3 rests on that. If the retry were taken first, the answers would be 200 and 201. Neither order gives 409 and 201.

**What it did.** In 58 of 100 tries, the first got 409 and the retry got 201. C was replaced, a new phone was given `old` for bogor with no gap, and a phone that held C and `old`'s hash had C in `discard_now`. It also happened when the first upload had `built_from`, and with packs of 1 MiB and 64 MiB. It was rare with the ends 1 ms apart, and wasn't seen at 5 ms, or when the retry began after the 409 had arrived.

### For the owner to decide
These follow from the rules as they're written. Each was seen, and the worst is first.

1. **NOTES.md's cure for a mistaken correction also undoes a real one.** Upload `West Java times` for jabar, as J. Correct bandung, and upload `Corrected Bandung times` for it, as B. Then correct bogor by mistake, and as NOTES.md advises, send J's bytes again with `up_to_date=true`. A phone that holds J and B now reads J's uncorrected times for bandung, and has B in `discard_now`. A new phone gets only J's bytes. Vouching counts for every earlier correction, and `built_from` can't leave one out. The advice doesn't warn of that.
2. **A district that moved stays covered by its old province.** Upload a pack for jabar, and `Bogor times` for bogor, as B. Bogor moves to a new province, so add it there under a new id, as NOTES.md says. Removing the old id gets 409. Upload a new jabar pack, which has no times for Bogor. A phone that holds it and B, and still asks for the old id, is told to read the jabar pack and discard B at once. Correcting the old id only helps until jabar's next pack. There's no way to retire an id.
3. **"Uploading safely" can leave a gap, and the editor isn't told.** Upload bogor's March and April. Correct bogor for every month, read the revision, rebuild, and upload both with `built_from=5`. If March's bytes came out the same, they get 200 and `offered`, but a new phone gets an `outdated` gap for March, with nothing to fetch. If a second correction brings back earlier bytes, those get 409. Both need `up_to_date=true`, which the recipe leaves out. No route shows a pack's date, or which offers are outdated.
4. **A phone can miss a withdrawal.** Upload a wrong pack for jabar, and withdraw it. Bogor can now be removed. A phone that holds the pack and needs both districts gets 422, so until it drops bogor, it isn't told to stop reading the pack for bandung.
5. **Vouching ends a paused download.** Upload a pack for bogor, correct bandung, and vouch for bogor's bytes. Resuming from the first `url` gets 410. From the new one, the first `ETag` in `If-Range` gets the whole file again, though the bytes are the same.
6. **Some conditions are silently ignored.** `POST /plan?max_bytes=1` plans with no limit. `POST /regions/bogor/corrections?from=2027-05&through=2027-05` with the body `{}` corrects every month, for good. An upload with `If-None-Match: *`, or a wrong `If-Match`, replaces the pack on offer. README.md offers none of these.
