# Notes

## Rules that must always hold
1. Every district and month that I ask for gets a pack that covers it, or is named as a gap. It's a
   gap only if no pack that I hold or could fetch covers it, or if it's put off as `over_limit`.
2. I'm never told to download more bytes than it takes, or a copy of a pack that I hold, unless mine
   was withdrawn. Packs are copies when they have the same region, month and bytes.
3. A pack from before my district's correction never counts as covering it, unless an editor has
   vouched for its bytes since. Vouching counts only for those very bytes, in that region and month,
   and never for a correction that's marked afterward. README.md says how a pack is dated.
4. I'm never told to discard a pack that I still need, or left with older times than I had for any
   need, even if I set a limit, or lose signal before my downloads finish.
5. A pack that I download is, byte for byte, the one that the plan named. When an upload gets 200 or
   201, its pack can be downloaded whole.
6. Only editors change anything, and what they were told is saved stays saved.
7. Once an editor withdraws a pack, no copy from before then governs a district or is a fallback,
   and no vouching from before then ever makes its bytes cover a district.
8. Sending bytes with `built_from` never makes them count for a correction marked, or a district
   added, after that revision.
9. Vouching for a wider pack never passes over a correction that a narrower pack on offer was made
   for.
10. I'm never told to download more than my `max_bytes`. A district and month is put off only if no
    download within that limit covers it along with the more urgent ones that were taken.
11. A file that I name by its hash counts as the latest copy. It's never taken for a pack with other
    bytes, and is never read where its bytes were only refused. If they were accepted for several
    regions or months, it's read only where they're on offer.
12. A plan calls each of my files by the name that I sent.

## Other rules

### Regions and corrections
- An island may stand for a group of islands.
- A region's id has 1 to 64 of a-z, 0-9, `-` and `.`, and doesn't begin with a dot. Its name may
  have 200 bytes, and a correction's note 1,000. A page of a list has 1 to 1,000 items.
- A district can't be removed once its province or island has a pack from after it was added, even
  one that was replaced, or refused as older. That's 409 `region_in_use`. Withdrawn packs don't
  count.
- A correction gets 507 when there's no room. The reserve is for withdrawals.

### Uploads
- `built_from` is written in digits alone. One that's empty, or is sent twice, gets 400.
- Vouching for the pack on offer gets 201 only if it's up to a later revision than that pack's own.
- New bytes that are refused as older lend their date as any copy does, until a later copy is
  accepted and withdrawn. Since that date is saved, their upload uses up its `idempotency-key`.
- For 409 `corrected_on_offer`, the narrower pack's copies include those that were withdrawn or
  refused. The vouched bytes newly count for a correction if they wouldn't without vouching. An
  upload that's also older than its own region's offer gets `newer_on_offer` instead.
- Packs for past months stay on offer until an editor withdraws them.

### Withdrawals
- Withdrawing doesn't put the pack that was replaced back on offer, and repeating it changes
  nothing.
- The same bytes, uploaded after a withdrawal, are a new pack, which revives none of the withdrawn
  ones. So is an upload that was still on its way.
- In older data, a copy that was uploaded before a withdrawn one is withdrawn at startup. One that
  was uploaded after it is left alone.

### Damaged files
- An upload of the bytes on offer gets 503 if their file is damaged while it's on its way, or if it
  repeats an `idempotency-key` and the file is damaged. Sending it afresh mends the file.
- A download that was paused before its file was mended starts again from the beginning.

### What a plan fetches and reads
- `max_bytes` may be written as 15 or 15.0. One that has an exponent, or is sent twice, gets 400.
- If a wide pack and narrower ones come to the same bytes, the wide one is fetched.
- Of the packs that cover a district and month, the newest governs, whatever its level. Of two that
  are equally up to date, that's the later upload. A copy lends its date, but not its place in that
  order.
- A need that a held pack covers isn't *taken*, so it doesn't move a download up in `fetch`, even
  one that will govern it.
- A gap that no offer covers is `outdated` if a pack that's held or on offer, and isn't withdrawn,
  is for its place and month. Otherwise it's `no_pack`.

### What a plan discards
- A file that won't be read goes at once, unless it has the phone's newest times for some need
  until the downloads are done. A withdrawn pack's id is always in `discard_now`.
- Of several held copies, the latest upload is in use, and the others are in `discard_now`. If
  that upload is sent both by id and by hash, the id is in use.
- A file that counts for several regions or months is still one file. It's kept while any of them
  is read, even if another is withdrawn or is also held by its id (rule 4).
- A file that's in doubt for a need is in neither list of discards. That's so even if it's outdated
  there, or the phone holds that pack by its id too.
