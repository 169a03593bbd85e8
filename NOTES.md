# Notes

## Rules that must always hold
1. Every district and month that I ask for gets a pack that covers it, or is named as a gap. It's a
   gap only if no pack that I hold or could fetch covers it, or if it's put off as `over_limit`.
2. I'm never told to download more bytes than it takes, or a copy of a pack that I hold, unless mine
   was withdrawn. Packs are copies when they have the same region, month and bytes.
3. A pack from before my district's correction never counts as covering it, unless an editor has
   vouched for its bytes since. Vouching counts only for those very bytes, in that region and month,
   and never for a correction that's marked afterward. README.md says how a pack is dated.
4. I'm never told to discard a pack that I still need, or left with older times than I had for any
   need, even if I set a limit, or lose signal before my downloads finish.
5. A pack that I download is, byte for byte, the one that the plan named. When an upload gets 200 or
   201, its pack can be downloaded whole.
6. Only editors change anything, and what they were told is saved stays saved.
7. Once an editor withdraws a pack, no copy from before then governs a district or is a fallback,
   and no vouching from before then ever makes its bytes cover a district.
8. Sending bytes with `built_from` never makes them count for a correction marked, or a district
   added, after that revision.
9. Vouching for a wider pack never passes over a correction that a narrower pack on offer was made
   for.
10. I'm never told to download more than my `max_bytes`. A district and month is put off only if no
    download within that limit covers it along with the more urgent ones that were taken.
11. A file that I name by its hash counts as the latest copy. It's never taken for a pack with other
    bytes, and is never read where its bytes were only refused. If they were accepted for several
    regions or months, it's read only where they're on offer.
12. A plan calls each of my files by the name that I sent.

## Other rules
- Months are Gregorian, written as 2027-03, and a pack is for exactly one.
- A district is in a province, and a province is on one island, which may stand for a group of them.
- A district doesn't move to another province. Add it under a new id.
- A district can't be removed once its province or island has a pack from after it was added, even
  one that was replaced, or refused as older. That's 409 `region_in_use`. Withdrawn packs don't
  count.
- A region's id has 1 to 64 of a-z, 0-9, `-` and `.`, and doesn't begin with a dot. Its name may
  have 200 bytes, and a correction's note 1,000.
- `built_from` is written in digits alone. One that's empty, or is sent twice, gets 400.
- In a plan, a pack that isn't withdrawn is as up to date as the newest of its copies that's on
  offer or replaced, for added districts as well as corrections. That goes for one to fetch too.
- Of several held copies, the latest upload is in use, and the others are in `discard_now`. If
  that upload is sent both by id and by hash, the id is in use.
- A file that counts for several regions or months is still one file. It's kept while any of them
  is read, even if another is withdrawn or is also held by its id (rule 4).
- A shared file that's kept because it may be right is in neither list of discards. That's so even
  if it's outdated there, or the phone holds that pack by its id too.
- A phone keeps outdated times that nothing replaces. The district is still named as a gap.
- If a wide pack and narrower ones come to the same bytes, the wide one is fetched.
- Of the packs that cover a district and month, the newest governs, whatever its level. Of two that
  are equally up to date, that's the later upload. A copy lends its date, but not its place in that
  order.
- A replaced pack can't be downloaded, but still counts on a phone that holds it. To make phones
  fetch different bytes that replaced it, mark a correction or withdraw it.
- A withdrawn pack's id is always in `discard_now`, and is never a fallback, even for a need that's
  put off. Withdrawing is final, and doesn't put the pack that it replaced back on offer.
- Withdrawing a pack also withdraws every copy uploaded so far, including one on offer. Withdrawing
  an id that's already withdrawn changes nothing.
- The same bytes, uploaded after a withdrawal, are a new pack, which revives none of the withdrawn
  ones. So is an upload that was still on its way.
- A pack that an older version stored keeps its date, even if that came from withdrawn vouching.
  Withdraw it to take that back.
- Uploading the bytes that are already on offer gets 200 and the same pack. A new pack gets 201. So
  does vouching for the offer up to a later revision than its own, which replaces it with a copy.
- An upload that predates a correction or a region that the pack on offer doesn't predate gets 409
  `newer_on_offer`. Each is as up to date as its newest copy, as in a plan. To go back to older
  bytes, withdraw the newer pack first.
- New bytes that get that 409 keep their date, so sending them again doesn't make them newer. They
  lend it as any copy does, until a later copy is accepted and withdrawn. Since that date is saved,
  their upload uses up its `idempotency-key`, if it has one.
- Repeated bytes don't keep a `built_from` that gets 200 or 409.
- An upload whose vouching a withdrawal takes back on its way is dated as if it had no `up_to_date`.
- In older data, a copy that was uploaded before a withdrawn one is withdrawn at startup. One that
  was uploaded after it is left alone.
- A correction gets 507 when there's no room. The reserve is for withdrawals.
- A pack on offer whose file can't be read gets 503, and not 410.
- An upload of the bytes on offer gets 503 if their file is damaged while it's on its way, or if it
  repeats an `idempotency-key` and the file is damaged. Sending it afresh mends the file.
- A download that was paused before its file was mended starts again from the beginning.
- A correction can't be taken back. If it was a mistake, vouch for the district's pack again. Vouch
  for a wider pack only if it has every real correction so far, and otherwise upload new bytes.
- For 409 `corrected_on_offer`, the narrower pack's copies include those that were withdrawn or
  refused. The vouched bytes newly count for a correction if they wouldn't without vouching. An
  upload that's also older than its own region's offer gets `newer_on_offer` instead.
- A plan that names an unknown district is refused with 422, since there's no telling which held
  packs it needs. A district and month that's asked for twice is answered once, and is as urgent as
  its first mention.
- `max_bytes` may be written as 15 or 15.0. One that has an exponent, or is sent twice, gets 400.
- A need that a held pack covers isn't *taken*, so it doesn't move a download up in `fetch`, even
  one that will govern it.
- Packs for past months stay on offer until an editor withdraws them.
