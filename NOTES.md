# Notes

## Open questions
- **What does "predates" mean for an opaque pack?** The service can't see when a pack was built, so
  it goes by when the upload began. An editor has to mark the correction first, and upload the
  corrected packs afterward. A pack that's built before a correction and first uploaded after it
  can't be told from a corrected one.
- **May a phone throw away outdated times that nothing replaces?** We say no. The district is named
  as a gap, but the phone keeps its outdated pack, and the app decides whether to show it.
- **Can a district move to another province?** Not for now, since the packs on phones were built for
  the old tree. Add it under a new id.

## Rules that must always hold
1. Every district and month that I ask for gets a pack that covers it, or is named as a gap. It's a
   gap only if no pack that I hold or could fetch covers it.
2. I'm never told to download more bytes than it takes.
3. A pack from before my district's correction never counts as covering it.
4. I'm never told to discard a pack that I still need, even if I lose signal before my downloads
   finish.
5. A pack that I download is, byte for byte, the one that the plan named.
6. Only editors change anything, and what they were told is saved stays saved.

## Other rules
- Months are Gregorian, written as 2027-03, and a pack is for exactly one.
- A district is in a province, and a province is on one island, which may stand for a group of them.
- A region's id has 1 to 64 of a-z, 0-9, `-` and `.`, and doesn't begin with a dot. Its name may
  have 200 bytes, and a correction's note 1,000.
- If a wide pack and narrower ones come to the same bytes, the wide one is fetched.
- Of the packs that cover a district and month, the newest governs, whatever its level.
- A replaced pack can't be downloaded, but still counts on a phone that holds it. To make phones
  fetch its replacement, mark a correction or withdraw it.
- A withdrawn pack is always in `discard_now`, and is never a fallback. Withdrawing is final, and
  doesn't put the pack that it replaced back on offer.
- Uploading the bytes that are already on offer gets 200 and the same pack. A new pack gets 201.
- An upload that predates a correction or a region that the pack on offer doesn't predate gets 409
  `newer_on_offer`. To go back to older bytes, withdraw the newer pack first.
- A correction can't be taken back. If it was a mistake, upload the packs again with `up_to_date`.
- A plan that names an unknown district is refused with 422, since there's no telling which held
  packs it needs. A district and month that's asked for twice is answered once.
- Packs for past months stay on offer until an editor withdraws them.
