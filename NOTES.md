# Notes

## Open questions
- **What does "predates" mean for an opaque pack?** The service can't see when a pack was built, so
  it goes by when the upload began. An editor has to mark the correction first, and upload the
  corrected packs afterward. A pack that's built before a correction and first uploaded after it
  can't be told from a corrected one.
- **May a phone throw away outdated times that nothing replaces?** We say no. The district is named
  as a gap, but the phone keeps its outdated pack, and the app decides whether to show it.
- **Can a district move to another province?** Not for now, since the packs on phones were built for
  the old tree. Add it under a new id.

## Rules that must always hold
1. Every district and month that I ask for gets a pack that covers it, or is named as a gap. It's a
   gap only if no pack that I hold or could fetch covers it.
2. I'm never told to download more bytes than it takes.
3. A pack from before my district's correction never counts as covering it.
4. I'm never told to discard a pack that I still need, even if I lose signal before my downloads
   finish.
5. A pack that I download is, byte for byte, the one that the plan named.
6. Only editors change anything, and what they were told is saved stays saved.
