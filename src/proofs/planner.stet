// Carries the claims about a choice of downloads over to the whole plan.
part of planner

spec fn is_missing(need: Need, held: [Pack], offers: [Pack]) -> Bool {
  is_covered(need, offers) and not is_covered(need, held)
}

// An offer that covers nothing that's taken could be left out, for fewer bytes.
proof fn each_download_is_needed(downloads: List<Pack>, taken: [Need], offers: [Pack]) {
  require is_cheapest(downloads, taken, offers)
  claim every offer in downloads {
    any need in taken { offer.covers(need) }
  } by {
    spec rest = downloads.filter(pack => pack != offer)
    removing_saves(downloads, offer)
    prove not is_cover(rest, taken, offers)
  }
}

proof fn cheapest_is_just_enough(
  fetch: [Pack],
  missing: [Need],
  needs: [Need],
  held: [Pack],
  offers: [Pack],
) {
  require every need: Need {
    missing.has(need) == (needs.has(need) and is_missing(need, held, offers))
  }

  require is_cover(fetch, missing, offers),
    every other: List<Pack> {
      if is_cover(other, missing, offers) { total_bytes(fetch) <= total_bytes(other) }
    }

  claim is_just_enough(fetch, needs, held, offers)
}

proof fn cheapest_is_smallest(
  fetch: List<Pack>,
  taken: [Need],
  needs: [Need],
  held: [Pack],
  offers: [Pack],
) {
  require is_cheapest(fetch, taken, offers),
    every need in taken { needs.has(need) and not is_covered(need, held) }
  claim is_smallest(fetch, needs, held, offers)
}

proof fn put_off_cannot_fit(
  at: Int,
  fetch: [Pack],
  needs: [Need],
  missing: [Need],
  taken: [Need],
  held: [Pack],
  offers: [Pack],
  max_bytes: MaxBytes?,
) {
  require 0 <= at < needs.size, missing == needs.filter(need => is_missing(need, held, offers))
  require is_missing(needs[at], held, offers),
    not is_covered(needs[at], fetch),
    is_cover(fetch, taken, offers)
  require every index, need in missing {
    taken.has(need) or allowance.is_over_limit(index, missing, taken, offers, max_bytes)
  }

  claim cannot_fit(at, fetch, needs, held, offers, max_bytes)

  spec earlier = needs[..at].filter(need => is_missing(need, held, offers))
  prove missing
    == earlier + [needs[at]] + needs[at + 1..].filter(need => is_missing(need, held, offers))
  prove every other: List<Pack> {
    if could_replace(other, fetch, at, needs, held, offers) and is_covered(needs[at], other) {
      allowance.would_take(other, earlier.size, missing, taken, offers)
    }
  }
}
