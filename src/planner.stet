// Works out what a phone should fetch, which pack governs each of its needs, and what it can
// discard.
part proofs/planner

import ./allowance { MaxBytes }
import ./cheapest { cheapest_cover, is_cheapest, is_cover, removing_saves }
import ./coverage { Need, Pack, is_covered, is_spanned, total_bytes }
import ./shelf { Shelf }

// `outdated` means that there's a pack for the district and month, but it's too old.
// `over_limit` means that an offer covers it, but it's put off.
pub type GapReason = no_pack | outdated | over_limit

// `fallback` is the newest outdated pack that the phone will have, kept for want of a better one.
pub data Gap { reason: GapReason, fallback: Pack? }

pub type Outcome = governed_by(Pack) | gap(Gap)

// The pack that the phone reads for this need, once the downloads are done.
pub fn Outcome.pack(self) -> read Pack? {
  match self {
    :governed_by(pack) => pack
    :gap(gap) => gap.fallback
  }
}

pub data Plan {
  fetch: List<Pack>,        // in the order to download
  full_fetch: List<Pack>,   // what would be fetched with no limit
  later_fetch: List<Pack>,  // the same, once this plan has been followed
  outcomes: List<Outcome>,  // one for each need, in the same order
  discard_now: List<Pack>,
  discard_after_fetch: List<Pack>,  // These are in use until the downloads replace them.
}

// Whether a phone that fetches these offers has a pack for every need that it could have one for.
pub spec fn is_enough(fetch: [Pack], needs: [Need], held: [Pack], offers: [Pack]) -> Bool {
  (every pack in fetch { offers.has(pack) }) and every need in needs {
    if is_covered(need, offers) { is_covered(need, held) or is_covered(need, fetch) }
  }
}

// Whether they're enough, and nothing smaller is.
pub spec fn is_just_enough(fetch: [Pack], needs: [Need], held: [Pack], offers: [Pack]) -> Bool {
  opaque
  is_enough(fetch, needs, held, offers) and every other: List<Pack> {
    if is_enough(other, needs, held, offers) { total_bytes(fetch) <= total_bytes(other) }
  }
}

// Whether these offers would do in place of `fetch`, for the first `count` needs.
pub spec fn could_replace(
  other: [Pack],
  fetch: [Pack],
  count: Int,
  needs: [Need],
  held: [Pack],
  offers: [Pack],
) -> Bool {
  (every pack in other { offers.has(pack) }) and every at, need in needs {
    if at < count and is_covered(need, fetch) { is_covered(need, held) or is_covered(need, other) }
  }
}

// Whether no smaller download would do in its place.
pub spec fn is_smallest(fetch: [Pack], needs: [Need], held: [Pack], offers: [Pack]) -> Bool {
  opaque
  every other: List<Pack> {
    if could_replace(other, fetch, needs.size, needs, held, offers) {
      total_bytes(fetch) <= total_bytes(other)
    }
  }
}

// Whether the limit rules out each download that covers the need at `at`, along with the earlier
// ones that `fetch` does.
pub spec fn cannot_fit(
  at: Int,
  fetch: [Pack],
  needs: [Need],
  held: [Pack],
  offers: [Pack],
  max_bytes: MaxBytes?,
) -> Bool {
  opaque
  needs.get(at) is some(need) and max_bytes is some(limit) and every other: List<Pack> {
    if could_replace(other, fetch, at, needs, held, offers) and is_covered(need, other) {
      total_bytes(other) > limit
    }
  }
}

// Whether each held pack that spans the need is matched by one, as new, that isn't discarded.
pub spec fn keeps_newest(need: Need, held: [Pack], discarded: [Pack]) -> Bool {
  every pack in held {
    if pack.spans(need) {
      any kept in held {
        kept.spans(need)
          and kept.as_of >= pack.as_of
          and every gone in discarded { gone.id != kept.id }
      }
    }
  }
}

// Whether a phone that has these packs reads the one with this id, for any of its needs.
pub spec fn is_read(id: Text, needs: [Need], packs: [Pack]) -> Bool {
  opaque
  any need in needs {
    any pack in packs { pack.id == id and pack.is_newest(need, packs) }
  }
}

// `needs` has the most urgent first. `held` is what the phone has, and `offers` is what it could
// download.
pub fn plan(needs: [Need], held: [Pack], offers: [Pack], max_bytes: MaxBytes? = none) -> Plan {
  claim terminates

  // The downloads are within the limit, and nothing smaller would govern as much.
  claim every pack in result.fetch { offers.has(pack) }
  claim if max_bytes is some(limit) { total_bytes(result.fetch) <= limit }
  claim is_smallest(result.fetch, needs, held, offers)

  // The other two are the smallest that leave nothing out, now and afterward.
  claim is_just_enough(result.full_fetch, needs, held, offers)
  claim is_just_enough(result.later_fetch, needs, held + result.fetch, offers)

  // Nothing is fetched if the phone holds a pack as new for the same region and month, as a copy
  // is.
  claim every offer in result.fetch {
    every pack in held { pack.scope != offer.scope or pack.as_of < offer.as_of }
  }

  // Each need is governed by a pack that the phone will have, unless nothing could cover it or
  // it's put off.
  claim result.outcomes.size == needs.size
  claim every at, need in needs {
    match result.outcomes[at] {
      :governed_by(pack) => pack.covers(need) and (held.has(pack) or result.fetch.has(pack))
      :gap(gap) =>
        not is_covered(need, held) and (gap.reason is :over_limit) == is_covered(need, offers)
    }
  }

  // It's put off only if no download within the limit covers it along with the earlier ones.
  claim every at, each in result.outcomes {
    if each is :gap(gap) and gap.reason is :over_limit {
      cannot_fit(at, result.fetch, needs, held, offers, max_bytes)
    }
  }

  // The phone reads the newest pack that it will have for a need, even if that's only a fallback.
  claim every at, need in needs {
    match result.outcomes[at].pack() {
      some(pack) => pack.is_newest(need, held + result.fetch)
      none => not is_spanned(need, held + result.fetch)
    }
  }

  // Any other gap is `outdated` just when there's a pack for its place and month.
  claim every at, need in needs {
    if result.outcomes[at] is :gap(gap) and gap.reason is not :over_limit {
      (gap.reason is :outdated) == (is_spanned(need, held) or is_spanned(need, offers))
    }
  }

  // Nobody prays by times from before a correction.
  claim every at, need in needs {
    if result.outcomes[at] is :governed_by(pack) { pack.as_of >= need.changed }
  }

  // Only held packs are discarded, and never one that governs a need or stands in for a gap.
  claim every pack in result.discard_now + result.discard_after_fetch {
    held.has(pack) and every each in result.outcomes { each.pack()?.id != pack.id }
  }

  // Every other held pack is discarded.
  claim every pack in held {
    result.discard_now.has(pack)
      or result.discard_after_fetch.has(pack)
      or any each in result.outcomes { each.pack()?.id == pack.id }
  }

  // It waits for the downloads just if the phone reads it until then.
  claim every pack in result.discard_after_fetch { is_read(pack.id, needs, held) }
  claim every pack in result.discard_now { not is_read(pack.id, needs, held) }

  // If the phone discards what it may and then loses signal, it has lost no need's newest times.
  claim every need in needs { keeps_newest(need, held, result.discard_now) }

  // Nor has it once it has fetched and discarded everything.
  claim every need in needs {
    keeps_newest(need, held + result.fetch, result.discard_now + result.discard_after_fetch)
  }

  on_phone = Shelf.of(held)
  on_offer = Shelf.of(offers)
  Downloads { fetch, full_fetch, later_fetch } =
    downloads(needs, on_phone, on_offer, offers, max_bytes)
  after_fetch = Shelf.of(held + fetch)
  outcomes = needs.map(need => outcome(need, after_fetch, on_offer))

  used_now = ids_read(needs, on_phone)
  used_later = Set.of(outcomes.filter_map(each => each.pack()?.id))
  spare = held.filter(pack => not used_later.has(pack.id))
  Plan {
    fetch,
    full_fetch,
    later_fetch,
    outcomes,
    discard_now: spare.filter(pack => not used_now.has(pack.id)),
    discard_after_fetch: spare.filter(pack => used_now.has(pack.id)),
  }
}

data Downloads { fetch: List<Pack>, full_fetch: List<Pack>, later_fetch: List<Pack> }

fn downloads(
  needs: [Need],
  on_phone: Shelf,
  on_offer: Shelf,
  offers: [Pack],
  max_bytes: MaxBytes?,
) -> Downloads {
  proved require on_offer.packs == offers
  spec held = on_phone.packs
  claim every offer in result.fetch {
    offers.has(offer)
      and every pack in held { pack.scope != offer.scope or pack.as_of < offer.as_of }
  }

  claim if max_bytes is some(limit) { total_bytes(result.fetch) <= limit }
  claim is_smallest(result.fetch, needs, held, offers)
  claim is_just_enough(result.full_fetch, needs, held, offers)
  claim is_just_enough(result.later_fetch, needs, held + result.fetch, offers)
  claim every at, need in needs {
    if is_missing(need, held, offers) and not is_covered(need, result.fetch) {
      cannot_fit(at, result.fetch, needs, held, offers, max_bytes)
    }
  }

  missing = needs.filter(need => on_offer.covers(need) and not on_phone.covers(need))
  choice = allowance.choose(missing, offers, max_bytes)
  proof each_download_is_needed(choice.downloads, choice.taken, offers)
  fetched = Shelf.of(choice.downloads)
  fetch = in_download_order(choice.downloads, fetched, choice.taken)
  proof cheapest_is_smallest(fetch, choice.taken, needs, held, offers)
  prove every at, need in needs {
    if is_missing(need, held, offers) and not is_covered(need, fetch) {
      cannot_fit(at, fetch, needs, held, offers, max_bytes)
    }
  } by {
    put_off_cannot_fit(at, fetch, needs, missing, choice.taken, held, offers, max_bytes)
  }

  prove every need: Need {
    is_covered(need, held + fetch) == (is_covered(need, held) or is_covered(need, fetched.packs))
  }

  put_off = missing.filter(need => not fetched.covers(need))
  full_fetch = if put_off.is_empty() { fetch } else { download_for(missing, offers) }
  later_fetch = if put_off.is_empty() { [] } else { download_for(put_off, offers) }
  proof cheapest_is_just_enough(full_fetch, missing, needs, held, offers)
  proof cheapest_is_just_enough(later_fetch, put_off, needs, held + fetch, offers)
  Downloads { fetch, full_fetch, later_fetch }
}

fn download_for(needs: [Need], offers: [Pack]) -> List<Pack> {
  proved require every need in needs { is_covered(need, offers) }
  claim is_cheapest(result, needs, offers)

  cover = cheapest_cover(needs, offers)
  prove cover is not none  // So the claim above doesn't rest on the panic below.
  cover else panic("each need has an offer")
}

// Places each download by the first of these needs that it governs. No held pack covers them, so
// that's the newest download for the need.
fn in_download_order(packs: [Pack], shelf: Shelf, taken: [Need]) -> List<Pack> {
  claim every pack: Pack { result.has(pack) == packs.has(pack) }
  claim total_bytes(result) == total_bytes(packs)

  in_order = Set.of(taken.filter_map(need => shelf.newest_for(need)?.id))
  packs.sorted_by(pack => in_order.position(pack.id) else panic("no download is in vain"))
}

fn ids_read(needs: [Need], shelf: Shelf) -> Set<Text> {
  claim every id: Text { result.has(id) == is_read(id, needs, shelf.packs) }
  claim every need in needs {
    if shelf.newest_for(need) is some(pack) { result.has(pack.id) }
  }

  prove every need in needs {
    every pack in shelf.packs {
      if pack.is_newest(need, shelf.packs) { shelf.newest_for(need)?.id == pack.id }
    }
  }

  Set.of(needs.filter_map(need => shelf.newest_for(need)?.id))
}

fn outcome(need: Need, after_fetch: Shelf, on_offer: Shelf) -> Outcome {
  claim match result {
    :governed_by(pack) => pack.covers(need) and after_fetch.packs.has(pack)
    :gap(gap) => not is_covered(need, after_fetch.packs)
      and (gap.reason is :over_limit) == is_covered(need, on_offer.packs)
  }

  claim if result is :gap(gap) and gap.reason is not :over_limit {
    (gap.reason is :outdated)
      == (is_spanned(need, after_fetch.packs) or is_spanned(need, on_offer.packs))
  }

  claim result.pack() == after_fetch.newest_for(need)

  if after_fetch.newest_for(need) is some(pack) and pack.covers(need) { return :governed_by(pack) }
  fallback = after_fetch.newest_for(need)
  if on_offer.covers(need) { return :gap(Gap { reason: :over_limit, fallback }) }
  is_outdated = fallback is not none or on_offer.newest_for(need) is not none
  :gap(Gap { reason: if is_outdated { :outdated } else { :no_pack }, fallback })
}
