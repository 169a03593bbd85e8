// Works out what a phone should fetch, and which pack governs each of its needs.
import ./cheapest { cheapest_cover }
import ./coverage { Need, Pack, is_covered, total_bytes }
import ./shelf { Shelf }

// `outdated` means that there's a pack for the district and month, but it's too old.
pub type GapReason = no_pack | outdated

pub type Outcome = governed_by(Pack) | gap(GapReason)

// `outcomes` has one for each need, in the same order.
pub data Plan { fetch: List<Pack>, outcomes: List<Outcome> }

// Whether a phone that fetches these offers has a pack for every need that it could have one for.
pub spec fn is_enough(fetch: [Pack], needs: [Need], held: [Pack], offers: [Pack]) -> Bool {
  (every pack in fetch { offers.has(pack) }) and every need in needs {
    if is_covered(need, offers) { is_covered(need, held) or is_covered(need, fetch) }
  }
}

// `held` is what the phone has, and `offers` is what it could download.
pub fn plan(needs: [Need], held: [Pack], offers: [Pack]) -> Plan {
  // The downloads are enough, and nothing smaller is.
  claim is_enough(result.fetch, needs, held, offers)
  claim every other: List<Pack> {
    if is_enough(other, needs, held, offers) { total_bytes(result.fetch) <= total_bytes(other) }
  }

  // Each need is governed by a pack that the phone will have, unless nothing could cover it.
  claim result.outcomes.size == needs.size
  claim every at, need in needs {
    match result.outcomes[at] {
      :governed_by(pack) => pack.covers(need) and (held.has(pack) or result.fetch.has(pack))
      :gap(_) => not is_covered(need, held) and not is_covered(need, offers)
    }
  }

  // Nobody prays by times from before a correction.
  claim every at, need in needs {
    if result.outcomes[at] is :governed_by(pack) { pack.as_of >= need.changed }
  }

  on_phone = Shelf.of(held)
  on_offer = Shelf.of(offers)
  missing = needs.filter(need => on_offer.covers(need) and not on_phone.covers(need))
  fetch = cheapest_cover(missing, offers) else panic("each missing need has an offer")
  after_fetch = Shelf.of(held + fetch)
  outcomes = needs.map(need => outcome(need, after_fetch, on_offer))
  Plan { fetch, outcomes }
}

fn outcome(need: Need, after_fetch: Shelf, on_offer: Shelf) -> Outcome {
  claim match result {
    :governed_by(pack) => pack.covers(need) and after_fetch.packs.has(pack)
    :gap(_) => not is_covered(need, after_fetch.packs)
  }

  match after_fetch.newest_for(need) {
    some(pack) => if pack.covers(need) { :governed_by(pack) } else { :gap(:outdated) }
    none => :gap(if on_offer.newest_for(need) is none { :no_pack } else { :outdated })
  }
}
