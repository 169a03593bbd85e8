// Turns stored rows into the packs and needs that the planner works with.
part proofs/catalog

import time { YearMonth }
import ./copies
import ./coverage { Need, Pack, Revision, Scope }
import ./state { Place, Region, State, StoredPack }
import ./terms {
  covers, date_of, is_good_copy, is_in, is_offer_for, is_offered, is_withdrawn, parent_of, spans,
  was_corrected,
}

// What a phone needs. Unlike a Place, it's never a province or an island.
pub type DistrictMonth = (Text, YearMonth)

// Whether the scope is this month, and then the regions from an island down to this one.
pub spec fn is_scope(state: State, scope: Scope, region: Text, month: YearMonth) -> Bool {
  opaque
  2 <= scope.size <= 4
    and scope[0] == month.printed()
    and parent_of(state, scope[1]) is none
    and (scope.size < 3 or parent_of(state, scope[2]) == scope[1])
    and (scope.size < 4 or parent_of(state, scope[3]) == scope[2])
    and scope[scope.size - 1] == region
}

// Whether the planner's pack stands for the stored one with its id, which isn't withdrawn.
pub spec fn is_stored(state: State, pack: Pack) -> Bool {
  stored = state.packs.row(pack.id) else return false
  stored.status is not :withdrawn
    and is_scope(state, pack.scope, stored.region, stored.month)
    and pack.as_of == date_of(state, pack.id)
    and pack.bytes == stored.bytes
}

// Whether the planner's need stands for this district and month.
pub spec fn is_need(state: State, need: Need, district: Text, month: YearMonth) -> Bool {
  opaque
  region = state.regions.row(district) else return false
  is_scope(state, need.scope, district, month)
    and need.changed >= region.added
    and (need.changed == region.added or was_corrected(state, district, month, need.changed))
    and every at: Int {
      if was_corrected(state, district, month, at) { need.changed >= at }
    }
}

fn region_of(state: State, id: Str) -> Region {
  state.regions.get(id) else panic("a region that's in use is never removed")
}

// The ids from a region's island down to the region itself.
pub fn lineage(state: State, region: Str) -> List<Text> {
  claim every other: Text { result.has(other) == is_in(state, region, other) }

  parent = region_of(state, region).parent else return [region]
  island = region_of(state, parent).parent else return [parent, region]
  if region_of(state, island).parent is not none { panic("the tree has three levels") }
  [island, parent, region]
}

fn scope_of(state: State, region: Str, month: YearMonth) -> Scope {
  claim is_scope(state, result, region, month)

  ["{month}"] + lineage(state, region)
}

pub fn pack_of(state: State, id: Str, stored: StoredPack) -> Pack {
  claim result.id == id and result.bytes == stored.bytes
  claim if state.packs.row(id) == stored and stored.status is not :withdrawn {
    is_stored(state, result)
  }

  as_of = copies.date_with_copies(state, stored)
  Pack { id, scope: scope_of(state, stored.region, stored.month), as_of, bytes: stored.bytes }
}

// A pack can't have the times of a district that was added after it, so that counts as a change.
pub fn need_of(state: State, district: Str, month: YearMonth) -> Need {
  claim is_need(state, result, district, month)

  var changed: Revision = region_of(state, district).added
  corrections = state.corrections.all().under(district).to_list()
  for done, ((_, at), correction) in corrections {
    invariant every (key, seen) in corrections[..done] {
      if seen.applies_to(month) { changed >= key.1 }
    }

    if correction.applies_to(month) { changed = max(changed, at) }
  }

  Need { scope: scope_of(state, district, month), changed }
}

// Whether these are all on offer, and include every offer that spans a wanted district and month.
pub spec fn are_offers(state: State, offers: [Pack], wanted: [DistrictMonth]) -> Bool {
  (every pack in offers { is_stored(state, pack) and is_offered(state, pack.id) })
    and every (district, month) in wanted {
      every id: Text {
        if is_offered(state, id) and spans(state, id, district, month) {
          any pack in offers { pack.id == id }
        }
      }
    }
}

// The packs on offer for these districts and months, at every level.
fn offers_for(state: State, wanted: [DistrictMonth]) -> List<Pack> {
  claim are_offers(state, result, wanted)

  places_around(state, wanted).filter_map(place => offer_for(state, place.region, place.month))
}

// Each district, its province and its island, in the months that the district is wanted.
pub fn places_around(state: State, wanted: [DistrictMonth]) -> List<Place> {
  claim every place in result {
    any (district, month) in wanted {
      month == place.month and is_in(state, district, place.region)
    }
  }

  claim every (district, month) in wanted {
    every region: Text {
      if is_in(state, district, region) { result.has(Place { region, month }) }
    }
  }

  // A district's months usually come together, so its regions are looked up once for them all.
  var places = Set<Place>(), regions = List<Text>()
  for at, (district, month) in wanted {
    invariant if at > 0 {
      every other: Text { regions.has(other) == is_in(state, wanted[at - 1].0, other) }
    }

    invariant every (seen, seen_month) in wanted[..at] {
      every region: Text {
        if is_in(state, seen, region) { places.has(Place { region, month: seen_month }) }
      }
    }

    if at == 0 or wanted[at - 1].0 != district { regions = lineage(state, district) }
    for region in regions { places.add(Place { region, month }) }
  }

  places.keys()
}

fn offer_for(state: State, region: Str, month: YearMonth) -> Pack? {
  claim if result is some(pack) { is_stored(state, pack) and is_offered(state, pack.id) }
  claim every id: Text {
    if is_offer_for(state, id, region, month) { result?.id == id }
  }

  (id, stored) = try state.offered_pack(region, month)
  pack_of(state, id, stored)
}

// What a phone holds. `withdrawn` is ids.
pub data Held { usable: List<Pack> = [], withdrawn: List<Text> = [] }

// Whether just these ids are in `held`, and each is in the right list.
pub spec fn is_held(state: State, held: Held, ids: [Text]) -> Bool {
  (every pack in held.usable { is_stored(state, pack) and ids.has(pack.id) })
    and (every id in held.withdrawn { is_withdrawn(state, id) and ids.has(id) })
    and every id in ids {
      held.withdrawn.has(id) or any pack in held.usable { pack.id == id }
    }
}

fn look_up_held(state: State, ids: [Text]) -> Held {
  claim is_held(state, result, ids)

  var held = Held {}
  for id in ids {
    stored = state.packs.get(id) else panic("a phone's files count only as stored packs")
    if stored.status is :withdrawn {
      held.withdrawn.push(id)
    } else {
      held.usable.push(pack_of(state, id, stored))
    }
  }

  held
}

// All that the planner is given. There's one need for each wanted district and month, in order.
pub data Inputs { needs: List<Need>, held: Held, offers: List<Pack> }

pub spec fn are_inputs(
  state: State,
  inputs: Inputs,
  wanted: [DistrictMonth],
  held: [Text],
) -> Bool {
  inputs.needs.size == wanted.size
    and (every at, (district, month) in wanted {
      is_need(state, inputs.needs[at], district, month)
    })
    and is_held(state, inputs.held, held)
    and are_offers(state, inputs.offers, wanted)
}

pub fn inputs_for(state: State, wanted: [DistrictMonth], held: [Text]) -> Inputs {
  claim are_inputs(state, result, wanted, held)

  Inputs {
    needs: wanted.map(((district, month)) => need_of(state, district, month)),
    held: look_up_held(state, held),
    offers: offers_for(state, wanted),
  }
}
