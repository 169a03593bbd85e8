// Turns stored rows into the packs and needs that the planner works with.
import time { YearMonth }
import ./coverage { Need, Pack, Revision, Scope }
import ./state { Region, State, StoredPack }

fn region_of(state: State, id: Str) -> Region {
  state.regions.get(id) else panic("a region that's in use is never removed")
}

// The ids from a region's island down to the region itself.
pub fn lineage(state: State, region: Str) -> List<Text> {
  var ids: List<Text> = [region]
  while region_of(state, ids[0]).parent is some(parent) { ids.insert(0, parent) }
  ids
}

fn scope_of(state: State, region: Str, month: YearMonth) -> Scope {
  ["{month}"] + lineage(state, region)
}

pub fn pack_of(state: State, id: Str, stored: StoredPack) -> Pack {
  claim result.id == id and result.bytes == stored.bytes

  // It's as up to date as any copy that isn't withdrawn, and nothing else makes it newer.
  claim result.as_of >= stored.as_of and every other: Text {
    if state.is_good_copy(other, stored) {
      state.packs.row(other) is some(row) and result.as_of >= row.as_of
    }
  }

  claim result.as_of == stored.as_of or any other: Text {
    state.is_good_copy(other, stored) and state.packs.row(other)?.as_of == result.as_of
  }

  var as_of = stored.as_of
  if state.newest_copy(stored) is some(newest) {
    as_of = max(as_of, state.packs.get(newest)?.as_of else panic("a copy is a stored pack"))
  }

  Pack { id, scope: scope_of(state, stored.region, stored.month), as_of, bytes: stored.bytes }
}

// Whether the district's times for this month were corrected at this revision.
pub spec fn was_corrected(state: State, district: Str, month: YearMonth, at: Int) -> Bool {
  correction = state.corrections.row((district, at)) else return false
  (correction.from else month) <= month and month <= (correction.through else month)
}

// A pack can't have the times of a district that was added after it, so that counts as a change.
pub fn need_of(state: State, district: Str, month: YearMonth) -> Need {
  claim every at: Int {
    if was_corrected(state, district, month, at) { result.changed >= at }
  }

  claim state.regions.row(district) is some(region)
    and result.changed >= region.added
    and (result.changed == region.added or was_corrected(state, district, month, result.changed))

  var changed: Revision = region_of(state, district).added
  corrections = state.corrections.all().under(district).to_list()
  for done, ((_, at), correction) in corrections {
    invariant every (key, seen) in corrections[..done] {
      if seen.applies_to(month) { changed >= key.1 }
    }

    if correction.applies_to(month) { changed = max(changed, at) }
  }

  Need { scope: scope_of(state, district, month), changed }
}

// The packs on offer for these districts and months, at every level.
pub fn offers_for(state: State, wanted: [(Text, YearMonth)]) -> List<Pack> {
  var places = Set<(Text, YearMonth)>()
  for (district, month) in wanted {
    for region in lineage(state, district) { places.add((region, month)) }
  }

  places.filter_map(((region, month)) => {
    (id, stored) = try state.offered_pack(region, month)
    pack_of(state, id, stored)
  })
}

// What a phone holds. The last two are ids.
pub data Held { usable: List<Pack> = [], withdrawn: List<Text> = [], unknown: List<Text> = [] }

pub fn look_up_held(state: State, ids: [Text]) -> Held {
  var held = Held {}
  for id in Set.of(ids) {
    match state.packs.get(id) {
      none => held.unknown.push(id)
      some(stored) if stored.status is :withdrawn => held.withdrawn.push(id)
      some(stored) => held.usable.push(pack_of(state, id, stored))
    }
  }

  held
}
