// What the rules in NOTES.md mean, in terms of the stored rows. Only claims use these, and they
// share no code with the planner or the catalog, so that one slip can't change both.
import time { YearMonth }
import ./state { Contents, State, StoredPack }

pub spec fn parent_of(state: State, region: Text) -> Text? {
  row = try state.regions.row(region)
  row.parent
}

// Whether the region is the district itself, its province or its island.
pub spec fn is_in(state: State, district: Text, region: Text) -> Bool {
  province = parent_of(state, district) else return district == region
  district == region or province == region or parent_of(state, province) == region
}

pub spec fn is_withdrawn(state: State, id: Text) -> Bool {
  state.packs.row(id) is some(pack) and pack.status is :withdrawn
}

pub spec fn is_offered(state: State, id: Text) -> Bool {
  state.packs.row(id) is some(pack) and pack.status is :offered(_)
}

// Whether the pack went on offer, even if it has since been replaced or withdrawn.
pub spec fn was_accepted(state: State, id: Text) -> Bool {
  state.packs.row(id) is some(pack) and pack.status is not :refused
}

pub spec fn is_offer_for(state: State, id: Text, region: Text, month: YearMonth) -> Bool {
  pack = state.packs.row(id) else return false
  pack.status is :offered(_) and pack.region == region and pack.month == month
}

// Whether the pack with this id has this region, month and hash, even if it's withdrawn.
pub spec fn has_contents(state: State, id: Text, contents: Contents) -> Bool {
  pack = state.packs.row(id) else return false
  (region, month, sha256) = contents
  pack.region == region and pack.month == month and pack.sha256 == sha256
}

// Whether the pack with this id is a copy of `pack`, or is `pack` itself.
pub spec fn is_copy(state: State, id: Text, pack: StoredPack) -> Bool {
  has_contents(state, id, (pack.region, pack.month, pack.sha256))
}

pub spec fn is_good_copy(state: State, id: Text, pack: StoredPack) -> Bool {
  is_copy(state, id, pack) and not is_withdrawn(state, id)
}

// Whether the pack with this id has this hash, and wasn't refused.
pub spec fn is_accepted_with(state: State, id: Text, sha256: Text) -> Bool {
  state.packs.row(id) is some(pack) and pack.sha256 == sha256 and pack.status is not :refused
}

// Whether this pack was accepted, and no copy has been since.
pub spec fn is_last_accepted(state: State, id: Text) -> Bool {
  pack = state.packs.row(id) else return false
  pack.status is not :refused and every other: Text {
    if is_copy(state, other, pack) and was_accepted(state, other) { other <= id }
  }
}

// Whether the pack has the district's times for the month, however old, and isn't withdrawn.
pub spec fn spans(state: State, id: Text, district: Text, month: YearMonth) -> Bool {
  pack = state.packs.row(id) else return false
  pack.status is not :withdrawn and pack.month == month and is_in(state, district, pack.region)
}

spec fn highest(numbers: [Int]) -> Int {
  claim every number in numbers { number <= result }
  claim numbers.size == 0 or numbers.has(result)

  last = numbers.last() else return 0
  if numbers.size == 1 { last } else { max(highest(numbers[..numbers.size - 1]), last) }
}

// The revision of the pack's most up to date copy that isn't withdrawn, which may be itself.
pub spec fn date_of(state: State, id: Text) -> Int {
  opaque

  claim every other: Text {
    if state.packs.row(id) is some(pack) and is_good_copy(state, other, pack) {
      state.packs.row(other) is some(row) and result >= row.as_of
    }
  }

  claim if state.packs.row(id) is some(pack) and pack.status is not :withdrawn {
    any other: Text {
      is_good_copy(state, other, pack) and state.packs.row(other)?.as_of == result
    }
  }

  pack = state.packs.row(id) else return 0
  copies = state.packs.entries().filter(((other, _)) => is_good_copy(state, other, pack))
  highest(copies.map(((_, row)) => Int(row.as_of)))
}

// Whether the district's times for this month were corrected at this revision.
pub spec fn was_corrected(state: State, district: Str, month: YearMonth, at: Int) -> Bool {
  correction = state.corrections.row((district, at)) else return false
  (correction.from else month) <= month and month <= (correction.through else month)
}

// Whether the pack spans the district and month, and predates neither the district nor any of its
// corrections for that month.
pub spec fn covers(state: State, id: Text, district: Text, month: YearMonth) -> Bool {
  region = state.regions.row(district) else return false
  spans(state, id, district, month) and date_of(state, id) >= region.added and every at: Int {
    if was_corrected(state, district, month, at) { date_of(state, id) >= at }
  }
}

// Whether the pack was made for the correction at this revision: it's for the corrected district or
// its province, in a corrected month, and none of its copies is from before then.
pub spec fn was_made_for(state: State, pack: StoredPack, at: Int) -> Bool {
  (any district: Text {
    was_corrected(state, district, pack.month, at)
      and (district == pack.region or parent_of(state, district) == pack.region)
  })
    and every id: Text {
      if is_copy(state, id, pack) { state.packs.row(id) is some(row) and row.as_of >= at }
    }
}

// Whether a pack on offer, for this month and a smaller part of the region, was made for the
// correction at this revision.
pub spec fn has_narrower_offer_for(state: State, region: Text, month: YearMonth, at: Int) -> Bool {
  any id: Text {
    state.packs.row(id) is some(pack)
      and is_offer_for(state, id, pack.region, month)
      and parent_of(state, pack.region) is some(parent)
      and (parent == region or parent_of(state, parent) == region)
      and was_made_for(state, pack, at)
  }
}

// Whether it's the newest of these packs that span the district and month. Of two that are equally
// up to date, that's the one with the later id.
pub spec fn is_newest(
  state: State,
  id: Text,
  among: [Text],
  district: Text,
  month: YearMonth,
) -> Bool {
  among.has(id) and spans(state, id, district, month) and every other in among {
    if spans(state, other, district, month) {
      date_of(state, id) > date_of(state, other)
        or (date_of(state, id) == date_of(state, other) and id >= other)
    }
  }
}

// The size of a download of these packs.
pub spec fn bytes_in(state: State, ids: [Text]) -> Int {
  ids.sum(id => state.packs.row(id)?.bytes else 0)
}

// Whether this entry in `held` is the hash of the pack's bytes.
pub spec fn is_hash_of(state: State, entry: Text, id: Text) -> Bool {
  state.packs.row(id) is some(pack) and entry == "sha256:{pack.sha256}"
}

// Whether the pack's bytes were accepted for another region or month, even if they were withdrawn.
pub spec fn is_shared(state: State, id: Text) -> Bool {
  state.packs.row(id) is some(pack) and any other: Text {
    is_accepted_with(state, other, pack.sha256) and not is_copy(state, other, pack)
  }
}

// Whether the entry is the hash of shared bytes, and this pack is where they were replaced. That
// may have mended a slip, or they may still be right there.
pub spec fn is_in_doubt(state: State, entry: Text, id: Text) -> Bool {
  state.packs.row(entry) is none
    and is_hash_of(state, entry, id)
    and is_last_accepted(state, id)
    and is_shared(state, id)
    and state.packs.row(id)?.status is some(:replaced)
}

pub spec fn is_known(state: State, entry: Text) -> Bool {
  state.packs.row(entry) is not none
    or any id: Text { is_hash_of(state, entry, id) and was_accepted(state, id) }
}

// Whether the phone sent this entry, and its file counts as this pack. A hash counts as the latest
// accepted of each set of copies, unless the phone sent that one's id too. If its bytes are
// shared, it counts only as those on offer.
pub spec fn counts_as(state: State, held: [Text], entry: Text, id: Text) -> Bool {
  held.has(entry)
    and if state.packs.row(entry) is not none {
      id == entry
    } else {
      is_hash_of(state, entry, id)
        and is_last_accepted(state, id)
        and (is_offered(state, id) or not is_shared(state, id))
        and not held.has(id)
    }
}

// Whether the stored packs among `ids` are just those that the phone's files count as.
pub spec fn are_packs_of(state: State, ids: [Text], held: [Text]) -> Bool {
  every id: Text {
    if state.packs.row(id) is not none {
      ids.has(id) == any entry in held { counts_as(state, held, entry, id) }
    }
  }
}
