// Looks up a pack's copies, which are the packs with its region, month and bytes. Ids sort in the
// order of upload.
import time { YearMonth }
import ./coverage { Revision }
import ./state { Contents, State, StoredPack }
import ./terms { has_contents, is_copy, is_good_copy }

// The id of the last copy to be uploaded, even if it's withdrawn.
pub fn last(state: State, contents: Contents) -> Text? {
  claim if result is some(id) { has_contents(state, id, contents) }
  claim every other: Text {
    if has_contents(state, other, contents) { result is some(id) and other <= id }
  }

  state.packs.all_with_key(it => it.contents, contents).reversed().limit(1).keys().first()
}

// The id of the most up to date copy that isn't withdrawn, which may be the pack itself. It isn't
// always the last to be uploaded, since a slow upload can be overtaken.
pub fn newest(state: State, pack: StoredPack) -> Text? {
  claim if result is some(id) { is_good_copy(state, id, pack) }
  claim every other: Text {
    if state.packs.row(other) is some(row) and is_good_copy(state, other, pack) {
      result is some(id) and state.packs.row(id) is some(found) and found.as_of >= row.as_of
    }
  }

  by_date = state.packs.all_by(it => it.good_copies).under(pack.contents())
  by_date.reversed().limit(1).keys().first()
}

// The date of that copy, which it lends to the others.
pub fn lent_date(state: State, pack: StoredPack) -> Revision? {
  id = try newest(state, pack)
  state.packs.get(id)?.as_of else panic("a copy is a stored pack")
}

// How up to date a pack is, for a plan or an upload. The pack needn't be stored yet.
pub fn date_with_copies(state: State, pack: StoredPack) -> Revision {
  // It's as up to date as any copy that isn't withdrawn, and nothing else makes it newer.
  claim result >= pack.as_of and every other: Text {
    if is_good_copy(state, other, pack) {
      state.packs.row(other) is some(row) and result >= row.as_of
    }
  }

  claim result == pack.as_of or any other: Text {
    is_good_copy(state, other, pack) and state.packs.row(other)?.as_of == result
  }

  max(pack.as_of, lent_date(state, pack) else pack.as_of)
}

// The earliest date of this pack and its copies, even those that are withdrawn.
pub fn earliest_date(state: State, pack: StoredPack) -> Revision {
  claim result <= pack.as_of and every id: Text {
    if is_copy(state, id, pack) { state.packs.row(id) is some(row) and result <= row.as_of }
  }

  claim result == pack.as_of or any id: Text {
    is_copy(state, id, pack) and state.packs.row(id)?.as_of == result
  }

  var earliest = pack.as_of
  for (_, other) in state.packs.all_with_key(it => it.contents, pack.contents()).to_list() {
    earliest = min(earliest, other.as_of)
  }

  earliest
}

// Whether a copy that was uploaded after this pack has been withdrawn.
pub fn has_later_withdrawn(state: State, id: Str, pack: StoredPack) -> Bool {
  for row in state.packs.all_with_key(it => it.contents, pack.contents()).after(id) {
    if row.value().status is :withdrawn { return true }
  }

  false
}

// The ids of a region's withdrawn packs for one month, whatever their bytes.
pub fn withdrawn_packs(state: State, region: Str, month: YearMonth) -> Set<Text> {
  claim every id: Text {
    if state.packs.row(id) is some(pack) and pack.region == region and pack.month == month {
      result.has(id) == (pack.status is :withdrawn)
    }
  }

  ids = state.packs.all_by(it => it.contents).under((region, month)).keys()
  Set.of(ids.filter(id => state.packs.get(id)?.status is some(:withdrawn)))
}
